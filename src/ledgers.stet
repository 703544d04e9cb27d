// What an honest party has accepted from each sender, and the rule by which it accepts more.
import ./chains { Announcement, Batch, Chain, Flaw, OfficeId, Registry }

// The batches that are held from one sender. Two different ones settle that the sender is faulty.
// If there are more, which two arrive first differs from party to party, so each keeps the first
// two in dictionary order instead.
pub type Heard = one(Batch) | two(Batch, Batch)

// What a closing list says about one sender. A faulty one's batches are in dictionary order.
pub type Entry = batch(Batch) | silent | faulty(Batch, Batch)

pub type Response = accepted | ignored | refused(Flaw)

pub type Ledger { pub readonly heard: Map<OfficeId, Heard> }
  // A sender is only marked for two batches that differ, and they're kept in order.
  claim every sender: OfficeId {
    if @heard.get(sender) is some(:two(first, second)) { first < second }
  }

// Whether this announcement has been accepted, and not dropped since.
pub fn Ledger.holds(self, announcement: Announcement) -> Bool {
  match @heard.get(announcement.sender) {
    none => false
    some(:one(batch)) => batch == announcement.batch
    some(:two(first, second)) => first == announcement.batch or second == announcement.batch
  }
}

// Whether this announcement is held, or has no need to be, since two that come before it are.
pub spec fn Ledger.is_informed(self, announcement: Announcement) -> Bool {
  @holds(announcement)
    or (@heard.get(announcement.sender) is some(:two(_, second)) and second < announcement.batch)
}

// Whether the announcement is held only if it was accepted, and is still held if it was, unless two
// come before it.
pub spec fn Ledger.reflects(self, announcement: Announcement, was_accepted: Bool) -> Bool {
  if was_accepted { @is_informed(announcement) } else { not @holds(announcement) }
}

// Whether this is `earlier` after it has judged the chain. A batch that's first heard is accepted
// exactly when its chain is valid. Nothing else is added, and a batch is only dropped for two that
// come before it.
pub spec fn Ledger.has_judged(
  self,
  earlier: Ledger,
  chain: Chain,
  is_valid: Bool,
  response: Response,
) -> Bool {
  (response is :accepted) == (not earlier.is_informed(chain.announcement) and is_valid)
    and (response is not :accepted or @holds(chain.announcement))
    and every announcement: Announcement {
      if @holds(announcement) {
        earlier.holds(announcement)
          or (response is :accepted and announcement == chain.announcement)
      }
    }
    and every announcement: Announcement {
      if earlier.is_informed(announcement) { @is_informed(announcement) }
    }
}

pub fn Ledger.new() -> Ledger {
  claim every announcement: Announcement { not result.is_informed(announcement) }

  Ledger { heard: Map() }
}

// An office starts out holding its own announcement.
pub fn Ledger.holding(own: Announcement) -> Ledger {
  claim result.heard.get(own.sender) is some(:one(_))
  claim every announcement: Announcement { result.holds(announcement) == (announcement == own) }

  Ledger { heard: Map.of_pairs([(own.sender, Heard.one(own.batch))]) }
}

// Whether accepting this announcement would change what's known of its sender.
fn Ledger.is_news(self, announcement: Announcement) -> Bool {
  claim result == not @is_informed(announcement)

  // Most batches are copies of one that's held, which `!=` finds out sooner than `<` does.
  batch = announcement.batch
  match @heard.get(announcement.sender) {
    none => true
    some(:one(only)) => batch != only
    some(:two(first, second)) => batch != first and batch != second and batch < second
  }
}

// Judges a chain as one of this round, and records its batch if it's accepted.
pub fn Ledger.judge(edit self, chain: Chain, round: Int, registry: Registry) -> Response {
  claim @has_judged(old self, chain, chain.is_valid(round, registry), result)

  // Most chains are old news, and those aren't worth checking.
  if not @is_news(chain.announcement) { return :ignored }

  Announcement { sender, batch } = chain.announcement
  if chain.flaw(round, registry) is some(flaw) {
    // Once a sender is marked, its bad chains aren't worth reporting.
    return if @heard.get(sender) is some(:two(_, _)) { :ignored } else { :refused(flaw) }
  }

  @heard[sender] = match @heard.get(sender) {
    none => :one(batch)
    some(:one(kept) | :two(kept, _)) => :two(min(kept, batch), max(kept, batch))
  }

  :accepted
}

pub fn Ledger.entry(self, sender: OfficeId) -> Entry {
  // A sender is faulty exactly when two different batches of that sender's are held.
  claim (result is :faulty(_, _)) == any first: Batch, second: Batch {
    first != second
      and @holds(Announcement { sender, batch: first })
      and @holds(Announcement { sender, batch: second })
  }

  match @heard.get(sender) {
    none => :silent
    some(:one(batch)) => :batch(batch)
    some(:two(first, second)) => :faulty(first, second)
  }
}

// Returns an entry for each sender, by its id.
pub fn Ledger.entries(self, office_count: Size) -> List<Entry> {
  claim result.size == office_count
  claim every sender in 0..office_count { result[sender] == @entry(sender) }

  List.filled_by(office_count, sender => @entry(sender))
}

// Two ledgers that have each heard all that the other holds list a sender in the same way.
pub proof fn entries_match(one: Ledger, other: Ledger, sender: OfficeId) {
  require every announcement: Announcement {
    (not one.holds(announcement) or other.is_informed(announcement))
      and (not other.holds(announcement) or one.is_informed(announcement))
  }

  claim one.entry(sender) == other.entry(sender)

  prove if one.heard.get(sender) is some(:one(batch) | :two(batch, _)) {
    one.holds(Announcement { sender, batch })
  }
}
