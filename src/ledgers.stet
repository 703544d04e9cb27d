// What an honest party has accepted from each sender, and the rule by which it accepts more.
//
// A party *holds* a batch from when it accepts it until it drops it. It's *informed* of a batch
// that it holds, and of any that it has no need to hold because it would change nothing in the
// sender's entry. So a dropped batch is no longer held, but the party stays informed of it.
import ./chains { Announcement, Batch, Chain, Flaw, OfficeId, Registry }

// The batches that are held from one sender. Two different ones settle that the sender is faulty.
// If there are more, which two arrive first differs from party to party, so each keeps the first
// two in dictionary order instead. It also keeps a third, to show the others that there were more.
// Any third will do, so they needn't agree on it. Three are kept behind a pointer, since a larger
// Held slows down every lookup.
pub type Held = one(Batch) | two(Batch, Batch) | three(Frozen<(Batch, Batch, Batch)>)

spec fn Held.all(self, is_true_of: fn(Batch) -> Bool) -> Bool {
  match self {
    :one(only) => is_true_of(only)
    :two(first, second) => is_true_of(first) and is_true_of(second)
    :three((first, second, third)) => is_true_of(first) and is_true_of(second) and is_true_of(third)
  }
}

// Returns what's held once this new batch is too. Of four, the last in dictionary order is dropped.
fn Held.adding(self, batch: Batch) -> Held {
  match self {
    :one(only) => :two(min(only, batch), max(only, batch))
    :two(first, second) | :three((first, second, _)) => if batch < second {
      :three(Frozen.of((min(first, batch), max(first, batch), second)))
    } else {
      :three(Frozen.of((first, second, batch)))
    }
  }
}

// What a closing list says about one sender. A faulty one's batches are in dictionary order, and
// `has_more` is whether it announced any besides those two.
pub type Entry = batch(Batch) | silent | faulty(first: Batch, second: Batch, has_more: Bool)

pub type Response = accepted | ignored | refused(Flaw)

pub type Ledger { pub readonly held: Map<OfficeId, Held> }
  // A sender is only marked for batches that differ, and they're kept in order.
  claim every sender: OfficeId {
    match @held.get(sender) {
      none | some(:one(_)) => true
      some(:two(first, second)) => first < second
      some(:three((first, second, third))) => first < second < third
    }
  }

// Whether this announcement has been accepted, and not dropped since.
pub fn Ledger.holds(self, announcement: Announcement) -> Bool {
  batch = announcement.batch
  match @held.get(announcement.sender) {
    none => false
    some(:one(only)) => batch == only
    some(:two(first, second)) => batch == first or batch == second
    some(:three((first, second, third))) => batch == first or batch == second or batch == third
  }
}

// Whether this announcement is held, or has no need to be, since three are, and two come before it.
pub spec fn Ledger.is_informed(self, announcement: Announcement) -> Bool {
  @holds(announcement)
    or (@held.get(announcement.sender) is some(:three((_, second, _)))
      and second < announcement.batch)
}

// Whether the announcement is held only if it was accepted, and is still held if it was, unless it
// has no need to be.
pub spec fn Ledger.reflects(self, announcement: Announcement, was_accepted: Bool) -> Bool {
  if was_accepted { @is_informed(announcement) } else { not @holds(announcement) }
}

// Whether this is `earlier` after it has judged the chain. A batch that's news is accepted
// exactly when its chain is valid. Nothing else is added, and a batch is only dropped when it has
// no need to be held.
pub spec fn Ledger.has_judged(
  self,
  earlier: Ledger,
  chain: Chain,
  is_valid: Bool,
  response: Response,
) -> Bool {
  (response is :accepted) == (not earlier.is_informed(chain.announcement) and is_valid)
    and (response is not :accepted or @holds(chain.announcement))
    and every announcement: Announcement {
      if @holds(announcement) {
        earlier.holds(announcement)
          or (response is :accepted and announcement == chain.announcement)
      }
    }
    and every announcement: Announcement {
      if earlier.is_informed(announcement) { @is_informed(announcement) }
    }
}

pub fn Ledger.new() -> Ledger {
  claim every announcement: Announcement { not result.is_informed(announcement) }

  Ledger { held: Map() }
}

// An office starts out holding its own announcement.
pub fn Ledger.holding(own: Announcement) -> Ledger {
  claim result.held.get(own.sender) is some(:one(_))
  claim every announcement: Announcement { result.holds(announcement) == (announcement == own) }

  Ledger { held: Map.of_pairs([(own.sender, Held.one(own.batch))]) }
}

// Whether accepting this announcement would change what's known of its sender.
fn Ledger.is_news(self, announcement: Announcement) -> Bool {
  claim result == not @is_informed(announcement)

  // Most batches are copies of one that's held, which `!=` finds out sooner than `<` does.
  batch = announcement.batch
  match @held.get(announcement.sender) {
    none => true
    some(:one(only)) => batch != only
    some(:two(first, second)) => batch != first and batch != second
    some(:three((first, second, _))) => batch != first and batch != second and batch < second
  }
}

// Judges a chain as one of this round, and records its batch if it's accepted.
pub fn Ledger.judge(edit self, chain: Chain, round: Int, registry: Registry) -> Response {
  claim @has_judged(old self, chain, chain.is_valid(round, registry), result)

  // Most chains are old news, and those aren't worth checking.
  if not @is_news(chain.announcement) { return :ignored }

  Announcement { sender, batch } = chain.announcement
  if chain.flaw(round, registry) is some(flaw) {
    // Once a sender is marked, its bad chains aren't worth reporting.
    return if @held.get(sender) is none | some(:one(_)) { :refused(flaw) } else { :ignored }
  }

  @held[sender] = if @held.get(sender) is some(held) { held.adding(batch) } else { :one(batch) }
  :accepted
}

pub fn Ledger.entry(self, sender: OfficeId) -> Entry {
  // A sender is faulty exactly when two different batches of that sender's are held.
  claim (result is :faulty(_, _, _)) == any first: Batch, second: Batch {
    first != second
      and @holds(Announcement { sender, batch: first })
      and @holds(Announcement { sender, batch: second })
  }

  match @held.get(sender) {
    none => :silent
    some(:one(batch)) => :batch(batch)
    some(:two(first, second)) => :faulty(first, second, has_more: false)
    some(:three((first, second, _))) => :faulty(first, second, has_more: true)
  }
}

// Returns an entry for each sender, by its id.
pub fn Ledger.entries(self, office_count: Size) -> List<Entry> {
  claim result.size == office_count
  claim every sender in 0..office_count { result[sender] == @entry(sender) }

  List.filled_by(office_count, sender => @entry(sender))
}

// Whether this ledger is informed of all that `other` holds.
pub spec fn Ledger.covers(self, other: Ledger) -> Bool {
  every announcement: Announcement {
    if other.holds(announcement) { @is_informed(announcement) }
  }
}

// Two ledgers that cover each other list a sender in the same way.
pub proof fn entries_match(one: Ledger, other: Ledger, sender: OfficeId) {
  require one.covers(other), other.covers(one)
  claim one.entry(sender) == other.entry(sender)

  is_informed_of_each(one, other, sender)
  is_informed_of_each(other, one, sender)
}

// A ledger that covers another is even informed of what the other has dropped or has no need to
// hold, since it's informed of the three batches that made that needless.
pub proof fn is_as_informed(ledger: Ledger, other: Ledger, announcement: Announcement) {
  require ledger.covers(other), other.is_informed(announcement)
  claim ledger.is_informed(announcement)

  is_informed_of_each(ledger, other, announcement.sender)
}

// Names each of the sender's batches that `other` holds, for the prover to compare.
proof fn is_informed_of_each(ledger: Ledger, other: Ledger, sender: OfficeId) {
  require ledger.covers(other)
  claim if other.held.get(sender) is some(held) {
    held.all(batch => ledger.is_informed(Announcement { sender, batch }))
  }
}
