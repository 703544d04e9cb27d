// The rules that one honest office follows: Dolev-Strong broadcast, with every office as a sender
// at once. An office doesn't know who is honest, and sees only the chains that reach it.
import ./chains { Announcement, Batch, Chain, Flaw, OfficeId, Registry }

// The batches that an office has accepted from one sender. Two different ones settle that the
// sender is faulty, so a third is never needed. That also bounds what a sender can make it relay.
pub type Heard = one(Batch) | two(Batch, Batch)

// What a closing list says about one sender.
pub type Entry = batch(Batch) | silent | faulty

pub type Response = accepted | ignored | refused(Flaw)

pub type Office {
  pub readonly id: OfficeId,
  pub readonly round: Size,  // This is 0 until the first round starts.
  pub readonly heard: Map<OfficeId, Heard>,
  pub readonly to_relay: List<Chain>,  // These were accepted in this round.
}
  // A sender is only marked for two batches that differ, and an office never marks itself.
  claim every sender: OfficeId {
    if @heard.get(sender) is some(:two(first, second)) { first != second }
  }
  claim @heard.get(@id) is some(:one(_))

// Whether the office has accepted this announcement.
pub spec fn Office.holds(self, announcement: Announcement) -> Bool {
  match @heard.get(announcement.sender) {
    none => false
    some(:one(batch)) => batch == announcement.batch
    some(:two(first, second)) => first == announcement.batch or second == announcement.batch
  }
}

// Whether the office has accepted this announcement, or has no need to.
pub spec fn Office.is_informed(self, announcement: Announcement) -> Bool {
  @holds(announcement) or @heard.get(announcement.sender) is some(:two(_, _))
}

// What stays true of an office as long as nobody else endorses in its name.
pub spec fn Office.is_sound(self, registry: Registry) -> Bool {
  @has_endorsed_what_it_holds(registry) and every chain in @to_relay { @may_relay(chain, registry) }
}

pub spec fn Office.has_endorsed_what_it_holds(self, registry: Registry) -> Bool {
  every announcement: Announcement {
    if @holds(announcement) {
      (announcement.sender == @id or registry.has(announcement.sender, announcement))
        and (registry.has(@id, announcement)
          or any chain in @to_relay { chain.announcement == announcement })
    } else {
      not registry.has(@id, announcement)
    }
  }
}

// Whether the chain will be valid in the next round, once this office has endorsed it.
pub spec fn Office.may_relay(self, chain: Chain, registry: Registry) -> Bool {
  is_own = @round == 0 and chain.endorsers.size == 0 and chain.announcement.sender == @id
  @holds(chain.announcement)
    and not chain.endorsers.has(@id)
    and (is_own or chain.is_valid(@round, registry))
}

// Another office's endorsements can't make this one unsound.
pub proof fn stays_sound(office: Office, before: Registry, after: Registry, endorser: OfficeId) {
  require office.is_sound(before), after.is_after(before, endorser), endorser != office.id
  claim office.is_sound(after)
}

// An office announces its own batch by relaying a chain that nobody has endorsed yet.
pub fn Office.new(id: OfficeId, batch: Batch) -> Office {
  claim result.id == id and result.round == 0 and result.holds(Announcement { sender: id, batch })
  claim every registry: Registry {
    if registry.is_empty() { result.is_sound(registry) }
  }

  Office {
    id,
    round: 0,
    heard: Map.of_pairs([(id, Heard.one(batch))]),
    to_relay: [
      Chain { announcement: Announcement { sender: id, batch }, endorsers: Frozen.of([]) },
    ],
  }
}

// Endorses what was accepted in the round before, and returns the chains to send to every other
// office.
pub fn Office.start_round(edit self, edit registry: Registry) -> List<Chain> {
  claim @id == old @id and @round == old @round + 1 and identical(@heard, old @heard)

  // An office only endorses in its own name, and relays all that it endorses.
  claim registry.is_after(old registry, @id)
  claim every announcement: Announcement {
    if registry.has(@id, announcement) and not (old registry).has(@id, announcement) {
      any chain in result { chain.announcement == announcement }
    }
  }

  claim every chain in result { chain.endorsers.has(@id) }

  // Every other office will find what it relays valid.
  claim if (old self).is_sound(old registry) {
    @is_sound(registry) and every chain in result { chain.is_valid(@round, registry) }
  }

  @round += 1
  accepted = replace(edit @to_relay, [])
  var relayed = List<Chain>()
  for at, chain in accepted {
    invariant every done in 0..at {
      relayed[done].announcement == accepted[done].announcement
        and relayed[done].endorsers.value == accepted[done].endorsers.value + [@id]
        and registry.has(@id, accepted[done].announcement)
    }

    registry.endorse(@id, chain.announcement)
    relayed.push(Chain { ..chain, endorsers: Frozen.of(chain.endorsers.value + [@id]) })
  }

  relayed
}

// Whether accepting this announcement would change what the office knows of its sender.
pub fn Office.is_news(self, announcement: Announcement) -> Bool {
  claim result == not @is_informed(announcement)

  match @heard.get(announcement.sender) {
    none => true
    some(:one(batch)) => batch != announcement.batch
    some(:two(_, _)) => false
  }
}

pub fn Office.receive(edit self, chain: Chain, registry: Registry) -> Response {
  proved require @is_sound(registry)

  // A batch that's first heard in this round is accepted exactly when its chain is valid, and
  // nothing else changes what the office holds.
  claim (result is :accepted)
    == (not (old self).is_informed(chain.announcement) and chain.is_valid(@round, registry))
  claim every announcement: Announcement {
    @holds(announcement)
      == ((old self).holds(announcement)
        or (result is :accepted and announcement == chain.announcement))
  }

  claim @id == old @id and @round == old @round and @is_sound(registry)
  claim every announcement: Announcement {
    if (old self).is_informed(announcement) { @is_informed(announcement) }
  }

  // Most chains are old news, and those aren't worth checking.
  if not @is_news(chain.announcement) { return :ignored }
  if chain.flaw(@round, registry) is some(flaw) { return :refused(flaw) }

  Announcement { sender, batch } = chain.announcement
  @heard[sender] = if @heard.get(sender) is some(:one(first)) {
    :two(first, batch)
  } else {
    :one(batch)
  }

  @to_relay.push(chain)
  :accepted
}

// A faulty sender's entry leaves out the two batches, because a sender who announced three can
// leave different offices holding different pairs.
pub fn Office.entry(self, sender: OfficeId) -> Entry {
  // A sender is faulty exactly when the office holds two different batches of that sender's.
  claim (result is :faulty) == any first: Batch, second: Batch {
    first != second
      and @holds(Announcement { sender, batch: first })
      and @holds(Announcement { sender, batch: second })
  }

  match @heard.get(sender) {
    none => :silent
    some(:one(batch)) => :batch(batch)
    some(:two(_, _)) => :faulty
  }
}

// Two offices that have each heard all that the other holds list a sender in the same way.
pub proof fn entries_match(one: Office, other: Office, sender: OfficeId) {
  require every announcement: Announcement {
    (not one.holds(announcement) or other.is_informed(announcement))
      and (not other.holds(announcement) or one.is_informed(announcement))
  }

  claim one.entry(sender) == other.entry(sender)

  prove if one.heard.get(sender) is some(:one(batch) | :two(batch, _)) {
    one.holds(Announcement { sender, batch })
  }
}
