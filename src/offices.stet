// The rules that one honest office follows: Dolev-Strong broadcast, with every office as a sender
// at once. An office doesn't know who is honest, and sees only the chains that reach it.
import ./chains { Announcement, Batch, Chain, OfficeId, Registry }
import ./ledgers { Ledger, Response }

pub type Office {
  pub readonly id: OfficeId,
  pub readonly round: Size,  // This is 0 until the first round starts.
  pub readonly ledger: Ledger,
  pub readonly to_relay: List<Chain>,  // These were accepted in this round.
}
  // An office never marks itself.
  claim @ledger.held.get(@id) is some(:one(_))

// What stays true of an office as long as nobody else endorses in its name.
pub spec fn Office.is_sound(self, registry: Registry) -> Bool {
  @has_endorsed_what_it_holds(registry) and every chain in @to_relay { @may_relay(chain, registry) }
}

pub spec fn Office.has_endorsed_what_it_holds(self, registry: Registry) -> Bool {
  every announcement: Announcement {
    if @ledger.holds(announcement) {
      (announcement.sender == @id or registry.has(announcement.sender, announcement))
        and (registry.has(@id, announcement)
          or any chain in @to_relay { chain.announcement == announcement })
    } else {
      @ledger.is_informed(announcement) or not registry.has(@id, announcement)
    }
  }
}

// Whether the chain will be valid in the next round, once this office has endorsed it.
pub spec fn Office.may_relay(self, chain: Chain, registry: Registry) -> Bool {
  is_own = @round == 0 and chain.endorsers.size == 0 and chain.announcement.sender == @id
  not chain.endorsers.has(@id) and (is_own or chain.is_valid(@round, registry))
}

// Another office's endorsements can't make this one unsound.
pub proof fn stays_sound(office: Office, before: Registry, after: Registry, endorser: OfficeId) {
  require office.is_sound(before), after.is_after(before, endorser), endorser != office.id
  claim office.is_sound(after)
}

// An office announces its own batch by relaying a chain that nobody has endorsed yet.
pub fn Office.new(id: OfficeId, batch: Batch) -> Office {
  claim result.id == id
    and result.round == 0
    and result.ledger.holds(Announcement { sender: id, batch })
  claim every registry: Registry {
    if registry.is_empty() { result.is_sound(registry) }
  }

  own = Announcement { sender: id, batch }
  Office {
    id,
    round: 0,
    ledger: Ledger.holding(own),
    to_relay: [Chain { announcement: own, endorsers: Frozen.of([]) }],
  }
}

// Endorses what was accepted in the round before and is still held, and returns the chains to send
// to every other office. So a sender can't make it relay more than three batches in a round.
pub fn Office.start_round(edit self, edit registry: Registry) -> List<Chain> {
  claim @id == old @id and @round == old @round + 1 and identical(@ledger, old @ledger)

  // An office only endorses in its own name, and relays all that it endorses.
  claim registry.is_after(old registry, @id)
  claim every announcement: Announcement {
    if registry.has(@id, announcement) and not (old registry).has(@id, announcement) {
      any chain in result { chain.announcement == announcement }
    }
  }

  claim every chain in result {
    chain.endorsers.has(@id) and @ledger.holds(chain.announcement)
  }

  // Every other office will find what it relays valid.
  claim if (old self).is_sound(old registry) {
    @is_sound(registry) and every chain in result { chain.is_valid(@round, registry) }
  }

  @round += 1
  accepted = replace(edit @to_relay, []).filter(chain => @ledger.holds(chain.announcement))
  var relayed = List<Chain>()
  for at, chain in accepted {
    invariant every done in 0..at {
      relayed[done].announcement == accepted[done].announcement
        and relayed[done].endorsers.value == accepted[done].endorsers.value + [@id]
        and registry.has(@id, accepted[done].announcement)
    }

    registry.endorse(@id, chain.announcement)
    relayed.push(Chain { ..chain, endorsers: Frozen.of(chain.endorsers.value + [@id]) })
  }

  relayed
}

pub fn Office.receive(edit self, chain: Chain, registry: Registry) -> Response {
  proved require @is_sound(registry)
  claim @ledger.has_judged(old @ledger, chain, chain.is_valid(@round, registry), result)
  claim @id == old @id and @round == old @round and @is_sound(registry)

  response = @ledger.judge(chain, @round, registry)
  if response is :accepted { @to_relay.push(chain) }
  response
}
