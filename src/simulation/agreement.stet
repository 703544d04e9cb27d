// What each round preserves, and why that makes the closing lists right. None of this is compiled
// into the program.
part of simulation

// Whether this office needs no word of the announcement. A colluder never does.
spec fn is_informed(seat: Office?, announcement: Announcement) -> Bool {
  if seat is some(office) { office.ledger.is_informed(announcement) } else { true }
}

spec fn City.party_count(self) -> Int { @office_count() + @observers.size }

spec fn City.keeps_list(self, id: Int) -> Bool {
  is_honest(@roles, id) or @office_count() <= id < @party_count()
}

spec fn City.is_cast_for(self, plan: Plan) -> Bool {
  @roles == plan.roles and @observers.size == plan.observer_count
}

// The ledger of an honest office or an observer.
spec fn City.ledger(self, id: Int) -> Ledger? {
  if @offices.get(id) is some(some(office)) { return office.ledger }
  if @observers.get(id - @office_count()) is some(observer) { observer.ledger } else { none }
}

spec fn City.has_informed(self, id: Int, announcement: Announcement) -> Bool {
  if @ledger(id) is some(ledger) { ledger.is_informed(announcement) } else { true }
}

spec fn City.offices_are_informed(self, announcement: Announcement) -> Bool {
  every id in 0..@office_count() { is_informed(@offices[id], announcement) }
}

spec fn City.all_are_informed(self, announcement: Announcement) -> Bool {
  @offices_are_informed(announcement)
    and every at in 0..@observers.size { @observers[at].ledger.is_informed(announcement) }
}

// What holds between rounds.
spec fn City.is_settled(self) -> Bool {
  @relays_have_arrived() and @passed_chains_have_arrived() and @can_wait_a_round()
}

// The heart of Dolev-Strong: whatever an honest office has endorsed, everyone is informed of.
spec fn City.relays_have_arrived(self) -> Bool {
  every from in 0..@office_count() {
    every announcement: Announcement {
      if @roles[from] is :honest(_) and @registry.has(from, announcement) {
        @all_are_informed(announcement)
      }
    }
  }
}

// Whatever an observer has passed on, every honest office is informed of.
spec fn City.passed_chains_have_arrived(self) -> Bool {
  every at in 0..@observers.size {
    every announcement: Announcement {
      if @observers[at].has_passed_on(announcement) { @offices_are_informed(announcement) }
    }
  }
}

// Whether all that the observers have yet to pass on will still be valid in the next round.
spec fn City.can_wait_a_round(self) -> Bool {
  every observer in @observers {
    every chain in observer.to_pass_on { chain.endorsers.size > @round }
  }
}

// Whether this is the same city as `earlier`, and nobody has forgotten anything since.
spec fn City.follows(self, earlier: City) -> Bool {
  @roles == earlier.roles
    and @observers.size == earlier.observers.size
    and every id in 0..@office_count() {
      every announcement: Announcement {
        if is_informed(earlier.offices[id], announcement) {
          is_informed(@offices[id], announcement)
        }
      }
    }
    and every at in 0..@observers.size {
      every announcement: Announcement {
        if earlier.observers[at].ledger.is_informed(announcement) {
          @observers[at].ledger.is_informed(announcement)
        }
      }
    }
}

// Whether packets have arrived since `earlier`, and nothing else has happened.
spec fn City.has_only_received(self, earlier: City) -> Bool {
  @follows(earlier)
    and @round == earlier.round
    and identical(@registry, earlier.registry)
    and every at in 0..@observers.size {
      every announcement: Announcement {
        if @observers[at].has_passed_on(announcement) {
          earlier.observers[at].has_passed_on(announcement)
        }
      }
    }
}

// Whether the packet's addressee would find this chain in it valid.
spec fn City.counts(self, chain: Chain, packet: Packet) -> Bool {
  chain.is_valid(@round, @registry)
    and if packet.is_late and packet.to >= @office_count() { chain.endorsers.size > @round }
}

// Whether the packet's addressee is informed of all that the packet's valid chains announce.
spec fn City.has_taken_in(self, packet: Packet) -> Bool {
  packet.to < @party_count() and every chain in packet.chains.value {
    if @counts(chain, packet) { @has_informed(packet.to, chain.announcement) }
  }
}

// Whether each event since `earlier` is of this round, and is about a chain in one of the packets,
// which was valid if it was accepted.
spec fn City.has_recorded_only(self, packets: [Packet], earlier: City) -> Bool {
  every event in @events {
    earlier.events.has(event)
      or (event.round == @round and any packet in packets {
        event.party == packet.to
          and packet.chains.value.has(event.chain)
          and if event.flaw is none { @counts(event.chain, packet) }
      })
  }
}

// Whether anyone has accepted this announcement, or its sender isn't a colluder.
spec fn City.is_known(self, announcement: Announcement) -> Bool {
  not is_colluder(@roles, announcement.sender) or any event in @events {
    event.flaw is none and event.chain.announcement == announcement
  }
}

// Whether the packet makes this announcement count, by the colluders' names alone.
spec fn City.reveals(self, packet: Packet, announcement: Announcement) -> Bool {
  @keeps_list(packet.to) and any chain in packet.chains.value {
    chain.announcement == announcement
      and @counts(chain, packet)
      and not names_honest_office(chain, @roles)
  }
}

// Whether these packets reveal all that has become known since `earlier`.
spec fn City.has_learned_only_from(self, packets: [Packet], earlier: City) -> Bool {
  every announcement: Announcement {
    if @is_known(announcement) and not earlier.is_known(announcement) {
      any packet in packets { @reveals(packet, announcement) }
    }
  }
}

// Whether each endorsement that an office has made since `earlier` is in one of these valid chains.
spec fn has_relayed(
  id: OfficeId,
  chains: [Chain],
  round: Int,
  earlier: Registry,
  now: Registry,
) -> Bool {
  every announcement: Announcement {
    if now.has(id, announcement) and not earlier.has(id, announcement) {
      any chain in chains {
        chain.announcement == announcement and chain.is_valid(round, now)
      }
    }
  }
}

// An honest office's endorsement either reached everyone before this round, or was relayed in it.
proof fn relay_has_arrived(
  before: City,
  city: City,
  from: OfficeId,
  chains: Frozen<List<Chain>>,
  announcement: Announcement,
) {
  require before.relays_have_arrived(), city.follows(before), is_honest(city.roles, from)
  require has_relayed(from, chains.value, city.round, before.registry, city.registry)
  require every to in 0..city.party_count() {
    if to != from and chains.size > 0 { city.has_taken_in(Packet { to, chains }) }
  }

  claim if city.registry.has(from, announcement) { city.all_are_informed(announcement) }

  if city.registry.has(from, announcement) and not before.registry.has(from, announcement) {
    prove every to in 0..city.party_count() { city.has_informed(to, announcement) }
  }
}

// A chain with more endorsers than there are colluders has an honest one.
proof fn has_honest_endorser(city: City, chain: Chain) {
  require chain.is_valid(city.round, city.registry), city.round > colluder_count(city.roles)
  claim any id in chain.endorsers { id < city.office_count() and city.roles[id] is :honest(_) }

  spec colluders = colluder_ids(city.roles)
  if every id in chain.endorsers { colluders.has(id) } {
    pigeonhole(chain.endorsers.value, id => id, colluders)
  }
}

spec fn colluder_ids(roles: [Role]) -> [Int] {
  claim result.size == roles.count(role => role is :colluder)
  claim every id in 0..roles.size {
    if roles[id] is :colluder { result.has(id) }
  }

  last = roles.last() else return []
  earlier = colluder_ids(roles[..roles.size - 1])
  if last is :colluder { earlier + [roles.size - 1] } else { earlier }
}

spec fn City.can_agree(self) -> Bool {
  @round > colluder_count(@roles) and any role in @roles { role is :honest(_) }
}

// Whether everyone is informed of all that this ledger holds.
spec fn City.has_spread(self, ledger: Ledger) -> Bool {
  every announcement: Announcement {
    if ledger.holds(announcement) { @all_are_informed(announcement) }
  }
}

// Once what a ledger holds has spread, so has all else that it's informed of.
proof fn informs_all(city: City, source: Ledger, announcement: Announcement) {
  require city.has_spread(source), source.is_informed(announcement)
  claim city.all_are_informed(announcement)

  prove every id in 0..city.party_count() { city.has_informed(id, announcement) } by {
    if city.ledger(id) is some(ledger) { ledgers.is_as_informed(ledger, source, announcement) }
  }
}

// What an honest office holds has spread. Either the office relayed it, or it arrived in the last
// round, on a chain so long that some honest office in it had already relayed it.
proof fn office_news_has_spread(city: City, holder: OfficeId) {
  require city.is_settled(), city.can_agree(), holder < city.office_count()
  claim if city.offices[holder] is some(office) { city.has_spread(office.ledger) }

  if city.offices[holder] is some(office) {
    prove every said: Announcement {
      if office.ledger.holds(said) { city.all_are_informed(said) }
    } by {
      if office.to_relay.first_where(chain => chain.announcement == said) is some(chain) {
        has_honest_endorser(city, chain)
      }
    }
  }
}

// What an observer holds has spread. Either it's on a chain so long that some honest office in it
// had already relayed it, or the observer passed it on to an honest office.
proof fn observer_news_has_spread(city: City, at: Size) {
  require city.is_settled(), city.can_agree(), at < city.observers.size
  claim city.has_spread(city.observers[at].ledger)

  spec observer = city.observers[at]
  prove every said: Announcement {
    if observer.ledger.holds(said) { city.all_are_informed(said) }
  } by {
    if observer.to_pass_on.first_where(chain => chain.announcement == said) is some(chain) {
      has_honest_endorser(city, chain)
    } else if city.roles.find_where(role => role is :honest(_)) is some(id)
        and city.offices[id] is some(office) {
      office_news_has_spread(city, id)
      informs_all(city, office.ledger, said)
    }
  }
}

// So what any party holds has spread.
proof fn news_has_spread(city: City, id: Int) {
  require city.is_settled(), city.can_agree()
  claim if city.ledger(id) is some(ledger) { city.has_spread(ledger) }

  if 0 <= id < city.office_count() {
    office_news_has_spread(city, id)
  } else if city.office_count() <= id < city.party_count() {
    observer_news_has_spread(city, id - city.office_count())
  }
}

// Any two parties that keep a list have the same entry for each sender.
proof fn all_agree(city: City) {
  require city.is_settled(), city.can_agree()
  claim every a in 0..city.party_count() {
    every b in 0..city.party_count() {
      every sender in 0..city.office_count() {
        if city.ledger(a) is some(one) and city.ledger(b) is some(other) {
          one.entry(sender) == other.entry(sender)
        }
      }
    }
  } by {
    if city.ledger(a) is some(one) and city.ledger(b) is some(other) {
      news_has_spread(city, a)  // So `other` is informed of all that `one` holds.
      news_has_spread(city, b)  // The same goes the other way.
      ledgers.entries_match(one, other, sender)
    }
  }
}

spec fn City.lists_honest_batches(self) -> Bool {
  every id in 0..@party_count() {
    every sender in 0..@office_count() {
      if @ledger(id) is some(ledger) and @roles[sender] is :honest(batch) {
        ledger.entry(sender) == :batch(batch)
      }
    }
  }
}

// An honest sender endorsed its batch in the first round, so everyone is informed of it. Any batch
// that's held in its name bears its endorsement, and it has endorsed no other.
proof fn honest_batches_are_listed(city: City) {
  require city.is_settled(), city.round >= 1
  claim city.lists_honest_batches()

  prove every id in 0..city.party_count() {
    every sender in 0..city.office_count() {
      if city.ledger(id) is some(ledger) and city.roles[sender] is :honest(batch) {
        ledger.entry(sender) == :batch(batch)
      }
    }
  } by {
    if city.ledger(id) is some(ledger) and city.roles[sender] is :honest(batch) {
      prove city.registry.has(sender, Announcement { sender, batch })
      prove ledger.is_informed(Announcement { sender, batch })
      prove every other: Batch {
        if ledger.holds(Announcement { sender, batch: other }) { other == batch }
      }
    }
  }
}

// A party's entry follows from the chains that it accepted.
proof fn entry_is_what_it_knew(city: City, id: Int, sender: OfficeId) {
  claim if city.ledger(id) is some(ledger) {
    is_due(
      ledger.entry(sender),
      sender,
      said => knew(city.roles, city.events, id, said, city.round),
    )
  }
}

// Whether an honest office has endorsed the chain, so that it can't be the colluders' work alone.
spec fn names_honest_office(chain: Chain, roles: [Role]) -> Bool {
  any endorser in chain.endorsers { is_honest(roles, endorser) }
}

// Whether one of the moves sends each chain in these packets, to that party and as late.
spec fn are_from(packets: [Packet], moves: [Move]) -> Bool {
  every packet in packets {
    every chain in packet.chains.value {
      any move in moves {
        move.chain == chain and move.to.has(packet.to) and move.is_late == packet.is_late
      }
    }
  }
}

// Whether these packets carry the move to all of its addressees.
spec fn is_sent(move: Move, packets: [Packet]) -> Bool {
  every to in move.to {
    any packet in packets {
      packet.to == to and packet.chains.value.has(move.chain) and packet.is_late == move.is_late
    }
  }
}

// Whether the colluders' names in the chain are genuine.
spec fn City.has_signed(self, chain: Chain) -> Bool {
  every endorser in chain.endorsers {
    if is_colluder(@roles, endorser) { @registry.has(endorser, chain.announcement) }
  }
}

// Whether every party that's sent a move in time is informed of its batch.
spec fn City.has_informed_addressees(self, move: Move, plan: Plan) -> Bool {
  every to in move.to {
    if is_in_time_for(to, move, plan) { @has_informed(to, move.chain.announcement) }
  }
}

proof fn move_informs_addressees(city: City, plan: Plan, move: Move, packets: [Packet]) {
  require city.is_cast_for(plan), move.round == city.round, city.has_signed(move.chain)
  require is_sent(move, packets), every packet in packets { city.has_taken_in(packet) }
  claim city.has_informed_addressees(move, plan)
}

// Whatever the packets of this round's moves reveal, those moves announce in time.
proof fn was_announced(
  city: City,
  plan: Plan,
  moves: [Move],
  packets: [Packet],
  announcement: Announcement,
) {
  require city.is_cast_for(plan), city.round >= 1, are_from(packets, moves)
  require every move in moves { plan.moves.has(move) and move.round == city.round }
  claim if any packet in packets { city.reveals(packet, announcement) } {
    is_announced(plan, announcement, city.round)
  }
}

// What holds between rounds of the plan: each move so far has informed its addressees, and nobody
// has accepted a colluder's batch unless a move announced it in time.
spec fn City.has_played(self, plan: Plan) -> Bool {
  every move in plan.moves {
    if move.round <= @round { @has_informed_addressees(move, plan) }
  }
    and every announcement: Announcement {
      if @is_known(announcement) and is_colluder(@roles, announcement.sender) {
        is_announced(plan, announcement, @round)
      }
    }
}

// A party holds only those of a colluder's batches that were announced in time, and is informed of
// them all.
proof fn colluder_gets_its_due(city: City, plan: Plan, id: Int, sender: OfficeId) {
  require city.is_settled(), city.can_agree(), is_colluder(city.roles, sender)
  require city.is_cast_for(plan), city.has_played(plan)
  claim if city.ledger(id) is some(ledger) {
    is_due(ledger.entry(sender), sender, said => is_announced(plan, said, city.round))
  }

  if city.ledger(id) is some(ledger) {
    prove every move in plan.moves {
      if move.round <= city.round and is_in_time(move, plan) {
        ledger.is_informed(move.chain.announcement)
      }
    } by {
      if move.to.first_where(to => is_in_time_for(to, move, plan)) is some(to)
          and city.ledger(to) is some(told) {
        news_has_spread(city, to)
        informs_all(city, told, move.chain.announcement)
      }
    }

    prove every said: Announcement {
      if ledger.holds(said) { city.is_known(said) }
    }
  }
}

// The end of the argument: a city that has played its plan has the lists that `run` promises.
proof fn lists_are_right(city: City, plan: Plan, lists: [ClosingList?]) {
  require city.is_cast_for(plan), city.is_settled(), city.has_played(plan)
  require city.round == plan.rounds, city.closes_with(lists)

  claim has_every_list(plan, lists)
  claim if plan.rounds >= 1 { has_honest_batches(plan, lists) } by {
    honest_batches_are_listed(city)
  }

  claim if plan.can_agree() { are_identical(lists) } by { all_agree(city) }

  claim has_what_was_accepted(plan, lists, city.events) by {
    prove every id in 0..lists.size {
      every sender in 0..plan.office_count() {
        if lists[id] is some(list) {
          is_due(list[sender], sender, said => knew(plan.roles, city.events, id, said, plan.rounds))
        }
      }
    } by {
      entry_is_what_it_knew(city, id, sender)
    }
  }

  claim if plan.can_agree() { gives_colluders_their_due(plan, lists) } by {
    prove every id in 0..lists.size {
      every sender in 0..plan.office_count() {
        if lists[id] is some(list) and plan.roles[sender] is :colluder {
          is_due(list[sender], sender, said => is_announced(plan, said, plan.rounds))
        }
      }
    } by {
      colluder_gets_its_due(city, plan, id, sender)
    }
  }
}
