// What each round preserves, and why that makes the closing lists right. None of this is compiled
// into the program.
part of simulation

// Whether this office needs no word of the announcement. A colluder never does.
spec fn is_informed(seat: Office?, announcement: Announcement) -> Bool {
  if seat is some(office) { office.ledger.is_informed(announcement) } else { true }
}

// The heart of Dolev-Strong, which holds between rounds: whatever an honest office has endorsed,
// every honest office has heard.
spec fn City.is_settled(self) -> Bool {
  every from in 0..@roles.size {
    every announcement: Announcement {
      if @roles[from] is :honest(_) and @registry.has(from, announcement) {
        every to in 0..@roles.size { is_informed(@offices[to], announcement) }
      }
    }
  }
}

// Whether this is the same city as `earlier`, and no office has forgotten anything since.
spec fn City.follows(self, earlier: City) -> Bool {
  @roles == earlier.roles and every id in 0..@roles.size {
    every announcement: Announcement {
      if is_informed(earlier.offices[id], announcement) { is_informed(@offices[id], announcement) }
    }
  }
}

// Whether the packet's addressee has heard all that the packet's valid chains announce.
spec fn City.has_taken_in(self, packet: Packet) -> Bool {
  packet.to < @offices.size and every chain in packet.chains.value {
    if chain.is_valid(@round, @registry) { is_informed(@offices[packet.to], chain.announcement) }
  }
}

// Whether each endorsement that an office has made since `earlier` is in one of these valid chains.
spec fn has_relayed(
  id: OfficeId,
  chains: [Chain],
  round: Int,
  earlier: Registry,
  now: Registry,
) -> Bool {
  every announcement: Announcement {
    if now.has(id, announcement) and not earlier.has(id, announcement) {
      any chain in chains {
        chain.announcement == announcement and chain.is_valid(round, now)
      }
    }
  }
}

// A chain with more endorsers than there are colluders has an honest one.
proof fn has_honest_endorser(city: City, chain: Chain) {
  require chain.is_valid(city.round, city.registry), city.round > colluder_count(city.roles)
  claim any id in chain.endorsers { id < city.roles.size and city.roles[id] is :honest(_) }

  spec colluders = colluder_ids(city.roles)
  if every id in chain.endorsers { colluders.has(id) } {
    pigeonhole(chain.endorsers.value, id => id, colluders)
  }
}

spec fn colluder_ids(roles: [Role]) -> [Int] {
  claim result.size == roles.count(role => role is :colluder)
  claim every id in 0..roles.size {
    if roles[id] is :colluder { result.has(id) }
  }

  last = roles.last() else return []
  earlier = colluder_ids(roles[..roles.size - 1])
  if last is :colluder { earlier + [roles.size - 1] } else { earlier }
}

// What one honest office holds, every other has heard. Either the office relayed it, or it arrived
// in the last round, on a chain so long that some honest office in it had already relayed it.
proof fn news_has_spread(city: City, holder: OfficeId, announcement: Announcement) {
  require city.is_settled(), city.round > colluder_count(city.roles), holder < city.offices.size
  claim if city.offices[holder] is some(office) and office.ledger.holds(announcement) {
    every to in 0..city.offices.size { is_informed(city.offices[to], announcement) }
  }

  if city.offices[holder] is some(office)
      and office.to_relay.first_where(chain => chain.announcement == announcement) is some(chain) {
    has_honest_endorser(city, chain)
  }
}

// Any two honest offices have the same entry for each sender.
proof fn all_agree(city: City) {
  require city.is_settled(), city.round > colluder_count(city.roles)
  claim every a in 0..city.offices.size {
    every b in 0..city.offices.size {
      every sender in 0..city.offices.size {
        if city.offices[a] is some(one) and city.offices[b] is some(other) {
          one.ledger.entry(sender) == other.ledger.entry(sender)
        }
      }
    }
  }

  prove every holder in 0..city.offices.size {
    every announcement: Announcement {
      if city.offices[holder] is some(office) and office.ledger.holds(announcement) {
        every to in 0..city.offices.size { is_informed(city.offices[to], announcement) }
      }
    }
  } by {
    news_has_spread(city, holder, announcement)
  }

  prove every a in 0..city.offices.size {
    every b in 0..city.offices.size {
      every sender in 0..city.offices.size {
        if city.offices[a] is some(one) and city.offices[b] is some(other) {
          one.ledger.entry(sender) == other.ledger.entry(sender)
        }
      }
    }
  } by {
    if city.offices[a] is some(one) and city.offices[b] is some(other) {
      ledgers.entries_match(one.ledger, other.ledger, sender)
    }
  }
}

spec fn City.lists_honest_batches(self) -> Bool {
  every id in 0..@roles.size {
    every sender in 0..@roles.size {
      if @offices[id] is some(office) and @roles[sender] is :honest(batch) {
        office.ledger.entry(sender) == :batch(batch)
      }
    }
  }
}

// An honest sender endorsed its batch in the first round, so everyone has heard it. Any batch
// that's held in its name bears its endorsement, and it has endorsed no other.
proof fn honest_batches_are_listed(city: City) {
  require city.is_settled(), city.round >= 1
  claim city.lists_honest_batches()

  prove every id in 0..city.roles.size {
    every sender in 0..city.roles.size {
      if city.offices[id] is some(office) and city.roles[sender] is :honest(batch) {
        office.ledger.entry(sender) == :batch(batch)
      }
    }
  }
}

// Whether an honest office has endorsed the chain, so that it can't be the colluders' work alone.
spec fn names_honest_office(chain: Chain, roles: [Role]) -> Bool {
  any endorser in chain.endorsers { is_honest(roles, endorser) }
}

// Whether one of the moves sends this chain to this office.
spec fn sends(moves: [Move], chain: Chain, to: OfficeId) -> Bool {
  any move in moves { move.chain == chain and move.to.has(to) }
}

// Whether every office that's sent a move has heard it, if it's in time.
spec fn City.has_heard(self, move: Move, plan: Plan) -> Bool {
  if is_in_time(move, plan) {
    every to in move.to {
      to < @offices.size and is_informed(@offices[to], move.chain.announcement)
    }
  }
}

// What holds between rounds of the plan: each move so far has been heard, and no office has
// accepted a colluder's batch unless a move announced it in time.
spec fn City.has_played(self, plan: Plan) -> Bool {
  every move in plan.moves {
    if move.round <= @round { @has_heard(move, plan) }
  }
    and every event in @events {
      if event.flaw is none and is_colluder(@roles, event.chain.announcement.sender) {
        is_announced(plan, event.chain.announcement, @round)
      }
    }
}

// What one honest office has heard, every other has heard too.
proof fn all_are_informed(city: City, from: OfficeId, announcement: Announcement) {
  require city.is_settled(), city.round > colluder_count(city.roles), is_honest(city.roles, from)
  require is_informed(city.offices[from], announcement)
  claim every to in 0..city.offices.size { is_informed(city.offices[to], announcement) }

  // If it holds this one, that has spread. If it holds two others, everyone has marked the sender.
  news_has_spread(city, from, announcement)
  if city.offices[from] is some(office)
      and office.ledger.heard.get(announcement.sender) is some(:two(first, second)) {
    news_has_spread(city, from, Announcement { ..announcement, batch: first })
    news_has_spread(city, from, Announcement { ..announcement, batch: second })
  }
}

// An office holds only those of a colluder's batches that were announced in time, and has heard of
// them all.
proof fn colluder_gets_its_due(city: City, plan: Plan, id: OfficeId, sender: OfficeId) {
  require city.is_settled(),
    city.round > colluder_count(city.roles),
    is_colluder(city.roles, sender)
  require city.roles == plan.roles, city.has_played(plan), id < city.offices.size
  claim if city.offices[id] is some(office) {
    is_due(office.ledger.entry(sender), sender, said => is_announced(plan, said, city.round))
  }

  prove every move in plan.moves {
    if move.round <= city.round and is_in_time(move, plan) {
      is_informed(city.offices[id], move.chain.announcement)
    }
  } by {
    if move.to.first_where(to => is_honest(plan.roles, to)) is some(to) {
      all_are_informed(city, to, move.chain.announcement)
    }
  }
}
