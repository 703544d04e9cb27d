// How the colluders sign their moves and send them.
part of simulation

// Endorses the chains in the colluders' names, and returns the packets that carry them. It takes
// just the moves that are late, or just those that aren't.
fn City.collude(edit self, moves: [Move], is_late: Bool) -> List<Packet> {
  proved require @is_settled()
  claim @is_settled() and identical(self, City { ..old self, registry: @registry })
  claim @registry.includes(old @registry)

  // The moves are sent as they're written, and the colluders' names in them are genuine.
  claim are_from(result, moves) and every packet in result { packet.is_late == is_late }
  claim every move in moves {
    if move.is_late == is_late { is_sent(move, result) and @has_signed(move.chain) }
  }

  var packets = List<Packet>()
  for move in moves {
    if move.is_late != is_late { continue }
    @sign(move.chain)
    chains = Frozen<List<Chain>>.of([move.chain])
    for to in move.to { packets.push(Packet { to, chains, is_late }) }
  }

  packets
}

fn City.sign(edit self, chain: Chain) {
  proved require @is_settled()
  claim @is_settled() and identical(self, City { ..old self, registry: @registry })
  claim @has_signed(chain) and @registry.includes(old @registry)

  for endorser in chain.endorsers { @endorse_if_colluder(endorser, chain.announcement) }
}

// The colluders hold their own keys and no others, so any other name stays a forgery.
fn City.endorse_if_colluder(edit self, endorser: OfficeId, announcement: Announcement) {
  proved require @is_settled()
  claim @is_settled() and identical(self, City { ..old self, registry: @registry })
  claim @registry.is_after(old @registry, endorser)
  claim if is_colluder(@roles, endorser) { @registry.has(endorser, announcement) }

  if @roles.get(endorser) is some(:colluder) { @registry.endorse(endorser, announcement) }
}
