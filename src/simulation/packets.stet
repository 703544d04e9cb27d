// How packets are addressed, carried by the network and handed to an office or an observer.
part of simulation

// All that one party sends to another in one round.
data Packet { to: PartyId, chains: Frozen<List<Chain>>, is_late: Bool = false }

// Makes a packet for each of the first `audience` parties, from every other party that has
// something to send. `outgoing` has each sender's chains, starting with those of `first`.
fn address(outgoing: [Frozen<List<Chain>>], first: PartyId, audience: Size) -> List<Packet> {
  claim every at in 0..outgoing.size {
    every to in 0..audience {
      if to != first + at and outgoing[at].size > 0 {
        result.has(Packet { to, chains: outgoing[at] })
      }
    }
  }

  claim every packet in result { outgoing.has(packet.chains) and packet.to < audience }

  var packets = List<Packet>()
  for at, chains in outgoing {
    if chains.is_empty() { continue }
    for to in 0..audience {
      if to != first + at { packets.push(Packet { to, chains }) }
    }
  }

  packets
}

fn City.exchange(edit self, packets: [Packet], edit network: Network) {
  proved require @round >= 1
  claim every packet in packets { @has_taken_in(packet) }
  claim @has_recorded_only(packets, old self) and @has_only_received(old self)
  claim @has_learned_only_from(packets, old self)
  claim if every packet in packets { packet.to < @office_count() } {
    identical(@observers, old @observers)
  }

  claim if (old self).can_wait_a_round() and every packet in packets { packet.is_late } {
    @can_wait_a_round()
  }

  arrivals = network.carry(packets.size)
  for at, number in arrivals {
    invariant every done in 0..at { @has_taken_in(packets[arrivals[done]]) }
    invariant @has_recorded_only(packets, old self) and @has_only_received(old self)

    @deliver(packets[number])
  }
}

fn City.deliver(edit self, packet: Packet) {
  proved require @round >= 1
  claim @has_taken_in(packet)
  claim @has_recorded_only([packet], old self) and @has_only_received(old self)
  claim if packet.to < @office_count() { identical(@observers, old @observers) }
  claim if (old self).can_wait_a_round() and packet.is_late { @can_wait_a_round() }

  if packet.to < @office_count() {
    @deliver_to_office(packet)
  } else {
    @deliver_to_observer(packet)
  }
}

fn City.deliver_to_office(edit self, packet: Packet) {
  proved require @round >= 1, packet.to < @office_count()
  claim @has_taken_in(packet) and identical(@observers, old @observers)
  claim @has_recorded_only([packet], old self) and @has_only_received(old self)

  if edit @offices[packet.to] is some(office) {
    for chain in packet.chains.value {
      response = office.receive(chain, @registry)
      record(edit @events, @round, packet.to, chain, response)
    }
  }
}

fn City.deliver_to_observer(edit self, packet: Packet) {
  proved require @round >= 1, packet.to >= @office_count()
  claim @has_taken_in(packet)
  claim @has_recorded_only([packet], old self) and @has_only_received(old self)
  claim if (old self).can_wait_a_round() and packet.is_late { @can_wait_a_round() }

  edit observer = @observers[packet.to - @office_count()]
  for chain in packet.chains.value {
    response = observer.receive(chain, @round, packet.is_late, @registry)
    record(edit @events, @round, packet.to, chain, response)
  }
}

fn record(edit events: List<Event>, round: Size, party: PartyId, chain: Chain, response: Response) {
  match response {
    :ignored => {}
    :accepted => events.push(Event { round, party, chain, flaw: none })
    :refused(flaw) => events.push(Event { round, party, chain, flaw })
  }
}
