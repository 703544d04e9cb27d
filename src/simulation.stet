// Runs the honest offices against the colluders, round by round, over a simulated network.
import ./chains { Announcement, Batch, Chain, Flaw, OfficeId, Registry }
import ./network { Network }
import ./offices { Entry, Office }

pub type Role = honest(Batch) | colluder

// The colluders send this chain to these offices in this round. They can write anything in it.
// Their own names in it are genuine, since they share their keys. An honest office's name is
// genuine only if that office has endorsed the announcement by then.
pub data Move { round: Int, to: List<OfficeId>, chain: Chain }

// An office's id is its position in `roles`.
pub data Plan { roles: List<Role>, rounds: Size, moves: List<Move> }

// An entry for each sender, by its id.
pub type ClosingList = List<Entry>

// An honest office accepted a chain, or refused it for a flaw. Old news isn't recorded.
pub data Event { round: Size, office: OfficeId, chain: Chain, flaw: Flaw? }

// `lists` has each office's closing list, or none for a colluder.
pub data Outcome { lists: List<ClosingList?>, events: List<Event> }

// All that one office sends to another in one round.
data Packet { to: OfficeId, chains: Frozen<List<Chain>> }

// A colluder follows no rules and keeps no state, so it has none in `offices`.
type City {
  roles: List<Role>,
  offices: List<Office?>,
  registry: Registry,
  round: Size,
  events: List<Event> = [],
}
  claim are_seated(@offices, @roles)
  claim every id in 0..@offices.size {
    if @offices[id] is some(office) { office.round == @round }
  }

  // Nobody has endorsed anything in an honest office's name but that office.
  claim every id in 0..@offices.size {
    if @offices[id] is some(office) { office.is_sound(@registry) }
  }

// Whether there's an office for each honest role and no other, and it holds its own batch.
spec fn are_seated(seats: [Office?], roles: [Role]) -> Bool {
  seats.size == roles.size and every id in 0..roles.size {
    match roles[id] {
      :honest(batch) => seats[id] is some(office)
        and office.id == id
        and office.holds(Announcement { sender: id, batch })
      :colluder => seats[id] is none
    }
  }
}

pub fn run(plan: Plan, edit network: Network) -> Outcome {
  var city = City.new(plan.roles)
  for round in 1..=plan.rounds {
    city.play_round(plan.moves.filter(move => move.round == round), edit network)
  }

  Outcome { lists: city.closing_lists(), events: city.events }
}

fn City.new(roles: [Role]) -> City {
  registry = Registry.new()
  var seats = List<Office?>()
  for id, role in roles {
    invariant are_seated(seats, roles[..id])
    invariant every done in 0..id {
      if seats[done] is some(office) { office.round == 0 and office.is_sound(registry) }
    }

    seats.push(if role is :honest(batch) { Office.new(id, batch) } else { none })
  }

  City { roles, offices: seats, registry, round: 0 }
}

fn City.play_round(edit self, moves: [Move], edit network: Network) {
  from_colluders = @collude(moves)
  packets = address(@start_round()) + from_colluders
  for number in network.carry(packets.size) { @deliver(packets[number]) }
}

// Endorses the chains in the colluders' names, and returns the packets that carry them.
fn City.collude(edit self, moves: [Move]) -> List<Packet> {
  var packets = List<Packet>()
  for move in moves {
    for endorser in move.chain.endorsers { @endorse_if_colluder(endorser, move.chain.announcement) }

    chains = Frozen<List<Chain>>.of([move.chain])
    for to in move.to { packets.push(Packet { to, chains }) }
  }

  packets
}

// The colluders hold their own keys and no others, so any other name stays a forgery.
fn City.endorse_if_colluder(edit self, endorser: OfficeId, announcement: Announcement) {
  if @roles.get(endorser) is some(:colluder) {
    @registry.endorse(endorser, announcement)
    prove every id in 0..@offices.size {
      if @offices[id] is some(office) { office.is_sound(@registry) }
    } by {
      if @offices[id] is some(office) {
        offices.stays_sound(office, old @registry, @registry, endorser)
      }
    }
  }
}

// Returns the chains that each office relays in the new round.
fn City.start_round(edit self) -> List<Frozen<List<Chain>>> {
  @round += 1
  var relays = List<Frozen<List<Chain>>>()
  for id in 0..@offices.size {
    invariant are_seated(@offices, @roles)
    invariant every other in 0..@offices.size {
      if @offices[other] is some(office) {
        office.is_sound(@registry) and office.round == if other < id { @round } else { @round - 1 }
      }
    }

    spec before = @registry
    chains = if edit @offices[id] is some(office) { office.start_round(edit @registry) } else { [] }
    prove every other in 0..@offices.size {
      if @offices[other] is some(office) { office.is_sound(@registry) }
    } by {
      if other != id and @offices[other] is some(office) {
        offices.stays_sound(office, before, @registry, id)
      }
    }

    relays.push(Frozen.of(chains))
  }

  relays
}

// Makes a packet for every other office, from each one that has something to relay.
fn address(relays: [Frozen<List<Chain>>]) -> List<Packet> {
  var packets = List<Packet>()
  for from, chains in relays {
    if chains.is_empty() { continue }
    for to in 0..relays.size {
      if to != from { packets.push(Packet { to, chains }) }
    }
  }

  packets
}

fn City.deliver(edit self, packet: Packet) {
  if edit @offices[packet.to] is some(office) {
    for chain in packet.chains.value {
      invariant office.id == packet.to and office.round == @round and office.is_sound(@registry)
      invariant if @roles[packet.to] is :honest(batch) {
        office.holds(Announcement { sender: packet.to, batch })
      }

      flaw: Flaw? = match office.receive(chain, @registry) {
        :ignored => continue
        :accepted => none
        :refused(reason) => reason
      }

      @events.push(Event { round: @round, office: packet.to, chain, flaw })
    }
  }
}

fn City.closing_lists(self) -> List<ClosingList?> {
  @offices.map(
    seat => seat.map(office => List.filled_by(@offices.size, sender => office.entry(sender)))
  )
}
