// Runs the honest offices against the colluders, round by round, over a simulated network.
import ./chains { Batch, Chain, Flaw, OfficeId, Registry }
import ./network { Network }
import ./offices { Entry, Office }

pub type Role = honest(Batch) | colluder

// The colluders send this chain to these offices in this round. They can write anything in it.
// Their own names in it are genuine, since they share their keys. An honest office's name is
// genuine only if that office has endorsed the announcement by then.
pub data Move { round: Int, to: List<OfficeId>, chain: Chain }

// An office's id is its position in `roles`.
pub data Plan { roles: List<Role>, rounds: Size, moves: List<Move> }

// An entry for each sender, by its id.
pub type ClosingList = List<Entry>

// An honest office accepted a chain, or refused it for a flaw. Old news isn't recorded.
pub data Event { round: Size, office: OfficeId, chain: Chain, flaw: Flaw? }

// `lists` has each office's closing list, or none for a colluder.
pub data Outcome { lists: List<ClosingList?>, events: List<Event> }

// All that one office sends to another in one round.
data Packet { to: OfficeId, chains: Frozen<List<Chain>> }

// A colluder follows no rules and keeps no state, so it has none in `offices`.
type City { offices: List<Office?>, registry: Registry, round: Size, events: List<Event> = [] }

pub fn run(plan: Plan, edit network: Network) -> Outcome {
  var city = City.new(plan.roles)
  for round in 1..=plan.rounds {
    city.play_round(plan.moves.filter(move => move.round == round), edit network)
  }

  Outcome { lists: city.closing_lists(), events: city.events }
}

fn City.new(roles: [Role]) -> City {
  var offices = List<Office?>()
  for id, role in roles {
    offices.push(if role is :honest(batch) { Office.new(id, batch) } else { none })
  }

  City { offices, registry: Registry.new(), round: 0 }
}

fn City.play_round(edit self, moves: [Move], edit network: Network) {
  from_colluders = @collude(moves)
  packets = address(@start_round()) + from_colluders
  for number in network.carry(packets.size) { @deliver(packets[number]) }
}

// Endorses the chains in the colluders' names, and returns the packets that carry them.
fn City.collude(edit self, moves: [Move]) -> List<Packet> {
  var packets = List<Packet>()
  for move in moves {
    for endorser in move.chain.endorsers {
      if @is_colluder(endorser) { @registry.endorse(endorser, move.chain.announcement) }
    }

    chains = Frozen<List<Chain>>.of([move.chain])
    for to in move.to { packets.push(Packet { to, chains }) }
  }

  packets
}

fn City.is_colluder(self, id: OfficeId) -> Bool { id < @offices.size and @offices[id] is none }

// Returns the chains that each office relays in the new round.
fn City.start_round(edit self) -> List<Frozen<List<Chain>>> {
  @round += 1
  var relays = List<Frozen<List<Chain>>>()
  for id in 0..@offices.size {
    chains = if edit @offices[id] is some(office) { office.start_round(edit @registry) } else { [] }
    relays.push(Frozen.of(chains))
  }

  relays
}

// Makes a packet for every other office, from each one that has something to relay.
fn address(relays: [Frozen<List<Chain>>]) -> List<Packet> {
  var packets = List<Packet>()
  for from, chains in relays {
    if chains.is_empty() { continue }
    for to in 0..relays.size {
      if to != from { packets.push(Packet { to, chains }) }
    }
  }

  packets
}

fn City.deliver(edit self, packet: Packet) {
  if edit @offices[packet.to] is some(office) {
    for chain in packet.chains.value {
      flaw: Flaw? = match office.receive(chain, @registry) {
        :ignored => continue
        :accepted => none
        :refused(reason) => reason
      }

      @events.push(Event { round: @round, office: packet.to, chain, flaw })
    }
  }
}

fn City.closing_lists(self) -> List<ClosingList?> {
  @offices.map(
    seat => seat.map(office => List.filled_by(@offices.size, sender => office.entry(sender)))
  )
}
