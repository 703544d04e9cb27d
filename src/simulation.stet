// Runs the honest offices and observers against the colluders, round by round, over a simulated
// network.
part agreement, evidence

import ./chains { Announcement, Batch, Chain, Flaw, OfficeId, Registry }
import ./ledgers { Entry, Response }
import ./network { Network }
import ./observers { Observer }
import ./offices { Office }

// An office's id, or an observer's. The observers' ids follow the offices'.
pub type PartyId = Size

pub type Role = honest(Batch) | colluder

pub fn colluder_count(roles: [Role]) -> Size {
  claim result == roles.count(role => role is not :honest(_))

  roles.count(role => role is :colluder)
}

// The colluders send this chain to these parties in this round. They can write anything in it.
// Their own names in it are genuine, since they share their keys. An honest office's name is
// genuine only if that office has endorsed the announcement by then. A late move arrives at the
// very end of its round, after the observers have passed things on.
pub data Move { round: Int, to: List<PartyId>, chain: Chain, is_late: Bool = false }

// An office's id is its position in `roles`.
pub data Plan { roles: List<Role>, observer_count: Size = 0, rounds: Size, moves: List<Move> }

// An entry for each sender, by its id.
pub type ClosingList = List<Entry>

// An honest office or an observer accepted a chain, or refused it for a flaw. Old news isn't
// recorded.
pub data Event { round: Size, party: PartyId, chain: Chain, flaw: Flaw? }

// `lists` has each party's closing list, or none for a colluder.
pub data Outcome { lists: List<ClosingList?>, events: List<Event> }

// All that one party sends to another in one round.
data Packet { to: PartyId, chains: Frozen<List<Chain>>, is_late: Bool = false }

// A colluder follows no rules and keeps no state, so it has none in `offices`.
type City {
  roles: List<Role>,
  offices: List<Office?>,
  observers: List<Observer>,
  registry: Registry,
  round: Size,
  events: List<Event> = [],
}
  claim are_seated(@offices, @roles)

  // Only offices that exist have endorsed anything, and all are in the same round.
  claim every id: OfficeId, announcement: Announcement {
    id < @roles.size or not @registry.has(id, announcement)
  }
  claim every id in 0..@offices.size {
    if @offices[id] is some(office) { office.round == @round }
  }

  // Among other things, an honest office's name is only on announcements that it has accepted.
  claim every id in 0..@offices.size {
    if @offices[id] is some(office) { office.is_sound(@registry) }
  }

  // The events are a true and whole record of what each office has accepted, and when.
  claim every event in @events {
    1 <= event.round <= @round and is_honest(@roles, event.party)
  }
  claim every id in 0..@offices.size {
    every announcement: Announcement {
      if @offices[id] is some(office) {
        office.ledger.holds(announcement) == knew(@roles, @events, id, announcement, @round)
      }
    }
  }
  claim every id in 0..@roles.size {
    every announcement: Announcement {
      if @roles[id] is :honest(_) and @registry.has(id, announcement) {
        knew(@roles, @events, id, announcement, @round - 1)
      }
    }
  }
  claim every event in @events {
    if event.flaw is none { is_justified(event, @roles, @events) }
  }

// Whether there's an office for each honest role and no other, and it holds its own batch.
spec fn are_seated(seats: [Office?], roles: [Role]) -> Bool {
  seats.size == roles.size and every id in 0..roles.size {
    match roles[id] {
      :honest(batch) => seats[id] is some(office)
        and office.id == id
        and office.ledger.holds(Announcement { sender: id, batch })
      :colluder => seats[id] is none
    }
  }
}

pub fn run(plan: Plan, edit network: Network) -> Outcome {
  // Every honest office and observer finishes with a list, which has an entry for every office.
  claim result.lists.size == plan.party_count() and every id in 0..plan.party_count() {
    if plan.keeps_list(id) {
      result.lists[id] is some(list) and list.size == plan.roles.size
    } else {
      result.lists[id] is none
    }
  }

  // The lists are identical, whatever the moves are and whatever the network does.
  claim if plan.can_agree() {
    every one in result.lists {
      every other in result.lists { one is none or other is none or one == other }
    }
  }

  // Every list has every honest office's own batch, so none marks an honest office as faulty.
  claim if plan.rounds >= 1 {
    every list in result.lists {
      every sender in 0..plan.roles.size {
        if list is some(entries) and plan.roles[sender] is :honest(batch) {
          entries[sender] == :batch(batch)
        }
      }
    }
  }

  // Only a chain with enough offices' endorsements for its round is accepted, and no honest name in
  // it is forged.
  claim every event in result.events {
    1 <= event.round <= plan.rounds
      and plan.keeps_list(event.party)
      and if event.flaw is none { is_justified(event, plan.roles, result.events) }
  }

  // A party lists a batch if it accepted that one alone from the sender, marks a sender as faulty
  // if it accepted two, and as silent if it accepted none.
  claim every id in 0..plan.party_count() {
    every sender in 0..plan.roles.size {
      if result.lists[id] is some(list) {
        is_due(list[sender], sender, said => knew(plan.roles, result.events, id, said, plan.rounds))
      }
    }
  }

  // A colluder's entry depends on the plan alone. It's faulty in every list exactly when the moves
  // announce two of its batches in time, even to different parties.
  claim if plan.can_agree() {
    every id in 0..plan.party_count() {
      every sender in 0..plan.roles.size {
        if result.lists[id] is some(list) and plan.roles[sender] is :colluder {
          is_due(list[sender], sender, said => is_announced(plan, said, plan.rounds))
        }
      }
    }
  }

  var city = City.new(plan.roles, plan.observer_count)
  while city.round < plan.rounds {
    invariant city.roles == plan.roles and city.is_settled() and city.round <= plan.rounds
    invariant city.has_played(plan)

    city.play_round(plan, edit network)
  }

  lists = city.closing_lists()
  prove if plan.rounds > colluder_count(plan.roles) {
    every one in 0..lists.size {
      every other in 0..lists.size {
        lists[one] is none or lists[other] is none or lists[one] == lists[other]
      }
    }
  } by {
    all_agree(city)
  }

  prove if plan.rounds >= 1 { city.lists_honest_batches() } by { honest_batches_are_listed(city) }

  prove every id in 0..plan.roles.size {
    every sender in 0..plan.roles.size {
      if plan.rounds > colluder_count(plan.roles)
          and lists[id] is some(list)
          and plan.roles[sender] is :colluder {
        is_due(list[sender], sender, said => is_announced(plan, said, plan.rounds))
      }
    }
  } by {
    colluder_gets_its_due(city, plan, id, sender)
  }

  Outcome { lists, events: city.events }
}

fn City.new(roles: [Role], observer_count: Size) -> City {
  claim result.roles == roles and result.round == 0 and result.is_settled()
  claim result.events.is_empty()

  registry = Registry.new()
  var seats = List<Office?>()
  for id, role in roles {
    seats.push(if role is :honest(batch) { Office.new(id, batch) } else { none })
  }

  observers = List.filled(observer_count, Observer.new())
  City { roles, offices: seats, observers, registry, round: 0 }
}

fn City.play_round(edit self, plan: Plan, edit network: Network) {
  proved require @is_settled()
  claim @is_settled() and @follows(old self) and @round == old @round + 1
  claim if (old self).has_played(plan) { @has_played(plan) }

  round = @round + 1
  from_colluders = @collude(plan.moves.filter(move => move.round == round))
  relays = @start_round()
  packets = address(relays, 0, @offices.size + @observers.size)
    + from_colluders.filter(packet => not packet.is_late)
  @exchange(packets, edit network)
  @pass_on(edit network)
  @exchange(from_colluders.filter(packet => packet.is_late), edit network)

  prove every from in 0..@roles.size {
    every to in 0..@roles.size {
      if to != from and relays[from].size > 0 { @has_taken_in(Packet { to, chains: relays[from] }) }
    }
  }
}

// Each observer sends every office what it has accepted.
fn City.pass_on(edit self, edit network: Network) {
  var passed = List<Frozen<List<Chain>>>()
  for edit observer in @observers { passed.push(Frozen.of(observer.pass_on())) }
  @exchange(address(passed, @offices.size, @offices.size), edit network)
}

fn City.exchange(edit self, packets: [Packet], edit network: Network) {
  proved require @round >= 1
  claim every packet in packets { @has_taken_in(packet) }
  claim every event in @events {
    (old @events).has(event)
      or (event.round == @round and any packet in packets {
        packet.to == event.party and packet.chains.value.has(event.chain)
      })
  }

  claim @follows(old self) and @round == old @round and identical(@registry, old @registry)

  arrivals = network.carry(packets.size)
  for at, number in arrivals {
    invariant every done in 0..at { @has_taken_in(packets[arrivals[done]]) }

    @deliver(packets[number])
  }
}

// Endorses the chains in the colluders' names, and returns the packets that carry them.
fn City.collude(edit self, moves: [Move]) -> List<Packet> {
  proved require @is_settled()
  claim @is_settled() and @roles == old @roles and @round == old @round
  claim @events == old @events and identical(@offices, old @offices)

  // The moves are sent as they're written, and the colluders' names in them are genuine.
  claim every packet in result {
    every chain in packet.chains.value { sends(moves, chain, packet.to) }
  }

  claim every move in moves {
    every to in move.to {
      any packet in result { packet.to == to and packet.chains.value.has(move.chain) }
    }
  }

  claim every move in moves {
    every endorser in move.chain.endorsers {
      if is_colluder(@roles, endorser) { @registry.has(endorser, move.chain.announcement) }
    }
  }

  var packets = List<Packet>()
  for move in moves {
    for endorser in move.chain.endorsers { @endorse_if_colluder(endorser, move.chain.announcement) }

    chains = Frozen<List<Chain>>.of([move.chain])
    for to in move.to { packets.push(Packet { to, chains, is_late: move.is_late }) }
  }

  packets
}

// The colluders hold their own keys and no others, so any other name stays a forgery.
fn City.endorse_if_colluder(edit self, endorser: OfficeId, announcement: Announcement) {
  proved require @is_settled()
  claim @is_settled() and @roles == old @roles and @round == old @round
  claim @events == old @events and identical(@offices, old @offices)
  claim @registry.is_after(old @registry, endorser)
  claim if is_colluder(@roles, endorser) { @registry.has(endorser, announcement) }

  if @roles.get(endorser) is some(:colluder) { @registry.endorse(endorser, announcement) }
}

// Returns the chains that each office relays in the new round.
fn City.start_round(edit self) -> List<Frozen<List<Chain>>> {
  claim @follows(old self) and @round == old @round + 1 and result.size == @roles.size
  claim every id in 0..@roles.size {
    has_relayed(id, result[id].value, @round, old @registry, @registry)
  }

  claim every chains in result {
    every chain in chains.value { names_honest_office(chain, @roles) }
  }

  claim @events == old @events
  claim every id: OfficeId, announcement: Announcement {
    if (old @registry).has(id, announcement) { @registry.has(id, announcement) }
  }

  @round += 1
  var relays = List<Frozen<List<Chain>>>()
  for id in 0..@offices.size {
    invariant are_seated(@offices, @roles) and relays.size == id

    invariant every other in 0..@offices.size {
      every announcement: Announcement {
        is_informed(@offices[other], announcement)
            == is_informed((old @offices)[other], announcement)
          and if other >= id {
            @registry.has(other, announcement) == (old @registry).has(other, announcement)
          }
      }
    }

    invariant every done in 0..id {
      has_relayed(done, relays[done].value, @round, old @registry, @registry)
    }

    invariant every other in 0..@offices.size {
      if @offices[other] is some(office) {
        office.is_sound(@registry) and office.round == if other < id { @round } else { @round - 1 }
      }
    }

    spec before = @registry
    chains = if edit @offices[id] is some(office) { office.start_round(edit @registry) } else { [] }
    prove every other in 0..@offices.size {
      if @offices[other] is some(office) { office.is_sound(@registry) }
    } by {
      if other != id and @offices[other] is some(office) {
        offices.stays_sound(office, before, @registry, id)
      }
    }

    relays.push(Frozen.of(chains))
  }

  relays
}

// Makes a packet for each of the first `audience` parties, from every other party that has
// something to send. `outgoing` has each sender's chains, starting with those of `first`.
fn address(outgoing: [Frozen<List<Chain>>], first: PartyId, audience: Size) -> List<Packet> {
  claim every at in 0..outgoing.size {
    every to in 0..audience {
      if to != first + at and outgoing[at].size > 0 {
        result.has(Packet { to, chains: outgoing[at] })
      }
    }
  }

  claim every packet in result { outgoing.has(packet.chains) and packet.to < audience }

  var packets = List<Packet>()
  for at, chains in outgoing {
    if chains.is_empty() { continue }
    for to in 0..audience {
      if to != first + at { packets.push(Packet { to, chains }) }
    }
  }

  packets
}

fn City.deliver(edit self, packet: Packet) {
  proved require @round >= 1
  claim @has_taken_in(packet)
  claim every event in @events {
    (old @events).has(event)
      or (event.round == @round
        and packet.to == event.party
        and packet.chains.value.has(event.chain))
  }

  claim @follows(old self) and @round == old @round and identical(@registry, old @registry)

  if packet.to >= @offices.size {
    edit observer = @observers[packet.to - @offices.size]
    for chain in packet.chains.value {
      response = observer.receive(chain, @round, packet.is_late, @registry)
      record(edit @events, @round, packet.to, chain, response)
    }
  } else if edit @offices[packet.to] is some(office) {
    for chain in packet.chains.value {
      response = office.receive(chain, @registry)
      record(edit @events, @round, packet.to, chain, response)
    }
  }
}

fn record(edit events: List<Event>, round: Size, party: PartyId, chain: Chain, response: Response) {
  match response {
    :ignored => {}
    :accepted => events.push(Event { round, party, chain, flaw: none })
    :refused(flaw) => events.push(Event { round, party, chain, flaw })
  }
}

fn City.closing_lists(self) -> List<ClosingList?> {
  claim result.size == @offices.size and every id in 0..@offices.size {
    if @offices[id] is some(office) {
      result[id] is some(list)
        and list.size == @offices.size
        and every sender in 0..list.size { list[sender] == office.ledger.entry(sender) }
    } else {
      result[id] is none
    }
  }

  @offices.map(seat => seat.map(office => office.ledger.entries(@offices.size)))
    + @observers.map(observer => some(observer.ledger.entries(@offices.size)))
}
