// Runs the honest offices and observers against the colluders, round by round, over a simulated
// network.
part simulation/plan, simulation/city, simulation/colluders
part simulation/evidence, simulation/agreement

import ./chains { Announcement, Batch, Chain, Flaw, OfficeId, Registry }
import ./ledgers { Entry, Ledger, Response }
import ./network { Network }
import ./observers { Observer }
import ./offices { Office }

// An entry for each sender, by its id.
pub type ClosingList = List<Entry>

// An honest office or an observer accepted a chain, or refused it for a flaw. Old news isn't
// recorded.
pub data Event { round: Size, party: PartyId, chain: Chain, flaw: Flaw? }

// `lists` has each party's closing list, or none for a colluder.
pub data Outcome { lists: List<ClosingList?>, events: List<Event> }

// All that one party sends to another in one round.
data Packet { to: PartyId, chains: Frozen<List<Chain>>, is_late: Bool = false }

pub fn run(plan: Plan, edit network: Network) -> Outcome {
  // Every honest office and observer finishes with a list, which has an entry for every office.
  claim result.lists.size == plan.party_count() and every id in 0..plan.party_count() {
    if plan.keeps_list(id) {
      result.lists[id] is some(list) and list.size == plan.roles.size
    } else {
      result.lists[id] is none
    }
  }

  // The lists are identical, whatever the moves are and whatever the network does.
  claim if plan.can_agree() {
    every one in result.lists {
      every other in result.lists { one is none or other is none or one == other }
    }
  }

  // Every list has every honest office's own batch, so none marks an honest office as faulty.
  claim if plan.rounds >= 1 {
    every list in result.lists {
      every sender in 0..plan.roles.size {
        if list is some(entries) and plan.roles[sender] is :honest(batch) {
          entries[sender] == :batch(batch)
        }
      }
    }
  }

  // Only a chain with enough offices' endorsements for its round is accepted, and no honest name in
  // it is forged.
  claim every event in result.events {
    1 <= event.round <= plan.rounds
      and plan.keeps_list(event.party)
      and if event.flaw is none { is_justified(event, plan.roles, result.events) }
  }

  // A party lists a batch if it accepted that one alone from the sender, marks a sender as silent
  // if it accepted none, and otherwise as faulty, with the first two in dictionary order, and
  // whether it accepted more.
  claim every id in 0..plan.party_count() {
    every sender in 0..plan.roles.size {
      if result.lists[id] is some(list) {
        is_due(list[sender], sender, said => knew(plan.roles, result.events, id, said, plan.rounds))
      }
    }
  }

  // A colluder's entry depends on the plan alone. It's faulty in every list exactly when the moves
  // announce two of its batches in time, even to different parties, and the two that are shown are
  // the first of those in dictionary order. It's said to have more exactly when they announce
  // three.
  claim if plan.can_agree() {
    every id in 0..plan.party_count() {
      every sender in 0..plan.roles.size {
        if result.lists[id] is some(list) and plan.roles[sender] is :colluder {
          is_due(list[sender], sender, said => is_announced(plan, said, plan.rounds))
        }
      }
    }
  }

  // No accusation is made up, even with too few rounds. Only a colluder is accused, and only with
  // two different batches that it really announced in time.
  claim every id in 0..plan.party_count() {
    every sender in 0..plan.roles.size {
      if result.lists[id] is some(list) and list[sender] is :faulty(first, second, _) {
        plan.roles[sender] is :colluder
          and first != second
          and is_announced(plan, Announcement { sender, batch: first }, plan.rounds)
          and is_announced(plan, Announcement { sender, batch: second }, plan.rounds)
      }
    }
  }

  // No list hides a batch. Whatever a colluder announced in time, its entry owns up to it.
  claim if plan.can_agree() {
    every id in 0..plan.party_count() {
      every sender in 0..plan.roles.size {
        if result.lists[id] is some(list) and plan.roles[sender] is :colluder {
          every batch: Batch {
            if is_announced(plan, Announcement { sender, batch }, plan.rounds) {
              accounts_for(list[sender], batch)
            }
          }
        }
      }
    }
  }

  var city = City.new(plan.roles, plan.observer_count)
  while city.round < plan.rounds {
    invariant city.is_cast_for(plan) and city.is_settled() and city.round <= plan.rounds
    invariant city.has_played(plan)

    city.play_round(plan, edit network)
  }

  lists = city.closing_lists()
  prove if plan.can_agree() {
    every one in 0..lists.size {
      every other in 0..lists.size {
        lists[one] is none or lists[other] is none or lists[one] == lists[other]
      }
    }
  } by {
    all_agree(city)
  }

  prove if plan.rounds >= 1 { city.lists_honest_batches() } by { honest_batches_are_listed(city) }

  prove every id in 0..lists.size {
    every sender in 0..plan.roles.size {
      if lists[id] is some(list) {
        is_due(list[sender], sender, said => knew(plan.roles, city.events, id, said, plan.rounds))
      }
    }
  } by {
    entry_is_what_it_knew(city, id, sender)
  }

  prove every id in 0..lists.size {
    every sender in 0..plan.roles.size {
      if plan.can_agree() and lists[id] is some(list) and plan.roles[sender] is :colluder {
        is_due(list[sender], sender, said => is_announced(plan, said, plan.rounds))
      }
    }
  } by {
    colluder_gets_its_due(city, plan, id, sender)
  }

  Outcome { lists, events: city.events }
}

// The three stages of a round are the relays and moves, what the observers pass on, and the late
// moves. Each stage's packets all arrive before the next begins.
fn City.play_round(edit self, plan: Plan, edit network: Network) {
  proved require @is_cast_for(plan), @is_settled(), @has_played(plan)
  claim @is_cast_for(plan) and @is_settled() and @has_played(plan) and @round == old @round + 1

  round = @round + 1
  moves = plan.moves.filter(move => move.round == round)
  on_time = @collude(moves, is_late: false)
  late = @collude(moves, is_late: true)

  spec before = self
  @relay(on_time, edit network)
  spec relayed = self
  if not @observers.is_empty() { @pass_on(edit network) }
  if not late.is_empty() { @exchange(late, edit network) }

  prove @follows(relayed) and @follows(before)
  prove every packet in on_time { @has_taken_in(packet) }
  prove every move in moves { @has_heard(move, plan) } by {
    move_is_heard(self, plan, move, if move.is_late { late } else { on_time })
  }

  prove every announcement: Announcement {
    if @is_known(announcement) and not before.is_known(announcement) {
      is_announced(plan, announcement, @round)
    }
  } by {
    if relayed.is_known(announcement) {
      was_announced(relayed, plan, moves, on_time, announcement)
    } else {
      was_announced(self, plan, moves, late, announcement)
    }
  }
}

// Starts a round, in which the honest offices' relays travel along with the colluders' packets.
fn City.relay(edit self, from_colluders: [Packet], edit network: Network) {
  proved require @is_settled()
  claim @relays_have_arrived() and @passed_chains_have_arrived()
  claim @follows(old self) and @round == old @round + 1
  claim every packet in from_colluders { @has_taken_in(packet) }
  claim @has_learned_only_from(from_colluders, old self)
  claim @registry.includes(old @registry)

  relays = @start_round()
  packets = address(relays, 0, @offices.size + @observers.size) + from_colluders
  @exchange(packets, edit network)

  prove every from in 0..@roles.size {
    every announcement: Announcement {
      if @roles[from] is :honest(_) and @registry.has(from, announcement) {
        @all_are_informed(announcement)
      }
    }
  } by {
    relay_has_arrived(old self, self, from, relays[from], announcement)
  }
}

// Each observer sends every office what it has accepted.
fn City.pass_on(edit self, edit network: Network) {
  proved require @round >= 1, @passed_chains_have_arrived()
  claim @passed_chains_have_arrived()
    and every observer in @observers { observer.to_pass_on.is_empty() }
  claim @follows(old self) and @round == old @round and identical(@registry, old @registry)
  claim @has_learned_only_from([], old self)

  passed = @collect_passed()
  @exchange(address(passed, @offices.size, @offices.size), edit network)

  prove every at in 0..@observers.size {
    every to in 0..@roles.size {
      if passed[at].size > 0 { @has_taken_in(Packet { to, chains: passed[at] }) }
    }
  }

  // What an observer holds, it has passed on either just now or before.
  prove every at in 0..@observers.size {
    every chain in passed[at].value { @offices_are_informed(chain.announcement) }
  }

  prove every at in 0..@observers.size {
    every announcement: Announcement {
      if @observers[at].ledger.holds(announcement) {
        (old @observers)[at].has_passed_on(announcement)
          or any chain in passed[at].value { chain.announcement == announcement }
      }
    }
  }
}

// Returns the chains that each observer passes on.
fn City.collect_passed(edit self) -> List<Frozen<List<Chain>>> {
  claim identical(self, City { ..old self, observers: @observers })
  claim result.size == @observers.size and @observers.size == (old @observers).size
  claim every at in 0..@observers.size {
    result[at].value == (old @observers)[at].still_to_pass_on()
      and @observers[at].to_pass_on.is_empty()
      and identical(@observers[at].ledger, (old @observers)[at].ledger)
  }

  var passed = List<Frozen<List<Chain>>>()
  for edit observer in @observers { passed.push(Frozen.of(observer.pass_on())) }
  passed
}

fn City.exchange(edit self, packets: [Packet], edit network: Network) {
  proved require @round >= 1
  claim every packet in packets { @has_taken_in(packet) }
  claim @has_recorded_only(packets, old self) and @has_only_received(old self)
  claim @has_learned_only_from(packets, old self)
  claim if every packet in packets { packet.to < @roles.size } {
    identical(@observers, old @observers)
  }

  claim if (old self).can_wait_a_round() and every packet in packets { packet.is_late } {
    @can_wait_a_round()
  }

  arrivals = network.carry(packets.size)
  for at, number in arrivals {
    invariant every done in 0..at { @has_taken_in(packets[arrivals[done]]) }
    invariant @has_recorded_only(packets, old self) and @has_only_received(old self)

    @deliver(packets[number])
  }
}

// Returns the chains that each office relays in the new round.
fn City.start_round(edit self) -> List<Frozen<List<Chain>>> {
  proved require @can_wait_a_round()
  claim @follows(old self) and @round == old @round + 1 and result.size == @roles.size
  claim every id in 0..@roles.size {
    has_relayed(id, result[id].value, @round, old @registry, @registry)
  }

  claim every chains in result {
    every chain in chains.value { names_honest_office(chain, @roles) }
  }

  claim @events == old @events and identical(@observers, old @observers)
  claim @registry.includes(old @registry)

  @round += 1
  var relays = List<Frozen<List<Chain>>>()
  for id in 0..@offices.size {
    invariant are_seated(@offices, @roles) and relays.size == id

    invariant every other in 0..@offices.size {
      every announcement: Announcement {
        is_informed(@offices[other], announcement)
            == is_informed((old @offices)[other], announcement)
          and if other >= id {
            @registry.has(other, announcement) == (old @registry).has(other, announcement)
          }
      }
    }

    invariant every done in 0..id {
      has_relayed(done, relays[done].value, @round, old @registry, @registry)
    }

    invariant every other in 0..@offices.size {
      if @offices[other] is some(office) {
        office.is_sound(@registry) and office.round == if other < id { @round } else { @round - 1 }
      }
    }

    spec before = @registry
    chains = if edit @offices[id] is some(office) { office.start_round(edit @registry) } else { [] }
    prove every other in 0..@offices.size {
      if @offices[other] is some(office) { office.is_sound(@registry) }
    } by {
      if other != id and @offices[other] is some(office) {
        offices.stays_sound(office, before, @registry, id)
      }
    }

    relays.push(Frozen.of(chains))
  }

  relays
}

// Makes a packet for each of the first `audience` parties, from every other party that has
// something to send. `outgoing` has each sender's chains, starting with those of `first`.
fn address(outgoing: [Frozen<List<Chain>>], first: PartyId, audience: Size) -> List<Packet> {
  claim every at in 0..outgoing.size {
    every to in 0..audience {
      if to != first + at and outgoing[at].size > 0 {
        result.has(Packet { to, chains: outgoing[at] })
      }
    }
  }

  claim every packet in result { outgoing.has(packet.chains) and packet.to < audience }

  var packets = List<Packet>()
  for at, chains in outgoing {
    if chains.is_empty() { continue }
    for to in 0..audience {
      if to != first + at { packets.push(Packet { to, chains }) }
    }
  }

  packets
}

fn City.deliver(edit self, packet: Packet) {
  proved require @round >= 1
  claim @has_taken_in(packet)
  claim @has_recorded_only([packet], old self) and @has_only_received(old self)
  claim if packet.to < @roles.size { identical(@observers, old @observers) }
  claim if (old self).can_wait_a_round() and packet.is_late { @can_wait_a_round() }

  if packet.to < @offices.size { @deliver_to_office(packet) } else { @deliver_to_observer(packet) }
}

fn City.deliver_to_office(edit self, packet: Packet) {
  proved require @round >= 1, packet.to < @offices.size
  claim @has_taken_in(packet) and identical(@observers, old @observers)
  claim @has_recorded_only([packet], old self) and @has_only_received(old self)

  if edit @offices[packet.to] is some(office) {
    for chain in packet.chains.value {
      response = office.receive(chain, @registry)
      record(edit @events, @round, packet.to, chain, response)
    }
  }
}

fn City.deliver_to_observer(edit self, packet: Packet) {
  proved require @round >= 1, packet.to >= @offices.size
  claim @has_taken_in(packet)
  claim @has_recorded_only([packet], old self) and @has_only_received(old self)
  claim if (old self).can_wait_a_round() and packet.is_late { @can_wait_a_round() }

  edit observer = @observers[packet.to - @offices.size]
  for chain in packet.chains.value {
    response = observer.receive(chain, @round, packet.is_late, @registry)
    record(edit @events, @round, packet.to, chain, response)
  }
}

fn record(edit events: List<Event>, round: Size, party: PartyId, chain: Chain, response: Response) {
  match response {
    :ignored => {}
    :accepted => events.push(Event { round, party, chain, flaw: none })
    :refused(flaw) => events.push(Event { round, party, chain, flaw })
  }
}
