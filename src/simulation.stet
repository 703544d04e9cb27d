// Runs the honest offices and observers against the colluders, round by round, over a simulated
// network.
part simulation/plan, simulation/city, simulation/rounds, simulation/packets, simulation/colluders
part simulation/evidence, simulation/agreement

import ./chains { Announcement, Batch, Chain, Flaw, OfficeId, Registry }
import ./ledgers { Entry, Ledger, Response }
import ./network { Network }
import ./observers { Observer }
import ./offices { Office }

// An entry for each sender, by its id.
pub type ClosingList = List<Entry>

// An honest office or an observer accepted a chain, or refused it for a flaw. Old news isn't
// recorded.
pub data Event { round: Size, party: PartyId, chain: Chain, flaw: Flaw? }

// `lists` has each party's closing list, or none for a colluder.
pub data Outcome { lists: List<ClosingList?>, events: List<Event> }

pub fn run(plan: Plan, edit network: Network) -> Outcome {
  // Every honest office and observer finishes with a list, which has an entry for every office.
  claim result.lists.size == plan.party_count() and every id in 0..plan.party_count() {
    if plan.keeps_list(id) {
      result.lists[id] is some(list) and list.size == plan.roles.size
    } else {
      result.lists[id] is none
    }
  }

  // The lists are identical, whatever the moves are and whatever the network does.
  claim if plan.can_agree() {
    every one in result.lists {
      every other in result.lists { one is none or other is none or one == other }
    }
  }

  // Every list has every honest office's own batch, so none marks an honest office as faulty.
  claim if plan.rounds >= 1 {
    every list in result.lists {
      every sender in 0..plan.roles.size {
        if list is some(entries) and plan.roles[sender] is :honest(batch) {
          entries[sender] == :batch(batch)
        }
      }
    }
  }

  // Only a chain with enough offices' endorsements for its round is accepted, and no honest name in
  // it is forged.
  claim every event in result.events {
    1 <= event.round <= plan.rounds
      and plan.keeps_list(event.party)
      and if event.flaw is none { is_justified(event, plan.roles, result.events) }
  }

  // A party lists a batch if it accepted that one alone from the sender, marks a sender as silent
  // if it accepted none, and otherwise as faulty, with the first two in dictionary order, and
  // whether it accepted more.
  claim every id in 0..plan.party_count() {
    every sender in 0..plan.roles.size {
      if result.lists[id] is some(list) {
        is_due(list[sender], sender, said => knew(plan.roles, result.events, id, said, plan.rounds))
      }
    }
  }

  // A colluder's entry depends on the plan alone. It's faulty in every list exactly when the moves
  // announce two of its batches in time, even to different parties, and the two that are shown are
  // the first of those in dictionary order. It's said to have more exactly when they announce
  // three.
  claim if plan.can_agree() {
    every id in 0..plan.party_count() {
      every sender in 0..plan.roles.size {
        if result.lists[id] is some(list) and plan.roles[sender] is :colluder {
          is_due(list[sender], sender, said => is_announced(plan, said, plan.rounds))
        }
      }
    }
  }

  // No accusation is made up, even with too few rounds. Only a colluder is accused, and only with
  // two different batches that it really announced in time.
  claim every id in 0..plan.party_count() {
    every sender in 0..plan.roles.size {
      if result.lists[id] is some(list) and list[sender] is :faulty(first, second, _) {
        plan.roles[sender] is :colluder
          and first != second
          and is_announced(plan, Announcement { sender, batch: first }, plan.rounds)
          and is_announced(plan, Announcement { sender, batch: second }, plan.rounds)
      }
    }
  }

  // No list hides a batch. Whatever a colluder announced in time, its entry owns up to it.
  claim if plan.can_agree() {
    every id in 0..plan.party_count() {
      every sender in 0..plan.roles.size {
        if result.lists[id] is some(list) and plan.roles[sender] is :colluder {
          every batch: Batch {
            if is_announced(plan, Announcement { sender, batch }, plan.rounds) {
              accounts_for(list[sender], batch)
            }
          }
        }
      }
    }
  }

  var city = City.new(plan.roles, plan.observer_count)
  while city.round < plan.rounds {
    invariant city.is_cast_for(plan) and city.is_settled() and city.round <= plan.rounds
    invariant city.has_played(plan)

    city.play_round(plan, edit network)
  }

  lists = city.closing_lists()
  prove if plan.can_agree() {
    every one in 0..lists.size {
      every other in 0..lists.size {
        lists[one] is none or lists[other] is none or lists[one] == lists[other]
      }
    }
  } by {
    all_agree(city)
  }

  prove if plan.rounds >= 1 { city.lists_honest_batches() } by { honest_batches_are_listed(city) }

  prove every id in 0..lists.size {
    every sender in 0..plan.roles.size {
      if lists[id] is some(list) {
        is_due(list[sender], sender, said => knew(plan.roles, city.events, id, said, plan.rounds))
      }
    }
  } by {
    entry_is_what_it_knew(city, id, sender)
  }

  prove every id in 0..lists.size {
    every sender in 0..plan.roles.size {
      if plan.can_agree() and lists[id] is some(list) and plan.roles[sender] is :colluder {
        is_due(list[sender], sender, said => is_announced(plan, said, plan.rounds))
      }
    }
  } by {
    colluder_gets_its_due(city, plan, id, sender)
  }

  Outcome { lists, events: city.events }
}
