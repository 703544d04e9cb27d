// Runs the honest offices and observers against the colluders, round by round, over a simulated
// network.
part simulation/plan, simulation/city, simulation/rounds, simulation/packets, simulation/colluders
part simulation/promises, simulation/evidence, simulation/agreement

import ./chains { Announcement, Batch, Chain, Flaw, OfficeId, Registry }
import ./ledgers { Entry, Ledger, Response }
import ./network { Network }
import ./observers { Observer }
import ./offices { Office }

// An entry for each sender, by its id.
pub type ClosingList = List<Entry>

// An honest office or an observer accepted a chain, or refused it for a flaw. Old news isn't
// recorded.
pub data Event { round: Size, party: PartyId, chain: Chain, flaw: Flaw? }

// `lists` has each party's closing list, or none for a colluder.
pub data Outcome { lists: List<ClosingList?>, events: List<Event> }

// Plays the plan's rounds. The claims hold whatever the moves are and whatever the network does,
// and simulation/promises.stet spells each of them out.
pub fn run(plan: Plan, edit network: Network) -> Outcome {
  // The main promise, and the only one that `main` uses. The lists are identical, with every honest
  // office's batch and the entry that each colluder's moves earn.
  claim if plan.can_agree() { plan.calls_for(result.lists) }

  // Two of its four parts hold even if the parties can't agree.
  claim has_every_list(plan, result.lists)
  claim if plan.rounds >= 1 { has_honest_batches(plan, result.lists) }

  // These two promises are about how the lists came to be, which `calls_for` leaves open.
  claim are_events_justified(plan, result.events)
  claim has_what_was_accepted(plan, result.lists, result.events)

  // Two harms never happen. Both of these follow from what `calls_for` says is due to each sender,
  // though the first holds for any plan. They're worded apart from it, to catch a slip in it.
  claim makes_no_false_accusation(plan, result.lists)
  claim if plan.can_agree() { hides_no_batch(plan, result.lists) }

  var city = City.new(plan.roles, plan.observer_count)
  while city.round < plan.rounds {
    invariant city.is_cast_for(plan) and city.is_settled() and city.round <= plan.rounds
    invariant city.has_played(plan)

    city.play_round(plan, edit network)
  }

  lists = city.closing_lists()
  proof lists_are_right(city, plan, lists)
  Outcome { lists, events: city.events }
}
