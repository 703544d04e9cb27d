// What has to have happened in a run for a batch to count. The promises of `run` are worded in
// these terms, and none of this is compiled into the program.
part of simulation

spec fn is_honest(roles: [Role], id: Int) -> Bool {
  0 <= id < roles.size and roles[id] is :honest(_)
}

spec fn is_colluder(roles: [Role], id: Int) -> Bool {
  0 <= id < roles.size and roles[id] is :colluder
}

spec fn Plan.party_count(self) -> Int { @office_count() + @observer_count }

spec fn Plan.is_observer(self, id: Int) -> Bool { @office_count() <= id < @party_count() }

spec fn Plan.keeps_list(self, id: Int) -> Bool { is_honest(@roles, id) or @is_observer(id) }

// Whether this is the announcement that the honest office `id` makes of its own batch.
spec fn is_own(roles: [Role], id: Int, announcement: Announcement) -> Bool {
  announcement.sender == id
    and roles.get(id) is some(:honest(batch))
    and batch == announcement.batch
}

// Whether the party announced this itself, or accepted it in one of the first `rounds` rounds.
spec fn knew(
  roles: [Role],
  events: [Event],
  id: Int,
  announcement: Announcement,
  rounds: Int,
) -> Bool {
  is_own(roles, id, announcement) or any event in events {
    event.flaw is none
      and event.party == id
      and event.chain.announcement == announcement
      and event.round <= rounds
  }
}

// The spec's rule: at least as many distinct endorsers as the round's number, starting with the
// sender. This is written apart from `Chain.is_valid`, so that a slip there can't change both.
spec fn has_enough_endorsers(chain: Chain, round: Int) -> Bool {
  1 <= round <= chain.endorsers.size
    and chain.endorsers[0] == chain.announcement.sender
    and chain.endorsers.all_distinct(office => office)
}

// Whether the event's chain had enough endorsers for its round, all of them offices, and each
// honest one knew of that very batch, from that very sender, before the round began.
spec fn is_justified(event: Event, roles: [Role], events: [Event]) -> Bool {
  has_enough_endorsers(event.chain, event.round) and every endorser in event.chain.endorsers {
    is_colluder(roles, endorser)
      or (is_honest(roles, endorser)
        and knew(roles, events, endorser, event.chain.announcement, event.round - 1))
  }
}

// Whether the colluders can make this move count by themselves, with someone who gets it.
spec fn is_in_time(move: Move, plan: Plan) -> Bool {
  any to in move.to { is_in_time_for(to, move, plan) }
}

// Whether the move has enough of the colluders' own names for its round, and `to` is an honest
// office or an observer. An observer needs one more name on a late move.
spec fn is_in_time_for(to: Int, move: Move, plan: Plan) -> Bool {
  has_enough_endorsers(move.chain, move.round)
    and every endorser in move.chain.endorsers { is_colluder(plan.roles, endorser) }
    and plan.keeps_list(to)
    and if move.is_late and plan.is_observer(to) { move.chain.endorsers.size > move.round }
}

// Whether some move announces this in time, in one of the first `rounds` rounds.
spec fn is_announced(plan: Plan, announcement: Announcement, rounds: Int) -> Bool {
  any move in plan.moves {
    move.chain.announcement == announcement and move.round <= rounds and is_in_time(move, plan)
  }
}

// Whether this is the entry that's due to a sender: silent if none of its batches counts, the batch
// if just one does, and otherwise faulty, with the first two that count in dictionary order, and
// whether any other does.
spec fn is_due(entry: Entry, sender: OfficeId, counts: fn(Announcement) -> Bool) -> Bool {
  match entry {
    :silent => every batch: Batch { not counts(Announcement { sender, batch }) }
    :batch(listed) => every batch: Batch {
      counts(Announcement { sender, batch }) == (batch == listed)
    }
    :faulty(first, second, has_more) => first < second
      and counts(Announcement { sender, batch: first })
      and counts(Announcement { sender, batch: second })
      and every batch: Batch {
        if counts(Announcement { sender, batch }) { batch == first or second <= batch }
      }
      and has_more == any batch: Batch {
        counts(Announcement { sender, batch }) and batch != first and batch != second
      }
  }
}
