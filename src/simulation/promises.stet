// What `run` promises, in the terms of evidence.stet. None of this is compiled into the program.
part of simulation

// What agreement needs: more rounds than colluders, and an honest office, since observers only
// reach each other through one.
pub spec fn Plan.can_agree(self) -> Bool {
  @rounds > @roles.count(role => role is :colluder) and any role in @roles { role is :honest(_) }
}

// Whether these are the lists that the spec calls for.
pub spec fn Plan.calls_for(self, lists: [ClosingList?]) -> Bool {
  has_every_list(self, lists)
    and are_identical(lists)
    and has_honest_batches(self, lists)
    and gives_colluders_their_due(self, lists)
}

// Whether each honest office and observer has a list with an entry for every office, and nobody
// else has one.
spec fn has_every_list(plan: Plan, lists: [ClosingList?]) -> Bool {
  lists.size == plan.party_count() and every id in 0..lists.size {
    if plan.keeps_list(id) {
      lists[id] is some(list) and list.size == plan.office_count()
    } else {
      lists[id] is none
    }
  }
}

spec fn are_identical(lists: [ClosingList?]) -> Bool {
  every one in lists {
    every other in lists { one is none or other is none or one == other }
  }
}

// Whether each entry in each list is right. `is_right` gets the list's owner, the sender and the
// entry.
spec fn every_entry(lists: [ClosingList?], is_right: fn(PartyId, OfficeId, Entry) -> Bool) -> Bool {
  every owner in 0..lists.size {
    if lists[owner] is some(list) {
      every sender in 0..list.size { is_right(owner, sender, list[sender]) }
    }
  }
}

// Whether every list has every honest office's own batch, so that none marks one as faulty.
spec fn has_honest_batches(plan: Plan, lists: [ClosingList?]) -> Bool {
  every_entry(lists, (_, sender, entry) => {
    if plan.roles.get(sender) is some(:honest(batch)) { entry == :batch(batch) } else { true }
  })
}

// Whether each colluder's entry is what's due for the batches that the moves announce in time, even
// to different parties. So it depends on the plan alone.
spec fn gives_colluders_their_due(plan: Plan, lists: [ClosingList?]) -> Bool {
  every_entry(lists, (_, sender, entry) => {
    not is_colluder(plan.roles, sender)
      or is_due(entry, sender, said => is_announced(plan, said, plan.rounds))
  })
}

// Whether only chains with enough offices' endorsements for their rounds were accepted, and no
// honest name in them was forged.
spec fn are_events_justified(plan: Plan, events: [Event]) -> Bool {
  every event in events {
    1 <= event.round <= plan.rounds
      and plan.keeps_list(event.party)
      and if event.flaw is none { is_justified(event, plan.roles, events) }
  }
}

// Whether each entry is what's due for the batches that the list's owner accepted.
spec fn has_what_was_accepted(plan: Plan, lists: [ClosingList?], events: [Event]) -> Bool {
  every_entry(lists, (owner, sender, entry) => {
    is_due(entry, sender, said => knew(plan.roles, events, owner, said, plan.rounds))
  })
}

// Whether only colluders are accused, and only with two different batches that they really
// announced in time.
spec fn makes_no_false_accusation(plan: Plan, lists: [ClosingList?]) -> Bool {
  every_entry(lists, (_, sender, entry) => match entry {
    :faulty(first, second, _) => is_colluder(plan.roles, sender)
      and first != second
      and is_announced(plan, Announcement { sender, batch: first }, plan.rounds)
      and is_announced(plan, Announcement { sender, batch: second }, plan.rounds)
    else => true
  })
}

// Whether each colluder's entry owns up to whatever it announced in time.
spec fn hides_no_batch(plan: Plan, lists: [ClosingList?]) -> Bool {
  every_entry(lists, (_, sender, entry) => every batch: Batch {
    if is_colluder(plan.roles, sender)
        and is_announced(plan, Announcement { sender, batch }, plan.rounds) {
      accounts_for(entry, batch)
    }
  })
}

// Whether a reader of the entry could tell that this batch was sent, or may have been.
spec fn accounts_for(entry: Entry, batch: Batch) -> Bool {
  match entry {
    :silent => false
    :batch(listed) => batch == listed
    :faulty(first, second, has_more) => batch == first or batch == second or has_more
  }
}
