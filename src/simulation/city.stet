// The state of a run, and what's always true of it.
part of simulation

// A colluder follows no rules and keeps no state, so it has none in `offices`.
type City {
  roles: List<Role>,
  offices: List<Office?>,
  observers: List<Observer>,
  registry: Registry,
  round: Size,
  events: List<Event> = [],
}
  claim are_seated(@offices, @roles)

  // Only offices that exist have endorsed anything, and all are in the same round.
  claim every id: OfficeId, announcement: Announcement {
    id < @office_count() or not @registry.has(id, announcement)
  }
  claim every id in 0..@office_count() {
    if @offices[id] is some(office) { office.round == @round }
  }

  // Among other things, an honest office's name is only on announcements that it has accepted.
  claim every id in 0..@office_count() {
    if @offices[id] is some(office) { office.is_sound(@registry) }
  }

  // The offices would accept in this round all that an observer has yet to pass on.
  claim every observer in @observers { observer.is_sound(@round, @registry) }

  // The events are a true and whole record of what each party has accepted, and when.
  claim every event in @events { 1 <= event.round <= @round and @keeps_list(event.party) }
  claim every id in 0..@office_count() {
    every announcement: Announcement {
      if @offices[id] is some(office) {
        office.ledger.reflects(announcement, knew(@roles, @events, id, announcement, @round))
      }
    }
  }
  claim every at in 0..@observers.size {
    every announcement: Announcement {
      @observers[at].ledger.reflects(
        announcement,
        knew(@roles, @events, @office_count() + at, announcement, @round),
      )
    }
  }
  claim every id in 0..@office_count() {
    every announcement: Announcement {
      if @roles[id] is :honest(_) and @registry.has(id, announcement) {
        knew(@roles, @events, id, announcement, @round - 1)
      }
    }
  }
  claim every event in @events {
    if event.flaw is none { is_justified(event, @roles, @events) }
  }

// Whether there's an office for each honest role and no other, and it holds its own batch.
spec fn are_seated(seats: [Office?], roles: [Role]) -> Bool {
  seats.size == roles.size and every id in 0..roles.size {
    match roles[id] {
      :honest(batch) => seats[id] is some(office)
        and office.id == id
        and office.ledger.holds(Announcement { sender: id, batch })
      :colluder => seats[id] is none
    }
  }
}

fn City.new(roles: [Role], observer_count: Size) -> City {
  claim result.roles == roles and result.round == 0 and result.is_settled()
  claim result.observers.size == observer_count and result.events.is_empty()

  registry = Registry.new()
  var seats = List<Office?>()
  for id, role in roles {
    seats.push(if role is :honest(batch) { Office.new(id, batch) } else { none })
  }

  observers = List.filled(observer_count, Observer.new())
  City { roles, offices: seats, observers, registry, round: 0 }
}

fn City.office_count(self) -> Size { @offices.size }

fn City.closing_lists(self) -> List<ClosingList?> {
  claim @closes_with(result)

  @offices.map(seat => seat.map(office => office.ledger.entries(@office_count())))
    + @observers.map(observer => some(observer.ledger.entries(@office_count())))
}

// Whether each honest office and observer has its own ledger's entries, and nobody else has a list.
spec fn City.closes_with(self, lists: [ClosingList?]) -> Bool {
  lists.size == @party_count() and every id in 0..lists.size {
    if @ledger(id) is some(ledger) {
      lists[id] is some(list)
        and list.size == @office_count()
        and every sender in 0..list.size { list[sender] == ledger.entry(sender) }
    } else {
      lists[id] is none
    }
  }
}
