// Turns the names in a scenario file into ids.
part of scenario

// Returns each party's id by its name. The offices come first, and then the observers.
fn number_parties(file: ScenarioFile) -> Map<Text, PartyId> {
  claim succeeds == file.has_distinct_names()
  claim if succeeds {
    are_names_of(file, result.keys())
      and every id in 0..result.size { result.entry_list()[id].value == id }
  }

  office_count = file.offices.size
  names = file.offices.map(office => Text(office.name)) + file.observers.map(name => Text(name))
  var ids = Map<Text, PartyId>()
  for id, name in names {
    invariant ids.size == id and every done in 0..id {
      ids.entry_list()[done].key == names[done] and ids.entry_list()[done].value == done
    }

    if ids.get(name) is some(earlier) {
      fail Invalid.shared_name(name, earlier < office_count, id < office_count)
    }

    ids[name] = id
  }

  ids
}

// A name in a move's `to`, which can be an office's or an observer's.
fn recipient_id(name: Str, ids: Map<Text, PartyId>) -> PartyId {
  ids.get(name) else fail Invalid.unknown_recipient(name)
}

// A move's sender or one of its endorsers, which has to be an office.
fn endorser_id(name: Str, ids: Map<Text, PartyId>, office_count: Size) -> OfficeId {
  id = ids.get(name) else fail Invalid.unknown_office(name)
  if id >= office_count { fail Invalid.observer_as_office(name) }
  id
}
