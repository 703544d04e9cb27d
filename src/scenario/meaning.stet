// What a scenario file means, and when it can be played. The claims on `parse` are worded in these
// terms, and none of this is compiled into the program.
part of scenario

// Whether the source is a scenario file, and this is what it says.
pub spec fn Scenario.is_read_from(self, source: [u8]) -> Bool {
  any file: ScenarioFile { holds_file(source, file) and @matches(file) }
}

// Whether the source is this file in JSON, after any byte-order mark.
spec fn holds_file(source: [u8], file: ScenarioFile) -> Bool {
  is_utf8(json.unmarked(source)) and json.means_strictly(json.unmarked(source), file)
}

// The offices, the observers, the rounds and the scripted moves are the file's, and nothing is
// reordered. The rest of the moves are the tactics'.
spec fn Scenario.matches(self, file: ScenarioFile) -> Bool {
  are_names_of(file, @names)
    and @plan.roles.size == file.offices.size
    and @plan.observer_count == file.observers.size
    and @plan.rounds == (file.rounds else file.offices.size)
    and @plan.moves.size >= file.moves.size
    and every id, office in file.offices {
      match @plan.roles[id] {
        :honest(batch) => office.tactic is none and batch.value == office.comments
        :colluder => office.tactic is not none
      }
    }
    and every at, written in file.moves { is_written_as(@plan.moves[at], written, @names) }
    and @plan.moves[file.moves.size..] == tactic_moves(file.offices, @plan.roles)
}

// Whether these are the offices' names and then the observers'.
spec fn are_names_of(file: ScenarioFile, names: [Text]) -> Bool {
  names.size == file.offices.size + file.observers.size
    and every id, office in file.offices { names[id] == office.name }
    and every at, name in file.observers { names[file.offices.size + at] == name }
}

spec fn is_written_as(move: Move, written: MoveSpec, names: [Text]) -> Bool {
  move.round == written.round
    and move.is_late == written.late
    and names.get(move.chain.announcement.sender) == written.sender
    and move.chain.announcement.batch.value == written.comments
    and are_named(move.to, written.to, names)
    and are_named(move.chain.endorsers.value, written.endorsers, names)
}

spec fn are_named(ids: [PartyId], written: [Name], names: [Text]) -> Bool {
  ids.size == written.size and every at in 0..ids.size { names.get(ids[at]) == written[at] }
}

// What a file needs for it to be played.
spec fn ScenarioFile.is_playable(self) -> Bool {
  colluders = @offices.count(office => office.tactic is not none)
  rounds = @rounds else @offices.size
  @has_distinct_names()
    and colluders < @offices.size
    and colluders < rounds
    and (colluders > 0 or @moves.is_empty())
    and (@observers.size > 0
      or every office in @offices { office.tactic is not some(:whisper | :late_whisper) })
    and every move in @moves {
      1 <= move.round <= rounds
        and @has_office(move.sender)
        and every name in move.to { @has_office(name) or @has_observer(name) }
        and every name in move.endorsers { @has_office(name) }
    }
}

spec fn ScenarioFile.has_distinct_names(self) -> Bool {
  @offices.all_distinct(office => office.name)
    and @observers.all_distinct(name => name)
    and every name in @observers { not @has_office(name) }
}

spec fn ScenarioFile.has_office(self, name: Str) -> Bool {
  any office in @offices { office.name == name }
}

spec fn ScenarioFile.has_observer(self, name: Str) -> Bool {
  any observer in @observers { observer == name }
}

// Whether each id leads back to its own name.
spec fn is_index_of(ids: Map<Text, PartyId>, names: [Text]) -> Bool {
  every name, id in ids { names.get(id) == name }
}

spec fn is_office(name: Str, ids: Map<Text, PartyId>, office_count: Int) -> Bool {
  ids.get(name) is some(id) and id < office_count
}
