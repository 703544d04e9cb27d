// Reads a scenario file, and turns it into a plan for the simulation.
part scenario/form, scenario/meaning

import json { Json }
import ./chains { Announcement, Chain, OfficeId }
import ./characters { code_point }
import ./simulation { Move, PartyId, Plan, Role }
import ./tactics { Tactic }

// `names` has each office's name and then each observer's, by its id.
pub data Scenario { names: List<Text>, plan: Plan }

pub data Invalid { message: Text }

pub fn parse(source: [u8]) -> Scenario {
  claim if succeeds { result.is_read_from(source) }

  // A well-formed file is refused only if it can't be played.
  claim every file: ScenarioFile {
    if holds_file(source, file) { succeeds == file.is_playable() }
  }

  // This is what `simulation.run` needs for the lists to agree.
  claim if succeeds { result.plan.can_agree() }

  file = json.decode_strict<ScenarioFile>(source) catch e {
    fail Invalid { message: explain(e, source) }
  }

  resolve(file)
}

// Only a Name has a message of its own. That's fixed, so this goes back to the source for any
// character that's at fault.
fn explain(error: json.Error, source: [u8]) -> Text {
  if error.has_own_message()
      and error.offset is some(start)
      and string_at(source, start) is some(name)
      and first_unprintable(name) is some(c) {
    return "\"{error.path}\": has the character {code_point(c)}, which can't be printed"
  }

  "{error}"
}

// Reads the JSON string whose opening quote is at `start`.
fn string_at(source: [u8], start: Size) -> Text? {
  var end = start + 1
  while (try source.get(end)) != '"' {
    end += if source[end] == '\\' { 2 } else { 1 }
  }

  json.unquote(try source[start..end + 1].utf8())
}

// Returns the id of the honest office or observer that has this name.
pub fn Scenario.list_owner(self, name: Str) -> PartyId {
  claim if succeeds {
    @names.get(result) == name and @plan.roles.get(result) is not some(:colluder)
  }

  id = @names.find_where(known => known == name)
    else fail Invalid { message: "--list names {name}, which isn't an office or an observer" }
  if @plan.roles.get(id) is some(:colluder) {
    fail Invalid { message: "--list names {name}, which is a colluder and keeps no list" }
  }

  id
}

fn resolve(file: ScenarioFile) -> Scenario {
  claim succeeds == file.is_playable()
  claim if succeeds { result.matches(file) and result.plan.can_agree() }

  ids = number_parties(file)
  roles = file.offices.map(office => office.role())
  prove every name: Text { is_office(name, ids, roles.size) == file.has_office(name) }
  prove every name: Text {
    ids.has(name) == (file.has_office(name) or file.has_observer(name))
  }

  // Nobody knows how many offices collude, so the default is enough for all but one.
  rounds = file.rounds else roles.size
  colluder_count = simulation.colluder_count(roles)
  if colluder_count == roles.size { fail Invalid { message: "there is no honest office" } }
  if rounds <= colluder_count {
    fail Invalid {
      message: "with {colluder_count.with_noun("colluder", "colluders")}, rounds must be at least {colluder_count + 1}",
    }
  }

  if colluder_count == 0 and not file.moves.is_empty() {
    fail Invalid { message: "there are moves, but no colluder to make them" }
  }

  if file.observers.is_empty() { check_no_whispers(file.offices) }

  moves = file.moves.map(move => move.resolve(ids, roles.size, rounds))
    + tactic_moves(file.offices, roles)
  plan = Plan { roles, observer_count: file.observers.size, rounds, moves }
  Scenario { names: ids.keys(), plan }
}

fn check_no_whispers(offices: [OfficeSpec]) {
  claim succeeds == every office in offices { office.tactic is not some(:whisper | :late_whisper) }

  for office in offices {
    if office.tactic is some(tactic) and tactic.needs_observer() {
      fail Invalid { message: "{office.name} plays {tactic.name}, but there is no observer" }
    }
  }
}

fn tactic_moves(offices: [OfficeSpec], roles: [Role]) -> List<Move> {
  // Each tactic is played with its own office's id and comments, and no move comes from elsewhere.
  claim every id, office in offices {
    if office.tactic is some(tactic) {
      every move in tactic.moves(id, Frozen.of(office.comments), roles) { result.has(move) }
    }
  }

  claim every move in result {
    any id, office in offices {
      office.tactic is some(tactic)
        and tactic.moves(id, Frozen.of(office.comments), roles).has(move)
    }
  }

  var moves = List<Move>()
  for id, office in offices {
    if office.tactic is some(tactic) {
      moves.append(tactic.moves(id, Frozen.of(office.comments), roles))
    }
  }

  moves
}

fn number_parties(file: ScenarioFile) -> Map<Text, PartyId> {
  claim succeeds == file.has_distinct_names()
  claim if succeeds {
    are_names_of(file, result.keys())
      and every id in 0..result.size { result.entry_list()[id].value == id }
  }

  names = file.offices.map(office => Text(office.name)) + file.observers.map(name => Text(name))
  number_names(names, file.offices.size)
}

fn number_names(names: [Text], office_count: Size) -> Map<Text, PartyId> {
  claim succeeds == names.all_distinct(name => name)
  claim if succeeds {
    result.size == names.size and every id, name in names {
      result.entry_list()[id].key == name and result.entry_list()[id].value == id
    }
  }

  var ids = Map<Text, PartyId>()
  for id, name in names {
    if ids.get(name) is some(earlier) {
      fail Invalid {
        message: "{namesakes(earlier < office_count, id < office_count)} are named {name}",
      }
    }

    ids[name] = id
  }

  ids
}

table namesakes(is_first_an_office: Bool, is_second_an_office: Bool) -> Str {
  true  | true  => "two offices"
  false | false => "two observers"
  _     | _     => "an office and an observer"
}

fn OfficeSpec.role(self) -> Role {
  if @tactic is none { :honest(Frozen.of(@comments)) } else { :colluder }
}

fn MoveSpec.resolve(self, ids: Map<Text, PartyId>, office_count: Size, rounds: Size) -> Move {
  claim succeeds
    == (1 <= @round <= rounds
      and is_office(@sender, ids, office_count)
      and every name in @to { ids.has(name) }
      and every name in @endorsers { is_office(name, ids, office_count) })
  claim every names: List<Text> {
    if succeeds and is_index_of(ids, names) { is_written_as(result, self, names) }
  }

  if not 1 <= @round <= rounds {
    fail Invalid { message: "a move is in round {@round}, but the rounds are 1 to {rounds}" }
  }

  sender = office_id_of(@sender, ids, office_count)
  to = @to.map(name => id_of(name, ids))
  endorsers = Frozen.of(@endorsers.map(name => office_id_of(name, ids, office_count)))
  announcement = Announcement { sender, batch: Frozen.of(@comments) }
  Move { round: @round, to, chain: Chain { announcement, endorsers }, is_late: @late }
}

fn id_of(name: Str, ids: Map<Text, PartyId>) -> PartyId {
  ids.get(name)
    else fail Invalid { message: "a move names {name}, which isn't an office or an observer" }
}

fn office_id_of(name: Str, ids: Map<Text, PartyId>, office_count: Size) -> OfficeId {
  id = ids.get(name) else fail Invalid { message: "a move names {name}, which isn't an office" }
  if id >= office_count {
    fail Invalid {
      message: "a move names {name} as its sender or an endorser, but it's an observer",
    }
  }

  id
}
