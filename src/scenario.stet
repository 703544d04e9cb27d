// Reads a scenario file, and turns it into a plan for the simulation.
import json { Json }
import ./chains { Announcement, Chain, OfficeId }
import ./characters { code_point }
import ./simulation { Move, PartyId, Plan, Role }
import ./tactics { Tactic }

// `names` has each office's name and then each observer's, by its id.
pub data Scenario { names: List<Text>, plan: Plan }

pub data Invalid { message: Text }

type Name = Text where is_printable(it), "must be one line of text that isn't blank"

fn is_printable(name: Str) -> Bool { not name.is_blank() and first_unprintable(name) is none }

fn first_unprintable(name: Str) -> Char? { name.chars.first_where(c => c.is_unsafe_to_print()) }

data ScenarioFile is Json {
  offices: List<OfficeSpec>,
  observers: List<Name> = [],
  rounds: Size?,
  moves: List<MoveSpec> = [],
}

// An office with a tactic is a colluder.
data OfficeSpec is Json { name: Name, comments: List<Text> = [], tactic: Tactic? }

data MoveSpec is Json {
  round: Int,
  to: List<Name>,
  sender: Name,
  comments: List<Text>,
  endorsers: List<Name>,
  late: Bool = false,
}

// Whether the source is a scenario file, and this is what it says.
pub spec fn Scenario.is_read_from(self, source: [u8]) -> Bool {
  any file: ScenarioFile { holds_file(source, file) and @matches(file) }
}

// Whether the source is this file in JSON, after any byte-order mark.
spec fn holds_file(source: [u8], file: ScenarioFile) -> Bool {
  is_utf8(json.unmarked(source)) and json.means_strictly(json.unmarked(source), file)
}

// The offices, the observers, the rounds and the scripted moves are the file's, and nothing is
// reordered. The rest of the moves are the tactics'.
spec fn Scenario.matches(self, file: ScenarioFile) -> Bool {
  are_names_of(file, @names)
    and @plan.roles.size == file.offices.size
    and @plan.observer_count == file.observers.size
    and @plan.rounds == (file.rounds else file.offices.size)
    and @plan.moves.size >= file.moves.size
    and every id, office in file.offices {
      match @plan.roles[id] {
        :honest(batch) => office.tactic is none and batch.value == office.comments
        :colluder => office.tactic is not none
      }
    }
    and every at, written in file.moves { is_written_as(@plan.moves[at], written, @names) }
    and @plan.moves[file.moves.size..] == tactic_moves(file.offices, @plan.roles)
}

// Whether these are the offices' names and then the observers'.
spec fn are_names_of(file: ScenarioFile, names: [Text]) -> Bool {
  names.size == file.offices.size + file.observers.size
    and every id, office in file.offices { names[id] == office.name }
    and every at, name in file.observers { names[file.offices.size + at] == name }
}

spec fn is_written_as(move: Move, written: MoveSpec, names: [Text]) -> Bool {
  move.round == written.round
    and move.is_late == written.late
    and names.get(move.chain.announcement.sender) == written.sender
    and move.chain.announcement.batch.value == written.comments
    and are_named(move.to, written.to, names)
    and are_named(move.chain.endorsers.value, written.endorsers, names)
}

spec fn are_named(ids: [PartyId], written: [Name], names: [Text]) -> Bool {
  ids.size == written.size and every at in 0..ids.size { names.get(ids[at]) == written[at] }
}

// What a file needs for it to be played.
spec fn ScenarioFile.is_playable(self) -> Bool {
  colluders = @offices.count(office => office.tactic is not none)
  rounds = @rounds else @offices.size
  @has_distinct_names()
    and colluders < @offices.size
    and colluders < rounds
    and (colluders > 0 or @moves.is_empty())
    and (@observers.size > 0
      or every office in @offices { office.tactic is not some(:whisper | :late_whisper) })
    and every move in @moves {
      1 <= move.round <= rounds
        and @has_office(move.sender)
        and every name in move.to { @has_office(name) or @has_observer(name) }
        and every name in move.endorsers { @has_office(name) }
    }
}

spec fn ScenarioFile.has_distinct_names(self) -> Bool {
  @offices.all_distinct(office => office.name)
    and @observers.all_distinct(name => name)
    and every name in @observers { not @has_office(name) }
}

spec fn ScenarioFile.has_office(self, name: Str) -> Bool {
  any office in @offices { office.name == name }
}

spec fn ScenarioFile.has_observer(self, name: Str) -> Bool {
  any observer in @observers { observer == name }
}

pub fn parse(source: [u8]) -> Scenario {
  claim if succeeds { result.is_read_from(source) }

  // A well-formed file is refused only if it can't be played.
  claim every file: ScenarioFile {
    if holds_file(source, file) { succeeds == file.is_playable() }
  }

  // This is what `simulation.run` needs for the lists to agree.
  claim if succeeds { result.plan.can_agree() }

  file = json.decode_strict<ScenarioFile>(source) catch e {
    fail Invalid { message: explain(e, source) }
  }

  resolve(file)
}

// Only a Name has a message of its own. That's fixed, so this goes back to the source for any
// character that's at fault.
fn explain(error: json.Error, source: [u8]) -> Text {
  if error.has_own_message()
      and error.offset is some(start)
      and string_at(source, start) is some(name)
      and first_unprintable(name) is some(c) {
    return "\"{error.path}\": has the character {code_point(c)}, which can't be printed"
  }

  "{error}"
}

// Reads the JSON string whose opening quote is at `start`.
fn string_at(source: [u8], start: Size) -> Text? {
  var end = start + 1
  while (try source.get(end)) != '"' {
    end += if source[end] == '\\' { 2 } else { 1 }
  }

  json.unquote(try source[start..end + 1].utf8())
}

// Returns the id of the honest office or observer that has this name.
pub fn Scenario.list_owner(self, name: Str) -> PartyId {
  claim if succeeds {
    @names.get(result) == name and @plan.roles.get(result) is not some(:colluder)
  }

  id = @names.find_where(known => known == name)
    else fail Invalid { message: "--list names {name}, which isn't an office or an observer" }
  if @plan.roles.get(id) is some(:colluder) {
    fail Invalid { message: "--list names {name}, which is a colluder and keeps no list" }
  }

  id
}

fn resolve(file: ScenarioFile) -> Scenario {
  claim succeeds == file.is_playable()
  claim if succeeds { result.matches(file) and result.plan.can_agree() }

  ids = number_parties(file)
  roles = file.offices.map(office => office.role())
  prove every name: Text { is_office(name, ids, roles.size) == file.has_office(name) }
  prove every name: Text {
    ids.has(name) == (file.has_office(name) or file.has_observer(name))
  }

  // Nobody knows how many offices collude, so the default is enough for all but one.
  rounds = file.rounds else roles.size
  colluder_count = simulation.colluder_count(roles)
  if colluder_count == roles.size { fail Invalid { message: "there is no honest office" } }
  if rounds <= colluder_count {
    fail Invalid {
      message: "with {colluder_count.with_noun("colluder", "colluders")}, rounds must be at least {colluder_count + 1}",
    }
  }

  if colluder_count == 0 and not file.moves.is_empty() {
    fail Invalid { message: "there are moves, but no colluder to make them" }
  }

  if file.observers.is_empty() { check_no_whispers(file.offices) }

  moves = file.moves.map(move => move.resolve(ids, roles.size, rounds))
    + tactic_moves(file.offices, roles)
  plan = Plan { roles, observer_count: file.observers.size, rounds, moves }
  Scenario { names: ids.keys(), plan }
}

fn check_no_whispers(offices: [OfficeSpec]) {
  claim succeeds == every office in offices { office.tactic is not some(:whisper | :late_whisper) }

  for office in offices {
    if office.tactic is some(tactic) and tactic.needs_observer() {
      fail Invalid { message: "{office.name} plays {tactic.name}, but there is no observer" }
    }
  }
}

fn tactic_moves(offices: [OfficeSpec], roles: [Role]) -> List<Move> {
  // Each tactic is played with its own office's id and comments, and no move comes from elsewhere.
  claim every id, office in offices {
    if office.tactic is some(tactic) {
      every move in tactic.moves(id, Frozen.of(office.comments), roles) { result.has(move) }
    }
  }

  claim every move in result {
    any id, office in offices {
      office.tactic is some(tactic)
        and tactic.moves(id, Frozen.of(office.comments), roles).has(move)
    }
  }

  var moves = List<Move>()
  for id, office in offices {
    if office.tactic is some(tactic) {
      moves.append(tactic.moves(id, Frozen.of(office.comments), roles))
    }
  }

  moves
}

// Whether each id leads back to its own name.
spec fn is_index_of(ids: Map<Text, PartyId>, names: [Text]) -> Bool {
  every name, id in ids { names.get(id) == name }
}

fn number_parties(file: ScenarioFile) -> Map<Text, PartyId> {
  claim succeeds == file.has_distinct_names()
  claim if succeeds {
    are_names_of(file, result.keys())
      and every id in 0..result.size { result.entry_list()[id].value == id }
  }

  names = file.offices.map(office => Text(office.name)) + file.observers.map(name => Text(name))
  number_names(names, file.offices.size)
}

fn number_names(names: [Text], office_count: Size) -> Map<Text, PartyId> {
  claim succeeds == names.all_distinct(name => name)
  claim if succeeds {
    result.size == names.size and every id, name in names {
      result.entry_list()[id].key == name and result.entry_list()[id].value == id
    }
  }

  var ids = Map<Text, PartyId>()
  for id, name in names {
    if ids.get(name) is some(earlier) {
      fail Invalid {
        message: "{namesakes(earlier < office_count, id < office_count)} are named {name}",
      }
    }

    ids[name] = id
  }

  ids
}

table namesakes(is_first_an_office: Bool, is_second_an_office: Bool) -> Str {
  true  | true  => "two offices"
  false | false => "two observers"
  _     | _     => "an office and an observer"
}

fn OfficeSpec.role(self) -> Role {
  if @tactic is none { :honest(Frozen.of(@comments)) } else { :colluder }
}

fn MoveSpec.resolve(self, ids: Map<Text, PartyId>, office_count: Size, rounds: Size) -> Move {
  claim succeeds
    == (1 <= @round <= rounds
      and is_office(@sender, ids, office_count)
      and every name in @to { ids.has(name) }
      and every name in @endorsers { is_office(name, ids, office_count) })
  claim every names: List<Text> {
    if succeeds and is_index_of(ids, names) { is_written_as(result, self, names) }
  }

  if not 1 <= @round <= rounds {
    fail Invalid { message: "a move is in round {@round}, but the rounds are 1 to {rounds}" }
  }

  sender = office_id_of(@sender, ids, office_count)
  to = @to.map(name => id_of(name, ids))
  endorsers = Frozen.of(@endorsers.map(name => office_id_of(name, ids, office_count)))
  announcement = Announcement { sender, batch: Frozen.of(@comments) }
  Move { round: @round, to, chain: Chain { announcement, endorsers }, is_late: @late }
}

spec fn is_office(name: Str, ids: Map<Text, PartyId>, office_count: Int) -> Bool {
  ids.get(name) is some(id) and id < office_count
}

fn id_of(name: Str, ids: Map<Text, PartyId>) -> PartyId {
  ids.get(name)
    else fail Invalid { message: "a move names {name}, which isn't an office or an observer" }
}

fn office_id_of(name: Str, ids: Map<Text, PartyId>, office_count: Size) -> OfficeId {
  id = ids.get(name) else fail Invalid { message: "a move names {name}, which isn't an office" }
  if id >= office_count {
    fail Invalid {
      message: "a move names {name} as its sender or an endorser, but it's an observer",
    }
  }

  id
}
