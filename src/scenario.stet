// Reads a scenario file, and turns it into a plan for the simulation.
import json { Json }
import ./chains { Announcement, Chain, OfficeId }
import ./simulation { Move, Plan, Role }
import ./tactics { Tactic }

// `names` has each office's name, by its id.
pub data Scenario { names: List<Text>, plan: Plan }

pub data Invalid { message: Text }

type Name = Text where is_printable(it), "must be one line of text that isn't blank"

fn is_printable(name: Str) -> Bool {
  not name.is_blank() and not name.char_list().any(c => c.is_unsafe_to_print())
}

data ScenarioFile is Json { offices: List<OfficeSpec>, rounds: Size?, moves: List<MoveSpec> = [] }

// An office with a tactic is a colluder.
data OfficeSpec is Json { name: Name, comments: List<Text> = [], tactic: Tactic? }

data MoveSpec is Json {
  round: Int,
  to: List<Name>,
  sender: Name,
  comments: List<Text>,
  endorsers: List<Name>,
}

pub fn parse(source: [u8]) -> Scenario {
  // This is what `simulation.run` needs for the honest offices to agree.
  claim if succeeds {
    result.plan.rounds > simulation.colluder_count(result.plan.roles)
  }

  file = json.decode_strict<ScenarioFile>(source) catch e { fail Invalid { message: "{e}" } }
  ids = number_offices(file.offices)
  roles = file.offices.map(office => office.role())

  // Nobody knows how many offices collude, so the default is enough for all but one.
  rounds = file.rounds else roles.size
  colluder_count = simulation.colluder_count(roles)
  if colluder_count == roles.size { fail Invalid { message: "there is no honest office" } }
  if rounds <= colluder_count {
    fail Invalid {
      message: "with {colluder_count.with_noun("colluder", "colluders")}, rounds must be at least {colluder_count + 1}",
    }
  }

  if colluder_count == 0 and not file.moves.is_empty() {
    fail Invalid { message: "there are moves, but no colluder to make them" }
  }

  var moves = file.moves.map(move => move.resolve(ids, rounds))
  for id, office in file.offices {
    if office.tactic is some(tactic) {
      moves.append(tactic.moves(id, Frozen.of(office.comments), roles))
    }
  }

  Scenario { names: ids.keys(), plan: Plan { roles, rounds, moves } }
}

fn number_offices(offices: [OfficeSpec]) -> Map<Text, OfficeId> {
  var ids = Map<Text, OfficeId>()
  for id, office in offices {
    if ids.has(office.name) {
      fail Invalid { message: "two offices are named {office.name}" }
    }

    ids[office.name] = id
  }

  ids
}

fn OfficeSpec.role(self) -> Role {
  if @tactic is none { :honest(Frozen.of(@comments)) } else { :colluder }
}

fn MoveSpec.resolve(self, ids: Map<Text, OfficeId>, rounds: Size) -> Move {
  if not 1 <= @round <= rounds {
    fail Invalid { message: "a move is in round {@round}, but the rounds are 1 to {rounds}" }
  }

  announcement = Announcement { sender: id_of(@sender, ids), batch: Frozen.of(@comments) }
  Move {
    round: @round,
    to: @to.map(name => id_of(name, ids)),
    chain: Chain { announcement, endorsers: @endorsers.map(name => id_of(name, ids)) },
  }
}

fn id_of(name: Str, ids: Map<Text, OfficeId>) -> OfficeId {
  ids.get(name) else fail Invalid { message: "a move names {name}, which isn't an office" }
}
