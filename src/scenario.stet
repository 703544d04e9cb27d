// Reads a scenario file, and turns it into a plan for the simulation.
part scenario/form, scenario/names, scenario/problems, scenario/meaning

import json { Json }
import ./chains { Announcement, Chain, OfficeId }
import ./characters { code_point }
import ./simulation { Move, PartyId, Plan, Role }
import ./tactics { Tactic }

// `names` has each office's name and then each observer's, by its id.
pub data Scenario { names: List<Text>, plan: Plan }

pub fn parse(source: [u8]) -> Scenario {
  claim if succeeds { result.is_read_from(source) }

  // A well-formed file is refused only if it can't be played.
  claim every file: ScenarioFile {
    if holds_file(source, file) { succeeds == file.is_playable() }
  }

  // This is what `simulation.run` needs for the lists to agree.
  claim if succeeds { result.plan.can_agree() }

  file = json.decode_strict<ScenarioFile>(source) catch e { fail form_problem(e, source) }
  resolve(file)
}

fn resolve(file: ScenarioFile) -> Scenario {
  claim succeeds == file.is_playable()
  claim if succeeds { result.matches(file) and result.plan.can_agree() }

  ids = number_parties(file)
  roles = file.offices.map(office => office.role())
  prove every name: Text { is_office(name, ids, roles.size) == file.has_office(name) }
  prove every name: Text {
    ids.has(name) == (file.has_office(name) or file.has_observer(name))
  }

  // Nobody knows how many offices collude, so the default is enough for all but one.
  rounds = file.rounds else roles.size
  colluder_count = simulation.colluder_count(roles)
  if colluder_count == roles.size { fail Invalid.no_honest_office }
  if rounds <= colluder_count { fail Invalid.too_few_rounds(colluder_count) }
  if colluder_count == 0 and not file.moves.is_empty() { fail Invalid.moves_without_colluder }
  if file.observers.is_empty() { check_no_whispers(file.offices) }

  moves = file.moves.map(move => move.resolve(ids, roles.size, rounds))
    + tactic_moves(file.offices, roles)
  plan = Plan { roles, observer_count: file.observers.size, rounds, moves }
  Scenario { names: ids.keys(), plan }
}

fn check_no_whispers(offices: [OfficeSpec]) {
  claim succeeds == every office in offices { office.tactic is not some(:whisper | :late_whisper) }

  for office in offices {
    if office.tactic is some(tactic) and tactic.needs_observer() {
      fail Invalid.whisper_without_observer(office.name, tactic)
    }
  }
}

fn tactic_moves(offices: [OfficeSpec], roles: [Role]) -> List<Move> {
  // Each tactic is played with its own office's id and comments, and no move comes from elsewhere.
  claim every id, office in offices {
    if office.tactic is some(tactic) {
      every move in tactic.moves(id, Frozen.of(office.comments), roles) { result.has(move) }
    }
  }

  claim every move in result {
    any id, office in offices {
      office.tactic is some(tactic)
        and tactic.moves(id, Frozen.of(office.comments), roles).has(move)
    }
  }

  var moves = List<Move>()
  for id, office in offices {
    if office.tactic is some(tactic) {
      moves.append(tactic.moves(id, Frozen.of(office.comments), roles))
    }
  }

  moves
}

fn OfficeSpec.role(self) -> Role {
  if @tactic is none { :honest(Frozen.of(@comments)) } else { :colluder }
}

fn MoveSpec.resolve(self, ids: Map<Text, PartyId>, office_count: Size, rounds: Size) -> Move {
  claim succeeds
    == (1 <= @round <= rounds
      and is_office(@sender, ids, office_count)
      and every name in @to { ids.has(name) }
      and every name in @endorsers { is_office(name, ids, office_count) })
  claim every names: List<Text> {
    if succeeds and is_index_of(ids, names) { is_written_as(result, self, names) }
  }

  if not 1 <= @round <= rounds { fail Invalid.unplayed_round(@round, rounds) }

  sender = endorser_id(@sender, ids, office_count)
  to = @to.map(name => recipient_id(name, ids))
  endorsers = Frozen.of(@endorsers.map(name => endorser_id(name, ids, office_count)))
  announcement = Announcement { sender, batch: Frozen.of(@comments) }
  Move { round: @round, to, chain: Chain { announcement, endorsers }, is_late: @late }
}
