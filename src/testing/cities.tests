// Generated cities. Each gives both a scenario file and the plan that the file should stand for.
import json
import ../chains { Announcement, Batch, Chain, OfficeId }
import ../simulation { Move, PartyId, Plan, Role }
import ./files { File, FileMove, FileOffice }
import ./fixtures { batch_of }

// These aren't in order, and some are nearly the same.
const office_names: List<Text> = ["west", "east", "East", "a", "east ", "b", "10", "9", "été"]

const observer_names: List<Text> = ["West", "clerk"]

// A position, which wraps around whatever it chooses from.
type Pick = Int where 0 <= it < 9
type Recipient = Int where 0 <= it < 11
type Few = Int where 0 <= it <= 2
type Others = List<Bundle?> where it.size < 9
type DraftMoves = List<DraftMove> where it.size <= 12

// There are few batches, so moves often build on each other, and they differ only a little.
type Bundle = empty | single | pair | reversed | repeated | longer

fn Bundle.batch(self) -> Batch {
  match self {
    :empty => batch_of([])
    :single => batch_of(["parks"])
    :pair => batch_of(["parks", "roads"])
    :reversed => batch_of(["roads", "parks"])
    :repeated => batch_of(["parks", "parks", "roads"])
    :longer => batch_of(["parks", "roads", " Parks"])
  }
}

// The chain names colluders in a circle from `first`, and has one fewer than the round needs if
// `length` is 0. Most are valid, unless `before` or `after` adds any name at all.
data DraftMove {
  round: Pick,
  to: Recipient,
  also_to: Recipient?,
  bundle: Bundle,
  first: Pick,
  length: Few,
  before: Pick?,
  after: Pick?,
  is_late: Bool,
}

// One honest office with its `own` batch sits among the `others`, where none is a colluder.
pub data Draft {
  own: Bundle,
  seat: Pick,
  others: Others,
  observers: Few,
  spare_rounds: Few,
  moves: DraftMoves,
}

pub fn Draft.names(self) -> List<Text> {
  office_names[..@others.size + 1] + observer_names[..@observers]
}

pub fn Draft.plan(self) -> Plan {
  var roles =
    @others.map(other => if other is some(own) { Role.honest(own.batch()) } else { :colluder })
  roles.insert(@seat % (roles.size + 1), :honest(@own.batch()))
  colluders = List<OfficeId>.filled_by(roles.size, id => id).filter(id => roles[id] is :colluder)
  rounds = colluders.size + 1 + @spare_rounds
  plan = Plan { roles, observer_count: @observers, rounds, moves: [] }
  if colluders.is_empty() { return plan }

  Plan { ..plan, moves: @moves.map(move => move.resolve(plan, colluders)) }
}

fn DraftMove.resolve(self, plan: Plan, colluders: [OfficeId]) -> Move {
  office_count = plan.roles.size
  party_count = office_count + plan.observer_count
  round = 1 + @round % plan.rounds
  length = (round - 1 + @length).clamp(1, colluders.size)
  var endorsers =
    List<OfficeId>.filled_by(length, step => colluders[(@first + step) % colluders.size])
  if @before is some(id) { endorsers.insert(0, id % office_count) }
  if @after is some(id) { endorsers.push(id % office_count) }

  var to: List<PartyId> = [@to % party_count]
  if @also_to is some(id) { to.push(id % party_count) }

  announcement = Announcement { sender: endorsers[0], batch: @bundle.batch() }
  Move {
    round,
    to,
    chain: Chain { announcement, endorsers: Frozen.of(endorsers) },
    is_late: @is_late,
  }
}

// Unlike most files in the tests, this is on one line, and spells out each field that has a
// default.
pub fn Draft.file(self) -> Text {
  plan = @plan()
  names = @names()
  offices = List.filled_by(plan.roles.size, id => match plan.roles[id] {
    :honest(batch) => FileOffice { name: office_names[id], comments: batch.value, tactic: none }
    :colluder => FileOffice { name: office_names[id], comments: ["unsent"], tactic: "silent" }
  })

  moves = plan.moves.map(move => FileMove {
    round: move.round,
    to: move.to.map(id => names[id]),
    sender: office_names[move.chain.announcement.sender],
    comments: move.chain.announcement.batch.value,
    endorsers: move.chain.endorsers.map(id => office_names[id]),
    late: move.is_late,
  })

  json.encode(File { offices, observers: observer_names[..@observers], rounds: plan.rounds, moves })
}
