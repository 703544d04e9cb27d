import ./chains { Flaw }
import ./testing/fixtures { batch, batch_of, chain, chain_of }
import ./ledgers { Entry }
import ./network { Network }
import ./simulation { Outcome, Plan }

// Offices 1 and 3 are honest, and the three others collude.
fn roles() -> List<Role> {
  [:colluder, :honest(batch("a")), :colluder, :honest(batch("b")), :colluder]
}

table entry_after(tactic: Tactic) -> Entry {
  :silent or :too_late or :frame or :late_whisper => :silent
  :selfish or :last_moment or :whisper            => :batch(batch("x"))
  :two_faced or :double_cross                     => :faulty(batch("x"), batch_of(["x", "(second version)"]), has_more: false)
}

test "each mix of tactics ends as it should, in the fewest rounds allowed" {
  tactics = [each(Tactic.all), each(Tactic.all), each(Tactic.all)]
  var moves = List<Move>(), links = Network.new(30, 4, seed: 1)
  for at, tactic in tactics { moves.append(tactic.moves(at * 2, batch("x"), roles())) }

  list: List<Entry> = [
    entry_after(tactics[0]),
    :batch(batch("a")),
    entry_after(tactics[1]),
    :batch(batch("b")),
    entry_after(tactics[2]),
  ]
  observer_count = each(0, 2)
  if observer_count == 0 and tactics.any(tactic => tactic.needs_observer()) { return }
  lists =
    simulation.run(Plan { roles: roles(), observer_count, rounds: 4, moves }, edit links).lists
  expect lists[..5] == [none, some(list), none, some(list), none]
  expect lists[5..] == List.filled(observer_count, some(list))
}

test "the last moment is the last round in which the colluders have enough endorsements" {
  expect Tactic.last_moment.moves(2, batch("x"), roles())
    == [Move { round: 3, to: [1], chain: chain(2, "x", [2, 0, 4]) }]
}

test "each other tactic makes exactly these moves" {
  second: List<Str> = ["x", "(second version)"]
  announce = Move { round: 1, to: [1, 3], chain: chain(2, "x", [2]) }
  expect Tactic.silent.moves(2, batch("x"), roles()).is_empty()
  expect Tactic.selfish.moves(2, batch("x"), roles()) == [announce]
  expect Tactic.two_faced.moves(2, batch("x"), roles()) == [
    Move { round: 1, to: [1], chain: chain(2, "x", [2]) },
    Move { round: 1, to: [3], chain: chain_of(2, second, [2]) },
  ]
  expect Tactic.double_cross.moves(2, batch("x"), roles())
    == [announce, Move { round: 3, to: [1], chain: chain_of(2, second, [2, 0, 4]) }]
  expect Tactic.too_late.moves(2, batch("x"), roles()) == [
    Move { round: 4, to: [1], chain: chain(2, "x", [2, 0, 4]) },
    Move { round: 4, to: [1], chain: chain(2, "x", [2, 0, 4, 2]) },
    Move { round: 4, to: [1], chain: chain(2, "x", [2, 0, 4, 1]) },
  ]
  expect Tactic.frame.moves(2, batch("x"), roles())
    == [Move { round: 1, to: [1, 3], chain: chain(1, "x", [1, 2, 0, 4]) }]

  whisper = Move { round: 3, to: [5], chain: chain(2, "x", [2, 0, 4]) }
  expect Tactic.whisper.moves(2, batch("x"), roles()) == [whisper]
  expect Tactic.late_whisper.moves(2, batch("x"), roles()) == [Move { ..whisper, is_late: true }]
}

test "colluders in different positions pick on different honest offices" {
  roles: List<Role> = [:colluder, :colluder, :colluder, :honest(batch("a")), :honest(batch("b"))]
  targets = [0, 1, 2].flat_map(id => Tactic.last_moment.moves(Size(id), batch("x"), roles)[0].to)
  expect targets == [3, 4, 3]
}

// The tests below look at what the honest offices see of an attack, since an attack that has
// stopped attacking can leave the same entry.
const first_batch: List<Text> = ["y", "x"]
const second_batch: List<Text> = ["y", "x", "(second version)"]

// The attacker sits after `honest` - 1 honest offices and `before` silent colluders. The last
// honest office follows it, and then `after` more colluders.
data Seating { honest: Size, before: Size, after: Size }

fn each_seating() -> Seating {
  Seating { honest: each(1..=4), before: each(0..=2), after: each(0..=1) }
}

fn Seating.attacker(self) -> OfficeId { @honest - 1 + @before }
fn Seating.colluders(self) -> Size { @before + 1 + @after }

// Plays the tactic in the fewest rounds allowed, with each of its moves `delay` rounds late.
fn Seating.play(self, tactic: Tactic, delay: Size = 0, observer_count: Size = 0) -> Outcome {
  roles = List.filled(@honest - 1, Role.honest(batch("own")))
    + List.filled(@before + 1, Role.colluder)
    + [Role.honest(batch("own"))]
    + List.filled(@after, Role.colluder)
  moves = tactic.moves(@attacker(), Frozen.of(first_batch), roles)
    .map(move => Move { ..move, round: move.round + delay })
  var links = Network.new(0, 1, seed: 1)
  simulation.run(Plan { roles, observer_count, rounds: @colluders() + 1, moves }, edit links)
}

// The round in which each party that accepted these comments did so, in order.
fn acceptances(outcome: Outcome, comments: [Text]) -> List<Size> {
  outcome.events
    .filter(event => event.flaw is none and event.chain.announcement.batch.value == comments)
    .map(event => event.round)
}

fn refusals(outcome: Outcome) -> List<(Size, Flaw)> {
  outcome.events.filter_map(event => event.flaw.map(flaw => (event.round, flaw)))
}

fn times(count: Int, round: Size) -> List<Size> { List.filled(count, round) }

test "a selfish office tells everyone at once, and a silent one tells nobody" {
  seating = each_seating()
  expect acceptances(seating.play(:selfish), first_batch) == times(seating.honest, 1)
  expect seating.play(:silent).events
    .all(event => not event.chain.endorsers.has(seating.attacker()))
}

test "each half hears one of a two-faced office's batches, and the other only when it's relayed" {
  seating = each_seating()
  outcome = seating.play(:two_faced)
  smaller = seating.honest / 2
  larger = seating.honest - smaller
  expect acceptances(outcome, first_batch) == times(larger, 1) + times(smaller, 2)
  expect acceptances(outcome, second_batch)
    == if smaller == 0 { [] } else { times(smaller, 1) + times(larger, 2) }
}

test "a last-moment batch reaches one office, and the rest only in the final round" {
  seating = each_seating()
  (tactic, hidden) = each((Tactic.last_moment, first_batch), (Tactic.double_cross, second_batch))
  last_chance = seating.colluders()
  expect acceptances(seating.play(tactic), hidden)
    == times(1, last_chance) + times(seating.honest - 1, last_chance + 1)
  expect acceptances(seating.play(tactic, delay: 1), hidden).is_empty()
}

test "a double-crossing office first tells everyone its own batch" {
  seating = each_seating()
  expect acceptances(seating.play(:double_cross), first_batch) == times(seating.honest, 1)
}

test "a batch that's too late is refused as it is, and with each kind of padding" {
  seating = each_seating()
  refused = refusals(seating.play(:too_late))
  expect refused.size == 3
  for flaw in [Flaw.too_short, :repeated_endorser, :forged] {
    expect refused.has((seating.colluders() + 1, flaw))
  }
}

test "every honest office sees a frame, and refuses it only because it's forged" {
  seating = each_seating()
  outcome = seating.play(:frame)
  expect refusals(outcome) == List<(Size, Flaw)>.filled(seating.honest, (1, :forged))
  for event in outcome.events.filter(event => event.flaw is not none) {
    expect event.chain.announcement.batch.value == first_batch
    expect outcome.lists[event.chain.announcement.sender] is not none
  }
}

test "a frame with the victim's own comments is a true relay, even in the first round" {
  var links = Network.new(0, 1, seed: each(0..8))
  moves = Tactic.frame.moves(2, batch("a"), roles())
  outcome = simulation.run(Plan { roles: roles(), rounds: 4, moves }, edit links)
  list: List<Entry> = [:silent, :batch(batch("a")), :silent, :batch(batch("b")), :silent]
  expect refusals(outcome).is_empty()
  expect outcome.lists == [none, some(list), none, some(list), none]
}

test "a whisper reaches the offices in its own round, and the second observer in the next" {
  seating = each_seating()
  last_chance = seating.colluders()
  expect acceptances(seating.play(:whisper, observer_count: 2), first_batch)
    == times(1 + seating.honest, last_chance) + times(1, last_chance + 1)
  expect acceptances(seating.play(:whisper, delay: 1, observer_count: 2), first_batch).is_empty()
}

test "a late whisper is refused for having too few endorsers" {
  seating = each_seating()
  outcome = seating.play(:late_whisper, observer_count: 2)
  expect refusals(outcome) == [(seating.colluders(), :too_short)]
  expect acceptances(outcome, first_batch).is_empty()
}
