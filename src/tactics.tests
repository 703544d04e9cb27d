import ./fixtures { batch, chain }
import ./network { Network }
import ./offices { Entry }
import ./simulation { Plan }

// Offices 1 and 3 are honest, and the three others collude.
fn roles() -> List<Role> {
  [:colluder, :honest(batch("a")), :colluder, :honest(batch("b")), :colluder]
}

table entry_after(tactic: Tactic) -> Entry {
  :silent or :too_late or :frame => :silent
  :selfish or :last_moment       => :batch(batch("x"))
  :two_faced or :double_cross    => :faulty
}

test "each mix of tactics ends as it should, in the fewest rounds allowed" {
  tactics = [each(Tactic.all), each(Tactic.all), each(Tactic.all)]
  var moves = List<Move>(), links = Network.new(30, 4, seed: 1)
  for at, tactic in tactics { moves.append(tactic.moves(at * 2, batch("x"), roles())) }

  list: List<Entry> = [
    entry_after(tactics[0]),
    :batch(batch("a")),
    entry_after(tactics[1]),
    :batch(batch("b")),
    entry_after(tactics[2]),
  ]
  lists = simulation.run(Plan { roles: roles(), rounds: 4, moves }, edit links).lists
  expect lists == [none, some(list), none, some(list), none]
}

test "the last moment is the last round in which the colluders have enough endorsements" {
  expect Tactic.last_moment.moves(2, batch("x"), roles())
    == [Move { round: 3, to: [1], chain: chain(2, "x", [2, 0, 4]) }]
}
