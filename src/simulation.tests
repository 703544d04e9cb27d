import ./testing/cities { Draft }
import ./testing/fixtures { batch, batch_of, chain, chain_of }
import ./testing/textbook { model }

fn honest(comment: Str) -> Role { :honest(batch(comment)) }
fn listed(comment: Str) -> Entry { :batch(batch(comment)) }

fn faulty(first: Str, second: Str, has_more: Bool = false) -> Entry {
  :faulty(batch(first), batch(second), has_more)
}

// Offices 0 and 1 are honest, and 2, 3 and 4 collude. Any observers are 5 and 6.
fn outnumbered(moves: [Move], observer_count: Size = 0, rounds: Size = 4) -> Plan {
  roles: List<Role> = [honest("a"), honest("b"), :colluder, :colluder, :colluder]
  Plan { roles, observer_count, rounds, moves }
}

// The honest offices' and observers' lists, on each of a few lossy networks.
fn kept_lists(plan: Plan) -> List<ClosingList> {
  var network = Network.new(30, 4, seed: each(0..3))
  run(plan, edit network).lists.filter_map(list => list)
}

// A list of the outnumbered city, if only office 2 may have announced anything.
fn list_with(entry: Entry) -> ClosingList { [listed("a"), listed("b"), entry, :silent, :silent] }

// Plays the outnumbered city, expects every party to have the same such list, and returns its entry
// for office 2.
fn agreed_entry(moves: [Move], observer_count: Size = 0) -> Entry {
  lists = kept_lists(outnumbered(moves, observer_count))
  entry = lists[0][2]
  expect lists == List.filled(2 + observer_count, list_with(entry))
  entry
}

// Offices alone

test "silent colluders don't stop the honest offices" { expect agreed_entry([]) == :silent }

test "a sender who tells two offices different things is faulty in both lists" {
  moves = [
    Move { round: 1, to: [0], chain: chain(2, "x", [2]) },
    Move { round: 1, to: [1], chain: chain(2, "y", [2]) },
  ]
  expect agreed_entry(moves) == faulty("x", "y")
}

// Office 2 announces these comments to one office, in the first round.
fn announce(comments: [Str], to: OfficeId) -> Move {
  Move { round: 1, to: [to], chain: chain_of(2, comments, [2]) }
}

test "two batches are the same only if they have the same comments in the same order" {
  first = announce(["y", "x"], to: 0)
  expect agreed_entry([first, announce(["y", "x"], to: 1)]) == :batch(batch_of(["y", "x"]))

  earlier: List<List<Str>> = [["x", "y"], ["y"], ["y", "X"], []]
  for other in earlier {
    expect agreed_entry([first, announce(other, to: 1)])
      == :faulty(batch_of(other), batch_of(["y", "x"]), has_more: false)
  }

  later: List<List<Str>> = [["y", "x", "x"], ["yx"]]
  for other in later {
    expect agreed_entry([first, announce(other, to: 1)])
      == :faulty(batch_of(["y", "x"]), batch_of(other), has_more: false)
  }
}

test "a faulty sender's batches are ordered by code point, and not as they're printed" {
  // Escaping, closing quotes, UTF-16 or a locale would each put some of these in another order.
  ascending: List<List<Str>> = [
    [],
    [""],
    ["", ""],
    ["\t"],
    ["\n"],
    [" "],
    ["\""],
    ["#"],
    ["10"],
    ["9"],
    ["Z"],
    ["a"],
    ["a", "z"],
    ["a\u{0}"],
    ["a b"],
    ["e\u{301}"],
    ["z"],
    ["é"],
    ["\u{ff5e}"],
    ["\u{1f600}"],
  ]
  at = each(1..ascending.size)
  first = ascending[each(0..at)]
  expect agreed_entry([announce(first, to: 0), announce(ascending[at], to: 1)])
    == :faulty(batch_of(first), batch_of(ascending[at]), has_more: false)
}

test "a batch revealed to one office at the last moment reaches the other" {
  reveal_late = Move { round: 3, to: [0], chain: chain(2, "x", [2, 3, 4]) }
  expect agreed_entry([reveal_late]) == listed("x")

  // This is why there have to be more rounds than colluders.
  expect kept_lists(outnumbered([reveal_late], rounds: 3))
    == [list_with(listed("x")), list_with(:silent)]
}

test "a second batch revealed at the last moment makes its sender faulty in both lists" {
  moves = [
    Move { round: 1, to: [0, 1], chain: chain(2, "x", [2]) },
    Move { round: 3, to: [1], chain: chain(2, "y", [2, 3, 4]) },
  ]
  expect agreed_entry(moves) == faulty("x", "y")
}

test "the colluders can't make a new chain that's good in the last round" {
  for last_name in 0..=5 {
    move = Move { round: 4, to: [0], chain: chain(2, "x", [2, 3, 4, last_name]) }
    expect agreed_entry([move]) == :silent
  }
}

test "an honest office can't be framed, even with a batch that it endorsed for another" {
  move = Move { round: 3, to: [0, 1], chain: chain(0, each("x", "b"), [0, 2, 3, 4]) }
  expect agreed_entry([move]) == :silent
}

// With observers

test "a batch that reaches only an observer counts for everyone, if it's in time" {
  whispered = chain(2, "x", [2, 3, 4])
  expect agreed_entry([Move { round: each(1..=3), to: [5], chain: whispered }], observer_count: 2)
    == listed("x")
  expect agreed_entry([Move { round: 4, to: [5], chain: whispered }], observer_count: 2) == :silent
}

test "a second batch that reaches only an observer makes its sender faulty in every list" {
  moves = [
    Move { round: 1, to: [each(0, 5, 6)], chain: chain(2, "x", [2]) },
    Move { round: 3, to: [6], chain: chain(2, "y", [2, 3, 4]) },
  ]
  expect agreed_entry(moves, observer_count: 2) == faulty("x", "y")
}

test "every list has the same two batches when each party is told a different pair" {
  told: List<(PartyId, Str, Str)> = [(0, "h", "g"), (1, "b", "f"), (5, "e", "a"), (6, "c", "d")]
  moves = told.flat_map(((to, one, other)) => [one, other].map(comment => Move {
    round: 1,
    to: [to],
    chain: chain(2, comment, [2]),
  }))

  expect agreed_entry(moves, observer_count: 2) == faulty("a", "b", has_more: true)
}

test "a third batch counts in every list if it's in time, and otherwise in none" {
  (third, first, second) = each(("x", "x", "y"), ("yy", "y", "yy"), ("zz", "y", "z"))
  (to, is_late, last_chance) = each(
    (PartyId(0), false, 3),
    (PartyId(0), true, 3),
    (PartyId(5), false, 3),
    (PartyId(5), true, 2),
  )
  round = each(1..=4)
  moves = [
    Move { round: 1, to: [0, 1], chain: chain(2, "y", [2]) },
    Move { round: 1, to: [0, 1], chain: chain(2, "z", [2]) },
    Move { round, to: [to], chain: chain(2, third, [2, 3, 4]), is_late },
  ]
  expect agreed_entry(moves, observer_count: 2)
    == if round <= last_chance { faulty(first, second, has_more: true) } else { faulty("y", "z") }
}

test "a late move counts with an office as usual, and with an observer only a round earlier" {
  (to, last_chance) = each((PartyId(0), 3), (PartyId(5), 2))
  round = each(1..=4)
  move = Move { round, to: [to], chain: chain(2, "x", [2, 3, 4]), is_late: true }
  expect agreed_entry([move], observer_count: 2)
    == if round <= last_chance { listed("x") } else { :silent }
}

test "what an observer accepts late shares a packet with the next round's news, and goes first" {
  var lossless = Network.new(0, 1, seed: each(0..3))
  moves = [
    Move { round: 2, to: [3], chain: chain(2, "y", [2, 1]) },
    Move { round: 1, to: [3], chain: chain(1, "x", [1, 2]), is_late: true },
  ]
  plan = Plan { roles: [honest("a"), :colluder, :colluder], observer_count: 1, rounds: 3, moves }
  expect run(plan, edit lossless).events.filter(event => event.party == 0) == [
    Event { round: 2, party: 0, chain: chain(1, "x", [1, 2]), flaw: none },
    Event { round: 2, party: 0, chain: chain(2, "y", [2, 1]), flaw: none },
  ]

  // There are two moves, and the office and the observer each send to three others in two rounds.
  expect lossless.traffic.packets == 14
}

test "a late move arrives after what the observers pass on, whatever the network does" {
  var lossy = Network.new(60, 5, seed: each(0..20))
  moves = [
    Move { round: 1, to: [0], chain: chain(1, "late", [1]), is_late: true },
    Move { round: 1, to: [2], chain: chain(1, "whispered", [1]) },
    Move { round: 1, to: [0], chain: chain(1, "direct", [1]) },
  ]
  plan = Plan { roles: [honest("a"), :colluder], observer_count: 1, rounds: 2, moves }
  arrived = run(plan, edit lossy).events.filter(event => event.party == 0).map(event => event.chain)
  expect arrived == [chain(1, "direct", [1]), chain(1, "whispered", [1]), chain(1, "late", [1])]
}

test "an observer's name is no endorsement" {
  expect agreed_entry(
    [Move { round: 4, to: [0, 6], chain: chain(2, "x", [2, 3, 4, 5]) }],
    observer_count: 2,
  ) == :silent
}

test "an observer sends every office one packet in a round, and other observers none" {
  var lossy = Network.new(100, 3, seed: 1)
  roles: List<Role> = [honest("a"), honest("b"), :colluder]
  _ = run(Plan { roles, observer_count: 2, rounds: 3, moves: [] }, edit lossy)

  // Two offices send to four others in two rounds, and two observers to three offices in one.
  expect lossy.traffic == network.Traffic { packets: 22, retries: 44 }
}

// Generated plans, against the textbook protocol
//
// Three types draw moves, and each reaches something that the others don't.
// - Sketch makes plans that no scenario file could give, with too few rounds or no honest office.
//   Its chains name honest offices freely, and often start with someone other than their sender.
// - Draft, in testing/cities.tests, makes only cities that a file can give, so the tests of reading
//   and printing use it too. They have one to nine offices, and batches that are nearly alike.
// - Reveal gives all its moves one sender and draws from many batches, so that parties often hold
//   three and drop one. The other two spread a few batches over many senders.

// With five offices and three batches, generated moves often build on each other.
type Id = Int where 0 <= it < 5
type Party = Int where 0 <= it < 7
type ObserverCount = Int where 0 <= it <= 2
type Rounds = Int where 1 <= it <= 5
type Word = parks | roads | trams

// The chain names `length` offices in a circle from `first`, so most are well formed. The sender is
// the first of them, unless `sender` is given, and `padding` adds any names at all.
data Sketch {
  round: Rounds,
  to: List<Party>,
  word: Word,
  first: Id,
  length: Rounds,
  sender: Id?,
  padding: Id?,
  is_late: Bool,
}

fn Sketch.move(self, party_count: Size) -> Move {
  var names = List<Size>.filled_by(@length, step => (@first + step) % 5)
  if @padding is some(name) { names.push(name) }
  Move {
    round: @round,
    to: @to.map(id => Size(id % party_count)),
    chain: chain(@sender else @first, @word.name, names),
    is_late: @is_late,
  }
}

test "the lists match the textbook protocol's, and agree if there are enough rounds" (
  words: [Word?; 5],
  observer_count: ObserverCount,
  rounds: Rounds,
  sketches: List<Sketch>,
  loss: network.Percent,
  seed: Int,
) {
  roles = words.map(word => if word is some(own) { honest(own.name) } else { Role.colluder })
  moves = sketches.map(sketch => sketch.move(5 + observer_count))
  plan = Plan { roles, observer_count, rounds, moves }
  var lossy = Network.new(loss, 3, seed)
  Outcome { lists, events } = run(plan, edit lossy)
  expect lists == model(plan)
  for event in events.filter(event => event.flaw is none) {
    expect Set.of(event.chain.endorsers.value).size >= event.round
    expect event.chain.endorsers[0] == event.chain.announcement.sender
  }

  honest_lists = lists.filter_map(list => list)
  for list in honest_lists {
    if rounds > words.count(word => word is none) { expect list == honest_lists[0] }
    for id, word in words {
      if word is some(own) { expect list[id] == listed(own.name) }
    }
  }
}

test "cities of any size, with batches that are nearly alike, match the textbook protocol" (
  draft: Draft,
  loss: network.Percent,
  seed: Int,
) {
  var lossy = Network.new(loss, 3, seed)
  expect run(draft.plan(), edit lossy).lists == model(draft.plan())
}

// Office 2 reveals a batch to one party, on a chain of `length` colluders.
data Reveal { round: Rounds, to: Party, comments: List<Word>, length: ChainLength, is_late: Bool }
type ChainLength = Int where 1 <= it <= 3

test "a sender of many batches has the textbook protocol's entry, in every list" (
  reveals: [Reveal; 12],
  loss: network.Percent,
  seed: Int,
) {
  colluders: List<OfficeId> = [2, 3, 4]
  moves = reveals.map(told => Move {
    round: told.round,
    to: [told.to],
    chain: chain_of(2, told.comments.map(word => word.name), colluders[..told.length]),
    is_late: told.is_late,
  })

  plan = outnumbered(moves, observer_count: 2)
  var lossy = Network.new(loss, 3, seed)
  lists = run(plan, edit lossy).lists
  expect lists == model(plan)
  expect lists.all(list => list is none or list == lists[0])
}
