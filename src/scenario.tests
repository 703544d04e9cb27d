import ./testing/cities { Draft }
import ./testing/files { File, FileMove, colluder, honest, send }
import ./testing/fixtures { batch, batch_of, chain }

// Most of these tests change one thing in this good file, or in this good move.
const town = File { offices: [honest("north", ["a"]), colluder("east", "silent")] }
const from_east = send(["x"], round: 1, to: ["north"], endorsers: ["east", "north"])

fn parse_file(file: File) -> Scenario { parse(file.text()) }

// The message with which the source is refused, or else "accepted".
fn source_problem(source: Str) -> Text {
  _ = parse(source) catch e { return e.message() }
  "accepted"
}

fn problem(file: File) -> Text { source_problem(file.text()) }

// What a good file means

test "names become ids, and there's a round for each office unless the file says otherwise" {
  expect parse_file(File { ..town, moves: [FileMove { ..from_east, round: 2 }] }) == Scenario {
    names: ["north", "east"],
    plan: Plan {
      roles: [:honest(batch("a")), :colluder],
      rounds: 2,
      moves: [Move { round: 2, to: [0], chain: chain(1, "x", [1, 0]) }],
    },
  }

  expect parse_file(File { ..town, rounds: 7 }).plan.rounds == 7
}

test "observers come after the offices, can be sent moves, and leave the rounds as they are" {
  moves = [FileMove { ..from_east, round: 2, to: ["clerk"] }]
  expect parse_file(File { ..town, observers: ["press", "clerk"], moves }) == Scenario {
    names: ["north", "east", "press", "clerk"],
    plan: Plan {
      roles: [:honest(batch("a")), :colluder],
      observer_count: 2,
      rounds: 2,
      moves: [Move { round: 2, to: [3], chain: chain(1, "x", [1, 0]) }],
    },
  }

  expect problem(File { ..town, observers: ["clerk"], rounds: 1 })
    == "with 1 colluder, rounds must be at least 2"
  expect problem(File { offices: [colluder("a", "silent")], observers: ["clerk"] })
    == "there is no honest office"
}

test "comments keep their order, repeats, case and spaces, wherever the file has them" {
  comments: List<Text> = ["b", " a ", "B", "b", ""]
  plan = parse_file(File {
    offices: [honest("z", comments), colluder("y", "selfish", comments)],
    moves: [send(comments, round: 1, to: ["z"], endorsers: ["y"])],
  }).plan

  written = batch_of(["b", " a ", "B", "b", ""])
  expect plan.roles == [:honest(written), :colluder]
  expect plan.moves.map(sent => sent.chain.announcement.batch) == [written, written]
}

test "a comment may be written with JSON's escapes" {
  source = `
    {"offices": [{"name": "a", "comments": [
      "Say \"no\"\n", "caf\u00e9", "cafe\u0301", "pool\u200b", "\ud83d\ude8c \ud83d\ude8d", "x\u202ey"
    ]}]}
    `
  written =
    batch_of(["Say \"no\"\n", "caf\u{e9}", "cafe\u{301}", "pool\u{200b}", "🚌 🚍", "x\u{202e}y"])
  expect parse(source).plan.roles == [:honest(written)]
}

test "a generated file is read as it was written" (draft: Draft) {
  expect parse(draft.file()) == Scenario { names: draft.names(), plan: draft.plan() }
}

test "a colluder's tactic becomes moves" {
  expect parse_file(File { offices: [honest("a"), colluder("b", "selfish", ["x"])] }).plan.moves
    == [Move { round: 1, to: [0], chain: chain(1, "x", [1]) }]
}

test "a move is late only if it says so" {
  is_late = each(false, true)
  moves = [FileMove { ..from_east, late: is_late }, from_east]
  expect parse_file(File { ..town, moves }).plan.moves.map(move => move.is_late) == [is_late, false]
}

// Files that can't be played

test "a scenario in which the offices might not agree is refused" {
  expect problem(File { ..town, rounds: 1 }) == "with 1 colluder, rounds must be at least 2"
  expect problem(File { offices: [honest("a")], rounds: 0 })
    == "with 0 colluders, rounds must be at least 1"
  expect problem(File { offices: [] }) == "there is no honest office"
  expect problem(File { offices: [colluder("a", "silent")] }) == "there is no honest office"
}

test "a move needs a colluder, a round that's played and offices that exist" {
  expect problem(File { ..town, moves: [FileMove { ..from_east, round: 0 }] })
    == "a move is in round 0, but the rounds are 1 to 2"
  expect problem(File { ..town, moves: [FileMove { ..from_east, round: 3 }] })
    == "a move is in round 3, but the rounds are 1 to 2"
  expect problem(File { ..town, moves: [FileMove { ..from_east, to: ["west"] }] })
    == "a move names west, which isn't an office or an observer"
  expect problem(File { offices: [honest("north", ["a"]), honest("east")], moves: [from_east] })
    == "there are moves, but no colluder to make them"
}

test "an observer can't be a move's sender or one of its endorsers" {
  move = each(
    FileMove { ..from_east, sender: "clerk" },
    FileMove { ..from_east, endorsers: ["clerk", "north"] },
  )
  expect problem(File { ..town, observers: ["clerk"], moves: [move] })
    == "a move names clerk as its sender or an endorser, but it's an observer"
}

test "a whisper needs an observer" {
  tactic = each("whisper", "late_whisper")
  file = File { offices: [honest("north", ["a"]), colluder("east", tactic)] }
  expect problem(file) == "east plays {tactic}, but there is no observer"
  expect problem(File { ..file, observers: [] }) == problem(file)
  expect problem(File { ..file, observers: ["clerk"] }) == "accepted"
}

// Names

test "each office needs a printable name of its own" {
  expect problem(File { offices: [honest("a"), honest("a")] }) == "two offices are named a"
  expect problem(File { offices: [honest(each("", " "))] }).contains("one line")
  expect problem(File { offices: [honest("a\nb")] }).contains("U+000A")
}

test "each observer needs a printable name of its own" {
  expect problem(File { ..town, observers: ["a", "b", "a"] }) == "two observers are named a"
  expect problem(File { ..town, observers: ["a", "east"] })
    == "an office and an observer are named east"
  expect problem(File { ..town, observers: ["East", "east "] }) == "accepted"
  expect problem(File { ..town, observers: ["a", each("", " ")] })
    == `"observers[1]": must be one line of text that isn't blank`
  expect problem(File { ..town, observers: ["a", "a\nb"] })
    == `"observers[1]": has the character U+000A, which can't be printed`
}

// Each place in which a scenario can have a name.
table Place | path: Str               | usual: Str {
  office    | "offices[1].name"       | "east"
  observer  | "observers[0]"          | "clerk"
  to        | "moves[0].to[1]"        | "north"
  sender    | "moves[0].sender"       | "east"
  endorser  | "moves[0].endorsers[1]" | "north"
}

// A good file, but for whatever this name does to it in this place.
fn with_name(place: Place, name: Str) -> File {
  [office, observer, to, sender, endorser] = Place.all.map(
    other => Text(if other == place { name } else { other.usual })
  )[..] else panic("a place is missing")
  File {
    offices: [honest("north"), colluder(office, "silent")],
    observers: [observer],
    moves: [
      FileMove {
        round: 1,
        to: ["north", to],
        sender,
        comments: ["\t"],
        endorsers: ["east", endorser],
      },
    ],
  }
}

type Piece = text(Text) | quote | backslash | space | tab | line_break | mark | separator

table Piece.written(self) -> Str {
  :text(text) => text
  :quote      => "\""
  :backslash  => "\\"
  :space      => " "
  :tab        => "\t"
  :line_break => "\n"
  :mark       => "\u{200f}"
  :separator  => "\u{2028}"
}

test "a name is refused for its first unprintable character, or else only for being blank" (
  place: Place,
  pieces: List<Piece>,
  has_byte_order_mark: Bool,
) {
  name = pieces.map(piece => piece.written()).join("")
  start = if has_byte_order_mark { "\u{feff}" } else { "" }
  message = source_problem(start + with_name(place, name).text())
  if name.char_list().first_where(c => c.is_unsafe_to_print()) is some(c) {
    code = Int(c).to_radix(16, width: 4).upper_ascii()
    expect message == "\"{place.path}\": has the character U+{code}, which can't be printed"
  } else if name.is_blank() {
    expect message == "\"{place.path}\": must be one line of text that isn't blank"
  } else {
    expect not message.starts_with("\"{place.path}\"")
  }
}

test "an unknown name in a move is told of just the kinds of party that would do in its place" {
  place = each(Place.to, Place.sender, Place.endorser)
  expect problem(with_name(place, "east")) == "accepted"
  takes_observer = problem(with_name(place, "clerk")) == "accepted"
  kinds = if takes_observer { "an office or an observer" } else { "an office" }
  name = each("clark", "Clerk", "nort")
  expect problem(with_name(place, name)) == "a move names {name}, which isn't {kinds}"
}

// Files that have the wrong form

test "an unprintable character isn't blamed for another kind of mistake" {
  for source in [
    `{"offices": "\u200f"}`,
    `{"offices": [{"name": "a", "tactic": "silent\u200f"}]}`,
    `{"rounds": "\t", "offices": [{"name": "a\u200f"}]}`,
  ] {
    expect source_problem(source) != "accepted" and not source_problem(source).contains("U+")
  }
}

test "a misspelled field doesn't turn a colluder into an honest office" {
  expect source_problem(`{"offices": [{"name": "a", "tactics": "silent"}]}`).contains("tactics")
}

test "a damaged file is read or refused, and never crashes the parser" (
  position: u16,
  new_byte: u8?,
) {
  var source = File { ..town, moves: [from_east] }.text().into_bytes()
  at = Int(position) % source.size
  if new_byte is some(byte) { source[at] = byte } else { source.truncate(at) }
  _ = parse(source) catch _ { return }
}
