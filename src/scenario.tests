import ./testing/cities { Draft }
import ./testing/fixtures { batch, batch_of, chain }

const two_offices =
  `"offices": [{"name": "north", "comments": ["a"]}, {"name": "east", "tactic": "silent"}]`

fn with_move(round: Int, to: Str) -> Text {
  move = `"sender": "east", "comments": ["x"], "endorsers": ["east", "north"]`
  "\{{two_offices}, \"moves\": [\{\"round\": {round}, \"to\": [\"{to}\"], {move}}]}"
}

fn problem(source: Str) -> Text {
  _ = parse(source) catch e { return e.message }
  "accepted"
}

test "names become ids, and there's a round for each office unless the file says otherwise" {
  expect parse(with_move(2, "north")) == Scenario {
    names: ["north", "east"],
    plan: Plan {
      roles: [:honest(batch("a")), :colluder],
      rounds: 2,
      moves: [Move { round: 2, to: [0], chain: chain(1, "x", [1, 0]) }],
    },
  }

  expect parse("\{{two_offices}, \"rounds\": 7}").plan.rounds == 7
}

test "comments keep their order, repeats, case and spaces, wherever the file has them" {
  comments = `"comments": ["b", " a ", "B", "b", ""]`
  offices = `{"name": "z", COMMENTS}, {"name": "y", COMMENTS, "tactic": "selfish"}`
  move = `{"round": 1, "to": ["z"], "sender": "y", COMMENTS, "endorsers": ["y"]}`
  source = "\{\"offices\": [{offices}], \"moves\": [{move}]}".replace("COMMENTS", comments)

  written = batch_of(["b", " a ", "B", "b", ""])
  plan = parse(source).plan
  expect plan.roles == [:honest(written), :colluder]
  expect plan.moves.map(sent => sent.chain.announcement.batch) == [written, written]
}

test "a generated file is read as it was written" (draft: Draft) {
  expect parse(draft.file()) == Scenario { names: draft.names(), plan: draft.plan() }
}

test "a colluder's tactic becomes moves" {
  source = `{"offices": [{"name": "a"}, {"name": "b", "comments": ["x"], "tactic": "selfish"}]}`
  expect parse(source).plan.moves == [Move { round: 1, to: [0], chain: chain(1, "x", [1]) }]
}

test "a scenario in which the offices might not agree is refused" {
  expect problem("\{{two_offices}, \"rounds\": 1}") == "with 1 colluder, rounds must be at least 2"
  expect problem(`{"offices": [{"name": "a"}], "rounds": 0}`)
    == "with 0 colluders, rounds must be at least 1"
  expect problem(`{"offices": []}`) == "there is no honest office"
  expect problem(`{"offices": [{"name": "a", "tactic": "silent"}]}`) == "there is no honest office"
}

test "each office needs a printable name of its own" {
  expect problem(`{"offices": [{"name": "a"}, {"name": "a"}]}`) == "two offices are named a"
  expect problem("\{\"offices\": [\{\"name\": \"{each("", " ")}\"}]}").contains("one line")
  expect problem(`{"offices": [{"name": "a\nb"}]}`).contains("U+000A")
}

test "a move needs a colluder, a round that's played and offices that exist" {
  expect problem(with_move(0, "north")) == "a move is in round 0, but the rounds are 1 to 2"
  expect problem(with_move(3, "north")) == "a move is in round 3, but the rounds are 1 to 2"
  expect problem(with_move(1, "west")) == "a move names west, which isn't an office or an observer"
  expect problem(with_move(1, "north").replace(`, "tactic": "silent"`, ""))
    == "there are moves, but no colluder to make them"
}

fn observed_by(names: Str, source: Str) -> Text { "\{\"observers\": [{names}], {source[1..]}" }

test "observers come after the offices, can be sent moves, and leave the rounds as they are" {
  expect parse(observed_by(`"press", "clerk"`, with_move(2, "clerk"))) == Scenario {
    names: ["north", "east", "press", "clerk"],
    plan: Plan {
      roles: [:honest(batch("a")), :colluder],
      observer_count: 2,
      rounds: 2,
      moves: [Move { round: 2, to: [3], chain: chain(1, "x", [1, 0]) }],
    },
  }

  expect problem(observed_by(`"clerk"`, "\{{two_offices}, \"rounds\": 1}"))
    == "with 1 colluder, rounds must be at least 2"
  expect problem(observed_by(`"clerk"`, `{"offices": [{"name": "a", "tactic": "silent"}]}`))
    == "there is no honest office"
}

test "each observer needs a printable name of its own" {
  source = "\{{two_offices}}"
  expect problem(observed_by(`"a", "b", "a"`, source)) == "two observers are named a"
  expect problem(observed_by(`"a", "east"`, source)) == "an office and an observer are named east"
  expect problem(observed_by(`"East", "east "`, source)) == "accepted"
  expect problem(observed_by("\"a\", \"{each("", " ")}\"", source))
    == `"observers[1]": must be one line of text that isn't blank`
  expect problem(observed_by(`"a", "a\nb"`, source))
    == `"observers[1]": has the character U+000A, which can't be printed`
}

// Each place in which a scenario can have a name.
table Place | path: Str               | usual: Str {
  office    | "offices[1].name"       | "east"
  observer  | "observers[0]"          | "clerk"
  to        | "moves[0].to[1]"        | "north"
  sender    | "moves[0].sender"       | "east"
  endorser  | "moves[0].endorsers[1]" | "north"
}

// A good scenario, but for whatever this name does to it in this place.
fn with_name(place: Place, name: Str) -> Text {
  [office, observer, to, sender, endorser] = Place.all.map(
    other => json.quote(if other == place { name } else { other.usual })
  )[..] else panic("a place is missing")
  """
    \{
      "offices": [\{"name": "north"}, \{"name": {office}, "tactic": "silent"}],
      "observers": [{observer}],
      "moves": [
        \{"round": 1, "to": ["north", {to}], "sender": {sender}, "comments": ["\\t"],
          "endorsers": ["east", {endorser}]}
      ]
    }
    """
}

type Piece = text(Text) | quote | backslash | space | tab | line_break | mark | separator

table Piece.written(self) -> Str {
  :text(text) => text
  :quote      => "\""
  :backslash  => "\\"
  :space      => " "
  :tab        => "\t"
  :line_break => "\n"
  :mark       => "\u{200f}"
  :separator  => "\u{2028}"
}

test "a name is refused for its first unprintable character, or else only for being blank" (
  place: Place,
  pieces: List<Piece>,
  has_byte_order_mark: Bool,
) {
  name = pieces.map(piece => piece.written()).join("")
  message = problem((if has_byte_order_mark { "\u{feff}" } else { "" }) + with_name(place, name))
  if name.char_list().first_where(c => c.is_unsafe_to_print()) is some(c) {
    code = Int(c).to_radix(16, width: 4).upper_ascii()
    expect message == "\"{place.path}\": has the character U+{code}, which can't be printed"
  } else if name.is_blank() {
    expect message == "\"{place.path}\": must be one line of text that isn't blank"
  } else {
    expect not message.starts_with("\"{place.path}\"")
  }
}

test "an unprintable character isn't blamed for another kind of mistake" {
  for source in [
    `{"offices": "\u200f"}`,
    `{"offices": [{"name": "a", "tactic": "silent\u200f"}]}`,
    `{"rounds": "\t", "offices": [{"name": "a\u200f"}]}`,
  ] {
    expect problem(source) != "accepted" and not problem(source).contains("U+")
  }
}

test "an unknown name in a move is told of just the kinds of party that would do in its place" {
  place = each(Place.to, Place.sender, Place.endorser)
  expect problem(with_name(place, "east")) == "accepted"
  takes_observer = problem(with_name(place, "clerk")) == "accepted"
  kinds = if takes_observer { "an office or an observer" } else { "an office" }
  name = each("clark", "Clerk", "nort")
  expect problem(with_name(place, name)) == "a move names {name}, which isn't {kinds}"
}

test "an observer can't be a move's sender or one of its endorsers" {
  (office, observer) = each((`"sender": "east"`, `"sender": "clerk"`), (`["east",`, `["clerk",`))
  expect problem(observed_by(`"clerk"`, with_move(1, "north").replace(office, observer)))
    == "a move names clerk as its sender or an endorser, but it's an observer"
}

test "a move is late only if it says so" {
  is_late = each(false, true)
  source = with_move(1, "north").replace(`"round"`, "\"late\": {is_late}, \"round\"")
  expect parse(source).plan.moves[0].is_late == is_late
  expect not parse(with_move(1, "north")).plan.moves[0].is_late
}

test "a whisper needs an observer" {
  tactic = each("whisper", "late_whisper")
  source = "\{{two_offices}}".replace("silent", tactic)
  expect problem(source) == "east plays {tactic}, but there is no observer"
  expect problem(observed_by("", source)) == problem(source)
  expect problem(observed_by(`"clerk"`, source)) == "accepted"
}

test "a misspelled field doesn't turn a colluder into an honest office" {
  expect problem(`{"offices": [{"name": "a", "tactics": "silent"}]}`).contains("tactics")
}

test "a damaged file is read or refused, and never crashes the parser" (
  position: u16,
  new_byte: u8?,
) {
  var source = with_move(1, "north").into_bytes()
  at = Int(position) % source.size
  if new_byte is some(byte) { source[at] = byte } else { source.truncate(at) }
  _ = parse(source) catch _ { return }
}
