// What the command says when it refuses a scenario or an option. scenario.tests has the rest of the
// ways in which a file can be wrong.
import server/scenarios { CommandResult }
import ../main { endorse, example, run_main }
import ../testing/files { File, FileMove, colluder, honest, send }

with scenarios

fn refusal(message: Str) -> CommandResult {
  CommandResult { exit_code: 2, stderr: "endorse: {message}\n" }
}

// A good scenario, but for this move.
fn with_move(move: FileMove) -> File {
  File {
    offices: [honest("north"), colluder("east", "silent")],
    observers: ["clerk"],
    moves: [move],
  }
}

test "a bad file or option prints no list, and exits with 2" {
  expect run_main("x") == refusal(`"x": no such file or folder`)
  expect endorse(File { offices: [] }) == refusal("there is no honest office")
  for arguments in ["", "-", "city.json --loss 101", "city.json --tries 0"] {
    result = run_main(arguments, saved: example)
    expect result.exit_code == 2 and result.stdout == ""
  }
}

test "a scenario with no more rounds than colluders is refused" {
  offices = [honest("north"), colluder("east", "silent"), colluder("west", "silent")]
  expect endorse(File { offices, rounds: 2 })
    == refusal("with 2 colluders, rounds must be at least 3")
}

test "a misspelled field is refused, by that name" {
  source = `{"offices": [{"name": "north"}, {"name": "east", "tactics": "silent"}]}`
  expect run_main("-", input: source)
    == refusal(`"offices[1]": line 1: tactics isn't allowed here. Did you mean tactic?`)
}

test "a late whisper with no observer is refused" {
  expect endorse(File { offices: [honest("north"), colluder("east", "late_whisper")] })
    == refusal("east plays late_whisper, but there is no observer")
}

test "an observer with an office's name is refused" {
  file = File { offices: [honest("north"), honest("harbor")], observers: ["clerk", "harbor"] }
  expect endorse(file) == refusal("an office and an observer are named harbor")
}

test "a colluder's list or an unknown one is refused, by that name" {
  (name, problem) =
    each(("market", "is a colluder and keeps no list"), ("Clerk", "isn't an office or an observer"))
  expect run_main("- --trace --list {name}", input: example)
    == refusal("--list names {name}, which {problem}")
}

test "a scenario in which an observer endorses is refused, by that name" {
  move = send(["yes"], round: 2, to: ["north"], endorsers: ["east", "clerk"])
  expect endorse(with_move(move))
    == refusal("a move names clerk as its sender or an endorser, but it's an observer")
}

test "a move to a misspelled observer isn't refused as if only offices could be told" {
  move = send([], round: 1, to: ["clark"], endorsers: ["east"])
  expect endorse(with_move(move))
    == refusal("a move names clark, which isn't an office or an observer")
}

test "a name with a direction mark is refused for that character" {
  haifa = `{"offices": [{"name": "\u05d7\u05d9\u05e4\u05d4\u200f"}]}`
  expect run_main("-", input: haifa)
    == refusal(`"offices[0].name": has the character U+200F, which can't be printed`)

  move = send([], round: 1, to: ["clerk\u{200e}\t"], endorsers: ["east"])
  expect endorse(with_move(move))
    == refusal(`"moves[0].to[0]": has the character U+200E, which can't be printed`)
}
