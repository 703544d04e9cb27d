// These tests run the real main on a simulated machine. So do those in command/, which has a file
// for each subject.
import server/scenarios { CommandResult, run_command }
import ./testing/cities { Draft }
import ./testing/files { File, colluder, honest, send }
import ./testing/textbook

with scenarios

pub const example: Str = embed "../examples/city.json"

// Runs the command with `input` on its standard input, and `saved` in the file city.json.
pub fn run_main(arguments: Str, input: Str = "", saved: Str = "") -> CommandResult {
  var result = CommandResult {}
  scenarios.run(main, autostart: false, files: [("city.json", saved)], () => {
    result = run_command(arguments, input)
  })

  result
}

// Runs the command with these options, and this scenario on its standard input.
pub fn endorse(file: File, options: Str = "") -> CommandResult {
  run_main("- {options}", input: file.text())
}

// East tells north one batch in the first round, and south the other in the second.
fn city_told(one: [Text], other: [Text]) -> File {
  File {
    offices: [
      honest("north", ["More benches", "Fewer cars"]),
      honest("south"),
      colluder("east", "silent"),
      colluder("west", "silent"),
    ],
    moves: [
      send(one, round: 1, to: ["north"], endorsers: ["east"]),
      send(other, round: 2, to: ["south"], endorsers: ["east", "west"]),
    ],
  }
}

const city = city_told(["x"], ["y"])

// The entries in each list of that city.
const city_entries = """
    north: 2 comments
      "More benches"
      "Fewer cars"
    south: 0 comments
    east: FAULTY, announced two batches
      not counted: 1 comment
        "x"
      not counted: 1 comment
        "y"
      first difference: character 1 of comment 1 (U+0078 against U+0079)
    west: silent, no batch in time
  """

// All that the command prints for that city, if the network's counts are these.
fn city_output(traffic: Str) -> CommandResult {
  lists = "Closing list of north\n{city_entries}\n\nClosing list of south\n{city_entries}"
  CommandResult { stdout: "4 offices, 2 colluders, 4 rounds\n\n{lists}\n\nNetwork: {traffic}\n" }
}

test "every honest office's list is printed, from a file or standard input" {
  expect run_main("city.json --loss 0", saved: city.text())
    == city_output("20 packets, 0 retries, 0 duplicates")
  expect endorse(city, "--loss 100 --tries 3")
    == city_output("20 packets, 40 retries, 0 duplicates")
}

test "a comment's tab, backslash or direction mark is printed as an escape" {
  saved = File { offices: [honest("solo", ["a\tb", `back\slash`, "x\u{202e}y"])] }.text()
  stdout = `
    1 office, 0 colluders, 1 round

    Closing list of solo
      solo: 3 comments
        "a\u{0009}b"
        "back\\slash"
        "x\u{202e}y"

    Network: 0 packets, 0 retries, 0 duplicates

    `
  expect run_main("city.json", saved: saved) == CommandResult { stdout }
}

test "a batch that's too late isn't listed, even if every packet needs its last try" {
  file = File {
    offices: [
      honest("north", ["Later buses"]),
      honest("south"),
      colluder("east", "too_late", ["Free parking"]),
    ],
  }

  stdout = """
    3 offices, 1 colluder, 3 rounds

    Closing list of north
      north: 1 comment
        "Later buses"
      south: 0 comments
      east: silent, no batch in time

    Closing list of south
      north: 1 comment
        "Later buses"
      south: 0 comments
      east: silent, no batch in time

    Network: 11 packets, 22 retries, 0 duplicates

    """
  expect endorse(file, "--loss 100 --tries 3") == CommandResult { stdout }
}

test "the heading counts the observers, if there are any" {
  expect endorse(File { ..city, observers: ["press", "clerk"] }).stdout.cut('\n').0
    == "4 offices, 2 colluders, 4 rounds, 2 observers"
  expect endorse(File { ..city, observers: [] }, "--trace") == endorse(city, "--trace")
}

test "a sender who announces the same comments in two orders is faulty" {
  stdout = city_output("20 packets, 0 retries, 0 duplicates").stdout
    .replace("1 comment\n      \"x\"", "2 comments\n      \"x\"\n      \"y\"")
    .replace("1 comment\n      \"y\"", "2 comments\n      \"y\"\n      \"x\"")
  expect endorse(city_told(["x", "y"], ["y", "x"]), "--loss 0") == CommandResult { stdout }

  repeated = endorse(city_told(["y", "x"], ["y", "x"])).stdout
  expect repeated.count("east: 2 comments\n    \"y\"\n    \"x\"\n") == 2
}

test "a seed repeats its run, and another seed changes only the traffic" {
  first = endorse(city, "--loss 50 --seed 1")
  other = endorse(city, "--loss 50 --seed 2")
  expect endorse(city, "--loss 50 --seed 1") == first
  expect other != first
  expect other.stdout.cut_text("Network").0 == first.stdout.cut_text("Network").0
}

test "the options default to what the README says" {
  expect endorse(city, "--trace") == endorse(city, "--trace --loss 20 --seed 1")
  expect endorse(city, "--loss 100") == city_output("20 packets, 60 retries, 0 duplicates")
}

test "the example ends as the README says" {
  expected = """
      library: 2 comments
        "More benches in the park"
        "Later buses"
      harbor: 1 comment
        "Mend the pier"
      market: FAULTY, announced two batches
        not counted: 1 comment
          "Free parking"
        not counted: 2 comments
          "Free parking"
          "(second version)"
      station: 1 comment
        "A new tram line"
      depot: silent, no batch in time
    """
  expect run_main("-", input: example).stdout.count(expected) == 3
  expect run_main("- --list clerk --loss 60 --tries 3 --seed 7", input: example)
    == CommandResult { stdout: "Closing list of clerk (observer)\n{expected}\n" }
}

test "a generated file prints the textbook protocol's lists" (draft: Draft) {
  result = run_main("-", input: draft.file())
  expect result.exit_code == 0 and result.stderr == ""
  expect result.stdout.cut('\n').1?.cut_text("\nNetwork: ").0
    == textbook.printed_lists(draft.plan(), draft.names())
}
