// These tests run the real main on a simulated machine.
import server/scenarios { CommandResult, run_command }
import ./testing/cities { Draft }
import ./testing/files { File }
import ./testing/textbook

// Runs the command with this text on its standard input, and in the file city.json.
pub fn run_with(arguments: Str, source: Str) -> CommandResult {
  var result = CommandResult {}
  scenarios.run(main, autostart: false, files: [("city.json", source)], () => {
    result = run_command(arguments, input: source)
  })

  result
}

// Runs the command on this scenario, with these options.
pub fn endorse(file: File, options: Str = "") -> CommandResult {
  run_with("- {options}", file.text())
}

const city = """
  \{
    "offices": [
      \{"name": "north", "comments": ["More benches", "Fewer cars"]},
      \{"name": "south"},
      \{"name": "east", "tactic": "silent"},
      \{"name": "west", "tactic": "silent"}
    ],
    "moves": [
      \{"round": 1, "to": ["north"], "sender": "east", "comments": ["x"], "endorsers": ["east"]},
      \{"round": 2, "to": ["south"], "sender": "east", "comments": ["y"], "endorsers": ["east", "west"]}
    ]
  }
  """

const list = """
    north: 2 comments
      "More benches"
      "Fewer cars"
    south: 0 comments
    east: FAULTY, announced two batches
      not counted: 1 comment
        "x"
      not counted: 1 comment
        "y"
      first difference: character 1 of comment 1 (U+0078 against U+0079)
    west: silent, no batch in time
  """

fn output(traffic: Str) -> CommandResult {
  lists = "Closing list of north\n{list}\n\nClosing list of south\n{list}"
  CommandResult { stdout: "4 offices, 2 colluders, 4 rounds\n\n{lists}\n\nNetwork: {traffic}\n" }
}

fn with_tool(scene: fn()) {
  scenarios.run(main, autostart: false, files: [("city.json", city)], scene)
}

test "every honest office's list is printed, from a file or standard input" with scenarios {
  with_tool(() => {
    expect run_command("city.json --loss 0") == output("20 packets, 0 retries, 0 duplicates")
    expect run_command("- --loss 100 --tries 3", input: city)
      == output("20 packets, 40 retries, 0 duplicates")
  })
}

test "a sender who announces the same comments in two orders is faulty" with scenarios {
  reordered = city.replace(`["x"]`, `["x", "y"]`).replace(`["y"]`, `["y", "x"]`)
  stdout = output("20 packets, 0 retries, 0 duplicates").stdout
    .replace("1 comment\n      \"x\"", "2 comments\n      \"x\"\n      \"y\"")
    .replace("1 comment\n      \"y\"", "2 comments\n      \"y\"\n      \"x\"")
  repeated = city.replace(`["x"]`, `["y", "x"]`).replace(`["y"]`, `["y", "x"]`)
  with_tool(() => {
    expect run_command("- --loss 0", input: reordered) == CommandResult { stdout }
    expect run_command("-", input: repeated).stdout
        .count("east: 2 comments\n    \"y\"\n    \"x\"\n")
      == 2
  })
}

test "a generated file prints the textbook protocol's lists" (draft: Draft) with scenarios {
  with_tool(() => {
    result = run_command("-", input: draft.file())
    expect result.exit_code == 0 and result.stderr == ""
    expect result.stdout.cut('\n').1?.cut_text("\nNetwork: ").0
      == textbook.printed_lists(draft.plan(), draft.names())
  })
}

pub const example: Str = embed "../examples/city.json"

test "the example ends as the README says" with scenarios {
  expected = """
      library: 2 comments
        "More benches in the park"
        "Later buses"
      harbor: 1 comment
        "Mend the pier"
      market: FAULTY, announced two batches
        not counted: 1 comment
          "Free parking"
        not counted: 2 comments
          "Free parking"
          "(second version)"
      station: 1 comment
        "A new tram line"
      depot: silent, no batch in time
    """
  with_tool(() => {
    expect run_command("-", input: example).stdout.count(expected) == 3
    expect run_command("- --list clerk --loss 60 --tries 3 --seed 7", input: example)
      == CommandResult { stdout: "Closing list of clerk (observer)\n{expected}\n" }
  })
}

test "a seed repeats its run, and another seed changes only the traffic" with scenarios {
  with_tool(() => {
    first = run_command("city.json --loss 50 --seed 1")
    other = run_command("city.json --loss 50 --seed 2")
    expect run_command("city.json --loss 50 --seed 1") == first
    expect other != first
    expect other.stdout.cut_text("Network").0 == first.stdout.cut_text("Network").0
  })
}

test "the options default to what the README says" with scenarios {
  with_tool(() => {
    expect run_command("city.json --trace") == run_command("city.json --trace --loss 20 --seed 1")
    expect run_command("city.json --loss 100") == output("20 packets, 60 retries, 0 duplicates")
  })
}

fn city_with_observers(names: Str) -> Text {
  city.replace(`"moves"`, "\"observers\": [{names}], \"moves\"")
}

test "the heading counts the observers, if there are any" with scenarios {
  with_tool(() => {
    expect run_command("-", input: city_with_observers(`"press", "clerk"`)).stdout.cut('\n').0
      == "4 offices, 2 colluders, 4 rounds, 2 observers"
    expect run_command("- --trace", input: city_with_observers(""))
      == run_command("city.json --trace")
  })
}
