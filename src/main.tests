// These tests run the real main on a simulated machine.
import server/scenarios { CommandResult, run_command }
import ./testing/cities { Draft }
import ./testing/files { File }
import ./testing/textbook

// Runs the command with this text on its standard input, and in the file city.json.
pub fn run_with(arguments: Str, source: Str) -> CommandResult {
  var result = CommandResult {}
  scenarios.run(main, autostart: false, files: [("city.json", source)], () => {
    result = run_command(arguments, input: source)
  })

  result
}

// Runs the command on this scenario, with these options.
pub fn endorse(file: File, options: Str) -> CommandResult { run_with("- {options}", file.text()) }

const city = """
  \{
    "offices": [
      \{"name": "north", "comments": ["More benches", "Fewer cars"]},
      \{"name": "south"},
      \{"name": "east", "tactic": "silent"},
      \{"name": "west", "tactic": "silent"}
    ],
    "moves": [
      \{"round": 1, "to": ["north"], "sender": "east", "comments": ["x"], "endorsers": ["east"]},
      \{"round": 2, "to": ["south"], "sender": "east", "comments": ["y"], "endorsers": ["east", "west"]}
    ]
  }
  """

const list = """
    north: 2 comments
      "More benches"
      "Fewer cars"
    south: 0 comments
    east: FAULTY, announced two batches
      not counted: 1 comment
        "x"
      not counted: 1 comment
        "y"
      first difference: character 1 of comment 1 (U+0078 against U+0079)
    west: silent, no batch in time
  """

fn output(traffic: Str) -> CommandResult {
  lists = "Closing list of north\n{list}\n\nClosing list of south\n{list}"
  CommandResult { stdout: "4 offices, 2 colluders, 4 rounds\n\n{lists}\n\nNetwork: {traffic}\n" }
}

fn with_tool(scene: fn()) {
  scenarios.run(main, autostart: false, files: [("city.json", city)], scene)
}

test "every honest office's list is printed, from a file or standard input" with scenarios {
  with_tool(() => {
    expect run_command("city.json --loss 0") == output("20 packets, 0 retries, 0 duplicates")
    expect run_command("- --loss 100 --tries 3", input: city)
      == output("20 packets, 40 retries, 0 duplicates")
  })
}

test "a sender who announces the same comments in two orders is faulty" with scenarios {
  reordered = city.replace(`["x"]`, `["x", "y"]`).replace(`["y"]`, `["y", "x"]`)
  stdout = output("20 packets, 0 retries, 0 duplicates").stdout
    .replace("1 comment\n      \"x\"", "2 comments\n      \"x\"\n      \"y\"")
    .replace("1 comment\n      \"y\"", "2 comments\n      \"y\"\n      \"x\"")
  repeated = city.replace(`["x"]`, `["y", "x"]`).replace(`["y"]`, `["y", "x"]`)
  with_tool(() => {
    expect run_command("- --loss 0", input: reordered) == CommandResult { stdout }
    expect run_command("-", input: repeated).stdout
        .count("east: 2 comments\n    \"y\"\n    \"x\"\n")
      == 2
  })
}

test "a generated file prints the textbook protocol's lists" (draft: Draft) with scenarios {
  with_tool(() => {
    result = run_command("-", input: draft.file())
    expect result.exit_code == 0 and result.stderr == ""
    expect result.stdout.cut('\n').1?.cut_text("\nNetwork: ").0
      == textbook.printed_lists(draft.plan(), draft.names())
  })
}

const example: [u8] = embed "../examples/city.json"

test "the example ends as the README says" with scenarios {
  expected = """
      library: 2 comments
        "More benches in the park"
        "Later buses"
      harbor: 1 comment
        "Mend the pier"
      market: FAULTY, announced two batches
        not counted: 1 comment
          "Free parking"
        not counted: 2 comments
          "Free parking"
          "(second version)"
      station: 1 comment
        "A new tram line"
      depot: silent, no batch in time
    """
  with_tool(() => {
    expect run_command("-", input: example.utf8_lossy()).stdout.count(expected) == 3
    expect run_command("- --list clerk --loss 60 --tries 3 --seed 7", input: example.utf8_lossy())
      == CommandResult { stdout: "Closing list of clerk (observer)\n{expected}\n" }
  })
}

test "a seed repeats its run, and another seed changes only the traffic" with scenarios {
  with_tool(() => {
    first = run_command("city.json --loss 50 --seed 1")
    other = run_command("city.json --loss 50 --seed 2")
    expect run_command("city.json --loss 50 --seed 1") == first
    expect other != first
    expect other.stdout.cut_text("Network").0 == first.stdout.cut_text("Network").0
  })
}

test "the options default to what the README says" with scenarios {
  with_tool(() => {
    expect run_command("city.json --trace") == run_command("city.json --trace --loss 20 --seed 1")
    expect run_command("city.json --loss 100") == output("20 packets, 60 retries, 0 duplicates")
  })
}

test "a bad file or option prints no list, and exits with 2" with scenarios {
  with_tool(() => {
    expect run_command("x")
      == CommandResult { exit_code: 2, stderr: "endorse: \"x\": no such file or folder\n" }
    expect run_command("-", input: `{"offices": []}`)
      == CommandResult { exit_code: 2, stderr: "endorse: there is no honest office\n" }
    for arguments in ["", "-", "city.json --loss 101", "city.json --tries 0"] {
      result = run_command(arguments)
      expect result.exit_code == 2 and result.stdout == ""
    }
  })
}

fn city_with_observers(names: Str) -> Text {
  city.replace(`"moves"`, "\"observers\": [{names}], \"moves\"")
}

test "the heading counts the observers, if there are any" with scenarios {
  with_tool(() => {
    expect run_command("-", input: city_with_observers(`"press", "clerk"`)).stdout.cut('\n').0
      == "4 offices, 2 colluders, 4 rounds, 2 observers"
    expect run_command("- --trace", input: city_with_observers(""))
      == run_command("city.json --trace")
  })
}

test "a scenario in which an observer endorses is refused, by that name" with scenarios {
  source = """
    \{
      "offices": [\{"name": "north", "comments": []}, \{"name": "east", "comments": [], "tactic": "silent"}],
      "observers": ["clerk"],
      "moves": [
        \{"round": 2, "to": ["north"], "sender": "east", "comments": ["yes"], "endorsers": ["east", "clerk"]}
      ]
    }
    """
  stderr = "endorse: a move names clerk as its sender or an endorser, but it's an observer\n"
  with_tool(() => {
    expect run_command("-", input: source) == CommandResult { exit_code: 2, stderr }
  })
}

test "a colluder's list or an unknown one is refused, by that name" with scenarios {
  (name, problem) =
    each(("market", "is a colluder and keeps no list"), ("Clerk", "isn't an office or an observer"))
  with_tool(() => {
    expect run_command("- --trace --list {name}", input: example.utf8_lossy())
      == CommandResult { exit_code: 2, stderr: "endorse: --list names {name}, which {problem}\n" }
  })
}

test "a name with a direction mark is refused for that character" with scenarios {
  haifa = `{"offices": [{"name": "\u05d7\u05d9\u05e4\u05d4\u200f"}]}`
  with_tool(() => {
    expect run_command("-", input: haifa) == CommandResult {
      exit_code: 2,
      stderr: "endorse: \"offices[0].name\": has the character U+200F, which can't be printed\n",
    }

    expect run_command("-", input: move_to(`clerk\u200e\t`)) == CommandResult {
      exit_code: 2,
      stderr: "endorse: \"moves[0].to[0]\": has the character U+200E, which can't be printed\n",
    }
  })
}

fn move_to(name: Str) -> Text {
  """
    \{
      "offices": [\{"name": "north"}, \{"name": "east", "tactic": "silent"}],
      "observers": ["clerk"],
      "moves": [\{"round": 1, "to": ["{name}"], "sender": "east", "comments": [], "endorsers": ["east"]}]
    }
    """
}

test "a move to a misspelled observer isn't refused as if only offices could be told"
    with scenarios {
  stderr = "endorse: a move names clark, which isn't an office or an observer\n"
  with_tool(() => {
    expect run_command("-", input: move_to("clark")) == CommandResult { exit_code: 2, stderr }
  })
}
