// These tests run the real main on a simulated machine.
import server/scenarios { CommandResult, run_command }
import ./testing/cities { Draft }
import ./testing/files { File }
import ./testing/textbook

// Runs the command with this text on its standard input, and in the file city.json.
pub fn run_with(arguments: Str, source: Str) -> CommandResult {
  var result = CommandResult {}
  scenarios.run(main, autostart: false, files: [("city.json", source)], () => {
    result = run_command(arguments, input: source)
  })

  result
}

// Runs the command on this scenario, with these options.
pub fn endorse(file: File, options: Str) -> CommandResult { run_with("- {options}", file.text()) }

const city = """
  \{
    "offices": [
      \{"name": "north", "comments": ["More benches", "Fewer cars"]},
      \{"name": "south"},
      \{"name": "east", "tactic": "silent"},
      \{"name": "west", "tactic": "silent"}
    ],
    "moves": [
      \{"round": 1, "to": ["north"], "sender": "east", "comments": ["x"], "endorsers": ["east"]},
      \{"round": 2, "to": ["south"], "sender": "east", "comments": ["y"], "endorsers": ["east", "west"]}
    ]
  }
  """

const list = """
    north: 2 comments
      "More benches"
      "Fewer cars"
    south: 0 comments
    east: FAULTY, announced two batches
      not counted: 1 comment
        "x"
      not counted: 1 comment
        "y"
      first difference: character 1 of comment 1 (U+0078 against U+0079)
    west: silent, no batch in time
  """

fn output(traffic: Str) -> CommandResult {
  lists = "Closing list of north\n{list}\n\nClosing list of south\n{list}"
  CommandResult { stdout: "4 offices, 2 colluders, 4 rounds\n\n{lists}\n\nNetwork: {traffic}\n" }
}

fn with_tool(scene: fn()) {
  scenarios.run(main, autostart: false, files: [("city.json", city)], scene)
}

test "every honest office's list is printed, from a file or standard input" with scenarios {
  with_tool(() => {
    expect run_command("city.json --loss 0") == output("20 packets, 0 retries, 0 duplicates")
    expect run_command("- --loss 100 --tries 3", input: city)
      == output("20 packets, 40 retries, 0 duplicates")
  })
}

test "a sender who announces the same comments in two orders is faulty" with scenarios {
  reordered = city.replace(`["x"]`, `["x", "y"]`).replace(`["y"]`, `["y", "x"]`)
  stdout = output("20 packets, 0 retries, 0 duplicates").stdout
    .replace("1 comment\n      \"x\"", "2 comments\n      \"x\"\n      \"y\"")
    .replace("1 comment\n      \"y\"", "2 comments\n      \"y\"\n      \"x\"")
  repeated = city.replace(`["x"]`, `["y", "x"]`).replace(`["y"]`, `["y", "x"]`)
  with_tool(() => {
    expect run_command("- --loss 0", input: reordered) == CommandResult { stdout }
    expect run_command("-", input: repeated).stdout
        .count("east: 2 comments\n    \"y\"\n    \"x\"\n")
      == 2
  })
}

test "a generated file prints the textbook protocol's lists" (draft: Draft) with scenarios {
  with_tool(() => {
    result = run_command("-", input: draft.file())
    expect result.exit_code == 0 and result.stderr == ""
    expect result.stdout.cut('\n').1?.cut_text("\nNetwork: ").0
      == textbook.printed_lists(draft.plan(), draft.names())
  })
}

const example: [u8] = embed "../examples/city.json"

test "the example ends as the README says" with scenarios {
  expected = """
      library: 2 comments
        "More benches in the park"
        "Later buses"
      harbor: 1 comment
        "Mend the pier"
      market: FAULTY, announced two batches
        not counted: 1 comment
          "Free parking"
        not counted: 2 comments
          "Free parking"
          "(second version)"
      station: 1 comment
        "A new tram line"
      depot: silent, no batch in time
    """
  with_tool(() => {
    expect run_command("-", input: example.utf8_lossy()).stdout.count(expected) == 3
    expect run_command("- --list clerk --loss 60 --tries 3 --seed 7", input: example.utf8_lossy())
      == CommandResult { stdout: "Closing list of clerk (observer)\n{expected}\n" }
  })
}

test "a seed repeats its run, and another seed changes only the traffic" with scenarios {
  with_tool(() => {
    first = run_command("city.json --loss 50 --seed 1")
    other = run_command("city.json --loss 50 --seed 2")
    expect run_command("city.json --loss 50 --seed 1") == first
    expect other != first
    expect other.stdout.cut_text("Network").0 == first.stdout.cut_text("Network").0
  })
}

test "a trace shows what was accepted and refused, round by round" with scenarios {
  late = `{"offices": [{"name": "a"}, {"name": "b", "tactic": "too_late"}, {"name": "c", "tactic": "last_moment"}]}`
  with_tool(() => {
    lines = run_command("- --trace --loss 0", input: late).stdout.lines().map(line => Text(line))
    expect lines.filter(line => line.starts_with("round ")).sorted() == [
      "round 2: a accepts 0 comments from c [c > b]",
      "round 3: a refuses 0 comments from b [b > c > a]: it has a forged endorsement",
      "round 3: a refuses 0 comments from b [b > c > b]: it names an endorser twice",
      "round 3: a refuses 0 comments from b [b > c]: it has too few endorsers for this round",
    ]
  })
}

test "a trace comes before the lists, leaves out old news, and repeats a refusal" with scenarios {
  source = """
    \{
      "offices": [\{"name": "b", "tactic": "silent"}, \{"name": "a"}],
      "moves": [
        \{"round": 1, "to": ["a", "a"], "sender": "b", "comments": ["x"], "endorsers": ["b"]},
        \{"round": 2, "to": ["a"], "sender": "b", "comments": ["x"], "endorsers": []},
        \{"round": 2, "to": ["a", "a"], "sender": "b", "comments": [], "endorsers": ["a", "b"]}
      ]
    }
    """
  expected = """
    2 offices, 1 colluder, 2 rounds
    round 1: a accepts 1 comment from b [b]
    round 2: a refuses 0 comments from b [a > b]: it doesn't start with its sender
    round 2: a refuses 0 comments from b [a > b]: it doesn't start with its sender

    Closing list of a
      b: 1 comment
        "x"
      a: 0 comments

    Network: 7 packets, 0 retries, 0 duplicates

    """
  with_tool(() => {
    expect run_command("- --trace --loss 0", input: source) == CommandResult { stdout: expected }
  })
}

test "the options default to what the README says" with scenarios {
  with_tool(() => {
    expect run_command("city.json --trace") == run_command("city.json --trace --loss 20 --seed 1")
    expect run_command("city.json --loss 100") == output("20 packets, 60 retries, 0 duplicates")
  })
}

test "a bad file or option prints no list, and exits with 2" with scenarios {
  with_tool(() => {
    expect run_command("x")
      == CommandResult { exit_code: 2, stderr: "endorse: \"x\": no such file or folder\n" }
    expect run_command("-", input: `{"offices": []}`)
      == CommandResult { exit_code: 2, stderr: "endorse: there is no honest office\n" }
    for arguments in ["", "-", "city.json --loss 101", "city.json --tries 0"] {
      result = run_command(arguments)
      expect result.exit_code == 2 and result.stdout == ""
    }
  })
}

fn city_with_observers(names: Str) -> Text {
  city.replace(`"moves"`, "\"observers\": [{names}], \"moves\"")
}

test "the heading counts the observers, if there are any" with scenarios {
  with_tool(() => {
    expect run_command("-", input: city_with_observers(`"press", "clerk"`)).stdout.cut('\n').0
      == "4 offices, 2 colluders, 4 rounds, 2 observers"
    expect run_command("- --trace", input: city_with_observers(""))
      == run_command("city.json --trace")
  })
}

test "a scenario in which an observer endorses is refused, by that name" with scenarios {
  source = """
    \{
      "offices": [\{"name": "north", "comments": []}, \{"name": "east", "comments": [], "tactic": "silent"}],
      "observers": ["clerk"],
      "moves": [
        \{"round": 2, "to": ["north"], "sender": "east", "comments": ["yes"], "endorsers": ["east", "clerk"]}
      ]
    }
    """
  stderr = "endorse: a move names clerk as its sender or an endorser, but it's an observer\n"
  with_tool(() => {
    expect run_command("-", input: source) == CommandResult { exit_code: 2, stderr }
  })
}

const late_city = """
  \{
    "offices": [
      \{"name": "north", "comments": ["Later buses"]},
      \{"name": "east", "comments": [], "tactic": "silent"},
      \{"name": "west", "comments": [], "tactic": "silent"}
    ],
    "observers": ["clerk"],
    "moves": [
      \{"round": 1, "to": ["clerk"], "sender": "east", "comments": ["yes"],
        "endorsers": ["east", "west"], "late": true},
      \{"round": 2, "to": ["clerk"], "sender": "west", "comments": ["no"],
        "endorsers": ["west", "east"], "late": true}
    ]
  }
  """

test "an observer's trace shows the late chains that it accepts and refuses" with scenarios {
  stdout = """
    round 1: clerk accepts 1 comment from north [north]
    round 1: clerk accepts 1 comment from east [east > west]
    round 2: clerk refuses 1 comment from west [west > east]: it has too few endorsers for this round
    Closing list of clerk (observer)
      north: 1 comment
        "Later buses"
      east: 1 comment
        "yes"
      west: silent, no batch in time

    """
  with_tool(() => {
    expect run_command("- --list clerk --trace --loss 0", input: late_city)
      == CommandResult { stdout }
  })
}

test "an office's trace shows an observer's late chain in the next round" with scenarios {
  stdout = """
    round 2: north accepts 1 comment from east [east > west]
    Closing list of north
      north: 1 comment
        "Later buses"
      east: 1 comment
        "yes"
      west: silent, no batch in time

    """
  with_tool(() => {
    expect run_command("- --list north --trace --loss 0", input: late_city)
      == CommandResult { stdout }
  })
}

test "a colluder's list or an unknown one is refused, by that name" with scenarios {
  (name, problem) =
    each(("market", "is a colluder and keeps no list"), ("Clerk", "isn't an office or an observer"))
  with_tool(() => {
    expect run_command("- --trace --list {name}", input: example.utf8_lossy())
      == CommandResult { exit_code: 2, stderr: "endorse: --list names {name}, which {problem}\n" }
  })
}

test "one party's trace and list are just as they are in the whole output" with scenarios {
  (name, position) = each(("north", 1), ("clerk", 2))
  command = "- --trace --loss 60 --seed {each(1..=3)}"
  with_tool(() => {
    whole = run_command(command, input: late_city).stdout
    trace = whole.lines().filter(line => line.contains(": {name} ")).join("\n")
    own = whole.split_text("\n\n").get(position) else panic("a list is missing")
    expect run_command("{command} --list {name}", input: late_city).stdout == "{trace}\n{own}\n"
  })
}

// The program printed this before it had observers, apart from the batches that aren't counted. A
// stage that drew on the seed with no packets to carry would change the order or the counts.
test "a lossy run with no observer or late move keeps its trace and its counts" with scenarios {
  source = """
    \{
      "offices": [
        \{"name": "a"},
        \{"name": "b", "tactic": "two_faced"},
        \{"name": "c"},
        \{"name": "d", "tactic": "frame", "comments": ["x"]}
      ]
    }
    """
  stdout = """
    4 offices, 2 colluders, 4 rounds
    round 1: a accepts 0 comments from c [c]
    round 1: c accepts 0 comments from a [a]
    round 1: a refuses 1 comment from c [c > d > b]: it has a forged endorsement
    round 1: c accepts 1 comment from b [b]
    round 1: c refuses 1 comment from c [c > d > b]: it has a forged endorsement
    round 1: a accepts 0 comments from b [b]
    round 2: c accepts 0 comments from b [b > a]
    round 2: a accepts 1 comment from b [b > c]

    Closing list of a
      a: 0 comments
      b: FAULTY, announced two batches
        not counted: 0 comments
        not counted: 1 comment
          "(second version)"
      c: 0 comments
      d: silent, no batch in time

    Closing list of c
      a: 0 comments
      b: FAULTY, announced two batches
        not counted: 0 comments
        not counted: 1 comment
          "(second version)"
      c: 0 comments
      d: silent, no batch in time

    Network: 22 packets, 32 retries, 4 duplicates

    """
  with_tool(() => {
    expect run_command("- --trace --loss 60 --tries 3 --seed 7", input: source)
      == CommandResult { stdout }
  })
}

test "a name with a direction mark is refused for that character" with scenarios {
  haifa = `{"offices": [{"name": "\u05d7\u05d9\u05e4\u05d4\u200f"}]}`
  with_tool(() => {
    expect run_command("-", input: haifa) == CommandResult {
      exit_code: 2,
      stderr: "endorse: \"offices[0].name\": has the character U+200F, which can't be printed\n",
    }

    expect run_command("-", input: move_to(`clerk\u200e\t`)) == CommandResult {
      exit_code: 2,
      stderr: "endorse: \"moves[0].to[0]\": has the character U+200E, which can't be printed\n",
    }
  })
}

fn move_to(name: Str) -> Text {
  """
    \{
      "offices": [\{"name": "north"}, \{"name": "east", "tactic": "silent"}],
      "observers": ["clerk"],
      "moves": [\{"round": 1, "to": ["{name}"], "sender": "east", "comments": [], "endorsers": ["east"]}]
    }
    """
}

test "a move to a misspelled observer isn't refused as if only offices could be told"
    with scenarios {
  stderr = "endorse: a move names clark, which isn't an office or an observer\n"
  with_tool(() => {
    expect run_command("-", input: move_to("clark")) == CommandResult { exit_code: 2, stderr }
  })
}
