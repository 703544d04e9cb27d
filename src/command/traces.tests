// What --trace prints, with and without --list.
import server/scenarios { CommandResult }
import ../main { endorse }
import ../testing/files { File, FileMove, colluder, honest, late, send }

with scenarios

test "a trace shows what was accepted and refused, round by round" {
  file = File { offices: [honest("a"), colluder("b", "too_late"), colluder("c", "last_moment")] }
  lines = endorse(file, "--trace --loss 0").stdout.lines().map(line => Text(line))
  expect lines.filter(line => line.starts_with("round ")).sorted() == [
    "round 2: a accepts 0 comments from c [c > b]",
    "round 3: a refuses 0 comments from b [b > c > a]: it has a forged endorsement",
    "round 3: a refuses 0 comments from b [b > c > b]: it names an endorser twice",
    "round 3: a refuses 0 comments from b [b > c]: it has too few endorsers for this round",
  ]
}

test "a trace gives each of the four reasons for refusing a chain" {
  file = File {
    offices: [honest("north"), colluder("east", "silent"), colluder("west", "silent")],
    rounds: 4,
    moves: [
      FileMove {
        ..send(["yes"], round: 1, to: ["north"], endorsers: ["west", "east"]),
        sender: "east",
      },
      send(["yes"], round: 2, to: ["north"], endorsers: ["east", "east"]),
      send(["yes"], round: 3, to: ["north"], endorsers: ["east", "west", "north"]),
      send(["yes"], round: 4, to: ["north"], endorsers: ["east", "west"]),
    ],
  }

  stdout = """
    round 1: north refuses 1 comment from east [west > east]: it doesn't start with its sender
    round 2: north refuses 1 comment from east [east > east]: it names an endorser twice
    round 3: north refuses 1 comment from east [east > west > north]: it has a forged endorsement
    round 4: north refuses 1 comment from east [east > west]: it has too few endorsers for this round
    Closing list of north
      north: 0 comments
      east: silent, no batch in time
      west: silent, no batch in time

    """
  expect endorse(file, "--list north --trace --loss 0") == CommandResult { stdout }
}

test "a trace comes before the lists, leaves out old news, and repeats a refusal" {
  file = File {
    offices: [colluder("b", "silent"), honest("a")],
    moves: [
      send(["x"], round: 1, to: ["a", "a"], endorsers: ["b"]),
      FileMove { round: 2, to: ["a"], sender: "b", comments: ["x"], endorsers: [] },
      FileMove { round: 2, to: ["a", "a"], sender: "b", comments: [], endorsers: ["a", "b"] },
    ],
  }

  stdout = """
    2 offices, 1 colluder, 2 rounds
    round 1: a accepts 1 comment from b [b]
    round 2: a refuses 0 comments from b [a > b]: it doesn't start with its sender
    round 2: a refuses 0 comments from b [a > b]: it doesn't start with its sender

    Closing list of a
      b: 1 comment
        "x"
      a: 0 comments

    Network: 7 packets, 0 retries, 0 duplicates

    """
  expect endorse(file, "--trace --loss 0") == CommandResult { stdout }
}

// Two of each round's stages are empty here. If one drew on the seed with no packets to carry, the
// order or the counts would change.
test "a lossy run with no observer or late move keeps its trace and its counts" {
  file = File {
    offices: [honest("a"), colluder("b", "two_faced"), honest("c"), colluder("d", "frame", ["x"])],
  }

  stdout = """
    4 offices, 2 colluders, 4 rounds
    round 1: a accepts 0 comments from c [c]
    round 1: c accepts 0 comments from a [a]
    round 1: a refuses 1 comment from c [c > d > b]: it has a forged endorsement
    round 1: c accepts 1 comment from b [b]
    round 1: c refuses 1 comment from c [c > d > b]: it has a forged endorsement
    round 1: a accepts 0 comments from b [b]
    round 2: c accepts 0 comments from b [b > a]
    round 2: a accepts 1 comment from b [b > c]

    Closing list of a
      a: 0 comments
      b: FAULTY, announced two batches
        not counted: 0 comments
        not counted: 1 comment
          "(second version)"
      c: 0 comments
      d: silent, no batch in time

    Closing list of c
      a: 0 comments
      b: FAULTY, announced two batches
        not counted: 0 comments
        not counted: 1 comment
          "(second version)"
      c: 0 comments
      d: silent, no batch in time

    Network: 22 packets, 32 retries, 4 duplicates

    """
  expect endorse(file, "--trace --loss 60 --tries 3 --seed 7") == CommandResult { stdout }
}

// The clerk gets two late chains. Only the first has an endorser to spare.
const late_city = File {
  offices: [
    honest("north", ["Later buses"]),
    colluder("east", "silent"),
    colluder("west", "silent"),
  ],
  observers: ["clerk"],
  moves: [
    late(send(["yes"], round: 1, to: ["clerk"], endorsers: ["east", "west"])),
    late(send(["no"], round: 2, to: ["clerk"], endorsers: ["west", "east"])),
  ],
}

test "an observer's trace shows the late chains that it accepts and refuses" {
  stdout = """
    round 1: clerk accepts 1 comment from north [north]
    round 1: clerk accepts 1 comment from east [east > west]
    round 2: clerk refuses 1 comment from west [west > east]: it has too few endorsers for this round
    Closing list of clerk (observer)
      north: 1 comment
        "Later buses"
      east: 1 comment
        "yes"
      west: silent, no batch in time

    """
  expect endorse(late_city, "--list clerk --trace --loss 0") == CommandResult { stdout }
}

test "an office's trace shows an observer's late chain in the next round" {
  stdout = """
    round 2: north accepts 1 comment from east [east > west]
    Closing list of north
      north: 1 comment
        "Later buses"
      east: 1 comment
        "yes"
      west: silent, no batch in time

    """
  expect endorse(late_city, "--list north --trace --loss 0") == CommandResult { stdout }
}

test "one party's trace and list are just as they are in the whole output" {
  (name, position) = each(("north", 1), ("clerk", 2))
  options = "--trace --loss 60 --seed {each(1..=3)}"
  whole = endorse(late_city, options).stdout
  trace = whole.lines().filter(line => line.contains(": {name} ")).join("\n")
  own = whole.split_text("\n\n").get(position) else panic("a list is missing")
  expect endorse(late_city, "{options} --list {name}").stdout == "{trace}\n{own}\n"
}
