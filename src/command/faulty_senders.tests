// When the command lists a sender as faulty, and how many batches it says were announced.
import server/scenarios { CommandResult }
import ../main { endorse }
import ../testing/files { File, FileMove, colluder, honest, late, send }

with scenarios

test "every list shows the two batches under a faulty sender" {
  file = File {
    offices: [
      honest("north", ["Later buses"]),
      honest("south"),
      colluder("east", "two_faced", ["Free parking"]),
    ],
  }

  stdout = """
    3 offices, 1 colluder, 3 rounds

    Closing list of north
      north: 1 comment
        "Later buses"
      south: 0 comments
      east: FAULTY, announced two batches
        not counted: 1 comment
          "Free parking"
        not counted: 2 comments
          "Free parking"
          "(second version)"

    Closing list of south
      north: 1 comment
        "Later buses"
      south: 0 comments
      east: FAULTY, announced two batches
        not counted: 1 comment
          "Free parking"
        not counted: 2 comments
          "Free parking"
          "(second version)"

    Network: 14 packets, 0 retries, 0 duplicates

    """
  expect endorse(file, "--loss 0") == CommandResult { stdout }
}

test "a batch that an observer accepted late is shown in its place, after the trace" {
  file = File {
    offices: [honest("north"), colluder("east", "selfish", ["yes"]), colluder("west", "silent")],
    observers: ["clerk"],
    moves: [late(send(["no"], round: 1, to: ["clerk"], endorsers: ["east", "west"]))],
  }

  stdout = """
    round 1: north accepts 1 comment from east [east]
    round 2: north accepts 1 comment from east [east > west]
    Closing list of north
      north: 0 comments
      east: FAULTY, announced two batches
        not counted: 1 comment
          "no"
        not counted: 1 comment
          "yes"
        first difference: character 1 of comment 1 (U+006E against U+0079)
      west: silent, no batch in time

    """
  expect endorse(file, "--list north --trace --loss 0") == CommandResult { stdout }
}

test "a refused chain's batch isn't shown" {
  file = File {
    offices: [
      honest("north", ["Later buses"]),
      colluder("east", "selfish", ["yes"]),
      colluder("west", "frame", ["Close the pool"]),
    ],
    observers: ["clerk"],
    moves: [send(["no"], round: 2, to: ["north", "clerk"], endorsers: ["east"])],
  }

  stdout = """
    Closing list of clerk (observer)
      north: 1 comment
        "Later buses"
      east: 1 comment
        "yes"
      west: silent, no batch in time

    """
  expect endorse(file, "--list clerk") == CommandResult { stdout }
}

test "a sender of three batches is said to have announced more than two" {
  file = File {
    offices: [honest("north"), colluder("east", "selfish", ["Save the pool"])],
    moves: [
      send([], round: 1, to: ["north"], endorsers: ["east"]),
      send([""], round: 1, to: ["north"], endorsers: ["east"]),
    ],
  }

  stdout = """
    Closing list of north
      north: 0 comments
      east: FAULTY, announced more than two batches
        not counted: 0 comments
        not counted: 1 comment
          ""

    """
  expect endorse(file, "--list north") == CommandResult { stdout }
}

// East announces "no" to both honest offices, and the colluders make these moves as well.
fn after_no(moves: [FileMove]) -> File {
  File {
    offices: [
      honest("north"),
      honest("south"),
      colluder("east", "selfish", ["no"]),
      colluder("west", "silent"),
    ],
    observers: ["clerk"],
    rounds: 3,
    moves,
  }
}

test "a third batch that only an observer is told counts in an office's list" {
  file = after_no([
    send(["maybe"], round: 1, to: ["north", "south", "clerk"], endorsers: ["east"]),
    send(["yes"], round: 2, to: ["clerk"], endorsers: ["east", "west"]),
  ])

  stdout = """
    Closing list of south
      north: 0 comments
      south: 0 comments
      east: FAULTY, announced more than two batches
        not counted: 1 comment
          "maybe"
        not counted: 1 comment
          "no"
        first difference: character 1 of comment 1 (U+006D against U+006E)
      west: silent, no batch in time

    """
  expect endorse(file, "--list south --loss 60 --seed 3") == CommandResult { stdout }
}

test "a repeat of a batch, or one on a refused chain, isn't a third" {
  file = after_no([
    send(["no", "never"], round: 1, to: ["north"], endorsers: ["east"]),
    send(["no"], round: 2, to: ["south"], endorsers: ["east", "west"]),  // a repeat
    send(["yes"], round: 2, to: ["north"], endorsers: ["east"]),  // too few endorsers
    send(["perhaps"], round: 2, to: ["south"], endorsers: ["east", "north"]),  // forged
    late(send(["zebra"], round: 2, to: ["clerk"], endorsers: ["east", "west"])),  // too late
  ])

  stdout = """
    Closing list of clerk (observer)
      north: 0 comments
      south: 0 comments
      east: FAULTY, announced two batches
        not counted: 1 comment
          "no"
        not counted: 2 comments
          "no"
          "never"
      west: silent, no batch in time

    """
  expect endorse(file, "--list clerk") == CommandResult { stdout }
}

test "a further batch is accepted only if it comes before one of the first two" {
  colluders: List<Text> = ["east", "west", "mill", "quay"]
  file = File {
    offices: [honest("north")] + colluders.map(name => colluder(name, "silent")),
    moves: [
      send(["d"], round: 1, to: ["north"], endorsers: colluders[..1]),
      send(["c"], round: 2, to: ["north"], endorsers: colluders[..2]),
      send(["b"], round: 3, to: ["north"], endorsers: colluders[..3]),
      send(["a"], round: 4, to: ["north"], endorsers: colluders),
      send(["e", "f"], round: 4, to: ["north"], endorsers: colluders),
    ],
  }

  stdout = """
    round 1: north accepts 1 comment from east [east]
    round 2: north accepts 1 comment from east [east > west]
    round 3: north accepts 1 comment from east [east > west > mill]
    round 4: north accepts 1 comment from east [east > west > mill > quay]
    Closing list of north
      north: 0 comments
      east: FAULTY, announced more than two batches
        not counted: 1 comment
          "a"
        not counted: 1 comment
          "b"
        first difference: character 1 of comment 1 (U+0061 against U+0062)
      west: silent, no batch in time
      mill: silent, no batch in time
      quay: silent, no batch in time

    """
  expect endorse(file, "--list north --trace --loss 0") == CommandResult { stdout }
}
