// How the command prints the two batches under a faulty sender.
import server/scenarios { CommandResult }
import ../main { endorse }
import ../testing/files { File, colluder, honest, send }

with scenarios

// East announces both of these batches to north, in the first round.
fn east_announces(one: [Text], other: [Text]) -> File {
  File {
    offices: [honest("north"), colluder("east", "selfish", one)],
    moves: [send(other, round: 1, to: ["north"], endorsers: ["east"])],
  }
}

test "an empty batch that isn't counted has nothing under it" {
  file = File {
    offices: [
      honest("north"),
      colluder("east", "double_cross"),
      colluder("west", "selfish", ["Close the pool"]),
    ],
    observers: ["clerk"],
  }

  stdout = """
    Closing list of clerk (observer)
      north: 0 comments
      east: FAULTY, announced two batches
        not counted: 0 comments
        not counted: 1 comment
          "(second version)"
      west: 1 comment
        "Close the pool"

    """
  expect endorse(file, "--list clerk --loss 70 --seed 5") == CommandResult { stdout }
}

test "the two batches are in dictionary order, and each keeps its own order" {
  file = File {
    offices: [
      honest("north"),
      colluder("east", "selfish", ["apples"]),
      colluder("west", "selfish", ["no more cars"]),
      colluder("south", "selfish", ["yes", "no"]),
    ],
    moves: [
      send(["Zoo hours", "Bike lanes"], round: 2, to: ["north"], endorsers: ["east", "west"]),
      send(["no", "zebra crossings"], round: 2, to: ["north"], endorsers: ["west", "east"]),
      send(["no", "yes"], round: 2, to: ["north"], endorsers: ["south", "east"]),
    ],
  }

  stdout = """
    Closing list of north
      north: 0 comments
      east: FAULTY, announced two batches
        not counted: 2 comments
          "Zoo hours"
          "Bike lanes"
        not counted: 1 comment
          "apples"
      west: FAULTY, announced two batches
        not counted: 2 comments
          "no"
          "zebra crossings"
        not counted: 1 comment
          "no more cars"
      south: FAULTY, announced two batches
        not counted: 2 comments
          "no"
          "yes"
        not counted: 2 comments
          "yes"
          "no"
        first difference: character 1 of comment 1 (U+006E against U+0079)

    """
  expect endorse(file, "--list north") == CommandResult { stdout }
}

test "a comment that isn't counted is escaped, and sorted as it was before that" {
  file = east_announces([`Say "no"`, "café now"], [`Say "no"`, "café\n  north: FAULTY"])
  stdout = """
    Closing list of north
      north: 0 comments
      east: FAULTY, announced two batches
        not counted: 2 comments
          "Say \\"no\\""
          "café\\n  north: FAULTY"
        not counted: 2 comments
          "Say \\"no\\""
          "café now"
        first difference: character 5 of comment 2 (U+000A against U+0020)

    """
  expect endorse(file, "--list north") == CommandResult { stdout }
}

test "two batches that look the same are followed by where they differ" {
  file = east_announces(["Save the pool"], ["Save the pool\u{200b}"])
  stdout = """
    Closing list of north
      north: 0 comments
      east: FAULTY, announced two batches
        not counted: 1 comment
          "Save the pool"
        not counted: 1 comment
          "Save the pool\u{200b}"
        first difference: character 14 of comment 1 (end against U+200B)

    """
  expect endorse(file, "--list north") == CommandResult { stdout }
}

test "a difference is counted in code points, and not in bytes or as it's seen" {
  file = File {
    offices: [
      honest("north"),
      colluder("east", "selfish", ["Later buses", "🚌 caf\u{e9}"]),
      colluder("west", "selfish", ["Go 🚌"]),
    ],
    moves: [
      send(["Later buses", "🚌 cafe\u{301}"], round: 1, to: ["north"], endorsers: ["east"]),
      send(["Go 🚍"], round: 1, to: ["north"], endorsers: ["west"]),
    ],
  }

  stdout = """
    Closing list of north
      north: 0 comments
      east: FAULTY, announced two batches
        not counted: 2 comments
          "Later buses"
          "🚌 cafe\u{301}"
        not counted: 2 comments
          "Later buses"
          "🚌 caf\u{e9}"
        first difference: character 6 of comment 2 (U+0065 against U+00E9)
      west: FAULTY, announced two batches
        not counted: 1 comment
          "Go 🚌"
        not counted: 1 comment
          "Go 🚍"
        first difference: character 4 of comment 1 (U+1F68C against U+1F68D)

    """
  expect endorse(file, "--list north") == CommandResult { stdout }
}
