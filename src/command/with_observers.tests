// What the command prints when a city has observers.
import server/scenarios { CommandResult }
import ../main { endorse }
import ../testing/files { File, colluder, honest, late, send }

with scenarios

test "an observer's list follows the offices', and its packets are counted" {
  file = File { offices: [honest("north", ["Later buses"]), honest("south")], observers: ["clerk"] }
  stdout = """
    2 offices, 0 colluders, 2 rounds, 1 observer

    Closing list of north
      north: 1 comment
        "Later buses"
      south: 0 comments

    Closing list of south
      north: 1 comment
        "Later buses"
      south: 0 comments

    Closing list of clerk (observer)
      north: 1 comment
        "Later buses"
      south: 0 comments

    Network: 10 packets, 0 retries, 0 duplicates

    """
  expect endorse(file, "--loss 0") == CommandResult { stdout }
}

test "an office's own list has a whispered batch, and not one whispered late" {
  file = File {
    offices: [
      honest("north", ["Later buses"]),
      colluder("east", "whisper", ["Free parking"]),
      colluder("west", "late_whisper", ["Close the pool"]),
    ],
    observers: ["clerk", "press"],
  }

  stdout = """
    Closing list of north
      north: 1 comment
        "Later buses"
      east: 1 comment
        "Free parking"
      west: silent, no batch in time

    """
  expect endorse(file, "--list north") == CommandResult { stdout }
}

test "an observer's list has what only another observer or an office heard in time" {
  file = File {
    offices: [honest("north"), colluder("east", "selfish", ["yes"]), colluder("west", "silent")],
    observers: ["clerk", "press"],
    moves: [
      send(["no"], round: 2, to: ["clerk"], endorsers: ["east", "west"]),
      late(send(["maybe"], round: 2, to: ["north", "press"], endorsers: ["west", "east"])),
    ],
  }

  stdout = """
    Closing list of press (observer)
      north: 0 comments
      east: FAULTY, announced two batches
        not counted: 1 comment
          "no"
        not counted: 1 comment
          "yes"
        first difference: character 1 of comment 1 (U+006E against U+0079)
      west: 1 comment
        "maybe"

    """
  expect endorse(file, "--list press --loss 100") == CommandResult { stdout }
}
