import ./testing/fixtures { announcement, chain }

// Offices 0, 1 and 2 have endorsed "parks" as office 0's batch.
fn registry() -> Registry {
  var result = Registry.new()
  for office in 0..3 { result.endorse(office, announcement(0, "parks")) }
  result
}

test "a chain needs as many endorsers as the round's number" {
  expect chain(0, "parks", [0]).flaw(1, registry()) is none
  expect chain(0, "parks", [0]).flaw(2, registry()) == :too_short
  expect chain(0, "parks", [0, 2, 1]).flaw(each(1..=3), registry()) is none
  expect chain(0, "parks", [0, 2, 1]).flaw(4, registry()) == :too_short
  expect chain(0, "parks", []).flaw(1, registry()) == :too_short
}

test "a chain starts with its sender" {
  expect chain(0, "parks", [1, 0]).flaw(1, registry()) == :wrong_start
  expect chain(0, "parks", [1, 2]).flaw(1, registry()) == :wrong_start
}

test "a chain can't be padded with a repeated or a forged name" {
  expect chain(0, "parks", [0, 1, 0]).flaw(3, registry()) == :repeated_endorser
  expect chain(0, "parks", [0, 1, 3]).flaw(3, registry()) == :forged
}

test "an endorsement can't be moved to another batch or sender" {
  expect chain(0, "roads", [0]).flaw(1, registry()) == :forged
  expect chain(1, "parks", [1]).flaw(1, registry()) == :forged
}
