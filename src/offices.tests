import ./testing/fixtures { announcement, batch, chain, registry_of_four }

fn office_in_round(round: Int, edit registry: Registry) -> Office {
  var office = Office.new(0, batch("own"))
  for _ in 0..round { _ = office.start_round(edit registry) }
  office
}

test "an office announces its batch once, in the first round" {
  var registry = Registry.new(), office = Office.new(0, batch("own"))
  expect office.start_round(edit registry) == [chain(0, "own", [0])]
  expect registry.has(0, announcement(0, "own"))
  expect office.start_round(edit registry).is_empty()
  expect office.ledger.entry(0) == :batch(batch("own"))
  expect office.ledger.entry(1) == :silent
}

test "a new batch is endorsed and relayed once, however often it arrives" {
  var registry = registry_of_four(), office = office_in_round(1, edit registry)
  expect office.receive(chain(1, "a", [1]), registry) == :accepted
  expect office.receive(chain(1, "a", [1]), registry) == :ignored
  expect office.start_round(edit registry) == [chain(1, "a", [1, 0])]
  expect registry.has(0, announcement(1, "a"))

  expect office.receive(chain(1, "a", [1, 2]), registry) == :ignored
  expect office.start_round(edit registry).is_empty()
  expect office.ledger.entry(1) == :batch(batch("a"))
}

test "a batch that comes too late is refused, until it has enough endorsers" {
  var registry = registry_of_four(), office = office_in_round(3, edit registry)
  expect office.receive(chain(1, "a", [1, 2]), registry) == :refused(:too_short)
  expect office.ledger.entry(1) == :silent
  expect office.receive(chain(1, "a", [1, 2, 3]), registry) == :accepted
}

test "a second and a third batch mark their sender and are relayed, and a fourth after them isn't" {
  var registry = registry_of_four(), office = office_in_round(1, edit registry)
  expect office.receive(chain(1, "a", [1]), registry) == :accepted
  expect office.receive(chain(1, "b", [1]), registry) == :accepted
  expect office.ledger.entry(1) == :faulty(batch("a"), batch("b"), has_more: false)

  (third, fourth) = each(("c", "d"), ("d", "c"))
  expect office.receive(chain(1, third, [1]), registry) == :accepted
  expect office.receive(chain(1, fourth, [1]), registry) == :ignored
  expect office.ledger.entry(1) == :faulty(batch("a"), batch("b"), has_more: true)
  expect office.start_round(edit registry)
    == [chain(1, "a", [1, 0]), chain(1, "b", [1, 0]), chain(1, third, [1, 0])]
}

test "a forged second batch doesn't mark its sender" {
  var registry = registry_of_four(), office = office_in_round(1, edit registry)
  expect office.receive(chain(1, "a", [1]), registry) == :accepted
  expect office.receive(chain(1, "e", [1]), registry) == :refused(:forged)
  expect office.ledger.entry(1) == :batch(batch("a"))
}

test "a fourth batch is relayed if it comes before either of the first two" {
  (held, fourth) = each(("a", "b"), ("b", "a"))
  var registry = registry_of_four(), office = office_in_round(1, edit registry)
  for comment in ["d", "c", held] { _ = office.receive(chain(1, comment, [1]), registry) }
  _ = office.start_round(edit registry)

  expect office.receive(chain(1, fourth, [1, 2]), registry) == :accepted
  expect office.receive(chain(1, each("c", "d"), [1, 2]), registry) == :ignored
  expect office.ledger.entry(1) == :faulty(batch("a"), batch("b"), has_more: true)
  expect office.start_round(edit registry) == [chain(1, fourth, [1, 2, 0])]
}

test "a bad chain from a faulty sender is ignored, even if its batch would come first" {
  var registry = registry_of_four(), office = office_in_round(2, edit registry)
  for comment in ["b", "c"] { _ = office.receive(chain(1, comment, [1, 2]), registry) }
  has_more = each(false, true)
  if has_more { _ = office.receive(chain(1, "d", [1, 2]), registry) }
  for bad in [
    chain(1, "a", [1]),
    chain(1, "a", [2, 1]),
    chain(1, "a", [1, 1]),
    chain(1, "A", [1, 2]),
  ] {
    expect office.receive(bad, registry) == :ignored
  }

  expect office.ledger.entry(1) == :faulty(batch("b"), batch("c"), has_more)
}

test "a batch that's dropped before the next round is neither endorsed nor relayed" {
  var registry = registry_of_four(), office = office_in_round(1, edit registry)
  for comment in ["d", "c", "b", "a"] {
    expect office.receive(chain(1, comment, [1]), registry) == :accepted
  }

  expect office.start_round(edit registry)
    == [chain(1, "c", [1, 0]), chain(1, "b", [1, 0]), chain(1, "a", [1, 0])]
  expect not registry.has(0, announcement(1, "d"))
}
