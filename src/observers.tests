import ./testing/fixtures { batch, chain, registry_of_four }

test "a new batch is passed on once and unchanged, however often it arrives" {
  registry = registry_of_four()
  var observer = Observer.new()
  expect observer.pass_on().is_empty()
  expect observer.receive(chain(1, "a", [1]), 1, is_late: false, registry) == :accepted
  expect observer.receive(chain(1, "a", [1, 2]), 1, is_late: false, registry) == :ignored
  expect observer.pass_on() == [chain(1, "a", [1])]
  expect observer.pass_on().is_empty()
  expect observer.ledger.entry(1) == :batch(batch("a"))
}

test "a refused chain is neither listed nor passed on" {
  registry = registry_of_four()
  var observer = Observer.new()
  expect observer.receive(chain(1, "a", [1]), 2, is_late: false, registry) == :refused(:too_short)
  expect observer.receive(chain(1, "e", [1, 2]), 2, is_late: false, registry) == :refused(:forged)
  expect observer.pass_on().is_empty()
  expect observer.ledger.entry(1) == :silent
}

test "a second and a third batch mark their sender and are passed on, and a later fourth isn't" {
  registry = registry_of_four()
  var observer = Observer.new()
  for comment in ["a", "b", "c", "d"] {
    _ = observer.receive(chain(1, comment, [1]), 1, is_late: false, registry)
  }

  expect observer.pass_on() == [chain(1, "a", [1]), chain(1, "b", [1]), chain(1, "c", [1])]
  expect observer.ledger.entry(1) == :faulty(batch("a"), batch("b"), has_more: true)
}

test "a late chain needs one more endorser than its round's number, unless it's old news" {
  registry = registry_of_four()
  var observer = Observer.new()
  expect observer.receive(chain(1, "a", [1, 2]), 2, is_late: true, registry) == :refused(:too_short)
  expect observer.receive(chain(1, "a", [1, 2, 3]), 2, is_late: true, registry) == :accepted
  expect observer.receive(chain(1, "a", [1, 2]), 2, is_late: true, registry) == :ignored
  expect observer.pass_on() == [chain(1, "a", [1, 2, 3])]
}

test "a fourth batch that comes first is passed on, and the one that it displaces isn't" {
  registry = registry_of_four()
  var observer = Observer.new()
  for comment in ["d", "c", "b", "a"] {
    expect observer.receive(chain(1, comment, [1]), 1, is_late: false, registry) == :accepted
  }

  expect observer.pass_on() == [chain(1, "c", [1]), chain(1, "b", [1]), chain(1, "a", [1])]
  expect observer.ledger.entry(1) == :faulty(batch("a"), batch("b"), has_more: true)
}
