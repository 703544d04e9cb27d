import ./testing/fixtures { announcement, batch, chain }

// Offices 1, 2 and 3 have endorsed each of four batches as office 1's.
fn registry() -> Registry {
  var result = Registry.new()
  for comment in ["a", "b", "c", "d"] {
    for office in 1..=3 { result.endorse(office, announcement(1, comment)) }
  }

  result
}

test "a new batch is passed on once and unchanged, however often it arrives" {
  var observer = Observer.new()
  expect observer.pass_on().is_empty()
  expect observer.receive(chain(1, "a", [1]), 1, is_late: false, registry()) == :accepted
  expect observer.receive(chain(1, "a", [1, 2]), 1, is_late: false, registry()) == :ignored
  expect observer.pass_on() == [chain(1, "a", [1])]
  expect observer.pass_on().is_empty()
  expect observer.ledger.entry(1) == :batch(batch("a"))
}

test "a refused chain is neither listed nor passed on" {
  var observer = Observer.new()
  expect observer.receive(chain(1, "a", [1]), 2, is_late: false, registry()) == :refused(:too_short)
  expect observer.receive(chain(1, "e", [1, 2]), 2, is_late: false, registry()) == :refused(:forged)
  expect observer.pass_on().is_empty()
  expect observer.ledger.entry(1) == :silent
}

test "a second and a third batch mark their sender and are passed on, and a later fourth isn't" {
  var observer = Observer.new()
  for comment in ["a", "b", "c", "d"] {
    _ = observer.receive(chain(1, comment, [1]), 1, is_late: false, registry())
  }

  expect observer.pass_on() == [chain(1, "a", [1]), chain(1, "b", [1]), chain(1, "c", [1])]
  expect observer.ledger.entry(1) == :faulty(batch("a"), batch("b"), has_more: true)
}

test "a late chain needs one more endorser than its round's number, unless it's old news" {
  var observer = Observer.new()
  expect observer.receive(chain(1, "a", [1, 2]), 2, is_late: true, registry())
    == :refused(:too_short)
  expect observer.receive(chain(1, "a", [1, 2, 3]), 2, is_late: true, registry()) == :accepted
  expect observer.receive(chain(1, "a", [1, 2]), 2, is_late: true, registry()) == :ignored
  expect observer.pass_on() == [chain(1, "a", [1, 2, 3])]
}

test "a fourth batch that comes first is passed on, and the one that it displaces isn't" {
  var observer = Observer.new()
  for comment in ["d", "c", "b", "a"] {
    expect observer.receive(chain(1, comment, [1]), 1, is_late: false, registry()) == :accepted
  }

  expect observer.pass_on() == [chain(1, "c", [1]), chain(1, "b", [1]), chain(1, "a", [1])]
  expect observer.ledger.entry(1) == :faulty(batch("a"), batch("b"), has_more: true)
}
