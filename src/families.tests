import ./budget { OutOfWork }

fn plenty() -> Budget { Budget { steps: 10_000_000 } }

// Returns the family in which any one of these faults is enough.
fn Families.any_of(edit self, from: EventId, to: EventId) -> Family {
  var budget = plenty(), family = never_occurs
  for fault in reverse from..to { family = @either(@single(fault), family, edit budget) }
  family
}

test "a fault on both sides is enough by itself, and is in no larger combination" {
  var families = Families.new(3), budget = plenty()
  both = families.both(families.any_of(0, 2), families.any_of(1, 3), 2, edit budget)
  expect families.list(both, edit budget) == [[0, 2], [1]]
}

test "a combination is left out of a union that has a part of it" {
  var families = Families.new(2), budget = plenty()
  pair = families.both(families.single(0), families.single(1), 2, edit budget)
  part = families.single(each(0, 1))
  expect families.either(pair, part, edit budget) == part
  expect not families.has_dropped
}

test "a combination that's too large is dropped, and that's remembered" {
  var families = Families.new(2), budget = plenty()
  expect families.both(families.single(0), families.single(1), 1, edit budget) == never_occurs
  expect families.has_dropped
}

test "a billion combinations take little work until they're listed" {
  var families = Families.new(3_000), budget = Budget { steps: 100_000 }, all = always_occurs
  for channel in reverse 0..3 {
    faults = families.any_of(channel * 1_000, (channel + 1) * 1_000)
    all = families.both(faults, all, 3, edit budget)
  }

  expect families.list(all, edit budget) fails OutOfWork {}
}

test "a very wide family doesn't overflow the stack" {
  var families = Families.new(100_001), budget = plenty()
  pairs = families.both(families.any_of(0, 100_000), families.single(100_000), 2, edit budget)
  expect families.list(pairs, edit budget).size == 100_000
}

test "listing takes a step for each fault of each combination" {
  var families = Families.new(120), budget = plenty(), all = families.any_of(20, 120)
  for fault in reverse 0..20 {
    all = families.both(families.single(fault), all, 21, edit budget)
  }

  budget = Budget { steps: 100 * 21 - 1 }
  expect families.list(all, edit budget) fails OutOfWork {}
}
