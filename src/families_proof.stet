// What the proof knows about each family. It fixes one scenario, which is any list of faults that
// have occurred, and follows the combinations that are among those faults.
part of families

// `count` of a family's combinations are among the scenario's faults, and the largest of those has
// `largest` faults, or -1 if there are none.
spec data Matches { count: Int, largest: Int }

// Counts the scenario's faults from this one up.
spec fn faults_from(scenario: [EventId], fault: Int) -> Int {
  opaque

  claim 0 <= result <= scenario.size

  scenario.count(each => each >= fault)
}

proof fn always_fewer_later(scenario: [EventId]) {
  claim every low: EventId, high: EventId {
    if low < high {
      faults_from(scenario, low)
        >= faults_from(scenario, high) + if scenario.has(low) { 1 } else { 0 }
    }
  }
}

spec fn joined(has_fault: Bool, lacking: Matches, having: Matches) -> Matches {
  if has_fault and having.count > 0 {
    Matches {
      count: lacking.count + having.count,
      largest: max(lacking.largest, having.largest + 1),
    }
  } else {
    lacking
  }
}

// A combination that uses all the `available` faults would contain any other that matched, so it
// has to be the only one.
spec fn is_minimal(matches: Matches, available: Int) -> Bool {
  matches.count >= 0
    and (matches.count == 0) == (matches.largest == -1)
    and -1 <= matches.largest <= available
    and if matches.largest == available { matches.count == 1 }
}

spec fn is_sound(nodes: [Node], matches: [Matches], scenario: [EventId], family: Int) -> Bool {
  if not (0 <= family < nodes.size and nodes.size == matches.size) { return false }
  node = nodes[family]
  node.lacking < family
    and node.having < family
    and node.lacking != always_occurs
    and node.fault < nodes[node.lacking].fault
    and node.fault < nodes[node.having].fault
    and node.fault < nodes[0].fault
    and matches[family]
      == joined(scenario.has(node.fault), matches[node.lacking], matches[node.having])
    and matches[family].largest != 0
    and is_minimal(matches[family], faults_from(scenario, node.fault))
}

spec fn left(operation: Operation) -> Family {
  match operation {
    :either(a, _) | :both(a, _, _) | :without(a, _) => a
  }
}

spec fn right(operation: Operation) -> Family {
  match operation {
    :either(_, b) | :both(_, b, _) | :without(_, b) => b
  }
}

spec fn has_operands(nodes: [Node], operation: Operation) -> Bool {
  left(operation) < nodes.size and right(operation) < nodes.size
}

// Whether an operation has to be split, since no shortcut applies.
spec fn needs_splitting(operation: Operation) -> Bool {
  match operation {
    :either(a, b) | :without(a, b) => a >= 2 and b >= 2
    :both(a, b, max_size) => a >= 1 and b >= 1 and a + b > 2 and max_size >= 1
  }
}

spec fn lacking_half(nodes: [Node], operation: Operation) -> Operation {
  if not has_operands(nodes, operation) { return operation }
  first = nodes[left(operation)]
  second = nodes[right(operation)]
  a = if first.fault <= second.fault { first.lacking } else { left(operation) }
  b = if second.fault <= first.fault { second.lacking } else { right(operation) }
  match operation {
    :either(_, _) => :either(a, b)
    :both(_, _, max_size) => :both(a, b, max_size)
    :without(_, _) => :without(a, b)
  }
}

// This is what each operation means.
spec fn is_answer(
  nodes: [Node],
  matches: [Matches],
  scenario: [EventId],
  has_dropped: Bool,
  operation: Operation,
  answer: Family,
) -> Bool {
  if not (has_operands(nodes, operation) and answer < nodes.size and nodes.size == matches.size) {
    return false
  }

  first = min(nodes[left(operation)].fault, nodes[right(operation)].fault)
  a = matches[left(operation)]
  b = matches[right(operation)]
  found = matches[answer]
  nodes[answer].fault >= first and match operation {
    :either(one, other) => (found.count > 0) == (a.count > 0 or b.count > 0)
      and found.largest <= max(a.largest, b.largest)
      and (if answer == always_occurs { one == always_occurs or other == always_occurs })
    :both(one, other, max_size) => found.largest <= max_size
      and (if answer == always_occurs { one == always_occurs and other == always_occurs })
      and (if found.count > 0 { a.count > 0 and b.count > 0 })
      and (if a.count > 0 and b.count > 0 and found.count == 0 {
        has_dropped and faults_from(scenario, first) > max_size
      })
    :without(kept, removed) => found.largest <= a.largest
      and (if a.count > 0 { found.count > 0 or b.count > 0 })
      and (if found.largest == faults_from(scenario, first) { b.count == 0 })
      and (if removed == always_occurs { answer == never_occurs })
      and (if answer == always_occurs { kept == always_occurs })
  }
}

spec fn Families.solves(self, operation: Operation, answer: Family) -> Bool {
  is_answer(@nodes, @matches, @scenario, @has_dropped, operation, answer)
}

// Whether an operation can be finished, since `lacking` is the answer to its lacking part.
spec fn Families.is_ready(self, operation: Operation, lacking: Family) -> Bool {
  has_operands(@nodes, operation)
    and needs_splitting(operation)
    and @solves(lacking_half(@nodes, operation), lacking)
}
