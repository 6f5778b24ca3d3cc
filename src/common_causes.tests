import ./model { gate, random_tree }
import ./tree { Event, Tree }

fn trace_all(tree: Tree, combinations: [Combination]) -> List<List<CommonCause>> {
  var budget = Budget { steps: 10_000_000 }
  trace(OpenTree(tree), combinations, _ => 0, edit budget)
}

test "a supply that fails two voters of three is a common cause, and their own faults aren't" {
  tree = Tree {
    events: [:fault, :fault, gate(1, [0, 1]), :fault, :fault, gate(1, [0, 4]), gate(2, [2, 3, 5])],
  }

  expect trace_all(tree, [[0], [1, 3]]) == [[CommonCause { fault: 0, gate: 6, inputs: [0, 2] }], []]
}

test "a fault that's shared by alternatives defeats no safeguard" {
  expect trace_all(Tree { events: [:fault, gate(1, [0]), gate(1, [0, 1])] }, [[0]]) == [[]]
}

test "tracing agrees with working out every event, as far as its work lasts" (
  seed: u32,
  steps: u8,
) {
  tree = random_tree(seed)
  combinations = model.combinations(tree)
  expected = combinations.map(combination => model.common_causes(tree, combination))
  expect trace_all(tree, combinations) == expected

  var budget = Budget { steps }
  partial = trace(OpenTree(tree), combinations, _ => 0, edit budget)
  expect partial == expected[..partial.size]
}

test "a shared fault is a common cause only where the failed one hasn't done its part already" {
  // Fault 0 is behind all three voters, and fault 1 is behind the first.
  events: List<Event> = [:fault, :fault, gate(1, [0, 1]), gate(1, [0]), gate(1, [0])]
  three = Tree { events: events + [gate(each(2, 3), [2, 3, 4])], failed: 1 }
  expect trace_all(three, [[0]]) == [[CommonCause { fault: 0, gate: 5, inputs: [1, 2] }]]
  expect trace_all(Tree { events: events + [gate(2, [2, 3])], failed: 1 }, [[0]]) == [[]]
}

test "whichever fault has failed, tracing agrees with working out every event" (seed: u32) {
  for tree in model.with_each_failed(random_tree(seed))[1..] {
    combinations = model.combinations(tree)
    expect trace_all(tree, combinations)
      == combinations.map(combination => model.common_causes(tree, combination))
  }
}

test "a widely shared failed fault isn't followed again for each combination" {
  wide = gate(2, List.filled(10_000, Size(0)) + [1])
  tree = Tree { events: [:fault, :fault, wide, gate(3, [1, 1, 2])], failed: 0 }
  var budget = Budget { steps: 100 }
  expect trace(OpenTree(tree), [[1]], _ => 0, edit budget)
    == [[CommonCause { fault: 1, gate: 3, inputs: [0, 1] }]]
}

fn steps_to_trace(tree: Tree) -> Int {
  var budget = Budget { steps: 1_000_000 }
  _ = trace(OpenTree(tree), model.combinations(tree), _ => 0, edit budget)
  1_000_000 - budget.steps
}

test "tracing takes no work for what's under a settled gate" (seed: u32) {
  for tree in model.with_each_failed(random_tree(seed)) {
    pruned = model.pruned(tree) else continue
    expect steps_to_trace(tree) == steps_to_trace(pruned.tree)
  }
}
