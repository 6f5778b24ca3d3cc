import ./model { gate, random_tree }

fn trace_all(tree: Tree, combinations: [Combination]) -> List<List<CommonCause>> {
  var budget = Budget { steps: 10_000_000 }
  trace(tree, combinations, _ => 0, edit budget)
}

test "a supply that fails two voters of three is a common cause, and their own faults aren't" {
  tree = Tree {
    events: [:fault, :fault, gate(1, [0, 1]), :fault, :fault, gate(1, [0, 4]), gate(2, [2, 3, 5])],
  }

  expect trace_all(tree, [[0], [1, 3]]) == [[CommonCause { fault: 0, gate: 6, inputs: [0, 2] }], []]
}

test "a fault that's shared by alternatives defeats no safeguard" {
  expect trace_all(Tree { events: [:fault, gate(1, [0]), gate(1, [0, 1])] }, [[0]]) == [[]]
}

test "tracing agrees with working out every event, as far as its work lasts" (
  seed: u32,
  steps: u8,
) {
  tree = random_tree(seed)
  combinations = model.combinations(tree)
  expected = combinations.map(combination => model.common_causes(tree, combination))
  expect trace_all(tree, combinations) == expected

  var budget = Budget { steps }
  partial = trace(tree, combinations, _ => 0, edit budget)
  expect partial == expected[..partial.size]
}
