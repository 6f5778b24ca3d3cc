import ./model { gate, random_tree }

fn trace_all(tree: Tree, combinations: [Combination]) -> List<List<CommonCause>> {
  var budget = Budget { steps: 10_000_000 }
  trace(tree, combinations, edit budget)
}

test "a supply that fails two voters of three is a common cause, and their own faults aren't" {
  tree = Tree {
    events: [:fault, :fault, gate(1, [0, 1]), :fault, :fault, gate(1, [0, 4]), gate(2, [2, 3, 5])],
  }

  expect trace_all(tree, [[0], [1, 3]]) == [[CommonCause { fault: 0, gate: 6, inputs: [0, 2] }], []]
}

test "a fault that's shared by alternatives defeats no safeguard" {
  expect trace_all(Tree { events: [:fault, gate(1, [0]), gate(1, [0, 1])] }, [[0]]) == [[]]
}

fn model_common_causes(tree: Tree, combination: Combination) -> List<CommonCause> {
  var found = List<CommonCause>()
  with_all = model.occurrences(tree, combination)
  for fault in combination {
    without = model.occurrences(tree, combination.filter(other => other != fault))
    for id, event in tree.events {
      :gate(each_gate) = event else continue
      var inputs = List<Size>()
      for index, input in each_gate.inputs {
        if with_all[input] != without[input] { inputs.push(index) }
      }

      if each_gate.needed >= 2 and inputs.size >= 2 and with_all[id] != without[id] {
        found.push(CommonCause { fault, gate: id, inputs })
      }
    }
  }

  found
}

test "tracing agrees with working out every event, as far as its work lasts" (
  seed: u32,
  steps: u8,
) {
  tree = random_tree(seed)
  combinations = model.combinations(tree)
  expected = combinations.map(combination => model_common_causes(tree, combination))
  expect trace_all(tree, combinations) == expected

  var budget = Budget { steps }
  partial = trace(tree, combinations, edit budget)
  expect partial == expected[..partial.size]
}
