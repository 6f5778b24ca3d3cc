import ./exact
import ./model { gate, random_assembly, random_tree }
import ./tree { Event }

fn assess_written(tree: Tree, numbers: [Text]) -> Risk {
  probabilities = numbers.map(number => probability.parse(number) else panic("it's in range"))
  var budget = Budget { steps: 1_000_000 }
  assess(OpenTree(tree), fault => probabilities[fault], edit budget)
}

test "the figures are those from adding up every set of faults exactly" (seed: u32) {
  tree = each(random_tree(seed), random_assembly(seed))
  probabilities = exact.random_probabilities(tree, seed)
  risk = assess_written(tree, probabilities.map(number => number.written()))
  expect "{risk.outcome.figure()}" == exact.outcome(tree, probabilities).printed()
  for id, event in tree.events {
    expected = if event is :fault { exact.share(tree, probabilities, id) } else { 0 }
    expect risk.avoidable[id].thousandths_of(risk.outcome) == expected
  }
}

test "a shared cause counts once" {
  tree = Tree { events: [:fault, gate(1, [0]), gate(each(1, 2, 3), [0, 0, 1])] }
  expect "{assess_written(tree, ["0.1"]).outcome.figure()}" == "1.00e-1"
}

test "many tiny faults add up, though one minus each is one to 25 digits" {
  all: List<Size> = List.filled_by(2_000, id => id)
  tree = Tree { events: List.filled(2_000, Event.fault) + [gate(1, all)] }
  risk = assess_written(tree, all.map(_ => "1e-30"))
  expect "{risk.outcome.figure()}" == "2.00e-27"
  expect all.all(fault => risk.avoidable[fault].thousandths_of(risk.outcome) == 1)
}

test "with a failed fault, the figures are those for a probability of one" (seed: u32, which: u8) {
  tree = each(random_tree(seed), random_assembly(seed))
  faults = model.fault_sets(tree, 1)[1..].map(set => set[0])
  failed = faults[Int(which) % faults.size]
  var probabilities = exact.random_probabilities(tree, seed)
  risk = assess_written(Tree { ..tree, failed }, probabilities.map(number => number.written()))

  probabilities[failed] = exact.product([])
  expect "{risk.outcome.figure()}" == exact.outcome(tree, probabilities).printed()
  for id in faults {
    expected = if id == failed { 0 } else { exact.share(tree, probabilities, id) }
    expect risk.avoidable[id].thousandths_of(risk.outcome) == expected
  }
}

fn steps_to_assess(tree: Tree) -> Int {
  var budget = Budget { steps: 1_000_000 }
  _ = assess(OpenTree(tree), _ => certain, edit budget)
  1_000_000 - budget.steps
}

test "assessing takes no work for what's under a settled gate" (seed: u32) {
  for tree in model.with_each_failed(random_tree(seed)) {
    pruned = model.pruned(tree) else continue
    expect steps_to_assess(tree) == steps_to_assess(pruned.tree)
  }
}

test "a settled gate that lists faults first doesn't decide their order" {
  // Fault 0 has failed, and faults 1 to 40 are in pairs that are 20 apart.
  pairs = List.filled_by(20, n => gate(2, [1 + n, 21 + n]))
  settled = gate(1, List.filled_by(41, id => id))
  top: List<Event> = [settled, gate(1, List.filled_by(20, n => 41 + n)), gate(2, [61, 62])]
  tree = Tree { events: List.filled(41, Event.fault) + pairs + top, failed: 0 }
  expect steps_to_assess(tree) < 1_000
}

test "the figures are as exact in the other order, whichever fault has failed" (
  seed: u32,
  which: u8,
) {
  trees = model.with_each_failed(each(random_tree(seed), random_assembly(seed)))
  tree = trees[Int(which) % trees.size]
  probabilities = exact.random_probabilities(tree, seed)
  var budget = Budget { steps: 1_000_000 }
  open = OpenTree(tree)
  order = questions.shared_first(open, questions.written_order(open))
  diagram = Diagram(Plan(open, order), edit budget)
  risk = figures(tree, diagram, fault => {
    probability.parse(probabilities[fault].written()) else panic("it's in range")
  })

  expect "{risk.outcome.figure()}" == exact.outcome(tree, probabilities).printed()
  for id, event in tree.events {
    is_ranked = event is :fault and tree.failed != id
    expected = if is_ranked { exact.share(tree, probabilities, id) } else { 0 }
    expect risk.avoidable[id].thousandths_of(risk.outcome) == expected
  }
}

test "the two orders share one allowance, and one order alone gets all of it" {
  // These 12 pairs are 12 apart, since one gate lists their first faults first.
  pairs = List.filled_by(12, n => gate(2, [n, 12 + n]))
  top: List<Event> = [
    gate(12, List.filled_by(12, n => n)),
    gate(1, List.filled_by(13, n => 36 - n)),
  ]
  paired = Tree { events: List.filled(24, Event.fault) + pairs + top }
  var budget = Budget { steps: 4_000 }
  _ = assess(OpenTree(paired), _ => certain, edit budget)
  expect 0 < budget.steps < 1_000

  vote = Tree { events: List.filled(24, Event.fault) + [gate(9, List.filled_by(24, n => n))] }
  budget = Budget { steps: steps_to_assess(vote) }
  _ = assess(OpenTree(vote), _ => certain, edit budget)
  expect budget.steps == 0
}
