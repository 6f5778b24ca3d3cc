import ./model { gate, random_tree }
import ./tree { Event }

fn search_with(tree: Tree, max_size: MaxSize, steps: Size = 10_000_000) -> Findings {
  var budget = Budget { steps }
  search(OpenTree(tree), tree.events.map(_ => 0), max_size, edit budget)
}

// Two channels with a fault each, 1 and 2, and a supply that they share, 0.
fn shared_supply() -> Tree {
  Tree { events: [:fault, :fault, :fault, gate(1, [0, 1]), gate(1, [0, 2]), gate(2, [3, 4])] }
}

test "a shared fault defeats both channels alone" {
  expect search_with(shared_supply(), 3)
    == Findings { combinations: [[0], [1, 2]], covered_size: 2, ending: :complete }
}

test "a size limit is reported when it hides a combination" {
  expect search_with(shared_supply(), 1)
    == Findings { combinations: [[0]], covered_size: 1, ending: :size_limit }
}

test "with no work allowed, nothing is covered" {
  expect search_with(shared_supply(), 3, 0)
    == Findings { combinations: [], covered_size: 0, ending: :work_limit }
}

test "an input that's listed twice counts twice" {
  tree = Tree { events: [:fault, :fault, gate(2, [0, 0, 1])] }
  expect search_with(tree, 3).combinations == [[0]]
}

test "a failed fault is left out of its combination, and doesn't count toward its size" {
  expect search_with(Tree { ..shared_supply(), failed: 1 }, 1).combinations == [[0], [2]]
}

test "a combination isn't listed if it contains what's left of another" {
  tree = Tree { events: [:fault, :fault, :fault, gate(2, [0, 1, 2])], failed: 0 }
  expect search_with(tree, 3).combinations == [[1], [2]]
}

test "a failed fault that causes the outcome alone is found with no work at all" {
  expect search_with(Tree { ..shared_supply(), failed: 0 }, 3, each(0, 1_000))
    == Findings { combinations: [], covered_size: 0, ending: :already_caused }
}

test "the order of a wide gate's inputs doesn't make it slow" {
  rising: List<Size> = List.filled_by(5_000, id => id)
  tree = Tree {
    events: List.filled(5_000, Event.fault) + [gate(1, each(rising, rising.reversed()))],
  }

  findings = search_with(tree, 1, 100_000)
  expect findings.ending == :complete and findings.combinations.size == 5_000
}

fn expect_honest(findings: Findings, all: [Combination], max_size: MaxSize) {
  expect (findings.ending is :already_caused) == (all == [[]])
  expect findings.combinations.sorted()
    == all.filter(combination => 1 <= combination.size <= findings.covered_size).sorted()

  match findings.ending {
    :already_caused => { expect findings.covered_size == 0 }
    :complete => {
      expect findings.combinations.size == all.size and findings.covered_size <= max_size
    }
    :size_limit => { expect findings.covered_size == max_size }
    :work_limit => { expect findings.covered_size < max_size }
  }
}

test "the search agrees with trying every set of faults" (seed: u32) {
  tree = random_tree(seed)
  all = model.combinations(tree)
  for max_size in 1..=9 {
    findings = search_with(tree, max_size)
    expect_honest(findings, all, max_size)
    expect findings.ending != :work_limit
  }

  expect search_with(tree, 9).ending == :complete
}

test "wherever the work runs out, the sizes that it covered are whole" (seed: u32) {
  tree = random_tree(seed)
  all = model.combinations(tree)
  for power in 0..14 { expect_honest(search_with(tree, 9, 1 << power), all, 9) }
}

test "whichever fault has failed, the search agrees with trying every set of faults" (
  seed: u32,
  size: u8,
) {
  max_size = 1 + Int(size) % 4
  for tree in model.with_each_failed(random_tree(seed))[1..] {
    all = model.combinations(tree)
    for steps in [0, 30, 100, 300, 10_000_000] {
      expect_honest(search_with(tree, max_size, steps), all, max_size)
    }

    whole = search_with(tree, 9)
    expect_honest(whole, all, 9)
    expect whole.ending is :complete | :already_caused
  }
}

test "at any limits, a search is just that of the tree with nothing under its settled gates" (
  seed: u32,
) {
  for tree in model.with_each_failed(random_tree(seed)) {
    pruned = model.pruned(tree) else continue
    for (max_size, steps) in [(1, 10_000), (2, 10_000), (9, 10_000), (9, 20), (9, 80), (9, 300)] {
      var expected = search_with(pruned.tree, max_size, steps)
      expected.combinations =
        expected.combinations.map(faults => faults.map(fault => pruned.originals[fault]))
      expect search_with(tree, max_size, steps) == expected
    }
  }
}
