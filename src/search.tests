import random
import ./tree { Event, EventId }

fn gate(needed: Size, inputs: [EventId]) -> Event { :gate(Gate { needed, inputs }) }

fn search_with(tree: Tree, max_size: MaxSize, steps: Size = 10_000_000) -> Findings {
  var budget = Budget { steps }
  search(tree, max_size, edit budget)
}

// Two channels with a fault each, 1 and 2, and a supply that they share, 0.
fn shared_supply() -> Tree {
  Tree { events: [:fault, :fault, :fault, gate(1, [0, 1]), gate(1, [0, 2]), gate(2, [3, 4])] }
}

test "a shared fault defeats both channels alone" {
  expect search_with(shared_supply(), 3)
    == Findings { combinations: [[0], [1, 2]], covered_size: 2, ending: :complete }
}

test "a size limit is reported when it hides a combination" {
  expect search_with(shared_supply(), 1)
    == Findings { combinations: [[0]], covered_size: 1, ending: :size_limit }
}

test "with no work allowed, nothing is covered" {
  expect search_with(shared_supply(), 3, 0)
    == Findings { combinations: [], covered_size: 0, ending: :work_limit }
}

test "an input that's listed twice counts twice" {
  tree = Tree { events: [:fault, :fault, gate(2, [0, 0, 1])] }
  expect search_with(tree, 3).combinations == [[0]]
}

// Has up to 9 faults, which are mixed in among gates that share them heavily.
fn random_tree(seed: u32) -> Tree {
  var rng = random.new(seed), events: List<Event> = [:fault], fault_count = 1
  for _ in 0..4 + rng.below(18) {
    if fault_count < 9 and rng.below(events.size) < 5 {
      events.push(:fault)
      fault_count += 1
    } else {
      inputs: List<EventId> = List.filled_by(1 + rng.below(5), _ => rng.below(events.size))
      events.push(gate(1 + rng.below(inputs.size), inputs))
    }
  }

  inputs: List<EventId> = List.filled_by(4, back => events.size - 1 - back)
  events.push(gate(1 + rng.below(4), inputs))
  Tree { events }
}

fn model_causes(tree: Tree, faults: [EventId]) -> Bool {
  var occurred = List<Bool>()
  for id, event in tree.events {
    occurs = match event {
      :fault => faults.has(id)
      :gate(gate) => gate.inputs.count(input => occurred[input]) >= gate.needed
    }

    occurred.push(occurs)
  }

  occurred[occurred.size - 1]
}

// Tries every set of faults, and keeps those that cause the outcome with none to spare.
fn model_combinations(tree: Tree) -> List<Combination> {
  var sets: List<Combination> = [[]]
  for id, event in tree.events {
    if event is :fault { sets = sets + sets.map(set => set + [id]) }
  }

  sets.filter(set => {
    model_causes(tree, set)
      and set.all(spare => not model_causes(tree, set.filter(fault => fault != spare)))
  })
}

fn expect_honest(findings: Findings, all: [Combination], max_size: MaxSize) {
  expect findings.combinations.sorted()
    == all.filter(combination => combination.size <= findings.covered_size).sorted()

  match findings.ending {
    :complete => {
      expect findings.combinations.size == all.size and findings.covered_size <= max_size
    }
    :size_limit => { expect findings.covered_size == max_size }
    :work_limit => { expect findings.covered_size < max_size }
  }
}

test "the search agrees with trying every set of faults" (seed: u32) {
  tree = random_tree(seed)
  all = model_combinations(tree)
  for max_size in 1..=9 {
    findings = search_with(tree, max_size)
    expect_honest(findings, all, max_size)
    expect findings.ending != :work_limit
  }

  expect search_with(tree, 9).ending == :complete
}

test "wherever the work runs out, the sizes that it covered are whole" (seed: u32) {
  tree = random_tree(seed)
  all = model_combinations(tree)
  for power in 0..14 { expect_honest(search_with(tree, 9, 1 << power), all, 9) }
}
