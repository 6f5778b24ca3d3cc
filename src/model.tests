// Random trees, and slow, plain answers about them that use none of the program's code.
import random
import ./common_causes as tracing { CommonCause }
import ./families { Combination }
import ./tree { Event, EventId, Gate, Tree }

pub fn gate(needed: Size, inputs: [EventId]) -> Event { :gate(Gate { needed, inputs }) }

// Has up to 9 faults, which are mixed in among gates that share them heavily.
pub fn random_tree(seed: u32) -> Tree {
  var rng = random.new(seed), events: List<Event> = [:fault], fault_count = 1
  for _ in 0..4 + rng.below(18) {
    if fault_count < 9 and rng.below(events.size) < 5 {
      events.push(:fault)
      fault_count += 1
    } else {
      inputs: List<EventId> = List.filled_by(1 + rng.below(5), _ => rng.below(events.size))
      events.push(gate(1 + rng.below(inputs.size), inputs))
    }
  }

  inputs: List<EventId> = List.filled_by(4, back => events.size - 1 - back)
  events.push(gate(1 + rng.below(4), inputs))
  Tree { events }
}

// Has up to 9 faults too, but most of them belong to one gate, as a device's do.
pub fn random_assembly(seed: u32) -> Tree {
  var rng = random.new(seed), events: List<Event> = [:fault], fault_count = 1
  for _ in 0..2 + rng.below(5) {
    var inputs: List<EventId> = List.filled_by(rng.below(3), _ => rng.below(events.size))
    inputs.push(events.size - 1)
    for _ in 0..min(rng.below(4), 9 - fault_count) {
      inputs.push(events.size)
      events.push(:fault)
      fault_count += 1
    }

    rng.shuffle(edit inputs)
    events.push(gate(if rng.chance(0.6) { 1 } else { 1 + rng.below(inputs.size) }, inputs))
  }

  Tree { events }
}

// Returns the tree as it is, and then with each of its faults failed in turn.
pub fn with_each_failed(tree: Tree) -> List<Tree> {
  var trees: List<Tree> = [tree]
  for id, event in tree.events {
    if event is :fault { trees.push(Tree { ..tree, failed: id }) }
  }

  trees
}

// Returns whether each event occurs.
pub fn occurrences(tree: Tree, faults: [EventId]) -> List<Bool> {
  var occurred = List<Bool>()
  for id, event in tree.events {
    occurs = match event {
      :fault => faults.has(id) or tree.failed == id
      :gate(gate) => gate.inputs.count(input => occurred[input]) >= gate.needed
    }

    occurred.push(occurs)
  }

  occurred
}

pub fn causes(tree: Tree, faults: [EventId]) -> Bool {
  occurrences(tree, faults)[tree.events.size - 1]
}

pub fn fault_sets(tree: Tree, max_size: Int = Int.max_value()) -> List<Combination> {
  var sets: List<Combination> = [[]]
  for id, event in tree.events {
    if event is :fault {
      sets = sets + sets.filter(set => set.size < max_size).map(set => set + [id])
    }
  }

  sets
}

// Tries every set of faults, and keeps those that cause the outcome with none to spare. If the
// failed fault causes it alone, that's just the empty set.
pub fn combinations(tree: Tree, max_size: Int = Int.max_value()) -> List<Combination> {
  fault_sets(tree, max_size).filter(set => {
    causes(tree, set) and set.all(spare => not causes(tree, set.filter(fault => fault != spare)))
  })
}

// Returns the events that have a way to the outcome through no settled gate, which is one that the
// failed fault sets off alone. They're in rising order.
pub fn still_counting(tree: Tree) -> List<EventId> {
  settled = occurrences(tree, [])
  var reached = List<EventId>(), pending: List<EventId> = [tree.events.size - 1]
  while pending.pop() is some(id) {
    if settled[id] or reached.has(id) { continue }
    reached.push(id)
    if tree.events[id] is :gate(each_gate) { pending.extend(each_gate.inputs) }
  }

  reached.sorted()
}

// Event n of `tree` is the event `originals[n]` of the tree that it was cut from.
pub data Pruned { tree: Tree, originals: List<EventId> }

// Leaves just the failed fault under each settled gate, and drops all else that no longer counts.
// Returns none if no fault has failed, or it causes the outcome alone.
pub fn pruned(tree: Tree) -> Pruned? {
  failed = try tree.failed
  settled = occurrences(tree, [])
  if settled[tree.events.size - 1] { return none }

  var originals = still_counting(tree)
  for id, is_settled in settled {
    if is_settled { originals.push(id) }
  }

  originals.sort()
  events = originals.map(id => match tree.events[id] {
    :fault => Event.fault
    :gate(_) if settled[id] => gate(1, renumbered([failed], originals))
    :gate(kept) => gate(kept.needed, renumbered(kept.inputs, originals))
  })

  Pruned { tree: Tree { events, failed: originals.find(failed) }, originals }
}

fn renumbered(ids: [EventId], originals: [EventId]) -> List<EventId> {
  ids.map(id => originals.find(id) else panic("it was kept"))
}

pub fn common_causes(tree: Tree, combination: Combination) -> List<CommonCause> {
  var found = List<CommonCause>()
  counting = still_counting(tree)
  with_all = occurrences(tree, combination)
  for fault in combination {
    without = occurrences(tree, combination.filter(other => other != fault))
    for id in counting {
      :gate(each_gate) = tree.events[id] else continue
      var inputs = List<Size>()
      for index, input in each_gate.inputs {
        if with_all[input] != without[input] { inputs.push(index) }
      }

      if each_gate.needed >= 2 and inputs.size >= 2 and with_all[id] != without[id] {
        found.push(CommonCause { fault, gate: id, inputs })
      }
    }
  }

  found
}
