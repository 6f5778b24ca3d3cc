// What the proof knows about a diagram. It fixes one scenario, which is any list of faults that
// have occurred, and follows that scenario's path.
part of diagram

// This is what a diagram means: where the path from a node ends when faults occur at just these
// levels.
spec fn ends_at_yes(nodes: [Node], id: NodeId, occurring: [Level]) -> Bool {
  decreases id

  if not (2 <= id < nodes.size) { return id == yes }

  next = if occurring.has(nodes[id].level) { nodes[id].present } else { nodes[id].absent }
  next < id and ends_at_yes(nodes, next, occurring)
}

spec fn levels_of(levels: [Level?], faults: [EventId]) -> [Level] {
  faults.filter_map(fault => if fault < levels.size { levels[fault] } else { none })
}

// What the diagram takes each event to do: a fault with a level occurs if any of that level does.
spec fn as_asked(levels: [Level?], faults: [EventId], occurred: [Bool], id: Int) -> Bool {
  if levels.get(id) is some(some(level)) {
    levels_of(levels, faults).has(level)
  } else {
    occurred.get(id) == true
  }
}

// That makes no difference to an open gate.
proof fn gate_agrees(
  tree: Tree,
  standings: [Standing],
  levels: [Level?],
  faults: [EventId],
  id: EventId,
  gate: Gate,
) {
  require has_standings(tree, standings), are_levels(tree, standings, levels)
  require id < tree.events.size, standings[id] is :open, tree.events[id] == :gate(gate)

  spec occurred = occurrences(tree.events, tree.failed, faults)
  claim occurred[id]
    == (gate.inputs.count(input => as_asked(levels, faults, occurred, input)) >= gate.needed)

  follows_inputs(tree.events, tree.failed, faults, id)
  faults_agree(tree, standings, levels, faults)
  prove every input in gate.inputs {
    if occurred[input] { as_asked(levels, faults, occurred, input) }
  }

  if gate.needed == 1 {
    prove every input in gate.inputs {
      if as_asked(levels, faults, occurred, input) { gate.inputs.any(other => occurred[other]) }
    }
  } else {
    prove every input in gate.inputs {
      as_asked(levels, faults, occurred, input) == occurred[input]
    }
  }
}

// A fault with a level isn't the failed one.
proof fn faults_agree(tree: Tree, standings: [Standing], levels: [Level?], faults: [EventId]) {
  require has_standings(tree, standings), are_levels(tree, standings, levels)
  claim every id, level in levels {
    if level is not none {
      occurrences(tree.events, tree.failed, faults)[id] == faults.has(id)
    }
  } by {
    follows_inputs(tree.events, tree.failed, faults, id)
  }
}

spec fn is_ordered(nodes: [Node]) -> Bool {
  nodes.size >= 2 and nodes[no].level == nodes[yes].level and every id in 2..nodes.size {
    node = nodes[id]
    node.absent < id
      and node.present < id
      and node.level < nodes[node.absent].level
      and node.level < nodes[node.present].level
      and node.level < nodes[no].level
  }
}

spec fn are_verdicts(nodes: [Node], verdicts: [Bool], occurring: [Level]) -> Bool {
  verdicts.size == nodes.size
    and nodes.size >= 2
    and verdicts[yes]
    and not verdicts[no]
    and every id in 2..nodes.size {
      next = if occurring.has(nodes[id].level) { nodes[id].present } else { nodes[id].absent }
      next < id and verdicts[id] == verdicts[next]
    }
}

proof fn verdict_is_end_of_path(nodes: [Node], verdicts: [Bool], occurring: [Level], id: NodeId) {
  require are_verdicts(nodes, verdicts, occurring), id < nodes.size
  claim verdicts[id] == ends_at_yes(nodes, id, occurring)
  decreases id

  if id >= 2 {
    next = if occurring.has(nodes[id].level) { nodes[id].present } else { nodes[id].absent }
    verdict_is_end_of_path(nodes, verdicts, occurring, next)
  }
}

spec fn has_operands(nodes: [Node], choice: Choice) -> Bool {
  choice.test < nodes.size and choice.then < nodes.size and choice.otherwise < nodes.size
}

// This is what a choice means.
spec fn is_answer(nodes: [Node], verdicts: [Bool], choice: Choice, answer: NodeId) -> Bool {
  if not (has_operands(nodes, choice) and answer < nodes.size and nodes.size == verdicts.size) {
    return false
  }

  first =
    min(nodes[choice.test].level, min(nodes[choice.then].level, nodes[choice.otherwise].level))
  chosen = if verdicts[choice.test] { choice.then } else { choice.otherwise }
  nodes[answer].level >= first and verdicts[answer] == verdicts[chosen]
}

// Whether every earlier node still means what it did.
spec fn Builder.extends(self, earlier: Builder) -> Bool {
  earlier.nodes.is_prefix_of(@nodes)
    and earlier.verdicts.is_prefix_of(@verdicts)
    and @scenario == earlier.scenario
}

spec fn Builder.verdict(self, id: NodeId) -> Bool { id < @verdicts.size and @verdicts[id] }

spec fn Builder.verdict_of(self, choice: Choice) -> Bool {
  if @verdict(choice.test) { @verdict(choice.then) } else { @verdict(choice.otherwise) }
}

spec fn Builder.stands_for(self, id: NodeId, occurs: Bool) -> Bool {
  id < @nodes.size and @verdict(id) == occurs
}

spec fn Builder.occurring(self, inputs: [NodeId]) -> Int { inputs.count(input => @verdict(input)) }
