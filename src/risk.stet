// Works out how likely a tree's outcome is, and how much of that each fault accounts for.
import ./budget { Budget }
import ./diagram { Diagram }
import ./open_tree { OpenTree }
import ./probability { Probability, certain, impossible }
import ./questions { Plan }
import ./tree { EventId, Tree }

// `avoidable` has, by event, how much of `outcome` would go if that fault never occurred.
pub data Risk { outcome: Probability, avoidable: List<Probability> }

// The tree's failed fault is certain, so its probability isn't asked for, and none of it is
// avoidable.
pub fn assess(
  open: OpenTree,
  probability_of: fn(EventId) -> Probability,
  edit budget: Budget,
) -> Risk {
  risk_from(open.tree, diagram_of(open, edit budget), probability_of)
}

// No order suits every tree. The written one suits most, so it's tried first, and gets most of the
// work. Its diagram is dropped before the next is begun.
fn diagram_of(open: OpenTree, edit budget: Budget) -> Diagram {
  written = questions.written_order(open)
  other = questions.shared_first(open, written)
  if other == written { return Diagram(Plan(open, written), edit budget) }

  three_quarters = budget.steps - budget.steps / 4
  first =
    budget.try_within(three_quarters, (edit share) => Diagram(Plan(open, written), edit share))
  first else Diagram(Plan(open, other), edit budget)
}

fn risk_from(tree: Tree, diagram: Diagram, probability_of: fn(EventId) -> Probability) -> Risk {
  // How likely it is that any fault of each level occurs, and any of those before each fault.
  var chances = List.filled(tree.events.size, impossible)
  var earlier = List.filled(tree.events.size, impossible)
  for fault, asked_at in diagram.levels {
    level = asked_at else continue
    earlier[fault] = chances[level]
    chances[level] = earlier[fault].plus(earlier[fault].complement().times(probability_of(fault)))
  }

  // A fault only matters if no other of its level occurs. Each is taken out of its level's effect
  // in turn, for those before it.
  var (outcome, effects) = weigh(diagram, chances)
  var avoidable = List.filled(tree.events.size, impossible)
  for fault, asked_at in reverse diagram.levels {
    level = asked_at else continue
    occurs = probability_of(fault)
    avoidable[fault] = effects[level].times(earlier[fault].complement()).times(occurs)
    effects[level] = effects[level].times(occurs.complement())
  }

  Risk { outcome, avoidable }
}

// Returns how likely the outcome is, and how much likelier it is if each level occurs than if it
// doesn't.
fn weigh(diagram: Diagram, chances: [Probability]) -> (Probability, List<Probability>) {
  // How likely the outcome is, once a path has come to each node.
  var onward: List<Probability> = [impossible, certain]
  for node in diagram.nodes[2..] {
    occurs = chances[node.level]
    by_present = occurs.times(onward[node.present])
    by_absent = occurs.complement().times(onward[node.absent])
    onward.push(by_present.plus(by_absent))
  }

  // How likely a path is to come to each node.
  var arriving = List.filled(diagram.nodes.size, impossible)
  var effects = List.filled(chances.size, impossible)
  arriving[diagram.top] = certain
  for id in reverse 2..diagram.nodes.size {
    node = diagram.nodes[id]
    occurs = chances[node.level]
    by_present = arriving[id].times(occurs)
    by_absent = arriving[id].times(occurs.complement())
    arriving[node.present] = arriving[node.present].plus(by_present)
    arriving[node.absent] = arriving[node.absent].plus(by_absent)

    effect = onward[node.present].distance_to(onward[node.absent])
    effects[node.level] = effects[node.level].plus(arriving[id].times(effect))
  }

  (onward[diagram.top], effects)
}
