// Works out how likely a tree's outcome is, and how much of that each fault accounts for.
import ./budget { Budget }
import ./diagram { Diagram }
import ./probability { Probability, certain, impossible }
import ./tree { EventId, Tree }

// `avoidable` has, by event, how much of `outcome` would go if that fault never occurred.
pub data Risk { outcome: Probability, avoidable: List<Probability> }

// The tree's failed fault is certain, so its probability isn't asked for, and none of it is
// avoidable.
pub fn assess(tree: Tree, probability_of: fn(EventId) -> Probability, edit budget: Budget) -> Risk {
  diagram = Diagram(tree, edit budget)

  // How likely the outcome is, once a path has come to each node.
  var onward: List<Probability> = [impossible, certain]
  for node in diagram.nodes[2..] {
    occurs = probability_of(node.fault)
    by_present = occurs.times(onward[node.present])
    by_absent = occurs.complement().times(onward[node.absent])
    onward.push(by_present.plus(by_absent))
  }

  // How likely a path is to come to each node. If a fault never occurred, those that leave its
  // nodes by `present` would leave by `absent`.
  var arriving = List.filled(diagram.nodes.size, impossible)
  var avoidable = List.filled(tree.events.size, impossible)
  arriving[diagram.top] = certain
  for id in reverse 2..diagram.nodes.size {
    node = diagram.nodes[id]
    occurs = probability_of(node.fault)
    by_present = arriving[id].times(occurs)
    by_absent = arriving[id].times(occurs.complement())
    arriving[node.present] = arriving[node.present].plus(by_present)
    arriving[node.absent] = arriving[node.absent].plus(by_absent)

    effect = onward[node.present].distance_to(onward[node.absent])
    avoidable[node.fault] = avoidable[node.fault].plus(by_present.times(effect))
  }

  Risk { outcome: onward[diagram.top], avoidable }
}
