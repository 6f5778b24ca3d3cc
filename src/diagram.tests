import ./budget { OutOfWork }
import ./model { gate, random_tree }
import ./tree { Event }

fn build(tree: Tree, steps: Size = 100_000) -> Diagram {
  var budget = Budget { steps }
  Diagram(tree, edit budget)
}

test "each path ends as the tree does, and asks about no fault twice" (seed: u32) {
  tree = random_tree(seed)
  diagram = build(tree)
  for faults in model.fault_sets(tree) {
    var id = diagram.top, asked = Set<EventId>()
    while id != no and id != yes {
      node = diagram.nodes[id]
      expect asked.add(node.fault)
      id = if faults.has(node.fault) { node.present } else { node.absent }
    }

    expect (id == yes) == model.causes(tree, faults)
  }
}

test "a wide gate takes a few steps for each input, in either order" {
  rising: List<Size> = List.filled_by(5_000, id => id)
  wide = gate(each(1, 5_000), each(rising, rising.reversed()))
  tree = Tree { events: List.filled(5_000, Event.fault) + [wide] }
  expect build(tree, steps: 30_000) succeeds
  expect build(tree, steps: 20_000) fails OutOfWork {}
}
