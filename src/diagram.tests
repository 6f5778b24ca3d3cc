import ./budget { OutOfWork }
import ./model { gate, random_assembly, random_tree }
import ./open_tree { OpenTree }
import ./tree { Event }

fn build(tree: Tree, steps: Size = 100_000) -> Diagram {
  var budget = Budget { steps }
  open = OpenTree(tree)
  Diagram(Plan(open, questions.written_order(open)), edit budget)
}

test "each path ends as the tree does, and asks about no fault twice" (seed: u32) {
  tree = each(random_tree(seed), random_assembly(seed))
  diagram = build(tree)
  for faults in model.fault_sets(tree) {
    var id = diagram.top, asked = Set<Level>()
    while id != no and id != yes {
      node = diagram.nodes[id]
      expect asked.add(node.level)
      occurs = faults.any(fault => diagram.levels[fault] == node.level)
      id = if occurs { node.present } else { node.absent }
    }

    expect (id == yes) == model.causes(tree, faults)
  }
}

test "a wide gate takes a few steps for each input, in either order" {
  rising: List<Size> = List.filled_by(5_000, id => id)
  (needed, enough, too_few) = each((1, 6_000, 4_000), (5_000, 30_000, 20_000))
  wide = gate(needed, each(rising, rising.reversed()))
  tree = Tree { events: List.filled(5_000, Event.fault) + [wide] }
  expect build(tree, steps: enough) succeeds
  expect build(tree, steps: too_few) fails OutOfWork {}
}
