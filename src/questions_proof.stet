// What the proof knows about which faults may be asked about together.
part of questions

// Whether only open faults have levels, and two only share one if they're interchangeable: an open
// gate that has one of them is an `any` gate, and has the other too. The outcome shares with none.
pub spec fn are_levels(tree: Tree, standings: [Standing], levels: [Level?]) -> Bool {
  levels.size == tree.events.size
    and standings.size == tree.events.size
    and (every id, level in levels {
      if level is not none { tree.events[id] is :fault and standings[id] is :open }
    })
    and every one in 0..levels.size {
      every other in 0..levels.size {
        if one != other and levels[one] is not none and levels[one] == levels[other] {
          one != levels.size - 1 and every id, event in tree.events {
            if standings[id] is :open and event is :gate(gate) and gate.inputs.has(one) {
              gate.needed == 1 and gate.inputs.has(other)
            }
          }
        }
      }
    }
}

// Whether two events have the same one parent, and that's an `any` gate.
spec fn are_interchangeable(open: OpenTree, one: Int, other: Int) -> Bool {
  parent = open.parents.get(one)?.first() else return false
  is_only_parent(open, parent, one)
    and is_only_parent(open, parent, other)
    and open.tree.events.get(parent) is some(:gate(gate))
    and gate.needed == 1
}

spec fn is_only_parent(open: OpenTree, gate: Int, id: Int) -> Bool {
  parents = open.parents.get(id) else return false
  parents.size >= 1 and every parent in parents { parent == gate }
}
