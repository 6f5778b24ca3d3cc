// Chooses what a decision diagram asks, and in what order. That decides how large the diagram gets,
// since each point in it has to remember all that the answers so far still matter for.
part questions_proof

import ./open_tree { OpenTree, Standing }
import ./tree { EventId, Tree }

// A tree's open events, each once.
pub type Order = List<EventId>

// A question's position in the order. It asks whether any of the faults at that level occurs.
pub type Level = Size

// The questions about a tree, in one order. Both lists are by event.
pub type Plan {
  pub readonly open: read OpenTree,
  pub readonly levels: List<Level?>,  // Only an open fault has one.
  pub readonly end: Level,            // This is past every question.
  positions: List<Size>,              // Each open event's position in the order.
}
  claim are_levels(@open.tree, @open.standings, @levels)
  claim every level in @levels {
    if level is some(at) { at < @end }
  }

pub fn Plan.new(open: OpenTree, order: Order) -> Plan {
  from open
  claim result.open.tree == open.tree

  var positions = List.filled(open.tree.events.size, Size(0))
  for position, id in order { positions[id] = position }
  Plan { open, levels: choose_levels(open, order), end: order.size, positions }
}

pub fn Plan.in_order(self, events: [EventId]) -> List<EventId> {
  events.sorted_by(id => @positions[id])
}

type Visit = enter(EventId) | leave(EventId)

// Has each gate after its inputs, as they're written. What's under a settled gate has no say in it,
// so this may go deeper than the outline does, and keeps its own stack.
pub fn written_order(open: OpenTree) -> Order {
  tree = open.tree
  var is_waiting = open.standings.map(standing => standing is :open)
  var order = Order(), pending: List<Visit> = [:enter(tree.outcome())]
  while pending.pop() is some(visit) {
    match visit {
      :leave(id) => order.push(id)
      :enter(id) => {
        if not replace(edit is_waiting[id], false) { continue }
        pending.push(:leave(id))
        :gate(gate) = tree.events[id] else continue
        for _, input in reverse gate.inputs { pending.push(:enter(input)) }
      }
    }
  }

  order
}

// Follows the shared causes, and finishes each gate as soon as the last of those under it has been
// asked about. That suits many small gates over shared causes that are first written elsewhere.
pub fn shared_first(open: OpenTree, written: Order) -> Order {
  tree = open.tree

  // Whatever is shared or is over a shared cause gets a slot, and the rest goes with its one gate.
  var slots: List<Slot?> = List.filled(tree.events.size, none)
  for position, id in written {
    last_shared = inputs_of(tree, id).filter_map(input => slots[input]?.last_shared).max()
    if last_shared is not none or open.only_parent(id) is none {
      slots[id] = Slot { last_shared: last_shared else position, position }
    }
  }

  for _, id in reverse written {
    for input in inputs_of(tree, id) { slots[input] = slots[input] else slots[id] }
  }

  written.sorted_by(id => slots[id] else panic("an open event leads to the outcome"))
}

// These are both positions in the written order.
data Slot { last_shared: Size, position: Size }

Slot is Ordered

fn inputs_of(tree: Tree, id: EventId) -> [EventId] {
  if tree.events[id] is :gate(gate) { gate.inputs } else { [] }
}

// Returns the level of each open fault in `order`, and none for any other event. Faults that are
// only used by the same `any` gate share a level, since it makes no difference which of them
// occurs.
fn choose_levels(open: OpenTree, order: Order) -> List<Level?> {
  claim are_levels(open.tree, open.standings, result)
  claim every level in result {
    if level is some(at) { at < order.size }
  }

  tree = open.tree
  var levels: List<Level?> = List.filled(tree.events.size, none)
  var gate_levels: List<Level?> = List.filled(tree.events.size, none)
  for position, id in order {
    invariant every fault, level in levels {
      if level is some(at) {
        tree.events[fault] is :fault
          and open.standings[fault] is :open
          and at < position
          and (order[at] == fault or are_interchangeable(open, fault, order[at]))
      }
    }

    invariant every parent, level in gate_levels {
      if level is some(at) { at < position and is_only_parent(open, parent, order[at]) }
    }

    if tree.events[id] is not :fault or open.standings[id] is not :open { continue }

    if open.only_parent(id) is some(parent)
        and tree.events[parent] is :gate(gate)
        and gate.needed == 1 {
      gate_levels[parent] = gate_levels[parent] else position
      levels[id] = gate_levels[parent]
    } else {
      levels[id] = position
    }
  }

  levels
}
