// Numbers a tree for a review. A shared event is written out where it first appears, and later
// entries point back to it, so the outline grows with the tree and not with its paths.
import ./tree { EventId, Tree }

// The outcome's depth is 1, as it is in the expansion.
pub data Entry { number: Text, depth: Size, event: EventId, is_repeat: Bool }

pub type Outline {
  pub readonly entries: List<Entry>,
  appearances: List<Appearances?>,  // By event.
}

data Appearances { first_entry: Size, is_shared: Bool }

pub fn Outline.new(tree: Tree) -> Outline {
  var outline = Outline { entries: [], appearances: List.filled(tree.events.size, none) }
  outline.add(tree, tree.outcome(), "1", 1)
  outline
}

// This takes the same path as the expansion did, so it has the same limit on its depth.
fn Outline.add(edit self, tree: Tree, event: EventId, number: Str, depth: Size) {
  @entries.push(Entry { number, depth, event, is_repeat: @appearances[event] is not none })
  if edit @appearances[event] is some(seen) {
    seen.is_shared = true
    return
  }

  @appearances[event] = Appearances { first_entry: @entries.size - 1, is_shared: false }
  :gate(gate) = tree.events[event] else return
  for index, input in gate.inputs { @add(tree, input, "{number}.{index + 1}", depth + 1) }
}

// Returns the number under which the event is written out.
pub fn Outline.number(self, event: EventId) -> Str {
  @entries[@appearances_of(event).first_entry].number
}

// Returns whether the event has more than one entry.
pub fn Outline.is_shared(self, event: EventId) -> Bool { @appearances_of(event).is_shared }

fn Outline.appearances_of(self, event: EventId) -> Appearances {
  @appearances[event] else panic("an expansion only has events that lead to the outcome")
}
