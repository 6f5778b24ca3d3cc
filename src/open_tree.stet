// What's still open in a tree, once its failed fault has occurred. It's worked out once, for the
// search, the tracing and the ranking.
import ./tree { EventId, Tree, occurrences }

// An event is settled if the failed fault sets it off alone. Otherwise it's open if it has a way to
// the outcome through no settled gate, and dead if it hasn't.
pub type Standing = settled | open | dead

// Both lists are by event. An event's parents are the open gates that have it as an input, and one
// that has it twice is there twice.
pub type OpenTree {
  pub readonly tree: read Tree,
  pub readonly standings: List<Standing>,
  pub readonly parents: List<List<EventId>>,
}
  claim has_standings(@tree, @standings)
  claim has_parents_from(@tree, @standings, @parents, 0)

pub fn OpenTree.new(tree: Tree) -> OpenTree {
  claim result.tree == tree

  standings = find_standings(tree)
  parents = find_parents(tree, standings)
  OpenTree { tree, standings, parents }
}

// Returns none if no open gate has the event as an input, or several do.
pub fn OpenTree.only_parent(self, id: EventId) -> EventId? {
  first = try @parents[id].first()
  if @parents[id].all(parent => parent == first) { first } else { none }
}

fn find_standings(tree: Tree) -> List<Standing> {
  claim has_standings(tree, result)

  var standings =
    already_occurred(tree).map(occurred => if occurred { Standing.settled } else { Standing.dead })
  if standings[tree.outcome()] is :dead { standings[tree.outcome()] = :open }
  for id, event in reverse tree.events {
    invariant has_standings_from(tree, standings, id)

    if standings[id] is not :open { continue }
    :gate(gate) = event else continue
    for at, input in gate.inputs {
      invariant has_standings_from(tree, standings, id + 1)
      invariant every done in gate.inputs[..at] { standings[done] is not :dead }

      if standings[input] is :dead { standings[input] = :open }
    }
  }

  standings
}

// Returns whether each event has occurred through the failed fault alone.
fn already_occurred(tree: Tree) -> List<Bool> {
  claim result == occurrences(tree.events, tree.failed, [])

  var occurred = List<Bool>()
  for id, event in tree.events {
    occurs = match event {
      :fault => tree.failed == id
      :gate(gate) => gate.inputs.count(input => occurred[input]) >= gate.needed
    }

    occurred.push(occurs)
  }

  occurred
}

fn find_parents(tree: Tree, standings: [Standing]) -> List<List<EventId>> {
  proved require standings.size == tree.events.size
  claim has_parents_from(tree, standings, result, 0)

  var parents = List.filled(tree.events.size, List<EventId>())
  for id, event in reverse tree.events {
    // Each open gate so far is listed as a parent of all its inputs.
    invariant has_parents_from(tree, standings, parents, id)

    if standings[id] is not :open { continue }
    :gate(gate) = event else continue
    for at, input in gate.inputs {
      invariant has_parents_from(tree, standings, parents, id + 1)
      invariant every done in gate.inputs[..at] { parents[done].has(id) }

      parents[input].push(id)
    }
  }

  parents
}

// Whether just the right events are settled, and the outcome can be worked out with no dead one.
pub spec fn has_standings(tree: Tree, standings: [Standing]) -> Bool {
  has_standings_from(tree, standings, 0)
}

spec fn has_standings_from(tree: Tree, standings: [Standing], first: Int) -> Bool {
  standings.size == tree.events.size
    and standings[standings.size - 1] is not :dead
    and (every id, standing in standings {
      (standing is :settled) == occurrences(tree.events, tree.failed, [])[id]
    })
    and every id, event in tree.events {
      if id >= first and standings[id] is :open and event is :gate(gate) {
        every input in gate.inputs { input < id and standings[input] is not :dead }
      }
    }
}

// Whether each parent is a real one, and the open gates from `first` on have all been listed.
spec fn has_parents_from(
  tree: Tree,
  standings: [Standing],
  parents: [List<EventId>],
  first: Int,
) -> Bool {
  parents.size == tree.events.size
    and standings.size == tree.events.size
    and (every id, gates in parents {
      every parent in gates {
        id < parent < parents.size and tree.events[parent] is :gate(gate) and gate.inputs.has(id)
      }
    })
    and every id, event in tree.events {
      if id >= first and standings[id] is :open and event is :gate(gate) {
        every input in gate.inputs { input < id and parents[input].has(id) }
      }
    }
}
