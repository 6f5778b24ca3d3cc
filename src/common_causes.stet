// Finds where one fault of a combination defeats safeguards that were meant to be independent.
import ./budget { Budget, OutOfWork }
import ./families { Combination }
import ./open_tree { OpenTree }
import ./tree { EventId, Gate }

// The gate needs several inputs, and the combination sets it off. Without `fault`, it wouldn't
// occur, and nor would the two or more inputs at these positions. The tree's failed fault occurs
// either way, and the gate is an open one.
pub data CommonCause { fault: EventId, gate: EventId, inputs: List<Size> }

type Tracer {
  open: read OpenTree,
  has_several_paths: List<Bool>,  // To the outcome. No other fault can be a common cause.

  // How many more of each gate's inputs have to occur, after the failed fault. Zero or less means
  // that it has set the gate off already.
  still_needed: List<Int>,
}

// For each gate that some faults reach, this has how many of its inputs occur that hadn't already.
type Effects { faults: List<EventId>, counts: Map<EventId, Size> }

// Returns each combination's common causes. If the work runs out, that's just the first ones'.
// `width` gives the bytes that it takes to print one, since that counts as work too.
pub fn trace(
  open: OpenTree,
  combinations: [Combination],
  width: fn(CommonCause) -> Size,
  edit budget: Budget,
) -> List<List<CommonCause>> {
  tracer = Tracer(open)
  var traced = List<List<CommonCause>>()
  for combination in combinations {
    {
      causes = tracer.common_causes(combination, edit budget)
      for cause in causes { budget.spend_on_text(width(cause)) }
      traced.push(causes)
    } catch OutOfWork(_) {
      break
    }
  }

  traced
}

fn Tracer.new(open: OpenTree) -> Tracer {
  var has_several_paths = List.filled(open.parents.size, false)
  for id, parents in reverse open.parents {
    has_several_paths[id] = parents.size > 1 or parents.any(parent => has_several_paths[parent])
  }

  still_needed = open.tree.events.map(event => {
    if event is :gate(gate) {
      gate.needed - gate.inputs.count(input => open.standings[input] is :settled)
    } else {
      0
    }
  })

  Tracer { open, has_several_paths, still_needed }
}

fn Tracer.common_causes(self, combination: Combination, edit budget: Budget) -> List<CommonCause> {
  var found = List<CommonCause>()
  suspects = combination.filter(fault => @has_several_paths[fault])
  if suspects.is_empty() { return found }

  with_all = @effects(combination, edit budget)
  for fault in suspects {
    without = @effects(combination.filter(other => other != fault), edit budget)
    for id, count in with_all.counts {
      budget.spend(1)
      gate = @gate(id)
      left = without.count(id)
      if gate.needed < 2 or count - left < 2 or not left < @still_needed[id] <= count { continue }

      budget.spend(gate.inputs.size)
      var inputs = List<Size>()
      for index, input in gate.inputs {
        if @occurs(input, with_all) and not @occurs(input, without) { inputs.push(index) }
      }

      found.push(CommonCause { fault, gate: id, inputs })
    }
  }

  found.sorted_by(cause => (cause.fault, cause.gate))
}

// Works upward from the faults, so that it only visits the gates that they reach.
fn Tracer.effects(self, faults: [EventId], edit budget: Budget) -> Effects {
  var counts = Map<EventId, Size>(), pending = copy faults
  while pending.pop() is some(event) {
    budget.spend(1 + @open.parents[event].size)
    for parent in @open.parents[event] {
      edit count = counts.get_or_insert(parent, 0)
      count += 1
      if count == @still_needed[parent] { pending.push(parent) }
    }
  }

  Effects { faults, counts }
}

fn Effects.count(self, gate: EventId) -> Size { @counts.get(gate) else 0 }

fn Tracer.occurs(self, id: EventId, effects: Effects) -> Bool {
  match @open.tree.events[id] {
    :fault => effects.faults.has(id) or @open.tree.failed == id
    :gate(_) => effects.count(id) >= @still_needed[id]
  }
}

fn Tracer.gate(self, id: EventId) -> read Gate {
  :gate(gate) = @open.tree.events[id] else panic("only a gate has inputs")
  gate
}
