// A whole tree as a binary decision diagram. Each node asks whether any of some faults occurs, and
// no path asks about a fault twice, which is what makes a shared cause count once in a probability.
part diagram_proof

import ./budget { Budget }
import ./families { Scenario, any_scenario }
import ./open_tree { Standing, has_standings }
import ./questions { Level, Plan, are_levels }
import ./tree { EventId, Gate, Tree, follows_inputs, occurrences, stays_settled }

// This covers a node's memory, and the arithmetic that's done on it later.
const steps_per_node = 2

// A node is known by its position in the diagram's list. Every path ends at one of the first two.
pub type NodeId = Size

pub const no: NodeId = 0
pub const yes: NodeId = 1

// A path goes on to `present` if any fault of this level occurs, and otherwise to `absent`.
pub data Node { level: Level, absent: NodeId, present: NodeId }

// The path from `top` ends at `yes` if the outcome occurs. A node comes after those that it leads
// to. `levels` has the level of each fault that's asked about, by event.
pub type Diagram {
  pub readonly nodes: List<Node>,
  pub readonly top: NodeId,
  pub readonly levels: List<Level?>,
}
  // A fault has one level, and levels rise along every path, so no fault is asked about twice.
  claim is_ordered(@nodes) and @top < @nodes.size

// This stands for "if `test` then `then`, else `otherwise`".
data Choice { test: NodeId, then: NodeId, otherwise: NodeId }

type Builder {
  nodes: List<Node>,
  by_node: Map<Node, NodeId> = Map(),
  answers: Map<Choice, NodeId> = Map(),

  // The levels of the scenario's faults, and whether its path from each node ends at `yes`.
  scenario: ProofOnly<List<Level>>,
  verdicts: ProofOnly<List<Bool>> = proof_only([false, true]),
}
  claim is_ordered(@nodes) and are_verdicts(@nodes, @verdicts, @scenario)
  claim every node, id in @by_node { 2 <= id < @nodes.size and @nodes[id] == node }
  claim every choice, answer in @answers { is_answer(@nodes, @verdicts, choice, answer) }

pub fn Diagram.new(
  plan: Plan,
  edit budget: Budget,
  scenario: Scenario = any_scenario(),
) -> Diagram {
  claim if succeeds {
    ends_at_yes(result.nodes, result.top, levels_of(result.levels, scenario))
      == plan.open.tree.is_caused_by(scenario)
  }

  tree = plan.open.tree
  standings = plan.open.standings
  levels = plan.levels

  // The two ends sort after every question.
  var builder = Builder {
    nodes: [no, yes].map(end => Node { level: plan.end, absent: end, present: end }),
    scenario: proof_only(levels_of(levels, scenario)),
  }

  spec occurred = occurrences(tree.events, tree.failed, scenario)
  proof stays_settled(tree.events, tree.failed, scenario)
  var tops = List<NodeId>()
  for id, event in tree.events {
    invariant every done, node in tops {
      node < builder.nodes.size
        and if standings[done] is not :dead {
          builder.verdicts[node] == as_asked(levels, scenario, occurred, done)
        }
    }

    top = match (standings[id], event) {
      (:settled, _) => yes
      (:dead, _) => no
      (:open, :fault) => {
        level = levels[id] else panic("a plan has every open fault")
        builder.join(level, no, yes, edit budget)
      }
      (:open, :gate(gate)) => {
        proof gate_agrees(tree, standings, levels, scenario, id, gate)
        prove gate.inputs.count(input => builder.verdict(tops[input]))
          == gate.inputs.count(input => as_asked(levels, scenario, occurred, input))
        builder.add_gate(gate, tops, plan, edit budget)
      }
    }

    tops.push(top)
  }

  proof verdict_is_end_of_path(
    builder.nodes,
    builder.verdicts,
    builder.scenario,
    tops[tree.outcome()],
  )
  Diagram { nodes: take builder.nodes, top: tops[tree.outcome()], levels }
}

// `tops` has the node for each event before this gate.
fn Builder.add_gate(
  edit self,
  gate: Gate,
  tops: [NodeId],
  plan: Plan,
  edit budget: Budget,
) -> NodeId {
  proved require every input in gate.inputs { input < tops.size }
  proved require every top in tops { top < @nodes.size }
  claim @extends(old self)
  claim if succeeds {
    @stands_for(result, gate.inputs.count(input => (old self).verdict(tops[input])) >= gate.needed)
  }

  // at_least[n] asks whether n of the inputs so far occur.
  var at_least = List.filled(gate.needed + 1, no)
  at_least[0] = yes

  // Adding to the top of a diagram is quickest, so start with the last events.
  inputs = plan.in_order(gate.inputs).map(input => tops[input])
  for remaining, input in reverse inputs {
    invariant @extends(old self) and at_least.size == gate.needed + 1 and at_least[0] == yes
    invariant every count in max(gate.needed - remaining, 0)..at_least.size {
      @stands_for(at_least[count], (old self).occurring(inputs[remaining..]) >= count)
    }

    // A lower count can't reach the gate's any more, and a higher one hasn't been reached yet.
    lowest = max(gate.needed - remaining, 1)
    highest = min(inputs.size - remaining, gate.needed)
    for count in reverse lowest..highest + 1 {
      invariant every lower in max(gate.needed - remaining - 1, 0)..count {
        @stands_for(at_least[lower], (old self).occurring(inputs[remaining + 1..]) >= lower)
      }

      invariant every done in count..at_least.size {
        @stands_for(at_least[done], (old self).occurring(inputs[remaining..]) >= done)
      }

      choice = Choice { test: input, then: at_least[count - 1], otherwise: at_least[count] }
      at_least[count] = @choose(choice, edit budget)
    }
  }

  at_least[gate.needed]
}

// A path can be as long as the tree is wide, so this keeps its own stack.
fn Builder.choose(edit self, wanted: Choice, edit budget: Budget) -> NodeId {
  proved require has_operands(@nodes, wanted)
  claim @extends(old self)
  claim if succeeds { is_answer(@nodes, @verdicts, wanted, result) }

  var pending = List<Choice>()
  loop {
    invariant @extends(old self)
      and every waiting in pending { has_operands(@nodes, waiting) and waiting.test >= 2 }

    budget.spend(1)
    if pending.is_empty() and @known_answer(wanted) is some(answer) { return answer }

    choice = pending.last() else wanted
    level = @first_level(choice)
    (if_absent, if_present) = (@given(choice, level, false), @given(choice, level, true))
    match (@known_answer(if_absent), @known_answer(if_present)) {
      (none, _) => pending.push(if_absent)
      (_, none) => pending.push(if_present)
      (some(absent), some(present)) => {
        node = @join(level, absent, present, edit budget)
        @answers[choice] = node
        _ = pending.pop()
      }
    }
  }
}

fn Builder.known_answer(self, choice: Choice) -> NodeId? {
  proved require has_operands(@nodes, choice)
  claim if result is some(answer) {
    is_answer(@nodes, @verdicts, choice, answer)
  } else {
    choice.test >= 2
  }

  if choice.test == yes or choice.then == choice.otherwise { return choice.then }
  if choice.test == no { return choice.otherwise }
  if choice.then == yes and choice.otherwise == no { return choice.test }
  @answers.get(choice)
}

fn Builder.first_level(self, choice: Choice) -> Level {
  min(@nodes[choice.test].level, min(@nodes[choice.then].level, @nodes[choice.otherwise].level))
}

// Returns what's left of a choice once its first question, at `level`, has the answer `occurs`.
fn Builder.given(self, choice: Choice, level: Level, occurs: Bool) -> Choice {
  proved require has_operands(@nodes, choice) and choice.test >= 2 and level == @first_level(choice)
  claim has_operands(@nodes, result) and @first_level(result) > level
  claim if occurs == @scenario.has(level) { @verdict_of(result) == @verdict_of(choice) }

  Choice {
    test: @after(choice.test, level, occurs),
    then: @after(choice.then, level, occurs),
    otherwise: @after(choice.otherwise, level, occurs),
  }
}

fn Builder.after(self, id: NodeId, level: Level, occurs: Bool) -> NodeId {
  node = @nodes[id]
  if node.level != level { id } else if occurs { node.present } else { node.absent }
}

// Equal diagrams get the same node, so that an answer for one is found again for the other.
fn Builder.join(
  edit self,
  level: Level,
  absent: NodeId,
  present: NodeId,
  edit budget: Budget,
) -> NodeId {
  proved require absent < @nodes.size and present < @nodes.size
  proved require level < @nodes[absent].level and level < @nodes[present].level
  claim @extends(old self)
  claim if succeeds {
    @stands_for(result, @verdict(if @scenario.has(level) { present } else { absent }))
      and @nodes[result].level >= level
  }

  if absent == present { return absent }

  node = Node { level, absent, present }
  if @by_node.get(node) is some(known) { return known }

  budget.spend(steps_per_node)
  added = @nodes.size
  @nodes.push(node)
  @verdicts =
    proof_only(@verdicts + [@verdicts[if @scenario.has(level) { present } else { absent }]])
  @by_node[node] = added
  added
}
