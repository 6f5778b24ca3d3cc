// Finds the smallest combinations of faults that cause a tree's outcome.
import ./budget { Budget, OutOfWork }
import ./families {
  Combination, Families, Family, Scenario, always_occurs, any_scenario, full_match_is_alone,
  is_combination, never_occurs,
}
import ./open_tree { OpenTree, Standing, has_standings }
import ./tree { Event, EventId, Gate, Tree, follows_inputs, is_among, occurrences, stays_settled }

pub type MaxSize = Int where it >= 1

// Why the search ended. If the failed fault causes the outcome alone, there's nothing to search
// for.
pub type Ending = complete | size_limit | work_limit | already_caused

// `combinations` has every smallest combination of up to `covered_size` faults, and no others. If
// the search is complete, there are no larger ones. Each is what it takes besides the failed fault.
pub data Findings { combinations: List<Combination>, covered_size: Size, ending: Ending }

// If some faults cause the outcome, a listed combination is among them, unless there are more of
// them than the findings say that they cover, or the failed fault needs none of them.
pub spec fn misses_nothing(findings: Findings, tree: Tree, faults: [EventId]) -> Bool {
  is_covered = findings.ending is :complete or faults.size <= findings.covered_size
  if is_covered and tree.is_caused_by(faults) and findings.ending is not :already_caused {
    findings.combinations.any(listed => is_among(listed, faults))
  }
}

// The findings say that the outcome is already caused exactly when it is, which takes a failed
// fault.
pub spec fn knows_if_already_caused(findings: Findings, tree: Tree) -> Bool {
  (findings.ending is :already_caused) == tree.is_caused_by([])
    and if findings.ending is :already_caused { tree.failed is not none }
}

// Whenever all of a listed combination's faults occur, so does the outcome.
pub spec fn invents_nothing(findings: Findings, tree: Tree, faults: [EventId]) -> Bool {
  every listed in findings.combinations {
    if is_among(listed, faults) {
      tree.is_caused_by(faults) and listed.size <= findings.covered_size
    }
  }
}

// A listed combination contains itself, and no other entry of the list.
pub spec fn repeats_nothing(findings: Findings, faults: [EventId]) -> Bool {
  if findings.combinations.any(listed => listed == faults) {
    findings.combinations.count(listed => is_among(listed, faults)) == 1
  }
}

// No combination is empty or has a fault twice, which would put it under the wrong size.
pub spec fn counts_each_fault_once(findings: Findings) -> Bool {
  every listed in findings.combinations { is_combination(listed) }
}

pub spec fn is_in_order_of_size(findings: Findings) -> Bool {
  findings.combinations.sorted((a, b) => a.size < b.size)
}

// Searches one size after another, so that the smaller sizes are whole if the work runs out.
// `widths` has the bytes that it takes to print each event, since that counts as work too.
pub fn search(
  open: OpenTree,
  widths: [Size],
  max_size: MaxSize,
  edit budget: Budget,
  scenario: Scenario = any_scenario(),
) -> Findings {
  claim misses_nothing(result, open.tree, scenario)
  claim invents_nothing(result, open.tree, scenario)
  claim repeats_nothing(result, scenario)
  claim counts_each_fault_once(result)
  claim is_in_order_of_size(result)
  claim knows_if_already_caused(result, open.tree)
  claim result.covered_size <= max_size
  claim if result.ending is :size_limit { result.covered_size == max_size }

  proof nothing_occurs(open.tree.events)
  if open.standings[open.tree.outcome()] is :settled {
    return Findings { combinations: [], covered_size: 0, ending: :already_caused }
  }

  var findings = Findings { combinations: [], covered_size: 0, ending: :size_limit }
  while findings.ending is :size_limit and findings.covered_size < max_size {
    size = findings.covered_size + 1
    findings = {
      found = search_up_to(open.tree, open.standings, size, edit budget, scenario)
      spend_on_printing(found.combinations, size, widths, edit budget)
      found
    } catch OutOfWork(_) {
      findings.ending = :work_limit
      break
    }
  }

  findings.combinations.sort_by_int(combination => combination.size)
  findings
}

// Those of smaller sizes have been paid for already.
fn spend_on_printing(combinations: [Combination], size: Size, widths: [Size], edit budget: Budget) {
  for combination in combinations {
    if combination.size < size { continue }
    for fault in combination { budget.spend_on_text(widths[fault]) }
  }
}

fn search_up_to(
  tree: Tree,
  standings: [Standing],
  size: Size,
  edit budget: Budget,
  scenario: Scenario,
) -> Findings {
  proved require size >= 1 and not tree.is_caused_by([]) and has_standings(tree, standings)
  claim if succeeds {
    result.covered_size == size and result.ending is :complete | :size_limit
  }

  claim if succeeds { misses_nothing(result, tree, scenario) }
  claim if succeeds { invents_nothing(result, tree, scenario) }
  claim if succeeds { repeats_nothing(result, scenario) }
  claim if succeeds { counts_each_fault_once(result) }

  spec occurred = occurrences(tree.events, tree.failed, scenario)
  proof stays_settled(tree.events, tree.failed, scenario)
  var families = Families.new(tree.events.size, scenario), causes = List<Family>()
  for id, event in tree.events {
    // Each event so far has a family, and only a settled one has the empty combination.
    invariant causes.size == id
      and families.scenario == scenario
      and families.fault_limit() == tree.events.size
    invariant every done, family in causes {
      if family == always_occurs { standings[done] is :settled }
    }

    invariant every done, family in causes {
      stands_for(families, family, standings[done] is not :dead and occurred[done], size)
    }

    if standings[id] is :open { budget.spend(1) }
    family = match (standings[id], event) {
      (:settled, _) => always_occurs
      (:dead, _) => never_occurs
      (:open, :fault) => families.single(id)
      (:open, :gate(gate)) => {
        // The gate occurs if enough of its inputs do, and none of those is dead.
        proof follows_inputs(tree.events, tree.failed, scenario, id)
        prove occurred[id] == (gate.inputs.count(input => occurred[input]) >= gate.needed)

        // Only inputs that occur are matched, and all of them are unless something was dropped.
        spec matched = gate.inputs.count(input => families.match_count(causes[input]) > 0)
        prove matched <= gate.inputs.count(input => occurred[input])
        prove if not (families.has_dropped and scenario.size > size) {
          matched == gate.inputs.count(input => occurred[input])
        }

        // Too few inputs are settled to set the gate off.
        proof follows_inputs(tree.events, tree.failed, [], id)
        prove gate.inputs.count(input => causes[input] == always_occurs) < gate.needed
        gate_family(edit families, gate, causes, size, edit budget)
      }
    }

    // The new family stands for the new event.
    proof follows_inputs(tree.events, tree.failed, scenario, id)
    prove stands_for(families, family, standings[id] is not :dead and occurred[id], size)

    // Only what the failed fault causes alone gets the empty combination.
    proof follows_inputs(tree.events, tree.failed, [], id)
    prove if family == always_occurs { standings[id] is :settled }
    causes.push(family)
  }

  proof full_match_is_alone(families, causes[tree.outcome()])
  Findings {
    combinations: families.list(causes[tree.outcome()], edit budget),
    covered_size: size,
    ending: if families.has_dropped { :size_limit } else { :complete },
  }
}

// `causes` has the family of each event before this gate.
fn gate_family(
  edit families: Families,
  gate: Gate,
  causes: [Family],
  size: Size,
  edit budget: Budget,
) -> Family {
  proved require size >= 1 and every input in gate.inputs { input < causes.size }
  proved require every family in causes {
    families.has(family) and families.largest_match(family) <= size
  }

  claim families.extends(old families)
  claim if succeeds and result == always_occurs {
    gate.inputs.count(input => causes[input] == always_occurs) >= gate.needed
  }

  claim if succeeds {
    stands_for(
      families,
      result,
      gate.inputs.count(input => (old families).match_count(causes[input]) > 0) >= gate.needed,
      size,
    )
  }

  // at_least[n] has the ways for n of the inputs so far to occur.
  var at_least = List.filled(gate.needed + 1, never_occurs)
  at_least[0] = always_occurs

  // Adding to the front of a family is quickest, so start with the inputs that have the last
  // faults.
  inputs =
    gate.inputs.map(input => causes[input]).sorted_by(family => families.lowest_fault(family))
  for remaining, input in reverse inputs {
    invariant families.extends(old families)
      and at_least.size == gate.needed + 1
      and at_least[0] == always_occurs
    invariant every count, family in at_least {
      if family == always_occurs { already_occurring(inputs[remaining..]) >= count }
    }

    invariant every count in max(gate.needed - remaining, 0)..at_least.size {
      stands_for(
        families,
        at_least[count],
        matching(old families, inputs[remaining..]) >= count,
        size,
      )
    }

    // A lower count can't reach the gate's any more, and a higher one hasn't been reached yet.
    lowest = max(gate.needed - remaining, 1)
    highest = min(inputs.size - remaining, gate.needed)
    for count in reverse lowest..highest + 1 {
      invariant families.extends(old families)
        and at_least.size == gate.needed + 1
        and at_least[0] == always_occurs
      invariant every other, family in at_least {
        if family == always_occurs {
          already_occurring(inputs[if other < count { remaining + 1 } else { remaining }..])
            >= other
        }
      }

      invariant every lower in max(gate.needed - remaining - 1, 0)..count {
        stands_for(
          families,
          at_least[lower],
          matching(old families, inputs[remaining + 1..]) >= lower,
          size,
        )
      }

      invariant every done in count..at_least.size {
        stands_for(
          families,
          at_least[done],
          matching(old families, inputs[remaining..]) >= done,
          size,
        )
      }

      with_input = if count == 1 {
        input
      } else {
        families.both(input, at_least[count - 1], size, edit budget)
      }

      at_least[count] = families.either(with_input, at_least[count], edit budget)
    }
  }

  at_least[gate.needed]
}

// The family matches the scenario exactly when `occurs` is true, except that it may miss a scenario
// of more than `size` faults once a combination has been dropped.
spec fn stands_for(families: Families, family: Family, occurs: Bool, size: Int) -> Bool {
  may_miss = families.has_dropped and families.scenario.size > size
  families.has(family)
    and families.largest_match(family) <= size
    and if families.match_count(family) > 0 { occurs } else { not occurs or may_miss }
}

spec fn matching(families: Families, inputs: [Family]) -> Int {
  inputs.count(input => families.match_count(input) > 0)
}

spec fn already_occurring(inputs: [Family]) -> Int { inputs.count(input => input == always_occurs) }

proof fn nothing_occurs(events: [Event]) {
  claim every occurs in occurrences(events, none, []) { not occurs }

  if not events.is_empty() { nothing_occurs(events[..events.size - 1]) }
}
