// Finds the smallest combinations of faults that cause a tree's outcome.
import ./budget { Budget, OutOfWork }
import ./families { Combination, Families, Family, always_occurs, never_occurs }
import ./tree { Gate, Tree }

pub type MaxSize = Int where it >= 1

// Why the search ended.
pub type Ending = complete | size_limit | work_limit

// `combinations` has every smallest combination of up to `covered_size` faults, and no others. If
// the search is complete, there are no larger ones.
pub data Findings { combinations: List<Combination>, covered_size: Size, ending: Ending }

// Searches one size after another, so that the smaller sizes are whole if the work runs out.
pub fn search(tree: Tree, max_size: MaxSize, edit budget: Budget) -> Findings {
  var findings = Findings { combinations: [], covered_size: 0, ending: :size_limit }
  while findings.ending is :size_limit and findings.covered_size < max_size {
    findings = search_up_to(tree, findings.covered_size + 1, edit budget) catch OutOfWork(_) {
      return Findings { ..findings, ending: :work_limit }
    }
  }

  findings
}

fn search_up_to(tree: Tree, size: Size, edit budget: Budget) -> Findings {
  var families = Families.new(tree.events.size), causes = List<Family>()
  for id, event in tree.events {
    budget.spend(1)
    family = match event {
      :fault => families.single(id)
      :gate(gate) => gate_family(edit families, gate, causes, size, edit budget)
    }

    causes.push(family)
  }

  Findings {
    combinations: families.list(causes[tree.outcome()], edit budget),
    covered_size: size,
    ending: if families.has_dropped { :size_limit } else { :complete },
  }
}

// `causes` has the family of each event before this gate.
fn gate_family(
  edit families: Families,
  gate: Gate,
  causes: [Family],
  size: Size,
  edit budget: Budget,
) -> Family {
  // at_least[n] has the ways for n of the inputs so far to occur.
  var at_least = List.filled(gate.needed + 1, never_occurs)
  at_least[0] = always_occurs

  // Adding to the front of a family is quickest, so start with the inputs that have the last
  // faults.
  inputs =
    gate.inputs.map(input => causes[input]).sorted_by(family => families.lowest_fault(family))
  for remaining, input in reverse inputs {
    // A lower count can't reach the gate's any more, and a higher one hasn't been reached yet.
    lowest = max(gate.needed - remaining, 1)
    highest = min(inputs.size - remaining, gate.needed)
    for count in reverse lowest..highest + 1 {
      with_input = if count == 1 {
        input
      } else {
        families.both(input, at_least[count - 1], size, edit budget)
      }

      at_least[count] = families.either(with_input, at_least[count], edit budget)
    }
  }

  at_least[gate.needed]
}
