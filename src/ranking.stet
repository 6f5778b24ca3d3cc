// Says how likely the outcome is, which combinations are likeliest and which faults matter most.
import ./budget { Budget, OutOfWork }
import ./expansion { Expansion }
import ./families { Combination }
import ./notation { Mistake }
import ./open_tree { OpenTree }
import ./probability { Figure, Probability, certain }
import ./risk { Risk, assess }
import ./tree { EventId }

// How many lines each ranked list may have.
pub type Count = Int where it >= 1

// `whole_tree` is none if the work ran out.
pub data Ranking { likeliest: List<Likelihood>, whole_tree: WholeTree? }

pub data WholeTree { outcome: Figure, most_important: List<Importance> }

// `combination` is a position in the search's list.
pub data Likelihood { combination: Size, figure: Figure }

// This much of the outcome's probability would go if the fault never occurred.
pub data Importance { fault: EventId, thousandths: Int }

pub spec fn has_all_probabilities(expansion: Expansion) -> Bool {
  every id, event in expansion.tree.events {
    if event is :fault and expansion.tree.failed != id {
      expansion.labels.get(id) is some(label) and label.probability is not none
    }
  }
}

// Refuses the first fault that has no probability, though the failed one needs none. Faults' ids
// are in the outline's order.
pub fn check_probabilities(expansion: Expansion) {
  claim succeeds == has_all_probabilities(expansion)

  for id, event in expansion.tree.events {
    if event is :fault
        and expansion.tree.failed != id
        and expansion.labels[id].probability is none {
      name = expansion.fault_name(id)
      fail Mistake {
        at: expansion.offsets[id],
        message: "`{name}` has no probability, which --rank needs. Give it one, as in `@ 2e-3`",
      }
    }
  }
}

pub fn rank(
  expansion: Expansion,
  open: OpenTree,
  combinations: [Combination],
  count: Count,
  edit budget: Budget,
) -> Ranking {
  proved require has_all_probabilities(expansion)
  proved require open.tree == expansion.tree

  Ranking {
    likeliest: likeliest(expansion, combinations, count),
    whole_tree: whole_tree(expansion, open, count, edit budget),
  }
}

fn probability_of(expansion: Expansion, fault: EventId) -> Probability {
  expansion.labels[fault].probability else panic("a fault with no probability has been refused")
}

// This takes no work from the budget, since the search has paid for each combination's faults.
fn likeliest(expansion: Expansion, combinations: [Combination], count: Count) -> List<Likelihood> {
  var ranked = List<Likelihood>()
  for index, faults in combinations {
    var product = certain
    for fault in faults { product = product.times(probability_of(expansion, fault)) }
    ranked.push(Likelihood { combination: index, figure: product.figure() })
  }

  // The sort is stable, so those that print alike stay in the list's order.
  ranked.sort_by(entry => (-entry.figure.exponent, -entry.figure.hundredths))
  ranked.truncate(count)
  ranked
}

fn whole_tree(
  expansion: Expansion,
  open: OpenTree,
  count: Count,
  edit budget: Budget,
) -> WholeTree? {
  assessed = assess(
    open,
    fault => probability_of(expansion, fault),
    edit budget,
  ) catch OutOfWork(_) {
    return none
  }

  WholeTree { outcome: assessed.outcome.figure(), most_important: most_important(assessed, count) }
}

fn most_important(assessed: Risk, count: Count) -> List<Importance> {
  var ranked = List<Importance>()
  for fault, avoidable in assessed.avoidable {
    thousandths = avoidable.thousandths_of(assessed.outcome)
    if thousandths > 0 { ranked.push(Importance { fault, thousandths }) }
  }

  // The sort is stable, so those that print alike stay in the outline's order.
  ranked.sort_by_int(entry => -entry.thousandths)
  ranked.truncate(count)
  ranked
}
