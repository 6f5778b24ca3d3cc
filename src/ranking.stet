// Says which combinations are likeliest.
import ./expansion { Expansion }
import ./families { Combination }
import ./notation { Mistake }
import ./probability { Figure, Probability, certain }
import ./tree { EventId }

// How many lines each ranked list may have.
pub type Count = Int where it >= 1

pub data Ranking { likeliest: List<Likelihood> }

// `combination` is a position in the search's list.
pub data Likelihood { combination: Size, figure: Figure }

// Refuses the first fault that has no probability. Faults' ids are in the outline's order.
pub fn check_probabilities(expansion: Expansion) {
  for id, event in expansion.tree.events {
    if event is :fault and expansion.labels[id].probability is none {
      name = expansion.fault_name(id)
      fail Mistake {
        at: expansion.offsets[id],
        message: "`{name}` has no probability, which --rank needs. Give it one, as in `@ 2e-3`",
      }
    }
  }
}

// The expansion has to have passed `check_probabilities`.
pub fn rank(expansion: Expansion, combinations: [Combination], count: Count) -> Ranking {
  Ranking { likeliest: likeliest(expansion, combinations, count) }
}

fn probability_of(expansion: Expansion, fault: EventId) -> Probability {
  expansion.labels[fault].probability else panic("a fault with no probability has been refused")
}

fn likeliest(expansion: Expansion, combinations: [Combination], count: Count) -> List<Likelihood> {
  var ranked = List<Likelihood>()
  for index, faults in combinations {
    var product = certain
    for fault in faults { product = product.times(probability_of(expansion, fault)) }
    ranked.push(Likelihood { combination: index, figure: product.figure() })
  }

  // The sort is stable, so those that print alike stay in the list's order.
  ranked.sort_by(entry => (-entry.figure.exponent, -entry.figure.hundredths))
  ranked.truncate(count)
  ranked
}
