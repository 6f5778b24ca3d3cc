// Slow, plain probabilities, in exact fractions. This uses none of the program's code.
import big { Nat }
import random
import ./model
import ./tree { EventId, Tree }

// This is `digits / 10^places`.
pub data Exact { digits: Nat, places: Size }

fn nat(number: Int) -> Nat { Nat.from_u64(u64(number)) }

fn Exact.denominator(self) -> Nat { nat(10).pow(@places) }

fn minus(a: Nat, b: Nat) -> Nat { a.checked_sub(b) else panic("a probability isn't negative") }

pub fn certain() -> Exact { Exact { digits: nat(1), places: 0 } }

pub fn Exact.written(self) -> Text { "{@digits}e-{@places}" }

// Has one for each event. Round numbers make ties and halves, and the others are near 0 or 1.
pub fn random_probabilities(tree: Tree, seed: u32) -> List<Exact> {
  var rng = random.new(seed)
  kinds = 1 + rng.below(4)
  tree.events.map(_ => {
    places = 3 + rng.below(28)
    some_digits = nat(1 + rng.below(999))
    match rng.below(kinds) {
      0 => Exact { digits: nat(5 + 5 * rng.below(20)), places: 2 }
      1 => Exact { digits: nat(1 + rng.below(9_999)), places: 4 + rng.below(3) }
      2 => Exact { digits: some_digits, places }
      else => Exact { digits: minus(nat(10).pow(places), some_digits), places }
    }
  })
}

pub fn product(factors: [Exact]) -> Exact {
  var digits = nat(1)
  for factor in factors { digits = digits.mul(factor.digits) }
  Exact { digits, places: factors.sum(factor => factor.places) }
}

// Adds up the probability of each set of faults that causes the outcome.
pub fn outcome(tree: Tree, probabilities: [Exact]) -> Exact {
  var total = Exact { digits: nat(0), places: 0 }
  for faults in model.fault_sets(tree) {
    if not model.causes(tree, faults) { continue }

    var factors = List<Exact>()
    for id, occurs in probabilities {
      if tree.events[id] is not :fault { continue }
      digits = if faults.has(id) {
        occurs.digits
      } else {
        minus(occurs.denominator(), occurs.digits)
      }

      factors.push(Exact { digits, places: occurs.places })
    }

    // Every set has a factor for each fault, so they all have the same places.
    just_these = product(factors)
    total = Exact { digits: total.digits.add(just_these.digits), places: just_these.places }
  }

  total
}

// Returns how many thousandths of the outcome's probability would go if the fault never occurred.
pub fn share(tree: Tree, probabilities: [Exact], fault: EventId) -> Int {
  var changed = copy probabilities
  changed[fault].digits = nat(0)
  whole = outcome(tree, probabilities).digits
  nearest(minus(whole, outcome(tree, changed).digits).mul(nat(1_000)), whole)
}

// Returns the exponent and the three digits that are printed.
pub fn Exact.figure(self) -> (Int, Int) {
  length = @digits.decimal().size
  digits = nearest(@digits.mul(nat(1_000)), nat(10).pow(length))
  if digits == 1_000 { (length - @places, 100) } else { (length - @places - 1, digits) }
}

pub fn Exact.printed(self) -> Text {
  (exponent, number) = @figure()
  digits = "{number}"
  "{digits[..1]}.{digits[1..]}e{exponent}"
}

// Rounds up from half-way, less the one part in ten billion that NOTES.md gives.
fn nearest(numerator: Nat, denominator: Nat) -> Int {
  division = numerator.div_rem(denominator) else panic("the outcome is possible")
  below = Int(division.quotient.to_u64() else panic("it's at most 1,000"))
  half_way = denominator.mul(nat((2 * below + 1) * 5_000_000_000))
  if numerator.mul(nat(10_000_000_001)).compare(half_way) >= 0 { below + 1 } else { below }
}
