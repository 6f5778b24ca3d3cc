// Probabilities, in decimal floating point. An F64 won't do: eleven faults of 1e-30 are too
// unlikely for it, and the rounding over millions of faults could reach a printed digit.

// An operation is off by about one part in 10^24, so it would take billions of faults for the
// errors to add up to the margin that `rounded` allows.
const precision = 25

const powers_of_ten: List<i128> =
  List.filled_by(precision, power => { i128(10.pow(power / 2)) * 10.pow(power - power / 2) })

const unit = powers_of_ten[precision - 1]
const root_of_unit = powers_of_ten[(precision - 1) / 2]
const lowest_written_exponent = -30

// This is `digits / unit * 10^exponent`.
pub type Probability { digits: i128, exponent: Int } where digits == 0 or unit <= digits < 10 * unit

pub const impossible = Probability { digits: 0, exponent: 0 }
pub const certain = Probability { digits: unit, exponent: 0 }

// A probability as it's printed: 1.25e-4 has 125 hundredths.
pub data Figure { exponent: Int, hundredths: Int } where 100 <= hundredths <= 999

// Reads a number such as `0.002` or `2.0E-03`. Returns none unless it's from 1e-30 to 1.
pub fn parse(text: Str) -> Probability? {
  lower = text.lower_ascii()
  (number, power) = lower.cut('e')
  (whole, fraction) = number.cut('.')
  if not is_digits(whole) or not is_digits(fraction else "0") { return none }

  all_digits = "{whole}{fraction else ""}"
  first = try all_digits.bytes.find_where(digit => digit != '0')
  significant = all_digits.trim_chars("0")
  shift = try (power else "0").to_int()
  exponent = try shift.checked_add(whole.size - 1 - first)
  is_one = exponent == 0 and significant == "1"
  if not (lowest_written_exponent <= exponent < 0 or is_one) { return none }

  var digits: i128 = 0
  for digit in significant.first_bytes(precision).pad_end(precision, '0').bytes {
    digits = digits * 10 + (digit - '0')
  }

  Probability { digits, exponent }
}

fn is_digits(text: Str) -> Bool {
  not text.is_empty() and text.bytes.all(byte => byte.is_digit())
}

pub fn Probability.times(self, other: Probability) -> Probability {
  // The whole product wouldn't fit in an i128, so it's made in two halves.
  high = @digits / root_of_unit
  low = @digits - high * root_of_unit
  product = (high * other.digits + low * other.digits / root_of_unit) / root_of_unit
  normalized(product, @exponent + other.exponent)
}

pub fn Probability.plus(self, other: Probability) -> Probability {
  (mine, theirs, exponent) = aligned(self, other)
  normalized(mine + theirs, exponent)
}

// The error in this is small beside the larger of the two, but needn't be beside the result.
pub fn Probability.distance_to(self, other: Probability) -> Probability {
  (mine, theirs, exponent) = aligned(self, other)
  normalized((mine - theirs).abs(), exponent)
}

pub fn Probability.complement(self) -> Probability { @distance_to(certain) }

// Returns the digits of each at the larger one's exponent, and that exponent.
fn aligned(a: Probability, b: Probability) -> (i128, i128, Int) {
  if a.digits == 0 { return (0, b.digits, b.exponent) }
  if b.digits == 0 { return (a.digits, 0, a.exponent) }

  exponent = max(a.exponent, b.exponent)
  (a.shifted(exponent - a.exponent), b.shifted(exponent - b.exponent), exponent)
}

fn Probability.shifted(self, places: Size) -> i128 {
  if places < precision { @digits / powers_of_ten[places] } else { 0 }
}

// `digits` may have too few digits, or one too many.
fn normalized(digits: i128, exponent: Int) -> Probability {
  if digits == 0 { return impossible }
  if digits >= 10 * unit {
    return Probability { digits: digits / 10, exponent: exponent + 1 }
  }

  var places = 0
  while digits * powers_of_ten[places] < unit { places += 1 }
  Probability { digits: digits * powers_of_ten[places], exponent: exponent - places }
}

// `whole` can't be `impossible`.
pub fn Probability.thousandths_of(self, whole: Probability) -> Int {
  (numerator, denominator, _) = aligned(self, whole)
  rounded(numerator * 1_000, denominator)
}

// `impossible` has no figure. It needs none, since every fault may occur, and so every gate may.
pub fn Probability.figure(self) -> Figure {
  hundredths = rounded(@digits * 100, unit)
  if hundredths == 1_000 { return Figure { exponent: @exponent + 1, hundredths: 100 } }
  Figure { exponent: @exponent, hundredths }
}

pub Figure is Shown {
  fn text(self) -> Text {
    "{@hundredths / 100}.{(@hundredths % 100).zero_pad(2)}e{@exponent}"
  }
}

// Divides to the nearest whole number, with halves up. A true half may have lost its last digits on
// the way here, so there's a margin of one part in ten billion.
fn rounded(numerator: i128, denominator: i128) -> Int {
  margin = numerator / 10_000_000_000
  Int((numerator + margin + denominator / 2) / denominator)
}
