fn written(text: Str) -> Probability { parse(text) else panic("{text} is a probability") }

fn printed(text: Str) -> Text { "{written(text).figure()}" }

test "a probability can be spelled in many ways" {
  zeros = "0".repeat(400)
  text = each("0.002", "2e-3", "2.0E-03", "00.0020", "0.0002e+1", "0.0002e1", "2000e-6", "0.002e-0")
  expect printed(text) == "2.00e-3"
  for long in ["2e-{zeros}3", "2{zeros}e-403", "0.{zeros}2e398", "0.002{zeros}"] {
    expect written(long) == written(text)
  }
}

test "anything but digits, a fraction and an exponent is refused" {
  expect parse(each("", ".5", "1.", "1.e-3", "0.1.2", "-0.5", "+0.5", "0_1", "0x1", "nan")) is none
  expect parse(each("e-3", "1e", "1e-", "1e--3", "1e+-3", "1e-3.0", "1e-1e-1", "1e-1_0")) is none
}

test "the range is from 1e-30 to 1, exactly" {
  (zeros, nines) = ("0".repeat(60), "9".repeat(60))
  expect printed(each("1", "1.000", "10e-1", "0.1e1")) == "1.00e0"
  expect printed("0.{nines}") == "1.00e0"
  expect printed("1e-30") == "1.00e-30"
  for text in ["1.{zeros}1", "0.{nines}e-30", "1e{nines}", "1e-{nines}"] {
    expect parse(text) is none
  }

  for text in [
    "0", "0.0e-3", "2", "10", "1e1", "10e9223372036854775807", "0.01e-9223372036854775807",
  ] {
    expect parse(text) is none
  }
}

test "a figure is the nearest, with halves up" {
  expect printed("1.125e-4") == "1.13e-4" and printed("0.1005") == "1.01e-1"
  expect printed("1.124999998e-4") == "1.12e-4"
  expect printed("9.995e-7") == "1.00e-6" and printed("9.99499998e-7") == "9.99e-7"
  expect printed("0.9995") == "1.00e0"
}

test "a product keeps 25 digits" {
  nines = written("0.{"9".repeat(25)}")
  expect nines.times(nines) == written("0.{"9".repeat(24)}8")
  expect nines.times(certain) == nines and certain.times(nines) == nines
  expect written("0.015").times(written("0.0075")) == written("1.125e-4")
}

test "a product never becomes too small to print" {
  var product = written("0.25")
  for _ in 0..1_000 { product = product.times(written("1e-30")) }
  expect "{product.figure()}" == "2.50e-30001"
}

test "sums and distances line up their digits" {
  expect written("0.95").plus(written("0.05")) == certain
  expect written("2e-30").plus(written("1e-6")) == written("1.{"0".repeat(23)}2e-6")
  expect written("0.{"9".repeat(24)}").complement() == written("1e-24")
  expect certain.complement() == impossible and impossible.complement() == certain

  tiny = written("1e-30").times(written("3e-30"))
  expect tiny.plus(impossible) == tiny and impossible.plus(tiny) == tiny
  expect tiny.times(impossible) == impossible and tiny.complement() == certain
}

test "a share is the nearest, with halves up" {
  whole = written("2e-20")
  expect written("1e-23").thousandths_of(whole) == 1
  expect written("0.999999998e-23").thousandths_of(whole) == 0
  expect whole.thousandths_of(whole) == 1_000 and impossible.thousandths_of(whole) == 0
}

test "a true half is rounded up, though digits were lost on the way to it" {
  var product = written("0.1125")
  for _ in 0..100 { product = product.times(written("0.5")) }
  for _ in 0..100 { product = product.times(written("0.2")) }
  expect product.digits < written("0.1125").digits and "{product.figure()}" == "1.13e-101"
}
