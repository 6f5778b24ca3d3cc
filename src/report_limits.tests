// At any work limit, a report has all that it says it has, and is no longer than the limit allows.
import ./analysis { Request }
import ./job { Work }
import ./model
import ./notation { Document }
import ./parser
import ./report_reader { listing, notation_for, number_after, report_lines, some_fault }
import ./search { MaxSize }

// Expects that a report with this much work has all that it says it has, compared with the report
// `whole`, and that the caller is told of a limit exactly when the reader is.
fn expect_honest(document: Document, request: Request, whole: [Text]) -> Work {
  var lines = List<Text>()
  work = job.run(document, request, line => lines.push(line))
  expect (work == :ran_out) == lines.any(line => line.contains("CUT SHORT by the work limit"))
  if work == :enough { expect lines == whole }
  if lines.any(line => line.contains("nothing was searched")) { return work }

  covered = if lines.any(line => line.contains("Not even the search for single faults")) {
    0
  } else {
    number_after(lines, "The list is whole up to ") else request.max_size
  }

  first_untraced = number_after(lines, "by the work limit, from C") else Int.max_value()
  var promised = List<Text>(), size = 0, combination = 0
  for line in listing(whole) {
    if not line.starts_with(" ") { size += 1 }
    if line.starts_with("  C") { combination += 1 }
    is_untraced = line.contains("! Common cause") and combination >= first_untraced
    if size <= covered and not is_untraced { promised.push(line) }
  }

  expect listing(lines) == promised
  work
}

// Tries limits from none at all up to enough, and then closes in on the least that's enough.
fn expect_honest_at_any_limit(text: Str, max_size: MaxSize, failed: [Text] = []) {
  document = parser.parse(text)
  whole = report_lines(text, max_size, failed: failed)
  var low = 0, high = 0
  while expect_honest(document, Request { max_size, max_work: high, failed }, whole) == :ran_out {
    (low, high) = (high, high + 20 + high / 4)
  }

  while high - low > 1 {
    middle = (low + high) / 2
    match expect_honest(document, Request { max_size, max_work: middle, failed }, whole) {
      :ran_out => low = middle
      :enough => high = middle
    }
  }
}

test "wherever the work runs out, a report has all that it says it has" (seed: u32) {
  expect_honest_at_any_limit(notation_for(model.random_tree(seed)), 6)
}

test "with a failed fault too, a report has all that it says it has" (seed: u32, which: u8) {
  tree = model.random_tree(seed)
  expect_honest_at_any_limit(notation_for(tree), 6, ["e{some_fault(tree, which)}"])
}

test "a report says where tracing stopped, however its search ended" {
  // The 64 triples take longer to trace than to find, and the sets of six take longer still.
  faults = List.filled_by(8, n => "f{n} = fault").join(" ")
  text = "part p = any \{ {faults} } part q = at least 5 \{ {faults} }" + `
    outcome top = all { s = fault, s, any { all { a = new p, b = new p }, c = new q } }
    `

  expect_honest_at_any_limit(text, each(3, 6))
}

test "a report has all that it says it has when printing is what runs out of work" {
  faults = List.filled_by(4, n => "f{n} = fault").join(" ")
  long = "s".repeat(2_000)
  text =
    "part p = any \{ {faults} } outcome top = all \{ {long} = fault, {long}, a = new p, b = new p }"
  expect_honest_at_any_limit(text, 3)
}

test "a long description that the outline repeats counts as work each time" {
  text = "outcome top = any \{ s = fault \"{"x".repeat(100_000)}\" {"s ".repeat(1_000)} }"
  request = Request { max_size: 1, max_work: 100_000 }
  expect job.run(parser.parse(text), request, _ => {}) == :ran_out
}

// The bytes in a report. Common causes are apart, since they have their own allowance of work.
data Printed { causes: Int = 0, rest: Int = 0 }

fn measure(document: Document, max_work: Size) -> Printed {
  var printed = Printed {}
  _ = job.run(document, Request { max_size: 3, max_work }, line => {
    if line.trim_start().starts_with("!") {
      printed.causes += line.size
    } else {
      printed.rest += line.size
    }
  })

  printed
}

// In these, `<` and `>` enclose what may be deep, `$` may lengthen a name, and `?` may be a
// description. The first repeats a fault in the outline, the second in many combinations, and the
// third in many common causes.
fn repetitive_documents() -> List<Text> {
  faults = List.filled_by(300, n => "f{n} = fault")
  [
    "outcome top = any \{ <s$ = fault ?> {"s$ ".repeat(40_000)} }",
    "outcome top = all \{ <s$ = fault ?> a = new p, b = new p } part p = any \{ {faults.join(" ")} }",
    "outcome top = all \{ <all \{ s$ = fault {"s$ ".repeat(500)} }> a = new p, b = new p } "
      + "part p = any \{ {faults[..12].join(" ")} }",
  ]
}

test "whatever is long and wherever it's repeated, a report has at most 120 bytes a step" {
  shape = each(0..3)
  (depth, name, description) = each((600, 0, 0), (0, 1_000, 0), (0, 0, 1_000))
  text = repetitive_documents()[shape]
    .replace("<", "any \{ ".repeat(depth))
    .replace(">", " }".repeat(depth))
    .replace("$", "x".repeat(name))
    .replace("?", "\"{"x".repeat(description)}\"")

  // Try the limits that are just too low for the whole report.
  document = parser.parse(text)
  whole = measure(document, 10_000_000)
  for bytes in [whole.causes, whole.rest] {
    max_work = max(bytes / 121, 10)
    printed = measure(document, max_work)
    expect max(printed.causes, printed.rest) <= 120 * max_work
  }
}
