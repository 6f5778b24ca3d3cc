import ./common_causes { CommonCause }
import ./documents { Cause, Sample, random_document }
import ./exact { Exact }
import ./job { Work }
import ./model
import ./notation { Document, Mistake }
import ./parser
import ./ranking
import ./search { MaxSize }
import ./tree { Event, EventId, Tree }

fn report_lines(
  text: Str,
  max_size: MaxSize,
  rank: ranking.Count? = none,
  failed: [Text] = [],
) -> List<Text> {
  var lines = List<Text>()
  request = Request { max_size, max_work: 1_000_000, rank, failed }
  work = job.run(parser.parse(text), request, line => lines.push(line))
  expect work == :enough
  lines
}

test "combinations are in order of size, and then in the outline's order" {
  text = `
    a = fault b = fault c = fault d = fault e = fault
    outcome top = any { at least 2 { c, b, a }, e, d }
    `

  expect report_lines(text, 2)[5..16] == [
    "Single faults: 2",
    "  C1 e (1.2)",
    "  C2 d (1.3)",
    "",
    "Combinations of 2 faults: 3",
    "  C3 c (1.1.1)",
    "   + b (1.1.2)",
    "  C4 c (1.1.1)",
    "   + a (1.1.3)",
    "  C5 b (1.1.2)",
    "   + a (1.1.3)",
  ]
}

expect report_lines(`part p = fault b = fault outcome top = fault a = fault`, 1)[2]
  == "Defined, but not in the tree: b, a, part p"

// Event n is named `e` and its number.
fn notation_for(tree: Tree, probabilities: [Exact] = []) -> Text {
  var text = ""
  for id, event in tree.events {
    if id == tree.events.size - 1 { text.add("outcome ") }
    text.add(match event {
      :fault if not probabilities.is_empty() => "e{id} = fault @ {probabilities[id].written()}\n"
      :fault => "e{id} = fault\n"
      :gate(gate) => {
        inputs = gate.inputs.map(input => "e{input}").join(" ")
        "e{id} = at least {gate.needed} \{ {inputs} }\n"
      }
    })
  }

  text
}

// Reads the combinations back from lines such as "  C2 e5 (1.1)" and "   + e7 (1.2)", and checks
// each one's number, each fault's place in the outline, and that those places are in order.
fn printed_combinations(lines: [Text]) -> List<List<Size>> {
  var combinations = List<List<Size>>(), places = List<List<List<Int>>>()
  for line in lines {
    [margin, name, place] = line.words().list() else continue
    if not place.starts_with("(") { continue }

    if margin != "+" {
      combinations.push([])
      places.push([])
      expect margin == "C{combinations.size}"
    }

    number = place.trim_chars(ascii_set("()"))
    expect lines.any(entry => entry.contains(" {number} {name} [fault"))
    places[places.size - 1].push(
      number.split('.').map(step => step.to_int() else panic("a number"))
    )
    combinations[combinations.size - 1].push(Size(name[1..].to_int() else panic("a number")))
  }

  expect places == places.map(faults => faults.sorted()).sorted_by(faults => (faults.size, faults))
  combinations
}

test "from text to report, what's printed is what trying every set of faults finds" (seed: u32) {
  tree = model.random_tree(seed)
  all = model.combinations(tree)
  for max_size in 1..=4 {
    lines = report_lines(notation_for(tree), max_size)
    printed = printed_combinations(lines)
    expect printed.map(faults => faults.size).is_sorted()
    expect printed.map(faults => faults.sorted()).sorted()
      == all.filter(faults => faults.size <= max_size).sorted()

    is_cut_short = lines.any(line => line.contains("CUT SHORT by the size limit of {max_size} "))
    expect is_cut_short != lines.any(line => line.contains("The search is complete"))
    expect is_cut_short or printed.size == all.size
  }
}

// A report that's worked out from a substituted tree, in which only a name says what's shared.
// All the lists but `outline` are by event.
type ModelReport {
  events: List<Event> = [],
  names: List<Text?> = [],
  titles: List<Text> = [],
  numbers: List<Text> = [],
  first_lines: List<Size> = [],
  outline: List<Text> = ["Outline"],
  failed: Text? = none,
}

fn ModelReport.add(edit self, cause: Cause, number: Str) -> EventId {
  label = cause.label
  heading = match (label.name, label.description) {
    (some(name), some(description)) => "{name}: {description}"
    (name, description) => name else description else ""
  }

  start = "  ".repeat(number.count(".") + 1) + "{number} {heading}".trim_end()
  if label.name is not none and @names.find(label.name) is some(known) {
    edit first = @outline[@first_lines[known]]
    if not first.ends_with(", shared]") { first = first.replace("]", ", shared]") }
    @outline.push("{start} [shared, see {@numbers[known]}]")
    return known
  }

  instance = if label.part is some(part) { "instance of {part}, " } else { "" }
  kind = match label.rule {
    none => if label.name == @failed { "fault, FAILED" } else { "fault" }
    some(:all_of) => "ALL of"
    some(:any_of) => "ANY of"
    some(:at_least(_)) => "AT LEAST {cause.needed} of"
  }

  first_line = @outline.size
  @outline.push("{start} [{instance}{kind}]")
  var inputs = List<EventId>()
  for input in cause.inputs { inputs.push(@add(input, "{number}.{inputs.size + 1}")) }

  @events.push(if inputs.is_empty() { :fault } else { model.gate(cause.needed, inputs) })
  @names.push(label.name)
  @titles.push(heading)
  @numbers.push(number)
  @first_lines.push(first_line)
  @events.size - 1
}

fn ModelReport.tree(self) -> Tree {
  name = @failed else return Tree { events: @events }
  Tree { events: @events, failed: @names.find(name) }
}

// Returns a section for each size up to `max_size`.
fn ModelReport.sections(self, max_size: Int) -> List<List<Text>> {
  tree = @tree()
  all = model.combinations(tree, max_size).sorted()
  var sections = List<List<Text>>(), listed = 0
  for size in 1..=max_size {
    combinations = all.filter(faults => faults.size == size)
    count = if combinations.is_empty() { "none" } else { combinations.size.with_commas() }
    var lines: List<Text> = [
      if size == 1 { "Single faults: {count}" } else { "Combinations of {size} faults: {count}" },
    ]
    for faults in combinations {
      listed += 1
      indent = " ".repeat("  {listed}".size)
      for fault in faults {
        margin = if fault == faults[0] { "  C{listed}" } else { "{indent}+" }
        lines.push("{margin} {@titles[fault]} ({@numbers[fault]})")
      }

      for cause in model.common_causes(tree, faults) { lines.push("{indent}! {@explain(cause)}") }
    }

    sections.push(lines)
  }

  sections
}

fn ModelReport.explain(self, cause: CommonCause) -> Text {
  gate = @numbers[cause.gate]
  var text = "Common cause: {@names[cause.fault] else panic("faults have names")} is behind"
  for at, input in cause.inputs {
    separator = if at == 0 { "" } else if at == cause.inputs.size - 1 { " and" } else { "," }
    text.add("{separator} {gate}.{input + 1}")
  }

  "{text}, which gate {gate} counts as separate."
}

fn expect_model_report(document: Sample, failed: [Text]) {
  var expected = ModelReport { failed: failed.first() }
  outcome = expected.add(document.outcome, "1")
  faults = expected.events.count(event => event is :fault)
  gates = expected.events.size - faults

  max_size = if faults <= 12 { 4 } else { 2 }  // The model tries every set of this many.
  lines = report_lines(document.text, max_size, failed: failed)
  sections = lines.split_where(line => line.is_empty()).map(section => copy section)
  var summary = copy sections[0]
  ending = sections[1]
  if expected.tree().failed is some(fault) {
    expect summary.remove(1)
      == "Already failed: {expected.titles[fault]} ({expected.numbers[fault]})"
  }

  expect summary[..2] == [
    "Outcome: {expected.titles[outcome]}",
    "The tree has {faults.with_noun("fault")} and {gates.with_noun("gate")}.",
  ]

  unused = summary[2..].flat_map(line => {
    names = line.strip_prefix("Defined, but not in the tree: ") else panic("an unknown line")
    names.split_text(", ").map(name => "{name}")
  })

  expect unused.sorted() == document.unused.sorted()

  if model.causes(expected.tree(), []) {
    expect ending == ["This fault alone causes the outcome."]
      and sections[2..] == [expected.outline]
    return
  }

  // A complete search stops at some size after which there's nothing.
  by_size = expected.sections(max_size)
  covered = if ending[0].starts_with("The search is complete") {
    sections.size - 3
  } else {
    max_size
  }

  expect sections[2..] == by_size[..covered] + [expected.outline]
  expect by_size[covered..].all(section => section[0].ends_with(": none"))
}

test "a random document's report is the one that's worked out by substitution" (seed: u32) {
  expect_model_report(random_document(seed), [])
}

fn fault_names(cause: Cause) -> List<Text> {
  if cause.inputs.is_empty() { return [cause.label.name else panic("faults have names")] }
  cause.inputs.flat_map(input => fault_names(input))
}

test "so is its report with any one of its faults failed" (seed: u32, which: u16) {
  document = random_document(seed)
  names = fault_names(document.outcome)
  expect_model_report(document, [names[Int(which) % names.size]])
}

// Returns the number that follows these words in a report.
fn number_after(lines: [Text], words: Str) -> Int? {
  rest = try lines.join("\n").cut_text(words).1.map(text => "{text}")
  rest.cut(' ').0.to_int()
}

// Expects that a report with this much work has all that it says it has, compared with the report
// `whole`, and that the caller is told of a limit exactly when the reader is.
fn expect_honest(document: Document, request: Request, whole: [Text]) -> Work {
  var lines = List<Text>()
  work = job.run(document, request, line => lines.push(line))
  expect (work == :ran_out) == lines.any(line => line.contains("CUT SHORT by the work limit"))
  if work == :enough { expect lines == whole }
  if lines.any(line => line.contains("nothing was searched")) { return work }

  covered = if lines.any(line => line.contains("Not even the search for single faults")) {
    0
  } else {
    number_after(lines, "The list is whole up to ") else request.max_size
  }

  first_untraced = number_after(lines, "by the work limit, from C") else Int.max_value()
  var promised = List<Text>(), size = 0, combination = 0
  for line in listing(whole) {
    if not line.starts_with(" ") { size += 1 }
    if line.starts_with("  C") { combination += 1 }
    is_untraced = line.contains("! Common cause") and combination >= first_untraced
    if size <= covered and not is_untraced { promised.push(line) }
  }

  expect listing(lines) == promised
  work
}

// Returns the headings and the combinations.
fn listing(lines: [Text]) -> List<Text> {
  sections = lines.split_where(line => line.is_empty())
  sections[2..sections.size - 1].flat_map(section => copy section)
}

// Tries limits from none at all up to enough, and then closes in on the least that's enough.
fn expect_honest_at_any_limit(text: Str, max_size: MaxSize, failed: [Text] = []) {
  document = parser.parse(text)
  whole = report_lines(text, max_size, failed: failed)
  var low = 0, high = 0
  while expect_honest(document, Request { max_size, max_work: high, failed }, whole) == :ran_out {
    (low, high) = (high, high + 20 + high / 4)
  }

  while high - low > 1 {
    middle = (low + high) / 2
    match expect_honest(document, Request { max_size, max_work: middle, failed }, whole) {
      :ran_out => low = middle
      :enough => high = middle
    }
  }
}

test "wherever the work runs out, a report has all that it says it has" (seed: u32) {
  expect_honest_at_any_limit(notation_for(model.random_tree(seed)), 6)
}

// Picks one of the faults that lead to the outcome.
fn some_fault(tree: Tree, which: u8) -> EventId {
  faults = report_lines(notation_for(tree), 1).filter_map(line => fault_entry(line)?.1)
  faults[Int(which) % faults.size]
}

test "with a failed fault too, a report has all that it says it has" (seed: u32, which: u8) {
  tree = model.random_tree(seed)
  expect_honest_at_any_limit(notation_for(tree), 6, ["e{some_fault(tree, which)}"])
}

test "a report says where tracing stopped, however its search ended" {
  // The 64 triples take longer to trace than to find, and the sets of six take longer still.
  faults = List.filled_by(8, n => "f{n} = fault").join(" ")
  text = "part p = any \{ {faults} } part q = at least 5 \{ {faults} }" + `
    outcome top = all { s = fault, s, any { all { a = new p, b = new p }, c = new q } }
    `

  expect_honest_at_any_limit(text, each(3, 6))
}

test "a report has all that it says it has when printing is what runs out of work" {
  faults = List.filled_by(4, n => "f{n} = fault").join(" ")
  long = "s".repeat(2_000)
  text =
    "part p = any \{ {faults} } outcome top = all \{ {long} = fault, {long}, a = new p, b = new p }"
  expect_honest_at_any_limit(text, 3)
}

test "a long description that the outline repeats counts as work each time" {
  text = "outcome top = any \{ s = fault \"{"x".repeat(100_000)}\" {"s ".repeat(1_000)} }"
  request = Request { max_size: 1, max_work: 100_000 }
  expect job.run(parser.parse(text), request, _ => {}) == :ran_out
}

// The bytes in a report. Common causes are apart, since they have their own allowance of work.
data Printed { causes: Int = 0, rest: Int = 0 }

fn measure(document: Document, max_work: Size) -> Printed {
  var printed = Printed {}
  _ = job.run(document, Request { max_size: 3, max_work }, line => {
    if line.trim_start().starts_with("!") {
      printed.causes += line.size
    } else {
      printed.rest += line.size
    }
  })

  printed
}

// In these, `<` and `>` enclose what may be deep, `$` may lengthen a name, and `?` may be a
// description. The first repeats a fault in the outline, the second in many combinations, and the
// third in many common causes.
fn repetitive_documents() -> List<Text> {
  faults = List.filled_by(300, n => "f{n} = fault")
  [
    "outcome top = any \{ <s$ = fault ?> {"s$ ".repeat(40_000)} }",
    "outcome top = all \{ <s$ = fault ?> a = new p, b = new p } part p = any \{ {faults.join(" ")} }",
    "outcome top = all \{ <all \{ s$ = fault {"s$ ".repeat(500)} }> a = new p, b = new p } "
      + "part p = any \{ {faults[..12].join(" ")} }",
  ]
}

test "whatever is long and wherever it's repeated, a report has at most 120 bytes a step" {
  shape = each(0..3)
  (levels, name, description) = each((600, 0, 0), (0, 1_000, 0), (0, 0, 1_000))
  text = repetitive_documents()[shape]
    .replace("<", "any \{ ".repeat(levels))
    .replace(">", " }".repeat(levels))
    .replace("$", "x".repeat(name))
    .replace("?", "\"{"x".repeat(description)}\"")

  // Try the limits that are just too low for the whole report.
  document = parser.parse(text)
  whole = measure(document, 10_000_000)
  for bytes in [whole.causes, whole.rest] {
    max_work = max(bytes / 121, 10)
    printed = measure(document, max_work)
    expect max(printed.causes, printed.rest) <= 120 * max_work
  }
}

test "the likeliest combinations go by their printed figures, and then by their numbers" {
  text = `
    outcome top = any {
      a = fault @ 0.01126, b = fault @ 0.009, c = fault @ 0.01134
      all { d = fault @ 0.2, e = fault @ 0.5, d }
    }
    `

  lines = report_lines(text, 2, rank: 3)
  expect lines.join("\n").contains(
    "\n\nLikeliest listed combinations:\n  C4 1.00e-1 d + e\n  C1 1.13e-2 a\n  C3 1.13e-2 c\n\n"
  )

  expect lines.last_items(3).map(line => line.trim()) == [
    "1.4.1 d [fault, 2.00e-1, shared]",
    "1.4.2 e [fault, 5.00e-1]",
    "1.4.3 d [shared, see 1.4.1]",
  ]
}

fn faults_with_no_probability(cause: Cause) -> List<Text> {
  if cause.inputs.is_empty() and cause.label.probability is none {
    return [cause.label.name else panic("faults have names")]
  }

  cause.inputs.flat_map(input => faults_with_no_probability(input))
}

test "ranking refuses the outline's first fault with no probability, and no unused one" (
  seed: u32,
) {
  document = random_document(seed, rated_share: 0.7)
  if faults_with_no_probability(document.outcome).first() is some(name) {
    expect report_lines(document.text, 1, rank: 1) fails Mistake(mistake)
      and mistake.message.starts_with("`{name}` has no probability")
  } else {
    expect report_lines(document.text, 1, rank: 1) succeeds
  }
}

// Works out the three blocks by exact fractions, for a tree whose report without them is `plain`.
fn model_blocks(tree: Tree, probabilities: [Exact], plain: [Text], count: Int) -> List<List<Text>> {
  var likeliest = List<(Int, Int, Int, Text)>()
  for index, faults in printed_combinations(plain) {
    product = exact.product(faults.map(fault => probabilities[fault]))
    (exponent, digits) = product.figure()
    names = faults.map(fault => "e{fault}").join(" + ")
    likeliest.push((-exponent, -digits, index, "  C{index + 1} {product.printed()} {names}"))
  }

  var important = List<(Int, Int, Text)>()
  for index, line in plain {
    if line.contains("FAILED") { continue }
    (number, fault) = fault_entry(line) else continue
    share = exact.share(tree, probabilities, fault)
    text = "  {(F64(share) / 10.0).to_fixed(1)}% e{fault} ({number})"
    if not text.starts_with("  0.0%") { important.push((-share, index, text)) }
  }

  [
    ["", "Probability of the outcome: {exact.outcome(tree, probabilities).printed()}"],
    block(
      "Likeliest listed combinations:",
      likeliest.sorted().first_items(count).map(row => row.3),
    ),
    block("Faults that matter most:", important.sorted().first_items(count).map(row => row.2)),
  ]
}

fn block(heading: Str, rows: List<Text>) -> List<Text> {
  start: List<Text> = ["", "{heading}{if rows.is_empty() { " none" } else { "" }}"]
  start + rows
}

// Returns the number and the event in an outline's line such as "1.2 e7 [fault]".
fn fault_entry(line: Str) -> (Text, EventId)? {
  if not line.contains("[fault") { return none }
  words = line.words().list()
  (words[0], Size(words[1][1..].to_int() else panic("a number")))
}

// Puts the blocks after the lines on how far the search got, and the probabilities in the outline.
fn with_ranking(plain: [Text], blocks: List<Text>, probabilities: [Exact]) -> List<Text> {
  var lines = List<Text>(), blanks = 0
  for line in plain {
    if line.is_empty() { blanks += 1 }
    if line.is_empty() and blanks == 2 { lines.extend(blocks) }
    lines.push(match fault_entry(line) {
      some((_, fault)) if not line.contains("FAILED") =>
        line.replace("[fault", "[fault, {probabilities[fault].printed()}")
      else => line
    })
  }

  lines
}

test "at any limits, ranking adds the exact figures to a report, and changes nothing else" (
  seed: u32,
  size: u8,
  length: u8,
) {
  tree = model.random_tree(seed)
  probabilities = exact.random_probabilities(tree, seed)
  document = parser.parse(notation_for(tree, probabilities))
  rank = 1 + Int(length) % 12
  for max_work in [150, 300, 600, 1_000_000] {
    request = Request { max_size: 1 + size % 5, max_work }
    var plain = List<Text>(), lines = List<Text>()
    plain_work = job.run(document, request, line => plain.push(line))
    work = job.run(document, Request { ..request, rank }, line => lines.push(line))
    if plain[1].contains("too large to expand") {
      expect lines == plain and work == :ran_out
      continue
    }

    var blocks = model_blocks(tree, probabilities, plain, rank)
    cut_short = "The outcome's probability was CUT SHORT by the work limit: raise --max-work."
    is_cut_short = max_work < 1_000_000 and lines.has(cut_short)
    if is_cut_short { blocks = [["", cut_short], blocks[1]] }
    expect lines == with_ranking(plain, blocks.flat_map(rows => rows), probabilities)
    expect work == if is_cut_short { :ran_out } else { plain_work }
  }
}

test "ranking takes a failed fault as certain, whatever is written for it" (seed: u32, which: u8) {
  tree = model.random_tree(seed)
  fault = some_fault(tree, which)
  var probabilities = exact.random_probabilities(tree, seed)
  text = notation_for(tree, probabilities)
  plain = report_lines(text, 3, failed: ["e{fault}"])

  probabilities[fault] = exact.product([])
  blocks = if model.causes(tree, [fault]) {
    List<List<Text>>()
  } else {
    model_blocks(tree, probabilities, plain, 9)
  }

  expect report_lines(text, 3, rank: 9, failed: ["e{fault}"])
    == with_ranking(plain, blocks.flat_map(rows => rows), probabilities)
}

test "no fault matters if the outcome is certain without it" {
  lines = report_lines(`outcome top = any { a = fault @ 1, b = fault @ 1 }`, 1, rank: 5)
  expect lines.has("Probability of the outcome: 1.00e0")
  expect lines.has("Faults that matter most: none")
}
