// Slow, plain models of a report and of its ranking. They use none of the program's code.
import ./common_causes { CommonCause }
import ./documents { Cause }
import ./exact { Exact }
import ./model
import ./report_reader { fault_entry, printed_combinations }
import ./tree { Event, EventId, Tree }

// A report that's worked out from a substituted tree, in which only a name says what's shared.
// All the lists but `outline` are by event.
pub data ModelReport {
  events: List<Event> = [],
  names: List<Text?> = [],
  titles: List<Text> = [],
  numbers: List<Text> = [],
  first_lines: List<Size> = [],
  outline: List<Text> = ["Outline"],
  failed: Text? = none,
}

pub fn ModelReport.add(edit self, cause: Cause, number: Str) -> EventId {
  label = cause.label
  heading = match (label.name, label.description) {
    (some(name), some(description)) => "{name}: {description}"
    (name, description) => name else description else ""
  }

  start = "  ".repeat(number.count(".") + 1) + "{number} {heading}".trim_end()
  if label.name is not none and @names.find(label.name) is some(known) {
    edit first = @outline[@first_lines[known]]
    if not first.ends_with(", shared]") { first = first.replace("]", ", shared]") }
    @outline.push("{start} [shared, see {@numbers[known]}]")
    return known
  }

  instance = if label.part is some(part) { "instance of {part}, " } else { "" }
  kind = match label.rule {
    none => if label.name == @failed { "fault, FAILED" } else { "fault" }
    some(:all_of) => "ALL of"
    some(:any_of) => "ANY of"
    some(:at_least(_)) => "AT LEAST {cause.needed} of"
  }

  first_line = @outline.size
  @outline.push("{start} [{instance}{kind}]")
  var inputs = List<EventId>()
  for input in cause.inputs { inputs.push(@add(input, "{number}.{inputs.size + 1}")) }

  @events.push(if inputs.is_empty() { :fault } else { model.gate(cause.needed, inputs) })
  @names.push(label.name)
  @titles.push(heading)
  @numbers.push(number)
  @first_lines.push(first_line)
  @events.size - 1
}

pub fn ModelReport.tree(self) -> Tree {
  name = @failed else return Tree { events: @events }
  Tree { events: @events, failed: @names.find(name) }
}

// Returns a section for each size up to `max_size`.
pub fn ModelReport.sections(self, max_size: Int) -> List<List<Text>> {
  tree = @tree()
  all = model.combinations(tree, max_size).sorted()
  var sections = List<List<Text>>(), listed = 0
  for size in 1..=max_size {
    combinations = all.filter(faults => faults.size == size)
    count = if combinations.is_empty() { "none" } else { combinations.size.with_commas() }
    var lines: List<Text> = [
      if size == 1 { "Single faults: {count}" } else { "Combinations of {size} faults: {count}" },
    ]
    for faults in combinations {
      listed += 1
      indent = " ".repeat("  {listed}".size)
      for fault in faults {
        margin = if fault == faults[0] { "  C{listed}" } else { "{indent}+" }
        lines.push("{margin} {@titles[fault]} ({@numbers[fault]})")
      }

      for cause in model.common_causes(tree, faults) { lines.push("{indent}! {@explain(cause)}") }
    }

    sections.push(lines)
  }

  sections
}

fn ModelReport.explain(self, cause: CommonCause) -> Text {
  gate = @numbers[cause.gate]
  var text = "Common cause: {@names[cause.fault] else panic("faults have names")} is behind"
  for at, input in cause.inputs {
    separator = if at == 0 { "" } else if at == cause.inputs.size - 1 { " and" } else { "," }
    text.add("{separator} {gate}.{input + 1}")
  }

  "{text}, which gate {gate} counts as separate."
}

// Works out the three blocks by exact fractions, for a tree whose report without them is `plain`.
pub fn model_blocks(
  tree: Tree,
  probabilities: [Exact],
  plain: [Text],
  count: Int,
) -> List<List<Text>> {
  var likeliest = List<(Int, Int, Int, Text)>()
  for index, faults in printed_combinations(plain) {
    product = exact.product(faults.map(fault => probabilities[fault]))
    (exponent, digits) = product.figure()
    names = faults.map(fault => "e{fault}").join(" + ")
    likeliest.push((-exponent, -digits, index, "  C{index + 1} {product.printed()} {names}"))
  }

  var important = List<(Int, Int, Text)>()
  for index, line in plain {
    if line.contains("FAILED") { continue }
    (number, fault) = fault_entry(line) else continue
    share = exact.share(tree, probabilities, fault)
    text = "  {(F64(share) / 10.0).to_fixed(1)}% e{fault} ({number})"
    if not text.starts_with("  0.0%") { important.push((-share, index, text)) }
  }

  [
    ["", "Probability of the outcome: {exact.outcome(tree, probabilities).printed()}"],
    block(
      "Likeliest listed combinations:",
      likeliest.sorted().first_items(count).map(row => row.3),
    ),
    block("Faults that matter most:", important.sorted().first_items(count).map(row => row.2)),
  ]
}

fn block(heading: Str, rows: List<Text>) -> List<Text> {
  start: List<Text> = ["", "{heading}{if rows.is_empty() { " none" } else { "" }}"]
  start + rows
}

// Puts the blocks after the lines on how far the search got, and the probabilities in the outline.
pub fn with_ranking(plain: [Text], blocks: List<Text>, probabilities: [Exact]) -> List<Text> {
  var lines = List<Text>(), blanks = 0
  for line in plain {
    if line.is_empty() { blanks += 1 }
    if line.is_empty() and blanks == 2 { lines.extend(blocks) }
    lines.push(match fault_entry(line) {
      some((_, fault)) if not line.contains("FAILED") =>
        line.replace("[fault", "[fault, {probabilities[fault].printed()}")
      else => line
    })
  }

  lines
}
