// What a report says with enough work and no ranking. report_limits.tests and report_ranking.tests
// have the rest.
import ./documents { Sample, random_document }
import ./model
import ./report_model { ModelReport }
import ./report_reader { notation_for, printed_combinations, report_lines }

test "combinations are in order of size, and then in the outline's order" {
  text = `
    a = fault b = fault c = fault d = fault e = fault
    outcome top = any { at least 2 { c, b, a }, e, d }
    `

  expect report_lines(text, 2)[5..16] == [
    "Single faults: 2",
    "  C1 e (1.2)",
    "  C2 d (1.3)",
    "",
    "Combinations of 2 faults: 3",
    "  C3 c (1.1.1)",
    "   + b (1.1.2)",
    "  C4 c (1.1.1)",
    "   + a (1.1.3)",
    "  C5 b (1.1.2)",
    "   + a (1.1.3)",
  ]
}

expect report_lines(`part p = fault b = fault outcome top = fault a = fault`, 1)[2]
  == "Defined, but not in the tree: b, a, part p"

test "from text to report, what's printed is what trying every set of faults finds" (seed: u32) {
  tree = model.random_tree(seed)
  all = model.combinations(tree)
  for max_size in 1..=4 {
    lines = report_lines(notation_for(tree), max_size)
    printed = printed_combinations(lines)
    expect printed.map(faults => faults.size).is_sorted()
    expect printed.map(faults => faults.sorted()).sorted()
      == all.filter(faults => faults.size <= max_size).sorted()

    is_cut_short = lines.any(line => line.contains("CUT SHORT by the size limit of {max_size} "))
    expect is_cut_short != lines.any(line => line.contains("The search is complete"))
    expect is_cut_short or printed.size == all.size
  }
}

fn expect_model_report(document: Sample, failed: [Text]) {
  var expected = ModelReport { failed: failed.first() }
  outcome = expected.add(document.outcome, "1")
  faults = expected.events.count(event => event is :fault)
  gates = expected.events.size - faults

  max_size = if faults <= 12 { 4 } else { 2 }  // The model tries every set of this many.
  lines = report_lines(document.text, max_size, failed: failed)
  sections = lines.split_where(line => line.is_empty()).map(section => copy section)
  var summary = copy sections[0]
  ending = sections[1]
  if expected.tree().failed is some(fault) {
    expect summary.remove(1)
      == "Already failed: {expected.titles[fault]} ({expected.numbers[fault]})"
  }

  expect summary[..2] == [
    "Outcome: {expected.titles[outcome]}",
    "The tree has {faults.with_noun("fault")} and {gates.with_noun("gate")}.",
  ]

  unused = summary[2..].flat_map(line => {
    names = line.strip_prefix("Defined, but not in the tree: ") else panic("an unknown line")
    names.split_text(", ").map(name => "{name}")
  })

  expect unused.sorted() == document.unused.sorted()

  if model.causes(expected.tree(), []) {
    expect ending == ["This fault alone causes the outcome."]
      and sections[2..] == [expected.outline]
    return
  }

  // A complete search stops at some size after which there's nothing.
  by_size = expected.sections(max_size)
  covered = if ending[0].starts_with("The search is complete") {
    sections.size - 3
  } else {
    max_size
  }

  expect sections[2..] == by_size[..covered] + [expected.outline]
  expect by_size[covered..].all(section => section[0].ends_with(": none"))
}

test "a random document's report is the one that's worked out by substitution" (seed: u32) {
  expect_model_report(random_document(seed), [])
}

test "so is its report with any one of its faults failed" (seed: u32, which: u16) {
  document = random_document(seed)
  names = document.outcome.names_where(cause => cause.is_fault())
  expect_model_report(document, [names[Int(which) % names.size]])
}
