// What --rank adds to a report.
import ./analysis { Request }
import ./documents { random_document }
import ./exact
import ./job
import ./model
import ./notation { Mistake }
import ./parser
import ./report_model { model_blocks, with_ranking }
import ./report_reader { notation_for, report_lines, some_fault }

test "the likeliest combinations go by their printed figures, and then by their numbers" {
  text = `
    outcome top = any {
      a = fault @ 0.01126, b = fault @ 0.009, c = fault @ 0.01134
      all { d = fault @ 0.2, e = fault @ 0.5, d }
    }
    `

  lines = report_lines(text, 2, rank: 3)
  expect lines.join("\n").contains(
    "\n\nLikeliest listed combinations:\n  C4 1.00e-1 d + e\n  C1 1.13e-2 a\n  C3 1.13e-2 c\n\n"
  )

  expect lines.last_items(3).map(line => line.trim()) == [
    "1.4.1 d [fault, 2.00e-1, shared]",
    "1.4.2 e [fault, 5.00e-1]",
    "1.4.3 d [shared, see 1.4.1]",
  ]
}

test "no fault matters if the outcome is certain without it" {
  lines = report_lines(`outcome top = any { a = fault @ 1, b = fault @ 1 }`, 1, rank: 5)
  expect lines.has("Probability of the outcome: 1.00e0")
  expect lines.has("Faults that matter most: none")
}

test "ranking refuses the outline's first fault with no probability, and no unused one" (
  seed: u32,
) {
  document = random_document(seed, rated_share: 0.7)
  unrated =
    document.outcome.names_where(cause => cause.is_fault() and cause.label.probability is none)
  if unrated.first() is some(name) {
    expect report_lines(document.text, 1, rank: 1) fails Mistake(mistake)
      and mistake.message.starts_with("`{name}` has no probability")
  } else {
    expect report_lines(document.text, 1, rank: 1) succeeds
  }
}

test "at any limits, ranking adds the exact figures to a report, and changes nothing else" (
  seed: u32,
  size: u8,
  length: u8,
) {
  tree = model.random_tree(seed)
  probabilities = exact.random_probabilities(tree, seed)
  document = parser.parse(notation_for(tree, probabilities))
  rank = 1 + Int(length) % 12
  for max_work in [150, 300, 600, 1_000_000] {
    request = Request { max_size: 1 + size % 5, max_work }
    var plain = List<Text>(), lines = List<Text>()
    plain_work = job.run(document, request, line => plain.push(line))
    work = job.run(document, Request { ..request, rank }, line => lines.push(line))
    if plain[1].contains("too large to expand") {
      expect lines == plain and work == :ran_out
      continue
    }

    var blocks = model_blocks(tree, probabilities, plain, rank)
    cut_short = "The outcome's probability was CUT SHORT by the work limit: raise --max-work."
    is_cut_short = max_work < 1_000_000 and lines.has(cut_short)
    if is_cut_short { blocks = [["", cut_short], blocks[1]] }
    expect lines == with_ranking(plain, blocks.flat_map(rows => rows), probabilities)
    expect work == if is_cut_short { :ran_out } else { plain_work }
  }
}

test "ranking takes a failed fault as certain, whatever is written for it" (seed: u32, which: u8) {
  tree = model.random_tree(seed)
  fault = some_fault(tree, which)
  var probabilities = exact.random_probabilities(tree, seed)
  text = notation_for(tree, probabilities)
  plain = report_lines(text, 3, failed: ["e{fault}"])

  probabilities[fault] = exact.certain()
  blocks = if model.causes(tree, [fault]) {
    List<List<Text>>()
  } else {
    model_blocks(tree, probabilities, plain, 9)
  }

  expect report_lines(text, 3, rank: 9, failed: ["e{fault}"])
    == with_ranking(plain, blocks.flat_map(rows => rows), probabilities)
}
