import ./budget { OutOfWork }
import ./exact { Exact }
import ./expansion
import ./model { random_assembly, random_tree }
import ./parser

fn tree_of(text: Str, failed: Str? = none) -> Tree {
  var budget = Budget { steps: 1_000_000 }
  var expanded = expansion.expand(parser.parse(text), edit budget)
  if failed is some(name) { expect expanded.mark_failed(name) }
  expanded.tree
}

// Repeats some notation, with `$` standing for each number from 0 up.
fn numbered(count: Size, text: Str) -> Text {
  List.filled_by(count, n => text.replace("$", "{n}")).join(" ")
}

fn parsed(number: Str) -> Probability { probability.parse(number) else panic("it's in range") }

fn assess_fully(tree: Tree, probability_of: fn(EventId) -> Probability) -> Risk {
  var budget = Budget { steps: 1_000_000 }
  assess(OpenTree(tree), probability_of, edit budget)
}

fn steps_to_assess(tree: Tree, allowance: Size = 1_000_000) -> Int {
  var budget = Budget { steps: allowance }
  _ = assess(OpenTree(tree), _ => certain, edit budget)
  allowance - budget.steps
}

// Expects the figures that come from adding up every set of faults in exact fractions. Gates and
// the fault `unranked` account for none of the outcome.
fn expect_exact(risk: Risk, tree: Tree, probabilities: [Exact], unranked: EventId? = none) {
  expect "{risk.outcome.figure()}" == exact.outcome(tree, probabilities).printed()
  for id, event in tree.events {
    is_ranked = event is :fault and unranked != id
    expected = if is_ranked { exact.share(tree, probabilities, id) } else { 0 }
    expect risk.avoidable[id].thousandths_of(risk.outcome) == expected
  }
}

test "the figures are those from adding up every set of faults exactly" (seed: u32) {
  tree = each(random_tree(seed), random_assembly(seed))
  probabilities = exact.random_probabilities(tree, seed)
  risk = assess_fully(tree, fault => parsed(probabilities[fault].written()))
  expect_exact(risk, tree, probabilities)
}

test "a shared cause counts once" {
  tree = tree_of("outcome top = at least {each(1, 2, 3)} \{ a = fault, a, any \{ a } }")
  expect "{assess_fully(tree, _ => parsed("0.1")).outcome.figure()}" == "1.00e-1"
}

test "many tiny faults add up, though one minus each is one to 25 digits" {
  tree = tree_of("outcome top = any \{ {numbered(2_000, "f$ = fault")} }")
  risk = assess_fully(tree, _ => parsed("1e-30"))
  expect "{risk.outcome.figure()}" == "2.00e-27"
  expect risk.avoidable[..2_000].all(share => share.thousandths_of(risk.outcome) == 1)
}

test "with a failed fault, the figures are those for a probability of one" (seed: u32, which: u8) {
  tree = each(random_tree(seed), random_assembly(seed))
  faults = model.fault_sets(tree, 1)[1..].map(set => set[0])
  failed = faults[Int(which) % faults.size]
  var probabilities = exact.random_probabilities(tree, seed)
  risk = assess_fully(Tree { ..tree, failed }, fault => parsed(probabilities[fault].written()))

  probabilities[failed] = exact.certain()
  expect_exact(risk, tree, probabilities, unranked: failed)
}

test "assessing takes no work for what's under a settled gate" (seed: u32) {
  for tree in model.with_each_failed(random_tree(seed)) {
    pruned = model.pruned(tree) else continue
    expect steps_to_assess(tree) == steps_to_assess(pruned.tree)
  }
}

test "a settled gate that lists faults first doesn't decide their order" {
  // If every `a` came before every `b`, the diagram would have to remember each set of them.
  settled = "any \{ relay = fault {numbered(20, "a$ = fault")} {numbered(20, "b$ = fault")} }"
  pairs = numbered(20, `all { a$, b$ }`)
  tree = tree_of("outcome top = all \{ {settled}, any \{ {pairs} } }", failed: "relay")
  expect steps_to_assess(tree) < 1_000
}

test "the figures are as exact in the other order, whichever fault has failed" (
  seed: u32,
  which: u8,
) {
  trees = model.with_each_failed(each(random_tree(seed), random_assembly(seed)))
  tree = trees[Int(which) % trees.size]
  probabilities = exact.random_probabilities(tree, seed)
  var budget = Budget { steps: 1_000_000 }
  open = OpenTree(tree)
  order = questions.shared_first(open, questions.written_order(open))
  diagram = Diagram(Plan(open, order), edit budget)
  risk = risk_from(tree, diagram, fault => parsed(probabilities[fault].written()))
  expect_exact(risk, tree, probabilities, unranked: tree.failed)
}

test "the two orders share one allowance, and one order alone gets all of it" {
  // The written order has every `a` before any `b`, so it uses up its 3,000 steps.
  pairs = numbered(12, `all { a$, b$ = fault }`)
  paired = tree_of("outcome top = any \{ all \{ {numbered(12, "a$ = fault")} } {pairs} }")
  expect 3_000 < steps_to_assess(paired, allowance: 4_000) < 4_000

  vote = tree_of("outcome top = at least 9 \{ {numbered(24, "f$ = fault")} }")
  needed = steps_to_assess(vote)
  expect steps_to_assess(vote, allowance: needed) == needed
}

test "if the other order is no help, the written one has to fit in three quarters" {
  // The shared pair makes the orders differ, but the vote takes most of the work in either.
  shared = `all { a = fault, b = fault }, all { a, c = fault }, all { b, d = fault }`
  tree = tree_of("outcome top = any \{ {shared}, at least 9 \{ {numbered(24, "f$ = fault")} } }")
  enough = steps_to_assess(tree) * 4 / 3
  expect steps_to_assess(tree, allowance: enough) succeeds
  expect steps_to_assess(tree, allowance: enough - 2) fails OutOfWork {}
}
