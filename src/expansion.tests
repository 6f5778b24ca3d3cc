import scan
import ./parser
import ./search

fn expand_text(text: Str) -> Expansion {
  var budget = Budget { steps: 1_000_000 }
  expand(parser.parse(text), edit budget)
}

// Returns the smallest combinations by their faults' names, as in "a+b c".
fn combinations(text: Str) -> Text {
  expansion = expand_text(text)
  var budget = Budget { steps: 1_000_000 }
  findings = search.search(expansion.tree, 99, edit budget)
  expect findings.ending == :complete

  named = findings.combinations.map(faults => {
    faults.map(id => expansion.labels[id].name else panic("faults have names")).sorted().join("+")
  })

  named.sorted().join(" ")
}

fn refusal(text: Str) -> Text {
  _ = expand_text(text) catch Mistake(mistake) {
    position = scan.position(text, mistake.at)
    return "{position.line}:{position.column}: {mistake.message}"
  }

  "accepted"
}

expect combinations(`outcome a = fault`) == "a"
expect combinations(`outcome top = any { a = fault, b = fault }`) == "a b"
expect combinations(`outcome top = all { a = fault, b = fault }`) == "a+b"
expect combinations(`outcome top = at least 2 { a = fault, b = fault, c = fault }`) == "a+b a+c b+c"

test "a name is the same cause wherever it's defined and used" {
  expect combinations(`outcome top = all { any { s, a = fault } any { s = fault, b = fault } }`)
    == "a+b s"
  expect combinations(
    `s = all { x = fault, y = fault } outcome top = all { any { s, a = fault } s }`
  ) == "x+y"
}

test "a shared subtree is expanded once, however many paths lead to it" {
  var text = "outcome level0 = all \{ level1 level1 } level100 = fault\n"
  for level in 1..100 {
    text.add("level{level} = all \{ level{level + 1} level{level + 1} }\n")
  }

  expect expand_text(text).tree.events.size == 101
  expect combinations(text) == "level100"
}

test "definitions that the outcome doesn't use are named" {
  expect expand_text(`outcome top = any { a } spare = all { a = fault, b = fault }`).unused
    == ["b", "spare"]
}

test "an unknown name is refused, whether or not the outcome uses it" {
  message = "`Mains` isn't defined. For a new fault, write `Mains = fault`"
  expect refusal(`outcome top = all { mains = fault, Mains }`) == "1:36: {message}"
  expect refusal(`outcome mains = fault spare = any { Mains }`) == "1:37: {message}"
}

test "a cause of itself is refused" {
  expect refusal(`outcome top = any { top }`) == "1:9: `top` is among its own causes"
  expect refusal(`outcome top = any { b } a = any { all { b = any { a } } }`)
    == "1:41: `b` is among its own causes"
}

// Returns a tree with this many levels, none of which is written inside another.
fn chain(levels: Int) -> Text {
  var text = "outcome "
  for level in 1..levels { text.add("n{level} = any \{ n{level + 1} }\n") }
  text + "n{levels} = fault"
}

test "a chain of names is accepted up to the limit on levels, and refused past it" {
  expect combinations(chain(1_000)) == "n1000"
  expect refusal(chain(1_001)) == "1:9: this tree is more than 1,000 levels deep"
}
