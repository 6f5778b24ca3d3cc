import ./budget { OutOfWork }
import ./documents { Cause, random_document }
import ./mistakes { refusal }
import ./open_tree { OpenTree }
import ./parser
import ./search

fn expand_text(text: Str) -> Expansion {
  var budget = Budget { steps: 1_000_000 }
  expand(parser.parse(text), edit budget)
}

// Returns the smallest combinations by their faults' names, as in "a+b c".
fn combinations(text: Str) -> Text {
  expansion = expand_text(text)
  var budget = Budget { steps: 1_000_000 }
  findings = search.search(OpenTree(expansion.tree), expansion.labels.map(_ => 0), 99, edit budget)
  expect findings.ending == :complete

  named = findings.combinations.map(faults => {
    faults.map(id => expansion.labels[id].name else panic("faults have names")).sorted().join("+")
  })

  named.sorted().join(" ")
}

expect combinations(`outcome a = fault`) == "a"
expect combinations(`outcome top = any { a = fault, b = fault }`) == "a b"
expect combinations(`outcome top = all { a = fault, b = fault }`) == "a+b"
expect combinations(`outcome top = at least 2 { a = fault, b = fault, c = fault }`) == "a+b a+c b+c"

test "a name is the same cause wherever it's defined and used" {
  expect combinations(`outcome top = all { any { s, a = fault } any { s = fault, b = fault } }`)
    == "a+b s"
  expect combinations(
    `s = all { x = fault, y = fault } outcome top = all { any { s, a = fault } s }`
  ) == "x+y"
}

test "a shared subtree is expanded once, however many paths lead to it" {
  var text = "outcome g0 = all \{ g1 g1 } g100 = fault\n"
  for n in 1..100 { text.add("g{n} = all \{ g{n + 1} g{n + 1} }\n") }

  expect expand_text(text).tree.events.size == 101
  expect combinations(text) == "g100"
}

test "definitions that the outcome doesn't use are named" {
  expect expand_text(`outcome top = any { a } spare = all { a = fault, b = fault }`).unused
    == ["b", "spare"]
}

test "an unknown name is refused, whether or not the outcome uses it" {
  message = "`Mains` isn't defined. For a new fault, write `Mains = fault`"
  expect refusal(expand_text, `outcome top = all { mains = fault, Mains }`) == "1:36: {message}"
  expect refusal(expand_text, `outcome mains = fault spare = any { Mains }`) == "1:37: {message}"
}

test "a cause of itself is refused" {
  expect refusal(expand_text, `outcome top = any { top }`) == "1:9: `top` is among its own causes"
  expect refusal(expand_text, `outcome top = any { b } a = any { all { b = any { a } } }`)
    == "1:41: `b` is among its own causes"
}

expect refusal(expand_text, `outcome top = fault a = any { b } b = any { a }`) == "accepted"

// Returns a tree of this depth, in which no gate is written inside another.
fn chain(depth: Int) -> Text {
  var text = "outcome "
  for n in 1..depth { text.add("n{n} = any \{ n{n + 1} }\n") }
  text + "n{depth} = fault"
}

test "a chain of names is accepted up to the limit on depth, and refused past it" {
  expect combinations(chain(1_000)) == "n1000"
  expect refusal(expand_text, chain(1_001))
    == "1001:1: the tree is more than 1,000 levels deep here"
}

test "each instance has its own faults, and shares what's defined outside its part" {
  text = `
    outcome top = all { a = new channel, b = new channel }
    part channel = any { cpu = fault, clock }
    clock = fault
    `

  expect combinations(text) == "a.cpu+b.cpu clock"
}

test "one instance that's named twice is shared" {
  expect combinations(`part valve = fault outcome top = all { a = new valve, a }`) == "a"
}

test "a name in a part is shared within each instance, and inner instances stay apart" {
  text = `
    outcome top = all { a = new board, b = new board }
    part board = all { any { x = new chip, fuse = fault } any { y = new chip, fuse } }
    part chip = fault
    `

  expect combinations(text) == "a.fuse+b.fuse a.fuse+b.x+b.y a.x+a.y+b.fuse a.x+a.y+b.x+b.y"
}

test "an instance has its part's description, unless it has its own" {
  expansion =
    expand_text(`part p = fault "Sticks" outcome top = all { a = new p, b = new p "Leaks" }`)
  expect expansion.labels[..2] == [
    Label { name: "a", description: "Sticks", rule: none, part: "p" },
    Label { name: "b", description: "Leaks", rule: none, part: "p" },
  ]
}

test "an instance has its part's probability, unless it has its own" {
  text = `
    outcome top = all { a = new p, b = new p @ 0.2, c = new q, d = new q "Worn" @ 0.3, e = new r }
    part p = fault @ 0.1
    part q = fault
    part r = any { f = new p @ 0.4, g = fault @ 0.5 }
    `

  expect expand_text(text).labels[..6].map(label => label.probability?.figure().hundredths)
    == [100, 200, none, 300, 400, 500]
}

test "a probability on a gate's instance is refused, whether or not the outcome uses it" {
  text = each(
    "outcome\na = new p @ 0.5",
    "outcome top = fault\na = new p @ 0.5",
    "outcome top = fault part q = any \{\na = new p @ 0.5 }",
  )

  expect refusal(expand_text, "{text} part p = any \{ f = fault }")
    == "2:13: the part `p` is a gate, so its instance can't have a probability"
}

expect expand_text(`outcome top = fault part p = any { a = fault } x = new p`).unused
  == ["x", "part p"]

expect refusal(expand_text, `outcome top = new p`) == "1:19: there's no part `p`"

expect refusal(expand_text, `outcome top = any { p } part p = fault`)
  == "1:21: `p` is a part. For an instance of it, write `NAME = new p`"

expect refusal(expand_text, `outcome top = any { a = new p, cpu } part p = any { cpu = fault }`)
  == "1:32: `cpu` isn't defined. For a new fault, write `cpu = fault`"

expect refusal(expand_text, `outcome top = new p part p = any { clock = fault } clock = fault`)
  == "1:36: `clock` is defined both in the part `p` and outside it. "
    + "To share it, write just its name, or else rename one"

expect refusal(
  expand_text,
  `outcome top = new p part p = any { a = new q } part q = any { b = new p }`,
) == "1:63: the part `p` contains an instance of itself"

test "a part that contains itself is refused where a long circle closes" {
  parts = List.filled_by(6, n => "part p{n} = any \{ a = new p{(n + 1) % 6} }")
  expect refusal(expand_text, "outcome top = new p0\n{parts.join("\n")}")
    == "7:17: the part `p0` contains an instance of itself"
}

expect refusal(expand_text, `outcome top = new p part p = any { top }`)
  == "1:9: `top` is among its own causes"

test "parts that double sixty times run out of work, and not of memory" {
  var text = "outcome top = new p0 part p60 = fault\n"
  for n in 0..60 {
    text.add("part p{n} = any \{ a = new p{n + 1}, b = new p{n + 1} }\n")
  }

  expect expand_text(text) fails OutOfWork {}
}

test "long descriptions and long outline numbers count as work" {
  text = each("outcome top = fault \"{"x".repeat(100_000)}\"", chain(200))
  var budget = Budget { steps: 10_000 }
  expect expand(parser.parse(text), edit budget) fails OutOfWork {}
}

// Expects that a document is expanded, but not once a name that it reads 1,000 times is very long.
fn expect_reading_counts(text: Str, name: Str) {
  expect expand_text(text) succeeds
  expect expand_text(text.replace(name, "x".repeat(200_000))) fails OutOfWork {}
}

test "any name that each instance looks up counts as work by its length" {
  instances = List.filled_by(1_000, n => "i{n} = new p(a)").join(" ")
  text = "outcome top = any \{ {instances} }" + `
    part p(PARAMETER) = any { PARAMETER, SHARED, INSTANCE.INNER }
    a = fault
    SHARED = fault
    INSTANCE = new PART
    part PART = any { INNER = fault }
    `

  expect_reading_counts(text, each("PARAMETER", "SHARED", "INSTANCE", "INNER", "PART"))
}

test "what a lookup reads on its way counts as work, even if the outcome doesn't use it" {
  others = List.filled_by(1_000, n => "x{n}").join(" ")
  text = each(
    "part LONG = any \{ f = fault } a = new LONG spare = any \{ {"a.f ".repeat(1_000)} }",
    "part p(LONG, x) = any \{ LONG {"x ".repeat(1_000)} }",
    "part p(LONG {others}) = any \{ LONG {others} }",
  )

  expect_reading_counts("outcome top = fault {text}", "LONG")
}

fn channels_on(first: Str, second: Str) -> Text {
  combinations(
    "outcome top = all \{ a = new channel({first}), b = new channel({second}) }" + `
      part channel(supply) = any { inner = new board(supply) }
      part board(power) = any { cpu = fault, power }
      mains = fault
      battery = fault
      `
  )
}

test "instances share a cause only if they're given the same one" {
  expect channels_on("mains", "mains") == "a.inner.cpu+b.inner.cpu mains"
  expect channels_on("mains", "battery")
    == "a.inner.cpu+b.inner.cpu a.inner.cpu+battery b.inner.cpu+mains battery+mains"
}

test "each parameter stands for the argument in its own position" {
  text = `
    outcome top = new channel(mains, clock)
    part channel(supply, timing) = all { supply, any { timing, cpu = fault } }
    mains = fault
    clock = fault
    `

  expect combinations(text) == "clock+mains mains+top.cpu"
}

expect refusal(expand_text, `outcome top = new p part p(x) = any { x }`)
  == "1:19: the part `p` takes 1 cause, but is given 0"

expect refusal(expand_text, `outcome top = new p(y, y) y = fault part p(x) = any { x }`)
  == "1:19: the part `p` takes 1 cause, but is given 2"

expect refusal(expand_text, `outcome top = new p(y) part p(x) = any { x }`)
  == "1:21: `y` isn't defined. For a new fault, write `y = fault`"

expect refusal(expand_text, `outcome top = new p(top) part p(x) = any { x }`)
  == "1:9: `top` is among its own causes"

expect refusal(expand_text, `outcome top = fault part p(x) = fault`)
  == "1:28: the part `p` never uses `x`"

test "each parameter has to be used by its own part" {
  expect refusal(expand_text, `outcome top = fault part p(x, y) = any { x }`)
    == "1:31: the part `p` never uses `y`"
  expect refusal(expand_text, `outcome top = fault part p(x) = any { x } part q(x) = fault`)
    == "1:50: the part `q` never uses `x`"
}

expect refusal(expand_text, `outcome top = fault part p(x, x) = any { x }`)
  == "1:31: `x` is defined twice in the part `p`"

expect refusal(expand_text, `outcome top = fault part p(x) = any { x = fault }`)
  == "1:28: `x` is defined twice in the part `p`"

expect refusal(expand_text, `outcome x = fault part p(x) = any { x }`)
  .starts_with("1:26: `x` is defined both in")

test "a dotted name is the very fault that's in the instance, whichever comes first" {
  inputs = each("a.main.cpu, a = new channel", "a = new channel, a.main.cpu")
  text = "outcome top = all \{ {inputs} }" + `
    part channel = any { main = new board, wire = fault }
    part board = any { cpu = fault }
    `

  expect combinations(text) == "a.main.cpu"
}

test "two instances can each depend on a fault in the other" {
  text = `
    outcome top = all { a = new monitor(b.clock), b = new monitor(a.clock) }
    part monitor(other_clock) = any { cpu = fault, clock = fault, other_clock }
    `

  expect combinations(text) == "a.clock a.cpu+b.cpu b.clock"
}

expect refusal(expand_text, `outcome top = any { a = fault, a.b }`)
  == "1:34: a dot can only follow an instance's name"

expect refusal(expand_text, `outcome top = any { a = new p, a.top } part p = fault`)
  == "1:34: the part `p` doesn't define `top`"

test "no dots can follow a parameter, in a gate or in an argument" {
  dotted = each("x.y", "x.y.z", "x.y.z.w")
  message = "`x` is a parameter, so a dot can't follow it"
  expect refusal(expand_text, "outcome top = fault part p(x) = any \{ {dotted} }")
    == "1:39: {message}"
  expect refusal(expand_text, "outcome top = fault part p(x) = any \{ a = new p({dotted}) }")
    == "1:49: {message}"
}

test "a later dot is checked like the first" {
  parts = `part p = any { b = new q, c = fault } part q = any { d = fault }`
  expect refusal(expand_text, "outcome top = any \{ a = new p, a.b.c } {parts}")
    == "1:36: the part `q` doesn't define `c`"
  expect refusal(expand_text, "outcome top = any \{ a = new p, a.b.d.d } {parts}")
    == "1:38: a dot can only follow an instance's name"
}

expect refusal(
  expand_text,
  `outcome top = any { f = fault, a = new p(f), a.x } part p(x) = any { x }`,
) == "1:48: the part `p` doesn't define `x`"

fn written_out(expansion: Expansion, id: EventId) -> Cause {
  label = expansion.labels[id]
  :gate(gate) = expansion.tree.events[id] else return Cause { label }
  Cause {
    label,
    needed: gate.needed,
    inputs: gate.inputs.map(input => written_out(expansion, input)),
  }
}

test "expansion agrees with substitution, and each name is exactly one event" (seed: u32) {
  document = random_document(seed)
  expansion = expand_text(document.text)
  expect written_out(expansion, expansion.tree.outcome()) == document.outcome

  labeled = expansion.labels.filter_map(label => label.name)
  expect Set.of(labeled).size == labeled.size
}

// These are all of Unicode's line breaks, and the CR CR LF of a file that was converted twice.
test "however a line ends, the document means the same, or is refused there" (seed: u32) {
  document = random_document(seed)
  ending = each("\r\n", "\r\r\n", "\r", "\u{b}", "\u{c}", "\u{85}", "\u{2028}", "\u{2029}")
  for at, byte in document.text.bytes {
    if byte != '\n' { continue }

    text = "{document.text[..at]}{ending}{document.text[at + 1..]}"
    expansion = expand_text(text) catch Mistake(mistake) {
      expect mistake.at == at and not ending.ends_with("\n")
      continue
    }

    expect written_out(expansion, expansion.tree.outcome()) == document.outcome
  }
}

// Whether this text ends inside a description or a comment. A random document has no escapes.
fn ends_in_prose(text: Str) -> Bool {
  line = text.cut_last('\n').1 else text
  line.has('#') or line.count("\"") % 2 == 1
}

test "wherever a `#` is put, it's refused if it touches a word, and otherwise it's a comment" (
  seed: u32,
) {
  text = random_document(seed).text
  for at in 1..=text.size {
    (before, after) = (text[..at], text[at..])
    if ends_in_prose(before) { continue }

    commented = "{before}#2 = fault, see \"note#7\n{after}"
    if text[at - 1] is 'a'..='z' | 'A'..='Z' | '0'..='9' | '_' | '-' {
      expect expand_text(commented) fails Mistake(mistake) and mistake.at == at
    } else {
      expect refusal(expand_text, commented) == refusal(expand_text, "{before}\n{after}")
    }
  }
}

test "a name that's mistyped anywhere in a document is refused there" (seed: u32) {
  document = random_document(seed)
  for at in document.uses {
    var mistyped = copy document.text
    mistyped.insert(at, "z")
    expect expand_text(mistyped) fails Mistake(mistake) and mistake.at == at
  }
}

test "a new name is refused exactly when the file or any part already has it" (seed: u32) {
  text = random_document(seed).text
  words = text.split_in(ascii_set(" \n.,()")).list()
  for name in ["t1", "t9", "n0", "n3", "x0", "x2"] {
    expect (refusal(expand_text, "{text}\n{name} = fault") != "accepted") == words.has(name)
  }
}
