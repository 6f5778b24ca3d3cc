// Random trees of two shapes that real devices have, at their real sizes.
import random
import ./analysis { Request }
import ./job
import ./parser

// With no `rng`, each gate's inputs are written in the order that they're given.
type Writer { rng: random.Rng? }

fn Writer.gate(edit self, rule: Str, take inputs: List<Text>) -> Text {
  if edit @rng is some(rng) { rng.shuffle(edit inputs) }
  "{rule} \{ {inputs.join(", ")} }"
}

fn fault(name: Str, edit rng: random.Rng) -> Text {
  "{name} = fault @ {1 + rng.below(9)}e-{2 + rng.below(4)}"
}

// Any of 20 faults does harm if the alarm fails, and each also does with a partner of its own.
fn alarmed_pairs(seed: u32, take writer: Writer) -> Text {
  var rng = random.new(seed)
  watched = writer.gate("any", List.filled_by(20, n => "f{n}"))
  var branches: List<Text> = [writer.gate("all", [watched, fault("alarm", edit rng)])]
  for n in 0..20 {
    branches.push(writer.gate("all", [fault("f{n}", edit rng), fault("g{n}", edit rng)]))
  }

  "outcome harm = {writer.gate("any", branches)}"
}

// Each of 40 hazards has an initiator and two of 20 safeguards. A safeguard has 20 faults of its
// own, and one of six rails.
fn shared_safeguards(seed: u32, take writer: Writer) -> Text {
  var rng = random.new(seed), lines = List<Text>(), hazards = List<Text>()
  for n in 0..6 { lines.push(fault("rail{n}", edit rng)) }
  for n in 0..20 {
    var inputs: List<Text> = List.filled_by(20, own => fault("s{n}_{own}", edit rng))
    inputs.push("rail{rng.below(6)}")
    lines.push("s{n} = {writer.gate("any", inputs)}")
  }

  for n in 0..40 {
    first = rng.below(20)
    second = (first + 1 + rng.below(19)) % 20
    hazards.push(writer.gate("all", [fault("i{n}", edit rng), "s{first}", "s{second}"]))
  }

  "outcome harm = {writer.gate("any", hazards)}\n{lines.join("\n")}"
}

// Returns the outcome's probability and each fault's percentage, at the default work limit.
fn figures(text: Str) -> List<Text> {
  var found = List<Text>()
  request = Request { max_size: 1, max_work: 10_000_000, rank: 1_000 }
  work = job.run(parser.parse(text), request, line => {
    if line.starts_with("Probability") or line.has('%') { found.push(line.cut('(').0) }
  })

  expect work == :enough and found[0].starts_with("Probability")
  found.sorted()
}

test "alarmed pairs get the same figures, whatever order they're written in" {
  set_time_limit(120s)
  seed = u32(each(0..10))
  expect figures(alarmed_pairs(seed, Writer { rng: none }))
    == figures(alarmed_pairs(seed, Writer { rng: random.new(seed) }))
}

test "shared safeguards get the same figures, whatever order they're written in" {
  set_time_limit(120s)
  seed = u32(each(0..20))
  expect figures(shared_safeguards(seed, Writer { rng: none }))
    == figures(shared_safeguards(seed, Writer { rng: random.new(seed) }))
}
