// Trees of two shapes that real devices have, at their real sizes. The tests here rank random ones,
// and main_ranking.tests has the report for one of each.
import random
import ./analysis { Request }
import ./job
import ./parser

pub data Writer {
  probabilities: random.Rng? = none,  // With none, each fault has its usual probability.
  order: random.Rng? = none,          // With none, a gate's inputs aren't shuffled.
}

fn Writer.gate(edit self, rule: Str, take inputs: List<Text>) -> Text {
  if edit @order is some(rng) { rng.shuffle(edit inputs) }
  "{rule} \{ {inputs.join(", ")} }"
}

fn Writer.fault(edit self, name: Str, usual_probability: Str) -> Text {
  if edit @probabilities is some(rng) {
    return "{name} = fault @ {1 + rng.below(9)}e-{2 + rng.below(4)}"
  }

  "{name} = fault @ {usual_probability}"
}

// Any of 20 faults does harm if the alarm fails, and each also does with a partner of its own.
pub fn alarmed_pairs(take writer: Writer) -> Text {
  watched = writer.gate("any", List.filled_by(20, n => "f{n}"))
  var branches: List<Text> = [writer.gate("all", [watched, writer.fault("alarm", "1e-3")])]
  for n in 0..20 {
    branches.push(writer.gate("all", [writer.fault("f{n}", "1e-4"), writer.fault("g{n}", "1e-3")]))
  }

  "outcome harm = {writer.gate("any", branches)}"
}

// Each hazard's two safeguards, and which of six rails each safeguard runs on.
pub data Wiring { first_safeguards: List<Int>, second_safeguards: List<Int>, rails: List<Int> }

// Has 40 hazards and 20 safeguards.
fn random_wiring(edit rng: random.Rng) -> Wiring {
  first_safeguards: List<Int> = List.filled_by(40, _ => rng.below(20))
  second_safeguards: List<Int> = first_safeguards.map(first => (first + 1 + rng.below(19)) % 20)
  Wiring { first_safeguards, second_safeguards, rails: List.filled_by(20, _ => rng.below(6)) }
}

// A hazard has an initiator and two safeguards. A safeguard has 20 faults of its own, and a rail.
pub fn shared_safeguards(wiring: Wiring, take writer: Writer) -> Text {
  var lines = List<Text>(), hazards = List<Text>()
  for n in 0..6 { lines.push(writer.fault("rail{n}", "1e-5")) }
  for n, rail in wiring.rails {
    var inputs: List<Text> = List.filled_by(20, own => writer.fault("s{n}_{own}", "1e-4"))
    inputs.push("rail{rail}")
    lines.push("s{n} = {writer.gate("any", inputs)}")
  }

  for n, first in wiring.first_safeguards {
    second = wiring.second_safeguards[n]
    hazards.push(writer.gate("all", [writer.fault("i{n}", "1e-2"), "s{first}", "s{second}"]))
  }

  "outcome harm = {writer.gate("any", hazards)}\n{lines.join("\n")}"
}

// Returns the outcome's probability and each fault's percentage, at the default work limit.
fn figures(text: Str) -> List<Text> {
  var found = List<Text>()
  request = Request { max_size: 1, max_work: 10_000_000, rank: 1_000 }
  work = job.run(parser.parse(text), request, line => {
    if line.starts_with("Probability") or line.has('%') { found.push(line.cut('(').0) }
  })

  expect work == :enough and found[0].starts_with("Probability")
  found.sorted()
}

test "alarmed pairs get the same figures, whatever order they're written in" {
  set_time_limit(120s)
  seed = u32(each(0..10))
  writer = Writer { probabilities: random.new(seed) }
  shuffling = Writer { ..writer, order: random.new(seed) }
  expect figures(alarmed_pairs(writer)) == figures(alarmed_pairs(shuffling))
}

test "shared safeguards get the same figures, whatever order they're written in" {
  set_time_limit(120s)
  seed = u32(each(0..20))
  var rng = random.new(seed)
  wiring = random_wiring(edit rng)
  writer = Writer { probabilities: rng }
  shuffling = Writer { ..writer, order: random.new(seed) }
  expect figures(shared_safeguards(wiring, writer)) == figures(shared_safeguards(wiring, shuffling))
}
