// Random documents that use the whole notation, and what they mean by plain substitution. This
// uses the program's types, but none of its code, except to make a probability from its digits.
import random
import ./expansion { Label }
import ./notation { Rule }
import ./probability as probabilities

// A tree in which a shared cause is written out each time. A fault has no inputs. In a part's
// tree, `@` in a name stands for the instance's name and a dot, and `$1` for parameter 1.
pub data Cause { label: Label, needed: Size = 0, inputs: List<Cause> = [] }

pub fn Cause.is_fault(self) -> Bool { @inputs.is_empty() }

// Returns the names of the wanted causes from this one down, in the outline's order. A shared one
// is named each time that it appears.
pub fn Cause.names_where(self, is_wanted: fn(Cause) -> Bool) -> List<Text> {
  var names = List<Text>()
  if @label.name is some(name) and is_wanted(self) { names.push(name) }
  for input in @inputs { names.append(input.names_where(is_wanted)) }
  names
}

pub data Sample {
  text: Text,
  outcome: Cause,
  uses: List<Size>,    // The offset of each name in the text that refers to something.
  unused: List<Text>,  // What's defined, but isn't in the outcome's tree.
}

// Until the document is finished, a `~` comes before each name that refers to something.
data Written { text: Text, cause: Cause }

// `insides` has the names that a dot can reach in an instance.
data ModelPart { name: Text, parameter_count: Size, body: Cause, insides: List<Written> }

// It only refers to what it has finished writing, so there are no circles. Shuffling the text
// afterward puts names before their definitions.
type Author {
  rng: random.Rng,
  rated_share: F64,
  parts: List<ModelPart> = [],
  shared: List<Written> = [],

  // These are about the part that's being written.
  is_in_part: Bool = false,
  own: List<Written> = [],
  parameters: List<Written> = [],
  unused_parameters: List<Written> = [],
}

// About `rated_share` of the faults that it defines have a probability.
pub fn random_document(seed: u32, rated_share: F64 = 0.5) -> Sample {
  var author = Author { rng: random.new(seed), rated_share }
  var statements: List<Text> = [author.definition(0).text]
  for _ in 0..2 + author.rng.below(6) {
    statements.push(if author.rng.chance(0.6) { author.part() } else { author.definition(1).text })
  }

  outcome = if author.rng.chance(0.1) { author.definition(0) } else { author.named_gate(2) }
  statements.push("outcome {outcome.text}")
  author.rng.shuffle(edit statements)

  var text = "", uses = List<Size>()
  for piece in statements.join("\n").split('~') {
    if not text.is_empty() { uses.push(text.size) }
    text.add(piece)
  }

  Sample { text, outcome: outcome.cause, uses, unused: author.unused(outcome.cause) }
}

// A part is used if one of its instances is in the tree, or something inside one is.
fn Author.unused(self, outcome: Cause) -> List<Text> {
  used = outcome.names_where(_ => true)
  names =
    @shared.map(shared => shared.text).filter(name => not name.has('.') and not used.has(name))
  parts = @parts.filter(part => {
    instances = @shared.filter(shared => shared.cause.label.part == part.name)
    not instances.any(instance => used.any(name => "{name}.".starts_with("{instance.text}.")))
  })

  names + parts.map(part => "part {part.name}")
}

fn Author.part(edit self) -> Text {
  name = "p{@parts.size}"
  @is_in_part = true
  @parameters = List.filled_by(@rng.below(4), index => {
    Written { text: "x{index}", cause: Cause { label: Label { ..label(none), name: "${index}" } } }
  })

  @unused_parameters = @parameters
  body = if @parameters.is_empty() and @rng.chance(0.4) { @fault() } else { @gate(1, true) }

  @is_in_part = false
  parameters = replace(edit @parameters, [])
  insides = replace(edit @own, [])
  @parts.push(ModelPart { name, parameter_count: parameters.size, body: body.cause, insides })
  "part {name}{@parenthesized(parameters)} = {body.text}"
}

fn Author.definition(edit self, depth_left: Int) -> Written {
  choice = @rng.below(4)
  if choice == 0 and depth_left > 0 { return @named_gate(depth_left - 1) }
  if choice >= 2 and not @parts.is_empty() { return @instance() }

  fault = @fault()
  @define(@next_name(), fault)
}

fn Author.fault(edit self) -> Written {
  description = @description()
  var fault = Written {
    text: "fault{@quoted(description)}",
    cause: Cause { label: label(description) },
  }

  if @rng.chance(@rated_share) { @add_probability(edit fault) }
  fault
}

fn Author.add_probability(edit self, edit fault: Written) {
  number = "{1 + @rng.below(100)}e-{2 + @rng.below(3)}"
  fault.text.add(" @ {number}")
  fault.cause.label.probability = probabilities.parse(number)
}

fn Author.named_gate(edit self, depth_left: Int) -> Written {
  gate = @gate(depth_left, false)
  @define(@next_name(), gate)
}

// A part's body takes in the parameters that nothing inside it has used.
fn Author.gate(edit self, depth_left: Int, is_body: Bool) -> Written {
  var inputs = List<Written>()
  for _ in 0..1 + @rng.below(3) { inputs.push(@input(depth_left)) }
  if is_body { inputs.append(replace(edit @unused_parameters, [])) }
  @rng.shuffle(edit inputs)

  count = 1 + @rng.below(inputs.size)
  (words, rule, needed) = match @rng.below(3) {
    0 => ("all", Rule.all_of, inputs.size)
    1 => ("any", Rule.any_of, 1)
    else => ("at least {count}", Rule.at_least(count), count)
  }

  description = @description()
  Written {
    text: "{words}{@quoted(description)} \{ {@listed(inputs)} }",
    cause: Cause {
      label: Label { ..label(description), rule },
      needed,
      inputs: inputs.map(input => input.cause),
    },
  }
}

fn Author.input(edit self, depth_left: Int) -> Written {
  choice = @rng.below(6)
  if choice < 2 { return @reference() }
  if choice == 2 and depth_left > 0 {
    @gate(depth_left - 1, false)
  } else {
    @definition(depth_left)
  }
}

fn Author.reference(edit self) -> Written {
  known = if @rng.chance(0.4) { @parameters + @own } else { @parameters + @own + @shared }
  chosen = @rng.choice(known) else @shared[@rng.below(@shared.size)]
  @unused_parameters.retain(parameter => parameter.text != chosen.text)
  Written { ..chosen, text: "~{chosen.text.replace(".", ".~")}" }
}

fn Author.instance(edit self) -> Written {
  part = @parts[@rng.below(@parts.size)]
  var arguments = List<Written>()
  for _ in 0..part.parameter_count { arguments.push(@reference()) }

  name = @next_name()
  for inside in part.insides {
    cause = substitute(inside.cause, @full_name(name), arguments)
    @remember(Written { text: "{name}.{inside.text}", cause })
  }

  description = @description()
  var cause = substitute(part.body, @full_name(name), arguments)
  cause.label.part = part.name
  if description is not none { cause.label.description = description }
  text = "new ~{part.name}{@parenthesized(arguments)}{@quoted(description)}"
  var instance = Written { text, cause }
  if part.body.inputs.is_empty() and @rng.chance(0.4) { @add_probability(edit instance) }
  @define(name, instance)
}

fn substitute(cause: Cause, instance: Str, arguments: [Written]) -> Cause {
  if cause.label.name?.strip_prefix("$") is some(index) {
    return arguments[index.to_int() else panic("a parameter has a number")].cause
  }

  Cause {
    label: Label { ..cause.label, name: cause.label.name?.replace("@", "{instance}.") },
    needed: cause.needed,
    inputs: cause.inputs.map(input => substitute(input, instance, arguments)),
  }
}

// Every part numbers its names from n0, so that different parts use the same ones.
fn Author.next_name(self) -> Text {
  if @is_in_part { "n{@own.size}" } else { "t{@shared.size}" }
}

fn Author.full_name(self, name: Str) -> Text {
  if @is_in_part { "@{name}" } else { name }
}

fn Author.define(edit self, name: Str, form: Written) -> Written {
  cause = Cause { ..form.cause, label: Label { ..form.cause.label, name: @full_name(name) } }
  @remember(Written { text: name, cause })
  Written { text: "{name} = {form.text}", cause }
}

fn Author.remember(edit self, take name: Written) {
  if @is_in_part { @own.push(name) } else { @shared.push(name) }
}

fn Author.description(edit self) -> Text? {
  if @rng.chance(0.3) { "Note {@rng.below(100)}" } else { none }
}

fn Author.parenthesized(edit self, items: [Written]) -> Text {
  if items.is_empty() and @rng.chance(0.8) { "" } else { "({@listed(items)})" }
}

fn Author.listed(edit self, items: [Written]) -> Text {
  separator = [" ", ", ", " # A comment, with a } in it.\n"][@rng.below(3)]
  items.map(item => item.text).join(separator)
}

// Having no description may be written as a blank one.
fn Author.quoted(edit self, description: Text?) -> Text {
  if description is some(text) { return " \"{text}\"" }
  if @rng.chance(0.2) { " \"{" ".repeat(@rng.below(3))}\"" } else { "" }
}

fn label(description: Text?) -> Label { Label { name: none, description, rule: none, part: none } }
