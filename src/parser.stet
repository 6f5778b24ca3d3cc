// Reads the notation. README.md has its grammar.
part parser_proof

import scan
import ./meaning { are_names_in, finds_each_definition, finds_each_part, finds_nothing_else }
import ./notation {
  Definition, DefinitionId, Document, Form, Input, Mistake, Name, Part, PartId, Reference, Rule,
  WrittenProbability, depth_limit, name_bytes,
}
import ./probability as probabilities
import ./prose
import ./unseen { with_unseen_named }

// This takes in a name's bytes too, so that `0.5x` isn't read as a probability and then a name.
const number_bytes = ascii_set_where(c => name_bytes.has(c) or c is '.' | '+')

const keywords: List<Text> = ["all", "any", "at", "fault", "new", "outcome", "part"]

type Parser {
  input: scan.Scanner,
  definitions: List<Definition> = [],
  parts: List<Part> = [],
  part_names: Map<Text, PartId> = Map(),

  // The part that's being read, and the names in it. Outside a part, these are the file's names.
  part: PartId? = none,
  names: Map<Text, DefinitionId> = Map(),
}

pub fn parse(text: Str) -> Document {
  claim if succeeds { finds_each_definition(result) and finds_nothing_else(result) }
  claim if succeeds { finds_each_part(result.parts, result.part_names) }

  var parser = Parser { input: scan.new(text, scan.Comments { line: "#" }) }
  outcome = {
    prose.check_comments(text)
    parser.read_file() catch TooDeep(_) {
      fail parser.mistake("gates are nested more than {depth_limit.with_commas()} deep")
    }
  } catch mistake {
    fail with_unseen_named(mistake, text)
  }

  Document {
    definitions: take parser.definitions,
    names: take parser.names,
    parts: take parser.parts,
    part_names: take parser.part_names,
    outcome,
  }
}

// Returns the outcome.
fn Parser.read_file(edit self) -> DefinitionId {
  proved require @is_between_statements()
  claim if succeeds { @is_between_statements() }

  var outcome: DefinitionId? = none
  while @input.skip_to_token() is not none {
    invariant @is_between_statements()

    at = @next_offset()
    if @eat_keyword("outcome") {
      if outcome is some(first) {
        line = @line_of(@definitions[first].at)
        fail Mistake {
          at,
          message: "a file has one outcome, and there's already one on line {line}",
        }
      }

      outcome = @read_definition()
    } else if @eat_keyword("part") {
      @read_part()
    } else {
      _ = @read_definition()
    }
  }

  outcome else fail @mistake("there's no outcome. Write one as `outcome NAME = any \{ ... }`")
}

fn Parser.read_part(edit self) {
  proved require @is_between_statements()
  claim if succeeds { @is_between_statements() }

  name = @read_name("the part's name")
  if @part_names.get(name.text) is some(other) {
    line = @line_of(@parts[other].name.at)
    fail Mistake { at: name.at, message: "there's already a part `{name.text}`, on line {line}" }
  }

  parameters = @read_parenthesized().map(parameter => {
    if not parameter.inner.is_empty() {
      fail Mistake { at: parameter.first.at, message: "a parameter's name can't have a dot" }
    }

    parameter.first
  })

  @expect_equals_after(name)
  file_names = replace(edit @names, Map())
  @part = @parts.size
  @part_names[name.text] = @parts.size

  (description, form) = @read_form("`fault`, `all`, `any` or `at least`")
  body = @add(name.at, none, description, form, @read_probability(form))
  @parts.push(Part { name, parameters, names: replace(edit @names, file_names), body })
  @part = none
}

fn Parser.read_definition(edit self) -> DefinitionId {
  proved require @has_own_names()
  claim if succeeds { @continues(old self) }

  name = @read_name("a name")
  @expect_equals_after(name)
  @read_named(name)
}

fn Parser.expect_equals_after(edit self, name: Name) {
  if not @input.eat_token("=") { fail @mistake("expected `=` after `{name.text}`") }
}

// Reads what follows `NAME =`.
fn Parser.read_named(edit self, name: Name) -> DefinitionId {
  proved require @has_own_names()
  claim if succeeds { @continues(old self) }

  (description, form) = if @eat_keyword("new") {
    @read_instance()
  } else {
    @read_form("`fault`, `all`, `any`, `at least` or `new`")
  }

  id = @add(name.at, name.text, description, form, @read_probability(form))
  if @names.get(name.text) is some(other) {
    other_at = @definitions[other].at
    fail Mistake {
      at: max(name.at, other_at),
      message: "`{name.text}` is already defined on line {@line_of(min(name.at, other_at))}. "
        + "To share it, write just its name",
    }
  }

  @names[name.text] = id
  id
}

// Reads what follows `new`.
fn Parser.read_instance(edit self) -> (Text?, Form) {
  part = @read_name("a part's name")
  arguments = @read_parenthesized()
  (prose.read_description(edit @input), :instance(part, arguments))
}

// Reads a list such as `(a, b)`. One that's empty may be left out.
fn Parser.read_parenthesized(edit self) -> List<Reference> {
  var references = List<Reference>()
  if not @input.eat_token("(") { return references }

  while not @input.eat_token(")") {
    references.push(@read_reference(@read_name("a name or `)`")))
    _ = @input.eat_token(",")
  }

  references
}

// Reads any dotted names that follow `first`.
fn Parser.read_reference(edit self, first: Name) -> Reference {
  var inner = List<Name>()
  while @input.eat(".") { inner.push(@read_name("a name after the dot")) }
  Reference { first, inner }
}

// Reads a fault or a gate. `wanted` says what may come here, for the message if it's neither.
fn Parser.read_form(edit self, wanted: Str) -> (Text?, Form) {
  proved require @has_own_names()
  claim if succeeds { @continues(old self) }

  if @eat_keyword("fault") { return (prose.read_description(edit @input), :fault) }

  at = @next_offset()
  rule = @read_rule() else fail @mistake("expected {wanted}")
  @read_gate(at, rule)
}

// Returns none if no gate begins here.
fn Parser.read_rule(edit self) -> Rule? {
  if @eat_keyword("all") { return :all_of }
  if @eat_keyword("any") { return :any_of }
  if not @eat_keyword("at") { return none }
  if not @eat_keyword("least") { fail @mistake("expected `least` after `at`") }

  at = @next_offset()
  if @input.eat_word(name_bytes).to_int() is some(number)
      and Size.of(number) is some(count)
      and count >= 1 {
    return :at_least(count)
  }

  fail Mistake { at, message: "expected a number of inputs, from 1 up, after `at least`" }
}

// Reads what follows the rule of a gate that begins at `at`.
fn Parser.read_gate(edit self, at: Size, rule: Rule) -> (Text?, Form) {
  max_depth depth_limit
  proved require @has_own_names()
  claim if succeeds { @continues(old self) }

  description = prose.read_description(edit @input)
  if not @input.eat_token("\{") { fail @mistake("expected `\{` and the gate's inputs") }

  var inputs = List<Input>()
  while not @input.eat_token("}") {
    if @input.skip_to_token() is none {
      fail Mistake { at, message: "this gate has no closing `}`" }
    }

    inputs.push(@read_input())
    _ = @input.eat_token(",")
  }

  if inputs.is_empty() { fail Mistake { at, message: "this gate has no inputs" } }
  needed = rule.needed(inputs.size)
  if needed > inputs.size {
    fail Mistake { at, message: "this gate needs {needed} inputs, but has only {inputs.size}" }
  }

  (description, :gate(rule, inputs))
}

fn Parser.read_input(edit self) -> Input {
  proved require @has_own_names()
  claim if succeeds { @continues(old self) }

  at = @next_offset()
  if @read_rule() is some(rule) {
    (description, form) = @read_gate(at, rule)
    return :defined(@add(at, none, description, form, none))
  }

  if @eat_keyword("fault") {
    fail Mistake { at, message: "a fault needs a name, as in `NAME = fault`" }
  }

  if @eat_keyword("new") {
    fail Mistake { at, message: "an instance needs a name, as in `NAME = new PART`" }
  }

  name = @read_name("an input or `}`")
  if @input.eat_token("=") { :defined(@read_named(name)) } else { :named(@read_reference(name)) }
}

// `wanted` says what may come here, for the message if it's not a name.
fn Parser.read_name(edit self, wanted: Str) -> Name {
  at = @next_offset()
  name = @input.eat_word(name_bytes)
  if name.is_empty() { fail @mistake("expected {wanted}") }
  if keywords.has(name) {
    fail Mistake { at, message: "expected {wanted}, but `{name}` is a reserved word" }
  }

  Name { at, text: name }
}

// Returns none if no probability ends this definition. A gate can't have one.
fn Parser.read_probability(edit self, form: Form) -> WrittenProbability? {
  if form is :gate(_, _) or not @input.eat_token("@") { return none }

  at = @next_offset()
  value = probabilities.parse(@input.eat_word(number_bytes)) else fail Mistake {
    at,
    message: "expected a probability from 1e-30 to 1, such as `0.002` or `2e-3`",
  }

  WrittenProbability { at, value }
}

fn Parser.add(
  edit self,
  at: Size,
  take name: Text?,
  take description: Text?,
  take form: Form,
  probability: WrittenProbability?,
) -> DefinitionId {
  @definitions.push(Definition { at, name, description, form, probability, part: @part })
  @definitions.size - 1
}

fn Parser.eat_keyword(edit self, keyword: Str) -> Bool { @input.eat_keyword(keyword, name_bytes) }

fn Parser.next_offset(edit self) -> Size {
  _ = @input.skip_to_token()
  @input.offset()
}

fn Parser.mistake(edit self, message: Str) -> Mistake {
  at = @next_offset()
  hint = if @input.peek() == '@' { ". A probability can only end a fault's definition" } else { "" }
  Mistake { at, message: "{message}{hint}" }
}

fn Parser.line_of(self, at: Size) -> Int { scan.position(@input.text, at).line }
