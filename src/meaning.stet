// What a document means, for claims to speak of. It follows README.md's table, and uses none of the
// code that looks up names or expands them.
import ./notation { Definition, DefinitionId, Document, Input, Name, Part, PartId, Reference, Rule }
import ./probability { Probability }
import ./tree { Event }

// The part that a definition is an instance of, or none if it's a fault or a gate.
pub spec fn part_made_by(document: Document, id: DefinitionId) -> PartId? {
  definition = try document.definitions.get(id)
  :instance(name, _) = definition.form else return none
  document.part_names.get(name.text)
}

// These two look in the part `within`, and find nothing outside any.
pub spec fn parameter_named(document: Document, within: PartId?, name: Name) -> Int? {
  part = try document.parts.get(try within)
  part.parameters.find_where(parameter => parameter.text == name.text)
}

pub spec fn own_named(document: Document, within: PartId?, name: Name) -> DefinitionId? {
  part = try document.parts.get(try within)
  part.names.get(name.text)
}

// The definitions that some dotted names stand for, when they follow `first`. Each has to be
// defined in the part of the instance before it.
pub spec fn after_dots(document: Document, first: DefinitionId, names: [Name]) -> [DefinitionId]? {
  name = names.last() else return []
  earlier = try after_dots(document, first, names[..names.size - 1])
  earlier + [try own_named(document, part_made_by(document, earlier.last() else first), name)]
}

// Whether a reference stands for anything, when it's written in the part `within`, or outside any.
pub spec fn is_known(document: Document, within: PartId?, reference: Reference) -> Bool {
  name = reference.first
  if parameter_named(document, within, name) is not none { return reference.inner.is_empty() }

  first = own_named(document, within, name) else document.names.get(name.text)
  first is some(id) and after_dots(document, id, reference.inner) is not none
}

// The definition that has this name in the part `within`, or outside any part if that's none.
spec fn defined_in(document: Document, within: PartId?, name: Text) -> DefinitionId? {
  id = within else return document.names.get(name)
  part = try document.parts.get(id)
  part.names.get(name)
}

// Whether each definition is found by its name, in its own part. Then no name is defined twice.
pub spec fn finds_each_definition(document: Document) -> Bool {
  every id, definition in document.definitions {
    if definition.name is some(name) { defined_in(document, definition.part, name) == id }
  }
}

// Whether a name only finds a definition that has that name, and is in the same part.
pub spec fn finds_nothing_else(document: Document) -> Bool {
  are_names_in(document.definitions, none, document.names)
    and every id, part in document.parts { are_names_in(document.definitions, id, part.names) }
}

pub spec fn are_names_in(
  definitions: [Definition],
  part: Int?,
  names: Map<Text, DefinitionId>,
) -> Bool {
  every name, id in names {
    id < definitions.size and definitions[id].name == name and definitions[id].part == part
  }
}

// Whether each part is found by its own name, and a name finds no other. Then no two parts have the
// same name, and `new` copies the part that it names.
pub spec fn finds_each_part(parts: [Part], part_names: Map<Text, PartId>) -> Bool {
  (every id, part in parts { part_names.get(part.name.text) == id })
    and every name, id in part_names { id < parts.size and parts[id].name.text == name }
}

// Whether each name in a definition stands for something, and an instance has the right arguments.
pub spec fn uses_known_names(document: Document, definition: Definition) -> Bool {
  match definition.form {
    :fault => true
    :gate(_, inputs) => every input in inputs {
      if input is :named(reference) { is_known(document, definition.part, reference) }
    }
    :instance(name, arguments) => document.part_names.get(name.text) is some(id)
      and document.parts.get(id) is some(part)
      and part.parameters.size == arguments.size
      and every argument in arguments { is_known(document, definition.part, argument) }
  }
}

// Whether a name in a part could only stand for one thing: a parameter, a definition in the part or
// one outside it.
pub spec fn is_unambiguous(document: Document, part: Part) -> Bool {
  (every name, _ in part.names { not document.names.has(name) })
    and every at, parameter in part.parameters {
      not document.names.has(parameter.text)
        and not part.names.has(parameter.text)
        and every earlier in 0..at { part.parameters[earlier].text != parameter.text }
    }
}

pub spec fn has_clear_names(document: Document) -> Bool {
  (every definition in document.definitions { uses_known_names(document, definition) })
    and every part in document.parts { is_unambiguous(document, part) }
}

// A place is one copy of a definition. It has the instances that the copy is inside, outermost
// first, and then the definition itself. So `primary.cpu` and `backup.cpu` are two places, while
// something that's defined outside any part has only one.
pub type Place = List<DefinitionId>

// A place's names, joined by dots. A gate that has no name of its own has none here either.
pub spec fn full_name(document: Document, place: [DefinitionId]) -> [u8]? {
  definition = try document.definitions.get(try place.last())
  name = try definition.name
  if place.size == 1 { return name.bytes }

  outer = try full_name(document, place[..place.size - 1])
  outer + ['.'] + name.bytes
}

pub spec fn is_name_of(document: Document, place: [DefinitionId], name: Text?) -> Bool {
  if name is some(text) {
    full_name(document, place) == text.bytes
  } else {
    full_name(document, place) is none
  }
}

// The probability that's written for a place. An instance that gives none has its part's.
pub spec fn probability_at(document: Document, place: [DefinitionId]) -> Probability? {
  id = try place.last()
  definition = try document.definitions.get(id)
  if definition.probability is some(own) { return own.value }

  part = try document.parts.get(try part_made_by(document, id))
  body = try document.definitions.get(part.body)
  body.probability?.value
}

// The place that a reference stands for, when it's read in the instance at the place `reader`, or
// outside any if that's empty. A parameter stands for its argument, as read where the `new` is.
pub spec fn place_named(
  document: Document,
  reader: [DefinitionId],
  reference: Reference,
) -> [DefinitionId]? {
  name = reference.first
  if reader.last() is some(instance) {
    part = part_made_by(document, instance)
    if parameter_named(document, part, name) is some(index) {
      definition = try document.definitions.get(instance)
      :instance(_, arguments) = definition.form else return none
      if not reference.inner.is_empty() { return none }
      return place_named(document, reader[..reader.size - 1], try arguments.get(index))
    }

    if own_named(document, part, name) is some(own) {
      return reader + [own] + try after_dots(document, own, reference.inner)
    }
  }

  shared = try document.names.get(name.text)
  [shared] + try after_dots(document, shared, reference.inner)
}

pub spec fn place_of_input(
  document: Document,
  reader: [DefinitionId],
  input: Input,
) -> [DefinitionId]? {
  match input {
    :defined(definition) => reader + [definition]
    :named(reference) => place_named(document, reader, reference)
  }
}

// Whether an event is the fault or the gate that `body` defines, as read in the instance `reader`.
// `places` has the place of each event.
pub spec fn follows_body(
  document: Document,
  places: [Place],
  reader: [DefinitionId],
  body: DefinitionId,
  event: Event,
) -> Bool {
  definition = document.definitions.get(body) else return false
  match definition.form {
    :fault => event is :fault
    :gate(rule, inputs) => event is :gate(gate)
      and gate.needed == inputs_needed(rule, inputs.size)
      and gate.inputs.size == inputs.size
      and every at, input in gate.inputs {
        input < places.size and place_of_input(document, reader, inputs[at]) == places[input]
      }
    :instance(_, _) => false
  }
}

spec fn inputs_needed(rule: Rule, count: Int) -> Int {
  if rule is :at_least(needed) { needed } else if rule is :all_of { count } else { 1 }
}

// Whether an event is what's written for its place. For an instance, that's its part's body.
pub spec fn is_as_written(
  document: Document,
  places: [Place],
  place: [DefinitionId],
  event: Event,
) -> Bool {
  definition = place.last() else return false
  if part_made_by(document, definition) is some(id) {
    document.parts.get(id) is some(part) and follows_body(document, places, place, part.body, event)
  } else {
    follows_body(document, places, place[..place.size - 1], definition, event)
  }
}

// Whether these events are the document's tree, if `places` has the place of each.
// - Two inputs that name different places get different events, so instances stay separate.
// - No place has two events, so a shared cause is one fault wherever it appears.
pub spec fn is_tree_of(document: Document, events: [Event], places: [Place]) -> Bool {
  places.size == events.size
    and places.last() is some(last)
    and last == [document.outcome]
    and (every id, event in events { is_as_written(document, places, places[id], event) })
    and are_distinct(places)
}

pub spec fn are_distinct(places: [Place]) -> Bool {
  every later in 0..places.size {
    every earlier in 0..later { places[earlier] != places[later] }
  }
}
