// What a document means, for claims to speak of. It follows README.md's table, and uses none of the
// code that looks up names or expands them.
import ./notation { Definition, DefinitionId, Document, Name, Part, PartId, Reference }

// The part that a definition is an instance of, or none if it's a fault or a gate.
pub spec fn part_made_by(document: Document, id: DefinitionId) -> PartId? {
  definition = try document.definitions.get(id)
  :instance(name, _) = definition.form else return none
  document.part_names.get(name.text)
}

// These two look in the part `within`, and find nothing outside any.
pub spec fn parameter_named(document: Document, within: PartId?, name: Name) -> Int? {
  part = try document.parts.get(try within)
  part.parameters.find_where(parameter => parameter.text == name.text)
}

pub spec fn own_named(document: Document, within: PartId?, name: Name) -> DefinitionId? {
  part = try document.parts.get(try within)
  part.names.get(name.text)
}

// The definitions that some dotted names stand for, when they follow `first`. Each has to be
// defined in the part of the instance before it.
pub spec fn after_dots(document: Document, first: DefinitionId, names: [Name]) -> [DefinitionId]? {
  name = names.last() else return []
  earlier = try after_dots(document, first, names[..names.size - 1])
  earlier + [try own_named(document, part_made_by(document, earlier.last() else first), name)]
}

// Whether a reference stands for anything, when it's written in the part `within`, or outside any.
pub spec fn is_known(document: Document, within: PartId?, reference: Reference) -> Bool {
  name = reference.first
  if parameter_named(document, within, name) is not none { return reference.inner.is_empty() }

  first = own_named(document, within, name) else document.names.get(name.text)
  first is some(id) and after_dots(document, id, reference.inner) is not none
}

// Whether each name in a definition stands for something, and an instance has the right arguments.
pub spec fn uses_known_names(document: Document, definition: Definition) -> Bool {
  match definition.form {
    :fault => true
    :gate(_, inputs) => every input in inputs {
      if input is :named(reference) { is_known(document, definition.part, reference) }
    }
    :instance(name, arguments) => document.part_names.get(name.text) is some(id)
      and document.parts.get(id) is some(part)
      and part.parameters.size == arguments.size
      and every argument in arguments { is_known(document, definition.part, argument) }
  }
}

// Whether a name in a part could only stand for one thing: a parameter, a definition in the part or
// one outside it.
pub spec fn is_unambiguous(document: Document, part: Part) -> Bool {
  (every name, _ in part.names { not document.names.has(name) })
    and every at, parameter in part.parameters {
      not document.names.has(parameter.text)
        and not part.names.has(parameter.text)
        and every earlier in 0..at { part.parameters[earlier].text != parameter.text }
    }
}

pub spec fn has_clear_names(document: Document) -> Bool {
  (every definition in document.definitions { uses_known_names(document, definition) })
    and every part in document.parts { is_unambiguous(document, part) }
}
