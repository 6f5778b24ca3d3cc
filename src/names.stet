// Says what each name in a document stands for.
import ./notation { DefinitionId, Document, Form, Mistake, Name, Part, PartId, Reference }

pub type Meaning =
  | definition(first: DefinitionId, inner: List<DefinitionId>)  // One for each name in a reference.
  | parameter(Size)                                             // Its position in its part's list.

// Looks up a reference that's written in the part `within`, or outside any.
pub fn look_up(document: Document, within: PartId?, reference: Reference) -> Meaning {
  name = reference.first
  if within is some(part) and document.parts[part].find_parameter(name.text) is some(index) {
    if not reference.inner.is_empty() {
      fail Mistake {
        at: name.at,
        message: "`{name.text}` is a parameter, so a dot can't follow it",
      }
    }

    return :parameter(index)
  }

  first = look_up_definition(document, within, name)
  var inner = List<DefinitionId>()
  for inner_name in reference.inner {
    outer = inner.last() else first
    inner.push(look_up_inside(document, outer, inner_name))
  }

  :definition(first, inner)
}

fn look_up_definition(document: Document, within: PartId?, name: Name) -> DefinitionId {
  if within is some(part) and document.parts[part].names.get(name.text) is some(own) { return own }
  if document.names.get(name.text) is some(shared) { return shared }

  message = if document.part_names.has(name.text) {
    "`{name.text}` is a part. For an instance of it, write `NAME = new {name.text}`"
  } else {
    "`{name.text}` isn't defined. For a new fault, write `{name.text} = fault`"
  }

  fail Mistake { at: name.at, message }
}

fn look_up_inside(document: Document, outer: DefinitionId, name: Name) -> DefinitionId {
  :instance(part, _) = document.definitions[outer].form
    else fail Mistake { at: name.at, message: "a dot can only follow an instance's name" }

  document.parts[look_up_part(document, part)].names.get(name.text) else fail Mistake {
    at: name.at,
    message: "the part `{part.text}` doesn't define `{name.text}`",
  }
}

pub fn look_up_part(document: Document, name: Name) -> PartId {
  document.part_names.get(name.text)
    else fail Mistake { at: name.at, message: "there's no part `{name.text}`" }
}

// Checks every name, even in definitions that the outcome doesn't use.
pub fn check(document: Document) {
  for part in document.parts { check_part(document, part) }

  var used_parameters = Set<(PartId?, Size)>()
  for definition in document.definitions {
    if definition.form is :instance(part, arguments) {
      check_instance(document, part, arguments.size)
    }

    for reference in references_in(definition.form) {
      if look_up(document, definition.part, reference) is :parameter(index) {
        _ = used_parameters.add((definition.part, index))
      }
    }
  }

  // Whoever passes a supply to a part expects the part to depend on it.
  for id, part in document.parts {
    for index, parameter in part.parameters {
      if not used_parameters.has((id, index)) {
        fail Mistake {
          at: parameter.at,
          message: "the part `{part.name.text}` never uses `{parameter.text}`",
        }
      }
    }
  }
}

fn references_in(form: Form) -> List<Reference> {
  match form {
    :fault => []
    :gate(_, inputs) =>
      inputs.filter_map(input => if input is :named(named) { named } else { none })
    :instance(_, arguments) => arguments
  }
}

fn check_instance(document: Document, part: Name, argument_count: Size) {
  wanted = document.parts[look_up_part(document, part)].parameters.size
  if argument_count != wanted {
    fail Mistake {
      at: part.at,
      message: "the part `{part.text}` takes {wanted.with_noun("cause")}, but is given {argument_count}",
    }
  }
}

fn check_part(document: Document, part: Part) {
  for name, id in part.names {
    check_unambiguous(document, part, name, document.definitions[id].at)
  }

  for index, parameter in part.parameters {
    check_unambiguous(document, part, parameter.text, parameter.at)
    if part.names.has(parameter.text) or part.find_parameter(parameter.text) != index {
      fail Mistake {
        at: parameter.at,
        message: "`{parameter.text}` is defined twice in the part `{part.name.text}`",
      }
    }
  }
}

// A part's own `supply` would look just like the shared one, and would hide a common cause.
fn check_unambiguous(document: Document, part: Part, name: Str, at: Size) {
  if document.names.has(name) {
    fail Mistake {
      at,
      message: "`{name}` is defined both in the part `{part.name.text}` and outside it. "
        + "To share it, write just its name, or else rename one",
    }
  }
}
