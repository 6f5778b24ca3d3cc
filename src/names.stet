// Says what each name in a document stands for.
import ./notation { DefinitionId, Document, Form, Mistake, Name, Part, PartId }

// A parameter is known by its position in its part's list.
pub type Meaning = definition(DefinitionId) | parameter(Size)

// Looks up a name that's written in the part `within`, or outside any.
pub fn look_up(document: Document, within: PartId?, name: Name) -> Meaning {
  if within is some(id) {
    part = document.parts[id]
    if part.names.get(name.text) is some(own) { return :definition(own) }
    if part.find_parameter(name.text) is some(index) { return :parameter(index) }
  }

  if document.names.get(name.text) is some(shared) { return :definition(shared) }

  message = if document.part_names.has(name.text) {
    "`{name.text}` is a part. For an instance of it, write `NAME = new {name.text}`"
  } else {
    "`{name.text}` isn't defined. For a new fault, write `{name.text} = fault`"
  }

  fail Mistake { at: name.at, message }
}

pub fn look_up_part(document: Document, name: Name) -> PartId {
  document.part_names.get(name.text)
    else fail Mistake { at: name.at, message: "there's no part `{name.text}`" }
}

// Checks every name, even in definitions that the outcome doesn't use.
pub fn check(document: Document) {
  for part in document.parts { check_part(document, part) }

  var used_parameters = Set<(PartId?, Size)>()
  for definition in document.definitions {
    if definition.form is :instance(part, arguments) {
      check_instance(document, part, arguments.size)
    }

    for name in names_in(definition.form) {
      if look_up(document, definition.part, name) is :parameter(index) {
        _ = used_parameters.add((definition.part, index))
      }
    }
  }

  // Whoever passes a supply to a part expects the part to depend on it.
  for id, part in document.parts {
    for index, parameter in part.parameters {
      if not used_parameters.has((id, index)) {
        fail Mistake {
          at: parameter.at,
          message: "the part `{part.name.text}` never uses `{parameter.text}`",
        }
      }
    }
  }
}

fn names_in(form: Form) -> List<Name> {
  match form {
    :fault => []
    :gate(_, inputs) => inputs.filter_map(input => if input is :named(name) { name } else { none })
    :instance(_, arguments) => arguments
  }
}

fn check_instance(document: Document, part: Name, argument_count: Size) {
  wanted = document.parts[look_up_part(document, part)].parameters.size
  if argument_count != wanted {
    fail Mistake {
      at: part.at,
      message: "the part `{part.text}` takes {wanted.with_noun("cause")}, but is given {argument_count}",
    }
  }
}

fn check_part(document: Document, part: Part) {
  for name, id in part.names {
    check_unambiguous(document, part, name, document.definitions[id].at)
  }

  for index, parameter in part.parameters {
    check_unambiguous(document, part, parameter.text, parameter.at)
    if part.names.has(parameter.text) or part.find_parameter(parameter.text) != index {
      fail Mistake {
        at: parameter.at,
        message: "`{parameter.text}` is defined twice in the part `{part.name.text}`",
      }
    }
  }
}

// A part's own `supply` would look just like the shared one, and would hide a common cause.
fn check_unambiguous(document: Document, part: Part, name: Str, at: Size) {
  if document.names.has(name) {
    fail Mistake {
      at,
      message: "`{name}` is defined both in the part `{part.name.text}` and outside it. "
        + "To share it, write just its name, or else rename one",
    }
  }
}
