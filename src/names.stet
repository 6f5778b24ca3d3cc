// Says what each name in a document stands for.
import ./notation { DefinitionId, Document, Mistake, Name, Part, PartId }

// Looks up a name that's written in the part `within`, or outside any.
pub fn look_up(document: Document, within: PartId?, name: Name) -> DefinitionId {
  if within is some(part) and document.parts[part].names.get(name.text) is some(own) { return own }
  if document.names.get(name.text) is some(shared) { return shared }

  message = if document.part_names.has(name.text) {
    "`{name.text}` is a part. For an instance of it, write `NAME = new {name.text}`"
  } else {
    "`{name.text}` isn't defined. For a new fault, write `{name.text} = fault`"
  }

  fail Mistake { at: name.at, message }
}

pub fn look_up_part(document: Document, name: Name) -> PartId {
  document.part_names.get(name.text)
    else fail Mistake { at: name.at, message: "there's no part `{name.text}`" }
}

// Checks every name, even in definitions that the outcome doesn't use.
pub fn check(document: Document) {
  for part in document.parts {
    for name, id in part.names {
      check_unambiguous(document, part, name, document.definitions[id].at)
    }
  }

  for definition in document.definitions {
    match definition.form {
      :fault => {}
      :gate(_, inputs) => for input in inputs {
        if input is :named(name) { _ = look_up(document, definition.part, name) }
      }
      :instance(part) => _ = look_up_part(document, part)
    }
  }
}

// A part's own `supply` would look just like the shared one, and would hide a common cause.
fn check_unambiguous(document: Document, part: Part, name: Str, at: Size) {
  if document.names.has(name) {
    fail Mistake {
      at,
      message: "`{name}` is defined both in the part `{part.name.text}` and outside it. "
        + "To share it, write just its name, or else rename one",
    }
  }
}
