// Says what each name in a document stands for.
import ./notation { DefinitionId, Document, Mistake, Reference }

pub fn look_up(document: Document, reference: Reference) -> DefinitionId {
  document.names.get(reference.name) else fail Mistake {
    at: reference.at,
    message: "`{reference.name}` isn't defined. For a new fault, write `{reference.name} = fault`",
  }
}

// Checks every name, even in definitions that the outcome doesn't use.
pub fn check(document: Document) {
  for definition in document.definitions {
    :gate(_, inputs) = definition.form else continue
    for input in inputs {
      if input is :named(reference) { _ = look_up(document, reference) }
    }
  }
}
