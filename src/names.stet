// Says what each name in a document stands for.
import ./budget { Budget }
import ./meaning {
  after_dots, has_clear_names, is_known, is_unambiguous, own_named, parameter_named, part_made_by,
  uses_known_names,
}
import ./notation { DefinitionId, Document, Form, Mistake, Name, Part, PartId, Reference }

// `first` and `inner` have a definition for each name in a reference. `is_shared` says that the
// first is outside any part. A parameter is known by its position in its part's list.
pub type Meaning =
  | definition(first: DefinitionId, inner: List<DefinitionId>, is_shared: Bool)
  | parameter(Size)

// Looks up a reference that's written in the part `within`, or outside any.
pub fn look_up(
  document: Document,
  within: PartId?,
  reference: Reference,
  edit budget: Budget,
) -> Meaning {
  claim if succeeds { is_known(document, within, reference) }
  claim if fails Mistake(_) { not is_known(document, within, reference) }
  claim if succeeds {
    parameter = parameter_named(document, within, reference.first)
    own = own_named(document, within, reference.first)
    match result {
      :parameter(index) => parameter == index
      :definition(first, inner, is_shared) => parameter is none
        and is_shared == (own is none)
        and (own else document.names.get(reference.first.text)) == first
        and after_dots(document, first, reference.inner) == inner
    }
  }

  name = reference.first
  budget.spend_on_text(name.text.size)
  if within is some(part)
      and find_parameter(document.parts[part], name, edit budget) is some(index) {
    if not reference.inner.is_empty() {
      fail Mistake {
        at: name.at,
        message: "`{name.text}` is a parameter, so a dot can't follow it",
      }
    }

    return :parameter(index)
  }

  (first, is_shared) = look_up_definition(document, within, name)
  var inner = List<DefinitionId>()
  for at, inner_name in reference.inner {
    invariant after_dots(document, first, reference.inner[..at]) == inner

    proof unknown_stays_unknown(document, first, reference.inner, at + 1)
    outer = inner.last() else first
    inner.push(look_up_inside(document, outer, inner_name, edit budget))
  }

  :definition(first, inner, is_shared)
}

proof fn unknown_stays_unknown(document: Document, first: DefinitionId, names: [Name], count: Int) {
  require 0 <= count <= names.size
  claim if after_dots(document, first, names[..count]) is none {
    after_dots(document, first, names) is none
  }

  if count < names.size {
    unknown_stays_unknown(document, first, names[..names.size - 1], count)
  }
}

fn find_parameter(part: Part, name: Name, edit budget: Budget) -> Size? {
  budget.spend_on_text(part.parameters.sum(parameter => parameter.text.size))
  part.parameters.find_where(parameter => parameter.text == name.text)
}

// Also returns whether the definition is outside any part.
fn look_up_definition(document: Document, within: PartId?, name: Name) -> (DefinitionId, Bool) {
  if within is some(part) and document.parts[part].names.get(name.text) is some(own) {
    return (own, false)
  }

  if document.names.get(name.text) is some(shared) { return (shared, true) }

  message = if document.part_names.has(name.text) {
    "`{name.text}` is a part. For an instance of it, write `NAME = new {name.text}`"
  } else {
    "`{name.text}` isn't defined. For a new fault, write `{name.text} = fault`"
  }

  fail Mistake { at: name.at, message }
}

fn look_up_inside(
  document: Document,
  outer: DefinitionId,
  name: Name,
  edit budget: Budget,
) -> DefinitionId {
  :instance(part, _) = document.definitions[outer].form
    else fail Mistake { at: name.at, message: "a dot can only follow an instance's name" }

  budget.spend_on_text(part.text.size + name.text.size)
  document.parts[look_up_part(document, part)].names.get(name.text) else fail Mistake {
    at: name.at,
    message: "the part `{part.text}` doesn't define `{name.text}`",
  }
}

pub fn look_up_part(document: Document, name: Name) -> PartId {
  document.part_names.get(name.text)
    else fail Mistake { at: name.at, message: "there's no part `{name.text}`" }
}

// Checks every name, even in definitions that the outcome doesn't use.
pub fn check(document: Document, edit budget: Budget) {
  claim if succeeds { has_clear_names(document) }

  for part in document.parts { check_part(document, part, edit budget) }

  var used_parameters = Set<(PartId?, Size)>()
  for at, definition in document.definitions {
    invariant every done in document.definitions[..at] { uses_known_names(document, done) }

    if definition.form is :instance(part, arguments) {
      check_instance(document, part, arguments.size)
      if definition.probability is some(written) { check_is_fault(document, part, written.at) }
    }

    references = references_in(definition.form)
    for count, reference in references {
      invariant every done in references[..count] { is_known(document, definition.part, done) }

      if look_up(document, definition.part, reference, edit budget) is :parameter(index) {
        _ = used_parameters.add((definition.part, index))
      }
    }
  }

  // Whoever passes a supply to a part expects the part to depend on it.
  for id, part in document.parts {
    for index, parameter in part.parameters {
      if not used_parameters.has((id, index)) {
        fail Mistake {
          at: parameter.at,
          message: "the part `{part.name.text}` never uses `{parameter.text}`",
        }
      }
    }
  }
}

fn references_in(form: Form) -> List<Reference> {
  claim if form is :gate(_, inputs) {
    every input in inputs {
      if input is :named(named) { result.has(named) }
    }
  }

  match form {
    :fault => []
    :gate(_, inputs) =>
      inputs.filter_map(input => if input is :named(named) { named } else { none })
    :instance(_, arguments) => arguments
  }
}

fn check_instance(document: Document, part: Name, argument_count: Size) {
  wanted = document.parts[look_up_part(document, part)].parameters.size
  if argument_count != wanted {
    fail Mistake {
      at: part.at,
      message: "the part `{part.text}` takes {wanted.with_noun("cause")}, but is given {argument_count}",
    }
  }
}

// `at` is where an instance of the part gives a probability.
fn check_is_fault(document: Document, part: Name, at: Size) {
  body = document.parts[look_up_part(document, part)].body
  if document.definitions[body].form is not :fault {
    fail Mistake {
      at,
      message: "the part `{part.text}` is a gate, so its instance can't have a probability",
    }
  }
}

fn check_part(document: Document, part: Part, edit budget: Budget) {
  claim if succeeds { is_unambiguous(document, part) }

  for name, id in part.names {
    check_unambiguous(document, part, name, document.definitions[id].at)
  }

  for index, parameter in part.parameters {
    check_unambiguous(document, part, parameter.text, parameter.at)
    if part.names.has(parameter.text) or find_parameter(part, parameter, edit budget) != index {
      fail Mistake {
        at: parameter.at,
        message: "`{parameter.text}` is defined twice in the part `{part.name.text}`",
      }
    }
  }
}

// A part's own `supply` would look just like the shared one, and would hide a common cause.
fn check_unambiguous(document: Document, part: Part, name: Str, at: Size) {
  if document.names.has(name) {
    fail Mistake {
      at,
      message: "`{name}` is defined both in the part `{part.name.text}` and outside it. "
        + "To share it, write just its name, or else rename one",
    }
  }
}
