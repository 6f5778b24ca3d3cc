// Turns a document into a tree, with one event for each definition that the outcome uses.
import ./budget { Budget }
import ./names
import ./notation { Definition, DefinitionId, Document, Mistake, Rule, max_levels }
import ./tree { Event, EventId, Gate, Tree }

// An event takes about as much time and memory as this many steps of the search.
const steps_per_event = 10

// What a report says about an event. A fault has no rule.
pub data Label { name: Text?, description: Text?, rule: Rule? }

// `labels` has one for each of the tree's events. `unused` names the definitions that play no part
// in the outcome.
pub data Expansion { tree: Tree, labels: List<Label>, unused: List<Text> }

type Progress = begun | expanded(EventId)

type Expander {
  events: List<Event> = [],
  labels: List<Label> = [],
  progress: Map<DefinitionId, Progress> = Map(),
}

pub fn expand(document: Document, edit budget: Budget) -> Expansion {
  names.check(document)

  var expander = Expander {}
  _ = expander.event_for(document, document.outcome, edit budget) catch TooDeep(_) {
    fail too_deep(document)
  }

  var unused = List<Text>()
  for id, definition in document.definitions {
    if definition.name is some(name) and not expander.progress.has(id) { unused.push(name) }
  }

  Expansion { tree: Tree { events: take expander.events }, labels: take expander.labels, unused }
}

fn too_deep(document: Document) -> Mistake {
  Mistake {
    at: document.definitions[document.outcome].at,
    message: "this tree is more than {max_levels.with_commas()} levels deep",
  }
}

// Returns the same event each time that it's asked for a definition, which is what shares a cause.
fn Expander.event_for(
  edit self,
  document: Document,
  id: DefinitionId,
  edit budget: Budget,
) -> EventId {
  max_depth max_levels

  definition = document.definitions[id]
  match @progress.get(id) {
    some(:expanded(event)) => return event
    some(:begun) => fail circular(definition)
    none => @progress[id] = :begun
  }

  var event = Event.fault, rule: Rule? = none
  if definition.form is :gate(gate_rule, inputs) {
    var causes = List<EventId>()
    for input in inputs {
      budget.spend(1)
      target = match input {
        :defined(defined) => defined
        :named(reference) => names.look_up(document, reference)
      }

      causes.push(@event_for(document, target, edit budget))
    }

    event = :gate(Gate { needed: gate_rule.needed(causes.size), inputs: causes })
    rule = gate_rule
  }

  budget.spend(steps_per_event)
  added = @events.size
  @events.push(event)
  @labels.push(Label { name: definition.name, description: definition.description, rule })
  @progress[id] = :expanded(added)
  added
}

fn circular(definition: Definition) -> Mistake {
  name = definition.name else panic("a gate with no name is only reached through the one around it")
  Mistake { at: definition.at, message: "`{name}` is among its own causes" }
}
