// Turns a document into a tree. A definition outside any part becomes one event, and a definition
// in a part becomes one for each instance.
import ./budget { Budget }
import ./names
import ./notation { DefinitionId, Document, Mistake, PartId, Reference, Rule, max_levels }
import ./tree { Event, EventId, Gate, Tree }

// An event or an instance takes about as much time and memory as this many steps of the search.
const steps_per_event = 10

// What a report says about an event. Its name says which instance it's in, as `primary.cpu` does.
// A fault has no rule, and only an instance has a part.
pub data Label { name: Text?, description: Text?, rule: Rule?, part: Text? }

// `labels` has one for each of the tree's events. `unused` names the definitions and parts that
// the outcome doesn't depend on.
pub data Expansion { tree: Tree, labels: List<Label>, unused: List<Text> }

type InstanceId = Size

// One copy of a definition: the only one, or the one in an instance. Each site has one event.
data Site { instance: InstanceId?, definition: DefinitionId }

// `site` is where its `new` is. Its arguments are only looked up when they're used, so that two
// instances can each be given something inside the other.
data Instance { site: Site, part: PartId, name: Text, arguments: read List<Reference> }

type Progress = begun | expanded(EventId)

type Expander {
  document: read Document,
  events: List<Event> = [],
  labels: List<Label> = [],
  progress: Map<Site, Progress> = Map(),
  instances: List<Instance> = [],
  instance_ids: Map<Site, InstanceId> = Map(),
}

pub fn expand(document: Document, edit budget: Budget) -> Expansion {
  names.check(document)

  var expander = Expander { document }
  _ = expander.event_at(Site { instance: none, definition: document.outcome }, 1, edit budget)
  unused = expander.unused()

  // allow(slow-guard): the tree's rule is checked once, in one pass.
  Expansion { tree: Tree { events: take expander.events }, labels: take expander.labels, unused }
}

// Returns the same event each time that it's asked for a site, which is what shares a cause.
fn Expander.event_at(edit self, site: Site, level: Size, edit budget: Budget) -> EventId {
  // A few lines of parts can stand for a huge tree, so the work covers all that grows with it. Here
  // that's the length of a number in the outline.
  budget.spend(level)
  match @progress.get(site) {
    some(:expanded(event)) => return event
    some(:begun) => {
      name = @name_of(site) else panic("a gate with no name is only reached through its parent")
      fail @mistake(site, "`{name}` is among its own causes")
    }
    none => @progress[site] = :begun
  }

  if level > max_levels {
    fail @mistake(site, "the tree is more than {max_levels.with_commas()} levels deep here")
  }

  // An instance is its own copy of its part's body, under the instance's name.
  document = @document
  definition = document.definitions[site.definition]
  var body = site, part_name: Text? = none
  if definition.form is :instance(part, _) {
    instance = @instance_at(site, edit budget)
    body = Site { instance, definition: document.parts[@instances[instance].part].body }
    part_name = part.text
  }

  (event, rule) = @expand_body(body, level, edit budget)
  description = definition.description else document.definitions[body.definition].description
  label = Label { name: @name_of(site), description, rule, part: part_name }
  budget.spend(
    steps_for([label.name, label.description, label.part].sum(text => text?.size else 0))
  )

  added = @events.size
  @events.push(event)
  @labels.push(label)
  @progress[site] = :expanded(added)
  added
}

fn Expander.expand_body(edit self, body: Site, level: Size, edit budget: Budget) -> (Event, Rule?) {
  document = @document
  match document.definitions[body.definition].form {
    :fault => (:fault, none)
    :gate(rule, inputs) => {
      var causes = List<EventId>()
      for input in inputs {
        site = match input {
          :defined(definition) => Site { instance: body.instance, definition }
          :named(reference) => @site_of(body.instance, reference, edit budget)
        }

        causes.push(@event_at(site, level + 1, edit budget))
      }

      (:gate(Gate { needed: rule.needed(causes.size), inputs: causes }), rule)
    }
    :instance(_, _) => panic("a part's body is a fault or a gate")
  }
}

// Returns what a reference stands for, when it's read in the instance `reader`, or outside any.
fn Expander.site_of(
  edit self,
  reader: InstanceId?,
  written: Reference,
  edit budget: Budget,
) -> Site {
  document = @document
  var within = reader, reference = written
  loop {
    budget.spend(1 + reference.inner.size)
    match names.look_up(document, within.map(id => @instances[id].part), reference) {
      :parameter(index) => {
        instance = @instances[within else panic("only a part has parameters")]
        reference = instance.arguments[index]
        within = instance.site.instance
      }
      :definition(first, inner, is_shared) => {
        var site = Site { instance: if is_shared { none } else { within }, definition: first }
        for definition in inner {
          site = Site { instance: @instance_at(site, edit budget), definition }
        }

        return site
      }
    }
  }
}

// Returns the same instance each time that it's asked for a site.
fn Expander.instance_at(edit self, site: Site, edit budget: Budget) -> InstanceId {
  if @instance_ids.get(site) is some(known) { return known }

  document = @document
  :instance(part_name, arguments) = document.definitions[site.definition].form
    else panic("the caller has checked that this is an instance")
  part = names.look_up_part(@document, part_name)
  var outer = site.instance
  while outer is some(id) {
    budget.spend(1)
    if @instances[id].part == part {
      fail @mistake(site, "the part `{part_name.text}` contains an instance of itself")
    }

    outer = @instances[id].site.instance
  }

  name = @name_of(site) else panic("an instance has a name")
  budget.spend(steps_for(name.size))
  @instance_ids[site] = @instances.size
  @instances.push(Instance { site, part, name, arguments })
  @instances.size - 1
}

fn steps_for(text_size: Size) -> Size { steps_per_event + text_size / 8 }

fn Expander.name_of(self, site: Site) -> Text? {
  name = try @document.definitions[site.definition].name
  if site.instance is some(id) { "{@instances[id].name}.{name}" } else { name }
}

fn Expander.mistake(self, site: Site, message: Str) -> Mistake {
  Mistake { at: @document.definitions[site.definition].at, message }
}

// What's inside a part isn't listed, since it's used whenever an instance of the part is.
fn Expander.unused(self) -> List<Text> {
  var unused = List<Text>()
  for name, definition in @document.names {
    if not @progress.has(Site { instance: none, definition }) { unused.push(name) }
  }

  used_parts = Set.of(@instances.map(instance => instance.part))
  for name, part in @document.part_names {
    if not used_parts.has(part) { unused.push("part {name}") }
  }

  unused
}
