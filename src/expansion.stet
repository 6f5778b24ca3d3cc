// Turns a document into a tree. A definition outside any part becomes one event, and a definition
// in a part becomes one for each instance.
part expansion_proof

import ./budget { Budget }
import ./meaning {
  Place, are_distinct, follows_body, full_name, has_clear_names, is_as_written, is_name_of,
  is_tree_of, part_made_by, place_named, place_of_input, probability_at,
}
import ./names
import ./notation { DefinitionId, Document, Mistake, PartId, Reference, Rule, depth_limit }
import ./probability { Probability }
import ./tree { Event, EventId, Gate, Tree }

// An event or an instance takes about as much time and memory as this many steps of the search.
const steps_per_event = 10

// What a report says about an event. Its name says which instance it's in, as `primary.cpu` does.
// Only a gate has a rule, only an instance has a part, and only a fault may have a probability.
pub data Label {
  name: Text?,
  description: Text?,
  rule: Rule?,
  part: Text?,
  probability: Probability? = none,
}

// `labels`, `offsets` and `places` have one for each of the tree's events. An offset is where the
// event is defined in the text. `unused` names the definitions and parts that the outcome doesn't
// depend on.
pub type Expansion {
  pub readonly tree: Tree,
  pub readonly labels: List<Label>,
  pub readonly offsets: List<Size>,
  pub readonly unused: List<Text>,
  pub readonly places: ProofOnly<List<Place>>,
}

pub fn Expansion.fault_name(self, fault: EventId) -> Str {
  @labels[fault].name else panic("a fault has a name")
}

pub spec fn Expansion.is_fault_named(self, id: Int, name: Str) -> Bool {
  @tree.events.get(id) is some(:fault) and @labels.get(id) is some(label) and label.name == name
}

// Marks the fault that has this full name as failed. Returns false if the tree has no such fault.
pub fn Expansion.mark_failed(edit self, name: Str) -> Bool {
  claim @tree.events == old @tree.events and @labels == old @labels and @places == old @places
  claim if result {
    @tree.failed is some(id) and @is_fault_named(id, name)
  } else {
    @tree.failed == old @tree.failed
      and every id in 0..@labels.size { not @is_fault_named(id, name) }
  }

  for id, label in @labels {
    if @tree.events[id] is :fault and label.name == name {
      @tree.failed = id
      return true
    }
  }

  false
}

type InstanceId = Size

// One copy of a definition: the only one, or the one in an instance. Each site has one event.
data Site { instance: InstanceId?, definition: DefinitionId }

// `site` is where its `new` is. Its arguments are only looked up when they're used, so that two
// instances can each be given something inside the other.
data Instance { site: Site, part: PartId, name: Text, arguments: read List<Reference> }

type Progress = begun | expanded(EventId)

type Expander {
  document: read Document,
  events: List<Event> = [],
  labels: List<Label> = [],
  offsets: List<Size> = [],
  progress: Map<Site, Progress> = Map(),
  instances: List<Instance> = [],
  instance_ids: Map<Site, InstanceId> = Map(),

  // The site and the place of each event, and the place of each instance.
  sites: ProofOnly<List<Site>> = proof_only([]),
  places: ProofOnly<List<Place>> = proof_only([]),
  paths: ProofOnly<List<Place>> = proof_only([]),
}
  claim @paths.size == @instances.size and are_distinct(@paths)
  claim every path in @paths { path.size >= 1 }
  claim every id, instance in @instances { is_instance_sound(@document, @paths, id, instance) }
  claim every id, instance in @instances { @instance_ids.get(instance.site) == id }
  claim every site, id in @instance_ids { id < @instances.size and @instances[id].site == site }
  claim @sites.size == @events.size and @places.size == @events.size and are_distinct(@places)
  claim every id, site in @sites {
    is_made(site.instance, @paths.size)
      and id < @places.size
      and @places[id] == place_of(@paths, site)
  }
  claim every id, site in @sites {
    @progress.get(site) is some(:expanded(event)) and event == id
  }
  claim every site, progress in @progress {
    if progress is :expanded(id) { id < @sites.size and @sites[id] == site }
  }
  claim every id, event in @events {
    id < @places.size and is_as_written(@document, @places, @places[id], event)
  }
  claim @labels.size == @events.size
  claim every id, label in @labels {
    id < @places.size and is_name_of(@document, @places[id], label.name)
  }
  claim every id, label in @labels {
    id < @places.size and label.probability == probability_at(@document, @places[id])
  }

pub fn expand(document: Document, edit budget: Budget) -> Expansion {
  claim if succeeds { has_clear_names(document) }
  claim if succeeds { is_tree_of(document, result.tree.events, result.places) }
  claim if succeeds { result.tree.failed is none }
  claim if succeeds {
    result.labels.size == result.places.size
      and every id, label in result.labels { is_name_of(document, result.places[id], label.name) }
  }

  claim if succeeds {
    every id, label in result.labels {
      id < result.places.size and label.probability == probability_at(document, result.places[id])
    }
  }

  names.check(document, edit budget)

  var expander = Expander { document }
  _ = expander.event_at(Site { instance: none, definition: document.outcome }, 1, edit budget)
  unused = expander.unused()

  // allow(slow-guard): the tree's rule is checked once, in one pass.
  Expansion {
    tree: Tree { events: take expander.events },
    labels: take expander.labels,
    offsets: take expander.offsets,
    unused,
    places: expander.places,
  }
}

// Returns the same event each time that it's asked for a site, which is what shares a cause.
fn Expander.event_at(edit self, site: Site, depth: Size, edit budget: Budget) -> EventId {
  proved require is_made(site.instance, @paths.size)
  claim if succeeds { @extends(old self) }
  claim if succeeds {
    result < @places.size and @places[result] == place_of(@paths, site)
  }

  claim if succeeds and not (old @progress).has(site) { result == @events.size - 1 }

  // A few lines of parts can stand for a huge tree, so the work covers all that grows with it. Here
  // that's the length of a number in the outline.
  budget.spend(depth)
  match @progress.get(site) {
    some(:expanded(event)) => return event
    some(:begun) => {
      name = @name_of(site) else panic("a gate with no name is only reached through its parent")
      fail @mistake(site, "`{name}` is among its own causes")
    }
    none => @progress[site] = :begun
  }

  if depth > depth_limit {
    fail @mistake(site, "the tree is more than {depth_limit.with_commas()} levels deep here")
  }

  // An instance is its own copy of its part's body, under the instance's name.
  document = @document
  definition = document.definitions[site.definition]
  var body = site, part_name: Text? = none
  if definition.form is :instance(part, _) {
    instance = @instance_at(site, edit budget)
    body = Site { instance, definition: document.parts[@instances[instance].part].body }
    part_name = part.text
  }

  (event, rule) = @expand_body(body, depth, edit budget)
  description = definition.description else document.definitions[body.definition].description
  probability =
    (definition.probability else document.definitions[body.definition].probability)?.value
  label = Label { name: @name_of(site), description, rule, part: part_name, probability }
  budget.spend(
    steps_for([label.name, label.description, label.part].sum(text => text?.size else 0))
  )

  // The site was marked as begun all this time, so nothing below it made an event for its place.
  prove is_as_written(document, @places, place_of(@paths, site), event)
  prove every id, other in @sites { @places[id] != place_of(@paths, site) } by {
    sites_have_own_places(@paths, other, site)
  }

  added = @events.size
  @sites = proof_only(@sites + [site])
  @places = proof_only(@places + [place_of(@paths, site)])
  @events.push(event)
  @labels.push(label)
  @offsets.push(definition.at)
  @progress[site] = :expanded(added)
  added
}

fn Expander.expand_body(edit self, body: Site, depth: Size, edit budget: Budget) -> (Event, Rule?) {
  proved require is_made(body.instance, @paths.size)
  claim if succeeds { @extends(old self) }
  claim if succeeds {
    follows_body(@document, @places, path_of(@paths, body.instance), body.definition, result.0)
  }

  document = @document
  match document.definitions[body.definition].form {
    :fault => (:fault, none)
    :gate(rule, inputs) => {
      var causes = List<EventId>()
      for at, input in inputs {
        invariant @extends(old self) and causes.size == at
        invariant every done, cause in causes {
          cause < @places.size
            and place_of_input(document, path_of(old @paths, body.instance), inputs[done])
              == @places[cause]
        }

        site = match input {
          :defined(definition) => Site { instance: body.instance, definition }
          :named(reference) => @site_of(body.instance, reference, edit budget)
        }

        causes.push(@event_at(site, depth + 1, edit budget))
      }

      (:gate(Gate { needed: rule.needed(causes.size), inputs: causes }), rule)
    }
    :instance(_, _) => panic("a part's body is a fault or a gate")
  }
}

// Returns what a reference stands for, when it's read in the instance `reader`, or outside any.
fn Expander.site_of(
  edit self,
  reader: InstanceId?,
  written: Reference,
  edit budget: Budget,
) -> Site {
  proved require is_made(reader, @paths.size)
  claim if succeeds {
    @only_adds_instances(old self) and is_made(result.instance, @paths.size)
  }

  claim if succeeds {
    place_named(@document, path_of(old @paths, reader), written) == place_of(@paths, result)
  }

  document = @document
  var within = reader, reference = written
  loop {
    invariant identical(self, old self) and is_made(within, @paths.size)
    invariant place_named(document, path_of(@paths, within), reference)
      == place_named(document, path_of(@paths, reader), written)

    budget.spend(1 + reference.inner.size)
    match names.look_up(document, within.map(id => @instances[id].part), reference, edit budget) {
      :parameter(index) => {
        instance = @instances[within else panic("only a part has parameters")]
        reference = instance.arguments[index]
        within = instance.site.instance
      }
      :definition(first, inner, is_shared) => {
        var site = Site { instance: if is_shared { none } else { within }, definition: first }
        spec start = place_of(@paths, site)
        prove place_named(document, path_of(@paths, within), reference) == start + inner
        for at, definition in inner {
          invariant @only_adds_instances(old self) and is_made(site.instance, @paths.size)
          invariant place_of(@paths, site) == start + inner[..at]

          site = Site { instance: @instance_at(site, edit budget), definition }
        }

        return site
      }
    }
  }
}

// Returns the same instance each time that it's asked for a site.
fn Expander.instance_at(edit self, site: Site, edit budget: Budget) -> InstanceId {
  proved require is_made(site.instance, @paths.size)
  claim if succeeds { @only_adds_instances(old self) }
  claim if succeeds { result < @instances.size and @instances[result].site == site }

  if @instance_ids.get(site) is some(known) { return known }

  document = @document
  :instance(part_name, arguments) = document.definitions[site.definition].form
    else panic("the caller has checked that this is an instance")
  part = names.look_up_part(@document, part_name)
  var outer = site.instance
  while outer is some(id) {
    budget.spend(1)
    if @instances[id].part == part {
      fail @mistake(site, "the part `{part_name.text}` contains an instance of itself")
    }

    outer = @instances[id].site.instance
  }

  name = @name_of(site) else panic("an instance has a name")
  budget.spend(steps_for(name.size))

  // No instance has this site yet, so none has its place.
  prove every id, other in @instances { @paths[id] != place_of(@paths, site) } by {
    sites_have_own_places(@paths, other.site, site)
  }

  @paths = proof_only(@paths + [place_of(@paths, site)])
  @instance_ids[site] = @instances.size
  @instances.push(Instance { site, part, name, arguments })
  @instances.size - 1
}

fn steps_for(text_size: Size) -> Size { steps_per_event + text_size / 8 }

fn Expander.name_of(self, site: Site) -> Text? {
  proved require is_made(site.instance, @paths.size)
  claim is_name_of(@document, place_of(@paths, site), result)

  name = try @document.definitions[site.definition].name
  if site.instance is some(id) { "{@instances[id].name}.{name}" } else { name }
}

fn Expander.mistake(self, site: Site, message: Str) -> Mistake {
  Mistake { at: @document.definitions[site.definition].at, message }
}

// What's inside a part isn't listed, since it's used whenever an instance of the part is.
fn Expander.unused(self) -> List<Text> {
  var unused = List<Text>()
  for name, definition in @document.names {
    if not @progress.has(Site { instance: none, definition }) { unused.push(name) }
  }

  used_parts = Set.of(@instances.map(instance => instance.part))
  for name, part in @document.part_names {
    if not used_parts.has(part) { unused.push("part {name}") }
  }

  unused
}
