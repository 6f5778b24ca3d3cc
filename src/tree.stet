// A fault tree after its notation has been expanded. A shared cause is one event that several
// gates have as an input, so it can't be counted as two faults.

// An event is known by its position in the tree's list.
pub type EventId = Size

// A gate occurs when at least `needed` of its inputs do, which covers `any` and `all` too.
pub data Gate { needed: Size, inputs: List<EventId> } where 1 <= needed <= inputs.size

pub type Event = fault | gate(Gate)

// Every gate comes after its inputs, and the last event is the outcome. `failed` is a fault that
// has already occurred.
pub data Tree { events: List<Event>, failed: EventId? = none }
  where events.size > 0, every id, event in events { has_inputs_before(event, id) }

pub fn has_inputs_before(event: Event, id: Int) -> Bool {
  match event {
    :fault => true
    :gate(gate) => gate.inputs.all(input => input < id)
  }
}

pub fn Tree.outcome(self) -> EventId { @events.size - 1 }

// This is what a tree means. It says whether each event occurs when just these faults do, besides
// the one that has failed.
pub spec fn occurrences(events: [Event], failed: EventId?, faults: [EventId]) -> [Bool] {
  claim result.size == events.size

  event = events.last() else return []
  id = events.size - 1
  earlier = occurrences(events[..id], failed, faults)
  occurs = match event {
    :fault => failed == id or faults.any(fault => fault == id)
    :gate(gate) => gate.inputs.count(input => input < id and earlier[input]) >= gate.needed
  }

  earlier + [occurs]
}

pub spec fn Tree.is_caused_by(self, faults: [EventId]) -> Bool {
  occurrences(@events, @failed, faults)[@events.size - 1]
}

pub spec fn is_among(combination: [EventId], faults: [EventId]) -> Bool {
  every fault in combination { faults.has(fault) }
}

// An event's meaning, in terms of the whole tree's.
pub proof fn follows_inputs(events: [Event], failed: EventId?, faults: [EventId], id: EventId) {
  require id < events.size

  spec occurred = occurrences(events, failed, faults)
  claim occurred[id] == match events[id] {
    :fault => failed == id or faults.has(id)
    :gate(gate) => gate.inputs.count(input => input < id and occurred[input]) >= gate.needed
  }

  if id < events.size - 1 {
    follows_inputs(events[..events.size - 1], failed, faults, id)
  }
}

// No fault can undo what the failed one has set off.
pub proof fn stays_settled(events: [Event], failed: EventId?, faults: [EventId]) {
  claim every id, is_settled in occurrences(events, failed, []) {
    if is_settled { occurrences(events, failed, faults)[id] }
  }

  if not events.is_empty() { stays_settled(events[..events.size - 1], failed, faults) }
}
