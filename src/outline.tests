import ./tree { Event, Gate }

fn any_of(inputs: [EventId]) -> Event { :gate(Gate { needed: 1, inputs }) }

test "a shared subtree is written out once, and its repeat points back" {
  outline = Outline(Tree { events: [:fault, any_of([0]), :fault, any_of([2, 1]), any_of([1, 3])] })
  expect outline.entries == [
    Entry { number: "1", depth: 1, event: 4, is_repeat: false },
    Entry { number: "1.1", depth: 2, event: 1, is_repeat: false },
    Entry { number: "1.1.1", depth: 3, event: 0, is_repeat: false },
    Entry { number: "1.2", depth: 2, event: 3, is_repeat: false },
    Entry { number: "1.2.1", depth: 3, event: 2, is_repeat: false },
    Entry { number: "1.2.2", depth: 3, event: 1, is_repeat: true },
  ]

  expect outline.number(1) == "1.1" and outline.is_shared(1)
  expect outline.number(2) == "1.2.1" and not outline.is_shared(2)
}

test "a tree of one fault has one entry" {
  expect Outline(Tree { events: [:fault] }).entries
    == [Entry { number: "1", depth: 1, event: 0, is_repeat: false }]
}
