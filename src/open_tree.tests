import ./model { gate, random_tree }

test "whichever fault has failed, just the events that still count are open" (seed: u32) {
  for tree in model.with_each_failed(random_tree(seed)) {
    counting = model.still_counting(tree)
    for id, standing in OpenTree(tree).standings { expect (standing is :open) == counting.has(id) }
  }
}

test "a gate that lists an event twice is its only parent, once the other is settled" {
  (relay, supply, cutout, twice) = (0, 1, 2, 3)
  tree = Tree {
    events: [
      :fault,
      :fault,
      gate(1, [relay, supply]),
      gate(2, [supply, supply]),
      gate(2, [cutout, twice]),
    ],
  }

  expect OpenTree(tree).parents[supply] == [twice, twice, cutout]
  expect OpenTree(tree).only_parent(supply) is none
  expect OpenTree(Tree { ..tree, failed: relay }).only_parent(supply) == twice
}
