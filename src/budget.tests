fn spend_in_threes(times: Size, edit budget: Budget) -> Size {
  for _ in 0..times { budget.spend(3) }
  times
}

test "a try takes just what it spends, whether or not its share is enough" {
  var budget = Budget { steps: 100 }
  expect budget.try_within(10, (edit share) => spend_in_threes(2, edit share)) == 2
  expect budget.steps == 94
  expect budget.try_within(10, (edit share) => spend_in_threes(4, edit share)) is none
  expect budget.steps == 85
}
