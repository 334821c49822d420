test "marks tell a stay, a step and a leap apart" {
  step = Clue { first: 2, second: 6, demand: :motion(:step) }
  expect step.allows(3, 4) and step.allows(1, 7)
  expect not step.allows(3, 3) and not step.allows(3, 5) and not step.allows(6, 7)
  expect Clue { ..step, demand: :motion(:leap) }.allows(3, 5)
  expect Clue { ..step, demand: :motion(:stay) }.allows(3, 3)
}

test "a distance is counted up from the lower voice" {
  third = Clue { first: 0, second: 1, demand: :distance(3) }
  expect third.allows(3, 1) and third.allows(1, 6)
  expect not third.allows(1, 3)
}
