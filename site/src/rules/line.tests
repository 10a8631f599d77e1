test "any of the first three ants can lead" {
  expect [0, 1, 2, 3].map(ant => Line().can_send(ant)) == [true, true, true, false]
}

test "the ants that are passed over stay at the front, in order" {
  line = Line().without(2)
  expect [line.ant_at(0), line.ant_at(1), line.ant_at(2)] == [0, 1, 3]
  expect [0, 1, 2, 3].map(ant => line.is_passed_over(ant)) == [true, true, false, false]
}

test "an ant that has lost two places has to go next" {
  line = Line().without(1).without(2)
  expect [0, 1, 3, 4].map(ant => line.can_send(ant)) == [true, false, false, false]
}
