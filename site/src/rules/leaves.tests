test "a seed gives the same letters, however many are asked for at a time" (seed: u16, early: u8) {
  var at_once = Leaves(seed), in_two_goes = Leaves(seed)
  at_once.extend_to(300)
  in_two_goes.extend_to(early)
  expect at_once.known().starts_with(in_two_goes.known())
  in_two_goes.extend_to(300)
  expect in_two_goes.known() == at_once.known()
  expect at_once.known().size >= 300 and at_once.known().all(letter => letter is 'a'..='z')
}
