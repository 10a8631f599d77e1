import crc

// A supply that begins with these letters, and then goes on as usual.
pub fn beginning_with(letters: [u8]) -> Leaves {
  var unlettered = Line()
  for ant in 0..letters.size { unlettered = unlettered.without(ant) }
  Leaves { rng: random.new(0), letters, unlettered }
}

test "a seed gives the same letters, however many are asked for at a time" (seed: u16, early: u8) {
  var at_once = Leaves(seed), in_two_goes = Leaves(seed)
  at_once.extend_to(300)
  in_two_goes.extend_to(early)
  expect at_once.known().starts_with(in_two_goes.known())
  in_two_goes.extend_to(300)
  expect in_two_goes.known() == at_once.known()
  expect at_once.known().size >= 300 and at_once.known().all(letter => letter is 'a'..='z')
}

// Links and saved parades rely on these. Any edit of planted.txt changes every line, so new words
// go in the other files.
test "the lines are made from the same words as ever" {
  expect crc.crc32(0, dictionary.planted.join(" ")) == 3179079261
}

test "a number brings the same ants as ever, far down the line" {
  (number, checksum) =
    each((1, 4151830506), (11, 2074943341), (28489, 1343502316), (99999, 971070871))
  var supply = Leaves(number)
  supply.extend_to(20_000)
  expect Int(crc.crc32(0, supply.known()[..20_000])) == checksum
}
