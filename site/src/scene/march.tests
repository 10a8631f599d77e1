import ../rules/game { played }

fn March.run(edit self, seconds: Int, current: Game, text: Str) {
  word = Draft(current, text)
  for _ in 0..seconds * 20 { @advance(0.05, current, word, 10) }
}

test "the ants walk to their places in the word that's typed" {
  var march = March.at_rest(played(""))
  march.run(5, played("duck"), "ga")
  expect [6, 4, 5, 7].map(ant => march.walkers[ant].position().round_to(2)) == [0.0, 1.0, 2.0, 3.0]
}

test "every ant gets home, even if several words are sent at once" {
  current = played("duck rage sun")
  var march = March.at_rest(played(""))
  march.run(1, current, "")
  expect march.falling.map(leaf => leaf.ant) == [7]
  expect march.cheers.map(cheer => cheer.points) == [6, 12, 3]
  march.run(5, current, "")
  expect (march.arrived, march.walkers.size, march.falling.size, march.cheers.size)
    == (12, 10, 0, 0)
}
