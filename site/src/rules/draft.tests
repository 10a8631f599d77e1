import ./game { played }

expect tidy(" Du-ck 4é") == "duck"
expect tidy("abcdefghij") == "abcdefgh"

// After DUCK, the line is ARGDENSUN, and the A is ant 4.
fn after_duck(text: Str) -> Draft { Draft(played("duck"), text) }

test "the ants line up for each letter as it's typed" {
  lineup = after_duck("g").lineup(5)
  expect lineup.map(standing => standing.ant) == [6, 4, 5, 7, 8]
  expect lineup.map(standing => standing.gain()) == [2, -1, -1, 0, 0]
  expect lineup.map(standing => standing.role)
    == [:chosen, :within_reach, :within_reach, :within_reach, :waiting]
}

test "a straggler that would be left out is shown dropping its leaf" {
  expect Draft(played("duck rage"), "su").lineup(3).map(standing => standing.role)
    == [:dropping, :chosen, :chosen]
}

test "a draft says what stands in its way" {
  expect after_duck("").verdict == :empty
  expect after_duck("gard").verdict == :unfinished
  expect after_duck("rg").verdict == :unlisted
  expect after_duck("garden").verdict is :ready(turn) and turn.points == 30
  expect after_duck("drag").verdict == :too_far(7, 3)
  expect after_duck("green").verdict == :must_go_next(4)
  expect after_duck("axe").verdict == :missing('x')
}

test "an ant is only called too far if it would gain more than two" (number: u16, picks: [u8; 12]) {
  var current = Game(number), text = ""
  for pick in picks {
    ant = Draft(current, text).rest.ant_at(pick % 4)
    longer = "{text}{Char(current.letters()[ant])}"
    match Draft(current, longer).verdict {
      :too_far(_, gain) => expect gain > 2
      :ready(turn) => {
        current.play(turn.move)
        text = ""
      }
      :unfinished => text = longer
      else => continue
    }
  }
}
