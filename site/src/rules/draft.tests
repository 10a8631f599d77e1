import ./game { played }
import ./scout { wander }

expect tidy(" Du-ck 4é") == "duck"
expect tidy("abcdefghij") == "abcdefgh"

// After DUCK, the line is ARGDENSUN, and the A is ant 4.
fn after_duck(text: Str) -> Draft { Draft(played("duck"), text) }

test "the ants line up for each letter as it's typed" {
  lineup = after_duck("g").lineup(5)
  expect lineup.map(standing => standing.ant) == [6, 4, 5, 7, 8]
  expect lineup.map(standing => standing.gain()) == [2, -1, -1, 0, 0]
  expect lineup.map(standing => standing.role)
    == [:chosen, :within_reach, :within_reach, :within_reach, :waiting]
}

test "a straggler that would be left out is shown dropping its leaf" {
  expect Draft(played("duck rage"), "su").lineup(3).map(standing => standing.role)
    == [:dropping, :chosen, :chosen]
}

test "a draft says what stands in its way" {
  expect after_duck("").verdict == :empty
  expect after_duck("gard").verdict == :unfinished
  expect after_duck("rg").verdict == :unlisted
  expect after_duck("garden").verdict is :ready(turn) and turn.points == 30
  expect after_duck("drag").verdict == :too_far(7, 3)
  expect after_duck("green").verdict == :must_go_next(4)
  expect after_duck("axe").verdict == :missing('x')
}

test "an ant is only called too far if it would gain more than two" (number: u16, picks: [u8; 12]) {
  var current = Game(number), text = ""
  for pick in picks {
    ant = Draft(current, text).rest.ant_at(pick % 4)
    longer = "{text}{Char(current.letters()[ant])}"
    match Draft(current, longer).verdict {
      :too_far(_, gain) => expect gain > 2
      :ready(turn) => {
        current.play(turn.move)
        text = ""
      }
      :unfinished => text = longer
      else => continue
    }
  }
}

test "every word that fits is offered" (number: u16, choices: [u8; 5]) {
  current = wander(number, choices)
  if current.is_over() { return }
  for fit in scout.fits(current.parade.line, current.letters()) {
    expect Draft(current, fit.word).verdict == :ready(current.preview(:word(fit.word)))
  }
}

test "each ant is shown once, within two places of its own, whatever is tapped" (
  number: u16,
  choices: [u8; 3],
  taps: [u8; 10],
) {
  current = wander(number, choices)
  gone = current.parade.steps.map(step => step.ant)
  var word = Draft(current, "")
  for tap in taps {
    position = word.steps.size + Int(tap % 3)
    word = Draft(current, tidy(word.after_tap(position, current.letters())))
    ants = gone + word.lineup(20).map(standing => standing.ant)
    expect ants.sorted() == List.filled_by(ants.size, ant => ant)
    expect word.lineup(20).map(standing => standing.place) == List.filled_by(20, i => gone.size + i)
    for place, ant in ants { expect (ant - place).abs() <= 2 }
  }
}

// After DUCK and AGE, the line is RDNSUNRI, and the R is a straggler that has lost two places.
test "a straggler is never given as the reason for a refusal" {
  expect Draft(played("duck age"), "x").verdict == :missing('x')
  expect Draft(played("duck age"), "i").verdict == :too_far(14, 6)
}

// Cut at nine ants, the line after DUCK is ARGDE.
test "nothing behind the last ant is shown, tapped or given as a reason" {
  current = played("duck", length: 9)
  word = Draft(current, "rax")
  expect word.lineup(10).map(standing => standing.ant) == [5, 4, 6, 7, 8]
  expect word.after_tap(4, current.letters()) == "rae"
  expect word.after_tap(5, current.letters()) == "rax"
  expect Draft(current, "garden").verdict == :missing('n')
}

test "just the ants that are left are shown, whatever is played and tapped" (
  number: u16,
  choices: [u8; 3],
  taps: [u8; 6],
) {
  current = wander(number, choices, length: 14)
  var word = Draft(current, "")
  for tap in taps {
    word = Draft(current, tidy(word.after_tap(word.steps.size + Int(tap % 4), current.letters())))
    ants = current.parade.steps.map(step => step.ant) + word.lineup(20).map(it => it.ant)
    expect ants.sorted() == List.filled_by(14, ant => ant)
  }
}
