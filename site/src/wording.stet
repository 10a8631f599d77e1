// The sentences that tell a player where they stand.
import time { Date }
import zone
import ./rules/daily { Day }
import ./rules/draft { Draft }
import ./rules/game { Game, Turn }
import ./rules/scout
import ./rules/shuffle
import ./words/dictionary

pub type Tone = neutral | good | bad
pub data Remark { tone: Tone, text: Text }

pub fn capital(letter: u8) -> Text { "{Char(letter)}".upper_ascii() }

pub fn day_name(date: Date) -> Text { zone.format("%-d %B %Y", date.start_of_day()) }

fn letters_of(game: Game, ants: [Int]) -> Text {
  ants.map(ant => capital(game.letters()[ant])).join(" and ")
}

pub fn remark(game: Game, word: Draft, was_refused: Bool) -> Remark {
  shown = word.text.upper_ascii()
  text: Text = match word.verdict {
    :empty => prompt(game)
    :ready(turn) => offer(game, shown, turn)
    :unfinished if not was_refused => "Keep going…"
    :unfinished if shown.size < dictionary.shortest => "A word needs at least three letters."
    :unfinished => "{shown} isn’t in the word list."
    :unlisted => "No word in the list begins with {shown}."
    :must_go_next(ant) =>
      "The {letters_of(game, [ant])} has lost two places, so it has to come next."
    :too_far(ant, gain) =>
      "The {letters_of(game, [ant])} would gain {gain} places, and the limit is two."
    :missing(letter) => "No ant nearby has a spare {capital(letter)}."
  }

  tone: Tone = match word.verdict {
    :ready(_) => :good
    :empty | :unfinished if not was_refused => :neutral
    else => :bad
  }

  Remark { tone, text }
}

fn prompt(game: Game) -> Text {
  count = scout.fits(game.parade.line, game.letters()).size
  if count == 0 { return "No word fits here. Drop a leaf to move on." }
  choices = "{count.with_noun("word fits", "words fit")} here."
  stragglers = shuffle.stragglers_of(game.parade.line)
  names = letters_of(game, stragglers)
  match stragglers.size {
    0 if game.turns.is_empty() =>
      "Spell a word with the leading ants. Each will move up to two places."
    0 => choices
    1 => "The {names} was passed over, and must join this word or drop its leaf. {choices}"
    else => "The {names} were passed over, and must join this word or drop their leaves. {choices}"
  }
}

fn offer(game: Game, shown: Str, turn: Turn) -> Text {
  dropping = turn.steps.filter(step => not step.has_leaf).map(step => step.ant)
  if dropping.is_empty() { return "{shown} is worth {turn.points} points." }
  "{shown} is worth {turn.points} points, but drops {letters_of(game, dropping)}."
}

// Says what finishing the parade now would do.
pub fn ending(game: Game) -> Text {
  search = "The scouts will then look for a better way to send the same ants."
  stragglers = shuffle.stragglers_of(game.parade.line)
  names = letters_of(game, stragglers)
  match stragglers.size {
    0 => search
    1 => "The {names} was passed over, and will drop its leaf. {search}"
    else => "The {names} were passed over, and will drop their leaves. {search}"
  }
}

pub fn against_target(game: Game, day: Day) -> Text {
  (score, target) = (game.score().with_commas(), day.target.with_commas())
  if game.score() == day.target { return "You met the target of {target} points." }
  if game.score() > day.target { return "Your {score} points beat the target of {target}." }
  "You scored {score}, and the target is {target}."
}

pub fn comparison(yours: Game, better: Game?) -> Text {
  rival = better else return "The scouts found no better way to send those ants."
  saved = rival.parade.delivered - yours.parade.delivered
  leaves = if saved == 0 { "as many leaves" } else { saved.with_noun("more leaf", "more leaves") }
  "The same ants could deliver {leaves}, for {rival.score().with_commas()} points to your {yours.score().with_commas()}."
}

// The four lines that Share copies. A word's own drops come before it.
pub fn shared(day: Day, game: Game, hints_used: Int, take_backs_used: Int, link: Str) -> Text {
  taken_back: Text = if take_backs_used == 0 { "" } else { ", {take_backs_used} taken back" }
  left: Text = if game.ants_left() is some(ants) and ants > 0 {
    ", {ants.with_noun("ant", "ants")} left"
  } else {
    ""
  }

  marks =
    game.turns.map(turn => "🍂".repeat(turn.dropped()) + if turn.move == :drop { "" } else { "🍃" })
  """
    The Leaf Parade, {day_name(day.date)}
    {points_of(game.score(), day.target)} points, {hints_used.with_noun("hint", "hints")}{taken_back}{left}
    {marks.join("")}
    {link}
    """
}

pub fn points_of(score: Int, target: Int) -> Text {
  "{score.with_commas()} of {target.with_commas()}"
}

// Describes the front of the line, for someone who can't see the picture.
pub fn lineup(game: Game, word: Draft) -> Text {
  ants = word.lineup(10).map(standing => {
    letter = capital(game.letters()[standing.ant])
    if standing.gain() == 0 { letter } else { "{letter} {signed(standing.gain())}" }
  })

  if ants.is_empty() { "The line: no ants are left" } else { "The line: {ants.join(", ")}" }
}

pub fn signed(number: Int) -> Text {
  if number < 0 { "−{-number}" } else { "+{number}" }
}
