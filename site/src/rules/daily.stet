// A day's parade. It follows from the date alone, so it's the same for everyone.
import time { Date }
import ./game { Game, lookahead }
import ./leaves { Leaves }
import ./line { Line }
import ./scout
import ./shuffle
import ../words/dictionary

const fewest_ants = 60
const first_day = Date { year: 2027, month: 1, day: 1 }

pub type Day { pub readonly date: Date, pub readonly length: Size, pub readonly target: Int }

pub fn Day.new(date: Date) -> Day {
  claim result.date == date and result.length >= 60

  // Some game delivers every one of the day's leaves, for just the target.
  claim any way: Game {
    (way.number, way.length) == (number_of(date), some(result.length))
      and (way.parade.delivered, way.parade.dropped) == (result.length, 0)
      and way.score() == result.target
  }

  length = length_of(number_of(date))
  perfect = scout.perfect_parade(number_of(date), length)
    else panic("the words that set a day's length deliver all of its leaves")
  Day { date, length, target: perfect.score() }
}

pub fn Day.start(self) -> Game { Game(number_of(@date), length: @length) }

// Returns the day that an address names, if it has a parade. Tomorrow has, since it's already today
// further east.
pub fn linked(text: Str, today: Date) -> Date? {
  claim match Date.parse(text) {
    some(date) if date.year >= 2027 and date.day_number() <= today.day_number() + 1 =>
      result == date
    else => result is none
  }

  date = try Date.parse(text)
  if date >= first_day and date.day_number() - today.day_number() <= 1 { date } else { none }
}

// 1 March 2027 has the ants of parade 20270301.
pub fn number_of(date: Date) -> Int { Int(date.year) * 10_000 + Int(date.month) * 100 + date.day }

// Finds the first place, from `fewest_ants` on, where planted words can stop with no leaf dropped
// and no ant passed over. It reads no other words, so adding one to the list changes no day's ants.
fn length_of(number: Int) -> Size {
  claim result >= 60

  var leaves = Leaves(number)
  var reached: List<Line> = [Line()]
  loop {
    line = reached.min_by(it => it.gone) else panic("a line can be spelled as it was planted")
    if line.gone >= fewest_ants and not line.has_stragglers() { return line.gone }
    reached.retain(it => it != line)
    leaves.extend_to(line.gone + lookahead)
    for word in dictionary.planted {
      steps = shuffle.arrange(word, line, leaves.known()) else continue
      if shuffle.drop_count(steps) == 0 { reached.push(shuffle.line_after(steps, line)) }
    }
  }
}
