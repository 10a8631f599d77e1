import crc

pub fn day_of(text: Str) -> Day { Day(Date.parse(text) else panic("that isn't a date")) }

// Returns the day that's this many after 1 January 2027.
pub fn day_after(days: Int) -> Day {
  Day(Date { year: 2027, month: 1, day: 1 }.plus_days(days) else panic("that's too far off"))
}

test "each day has a length and a target of its own" {
  (date, length, target) = each(
    ("2027-01-01", 67, 609),
    ("2027-01-09", 82, 855),
    ("2027-01-10", 60, 458),
    ("2027-03-01", 63, 535),
    ("2027-03-02", 67, 605),
  )

  day = day_of(date)
  expect (day.length, day.target) == (length, target)
}

test "a day's line begins the line whose number is its date" {
  start = day_of("2027-03-01").start()
  expect start.letters().starts_with("panioduwsk")
  expect start.letters() == Game(20270301).letters()[..63]
}

test "a word that the uncut line could spell is refused at the end of a day" {
  script =
    "piano dusk west smile shadow eagle butter storm pod pot rain tale dig bee {each("bob", "boo")}"
  expect game.played(script, number: 20270301) succeeds
  expect game.played(script, number: 20270301, length: 63) fails game.Refusal.out_of_reach
}

// The model below takes none of the game's code. It gives each place any unused ant that's within
// two of it, and lets a later word change which ants spelled an earlier one.
type Progress { place: Int, used: List<Int> }

// Returns every way to go on from `from` by spelling `word` with no drop.
fn spellings(word: [u8], from: Progress, letters: [u8]) -> List<Progress> {
  letter = word.first() else return [from]
  var ways = List<Progress>()
  for ant in max(from.place - 2, 0)..min(from.place + 3, letters.size) {
    if letters[ant] != letter or from.used.has(ant) { continue }
    used = from.used + [ant]
    if from.place >= 2 and not used.has(from.place - 2) { continue }
    next = Progress { place: from.place + 1, used: used.filter(it => it > from.place - 2).sorted() }
    ways.append(spellings(word[1..], next, letters))
  }

  ways
}

// Returns the most points for delivering all of `letters` with these words, if that can be done.
fn most_points(letters: [u8], words: [Text]) -> Int? {
  // Each place has the best score for each way of being there, by the bonus that comes next.
  var best = List.filled(letters.size + 1, Map<Progress, Map<Int, Int>>())
  best[0].get_or_insert(Progress { place: 0, used: [] }, Map())[1] = 0
  for place in 0..letters.size {
    if best[place].is_empty() { continue }
    nearby = letters[max(place - 2, 0)..min(place + 10, letters.size)]
    likely = words.filter(word => word.bytes.all(letter => nearby.has(letter)))
    for from, scores in copy best[place] {
      for word in likely {
        for next in spellings(word, from, letters) {
          for bonus, score in scores {
            edit kept =
              best[next.place].get_or_insert(next, Map()).get_or_insert(min(bonus + 1, 5), 0)
            kept = max(kept, score + word.size * (word.size - 1) / 2 * bonus)
          }
        }
      }
    }
  }

  best[letters.size].values().flat_map(scores => scores.values()).max()
}

test "a day has the fewest ants, from 60 up, that planted words can all deliver" (days: u16) {
  day = day_after(days)
  var supply = Leaves("{day.date}".replace("-", "").to_int() else panic("that isn't a number"))
  supply.extend_to(day.length)
  expect day.length >= 60 and day.start().letters() == supply.known()[..day.length]
  for count in 60..=day.length {
    expect (most_points(supply.known()[..count], dictionary.planted) is none)
      == (count < day.length)
  }
}

const polite_words = dictionary.all.filter(word => not dictionary.coarse.has(word))

test "the target is the most for delivering every leaf with no coarse word" (days: u16) {
  day = day_after(days)
  expect most_points(day.start().letters(), polite_words) == day.target
}

// POO would be worth more here.
test "the target leaves out coarse words" {
  day = day_of("2027-01-10")
  expect most_points(day.start().letters(), polite_words) == 458
  expect most_points(day.start().letters(), dictionary.all) == 463
}

// Results are saved and shared with these. A new word in the list can raise a target.
test "the days of 2027 have the same ants and targets as ever" {
  set_time_limit(120s)
  days = List.filled_by(365, day_after)
  expect crc.crc32(0, days.flat_map(day => day.start().letters() + [' '])) == 1850673161
  expect crc.crc32(0, days.map(day => "{day.target}").join(" ")) == 1209543325
}

test "following the hints delivers every leaf of a day, for just its target" (days: u16) {
  day = day_after(days)
  var current = day.start()
  while not current.is_over() { current.play(scout.hint(current)) }
  expect (current.score(), current.parade.delivered) == (day.target, day.length)
  expect current.parade.dropped == 0 and scout.better_parade(current) is none
}

test "an address can name any day from the first to tomorrow" {
  today = Date { year: 2027, month: 12, day: 31 }
  for text in ["2027-01-01", "2027-02-28", "2027-12-31", "2028-01-01"] {
    expect linked(text, today) == Date.parse(text) and Date.parse(text) is not none
  }

  for text in ["2026-12-31", "2028-01-02", "9999-12-31", "2027-02-29", "2027-3-1", "20270301", ""] {
    expect linked(text, today) is none
  }
}
