// What the browser keeps of each day's first try. It has a slot of its own, so days and numbered
// parades can't push each other out, and a tab with an older page can't lose them.
import json { Json }
import storage
import time { Date }
import ./record { Record }
import ./rules/attempt { Attempt }
import ./rules/daily { Day }

// The points and the target are saved too, so that listing the days needs no search and no replay.
data Entry { record: Record, score: Int, target: Int }
data Diary { entries: Map<Date, Entry> = Map() }
Entry is Json
Diary is Json

// Returns false, and changes nothing, if the day has another result, or has been saved with
// something that `entry` lacks.
fn Diary.keep(edit self, day: Day, entry: Entry) -> Bool {
  // No day is ever lost, and a result never changes.
  claim every date, earlier in old @entries {
    @entries.has(date) and if earlier.record.is_over { @entries[date] == earlier }
  }

  // Nor does a try that's under way lose a take-back, or a move that wasn't taken back, unless the
  // rules refuse what was saved.
  claim if (old @entries).get(day.date) is some(earlier) {
    if earlier.record.attempt(length: day.length) is not none {
      @entries[day.date].record.goes_on_from(earlier.record) or identical(self, old self)
    }
  }

  // A day's first save is always taken, and so is one that only adds to a try that's under way.
  claim if (old @entries).get(day.date) is some(earlier) {
    if not earlier.record.is_over and entry.record.goes_on_from(earlier.record) { result }
  } else {
    result
  }

  claim if result {
    @entries.get(day.date)?.record == entry.record
  } else {
    identical(self, old self)
  }

  claim every date: Date {
    date == day.date or @entries.get(date) == (old @entries).get(date)
  }

  if @entries.get(day.date)?.record is some(earlier) {
    if earlier.is_over { return entry.record == earlier }
    if earlier.is_ahead_of(entry.record, length: day.length) { return false }
  }

  @entries[day.date] = entry
  true
}

pub data Summary { date: Date, score: Int, target: Int, is_over: Bool }

fn Entry.summary(self, date: Date) -> Summary {
  Summary { date, score: @score, target: @target, is_over: @record.is_over }
}

fn Diary.summaries(self) -> List<Summary> {
  claim result.size == @entries.size
  claim every date, entry in @entries { result.has(entry.summary(date)) }

  @entries.map((date, entry) => entry.summary(date))
}

fn Diary.listed(self, today: Day) -> List<Summary> {
  // Today comes first, with what was saved of it.
  claim result.size > 0 and result[0].date == today.date
  claim if @entries.get(today.date) is some(entry) { result[0] == entry.summary(today.date) }

  // Then comes each other day that was played in, once, with the latest date first.
  claim is_permutation(result[1..], @summaries().filter(row => row.date != today.date))
  claim every i in 2..result.size {
    result[i - 1].date.day_number() >= result[i].date.day_number()
  }

  unplayed = Summary { date: today.date, score: 0, target: today.target, is_over: false }
  first = @entries.get(today.date)?.summary(today.date) else unplayed
  others = @summaries().filter(row => row.date != today.date)
  [first] + others.sorted_by(row => -Int(row.date.day_number()))
}

live diary = storage.slot("leaf-parade-days", Diary {})

pub fn listed(today: Day) -> List<Summary> { @diary.value.listed(today) }

// Returns false, and saves nothing, if the day has gone on in another tab.
pub fn save(day: Day, current: Attempt) -> Bool {
  entry = Entry {
    record: Record.of_attempt(current),
    score: current.game.score(),
    target: day.target,
  }

  @diary.change(it => it.keep(day, entry))
}

// Returns a day's first try as it was left. It starts afresh if it wasn't saved, or if the rules
// refuse what was. A result can't start afresh, so that gives none.
pub fn load(day: Day) -> Attempt? {
  record = @diary.value.entries.get(day.date)?.record else return Attempt(day.start())
  if record.attempt(length: day.length) is some(resumed) { return resumed }
  if record.is_over { none } else { Attempt(day.start()) }
}
