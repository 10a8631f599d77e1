// A parade as one tab has it open. This is where a try is loaded and saved, whichever kind it is.
import ./address { ParadeName }
import ./calendar
import ./diary
import ./rules/attempt { Attempt }
import ./rules/daily { Day }
import ./saves

pub type Mode = numbered(try_number: Int) | first_try(Day) | practice(Day)
pub data Sitting { mode: Mode, attempt: Attempt }

// Opens a parade as it was left.
pub fn Sitting.new(name: ParadeName) -> Sitting {
  match name {
    :day(date) => load_day(Day(date))
    :number(number) => load_numbered(number)
  }
}

// The parade to open when the address names none.
pub fn default_parade() -> ParadeName {
  if saves.unfinished_number() is some(number) { :number(number) } else { :day(calendar.today()) }
}

pub fn unsaved_parade() -> ParadeName {
  loop {
    number = 1 + Random.below(address.highest_number)
    if not saves.has(number) { return :number(number) }
  }
}

fn load_numbered(number: Int) -> Sitting {
  Sitting { mode: :numbered(saves.latest_try(number)), attempt: saves.load(number) }
}

fn load_day(day: Day) -> Sitting {
  resumed = diary.load(day) else return practice(day)
  Sitting { mode: :first_try(day), attempt: resumed }
}

fn practice(day: Day) -> Sitting {
  Sitting { mode: :practice(day), attempt: Attempt(day.start()) }
}

pub fn Sitting.day(self) -> Day? {
  if @mode is :first_try(day) | :practice(day) { day } else { none }
}

pub fn Sitting.name(self) -> ParadeName {
  if @day() is some(day) { :day(day.date) } else { :number(@attempt.game.number) }
}

// Returns the same parade as it's saved now. A day is reused, since its target takes a search.
pub fn Sitting.reloaded(self) -> Sitting {
  if @day() is some(day) { load_day(day) } else { load_numbered(@attempt.game.number) }
}

// Returns the mode to go on in, since a numbered parade's first save begins a try. Returns none,
// and saves nothing, if the parade has gone on in another tab.
pub fn Sitting.save(self) -> Mode? {
  match @mode {
    :numbered(try_number) => :numbered(try saves.save(@attempt, try_number))
    :first_try(day) => if diary.save(day, @attempt) { @mode } else { none }
    :practice(_) => @mode
  }
}

// Returns none, and saves nothing, if the parade has gone on in another tab.
pub fn Sitting.begin_next_try(self) -> Sitting? {
  match @mode {
    :numbered(try_number) => if saves.begin_next_try(@attempt, try_number) {
      @reloaded()
    } else {
      none
    }
    :first_try(day) | :practice(day) => practice(day)
  }
}

// Whether another tab has begun a later try.
pub fn Sitting.is_earlier_try(self) -> Bool {
  @mode is :numbered(try_number) and saves.has_later_try(@attempt.game.number, try_number)
}
