// The page's address, which names a parade by its day or by its number.
import browser
import router
import time { Date }
import widgets/toasts
import ./calendar
import ./rules/daily

pub const highest_number = 99_999

pub type ParadeName = day(Date) | number(Int)

// A day comes before a number, and one that has no parade stands for today.
pub fn named() -> ParadeName? {
  if router.query("day") is not none { return :day(linked_day() else calendar.today()) }
  :number(try linked_number())
}

task explain_missing_day {
  if router.query("day") is not none and linked_day() is none {
    toasts.show("There’s no parade for that day.", duration: 0s)
  }
}

fn linked_day() -> Date? { daily.linked(try router.query("day"), calendar.today()) }

fn linked_number() -> Int? {
  number = try router.query("parade")?.to_int()
  if 1 <= number <= highest_number { number } else { none }
}

// Names the parade, so that a reload finds it whatever else has been saved since.
pub fn point_to(name: ParadeName) {
  is_named = match name {
    :day(date) => router.query("day") == "{date}"
    :number(number) => router.query("day") is none and linked_number() == number
  }

  if not is_named { router.replace(query_for(name)) }
}

pub fn link_to(name: ParadeName) -> Text {
  "{window.location.origin}{window.location.pathname}{query_for(name)}"
}

fn query_for(name: ParadeName) -> Href {
  match name {
    :day(date) => "?day={date}"
    :number(number) => "?parade={number}"
  }
}
