import locale
import time { Date }

// Today goes by the device's own calendar.
pub fn today() -> Date {
  locale.local_date(Clock.now()) else panic("the device’s clock is beyond the calendar")
}
