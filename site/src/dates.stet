// How dates are written.
import locale
import time
import ../../src/rows { Schedule }

pub fn closed_days(schedule: Schedule) -> Text {
  "Closes {locale.date(schedule.closes_on)} · reopens {locale.date(schedule.reopens_on)}"
}

// Such as "Monday, Mar 8".
pub fn with_weekday(day: time.Date) -> Text {
  "{locale.weekday_name(day.weekday())}, {locale.date(day, :month_and_day)}"
}
