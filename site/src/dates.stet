// How dates are written.
import locale
import time
import ../../src/rows { Schedule, Slot }

pub fn closed_days(schedule: Schedule) -> Text {
  "Closes {locale.date(schedule.closes_on)} · reopens {locale.date(schedule.reopens_on)}"
}

// Such as "Monday, Mar 8".
pub fn with_weekday(day: time.Date) -> Text {
  "{locale.weekday_name(day.weekday())}, {locale.date(day, :month_and_day)}"
}

// Such as "Tuesdays at 6:00 PM".
pub fn weekly(slot: Slot) -> Text { "{slot.weekday.title}s at {locale.time(slot.starts)}" }

// Such as "Tue 6:00 PM".
pub fn briefly(slot: Slot) -> Text {
  "{slot.weekday.title.first_bytes(3)} {locale.time(slot.starts)}"
}
