// Proves what it means for a class to meet, in terms of its sessions. Nothing calls this code.
import time
import zone { LocalTime }
import ./promises
import ./region_time { RegionTime }
import ./rows { Schedule, Slot }
import ./state { State }

// The code and the claims both call `Schedule.meets`, so only this would notice a mistake in it.
pub proof fn meets_until_last_session(schedule: Schedule, slot: Slot, clock: RegionTime) {
  claim schedule.meets(slot, clock) == any last: time.Date {
    schedule.is_session(slot.weekday, last)
      and (every day: time.Date { day <= last or not schedule.is_session(slot.weekday, day) })
      and not clock.has_reached(last, slot.starts)
  }
}

// `State.rules` proves that nobody is given a class unless it meets. This is the harm that rules
// out.
pub proof fn one_that_meets_has_a_session_to_come(
  db: State,
  closure_id: Text,
  class_id: Text,
  now: Moment,
) {
  require promises.meets(db, closure_id, class_id, now)
  claim db.closures.row(closure_id) is some(closure)
    and db.classes.row((closure_id, class_id)) is some(class)
    and any day: time.Date {
      closure.schedule.closes_on <= day < closure.schedule.reopens_on
        and day.weekday() == Int(class.slot.weekday) + 1
        and every then: Moment {
          if 0 < day.year < 9999 and promises.clock(db, now).zone
              .shows(then, LocalTime { date: day, time: class.slot.starts }) {
            now < then
          }
        }
    }
}
