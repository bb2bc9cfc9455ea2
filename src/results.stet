// One member's part of a published matching.
import time
import ./classes { ListedClass }
import ./closures
import ./promises
import ./region_time { RegionTime }
import ./rows { Schedule, Slot }
import ./state { State }
import ./waiting

// The meetings of a class that are still to come while the gym is closed.
pub data Sessions { next: time.Date, last: time.Date, count: Int }

pub data Place { class: ListedClass, sessions: Sessions? }

pub data Result {
  joined: time.Date?,
  place: Place?,
  missed: List<ListedClass>,     // those that they're waiting for
  with_room: List<ListedClass>,  // those that they can take
  ended: List<Text>,             // the ids of the classes that no longer meet
}

pub spec fn has_options(
  db: State,
  closure_id: Text,
  told: Result,
  choices: [Text],
  open_ids: [Text],
) -> Bool {
  held = told.place?.class.id
  (every id: Text {
    told.missed.any(it => it.id == id) == promises.prefers(choices, id, held)
  })
    and every id: Text {
      told.with_room.any(it => it.id == id)
        == (held != id and open_ids.has(id) and db.classes.row((closure_id, id)) is not none)
    }
}

// `open_ids` has the classes that have room and still meet.
pub fn result(
  db: State,
  closure_id: Str,
  joined: time.Date?,
  choices: [Text],
  class_id: Text?,
  open_ids: [Text],
  now: Moment,
) -> Result {
  claim if succeeds {
    result.joined == joined and result.place?.class.id == class_id
  }

  claim if succeeds and result.place is some(place) {
    classes.is_as_listed(db, closure_id, place.class)
  }

  claim if succeeds { has_options(db, closure_id, result, choices, open_ids) }

  Result {
    joined,
    place: if class_id is some(id) { place_in(db, closure_id, id, now) } else { none },
    missed: waiting.awaited(choices, class_id).map(id => classes.get(db, closure_id, id)),
    with_room: classes.timetable(db, closure_id)
      .filter(it => open_ids.has(it.id) and class_id != it.id),
    ended: classes.ended(db, closure_id, now),
  }
}

pub fn place_in(db: State, closure_id: Str, class_id: Str, now: Moment) -> Place {
  claim if succeeds {
    result.class.id == class_id and classes.is_as_listed(db, closure_id, result.class)
  }

  claim if succeeds {
    db.closures.row(closure_id) is some(closure)
      and are_left(result.sessions, closure.schedule, result.class.slot, promises.clock(db, now))
  }

  class = classes.get(db, closure_id, class_id)
  sessions = sessions_from(db.clock(now), closures.find(db, closure_id).schedule, class.slot)
  Place { class, sessions }
}

// The next session hasn't begun, and any that's earlier has. None is later than the last. There
// are none just if the class doesn't meet.
spec fn are_left(sessions: Sessions?, schedule: Schedule, slot: Slot, clock: RegionTime) -> Bool {
  left = sessions else return not schedule.meets(slot, clock)
  schedule.meets(slot, clock)
    and schedule.is_session(slot.weekday, left.next)
    and schedule.is_session(slot.weekday, left.last)
    and not clock.has_reached(left.next, slot.starts)
    and every day: time.Date {
      if schedule.is_session(slot.weekday, day) {
        day <= left.last and (left.next <= day or clock.has_reached(day, slot.starts))
      }
    }
}

fn sessions_from(clock: RegionTime, schedule: Schedule, slot: Slot) -> Sessions? {
  claim are_left(result, schedule, slot, clock)

  if not schedule.meets(slot, clock) { return none }
  last = try schedule.last_session(slot.weekday)
  start = max(clock.today(), schedule.closes_on)
  for weeks in reverse 1..=time.days_between(start, last) / 7 {
    invariant every day: time.Date {
      if schedule.is_session(slot.weekday, day) and time.days_between(day, last) > 7 * weeks {
        clock.has_reached(day, slot.starts)
      }
    }

    next = try last.plus_days(-7 * weeks)
    if not clock.has_reached(next, slot.starts) { return Sessions { next, last, count: weeks + 1 } }
  }

  Sessions { next: last, last, count: 1 }
}
