// One member's part of a published matching.
import time
import ../share/week { Weekday }
import ./classes { ListedClass }
import ./closures
import ./promises
import ./rows { Schedule }
import ./state { State }
import ./waiting

// The meetings of a class that are still to come while the gym is closed.
pub data Sessions { next: time.Date, last: time.Date, count: Int }

pub data Place { class: ListedClass, sessions: Sessions? }

pub data Result {
  joined: time.Date?,
  place: Place?,
  missed: List<ListedClass>,     // those that they're waiting for
  with_room: List<ListedClass>,  // those that they can take
  ended: List<Text>,             // the ids of the classes that no longer meet
}

pub spec fn has_options(
  db: State,
  closure_id: Text,
  told: Result,
  choices: [Text],
  open_ids: [Text],
) -> Bool {
  held = told.place?.class.id
  (every id: Text {
    told.missed.any(it => it.id == id) == promises.prefers(choices, id, held)
  })
    and every id: Text {
      told.with_room.any(it => it.id == id)
        == (held != id and open_ids.has(id) and db.classes.row((closure_id, id)) is not none)
    }
}

// `open_ids` has the classes that have room and still meet.
pub fn result(
  db: State,
  closure_id: Str,
  joined: time.Date?,
  choices: [Text],
  class_id: Text?,
  open_ids: [Text],
  now: Moment,
) -> Result {
  claim if succeeds {
    result.joined == joined and result.place?.class.id == class_id
  }

  claim if succeeds and result.place is some(place) {
    classes.is_as_listed(db, closure_id, place.class)
  }

  claim if succeeds { has_options(db, closure_id, result, choices, open_ids) }

  Result {
    joined,
    place: if class_id is some(id) { place_in(db, closure_id, id, now) } else { none },
    missed: waiting.awaited(choices, class_id).map(id => classes.get(db, closure_id, id)),
    with_room: classes.timetable(db, closure_id)
      .filter(it => open_ids.has(it.id) and class_id != it.id),
    ended: classes.ended(db, closure_id, now),
  }
}

pub fn place_in(db: State, closure_id: Str, class_id: Str, now: Moment) -> Place {
  claim if succeeds {
    result.class.id == class_id and classes.is_as_listed(db, closure_id, result.class)
  }

  claim if succeeds {
    db.closures.row(closure_id) is some(closure)
      and are_left(result.sessions, closure.schedule, result.class.slot.weekday, time.date(now))
  }

  class = classes.get(db, closure_id, class_id)
  sessions =
    sessions_from(time.date(now), closures.find(db, closure_id).schedule, class.slot.weekday)
  Place { class, sessions }
}

// The class meets on the next and last dates, and on no day outside them. With none, it doesn't
// meet.
spec fn are_left(
  sessions: Sessions?,
  schedule: Schedule,
  weekday: Weekday,
  today: time.Date,
) -> Bool {
  (if sessions is some(left) {
    schedule.is_session(weekday, today, left.next)
      and schedule.is_session(weekday, today, left.last)
  })
    and every day: time.Date {
      if schedule.is_session(weekday, today, day) {
        sessions is some(left) and left.next <= day <= left.last
      }
    }
}

fn sessions_from(today: time.Date, schedule: Schedule, weekday: Weekday) -> Sessions? {
  claim are_left(result, schedule, weekday, today)

  next = try schedule.next_session(weekday, today)
  count = (schedule.reopens_on.day_number() - next.day_number()).ceil_div(7)
  Sessions { next, last: try next.plus_days((count - 1) * 7), count }
}
