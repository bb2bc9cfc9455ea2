// `State.rules` proves that a closure is unchanged until its revision goes up, unless it's
// published, and that each change leaves a published matching settled. These prove what
// follows from that. Nothing calls this code.
import time
import zone { LocalTime }
import server/backend { Staff }
import server/store
import ./matching
import ./private_rankings
import ./promises { Matching }
import ./state { State }

// A published matching stays settled, whatever happens to other closures.
pub proof fn stays_settled(a: State, b: State, closure_id: Text, now: Moment) {
  require promises.is_unchanged(a, b, closure_id)
  require identical(a.closures.row(closure_id), b.closures.row(closure_id))
  require a.time_zone == b.time_zone
  claim promises.stays_settled(a, b, closure_id, now)

  prove every id: Text {
    promises.ranking_of(a, closure_id, id) == promises.ranking_of(b, closure_id, id)
  }

  prove every id: Text {
    promises.spare(a, closure_id, id) == promises.spare(b, closure_id, id)
  }
}

// It stays so as time goes by, since a class can then only stop meeting.
pub proof fn outlasts_time(
  db: State,
  closure_id: Text,
  saved: Matching,
  then: Moment,
  now: Moment,
) {
  require then <= now and promises.today(db, then) <= promises.today(db, now)
  require promises.is_settled(db, closure_id, saved, then)
  claim promises.is_settled(db, closure_id, saved, now)
}

// `State.rules` proves that nobody is given a class unless it meets. This is the harm that rules
// out.
pub proof fn one_that_meets_has_a_session_to_come(
  db: State,
  closure_id: Text,
  class_id: Text,
  now: Moment,
) {
  require promises.meets(db, closure_id, class_id, now)
  claim db.closures.row(closure_id) is some(closure)
    and db.classes.row((closure_id, class_id)) is some(class)
    and any day: time.Date {
      closure.schedule.closes_on <= day < closure.schedule.reopens_on
        and day.weekday() == Int(class.slot.weekday) + 1
        and every then: Moment {
          if 0 < day.year < 9999 and promises.clock(db, now).zone
              .shows(then, LocalTime { date: day, time: class.slot.starts }) {
            now < then
          }
        }
    }
}

// These are the harms that being settled rules out, in the words of `is_fair`.
pub proof fn settled_is_fair(db: State, closure_id: Text, saved: Matching, now: Moment) {
  require promises.is_settled(db, closure_id, saved, now)
  claim every member_id, given in saved {
    every other_id, theirs in saved {
      if theirs is some(wanted)
          and promises.prefers(promises.ranking_of(db, closure_id, member_id), wanted, given) {
        promises.joined_no_later(db, closure_id, other_id, member_id)
      }
    }
  }

  claim promises.settles_ties(db, closure_id, saved)
  claim if promises.do_all_meet(db, closure_id, now) { promises.is_fair(db, closure_id, saved) }
}

// Whatever matching a preview would show now, one with the same version showed too. `publish`
// claims that it saves the former.
pub proof fn earlier_preview_holds(
  earlier: State,
  db: State,
  viewer: Staff,
  staff: Staff,
  closure_id: Text,
  saved: Matching,
) {
  require promises.is_unchanged(earlier, db, closure_id)
  require not db.is_published(closure_id)
  claim if matching.preview(viewer, earlier, closure_id) returns shown
      and matching.preview(staff, db, closure_id) returns current
      and matching.work_out(viewer, earlier, closure_id) returns _
      and matching.work_out(staff, db, closure_id) returns _
      and current.shows(saved) {
    shown.shows(saved)
  }

  same_turns(earlier, db, viewer, staff, closure_id)
}

proof fn same_turns(a: State, b: State, viewer: Staff, staff: Staff, closure_id: Text) {
  require promises.is_unchanged(a, b, closure_id)
  claim if matching.work_out(viewer, a, closure_id) returns first
      and matching.work_out(staff, b, closure_id) returns second {
    first == second
  }

  same_rows(a.regulars, b.regulars, closure_id)
  same_rows(a.classes, b.classes, closure_id)
  prove every id: Text {
    promises.ranking_of(a, closure_id, id) == promises.ranking_of(b, closure_id, id)
  }

  prove if private_rankings.applicants(a, viewer, closure_id) returns first
      and private_rankings.applicants(b, staff, closure_id) returns second {
    first == second
  }
}

proof fn same_rows<V: Copy + Owned>(
  a: store.Table<(Text, Text), V>,
  b: store.Table<(Text, Text), V>,
  closure_id: Text,
) {
  require every id: Text { identical(a.row((closure_id, id)), b.row((closure_id, id))) }
  claim if state.rows_of(a, closure_id) returns first
      and state.rows_of(b, closure_id) returns second {
    identical(first, second)
  }

  if state.rows_of(a, closure_id) returns first and state.rows_of(b, closure_id) returns second {
    same_members_sorted(first, second, (x, y) => x.0 < y.0)
  }
}
