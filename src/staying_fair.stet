// Proves that a published matching stays fair for good. It goes on from `State.rules`, which proves
// that each change leaves it settled or doesn't touch its closure. Nothing calls this code.
import ./promises { Matching }
import ./state { State }

// A published matching stays settled, whatever happens to other closures.
pub proof fn outlasts_other_changes(a: State, b: State, closure_id: Text, now: Moment) {
  require promises.is_unchanged(a, b, closure_id)
  require identical(a.closures.row(closure_id), b.closures.row(closure_id))
  require a.time_zone == b.time_zone
  claim promises.stays_settled(a, b, closure_id, now)

  prove every id: Text {
    promises.ranking_of(a, closure_id, id) == promises.ranking_of(b, closure_id, id)
  }

  prove every id: Text {
    promises.spare(a, closure_id, id) == promises.spare(b, closure_id, id)
  }
}

// It stays so as time goes by, since a class can then only stop meeting.
pub proof fn outlasts_time(
  db: State,
  closure_id: Text,
  saved: Matching,
  then: Moment,
  now: Moment,
) {
  require then <= now and promises.today(db, then) <= promises.today(db, now)
  require promises.is_settled(db, closure_id, saved, then)
  claim promises.is_settled(db, closure_id, saved, now)
}

// These are the harms that being settled rules out, in the words of `is_fair`.
pub proof fn settled_is_fair(db: State, closure_id: Text, saved: Matching, now: Moment) {
  require promises.is_settled(db, closure_id, saved, now)
  claim every member_id, given in saved {
    every other_id, theirs in saved {
      if theirs is some(wanted)
          and promises.prefers(promises.ranking_of(db, closure_id, member_id), wanted, given) {
        promises.joined_no_later(db, closure_id, other_id, member_id)
      }
    }
  }

  claim promises.settles_ties(db, closure_id, saved)
  claim if promises.do_all_meet(db, closure_id, now) { promises.is_fair(db, closure_id, saved) }
}
