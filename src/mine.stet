// What a member sees of each closure, and how they get on its list. Nothing here depends on anyone
// else's ranking until the matching is published.
import time
import server/backend { Now, User }
import ./access
import ./classes { ListedClass }
import ./closures { Notice }
import ./promises
import ./regulars
import ./results { Result }
import ./rows { Regular }
import ./state { State }

pub data Ballot {
  joined: time.Date?,
  classes: List<ListedClass>,
  choices: List<Text>,
  withdrawn_count: Int,   // how many of their choices have been removed since they last saved
  is_second_round: Bool,  // whether a matching was published and then withdrawn
}

pub type Standing = not_listed | choosing(Ballot) | decided(Result)

pub data MyClosure { notice: Notice, standing: Standing }

// A member is shown their own saved ranking, and once it's published, the class that was saved for
// them.
spec fn is_true_of(db: State, closure_id: Text, member_id: Text, standing: Standing) -> Bool {
  is_listed = db.regulars.row((closure_id, member_id)) is not none
  match standing {
    :not_listed => not is_listed
    :choosing(ballot) => is_listed
      and not db.is_published(closure_id)
      and ballot.choices == promises.ranking_of(db, closure_id, member_id)
    :decided(told) => is_listed
      and db.published(closure_id) is some(saved)
      and told.place?.class.id == (saved.class_ids.get(member_id) else none)
      and (if told.place is some(place) { classes.is_as_listed(db, closure_id, place.class) })
  }
}

// Leaves out those that are over, and for a manager, any whose list they aren't on. A member's own
// come first.
export query list(user: User, db: State, now: Now) -> List<MyClosure> {
  claim if succeeds {
    every closure in result { is_true_of(db, closure.notice.id, user.id, closure.standing) }
  }

  claim every id: Text {
    if succeeds
        and db.regulars.row((id, user.id)) is not none
        and db.closures.row(id) is some(closure)
        and time.date(now) < closure.schedule.reopens_on {
      any mine in result { mine.notice.id == id }
    }
  }

  current = closures.notices(db, now).filter(it => not it.is_over)
  all = current.map(notice => MyClosure { notice, standing: standing_of(db, user, notice.id, now) })
  own = all.filter(it => it.standing is not :not_listed)
  if access.is_manager(db, user) { own } else { own + all.filter(it => it.standing is :not_listed) }
}

fn standing_of(db: State, user: User, closure_id: Str, now: Moment) -> Standing {
  claim if succeeds { is_true_of(db, closure_id, user.id, result) }

  regular = db.regulars.get((closure_id, user.id)) else return :not_listed
  saved = access.own_choices(db, user, closure_id)
  choices = classes.still_offered(db, closure_id, saved)
  if db.published(closure_id) is some(publication) {
    return :decided(results.result(db, closure_id, choices, publication.class_of(user.id), now))
  }

  :choosing(Ballot {
    joined: regular.joined,
    classes: classes.timetable(db, closure_id),
    choices,
    withdrawn_count: saved.size - choices.size,
    is_second_round: db.publications.has(closure_id),
  })
}

export mutation sign_up(user: User, edit db: State, now: Now, closure_id: Text) {
  access.check_may_be_listed(db, user.id, user.role)
  if db.regulars.has((closure_id, user.id)) { return }
  closures.check_is_open(db, closure_id, now)
  db.regulars.insert((closure_id, user.id), Regular { joined: none, listed_at: now })
  db.note_change(closure_id)
}

export mutation leave(user: User, edit db: State, now: Now, closure_id: Text) {
  closures.check_is_open(db, closure_id, now)
  if db.regulars.has((closure_id, user.id)) { regulars.take_off(edit db, closure_id, user.id) }
}
