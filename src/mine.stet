// What a member sees of each closure, and how they get on its list. Nothing here depends on anyone
// else's ranking until the matching is published.
import time
import server/backend { Now, User }
import ./access
import ./classes { ListedClass }
import ./closures { Notice }
import ./regulars
import ./results { Result }
import ./rows { Regular }
import ./state { State }

pub data Ballot {
  joined: time.Date?,
  classes: List<ListedClass>,
  choices: List<Text>,
  withdrawn_count: Int,   // how many of their choices have been removed since they last saved
  is_second_round: Bool,  // whether a matching was published and then withdrawn
}

pub type Standing = not_listed | choosing(Ballot) | decided(Result)

pub data MyClosure { notice: Notice, standing: Standing }

// Leaves out those that are over, and for a manager, any whose list they aren't on. A member's own
// come first.
export query list(user: User, db: State, now: Now) -> List<MyClosure> {
  var shown = List<MyClosure>()
  for notice in closures.notices(db, now) {
    if notice.is_over { continue }
    if db.regulars.get((notice.id, user.id)) is some(regular) {
      shown.push(MyClosure { notice, standing: standing_of(db, user, notice.id, regular, now) })
    } else if not access.is_manager(db, user) {
      shown.push(MyClosure { notice, standing: :not_listed })
    }
  }

  shown.sorted_by(it => it.standing is :not_listed)
}

fn standing_of(db: State, user: User, closure_id: Str, regular: Regular, now: Moment) -> Standing {
  saved = access.own_choices(db, user, closure_id)
  choices = classes.still_offered(db, closure_id, saved)
  if db.published(closure_id) is some(publication) {
    return :decided(results.result(db, closure_id, choices, publication.class_of(user.id), now))
  }

  :choosing(Ballot {
    joined: regular.joined,
    classes: classes.timetable(db, closure_id),
    choices,
    withdrawn_count: saved.size - choices.size,
    is_second_round: db.publications.has(closure_id),
  })
}

export mutation sign_up(user: User, edit db: State, now: Now, closure_id: Text) {
  access.check_may_be_listed(db, user.id, user.role)
  if db.regulars.has((closure_id, user.id)) { return }
  closures.check_is_open(db, closure_id, now)
  db.regulars.insert((closure_id, user.id), Regular { joined: none, listed_at: now })
  db.note_change(closure_id)
}

export mutation leave(user: User, edit db: State, now: Now, closure_id: Text) {
  closures.check_is_open(db, closure_id, now)
  if db.regulars.has((closure_id, user.id)) { regulars.take_off(edit db, closure_id, user.id) }
}
