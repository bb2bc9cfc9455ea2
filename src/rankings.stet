// A member's changes to their own ranking. Each is one small step and not a whole new list, so a
// screen that's out of date can't undo what was done on another.
import calls
import server/backend { Now, User }
import server/private_rows { Private }
import ../share/ordering
import ./classes
import ./closures
import ./private_rankings
import ./promises
import ./rows { Ranking }
import ./state { State }

// Adds a class as the member's last choice.
export mutation add(user: User, edit db: State, now: Now, closure_id: Text, class_id: Text) {
  spec was = promises.ranking_of(old db, closure_id, user.id)
  claim succeeds
    == (may_rank(old db, user, now, closure_id)
      and (old db).classes.row((closure_id, class_id)) is not none)
  claim if succeeds {
    promises.ranking_of(db, closure_id, user.id)
      == if was.has(class_id) { was } else { was + [class_id] }
  }

  var choices = choices_to_edit(db, user, now, closure_id)
  _ = classes.find(db, closure_id, class_id)
  if not choices.has(class_id) { choices.push(class_id) }
  save(edit db, user, closure_id, choices)
}

export mutation remove(user: User, edit db: State, now: Now, closure_id: Text, class_id: Text) {
  spec was = promises.ranking_of(old db, closure_id, user.id)
  claim succeeds == may_rank(old db, user, now, closure_id)
  claim if succeeds {
    promises.ranking_of(db, closure_id, user.id) == was.filter(id => id != class_id)
  }

  choices = choices_to_edit(db, user, now, closure_id)
  save(edit db, user, closure_id, choices.filter(id => id != class_id))
}

export mutation move(
  user: User,
  edit db: State,
  now: Now,
  closure_id: Text,
  class_id: Text,
  before: Text?,
) {
  spec was = promises.ranking_of(old db, closure_id, user.id)
  claim succeeds == may_rank(old db, user, now, closure_id)
  claim if succeeds {
    promises.ranking_of(db, closure_id, user.id) == ordering.moved(was, class_id, before)
  }

  choices = choices_to_edit(db, user, now, closure_id)
  save(edit db, user, closure_id, ordering.moved(choices, class_id, before))
}

spec fn may_rank(db: State, user: User, now: Moment, closure_id: Text) -> Bool {
  promises.is_open(db, closure_id, now) and db.regulars.row((closure_id, user.id)) is not none
}

fn choices_to_edit(db: State, user: User, now: Moment, closure_id: Str) -> List<Text> {
  claim succeeds == may_rank(db, user, now, closure_id)
  claim if succeeds { result == promises.ranking_of(db, closure_id, user.id) }

  closures.check_is_open(db, closure_id, now)
  if not db.regulars.has((closure_id, user.id)) {
    fail calls.forbidden("You aren't on the list for this closure, so sign up first.")
  }

  private_rankings.own_ranking(db, user, closure_id)
}

// The member's row holds these choices, unless it already came to that, and no other has changed.
pub spec fn has_saved(
  before: State,
  after: State,
  closure_id: Text,
  id: Text,
  choices: List<Text>,
) -> Bool {
  if choices == promises.ranking_of(before, closure_id, id) {
    identical(after.rankings, before.rankings)
  } else {
    after.rankings.differs_only_at(before.rankings, (closure_id, id))
      and identical(after.rankings.row((closure_id, id)), some(Private(id, Ranking { choices })))
  }
}

// A step that changes nothing mustn't put the regional manager's preview out of date.
pub fn save(edit db: State, user: User, closure_id: Str, choices: List<Text>) {
  claim if every id in choices { (old db).classes.row((closure_id, id)) is not none } {
    promises.ranking_of(db, closure_id, user.id) == choices
  }

  claim has_saved(old db, db, closure_id, user.id, choices)

  if choices == private_rankings.own_ranking(db, user, closure_id) { return }
  db.rankings.put((closure_id, user.id), Private(user.id, Ranking { choices }))
  db.note_change(closure_id)
}
