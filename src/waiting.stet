// How places change hands under a published matching. Whenever a class has room and meets, the
// longest-standing member who is waiting for it moves in.
import server/backend { Tx }
import ./access
import ./fairness { Applicant }
import ./member_mail
import ./promises { Matching }
import ./rows { Publication }
import ./state { State }

// The classes that a member ranked above their own, or all of them if they're unplaced.
pub fn awaited(choices: [Text], held: Text?) -> [Text] {
  choices[..choices.find_where(id => held == id) else choices.size]
}

// Call this after any change that may have made room. It does nothing unless the closure's matching
// is published.
pub fn pass_on(edit db: State, edit tx: Tx, closure_id: Str) {
  for id in fill_room(edit db, closure_id, tx.now) {
    member_mail.queue(edit tx, closure_id, id, :new_class)
  }
}

// The same, but it returns the members who moved, for the caller to mail.
pub fn fill_room(edit db: State, closure_id: Str, now: Moment) -> List<Text> {
  saved = db.published(closure_id) else return []
  class_ids = access.after_moves(db, closure_id, saved.class_ids, now)
  db.publications.put(closure_id, Publication { ..saved, class_ids })
  class_ids.keys().filter(id => class_ids.get(id) != saved.class_ids.get(id))
}

// One pass down the line is enough, since nobody is waiting for a class that's held by someone
// behind them. So a place that's left can only pass to someone who is still to come.
pub fn move_up(
  db: State,
  closure_id: Str,
  line: [Applicant],
  saved: Matching,
  now: Moment,
) -> Matching {
  var matching = copy saved, free = vacancies(db, closure_id, saved, now)
  for member in line {
    held = copy matching.get(member.id) else continue
    wanted =
      awaited(member.choices, held).first_where(id => (free.get(id) else 0) > 0) else continue
    free[wanted] -= 1
    if held is some(left) and free.has(left) { free[left] += 1 }
    matching[member.id] = wanted
  }

  matching
}

// The ids of the classes that have room and still meet. There are none until it's published.
pub fn open_classes(db: State, closure_id: Str, now: Moment) -> List<Text> {
  saved = db.published(closure_id) else return []
  vacancies(db, closure_id, saved.class_ids, now).filter((_, free) => free > 0).keys()
}

// The free places of each class that still meets, by its id.
fn vacancies(db: State, closure_id: Str, matching: Matching, now: Moment) -> Map<Text, Int> {
  schedule = db.closures.get(closure_id)?.schedule else return Map()
  meeting = state.rows_of(db.classes, closure_id)
    .filter(((_, class)) => schedule.meets(class.slot.weekday, now))
  var free = Map.of(meeting, ((key, class)) => (copy key.1, Int(class.offer.places)))
  for given in matching.values() {
    if given is some(id) and free.has(id) { free[id] -= 1 }
  }

  free
}
