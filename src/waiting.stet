// How places change hands under a published matching. Whenever a class has room and meets, the
// longest-standing member who is waiting for it moves in.
import server/backend { Tx }
import ./fairness { Applicant }
import ./gathering
import ./member_mail
import ./private_rankings
import ./promises { Matching }
import ./rows { Publication }
import ./state { State }

// The classes that a member ranked above their own, or all of them if they're unplaced.
pub fn awaited(choices: [Text], held: Text?) -> [Text] {
  claim every id: Text { result.has(id) == promises.prefers(choices, id, held) }
  claim result.size <= choices.size and result == choices[..result.size]
  claim result.size == choices.size or held == choices[result.size]

  choices[..choices.find_where(id => held == id) else choices.size]
}

// Call this after any change that may have made room. It does nothing unless the closure's matching
// is published.
pub fn pass_on(edit db: State, edit tx: Tx, closure_id: Str) {
  claim has_filled_room(old db, db, closure_id, tx.now)

  for id in fill_room(edit db, closure_id, tx.now) {
    member_mail.queue(edit tx, closure_id, id, :new_class)
  }
}

// The same, but it returns the members who moved, for the caller to mail.
pub fn fill_room(edit db: State, closure_id: Str, now: Moment) -> List<Text> {
  claim has_filled_room(old db, db, closure_id, now)
  claim every id: Text {
    result.has(id)
      == (db.published(closure_id) is some(saved)
        and (old db).published(closure_id) is some(was)
        and saved.class_ids.get(id) != was.class_ids.get(id))
  }

  saved = db.published(closure_id) else return []
  class_ids = after_moves(db, closure_id, saved.class_ids, now)
  db.publications.put(closure_id, Publication { ..saved, class_ids })
  class_ids.keys().filter(id => class_ids.get(id) != saved.class_ids.get(id))
}

// Nothing has changed but who holds which class, and a matching that was in order is now settled.
spec fn has_filled_room(before: State, after: State, closure_id: Text, now: Moment) -> Bool {
  was = before.published(closure_id) else return identical(before, after)
  identical(after, State { ..before, publications: after.publications })
    and after.publications.differs_only_at(before.publications, closure_id)
    and after.published(closure_id) is some(saved)
    and saved.at == was.at
    and promises.only_moves_up(after, closure_id, was.class_ids, saved.class_ids, now)
    and if promises.is_in_order(before, closure_id, was.class_ids)
        and before.closures.row(closure_id) is not none {
          promises.is_settled(after, closure_id, saved.class_ids, now)
        }
}

// The matching once everyone who can has moved up. It returns no ranking.
pub fn after_moves(db: State, closure_id: Str, saved: Matching, now: Moment) -> Matching {
  claim promises.only_moves_up(db, closure_id, saved, result, now)
  claim if promises.is_in_order(db, closure_id, saved) and db.closures.row(closure_id) is not none {
    promises.is_settled(db, closure_id, result, now)
  }

  line = private_rankings.all_applicants(db, closure_id).sorted_by(it => it.joined)
  move_up(db, closure_id, line, saved, now)
}

// One pass down the line is enough, since nobody is waiting for a class that's held by someone
// behind them. So a place that's left can only pass to someone who is still to come.
fn move_up(
  db: State,
  closure_id: Str,
  line: [Applicant],
  saved: Matching,
  now: Moment,
) -> Matching {
  proved require gathering.has_all_dated(db, closure_id, line)
  proved require every later in 0..line.size {
    every earlier in 0..later {
      promises.is_ahead(db, closure_id, line[earlier].id, line[later].id)
    }
  }

  spec was_in_order = promises.is_in_order(db, closure_id, saved)
  claim promises.only_moves_up(db, closure_id, saved, result, now)
  claim if was_in_order and db.closures.row(closure_id) is not none {
    promises.is_settled(db, closure_id, result, now)
  }

  var matching = copy saved, free = vacancies(db, closure_id, saved, now)
  for turn, member in line {
    invariant are_vacancies(db, closure_id, matching, now, free)
    invariant promises.only_moves_up(db, closure_id, saved, matching, now)
    invariant every later in turn..line.size {
      matching.get(line[later].id) == saved.get(line[later].id)
    }

    invariant if was_in_order { promises.is_in_order(db, closure_id, matching) }
    invariant every earlier in 0..turn {
      every id: Text {
        if was_in_order and promises.waits_for(db, closure_id, matching, line[earlier].id, id) {
          not promises.can_admit(db, closure_id, matching, id, now)
        }
      }
    }

    held = copy matching.get(member.id) else continue
    wanted =
      awaited(member.choices, held).first_where(id => (free.get(id) else 0) > 0) else continue
    spec before = matching
    prove every earlier in 0..turn {
      if was_in_order and held is some(left) {
        not promises.waits_for(db, closure_id, before, line[earlier].id, left)
      }
    }

    free[wanted] -= 1
    if held is some(left) and free.has(left) { free[left] += 1 }
    matching[member.id] = wanted
    prove every id: Text {
      if promises.can_admit(db, closure_id, matching, id, now) {
        held == id or promises.can_admit(db, closure_id, before, id, now)
      }
    }

    prove every id: Text {
      if promises.waits_for(db, closure_id, matching, member.id, id) {
        held != id and not promises.can_admit(db, closure_id, before, id, now)
      }
    }
  }

  matching
}

// Whether anyone is waiting for a class that's held by someone behind them in the line.
pub fn is_anyone_passed_over(line: [Applicant], matching: Matching) -> Bool {
  claim result == any later in 0..line.size {
    any earlier in 0..later {
      matching.get(line[later].id) is some(some(id)) and wants(line[earlier], matching, id)
    }
  }

  var wanted = Set<Text>()
  for turn, member in line {
    invariant every id: Text {
      wanted.has(id) == any earlier in 0..turn { wants(line[earlier], matching, id) }
    }

    invariant every later in 0..turn {
      every earlier in 0..later {
        if matching.get(line[later].id) is some(some(id)) { not wants(line[earlier], matching, id) }
      }
    }

    held = matching.get(member.id) else continue
    if held is some(id) and wanted.has(id) { return true }
    for id in awaited(member.choices, held) { wanted.add(id) }
  }

  false
}

spec fn wants(member: Applicant, matching: Matching, class_id: Text) -> Bool {
  matching.get(member.id) is some(held) and promises.prefers(member.choices, class_id, held)
}

// The ids of the classes that have room and still meet. There are none until it's published.
pub fn open_classes(db: State, closure_id: Str, now: Moment) -> List<Text> {
  claim every id: Text {
    result.has(id)
      == (db.published(closure_id) is some(saved)
        and promises.can_admit(db, closure_id, saved.class_ids, id, now))
  }

  // This leaves no way for their order to give anything away.
  claim result == state.rows_of(db.classes, closure_id).map(it => it.0.1).filter(id => {
    db.published(closure_id) is some(saved)
      and promises.can_admit(db, closure_id, saved.class_ids, id, now)
  })

  saved = db.published(closure_id) else return []
  free = vacancies(db, closure_id, saved.class_ids, now)
  state.rows_of(db.classes, closure_id)
    .map(it => copy it.0.1)
    .filter(id => (free.get(id) else 0) > 0)
}

// The free places of each class that still meets, by its id.
fn vacancies(db: State, closure_id: Str, matching: Matching, now: Moment) -> Map<Text, Int> {
  claim are_vacancies(db, closure_id, matching, now, result)

  schedule = db.closures.get(closure_id)?.schedule else return Map()
  clock = db.clock(now)
  meeting =
    state.rows_of(db.classes, closure_id).filter(((_, class)) => schedule.meets(class.slot, clock))
  var free = Map.of(meeting, ((key, class)) => (copy key.1, Int(class.offer.places)))
  given_out = matching.values()
  for at, given in given_out {
    invariant every id: Text {
      free.has(id) == promises.meets(db, closure_id, id, now)
        and if free.get(id) is some(count) {
          count == promises.spare(db, closure_id, id) - given_out[..at].count(it => it == id)
        }
    }

    if given is some(id) and free.has(id) { free[id] -= 1 }
  }

  free
}

spec fn are_vacancies(
  db: State,
  closure_id: Text,
  matching: Matching,
  now: Moment,
  free: Map<Text, Int>,
) -> Bool {
  every id: Text {
    if free.get(id) is some(count) {
      promises.meets(db, closure_id, id, now)
        and count == promises.spare(db, closure_id, id) - promises.admitted(matching, id)
    } else {
      not promises.meets(db, closure_id, id, now)
    }
  }
}
