// The setting TIME_ZONE. The store's rules need the zone, so it's saved with the data.
import settings
import tzdata
import server/rules
import server/saved_state { Tx }
import ./promises
import ./state { State, database }
import ./waiting

pub fn read() -> Text {
  settings.parsed("TIME_ZONE", known_zone, "a time zone's name, such as America/Los_Angeles")
    else ""
}

fn known_zone(name: Str) -> Text? {
  if tzdata.load(name) is none { none } else { name }
}

pub fn save(name: Str) {
  if database.state().time_zone == name { return }
  database.change(rules.no_caller(), (db, tx) => adopt(edit db, edit tx, name))
}

// A zone that's further west can make a class meet again, and those who are waiting then move in.
fn adopt(edit db: State, edit tx: Tx, name: Str) {
  claim identical(db, State { ..old db, time_zone: name, publications: db.publications })
  claim every id: Text { has_moved_up(old db, db, id, tx.now) }

  db.time_zone = name
  spec start = db
  ids = db.publications.all().keys()
  for at, id in ids {
    invariant identical(db, State { ..start, publications: db.publications })
    invariant every other: Text {
      if ids[..at].has(other) {
        has_moved_up(start, db, other, tx.now)
      } else {
        identical(db.publications.row(other), start.publications.row(other))
      }
    }

    waiting.pass_on(edit db, edit tx, id)
  }
}

// Nobody has moved but upward, and a matching that was in order is settled in the new zone.
spec fn has_moved_up(before: State, after: State, id: Text, now: Moment) -> Bool {
  was = before.published(id)
    else return identical(after.publications.row(id), before.publications.row(id))
  after.published(id) is some(saved)
    and saved.at == was.at
    and promises.only_moves_up(after, id, was.class_ids, saved.class_ids, now)
    and promises.is_settled_anew(before, after, id, now)
}
