// What managers see of a published matching.
import unicode
import server/backend { Now, User }
import ./access
import ./account
import ./classes { ListedClass }
import ./closures
import ./private_rankings
import ./promises { Matching }
import ./rows { Publication }
import ./state { State }

pub data Attendee { key id: Text, name: Text }

// `is_own` says that the manager who is asking runs this class's branch.
pub data Roster {
  class: ListedClass,
  attendees: List<Attendee>,
  waiting: Int,
  meets: Bool,
  is_own: Bool,
}

// The unplaced are split by whether they had ranked anything.
pub data Rosters { classes: List<Roster>, turned_away: List<Attendee>, silent: List<Attendee> }

// Every class has a roster of just the members who were given it, and the rest are the unplaced.
spec fn Rosters.show(self, db: State, closure_id: Text, matching: Matching) -> Bool {
  @classes.all_distinct(it => it.class.id)
    and (every id: Text {
      if db.classes.row((closure_id, id)) is not none {
        any roster in @classes { roster.class.id == id }
      }
    })
    and (every roster in @classes {
      classes.is_as_listed(db, closure_id, roster.class)
        and are_given(roster.attendees, matching, roster.class.id)
    })
    and are_given(@turned_away + @silent, matching, none)
}

spec fn are_given(attendees: [Attendee], matching: Matching, class_id: Text?) -> Bool {
  attendees.all_distinct(it => it.id)
    and (every attendee in attendees { matching.get(attendee.id) == some(class_id) })
    and (every id, theirs in matching {
      if theirs == class_id {
        any attendee in attendees { attendee.id == id }
      }
    })
}

// Returns none until a matching is published.
export query all(user: User, db: State, now: Now, closure_id: Text) -> Rosters? {
  claim if succeeds {
    match (result, db.published(closure_id)) {
      (some(rosters), some(saved)) => rosters.show(db, closure_id, saved.class_ids)
      (none, none) => true
      else => false
    }
  }

  access.check_oversees(db, user, closure_id)
  (schedule, clock) = (closures.find(db, closure_id).schedule, db.clock(now))
  publication = try db.published(closure_id)
  unplaced = given(db, publication, none)
  have_ranked = private_rankings.who_has_ranked(db, user, closure_id)
  waiting = private_rankings.waiting_counts(db, user, closure_id, publication.class_ids)
  var rosters = List<Roster>()
  timetable = classes.timetable(db, closure_id)
  for at, class in timetable {
    invariant rosters.map(it => it.class) == timetable[..at]
    invariant every roster in rosters {
      are_given(roster.attendees, publication.class_ids, roster.class.id)
    }

    is_own = access.runs(db, user, classes.find(db, closure_id, class.id).branch_id)
    rosters.push(Roster {
      class,
      attendees: given(db, publication, class.id),
      waiting: waiting.get(class.id) else 0,
      meets: schedule.meets(class.slot, clock),
      is_own,
    })
  }

  turned_away = unplaced.filter(it => have_ranked.has(it.id))
  silent = unplaced.filter(it => not have_ranked.has(it.id))
  prove is_permutation(turned_away + silent, unplaced)
  prove are_given(turned_away + silent, publication.class_ids, none)
  Rosters { classes: rosters, turned_away, silent }
}

// The members who were given this class, or given none, by name.
fn given(db: State, publication: Publication, class_id: Text?) -> List<Attendee> {
  claim are_given(result, publication.class_ids, class_id)

  var attendees = List<Attendee>()
  for id, their_class in publication.class_ids {
    if their_class == class_id {
      attendees.push(Attendee { id, name: account.name_of(db, id) })
    }
  }

  attendees.sorted_by(it => unicode.name_key(it.name))
}
