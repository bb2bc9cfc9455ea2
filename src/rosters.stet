// What managers see of a published matching.
import unicode
import server/backend { User }
import ./access
import ./account
import ./classes { ListedClass }
import ./closures
import ./rows { Publication }
import ./state { State }

pub data Attendee { key id: Text, name: Text }

// `is_own` says that the manager who is asking runs this class's branch.
pub data Roster { class: ListedClass, attendees: List<Attendee>, is_own: Bool }

// The unplaced are split by whether they had ranked anything.
pub data Rosters { classes: List<Roster>, turned_away: List<Attendee>, silent: List<Attendee> }

// Returns none until a matching is published.
export query all(user: User, db: State, closure_id: Text) -> Rosters? {
  access.check_oversees(db, user, closure_id)
  _ = closures.find(db, closure_id)
  publication = try db.published(closure_id)
  unplaced = given(db, publication, none)
  have_ranked = access.who_has_ranked(db, user, closure_id)
  Rosters {
    classes: classes.timetable(db, closure_id).map(class => Roster {
      class,
      attendees: given(db, publication, class.id),
      is_own: access.runs(db, user, classes.find(db, closure_id, class.id).branch_id),
    }),
    turned_away: unplaced.filter(it => have_ranked.has(it.id)),
    silent: unplaced.filter(it => not have_ranked.has(it.id)),
  }
}

// The members who were given this class, or given none, by name.
fn given(db: State, publication: Publication, class_id: Text?) -> List<Attendee> {
  var attendees = List<Attendee>()
  for id, their_class in publication.class_ids {
    if their_class == class_id {
      attendees.push(Attendee { id, name: account.name_of(db, id) })
    }
  }

  attendees.sorted_by(it => unicode.name_key(it.name))
}
