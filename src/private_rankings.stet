// Opens the saved rankings, which are private rows. main.stet lists the only functions through
// which a call may get to one, and the compiler holds the program to that.
import server/backend { Staff, User }
import server/private_rows
import ./access
import ./classes
import ./fairness { Applicant }
import ./gathering
import ./promises { Matching }
import ./seniority
import ./state { State }
import ./waiting

// ## For a member

// Their choices as they last saved them, including any class that has since been removed.
pub fn own_choices(db: State, user: User, closure_id: Str) -> List<Text> {
  claim before private_rows.read_as(owner) { owner == user.id }

  stored = db.rankings.get((closure_id, user.id)) else return []
  stored.read(private_rows.read_as(user.id))?.choices else []
}

pub fn own_ranking(db: State, user: User, closure_id: Str) -> List<Text> {
  claim result == promises.ranking_of(db, closure_id, user.id)

  classes.still_offered(db, closure_id, own_choices(db, user, closure_id))
}

// ## For a manager who isn't on the list

// What `all_applicants` gives, for a regional manager.
pub fn applicants(db: State, staff: Staff, closure_id: Str) -> List<Applicant> {
  claim succeeds == access.is_unlisted_manager(db, User.of_staff(staff), closure_id)
  claim if succeeds {
    every applicant in result { gathering.is_as_saved(db, closure_id, applicant) }
  }

  claim if succeeds {
    every id: Text {
      if db.regulars.row((closure_id, id))?.joined is not none {
        any applicant in result { applicant.id == id }
      }
    }
  }

  claim if succeeds { result.all_distinct(it => it.id) }
  claim if succeeds { gathering.is_in_line(db, closure_id, result) }
  claim if succeeds {
    result.map(it => (it.id, it.joined))
      == seniority.in_listed_order(state.rows_of(db.regulars, closure_id))
        .map(it => (it.id, it.joined))
  }

  access.check_oversees(db, User.of_staff(staff), closure_id)
  all_applicants(db, closure_id)
}

// The members who have ranked a class that's still on offer.
pub fn who_has_ranked(db: State, user: User, closure_id: Str) -> Set<Text> {
  claim succeeds == access.is_unlisted_manager(db, user, closure_id)

  access.check_oversees(db, user, closure_id)
  keys = db.rankings.all().under(closure_id).keys()
  Set.of(keys.filter(key => not choices_at(db, key).is_empty()).map(key => copy key.1))
}

// Every ranking, sorted so that their order doesn't say whose each is.
pub fn unnamed_rankings(db: State, user: User, closure_id: Str) -> List<List<Text>> {
  claim succeeds == access.is_unlisted_manager(db, user, closure_id)

  access.check_oversees(db, user, closure_id)
  db.rankings.all().under(closure_id).keys().map(key => choices_at(db, key)).sorted()
}

// How many members are waiting for each class that anyone is, by its id.
pub fn waiting_counts(
  db: State,
  user: User,
  closure_id: Str,
  matching: Matching,
) -> Map<Text, Int> {
  claim succeeds == access.is_unlisted_manager(db, user, closure_id)

  access.check_oversees(db, user, closure_id)
  var counts = Map<Text, Int>()
  for member_id, held in matching {
    choices = choices_at(db, (Text(closure_id), copy member_id))
    for id in waiting.awaited(choices, held) { counts.increment(id) }
  }

  counts
}

// ## For the functions that main.stet lists
// These don't ask who is calling, so the compiler refuses any other way to them.

// Everyone whose join date is recorded, with their ranking, in the order that they were listed.
pub fn all_applicants(db: State, closure_id: Str) -> List<Applicant> {
  claim gathering.has_all_dated(db, closure_id, result)
  claim result.all_distinct(it => it.id) and gathering.is_in_line(db, closure_id, result)
  claim result.map(it => (it.id, it.joined))
    == seniority.in_listed_order(state.rows_of(db.regulars, closure_id))
      .map(it => (it.id, it.joined))

  seniority.in_listed_order(state.rows_of(db.regulars, closure_id)).map(dated => Applicant {
    id: dated.id,
    joined: dated.joined,
    choices: choices_at(db, (Text(closure_id), copy dated.id)),
  })
}

// This leaves out any class that has been removed.
pub fn choices_at(db: State, key: (Text, Text)) -> List<Text> {
  claim result == promises.ranking_of(db, key.0, key.1)

  stored = db.rankings.get(key) else return []
  classes.still_offered(db, key.0, stored.read(private_rows.read_as(key.1))?.choices else [])
}
