// How far a closure has got, for its managers.
import server/backend { Staff, User }
import ./access
import ./closures
import ./private_rankings
import ./state { State, database }

pub data Progress {
  classes: Int,
  branches: Int,  // that have listed a class
  places: Int,
  members: Int,
  dated: Int,
  ranked: Int,
  placed: Int?,  // once the matching is published
}

// Returns none to a manager who is on the closure's list.
export query of(user: User, db: State, closure_id: Text) -> Progress? {
  access.check_is_manager(db, user)
  if not access.oversees(db, user, closure_id) { return none }

  have_ranked = private_rankings.who_has_ranked(db, user, closure_id)
  _ = closures.find(db, closure_id)
  classes = db.classes.all().under(closure_id).values()
  regulars = db.regulars.all().under(closure_id).values()
  Progress {
    classes: classes.size,
    branches: Set.of(classes.map(it => copy it.branch_id)).size,
    places: classes.sum(it => Int(it.offer.places)),
    members: regulars.size,
    dated: regulars.count(it => it.joined is not none),
    ranked: have_ranked.size,
    placed: db.published(closure_id)
      .map(it => it.class_ids.count((_, class_id) => class_id is not none)),
  }
}

// How many disabled members hold places. A query that took `db` couldn't see the accounts.
export query disabled_holders(staff: Staff, closure_id: Text) -> Int {
  (db, accounts) = (database.state(), database.members())
  access.check_oversees(db, User.of_staff(staff), closure_id)
  _ = closures.find(db, closure_id)
  saved = db.published(closure_id) else return 0
  saved.class_ids.count((id, given) => given is not none and accounts.get(id)?.disabled == true)
}
