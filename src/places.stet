// A member's changes to their own place, under a published matching. `shown` is the class that
// their page showed, since they may have been moved up after it was drawn.
import calls { Seen }
import server/backend { Now, Tx, User }
import ./access
import ./classes
import ./closures
import ./member_mail
import ./rankings
import ./state { State }
import ./waiting

export mutation take_class(
  user: User,
  edit db: State,
  edit tx: Tx,
  closure_id: Text,
  class_id: Text,
  shown: Seen<Text?>,
) {
  held = own_class(db, user, tx.now, closure_id)
  shown.check_unchanged(held, has_changed)
  class = classes.find(db, closure_id, class_id)
  if held == class_id {
    fail calls.invalid("You already have a place in that class.")
  }

  if not closures.find(db, closure_id).schedule.meets(class.slot.weekday, tx.now) {
    fail calls.invalid("That class no longer meets while your gym is closed.")
  }

  if not waiting.open_classes(db, closure_id, tx.now).has(class_id) {
    fail calls.invalid("That class is full.")
  }

  others = ranking(db, user, closure_id).filter(id => id != class_id)
  above = waiting.awaited(others, held)
  rankings.save(edit db, user, closure_id, above + [class_id] + others[above.size..])
  set_own_class(edit db, user, closure_id, class_id)
  member_mail.queue(edit tx, closure_id, user.id, :new_class)
  waiting.pass_on(edit db, edit tx, closure_id)
}

export mutation stop_waiting(
  user: User,
  edit db: State,
  now: Now,
  closure_id: Text,
  class_id: Text,
) {
  held = own_class(db, user, now, closure_id)
  choices = ranking(db, user, closure_id)
  if held == class_id {
    fail calls.invalid(
      "You've just been given a place in that class, so you're no longer waiting for it."
    )
  }

  if not waiting.awaited(choices, held).has(class_id) {
    fail calls.invalid("You're no longer waiting for that class.")
  }

  rankings.save(edit db, user, closure_id, choices.filter(id => id != class_id))
}

// The lower choices go too, or the member would be waiting for classes that newer members hold.
export mutation give_up(
  user: User,
  edit db: State,
  edit tx: Tx,
  closure_id: Text,
  shown: Seen<Text?>,
) {
  held = own_class(db, user, tx.now, closure_id)
  shown.check_unchanged(held, has_changed)
  if held is none { fail calls.invalid("You have no place to give up.") }

  choices = ranking(db, user, closure_id)
  rankings.save(edit db, user, closure_id, waiting.awaited(choices, held))
  set_own_class(edit db, user, closure_id, none)
  waiting.pass_on(edit db, edit tx, closure_id)
}

const has_changed = "Your class has changed since this page showed it, so nothing was saved."

// Refuses unless the caller's place can change hands now.
fn own_class(db: State, user: User, now: Moment, closure_id: Str) -> Text? {
  closures.check_is_not_over(db, closure_id, now)
  if not db.regulars.has((closure_id, user.id)) {
    fail calls.forbidden("You aren't on the list for this closure.")
  }

  saved = db.published(closure_id) else fail calls.invalid("No places are published at the moment.")
  saved.class_of(user.id)
}

fn ranking(db: State, user: User, closure_id: Str) -> List<Text> {
  classes.still_offered(db, closure_id, access.own_choices(db, user, closure_id))
}

fn set_own_class(edit db: State, user: User, closure_id: Str, class_id: Text?) {
  _ = db.publications.update(closure_id, saved => { saved.class_ids[user.id] = class_id })
}
