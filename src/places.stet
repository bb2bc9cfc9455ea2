// A member's changes to their own place, under a published matching. `shown` is the class that
// their page showed, since they may have been moved up after it was drawn.
import calls { Seen }
import server/backend { Now, Tx, User }
import ./classes
import ./closures
import ./member_mail
import ./private_rankings
import ./promises
import ./rankings
import ./settling
import ./state { State }
import ./waiting

export mutation take_class(
  user: User,
  edit db: State,
  edit tx: Tx,
  closure_id: Text,
  class_id: Text,
  shown: Seen<Text?>,
) {
  spec was = promises.ranking_of(old db, closure_id, user.id)
  spec had = class_in(old db, closure_id, user.id)
  claim succeeds
    == (may_change(old db, user, old tx.now, closure_id)
      and shown.value == had
      and had != class_id
      and promises.can_admit(
        old db,
        closure_id,
        promises.saved_matching(old db, closure_id),
        class_id,
        old tx.now,
      ))

  // It goes just above the class that they had, and nothing else in their ranking moves.
  claim if succeeds {
    ranked = promises.ranking_of(db, closure_id, user.id)
    ranked.has(class_id)
      and ranked.filter(id => id != class_id) == was.filter(id => id != class_id)
      and every id: Text {
        promises.prefers(ranked, id, class_id)
          == (id != class_id and promises.prefers(was, id, had))
      }
  }

  claim if succeeds {
    class_in(db, closure_id, user.id) is some(id)
      and (id == class_id or promises.prefers(was, id, had))
  }

  claim if succeeds { promises.stays_settled(old db, db, closure_id, tx.now) }

  held = own_class(db, user, tx.now, closure_id)
  shown.check_unchanged(held, has_changed)
  class = classes.find(db, closure_id, class_id)
  if held == class_id {
    fail calls.invalid("You already have a place in that class.")
  }

  if not closures.find(db, closure_id).schedule.meets(class.slot, db.clock(tx.now)) {
    fail calls.invalid("That class no longer meets while your gym is closed.")
  }

  if not waiting.open_classes(db, closure_id, tx.now).has(class_id) {
    fail calls.invalid("That class is full.")
  }

  choices = with_taken(private_rankings.own_ranking(db, user, closure_id), class_id, held)
  rankings.save(edit db, user, closure_id, choices)
  set_own_class(edit db, user, closure_id, class_id)
  proof settling.member_changes(old db, db, closure_id, user.id, tx.now)
  member_mail.queue(edit tx, closure_id, user.id, :new_class)
  waiting.pass_on(edit db, edit tx, closure_id)
}

// Puts `taken` just above `held`, or last if that's none.
fn with_taken(choices: [Text], taken: Text, held: Text?) -> List<Text> {
  proved require held != taken
  claim every id: Text { result.has(id) == (id == taken or choices.has(id)) }
  claim result.filter(id => id != taken) == choices.filter(id => id != taken)
  claim every id: Text {
    promises.prefers(result, id, taken) == (id != taken and promises.prefers(choices, id, held))
  }

  others = choices.filter(id => id != taken)
  above = waiting.awaited(others, held)
  proof settling.goes_above(choices, taken, held, above.size)
  above + [taken] + others[above.size..]
}

export mutation stop_waiting(
  user: User,
  edit db: State,
  now: Now,
  closure_id: Text,
  class_id: Text,
) {
  spec was = promises.ranking_of(old db, closure_id, user.id)
  spec had = class_in(old db, closure_id, user.id)
  claim succeeds
    == (may_change(old db, user, now, closure_id) and promises.prefers(was, class_id, had))
  claim identical(db.publications, (old db).publications)
  claim if succeeds {
    promises.ranking_of(db, closure_id, user.id) == was.filter(id => id != class_id)
  }

  claim if succeeds { promises.stays_settled(old db, db, closure_id, now) }

  held = own_class(db, user, now, closure_id)
  choices = private_rankings.own_ranking(db, user, closure_id)
  if held == class_id {
    fail calls.invalid(
      "You've just been given a place in that class, so you're no longer waiting for it."
    )
  }

  if not waiting.awaited(choices, held).has(class_id) {
    fail calls.invalid("You're no longer waiting for that class.")
  }

  rankings.save(edit db, user, closure_id, choices.filter(id => id != class_id))
  proof settling.dropping_keeps_order(choices, class_id, held)
  proof settling.member_changes(old db, db, closure_id, user.id, now)
}

// The lower choices go too, or the member would be waiting for classes that newer members hold.
export mutation give_up(
  user: User,
  edit db: State,
  edit tx: Tx,
  closure_id: Text,
  shown: Seen<Text?>,
) {
  spec was = promises.ranking_of(old db, closure_id, user.id)
  spec had = class_in(old db, closure_id, user.id)
  claim succeeds
    == (may_change(old db, user, old tx.now, closure_id) and shown.value == had and had is not none)
  claim if succeeds { class_in(db, closure_id, user.id) != had }
  claim if succeeds {
    ranked = promises.ranking_of(db, closure_id, user.id)
    ranked.size <= was.size
      and ranked == was[..ranked.size]
      and every id: Text { ranked.has(id) == promises.prefers(was, id, had) }
  }

  claim if succeeds { promises.stays_settled(old db, db, closure_id, tx.now) }

  held = own_class(db, user, tx.now, closure_id)
  shown.check_unchanged(held, has_changed)
  if held is none { fail calls.invalid("You have no place to give up.") }

  choices = private_rankings.own_ranking(db, user, closure_id)
  rankings.save(edit db, user, closure_id, waiting.awaited(choices, held))
  set_own_class(edit db, user, closure_id, none)
  proof settling.member_changes(old db, db, closure_id, user.id, tx.now)
  waiting.pass_on(edit db, edit tx, closure_id)

  // For the store's rule that nobody is given a class that doesn't meet.
  prove every id, given in promises.saved_matching(db, closure_id) {
    if given is some(class_id) {
      class_in(old db, closure_id, id) == class_id
        or promises.meets(db, closure_id, class_id, tx.now)
    }
  }
}

const has_changed = "Your class has changed since this page showed it, so nothing was saved."

spec fn may_change(db: State, user: User, now: Moment, closure_id: Text) -> Bool {
  promises.is_yet_to_reopen(db, closure_id, now)
    and db.regulars.row((closure_id, user.id)) is not none
    and db.is_published(closure_id)
}

spec fn class_in(db: State, closure_id: Text, member_id: Text) -> Text? {
  promises.saved_matching(db, closure_id).get(member_id) else none
}

// Refuses unless the caller's place can change hands now.
fn own_class(db: State, user: User, now: Moment, closure_id: Str) -> Text? {
  claim succeeds == may_change(db, user, now, closure_id)
  claim if succeeds { result == class_in(db, closure_id, user.id) }

  closures.check_is_not_over(db, closure_id, now)
  if not db.regulars.has((closure_id, user.id)) {
    fail calls.forbidden("You aren't on the list for this closure.")
  }

  saved = db.published(closure_id) else fail calls.invalid("No places are published at the moment.")
  saved.class_of(user.id)
}

fn set_own_class(edit db: State, user: User, closure_id: Str, class_id: Text?) {
  claim identical(db, State { ..old db, publications: db.publications })
  claim db.publications.differs_only_at((old db).publications, closure_id)
  claim if (old db).published(closure_id) is some(was) {
    db.published(closure_id) is some(saved)
      and saved.at == was.at
      and saved.class_ids.get(user.id) == some(class_id)
      and (every id: Text {
        id == user.id or saved.class_ids.get(id) == was.class_ids.get(id)
      })
      and every id: Text {
        promises.admitted(saved.class_ids, id)
          <= promises.admitted(was.class_ids, id) + if class_id == id { 1 } else { 0 }
      }
  }

  _ = db.publications.update(closure_id, saved => { saved.class_ids[user.id] = class_id })
}
