// What a member sees of each closure, and how they get on its list. Nothing here depends on anyone
// else's ranking until the matching is published, and then only through their own class and which
// classes have room.
import calls
import time
import server/backend { Now, Tx, User }
import ./access
import ./classes { ListedClass }
import ./closures { Notice }
import ./private_rankings
import ./promises
import ./regulars
import ./results { Result }
import ./rows { Regular }
import ./settling
import ./state { State }
import ./waiting

pub data Ballot {
  joined: time.Date?,
  classes: List<ListedClass>,
  ended: List<Text>,  // the ids of those that no longer meet
  choices: List<Text>,
  withdrawn_count: Int,   // how many of their choices have been removed since they last saved
  is_second_round: Bool,  // whether a matching was published and then withdrawn
}

pub type Standing = not_listed | choosing(Ballot) | decided(Result)

pub data MyClosure { notice: Notice, standing: Standing }

// A member is shown their own join date and ranking. Once it's published, they're shown the class
// that's saved for them, those that they're waiting for and the others that they can take.
spec fn is_true_of(
  db: State,
  closure_id: Text,
  member_id: Text,
  standing: Standing,
  now: Moment,
) -> Bool {
  is_listed = db.regulars.row((closure_id, member_id)) is not none
  joined = db.regulars.row((closure_id, member_id))?.joined
  match standing {
    :not_listed => not is_listed
    :choosing(ballot) => is_listed
      and not db.is_published(closure_id)
      and ballot.joined == joined
      and ballot.choices == promises.ranking_of(db, closure_id, member_id)
    :decided(told) => is_listed
      and db.published(closure_id) is some(saved)
      and told.joined == joined
      and told.place?.class.id == (saved.class_ids.get(member_id) else none)
      and (every id: Text {
        told.missed.any(it => it.id == id) == promises.prefers(
          promises.ranking_of(db, closure_id, member_id),
          id,
          told.place?.class.id,
        )
      })
      and (every id: Text {
        told.with_room.any(it => it.id == id)
          == (told.place?.class.id != id
            and promises.can_admit(db, closure_id, saved.class_ids, id, now))
      })
      and (if told.place is some(place) { classes.is_as_listed(db, closure_id, place.class) })
  }
}

// Leaves out those that are over, and for a manager, any whose list they aren't on. A member's own
// come first.
export query list(user: User, db: State, now: Now) -> List<MyClosure> {
  current = closures.notices(db, now).filter(it => not it.is_over)
  present(db, user, current.map(notice => share_of(db, user, notice, now)), now)
}

// This isn't a claim on `list`, since privacy.stet's proof could then not see its code.
pub proof fn list_is_true(user: User, db: State, now: Now) {
  claim if list(user, db, now) returns shown {
    every closure in shown {
      is_true_of(db, closure.notice.id, user.id, closure.standing, now)
    }
  }

  claim every id: Text {
    if list(user, db, now) returns shown
        and db.regulars.row((id, user.id)) is not none
        and promises.is_yet_to_reopen(db, id, now) {
      any mine in shown { mine.notice.id == id }
    }
  }

  prove every id: Text {
    if closures.notices(db, now) returns all and db.closures.row(id) is not none {
      any it in all {
        it.id == id and it.is_over != promises.is_yet_to_reopen(db, id, now)
      }
    }
  }
}

// All that a member's reply takes from a closure's rankings and its matching.
pub data Share { notice: Notice, saved_choices: List<Text>, stage: Stage }

pub type Stage = first_round | second_round | published(class_id: Text?, open_ids: List<Text>)

pub fn share_of(db: State, user: User, notice: Notice, now: Moment) -> Share {
  stage: Stage = if db.published(notice.id) is some(publication) {
    :published(publication.class_of(user.id), waiting.open_classes(db, notice.id, now))
  } else if db.publications.has(notice.id) {
    :second_round
  } else {
    :first_round
  }

  Share { notice, saved_choices: private_rankings.own_choices(db, user, notice.id), stage }
}

// This reads neither the rankings nor the matchings.
pub fn present(db: State, user: User, shares: [Share], now: Moment) -> List<MyClosure> {
  claim if succeeds {
    every closure in result {
      any share in shares {
        closure.notice == share.notice and follows(db, user.id, share, closure.standing)
      }
    }
  }

  claim if succeeds {
    every share in shares {
      if db.regulars.row((share.notice.id, user.id)) is not none {
        any closure in result { closure.notice == share.notice }
      }
    }
  }

  var shown = List<MyClosure>()
  for at, share in shares {
    invariant every closure in shown {
      any done in shares {
        closure.notice == done.notice and follows(db, user.id, done, closure.standing)
      }
    }

    invariant every done in shares[..at] {
      if db.regulars.row((done.notice.id, user.id)) is not none {
        any closure in shown { closure.notice == done.notice }
      }
    }

    standing = standing_of(db, user, share, now)
    if standing is :not_listed and access.is_manager(db, user.id, user.role) { continue }
    shown.push(MyClosure { notice: share.notice, standing })
  }

  shown.sorted_by(it => it.standing is :not_listed)
}

spec fn follows(db: State, member_id: Text, share: Share, standing: Standing) -> Bool {
  closure_id = share.notice.id
  is_listed = db.regulars.row((closure_id, member_id)) is not none
  joined = db.regulars.row((closure_id, member_id))?.joined
  match standing {
    :not_listed => not is_listed
    :choosing(ballot) => is_listed
      and share.stage is not :published(_, _)
      and ballot.joined == joined
      and ballot.choices
        == share.saved_choices.filter(id => db.classes.row((closure_id, id)) is not none)
    :decided(told) => is_listed
      and share.stage is :published(class_id, open_ids)
      and told.joined == joined
      and told.place?.class.id == class_id
      and results.has_options(
        db,
        closure_id,
        told,
        share.saved_choices.filter(id => db.classes.row((closure_id, id)) is not none),
        open_ids,
      )
      and (if told.place is some(place) { classes.is_as_listed(db, closure_id, place.class) })
  }
}

fn standing_of(db: State, user: User, share: Share, now: Moment) -> Standing {
  claim if succeeds { follows(db, user.id, share, result) }

  closure_id = share.notice.id
  regular = db.regulars.get((closure_id, user.id)) else return :not_listed
  choices = classes.still_offered(db, closure_id, share.saved_choices)
  if share.stage is :published(class_id, open_ids) {
    return :decided(
      results.result(db, closure_id, regular.joined, choices, class_id, open_ids, now)
    )
  }

  :choosing(Ballot {
    joined: regular.joined,
    classes: classes.timetable(db, closure_id),
    ended: classes.ended(db, closure_id, now),
    choices,
    withdrawn_count: share.saved_choices.size - choices.size,
    is_second_round: share.stage is :second_round,
  })
}

export mutation sign_up(user: User, edit db: State, now: Now, closure_id: Text) {
  // Nobody who is in time is turned away.
  claim if not access.holds_office(old db, user.id, user.role)
      and promises.is_open(old db, closure_id, now)
      and (old db).closures.row(closure_id) is some(closure)
      and promises.today(old db, now) <= closure.schedule.rank_by {
    succeeds and db.regulars.row((closure_id, user.id)) is not none
  }

  access.check_may_be_listed(db, user.id, user.role)
  if db.regulars.has((closure_id, user.id)) { return }
  closures.check_is_open(db, closure_id, now)
  if not closures.find(db, closure_id).schedule.is_before_deadline(db.today(now)) {
    fail calls.invalid("Sign-ups have closed, but the regional manager can still add you.")
  }

  db.regulars.insert((closure_id, user.id), Regular { joined: none, listed_at: now })
  db.note_change(closure_id)
}

export mutation leave(user: User, edit db: State, edit tx: Tx, closure_id: Text) {
  claim if succeeds { promises.stays_settled(old db, db, closure_id, tx.now) }

  closures.check_is_not_over(db, closure_id, tx.now)
  if not db.regulars.has((closure_id, user.id)) { return }
  regulars.take_off(edit db, closure_id, user.id)
  proof settling.member_changes(old db, db, closure_id, user.id, tx.now)
  waiting.pass_on(edit db, edit tx, closure_id)
}
