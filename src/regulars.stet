// The regional manager's list of the members whom a closure displaces.
import calls { Edit, Seen }
import fields
import time
import server/backend { After, Now, Staff, Tx, User }
import ./access
import ./account
import ./account_mail
import ./closures
import ./member_mail
import ./people
import ./private_rankings
import ./promises
import ./rows { Regular, UserName }
import ./settling
import ./state { State, database }
import ./waiting

pub data ListedRegular {
  key id: Text,
  name: Text,
  email: Text,
  joined: time.Date?,
  has_ranked: Bool,
  is_invited: Bool,  // and hasn't accepted yet
  is_disabled: Bool,
}

pub ListedRegular is fields.Fields

// `lock` says why nothing can be changed, if that's so.
pub data Roll { regulars: List<ListedRegular>, lock: Text? }

export query list(staff: Staff, now: Now, closure_id: Text) -> Roll {
  (db, accounts) = (database.state(), database.members())
  have_ranked = private_rankings.who_has_ranked(db, User.of_staff(staff), closure_id)
  Roll {
    lock: closures.over_refusal(db, closure_id, now),
    regulars: db.regulars.all().under(closure_id).to_list().map(((key, regular)) => ListedRegular {
      id: key.1,
      name: account.name_of(db, key.1),
      email: accounts.get(key.1)?.name else "",
      joined: regular.joined,
      has_ranked: have_ranked.has(key.1),
      is_invited: accounts.get(key.1)?.invited == true,
      is_disabled: accounts.get(key.1)?.disabled == true,
    }),
  }
}

// Someone who has no account yet is invited by mail. Under a published matching they start with no
// place and no ranking, so they displace nobody.
export mutation add(
  _: Staff,
  closure_id: Text,
  name: UserName,
  email: Text,
  joined: time.Date,
) -> After<Adding, ()> {
  account_mail.check_can_send()
  After(Adding { closure_id, name, email, joined })
}

data Adding { closure_id: Text, name: UserName, email: Text, joined: time.Date }

Adding is backend.Change {
  fn save(self, staff: Staff, edit db: State, edit tx: Tx) {
    claim if succeeds { promises.stays_settled(old db, db, @closure_id, tx.now) }

    check_may_edit(db, tx, @closure_id)
    check_join_date(@joined, db.today(tx.now))
    id = people.find_or_invite(staff, edit db, edit tx, @name, @email)
    if db.regulars.has((@closure_id, id)) {
      fail calls.invalid("They're already on the list.", field: "email")
    }

    access.check_may_be_listed(db, id, tx.members.get(id)?.role else 0)
    db.regulars.insert((@closure_id, id), Regular { joined: @joined, listed_at: tx.now })
    db.note_change(@closure_id)

    if db.is_published(@closure_id) {
      _ = db.publications.update(@closure_id, saved => { saved.class_ids[id] = none })
      proof settling.member_changes(old db, db, @closure_id, id, tx.now)
      member_mail.queue(edit tx, @closure_id, id, :added_late)
    } else {
      member_mail.queue(edit tx, @closure_id, id, :standing)
    }
  }
}

// Under a published matching this moves nobody, so it refuses a date that would call for a move.
export mutation set_joined(
  staff: Staff,
  edit db: State,
  edit tx: Tx,
  closure_id: Text,
  id: Text,
  change: Edit<time.Date?>,
) -> time.Date? {
  spec was = (old db).regulars.row((closure_id, id))

  // It saves the date that was typed, and nothing else on the list changes. Nobody moves or is
  // mailed, and no ranking changes.
  claim if succeeds {
    was is some(regular)
      and change.over(regular.joined) returns typed
      and result == typed
      and db.regulars.row((closure_id, id)) == Regular { ..regular, joined: typed }
  }

  claim db.regulars.differs_only_at((old db).regulars, (closure_id, id))
  claim identical(db, State {
    ..old db,
    regulars: db.regulars,
    revisions: db.revisions,
    stamps: db.stamps,
  })

  claim member_mail.queue never called and identical(tx, old tx)

  claim if succeeds { promises.stays_settled(old db, db, closure_id, tx.now) }

  // Given a fair matching and someone who may correct it, these are just the dates that it accepts.
  claim if promises.is_published_and_settled(old db, closure_id, old tx.now)
      and access.is_unlisted_manager(old db, User.of_staff(staff), closure_id)
      and User.of_staff(staff).id == old tx.user_id
      and was is some(regular)
      and change.over(regular.joined) returns typed {
    succeeds
      == (promises.is_yet_to_reopen(old db, closure_id, old tx.now)
        and typed is some(day)
        and day.year >= 1900
        and day <= promises.today(old db, old tx.now)
        and promises.fits_in_line(
          old db,
          closure_id,
          promises.saved_matching(old db, closure_id),
          id,
          day,
        ))
  }

  check_may_edit(db, tx, closure_id)
  regular =
    db.regulars.get((closure_id, id)) else fail calls.not_found("They're no longer on the list.")
  joined = change.over(regular.joined)
  if joined is some(day) {
    check_join_date(day, db.today(tx.now))
  } else if db.is_published(closure_id) {
    fail calls.invalid("Places have been published, so everyone on the list needs a join date.")
  }

  if joined != regular.joined {
    db.regulars.put((closure_id, id), Regular { ..regular, joined })
    db.note_change(closure_id)
    proof settling.date_changes(old db, db, closure_id, id, tx.now)
    check_turns(staff, db, closure_id)
  }

  joined
}

// The refusal names no member or class, since no screen shows a manager anyone's ranking.
fn check_turns(staff: Staff, db: State, closure_id: Str) {
  claim if db.published(closure_id) is some(saved) {
    if promises.has_just_the_listed(db, closure_id, saved.class_ids) {
      succeeds
        == (access.is_unlisted_manager(db, User.of_staff(staff), closure_id)
          and promises.keeps_turns(db, closure_id, saved.class_ids))
    }
  } else {
    succeeds
  }

  saved = db.published(closure_id) else return
  line = private_rankings.applicants(db, staff, closure_id).sorted_by(it => it.joined)
  prove every later in 0..line.size {
    every earlier in 0..later {
      not promises.is_ahead(db, closure_id, line[later].id, line[earlier].id)
    }
  }

  if waiting.is_anyone_passed_over(line, saved.class_ids) {
    fail calls.invalid(
      "That date would leave a member waiting for a class that's held by someone whose turn comes after theirs. A correction can't move anyone, so withdraw the matching to make this one."
    )
  }
}

// `joined` is the date that was shown, in case another manager has just recognized them.
export mutation remove(
  _: Staff,
  edit db: State,
  edit tx: Tx,
  closure_id: Text,
  id: Text,
  joined: Seen<time.Date?>,
) {
  claim if succeeds { promises.stays_settled(old db, db, closure_id, tx.now) }

  check_may_edit(db, tx, closure_id)
  regular = db.regulars.get((closure_id, id)) else return
  joined.check_unchanged(regular.joined)
  take_off(edit db, closure_id, id)
  proof settling.member_changes(old db, db, closure_id, id, tx.now)
  waiting.pass_on(edit db, edit tx, closure_id)
  member_mail.queue(
    edit tx,
    closure_id,
    id,
    :taken_off(closures.notice(db, closure_id, tx.now).gym),
  )
}

pub fn take_off(edit db: State, closure_id: Str, id: Str) {
  db.regulars.remove((closure_id, id))
  db.rankings.remove((closure_id, id))
  if db.is_published(closure_id) {
    _ = db.publications.update(closure_id, saved => { saved.class_ids.swap_remove(id) })
  }

  db.note_change(closure_id)
}

fn check_may_edit(db: State, tx: Tx, closure_id: Str) {
  access.check_is_unlisted(db, tx, closure_id)
  closures.check_is_not_over(db, closure_id, tx.now)
}

// A year that's typed as 21 for 2021 would otherwise put someone first in line.
fn check_join_date(joined: time.Date, today: time.Date) {
  if joined.year < 1900 or joined > today {
    fail calls.invalid(
      "Check that date. It can't be in the future, and its year needs all four digits."
    )
  }
}
