// Making a matching final, and taking it back.
import calls
import server/backend { Staff, Tx, User }
import ./access
import ./closures
import ./matching
import ./member_mail
import ./promises
import ./rows { Publication }
import ./state { State, Version }

// `version` is that of the preview that was shown. The matching is worked out again from the same
// rows, so it's the one in that preview, and a caller can't supply another.
export mutation publish(
  staff: Staff,
  edit db: State,
  edit tx: Tx,
  closure_id: Text,
  version: Version,
) {
  // It's accepted just when the preview is current and nothing stands in the way.
  claim succeeds
    == (version == (old db).version(closure_id)
      and promises.is_ready(old db, (old tx).members, closure_id, old tx.now)
      and access.is_unlisted_manager(old db, User.of_staff(staff), closure_id))
  claim if succeeds {
    db.publications.row(closure_id) is some(saved)
      and not saved.is_withdrawn
      and promises.is_fair(db, closure_id, saved.class_ids)
      and promises.settles_ties(db, closure_id, saved.class_ids)
      and promises.is_settled(db, closure_id, saved.class_ids, tx.now)
  }

  // What's saved is what the preview shows.
  claim if succeeds {
    if matching.preview(staff, old db, closure_id) returns shown {
      shown.version == version
        and db.published(closure_id) is some(saved)
        and shown.shows(saved.class_ids)
    }
  }

  access.check_oversees(db, User.of_staff(staff), closure_id)
  closures.check_is_open(db, closure_id, tx.now)
  if version != db.version(closure_id) {
    fail calls.invalid(
      "A ranking, a class or the list of members has changed since this preview, so it wasn't published. Preview it again."
    )
  }

  if matching.obstacle(db, tx.members, closure_id, tx.now) is some(reason) {
    fail calls.invalid(reason)
  }

  class_ids = matching.to_save(staff, db, closure_id)
  db.note_change(closure_id)
  db.publications.put(closure_id, Publication { at: tx.now, class_ids })
  member_mail.queue_for_list(db, edit tx, closure_id, :standing)
}

// `version` keeps a late click from withdrawing a newer matching than the one that was shown.
export mutation withdraw(
  staff: Staff,
  edit db: State,
  edit tx: Tx,
  closure_id: Text,
  version: Version,
) {
  claim if succeeds {
    access.is_unlisted_manager(old db, User.of_staff(staff), closure_id)
  }

  // Nothing that happens under a published matching changes its version, as `State.rules` proves.
  claim if access.is_unlisted_manager(old db, User.of_staff(staff), closure_id)
      and promises.is_yet_to_reopen(old db, closure_id, old tx.now)
      and version == (old db).version(closure_id) {
    succeeds
  }

  claim identical(db.rankings, (old db).rankings)
  claim if succeeds { not db.is_published(closure_id) }
  claim if succeeds and (old db).is_published(closure_id) {
    version == (old db).version(closure_id)
  }

  access.check_oversees(db, User.of_staff(staff), closure_id)
  closures.check_is_not_over(db, closure_id, tx.now)
  if not db.is_published(closure_id) { return }
  if version != db.version(closure_id) {
    fail calls.invalid("Another matching has been published since you saw this one.")
  }

  _ = db.publications.update(closure_id, publication => { publication.is_withdrawn = true })
  db.note_change(closure_id)
  member_mail.queue_for_list(db, edit tx, closure_id, :standing)
}
