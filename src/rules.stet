// The tests behind `State.rules`, which every change to the saved data has to pass. Each compares
// the State before a change with the State after it. rules.tests breaks each one on purpose.
import time
import server/saved_state { Tx }
import ./audit
import ./region_time { RegionTime }
import ./roles { Role }
import ./rows { Class, Publication }
import ./state { State }

// ## Who may change what

pub fn may_set_names(before: State, after: State, tx: Tx) -> Bool {
  is_regional(tx) or after.names.all_changes(before.names, (id, _, _) => id == tx.user_id)
}

// Anyone's change may pass places on, but only the regional manager publishes or withdraws.
pub fn may_organize(before: State, after: State, tx: Tx) -> Bool {
  is_as_before = after.branches.all_changes(before.branches, (_, _, _) => false)
    and after.managers.all_changes(before.managers, (_, _, _) => false)
    and after.closures.all_changes(before.closures, (_, _, _) => false)
    and after.publications.all_changes(
      before.publications,
      (_, was, now) => is_same_round(was, now),
    )

  is_as_before or is_regional(tx)
}

fn is_same_round(old_row: Publication?, new_row: Publication?) -> Bool {
  (some(was), some(now)) = (old_row, new_row) else return false
  was.at == now.at and not was.is_withdrawn and not now.is_withdrawn
}

pub fn may_change_classes(before: State, after: State, tx: Tx) -> Bool {
  after.classes.all_changes(before.classes, (_, old_class, new_class) => {
    may_change_class(before, tx, old_class) and may_change_class(before, tx, new_class)
  })
}

fn may_change_class(db: State, tx: Tx, changed: Class?) -> Bool {
  class = changed else return true
  is_regional(tx) or db.managers.has((tx.user_id, class.branch_id))
}

// All that a member can do is to join the list with no date, or to leave it.
pub fn may_change_list(before: State, after: State, tx: Tx) -> Bool {
  is_own = after.regulars.all_changes(before.regulars, (key, _, regular) => {
    key.1 == tx.user_id and regular?.joined is none
  })

  is_own or is_regional(tx)
}

// Someone else can only delete a ranking by taking its member off the list.
pub fn may_change_rankings(before: State, after: State, tx: Tx) -> Bool {
  after.rankings.all_changes(before.rankings, (key, _, ranking) => match ranking {
    some(saved) => key.1 == tx.user_id and saved.owner == tx.user_id
    none => key.1 == tx.user_id or (is_regional(tx) and not after.regulars.has(key))
  })
}

// Whatever their rank, all that someone on a closure's list can do to that list or to the closure
// is to leave, and they can't change its classes under a published matching. publishing.stet claims
// that they don't publish or withdraw one.
pub fn is_run_from_outside(before: State, after: State, tx: Tx) -> Bool {
  is_list_safe = after.regulars.all_changes(before.regulars, (key, _, regular) => {
    is_outsider(before, tx, key.0) or (key.1 == tx.user_id and regular is none)
  })

  are_classes_safe = after.classes.all_changes(before.classes, (key, _, _) => {
    is_outsider(before, tx, key.0) or not before.is_published(key.0)
  })

  is_list_safe
    and are_classes_safe
    and after.closures.all_changes(before.closures, (id, old_closure, _) => {
      old_closure is none or is_outsider(before, tx, id)
    })
}

fn is_outsider(db: State, tx: Tx, closure_id: Str) -> Bool {
  not db.regulars.has((closure_id, tx.user_id))
}

fn is_regional(tx: Tx) -> Bool { tx.role >= Role.regional_manager.rank() }

// ## The list

// `listed_at` settles a tie in join date, so it's when they were listed, and then stays as it is.
pub fn places_in_line_are_kept(before: State, after: State, tx: Tx) -> Bool {
  after.regulars.all_changes(before.regulars, (_, old_regular, new_regular) => {
    regular = new_regular else return true
    regular.listed_at == (old_regular?.listed_at else tx.now)
  })
}

// Each new name puts the preview out of date, so a stranger could otherwise hold it up for ever.
pub fn sign_ups_are_in_time(before: State, after: State, tx: Tx, today: time.Date) -> Bool {
  is_regional(tx) or after.regulars.all_changes(before.regulars, (key, old_regular, _) => {
    old_regular is not none
      or (before.closures.get(key.0) is some(closure) and today <= closure.schedule.rank_by)
  })
}

// Anyone can ask for a renewal, so a stranger could otherwise fill a member's inbox.
pub fn renewals_are_spaced(before: State, after: State, tx: Tx) -> Bool {
  after.renewals.all_changes(before.renewals, (_, earlier, latest) => {
    at = latest else return is_regional(tx)
    at == tx.now and not (earlier is some(last) and at < last + 10m)
  })
}

// ## Rankings

// One that was left behind would count in "Most wanted", and come back if its member signed up
// again.
pub fn rankings_are_of_the_listed(before: State, after: State) -> Bool {
  after.rankings.all_changes(before.rankings, (key, _, _) => is_listed_or_unranked(after, key))
    and after.regulars.all_changes(
      before.regulars,
      (key, _, _) => is_listed_or_unranked(after, key),
    )
}

fn is_listed_or_unranked(db: State, key: (Text, Text)) -> Bool {
  db.regulars.has(key) or not db.rankings.has(key)
}

// ## Closures and classes

pub fn closures_are_apart(before: State, after: State) -> Bool {
  after.closures.all_changes(before.closures, (id, _, changed) => {
    closure = changed else return true
    after.closures.all().to_list().all(((other_id, other)) => {
      other_id == id or not other.schedule.overlaps(closure.schedule)
    })
  })
}

// Members would otherwise be told of sessions in the wrong year.
pub fn new_dates_are_near(before: State, after: State, today: time.Date) -> Bool {
  after.closures.all_new_values(
    before.closures,
    it => it.schedule.closes_on,
    day => is_near(day, today),
  )
    and after.closures.all_new_values(
      before.closures,
      it => it.schedule.reopens_on,
      day => is_near(day, today),
    )
    and after.closures.all_new_values(
      before.closures,
      it => it.schedule.rank_by,
      day => is_near(day, today),
    )
}

fn is_near(day: time.Date, today: time.Date) -> Bool {
  -180 <= time.days_between(today, day) <= 1000
}

pub fn nothing_is_left_behind(before: State, after: State) -> Bool {
  after.closures.all_changes(before.closures, (id, _, closure) => {
    rows = after.classes.count_under(id)
      + after.regulars.count_under(id)
      + after.rankings.count_under(id)
    closure is not none or (rows == 0 and not after.publications.has(id))
  })
}

pub fn classes_stay_put(before: State, after: State) -> Bool {
  after.classes.all_changes(before.classes, (_, old_class, new_class) => {
    (some(was), some(now)) = (old_class, new_class) else return true
    was.branch_id == now.branch_id and was.slot == now.slot
  })
}

// ## Previews
// A preview is only published at the revision that it was made from. These make that mean that
// nothing has changed, even across a restore.

pub fn revisions_rise(before: State, after: State) -> Bool {
  after.revisions.all_changes(before.revisions, (id, _, _) => is_revised(before, after, id))
}

pub fn revisions_are_stamped(before: State, after: State) -> Bool {
  after.revisions.all_changes(before.revisions, (id, _, _) => {
    after.stamps.has(id) and after.stamps.get(id) != before.stamps.get(id)
  })
}

pub fn stamps_last(before: State, after: State) -> Bool {
  after.stamps.all_changes(before.stamps, (id, _, _) => is_revised(before, after, id))
}

pub fn changes_are_noted(before: State, after: State) -> Bool {
  after.classes.all_changes(before.classes, (key, _, _) => is_noted(before, after, key.0))
    and after.regulars.all_changes(before.regulars, (key, _, _) => is_noted(before, after, key.0))
    and after.rankings.all_changes(before.rankings, (key, _, _) => is_noted(before, after, key.0))
    and after.publications.all_changes(
      before.publications,
      (id, _, _) => is_noted(before, after, id),
    )
}

fn is_noted(before: State, after: State, closure_id: Str) -> Bool {
  is_revised(before, after, closure_id) or stays_published(before, after, closure_id)
}

fn is_revised(before: State, after: State, closure_id: Str) -> Bool {
  after.revision(closure_id) > before.revision(closure_id)
}

// ## Published matchings

pub fn publications_are_fair(before: State, after: State) -> Bool {
  after.publications.all_changes(before.publications, (id, _, changed) => {
    publication = changed else return true
    publication.is_withdrawn or before.is_published(id) or audit.is_fair(after, id, publication)
  })
}

// This goes by closure and not by row, so that one change is audited just once.
pub fn published_stays_fair(before: State, after: State, clock: RegionTime) -> Bool {
  after.publications.all().keys().all(id => {
    if is_untouched(before, after, id) { return true }
    publication = after.published(id) else return true
    audit.is_settled(after, id, publication, clock)
  })
}

fn is_untouched(before: State, after: State, closure_id: Str) -> Bool {
  before.time_zone == after.time_zone
    and after.closures.all_changes(before.closures, (id, _, _) => id != closure_id)
    and after.publications.all_changes(before.publications, (id, _, _) => id != closure_id)
    and after.classes.all_changes(before.classes, (key, _, _) => key.0 != closure_id)
    and after.regulars.all_changes(before.regulars, (key, _, _) => key.0 != closure_id)
    and after.rankings.all_changes(before.rankings, (key, _, _) => key.0 != closure_id)
}

// The dates may change afterwards, so this is only asked of a place as it's given.
pub fn given_classes_meet(before: State, after: State, clock: RegionTime) -> Bool {
  after.publications.all_changes(before.publications, (id, _, changed) => {
    publication = changed else return true
    earlier = before.published(id)
    publication.is_withdrawn or publication.class_ids.all((member_id, given) => {
      class_id = given else return true
      if earlier is some(saved) and saved.class_of(member_id) == class_id { return true }
      after.closures.get(id) is some(closure)
        and after.classes.get((id, class_id)) is some(class)
        and closure.schedule.meets(class.slot, clock)
    })
  })
}

// This is only asked as a matching is published, since a member who is disabled afterwards keeps
// their place and their turn.
pub fn placed_members_are_enabled(before: State, after: State, tx: Tx) -> Bool {
  after.publications.all_changes(before.publications, (closure_id, _, changed) => {
    publication = changed else return true
    publication.is_withdrawn
      or before.is_published(closure_id)
      or publication.class_ids.all((id, given) => {
        given is none or tx.members.get(id)?.disabled != true
      })
  })
}

pub fn places_are_kept(before: State, after: State, tx: Tx) -> Bool {
  after.publications.all_changes(before.publications, (closure_id, old_row, new_row) => {
    (some(was), some(now)) = (old_row, new_row) else return true
    was.is_withdrawn or now.is_withdrawn or was.class_ids.all((id, held) => {
      held is none
        or now.class_of(id) == held
        or id == tx.user_id
        or not (before.regulars.has((closure_id, id)) and after.regulars.has((closure_id, id)))
        or audit.prefers(after, closure_id, id, now.class_of(id), held)
    })
  })
}

pub fn published_list_is_closed(before: State, after: State, tx: Tx) -> Bool {
  after.regulars.all_changes(before.regulars, (key, _, new_regular) => {
    regular = new_regular else return true
    (is_regional(tx) and regular.joined is not none) or not before.is_published(key.0)
  })
}

pub fn corrections_stand_alone(before: State, after: State) -> Bool {
  after.regulars.all_changes(before.regulars, (key, old_regular, new_regular) => {
    old_regular is none
      or new_regular is none
      or not before.is_published(key.0)
      or is_only_change(before, after, key)
  })
}

fn is_only_change(before: State, after: State, regular_key: (Text, Text)) -> Bool {
  after.regulars.all_changes(before.regulars, (key, _, _) => key == regular_key)
    and after.closures.all_changes(before.closures, (_, _, _) => false)
    and after.classes.all_changes(before.classes, (_, _, _) => false)
    and after.rankings.all_changes(before.rankings, (_, _, _) => false)
    and after.publications.all_changes(before.publications, (_, _, _) => false)
}

// Withdraw goes by the revision, so a busy closure could otherwise never be withdrawn.
pub fn published_keeps_revision(before: State, after: State) -> Bool {
  after.revisions.all_changes(
    before.revisions,
    (id, _, _) => not stays_published(before, after, id),
  )
}

fn stays_published(before: State, after: State, closure_id: Str) -> Bool {
  before.is_published(closure_id) and after.is_published(closure_id)
}
