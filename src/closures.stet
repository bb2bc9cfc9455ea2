// Planning a closure. Everything else that's saved about one is keyed by its id.
import calls { Edit, Seen }
import time
import server/backend { Now, Staff, Tx, User }
import ./access
import ./branches
import ./member_mail
import ./promises
import ./rows { Closure, Schedule }
import ./settling
import ./state { State }
import ./waiting

// What anyone who is signed in may know about a closure.
pub data Notice {
  key id: Text,
  gym: Text,
  schedule: Schedule,
  is_before_deadline: Bool,
  is_published: Bool,
  is_over: Bool,
}

pub fn notice(db: State, id: Str, now: Moment) -> Notice { notice_on(db, id, db.today(now)) }

fn notice_on(db: State, id: Str, today: time.Date) -> Notice {
  claim if succeeds {
    result.id == id
      and db.closures.row(id) is some(closure)
      and result.is_over == (closure.schedule.reopens_on <= today)
  }

  closure = find(db, id)
  Notice {
    id,
    gym: branches.find(db, closure.branch_id).name,
    schedule: closure.schedule,
    is_before_deadline: closure.schedule.is_before_deadline(today),
    is_published: db.is_published(id),
    is_over: closure.schedule.is_over(today),
  }
}

pub fn notices(db: State, now: Moment) -> List<Notice> {
  today = db.today(now)
  in_order(db.closures.all().keys().map(id => notice_on(db, id, today)))
}

// Those that aren't over come first, with the soonest at the top, and then the most recent.
fn in_order(unsorted: [Notice]) -> List<Notice> {
  claim is_permutation(result, unsorted)

  all = unsorted.sorted_by(it => it.schedule.closes_on)
  all.filter(it => not it.is_over) + all.filter(it => it.is_over).reversed()
}

pub fn find(db: State, id: Str) -> Closure {
  db.closures.get(id)
    else fail calls.not_found("That closure isn't listed. It may have been canceled.")
}

// Returns why the closure's sign-ups and rankings are closed, if they are.
pub fn change_refusal(db: State, id: Str, now: Moment) -> Text? {
  if over_refusal(db, id, now) is some(reason) { return reason }
  if db.is_published(id) {
    return "Places have been published. Sign-ups and rankings are closed unless the regional manager withdraws them."
  }

  none
}

pub fn over_refusal(db: State, id: Str, now: Moment) -> Text? {
  if not find(db, id).schedule.is_over(db.today(now)) { return none }
  "The gym has reopened, so this closure can't be changed."
}

pub fn check_is_not_over(db: State, id: Str, now: Moment) {
  if over_refusal(db, id, now) is some(reason) { fail calls.invalid(reason) }
}

pub fn check_is_open(db: State, id: Str, now: Moment) {
  if change_refusal(db, id, now) is some(reason) { fail calls.invalid(reason) }
}

export query list(user: User, db: State, now: Now) -> List<Notice> {
  claim if succeeds and not access.holds_office(db, user.id, user.role) { result.is_empty() }

  if access.is_manager(db, user.id, user.role) { notices(db, now) } else { [] }
}

export query managed(user: User, db: State, now: Now, id: Text) -> Notice {
  access.check_is_manager(db, user)
  notice(db, id, now)
}

export mutation add(
  _: Staff,
  edit db: State,
  edit tx: Tx,
  branch_id: Text,
  schedule: Schedule,
) -> Text {
  if not db.branches.has(branch_id) { fail calls.invalid("Choose a gym.", field: "branch_id") }
  id = tx.new_id()
  save(edit db, id, none, Closure { branch_id, schedule }, db.today(tx.now))
  id
}

// Refits overrun, so this is allowed at any stage. It puts no preview out of date. If it makes a
// class meet again, those who are waiting for it move in.
export mutation reschedule(
  _: Staff,
  edit db: State,
  edit tx: Tx,
  id: Text,
  change: Edit<Schedule>,
) -> Schedule {
  claim if succeeds { promises.stays_settled(old db, db, id, tx.now) }

  access.check_is_unlisted(db, tx, id)
  (closure, today) = (find(db, id), db.today(tx.now))
  schedule = change.over(closure.schedule)
  save(edit db, id, closure.schedule, Closure { ..closure, schedule }, today)
  proof settling.schedule_changes(old db, db, id, tx.now)
  if affects_members(closure.schedule, schedule, today) {
    moved = waiting.fill_room(edit db, id, tx.now)
    member_mail.tell_of_new_dates(db, edit tx, id, moved)
  }

  schedule
}

// Neither a new message nor new dates for a closure that stays over can move or matter to anyone.
fn affects_members(was: Schedule, schedule: Schedule, today: time.Date) -> Bool {
  schedule.dates() != was.dates() and not (was.is_over(today) and schedule.is_over(today))
}

export mutation cancel(_: Staff, edit db: State, edit tx: Tx, seen: Seen<Notice>) {
  id = seen.value.id
  access.check_is_unlisted(db, tx, id)
  if not db.closures.has(id) { return }
  current = notice(db, id, tx.now)
  seen.check_unchanged(current)
  if current.is_published and not current.is_over {
    fail calls.invalid("Withdraw the matching first, since members are counting on their places.")
  }

  if not current.is_over {
    member_mail.queue_for_list(db, edit tx, id, :canceled(current.gym))
  }

  _ = db.classes.remove_range(:under(id))
  _ = db.regulars.remove_range(:under(id))
  _ = db.rankings.remove_range(:under(id))
  db.publications.remove(id)
  db.closures.remove(id)
  db.note_change(id)
}

// `was` is the schedule that's being replaced, or none for a new closure.
fn save(edit db: State, id: Str, was: Schedule?, closure: Closure, today: time.Date) {
  check_dates(was, closure.schedule, today)
  check_is_apart(db, id, closure.schedule)
  if was is none { db.closures.insert(id, closure) } else { db.closures.put(id, closure) }

  // For the store's rule that closures don't overlap.
  prove every (other_id, other) in db.closures.entries() {
    other_id == id or not other.schedule.overlaps(closure.schedule)
  }
}

fn check_dates(was: Schedule?, schedule: Schedule, today: time.Date) {
  check_is_near("closes_on", was?.closes_on, schedule.closes_on, today)
  check_is_near("reopens_on", was?.reopens_on, schedule.reopens_on, today)
  check_is_near("rank_by", was?.rank_by, schedule.rank_by, today)
  if was is none and schedule.is_over(today) {
    fail calls.invalid("Choose a day after today.", field: "reopens_on")
  }

  if schedule.reopens_on <= schedule.closes_on {
    fail calls.invalid("The gym has to reopen after it closes.", field: "reopens_on")
  }

  if schedule.rank_by >= schedule.reopens_on {
    fail calls.invalid("Members have to rank before the gym reopens.", field: "rank_by")
  }
}

// A date that's left as it was isn't checked, so that a long closure can still be edited.
fn check_is_near(field: Str, was: time.Date?, day: time.Date, today: time.Date) {
  if was != day and not (-180 <= time.days_between(today, day) <= 1000) {
    fail calls.invalid(
      "Check the year. This has to be from 180 days before today to 1,000 days after.",
      field: field,
    )
  }
}

fn check_is_apart(db: State, id: Str, schedule: Schedule) {
  claim every other_id: Text {
    if succeeds and other_id != id and db.closures.row(other_id) is some(other) {
      not other.schedule.overlaps(schedule)
    }
  }

  for (other_id, other) in db.closures.all().to_list() {
    if other_id != id and other.schedule.overlaps(schedule) {
      gym = branches.find(db, other.branch_id).name
      fail calls.invalid(
        "{gym} is closed on some of those days. Only one gym can be closed at a time."
      )
    }
  }
}
