// These tests break each rule on purpose. The mutations never do, so nothing else would notice if a
// rule were weakened or removed.
import server/members
import server/private_rows { Private }
import server/saved_state
import ./closures { closed, day }
import ./region { offer, slot }
import ./regulars { take_off }
import ./rows { Appointment, Branch, Closure, Publication, Ranking, Regular, Schedule }

// When the rules are run.
const now = day("2027-03-01").start_of_day()

const appointment = Appointment { made_at: now }

// Max manages Quay, which has one place for yoga. Ann has been a member for longer than Bo, and
// both have ranked it.
fn sample_state() -> State {
  var sample = State {}
  sample.branches.insert("quay", Branch { name: "Quay", address: "" })
  sample.managers.insert(("max", "quay"), appointment)
  sample.closures.insert("spring", northgate_closed("2027-03-15", "2027-04-26"))
  sample.classes.insert(("spring", "yoga"), yoga_at("quay"))
  sample.regulars.insert(("spring", "ann"), member_since("2010-01-01"))
  sample.regulars.insert(("spring", "bo"), member_since("2020-01-01"))
  for id in ["ann", "bo"] {
    sample.rankings.insert(("spring", id), Private(id, Ranking { choices: ["yoga"] }))
  }

  sample.revisions.insert("spring", 5)
  sample
}

fn member_since(joined: Str?) -> Regular { Regular { joined: joined.map(day), listed_at: now } }

fn nothing_for(owner: Str) -> Private<Ranking> { Private(owner, Ranking { choices: [] }) }

fn yoga_at(branch_id: Str, hour: Int = 18, places: Int = 1) -> Class {
  Class { branch_id, slot: slot("Yoga", :tuesday, hour), offer: offer(places) }
}

fn northgate_closed(from: Str, until: Str) -> Closure {
  Closure { branch_id: "northgate", schedule: closed(from, until) }
}

fn is_allowed(user_id: Str, make_edit: fn(edit State)) -> Bool {
  is_allowed_in(sample_state(), user_id, make_edit)
}

// Rita is the regional manager.
fn is_allowed_in(before: State, user_id: Str, make_edit: fn(edit State)) -> Bool {
  role = if user_id == "rita" { Role.regional_manager } else { Role.member }
  var after = copy before, tx = saved_state.fake_tx(user_id, now, role.rank())
  make_edit(edit after)
  saved_state.run_rules(before, after, edit tx)
  tx.broken_rule is none
}

// The same, for an edit that also raises the revision, as it should.
fn may_revise(user_id: Str, make_edit: fn(edit State)) -> Bool {
  is_allowed(user_id, db => {
    db.note_change("spring")
    make_edit(edit db)
  })
}

test "only the regional manager names someone else" {
  expect is_allowed(each("ann", "rita"), db => db.names.put("ann", "Ann"))
  expect not is_allowed("bo", db => db.names.put("ann", "Ann"))
}

test "only the regional manager organizes the region" {
  user = each("rita", "max", "ann")
  is_rita = user == "rita"
  expect is_allowed(user, db => db.branches.put("new", Branch { name: "New", address: "" }))
    == is_rita
  expect is_allowed(user, db => db.branches.remove("quay")) == is_rita
  expect is_allowed(user, db => db.managers.put(("ann", "quay"), appointment)) == is_rita
  extended = northgate_closed("2027-03-15", "2027-05-03")
  expect is_allowed(user, db => db.closures.put("spring", extended)) == is_rita
}

test "no user's change sets the time zone" {
  user = each("rita", "ann", "")
  expect is_allowed(user, db => db.time_zone = "Asia/Kolkata") == (user == "")
}

test "only one gym is closed at a time" {
  expect is_allowed(
    "rita",
    db => db.closures.put("next", northgate_closed("2027-04-26", "2027-06-01")),
  )
  expect not is_allowed(
    "rita",
    db => db.closures.put("next", northgate_closed("2027-04-25", "2027-06-01")),
  )
}

test "a closure's dates are set within 180 days before today and 1,000 after" {
  (which, days) = (each(0..3), each(-181, -180, 1000, 1001))
  var dates = closed("2027-03-15", "2027-04-26").dates()
  dates[which] = day("2027-03-01").plus_days(days) else never
  schedule = Schedule { closes_on: dates[0], reopens_on: dates[1], rank_by: dates[2], message: "" }
  expect (days is -180 | 1000) == is_allowed("rita", db => {
    db.closures.put("spring", Closure { branch_id: "northgate", schedule })
  })
}

test "a canceled closure leaves nothing behind" {
  forgotten = each("nothing", "classes", "rankings")
  is_saved = may_revise("rita", db => {
    db.closures.remove("spring")
    _ = db.regulars.remove_range(:under("spring"))
    if forgotten != "classes" { _ = db.classes.remove_range(:under("spring")) }
    if forgotten != "rankings" { _ = db.rankings.remove_range(:under("spring")) }
  })

  expect is_saved == (forgotten == "nothing")
}

test "only a branch's managers change its classes" {
  user = each("rita", "max", "ann")
  expect may_revise(user, db => db.classes.put(("spring", "new"), yoga_at("quay")))
    == (user != "ann")
  expect may_revise(user, db => db.classes.remove(("spring", "yoga"))) == (user != "ann")
  expect may_revise(user, db => db.classes.put(("spring", "new"), yoga_at("hilltop")))
    == (user == "rita")
}

test "a class is never renamed or moved" {
  expect may_revise("rita", db => db.classes.put(("spring", "yoga"), yoga_at("quay", places: 9)))
  expect not may_revise("rita", db => db.classes.put(("spring", "yoga"), yoga_at("quay", hour: 6)))
  expect not may_revise("rita", db => db.classes.put(("spring", "yoga"), yoga_at("hilltop")))
}

test "only the regional manager records when a member joined" {
  user = each("rita", "max", "bo")
  expect may_revise(user, db => db.regulars.put(("spring", "bo"), member_since("2001-01-01")))
    == (user == "rita")
  expect may_revise(user, db => take_off(edit db, "spring", "bo")) == (user != "max")
  expect may_revise(user, db => db.regulars.put(("spring", "cy"), member_since(none)))
    == (user == "rita")
  expect may_revise("cy", db => db.regulars.put(("spring", "cy"), member_since(none)))
  expect not may_revise("bo", db => db.regulars.put(("spring", "bo"), member_since(none)))
}

test "nobody's time of listing is backdated or reset" {
  off = each(now - 1h, now + 1h)
  expect not may_revise(each("rita", "cy"), db => {
    db.regulars.put(("spring", "cy"), Regular { joined: none, listed_at: off })
  })

  expect not may_revise("rita", db => {
    db.regulars.put(("spring", "bo"), Regular { ..member_since("2001-01-01"), listed_at: off })
  })
}

test "after the day to rank by, only the regional manager puts anyone on the list" {
  (user, rank_by) = (each("rita", "cy"), each("2027-02-28", "2027-03-01"))
  var sample = sample_state()
  schedule = closed("2027-03-15", "2027-04-26", rank_by)
  sample.closures.put("spring", Closure { branch_id: "northgate", schedule })
  is_saved = is_allowed_in(sample, user, db => {
    db.regulars.put(("spring", "cy"), member_since(none))
    db.note_change("spring")
  })

  expect is_saved == (user == "rita" or rank_by == "2027-03-01")
  expect is_allowed_in(sample, "bo", db => take_off(edit db, "spring", "bo"))
}

test "an invitation is renewed at most once in ten minutes" {
  var sample = sample_state()
  minutes = each(9, 10)
  sample.renewals.put("bo", now - 1m * minutes)
  expect is_allowed_in(sample, "", db => db.renewals.put("bo", now)) == (minutes == 10)
  expect not is_allowed("", db => db.renewals.put("bo", now - 1h))
  expect not is_allowed_in(sample, "", db => db.renewals.remove("bo"))
}

test "nobody runs a closure whose list they're on" {
  var sample = sample_state()
  is_listed = each(false, true)
  if is_listed {
    sample.regulars.insert(("spring", "rita"), member_since("2025-01-01"))
  }

  step = each("redate", "remove", "reschedule", "leave")
  is_saved = is_allowed_in(sample, "rita", db => {
    match step {
      "redate" => db.regulars.put(("spring", "rita"), member_since("2001-01-01"))
      "remove" => take_off(edit db, "spring", "bo")
      "reschedule" => db.closures.put("spring", northgate_closed("2027-03-15", "2027-03-16"))
      else => take_off(edit db, "spring", "rita")
    }

    db.note_change("spring")
  })

  expect is_saved == (not is_listed or step == "leave")
}

test "only a member changes their own ranking" {
  user = each("rita", "max", "ann", "bo")
  expect may_revise(user, db => db.rankings.put(("spring", "bo"), nothing_for("bo")))
    == (user == "bo")
  expect may_revise(user, db => db.rankings.put(("spring", "bo"), nothing_for(user)))
    == (user == "bo")
  expect may_revise(user, db => db.rankings.remove(("spring", "bo"))) == (user == "bo")
  expect not may_revise("bo", db => db.rankings.put(("spring", "bo"), nothing_for("ann")))
}

test "a ranking is only kept while its member is on the list" {
  expect not may_revise(each("rita", "bo"), db => db.regulars.remove(("spring", "bo")))
  expect not may_revise("cy", db => db.rankings.put(("spring", "cy"), nothing_for("cy")))
  expect may_revise("cy", db => {
    db.regulars.put(("spring", "cy"), member_since(none))
    db.rankings.put(("spring", "cy"), nothing_for("cy"))
  })
}

test "a closure's revision never goes back" {
  expect not is_allowed("rita", db => {
    db.note_change("spring")
    db.revisions.put("spring", 4)
  })

  expect not is_allowed("rita", db => db.revisions.remove("spring"))
}

test "a stamp changes just when its revision does" {
  (is_revised, is_stamped) = (each(false, true), each(false, true))
  expect (is_revised == is_stamped) == is_allowed("rita", db => {
    if is_revised { db.revisions.put("spring", 6) }
    if is_stamped { db.stamps.put("spring", "new") }
  })
}

test "every change puts earlier previews out of date" {
  expect not is_allowed("bo", db => db.rankings.put(("spring", "bo"), nothing_for("bo")))
  expect not is_allowed("rita", db => publish(edit db, [("ann", true), ("bo", false)]))
  expect not is_allowed("rita", db => db.classes.remove(("spring", "yoga")))
  expect not is_allowed("rita", db => db.regulars.put(("spring", "bo"), member_since("2001-01-01")))
}

// The listed members get yoga if they're marked true.
fn publish(edit db: State, members: [(Text, Bool)]) {
  class_ids =
    Map.of(members, ((id, is_in)) => (copy id, if is_in { some(Text("yoga")) } else { none }))
  db.publications.put("spring", Publication { at: now, class_ids })
}

test "only a fair matching is published, and only by the regional manager" {
  (user, ann, bo) = (each("rita", "max"), each(true, false), each(true, false))
  expect may_revise(user, db => publish(edit db, [("ann", ann), ("bo", bo)]))
    == (user == "rita" and ann and not bo)
}

test "a matching has exactly the members on the list, and all have dates" {
  expect not may_revise("rita", db => publish(edit db, [("ann", true)]))
  expect not may_revise("rita", db => publish(edit db, [
    ("ann", true), ("bo", false), ("cy", true),
  ]))
  expect not may_revise("rita", db => {
    db.regulars.put(("spring", "bo"), member_since(none))
    publish(edit db, [("ann", true), ("bo", false)])
  })
}

test "nobody is given a class that doesn't meet" {
  // Yoga is on Tuesdays, such as March 16.
  reopens_on = each("2027-03-16", "2027-03-17")
  is_saved = may_revise("rita", db => {
    db.closures.put("spring", northgate_closed("2027-03-15", reopens_on))
    publish(edit db, [("ann", true), ("bo", false)])
  })

  expect is_saved == (reopens_on == "2027-03-17")
}

test "no place is given to a disabled member" {
  var tx = saved_state.fake_tx("rita", now, Role.regional_manager.rank())
  cy = members.add_account(edit tx, "cy@example.com", members.no_password(), state.database).id
  is_disabled = each(false, true)
  if is_disabled {
    members.disable(edit tx, cy, members.allowed_by_app(), state.database)
  }

  var before = sample_state()
  before.regulars.insert(("spring", cy), member_since("2001-01-01"))
  before.rankings.insert(("spring", cy), Private(cy, Ranking { choices: ["yoga"] }))
  var after = copy before
  after.note_change("spring")
  publish(edit after, [(cy, true), ("ann", false), ("bo", false)])
  saved_state.run_rules(before, after, edit tx)
  expect (tx.broken_rule is not none) == is_disabled
}

// ## Under a published matching

// Ann has yoga, and Bo is waiting for it.
fn published_state() -> State {
  var sample = sample_state()
  publish(edit sample, [("ann", true), ("bo", false)])
  sample
}

test "a place that comes free goes to whoever is waiting, unless the class doesn't meet" {
  (is_passed_on, reopens_on) = (each(false, true), each("2027-03-16", "2027-03-17"))
  var sample = published_state()
  sample.closures.put("spring", northgate_closed("2027-03-15", reopens_on))
  meets = reopens_on == "2027-03-17"
  expect (is_passed_on == meets) == is_allowed_in(sample, "max", db => {
    db.classes.put(("spring", "yoga"), yoga_at("quay", places: 2))
    publish(edit db, [("ann", true), ("bo", is_passed_on)])
  })

  expect (is_passed_on == meets) == is_allowed_in(sample, "ann", db => {
    take_off(edit db, "spring", "ann")
    publish(edit db, [("bo", is_passed_on)])
  })
}

test "new dates can't leave room in a class that someone is waiting for" {
  var sample = published_state()
  sample.closures.put("spring", northgate_closed("2027-03-15", "2027-03-16"))
  sample.classes.put(("spring", "yoga"), yoga_at("quay", places: 2))
  is_filled = each(false, true)
  expect is_filled == is_allowed_in(sample, "rita", db => {
    db.closures.put("spring", northgate_closed("2027-03-15", "2027-03-17"))
    publish(edit db, [("ann", true), ("bo", is_filled)])
  })
}

test "nor can a new time zone" {
  // The rules are run at midnight UTC, which is 16:00 on Sunday in Los Angeles.
  var sample = published_state()
  sample.closures.put("spring", northgate_closed("2027-02-28", "2027-03-01"))
  late_yoga = Class { branch_id: "quay", slot: slot("Yoga", :sunday, 18), offer: offer(2) }
  sample.classes.put(("spring", "yoga"), late_yoga)
  is_filled = each(false, true)
  expect is_filled == is_allowed_in(sample, "", db => {
    db.time_zone = "America/Los_Angeles"
    publish(edit db, [("ann", true), ("bo", is_filled)])
  })
}

test "no change overfills a class, removes one that's held or overlooks a member" {
  sample = published_state()
  expect not is_allowed_in(sample, "bo", db => publish(edit db, [("ann", true), ("bo", true)]))
  expect not is_allowed_in(sample, "max", db => db.classes.remove(("spring", "yoga")))
  expect not is_allowed_in(sample, "bo", db => publish(edit db, [("ann", true)]))
}

test "nobody jumps the queue for a place that comes free" {
  var sample = published_state()
  sample.regulars.insert(("spring", "cy"), member_since(each("2020-01-01", "2025-01-01")))
  sample.rankings.insert(("spring", "cy"), Private("cy", Ranking { choices: ["yoga"] }))
  publish(edit sample, [("ann", true), ("bo", false), ("cy", false)])
  goes_to_bo = each(false, true)
  expect goes_to_bo == is_allowed_in(sample, "ann", db => {
    take_off(edit db, "spring", "ann")
    publish(edit db, [("bo", goes_to_bo), ("cy", not goes_to_bo)])
  })
}

test "nobody loses their class or moves down, even to leave a matching that would be fair" {
  // Bo holds yoga, which Ann ranks now, though she couldn't by any call.
  var sample = sample_state()
  sample.classes.insert(("spring", "late"), yoga_at("quay", hour: 20))
  sample.rankings.put(("spring", "ann"), nothing_for("ann"))
  lower: Text? = each(none, some(Text("late")))
  choices: List<Text> = if lower is none { ["yoga"] } else { ["yoga", "late"] }
  sample.rankings.put(("spring", "bo"), Private("bo", Ranking { choices }))
  publish(edit sample, [("ann", false), ("bo", true)])
  expect not is_allowed_in(sample, "ann", db => {
    db.rankings.put(("spring", "ann"), Private("ann", Ranking { choices: ["yoga"] }))
    _ = db.publications.update("spring", saved => {
      saved.class_ids["ann"] = "yoga"
      saved.class_ids["bo"] = lower
    })
  })
}

test "under a published matching, nobody signs themselves up or is left with no join date" {
  expect not is_allowed_in(published_state(), "rita", db => {
    db.regulars.put(("spring", "bo"), member_since(none))
  })

  user = each("rita", "cy")
  expect (user == "rita") == is_allowed_in(published_state(), user, db => {
    db.regulars.put(("spring", "cy"), member_since("2001-01-01"))
    publish(edit db, [("ann", true), ("bo", false), ("cy", false)])
  })
}

test "only the regional manager corrects a date, and not so that a newer member keeps the place" {
  (user, joined) = (each("rita", "max", "bo"), each("2019-01-01", "2009-01-01"))
  is_saved = is_allowed_in(published_state(), user, db => {
    db.regulars.put(("spring", "bo"), member_since(joined))
  })

  expect is_saved == (user == "rita" and joined == "2019-01-01")
}

test "under a published matching, a correction changes only that one date" {
  (is_corrected, other) = (each(false, true), each("date", "class", "closure", "member"))
  expect is_corrected != is_allowed_in(published_state(), "rita", db => {
    if is_corrected {
      db.regulars.put(("spring", "bo"), member_since("2019-01-01"))
    }

    match other {
      "date" => db.regulars.put(("spring", "ann"), member_since("2011-01-01"))
      "class" => db.classes.put(("spring", "new"), yoga_at("quay", hour: 20))
      "closure" => db.closures.put("spring", northgate_closed("2027-03-15", "2027-05-03"))
      else => {
        take_off(edit db, "spring", "ann")
        publish(edit db, [("bo", true)])
      }
    }
  })
}

test "a published matching keeps its revision, and only the regional manager withdraws it" {
  expect not is_allowed_in(published_state(), "rita", db => {
    db.revisions.put("spring", 6)
    db.stamps.put("spring", "new")
  })

  user = each("rita", "max", "ann")
  expect (user == "rita") == is_allowed_in(published_state(), user, db => {
    _ = db.publications.update("spring", saved => { saved.is_withdrawn = true })
    db.note_change("spring")
  })
}

test "a manager who is on the list changes classes only until the matching is published" {
  is_published = each(false, true)
  var sample = if is_published { published_state() } else { sample_state() }
  sample.managers.insert(("bo", "quay"), appointment)
  expect is_published != is_allowed_in(sample, "bo", db => {
    db.classes.put(("spring", "new"), yoga_at("quay", hour: 20))
    db.note_change("spring")
  })
}
