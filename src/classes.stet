// The weekly classes in which other branches have spare places during a closure.
import calls { Edit, Seen }
import unicode
import server/backend { Now, Tx, User }
import ./access
import ./branches
import ./closures
import ./member_mail
import ./promises
import ./region_time { RegionTime }
import ./rows { Class, Offer, Schedule, Slot }
import ./settling
import ./state { State }
import ./waiting

pub data ListedClass { key id: Text, branch: Text, address: Text, slot: Slot, offer: Offer }

// Such as "Yoga at Quay, on Tuesdays at 18:00".
pub fn ListedClass.describe(self) -> Text {
  Slot { name, weekday, starts, .. } = @slot
  at: Text = "{starts.hour.zero_pad(2)}:{starts.minute.zero_pad(2)}"
  "{name} at {@branch}, on {weekday.title}s at {at}"
}

// Whether it says what's saved under its id: where and when the class meets, and its places.
pub spec fn is_as_listed(db: State, closure_id: Text, shown: ListedClass) -> Bool {
  db.classes.row((closure_id, shown.id)) is some(class)
    and db.branches.row(class.branch_id) is some(branch)
    and (shown.branch, shown.address) == (branch.name, branch.address)
    and (shown.slot, shown.offer) == (class.slot, class.offer)
}

pub fn get(db: State, closure_id: Str, id: Str) -> ListedClass {
  claim if succeeds { result.id == id and is_as_listed(db, closure_id, result) }

  listed(db, id, find(db, closure_id, id))
}

fn listed(db: State, id: Str, class: Class) -> ListedClass {
  branch = branches.find(db, class.branch_id)
  ListedClass {
    id,
    branch: branch.name,
    address: branch.address,
    slot: class.slot,
    offer: class.offer,
  }
}

// A closure's classes, from Monday morning to Sunday night.
pub fn timetable(db: State, closure_id: Str) -> List<ListedClass> {
  claim if succeeds {
    every class in result { is_as_listed(db, closure_id, class) }
  }

  claim if succeeds {
    every id: Text {
      if db.classes.row((closure_id, id)) is not none {
        any class in result { class.id == id }
      }
    }
  }

  claim if succeeds { result.all_distinct(it => it.id) }

  all = state.rows_of(db.classes, closure_id).map(((key, class)) => listed(db, key.1, class))
  all.sorted_by(it => (Int(it.slot.weekday), it.slot.starts))
}

pub fn still_offered(db: State, closure_id: Str, ids: [Text]) -> List<Text> {
  ids.filter(id => db.classes.has((closure_id, id)))
}

// The ids of the classes that have no session left while the gym is closed.
pub fn ended(db: State, closure_id: Str, now: Moment) -> List<Text> {
  (schedule, clock) = (closures.find(db, closure_id).schedule, db.clock(now))
  state.rows_of(db.classes, closure_id)
    .filter(((_, class)) => not schedule.meets(class.slot, clock))
    .map(((key, _)) => copy key.1)
}

pub data Host { key id: Text, name: Text }
pub data ManagedClass { class: ListedClass, may_change: Bool, meets: Bool }

// `hosts` has the branches that this manager may list a class for, and `lock` says why nothing can
// be changed, if that's so.
pub data Listing { classes: List<ManagedClass>, hosts: List<Host>, lock: Text? }

export query list(user: User, db: State, now: Now, closure_id: Text) -> Listing {
  access.check_is_manager(db, user)
  listing(db, user, closure_id, now, access.class_refusal(db, user, closure_id, now))
}

fn listing(db: State, user: User, closure_id: Str, now: Moment, lock: Text?) -> Listing {
  (closure, clock) = (closures.find(db, closure_id), db.clock(now))
  own_ids = db.branches.all()
    .keys()
    .filter(id => lock is none and id != closure.branch_id and access.runs(db, user, id))
  Listing {
    lock,
    classes: timetable(db, closure_id).map(class => ManagedClass {
      class,
      may_change: own_ids.has(find(db, closure_id, class.id).branch_id),
      meets: closure.schedule.meets(class.slot, clock),
    }),
    hosts: own_ids
      .map(id => Host { id, name: branches.find(db, id).name })
      .sorted_by(it => unicode.name_key(it.name)),
  }
}

export mutation add(
  user: User,
  edit db: State,
  edit tx: Tx,
  closure_id: Text,
  branch_id: Text,
  slot: Slot,
  offer: Offer,
) -> Text {
  claim if succeeds { promises.stays_settled(old db, db, closure_id, tx.now) }

  access.check_runs(db, user, branch_id)
  check_may_change(db, user, tx.now, closure_id)
  _ = branches.find(db, branch_id)
  closure = closures.find(db, closure_id)
  if closure.branch_id == branch_id {
    fail calls.invalid("That's the gym that's closing.", field: "branch_id")
  }

  check_meets(closure.schedule, slot, db.clock(tx.now))
  check_is_new(db, closure_id, branch_id, slot)
  id = tx.new_id()
  db.classes.insert((closure_id, id), Class { branch_id, slot, offer })
  db.note_change(closure_id)
  proof settling.class_changes(old db, db, closure_id, id, tx.now)

  // This moves nobody, but a proof can't tell that no ranking has the new id yet.
  waiting.pass_on(edit db, edit tx, closure_id)
  member_mail.queue_for_unplaced(db, edit tx, closure_id, :class_listed(id))
  id
}

// Those who move in can't be moved back, so under a published matching, more places need
// `is_confirmed`. The page asks, but it may not have heard that the matching is published.
export mutation update(
  user: User,
  edit db: State,
  edit tx: Tx,
  closure_id: Text,
  id: Text,
  change: Edit<Offer>,
  is_confirmed: Bool = false,
) -> Offer {
  claim if succeeds and (old db).is_published(closure_id) and not is_confirmed {
    promises.spare(db, closure_id, id) <= promises.spare(old db, closure_id, id)
  }

  claim if succeeds { promises.stays_settled(old db, db, closure_id, tx.now) }

  class = to_change(db, user, tx.now, closure_id, id)
  offer = change.over(class.offer)
  held = taken(db, closure_id, id)
  if offer.places < held {
    fail calls.invalid("{held} of its places are taken, so it can't have fewer.")
  }

  if offer.places > class.offer.places and db.is_published(closure_id) and not is_confirmed {
    fail calls.invalid(
      "Places have just been published, so this could move members in. Save again to confirm it."
    )
  }

  if offer != class.offer {
    db.classes.put((closure_id, id), Class { ..class, offer })
    db.note_change(closure_id)
    proof settling.class_changes(old db, db, closure_id, id, tx.now)
    waiting.pass_on(edit db, edit tx, closure_id)
  }

  offer
}

// Rankings are their owners' to change, so they keep the class's id, and it's passed over.
export mutation remove(
  user: User,
  edit db: State,
  edit tx: Tx,
  closure_id: Text,
  seen: Seen<ListedClass>,
) {
  claim if succeeds { promises.stays_settled(old db, db, closure_id, tx.now) }

  id = seen.value.id
  class = listed(db, id, to_change(db, user, tx.now, closure_id, id))
  seen.check_unchanged(class)
  if taken(db, closure_id, id) > 0 {
    fail calls.invalid("Members hold places in that class, so it can't be removed.")
  }

  member_mail.tell_of_removal(db, edit tx, closure_id, class)
  db.classes.remove((closure_id, id))
  db.note_change(closure_id)
  proof settling.class_changes(old db, db, closure_id, id, tx.now)
}

pub fn find(db: State, closure_id: Str, id: Str) -> Class {
  db.classes.get((closure_id, id)) else fail calls.not_found("That class is no longer on offer.")
}

fn to_change(db: State, user: User, now: Moment, closure_id: Str, id: Str) -> Class {
  access.check_is_manager(db, user)
  class = find(db, closure_id, id)
  access.check_runs(db, user, class.branch_id)
  check_may_change(db, user, now, closure_id)
  class
}

fn check_may_change(db: State, user: User, now: Moment, closure_id: Str) {
  if access.class_refusal(db, user, closure_id, now) is some(reason) { fail calls.invalid(reason) }
}

fn taken(db: State, closure_id: Str, id: Text) -> Int { db.published(closure_id)?.taken(id) else 0 }

fn check_meets(schedule: Schedule, slot: Slot, clock: RegionTime) {
  if schedule.meets(slot, clock) { return }
  reason: Text = if schedule.last_session(slot.weekday) == clock.today() {
    "its last session while the gym is closed has begun"
  } else {
    "there's no {slot.weekday.title} left while the gym is closed"
  }

  fail calls.invalid("It wouldn't meet, as {reason}.", field: "weekday")
}

// If two managers both listed a class, its places would be given out twice.
fn check_is_new(db: State, closure_id: Str, branch_id: Str, slot: Slot) {
  is_listed = db.classes.all().under(closure_id).values().any(other => {
    other.branch_id == branch_id
      and (other.slot.weekday, other.slot.starts) == (slot.weekday, slot.starts)
      and unicode.name_key(other.slot.name) == unicode.name_key(slot.name)
  })

  if is_listed {
    fail calls.invalid("That class is already listed. Edit it to change its places.")
  }
}
