// Proves that what a member is sent doesn't depend on anyone else's ranking or result, except
// through their own class and which classes have room. Each proof
// makes the same call in two states that differ in those, and compares the replies, including any
// refusal. Nothing calls this code. When you add an export that a member can call, add it here.
import calls { Seen }
import server/backend { Now, Tx, User }
import ./access
import ./account
import ./classes
import ./closures
import ./demand
import ./member_mail
import ./mine
import ./places
import ./progress
import ./promises
import ./rankings
import ./rosters
import ./state { State }
import ./waiting

// The two may differ in every revision and stamp, in everyone else's rankings and results, and in
// all that a withdrawn matching gave out.
spec fn are_alike(a: State, b: State, member_id: Text) -> Bool {
  are_alike_but_for_class(a, b, member_id)
    and every id: Text { own_result(a, id, member_id) == own_result(b, id, member_id) }
}

spec fn are_alike_but_for_class(a: State, b: State, member_id: Text) -> Bool {
  a.time_zone == b.time_zone
    and identical(a.names, b.names)
    and identical(a.branches, b.branches)
    and identical(a.managers, b.managers)
    and identical(a.closures, b.closures)
    and identical(a.classes, b.classes)
    and identical(a.regulars, b.regulars)
    and every id: Text {
      identical(a.rankings.row((id, member_id)), b.rankings.row((id, member_id)))
        and a.publications.row(id)?.is_withdrawn == b.publications.row(id)?.is_withdrawn
    }
}

// The same classes can be taken in both, however many are in each or are waiting for it.
spec fn have_same_room(a: State, b: State, now: Moment) -> Bool {
  every closure_id: Text {
    every class_id: Text {
      has_room(a, closure_id, class_id, now) == has_room(b, closure_id, class_id, now)
    }
  }
}

spec fn has_room(db: State, closure_id: Text, class_id: Text, now: Moment) -> Bool {
  opaque
  db.published(closure_id) is some(saved)
    and promises.can_admit(db, closure_id, saved.class_ids, class_id, now)
}

proof fn same_open_classes(a: State, b: State, closure_id: Text, now: Moment) {
  require identical(a.classes, b.classes) and have_same_room(a, b, now)
  claim waiting.open_classes(a, closure_id, now) == waiting.open_classes(b, closure_id, now)

  prove every id: Text {
    has_room(a, closure_id, id, now) == has_room(b, closure_id, id, now)
  }

  ids = state.rows_of(a.classes, closure_id).map(it => it.0.1)
  prove waiting.open_classes(a, closure_id, now)
    == ids.filter(id => has_room(a, closure_id, id, now))
  prove waiting.open_classes(b, closure_id, now)
    == ids.filter(id => has_room(b, closure_id, id, now))
}

spec fn own_result(db: State, closure_id: Text, member_id: Text) -> Text? {
  latest = db.publications.row(closure_id) else return none
  if latest.is_withdrawn { none } else { latest.class_ids.get(member_id) else none }
}

pub fn own_closures(a: State, b: State, user: User, now: Now) -> ProofOnly<Bool> fails nothing {
  proved require are_alike(a, b, user.id) and have_same_room(a, b, now)
  claim result

  prove promises.today(a, now) == promises.today(b, now)
  notices = outcome(() => closures.notices(a, now))
  other_notices = outcome(() => closures.notices(b, now))
  prove identical(notices, other_notices)
  if notices is :replied(all) {
    current = all.filter(it => not it.is_over)
    shares = current.map(notice => mine.share_of(a, user, notice, now))
    other_shares = current.map(notice => mine.share_of(b, user, notice, now))
    prove every notice in current {
      identical(mine.share_of(a, user, notice, now), mine.share_of(b, user, notice, now))
    } by {
      same_open_classes(a, b, notice.id, now)
    }

    prove identical(shares, other_shares)
    same_reply = is_same(a, b, db => mine.present(db, user, shares, now))
    prove same_reply
  }

  is_same(a, b, db => mine.list(user, db, now))
}

pub fn own_account(a: State, b: State, user: User) -> ProofOnly<Bool> fails nothing {
  proved require are_alike(a, b, user.id)
  claim result

  prove access.holds_office(a, user.id, user.role) == access.holds_office(b, user.id, user.role)
  is_same(a, b, db => account.me(user, db))
}

pub fn all_notices(a: State, b: State, user: User, now: Now) -> ProofOnly<Bool> fails nothing {
  proved require are_alike(a, b, user.id)
  claim result

  prove access.holds_office(a, user.id, user.role) == access.holds_office(b, user.id, user.role)
  prove promises.today(a, now) == promises.today(b, now)
  is_same(a, b, db => closures.list(user, db, now))
}

pub fn one_notice(a: State, b: State, user: User, now: Now, id: Text) -> ProofOnly<Bool>
    fails nothing {
  proved require are_alike(a, b, user.id)
  claim result

  prove access.holds_office(a, user.id, user.role) == access.holds_office(b, user.id, user.role)
  is_same(a, b, db => closures.managed(user, db, now, id))
}

pub fn timetable(a: State, b: State, user: User, now: Now, id: Text) -> ProofOnly<Bool>
    fails nothing {
  proved require are_alike(a, b, user.id)
  claim result

  prove access.holds_office(a, user.id, user.role) == access.holds_office(b, user.id, user.role)
  is_same(a, b, db => classes.list(user, db, now, id))
}

pub type Report = most_wanted | progress | rosters

// These are for anyone who is on the closure's list, even a manager, or who isn't a manager at all.
pub fn reports(
  a: State,
  b: State,
  user: User,
  now: Now,
  closure_id: Text,
  report: Report,
) -> ProofOnly<Bool> fails nothing {
  proved require are_alike(a, b, user.id) and not access.is_unlisted_manager(a, user, closure_id)
  claim result

  prove access.holds_office(a, user.id, user.role) == access.holds_office(b, user.id, user.role)
  match report {
    :most_wanted => is_same(a, b, db => demand.most_wanted(user, db, closure_id))
    :progress => is_same(a, b, db => progress.of(user, db, closure_id))
    :rosters => is_same(a, b, db => rosters.all(user, db, now, closure_id))
  }
}

pub fn mail(a: State, b: State, update: member_mail.Update, now: Moment) -> ProofOnly<Bool>
    fails nothing {
  proved require are_alike(a, b, update.member_id) and have_same_room(a, b, now)
  claim result

  proof same_open_classes(a, b, update.closure_id, now)
  is_same(a, b, db => member_mail.compose(db, update, now))
}

pub type Change = sign_up | leave | rank(Text) | drop(Text) | move(Text, Text?) | stop_waiting(Text)

// The states are still alike afterward, so no series of calls tells them apart either, unless the
// classes that have room come to differ.
pub fn changes(
  edit a: State,
  edit b: State,
  edit tx_a: Tx,
  edit tx_b: Tx,
  user: User,
  closure_id: Text,
  change: Change,
) -> ProofOnly<Bool> fails nothing {
  proved require are_alike(a, b, user.id) and tx_a.now == tx_b.now
  claim result

  prove access.holds_office(a, user.id, user.role) == access.holds_office(b, user.id, user.role)
  prove promises.today(a, tx_a.now) == promises.today(b, tx_b.now)
  first = outcome(() => make(change, user, edit a, edit tx_a, closure_id))
  second = outcome(() => make(change, user, edit b, edit tx_b, closure_id))
  prove identical(first, second)
  prove identical(a.regulars, b.regulars)
  proof_only(identical(first, second) and are_alike(a, b, user.id))
}

fn make(change: Change, user: User, edit db: State, edit tx: Tx, closure_id: Text) {
  now = tx.now
  match change {
    :sign_up => mine.sign_up(user, edit db, now, closure_id)
    :leave => mine.leave(user, edit db, edit tx, closure_id)
    :rank(id) => rankings.add(user, edit db, now, closure_id, id)
    :drop(id) => rankings.remove(user, edit db, now, closure_id, id)
    :move(id, before) => rankings.move(user, edit db, now, closure_id, id, before)
    :stop_waiting(id) => places.stop_waiting(user, edit db, now, closure_id, id)
  }
}

// The same for these two, except that the member's own class may then differ too.
pub fn taking(
  edit a: State,
  edit b: State,
  edit tx_a: Tx,
  edit tx_b: Tx,
  user: User,
  closure_id: Text,
  class_id: Text,
  shown: Seen<Text?>,
) -> ProofOnly<Bool> fails nothing {
  proved require are_alike(a, b, user.id)
    and tx_a.now == tx_b.now
    and have_same_room(a, b, tx_a.now)
  claim result

  proof same_open_classes(a, b, closure_id, tx_a.now)
  prove promises.ranking_of(a, closure_id, user.id) == promises.ranking_of(b, closure_id, user.id)
  first = outcome(() => places.take_class(user, edit a, edit tx_a, closure_id, class_id, shown))
  second = outcome(() => places.take_class(user, edit b, edit tx_b, closure_id, class_id, shown))
  prove identical(first, second)
  prove if first is :refused(_) {
    identical(a.rankings, (old a).rankings) and identical(b.rankings, (old b).rankings)
  }

  prove if first is :replied(_) {
    promises.ranking_of(a, closure_id, user.id) == promises.ranking_of(b, closure_id, user.id)
  }

  prove identical(a.rankings.row((closure_id, user.id)), b.rankings.row((closure_id, user.id)))
  proof_only(identical(first, second) and are_alike_but_for_class(a, b, user.id))
}

pub fn giving_up(
  edit a: State,
  edit b: State,
  edit tx_a: Tx,
  edit tx_b: Tx,
  user: User,
  closure_id: Text,
  shown: Seen<Text?>,
) -> ProofOnly<Bool> fails nothing {
  proved require are_alike(a, b, user.id)
    and tx_a.now == tx_b.now
    and have_same_room(a, b, tx_a.now)
  claim result

  proof same_open_classes(a, b, closure_id, tx_a.now)
  prove promises.ranking_of(a, closure_id, user.id) == promises.ranking_of(b, closure_id, user.id)
  first = outcome(() => places.give_up(user, edit a, edit tx_a, closure_id, shown))
  second = outcome(() => places.give_up(user, edit b, edit tx_b, closure_id, shown))
  prove identical(first, second)
  proof_only(identical(first, second) and are_alike_but_for_class(a, b, user.id))
}

type Outcome<T, E> = replied(T) | refused(E)

fn outcome<T, E>(f: fn() -> T fails E) -> Outcome<T, E> {
  :replied(f() catch failure { return :refused(failure) })
}

fn is_same<T, E>(a: State, b: State, ask: fn(State) -> T fails E) -> ProofOnly<Bool> {
  first = outcome(() => ask(a))
  second = outcome(() => ask(b))
  proof_only(identical(first, second))
}
