// Proves that what a member is sent doesn't depend on anyone else's ranking or result. Each proof
// makes the same call in two states that differ in those, and compares the replies, including any
// refusal. Nothing calls this code. When you add an export that a member can call, add it here.
import server/backend { Now, Tx, User }
import ./access
import ./account
import ./classes
import ./closures
import ./demand
import ./member_mail
import ./mine
import ./progress
import ./rankings
import ./rosters
import ./state { State }

// The two may differ in every revision, in everyone else's rankings and results, and in all that a
// withdrawn matching gave out.
spec fn are_alike(a: State, b: State, member_id: Text) -> Bool {
  identical(a.names, b.names)
    and identical(a.branches, b.branches)
    and identical(a.managers, b.managers)
    and identical(a.closures, b.closures)
    and identical(a.classes, b.classes)
    and identical(a.regulars, b.regulars)
    and every id: Text {
      identical(a.rankings.row((id, member_id)), b.rankings.row((id, member_id)))
        and a.publications.row(id)?.is_withdrawn == b.publications.row(id)?.is_withdrawn
        and own_result(a, id, member_id) == own_result(b, id, member_id)
    }
}

spec fn own_result(db: State, closure_id: Text, member_id: Text) -> Text? {
  latest = db.publications.row(closure_id) else return none
  if latest.is_withdrawn { none } else { latest.class_ids.get(member_id) else none }
}

pub fn own_closures(a: State, b: State, user: User, now: Now) -> ProofOnly<Bool> fails nothing {
  proved require are_alike(a, b, user.id)
  claim result

  notices = outcome(() => closures.notices(a, now))
  other_notices = outcome(() => closures.notices(b, now))
  prove identical(notices, other_notices)
  if notices is :replied(all) {
    current = all.filter(it => not it.is_over)
    shares = current.map(notice => mine.share_of(a, user, notice, now))
    other_shares = current.map(notice => mine.share_of(b, user, notice, now))
    prove identical(shares, other_shares)
    same_reply = is_same(a, b, db => mine.present(db, user, shares, now))
    prove same_reply
  }

  is_same(a, b, db => mine.list(user, db, now))
}

pub fn own_account(a: State, b: State, user: User) -> ProofOnly<Bool> fails nothing {
  proved require are_alike(a, b, user.id)
  claim result

  prove access.holds_office(a, user.id, user.role) == access.holds_office(b, user.id, user.role)
  is_same(a, b, db => account.me(user, db))
}

pub fn all_notices(a: State, b: State, user: User, now: Now) -> ProofOnly<Bool> fails nothing {
  proved require are_alike(a, b, user.id)
  claim result

  prove access.holds_office(a, user.id, user.role) == access.holds_office(b, user.id, user.role)
  is_same(a, b, db => closures.list(user, db, now))
}

pub fn one_notice(a: State, b: State, user: User, now: Now, id: Text) -> ProofOnly<Bool>
    fails nothing {
  proved require are_alike(a, b, user.id)
  claim result

  prove access.holds_office(a, user.id, user.role) == access.holds_office(b, user.id, user.role)
  is_same(a, b, db => closures.managed(user, db, now, id))
}

pub fn timetable(a: State, b: State, user: User, now: Now, id: Text) -> ProofOnly<Bool>
    fails nothing {
  proved require are_alike(a, b, user.id)
  claim result

  prove access.holds_office(a, user.id, user.role) == access.holds_office(b, user.id, user.role)
  is_same(a, b, db => classes.list(user, db, now, id))
}

pub type Report = most_wanted | progress | rosters

// These are for anyone who is on the closure's list, even a manager, or who isn't a manager at all.
pub fn reports(
  a: State,
  b: State,
  user: User,
  now: Now,
  closure_id: Text,
  report: Report,
) -> ProofOnly<Bool> fails nothing {
  proved require are_alike(a, b, user.id) and not access.is_unlisted_manager(a, user, closure_id)
  claim result

  prove access.holds_office(a, user.id, user.role) == access.holds_office(b, user.id, user.role)
  match report {
    :most_wanted => is_same(a, b, db => demand.most_wanted(user, db, closure_id))
    :progress => is_same(a, b, db => progress.of(user, db, closure_id))
    :rosters => is_same(a, b, db => rosters.all(user, db, now, closure_id))
  }
}

pub fn mail(a: State, b: State, update: member_mail.Update, now: Moment) -> ProofOnly<Bool>
    fails nothing {
  proved require are_alike(a, b, update.member_id)
  claim result

  is_same(a, b, db => member_mail.compose(db, update, now))
}

pub type Change = sign_up | leave | rank(Text) | drop(Text) | move(Text, Text?)

// The states are still alike afterward, so no series of calls tells them apart either.
pub fn changes(
  edit a: State,
  edit b: State,
  edit tx_a: Tx,
  edit tx_b: Tx,
  user: User,
  closure_id: Text,
  change: Change,
) -> ProofOnly<Bool> fails nothing {
  proved require are_alike(a, b, user.id) and tx_a.now == tx_b.now
  claim result

  prove access.holds_office(a, user.id, user.role) == access.holds_office(b, user.id, user.role)
  first = outcome(() => make(change, user, edit a, edit tx_a, closure_id))
  second = outcome(() => make(change, user, edit b, edit tx_b, closure_id))
  prove identical(first, second)
  prove identical(a.regulars, b.regulars)
  proof_only(identical(first, second) and are_alike(a, b, user.id))
}

fn make(change: Change, user: User, edit db: State, edit tx: Tx, closure_id: Text) {
  now = tx.now
  match change {
    :sign_up => mine.sign_up(user, edit db, now, closure_id)
    :leave => mine.leave(user, edit db, edit tx, closure_id)
    :rank(id) => rankings.add(user, edit db, now, closure_id, id)
    :drop(id) => rankings.remove(user, edit db, now, closure_id, id)
    :move(id, before) => rankings.move(user, edit db, now, closure_id, id, before)
  }
}

type Outcome<T, E> = replied(T) | refused(E)

fn outcome<T, E>(f: fn() -> T fails E) -> Outcome<T, E> {
  :replied(f() catch failure { return :refused(failure) })
}

fn is_same<T, E>(a: State, b: State, ask: fn(State) -> T fails E) -> ProofOnly<Bool> {
  first = outcome(() => ask(a))
  second = outcome(() => ask(b))
  proof_only(identical(first, second))
}
