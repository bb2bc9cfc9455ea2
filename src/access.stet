// Who may see and do what. Queries and mutations ask these functions, and don't test the user
// themselves. An export that takes `Staff` is only for the regional manager.
import calls
import server/backend { Staff, Tx, User }
import server/members { Member }
import server/private_rows
import ./classes { ListedClass }
import ./closures
import ./fairness { Applicant }
import ./gathering
import ./member_mail
import ./promises { Matching }
import ./roles { Role }
import ./seniority
import ./state { State }
import ./waiting

// Who counts as a manager, in terms of the saved rows. The claims use this and not `is_manager`, so
// that a slip there can't change them too.
pub spec fn holds_office(db: State, user_id: Text, rank: Int) -> Bool {
  rank >= Role.regional_manager.rank()
    or any branch_id: Text { db.managers.row((user_id, branch_id)) is not none }
}

pub spec fn is_unlisted_manager(db: State, user: User, closure_id: Text) -> Bool {
  holds_office(db, user.id, user.role) and db.regulars.row((closure_id, user.id)) is none
}

pub fn is_regional(user: User) -> Bool {
  claim result == (user.role >= Role.regional_manager.rank())

  roles.with_rank(user.role) is :regional_manager
}

// Whether the user is the regional manager, or manages any branch.
pub fn is_manager(db: State, user: User) -> Bool {
  claim result == holds_office(db, user.id, user.role)

  is_regional(user) or db.managers.count_under(user.id) > 0
}

pub fn check_is_manager(db: State, user: User) {
  claim succeeds == holds_office(db, user.id, user.role)

  if not is_manager(db, user) { fail calls.forbidden("That's only for managers.") }
}

// Whether the user may see what's made from a closure's rankings, such as its totals and rosters. A
// member who has been made a manager could take their own ranking from a total, and be left with
// someone else's.
pub fn oversees(db: State, user: User, closure_id: Str) -> Bool {
  claim result == is_unlisted_manager(db, user, closure_id)

  is_manager(db, user) and not db.regulars.has((closure_id, user.id))
}

pub fn check_oversees(db: State, user: User, closure_id: Str) {
  claim succeeds == is_unlisted_manager(db, user, closure_id)

  check_is_manager(db, user)
  if not oversees(db, user, closure_id) { fail calls.forbidden(only_for_others) }
}

// For a change to a closure or its list. A regional manager who is on that list could otherwise
// backdate their own membership. The store's rules know the caller by `tx`, so this does too.
pub fn check_is_unlisted(db: State, tx: Tx, closure_id: Str) {
  if db.regulars.has((closure_id, tx.user_id)) { fail calls.forbidden(only_for_others) }
}

const only_for_others = "You're on this closure's list, so that's only for its other managers."

// Whether the user may list and change this branch's classes.
pub fn runs(db: State, user: User, branch_id: Str) -> Bool {
  is_regional(user) or db.managers.has((user.id, branch_id))
}

pub fn check_runs(db: State, user: User, branch_id: Str) {
  if not runs(db, user, branch_id) {
    fail calls.forbidden("Only that branch's managers can change its classes.")
  }
}

// Returns why this manager can't change the closure's classes now, if they can't. Under a published
// matching, one who is on its list could make room for themselves, or find out how full a class is.
pub fn class_refusal(db: State, user: User, closure_id: Str, now: Moment) -> Text? {
  if closures.over_refusal(db, closure_id, now) is some(reason) { return reason }
  if db.is_published(closure_id) and db.regulars.has((closure_id, user.id)) {
    return "Places have been published and you're on this closure's list, so only its other managers can change its classes."
  }

  none
}

// Managers see which classes are most wanted, which would tell a member about others' rankings.
pub fn check_may_be_listed(db: State, user_id: Str, rank: Int) {
  claim fails == holds_office(db, user_id, rank)

  if has_office(db, user_id, rank) {
    fail calls.forbidden("A manager's account can't be on the list of members.")
  }
}

// Someone who hasn't accepted their invitation, isn't a manager, and is on the list of a closure
// that isn't over.
pub spec fn is_owed_a_way_in(db: State, member: Member, now: Moment) -> Bool {
  member.invited
    and not member.disabled
    and not holds_office(db, member.id, member.role)
    and any id: Text {
      db.regulars.row((id, member.id)) is not none
        and db.closures.row(id) is some(closure)
        and promises.today(db, now) < closure.schedule.reopens_on
    }
}

// An old invitation mustn't come back with a manager's powers.
pub fn may_renew_invitation(db: State, member: Member, now: Moment) -> Bool {
  claim result == is_owed_a_way_in(db, member, now)

  member.invited
    and not member.disabled
    and not has_office(db, member.id, member.role)
    and db.closures.all().to_list().any(((id, closure)) => {
      db.regulars.has((id, member.id)) and not closure.schedule.is_over(db.today(now))
    })
}

fn has_office(db: State, user_id: Str, rank: Int) -> Bool {
  roles.with_rank(rank) is :regional_manager or db.managers.count_under(user_id) > 0
}

// ## Rankings
// main.stet claims that nothing but these and the rules can look inside one.

pub fn own_choices(db: State, user: User, closure_id: Str) -> List<Text> {
  claim before private_rows.read_as(owner) { owner == user.id }

  stored = db.rankings.get((closure_id, user.id)) else return []
  stored.read(private_rows.read_as(user.id))?.choices else []
}

// Everyone whose join date is recorded, with their ranking, in the order that they were listed.
pub fn applicants(db: State, staff: Staff, closure_id: Str) -> List<Applicant> {
  claim succeeds == is_unlisted_manager(db, User.of_staff(staff), closure_id)
  claim if succeeds {
    every applicant in result { gathering.is_as_saved(db, closure_id, applicant) }
  }

  claim if succeeds {
    every id: Text {
      if db.regulars.row((closure_id, id))?.joined is not none {
        any applicant in result { applicant.id == id }
      }
    }
  }

  claim if succeeds { result.all_distinct(it => it.id) }
  claim if succeeds { gathering.is_in_line(db, closure_id, result) }
  claim if succeeds {
    result.map(it => (it.id, it.joined))
      == seniority.in_listed_order(state.rows_of(db.regulars, closure_id))
        .map(it => (it.id, it.joined))
  }

  check_oversees(db, User.of_staff(staff), closure_id)
  all_applicants(db, closure_id)
}

// The matching once everyone who can has moved up. It returns no ranking.
pub fn after_moves(db: State, closure_id: Str, saved: Matching, now: Moment) -> Matching {
  claim promises.only_moves_up(db, closure_id, saved, result, now)
  claim if promises.is_in_order(db, closure_id, saved) and db.closures.row(closure_id) is not none {
    promises.is_settled(db, closure_id, result, now)
  }

  line = all_applicants(db, closure_id).sorted_by(it => it.joined)
  waiting.move_up(db, closure_id, line, saved, now)
}

fn all_applicants(db: State, closure_id: Str) -> List<Applicant> {
  claim gathering.has_all_dated(db, closure_id, result)
  claim result.all_distinct(it => it.id) and gathering.is_in_line(db, closure_id, result)
  claim result.map(it => (it.id, it.joined))
    == seniority.in_listed_order(state.rows_of(db.regulars, closure_id))
      .map(it => (it.id, it.joined))

  seniority.in_listed_order(state.rows_of(db.regulars, closure_id)).map(dated => Applicant {
    id: dated.id,
    joined: dated.joined,
    choices: choices_at(db, (Text(closure_id), copy dated.id)),
  })
}

// The members who have ranked a class that's still on offer.
pub fn who_has_ranked(db: State, user: User, closure_id: Str) -> Set<Text> {
  claim succeeds == is_unlisted_manager(db, user, closure_id)

  check_oversees(db, user, closure_id)
  keys = db.rankings.all().under(closure_id).keys()
  Set.of(keys.filter(key => not choices_at(db, key).is_empty()).map(key => copy key.1))
}

// Every ranking, sorted so that their order doesn't say whose each is.
pub fn unnamed_rankings(db: State, user: User, closure_id: Str) -> List<List<Text>> {
  claim succeeds == is_unlisted_manager(db, user, closure_id)

  check_oversees(db, user, closure_id)
  db.rankings.all().under(closure_id).keys().map(key => choices_at(db, key)).sorted()
}

// How many members are waiting for each class that anyone is, by its id.
pub fn waiting_counts(
  db: State,
  user: User,
  closure_id: Str,
  matching: Matching,
) -> Map<Text, Int> {
  claim succeeds == is_unlisted_manager(db, user, closure_id)

  check_oversees(db, user, closure_id)
  var counts = Map<Text, Int>()
  for member_id, held in matching {
    choices = choices_at(db, (Text(closure_id), copy member_id))
    for id in waiting.awaited(choices, held) { counts.increment(id) }
  }

  counts
}

// Why a member has no place, for the mail to them and nobody else.
pub fn why_unplaced(db: State, closure_id: Str, member_id: Str, now: Moment) -> member_mail.Reason {
  claim before private_rows.read_as(owner) { owner == member_id }

  choices = choices_at(db, (Text(closure_id), Text(member_id)))
  if choices.is_empty() { return :no_choices }
  ended = classes.ended(db, closure_id, now)
  if choices.any(id => ended.has(id)) { :full_or_ended } else { :all_full }
}

// Mails whoever has ranked a class that's about to be removed. It returns nothing, so the manager
// can't be shown who they are.
pub fn tell_of_removal(db: State, edit tx: Tx, closure_id: Str, class: ListedClass) {
  claim before member_mail.queue(_, _, member_id, _) {
    promises.ranking_of(db, closure_id, member_id).has(class.id)
  }

  news = member_mail.News.class_removed(class.describe())
  for key in db.rankings.all().under(closure_id).keys() {
    if choices_at(db, key).has(class.id) { member_mail.queue(edit tx, closure_id, key.1, news) }
  }
}

// This leaves out any class that has been removed.
fn choices_at(db: State, key: (Text, Text)) -> List<Text> {
  claim result == promises.ranking_of(db, key.0, key.1)

  stored = db.rankings.get(key) else return []
  classes.still_offered(db, key.0, stored.read(private_rows.read_as(key.1))?.choices else [])
}
