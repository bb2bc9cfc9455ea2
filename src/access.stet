// Who may see and do what. Queries and mutations ask these functions, and don't test the user
// themselves. An export that takes `Staff` is only for the regional manager.
import calls
import server/backend { Tx, User }
import server/members { Member }
import ./closures
import ./promises
import ./roles { Role }
import ./state { State }

// Who counts as a manager, in terms of the saved rows. The claims use this and not `is_manager`, so
// that a slip there can't change them too.
pub spec fn holds_office(db: State, user_id: Text, rank: Int) -> Bool {
  rank >= Role.regional_manager.rank()
    or any branch_id: Text { db.managers.row((user_id, branch_id)) is not none }
}

pub spec fn is_unlisted_manager(db: State, user: User, closure_id: Text) -> Bool {
  holds_office(db, user.id, user.role) and db.regulars.row((closure_id, user.id)) is none
}

pub fn is_regional(user: User) -> Bool {
  claim result == (user.role >= Role.regional_manager.rank())

  roles.with_rank(user.role) is :regional_manager
}

// Whether they're a regional manager, or manage any branch.
pub fn is_manager(db: State, user_id: Str, rank: Int) -> Bool {
  claim result == holds_office(db, user_id, rank)

  roles.with_rank(rank) is :regional_manager or db.managers.count_under(user_id) > 0
}

pub fn check_is_manager(db: State, user: User) {
  claim succeeds == holds_office(db, user.id, user.role)

  if not is_manager(db, user.id, user.role) { fail calls.forbidden("That's only for managers.") }
}

// Whether the user may see what's made from a closure's rankings, such as its totals and rosters. A
// member who has been made a manager could take their own ranking from a total, and be left with
// someone else's.
pub fn oversees(db: State, user: User, closure_id: Str) -> Bool {
  claim result == is_unlisted_manager(db, user, closure_id)

  is_manager(db, user.id, user.role) and not db.regulars.has((closure_id, user.id))
}

pub fn check_oversees(db: State, user: User, closure_id: Str) {
  claim succeeds == is_unlisted_manager(db, user, closure_id)

  check_is_manager(db, user)
  if not oversees(db, user, closure_id) { fail calls.forbidden(only_for_others) }
}

// For a change to a closure or its list. A regional manager who is on that list could otherwise
// backdate their own membership. The store's rules know the caller by `tx`, so this does too.
pub fn check_is_unlisted(db: State, tx: Tx, closure_id: Str) {
  if db.regulars.has((closure_id, tx.user_id)) { fail calls.forbidden(only_for_others) }
}

const only_for_others = "You're on this closure's list, so that's only for its other managers."

// Whether the user may list and change this branch's classes.
pub fn runs(db: State, user: User, branch_id: Str) -> Bool {
  is_regional(user) or db.managers.has((user.id, branch_id))
}

pub fn check_runs(db: State, user: User, branch_id: Str) {
  if not runs(db, user, branch_id) {
    fail calls.forbidden("Only that branch's managers can change its classes.")
  }
}

// Returns why this manager can't change the closure's classes now, if they can't. Under a published
// matching, one who is on its list could make room for themselves, or find out how full a class is.
pub fn class_refusal(db: State, user: User, closure_id: Str, now: Moment) -> Text? {
  if closures.over_refusal(db, closure_id, now) is some(reason) { return reason }
  if db.is_published(closure_id) and db.regulars.has((closure_id, user.id)) {
    return "Places have been published and you're on this closure's list, so only its other managers can change its classes."
  }

  none
}

// Managers see which classes are most wanted, which would tell a member about others' rankings.
pub fn check_may_be_listed(db: State, user_id: Str, rank: Int) {
  claim fails == holds_office(db, user_id, rank)

  if is_manager(db, user_id, rank) {
    fail calls.forbidden("A manager's account can't be on the list of members.")
  }
}

// Someone who hasn't accepted their invitation, isn't a manager, and is on the list of a closure
// that isn't over.
pub spec fn is_owed_a_way_in(db: State, member: Member, now: Moment) -> Bool {
  member.invited
    and not member.disabled
    and not holds_office(db, member.id, member.role)
    and any id: Text {
      db.regulars.row((id, member.id)) is not none and promises.is_yet_to_reopen(db, id, now)
    }
}

// An old invitation mustn't come back with a manager's powers.
pub fn may_renew_invitation(db: State, member: Member, now: Moment) -> Bool {
  claim result == is_owed_a_way_in(db, member, now)

  member.invited
    and not member.disabled
    and not is_manager(db, member.id, member.role)
    and db.closures.all().to_list().any(((id, closure)) => {
      db.regulars.has((id, member.id)) and not closure.schedule.is_over(db.today(now))
    })
}
