// The rules that every change to the saved data has to pass. A `keeps_rule` is also proved of every
// mutation, including any that's added later. rules.tests breaks each one on purpose.
import server/saved_state { Tx }
import ./audit
import ./roles { Role }
import ./rows { Class }
import ./state { State }

pub fn check_who_changes(before: State, after: State, edit tx: Tx) {
  only_own_name = after.names.all_changes(before.names, (id, _, _) => id == tx.user_id)
  tx.guard_rule("only the regional manager names someone else", only_own_name or is_regional(tx))

  same_region = after.branches.all_changes(before.branches, (_, _, _) => false)
    and after.managers.all_changes(before.managers, (_, _, _) => false)
    and after.closures.all_changes(before.closures, (_, _, _) => false)
    and after.publications.all_changes(before.publications, (_, _, _) => false)
  kept_region =
    tx.keeps_rule("only the regional manager organizes the region", same_region or is_regional(tx))
  proved require kept_region
}

pub fn check_closures(before: State, after: State, edit tx: Tx) {
  are_apart = after.closures.all_changes(before.closures, (id, _, changed) => {
    closure = changed else return true
    after.closures.all().to_list().all(((other_id, other)) => {
      other_id == id or not other.schedule.overlaps(closure.schedule)
    })
  })

  tx.guard_rule("only one gym is closed at a time", are_apart)
}

pub fn check_classes(before: State, after: State, edit tx: Tx) {
  only_own_classes = after.classes.all_changes(before.classes, (_, old_class, new_class) => {
    may_change(before, tx, old_class) and may_change(before, tx, new_class)
  })

  kept_own_classes = tx.keeps_rule("only a branch's managers change its classes", only_own_classes)
  proved require kept_own_classes

  stays_put = after.classes.all_changes(before.classes, (_, old_class, new_class) => {
    (some(was), some(now)) = (old_class, new_class) else return true
    was.branch_id == now.branch_id and was.slot == now.slot
  })

  kept_in_place = tx.keeps_rule("a class is never renamed or moved", stays_put)
  proved require kept_in_place
}

fn may_change(db: State, tx: Tx, changed: Class?) -> Bool {
  class = changed else return true
  is_regional(tx) or db.managers.has((tx.user_id, class.branch_id))
}

pub fn check_members(before: State, after: State, edit tx: Tx) {
  // All that a member can do is to join the list with no date, or to leave it.
  only_own_listing = after.regulars.all_changes(before.regulars, (key, _, regular) => {
    key.1 == tx.user_id and regular?.joined is none
  })

  kept_dates = tx.keeps_rule(
    "only the regional manager records when a member joined",
    only_own_listing or is_regional(tx),
  )
  proved require kept_dates

  only_own_ranking = after.rankings.all_changes(
    before.rankings,
    (key, _, ranking) => match ranking {
      some(saved) => key.1 == tx.user_id and saved.owner == tx.user_id
      none => key.1 == tx.user_id or not after.regulars.has(key)
    },
  )

  kept_rankings = tx.keeps_rule("only a member changes their own ranking", only_own_ranking)
  proved require kept_rankings
}

// A preview is only published at the revision that it was made from. These rules are what make that
// mean that nothing has changed.
pub fn check_revisions(before: State, after: State, edit tx: Tx) {
  never_goes_back =
    after.revisions.all_changes(before.revisions, (id, _, _) => is_revised(before, after, id))
  kept_rising = tx.keeps_rule("a closure's revision never goes back", never_goes_back)
  proved require kept_rising

  is_noted = after.classes.all_changes(
    before.classes,
    (key, _, _) => is_revised(before, after, key.0),
  )
    and after.regulars.all_changes(before.regulars, (key, _, _) => is_revised(before, after, key.0))
    and after.rankings.all_changes(before.rankings, (key, _, _) => is_revised(before, after, key.0))
    and after.publications.all_changes(
      before.publications,
      (id, _, _) => is_revised(before, after, id),
    )
  kept_noted = tx.keeps_rule("every change puts earlier previews out of date", is_noted)
  proved require kept_noted
}

// A matching is fair when it's published, and it stays so because nothing under it can change.
pub fn check_publications(before: State, after: State, edit tx: Tx) {
  is_fair = after.publications.all_changes(before.publications, (id, _, changed) => {
    publication = changed else return true
    publication.is_withdrawn or audit.is_fair(after, id, publication)
  })

  tx.guard_rule("only a fair matching is published", is_fair)

  is_frozen = after.revisions.all_changes(before.revisions, (id, _, _) => {
    not (before.is_published(id) and after.is_published(id))
  })

  kept_frozen = tx.keeps_rule("nothing changes under a published matching", is_frozen)
  proved require kept_frozen
}

fn is_revised(before: State, after: State, closure_id: Str) -> Bool {
  after.revision(closure_id) > before.revision(closure_id)
}

fn is_regional(tx: Tx) -> Bool { tx.role >= Role.regional_manager.rank() }
