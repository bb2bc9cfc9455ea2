// The rules that every change to the saved data has to pass. A `keeps_rule` is also proved of every
// mutation, including any that's added later. rules.tests breaks each one on purpose.
import server/saved_state { Tx }
import ./roles { Role }
import ./state { State }

pub fn check_who_changes(before: State, after: State, edit tx: Tx) {
  is_regional = tx.role >= Role.regional_manager.rank()

  only_own_name = after.names.all_changes(before.names, (id, _, _) => id == tx.user_id)
  tx.guard_rule("only the regional manager names someone else", only_own_name or is_regional)

  same_region = after.branches.all_changes(before.branches, (_, _, _) => false)
    and after.managers.all_changes(before.managers, (_, _, _) => false)
    and after.closures.all_changes(before.closures, (_, _, _) => false)
  kept_region =
    tx.keeps_rule("only the regional manager organizes the region", same_region or is_regional)
  proved require kept_region
}

pub fn check_closures(before: State, after: State, edit tx: Tx) {
  are_apart = after.closures.all_changes(before.closures, (id, _, changed) => {
    closure = changed else return true
    after.closures.all().to_list().all(((other_id, other)) => {
      other_id == id or not other.schedule.overlaps(closure.schedule)
    })
  })

  tx.guard_rule("only one gym is closed at a time", are_apart)
}
