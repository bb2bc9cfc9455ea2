// Proves that a preview that's still current shows what would be published. It goes on from
// `State.rules`, which proves that an unpublished closure is unchanged until its revision goes up.
// Nothing calls this code.
import server/backend { Staff }
import server/store
import ./matching
import ./private_rankings
import ./promises { Matching }
import ./state { State }

// Whatever matching a preview would show now, one with the same version showed too. `publish`
// claims that it saves the former.
pub proof fn earlier_preview_holds(
  earlier: State,
  db: State,
  viewer: Staff,
  staff: Staff,
  closure_id: Text,
  saved: Matching,
) {
  require promises.is_unchanged(earlier, db, closure_id)
  require not db.is_published(closure_id)
  claim if matching.preview(viewer, earlier, closure_id) returns shown
      and matching.preview(staff, db, closure_id) returns current
      and matching.work_out(viewer, earlier, closure_id) returns _
      and matching.work_out(staff, db, closure_id) returns _
      and current.shows(saved) {
    shown.shows(saved)
  }

  same_turns(earlier, db, viewer, staff, closure_id)
}

proof fn same_turns(a: State, b: State, viewer: Staff, staff: Staff, closure_id: Text) {
  require promises.is_unchanged(a, b, closure_id)
  claim if matching.work_out(viewer, a, closure_id) returns first
      and matching.work_out(staff, b, closure_id) returns second {
    first == second
  }

  same_rows(a.regulars, b.regulars, closure_id)
  same_rows(a.classes, b.classes, closure_id)
  prove every id: Text {
    promises.ranking_of(a, closure_id, id) == promises.ranking_of(b, closure_id, id)
  }

  prove if private_rankings.applicants(a, viewer, closure_id) returns first
      and private_rankings.applicants(b, staff, closure_id) returns second {
    first == second
  }
}

proof fn same_rows<V: Copy + Owned>(
  a: store.Table<(Text, Text), V>,
  b: store.Table<(Text, Text), V>,
  closure_id: Text,
) {
  require every id: Text { identical(a.row((closure_id, id)), b.row((closure_id, id))) }
  claim if state.rows_of(a, closure_id) returns first
      and state.rows_of(b, closure_id) returns second {
    identical(first, second)
  }

  if state.rows_of(a, closure_id) returns first and state.rows_of(b, closure_id) returns second {
    same_members_sorted(first, second, (x, y) => x.0 < y.0)
  }
}
