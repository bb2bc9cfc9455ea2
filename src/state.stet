// What the server saves, and the rules that it follows. Rows are held in memory, and each change is
// synced to a log on disk before the reply is sent.
import server/members
import server/private_rows { Private }
import server/saved_state
import server/store
import ./roles { Role }
import ./rows { Appointment, Branch, Class, Closure, Publication, Ranking, Regular, UserName }
import ./rules

pub type State {
  pub names: store.Table<Text, UserName> = store.Table(),  // by user
  pub branches: store.Table<Text, Branch> = store.Table(),
  pub managers: store.Table<(Text, Text), Appointment> = store.Table(),  // by user and branch
  pub closures: store.Table<Text, Closure> = store.Table(),
  pub classes: store.Table<(Text, Text), Class> = store.Table(),              // by closure and id
  pub regulars: store.Table<(Text, Text), Regular> = store.Table(),           // by closure and user
  pub rankings: store.Table<(Text, Text), Private<Ranking>> = store.Table(),  // the same
  pub publications: store.Table<Text, Publication> = store.Table(),  // by closure

  // By closure. It goes up whenever anything that the closure's matching is made from changes.
  pub revisions: store.Table<Text, Int> = store.Table(),
}

pub State is store.Tables

pub fn State.revision(self, closure_id: Str) -> Int { @revisions.get(closure_id) else 0 }

// The closure's matching, unless it has none or that has been withdrawn.
pub fn State.published(self, closure_id: Str) -> Publication? {
  publication = try @publications.get(closure_id)
  if publication.is_withdrawn { none } else { publication }
}

pub fn State.is_published(self, closure_id: Str) -> Bool { @published(closure_id) is not none }

// Puts every preview of this closure's matching out of date.
pub fn State.note_change(edit self, closure_id: Str) {
  @revisions.put(closure_id, @revision(closure_id) + 1)
}

pub const database = saved_state.Database<State>.new()

// Users sign in with an email address that they've shown is theirs. Their session is in a cookie.
pub const store_options: saved_state.Options = saved_state.Options {
  members: members.Options {
    token_transport: :cookie,
    names: :confirmed_emails,
    // This lets one regional manager remove another who has left.
    top_role: Role.regional_manager.rank(),
  },
}

pub State is saved_state.Stored {
  keeps_members = true
  keeps_jobs = true
  staff_role = Role.regional_manager.rank()

  // This runs after every change. If a rule is broken, nothing is saved.
  fn rules(before: State, after: State, edit tx: saved_state.Tx) {
    // A new table won't compile until it's listed here, as a reminder to give it a rule.
    State {
      names: _,
      branches: _,
      managers: _,
      closures: _,
      classes: _,
      regulars: _,
      rankings: _,
      publications: _, revisions: _,
    } = after

    rules.check_who_changes(before, after, edit tx)
    rules.check_closures(before, after, edit tx)
    rules.check_classes(before, after, edit tx)
    rules.check_members(before, after, edit tx)
    rules.check_revisions(before, after, edit tx)
    rules.check_publications(before, after, edit tx)
  }
}
