// A member who was added by their address needs a way in for as long as there's a class to be had,
// which may be long after their invitation has expired. So they can ask for a new one.
import server/jobs
import server/password_reset
import server/rules
import server/saved_state { Tx }
import ./access
import ./state { State, database }

// The id of whoever has this address, if their invitation may be renewed.
pub fn renewable(email: Str) -> Text? {
  member = try database.members().by_name(email.trim())
  if access.may_renew_invitation(database.state(), member, Clock.now()) { member.id } else { none }
}

data Requests {}

Requests is jobs.Queue { name = "invitation_renewals" }

// This saves a job even for nobody, so that a stranger can't tell who is listed by how long it
// takes, or by whether it fails.
pub fn request_renewal(member_id: Text?) {
  database.change(rules.no_caller(), (_, tx) => Requests {}.add(edit tx, "", member_id else ""))
}

// Runs until the server stops.
pub fn renew_requested() {
  Requests {}.run(database, :exact, _ => (), (db, tx, id, _) => renew(edit db, edit tx, id))
}

fn renew(edit db: State, edit tx: Tx, member_id: Str) {
  claim before password_reset.queue_code(_, id, _) {
    id == member_id
      and (old tx).members.get(id) is some(member)
      and access.is_owed_a_way_in(old db, member, old tx.now)
  }

  member = tx.members.get(member_id) else return
  if not access.may_renew_invitation(db, member, tx.now) { return }
  if db.renewals.get(member_id) is some(last) and tx.now < last + 10m { return }
  db.renewals.put(member_id, tx.now)
  password_reset.queue_code(edit tx, member_id, database)
}
