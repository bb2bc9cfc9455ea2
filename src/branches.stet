// The region's gyms and their managers, which the regional manager keeps.
import calls { Edit }
import unicode
import server/backend { After, Staff, Tx }
import ./account
import ./account_mail
import ./people
import ./rows { Appointment, Branch, Line, Title, UserName }
import ./state { State }

pub data Details { name: Title, address: Line }
pub data Manager { key id: Text, name: Text }
pub data ListedBranch { key id: Text, details: Details, managers: List<Manager> }

fn Details.new(branch: Branch) -> Details { Details { name: branch.name, address: branch.address } }

export query list(_: Staff, db: State) -> List<ListedBranch> {
  listed = db.branches.all().map(row => ListedBranch {
    id: row.key(),
    details: Details(row.value()),
    managers: managers_of(db, row.key()),
  })

  listed.sorted_by(it => unicode.name_key(it.details.name))
}

fn managers_of(db: State, branch_id: Str) -> List<Manager> {
  keys = db.managers.all().keys().filter(key => key.1 == branch_id)
  keys.map(key => Manager { id: key.0, name: account.name_of(db, key.0) })
}

export mutation add(_: Staff, edit db: State, edit tx: Tx, details: Details) -> Text {
  id = tx.new_id()
  save(edit db, id, details)
  id
}

export mutation update(_: Staff, edit db: State, id: Text, change: Edit<Details>) -> Details {
  details = change.over(Details(find(db, id)))
  save(edit db, id, details)
  details
}

fn save(edit db: State, id: Str, details: Details) {
  check_name_is_free(db, id, details.name)
  db.branches.put(id, Branch { name: details.name, address: details.address })
}

// Someone who has no account yet is invited by mail.
export mutation appoint(_: Staff, id: Text, name: UserName, email: Text) -> After<Appointing, ()> {
  account_mail.check_can_send()
  After(Appointing { branch_id: id, name, email })
}

data Appointing { branch_id: Text, name: UserName, email: Text }

Appointing is backend.Change {
  fn save(self, staff: Staff, edit db: State, edit tx: Tx) {
    _ = find(db, @branch_id)
    user_id = people.find_or_invite(staff, edit db, edit tx, @name, @email)
    db.managers.put((user_id, @branch_id), Appointment { made_at: tx.now })
  }
}

export mutation dismiss(_: Staff, edit db: State, id: Text, manager_id: Text) {
  db.managers.remove((manager_id, id))
}

pub fn find(db: State, id: Str) -> Branch {
  db.branches.get(id) else fail calls.not_found("There's no such branch.")
}

// Members tell branches apart by their names.
fn check_name_is_free(db: State, id: Str, name: Str) {
  for row in db.branches.all() {
    if row.key() != id and unicode.name_key(row.value().name) == unicode.name_key(name) {
      fail calls.invalid("Another branch has that name.", field: "name")
    }
  }
}
