// The region's gyms, which the regional manager keeps.
import calls { Edit }
import unicode
import server/backend { Staff, Tx }
import ./rows { Branch, Line, Title }
import ./state { State }

pub data Details { name: Title, address: Line }
pub data ListedBranch { key id: Text, details: Details }

fn Details.new(branch: Branch) -> Details { Details { name: branch.name, address: branch.address } }

export query list(_: Staff, db: State) -> List<ListedBranch> {
  listed =
    db.branches.all().map(row => ListedBranch { id: row.key(), details: Details(row.value()) })
  listed.sorted_by(it => unicode.name_key(it.details.name))
}

export mutation add(_: Staff, edit db: State, edit tx: Tx, details: Details) -> Text {
  id = tx.new_id()
  save(edit db, id, details)
  id
}

export mutation update(_: Staff, edit db: State, id: Text, change: Edit<Details>) -> Details {
  details = change.over(Details(find(db, id)))
  save(edit db, id, details)
  details
}

fn save(edit db: State, id: Str, details: Details) {
  check_name_is_free(db, id, details.name)
  db.branches.put(id, Branch { name: details.name, address: details.address })
}

pub fn find(db: State, id: Str) -> Branch {
  db.branches.get(id) else fail calls.not_found("There's no such branch.")
}

// Members tell branches apart by their names.
fn check_name_is_free(db: State, id: Str, name: Str) {
  for row in db.branches.all() {
    if row.key() != id and unicode.name_key(row.value().name) == unicode.name_key(name) {
      fail calls.invalid("Another branch has that name.", field: "name")
    }
  }
}
