// These tests break each rule on purpose. The mutations never do, so nothing else would notice if a
// rule were weakened or removed.
import server/saved_state
import ./closures { closed }
import ./rows { Appointment, Branch, Closure }

const appointment = Appointment { made_at: Moment.epoch() }

// Max manages Quay.
fn sample_state() -> State {
  var sample = State {}
  sample.branches.insert("quay", Branch { name: "Quay", address: "" })
  sample.managers.insert(("max", "quay"), appointment)
  sample.closures.insert("spring", northgate_closed("2027-03-15", "2027-04-26"))
  sample
}

fn northgate_closed(from: Str, until: Str) -> Closure {
  Closure { branch_id: "northgate", schedule: closed(from, until) }
}

// Rita is the regional manager.
fn is_allowed(user_id: Str, make_edit: fn(edit State)) -> Bool {
  before = sample_state()
  role = if user_id == "rita" { Role.regional_manager } else { Role.member }
  var after = copy before, tx = saved_state.fake_tx(user_id, Moment.epoch(), role.rank())
  make_edit(edit after)
  saved_state.run_rules(before, after, edit tx)
  tx.broken_rule is none
}

test "only the regional manager names someone else" {
  expect is_allowed(each("ann", "rita"), db => db.names.put("ann", "Ann"))
  expect not is_allowed("bo", db => db.names.put("ann", "Ann"))
}

test "only the regional manager organizes the region" {
  user = each("rita", "max", "ann")
  is_rita = user == "rita"
  expect is_allowed(user, db => db.branches.put("new", Branch { name: "New", address: "" }))
    == is_rita
  expect is_allowed(user, db => db.branches.remove("quay")) == is_rita
  expect is_allowed(user, db => db.managers.put(("ann", "quay"), appointment)) == is_rita
  extended = northgate_closed("2027-03-15", "2027-05-03")
  expect is_allowed(user, db => db.closures.put("spring", extended)) == is_rita
}

test "only one gym is closed at a time" {
  expect is_allowed(
    "rita",
    db => db.closures.put("next", northgate_closed("2027-04-26", "2027-06-01")),
  )
  expect not is_allowed(
    "rita",
    db => db.closures.put("next", northgate_closed("2027-04-25", "2027-06-01")),
  )
}
