// These find each export by themselves, so they also cover any that's added later.
import calls { Edit }
import server/access_test { Customer }
import server/request_search
import server/scenarios { TestClient, anonymous }
import server/two_worlds
import ./account { joined, signed_in }
import ./branches { add_branch, manager_of }
import ./classes
import ./closures { closed, day }
import ./main { play }
import ./mine
import ./people { invited }
import ./publishing { publishing }
import ./rankings { ranker }
import ./region { Region, offer, set_up, slot }
import ./regulars { regular }
import ./matching

// This fails if a user can see or change what's another's, or use what's only for managers.
test "each route keeps users apart" with scenarios {
  set_time_limit(10m)
  access_test.run(play, set_up_users, [
    :shared("/_calls/account/join"),
    :shared("/_calls/reset/*"),
    // Members share a closure and its classes, and each one's changes raise its revision.
    :shared_input("/_calls/mine/*", "closure_id"),
    :shared_input("/_calls/rankings/*", "closure_id"),
    :shared_input("/_calls/rankings/*", "class_id"),
    :shared_table("revisions"),
    // This has the shared timetable. The tests of secrets below cover the rest of it.
    :shared_reply("/_calls/mine/list"),
  ])
}

// Sends thousands of generated requests, and fails if one breaks a rule, panics or gets a 500.
test "no request breaks a rule" (seed: request_search.Seed) with scenarios {
  set_time_limit(15m)
  request_search.run(play, seed, set_up_users)
}

const only_for_managers: List<Text> = [
  "/_calls/branches/*", "/_calls/classes/*", "/_calls/closures/managed", "/_calls/closures/add",
  "/_calls/closures/reschedule", "/_calls/closures/cancel", "/_calls/demand/*",
  "/_calls/matching/*", "/_calls/people/*", "/_calls/progress/*", "/_calls/publishing/*",
  "/_calls/regulars/*", "/_calls/rosters/*",
]

// This lists what a branch manager may use after `except`, so a new route is refused too.
const not_for_branch_managers = """
  /_calls/* except /_calls/account/* /_calls/reset/* /_calls/session /_calls/sign_out /_calls/live
  /_calls/classes/* /_calls/closures/list /_calls/closures/managed /_calls/demand/* /_calls/mine/list /_calls/mine/leave
  /_calls/progress/* /_calls/rosters/*
  """

// This is called for each of two users, on one server.
fn set_up_users(name: Str) -> Customer {
  (user, signed_out, admin) = (joined(name), joined("old-{name}"), signed_in("admin"))
  expect signed_out.post("/_calls/sign_out", "").status() == 204
  (leaver, leaver_id) = invited("left-{name}", :regional_manager)

  (branch, closure) = (add_branch(admin, "Gym of {name}"), add_own_closure(admin, name))
  manager = manager_of(admin, branch, "manager-{name}")
  customer = Customer {
    people: [copy user],
    staff: [copy admin, copy manager],
    staff_only: only_for_managers,
    refused: [(signed_out, "/_calls/account/me"), (copy manager, not_for_branch_managers)],
    leavers: [(leaver, admin.new_call(Server.people.set_disabled(leaver_id, true)))],
  }

  class = manager.send(Server.classes.add(closure, branch, slot("Barre", :monday, 9), offer(1)))
  user.send(Server.mine.sign_up(closure))
  user.send(Server.rankings.add(closure, class))
  id = copy admin.send(Server.regulars.list(closure)).regulars[0].id
  _ = admin.send(Server.regulars.set_joined(closure, id, Edit.of(none, some(day("2020-01-01")))))
  admin.send(
    Server.regulars.add(closure, "New {name}", "new-{name}@example.com", day("2021-01-01"))
  )
  admin.send(
    Server.publishing.publish(closure, admin.send(Server.matching.preview(closure)).revision)
  )
  admin.send(
    Server.publishing.withdraw(closure, admin.send(Server.matching.preview(closure)).revision)
  )
  customer
}

// Each customer's is in a different year, since closures can't overlap.
fn add_own_closure(admin: TestClient, name: Str) -> Text {
  year = if name == access_test.names[0] { 2028 } else { 2029 }
  gym = add_branch(admin, "Closing gym of {name}")
  admin.send(Server.closures.add(gym, closed("{year}-01-01", "{year}-02-01")))
}

// ## Secrets
// Each of these plays a scene twice, changing only a secret. It fails if any route then sends an
// outsider something different.

test "a member can't tell what another has ranked, or whether they've ranked at all"
    with scenarios {
  set_time_limit(10m)
  two_worlds.run(play, worlds => {
    region = set_up()
    ann = regular(region, "ann", "2010-01-01")
    bo = ranker(region, "bo", "2020-01-01", [region.yoga, region.spin])
    _ = worlds.secretly(owner: ann, outsiders: [bo, joined("mal"), anonymous()], () => {
      ann.post_call(Server.rankings.add(region.closure, region.yoga))
    })
  })
}

test "once it's published, a member can't tell what another got" with scenarios {
  set_time_limit(10m)
  two_worlds.run(play, worlds => {
    region = set_up()
    ann = regular(region, "ann", "2010-01-01")
    bo = ranker(region, "bo", "2020-01-01", [region.yoga])
    _ = worlds.secretly_either(
      owner: ann,
      outsiders: [bo],
      () => ann.post_call(Server.rankings.add(region.closure, region.spin)),
      () => ann.post_call(Server.rankings.add(region.closure, region.boxing)),
    )

    region.regional.send(publishing(region))
  })
}

test "a branch manager can't tell whose ranking is whose" with scenarios {
  set_time_limit(10m)
  two_worlds.run(play, worlds => {
    region = set_up()
    (ann, bo) = (regular(region, "ann", "2010-01-01"), regular(region, "bo", "2020-01-01"))
    _ = worlds.secretly_either(
      owner: ann,
      outsiders: [region.max],
      () => rank_one_each(region, yoga_fan: ann, spin_fan: bo),
      () => rank_one_each(region, yoga_fan: bo, spin_fan: ann),
    )
  })
}

fn rank_one_each(region: Region, yoga_fan: TestClient, spin_fan: TestClient) -> scenarios.Reply {
  yoga_fan.send(Server.rankings.add(region.closure, region.yoga))
  spin_fan.post_call(Server.rankings.add(region.closure, region.spin))
}

test "only the regional manager can tell what a member's email address is" with scenarios {
  set_time_limit(10m)
  two_worlds.run(play, worlds => {
    Region { regional, max: manager, closure, .. } = set_up()
    _ = worlds.secretly_either(
      owner: regional,
      outsiders: [invited("bo").0, manager, anonymous()],
      () => regional.post_call(
        Server.regulars.add(closure, "Ann", "ann@example.com", day("2020-01-01"))
      ),
      () => regional.post_call(
        Server.regulars.add(closure, "Ann", "amy@example.com", day("2020-01-01"))
      ),
    )
  })
}
