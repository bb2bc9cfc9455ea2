// These find each export by themselves, so they also cover any that's added later.
import calls { Edit, ExportCall, Seen }
import server/access_test { Customer }
import server/request_search
import server/scenarios { TestClient, anonymous, checkpoint }
import server/two_worlds
import ./account { joined, mailed_code, signed_in }
import ./branches { add_branch, manager_of }
import ./classes { seen_class }
import ./closures { closed, day }
import ./main { play }
import ./matching
import ./mine
import ./northgate
import ./people { Promotion, id_of, invited, promote }
import ./places { giving_up, taking }
import ./publishing { publishing, withdrawing }
import ./rankings { choosing, ranker }
import ./region { Region, offer, slot }
import ./regulars { regular }
import ./reset

// This fails if a user can see or change what's another's, or use what's only for managers.
test "each route keeps users apart" with scenarios {
  set_time_limit(10m)
  access_test.run(play_with_closures, set_up_users, [
    :shared("/_calls/account/join"),
    :shared("/_calls/reset/*"),
    // Members share a closure and its classes, and each one's changes raise its revision.
    :shared_input("/_calls/mine/*", "closure_id"),
    :shared_input("/_calls/places/*", "closure_id"),
    :shared_input("/_calls/places/*", "class_id"),
    :shared_input("/_calls/rankings/*", "closure_id"),
    :shared_input("/_calls/rankings/*", "class_id"),
    :shared_table("revisions"),
    :shared_table("stamps"),
    // This has the shared timetable. The tests of secrets below cover the rest of it.
    :shared_reply("/_calls/mine/list"),
    // Every manager gets the whole region's closures, and it's proved that a member gets none.
    :shared_reply("/_calls/closures/list"),
  ])
}

// Sends thousands of generated requests, and fails if one breaks a rule, panics or gets a 500.
test "no request breaks a rule" (seed: request_search.Seed) with scenarios {
  set_time_limit(15m)

  // The search can't read a code from a mail, so it only ever sends this route wrong ones.
  // reset.tests generates requests for it with a real code.
  request_search.run(play_with_closures, seed, set_up_users, except: [
    "POST /_calls/reset/set_password",
  ])
}

const only_for_managers: List<Text> = [
  "/_calls/branches/*", "/_calls/classes/*", "/_calls/closures/managed", "/_calls/closures/add",
  "/_calls/closures/reschedule", "/_calls/closures/cancel", "/_calls/demand/*",
  "/_calls/matching/*", "/_calls/people/*", "/_calls/progress/*", "/_calls/publishing/*",
  "/_calls/regulars/*", "/_calls/rosters/*",
]

// This lists what a branch manager may use after `except`, so a new route is refused too.
const not_for_branch_managers = """
  /_calls/* except /_calls/account/* /_calls/reset/* /_calls/session /_calls/sign_out /_calls/live
  /_calls/classes/* /_calls/closures/list /_calls/closures/managed /_calls/demand/* /_calls/mine/list /_calls/mine/leave
  /_calls/progress/of /_calls/rosters/*
  """

// This is called for each of two users, on one server.
fn set_up_users(name: Str) -> Customer {
  (user, signed_out, admin) = (joined(name), joined("old-{name}"), signed_in("admin"))
  expect signed_out.post("/_calls/sign_out", "").status() == 204
  (leaver, leaver_id) = invited("left-{name}", :regional_manager)

  branch = add_branch(admin, "Gym of {name}")
  manager = manager_of(admin, branch, "manager-{name}")
  customer = Customer {
    people: [copy user],
    staff: [copy admin, copy manager],
    staff_only: only_for_managers,
    refused: [(signed_out, "/_calls/account/me"), (copy manager, not_for_branch_managers)],
    leavers: [(leaver, admin.new_call(Server.people.set_disabled(leaver_id, true)))],
  }

  admin.send(Server.people.invite("Guest {name}", "guest-{name}@example.com", :member))
  closure = closure_of(admin, name)
  class = manager.send(Server.classes.add(closure, branch, slot("Barre", :monday, 9), offer(1)))
  spare = manager.send(Server.classes.add(closure, branch, slot("Spin", :monday, 7), offer(1)))
  user.send(Server.mine.sign_up(closure))
  user.send(Server.mine.leave(closure))
  admin.send(Server.regulars.add(closure, name, "{name}@example.com", day("2020-01-01")))
  user.send(Server.rankings.add(closure, class))
  id = copy admin.send(Server.regulars.list(closure)).regulars[0].id
  rival = joined("rival-{name}")
  admin.send(
    Server.regulars.add(closure, "Rival {name}", "rival-{name}@example.com", day("2001-01-01"))
  )
  rival.send(Server.rankings.add(closure, class))
  admin.send(
    Server.regulars.add(closure, "New {name}", "new-{name}@example.com", day("2021-01-01"))
  )

  // The user and the manager first try each request that only works once, so those come last.
  admin.send(
    Server.publishing.publish(closure, admin.send(Server.matching.preview(closure)).version)
  )
  user.send(Server.places.take_class(closure, spare, Seen<Text?>.of(none)))
  user.send(Server.places.give_up(closure, Seen.of(some(spare))))
  user.send(Server.places.stop_waiting(closure, class))
  admin.send(
    Server.publishing.withdraw(closure, admin.send(Server.matching.preview(closure)).version)
  )
  redating = Edit.of(some(day("2020-01-01")), some(day("2019-01-01")))
  _ = admin.send(Server.regulars.set_joined(closure, id, redating))
  month = if name == access_test.names[0] { "2027-06" } else { "2027-07" }
  _ = admin.send(Server.closures.add(branch, closed("{month}-01", "{month}-28")))
  customer
}

// Each customer's closure is planned before the set-up, which can then end by planning another.
fn play_with_closures(scene: fn()) {
  play(() => {
    for name in access_test.names { _ = closure_of(signed_in("admin"), name) }
    scene()
  })
}

// Plans it unless it's there, since the first customer's staff may have canceled the second's. Each
// is in a different year, since closures can't overlap.
fn closure_of(admin: TestClient, name: Str) -> Text {
  year = if name == access_test.names[0] { 2028 } else { 2029 }
  notices = admin.send(Server.closures.list())
  if notices.first_where(it => it.schedule.closes_on.year == year) is some(planned) {
    return copy planned.id
  }

  gym = add_branch(admin, "Closing gym {notices.size} of {name}")
  admin.send(Server.closures.add(gym, closed("{year}-01-01", "{year}-02-01")))
}

// ## Secrets
// Each of these plays a scene twice, changing only a secret. It fails if any route then sends an
// outsider something different.

test "a member can't tell what another has ranked, or whether they've ranked at all"
    with scenarios {
  set_time_limit(10m)
  two_worlds.run(play, worlds => {
    region = northgate.set_up()
    ann = regular(region, "ann", "2010-01-01")
    bo = ranker(region, "bo", "2020-01-01", ["Yoga", "Spin"])
    _ = worlds.secretly(owner: ann, outsiders: [bo, joined("mal"), anonymous()], () => {
      ann.post_call(choosing(region, "Yoga"))
    })

    use_a_link(bo, region)
  })
}

type Stage = ranking | published | withdrawn

fn go_on_to(stage: Stage, region: Region) {
  if stage is not :ranking { region.regional.send(publishing(region)) }
  if stage is :withdrawn { region.regional.send(withdrawing(region)) }
}

test "once it's published, a member can't tell what another got" with scenarios {
  set_time_limit(10m)
  stage = each(Stage.published, Stage.withdrawn)
  two_worlds.run(play, worlds => {
    region = northgate.set_up()
    ann = regular(region, "ann", "2010-01-01")
    bo = ranker(region, "bo", "2020-01-01", ["Yoga"])
    _ = worlds.secretly_either(
      owner: ann,
      outsiders: [bo],
      () => ann.post_call(choosing(region, "Spin")),
      () => ann.post_call(choosing(region, "Boxing")),
    )

    go_on_to(stage, region)
    use_a_link(bo, region)
  })
}

type Step = reorder | drop_first | drop_last

// Ann has ranked spin, boxing and yoga. No step changes what Bo gets, which is yoga.
fn take_step(step: Step, region: Region) -> ExportCall<()> {
  match step {
    :reorder =>
      Server.rankings.move(region.closure, region.class_id("Boxing"), region.class_id("Spin"))
    :drop_first => Server.rankings.remove(region.closure, region.class_id("Spin"))
    :drop_last => Server.rankings.remove(region.closure, region.class_id("Yoga"))
  }
}

test "a member can't tell that another has reordered or dropped a choice" with scenarios {
  set_time_limit(10m)
  (step, stage) = each(
    (Step.reorder, Stage.ranking),
    (Step.drop_first, Stage.ranking),
    (Step.drop_last, Stage.ranking),
    (Step.reorder, Stage.published),
    (Step.drop_first, Stage.withdrawn),
  )
  two_worlds.run(play, worlds => {
    region = northgate.set_up()
    ann = ranker(region, "ann", "2010-01-01", ["Spin", "Boxing", "Yoga"])
    bo = ranker(region, "bo", "2020-01-01", ["Yoga", "Spin"])
    _ = worlds.secretly(owner: ann, outsiders: [bo], () => ann.post_call(take_step(step, region)))
    go_on_to(stage, region)
    use_a_link(bo, region)
  })
}

type Move = stop_waiting | take_class | give_up

// Ann is ahead of Bo in the line for yoga, and holds a place in boxing. No move fills a class.
test "a member can't tell that another has stopped waiting, or has moved between classes with room"
    with scenarios {
  set_time_limit(10m)
  move = each(Move.all)
  two_worlds.run(play, worlds => {
    region = northgate.set_up()
    _ = ranker(region, "old", "2001-01-01", ["Yoga"])
    ann = ranker(region, "ann", "2010-01-01", ["Yoga", "Boxing"])
    bo = ranker(region, "bo", "2020-01-01", ["Yoga"])
    go_on_to(:published, region)
    _ = worlds.secretly(owner: ann, outsiders: [bo], () => ann.post_call(match move {
      :stop_waiting => Server.places.stop_waiting(region.closure, region.class_id("Yoga"))
      :take_class => taking(region, "Spin", "Boxing")
      :give_up => giving_up(region, "Boxing")
    }))

    _ = bo.post_call(taking(region, "Yoga", none))
    bo.send(taking(region, "Boxing", none))
    use_a_link(bo, region)
  })
}

// Ann takes the one place in yoga in only one world, so here Bo's own result did differ.
test "once it's withdrawn, nothing that a member is sent depends on the old matching"
    with scenarios {
  set_time_limit(10m)
  two_worlds.run(play, worlds => {
    region = northgate.set_up()
    ann = regular(region, "ann", "2010-01-01")
    bo = ranker(region, "bo", "2020-01-01", ["Yoga"])
    _ = worlds.secretly(owner: ann, outsiders: [bo], () => {
      ann.post_call(choosing(region, "Yoga"))
    })

    go_on_to(:withdrawn, region)
    use_a_link(bo, region)
  })
}

test "a member who is made a manager can't tell what another on their list has ranked"
    with scenarios {
  set_time_limit(10m)
  (promotion, stage) = (each(Promotion.all), each(Stage.ranking, Stage.published))

  // To get these to work, two_worlds first has Bo leave the list, and he's then like any manager.
  // mine.tests checks that they refuse him until then.
  var after_leaving: List<Str> = ["POST /_calls/publishing/publish"]
  if stage is :published {
    after_leaving += [
      "POST /_calls/classes/add",
      "POST /_calls/classes/update",
      "POST /_calls/classes/remove",
    ]
  }

  two_worlds.run(play, except: after_leaving, worlds => {
    region = northgate.set_up()
    ann = regular(region, "ann", "2010-01-01")
    bo = ranker(region, "bo", "2020-01-01", ["Yoga"])
    promote(region, "bo", promotion)
    _ = worlds.secretly(owner: ann, outsiders: [bo], () => {
      ann.post_call(choosing(region, "Spin"))
    })

    use_new_powers(bo, region, promotion)
    go_on_to(stage, region)
    if stage is :published { try_to_change_classes(bo, region) }
    use_a_link(bo, region)
  })
}

// Only one world has someone in spin, so the replies would differ if they went by who is in it.
fn try_to_change_classes(manager: TestClient, region: Region) {
  (closure, hilltop) = (region.closure, region.branch_id("Hilltop"))
  _ = manager.post_call(Server.classes.add(closure, hilltop, slot("Zumba", :monday, 9), offer(1)))
  _ = manager.post_call(
    Server.classes.update(closure, region.class_id("Spin"), Edit.of(offer(2), offer(1)))
  )
  _ = manager.post_call(Server.classes.remove(closure, seen_class(region, "Spin")))
}

// two_worlds finds no arguments for these by itself.
fn use_new_powers(manager: TestClient, region: Region, promotion: Promotion) {
  _ = manager.send(
    Server.classes.update(region.closure, region.class_id("Boxing"), Edit.of(offer(4), offer(5)))
  )
  manager.send(Server.classes.remove(region.closure, seen_class(region, "Boxing")))
  if promotion is :to_regional_manager {
    manager.send(Server.people.invite("new", "new@example.com", :member))
    manager.send(Server.people.withdraw(id_of(manager, "new")))
    plan_another_closure(manager, region)
  }
}

// Bo can't run his own closure, as mine.tests checks. With no other to try those routes on,
// two_worlds would have him leave its list, and he's then like any manager.
fn plan_another_closure(manager: TestClient, region: Region) {
  (planned, extended) = (closed("2027-06-01", "2027-07-01"), closed("2027-06-01", "2027-08-01"))
  id = manager.send(Server.closures.add(region.branch_id("Hilltop"), planned))
  _ = manager.send(Server.closures.reschedule(id, Edit.of(planned, extended)))
  _ = manager.send(Server.classes.add(id, region.open_gym, slot("Barre", :monday, 9), offer(1)))
  since = day("2010-01-01")
  for name in ["cy", "di"] {
    manager.send(Server.regulars.add(id, name, "{name}@example.com", since))
  }

  manager.send(Server.regulars.remove(id, id_of(manager, "di"), Seen.of(some(since))))
}

// two_worlds can't read a code from a mail, so each scene has an outsider use a link.
fn use_a_link(outsider: TestClient, region: Region) {
  since = checkpoint()
  region.regional.send(Server.people.invite("spare", "spare@example.com", :member))
  outsider.send(Server.reset.set_password(mailed_code("spare", since), "a-password"))
}

test "a branch manager can't tell whose ranking is whose" with scenarios {
  set_time_limit(10m)
  two_worlds.run(play, worlds => {
    region = northgate.set_up()
    (ann, bo) = (regular(region, "ann", "2010-01-01"), regular(region, "bo", "2020-01-01"))
    _ = worlds.secretly_either(
      owner: ann,
      outsiders: [region.max],
      () => rank_one_each(region, yoga_fan: ann, spin_fan: bo),
      () => rank_one_each(region, yoga_fan: bo, spin_fan: ann),
    )

    use_a_link(region.max, region)
  })
}

fn rank_one_each(region: Region, yoga_fan: TestClient, spin_fan: TestClient) -> scenarios.Reply {
  yoga_fan.send(choosing(region, "Yoga"))
  spin_fan.post_call(choosing(region, "Spin"))
}

test "only the regional manager can tell what a member's email address is" with scenarios {
  set_time_limit(10m)
  two_worlds.run(play, worlds => {
    Region { regional, max: manager, closure, .. } = northgate.set_up()
    _ = worlds.secretly_either(
      owner: regional,
      outsiders: [invited("bo").0, manager, anonymous()],
      () => regional.post_call(
        Server.regulars.add(closure, "Ann", "ann@example.com", day("2020-01-01"))
      ),
      () => regional.post_call(
        Server.regulars.add(closure, "Ann", "amy@example.com", day("2020-01-01"))
      ),
    )
  })
}
