// A member takes a class, stops waiting for one or gives up their place.
import calls { ExportCall }
import tasks
import server/scenarios { TestClient, kill, set_peer, start, wait }
import ./account { joined, signed_in }
import ./central { chain }
import ./classes { remove_class, resize }
import ./main { play }
import ./matching { outcome }
import ./member_mail { from_now_on, only_mail, recipients }
import ./mine { awaited_by, open_to }
import ./publishing { withdrawing }
import ./rankings { choosing, ranking_of }
import ./region { Region, at, go_to }
import ./regulars { add_to_list }

// `holding` is the member's own class, as their page showed it.
pub fn taking(region: Region, class: Str, holding: Str?) -> ExportCall<()> {
  Server.places.take_class(region.closure, region.class_id(class), seen_place(region, holding))
}

pub fn giving_up(region: Region, holding: Str?) -> ExportCall<()> {
  Server.places.give_up(region.closure, seen_place(region, holding))
}

fn seen_place(region: Region, holding: Str?) -> Seen<Text?> {
  Seen.of(holding.map(name => region.class_id(name)))
}

// A member is only shown their whole ranking while nothing is published.
fn ranking_once_withdrawn(region: Region, member: TestClient) -> List<Text> {
  region.regional.send(withdrawing(region))
  ranking_of(member)
}

test "a member who gives up their place drops their lower choices, and can take one with room"
    with scenarios {
  play(() => {
    region = central.published(chain)
    ann = signed_in("ann")
    since = from_now_on()
    ann.send(giving_up(region, "Yoga"))
    expect outcome(region) == ["ann: -", "bo: Yoga", "cy: Spin", "di: Box"]
    expect recipients(since) == ["bo", "cy", "di"]
    expect only_mail("bo", since)
      .contains("Its next date is 2027-03-06, and its last is 2027-03-27.")

    expect awaited_by(ann).is_empty()
    expect ann.send(taking(region, "Yoga", none)) fails e and e.message == "That class is full."
    ann.send(taking(region, "Aqua", none))
    expect only_mail("ann", since).contains("You have a place in Aqua")
    expect ranking_once_withdrawn(region, ann) == ["Aqua"]
  })
}

test "a member who gives up their place goes on waiting for their higher choices" with scenarios {
  play(() => {
    region = central.published(chain)
    (ann, bo) = (signed_in("ann"), signed_in("bo"))
    bo.send(giving_up(region, "Spin"))
    expect bo.send(giving_up(region, none)) fails e and e.message == "You have no place to give up."
    ann.send(Server.mine.leave(region.closure))
    expect outcome(region) == ["bo: Yoga", "cy: Spin", "di: Box"]
  })
}

test "a member who has stopped waiting is passed over" with scenarios {
  play(() => {
    region = central.published(chain)
    bo = signed_in("bo")
    since = from_now_on()
    bo.send(Server.places.stop_waiting(region.closure, region.class_id("Yoga")))
    resize(region, region.max, "Yoga", 2)
    expect outcome(region) == ["ann: Yoga", "bo: Spin", "cy: Box", "di: Yoga"]

    resize(region, region.max, "Yoga", 3)
    expect resize(region, region.max, "Yoga", 1) fails e
      and e.message.starts_with("2 of its places")
    resize(region, region.max, "Yoga", 2)
    expect remove_class(region, "Box") fails e and e.message.starts_with("Members hold places")
    remove_class(region, "Aqua")
    expect outcome(region) == ["ann: Yoga", "bo: Spin", "cy: Box", "di: Yoga"]
    expect recipients(since) == ["di"]
  })
}

test "a class that's taken goes just above the one that was held, and a withdrawal keeps that"
    with scenarios {
  play(() => {
    region = central.published(chain)
    (ann, bo) = (signed_in("ann"), signed_in("bo"))
    bo.send(taking(region, "Aqua", "Spin"))
    expect outcome(region) == ["ann: Yoga", "bo: Aqua", "cy: Spin", "di: Box"]
    ann.send(Server.mine.leave(region.closure))
    expect outcome(region) == ["bo: Yoga", "cy: Spin", "di: Box"]
    expect open_to(bo) == ["Aqua"]
    expect ranking_once_withdrawn(region, bo) == ["Yoga", "Aqua", "Spin"]
    expect outcome(region) == ["bo: Yoga", "cy: Spin", "di: Box"]
  })
}

test "a lower choice that's taken moves up the ranking, and isn't in it twice" with scenarios {
  play(() => {
    region = central.published(chain)
    ann = signed_in("ann")
    resize(region, region.max, "Box", 3)
    ann.send(taking(region, "Box", "Yoga"))
    expect outcome(region) == ["ann: Box", "bo: Yoga", "cy: Spin", "di: Box"]
    expect ranking_once_withdrawn(region, ann) == ["Box", "Yoga"]
  })
}

test "a page that's behind can't cost a member their new class, and a restart loses no mail"
    with scenarios {
  play(() => {
    region = central.published(chain)
    (ann, bo) = (signed_in("ann"), signed_in("bo"))
    since = from_now_on()
    set_peer("smtp", :down)
    ann.send(Server.mine.leave(region.closure))
    kill()
    set_peer("smtp", :ok)
    start([])

    expect bo.send(giving_up(region, "Spin")) fails e and e.message == has_changed
    expect bo.send(taking(region, "Aqua", "Spin")) fails e and e.message == has_changed
    expect bo.send(Server.places.stop_waiting(region.closure, region.class_id("Yoga"))) fails e
      and e.message.starts_with("You've just been given a place")
    expect outcome(region) == ["bo: Yoga", "cy: Spin", "di: Box"]
    wait(20m)
    expect recipients(since) == ["bo", "cy", "di"]
  })
}

test "giving up a place passes it on just once, even if the server crashes meanwhile"
    with scenarios {
  play(() => {
    region = central.published(chain)
    ann = signed_in("ann")
    (since, call) = (from_now_on(), giving_up(region, "Yoga"))
    same_click = ann.with_header("idempotency-key", "give-up")
    _ = simulate(() => same_click.post_call(call))
    same_click.send(call)
    wait(20m)
    expect outcome(region) == ["ann: -", "bo: Yoga", "cy: Spin", "di: Box"]
    expect Set.of(recipients(since)) == Set.of(["bo", "cy", "di"].map(it => Text(it)))
  })
}

test "a member who gives up as they're being moved either does so first or is refused"
    with scenarios {
  play(() => {
    region = central.published(chain)
    (ann, bo, cy) = (signed_in("ann"), signed_in("bo"), signed_in("cy"))
    racers = [
      (ann, giving_up(region, "Yoga")),
      (bo, giving_up(region, "Spin")),
      (cy, taking(region, "Aqua", "Box")),
    ]
    replies = simulate(only: [], () => tasks.map_index(3, i => racers[i].0.post_call(racers[i].1)))
    expect replies[0].status() == 200
    expect replies[1..].all(it => it.status() == 200 or it.contains(has_changed))
    expect outcome(region) == ["ann: -", "bo: Yoga", "cy: Spin", "di: Box"]
  })
}

test "a class that no longer meets can't be taken" with scenarios {
  play(() => {
    region = central.in_the_last_week(chain)
    (bo, di) = (signed_in("bo"), signed_in("di"))
    bo.send(Server.mine.leave(region.closure))
    expect di.send(taking(region, "Spin", none)) fails e and e.message.contains("no longer meets")
  })
}

test "no place changes hands off the list, after a withdrawal or once the gym has reopened"
    with scenarios {
  play(() => {
    var region = central.published(chain)
    why = each("You aren't on the list", "No places are published", "The gym has reopened")
    if why == "No places are published" { region.regional.send(withdrawing(region)) }
    if why == "The gym has reopened" {
      region = go_to(at("2027-03-29T09:00:00Z"), region)
      expect resize(region, region.max, "Yoga", 2) fails e and e.message.starts_with(why)
      expect signed_in("di").send(taking(region, "Aqua", none)) fails e
        and e.message.starts_with(why)
      expect signed_in("di").send(Server.mine.leave(region.closure)) fails e
        and e.message.starts_with(why)
    }

    caller = if why == "You aren't on the list" { joined("flo") } else { signed_in("bo") }
    for call in [
      taking(region, "Aqua", "Spin"),
      giving_up(region, "Spin"),
      Server.places.stop_waiting(region.closure, region.class_id("Yoga")),
    ] {
      expect caller.send(call) fails e and e.message.starts_with(why)
    }
  })
}

test "a latecomer displaces nobody, and only one of two who ask for the last place gets it"
    with scenarios {
  play(() => {
    region = central.published(chain)
    (ann, di) = (signed_in("ann"), signed_in("di"))
    expect joined("flo").send(Server.mine.sign_up(region.closure)) fails e
      and e.message.starts_with("Places have been published")
    (ed, since) = (joined("ed"), from_now_on())
    add_to_list(region, "ed", "2001-01-01")
    expect outcome(region) == ["ed: -", "ann: Yoga", "bo: Spin", "cy: Box", "di: -"]
    expect recipients(since) == ["ed"]
    expect only_mail("ed", since).contains("You can take any class that has room.")
    expect ed.send(taking(region, "Yoga", none)) fails e and e.message == "That class is full."
    expect ed.send(choosing(region, "Yoga")) fails e and e.kind is :invalid

    racers = [ed, di]
    call = taking(region, "Aqua", none)
    replies = simulate(only: [], () => tasks.map_index(2, i => racers[i].post_call(call)))
    expect replies.count(it => it.status() == 200) == 1
    expect replies.count(it => it.contains("That class is full.")) == 1
    (eds, dis) = if replies[0].status() == 200 { ("Aqua", "-") } else { ("-", "Aqua") }
    expect outcome(region) == ["ed: {eds}", "ann: Yoga", "bo: Spin", "cy: Box", "di: {dis}"]

    expect awaited_by(di) == ["Yoga", "Box"] and awaited_by(ed).is_empty()
    ann.send(Server.mine.leave(region.closure))
    expect outcome(region) == ["ed: {eds}", "bo: Yoga", "cy: Spin", "di: Box"]
  })
}
