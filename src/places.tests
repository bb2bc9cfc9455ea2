// More of the owner's cases. waiting.tests has the matching that each starts from.
import calls { ExportCall }
import tasks
import server/scenarios { TestClient, kill, set_peer, start, wait }
import ./account { joined, signed_in }
import ./classes { remove_class, resize }
import ./main { play }
import ./matching { outcome }
import ./member_mail { from_now_on, mail_to, only_mail, recipients }
import ./mine { awaited_by, ballot_of, open_to }
import ./publishing { withdrawing }
import ./region { Region, at, go_to }
import ./regulars { add_to_list }
import ./waiting { Published, in_the_last_week, published }

pub fn taking(region: Region, class_id: Text, holding: Text?) -> ExportCall<()> {
  Server.places.take_class(region.closure, class_id, Seen.of(holding))
}

pub fn giving_up(region: Region, class_id: Text?) -> ExportCall<()> {
  Server.places.give_up(region.closure, Seen.of(class_id))
}

// A member is only shown their whole ranking while nothing is published.
fn ranking_once_withdrawn(region: Region, member: TestClient) -> List<Text> {
  region.regional.send(withdrawing(region))
  ballot_of(member).choices
}

test "a member who gives up their place drops their lower choices, and can take one with room"
    with scenarios {
  play(() => {
    Published { region, ann, yoga, aqua, .. } = published()
    since = from_now_on()
    ann.send(giving_up(region, yoga))
    expect outcome(region) == ["ann: -", "bo: Yoga", "cy: Spin", "di: Box"]
    expect recipients(since) == ["bo", "cy", "di"]
    expect only_mail("bo", since)
      .contains("Its next date is 2027-03-06, and its last is 2027-03-27.")

    expect awaited_by(ann).is_empty()
    expect ann.send(taking(region, yoga, none)) fails e and e.message == "That class is full."
    ann.send(taking(region, aqua, none))
    expect only_mail("ann", since).contains("You have a place in Aqua")
    expect ranking_once_withdrawn(region, ann) == [aqua]
  })
}

test "a member who gives up their place goes on waiting for their higher choices" with scenarios {
  play(() => {
    Published { region, ann, bo, spin, .. } = published()
    bo.send(giving_up(region, spin))
    expect bo.send(giving_up(region, none)) fails e and e.message == "You have no place to give up."
    ann.send(Server.mine.leave(region.closure))
    expect outcome(region) == ["bo: Yoga", "cy: Spin", "di: Box"]
  })
}

test "a member who has stopped waiting is passed over" with scenarios {
  play(() => {
    Published { region, bo, yoga, box, aqua, .. } = published()
    since = from_now_on()
    bo.send(Server.places.stop_waiting(region.closure, yoga))
    resize(region, region.max, yoga, 2)
    expect outcome(region) == ["ann: Yoga", "bo: Spin", "cy: Box", "di: Yoga"]

    resize(region, region.max, yoga, 3)
    expect resize(region, region.max, yoga, 1) fails e and e.message.starts_with("2 of its places")
    resize(region, region.max, yoga, 2)
    expect remove_class(region, box) fails e and e.message.starts_with("Members hold places")
    remove_class(region, aqua)
    expect outcome(region) == ["ann: Yoga", "bo: Spin", "cy: Box", "di: Yoga"]
    expect recipients(since) == ["di"]
  })
}

test "a class that's taken goes just above the one that was held, and a withdrawal keeps that"
    with scenarios {
  play(() => {
    Published { region, ann, bo, yoga, spin, aqua, .. } = published()
    bo.send(taking(region, aqua, spin))
    expect outcome(region) == ["ann: Yoga", "bo: Aqua", "cy: Spin", "di: Box"]
    ann.send(Server.mine.leave(region.closure))
    expect outcome(region) == ["bo: Yoga", "cy: Spin", "di: Box"]
    expect open_to(bo) == ["Aqua"]
    expect ranking_once_withdrawn(region, bo) == [yoga, aqua, spin]
    expect outcome(region) == ["bo: Yoga", "cy: Spin", "di: Box"]
  })
}

test "a lower choice that's taken moves up the ranking, and isn't in it twice" with scenarios {
  play(() => {
    Published { region, ann, yoga, box, .. } = published()
    resize(region, region.max, box, 3)
    ann.send(taking(region, box, yoga))
    expect outcome(region) == ["ann: Box", "bo: Yoga", "cy: Spin", "di: Box"]
    expect ranking_once_withdrawn(region, ann) == [box, yoga]
  })
}

test "a page that's behind can't cost a member their new class, and a restart loses no mail"
    with scenarios {
  play(() => {
    Published { region, ann, bo, yoga, spin, aqua, .. } = published()
    since = from_now_on()
    set_peer("smtp", :down)
    ann.send(Server.mine.leave(region.closure))
    kill()
    set_peer("smtp", :ok)
    start([])

    expect bo.send(giving_up(region, spin)) fails e and e.message == has_changed
    expect bo.send(taking(region, aqua, spin)) fails e and e.message == has_changed
    expect bo.send(Server.places.stop_waiting(region.closure, yoga)) fails e
      and e.message.starts_with("You've just been given a place")
    expect outcome(region) == ["bo: Yoga", "cy: Spin", "di: Box"]
    wait(20m)
    expect recipients(since) == ["bo", "cy", "di"]
  })
}

test "giving up a place passes it on just once, even if the server crashes meanwhile"
    with scenarios {
  play(() => {
    Published { region, ann, yoga, .. } = published()
    (since, call) = (from_now_on(), giving_up(region, yoga))
    same_click = ann.with_header("idempotency-key", "give-up")
    _ = simulate(() => same_click.post_call(call))
    same_click.send(call)
    wait(20m)
    expect outcome(region) == ["ann: -", "bo: Yoga", "cy: Spin", "di: Box"]
    expect Set.of(recipients(since)) == Set.of(["bo", "cy", "di"].map(it => Text(it)))
  })
}

test "a member who gives up as they're being moved either does so first or is refused"
    with scenarios {
  play(() => {
    Published { region, ann, bo, cy, yoga, spin, aqua, box, .. } = published()
    racers = [
      (ann, giving_up(region, yoga)),
      (bo, giving_up(region, spin)),
      (cy, taking(region, aqua, box)),
    ]
    replies = simulate(only: [], () => tasks.map_index(3, i => racers[i].0.post_call(racers[i].1)))
    expect replies[0].status() == 200
    expect replies[1..].all(it => it.status() == 200 or it.contains(has_changed))
    expect outcome(region) == ["ann: -", "bo: Yoga", "cy: Spin", "di: Box"]
  })
}

test "a class that no longer meets can't be taken" with scenarios {
  play(() => {
    Published { region, bo, di, spin, .. } = in_the_last_week()
    bo.send(Server.mine.leave(region.closure))
    expect di.send(taking(region, spin, none)) fails e and e.message.contains("no longer meets")
  })
}

test "no place changes hands off the list, after a withdrawal or once the gym has reopened"
    with scenarios {
  play(() => {
    Published { region, yoga, spin, aqua, .. } = published()
    why = each("You aren't on the list", "No places are published", "The gym has reopened")
    if why == "No places are published" { region.regional.send(withdrawing(region)) }
    if why == "The gym has reopened" {
      later = go_to(at("2027-03-29T09:00:00Z"), region)
      expect resize(later, later.max, yoga, 2) fails e and e.message.starts_with(why)
      expect signed_in("di").send(taking(region, aqua, none)) fails e and e.message.starts_with(why)
      expect signed_in("di").send(Server.mine.leave(region.closure)) fails e
        and e.message.starts_with(why)
    }

    caller = if why == "You aren't on the list" { joined("flo") } else { signed_in("bo") }
    for call in [
      taking(region, aqua, spin),
      giving_up(region, spin),
      Server.places.stop_waiting(region.closure, yoga),
    ] {
      expect caller.send(call) fails e and e.message.starts_with(why)
    }
  })
}

test "a latecomer displaces nobody, and only one of two who ask for the last place gets it"
    with scenarios {
  play(() => {
    Published { region, ann, di, yoga, aqua, .. } = published()
    expect joined("flo").send(Server.mine.sign_up(region.closure)) fails e
      and e.message.starts_with("Places have been published")
    (ed, since) = (joined("ed"), from_now_on())
    add_to_list(region, "ed", "2001-01-01")
    expect outcome(region) == ["ed: -", "ann: Yoga", "bo: Spin", "cy: Box", "di: -"]
    expect recipients(since) == ["ed"]
    expect only_mail("ed", since).contains("You can take any class that has room.")
    expect ed.send(taking(region, yoga, none)) fails e and e.message == "That class is full."
    expect ed.send(Server.rankings.add(region.closure, yoga)) fails e and e.kind is :invalid

    racers = [ed, di]
    call = taking(region, aqua, none)
    replies = simulate(only: [], () => tasks.map_index(2, i => racers[i].post_call(call)))
    expect replies.count(it => it.status() == 200) == 1
    expect replies.count(it => it.contains("That class is full.")) == 1
    (eds, dis) = if replies[0].status() == 200 { ("Aqua", "-") } else { ("-", "Aqua") }
    expect outcome(region) == ["ed: {eds}", "ann: Yoga", "bo: Spin", "cy: Box", "di: {dis}"]

    expect awaited_by(di) == ["Yoga", "Box"] and awaited_by(ed).is_empty()
    ann.send(Server.mine.leave(region.closure))
    expect outcome(region) == ["ed: {eds}", "bo: Yoga", "cy: Spin", "di: Box"]
  })
}

test "a latecomer who has no account is told to take a class, as well as being invited"
    with scenarios {
  play(() => {
    (region, since) = (published().region, from_now_on())
    add_to_list(region, "ed", "2001-01-01")
    to_ed = mail_to("ed", since)
    expect to_ed.size == 2 and to_ed.count(it => it.contains("take any class that has room")) == 1
  })
}
