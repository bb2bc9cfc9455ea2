import calls { Seen }
import tasks
import server/scenarios {
  Checkpoint, TestClient, checkpoint, kill, last_as_reply, set_peer, start, wait,
}
import ./account { joined, signed_in }
import ./central { chain, dates, queue_for_spin }
import ./classes { list_class, remove_class, seen_class }
import ./closures { cancel_closure, closed, reschedule_to }
import ./main { play }
import ./matching { outcome }
import ./mine
import ./northgate { five_members }
import ./people
import ./places { giving_up, taking }
import ./publishing { publishing, withdrawing }
import ./rankings { choosing, ranker }
import ./region { Region }
import ./regulars { add_to_list, listing_of, regular, removal }
import ./rosters

pub fn newest_mail(name: Str, since: Checkpoint) -> Text {
  wait(1m)
  copy last_as_reply(since.outgoing_calls("MAIL {name}@example.com")).body
}

pub fn mail_to(name: Str, since: Checkpoint) -> List<Text> {
  wait(1m)
  since.outgoing_calls("MAIL {name}@example.com").map(it => copy it.body)
}

// Fails the test unless they've had just one.
pub fn only_mail(name: Str, since: Checkpoint) -> Text {
  all = mail_to(name, since)
  expect all.size == 1
  copy all[0]
}

// The name of whoever got each mail, in the alphabet's order.
pub fn recipients(since: Checkpoint) -> List<Text> {
  wait(1m)
  since.outgoing_calls("MAIL").map(it => Text(it.text.cut('@').0.cut(' ').1 else never)).sorted()
}

// Lets any earlier mail go first.
pub fn from_now_on() -> Checkpoint {
  wait(1m)
  checkpoint()
}

// ## Being listed, and getting a result

test "a member who has an account is asked to rank when they're added" with scenarios {
  play(() => {
    (region, since) = (northgate.set_up(), checkpoint())
    _ = regular(region, "ann", "2020-01-01")
    expect newest_mail("ann", since).starts_with("Northgate closes on 2027-03-15. Please rank")
  })
}

test "a latecomer who is added after a withdrawal is asked to rank" with scenarios {
  play(() => {
    region = northgate.set_up()
    _ = five_members(region)
    region.regional.send(publishing(region))
    region.regional.send(withdrawing(region))
    since = checkpoint()
    _ = regular(region, "late", "2001-01-01")
    expect newest_mail("late", since).contains("Please rank the nearby classes")
  })
}

test "whenever a member is added, they're asked to rank and told that they still can"
    with scenarios {
  play(() => {
    region = northgate.set_up()
    (is_past_deadline, withdrawals) = (each(false, true), each(0, 1, 2))
    _ = regular(region, "ann", "2020-01-01")
    for _ in 0..withdrawals {
      region.regional.send(publishing(region))
      region.regional.send(withdrawing(region))
    }

    if is_past_deadline { wait(24h * 10) }
    since = checkpoint()
    _ = regular(region, "bo", "2001-01-01")
    mailed = newest_mail("bo", since)
    expect mailed.contains("Please rank") and mailed.contains("until places are published")
  })
}

test "each member is mailed their own result, and told if it's withdrawn" with scenarios {
  play(() => {
    region = northgate.set_up()
    _ = five_members(region)
    wait(1m)
    since = checkpoint()
    region.regional.send(publishing(region))
    expect newest_mail("ann", since)
      .starts_with("You have a place in Yoga at Quay, on Tuesdays at 18:00.")
    expect newest_mail("bo", since)
      .starts_with("You have a place in Spin at Quay, on Tuesdays at 07:00.")
    (to_di, to_ed) = (newest_mail("di", since), newest_mail("ed", since))
    expect to_di.contains("Your choices were all full. You're waiting for them")
    expect to_ed.contains("You have no classes in your ranking.") and not to_ed.contains("waiting")
    for mailed in [to_di, to_ed] {
      expect mailed.starts_with("We're sorry")
      expect mailed.contains("You can take any class that has room.")
    }

    expect since.outgoing_calls("MAIL ann@example.com").size == 1

    region.regional.send(withdrawing(region))
    expect newest_mail(each("ann", "di"), since).starts_with("The published places were withdrawn")
  })
}

test "the unplaced are mailed what they can do, and then any newly listed class" with scenarios {
  play(() => {
    at_first = checkpoint()
    region = central.published(chain)
    to_di = newest_mail("di", at_first)
    expect to_di.contains("Your choices were all full. You're waiting for them")
    expect to_di.contains("You can take any class that has room.")

    since = from_now_on()
    list_class(region, "Barre", :sunday)
    expect recipients(since) == ["di"]
    expect only_mail("di", since)
      .starts_with("Barre at North, on Sundays at 10:00, has been listed.")
  })
}

test "the mail about a withdrawal is the same whatever a member ranked or got" with scenarios {
  play(() => {
    region = northgate.set_up()
    _ = five_members(region)
    region.regional.send(publishing(region))
    wait(1m)
    since = checkpoint()
    region.regional.send(withdrawing(region))
    for name in ["bo", "di", "ed"] { expect newest_mail(name, since) == newest_mail("ann", since) }
  })
}

test "a matching is published and mailed even if the server crashes meanwhile" with scenarios {
  play(() => {
    region = northgate.set_up()
    _ = ranker(region, "ann", "2020-01-01", ["Yoga"])
    wait(1m)
    (since, call) = (checkpoint(), publishing(region))
    same_click = region.regional.with_header("idempotency-key", "publish")
    _ = simulate(() => same_click.post_call(call))
    same_click.send(call)
    wait(20m)
    expect newest_mail("ann", since).starts_with("You have a place in Yoga")
  })
}

test "someone whose account is disabled gets no mail" with scenarios {
  play(() => {
    region = northgate.set_up()
    _ = regular(region, "ann", "2020-01-01")
    region.regional.send(publishing(region))
    wait(1m)
    region.regional.send(Server.people.set_disabled(listing_of(region, "ann").id, true))
    since = checkpoint()
    region.regional.send(withdrawing(region))
    wait(1m)
    expect since.outgoing_calls("MAIL ann@example.com").is_empty()
  })
}

// ## Changes of plan

test "everyone is told of new dates, with what's left of their class" with scenarios {
  play(() => {
    region = central.set_up()
    _ = ranker(region, "ann", "2010-01-01", ["Yoga"])
    _ = ranker(region, "bo", "2020-01-01", ["Yoga"])
    var since = from_now_on()
    region.regional.send(publishing(region))
    expect only_mail("ann", since)
      .contains("Its next date is 2027-03-06, and its last is 2027-03-27.")

    since = from_now_on()
    moved = dates("2027-03-15", "2027-04-12")
    reschedule_to(region, moved)
    (to_ann, to_bo) = (only_mail("ann", since), only_mail("bo", since))
    for mailed in [to_ann, to_bo] {
      expect mailed.contains("Central closes on 2027-03-15 and reopens on 2027-04-12")
    }

    expect to_ann.contains("You have a place in Yoga") and not to_bo.contains("Yoga")
    expect to_ann.contains("Its next date is 2027-03-20, and its last is 2027-04-10.")

    since = from_now_on()
    reschedule_to(region, Schedule { ..moved, message: "Sorry for the dust." })
    expect mail_to("ann", since).is_empty() and mail_to("bo", since).is_empty()

    reschedule_to(region, dates("2027-03-15", "2027-03-18"))
    all = region.max.send(Server.rosters.all(region.closure)) else panic("it's still published")
    expect all.classes
        .first_where(it => it.class.id == region.class_id("Yoga"))?.attendees
        .map(it => copy it.name)
      == ["ann"]
    shortened = only_mail("ann", since)
    expect shortened.contains("Yoga at North, on Saturdays at 10:00, no longer meets")
    expect not shortened.contains("a place")
  })
}

test "a removed class is told to those who ranked it, and a removed member is told too"
    with scenarios {
  play(() => {
    region = central.set_up()
    _ = ranker(region, "ann", "2010-01-01", ["Yoga", "Spin"])
    _ = ranker(region, "bo", "2015-01-01", ["Spin"])
    ranker(region, "cy", "2020-01-01", ["Yoga"])
      .send(Server.rankings.remove(region.closure, region.class_id("Yoga")))
    var since = from_now_on()
    remove_class(region, "Yoga")
    mailed = only_mail("ann", since)
    expect mailed.contains("Yoga") and mailed.contains("Central")
    expect mailed.contains("Please look at your choices again.")
    expect since.outgoing_calls("MAIL").size == 1

    since = from_now_on()
    region.regional.send(removal(region, "bo"))
    expect only_mail("bo", since)
      .contains("taken you off the list for a class while Central is closed")
    expect since.outgoing_calls("MAIL").size == 1
  })
}

test "a member who ranks a class as it's being removed is either refused or mailed" with scenarios {
  play(() => {
    region = northgate.set_up()
    racers = [
      (regular(region, "ann", "2020-01-01"), choosing(region, "Yoga")),
      (copy region.max, Server.classes.remove(region.closure, seen_class(region, "Yoga"))),
    ]
    since = from_now_on()
    replies = simulate(only: [], () => tasks.map_index(2, i => racers[i].0.post_call(racers[i].1)))
    expect replies[0].status() is 200 | 404 and replies[1].status() == 200
    expect mail_to("ann", since).size == if replies[0].status() == 200 { 1 } else { 0 }
  })
}

test "the last mail about a canceled closure says so, even after a restart" with scenarios {
  play(() => {
    region = central.set_up()
    _ = ranker(region, "ann", "2010-01-01", ["Yoga"])
    _ = ranker(region, "bo", "2020-01-01", ["Yoga"])
    region.regional.send(publishing(region))
    since = from_now_on()
    expect cancel_closure(region) fails e and e.message.starts_with("Withdraw the matching first")
    expect mail_to("ann", since).is_empty() and mail_to("bo", since).is_empty()

    is_interrupted = each(false, true)
    if is_interrupted { set_peer("smtp", :down) }
    region.regional.send(withdrawing(region))
    cancel_closure(region)
    if is_interrupted {
      kill()
      set_peer("smtp", :ok)
      start([])
    }

    wait(20m)
    for name in ["ann", "bo"] {
      expect newest_mail(name, since).starts_with("Central's closure is canceled")
    }
  })
}

test "a cancellation is mailed even if the server crashes meanwhile" with scenarios {
  play(() => {
    region = northgate.set_up()
    _ = regular(region, "ann", "2020-01-01")
    seen = Seen.of(region.regional.send(Server.closures.managed(region.closure)))
    (since, call) = (from_now_on(), Server.closures.cancel(seen))
    _ = simulate(() => region.regional.post_call(call))
    region.regional.send(call)
    wait(20m)
    expect newest_mail("ann", since).starts_with("Northgate's closure is canceled")
  })
}

test "a slow mail about a withdrawal isn't overtaken by the cancellation" with scenarios {
  play(() => {
    region = northgate.set_up()
    _ = regular(region, "ann", "2020-01-01")
    region.regional.send(publishing(region))
    since = from_now_on()
    set_peer("smtp", :slow(5s))
    region.regional.send(withdrawing(region))
    wait(1s)
    set_peer("smtp", :ok)
    cancel_closure(region)
    wait(1m)

    // This relay lists a mail at once, but a real one may not have it until it answers.
    [first, last] = since.outgoing_calls("MAIL") else panic("there should be two")
    expect last.contains("canceled") and last.at - first.at >= 5000
  })
}

test "deleting a closure that's over mails nobody" with scenarios {
  play(() => {
    region = central.set_up(closed("2027-01-04", "2027-01-12", rank_by: "2027-01-09"))
    _ = ranker(region, "ann", "2010-01-01", ["Spin"])
    if each(false, true) { region.regional.send(publishing(region)) }
    wait(24h * 3)
    since = checkpoint()
    cancel_closure(region)
    expect mail_to("ann", since).is_empty()
  })
}

// ## Mail that's delayed

type Change = publish | new_dates | remove_class | take_off_and_add_back

fn make(change: Change, region: Region) {
  match change {
    :publish => {
      region.regional.send(publishing(region))
      region.regional.send(withdrawing(region))
    }
    :new_dates => reschedule_to(region, closed("2027-03-22", "2027-04-26"))
    :remove_class => remove_class(region, "Yoga")
    :take_off_and_add_back => {
      region.regional.send(removal(region, "ann"))
      add_to_list(region, "ann", "2020-01-01")
    }
  }
}

// Makes changes while the relay is down, and returns the mail that Ann has had once it's back.
fn delayed_mail(changes: fn(Region, TestClient)) -> List<Text> {
  region = northgate.set_up()
  ann = ranker(region, "ann", "2020-01-01", ["Yoga"])
  since = from_now_on()
  set_peer("smtp", :down)
  changes(region, ann)
  set_peer("smtp", :ok)
  wait(20m)
  mail_to("ann", since)
}

test "a cancellation takes the place of any news that's still waiting" with scenarios {
  play(() => {
    mailed = delayed_mail((region, _) => {
      make(each(Change.all), region)
      cancel_closure(region)
    })

    expect mailed.size == 1 and mailed[0].contains("canceled")
  })
}

test "someone who leaves gets none of the news that was waiting for them" with scenarios {
  play(() => {
    mailed = delayed_mail((region, ann) => {
      make(each(Change.publish, Change.new_dates, Change.remove_class), region)
      ann.send(Server.mine.leave(region.closure))
    })

    expect mailed.is_empty()
  })
}

test "someone who is taken off is told so even if the closure has gone, but not if they're back on"
    with scenarios {
  play(() => {
    is_back = each(false, true)
    mailed = delayed_mail((region, ann) => {
      region.regional.send(removal(region, "ann"))
      if is_back { ann.send(Server.mine.sign_up(region.closure)) } else { cancel_closure(region) }
    })

    expect mailed.size == if is_back { 0 } else { 1 }
    expect mailed.all(it => it.contains("off the list for a class while Northgate is closed"))
  })
}

test "a delayed mail has the latest dates, and doesn't ask for a ranking once that's closed"
    with scenarios {
  play(() => {
    mailed = delayed_mail((region, _) => {
      make(:new_dates, region)
      make(:remove_class, region)
      reschedule_to(region, closed("2027-03-29", "2027-04-26"))
      region.regional.send(publishing(region))
    })

    expect mailed.size == 4 and mailed.count(it => it.contains("closes on 2027-03-29")) == 2
    expect mailed.count(it => it.starts_with("Yoga at Quay")) == 1
    expect not mailed.any(it => it.contains("You can rank") or it.contains("Please look"))
  })
}

test "a delayed mail about a new class is dropped if the member no longer has one" with scenarios {
  play(() => {
    ending = each("keep", "give up", "withdraw")
    mailed = delayed_mail((region, ann) => {
      region.regional.send(publishing(region))
      ann.send(taking(region, "Spin", "Yoga"))
      if ending == "give up" { ann.send(giving_up(region, "Spin")) }
      if ending == "withdraw" { region.regional.send(withdrawing(region)) }
    })

    expect mailed.count(it => it.contains("a new class")) == if ending == "keep" { 1 } else { 0 }
    expect not mailed.any(it => it.contains("Yoga"))
  })
}

test "a delayed mail about a newly listed class is only sent while it's of use" with scenarios {
  play(() => {
    ending = each("none", "placed", "filled", "removed")
    bo = joined("bo")  // He has to join before the relay goes down.
    mailed = delayed_mail((region, ann) => {
      add_to_list(region, "bo", "2001-01-01")
      region.regional.send(publishing(region))
      ann.send(giving_up(region, "Yoga"))
      list_class(region, "Barre", :monday)
      if ending == "placed" { ann.send(taking(region, "Spin", none)) }
      if ending == "filled" { bo.send(taking(region, "Barre", none)) }
      if ending == "removed" { remove_class(region, "Barre") }
    })

    expect mailed.count(it => it.contains("Barre")) == if ending == "none" { 1 } else { 0 }
  })
}

test "a delayed mail for no place says so if a choice has stopped meeting" with scenarios {
  play(() => {
    bo = joined("bo")  // He has to join before the relay goes down.
    mailed = delayed_mail((region, _) => {
      add_to_list(region, "bo", "2001-01-01")
      bo.send(choosing(region, "Yoga"))
      region.regional.send(publishing(region))
      reschedule_to(region, closed("2027-03-20", "2027-03-22"))
    })

    expect mailed.count(it => it.contains("Your choices were full, or no longer meet.")) == 1
  })
}

test "mail outlasts a day without the relay but not four, and the moves stand either way"
    with scenarios {
  (days_down, mailed): (Int, List<Text>) = each((1, ["cy", "di"]), (4, []))
  play(() => {
    (region, since) = (central.published(queue_for_spin), from_now_on())
    set_peer("smtp", :down)
    signed_in("bo").send(giving_up(region, "Spin"))
    moved: List<Text> = ["bo: -", "cy: Spin", "di: Yoga", "flo: -"]
    expect outcome(region) == moved

    wait(24h * days_down)
    set_peer("smtp", :ok)
    wait(24h)
    expect recipients(since) == mailed
    wait(24h * 7)
    expect recipients(since) == mailed and outcome(region) == moved
  })
}

test "a job that was saved before there were kinds of news still reads" {
  expect json.decode<Update>(`{"closure_id":"spring","member_id":"ann"}`)
    == Update { closure_id: "spring", member_id: "ann", news: :standing }
}
