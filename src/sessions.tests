// When a class's sessions begin, and which day it is, in the region's time zone.
import test_tabs { css }
import time
import server/scenarios { checkpoint, start }
import ./account { joined, signed_in }
import ./central { Lineup, queue_for_spin }
import ./classes { list_class }
import ./closures { closed, day }
import ./main { play }
import ./matching { outcome }
import ./member_mail { from_now_on, only_mail, recipients }
import ./mine { open_to, result_of }
import ./places { giving_up, taking }
import ./publishing { publishing }
import ./rankings { ranker }
import ./region { Region, at, go_to, offer, slot }
import ./regulars { redate }

// What their page says of the dates of their class.
fn dates_for(name: Str) -> List<Text> {
  tab = signed_in(name).open_tab("/")
  shown = tab.texts(css(".pass li:nth-child(2) strong, .pass li:nth-child(2) small, .pass .ended"))
  tab.close()
  shown
}

test "a place is passed on until its class's last session begins, and not after"
    with scenarios, test_tabs {
  play(() => {
    (early, has_begun) = (central.published(queue_for_spin), each(false, true))
    region =
      go_to(at(if has_begun { "2027-03-22T10:00:00Z" } else { "2027-03-22T09:59:00Z" }), early)
    since = checkpoint()
    signed_in("bo").send(giving_up(region, "Spin"))
    if not has_begun {
      expect outcome(region) == ["bo: -", "cy: Spin", "di: Yoga", "flo: -"]
      return
    }

    expect outcome(region) == ["bo: -", "cy: Yoga", "di: -", "flo: -"]
    expect recipients(since).is_empty()
    flo = signed_in("flo")
    expect open_to(flo).is_empty()
    expect flo.send(taking(region, "Spin", none)) fails e and e.message.contains("no longer meets")
  })
}

test "no screen says that a choice was full if it has room and has only stopped meeting"
    with scenarios, test_tabs {
  play(() => {
    region = central.in_the_last_week(queue_for_spin)
    signed_in("bo").send(giving_up(region, "Spin"))
    tab = region.regional.open_tab("/closures/{region.closure}/rosters")
    expect not tab.has_text(css("main"), "Every choice")
    expect tab.texts(css("[aria-label='Choices full or no longer meeting'] li")) == ["di", "flo"]
    tab.click("Matching")
    expect not tab.has_text(css("main"), "Every choice")
    expect tab.texts(css("tbody .danger"))
      == ["Full or no longer meeting", "Full or no longer meeting"]
    expect tab.texts(css(".stats dt"))[2] == "Full or no longer meeting"
  })
}

test "a session that has begun isn't anyone's next date" with scenarios, test_tabs {
  play(() => {
    region = central.published(queue_for_spin)
    _ = go_to(at("2027-03-15T09:59:00Z"), region)
    expect dates_for("bo") == ["Next on Monday, Mar 15", "2 sessions to go, ending Monday, Mar 22"]
    _ = go_to(at("2027-03-15T10:00:00Z"), region)
    expect dates_for("bo") == ["Next on Monday, Mar 22", "1 session to go, ending Monday, Mar 22"]
  })
}

test "in Los Angeles, an evening class meets until it begins there" with scenarios, test_tabs {
  play(() => {
    start(["TIME_ZONE=America/Los_Angeles"])
    region = central.published(Lineup {
      ..queue_for_spin,
      classes: [("Yoga", :saturday, 10), ("Spin", :monday, 19)],
    })

    _ = go_to(at("2027-03-23T00:30:00Z"), region)
    expect dates_for("bo") == ["Next on Monday, Mar 22", "1 session to go, ending Monday, Mar 22"]
    _ = go_to(at("2027-03-23T02:00:00Z"), region)
    expect dates_for("bo") == ["No longer meets"]
  })
}

test "in Los Angeles, sign-ups close at midnight there" with scenarios {
  play(() => {
    start(["TIME_ZONE=America/Los_Angeles"])
    region = go_to(at("2027-01-26T07:59:00Z"), central.set_up())
    joined("ann").send(Server.mine.sign_up(region.closure))
    _ = go_to(at("2027-01-26T08:00:00Z"), region)
    expect joined("bo").send(Server.mine.sign_up(region.closure)) fails e
      and e.message.starts_with("Sign-ups have closed")
  })
}

test "a new zone that makes a class meet again fills its room, and unsetting it goes back to UTC"
    with scenarios {
  play(() => {
    region = go_to(at("2027-03-22T12:00:00Z"), central.published(queue_for_spin))
    signed_in("bo").send(giving_up(region, "Spin"))
    since = from_now_on()
    start(["TIME_ZONE=America/Los_Angeles"])
    expect outcome(region) == ["bo: -", "cy: Spin", "di: Yoga", "flo: -"]
    expect only_mail("cy", since).contains("Its only date is 2027-03-22.")

    start(["TIME_ZONE="])
    expect region.max.send(Server.classes.list(region.closure)).classes.map(it => it.meets)
      == [false, true]
  })
}

test "a new zone mails nobody, and leaves a preview current and its classes' times as typed"
    with scenarios {
  play(() => {
    region = central.set_up()
    _ = ranker(region, "di", "2020-01-01", ["Yoga"])
    (from_preview, since) = (publishing(region), from_now_on())
    start(["TIME_ZONE=Asia/Kolkata"])
    expect recipients(since).is_empty()

    region.regional.send(from_preview)
    expect only_mail("di", since).starts_with(
      "You have a place in Yoga at North, on Saturdays at 10:00. Its next date is 2027-03-06,"
    )
  })
}

test "a class can't be listed once its last session has begun, and the refusal says so"
    with scenarios {
  play(() => {
    region = go_to(at("2027-03-22T10:00:00Z"), central.set_up())
    expect list_class(region, "Barre", :monday) fails e
      and e.message == "It wouldn't meet, as its last session while the gym is closed has begun."
  })
}

// ## Every edge, in zones on both sides of UTC

// Each keeps this many minutes ahead of UTC from March 15 to 29.
table Place  | setting: Str          | ahead: Int {
  unset      | ""                    | 0
  california | "America/Los_Angeles" | -420
  india      | "Asia/Kolkata"        | 330
  kiribati   | "Pacific/Kiritimati"  | 840
}

// Central is closed for the Sundays of March 21 and 28. Bo holds the class, and Cy is waiting. The
// right answers come from `wall`, which is what the region's clocks show, written as if in UTC.
test "what has begun, and which day it is, go by the region's clocks" with scenarios {
  (place, hour) = (each(Place.all), each(0, 10, 23))
  starts: List<Moment> =
    [day("2027-03-21"), day("2027-03-28")].map(it => it.start_of_day() + 1h * hour)
  midnights: List<Moment> = [at("2027-03-24T00:00:00Z"), at("2027-03-29T00:00:00Z")]
  wall = each(starts + midnights) - each(0m, 1m)
  (today, left) = (time.date(wall), starts.filter(it => wall < it).map(time.date))
  play(() => {
    start(["TIME_ZONE={place.setting}"])
    planned = central.plan(closed("2027-03-15", "2027-03-29", rank_by: "2027-03-23"))
    Region { closure, open_gym, .. } = planned
    list_class(planned, "Spin", :sunday, hour)
    _ = ranker(planned, "bo", "2012-01-01", ["Spin"])
    _ = ranker(planned, "cy", "2015-01-01", ["Spin"])
    planned.regional.send(publishing(planned))

    region = go_to(wall - 1m * place.ahead, planned)
    (notice, bo) = (region.max.send(Server.closures.managed(closure)), signed_in("bo"))
    expect notice.is_before_deadline == (today <= day("2027-03-23"))
    expect notice.is_over == (today == day("2027-03-29"))
    if notice.is_over { return }

    told = result_of(bo)
    expect told.place?.sessions?.next == left.first() and told.place?.sessions?.last == left.last()
    expect (told.place?.sessions?.count else 0) == left.size

    tomorrow = today.plus_days(1) else never
    expect region.regional.send(redate(region, "cy", "{tomorrow}")) fails e and e.kind is :invalid
    _ = region.regional.send(redate(region, "cy", "{today}"))

    listing = Server.classes.add(closure, open_gym, slot("Barre", :sunday, hour), offer(1))
    expect region.max.post_call(listing).status() == if left.is_empty() { 400 } else { 200 }
    bo.send(giving_up(region, "Spin"))
    expect outcome(region) == ["bo: -", if left.is_empty() { "cy: -" } else { "cy: Spin" }]
  })
}
