// Who moves up when a place comes free.
import server/scenarios { wait }
import ./account { joined, signed_in }
import ./central { chain, dates, queue_for_spin }
import ./classes { list_class, resize }
import ./closures { reschedule_to }
import ./main { play }
import ./matching { outcome }
import ./member_mail { from_now_on, only_mail, recipients }
import ./mine { open_to }
import ./people { set_disabled_for }
import ./publishing { publishing, withdrawing }
import ./rankings { choosing, ranker }
import ./regulars { add_to_list, removal }

test "a member who leaves passes their place on, and so does each who moves up" with scenarios {
  play(() => {
    region = central.published(chain)
    ann = signed_in("ann")
    (late_withdraw, since) = (withdrawing(region), from_now_on())
    ann.send(Server.mine.leave(region.closure))
    expect outcome(region) == ["bo: Yoga", "cy: Spin", "di: Box"]
    expect recipients(since) == ["bo", "cy", "di"]
    to_bo = only_mail("bo", since)
    expect to_bo.contains("any earlier place is gone") and to_bo.contains("a place in Yoga")
    expect to_bo.contains("Its next date is 2027-03-06, and its last is 2027-03-27.")

    region.regional.send(late_withdraw)
    expect outcome(region) == ["bo: Yoga", "cy: Spin", "di: Box"]
  })
}

test "a disabled member keeps their place and their turn, until they're taken off the list"
    with scenarios {
  play(() => {
    region = central.published(chain)
    (ann, cy) = (signed_in("ann"), signed_in("cy"))
    var since = from_now_on()
    set_disabled_for(region, "bo", true)
    expect outcome(region) == ["ann: Yoga", "bo: Spin", "cy: Box", "di: -"]

    ann.send(Server.mine.leave(region.closure))
    expect outcome(region) == ["bo: Yoga", "cy: Spin", "di: Box"]
    expect recipients(since) == ["cy", "di"]

    since = from_now_on()
    region.regional.send(removal(region, "bo"))
    expect outcome(region) == ["cy: Spin", "di: Yoga"] and recipients(since) == ["di"]
    expect open_to(cy) == ["Box", "Aqua"]
  })
}

test "of two who joined on the same day, whoever was listed first moves in" with scenarios {
  play(() => {
    region = central.plan()
    list_class(region, "Yoga", :saturday)
    ann = ranker(region, "ann", "2010-01-01", ["Yoga"])
    amy = joined("amy")  // Her account is the older one, which mustn't count.
    _ = ranker(region, "zed", "2020-01-01", ["Yoga"])
    wait(1m)
    add_to_list(region, "amy", "2020-01-01")
    amy.send(choosing(region, "Yoga"))
    region.regional.send(publishing(region))
    ann.send(Server.mine.leave(region.closure))
    expect outcome(region) == ["zed: Yoga", "amy: -"]
  })
}

test "a class that no longer meets admits nobody, until new dates make it meet again"
    with scenarios {
  play(() => {
    region = central.in_the_last_week(chain)
    bo = signed_in("bo")
    since = from_now_on()
    bo.send(Server.mine.leave(region.closure))
    expect outcome(region) == ["ann: Yoga", "cy: Box", "di: -"] and recipients(since).is_empty()

    reschedule_to(region, dates("2027-03-01", "2027-04-05"))
    expect outcome(region) == ["ann: Yoga", "cy: Spin", "di: Box"]
    expect recipients(since) == ["ann", "cy", "di"]
    for (name, class, sessions) in [
      ("ann", "Yoga", "Its next date is 2027-03-27, and its last is 2027-04-03."),
      ("cy", "Spin", "Its only date is 2027-03-29."),
      ("di", "Box", "Its next date is 2027-03-25, and its last is 2027-04-01."),
    ] {
      text = only_mail(name, since)
      expect text.contains("reopens on 2027-04-05") and text.contains(sessions)
      expect text.contains("a place in {class}")
      expect text.contains("any earlier place is gone") == (name != "ann")
    }
  })
}

test "places that are added to a class that no longer meets are filled once it meets again"
    with scenarios {
  play(() => {
    (region, since) = (central.in_the_last_week(queue_for_spin), from_now_on())
    resize(region, region.max, "Spin", 3)
    expect outcome(region) == ["bo: Spin", "cy: Yoga", "di: -", "flo: -"]
    expect recipients(since).is_empty()

    reschedule_to(region, dates("2027-03-01", "2027-03-30"))
    expect outcome(region) == ["bo: Spin", "cy: Spin", "di: Yoga", "flo: Spin"]
    expect recipients(since) == ["bo", "cy", "di", "flo"]
    expect only_mail("flo", since)
      .contains("a place in Spin at North, on Mondays at 10:00. Its only date is 2027-03-29.")
  })
}
