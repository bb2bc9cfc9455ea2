// Cases that the owner worked out by hand, for places that change hands.
import test_tabs { css }
import server/scenarios { checkpoint, wait }
import ./account { joined, signed_in }
import ./branches
import ./central { chain, dates }
import ./classes { list_class, remove_class, resize }
import ./closures { reschedule_to }
import ./main { play }
import ./matching { outcome }
import ./member_mail { from_now_on, newest_mail, only_mail, recipients }
import ./mine { open_to }
import ./people { Promotion, id_of, set_disabled_for }
import ./publishing { publishing, withdrawing }
import ./rankings { choosing, ranker }
import ./region { Region }
import ./regulars { add_to_list, removal }

test "a member who leaves passes their place on, and so does each who moves up" with scenarios {
  play(() => {
    region = central.published(chain)
    ann = signed_in("ann")
    (late_withdraw, since) = (withdrawing(region), from_now_on())
    ann.send(Server.mine.leave(region.closure))
    expect outcome(region) == ["bo: Yoga", "cy: Spin", "di: Box"]
    expect recipients(since) == ["bo", "cy", "di"]
    to_bo = only_mail("bo", since)
    expect to_bo.contains("any earlier place is gone") and to_bo.contains("a place in Yoga")
    expect to_bo.contains("Its next date is 2027-03-06, and its last is 2027-03-27.")

    region.regional.send(late_withdraw)
    expect outcome(region) == ["bo: Yoga", "cy: Spin", "di: Box"]
  })
}

test "a disabled member keeps their place and their turn, until they're taken off the list"
    with scenarios {
  play(() => {
    region = central.published(chain)
    (ann, cy) = (signed_in("ann"), signed_in("cy"))
    var since = from_now_on()
    set_disabled_for(region, "bo", true)
    expect outcome(region) == ["ann: Yoga", "bo: Spin", "cy: Box", "di: -"]

    ann.send(Server.mine.leave(region.closure))
    expect outcome(region) == ["bo: Yoga", "cy: Spin", "di: Box"]
    expect recipients(since) == ["cy", "di"]

    since = from_now_on()
    region.regional.send(removal(region, "bo"))
    expect outcome(region) == ["cy: Spin", "di: Yoga"] and recipients(since) == ["di"]
    expect open_to(cy) == ["Box", "Aqua"]
  })
}

test "of two who joined on the same day, whoever was listed first moves in" with scenarios {
  play(() => {
    region = central.plan()
    list_class(region, "Yoga", :saturday)
    ann = ranker(region, "ann", "2010-01-01", ["Yoga"])
    amy = joined("amy")  // Her account is the older one, which mustn't count.
    _ = ranker(region, "zed", "2020-01-01", ["Yoga"])
    wait(1m)
    add_to_list(region, "amy", "2020-01-01")
    amy.send(choosing(region, "Yoga"))
    region.regional.send(publishing(region))
    ann.send(Server.mine.leave(region.closure))
    expect outcome(region) == ["zed: Yoga", "amy: -"]
  })
}

test "a class that no longer meets admits nobody, until new dates make it meet again"
    with scenarios {
  play(() => {
    region = central.in_the_last_week(chain)
    bo = signed_in("bo")
    since = from_now_on()
    bo.send(Server.mine.leave(region.closure))
    expect outcome(region) == ["ann: Yoga", "cy: Box", "di: -"] and recipients(since).is_empty()

    reschedule_to(region, dates("2027-03-01", "2027-04-05"))
    expect outcome(region) == ["ann: Yoga", "cy: Spin", "di: Box"]
    expect recipients(since) == ["ann", "cy", "di"]
    for (name, class, sessions) in [
      ("ann", "Yoga", "Its next date is 2027-03-27, and its last is 2027-04-03."),
      ("cy", "Spin", "Its only date is 2027-03-29."),
      ("di", "Box", "Its next date is 2027-03-25, and its last is 2027-04-01."),
    ] {
      text = only_mail(name, since)
      expect text.contains("reopens on 2027-04-05") and text.contains(sessions)
      expect text.contains("a place in {class}")
      expect text.contains("any earlier place is gone") == (name != "ann")
    }
  })
}

// ## Managers

test "more places are filled at once, and a class keeps those that are taken"
    with scenarios, test_tabs {
  play(() => {
    region = central.published(chain)
    since = from_now_on()
    tab = region.max.open_tab("/closures/{region.closure}/classes")
    for (places, is_raised, is_accepted) in [
      (3, true, true), (2, false, false), (4, true, true), (3, false, true),
    ] {
      tab.click("Edit Yoga, Sat 10:00 AM at North")
      tab.type("Spare places", "{places}")
      tab.click("Save")
      if is_raised { tab.click("Raise places") }
      expect is_accepted != tab.is_visible("3 of its places are taken, so it can't have fewer.")
      if not is_accepted { tab.click("Cancel") }
    }

    expect outcome(region) == ["ann: Yoga", "bo: Yoga", "cy: Spin", "di: Yoga"]
    expect recipients(since) == ["bo", "cy", "di"]
  })
}

test "the unplaced are mailed what they can do, and then any newly listed class" with scenarios {
  play(() => {
    at_first = checkpoint()
    region = central.published(chain)
    to_di = newest_mail("di", at_first)
    expect to_di.contains("Your choices were all full. You're waiting for them")
    expect to_di.contains("You can take any class that has room.")

    since = from_now_on()
    list_class(region, "Barre", :sunday)
    expect recipients(since) == ["di"]
    expect only_mail("di", since)
      .starts_with("Barre at North, on Sundays at 10:00, has been listed.")
  })
}

test "a manager who is on the list can't change a class once places are published"
    with scenarios, test_tabs {
  play(() => {
    region = central.published(chain)
    cy = signed_in("cy")
    region.regional.send(match each(Promotion.all) {
      :to_branch_manager => Server.branches.appoint(region.open_gym, "cy", "cy@example.com")
      :to_regional_manager =>
        Server.people.set_role(id_of(region.regional, "cy"), :regional_manager)
    })

    as_cy = Region { ..region, max: cy }
    expect resize(region, cy, "Spin", 2) fails e and e.message.contains("on this closure's list")
    expect list_class(as_cy, "Barre", :sunday) fails e
      and e.message.contains("on this closure's list")
    expect remove_class(as_cy, "Aqua") fails e and e.message.contains("on this closure's list")

    tab = cy.open_tab("/closures/{region.closure}/classes")
    expect tab.has_text(css(".alert"), "only its other managers can change its classes")
    expect tab.count(css(".timetable button")) == 0 and not tab.is_visible("List a class")
  })
}
