import test_tabs { BrowserTab, css }
import server/scenarios { becomes_true, kill, start, wait }
import ../share/week { Weekday }
import ./account { joined, signed_in }
import ./central { chain, queue_for_yoga }
import ./classes { resize }
import ./closures { closed, day }
import ./main { play }
import ./matching { outcome }
import ./mine
import ./northgate { five_members }
import ./places { taking }
import ./publishing { publishing, withdrawing }
import ./region { slot }
import ./regulars { regular }

// Those of a class at 10:00, as they stand at the start of this day.
fn sessions_on(today: Str, schedule: Schedule, weekday: Weekday) -> Sessions? {
  sessions_from(RegionTime("UTC", day(today).start_of_day()), schedule, slot("Yoga", weekday, 10))
}

test "sessions run from the first day closed until the day before reopening" {
  // Both of these are Mondays.
  six_weeks = closed("2027-03-15", "2027-04-26")
  expect sessions_on("2027-03-01", six_weeks, :monday)
    == Sessions { next: day("2027-03-15"), last: day("2027-04-19"), count: 6 }
  expect sessions_on("2027-03-01", six_weeks, :sunday)
    == Sessions { next: day("2027-03-21"), last: day("2027-04-25"), count: 6 }
  expect sessions_on("2027-04-14", six_weeks, :tuesday)
    == Sessions { next: day("2027-04-20"), last: day("2027-04-20"), count: 1 }
  expect sessions_on("2027-04-20", six_weeks, :monday) is none
  expect sessions_on("9999-12-30", closed("2027-03-15", "9999-12-31"), :monday) is none
}

test "a member's open page shows their class as soon as it's published" with scenarios, test_tabs {
  play(() => {
    region = northgate.set_up()
    tab = five_members(region).bo.open_tab("/")
    region.regional.send(publishing(region))
    expect becomes_true(15s, () => tab.is_visible("Your temporary class · 2nd choice"))
    expect tab.texts(css(".pass h2")) == ["Spin"]
      and tab.is_visible("Tuesdays at 7:00 AM, for 45 minutes")
    expect tab.texts(css(".pass strong")) == ["Quay", "Next on Tuesday, Mar 16"]
    expect tab.texts(css(".pass small"))
      == ["1 Quay Road", "6 sessions to go, ending Tuesday, Apr 20"]
    expect tab.texts(css(".missed .name")) == ["Yoga, Tue 6:00 PM at Quay"]
    expect not tab.is_visible("Your ranking")

    region.regional.send(withdrawing(region))
    expect becomes_true(15s, () => tab.is_visible("Your ranking"))
    expect tab.count(css(".pass")) == 0 and tab.has_text(css("main"), "were withdrawn")
  })
}

test "whoever has no place is told why, even after a restart" with scenarios, test_tabs {
  play(() => {
    region = northgate.set_up()
    cast = five_members(region)
    region.regional.send(publishing(region))
    kill()
    start([])

    tab = cast.di.open_tab("/")
    expect tab.has_text(css("main"), "Every class that you ranked is full.")
    expect tab.texts(css(".missed .name"))
      == ["Spin, Tue 7:00 AM at Quay", "Yoga, Tue 6:00 PM at Quay"]
    expect cast.ed.open_tab("/").has_text(css("main"), "You have no classes in your ranking.")

    latecomer = joined("late").open_tab("/")
    expect latecomer.is_visible("Places have already been given out")
    expect not latecomer.is_visible("I'm a regular at Northgate")
  })
}

// ## Places that change hands

fn waiting_for(tab: BrowserTab) -> List<Text> {
  tab.texts(css(".missed .name")).map(it => Text(it.cut(',').0))
}

fn on_offer(tab: BrowserTab) -> List<Text> { tab.texts(css(".with-room .about strong")) }

test "a member takes a class, gives it up, stops waiting and leaves" with scenarios, test_tabs {
  play(() => {
    region = central.published(chain)
    bo = signed_in("bo")
    tab = bo.open_tab("/")
    expect waiting_for(tab) == ["Yoga"] and on_offer(tab) == ["Aqua"]
    expect tab.count(css(".places")) == 0

    tab.click("Take Aqua, Fri 10:00 AM at North")
    tab.click("Change class")
    expect tab.texts(css(".pass h2")) == ["Aqua"]
    expect waiting_for(tab) == ["Yoga"] and tab.is_visible("There are no others just now.")

    tab.click("Give up my place")
    expect tab.has_text(css("dialog"), "You'll go on waiting for your higher choices.")
    tab.click("Cancel")
    expect outcome(region)[1] == "bo: Aqua"
    tab.click("Give up my place")
    tab.click("Give up")
    expect tab.is_visible("You don't have a place") and not tab.is_visible("Give up my place")
    expect waiting_for(tab) == ["Yoga"] and on_offer(tab) == ["Aqua"]

    tab.click("Stop waiting for Yoga, Sat 10:00 AM at North")
    tab.click(css("dialog button", text: "Stop waiting"))
    expect waiting_for(tab).is_empty()

    tab.click("Leave the list")
    tab.click("Leave")
    expect tab.is_visible("Places have already been given out")
    expect outcome(region) == ["ann: Yoga", "cy: Spin", "di: Box"]
  })
}

test "a latecomer's page offers just the classes that have room" with scenarios, test_tabs {
  play(() => {
    tab = regular(central.published(chain), "ed", "2001-01-01").open_tab("/")
    expect on_offer(tab) == ["Aqua"] and waiting_for(tab).is_empty()
    tab.click("Take Aqua, Fri 10:00 AM at North")
    expect tab.is_visible("Your temporary class · 1st choice")
  })
}

test "a member who holds a class is asked before taking another, and an unplaced one isn't"
    with scenarios, test_tabs {
  play(() => {
    region = central.published(queue_for_yoga)
    (ann, di) = (signed_in("ann"), signed_in("di"))
    tab = ann.open_tab("/")
    tab.click("Take Aqua, Fri 10:00 AM at North")
    for phrase in [
      "Give up Yoga for Aqua?",
      "from Yoga, Sat 10:00 AM at North to Aqua, Fri 10:00 AM at North",
      "you may not get it back",
    ] {
      expect tab.has_text(css("dialog"), phrase)
    }

    tab.click("Cancel")
    expect outcome(region) == ["ann: Yoga", "bo: Spin", "cy: -", "di: -"]
    tab.click("Take Aqua, Fri 10:00 AM at North")
    tab.click("Change class")
    expect outcome(region) == ["ann: Aqua", "bo: Spin", "cy: Yoga", "di: -"]

    resize(region, region.max, "Aqua", 2)
    di.open_tab("/").click("Take Aqua, Fri 10:00 AM at North")
    expect outcome(region) == ["ann: Aqua", "bo: Spin", "cy: Yoga", "di: Aqua"]
  })
}

test "a member keeps their class, and is told, if the other fills while they're confirming"
    with scenarios, test_tabs {
  play(() => {
    region = central.published(chain)
    (bo, di) = (signed_in("bo"), signed_in("di"))
    tab = bo.open_tab("/")
    tab.click("Take Aqua, Fri 10:00 AM at North")
    di.send(taking(region, "Aqua", none))
    if each(true, false) {
      tab.click("Change class")
      expect tab.has_text(css("body"), "That class is full.")
    } else {
      notice = "This page changed before you could answer"
      expect becomes_true(15s, () => tab.has_text(css("body"), notice))
    }

    expect outcome(region)[1] == "bo: Spin"
  })
}

test "a member who is moved up while they're confirming doesn't give up their new class"
    with scenarios, test_tabs {
  (button, answer) =
    each(("Give up my place", "Give up"), ("Take Aqua, Fri 10:00 AM at North", "Change class"))
  play(() => {
    region = central.published(chain)
    (ann, bo) = (signed_in("ann"), signed_in("bo"))
    tab = bo.open_tab("/")
    tab.click(button)
    ann.send(Server.mine.leave(region.closure))
    wait(each(0s, 15s))
    tab.click(answer)
    expect becomes_true(15s, () => tab.texts(css(".pass h2")) == ["Yoga"])
    expect outcome(region)[0] == "bo: Yoga"
  })
}

test "a class that no longer meets is marked, and isn't offered" with scenarios, test_tabs {
  play(() => {
    region = central.in_the_last_week(chain)
    (bo, cy) = (signed_in("bo"), signed_in("cy"))
    expect bo.open_tab("/").texts(css(".pass .ended")) == ["No longer meets"]
    bo.send(Server.mine.leave(region.closure))
    tab = cy.open_tab("/")
    expect tab.texts(css(".pass h2")) == ["Box"] and tab.count(css(".pass .ended")) == 0
    expect waiting_for(tab) == ["Spin"] and tab.texts(css(".missed .ended")) == ["No longer meets"]
    expect on_offer(tab) == ["Aqua"]
  })
}
