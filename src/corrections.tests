// Correcting a join date under a published matching.
import calls { CallError, Edit }
import tasks
import test_tabs { BrowserTab, css }
import server/scenarios { becomes_true, kill, start, wait }
import ./account { signed_in }
import ./central { chain, queue_for_yoga }
import ./classes { resize }
import ./closures { day }
import ./main { play }
import ./matching { column, outcome, preview_of }
import ./member_mail { from_now_on, recipients }
import ./mine { awaited_by }
import ./people { promote }
import ./places { taking }
import ./publishing { withdrawing }
import ./region { Region, at, go_to }
import ./regulars { listing_of, redate, regular }

fn correct(region: Region, name: Str, since: Str) fails CallError {
  _ = region.regional.send(redate(region, name, since))
}

fn open_screen(region: Region, screen: Str) -> BrowserTab {
  region.regional.open_tab("/closures/{region.closure}/{screen}")
}

fn correct_in(tab: BrowserTab, name: Str, since: Str) {
  tab.click("Change when {name} joined")
  tab.type("When {name} joined", since)
  tab.click("Save when {name} joined")
}

test "a corrected date moves nobody, and decides who gets the next place"
    with scenarios, test_tabs {
  play(() => {
    region = central.published(queue_for_yoga)
    (ann, cy) = (signed_in("ann"), signed_in("cy"))
    (tab, since) = (open_screen(region, "members"), from_now_on())
    correct_in(tab, "di", "2014-01-01")
    in_order: List<Text> = ["Jan 1, 2010", "Jan 1, 2012", "Jan 1, 2014", "Jun 1, 2015"]
    expect tab.texts(css(".join-date")) == in_order
    tab.click("Matching")
    expect column(tab, 2) == ["ann", "bo", "di", "cy"] and column(tab, 3) == in_order
    expect outcome(region) == ["ann: Yoga", "bo: Spin", "di: -", "cy: -"]
    expect recipients(since).is_empty()

    kill()
    start([])
    ann.send(Server.mine.leave(region.closure))
    expect outcome(region) == ["bo: Spin", "di: Yoga", "cy: -"]
    expect awaited_by(cy) == ["Yoga", "Spin"]
  })
}

test "a member's page shows their own join date and no other, and follows a correction"
    with scenarios, test_tabs {
  play(() => {
    region = central.published(queue_for_yoga)
    (ann, di) = (signed_in("ann"), signed_in("di"))
    (tab, shown) = (di.open_tab("/"), css(".membership strong"))
    expect tab.texts(shown) == ["You've been a member since Jan 1, 2020."]
    expect ["2010", "2012", "2015"].all(year => not tab.screen().contains(year))
    correct(region, "di", "2014-01-01")
    expect becomes_true(15s, () => tab.texts(shown) == ["You've been a member since Jan 1, 2014."])
    expect ann.open_tab("/").texts(shown) == ["You've been a member since Jan 1, 2010."]
  })
}

test "a correction that makes a tie leaves whoever was listed first ahead" with scenarios {
  play(() => {
    region = central.published(queue_for_yoga)
    (name, since) = each(("cy", "2020-01-01"), ("di", "2015-06-01"))
    correct(region, name, since)
    resize(region, region.max, "Yoga", 2)
    expect outcome(region) == ["ann: Yoga", "bo: Spin", "cy: Yoga", "di: -"]
  })
}

test "a correction doesn't hold up withdrawing, and the next preview goes by it"
    with scenarios, test_tabs {
  play(() => {
    region = central.published(queue_for_yoga)
    (tab, from_earlier_page) = (open_screen(region, "matching"), withdrawing(region))
    correct_in(open_screen(region, "members"), "bo", "2008-01-01")
    expect withdrawing(region) == from_earlier_page
    tab.click("Withdraw this matching")
    tab.click("Withdraw")
    expect tab.is_visible("Preview") and column(tab, 2) == ["bo", "ann", "cy", "di"]
    expect outcome(region) == ["bo: Spin", "ann: Yoga", "cy: -", "di: -"]
  })
}

test "a latecomer whose date is corrected keeps the class that they took" with scenarios {
  play(() => {
    region = central.published(queue_for_yoga)
    regular(region, "ed", "2021-01-01").send(taking(region, "Aqua", none))
    since = from_now_on()
    correct(region, "ed", "2001-01-01")
    expect outcome(region) == ["ed: Aqua", "ann: Yoga", "bo: Spin", "cy: -", "di: -"]
    expect recipients(since).is_empty()
  })
}

test "a date can't be corrected to tomorrow, to the year 14 or to nothing" with scenarios {
  play(() => {
    region = central.published(queue_for_yoga)
    for wrong in ["2027-01-10", "0014-01-01"] {
      expect correct(region, "di", wrong) fails e and e.message.starts_with("Check that date.")
    }

    di = listing_of(region, "di")
    clearing = Server.regulars.set_joined(region.closure, di.id, Edit.of(di.joined, none))
    expect region.regional.send(clearing) fails e and e.message.contains("needs a join date")
    expect listing_of(region, "di").joined == day("2020-01-01")
    correct(region, "di", "2027-01-09")
  })
}

test "only a regional manager who isn't on the list corrects a date, until the gym reopens"
    with scenarios {
  play(() => {
    region = central.published(queue_for_yoga)
    (cy, di) = (signed_in("cy"), signed_in("di"))
    call = redate(region, "di", "2014-01-01")
    expect region.max.send(call) fails e and e.kind is :forbidden
    expect di.send(call) fails e and e.kind is :forbidden
    promote(region, "cy", :to_regional_manager)
    expect cy.send(call) fails e and e.message.starts_with("You're on this closure's list")

    correct(go_to(at("2027-03-28T09:00:00Z"), region), "bo", "2011-01-01")
    later = go_to(at("2027-03-29T09:00:00Z"), region)
    expect later.regional.send(call) fails e and e.message.starts_with("The gym has reopened")
    expect listing_of(later, "di").joined == day("2020-01-01")
  })
}

test "a tab that's behind can't undo a correction" with scenarios, test_tabs {
  play(() => {
    region = central.published(queue_for_yoga)
    (late_tab, late_call) = (open_screen(region, "members"), redate(region, "di", "2016-01-01"))
    late_tab.click("Change when di joined")
    late_tab.type("When di joined", "2016-01-01")
    correct_in(open_screen(region, "members"), "di", "2014-01-01")
    wait(each(0s, 15s))
    late_tab.click("Save when di joined")
    expect late_tab.has_text(css(".join-date-form"), "changed")
    expect region.regional.send(late_call) fails e and e.code == "changed_elsewhere"
    expect listing_of(region, "di").joined == day("2014-01-01")
  })
}

// ## Dates that would make the matching unfair

const out_of_turn = "That date would leave a member waiting for a class"

test "a date is refused if it would leave someone waiting for a newer member's class"
    with scenarios {
  (name, joined_on, is_accepted) = each(
    ("di", "2009-12-31", false),  // ahead of Ann, whose class she wants
    ("di", "2010-01-01", true),   // Ann was listed first, and Di doesn't want Bo's class
    ("cy", "2011-12-31", false),  // ahead of Bo, who has his second choice
    ("cy", "2012-01-01", true),
    ("ann", "2015-06-02", false),  // behind Cy, who wants her class
    ("ann", "2015-06-01", true),
  )
  play(() => {
    region = central.published(queue_for_yoga)
    (before, since) = (preview_of(region), from_now_on())
    if is_accepted {
      correct(region, name, joined_on)
      expect listing_of(region, name).joined == day(joined_on)
      expect outcome(region).sorted() == ["ann: Yoga", "bo: Spin", "cy: -", "di: -"]
    } else {
      expect correct(region, name, joined_on) fails e and e.message.starts_with(out_of_turn)
      expect preview_of(region) == before
    }

    expect recipients(since).is_empty()
  })
}

test "so is a tie that the one who's waiting would win, even for a class that no longer meets"
    with scenarios {
  play(() => {
    // Cy was listed before Bo, and is waiting for his place in Spin.
    region = central.in_the_last_week(chain)
    expect correct(region, "cy", "2012-01-01") fails e and e.message.starts_with(out_of_turn)
    correct(region, "cy", "2012-01-02")
  })
}

test "the screen says why such a date is refused, and it can be saved after withdrawing"
    with scenarios, test_tabs {
  play(() => {
    region = central.published(queue_for_yoga)
    tab = open_screen(region, "members")
    correct_in(tab, "di", "2009-01-01")
    expect tab.has_text(css(".join-date-form"), out_of_turn)
    expect tab.has_text(css(".join-date-form"), "withdraw the matching")

    region.regional.send(withdrawing(region))
    tab.click("Save when di joined")
    expect outcome(region) == ["di: Yoga", "ann: -", "bo: Spin", "cy: -"]
  })
}

test "of two corrections that race, and are only fair apart, just one is saved" with scenarios {
  play(() => {
    region = central.published(queue_for_yoga)
    racers = [redate(region, "ann", "2014-01-01"), redate(region, "di", "2013-01-01")]
    replies =
      simulate(only: [], () => tasks.map_index(2, i => region.regional.post_call(racers[i])))
    expect replies.count(it => it.status() == 200) == 1
    expect replies.count(it => it.contains(out_of_turn)) == 1
    first_two: List<Text> = if replies[0].status() == 200 {
      ["bo: Spin", "ann: Yoga"]
    } else {
      ["ann: Yoga", "bo: Spin"]
    }

    expect outcome(region)[..2] == first_two
  })
}

test "a correction that races a place coming free either decides who gets it or is refused"
    with scenarios {
  play(() => {
    region = central.published(queue_for_yoga)
    ann = signed_in("ann")
    (correcting, leaving) = (redate(region, "di", "2014-01-01"), Server.mine.leave(region.closure))
    replies = simulate(only: [], () => tasks.map_index(2, i => {
      if i == 0 { region.regional.post_call(correcting) } else { ann.post_call(leaving) }
    }))

    expect replies[1].status() == 200
    if replies[0].status() == 200 {
      expect outcome(region) == ["bo: Spin", "di: Yoga", "cy: -"]
    } else {
      expect replies[0].contains(out_of_turn)
      expect outcome(region) == ["bo: Spin", "cy: Yoga", "di: -"]
    }
  })
}
