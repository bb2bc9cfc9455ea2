import test_tabs { css }
import server/scenarios { TestClient, wait }
import ./account { joined, signed_in }
import ./branches { add_branch, manager_of }
import ./central { dates, four_weeks }
import ./main { play }
import ./member_mail { from_now_on, mail_to }
import ./northgate
import ./publishing { publishing, withdrawing }
import ./rankings { ranker }
import ./region { Region }

pub fn day(text: Str) -> time.Date { time.Date.parse(text) else panic("that isn't a date") }

pub fn closed(from: Str, until: Str, rank_by: Str = "2027-03-10") -> Schedule {
  Schedule { closes_on: day(from), reopens_on: day(until), rank_by: day(rank_by), message: "" }
}

// A scene starts on March 1, which is two weeks before this.
pub fn add_closure(regional: TestClient, branch_id: Str) -> Text {
  regional.send(Server.closures.add(branch_id, closed("2027-03-15", "2027-04-26")))
}

pub fn reschedule_to(region: Region, schedule: Schedule) {
  saved = region.regional.send(Server.closures.managed(region.closure)).schedule
  _ = region.regional.send(Server.closures.reschedule(region.closure, Edit.of(saved, schedule)))
}

pub fn cancel_closure(region: Region) {
  seen = Seen.of(region.regional.send(Server.closures.managed(region.closure)))
  region.regional.send(Server.closures.cancel(seen))
}

test "the regional manager plans a closure, extends it and cancels it" with scenarios, test_tabs {
  play(() => {
    regional = signed_in("admin")
    northgate = add_branch(regional, "Northgate")
    tab = regional.open_tab("/")
    tab.click("Plan a closure")
    tab.type("Gym", northgate)
    tab.type("First day closed", "2027-03-15")
    tab.type("Reopens on", "2027-03-15")
    tab.type("Rank by", "2027-03-10")
    tab.click("Add closure")
    expect tab.is_visible("The gym has to reopen after it closes.")
    tab.type("Reopens on", "2027-04-26")
    tab.click("Add closure")
    expect tab.texts(css("h1")) == ["Northgate closure"]

    tab.click("Change this closure")
    tab.click("Edit dates and message")
    tab.type("Reopens on", "2027-05-03")
    tab.click("Save")
    expect tab.is_visible("Closes Mar 15, 2027 · reopens May 3, 2027")

    tab.click("Change this closure")
    tab.click("Cancel this closure")
    tab.click("Delete it")
    expect tab.is_visible("No closures are planned")
  })
}

test "closures can follow each other, but can't overlap" with scenarios {
  play(() => {
    regional = signed_in("admin")
    _ = add_closure(regional, add_branch(regional, "Northgate"))
    quay = add_branch(regional, "Quay")
    (early, next) = (closed("2027-04-25", "2027-05-10"), closed("2027-04-26", "2027-05-10"))
    expect regional.send(Server.closures.add(quay, early)) fails e
      and e.message.starts_with("Northgate is closed on some of those days.")

    id = regional.send(Server.closures.add(quay, next))
    expect regional.send(Server.closures.reschedule(id, Edit.of(next, early))) fails e
      and e.kind is :invalid
  })
}

test "a closure can't be planned in the past, or be ranked for after it's over" with scenarios {
  play(() => {
    regional = signed_in("admin")
    quay = add_branch(regional, "Quay")
    expect regional.send(Server.closures.add(quay, closed("2027-02-01", "2027-03-01"))) fails e
      and e.message == "Choose a day after today."
    expect regional.send(Server.closures.add(quay, closed("2027-02-01", "2027-03-10"))) fails e
      and e.message == "Members have to rank before the gym reopens."
  })
}

test "a closure is over on the day that the gym reopens, and is then listed last" with scenarios {
  play(() => {
    regional = signed_in("admin")
    _ = regional.send(
      Server.closures.add(add_branch(regional, "Quay"), closed("2027-06-01", "2027-07-01"))
    )
    _ = regional.send(
      Server.closures.add(add_branch(regional, "Hilltop"), closed("2027-03-01", "2027-03-11"))
    )
    wait(24h * 9)
    expect listed(signed_in("admin")) == ["Hilltop", "Quay"]
    wait(24h)
    expect listed(signed_in("admin")) == ["Quay", "Hilltop, over"]
  })
}

fn listed(user: TestClient) -> List<Text> {
  user.send(Server.closures.list())
    .map(it => if it.is_over { "{it.gym}, over" } else { copy it.gym })
}

test "a closure can't be canceled while members hold places" with scenarios {
  play(() => {
    region = northgate.set_up()
    _ = ranker(region, "ann", "2009-01-20", ["Yoga", "Boxing"])
    region.regional.send(publishing(region))
    expect cancel_closure(region) fails e and e.message.starts_with("Withdraw the matching first")
    region.regional.send(withdrawing(region))
    cancel_closure(region)
  })
}

test "a branch manager can open a closure but not change it, and a member can't open it"
    with scenarios, test_tabs {
  play(() => {
    regional = signed_in("admin")
    (quay, id) =
      (add_branch(regional, "Quay"), add_closure(regional, add_branch(regional, "Northgate")))
    manager = manager_of(regional, quay, "max")
    tab = manager.open_tab("/")
    expect not tab.is_visible("Plan a closure")
    tab.click("Northgate closure")
    expect tab.is_visible("Taking rankings") and not tab.is_visible("Change this closure")

    seen = manager.send(Server.closures.managed(id))
    extending =
      Server.closures.reschedule(id, Edit.of(seen.schedule, closed("2027-03-15", "2027-09-01")))
    expect manager.send(extending) fails e and e.kind is :forbidden
    expect manager.send(Server.closures.cancel(Seen.of(seen))) fails e and e.kind is :forbidden
    expect add_closure(manager, quay) fails e and e.kind is :forbidden
    expect joined("ann").open_tab("/closures/{id}").is_visible("That's only for managers.")
  })
}

// ## Mistyped years

test "a date that's far from today is refused at its field, and nobody is mailed" with scenarios {
  (typed, field) = each(
    (dates("0027-03-01", "2027-03-29"), "closes_on"),
    (dates("2026-07-12", "2027-03-29"), "closes_on"),
    (closed("2027-03-01", "2027-03-29", rank_by: "2026-01-25"), "rank_by"),
    (dates("2027-03-01", "2029-10-06"), "reopens_on"),
  )
  play(() => {
    region = central.set_up()
    _ = ranker(region, "ann", "2010-01-01", ["Yoga"])
    since = from_now_on()
    change = Edit.of(four_weeks, typed)
    expect region.regional.send(Server.closures.reschedule(region.closure, change)) fails e
      and e.field == field
    expect mail_to("ann", since).is_empty()

    cancel_closure(region)
    expect region.regional.send(Server.closures.add(region.closing_gym, typed)) fails e
      and e.field == field
  })
}

test "the furthest dates are accepted, and aren't checked again while they're left as they were"
    with scenarios {
  play(() => {
    longest = dates("2026-07-13", "2029-10-05")
    region = if each(true, false) { central.plan(longest) } else { central.set_up() }
    reschedule_to(region, longest)
    wait(24h * 7)
    reschedule_to(region, Schedule { ..longest, message: "Sorry for the dust." })
    reschedule_to(region, Schedule { ..longest, rank_by: day("2027-02-01") })
  })
}

test "both forms show a mistyped year's message beside its field" with scenarios, test_tabs {
  (label, is_new) = (each("First day closed", "Reopens on", "Rank by"), each(false, true))
  play(() => {
    region = central.set_up()
    tab = region.regional.open_tab(if is_new { "/" } else { "/closures/{region.closure}" })
    if is_new {
      tab.click("Plan a closure")
      tab.type("Gym", region.open_gym)
      tab.type("First day closed", "2027-06-01")
      tab.type("Reopens on", "2027-07-01")
      tab.type("Rank by", "2027-05-01")
    } else {
      tab.click("Change this closure")
      tab.click("Edit dates and message")
    }

    tab.type(label, each("2026-03-01", "2072-03-01"))
    tab.click(if is_new { "Add closure" } else { "Save" })
    expect tab.texts(css("div:has(> .field-error) > label")) == [label]
    expect tab.texts(css(".field-error"))
      == ["Check the year. This has to be from 180 days before today to 1,000 days after."]
  })
}
