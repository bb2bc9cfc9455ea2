// Cases that the owner worked out by hand. Each starts on Saturday 2027-01-09, when Central is due
// to close.
import calls { Edit }
import test_tabs { css }
import server/scenarios { checkpoint, kill, move_clock, set_peer, start, wait }
import ../share/week { Weekday }
import ./account { joined, signed_in }
import ./branches { add_branch, manager_of }
import ./classes { list_class, remove_class }
import ./closures { cancel_closure, closed, day, reschedule_to }
import ./main { play }
import ./matching { obstacle_in, outcome, preview_of }
import ./member_mail { from_now_on, mail_to, newest_mail, only_mail }
import ./mine
import ./people { set_disabled_for }
import ./publishing { publishing, withdrawing }
import ./rankings { choosing, ranker }
import ./region { Region, at, go_to }
import ./regulars { add_to_list, listing_of, removal }
import ./rosters
import ./rows { Schedule }

pub fn dates(closes_on: Str, reopens_on: Str) -> Schedule {
  closed(closes_on, reopens_on, "2027-01-25")
}

pub const four_weeks = dates("2027-03-01", "2027-03-29")

// Max manages North, which has listed no classes yet.
pub fn plan(schedule: Schedule = four_weeks) -> Region {
  move_clock(day("2027-01-09").start_of_day() - day("2027-03-01").start_of_day())
  regional = signed_in("admin")
  (central, north) = (add_branch(regional, "Central"), add_branch(regional, "North"))
  Region {
    regional,
    max: manager_of(regional, north, "max"),
    closure: regional.send(Server.closures.add(central, schedule)),
    closing_gym: central,
    open_gym: north,
  }
}

// North has listed Saturday Yoga and Monday Spin, with one place each.
pub fn set_up(schedule: Schedule = four_weeks) -> Region {
  region = plan(schedule)
  list_class(region, "Yoga", :saturday)
  list_class(region, "Spin", :monday)
  region
}

// ## Published matchings

// Each class has its name, day and hour, and one place. Each member has their name, join date and
// ranking, and they're listed in this order.
pub data Lineup { classes: List<(Text, Weekday, Int)>, members: List<(Text, Text, List<Text>)> }

// Ann gets Yoga, Bo gets Spin, Cy gets Box and Di gets none, so if Ann leaves, they all move up.
// They're listed newest first, so that the order can't pass for seniority.
pub const chain = Lineup {
  classes: [
    ("Yoga", :saturday, 10), ("Spin", :monday, 10), ("Box", :thursday, 10), ("Aqua", :friday, 10),
  ],
  members: [
    ("di", "2020-01-01", ["Yoga", "Box"]),
    ("cy", "2015-01-01", ["Spin", "Box"]),
    ("bo", "2012-01-01", ["Yoga", "Spin"]),
    ("ann", "2010-01-01", ["Yoga", "Box"]),
  ],
}

// Ann gets Yoga and Bo gets Spin. Cy is waiting for both, and Di for Yoga. Aqua has room.
pub const queue_for_yoga = Lineup {
  classes: [("Yoga", :saturday, 10), ("Spin", :monday, 10), ("Aqua", :friday, 10)],
  members: [
    ("ann", "2010-01-01", ["Yoga"]),
    ("bo", "2012-01-01", ["Spin"]),
    ("cy", "2015-06-01", ["Yoga", "Spin"]),
    ("di", "2020-01-01", ["Yoga"]),
  ],
}

// Bo gets Spin and Cy gets Yoga. Cy and Flo are waiting for Spin, and Di for Yoga.
pub const queue_for_spin = Lineup {
  classes: [("Yoga", :saturday, 10), ("Spin", :monday, 10)],
  members: [
    ("bo", "2012-01-01", ["Spin"]),
    ("cy", "2015-01-01", ["Spin", "Yoga"]),
    ("di", "2020-01-01", ["Yoga"]),
    ("flo", "2021-01-01", ["Spin"]),
  ],
}

pub fn published(lineup: Lineup) -> Region {
  region = plan()
  for (name, weekday, hour) in lineup.classes { list_class(region, name, weekday, hour) }
  for (name, since, choices) in lineup.members { _ = ranker(region, name, since, choices) }
  region.regional.send(publishing(region))
  region
}

// It's Tuesday, March 23, so Spin has had its last session.
pub fn in_the_last_week(lineup: Lineup) -> Region {
  go_to(at("2027-03-23T09:00:00Z"), published(lineup))
}

test "in a closure of three days, only a class that meets on one of them can be listed"
    with scenarios {
  play(() => {
    region = plan(dates("2027-02-01", "2027-02-04"))
    expect list_class(region, "Yoga", :saturday) fails e
      and e.message == "It wouldn't meet, as there's no Saturday left while the gym is closed."
    expect list_class(region, "Barre", :thursday) fails e and e.message.contains("no Thursday")
    list_class(region, "Spin", :monday)
    _ = ranker(region, "ann", "2020-01-01", ["Spin"])
    since = checkpoint()
    region.regional.send(publishing(region))
    mailed = newest_mail("ann", since)
    expect mailed.starts_with("You have a place in Spin")
      and mailed.contains("Its only date is 2027-02-01.")
  })
}

test "a class that stops meeting holds up publishing until it's removed" with scenarios {
  play(() => {
    region = set_up(dates("2027-02-01", "2027-03-01"))
    _ = ranker(region, "ann", "2020-01-01", ["Yoga", "Spin"])
    expect outcome(region) == ["ann: Yoga"]
    (from_preview, since) = (publishing(region), from_now_on())

    reschedule_to(region, dates("2027-02-01", "2027-02-04"))
    expect only_mail("ann", since).contains("closes on 2027-02-01 and reopens on 2027-02-04")
    expect region.regional.send(from_preview) fails e and e.message.contains("Yoga")
    expect obstacle_in(region) is some(why) and why.contains("Yoga") and not why.contains("Spin")

    remove_class(region, "Yoga")
    expect newest_mail("ann", since)
      .starts_with("Yoga at North, on Saturdays at 10:00, is no longer on offer")
    expect outcome(region) == ["ann: Spin"]
    region.regional.send(publishing(region))
  })
}

test "a disabled member holds up publishing until they're enabled or taken off the list"
    with scenarios {
  play(() => {
    region = set_up()
    _ = ranker(region, "bo", "2010-01-01", ["Yoga"])
    _ = ranker(region, "cy", "2020-01-01", ["Yoga"])
    from_preview = publishing(region)
    set_disabled_for(region, "bo", true)
    expect region.regional.send(from_preview) fails e and e.message.contains("disabled")
    expect listing_of(region, "bo").is_disabled and not listing_of(region, "cy").is_disabled

    if each(true, false) {
      set_disabled_for(region, "bo", false)
      region.regional.send(from_preview)
      expect outcome(region) == ["bo: Yoga", "cy: -"]
    } else {
      since = checkpoint()
      region.regional.send(removal(region, "bo"))
      expect outcome(region) == ["cy: Yoga"]
      region.regional.send(publishing(region))
      expect newest_mail("cy", since).starts_with("You have a place in Yoga")
      expect since.outgoing_calls("MAIL bo@example.com").is_empty()
    }
  })
}

test "sign-ups close after the day to rank by, and reopen if that's moved" with scenarios {
  play(() => {
    region = set_up(closed("2027-03-01", "2027-03-29", rank_by: "2027-01-09"))
    (di, ed, signing_up) = (joined("di"), joined("ed"), Server.mine.sign_up(region.closure))
    di.send(signing_up)

    wait(24h)
    (previewed, since) = (preview_of(region), checkpoint())
    expect ed.send(signing_up) fails e and e.message.starts_with("Sign-ups have closed")
    expect preview_of(region) == previewed
    di.send(choosing(region, "Yoga"))
    add_to_list(region, "ed", "2020-01-01")

    di.send(Server.mine.leave(region.closure))
    expect di.send(signing_up) fails e and e.message.starts_with("Sign-ups have closed")
    wait(1m)
    expect since.outgoing_calls("MAIL di@example.com").is_empty()

    reschedule_to(region, closed("2027-03-01", "2027-03-29", rank_by: "2027-01-12"))
    di.send(signing_up)
    expect listing_of(region, "di").joined is none
  })
}

test "everyone is told of new dates, with what's left of their class" with scenarios {
  play(() => {
    region = set_up()
    _ = ranker(region, "ann", "2010-01-01", ["Yoga"])
    _ = ranker(region, "bo", "2020-01-01", ["Yoga"])
    var since = from_now_on()
    region.regional.send(publishing(region))
    expect only_mail("ann", since)
      .contains("Its next date is 2027-03-06, and its last is 2027-03-27.")

    since = from_now_on()
    moved = dates("2027-03-15", "2027-04-12")
    reschedule_to(region, moved)
    (to_ann, to_bo) = (only_mail("ann", since), only_mail("bo", since))
    for mailed in [to_ann, to_bo] {
      expect mailed.contains("Central closes on 2027-03-15 and reopens on 2027-04-12")
    }

    expect to_ann.contains("You have a place in Yoga") and not to_bo.contains("Yoga")
    expect to_ann.contains("Its next date is 2027-03-20, and its last is 2027-04-10.")

    since = from_now_on()
    reschedule_to(region, Schedule { ..moved, message: "Sorry for the dust." })
    expect mail_to("ann", since).is_empty() and mail_to("bo", since).is_empty()

    reschedule_to(region, dates("2027-03-15", "2027-03-18"))
    all = region.max.send(Server.rosters.all(region.closure)) else panic("it's still published")
    expect all.classes
        .first_where(it => it.class.id == region.class_id("Yoga"))?.attendees
        .map(it => copy it.name)
      == ["ann"]
    shortened = only_mail("ann", since)
    expect shortened.contains("Yoga at North, on Saturdays at 10:00, no longer meets")
    expect not shortened.contains("a place")
  })
}

test "a removed class is told to those who ranked it, and a removed member is told too"
    with scenarios {
  play(() => {
    region = set_up()
    _ = ranker(region, "ann", "2010-01-01", ["Yoga", "Spin"])
    _ = ranker(region, "bo", "2015-01-01", ["Spin"])
    ranker(region, "cy", "2020-01-01", ["Yoga"])
      .send(Server.rankings.remove(region.closure, region.class_id("Yoga")))
    var since = from_now_on()
    remove_class(region, "Yoga")
    mailed = only_mail("ann", since)
    expect mailed.contains("Yoga") and mailed.contains("Central")
    expect mailed.contains("Please look at your choices again.")
    expect since.outgoing_calls("MAIL").size == 1

    since = from_now_on()
    region.regional.send(removal(region, "bo"))
    expect only_mail("bo", since)
      .contains("taken you off the list for a class while Central is closed")
    expect since.outgoing_calls("MAIL").size == 1
  })
}

test "the last mail about a canceled closure says so, even after a restart" with scenarios {
  play(() => {
    region = set_up()
    _ = ranker(region, "ann", "2010-01-01", ["Yoga"])
    _ = ranker(region, "bo", "2020-01-01", ["Yoga"])
    region.regional.send(publishing(region))
    since = from_now_on()
    expect cancel_closure(region) fails e and e.message.starts_with("Withdraw the matching first")
    expect mail_to("ann", since).is_empty() and mail_to("bo", since).is_empty()

    is_interrupted = each(false, true)
    if is_interrupted { set_peer("smtp", :down) }
    region.regional.send(withdrawing(region))
    cancel_closure(region)
    if is_interrupted {
      kill()
      set_peer("smtp", :ok)
      start([])
    }

    wait(20m)
    for name in ["ann", "bo"] {
      expect newest_mail(name, since).starts_with("Central's closure is canceled")
    }
  })
}

test "deleting a closure that's over mails nobody" with scenarios {
  play(() => {
    region = set_up(closed("2027-01-04", "2027-01-12", rank_by: "2027-01-09"))
    _ = ranker(region, "ann", "2010-01-01", ["Spin"])
    if each(false, true) { region.regional.send(publishing(region)) }
    wait(24h * 3)
    since = checkpoint()
    cancel_closure(region)
    expect mail_to("ann", since).is_empty()
  })
}

test "a date that's far from today is refused at its field, and nobody is mailed" with scenarios {
  (typed, field) = each(
    (dates("0027-03-01", "2027-03-29"), "closes_on"),
    (dates("2026-07-12", "2027-03-29"), "closes_on"),
    (closed("2027-03-01", "2027-03-29", rank_by: "2026-01-25"), "rank_by"),
    (dates("2027-03-01", "2029-10-06"), "reopens_on"),
  )
  play(() => {
    region = set_up()
    _ = ranker(region, "ann", "2010-01-01", ["Yoga"])
    since = from_now_on()
    change = Edit.of(four_weeks, typed)
    expect region.regional.send(Server.closures.reschedule(region.closure, change)) fails e
      and e.field == field
    expect mail_to("ann", since).is_empty()

    cancel_closure(region)
    expect region.regional.send(Server.closures.add(region.closing_gym, typed)) fails e
      and e.field == field
  })
}

test "the furthest dates are accepted, and aren't checked again while they're left as they were"
    with scenarios {
  play(() => {
    longest = dates("2026-07-13", "2029-10-05")
    region = if each(true, false) { plan(longest) } else { set_up() }
    reschedule_to(region, longest)
    wait(24h * 7)
    reschedule_to(region, Schedule { ..longest, message: "Sorry for the dust." })
    reschedule_to(region, Schedule { ..longest, rank_by: day("2027-02-01") })
  })
}

test "both forms show a mistyped year's message beside its field" with scenarios, test_tabs {
  (label, is_new) = (each("First day closed", "Reopens on", "Rank by"), each(false, true))
  play(() => {
    region = set_up()
    tab = region.regional.open_tab(if is_new { "/" } else { "/closures/{region.closure}" })
    if is_new {
      tab.click("Plan a closure")
      tab.type("Gym", region.open_gym)
      tab.type("First day closed", "2027-06-01")
      tab.type("Reopens on", "2027-07-01")
      tab.type("Rank by", "2027-05-01")
    } else {
      tab.click("Change this closure")
      tab.click("Edit dates and message")
    }

    tab.type(label, each("2026-03-01", "2072-03-01"))
    tab.click(if is_new { "Add closure" } else { "Save" })
    expect tab.texts(css("div:has(> .field-error) > label")) == [label]
    expect tab.texts(css(".field-error"))
      == ["Check the year. This has to be from 180 days before today to 1,000 days after."]
  })
}
