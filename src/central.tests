// Cases that the owner worked out by hand. Each starts on Saturday 2027-01-09, when Central is due
// to close.
import calls { CallError }
import server/scenarios { checkpoint, move_clock, wait }
import ./account { joined, signed_in }
import ./branches { add_branch, manager_of }
import ./classes { seen_class }
import ./closures { closed, day, reschedule_to }
import ./main { play }
import ./matching { outcome, preview_of }
import ./member_mail { newest_mail }
import ./mine
import ./people { set_disabled_for }
import ./publishing { publishing }
import ./rankings { ranker }
import ./region { Region, offer, slot }
import ./regulars { listing_of, removal }
import ./rows { Schedule }
import ../share/week { Weekday }

fn dates(closes_on: Str, reopens_on: Str) -> Schedule {
  closed(closes_on, reopens_on, "2027-01-25")
}

// Central takes Northgate's part in the Region, and North takes Quay's. It has no classes yet.
fn plan(schedule: Schedule) -> Region {
  move_clock(day("2027-01-09").start_of_day() - day("2027-03-01").start_of_day())
  regional = signed_in("admin")
  (central, north) = (add_branch(regional, "Central"), add_branch(regional, "North"))
  Region {
    regional,
    max: manager_of(regional, north, "max"),
    closure: regional.send(Server.closures.add(central, schedule)),
    northgate: central,
    quay: north,
    hilltop: "",
    yoga: "",
    spin: "",
    boxing: "",
  }
}

fn list_class(region: Region, name: Str, weekday: Weekday) -> Text fails CallError {
  region.max.send(
    Server.classes.add(region.closure, region.quay, slot(name, weekday, 10), offer(1))
  )
}

// North has listed Saturday Yoga and Monday Spin, with one place each.
fn set_up(schedule: Schedule = dates("2027-03-01", "2027-03-29")) -> Region {
  region = plan(schedule)
  (yoga, spin) = (list_class(region, "Yoga", :saturday), list_class(region, "Spin", :monday))
  Region { ..region, yoga, spin }
}

test "in a closure of three days, only a class that meets on one of them can be listed"
    with scenarios {
  play(() => {
    region = plan(dates("2027-02-01", "2027-02-04"))
    expect list_class(region, "Yoga", :saturday) fails e
      and e.message == "It wouldn't meet, as there's no Saturday left while the gym is closed."
    expect list_class(region, "Barre", :thursday) fails e and e.message.contains("no Thursday")
    _ = ranker(region, "ann", "2020-01-01", [list_class(region, "Spin", :monday)])
    since = checkpoint()
    region.regional.send(publishing(region))
    expect newest_mail("ann", since).starts_with("You have a place in Spin")
  })
}

test "a class that stops meeting holds up publishing until it's removed" with scenarios {
  play(() => {
    region = set_up(dates("2027-02-01", "2027-03-01"))
    _ = ranker(region, "ann", "2020-01-01", [region.yoga, region.spin])
    expect outcome(region) == ["ann: Yoga"]
    from_preview = publishing(region)

    reschedule_to(region, dates("2027-02-01", "2027-02-04"))
    expect region.regional.send(from_preview) fails e and e.message.contains("Yoga")
    expect preview_of(region).obstacle is some(why)
      and why.contains("Yoga")
      and not why.contains("Spin")

    region.max.send(Server.classes.remove(region.closure, seen_class(region, region.yoga)))
    expect outcome(region) == ["ann: Spin"]
    region.regional.send(publishing(region))
  })
}

test "a disabled member holds up publishing until they're enabled or taken off the list"
    with scenarios {
  play(() => {
    region = set_up()
    _ = ranker(region, "bo", "2010-01-01", [region.yoga])
    _ = ranker(region, "cy", "2020-01-01", [region.yoga])
    from_preview = publishing(region)
    set_disabled_for(region, "bo", true)
    expect region.regional.send(from_preview) fails e and e.message.contains("disabled")
    expect listing_of(region, "bo").is_disabled and not listing_of(region, "cy").is_disabled

    if each(true, false) {
      set_disabled_for(region, "bo", false)
      region.regional.send(from_preview)
      expect outcome(region) == ["bo: Yoga", "cy: -"]
    } else {
      since = checkpoint()
      region.regional.send(removal(region, "bo"))
      expect outcome(region) == ["cy: Yoga"]
      region.regional.send(publishing(region))
      expect newest_mail("cy", since).starts_with("You have a place in Yoga")
      expect since.outgoing_calls("MAIL bo@example.com").is_empty()
    }
  })
}

test "sign-ups close after the day to rank by, and reopen if that's moved" with scenarios {
  play(() => {
    region = set_up(closed("2027-03-01", "2027-03-29", rank_by: "2027-01-09"))
    (di, ed, signing_up) = (joined("di"), joined("ed"), Server.mine.sign_up(region.closure))
    di.send(signing_up)

    wait(24h)
    (previewed, since) = (preview_of(region), checkpoint())
    expect ed.send(signing_up) fails e and e.message.starts_with("Sign-ups have closed")
    expect preview_of(region) == previewed
    di.send(Server.rankings.add(region.closure, region.yoga))
    region.regional.send(
      Server.regulars.add(region.closure, "ed", "ed@example.com", day("2020-01-01"))
    )

    di.send(Server.mine.leave(region.closure))
    expect di.send(signing_up) fails e and e.message.starts_with("Sign-ups have closed")
    wait(1m)
    expect since.outgoing_calls("MAIL di@example.com").is_empty()

    reschedule_to(region, closed("2027-03-01", "2027-03-29", rank_by: "2027-01-12"))
    di.send(signing_up)
    expect listing_of(region, "di").joined is none
  })
}
