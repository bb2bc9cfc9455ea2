import test_tabs { css }
import server/scenarios { TestClient, anonymous, checkpoint, wait }
import ./account { joined, mailed_code, signed_in }
import ./closures { day }
import ./main { play }
import ./mine
import ./northgate
import ./people
import ./rankings { choosing }
import ./region { Region }
import ./reset

// Puts someone on the list, whether or not they have an account.
pub fn add_to_list(region: Region, name: Str, since: Str) {
  region.regional.send(Server.regulars.add(region.closure, name, "{name}@example.com", day(since)))
}

// Has someone create an account, and puts them on the list.
pub fn regular(region: Region, name: Str, since: Str) -> TestClient {
  member = joined(name)
  add_to_list(region, name, since)
  member
}

pub fn listing_of(region: Region, name: Str) -> ListedRegular {
  all = region.regional.send(Server.regulars.list(region.closure)).regulars
  copy (all.first_where(it => it.name == name) else panic("they aren't listed"))
}

pub fn redate(region: Region, name: Str, since: Str) -> calls.ExportCall<time.Date?> {
  listed = listing_of(region, name)
  Server.regulars.set_joined(region.closure, listed.id, Edit.of(listed.joined, some(day(since))))
}

pub fn removal(region: Region, name: Str) -> calls.ExportCall<()> {
  listed = listing_of(region, name)
  Server.regulars.remove(region.closure, listed.id, Seen.of(listed.joined))
}

test "the regional manager adds a member, corrects their date and removes them"
    with scenarios, test_tabs {
  play(() => {
    (region, since) = (northgate.set_up(), checkpoint())
    _ = regular(region, "bo", "2018-01-01")
    tab = region.regional.open_tab("/closures/{region.closure}")
    tab.click("Members")
    tab.click("Add a member")
    tab.type("Their name", "Ann")
    tab.type("Their email", "ann@example.com")
    tab.type("Joined on", "2021-06-01")
    tab.click("Add member")
    anonymous().send(Server.reset.set_password(mailed_code("ann", since), "a-password"))
    expect tab.texts(css(".join-date")) == ["Jan 1, 2018", "Jun 1, 2021"]

    tab.click("Change when Ann joined")
    tab.type("When Ann joined", "2012-06-01")
    tab.click("Save when Ann joined")
    expect tab.texts(css(".join-date")) == ["Jun 1, 2012", "Jan 1, 2018"]

    tab.click("Remove Ann")
    tab.click("Take off")
    expect tab.texts(css(".join-date")) == ["Jan 1, 2018"]
  })
}

test "a join date can be today, but not tomorrow or in the year 21" with scenarios {
  play(() => {
    region = northgate.set_up()
    _ = regular(region, "ann", "2027-03-01")
    for wrong in ["2027-03-02", "0021-05-01"] {
      expect region.regional.send(redate(region, "ann", wrong)) fails e
        and e.message.starts_with("Check that date.")
      adding = Server.regulars.add(region.closure, "Bo", "bo@example.com", day(wrong))
      expect region.regional.send(adding) fails e and e.message.starts_with("Check that date.")
    }
  })
}

test "nobody is listed twice, and a manager isn't listed at all" with scenarios {
  play(() => {
    region = northgate.set_up()
    _ = regular(region, "ann", "2020-01-01")
    for (name, reason) in [
      ("ann", "They're already"), ("max", "A manager's"), ("admin", "A manager's"),
    ] {
      adding = Server.regulars.add(region.closure, name, "{name}@example.com", day("2001-01-01"))
      expect region.regional.send(adding) fails e and e.message.starts_with(reason)
    }
  })
}

test "neither a member nor a branch manager can see or record join dates"
    with scenarios, test_tabs {
  play(() => {
    region = northgate.set_up()
    for user in [regular(region, "ann", "2020-01-01"), copy region.max] {
      expect user.send(Server.regulars.list(region.closure)) fails e and e.kind is :forbidden
      expect user.send(redate(region, "ann", "1999-01-01")) fails e and e.kind is :forbidden
      expect user.send(removal(region, "ann")) fails e and e.kind is :forbidden
    }

    tab = region.max.open_tab("/closures/{region.closure}")
    expect tab.texts(css("[role=tab]")) == ["Overview", "Classes", "Most wanted", "Rosters"]
  })
}

test "someone whose invitation has expired gets a new one when they're added" with scenarios {
  play(() => {
    region = northgate.set_up()
    region.regional.send(Server.people.invite("Ann", "ann@example.com", :member))
    wait(24h * 8)
    since = checkpoint()
    signed_in("admin")
      .send(Server.regulars.add(region.closure, "Ann", "ann@example.com", day("2020-01-01")))
    anonymous().send(Server.reset.set_password(mailed_code("ann", since), "a-password"))
    signed_in("ann").send(choosing(region, "Yoga"))
  })
}

test "an invitation can't be withdrawn while its member is on a list" with scenarios {
  play(() => {
    region = northgate.set_up()
    region.regional.send(
      Server.regulars.add(region.closure, "Ann", "ann@example.com", day("2020-01-01"))
    )
    withdrawing = Server.people.withdraw(listing_of(region, "Ann").id)
    expect region.regional.send(withdrawing) fails e
      and e.message == "Take them off Northgate's list first."
    region.regional.send(removal(region, "Ann"))
    region.regional.send(withdrawing)
  })
}

test "a manager whose screen is behind can't undo another's date, or remove that member"
    with scenarios {
  play(() => {
    region = northgate.set_up()
    joined("ann").send(Server.mine.sign_up(region.closure))
    (late_date, late_removal) = (redate(region, "ann", "2001-01-01"), removal(region, "ann"))
    _ = region.regional.send(redate(region, "ann", "2020-01-01"))
    expect region.regional.send(late_date) fails e and e.code == "changed_elsewhere"
    expect region.regional.send(late_removal) fails e and e.code == "changed_elsewhere"
  })
}
