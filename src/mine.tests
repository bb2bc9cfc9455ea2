import test_tabs { css }
import server/scenarios { becomes_true, wait }
import ./account { joined, signed_in }
import ./closures { closed }
import ./main { play }
import ./region { set_up }
import ./regulars { regular }
import ./rankings

test "a member signs up, and sees their date once it's recorded" with scenarios, test_tabs {
  play(() => {
    region = set_up()
    _ = regular(region, "bo", "2018-01-01")
    tab = joined("ann").open_tab("/")
    expect not tab.is_visible("Yoga")
    tab.click("I'm a regular at Northgate")
    expect tab.texts(css(".about strong")) == ["Spin", "Yoga", "Boxing"]
    expect tab.is_visible("We're looking up when you joined.")

    office = region.regional.open_tab("/closures/{region.closure}/members")
    expect office.has_text(css(".alert"), "1 person has signed up")
    expect office.has_text(css("tbody tr:first-child"), "ann@example.com")
    office.type("When ann joined", "2019-09-02")
    office.click("Save when ann joined")
    expect office.count(css(".alert")) == 0
    expect becomes_true(15s, () => tab.is_visible("You've been a member since Sep 2, 2019."))

    tab.click("I don't need a class")
    tab.click("Leave")
    expect tab.is_visible("I'm a regular at Northgate")
    expect region.regional.send(Server.regulars.list(region.closure)).regulars.size == 1
  })
}

test "signing up again keeps the date that was recorded" with scenarios {
  play(() => {
    region = set_up()
    ann = regular(region, "ann", "2018-01-01")
    ann.send(Server.mine.sign_up(region.closure))
    expect ann.send(Server.mine.list())[0].standing is :choosing(ballot)
      and ballot.joined?.year == 2018
  })
}

test "a manager can't sign up, and nobody can once the gym has reopened" with scenarios, test_tabs {
  play(() => {
    (region, _) = (set_up(), joined("ann"))
    expect region.max.send(Server.mine.list()).is_empty()
    expect region.max.send(Server.mine.sign_up(region.closure)) fails e and e.kind is :forbidden

    wait(24h * 56)
    ann = signed_in("ann")
    expect ann.open_tab("/").is_visible("Every gym is open")
    expect ann.send(Server.mine.sign_up(region.closure)) fails e
      and e.message.starts_with("The gym has reopened")
  })
}

test "a member's own closure comes first, and its ranking is kept apart from another's"
    with scenarios, test_tabs {
  play(() => {
    region = set_up()
    later =
      region.regional.send(Server.closures.add(region.hilltop, closed("2027-06-01", "2027-07-01")))
    ann = joined("ann")
    ann.send(Server.mine.sign_up(later))
    tab = ann.open_tab("/")
    expect tab.texts(css("h1")) == ["While Hilltop is closed", "While Northgate is closed"]
    expect tab.is_visible("No classes yet")
    expect ann.send(Server.rankings.add(later, region.yoga)) fails e and e.kind is :not_found
    expect region.regional.send(Server.regulars.list(region.closure)).regulars.is_empty()
  })
}
