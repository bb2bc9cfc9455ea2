import test_tabs { BrowserTab, css }
import server/scenarios { becomes_true, wait }
import ./account { joined, signed_in }
import ./classes { remove_class }
import ./closures { closed, reschedule_to }
import ./main { play }
import ./mine
import ./northgate { five_members }
import ./people { set_disabled_for }
import ./rankings { choosing, ranker }
import ./region { Region }
import ./regulars { add_to_list, redate }

pub fn preview_of(region: Region) -> Preview {
  region.regional.send(Server.matching.preview(region.closure))
}

pub fn obstacle_in(region: Region) -> Text? {
  region.regional.send(Server.matching.current_obstacle(region.closure))
}

pub fn outcome(region: Region) -> List<Text> {
  preview_of(region).turns.map(it => "{it.name}: {it.class?.slot.name else "-"}")
}

// The cells of a table's column, counting from 1.
pub fn column(tab: BrowserTab, number: Int) -> List<Text> {
  tab.texts(css("tbody td:nth-child({number})"))
}

test "the preview shows each member's turn and result, and adds them up" with scenarios, test_tabs {
  play(() => {
    region = northgate.set_up()
    _ = five_members(region)
    tab = region.regional.open_tab("/closures/{region.closure}")
    tab.click("Matching")
    expect column(tab, 1) == ["1", "2", "3", "4", "5"]
    expect column(tab, 2) == ["ann", "bo", "cy", "di", "ed"]
    expect column(tab, 3)[..2] == ["Jan 20, 2009", "Jul 4, 2016"]
    expect column(tab, 4) == ["Yoga at Quay", "Spin at Quay", "Spin at Quay", "", ""]
    expect column(tab, 5)[..2] == ["Tue 6:00 PM", "Tue 7:00 AM"]
    expect column(tab, 6)
      == ["1st choice", "2nd choice", "1st choice", "Every choice full", "Ranked nothing"]
    expect tab.texts(css(".stats dd")) == ["3 of 5", "2", "1", "1", "4"]
  })
}

test "a preview holds still when a ranking changes, and says that it's behind"
    with scenarios, test_tabs {
  play(() => {
    region = northgate.set_up()
    cast = five_members(region)
    tab = region.regional.open_tab("/closures/{region.closure}/matching")
    cast.di.send(choosing(region, "Boxing"))
    expect becomes_true(15s, () => tab.is_visible("Preview again"))
    expect column(tab, 6)[3] == "Every choice full"
    tab.click("Preview again")
    expect column(tab, 6)[3] == "3rd choice" and not tab.is_visible("Preview again")
    expect tab.texts(css(".stats dd")) == ["4 of 5", "2", "0", "1", "3"]
  })
}

test "a corrected join date changes the turns, and a tie goes to whoever was listed first"
    with scenarios {
  play(() => {
    region = northgate.set_up()
    _ = joined("amy")  // Her account is the older one, which mustn't count.
    _ = ranker(region, "zed", "2020-01-01", ["Yoga"])
    wait(1m)
    add_to_list(region, "amy", "2020-01-01")
    signed_in("amy").send(choosing(region, "Yoga"))
    expect outcome(region) == ["zed: Yoga", "amy: -"]
    _ = region.regional.send(redate(region, "amy", "2019-12-31"))
    expect outcome(region) == ["amy: Yoga", "zed: -"]
  })
}

test "a class that's removed counts as nobody's choice" with scenarios {
  play(() => {
    region = northgate.set_up()
    _ = five_members(region)
    remove_class(region, "Yoga")
    expect outcome(region) == ["ann: Boxing", "bo: Spin", "cy: Spin", "di: -", "ed: -"]
    expect preview_of(region).turns[0].choice == 1
  })
}

test "someone with no join date is left out of the preview, which says so"
    with scenarios, test_tabs {
  play(() => {
    region = northgate.set_up()
    expect obstacle_in(region) == "There's nobody on the list of members yet."
    _ = ranker(region, "ann", "2020-01-01", ["Yoga"])
    joined("new").send(Server.mine.sign_up(region.closure))
    tab = region.regional.open_tab("/closures/{region.closure}/matching")
    expect column(tab, 2) == ["ann"] and tab.has_text(css(".alert"), "1 member has no join date.")
  })
}

test "the preview names each class that no longer meets, whatever else is in the way"
    with scenarios, test_tabs {
  play(() => {
    region = northgate.set_up()
    joined("new").send(Server.mine.sign_up(region.closure))
    reschedule_to(region, closed("2027-03-20", "2027-03-22"))
    tab = region.regional.open_tab("/closures/{region.closure}/matching")
    for named in [
      "1 member has no join date.",
      "Yoga at Quay, on Tuesdays at 18:00, no longer meets",
      "Spin at Quay, on Tuesdays at 07:00, no longer meets",
    ] {
      expect tab.has_text(css(".alert"), named)
    }

    expect not tab.has_text(css(".alert"), "Boxing") and tab.is_disabled("Publish this matching")
  })
}

test "an open preview waits while a member is disabled, and the list of members marks them"
    with scenarios, test_tabs {
  play(() => {
    region = northgate.set_up()
    _ = five_members(region)
    tab = region.regional.open_tab("/closures/{region.closure}/matching")
    set_disabled_for(region, "ed", true)  // He has ranked nothing.
    expect becomes_true(15s, () => tab.is_disabled("Publish this matching"))
    expect tab.has_text(css(".alert"), "1 member's account is disabled.")

    list = region.regional.open_tab("/closures/{region.closure}/members")
    expect list.texts(css("tbody .danger")) == ["Disabled"]
    expect list.has_text(css("tbody tr:first-child"), "Disabled")
    expect list.has_text(css("tbody tr:first-child"), "ed@example.com")

    set_disabled_for(region, "ed", false)
    expect becomes_true(15s, () => tab.is_enabled("Publish this matching"))
  })
}

test "neither a member nor a branch manager can see the preview" with scenarios {
  play(() => {
    region = northgate.set_up()
    for user in [ranker(region, "ann", "2020-01-01", []), copy region.max] {
      expect user.send(Server.matching.preview(region.closure)) fails e and e.kind is :forbidden
      expect user.send(Server.matching.current_obstacle(region.closure)) fails e
        and e.kind is :forbidden
    }
  })
}
