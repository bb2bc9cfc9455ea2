import test_tabs { css }
import server/scenarios { becomes_true }
import ./account { joined }
import ./central { chain }
import ./main { play }
import ./mine
import ./northgate { five_members }
import ./people { set_disabled_for }
import ./publishing { publishing }
import ./rankings
import ./regulars { removal }

test "the overview counts places, dates, rankings and those who are placed"
    with scenarios, test_tabs {
  play(() => {
    region = northgate.set_up()
    _ = five_members(region)
    joined("new").send(Server.mine.sign_up(region.closure))
    tab = region.max.open_tab("/closures/{region.closure}")
    expect tab.texts(css(".figure")) == ["7 places", "5 of 6", "4 of 6", "Not yet"]
    expect tab.is_visible("In 3 classes at 2 branches") and tab.count(css(".done")) == 1
    expect not tab.is_visible("Preview the matching")

    home = region.max.open_tab("/")
    expect home.texts(css("dd")) == ["6", "7", "4"]

    region.regional.send(removal(region, "new"))
    region.regional.send(publishing(region))
    tab.reload()
    expect tab.texts(css(".figure")) == ["7 places", "5 of 5", "4 of 5", "3 of 5"]
    expect tab.count(css(".done")) == 4
    home.reload()
    expect home.texts(css("dd")) == ["5", "7", "3"]
  })
}

test "the list of members shows who has yet to rank" with scenarios, test_tabs {
  play(() => {
    region = northgate.set_up()
    cast = five_members(region)
    cast.cy.send(Server.rankings.remove(region.closure, region.class_id("Spin")))
    tab = region.regional.open_tab("/closures/{region.closure}/members")
    expect tab.texts(css("tbody .badge")) == ["Ranked", "Ranked", "Not yet", "Ranked", "Not yet"]
    expect cast.ann.send(Server.progress.of(region.closure)) fails e and e.kind is :forbidden
  })
}

test "the overview tells just the regional manager how many disabled members hold places"
    with scenarios, test_tabs {
  play(() => {
    region = central.published(chain)
    set_disabled_for(region, "di", true)  // She has no place.
    tab = region.regional.open_tab("/closures/{region.closure}")
    expect tab.count(css(".alert")) == 0

    set_disabled_for(region, "bo", true)
    expect becomes_true(15s, () => tab.has_text(css("main"), "1 disabled member holds a place."))
    expect region.max.open_tab("/closures/{region.closure}").count(css(".alert")) == 0
    expect region.max.send(Server.progress.disabled_holders(region.closure)) fails e
      and e.kind is :forbidden

    region.regional.send(removal(region, "bo"))  // Cy moves to Spin, and Di to Box.
    expect region.regional.send(Server.progress.disabled_holders(region.closure)) == 1
    region.regional.send(removal(region, "di"))
    expect becomes_true(15s, () => tab.count(css(".alert")) == 0)
  })
}
