import test_tabs { css }
import server/scenarios
import ./account { joined }
import ./main { play }
import ./matching { five_members }
import ./mine
import ./publishing { publishing }
import ./region { set_up }
import ./regulars { removal }
import ./rankings

test "the overview counts places, dates, rankings and those who are placed"
    with scenarios, test_tabs {
  play(() => {
    region = set_up()
    _ = five_members(region)
    joined("new").send(Server.mine.sign_up(region.closure))
    tab = region.max.open_tab("/closures/{region.closure}")
    expect tab.texts(css(".figure")) == ["7 places", "5 of 6", "4 of 6", "Not yet"]
    expect tab.is_visible("In 3 classes at 2 branches") and tab.count(css(".done")) == 1
    expect not tab.is_visible("Preview the matching")

    home = region.max.open_tab("/")
    expect home.texts(css("dd")) == ["6", "7", "4"]

    region.regional.send(removal(region, "new"))
    region.regional.send(publishing(region))
    tab.reload()
    expect tab.texts(css(".figure")) == ["7 places", "5 of 5", "4 of 5", "3 of 5"]
    expect tab.count(css(".done")) == 4
    home.reload()
    expect home.texts(css("dd")) == ["5", "7", "3"]
  })
}

test "the list of members shows who has yet to rank" with scenarios, test_tabs {
  play(() => {
    region = set_up()
    cast = five_members(region)
    cast.cy.send(Server.rankings.remove(region.closure, region.spin))
    tab = region.regional.open_tab("/closures/{region.closure}/members")
    expect tab.texts(css("tbody .badge")) == ["Ranked", "Ranked", "Not yet", "Ranked", "Not yet"]
    expect cast.ann.send(Server.progress.of(region.closure)) fails e and e.kind is :forbidden
  })
}
