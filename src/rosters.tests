import test_tabs { css }
import server/scenarios { becomes_true }
import ./account { signed_in }
import ./central { chain }
import ./closures { day }
import ./main { play }
import ./mine
import ./northgate { five_members }
import ./publishing { publishing, withdrawing }
import ./rankings { ranker }
import ./regulars

test "a branch manager sees their own rosters first, and who is unplaced"
    with scenarios, test_tabs {
  play(() => {
    region = northgate.set_up()
    _ = five_members(region)
    tab = region.max.open_tab("/closures/{region.closure}")
    tab.click("Rosters")
    expect tab.is_visible("No rosters yet")

    region.regional.send(publishing(region))
    tab.reload()
    expect tab.texts(css("[aria-label='Your classes'] h3")) == ["Spin", "Yoga"]
    expect tab.texts(css("[aria-label='At other branches'] h3")) == ["Boxing"]
    expect tab.texts(css(".roster .badge")) == ["2 of 2", "1 of 1", "0 of 4"]
    expect tab.texts(css(".roster[aria-label^=Spin] li")) == ["bo", "cy"]
    expect tab.texts(css(".roster[aria-label^=Yoga] li")) == ["ann"]
    expect tab.is_visible("2 members are still unplaced")
    expect tab.texts(css("[aria-label='Every choice was full'] li")) == ["di"]
    expect tab.texts(css("[aria-label='Ranked nothing'] li")) == ["ed"]
  })
}

test "rosters are only for managers, and go when the matching is withdrawn"
    with scenarios, test_tabs {
  play(() => {
    region = northgate.set_up()
    ann = ranker(region, "ann", "2020-01-01", ["Yoga"])
    region.regional.send(publishing(region))
    expect region.regional.open_tab("/closures/{region.closure}/rosters")
      .is_visible("Everyone has a place.")
    expect ann.send(Server.rosters.all(region.closure)) fails e and e.kind is :forbidden
    region.regional.send(withdrawing(region))
    expect region.max.send(Server.rosters.all(region.closure)) is none
  })
}

test "the rosters download as a spreadsheet, in which a name can't run as a formula"
    with scenarios, test_tabs {
  play(() => {
    region = northgate.set_up()
    _ = five_members(region)
    region.regional.send(
      Server.regulars.add(region.closure, "=1+1", "x@example.com", day("2020-01-01"))
    )
    region.regional.send(publishing(region))
    tab = region.max.open_tab("/closures/{region.closure}/rosters")
    tab.click("Download")

    expect tab.downloads()[0].body.starts_with("\u{feff}")  // `text` leaves this mark out.

    // Some browsers put a narrow space before AM.
    lines = tab.downloads()[0]
      .text()
      .replace("\u{202f}", " ")
      .replace(`"`, "")
      .lines()
      .map(it => Text(it))
    expect lines == [
      "Member,Class,Branch,Day,Time",
      "bo,Spin,Quay,Tuesday,7:00 AM",
      "cy,Spin,Quay,Tuesday,7:00 AM",
      "ann,Yoga,Quay,Tuesday,6:00 PM",
      "di,Unplaced,,,",
      "'=1+1,Unplaced,,,",
      "ed,Unplaced,,,",
    ]
  })
}

test "a roster is in order of name, which says nothing of who joined first" with scenarios {
  play(() => {
    region = northgate.set_up()
    for (name, since) in [("Zed", "2001-01-01"), ("amy", "2020-01-01")] {
      _ = ranker(region, name, since, ["Spin"])
    }

    region.regional.send(publishing(region))
    spin = copy (region.max.send(Server.rosters.all(region.closure)) else never).classes[0]
    expect spin.attendees.map(it => copy it.name) == ["amy", "Zed"]
  })
}

test "an open roster follows the moves, with each class's free places and how many are waiting"
    with scenarios, test_tabs {
  play(() => {
    region = central.published(chain)
    ann = signed_in("ann")
    tab = region.max.open_tab("/closures/{region.closure}/rosters")
    expect tab.texts(css(".roster h3")) == ["Spin", "Box", "Aqua", "Yoga"]
    expect tab.texts(css(".room")) == [
      "0 free places · 1 waiting",
      "0 free places · 1 waiting",
      "1 free place · 0 waiting",
      "0 free places · 2 waiting",
    ]

    ann.send(Server.mine.leave(region.closure))
    expect becomes_true(15s, () => tab.texts(css(".roster li")) == ["cy", "di", "bo"])
    expect tab.texts(css(".room")) == [
      "0 free places · 0 waiting",
      "0 free places · 0 waiting",
      "1 free place · 0 waiting",
      "0 free places · 1 waiting",
    ]
  })
}

test "a roster says why someone is waiting for a free place" with scenarios, test_tabs {
  play(() => {
    region = central.in_the_last_week(chain)
    bo = signed_in("bo")
    bo.send(Server.mine.leave(region.closure))
    tab = region.max.open_tab("/closures/{region.closure}/rosters")
    expect tab.texts(css(".roster:has(.ended) h3")) == ["Spin"]
    expect tab.texts(css(".roster:has(.ended) .room")) == ["1 free place · 1 waiting"]
  })
}
