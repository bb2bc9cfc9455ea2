import test_tabs { css }
import server/scenarios
import ./classes { remove_class }
import ./main { play }
import ./matching { column }
import ./mine
import ./northgate { five_members }
import ./rankings { ranker }
import ./regulars { removal }

test "classes are ordered by first choices, and each bar fits its figures"
    with scenarios, test_tabs {
  play(() => {
    region = northgate.set_up()
    _ = five_members(region)
    _ = ranker(region, "flo", "2025-01-01", ["Boxing", "Spin"])
    _ = ranker(region, "gus", "2025-01-01", ["Yoga", "Spin"])
    tab = region.max.open_tab("/closures/{region.closure}")
    tab.click("Most wanted")
    expect tab.texts(css("tbody strong")) == ["Yoga", "Spin", "Boxing"]
    expect column(tab, 3) == ["3", "2", "1"]
    expect column(tab, 4) == ["4", "5", "3"]
    expect column(tab, 5) == ["1", "2", "4"]

    // A full bar is spin's five, so yoga's 3, 4 and 1 are each that many fifths.
    for (part, style) in [
      ("first", "width: 60%"), ("ranked", "width: 80%"), ("limit", "left: 20%"),
    ] {
      expect (tab.attribute(css("tbody tr:first-child .{part}"), "style") else "").contains(style)
    }
  })
}

test "a second choice counts as a first once the first is removed" with scenarios {
  play(() => {
    region = northgate.set_up()
    _ = ranker(region, "ann", "2020-01-01", ["Yoga", "Boxing"])
    remove_class(region, "Yoga")
    top = copy region.max.send(Server.demand.most_wanted(region.closure))[0]
    expect top.class.id == region.class_id("Boxing") and top.first_choice_of == 1
  })
}

test "a member who leaves the list, or is taken off it, no longer counts" with scenarios {
  play(() => {
    region = northgate.set_up()
    ann = ranker(region, "ann", "2020-01-01", ["Yoga", "Spin"])
    _ = ranker(region, "bo", "2021-01-01", ["Spin"])
    if each(true, false) {
      ann.send(Server.mine.leave(region.closure))
    } else {
      region.regional.send(removal(region, "ann"))
    }

    demands = region.max.send(Server.demand.most_wanted(region.closure))
    expect demands.map(it => (it.first_choice_of, it.ranked_by)) == [(1, 1), (0, 0), (0, 0)]
  })
}

test "a member can't see what's most wanted" with scenarios {
  play(() => {
    region = northgate.set_up()
    ann = ranker(region, "ann", "2020-01-01", ["Yoga"])
    expect ann.send(Server.demand.most_wanted(region.closure)) fails e and e.kind is :forbidden
  })
}

test "classes that tie for first choices are ordered by how many ranked them" with scenarios {
  play(() => {
    region = northgate.set_up()
    _ = ranker(region, "ann", "2020-01-01", ["Yoga", "Boxing"])
    demands = region.max.send(Server.demand.most_wanted(region.closure))
    expect demands.map(it => Text(it.class.slot.name)) == ["Yoga", "Boxing", "Spin"]
  })
}
