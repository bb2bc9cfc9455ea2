import calls { ExportCall }
import tasks
import test_tabs { BrowserTab, css }
import server/scenarios { TestClient, anonymous, becomes_true, kill, start, wait }
import ./account { joined }
import ./classes { remove_class }
import ./closures { closed, reschedule_to }
import ./demand
import ./main { play }
import ./mine { ballot_of }
import ./northgate
import ./region { Region }
import ./regulars { regular, removal }

// The call that would add a class to a member's ranking.
pub fn choosing(region: Region, class: Str) -> ExportCall<()> {
  Server.rankings.add(region.closure, region.class_id(class))
}

// Puts someone on the list, and has them rank the classes that have these names.
pub fn ranker(region: Region, name: Str, since: Str, choices: [Text]) -> TestClient {
  member = regular(region, name, since)
  for class in choices { member.send(choosing(region, class)) }
  member
}

// The names of the classes in a member's ranking, while nothing is published.
pub fn ranking_of(member: TestClient) -> List<Text> {
  ballot = ballot_of(member)
  ballot.choices.map(
    id => Text((ballot.classes.first_where(it => it.id == id) else never).slot.name)
  )
}

fn shown_choices(tab: BrowserTab) -> List<Text> { tab.texts(css(".choice strong")) }

const yoga_label = "Yoga, Tue 6:00 PM at Quay"
const spin_label = "Spin, Tue 7:00 AM at Quay"
const boxing_label = "Boxing, Sat 10:00 AM at Hilltop"

test "a member ranks classes, reorders them and drops one" with scenarios, test_tabs {
  play(() => {
    region = northgate.set_up()
    ann = regular(region, "ann", "2020-01-01")
    tab = ann.open_tab("/")
    for label in [boxing_label, spin_label, yoga_label] { tab.click("Add {label}") }
    expect shown_choices(tab) == ["Boxing", "Spin", "Yoga"]
    expect tab.texts(css(".rank")) == ["1", "2", "3"]
    expect tab.texts(css(".timetable .buttons")) == ["2nd choice", "3rd choice", "1st choice"]

    tab.click("Move up {yoga_label}")
    expect shown_choices(tab) == ["Boxing", "Yoga", "Spin"]
    tab.click("Drop {boxing_label}")
    expect shown_choices(tab) == ["Yoga", "Spin"]
    expect ranking_of(ann) == ["Yoga", "Spin"]
  })
}

test "a ranking can be reordered by its handles" with scenarios, test_tabs {
  play(() => {
    region = northgate.set_up()
    ann = ranker(region, "ann", "2020-01-01", ["Yoga", "Spin", "Boxing"])
    tab = ann.open_tab("/")
    tab.focus(css(".ranking li:first-child button[aria-pressed]"))
    for key in ["space", "down", "down", "space"] { tab.press(key) }
    expect ranking_of(ann) == ["Spin", "Boxing", "Yoga"]
  })
}

test "a move shows at once, and goes back if it can't be saved" with scenarios, test_tabs {
  play(() => {
    region = northgate.set_up()
    tab = ranker(region, "ann", "2020-01-01", ["Yoga", "Spin"]).open_tab("/")
    tab.set_network(:offline)
    tab.click("Move up {spin_label}")
    expect shown_choices(tab) == ["Spin", "Yoga"] and tab.is_visible("Saving…")
    wait(1m)
    expect shown_choices(tab) == ["Yoga", "Spin"] and tab.has_text(css("body"), "can't be reached")
  })
}

test "a class is ranked once whatever the network does, and outlasts a restart"
    with scenarios, test_tabs {
  play(() => {
    region = northgate.set_up()
    ann = regular(region, "ann", "2020-01-01")
    tab = ann.open_tab("/")
    tab.set_network(each(:lost_request(1), :lost_reply(1), :repeat(5s)))
    tab.click("Add {yoga_label}")
    wait(45s)
    kill()
    start([])
    expect ranking_of(ann) == ["Yoga"]
  })
}

test "changes from several devices at once are all kept" with scenarios {
  play(() => {
    region = northgate.set_up()
    ann = regular(region, "ann", "2020-01-01")
    racers = ["Yoga", "Spin", "Boxing", "Yoga"].map(class => choosing(region, class))
    _ = tasks.map_index(racers.size, i => ann.post_call(racers[i]))
    expect ranking_of(ann).sorted() == ["Boxing", "Spin", "Yoga"]
  })
}

test "a ranking that races its member's removal isn't left behind" with scenarios {
  play(() => {
    region = northgate.set_up()
    ann = regular(region, "ann", "2020-01-01")
    racers = [(copy region.regional, removal(region, "ann")), (copy ann, choosing(region, "Yoga"))]
    replies = simulate(only: [], () => tasks.map_index(2, i => racers[i].0.post_call(racers[i].1)))
    expect replies[0].status() == 200 and replies[1].status() is 200 | 403
    expect region.max.send(Server.demand.most_wanted(region.closure)).all(it => it.ranked_by == 0)
  })
}

test "a member is told when a class that they ranked is removed" with scenarios, test_tabs {
  play(() => {
    region = northgate.set_up()
    ann = ranker(region, "ann", "2020-01-01", ["Yoga", "Spin"])
    (tab, from_earlier_page) = (ann.open_tab("/"), choosing(region, "Yoga"))
    remove_class(region, "Yoga")
    expect becomes_true(15s, () => tab.is_visible("1 class that you ranked is no longer on offer."))
    expect shown_choices(tab) == ["Spin"]
      and tab.texts(css(".timetable .buttons"))[0] == "1st choice"
    expect ann.send(from_earlier_page) fails e and e.message == "That class is no longer on offer."
  })
}

test "only someone on the list can rank, and leaving it deletes their ranking" with scenarios {
  play(() => {
    region = northgate.set_up()
    adding = choosing(region, "Yoga")
    expect anonymous().send(adding) fails e and e.kind is :signed_out
    expect joined("mal").send(adding) fails e and e.kind is :forbidden

    ann = ranker(region, "ann", "2020-01-01", ["Yoga"])
    region.regional.send(removal(region, "ann"))
    expect ann.send(adding) fails e and e.kind is :forbidden
    ann.send(Server.mine.sign_up(region.closure))
    expect ranking_of(ann).is_empty()
  })
}

test "a class that has stopped meeting is marked in a member's timetable and ranking"
    with scenarios, test_tabs {
  play(() => {
    region = northgate.set_up()
    tab = ranker(region, "ann", "2020-01-01", ["Yoga", "Boxing"]).open_tab("/")
    expect tab.count(css(".ended")) == 0

    reschedule_to(region, closed("2027-03-15", "2027-03-18"))
    tab.reload()
    expect tab.texts(css(".ended")) == ["No longer meets", "No longer meets"]
    expect tab.count(css("[aria-label=Saturday] .ended")) == 1
    expect tab.texts(css(".choice:has(.ended) strong")) == ["Boxing"]
  })
}
