import calls { ExportCall }
import tasks
import test_tabs { css }
import server/scenarios { TestClient, checkpoint, wait }
import ./account { joined, signed_in }
import ./central { dates }
import ./classes { list_class, remove_class, resize }
import ./closures { closed, day, reschedule_to }
import ./main { play }
import ./matching { obstacle_in, outcome, preview_of }
import ./member_mail { from_now_on, newest_mail, only_mail }
import ./mine
import ./northgate { five_members }
import ./people { set_disabled_for }
import ./rankings { choosing, ranker }
import ./region { Region, at, go_to }
import ./regulars { listing_of, redate, removal }

// The call that would publish the matching as it is now.
pub fn publishing(region: Region) -> ExportCall<()> {
  Server.publishing.publish(region.closure, preview_of(region).version)
}

pub fn withdrawing(region: Region) -> ExportCall<()> {
  Server.publishing.withdraw(region.closure, preview_of(region).version)
}

fn is_published(region: Region) -> Bool { preview_of(region).published_at is not none }

// Every way to change what a matching is made from.
type Change =
  | rank
  | drop
  | reorder
  | sign_up
  | leave
  | add_member
  | redate
  | remove_member
  | add_class
  | resize_class
  | remove_class

// `member` is Ann, who has ranked yoga and boxing.
fn make(change: Change, region: Region, member: TestClient) {
  Region { regional, closure, .. } = region
  match change {
    :rank => member.send(choosing(region, "Spin"))
    :drop => member.send(Server.rankings.remove(closure, region.class_id("Boxing")))
    :reorder => member.send(Server.rankings.move(closure, region.class_id("Yoga"), none))
    :sign_up => joined("new").send(Server.mine.sign_up(closure))
    :leave => member.send(Server.mine.leave(closure))
    :add_member =>
      regional.send(Server.regulars.add(closure, "New", "new@example.com", day("2001-01-01")))
    :redate => _ = regional.send(redate(region, "ann", "2026-01-01"))
    :remove_member => regional.send(removal(region, "ann"))
    :add_class => list_class(region, "Barre", :monday)
    :resize_class => resize(region, region.max, "Spin", 1)
    :remove_class => remove_class(region, "Spin")
  }
}

fn ann_in(region: Region) -> TestClient { ranker(region, "ann", "2009-01-20", ["Yoga", "Boxing"]) }

test "the regional manager publishes a matching, and withdraws it" with scenarios, test_tabs {
  play(() => {
    region = northgate.set_up()
    _ = five_members(region)
    tab = region.regional.open_tab("/closures/{region.closure}/matching")
    tab.click("Publish this matching")
    expect tab.has_text(css("dialog"), "It places 3 of 5 members.")
    tab.click("Publish")
    expect tab.is_visible("Published matching") and tab.is_visible("Published")
    expect tab.texts(css(".stats dd")) == ["3 of 5", "2", "1", "1", "4"]

    tab.click("Withdraw this matching")
    tab.click("Withdraw")
    expect tab.is_enabled("Publish this matching") and not is_published(region)
  })
}

test "no change of any kind lets an earlier preview be published" with scenarios {
  play(() => {
    region = northgate.set_up()
    ann = ann_in(region)
    from_preview = publishing(region)
    make(each(Change.all), region, ann)
    expect region.regional.send(from_preview) fails e
      and e.message.contains("has changed since this preview")
    expect not is_published(region)
  })
}

test "a ranking that's changed and changed back still stops a preview" with scenarios {
  play(() => {
    region = northgate.set_up()
    ann = ann_in(region)
    from_preview = publishing(region)
    ann.send(choosing(region, "Spin"))
    ann.send(Server.rankings.remove(region.closure, region.class_id("Spin")))
    expect region.regional.send(from_preview) fails e and e.kind is :invalid
  })
}

test "a step that changes nothing doesn't stop a preview" with scenarios {
  play(() => {
    region = northgate.set_up()
    ann = ann_in(region)
    from_preview = publishing(region)
    ann.send(choosing(region, "Yoga"))
    ann.send(Server.mine.sign_up(region.closure))
    _ = region.regional.send(redate(region, "ann", "2009-01-20"))
    region.regional.send(from_preview)
  })
}

test "a ranking that changes while the manager is confirming stops the preview"
    with scenarios, test_tabs {
  play(() => {
    region = northgate.set_up()
    ann = ann_in(region)
    tab = region.regional.open_tab("/closures/{region.closure}/matching")
    tab.click("Publish this matching")
    make(:reorder, region, ann)
    wait(15s)
    tab.click("Publish")
    expect tab.has_text(css("body"), "so it wasn't published.") and not is_published(region)
    expect tab.is_disabled("Publish this matching")

    tab.click("Preview again")
    tab.click("Publish this matching")
    tab.click("Publish")
    expect is_published(region)
  })
}

test "of a ranking and a publication that race, exactly one is saved" with scenarios {
  play(() => {
    region = northgate.set_up()
    ann = ann_in(region)
    racers = [
      (copy region.regional, publishing(region)),
      (ann, Server.rankings.move(region.closure, region.class_id("Yoga"), none)),
    ]
    replies = simulate(only: [], () => tasks.map_index(2, i => racers[i].0.post_call(racers[i].1)))
    expect replies.count(it => it.status() < 300) == 1
    got = preview_of(region).turns[0].class?.slot.name
    expect got == if is_published(region) { "Yoga" } else { "Boxing" }
  })
}

fn Change.is_allowed_when_published(self) -> Bool {
  self is not (:rank | :drop | :reorder | :sign_up)
}

test "a change that's allowed under a published matching doesn't hold up withdrawing it"
    with scenarios {
  play(() => {
    region = northgate.set_up()
    ann = ann_in(region)
    region.regional.send(publishing(region))
    from_earlier_page = withdrawing(region)
    make(each(Change.all.filter(it => it.is_allowed_when_published())), region, ann)
    region.regional.send(from_earlier_page)
    expect not is_published(region)
  })
}

test "any other change is refused while a matching is published, and accepted once it's withdrawn"
    with scenarios {
  play(() => {
    region = northgate.set_up()
    change =
      each(Change.all.filter(it => it is not :sign_up and not it.is_allowed_when_published()))
    ann = ann_in(region)
    region.regional.send(publishing(region))
    expect make(change, region, ann) fails e and e.message.starts_with("Places have been published")
    expect make(:sign_up, region, ann) fails e
      and e.message.starts_with("Places have been published")
    region.regional.send(withdrawing(region))
    make(change, region, ann)
  })
}

test "a late click can't publish a matching that was withdrawn, or withdraw a newer one"
    with scenarios {
  play(() => {
    region = northgate.set_up()
    (_, late_publish) = (ann_in(region), publishing(region))
    region.regional.send(late_publish)
    late_withdraw = withdrawing(region)
    region.regional.send(late_withdraw)
    expect region.regional.send(late_publish) fails e and e.kind is :invalid
    region.regional.send(publishing(region))
    expect region.regional.send(late_withdraw) fails e and e.kind is :invalid
    expect is_published(region)
  })
}

test "a matching isn't published with a date missing, by a branch manager, or after reopening"
    with scenarios {
  play(() => {
    region = northgate.set_up()
    ann = ann_in(region)
    for user in [copy region.max, copy ann] {
      expect user.send(publishing(region)) fails e and e.kind is :forbidden
      expect user.send(withdrawing(region)) fails e and e.kind is :forbidden
    }

    make(:sign_up, region, ann)
    expect region.regional.send(publishing(region)) fails e
      and e.message.starts_with("1 member has no join date.")
    region.regional.send(removal(region, "new"))
    too_late = publishing(region)
    later = go_to(at("2027-04-26T09:00:00Z"), region)
    expect later.regional.send(too_late) fails e and e.message.starts_with("The gym has reopened")
  })
}

test "a preview can be published until a class's last session begins, and not after"
    with scenarios {
  play(() => {
    (region, has_begun) = (northgate.set_up(), each(false, true))
    _ = ann_in(region)
    reschedule_to(region, closed("2027-03-15", "2027-03-22"))
    from_preview = publishing(region)
    only_spin = at("2027-03-16T07:00:00Z")
    later = go_to(if has_begun { only_spin } else { only_spin - 1m }, region)
    reply = later.regional.post_call(from_preview)
    if not has_begun {
      expect reply.status() == 200
    } else {
      expect reply.status() == 400 and reply.contains("Spin at Quay") and not reply.contains("Yoga")
    }
  })
}

test "a class that stops meeting holds up publishing until it's removed" with scenarios {
  play(() => {
    region = central.set_up(dates("2027-02-01", "2027-03-01"))
    _ = ranker(region, "ann", "2020-01-01", ["Yoga", "Spin"])
    expect outcome(region) == ["ann: Yoga"]
    (from_preview, since) = (publishing(region), from_now_on())

    reschedule_to(region, dates("2027-02-01", "2027-02-04"))
    expect only_mail("ann", since).contains("closes on 2027-02-01 and reopens on 2027-02-04")
    expect region.regional.send(from_preview) fails e and e.message.contains("Yoga")
    expect obstacle_in(region) is some(why) and why.contains("Yoga") and not why.contains("Spin")

    remove_class(region, "Yoga")
    expect newest_mail("ann", since)
      .starts_with("Yoga at North, on Saturdays at 10:00, is no longer on offer")
    expect outcome(region) == ["ann: Spin"]
    region.regional.send(publishing(region))
  })
}

test "a disabled member holds up publishing until they're enabled or taken off the list"
    with scenarios {
  play(() => {
    region = central.set_up()
    _ = ranker(region, "bo", "2010-01-01", ["Yoga"])
    _ = ranker(region, "cy", "2020-01-01", ["Yoga"])
    from_preview = publishing(region)
    set_disabled_for(region, "bo", true)
    expect region.regional.send(from_preview) fails e and e.message.contains("disabled")
    expect listing_of(region, "bo").is_disabled and not listing_of(region, "cy").is_disabled

    if each(true, false) {
      set_disabled_for(region, "bo", false)
      region.regional.send(from_preview)
      expect outcome(region) == ["bo: Yoga", "cy: -"]
    } else {
      since = checkpoint()
      region.regional.send(removal(region, "bo"))
      expect outcome(region) == ["cy: Yoga"]
      region.regional.send(publishing(region))
      expect newest_mail("cy", since).starts_with("You have a place in Yoga")
      expect since.outgoing_calls("MAIL bo@example.com").is_empty()
    }
  })
}

test "a second preview names whoever a latecomer would displace" with scenarios, test_tabs {
  play(() => {
    region = northgate.set_up()
    _ = five_members(region)
    region.regional.send(publishing(region))
    region.regional.send(withdrawing(region))
    expect region.regional.open_tab("/closures/{region.closure}/matching").count(css(".moves")) == 0

    _ = ranker(region, "old", "1999-01-01", ["Spin"])
    tab = region.regional.open_tab("/closures/{region.closure}/matching")
    expect tab.texts(css(".moves li")) == ["cy: Spin → unplaced"]
  })
}

test "the day to rank by is advice, to the manager before it and to members after it"
    with scenarios, test_tabs {
  play(() => {
    region = northgate.set_up()
    _ = ann_in(region)
    address: Text = "/closures/{region.closure}/matching"
    on_the_day = go_to(at("2027-03-10T09:00:00Z"), region)
    expect signed_in("ann").open_tab("/").is_visible("Please rank by Wednesday, Mar 10.")
    expect on_the_day.regional.open_tab(address).has_text(css("main"), "closes rankings early")

    day_after = go_to(at("2027-03-11T09:00:00Z"), region)
    ann = signed_in("ann")
    expect ann.open_tab("/", browser: "phone")
      .has_text(css("main"), "Rankings were due on Wednesday, Mar 10")
    expect not day_after.regional.open_tab(address, browser: "office")
      .has_text(css("main"), "closes rankings early")
    ann.send(choosing(day_after, "Spin"))
  })
}

test "once the gym has reopened, the screens for classes and members offer no changes"
    with scenarios, test_tabs {
  play(() => {
    region = northgate.set_up()
    _ = ann_in(region)
    region.regional.send(publishing(region))
    later = go_to(at("2027-04-26T09:00:00Z"), region)
    tab = later.regional.open_tab("/closures/{region.closure}/classes")
    expect tab.has_text(css(".alert"), "The gym has reopened")
    expect tab.count(css(".timetable button")) == 0 and not tab.is_visible("List a class")
    tab.click("Members")
    expect tab.has_text(css(".alert"), "The gym has reopened") and tab.is_visible("Jan 20, 2009")
    expect tab.count(css("tbody button")) == 0 and not tab.is_visible("Add a member")
  })
}

test "under a published matching, the list of members can change, and nothing says that it can't"
    with scenarios, test_tabs {
  play(() => {
    region = northgate.set_up()
    _ = ann_in(region)
    region.regional.send(publishing(region))
    tab = region.regional.open_tab("/closures/{region.closure}/members")
    expect tab.count(css(".alert")) == 0 and tab.texts(css(".join-date")) == ["Jan 20, 2009"]
    tab.click("Add a member")
    tab.type("Their name", "Late")
    tab.type("Their email", "late@example.com")
    tab.type("Joined on", "2001-06-01")
    tab.click("Add member")
    expect outcome(region) == ["Late: -", "ann: Yoga"]
    tab.click("Remove ann")
    tab.click("Take off")
    expect outcome(region) == ["Late: -"]
  })
}
