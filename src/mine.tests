import calls { Edit, Seen }
import test_tabs { css }
import server/scenarios { TestClient, becomes_true, checkpoint, wait }
import ./account { joined, signed_in }
import ./branches
import ./central { chain, queue_for_yoga }
import ./classes { list_class, remove_class, resize }
import ./closures { closed, day, reschedule_to }
import ./demand
import ./main { play }
import ./matching { preview_of }
import ./northgate
import ./people { Promotion, id_of, promote }
import ./progress
import ./publishing { publishing, withdrawing }
import ./rankings { choosing, ranker }
import ./region { Region, at, go_to }
import ./regulars { add_to_list, listing_of, redate, regular, removal }
import ./rosters

// What a member is shown of their closure while they're ranking.
pub fn ballot_of(member: TestClient) -> Ballot {
  :choosing(ballot) = copy member.send(Server.mine.list())[0].standing else panic("they can't rank")
  ballot
}

// The same, once it's published.
pub fn result_of(member: TestClient) -> Result {
  :decided(told) =
    copy member.send(Server.mine.list())[0].standing else panic("they have no result")
  told
}

// The names of the classes that a member is waiting for.
pub fn awaited_by(member: TestClient) -> List<Text> {
  result_of(member).missed.map(it => Text(it.slot.name))
}

// The names of the classes that they can take.
pub fn open_to(member: TestClient) -> List<Text> {
  result_of(member).with_room.map(it => Text(it.slot.name))
}

test "a member signs up, and sees their date once it's recorded" with scenarios, test_tabs {
  play(() => {
    region = northgate.set_up()
    _ = regular(region, "bo", "2018-01-01")
    tab = joined("ann").open_tab("/")
    expect not tab.is_visible("Yoga")
    tab.click("I'm a regular at Northgate")
    expect tab.texts(css(".about strong")) == ["Spin", "Yoga", "Boxing"]
    expect tab.is_visible("We're looking up when you joined.")

    office = region.regional.open_tab("/closures/{region.closure}/members")
    expect office.has_text(css(".alert"), "1 person has signed up")
    expect office.has_text(css("tbody tr:first-child"), "ann@example.com")
    office.type("When ann joined", "2019-09-02")
    office.click("Save when ann joined")
    expect office.count(css(".alert")) == 0
    expect becomes_true(15s, () => tab.is_visible("You've been a member since Sep 2, 2019."))

    tab.click("I don't need a class")
    expect tab.has_text(css("dialog"), "After Wednesday, Mar 10, you can't sign up again.")
    tab.click("Leave")
    expect tab.is_visible("I'm a regular at Northgate")
    expect region.regional.send(Server.regulars.list(region.closure)).regulars.size == 1
  })
}

test "after the day to rank by, a member is warned before leaving, and told who can add them"
    with scenarios, test_tabs {
  play(() => {
    region = northgate.set_up()
    ann = regular(region, "ann", "2018-01-01")
    reschedule_to(region, closed("2027-03-15", "2027-04-26", rank_by: "2027-02-28"))
    ann.send(Server.mine.sign_up(region.closure))  // A repeat changes nothing, so it's accepted.
    tab = ann.open_tab("/")
    tab.click("I don't need a class")
    expect tab.has_text(css("dialog"), "Sign-ups have closed, so you can't sign up again.")
    tab.click("Leave")
    expect tab.is_visible("Sign-ups have closed")
      and not tab.is_visible("I'm a regular at Northgate")
    expect tab.has_text(css("main"), "The regional manager can still add you.")
  })
}

test "sign-ups close after the day to rank by, and reopen if that's moved" with scenarios {
  play(() => {
    region = central.set_up(closed("2027-03-01", "2027-03-29", rank_by: "2027-01-09"))
    (di, ed, signing_up) = (joined("di"), joined("ed"), Server.mine.sign_up(region.closure))
    di.send(signing_up)

    wait(24h)
    (previewed, since) = (preview_of(region), checkpoint())
    expect ed.send(signing_up) fails e and e.message.starts_with("Sign-ups have closed")
    expect preview_of(region) == previewed
    di.send(choosing(region, "Yoga"))
    add_to_list(region, "ed", "2020-01-01")

    di.send(Server.mine.leave(region.closure))
    expect di.send(signing_up) fails e and e.message.starts_with("Sign-ups have closed")
    wait(1m)
    expect since.outgoing_calls("MAIL di@example.com").is_empty()

    reschedule_to(region, closed("2027-03-01", "2027-03-29", rank_by: "2027-01-12"))
    di.send(signing_up)
    expect listing_of(region, "di").joined is none
  })
}

test "no refusal says that join dates are closed" with scenarios {
  play(() => {
    region = central.published(queue_for_yoga)
    expect joined("flo").send(Server.mine.sign_up(region.closure)) fails e
      and e.message
        == "Places have been published. Sign-ups and rankings are closed unless the regional manager withdraws them."
  })
}

test "signing up again keeps the date that was recorded" with scenarios {
  play(() => {
    region = northgate.set_up()
    ann = regular(region, "ann", "2018-01-01")
    ann.send(Server.mine.sign_up(region.closure))
    expect ballot_of(ann).joined?.year == 2018
  })
}

test "a manager can't sign up, and nobody can once the gym has reopened" with scenarios, test_tabs {
  play(() => {
    (region, _) = (northgate.set_up(), joined("ann"))
    expect region.max.send(Server.mine.list()).is_empty()
    expect region.max.send(Server.mine.sign_up(region.closure)) fails e and e.kind is :forbidden

    _ = go_to(at("2027-04-26T09:00:00Z"), region)
    ann = signed_in("ann")
    expect ann.open_tab("/").is_visible("Every gym is open")
    expect ann.send(Server.mine.sign_up(region.closure)) fails e
      and e.message.starts_with("The gym has reopened")
  })
}

test "a member's own closure comes first, and its ranking is kept apart from another's"
    with scenarios, test_tabs {
  play(() => {
    region = northgate.set_up()
    later = region.regional.send(
      Server.closures.add(region.branch_id("Hilltop"), closed("2027-06-01", "2027-07-01"))
    )
    ann = joined("ann")
    ann.send(Server.mine.sign_up(later))
    tab = ann.open_tab("/")
    expect tab.texts(css("h1")) == ["While Hilltop is closed", "While Northgate is closed"]
    expect tab.is_visible("No classes yet")
    expect ann.send(Server.rankings.add(later, region.class_id("Yoga"))) fails e
      and e.kind is :not_found
    expect region.regional.send(Server.regulars.list(region.closure)).regulars.is_empty()
  })
}

// ## A member who is made a manager

test "a member who is made a manager can't read what's made from their own list's rankings"
    with scenarios {
  play(() => {
    region = northgate.set_up()
    closure = region.closure
    ann = ranker(region, "ann", "2020-01-01", ["Yoga"])
    _ = ranker(region, "bo", "2010-01-01", ["Spin", "Boxing"])
    promote(region, "ann", each(Promotion.all))
    stage = each("ranking", "published", "over")
    if stage != "ranking" { region.regional.send(publishing(region)) }
    (publish, withdraw) = (publishing(region), withdrawing(region))
    if stage == "over" { _ = go_to(at("2027-04-26T09:00:00Z"), region) }

    promoted = if stage == "over" { signed_in("ann") } else { ann }
    expect promoted.send(Server.demand.most_wanted(closure)) fails e and e.kind is :forbidden
    expect promoted.send(Server.rosters.all(closure)) fails e and e.kind is :forbidden
    expect promoted.send(Server.matching.preview(closure)) fails e and e.kind is :forbidden
    expect promoted.send(Server.matching.current_obstacle(closure)) fails e and e.kind is :forbidden
    expect promoted.send(Server.regulars.list(closure)) fails e and e.kind is :forbidden
    expect promoted.send(Server.progress.disabled_holders(closure)) fails e and e.kind is :forbidden
    expect promoted.send(publish) fails e and e.kind is :forbidden
    expect promoted.send(withdraw) fails e and e.kind is :forbidden
    expect promoted.send(Server.progress.of(closure)) is none
  })
}

type Meddling = backdate_self | redate_rival | remove_rival | add_friend | reschedule | cancel

test "a member who is made a regional manager can't change their own list or its closure"
    with scenarios {
  play(() => {
    region = northgate.set_up()
    closure = region.closure
    ann = ranker(region, "ann", "2020-01-01", ["Yoga"])
    _ = ranker(region, "bo", "2010-01-01", ["Yoga"])
    promote(region, "ann", :to_regional_manager)
    (notice, before) = (ann.send(Server.closures.managed(closure)), preview_of(region))
    shortening = Edit.of(notice.schedule, closed("2027-03-15", "2027-03-16"))
    reply = match each(Meddling.all) {
      :backdate_self => ann.post_call(redate(region, "ann", "1999-01-01"))
      :redate_rival => ann.post_call(redate(region, "bo", "2026-01-01"))
      :remove_rival => ann.post_call(removal(region, "bo"))
      :add_friend =>
        ann.post_call(Server.regulars.add(closure, "Cy", "cy@example.com", day("1999-01-01")))
      :reschedule => ann.post_call(Server.closures.reschedule(closure, shortening))
      :cancel => ann.post_call(Server.closures.cancel(Seen.of(notice)))
    }

    expect reply.status() == 403 and reply.contains("You're on this closure's list")
    expect preview_of(region) == before and ann.send(Server.closures.managed(closure)) == notice
  })
}

test "a member who is made a manager still ranks, lists classes and oversees other closures"
    with scenarios, test_tabs {
  play(() => {
    region = northgate.set_up()
    ann = regular(region, "ann", "2020-01-01")
    promote(region, "ann", each(Promotion.all))
    later =
      region.regional.send(Server.closures.add(region.open_gym, closed("2027-06-01", "2027-07-01")))
    expect ann.send(Server.demand.most_wanted(later)).is_empty()
    ann.send(choosing(region, "Yoga"))

    tab = ann.open_tab("/")
    expect tab.texts(css(".choice strong")) == ["Yoga"]
    expect tab.count(css(".closure-card")) == 2 and tab.count(css(".closure-card dl")) == 1
    tab.click("Northgate closure")
    expect tab.has_text(css(".alert"), "You're on this closure's list")
    expect tab.texts(css("[role=tab]")) == ["Overview", "Classes"]
    expect not tab.is_visible("Change this closure")
    tab.click("Classes")
    expect tab.is_enabled("List a class")

    ann.send(Server.mine.leave(region.closure))
    expect becomes_true(15s, () => tab.is_visible("Most wanted"))
    expect ann.send(Server.mine.sign_up(region.closure)) fails e and e.kind is :forbidden
  })
}

test "a manager who is on the list can't change a class once places are published"
    with scenarios, test_tabs {
  play(() => {
    region = central.published(chain)
    cy = signed_in("cy")
    region.regional.send(match each(Promotion.all) {
      :to_branch_manager => Server.branches.appoint(region.open_gym, "cy", "cy@example.com")
      :to_regional_manager =>
        Server.people.set_role(id_of(region.regional, "cy"), :regional_manager)
    })

    as_cy = Region { ..region, max: cy }
    expect resize(region, cy, "Spin", 2) fails e and e.message.contains("on this closure's list")
    expect list_class(as_cy, "Barre", :sunday) fails e
      and e.message.contains("on this closure's list")
    expect remove_class(as_cy, "Aqua") fails e and e.message.contains("on this closure's list")

    tab = cy.open_tab("/closures/{region.closure}/classes")
    expect tab.has_text(css(".alert"), "only its other managers can change its classes")
    expect tab.count(css(".timetable button")) == 0 and not tab.is_visible("List a class")
  })
}
