// Raising a class's places under a published matching moves people for good, so the page asks
// first.
import test_tabs { BrowserTab, css }
import server/scenarios { wait }
import ./central { chain, queue_for_spin }
import ./classes { resize, seen_class }
import ./main { play }
import ./matching { outcome }
import ./member_mail { from_now_on, recipients }
import ./publishing { publishing, withdrawing }
import ./rankings { ranker }
import ./region { Region }

const edit_yoga = "Edit Yoga, Sat 10:00 AM at North"

fn yoga_places(region: Region) -> Int { seen_class(region, "Yoga").value.offer.places }

fn is_asking(tab: BrowserTab) -> Bool { tab.is_visible("Raise places") }

test "a manager is asked before raising a class's places, and canceling changes nothing"
    with scenarios, test_tabs {
  play(() => {
    region = central.published(queue_for_spin)
    (since, tab) = (from_now_on(), region.max.open_tab("/closures/{region.closure}/classes"))
    tab.click(edit_yoga)
    tab.type("Spare places", "22")
    tab.click("Save")
    expect tab.is_visible("Raise Yoga from 1 place to 22?")
    expect tab.is_visible("Anyone who's waiting for it moves in at once, and can't be moved back.")
    tab.click(css("dialog:not(.form-dialog) button", text: "Cancel"))
    expect recipients(since).is_empty()
    expect yoga_places(region) == 1

    tab.type("Spare places", "2")
    tab.click("Save")
    tab.click("Raise places")
    expect outcome(region) == ["bo: Spin", "cy: Yoga", "di: Yoga", "flo: -"]

    tab.click(edit_yoga)
    tab.type("Instructor", "Ines")
    tab.click("Save")
    expect not is_asking(tab) and tab.is_visible("North · with Ines")

    region.regional.send(withdrawing(region))
    tab.reload()
    tab.click(edit_yoga)
    tab.type("Spare places", "5")
    tab.click("Save")
    expect not is_asking(tab) and yoga_places(region) == 5
  })
}

test "more places are filled at once, and a class keeps those that are taken"
    with scenarios, test_tabs {
  play(() => {
    region = central.published(chain)
    since = from_now_on()
    tab = region.max.open_tab("/closures/{region.closure}/classes")
    for (places, is_raised, is_accepted) in [
      (3, true, true), (2, false, false), (4, true, true), (3, false, true),
    ] {
      tab.click("Edit Yoga, Sat 10:00 AM at North")
      tab.type("Spare places", "{places}")
      tab.click("Save")
      if is_raised { tab.click("Raise places") }
      expect is_accepted != tab.is_visible("3 of its places are taken, so it can't have fewer.")
      if not is_accepted { tab.click("Cancel") }
    }

    expect outcome(region) == ["ann: Yoga", "bo: Yoga", "cy: Spin", "di: Yoga"]
    expect recipients(since) == ["bo", "cy", "di"]
  })
}

type Stage = open | published | withdrawn | published_unseen

// Yoga has two places. For `published_unseen`, the page has yet to hear that it's published.
test "places never rise under a published matching without a yes, and no other edit asks"
    with scenarios, test_tabs {
  (stage, places, instructor) = (each(Stage.all), each(1, 2, 3), each("", "Ines"))
  play(() => {
    region = central.set_up()
    resize(region, region.max, "Yoga", 2)
    _ = ranker(region, "bo", "2012-01-01", ["Yoga"])
    if stage is :published | :withdrawn { region.regional.send(publishing(region)) }
    if stage is :withdrawn { region.regional.send(withdrawing(region)) }

    tab = region.max.open_tab("/closures/{region.closure}/classes")
    tab.click(edit_yoga)
    tab.type("Spare places", "{places}")
    tab.type("Instructor", instructor)
    if stage is :published_unseen {
      tab.set_network(:late_request(5s))
      tab.click("Save")
      region.regional.send(publishing(region))
      tab.set_network(:ok)
      wait(20s)
    } else {
      tab.click("Save")
    }

    if places > 2 and stage is :published | :published_unseen {
      expect yoga_places(region) == 2
      if stage is :published_unseen { tab.click("Save") }
      tab.click("Raise places")
    }

    expect not is_asking(tab) and yoga_places(region) == places
    expect seen_class(region, "Yoga").value.offer.instructor == instructor
  })
}

test "a yes doesn't count if someone else has changed the places since the question"
    with scenarios, test_tabs {
  play(() => {
    region = central.published(queue_for_spin)
    resize(region, region.regional, "Yoga", 5)
    tab = region.max.open_tab("/closures/{region.closure}/classes")
    tab.click(edit_yoga)
    tab.type("Spare places", "6")
    tab.click("Save")
    resize(region, region.regional, "Yoga", 2)
    wait(each(0s, 15s))
    tab.click("Raise places")
    expect yoga_places(region) == 2
  })
}
