import calls { CallError }
import test_tabs { css }
import server/scenarios { TestClient, checkpoint }
import ../share/week { Weekday }
import ./account { joined }
import ./central { dates }
import ./closures { closed, reschedule_to }
import ./main { play }
import ./member_mail { newest_mail }
import ./northgate
import ./publishing { publishing }
import ./rankings { ranker }
import ./region { Region, at, go_to, offer, slot }

pub fn seen_class(region: Region, name: Str) -> Seen<ListedClass> {
  all = region.regional.send(Server.classes.list(region.closure)).classes
  Seen.of((all.first_where(it => it.class.slot.name == name) else panic("there's no {name}")).class)
}

// Max lists it at his branch, with one place.
pub fn list_class(region: Region, name: Str, weekday: Weekday, hour: Int = 10) fails CallError {
  _ = region.max.send(
    Server.classes.add(region.closure, region.open_gym, slot(name, weekday, hour), offer(1))
  )
}

pub fn resize(region: Region, manager: TestClient, name: Str, places: Int) fails CallError {
  class = seen_class(region, name).value
  change = Edit.of(class.offer, offer(places))
  _ = manager.send(Server.classes.update(region.closure, class.id, change, is_confirmed: true))
}

pub fn remove_class(region: Region, name: Str) fails CallError {
  region.max.send(Server.classes.remove(region.closure, seen_class(region, name)))
}

test "a branch manager lists a class, changes its places and removes it" with scenarios, test_tabs {
  play(() => {
    region = northgate.set_up()
    tab = region.max.open_tab("/closures/{region.closure}")
    tab.click("Classes")
    expect tab.is_visible("7 spare places in 3 classes")

    tab.click("List a class")
    expect tab.texts(css("[name=branch_id] option")) == ["Quay"]
    tab.type("Class", "Pilates")
    tab.type("Every", "thursday")
    tab.type("Starts at", "12:30")
    tab.type("Spare places", "0")
    tab.click("List class")
    expect tab.is_visible("Enter a number from 1 to 500.")
    tab.type("Spare places", "5")
    tab.type("Instructor", "Ines")
    tab.click("List class")
    expect tab.texts(css(".timetable h3")) == ["Tuesday", "Thursday", "Saturday"]
    expect tab.texts(css(".about strong")) == ["Spin", "Yoga", "Pilates", "Boxing"]
    expect tab.texts(css(".places")) == ["2 places", "1 place", "5 places", "4 places"]
    expect tab.is_visible("Quay · with Ines")

    tab.click("Edit Pilates, Thu 12:30 PM at Quay")
    tab.type("Spare places", "3")
    tab.click("Save")
    expect tab.is_visible("10 spare places in 4 classes")
    tab.click("Remove Pilates, Thu 12:30 PM at Quay")
    tab.click("Remove")
    expect tab.is_visible("7 spare places in 3 classes")

    // Hilltop's region.class_id("Boxing") has none.
    expect tab.count(css(".timetable button")) == 4
  })
}

test "a class has 1 to 500 places and lasts 5 to 480 minutes" with scenarios, test_tabs {
  (places, minutes, refusals): (Int, Int, List<Text>) = each(
    (501, 45, ["Enter a number from 1 to 500."]),
    (1, 4, ["Enter from 5 to 480 minutes."]),
    (1, 481, ["Enter from 5 to 480 minutes."]),
    (500, 480, []),
    (1, 5, []),
  )
  play(() => {
    region = central.set_up()
    tab = region.max.open_tab("/closures/{region.closure}/classes")
    tab.click("List a class")
    tab.type("Class", "Barre")
    tab.type("Every", "monday")
    tab.type("Starts at", "18:00")
    tab.type("Minutes", "{minutes}")
    tab.type("Spare places", "{places}")
    tab.click("List class")
    expect tab.texts(css(".field-error")) == refusals
    if refusals.is_empty() {
      barre = seen_class(region, "Barre").value
      expect barre.slot == Slot { ..slot("Barre", :monday, 18), minutes }
      expect barre.offer.places == places
    } else {
      expect region.max.send(Server.classes.list(region.closure)).classes.size == 2
    }
  })
}

test "nobody else can list or change a branch's classes" with scenarios {
  play(() => {
    region = northgate.set_up()
    (closure, hilltop, boxing) =
      (region.closure, region.branch_id("Hilltop"), region.class_id("Boxing"))
    for user in [copy region.max, joined("ann")] {
      adding = Server.classes.add(closure, hilltop, slot("Barre", :monday, 9), offer(1))
      expect user.send(adding) fails e and e.kind is :forbidden
      expect user.send(Server.classes.update(closure, boxing, Edit.of(offer(4), offer(9)))) fails e
        and e.kind is :forbidden
      expect user.send(Server.classes.remove(closure, seen_class(region, "Boxing"))) fails e
        and e.kind is :forbidden
    }
  })
}

test "a class can't be listed twice, or at the gym that's closing" with scenarios {
  play(() => {
    region = northgate.set_up()
    Region { regional, closure, closing_gym, open_gym, .. } = region
    same_yoga = slot(" yoga", :tuesday, 18)
    expect regional.send(Server.classes.add(closure, open_gym, same_yoga, offer(1))) fails e
      and e.message.starts_with("That class is already listed.")
    expect regional.send(Server.classes.add(closure, closing_gym, same_yoga, offer(1))) fails e
      and e.message == "That's the gym that's closing."
    _ = regional.send(Server.classes.add(closure, region.branch_id("Hilltop"), same_yoga, offer(1)))
  })
}

test "an edit or a removal from a screen that's behind is refused" with scenarios {
  play(() => {
    region = northgate.set_up()
    Region { regional, closure, .. } = region
    (yoga, as_it_was) = (region.class_id("Yoga"), seen_class(region, "Yoga"))
    _ = region.max.send(Server.classes.update(closure, yoga, Edit.of(offer(1), offer(6))))
    expect regional.send(Server.classes.update(closure, yoga, Edit.of(offer(1), offer(2)))) fails e
      and e.code == "changed_elsewhere"
    expect regional.send(Server.classes.remove(closure, as_it_was)) fails e
      and e.code == "changed_elsewhere"
  })
}

test "no class can be listed once the gym has reopened" with scenarios {
  play(() => {
    Region { max: manager, closure, open_gym, .. } =
      go_to(at("2027-04-26T09:00:00Z"), northgate.set_up())
    expect manager.send(Server.classes.list(closure)).hosts.is_empty()
    expect manager.send(
      Server.classes.add(closure, open_gym, slot("Barre", :monday, 9), offer(1))
    ) fails e and e.message == "The gym has reopened, so this closure can't be changed."
  })
}

test "in a closure of three days, only a class that meets on one of them can be listed"
    with scenarios {
  play(() => {
    region = central.plan(dates("2027-02-01", "2027-02-04"))
    expect list_class(region, "Yoga", :saturday) fails e
      and e.message == "It wouldn't meet, as there's no Saturday left while the gym is closed."
    expect list_class(region, "Barre", :thursday) fails e and e.message.contains("no Thursday")
    list_class(region, "Spin", :monday)
    _ = ranker(region, "ann", "2020-01-01", ["Spin"])
    since = checkpoint()
    region.regional.send(publishing(region))
    mailed = newest_mail("ann", since)
    expect mailed.starts_with("You have a place in Spin")
      and mailed.contains("Its only date is 2027-02-01.")
  })
}

test "the form says why a class wouldn't meet, and the timetable marks one that has stopped"
    with scenarios, test_tabs {
  play(() => {
    region = northgate.set_up()
    tab = region.max.open_tab("/closures/{region.closure}/classes")
    expect tab.count(css(".ended")) == 0

    reschedule_to(region, closed("2027-03-15", "2027-03-18"))
    tab.reload()
    expect tab.texts(css(".ended")) == ["No longer meets"]
    expect tab.count(css("[aria-label=Saturday] .ended")) == 1

    tab.click("List a class")
    tab.type("Class", "Pilates")
    tab.type("Every", "thursday")
    tab.type("Starts at", "12:30")
    tab.type("Spare places", "5")
    tab.click("List class")
    expect tab.is_visible("It wouldn't meet, as there's no Thursday left while the gym is closed.")
  })
}
