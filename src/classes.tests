import calls { CallError }
import test_tabs { css }
import server/scenarios { TestClient }
import ../share/week { Weekday }
import ./account { joined }
import ./closures { closed, reschedule_to }
import ./main { play }
import ./region { Region, at, go_to, offer, set_up, slot }

pub fn seen_class(region: Region, id: Str) -> Seen<ListedClass> {
  all = region.regional.send(Server.classes.list(region.closure)).classes
  Seen.of((all.first_where(it => it.class.id == id) else panic("it isn't listed")).class)
}

// At 10:00 at Max's branch, with one place.
pub fn list_class(region: Region, name: Str, weekday: Weekday) -> Text fails CallError {
  region.max.send(
    Server.classes.add(region.closure, region.quay, slot(name, weekday, 10), offer(1))
  )
}

pub fn resize(region: Region, manager: TestClient, class_id: Text, places: Int) fails CallError {
  change = Edit.of(seen_class(region, class_id).value.offer, offer(places))
  _ = manager.send(Server.classes.update(region.closure, class_id, change, is_confirmed: true))
}

pub fn remove_class(region: Region, class_id: Text) fails CallError {
  region.max.send(Server.classes.remove(region.closure, seen_class(region, class_id)))
}

test "a branch manager lists a class, changes its places and removes it" with scenarios, test_tabs {
  play(() => {
    region = set_up()
    tab = region.max.open_tab("/closures/{region.closure}")
    tab.click("Classes")
    expect tab.is_visible("7 spare places in 3 classes")

    tab.click("List a class")
    expect tab.texts(css("[name=branch_id] option")) == ["Quay"]
    tab.type("Class", "Pilates")
    tab.type("Every", "thursday")
    tab.type("Starts at", "12:30")
    tab.type("Spare places", "0")
    tab.click("List class")
    expect tab.is_visible("Enter a number from 1 to 500.")
    tab.type("Spare places", "5")
    tab.type("Instructor", "Ines")
    tab.click("List class")
    expect tab.texts(css(".timetable h3")) == ["Tuesday", "Thursday", "Saturday"]
    expect tab.texts(css(".about strong")) == ["Spin", "Yoga", "Pilates", "Boxing"]
    expect tab.texts(css(".places")) == ["2 places", "1 place", "5 places", "4 places"]
    expect tab.is_visible("Quay · with Ines")

    tab.click("Edit Pilates, Thu 12:30 PM at Quay")
    tab.type("Spare places", "3")
    tab.click("Save")
    expect tab.is_visible("10 spare places in 4 classes")
    tab.click("Remove Pilates, Thu 12:30 PM at Quay")
    tab.click("Remove")
    expect tab.is_visible("7 spare places in 3 classes")
    expect tab.count(css(".timetable button")) == 4  // Hilltop's boxing has none.
  })
}

test "nobody else can list or change a branch's classes" with scenarios {
  play(() => {
    region = set_up()
    Region { closure, hilltop, boxing, .. } = region
    for user in [copy region.max, joined("ann")] {
      adding = Server.classes.add(closure, hilltop, slot("Barre", :monday, 9), offer(1))
      expect user.send(adding) fails e and e.kind is :forbidden
      expect user.send(Server.classes.update(closure, boxing, Edit.of(offer(4), offer(9)))) fails e
        and e.kind is :forbidden
      expect user.send(Server.classes.remove(closure, seen_class(region, boxing))) fails e
        and e.kind is :forbidden
    }
  })
}

test "a class can't be listed twice, or at the gym that's closing" with scenarios {
  play(() => {
    Region { regional, closure, northgate, quay, hilltop, .. } = set_up()
    same_yoga = slot(" yoga", :tuesday, 18)
    expect regional.send(Server.classes.add(closure, quay, same_yoga, offer(1))) fails e
      and e.message.starts_with("That class is already listed.")
    expect regional.send(Server.classes.add(closure, northgate, same_yoga, offer(1))) fails e
      and e.message == "That's the gym that's closing."
    _ = regional.send(Server.classes.add(closure, hilltop, same_yoga, offer(1)))
  })
}

test "an edit or a removal from a screen that's behind is refused" with scenarios {
  play(() => {
    region = set_up()
    Region { regional, closure, yoga, .. } = region
    as_it_was = seen_class(region, yoga)
    _ = region.max.send(Server.classes.update(closure, yoga, Edit.of(offer(1), offer(6))))
    expect regional.send(Server.classes.update(closure, yoga, Edit.of(offer(1), offer(2)))) fails e
      and e.code == "changed_elsewhere"
    expect regional.send(Server.classes.remove(closure, as_it_was)) fails e
      and e.code == "changed_elsewhere"
  })
}

test "no class can be listed once the gym has reopened" with scenarios {
  play(() => {
    Region { max: manager, closure, quay, .. } = go_to(at("2027-04-26T09:00:00Z"), set_up())
    expect manager.send(Server.classes.list(closure)).hosts.is_empty()
    expect manager.send(
      Server.classes.add(closure, quay, slot("Barre", :monday, 9), offer(1))
    ) fails e and e.message == "The gym has reopened, so this closure can't be changed."
  })
}

test "the form says why a class wouldn't meet, and the timetable marks one that has stopped"
    with scenarios, test_tabs {
  play(() => {
    region = set_up()
    tab = region.max.open_tab("/closures/{region.closure}/classes")
    expect tab.count(css(".ended")) == 0

    reschedule_to(region, closed("2027-03-15", "2027-03-18"))
    tab.reload()
    expect tab.texts(css(".ended")) == ["No longer meets"]
    expect tab.count(css("[aria-label=Saturday] .ended")) == 1

    tab.click("List a class")
    tab.type("Class", "Pilates")
    tab.type("Every", "thursday")
    tab.type("Starts at", "12:30")
    tab.type("Spare places", "5")
    tab.click("List class")
    expect tab.is_visible("It wouldn't meet, as there's no Thursday left while the gym is closed.")
  })
}
