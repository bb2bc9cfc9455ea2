// The small region that most scenes are set in.
import time
import server/scenarios { TestClient, checkpoint, wait }
import ../share/week { Weekday }
import ./account { signed_in }
import ./branches { add_branch, manager_of }
import ./classes
import ./closures { add_closure }
import ./rows { Offer, Slot }

// Northgate is closing. Max manages Quay, which has yoga and spin, and Hilltop has boxing. The
// texts are ids.
pub data Region {
  regional: TestClient,
  max: TestClient,
  closure: Text,
  northgate: Text,
  quay: Text,
  hilltop: Text,
  yoga: Text,    // 1 place
  spin: Text,    // 2 places
  boxing: Text,  // 4 places
}

pub fn set_up() -> Region {
  regional = signed_in("admin")
  northgate = add_branch(regional, "Northgate")
  (quay, hilltop) = (add_branch(regional, "Quay"), add_branch(regional, "Hilltop"))
  (closure, manager) = (add_closure(regional, northgate), manager_of(regional, quay, "max"))
  boxing =
    regional.send(Server.classes.add(closure, hilltop, slot("Boxing", :saturday, 10), offer(4)))
  yoga = manager.send(Server.classes.add(closure, quay, slot("Yoga", :tuesday, 18), offer(1)))
  spin = manager.send(Server.classes.add(closure, quay, slot("Spin", :tuesday, 7), offer(2)))
  Region { regional, max: manager, closure, northgate, quay, hilltop, yoga, spin, boxing }
}

pub fn slot(name: Str, weekday: Weekday, hour: Int) -> Slot {
  Slot { name, weekday, starts: time.TimeOfDay.of(hour, 0, 0) else never, minutes: 45 }
}

pub fn offer(places: Int) -> Offer { Offer { places, instructor: "", note: "" } }

pub fn at(text: Str) -> Moment { time.parse(text) else panic("that isn't a time") }

// Waits until that moment, and signs the managers in again, since their sessions may have ended.
// Members have to sign in again too.
pub fn go_to(moment: Moment, region: Region) -> Region {
  wait(Duration.from_ms(moment.ms() - checkpoint().at))
  Region { ..region, regional: signed_in("admin"), max: signed_in("max") }
}
