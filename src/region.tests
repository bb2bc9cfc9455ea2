// What every scene of a closure starts from. northgate.tests and central.tests each set one up.
import time
import server/scenarios { TestClient, checkpoint, wait }
import ../share/week { Weekday }
import ./account { signed_in }
import ./branches
import ./classes { seen_class }
import ./rows { Offer, Slot }

// Max manages a branch that stays open. The texts are ids.
pub data Region {
  regional: TestClient,
  max: TestClient,
  closure: Text,
  closing_gym: Text,
  open_gym: Text,  // Max's
}

pub fn Region.branch_id(self, name: Str) -> Text {
  all = @regional.send(Server.branches.list())
  copy (all.first_where(it => it.details.name == name) else panic("there's no {name}")).id
}

pub fn Region.class_id(self, name: Str) -> Text { copy seen_class(self, name).value.id }

pub fn slot(name: Str, weekday: Weekday, hour: Int) -> Slot {
  Slot { name, weekday, starts: time.TimeOfDay.of(hour, 0, 0) else never, minutes: 45 }
}

pub fn offer(places: Int) -> Offer { Offer { places, instructor: "", note: "" } }

pub fn at(text: Str) -> Moment { time.parse(text) else panic("that isn't a time") }

// Waits until that moment, and signs the managers in again, since their sessions may have ended.
// Members have to sign in again too.
pub fn go_to(moment: Moment, region: Region) -> Region {
  wait(Duration.from_ms(moment.ms() - checkpoint().at))
  Region { ..region, regional: signed_in("admin"), max: signed_in("max") }
}
