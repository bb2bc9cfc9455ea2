// The set-up for scenes that start on Monday 2027-03-01, two weeks before Northgate closes.
import server/scenarios { TestClient }
import ./account { signed_in }
import ./branches { add_branch, manager_of }
import ./classes
import ./closures { add_closure }
import ./rankings { ranker }
import ./region { Region, offer, slot }

// Max manages Quay, which has one place in Tuesday's 18:00 Yoga and two in its 07:00 Spin. Hilltop
// has four in Saturday's 10:00 Boxing.
pub fn set_up() -> Region {
  regional = signed_in("admin")
  northgate = add_branch(regional, "Northgate")
  (quay, hilltop) = (add_branch(regional, "Quay"), add_branch(regional, "Hilltop"))
  (closure, manager) = (add_closure(regional, northgate), manager_of(regional, quay, "max"))
  _ = regional.send(Server.classes.add(closure, hilltop, slot("Boxing", :saturday, 10), offer(4)))
  _ = manager.send(Server.classes.add(closure, quay, slot("Yoga", :tuesday, 18), offer(1)))
  _ = manager.send(Server.classes.add(closure, quay, slot("Spin", :tuesday, 7), offer(2)))
  Region { regional, max: manager, closure, closing_gym: northgate, open_gym: quay }
}

pub data Cast { ann: TestClient, bo: TestClient, cy: TestClient, di: TestClient, ed: TestClient }

// Ann takes the one place in yoga, and Bo and Cy fill spin. So Di gets neither, and Ed has ranked
// nothing. They're listed newest first, so that the order can't pass for seniority.
pub fn five_members(region: Region) -> Cast {
  ed = ranker(region, "ed", "2026-05-01", [])
  di = ranker(region, "di", "2024-02-29", ["Spin", "Yoga"])
  cy = ranker(region, "cy", "2021-11-15", ["Spin"])
  bo = ranker(region, "bo", "2016-07-04", ["Yoga", "Spin", "Boxing"])
  ann = ranker(region, "ann", "2009-01-20", ["Yoga", "Boxing"])
  Cast { ann, bo, cy, di, ed }
}
