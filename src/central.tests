// The set-ups for scenes that start on Saturday 2027-01-09, when Central is due to close.
import server/scenarios { move_clock }
import ../share/week { Weekday }
import ./account { signed_in }
import ./branches { add_branch, manager_of }
import ./classes { list_class }
import ./closures { closed, day }
import ./publishing { publishing }
import ./rankings { ranker }
import ./region { Region, at, go_to }
import ./rows { Schedule }

pub fn dates(closes_on: Str, reopens_on: Str) -> Schedule {
  closed(closes_on, reopens_on, "2027-01-25")
}

pub const four_weeks = dates("2027-03-01", "2027-03-29")

// Max manages North, which has listed no classes yet.
pub fn plan(schedule: Schedule = four_weeks) -> Region {
  move_clock(day("2027-01-09").start_of_day() - day("2027-03-01").start_of_day())
  regional = signed_in("admin")
  (central, north) = (add_branch(regional, "Central"), add_branch(regional, "North"))
  Region {
    regional,
    max: manager_of(regional, north, "max"),
    closure: regional.send(Server.closures.add(central, schedule)),
    closing_gym: central,
    open_gym: north,
  }
}

// North has listed Saturday Yoga and Monday Spin, with one place each.
pub fn set_up(schedule: Schedule = four_weeks) -> Region {
  region = plan(schedule)
  list_class(region, "Yoga", :saturday)
  list_class(region, "Spin", :monday)
  region
}

// ## Published matchings

// Each class has its name, day and hour, and one place. Each member has their name, join date and
// ranking, and they're listed in this order.
pub data Lineup { classes: List<(Text, Weekday, Int)>, members: List<(Text, Text, List<Text>)> }

// Ann gets Yoga, Bo gets Spin, Cy gets Box and Di gets none, so if Ann leaves, they all move up.
// They're listed newest first, so that the order can't pass for seniority.
pub const chain = Lineup {
  classes: [
    ("Yoga", :saturday, 10), ("Spin", :monday, 10), ("Box", :thursday, 10), ("Aqua", :friday, 10),
  ],
  members: [
    ("di", "2020-01-01", ["Yoga", "Box"]),
    ("cy", "2015-01-01", ["Spin", "Box"]),
    ("bo", "2012-01-01", ["Yoga", "Spin"]),
    ("ann", "2010-01-01", ["Yoga", "Box"]),
  ],
}

// Ann gets Yoga and Bo gets Spin. Cy is waiting for both, and Di for Yoga. Aqua has room.
pub const queue_for_yoga = Lineup {
  classes: [("Yoga", :saturday, 10), ("Spin", :monday, 10), ("Aqua", :friday, 10)],
  members: [
    ("ann", "2010-01-01", ["Yoga"]),
    ("bo", "2012-01-01", ["Spin"]),
    ("cy", "2015-06-01", ["Yoga", "Spin"]),
    ("di", "2020-01-01", ["Yoga"]),
  ],
}

// Bo gets Spin and Cy gets Yoga. Cy and Flo are waiting for Spin, and Di for Yoga.
pub const queue_for_spin = Lineup {
  classes: [("Yoga", :saturday, 10), ("Spin", :monday, 10)],
  members: [
    ("bo", "2012-01-01", ["Spin"]),
    ("cy", "2015-01-01", ["Spin", "Yoga"]),
    ("di", "2020-01-01", ["Yoga"]),
    ("flo", "2021-01-01", ["Spin"]),
  ],
}

pub fn published(lineup: Lineup) -> Region {
  region = plan()
  for (name, weekday, hour) in lineup.classes { list_class(region, name, weekday, hour) }
  for (name, since, choices) in lineup.members { _ = ranker(region, name, since, choices) }
  region.regional.send(publishing(region))
  region
}

// It's Tuesday, March 23, so Spin has had its last session.
pub fn in_the_last_week(lineup: Lineup) -> Region {
  go_to(at("2027-03-23T09:00:00Z"), published(lineup))
}
