// A closure of a realistic size. It's also the scene for taking screenshots.
import random
import time
import server/scenarios { TestClient }
import ../share/week { Weekday }
import ./account { joined, signed_in }
import ./branches
import ./classes
import ./closures { closed, day }
import ./main { play }
import ./matching
import ./mine { result_of }
import ./publishing
import ./rankings
import ./regulars
import ./rosters
import ./rows { Offer, Schedule, Slot }

const gyms: List<(Text, Text)> = [
  ("Northgate", "14 Northgate Parade"),
  ("Riverside", "2 Wharf Lane"),
  ("Old Market", "88 Corn Street"),
  ("Hilltop", "Summit Retail Park, Unit 5"),
]

// Each has its name, its gym's position above, its day and time, its places and its instructor.
const timetable: List<(Text, Int, Weekday, Text, Int, Text)> = [
  ("Spin 45", 1, :monday, "18:15", 3, "Dani Okafor"),
  ("Vinyasa Yoga", 2, :tuesday, "19:00", 2, "Priya Raman"),
  ("Body Pump", 3, :monday, "07:00", 4, "Marcus Bell"),
  ("Reformer Pilates", 1, :wednesday, "12:30", 2, "Ines Duarte"),
  ("Boxing Circuits", 2, :thursday, "18:30", 3, "Tom Reilly"),
  ("Aqua Fit", 3, :thursday, "10:00", 6, ""),
  ("Zumba", 1, :saturday, "09:30", 4, "Lucía Vega"),
]

const names = """
  Amara Nwosu,Ben Whitfield,Chloé Martin,Dev Patel,Elena Rossi,Farid Haddad,Grace Kim,Hugo Lindqvist,
  Isla Fraser,Jonas Weber,Keiko Tanaka,Liam O'Connor,Maya Goldberg,Nikos Pappas,Olivia Bennett,
  Pedro Alves,Quinn Harper,Rosa Delgado,Samir Aziz,Tessa van Dijk,Uma Shah,Victor Osei
  """

pub data BusyRegion {
  regional: TestClient,
  manager: TestClient,
  members: List<TestClient>,
  closure: Text,
}

pub fn set_up() -> BusyRegion {
  regional = signed_in("admin")
  gym_ids = gyms.map(((name, address)) => regional.send(Server.branches.add(branches.Details {
    name,
    address,
  })))

  manager = person("Sofia Marsh")
  regional.send(Server.branches.appoint(gym_ids[1], "Sofia Marsh", "sofia@example.com"))
  regional.send(Server.branches.appoint(gym_ids[2], "Will Adeyemi", "will@example.com"))

  message =
    "We're replacing the studio floors and the showers. Your card works at every branch meanwhile."
  schedule = Schedule { ..closed("2027-03-15", "2027-04-26"), message }
  closure = regional.send(Server.closures.add(gym_ids[0], schedule))
  class_ids = timetable.map(((name, gym, weekday, at, places, instructor)) => {
    slot = Slot { name, weekday, starts: time.TimeOfDay.parse(at) else never, minutes: 45 }
    note = if name.contains("Yoga") { "All levels. Bring your own mat." } else { "" }
    regional.send(Server.classes.add(closure, gym_ids[gym], slot, Offer {
      places,
      instructor,
      note,
    }))
  })

  var rng = random.new(7), members = List<TestClient>()
  for listed in names.split(',') {
    name = listed.trim()
    (member, since) = (person(name), day("2008-01-01").plus_days(rng.below(6900)) else never)
    regional.send(Server.regulars.add(closure, name, "{first_name(name)}@example.com", since))
    for _ in 0..rng.below(7) {
      // The smaller of two draws favors the first classes.
      pick = min(rng.below(class_ids.size), rng.below(class_ids.size))
      member.send(Server.rankings.add(closure, class_ids[pick]))
    }

    members.push(member)
  }

  BusyRegion { regional, manager, members, closure }
}

fn first_name(name: Str) -> Text { name.cut(' ').0.lower_ascii().replace("é", "e") }

fn person(name: Str) -> TestClient { joined(first_name(name), full_name: name) }

pub fn BusyRegion.publish(self) {
  version = @regional.send(Server.matching.preview(@closure)).version
  @regional.send(Server.publishing.publish(@closure, version))
}

test "the preview, the rosters and every member's own screen agree" with scenarios {
  play(() => {
    busy = set_up()
    turns = busy.regional.send(Server.matching.preview(busy.closure)).turns
    busy.publish()
    all = busy.manager.send(Server.rosters.all(busy.closure)) else panic("it was published")
    for member in busy.members {
      name = member.send(Server.account.me()).name
      told = result_of(member)
      previewed = turns.first_where(it => it.name == name) else panic("everyone has a turn")
      rostered = all.classes.filter(it => it.attendees.any(attendee => attendee.name == name))
      expect told.place?.class == previewed.class
      expect rostered.size <= 1 and rostered.first()?.class == previewed.class

      // Whatever they missed is full, of members who joined no later.
      for missed in told.missed {
        admitted = turns.filter(it => it.class?.id == missed.id)
        expect admitted.size == missed.offer.places
          and admitted.all(it => it.joined <= previewed.joined)
      }
    }
  })
}
