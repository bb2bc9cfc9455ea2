// Checks a matching against the saved rankings, dates and places, as it's published and whenever it
// changes. It gathers those itself, so that a slip in how the others gather them is caught too.
import time
import server/private_rows
import ./fairness { Applicant, Placement, Places }
import ./gathering
import ./promises { Matching }
import ./region_time { RegionTime }
import ./rows { Publication }
import ./state { State }

pub fn is_fair(db: State, closure_id: Str, publication: Publication) -> Bool {
  claim result == promises.is_fair(db, closure_id, publication.class_ids)

  matching = publication.class_ids
  placements = placements_in(db, closure_id, matching) else return false
  listed = db.regulars.all().under(closure_id).keys()
  if not listed.all(key => matching.has(key.1)) { return false }

  places = places_of(db, closure_id)
  proof gathering.judges_agree(db, closure_id, matching, placements, places)
  fairness.is_fair(placements, places)
}

// Whether it's still fair, once places have changed hands and classes may have stopped meeting.
// This runs on every such change, so it goes down the line once, and doesn't compare each pair.
pub fn is_settled(db: State, closure_id: Str, publication: Publication, clock: RegionTime) -> Bool {
  closure = db.closures.get(closure_id) else return false
  placements = placements_in(db, closure_id, publication.class_ids) else return false
  if placements.size != db.regulars.count_under(closure_id) { return false }

  var line = placements.map(it => (turn_of(db, closure_id, it.applicant), copy it))
  line.sort_with((a, b) => a.0 < b.0)
  var wanted = Set<Text>(), taken = Map<Text, Int>()
  for (_, placed) in line {
    if placed.class_id is some(id) {
      if wanted.has(id) or not placed.applicant.choices.has(id) { return false }
      taken.increment(id)
    }

    for id in fairness.preferred(placed) { wanted.add(id) }
  }

  state.rows_of(db.classes, closure_id).all(((key, class)) => {
    free = class.offer.places - (taken.get(key.1) else 0)
    is_wasted = wanted.has(key.1) and closure.schedule.meets(class.slot, clock)
    free == 0 or (free > 0 and not is_wasted)
  })
}

fn turn_of(db: State, closure_id: Str, applicant: Applicant) -> (time.Date, Moment, Text) {
  regular = db.regulars.get((closure_id, applicant.id)) else panic("`placements_in` found them")
  (applicant.joined, regular.listed_at, copy applicant.id)
}

// Whether the member's ranking has `given` above `held`.
pub fn prefers(db: State, closure_id: Str, id: Str, given: Text?, held: Text?) -> Bool {
  claim result
    == (given is some(class_id)
      and promises.prefers(promises.ranking_of(db, closure_id, id), class_id, held))

  wanted = given else return false
  held != wanted
    and choices_of(db, closure_id, id).first_where(it => it == wanted or held == it) == wanted
}

// Returns none if it has someone who isn't on the list, or has no join date.
fn placements_in(db: State, closure_id: Str, matching: Matching) -> List<Placement>? {
  claim (result is not none)
    == every id, _ in matching { db.regulars.row((closure_id, id))?.joined is not none }
  claim if result is some(placements) {
    gathering.lists(placements, matching)
      and every placed in placements { gathering.is_as_saved(db, closure_id, placed.applicant) }
  }

  var placements = List<Placement>()
  for id, class_id in matching {
    joined = try db.regulars.get((closure_id, id))?.joined
    applicant = Applicant { id, joined, choices: choices_of(db, closure_id, id) }
    placements.push(Placement { applicant, class_id })
  }

  placements
}

fn places_of(db: State, closure_id: Str) -> Places {
  claim gathering.are_as_saved(db, closure_id, result)

  classes = state.rows_of(db.classes, closure_id)
  Map.of(classes, ((key, class)) => (copy key.1, Size(class.offer.places)))
}

fn choices_of(db: State, closure_id: Str, id: Str) -> List<Text> {
  claim result == promises.ranking_of(db, closure_id, id)

  stored = db.rankings.get((closure_id, id)) else return []
  ranking = stored.read(private_rows.read_as(id)) else return []
  ranking.choices.filter(class_id => db.classes.has((closure_id, class_id)))
}
