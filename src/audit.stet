// Checks a matching that's being published against the saved rankings, dates and places. It gathers
// those itself, so that a slip in how matching.stet gathers them is caught too.
import server/private_rows
import ./fairness { Applicant, Placement, Places }
import ./gathering
import ./promises { Matching }
import ./rows { Publication }
import ./state { State }

pub fn is_fair(db: State, closure_id: Str, publication: Publication) -> Bool {
  claim result == promises.is_fair(db, closure_id, publication.class_ids)

  matching = publication.class_ids
  placements = placements_in(db, closure_id, matching) else return false
  listed = db.regulars.all().under(closure_id).keys()
  if not listed.all(key => matching.has(key.1)) { return false }

  places = places_of(db, closure_id)
  proof gathering.judges_agree(db, closure_id, matching, placements, places)
  fairness.is_fair(placements, places)
}

// Returns none if it has someone who isn't on the list, or has no join date.
fn placements_in(db: State, closure_id: Str, matching: Matching) -> List<Placement>? {
  claim (result is not none)
    == every id, _ in matching { db.regulars.row((closure_id, id))?.joined is not none }
  claim if result is some(placements) {
    gathering.lists(placements, matching)
      and every placed in placements { gathering.is_as_saved(db, closure_id, placed.applicant) }
  }

  var placements = List<Placement>()
  for id, class_id in matching {
    joined = try db.regulars.get((closure_id, id))?.joined
    applicant = Applicant { id, joined, choices: choices_of(db, closure_id, id) }
    placements.push(Placement { applicant, class_id })
  }

  placements
}

fn places_of(db: State, closure_id: Str) -> Places {
  claim gathering.are_as_saved(db, closure_id, result)

  classes = state.rows_of(db.classes, closure_id)
  Map.of(classes, ((key, class)) => (copy key.1, Size(class.offer.places)))
}

fn choices_of(db: State, closure_id: Str, id: Str) -> List<Text> {
  claim result == promises.ranking_of(db, closure_id, id)

  stored = db.rankings.get((closure_id, id)) else return []
  ranking = stored.read(private_rows.read_as(id)) else return []
  ranking.choices.filter(class_id => db.classes.has((closure_id, class_id)))
}
