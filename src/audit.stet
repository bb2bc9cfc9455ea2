// Checks a matching that's being published against the saved rankings, dates and places. It gathers
// those itself, so that a slip in how matching.stet gathers them is caught too.
import server/private_rows
import ./fairness { Applicant, Placement, Places }
import ./rows { Publication }
import ./state { State }

pub fn is_fair(db: State, closure_id: Str, publication: Publication) -> Bool {
  var placements = List<Placement>()
  for row in db.regulars.all().under(closure_id) {
    id = row.key().1
    joined = row.value().joined else return false
    class_id = publication.class_ids.get(id) else return false
    applicant = Applicant { id, joined, choices: choices_of(db, closure_id, id) }
    placements.push(Placement { applicant, class_id })
  }

  var places: Places = Map()
  for row in db.classes.all().under(closure_id) { places[row.key().1] = row.value().offer.places }

  placements.size == publication.class_ids.size and fairness.is_fair(placements, places)
}

fn choices_of(db: State, closure_id: Str, id: Str) -> List<Text> {
  stored = db.rankings.get((closure_id, id)) else return []
  stored.read(private_rows.read_as(id))?.choices else []
}
