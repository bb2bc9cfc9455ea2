// The matching. Members choose in turn, from the longest membership to the newest, and each takes
// their favorite class that still has room. So nobody gains by ranking dishonestly, or early.
import time
import ./fairness { Applicant, Placement, Places, admitted_to }
import ./rows { Regular }

// The id and join date of everyone who has one, in the order that they were listed.
pub fn in_listed_order(regulars: [((Text, Text), Regular)]) -> List<(Text, time.Date)> {
  claim if regulars.all_distinct(it => it.0.1) { result.all_distinct(it => it.0) }
  claim every (id, joined) in result {
    any (key, regular) in regulars { key.1 == id and regular.joined == joined }
  }

  claim every (key, regular) in regulars {
    if regular.joined is not none {
      any (id, _) in result { key.1 == id }
    }
  }

  listed = regulars.sorted_by(it => it.1.listed_at)
  listed.filter_map(((key, regular)) => (copy key.1, try regular.joined))
}

// Returns everyone's placement, in the order of their turns. Members who joined on the same day
// keep the order that they're given in.
pub fn place_all(applicants: [Applicant], places: Places) -> List<Placement> {
  claim is_permutation(result.map(it => it.applicant), applicants)
  claim fairness.is_fair(result, places)

  // These are the harms, worded without the helpers that `is_fair` uses. Nobody arrives to find no
  // space for them, and nobody stays at home while a class that they'd attend has some.
  claim every id: Text {
    result.count(it => it.class_id == id) <= (places.get(id) else 0)
  }

  claim every placed in result {
    placed.class_id is not none or every id in placed.applicant.choices {
      result.count(it => it.class_id == id) == (places.get(id) else 0)
    }
  }

  take_turns(applicants.sorted_by(it => it.joined), places)
}

fn take_turns(queue: [Applicant], places: Places) -> List<Placement> {
  proved require every i in 0..queue.size {
    every j in 0..i { queue[j].joined <= queue[i].joined }
  }

  claim result.map(it => it.applicant) == queue
  claim fairness.is_fair(result, places)

  var placements = List<Placement>(), room = copy places
  for turn, applicant in queue {
    invariant placements.map(it => it.applicant) == queue[..turn]
    invariant every id: Text {
      (room.get(id) else 0) + admitted_to(id, placements) == (places.get(id) else 0)
    }

    invariant every placed in placements { fairness.is_chosen(placed, places) }
    invariant every placed in placements { fairness.has_no_complaint(placed, placements, places) }

    class_id = first_with_room(applicant.choices, room)
    if class_id is some(id) { room[id] = (room.get(id) else 0) - 1 }
    placements.push(Placement { applicant, class_id })
  }

  placements
}

fn first_with_room(choices: [Text], room: Places) -> Text? {
  choices.first_where(id => (room.get(id) else 0) > 0)
}
