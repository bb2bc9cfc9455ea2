// The matching. Members choose in turn, from the longest membership to the newest, and each takes
// their favorite class that still has room. So nobody gains by ranking dishonestly, or early.
import time
import ./fairness { Applicant, Placement, Places, admitted_to }
import ./rows { Regular }

pub data Dated { id: Text, joined: time.Date, listed_at: Moment }

// Everyone who has a join date, in the order that they were listed.
pub fn in_listed_order(regulars: [((Text, Text), Regular)]) -> List<Dated> {
  claim if regulars.all_distinct(it => it.0.1) { result.all_distinct(it => it.id) }
  claim every dated in result {
    any (key, regular) in regulars {
      key.1 == dated.id and regular.joined == dated.joined and regular.listed_at == dated.listed_at
    }
  }

  claim every (key, regular) in regulars {
    if regular.joined is not none {
      any dated in result { key.1 == dated.id }
    }
  }

  claim every later in 0..result.size {
    every earlier in 0..later { result[earlier].listed_at <= result[later].listed_at }
  }

  claim if regulars.strictly_sorted((a, b) => a.0.1 < b.0.1) {
    every later in 0..result.size {
      every earlier in 0..later {
        result[earlier].listed_at < result[later].listed_at or result[earlier].id < result[later].id
      }
    }
  }

  dated = regulars.filter_map(((key, regular)) => Dated {
    id: key.1,
    joined: try regular.joined,
    listed_at: regular.listed_at,
  })

  dated.sorted_by(it => it.listed_at)
}

// Returns everyone's placement, in the order of their turns. Members who joined on the same day
// keep the order that they're given in.
pub fn place_all(applicants: [Applicant], places: Places) -> List<Placement> {
  claim is_permutation(result.map(it => it.applicant), applicants)
  claim fairness.is_fair(result, places)
  claim every later in 0..result.size {
    every earlier in 0..later {
      result[earlier].applicant.joined <= result[later].applicant.joined
    }
  }

  claim every later in 0..result.size {
    every earlier in 0..later {
      if result[earlier].applicant.joined == result[later].applicant.joined {
        any j in 0..applicants.size {
          any i in 0..j {
            applicants[i] == result[earlier].applicant and applicants[j] == result[later].applicant
          }
        }
      }
    }
  }

  claim fairness.keeps_turns(result)

  // These are the harms, worded without the helpers that `is_fair` uses. Nobody arrives to find no
  // space for them, and nobody stays at home while a class that they'd attend has some.
  claim every id: Text {
    result.count(it => it.class_id == id) <= (places.get(id) else 0)
  }

  claim every placed in result {
    placed.class_id is not none or every id in placed.applicant.choices {
      result.count(it => it.class_id == id) == (places.get(id) else 0)
    }
  }

  take_turns(applicants.sorted_by(it => it.joined), places)
}

fn take_turns(queue: [Applicant], places: Places) -> List<Placement> {
  proved require every i in 0..queue.size {
    every j in 0..i { queue[j].joined <= queue[i].joined }
  }

  claim result.map(it => it.applicant) == queue
  claim fairness.is_fair(result, places)
  claim fairness.keeps_turns(result)

  var placements = List<Placement>(), room = copy places
  for turn, applicant in queue {
    invariant placements.map(it => it.applicant) == queue[..turn]
    invariant every id: Text {
      (room.get(id) else 0) + admitted_to(id, placements) == (places.get(id) else 0)
    }

    invariant every placed in placements { fairness.is_chosen(placed, places) }
    invariant every placed in placements { fairness.has_no_complaint(placed, placements, places) }
    invariant fairness.keeps_turns(placements)

    class_id = first_with_room(applicant.choices, room)
    if class_id is some(id) { room[id] = (room.get(id) else 0) - 1 }
    placements.push(Placement { applicant, class_id })
  }

  placements
}

fn first_with_room(choices: [Text], room: Places) -> Text? {
  choices.first_where(id => (room.get(id) else 0) > 0)
}
