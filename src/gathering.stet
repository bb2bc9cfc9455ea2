// Ties fairness.stet, which judges plain values, to promises.stet, which is about the saved rows.
// Only proofs use this.
import ./fairness { Applicant, Placement, Places }
import ./promises { Matching }
import ./state { State }

pub spec fn is_as_saved(db: State, closure_id: Text, applicant: Applicant) -> Bool {
  db.regulars.row((closure_id, applicant.id))?.joined == applicant.joined
    and applicant.choices == promises.ranking_of(db, closure_id, applicant.id)
}

pub spec fn are_as_saved(db: State, closure_id: Text, places: Places) -> Bool {
  every id: Text {
    (places.get(id) else 0) == promises.spare(db, closure_id, id)
      and places.has(id) == (db.classes.row((closure_id, id)) is not none)
  }
}

// Those who joined on the same day are in the order that they were listed.
pub spec fn is_in_line(db: State, closure_id: Text, applicants: [Applicant]) -> Bool {
  every later in 0..applicants.size {
    every earlier in 0..later {
      applicants[earlier].joined != applicants[later].joined
        or promises.was_listed_first(db, closure_id, applicants[earlier].id, applicants[later].id)
    }
  }
}

// It has everyone on the list who has a join date, as they're saved.
pub spec fn has_all_dated(db: State, closure_id: Text, applicants: [Applicant]) -> Bool {
  (every applicant in applicants { is_as_saved(db, closure_id, applicant) }) and every id: Text {
    if db.regulars.row((closure_id, id))?.joined is not none {
      any applicant in applicants { applicant.id == id }
    }
  }
}

// The two have the same members, in the same order, with the same classes.
pub spec fn lists(placements: [Placement], matching: Matching) -> Bool {
  entries = matching.entry_list()
  placements.size == entries.size and every i, placed in placements {
    placed.applicant.id == entries[i].key and placed.class_id == entries[i].value
  }
}

pub proof fn judges_agree(
  db: State,
  closure_id: Text,
  matching: Matching,
  placements: [Placement],
  places: Places,
) {
  require promises.has_just_the_listed(db, closure_id, matching)
  require lists(placements, matching) and are_as_saved(db, closure_id, places)
  require every placed in placements { is_as_saved(db, closure_id, placed.applicant) }
  claim fairness.is_fair(placements, places) == promises.is_fair(db, closure_id, matching)

  prove placements.map(it => it.class_id) == matching.values()
  prove every id: Text {
    fairness.admitted_to(id, placements) == promises.admitted(matching, id)
  }

  prove every placed in placements {
    (fairness.is_chosen(placed, places) and fairness.has_no_complaint(placed, placements, places))
      == promises.is_content(db, closure_id, matching, placed.applicant.id, placed.class_id)
  } by {
    preferences_agree(placed)
    prove fairness.is_chosen(placed, places)
      == if placed.class_id is some(id) { placed.applicant.choices.has(id) } else { true }
    prove every wanted: Text {
      placements.all(
        other => other.class_id != wanted or other.applicant.joined <= placed.applicant.joined
      )
        == every other_id, theirs in matching {
          theirs != wanted
            or promises.joined_no_later(db, closure_id, other_id, placed.applicant.id)
        }
    }
  }
}

pub proof fn ties_are_settled(
  db: State,
  closure_id: Text,
  matching: Matching,
  placements: [Placement],
) {
  require lists(placements, matching) and fairness.keeps_turns(placements)
  require is_in_line(db, closure_id, placements.map(it => it.applicant))
  require every placed in placements { is_as_saved(db, closure_id, placed.applicant) }
  require every later in 0..placements.size {
    every earlier in 0..later {
      placements[earlier].applicant.joined <= placements[later].applicant.joined
    }
  }

  claim promises.settles_ties(db, closure_id, matching)
  claim promises.keeps_turns(db, closure_id, matching)

  prove every placed in placements {
    every wanted: Text {
      fairness.preferred(placed).has(wanted)
        == promises.prefers(placed.applicant.choices, wanted, placed.class_id)
    }
  } by {
    preferences_agree(placed)
  }
}

proof fn preferences_agree(placed: Placement) {
  claim every wanted: Text {
    fairness.preferred(placed).has(wanted)
      == promises.prefers(placed.applicant.choices, wanted, placed.class_id)
  }
}
