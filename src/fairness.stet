// What makes a matching fair. This only judges a matching, and seniority.stet makes one. Keep the
// two apart, so that one slip can't change both.
import time

// `choices` has the ids of the classes that they'd attend, with their favorite first.
pub data Applicant { id: Text, joined: time.Date, choices: List<Text> }

pub data Placement { applicant: Applicant, class_id: Text? }

// The spare places of each class, by its id.
pub type Places = Map<Text, Size>

pub fn is_fair(placements: [Placement], places: Places) -> Bool {
  places.all((class_id, spare) => admitted_to(class_id, placements) <= spare)
    and placements.all(it => is_chosen(it, places) and has_no_complaint(it, placements, places))
}

pub fn admitted_to(class_id: Text, placements: [Placement]) -> Size {
  placements.count(it => it.class_id == class_id)
}

// A member's class is one that they ranked, and that's on offer.
pub fn is_chosen(placement: Placement, places: Places) -> Bool {
  class_id = placement.class_id else return true
  placement.applicant.choices.has(class_id) and places.has(class_id)
}

// Every class that the member would rather have is full, of members who joined no later.
pub fn has_no_complaint(placement: Placement, placements: [Placement], places: Places) -> Bool {
  joined = placement.applicant.joined
  preferred(placement).all(wanted => {
    admitted_to(wanted, placements) >= (places.get(wanted) else 0)
      and placements.all(other => other.class_id != wanted or other.applicant.joined <= joined)
  })
}

// The classes that a member ranked above their own, or all of them if they're unplaced.
pub fn preferred(placement: Placement) -> [Text] {
  spec ranked = placement.applicant.choices
  claim result.size <= ranked.size and result == ranked[..result.size]
  claim every id in result { placement.class_id != id }
  claim result.size == ranked.size or placement.class_id == ranked[result.size]

  choices = placement.applicant.choices
  choices[..choices.find_where(it => placement.class_id == it) else choices.size]
}

// Nobody prefers a class that was given to someone further down the list.
pub spec fn keeps_turns(placements: [Placement]) -> Bool {
  every later in 0..placements.size {
    every earlier in 0..later {
      if placements[later].class_id is some(id) { not preferred(placements[earlier]).has(id) }
    }
  }
}
