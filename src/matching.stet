// The regional manager's preview of a closure's matching.
import time
import server/backend { Now, Staff, User }
import server/members { Members }
import ./access
import ./account
import ./classes { ListedClass }
import ./closures
import ./fairness { Placement, Places }
import ./gathering
import ./private_rankings
import ./promises { Matching }
import ./seniority
import ./state { State, Version, database }

// What one member gets. `choice` counts from 1, among the classes that are still on offer.
pub data Turn {
  key member_id: Text,
  name: Text,
  joined: time.Date,
  ranked_count: Int,
  class: ListedClass?,
  choice: Int?,
  former_class: Text?,  // what they had in a matching that was withdrawn, if this differs
}

pub data Preview {
  version: Version,
  published_at: Moment?,
  turns: List<Turn>,  // from the longest membership to the newest
  spare_places: Int,
}

// It has one turn for each member of the matching and no others, with the class that they're given.
pub spec fn Preview.shows(self, matching: Matching) -> Bool {
  @turns.all_distinct(it => it.member_id)
    and (every turn in @turns { matching.get(turn.member_id) == some(turn.class?.id) })
    and (every id, _ in matching {
      any turn in @turns { turn.member_id == id }
    })
}

// Once the matching is published, this shows the places as they're saved.
export query preview(staff: Staff, db: State, closure_id: Text) -> Preview {
  claim if succeeds {
    access.is_unlisted_manager(db, User.of_staff(staff), closure_id)
  }

  claim if succeeds { result.version == db.version(closure_id) }
  claim if succeeds and not db.is_published(closure_id) {
    work_out(staff, db, closure_id) returns placements
      and result.turns.size == placements.size
      and every i, turn in result.turns {
        turn.member_id == placements[i].applicant.id and turn.class?.id == placements[i].class_id
      }
  }

  claim if succeeds
      and db.published(closure_id) is some(saved)
      and promises.has_just_the_listed(db, closure_id, saved.class_ids) {
    result.shows(saved.class_ids)
  }

  published = db.published(closure_id)
  var placements = work_out(staff, db, closure_id)
  _ = closures.find(db, closure_id)
  if published is some(saved) {
    for edit placement in placements { placement.class_id = saved.class_of(placement.applicant.id) }
  }

  Preview {
    version: db.version(closure_id),
    published_at: published?.at,
    turns: placements.map(it => describe(db, closure_id, it)),
    spare_places: places(db, closure_id).values().sum(),
  }
}

// What publishing saves.
pub fn to_save(staff: Staff, db: State, closure_id: Str) -> Matching {
  proved require promises.are_all_dated(db, closure_id)
  claim succeeds == access.is_unlisted_manager(db, User.of_staff(staff), closure_id)
  claim if succeeds { promises.is_fair(db, closure_id, result) }
  claim if succeeds { promises.settles_ties(db, closure_id, result) }
  claim if succeeds { promises.keeps_turns(db, closure_id, result) }
  claim if succeeds and not db.is_published(closure_id) {
    if preview(staff, db, closure_id) returns shown { shown.shows(result) }
  }

  placements = work_out(staff, db, closure_id)
  matching = Map.of(placements, it => (copy it.applicant.id, copy it.class_id))
  proof gathering.judges_agree(db, closure_id, matching, placements, places(db, closure_id))
  proof gathering.ties_are_settled(db, closure_id, matching, placements)
  matching
}

pub fn work_out(staff: Staff, db: State, closure_id: Str) -> List<Placement> {
  claim if succeeds {
    every placed in result { gathering.is_as_saved(db, closure_id, placed.applicant) }
  }

  claim if succeeds { result.all_distinct(it => it.applicant.id) }
  claim if succeeds {
    every id: Text {
      if db.regulars.row((closure_id, id))?.joined is not none {
        any placed in result { placed.applicant.id == id }
      }
    }
  }

  claim if succeeds { fairness.is_fair(result, places(db, closure_id)) }
  claim if succeeds { fairness.keeps_turns(result) }
  claim if succeeds {
    every later in 0..result.size {
      every earlier in 0..later {
        result[earlier].applicant.joined <= result[later].applicant.joined
      }
    }
  }

  claim if succeeds {
    gathering.is_in_line(db, closure_id, result.map(it => it.applicant))
  }

  applicants = private_rankings.applicants(db, staff, closure_id)
  placements = seniority.place_all(applicants, places(db, closure_id))
  prove placements.map(it => it.applicant).all_distinct(it => it.id)
  placements
}

fn places(db: State, closure_id: Str) -> Places {
  claim gathering.are_as_saved(db, closure_id, result)

  Map.of(
    state.rows_of(db.classes, closure_id),
    ((key, class)) => (copy key.1, Size(class.offer.places)),
  )
}

fn describe(db: State, closure_id: Str, placement: Placement) -> Turn {
  claim if succeeds {
    result.member_id == placement.applicant.id and result.class?.id == placement.class_id
  }

  applicant = placement.applicant
  choices = applicant.choices
  Turn {
    member_id: applicant.id,
    name: account.name_of(db, applicant.id),
    joined: applicant.joined,
    ranked_count: choices.size,
    class: if placement.class_id is some(id) { classes.get(db, closure_id, id) } else { none },
    choice: choices.find_where(id => placement.class_id == id).map(at => at + 1),
    former_class: former_class(db, closure_id, placement),
  }
}

fn former_class(db: State, closure_id: Str, placement: Placement) -> Text? {
  earlier = try db.publications.get(closure_id)
  id = try earlier.class_of(placement.applicant.id)
  if placement.class_id == id { return none }
  class = db.classes.get((closure_id, id)) else return "a class that was removed"
  Text(class.slot.name)
}

// Why the matching can't be published, with a line for each reason. Only a query that doesn't take
// `db` can see whose account is disabled, and a claim can't call one. So this isn't in `preview`.
export query current_obstacle(staff: Staff, now: Now, closure_id: Text) -> Text? {
  db = database.state()
  access.check_oversees(db, User.of_staff(staff), closure_id)
  obstacle(db, database.members(), closure_id, now)
}

pub fn obstacle(db: State, accounts: Members, closure_id: Str, now: Moment) -> Text? {
  claim (succeeds and result is none) == promises.is_ready(db, accounts, closure_id, now)

  if closures.change_refusal(db, closure_id, now) is some(reason) { return reason }

  reasons = missing_inputs(db, closure_id)
    + members_in_the_way(db, accounts, closure_id)
    + classes_in_the_way(db, closure_id, now)
  if reasons.is_empty() { none } else { reasons.join("\n") }
}

fn missing_inputs(db: State, closure_id: Str) -> List<Text> {
  regulars = state.rows_of(db.regulars, closure_id)
  undated = regulars.count(it => it.1.joined is none)
  prove (undated == 0) == promises.are_all_dated(db, closure_id)
  if undated > 0 {
    return [
      "{undated.with_noun("member has", "members have")} no join date. Record it, or take them off the list, before you publish.",
    ]
  }

  if regulars.is_empty() { return ["There's nobody on the list of members yet."] }
  if db.classes.count_under(closure_id) == 0 { return ["No classes have been listed yet."] }
  []
}

fn members_in_the_way(db: State, accounts: Members, closure_id: Str) -> List<Text> {
  claim result.is_empty() == promises.are_all_enabled(db, accounts, closure_id)

  disabled = state.rows_of(db.regulars, closure_id)
    .count(((key, _)) => accounts.get(key.1)?.disabled == true)
  if disabled == 0 { return [] }
  [
    "{disabled.with_noun("member's account is", "members' accounts are")} disabled. Enable them under People, or take them off the list, before you publish.",
  ]
}

fn classes_in_the_way(db: State, closure_id: Str, now: Moment) -> List<Text> {
  claim (succeeds and result.is_empty()) == promises.do_all_meet(db, closure_id, now)

  classes.ended(db, closure_id, now).map(id => {
    class = classes.get(db, closure_id, id)
    "{class.describe()}, no longer meets while the gym is closed. Remove it, or change the dates, before you publish."
  })
}
