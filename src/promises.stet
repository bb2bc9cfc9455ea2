// Rules 1 to 8 of NOTES.md, in terms of the saved rows. Only proofs use this. Keep it
// apart from the code that it judges, so that one slip can't change both.
import time
import tzdata
import zone { Zone }
import server/members { Members }
import server/private_rows
import ./region_time { RegionTime }
import ./state { State }

// Each member's class, or none if they're unplaced.
pub type Matching = Map<Text, Text?>

// The time in the region's zone, which is UTC unless it's set.
pub spec fn clock(db: State, now: Moment) -> RegionTime {
  RegionTime { zone: tzdata.load(db.time_zone) else Zone.new_utc(), now }
}

pub spec fn today(db: State, now: Moment) -> time.Date { clock(db, now).zone.to_local(now).date }

// There's such a closure, and its gym hasn't reopened.
pub spec fn is_yet_to_reopen(db: State, closure_id: Text, now: Moment) -> Bool {
  db.closures.row(closure_id) is some(closure) and today(db, now) < closure.schedule.reopens_on
}

pub spec fn is_fair(db: State, closure_id: Text, matching: Matching) -> Bool {
  has_just_the_listed(db, closure_id, matching)
    and every class_id: Text {
      admitted(matching, class_id) <= spare(db, closure_id, class_id)
    }
    and every member_id, given in matching {
      is_content(db, closure_id, matching, member_id, given)
    }
}

// Nobody is overlooked, nobody is slipped in, and everyone has a join date.
pub spec fn has_just_the_listed(db: State, closure_id: Text, matching: Matching) -> Bool {
  every id: Text {
    if db.regulars.row((closure_id, id)) is some(regular) {
      matching.has(id) and regular.joined is not none
    } else {
      not matching.has(id)
    }
  }
}

// Whether its classes, members and rankings can still be changed.
pub spec fn is_open(db: State, closure_id: Text, now: Moment) -> Bool {
  is_yet_to_reopen(db, closure_id, now) and not db.is_published(closure_id)
}

// Whether a matching can be published, given a current preview.
pub spec fn is_ready(db: State, accounts: Members, closure_id: Text, now: Moment) -> Bool {
  is_open(db, closure_id, now)
    and db.regulars.count_in(:under(closure_id)) > 0
    and db.classes.count_in(:under(closure_id)) > 0
    and are_all_dated(db, closure_id)
    and do_all_meet(db, closure_id, now)
    and are_all_enabled(db, accounts, closure_id)
}

pub spec fn are_all_enabled(db: State, accounts: Members, closure_id: Text) -> Bool {
  every id: Text {
    if db.regulars.row((closure_id, id)) is not none { accounts.get(id)?.disabled != true }
  }
}

pub spec fn do_all_meet(db: State, closure_id: Text, now: Moment) -> Bool {
  db.closures.row(closure_id) is some(closure) and every id: Text {
    if db.classes.row((closure_id, id)) is some(class) {
      closure.schedule.meets(class.slot, clock(db, now))
    }
  }
}

pub spec fn are_all_dated(db: State, closure_id: Text) -> Bool {
  every id: Text {
    if db.regulars.row((closure_id, id)) is some(regular) { regular.joined is not none }
  }
}

// The member ranked their class, and any that they prefer is full of members who joined no later.
pub spec fn is_content(
  db: State,
  closure_id: Text,
  matching: Matching,
  member_id: Text,
  given: Text?,
) -> Bool {
  ranking = ranking_of(db, closure_id, member_id)
  (if given is some(class_id) { ranking.has(class_id) }) and every wanted: Text {
    if prefers(ranking, wanted, given) {
      admitted(matching, wanted) >= spare(db, closure_id, wanted)
        and every other_id, theirs in matching {
          theirs != wanted or joined_no_later(db, closure_id, other_id, member_id)
        }
    }
  }
}

// Of two members who joined on the same day, whoever was listed first doesn't prefer the other's
// class.
pub spec fn settles_ties(db: State, closure_id: Text, matching: Matching) -> Bool {
  every first_id, given in matching {
    every second_id, theirs in matching {
      if db.regulars.row((closure_id, first_id)) is some(first)
          and db.regulars.row((closure_id, second_id)) is some(second)
          and first.joined == second.joined
          and first.listed_at < second.listed_at
          and theirs is some(wanted) {
        not prefers(ranking_of(db, closure_id, first_id), wanted, given)
      }
    }
  }
}

// Whether `wanted` comes before `given`. Any ranked class is better than none.
pub spec fn prefers(ranking: [Text], wanted: Text, given: Text?) -> Bool {
  given != wanted and ranking.first_where(it => it == wanted or given == it) == wanted
}

pub spec fn joined_no_later(db: State, closure_id: Text, first_id: Text, second_id: Text) -> Bool {
  db.regulars.row((closure_id, first_id))?.joined is some(first)
    and db.regulars.row((closure_id, second_id))?.joined is some(second)
    and first <= second
}

pub spec fn admitted(matching: Matching, class_id: Text) -> Int {
  matching.values().count(given => given == class_id)
}

// A class that has been removed has no places.
pub spec fn spare(db: State, closure_id: Text, class_id: Text) -> Int {
  if db.classes.row((closure_id, class_id)) is some(class) { class.offer.places } else { 0 }
}

// A class that has been removed drops out of it.
pub spec fn ranking_of(db: State, closure_id: Text, member_id: Text) -> [Text] {
  stored = db.rankings.row((closure_id, member_id)) else return []
  ranking = stored.read(private_rows.read_as(member_id)) else return []
  ranking.choices.filter(id => db.classes.row((closure_id, id)) is not none)
}

// Whether the closure's matching, and all that it's made from, are the same in both.
pub spec fn is_unchanged(a: State, b: State, closure_id: Text) -> Bool {
  identical(a.publications.row(closure_id), b.publications.row(closure_id)) and every id: Text {
    identical(a.regulars.row((closure_id, id)), b.regulars.row((closure_id, id)))
      and identical(a.classes.row((closure_id, id)), b.classes.row((closure_id, id)))
      and identical(a.rankings.row((closure_id, id)), b.rankings.row((closure_id, id)))
  }
}

// ## Under a published matching

// Who holds which class in the closure's latest matching. It's empty if there has been none.
pub spec fn saved_matching(db: State, closure_id: Text) -> Matching {
  saved = db.publications.row(closure_id) else return Map()
  saved.class_ids
}

// A change that leaves the matching published leaves it settled, if it was.
pub spec fn stays_settled(before: State, after: State, closure_id: Text, now: Moment) -> Bool {
  if is_published_and_settled(before, closure_id, now)
      and after.published(closure_id) is some(saved) {
    is_settled(after, closure_id, saved.class_ids, now)
  }
}

// The same for a change of time zone, which asks less of the matching beforehand.
pub spec fn is_settled_anew(before: State, after: State, closure_id: Text, now: Moment) -> Bool {
  if before.published(closure_id) is some(was)
      and before.closures.row(closure_id) is not none
      and is_in_order(before, closure_id, was.class_ids) {
    after.published(closure_id) is some(saved)
      and is_settled(after, closure_id, saved.class_ids, now)
  }
}

// `State.invariants` proves that there's never a stray ranking.
pub spec fn is_published_and_settled(db: State, closure_id: Text, now: Moment) -> Bool {
  db.published(closure_id) is some(saved)
    and is_settled(db, closure_id, saved.class_ids, now)
    and has_no_stray_ranking(db, closure_id)
}

pub spec fn has_no_stray_ranking(db: State, closure_id: Text) -> Bool {
  every id: Text {
    if db.regulars.row((closure_id, id)) is none { db.rankings.row((closure_id, id)) is none }
  }
}

// What's left of `is_fair` once a class may have stopped meeting, with ties settled too.
pub spec fn is_settled(db: State, closure_id: Text, matching: Matching, now: Moment) -> Bool {
  db.closures.row(closure_id) is not none
    and is_in_order(db, closure_id, matching)
    and every member_id: Text {
      every class_id: Text {
        if waits_for(db, closure_id, matching, member_id, class_id) {
          not can_admit(db, closure_id, matching, class_id, now)
        }
      }
    }
}

// No class exceeds its places, each member ranked their own, and nobody has jumped the queue.
pub spec fn is_in_order(db: State, closure_id: Text, matching: Matching) -> Bool {
  has_just_the_listed(db, closure_id, matching)
    and (every class_id: Text {
      admitted(matching, class_id) <= spare(db, closure_id, class_id)
    })
    and (every id: Text {
      if matching.get(id) is some(some(class_id)) { ranking_of(db, closure_id, id).has(class_id) }
    })
    and keeps_turns(db, closure_id, matching)
}

// Everyone in a class is ahead of everyone who is waiting for it.
pub spec fn keeps_turns(db: State, closure_id: Text, matching: Matching) -> Bool {
  every holder_id: Text {
    every waiter_id: Text {
      if matching.get(holder_id) is some(some(class_id))
          and waits_for(db, closure_id, matching, waiter_id, class_id) {
        is_ahead(db, closure_id, holder_id, waiter_id)
      }
    }
  }
}

// Had the member joined on this day, they'd wait for the class of nobody behind them, and nobody
// ahead of them would wait for theirs.
pub spec fn fits_in_line(
  db: State,
  closure_id: Text,
  matching: Matching,
  member_id: Text,
  day: time.Date,
) -> Bool {
  every other_id: Text {
    if other_id != member_id and db.regulars.row((closure_id, other_id))?.joined is some(theirs) {
      if day < theirs or (day == theirs and was_listed_first(db, closure_id, member_id, other_id)) {
        not wants_class_of(db, closure_id, matching, member_id, other_id)
      } else {
        not wants_class_of(db, closure_id, matching, other_id, member_id)
      }
    }
  }
}

spec fn wants_class_of(
  db: State,
  closure_id: Text,
  matching: Matching,
  waiter_id: Text,
  holder_id: Text,
) -> Bool {
  matching.get(holder_id) is some(some(class_id))
    and waits_for(db, closure_id, matching, waiter_id, class_id)
}

pub spec fn waits_for(
  db: State,
  closure_id: Text,
  matching: Matching,
  member_id: Text,
  class_id: Text,
) -> Bool {
  matching.get(member_id) is some(given)
    and prefers(ranking_of(db, closure_id, member_id), class_id, given)
}

// The line goes by join date, and then by who was listed first. Ids only settle a tie in both.
pub spec fn is_ahead(db: State, closure_id: Text, first_id: Text, second_id: Text) -> Bool {
  db.regulars.row((closure_id, first_id)) is some(first)
    and db.regulars.row((closure_id, second_id)) is some(second)
    and first.joined is some(first_day)
    and second.joined is some(second_day)
    and (first_day < second_day
      or (first_day == second_day and was_listed_first(db, closure_id, first_id, second_id)))
}

pub spec fn was_listed_first(db: State, closure_id: Text, first_id: Text, second_id: Text) -> Bool {
  db.regulars.row((closure_id, first_id)) is some(first)
    and db.regulars.row((closure_id, second_id)) is some(second)
    and (first.listed_at < second.listed_at
      or (first.listed_at == second.listed_at and first_id < second_id))
}

pub spec fn can_admit(
  db: State,
  closure_id: Text,
  matching: Matching,
  class_id: Text,
  now: Moment,
) -> Bool {
  meets(db, closure_id, class_id, now)
    and admitted(matching, class_id) < spare(db, closure_id, class_id)
}

pub spec fn meets(db: State, closure_id: Text, class_id: Text, now: Moment) -> Bool {
  db.closures.row(closure_id) is some(closure)
    and db.classes.row((closure_id, class_id)) is some(class)
    and closure.schedule.meets(class.slot, clock(db, now))
}

// Everyone has the class that they had, or else one that they were waiting for and that meets.
pub spec fn only_moves_up(
  db: State,
  closure_id: Text,
  was: Matching,
  matching: Matching,
  now: Moment,
) -> Bool {
  every id: Text {
    matching.get(id) == was.get(id)
      or (matching.get(id) is some(some(class_id))
        and waits_for(db, closure_id, was, id, class_id)
        and meets(db, closure_id, class_id, now))
  }
}
