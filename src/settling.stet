// Shows that each kind of change under a published matching leaves it in order, so that passing
// places on then leaves it settled. Only proofs use this.
import server/private_rows
import ./promises { Matching, admitted, prefers, ranking_of, saved_matching, spare, waits_for }
import ./state { State }

// One member's row, ranking or class has changed, and nothing else in the closure.
spec fn differ_in_member(a: State, b: State, closure_id: Text, member_id: Text) -> Bool {
  a.time_zone == b.time_zone
    and identical(a.closures, b.closures)
    and identical(a.classes, b.classes)
    and every id: Text {
      id == member_id
        or (identical(a.regulars.row((closure_id, id)), b.regulars.row((closure_id, id)))
          and identical(a.rankings.row((closure_id, id)), b.rankings.row((closure_id, id)))
          and saved_matching(a, closure_id).get(id) == saved_matching(b, closure_id).get(id))
    }
}

// They keep their turn and wait for nothing new. Any new class of theirs had room, so nobody was
// waiting for it.
spec fn is_modest(a: State, b: State, closure_id: Text, member_id: Text, now: Moment) -> Bool {
  (was, matching) = (saved_matching(a, closure_id), saved_matching(b, closure_id))
  (if b.regulars.row((closure_id, member_id)) is some(regular) {
    matching.has(member_id)
      and regular.joined is not none
      and (a.regulars.row((closure_id, member_id)) == regular
        or (not was.has(member_id) and matching.get(member_id) == some(none)))
  } else {
    not matching.has(member_id)
  })
    and (every id: Text {
      if waits_for(b, closure_id, matching, member_id, id) {
        waits_for(a, closure_id, was, member_id, id)
      }
    })
    and (if matching.get(member_id) is some(some(id)) {
      ranking_of(b, closure_id, member_id).has(id)
        and (was.get(member_id) == some(some(id))
          or promises.can_admit(a, closure_id, was, id, now))
    })
    and every id: Text { admitted(matching, id) <= spare(a, closure_id, id) }
}

pub proof fn member_changes(a: State, b: State, closure_id: Text, member_id: Text, now: Moment) {
  spec (was, matching) = (saved_matching(a, closure_id), saved_matching(b, closure_id))
  spec was_settled = promises.is_published_and_settled(a, closure_id, now)

  require if was_settled { differ_in_member(a, b, closure_id, member_id) }
  require if was_settled { is_modest(a, b, closure_id, member_id, now) }

  claim if was_settled { promises.is_in_order(b, closure_id, matching) }
  claim if was_settled and every id: Text { admitted(matching, id) >= admitted(was, id) } {
    promises.is_settled(b, closure_id, matching, now)
  }

  if not was_settled { return }
  prove every id: Text {
    id == member_id or ranking_of(a, closure_id, id) == ranking_of(b, closure_id, id)
  }

  prove every id: Text {
    every class_id: Text {
      if waits_for(b, closure_id, matching, id, class_id) {
        waits_for(a, closure_id, was, id, class_id)
      }
    }
  }
}

// One member's join date has changed, so only the turns can have been upset.
pub proof fn date_changes(a: State, b: State, closure_id: Text, member_id: Text, now: Moment) {
  spec matching = saved_matching(a, closure_id)
  spec was_settled = promises.is_published_and_settled(a, closure_id, now)

  require if was_settled {
    identical(b, State { ..a, regulars: b.regulars })
      and a.regulars.differs_only_at(b.regulars, (closure_id, member_id))
      and a.regulars.row((closure_id, member_id)) is some(was)
      and b.regulars.row((closure_id, member_id)) is some(regular)
      and regular.listed_at == was.listed_at
      and regular.joined is not none
  }

  claim if was_settled and b.regulars.row((closure_id, member_id))?.joined is some(day) {
    fits = promises.fits_in_line(a, closure_id, matching, member_id, day)
    promises.has_just_the_listed(b, closure_id, matching)
      and promises.keeps_turns(b, closure_id, matching) == fits
      and promises.is_settled(b, closure_id, matching, now) == fits
  }

  if not was_settled { return }
  prove every id: Text {
    ranking_of(a, closure_id, id) == ranking_of(b, closure_id, id)
  }
}

// The closure's dates or message have changed, so a class may have come to meet again.
pub proof fn schedule_changes(a: State, b: State, closure_id: Text, now: Moment) {
  spec matching = saved_matching(a, closure_id)
  spec was_settled = promises.is_published_and_settled(a, closure_id, now)

  require identical(b, State { ..a, closures: b.closures })

  claim if was_settled { promises.is_in_order(b, closure_id, matching) }
  claim if was_settled
      and a.closures.row(closure_id)?.schedule is some(was)
      and b.closures.row(closure_id)?.schedule is some(schedule)
      and ((schedule.closes_on, schedule.reopens_on) == (was.closes_on, was.reopens_on)
        or not promises.is_yet_to_reopen(b, closure_id, now)) {
    promises.is_settled(b, closure_id, matching, now)
  }

  if not was_settled { return }
  prove identical(promises.clock(a, now), promises.clock(b, now))
  prove every id: Text {
    ranking_of(a, closure_id, id) == ranking_of(b, closure_id, id)
  }
}

// One class has been listed, changed or removed, and it has places for all who are in it.
pub proof fn class_changes(a: State, b: State, closure_id: Text, class_id: Text, now: Moment) {
  spec matching = saved_matching(a, closure_id)
  spec was_settled = promises.is_published_and_settled(a, closure_id, now)

  require if was_settled {
    identical(b, State { ..a, classes: b.classes })
      and a.classes.differs_only_at(b.classes, (closure_id, class_id))
      and admitted(matching, class_id) <= spare(b, closure_id, class_id)
  }

  claim if was_settled { promises.is_in_order(b, closure_id, matching) }
  claim if was_settled and b.classes.row((closure_id, class_id)) is none {
    promises.is_settled(b, closure_id, matching, now)
  }

  if not was_settled { return }
  prove every id: Text {
    (if matching.get(id) is some(some(held)) { ranking_of(b, closure_id, id).has(held) })
      and every wanted: Text {
        if waits_for(b, closure_id, matching, id, wanted) {
          waits_for(a, closure_id, matching, id, wanted)
            or (wanted == class_id and a.classes.row((closure_id, class_id)) is none)
        }
      }
  } by {
    (before, after) = (ranking_of(a, closure_id, id), ranking_of(b, closure_id, id))
    if (a.classes.row((closure_id, class_id)) is none)
        == (b.classes.row((closure_id, class_id)) is none) {
      prove before == after
    } else if matching.get(id) is some(held) {
      prove held != class_id
      if a.classes.row((closure_id, class_id)) is none {
        drops_out(b, a, closure_id, id, class_id)
      } else {
        drops_out(a, b, closure_id, id, class_id)
      }

      dropping_keeps_order(before, class_id, held)
      dropping_keeps_order(after, class_id, held)
    }
  }

  prove if a.classes.row((closure_id, class_id)) is none {
    every id: Text { matching.get(id) != some(some(class_id)) }
  }
}

proof fn drops_out(a: State, b: State, closure_id: Text, member_id: Text, class_id: Text) {
  require identical(a.rankings, b.rankings)
  require every id: Text {
    (b.classes.row((closure_id, id)) is not none)
      == (a.classes.row((closure_id, id)) is not none and id != class_id)
  }

  claim ranking_of(b, closure_id, member_id)
    == ranking_of(a, closure_id, member_id).filter(it => it != class_id)

  stored = a.rankings.row((closure_id, member_id)) else return
  ranking = stored.read(private_rows.read_as(member_id)) else return
  filters_twice(
    ranking.choices,
    id => a.classes.row((closure_id, id)) is not none,
    id => id != class_id,
    id => b.classes.row((closure_id, id)) is not none,
  )
}

proof fn filters_twice(
  ids: [Text],
  first: fn(Text) -> Bool,
  second: fn(Text) -> Bool,
  both: fn(Text) -> Bool,
) {
  require every id in ids { both(id) == (first(id) and second(id)) }
  claim ids.filter(first).filter(second) == ids.filter(both)

  if ids.size > 0 {
    prove ids == [ids[0]] + ids[1..]
    filters_twice(ids[1..], first, second, both)
  }
}

pub proof fn dropping_keeps_order(ranking: [Text], dropped: Text, held: Text?) {
  require held != dropped
  claim every id: Text {
    prefers(ranking.filter(it => it != dropped), id, held)
      == (id != dropped and prefers(ranking, id, held))
  }

  if ranking.size > 0 {
    prove ranking == [ranking[0]] + ranking[1..]
    dropping_keeps_order(ranking[1..], dropped, held)
  }
}

// What `ranking` becomes when `taken` is put just above `held`, which is at `at` among the others.
pub proof fn goes_above(ranking: [Text], taken: Text, held: Text?, at: Int) {
  spec others = ranking.filter(id => id != taken)

  require held != taken and 0 <= at <= others.size
  require every id: Text { others[..at].has(id) == prefers(others, id, held) }

  spec changed = others[..at] + [taken] + others[at..]
  claim every id: Text { changed.has(id) == (id == taken or ranking.has(id)) }
  claim changed.filter(id => id != taken) == others
  claim every id: Text {
    prefers(changed, id, taken) == (id != taken and prefers(ranking, id, held))
  }

  dropping_keeps_order(ranking, taken, held)
  filter_all(others[..at], id => id != taken)
  filter_all(others[at..], id => id != taken)
  prove others == others[..at] + others[at..]
  prove every id: Text { prefers(changed, id, taken) == others[..at].has(id) }
}
