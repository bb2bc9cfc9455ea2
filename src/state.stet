// What the server saves, and the rules that it follows. Rows are held in memory, and each change is
// synced to a log on disk before the reply is sent.
import time
import uuid
import server/members
import server/private_rows { Private }
import server/saved_state
import server/store
import ./promises
import ./region_time { RegionTime }
import ./roles { Role }
import ./rows { Appointment, Branch, Class, Closure, Publication, Ranking, Regular, UserName }
import ./rules

pub type State {
  pub names: store.Table<Text, UserName> = store.Table(),  // by user
  pub branches: store.Table<Text, Branch> = store.Table(),
  pub managers: store.Table<(Text, Text), Appointment> = store.Table(),  // by user and branch
  pub closures: store.Table<Text, Closure> = store.Table(),
  pub classes: store.Table<(Text, Text), Class> = store.Table(),              // by closure and id
  pub regulars: store.Table<(Text, Text), Regular> = store.Table(),           // by closure and user
  pub rankings: store.Table<(Text, Text), Private<Ranking>> = store.Table(),  // the same
  pub publications: store.Table<Text, Publication> = store.Table(),           // by closure

  // By closure. It goes up when a matching is published or withdrawn, and while none is published,
  // whenever anything that one is made from changes.
  pub revisions: store.Table<Text, Int> = store.Table(),

  // By closure. It's drawn at random for each revision, since restoring the data from a copy takes
  // the revision back, and its numbers then come round again.
  pub stamps: store.Table<Text, Text> = store.Table(),

  // By user. When they last had their own invitation renewed.
  pub renewals: store.Table<Text, Moment> = store.Table(),

  pub time_zone: Text = "",  // the setting TIME_ZONE
}

pub State is store.Tables

pub fn State.clock(self, now: Moment) -> RegionTime {
  claim identical(result, promises.clock(self, now))

  RegionTime(@time_zone, now)
}

pub fn State.today(self, now: Moment) -> time.Date {
  claim result == promises.today(self, now)

  @clock(now).today()
}

pub fn State.revision(self, closure_id: Str) -> Int {
  // The rules and the code both call this, so only this claim would notice a mistake in it.
  claim result == (@revisions.row(closure_id) else 0)

  @revisions.get(closure_id) else 0
}

// What a page sends back, to say which preview or matching it showed. The stamp is none until a
// release that has stamps makes a change.
pub data Version { revision: Int, stamp: Text? }

pub fn State.version(self, closure_id: Str) -> Version {
  claim result.revision == @revision(closure_id) and result.stamp == @stamps.row(closure_id)

  Version { revision: @revision(closure_id), stamp: @stamps.get(closure_id) }
}

// The closure's matching, unless it has none or that has been withdrawn.
pub fn State.published(self, closure_id: Str) -> Publication? {
  claim if @publications.row(closure_id) is some(latest) and not latest.is_withdrawn {
    identical(result, some(latest))
  } else {
    result is none
  }

  publication = try @publications.get(closure_id)
  if publication.is_withdrawn { none } else { publication }
}

pub fn State.is_published(self, closure_id: Str) -> Bool {
  claim result == (@publications.row(closure_id) is some(latest) and not latest.is_withdrawn)

  @published(closure_id) is not none
}

// Puts every preview of this closure's matching out of date. A published matching has none that's
// current, and keeps its revision, so that nothing that members do can hold up withdrawing it.
pub fn State.note_change(edit self, closure_id: Str) {
  if @is_published(closure_id) { return }
  @revisions.put(closure_id, @revision(closure_id) + 1)
  @stamps.put(closure_id, uuid.v4(Random.bytes(16)).text())
}

// A closure's classes or members, in the order of their ids.
pub fn rows_of<V: Copy + Owned>(
  table: store.Table<(Text, Text), V>,
  closure_id: Str,
) -> List<((Text, Text), V)> {
  claim result.size == table.count_in(:under(closure_id))
  claim result.strictly_sorted((a, b) => a.0 < b.0)
  claim every (key, row) in result {
    key.0 == closure_id and identical(table.row((closure_id, key.1)), some(row))
  }

  claim every id: Text {
    if table.row((closure_id, id)) is not none {
      any (key, _) in result { key.1 == id }
    }
  }

  table.all().under(closure_id).to_list()
}

pub const database = saved_state.Database<State>.new()

// Users sign in with an email address that they've shown is theirs. Their session is in a cookie.
pub const store_options: saved_state.Options = saved_state.Options {
  members: members.Options {
    token_transport: :cookie,
    names: :confirmed_emails,
    // This lets one regional manager remove another who has left.
    top_role: Role.regional_manager.rank(),
  },
}

pub State is saved_state.Stored {
  keeps_members = true
  keeps_jobs = true
  staff_role = Role.regional_manager.rank()

  // This runs after every change. If a rule is broken, nothing is saved.
  fn rules(before: State, after: State, edit tx: saved_state.Tx) {
    // A new table won't compile until it's listed here, as a reminder to give it a rule.
    State {
      names: _,
      branches: _,
      managers: _,
      closures: _,
      classes: _,
      regulars: _,
      rankings: _,
      publications: _,
      revisions: _,
      stamps: _,
      renewals: _,
      time_zone: _,
    } = after

    // The proofs at the end need this too, to know that loading the zone comes to an end.
    clock = after.clock(tx.now)

    tx.guard_rule(
      "only the regional manager names someone else",
      rules.may_set_names(before, after, tx),
    )

    // No proof can say that two random draws differ.
    tx.guard_rule("each revision has a new stamp", rules.revisions_are_stamped(before, after))

    // The end of this function proves that no change makes a fair matching unfair.
    tx.guard_rule(
      "a published matching stays fair",
      rules.published_stays_fair(before, after, clock),
    )

    // The rest are also proved of every mutation, including any that's added later.
    kept_spaced = tx.keeps_rule(
      "an invitation is renewed at most once in ten minutes",
      rules.renewals_are_spaced(before, after, tx),
    )
    proved require kept_spaced

    kept_zone = tx.keeps_rule(
      "no user's change sets the time zone",
      before.time_zone == after.time_zone or tx.user_id == "",
    )
    proved require kept_zone

    kept_apart =
      tx.keeps_rule("only one gym is closed at a time", rules.closures_are_apart(before, after))
    proved require kept_apart

    kept_near = tx.keeps_rule(
      "a closure's dates are set within 180 days before today and 1,000 after",
      rules.new_dates_are_near(before, after, clock.today()),
    )
    proved require kept_near

    kept_tidy = tx.keeps_rule(
      "a canceled closure leaves nothing behind",
      rules.nothing_is_left_behind(before, after),
    )
    proved require kept_tidy

    kept_region = tx.keeps_rule(
      "only the regional manager organizes the region",
      rules.may_organize(before, after, tx),
    )
    proved require kept_region

    kept_classes = tx.keeps_rule(
      "only a branch's managers change its classes",
      rules.may_change_classes(before, after, tx),
    )
    proved require kept_classes

    kept_dates = tx.keeps_rule(
      "only the regional manager records when a member joined",
      rules.may_change_list(before, after, tx),
    )
    proved require kept_dates

    kept_impartial = tx.keeps_rule(
      "nobody runs a closure whose list they're on",
      rules.is_run_from_outside(before, after, tx),
    )
    proved require kept_impartial

    kept_line = tx.keeps_rule(
      "nobody's time of listing is backdated or reset",
      rules.places_in_line_are_kept(before, after, tx),
    )
    proved require kept_line

    kept_in_time = tx.keeps_rule(
      "after the day to rank by, only the regional manager puts anyone on the list",
      rules.sign_ups_are_in_time(before, after, tx, clock.today()),
    )
    proved require kept_in_time

    kept_rankings = tx.keeps_rule(
      "only a member changes their own ranking",
      rules.may_change_rankings(before, after, tx),
    )
    proved require kept_rankings

    kept_slots =
      tx.keeps_rule("a class is never renamed or moved", rules.classes_stay_put(before, after))
    proved require kept_slots

    kept_rising =
      tx.keeps_rule("a closure's revision never goes back", rules.revisions_rise(before, after))
    proved require kept_rising

    kept_stamps =
      tx.keeps_rule("a stamp lasts as long as its revision", rules.stamps_last(before, after))
    proved require kept_stamps

    kept_noted = tx.keeps_rule(
      "every change puts earlier previews out of date",
      rules.changes_are_noted(before, after),
    )
    proved require kept_noted

    kept_fair =
      tx.keeps_rule("only a fair matching is published", rules.publications_are_fair(before, after))
    proved require kept_fair

    kept_meeting = tx.keeps_rule(
      "nobody is given a class that doesn't meet",
      rules.given_classes_meet(before, after, clock),
    )
    proved require kept_meeting

    kept_enabled = tx.keeps_rule(
      "no place is given to a disabled member",
      rules.placed_members_are_enabled(before, after, tx),
    )
    proved require kept_enabled

    kept_places = tx.keeps_rule(
      "nobody loses their class or moves to a lower choice, unless they ask to or are taken off",
      rules.places_are_kept(before, after, tx),
    )
    proved require kept_places

    kept_closed = tx.keeps_rule(
      "under a published matching, nobody signs themselves up or is left with no join date",
      rules.published_list_is_closed(before, after, tx),
    )
    proved require kept_closed

    kept_alone = tx.keeps_rule(
      "under a published matching, a correction changes only that one date",
      rules.corrections_stand_alone(before, after),
    )
    proved require kept_alone

    kept_revision = tx.keeps_rule(
      "a published matching keeps its revision",
      rules.published_keeps_revision(before, after),
    )
    proved require kept_revision

    // What those rules are for. revisions.stet and staying_fair.stet go on from here. The `if` only
    // leaves out the tests that break a rule on purpose.
    if not tx.skips_proof {
      proved require every id: Text {
        after.revision(id) > before.revision(id)
          or (after.revision(id) == before.revision(id)
            and (promises.is_unchanged(before, after, id)
              or (before.is_published(id) and after.is_published(id))))
      }

      proved require every id: Text {
        if after.published(id) is some(saved) and not before.is_published(id) {
          promises.is_fair(after, id, saved.class_ids)
            and promises.is_settled(after, id, saved.class_ids, tx.now)
        }
      }

      proved require every id: Text {
        if before.time_zone == after.time_zone {
          promises.stays_settled(before, after, id, tx.now)
            or (promises.is_unchanged(before, after, id)
              and identical(before.closures.row(id), after.closures.row(id)))
        } else {
          promises.is_settled_anew(before, after, id, tx.now)
        }
      }
    }
  }

  // These are proved of every change too, and a release tests them on the rows that it starts with.
  fn invariants(before: State, after: State, edit checks: saved_state.Checks) {
    kept_listed = checks.keeps_rule(
      "a ranking is only kept while its member is on the list",
      rules.rankings_are_of_the_listed(before, after),
    )
    proved require kept_listed
    proved require every id: Text {
      if promises.has_no_stray_ranking(before, id) and checks.have_passed() {
        promises.has_no_stray_ranking(after, id)
      }
    }
  }
}
