// Runs generated steps on the server and on a plain model, and compares what everyone is shown and
// mailed. The model is written from SPEC.md and NOTES.md, and calls none of the server's code.
import calls { Edit, Seen }
import time
import server/scenarios { Checkpoint, TestClient, checkpoint, kill, start, wait }
import ./account { joined, signed_in }
import ./classes { remove_class, seen_class }
import ./closures { cancel_closure, closed, day, reschedule_to }
import ./demand
import ./main { play }
import ./matching { preview_of }
import ./member_mail { from_now_on }
import ./mine
import ./northgate
import ./people { set_disabled_for }
import ./places
import ./progress
import ./publishing { withdrawing }
import ./rankings
import ./region { Region, offer }
import ./regulars { redate, removal }
import ./rosters
import ./rows { Schedule }
import ./state { Version }

type Who = ann | bo | cy

table Sport | title: Str | weekday: Int | hour: Int {
  yoga      | "Yoga"     | 2            | 18
  spin      | "Spin"     | 2            | 7
  boxing    | "Boxing"   | 6            | 10
}

type Year = Int where 2019 <= it <= 2022

// Each plan from the second to the fourth moves just one of the dates.
table Plan   | closes_on: Str | reopens_on: Str | rank_by: Str {
  six_weeks  | "2027-03-15"   | "2027-04-26"    | "2027-03-10"
  five_weeks | "2027-03-22"   | "2027-04-26"    | "2027-03-10"
  three_days | "2027-03-15"   | "2027-03-18"    | "2027-03-10"
  more_time  | "2027-03-15"   | "2027-04-26"    | "2027-03-12"
  two_days   | "2027-02-01"   | "2027-03-03"    | "2027-01-25"
  ending     | "2027-02-01"   | "2027-03-02"    | "2027-01-25"
  over       | "2027-02-01"   | "2027-03-01"    | "2027-01-25"
  long_over  | "2027-02-01"   | "2027-02-15"    | "2027-01-25"
}

type Step =
  | rank(Who, Sport)
  | drop(Who, Sport)
  | put_last(Who, Sport)
  | take_class(Who, Sport)
  | stop_waiting(Who, Sport)
  | give_up(Who)
  | leave(Who)
  | take_off(Who)
  | add(Who, Year)
  | correct(Who, Year)
  | toggle_places(Sport)
  | remove_class(Sport)
  | reschedule(Plan)
  | reword
  | disable(Who)
  | enable(Who)
  | preview
  | publish
  | withdraw
  | crash
  | sleep_till_tuesday

type Steps = List<Step> where it.size <= 12

data Member { who: Who, year: Int, choices: List<Sport> = [], held: Sport? = none }

fn Member.waits_for(self, sport: Sport) -> Bool {
  at = @choices.find(sport) else return false
  not @choices[..at + 1].any(it => @held == it)
}

data Model {
  members: List<Member> = [],  // in the order that they were listed
  places: Map<Sport, Int>,
  plan: Plan = :six_weeks,
  today: time.Date = day("2027-03-01"),  // a Monday, at a little past 09:00
  disabled: List<Who> = [],
  is_published: Bool = false,
  is_preview_current: Bool = false,
}

fn Model.is_over(self) -> Bool { day(@plan.reopens_on) <= @today }

// The sessions that haven't begun.
fn Model.meetings(self, sport: Sport) -> List<time.Date> {
  day(@plan.closes_on).through(day(@plan.reopens_on)).filter(it => {
    it < day(@plan.reopens_on) and it.weekday() == sport.weekday and (@today, 9) < (it, sport.hour)
  })
}

// Returns whether the step is accepted.
fn Model.take_step(edit self, step: Step) -> Bool {
  match step {
    :crash | :reword => {}
    :sleep_till_tuesday => @today = day("2027-03-02")
    :reschedule(plan) => @plan = plan
    :disable(who) => @disabled.push(who)
    :enable(who) => @disabled.retain(it => it != who)
    :preview => @is_preview_current = true
    :withdraw => {
      if @is_over() { return false }
      if @is_published { (@is_published, @is_preview_current) = (false, false) }
    }
    :publish => {
      if @is_published or not @is_preview_current { return false }
      if @members.is_empty() or @places.is_empty() { return false }
      if @places.any((sport, _) => @meetings(sport).is_empty()) { return false }
      if @members.any(it => @disabled.has(it.who)) { return false }
      given = @given()
      for edit member in @members { member.held = given.get(member.who) }
      (@is_published, @is_preview_current) = (true, false)
    }
    else => {
      before = copy self
      if @is_over() or not @is_in_season(step) or not @change(step) { return false }
      if self != before { @is_preview_current = false }
    }
  }

  while @is_published and @move_someone_in() {}
  true
}

fn Model.is_in_season(self, step: Step) -> Bool {
  match step {
    :rank(_, _) | :drop(_, _) | :put_last(_, _) => not @is_published
    :take_class(_, _) | :stop_waiting(_, _) | :give_up(_) => @is_published
    else => true
  }
}

fn Model.taken(self, sport: Sport) -> Int {
  if @is_published { @members.count(it => it.held == sport) } else { 0 }
}

fn Model.has_room(self, sport: Sport) -> Bool {
  @taken(sport) < (@places.get(sport) else 0) and not @meetings(sport).is_empty()
}

// This goes class by class, as the rule is worded, where the server goes member by member.
fn Model.move_someone_in(edit self) -> Bool {
  for sport in Sport.all.filter(it => @has_room(it)) {
    first = @members.filter(it => it.waits_for(sport)).sorted_by(it => it.year).first()?.who
    at = @members.find_where(it => it.who == first) else continue
    @members[at].held = sport
    return true
  }

  false
}

// Whether anyone is waiting for the class of a newer member, or of one who'd lose a tie with them.
fn Model.has_complaint(self) -> Bool {
  for i, member in @members {
    for j, holder in @members {
      sport = holder.held else continue
      if member.waits_for(sport) and (member.year, i) < (holder.year, j) { return true }
    }
  }

  false
}

fn Model.change(edit self, step: Step) -> Bool {
  if step is :rank(who, _) | :drop(who, _) | :put_last(who, _) | :leave(who) | :add(who, _)
      and @disabled.has(who) {
    return false
  }

  match step {
    :rank(who, sport) | :drop(who, sport) | :put_last(who, sport) => {
      at = @members.find_where(it => it.who == who) else return false
      if step is :rank(_, _) and not @places.has(sport) { return false }
      edit choices = @members[at].choices
      had = choices.has(sport)
      if step is not :rank(_, _) { choices.retain(it => it != sport) }
      if (step is :rank(_, _) and not had) or (step is :put_last(_, _) and had) {
        choices.push(sport)
      }
    }
    :take_class(who, sport) => {
      at = @members.find_where(it => it.who == who) else return false
      if @disabled.has(who) or not @has_room(sport) or @members[at].held == sport { return false }
      edit member = @members[at]
      member.choices.retain(it => it != sport)
      held_at = member.choices.find_where(it => member.held == it) else member.choices.size
      member.choices.insert(held_at, sport)
      member.held = sport
    }
    :stop_waiting(who, sport) => {
      at = @members.find_where(it => it.who == who) else return false
      if @disabled.has(who) or not @members[at].waits_for(sport) { return false }
      @members[at].choices.retain(it => it != sport)
    }
    :give_up(who) => {
      at = @members.find_where(it => it.who == who) else return false
      if @disabled.has(who) or @members[at].held is none { return false }
      edit member = @members[at]
      while member.choices.pop() != member.held {}
      member.held = none
    }
    :leave(who) | :take_off(who) => @members.retain(it => it.who != who)
    :add(who, year) => {
      if @members.any(it => it.who == who) { return false }
      @members.push(Member { who, year })
    }
    :correct(who, year) => {
      at = @members.find_where(it => it.who == who) else return false
      was = replace(edit @members[at].year, year)
      if @is_published and @has_complaint() {
        @members[at].year = was
        return false
      }
    }
    :toggle_places(sport) => {
      places = @places.get(sport) else return false
      if places != 1 and @taken(sport) > 1 { return false }
      @places[sport] = if places == 1 { 2 } else { 1 }
    }
    :remove_class(sport) => {
      if @taken(sport) > 0 { return false }
      _ = @places.swap_remove(sport) else return false
      for edit member in @members { member.choices.retain(it => it != sport) }
    }
    else => never
  }

  true
}

fn Model.given(self) -> Map<Who, Sport> {
  if @is_published {
    return Map.of_pairs(@members.filter_map(it => (it.who, try it.held)))
  }

  var given = Map<Who, Sport>()
  for member in @members.sorted_by(it => it.year) {
    free = member.choices.filter(sport => given.count((_, it) => it == sport) < @places[sport])
    if free.first() is some(sport) { given[member.who] = sport }
  }

  given
}

// What the one mail has to say that a step sends to this member, or none if they get none. `self`
// is the model after the step.
fn Model.mail(self, before: Model, step: Step, who: Who) -> List<Text>? {
  was_listed = before.members.first_where(it => it.who == who)
  if @disabled.has(who) or (was_listed is none and not @members.any(it => it.who == who)) {
    return none
  }

  has_moved = before.is_published
    and @is_published
    and @given().has(who)
    and @given().get(who) != was_listed?.held
  move: List<Text> = if has_moved { ["any earlier place is gone"] } else { [] }
  match step {
    :add(added, _) if added == who => [if @is_published { "take any class" } else { "Please rank" }]
    :take_off(removed) if removed == who => ["taken you off the list"]
    :remove_class(sport) if was_listed?.choices.has(sport) == true => [
      sport.title,
      if @is_published { "dropped out of your ranking" } else { "look at your choices again" },
    ]
    :publish => @about_class(who) else [
      "We're sorry",
      if was_listed?.choices.is_empty() == true {
        "no classes in your ranking"
      } else {
        "all full"
      },
      "take any class",
    ]
    :withdraw if before.is_published => ["withdrawn"]
    :reschedule(plan) if plan != before.plan and not (@is_over() and before.is_over()) => {
      dates: List<Text> = [
        "closes on {plan.closes_on}",
        "reopens on {plan.reopens_on}",
        plan.rank_by,
      ]
      dates + move + (@about_class(who) else [])
    }
    _ if has_moved => move + (try @about_class(who))
    else => none
  }
}

fn Model.about_class(self, who: Who) -> List<Text>? {
  if not @is_published { return none }
  sport = try @given().get(who)
  meetings = @meetings(sport)
  (some(next), some(last)) =
    (meetings.first(), meetings.last()) else return [sport.title, "no longer meets"]
  ["You have a place in {sport.title}", "is {next}", "is {last}."]
}

data Stage {
  region: Region,
  clients: List<TestClient>,
  ids: Map<Sport, Text>,  // including those of classes that have been removed
  previewed: Version = Version { revision: -1, stamp: none },
}

fn Stage.take_step(edit self, step: Step, model: Model) {
  Region { regional, closure, .. } = @region
  shown = Map.of(Who.all, who => (who, model.given().get(who).map(it => copy @ids[it])))
  match step {
    :take_class(who, sport) =>
      @clients[Int(who)].send(Server.places.take_class(closure, @ids[sport], Seen.of(shown[who])))
    :stop_waiting(who, sport) =>
      @clients[Int(who)].send(Server.places.stop_waiting(closure, @ids[sport]))
    :give_up(who) => @clients[Int(who)].send(Server.places.give_up(closure, Seen.of(shown[who])))
    :rank(who, sport) => @clients[Int(who)].send(Server.rankings.add(closure, @ids[sport]))
    :drop(who, sport) => @clients[Int(who)].send(Server.rankings.remove(closure, @ids[sport]))
    :put_last(who, sport) =>
      @clients[Int(who)].send(Server.rankings.move(closure, @ids[sport], none))
    :leave(who) => @clients[Int(who)].send(Server.mine.leave(closure))
    :take_off(who) => regional.send(removal(@region, who.name))
    :add(who, year) => {
      regional.send(
        Server.regulars.add(closure, who.name, "{who.name}@example.com", day("{year}-01-01"))
      )
    }
    :correct(who, year) => _ = regional.send(redate(@region, who.name, "{year}-01-01"))
    :toggle_places(sport) => {
      places = model.places.get(sport) else 1
      change = Edit.of(offer(places), offer(if places == 1 { 2 } else { 1 }))
      _ = regional.send(Server.classes.update(closure, @ids[sport], change, is_confirmed: true))
    }
    :remove_class(sport) =>
      regional.send(Server.classes.remove(closure, seen_class(@region, sport.title)))
    :reschedule(plan) =>
      reschedule_to(@region, closed(plan.closes_on, plan.reopens_on, rank_by: plan.rank_by))
    :reword => {
      schedule = regional.send(Server.closures.managed(closure)).schedule
      reschedule_to(@region, Schedule { ..schedule, message: "{schedule.message}!" })
    }
    :disable(who) => set_disabled_for(@region, who.name, true)
    :enable(who) => {
      set_disabled_for(@region, who.name, false)
      @clients[Int(who)] = signed_in(who.name)
    }
    :preview => @previewed = preview_of(@region).version
    :publish => regional.send(Server.publishing.publish(closure, @previewed))
    :withdraw => regional.send(withdrawing(@region))
    :sleep_till_tuesday => if model.today == day("2027-03-01") { wait(24h) }
    :crash => {
      kill()
      start([])
    }
  }
}

fn Stage.compare(self, model: Model) {
  Region { max: manager, closure, .. } = @region
  given = model.given()
  id_given = Map.of(Who.all, who => (who, given.get(who).map(it => copy @ids[it])))
  expect preview_of(@region).turns.map(it => (copy it.name, it.class?.id))
    == model.members.sorted_by(it => it.year).map(it => (Text(it.who.name), copy id_given[it.who]))

  for who in Who.all.filter(it => not model.disabled.has(it)) {
    member = model.members.first_where(it => it.who == who)
    shown = @clients[Int(who)].send(Server.mine.list())
    expect shown.is_empty() == model.is_over()
    match shown.first()?.standing else continue {
      :not_listed => expect member is none
      :choosing(ballot) => expect not model.is_published
        and ballot.joined?.year == member?.year
        and member?.choices.map(it => copy @ids[it]) == ballot.choices
      :decided(told) => {
        expect model.is_published and told.place?.class.id == id_given[who]
        listed = member else panic("{who.name} shouldn't be on the list")
        expect told.joined?.year == listed.year
        expect told.missed.map(it => copy it.id)
          == listed.choices.filter(it => listed.waits_for(it)).map(it => copy @ids[it])
        for sport in Sport.all {
          id = @ids[sport]
          expect told.with_room.any(it => it.id == id)
            == (model.has_room(sport) and listed.held != sport)
          expect told.ended.has(id)
            == (model.places.has(sport) and model.meetings(sport).is_empty())
        }
      }
    }
  }

  demands = manager.send(Server.demand.most_wanted(closure))
  expect demands.size == model.places.size
  for sport, _ in model.places {
    shown = demands.first_where(it => it.class.id == @ids[sport])
    expect shown?.first_choice_of == model.members.count(it => it.choices.first() == sport)
    expect shown?.ranked_by == model.members.count(it => it.choices.has(sport))
  }

  so_far = manager.send(Server.progress.of(closure))
  expect so_far?.ranked == model.members.count(it => not it.choices.is_empty())
  expect so_far?.placed == if model.is_published { some(Int(given.size)) } else { none }

  published = manager.send(Server.rosters.all(closure))
  expect (published is not none) == model.is_published
  if published is some(all) {
    for sport, _ in model.places {
      expect all.classes.first_where(it => it.class.id == @ids[sport])?.waiting
        == model.members.count(it => it.waits_for(sport))
    }

    for member in model.members {
      name = member.who.name
      is_unplaced = not given.has(member.who)
      expect all.classes.first_where(it => it.attendees.any(one => one.name == name))?.class.id
        == id_given[member.who]
      expect all.turned_away.any(it => it.name == name)
        == (is_unplaced and not member.choices.is_empty())
      expect all.silent.any(it => it.name == name) == member.choices.is_empty()
    }
  }
}

// A mail also has to name the gym, and no class but one that it's about. No other mail may be sent.
fn compare_mail(since: Checkpoint, expected: fn(Who) -> List<Text>?) {
  wait(10s)
  expect since.outgoing_calls("MAIL").size == Who.all.count(who => expected(who) is not none)
  for who in Who.all {
    phrases = expected(who) else continue
    [mailed] = since.outgoing_calls("MAIL {who.name}@example.com")
      else panic("{who.name} should have one mail")
    expect mailed.contains("Northgate") and phrases.all(it => mailed.body.contains(it))
    for word in ["Yoga", "Spin", "Boxing", "You have a place", "earlier place"] {
      expect mailed.contains(word) == phrases.any(it => it.contains(word))
    }
  }
}

// Everyone starts out wanting the one place in yoga, so that a few steps can change who gets it.
const opening: List<Step> = [
  :add(:cy, 2021), :add(:bo, 2021), :add(:ann, 2020), :toggle_places(:spin), :rank(:ann, :yoga),
  :rank(:bo, :yoga), :rank(:bo, :spin), :rank(:cy, :yoga), :rank(:cy, :spin), :preview,
]

fn check_against_model(steps: [Step]) {
  play(() => {
    region = northgate.set_up()
    ids = Map.of(Sport.all, sport => (sport, region.class_id(sport.title)))
    var stage = Stage { region, clients: Who.all.map(it => joined(it.name)), ids }
    var model = Model { places: Map.of([(Sport.yoga, 1), (:spin, 2), (:boxing, 4)], it => it) }
    for step in opening + steps + [:publish, :preview, :publish] {
      if step is :remove_class(sport) and not model.places.has(sport) { continue }
      if step is :take_off(who) | :correct(who, _) and not model.members.any(it => it.who == who) {
        continue
      }

      (before, since) = (copy model, checkpoint())
      is_accepted = {
        stage.take_step(step, model)
        true
      } catch _ {
        false
      }

      expect is_accepted == model.take_step(step)
      stage.compare(model)
      compare_mail(since, who => if is_accepted { model.mail(before, step, who) } else { none })
    }

    if not model.is_over() {
      stage.region.regional.send(withdrawing(stage.region))
      _ = model.take_step(:withdraw)
      stage.compare(model)
    }

    since = from_now_on()
    cancel_closure(stage.region)
    compare_mail(since, who => {
      is_told = model.members.any(it => it.who == who)
        and not model.disabled.has(who)
        and not model.is_over()
      if is_told { ["canceled"] } else { none }
    })
  })
}

test "the server agrees with a plain model" (steps: Steps) with scenarios {
  set_time_limit(5m)
  check_against_model(steps)
}

test "it agrees under a published matching too" (steps: Steps) with scenarios {
  set_time_limit(5m)
  opener: List<Step> = [:rank(:cy, :boxing), :rank(:ann, :boxing), :preview, :publish]
  check_against_model(opener + steps)
}

test "whoever takes, gives up or stops waiting for any class, it agrees" with scenarios {
  (who, sport) = (each(Who.all), each(Sport.all))
  check_against_model([
    :publish, :take_class(who, sport), :stop_waiting(who, sport), :give_up(who),
    :toggle_places(sport), :take_class(who, sport), :leave(:ann),
  ])
}

test "whoever's date is corrected to whatever, it agrees, and on who gets the next place"
    with scenarios {
  (who, year) = (each(Who.all), each(2019..=2022))
  check_against_model([:publish, :correct(who, year), :toggle_places(:yoga), :correct(:bo, 2020)])
}

test "on a closure's last day, it agrees on a class that has begun and on one that hasn't"
    with scenarios {
  check_against_model([
    :publish, :reschedule(:two_days), :sleep_till_tuesday, :give_up(each(Who.all)),
    :toggle_places(each(Sport.all)), :take_class(:ann, :spin), :reschedule(:six_weeks),
  ])
}

test "a step that changes nothing doesn't stop a preview, even after a ranked class was removed"
    with scenarios {
  check_against_model([:remove_class(:yoga), :preview, :put_last(:bo, :boxing)])
}

test "dates stop a preview for just as long as a class doesn't meet" with scenarios {
  check_against_model([:reschedule(each(Plan.all)), :publish, :reschedule(:six_weeks)])
}

test "anyone on the list stops a preview while they're disabled, and changes no published result"
    with scenarios {
  who = each(Who.all)
  check_against_model([:disable(who), :publish, :enable(who), :publish, :disable(who)])
}

test "every change of dates mails whom it should, before and after publishing" with scenarios {
  opener: List<Step> = if each(false, true) { [:publish] } else { [] }
  check_against_model(
    opener
      + [:reschedule(each(Plan.all)), :reword, :reschedule(:long_over), :reschedule(:six_weeks)]
  )
}

test "no news of any kind reaches a disabled member" with scenarios {
  check_against_model([
    :disable(:bo), :reschedule(:five_weeks), :remove_class(:yoga), :take_off(:bo), :disable(:cy),
  ])
}
