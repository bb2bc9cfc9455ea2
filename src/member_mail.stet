// Tells members where they stand, and when plans change. A mail is written as it's sent, so one
// that's delayed never has a class or a date that's out of date.
import error
import json { Json }
import smtp
import server/jobs
import server/mail
import server/private_rows
import server/saved_state { Tx }
import ./access
import ./classes { ListedClass }
import ./closures { Notice }
import ./mail_settings
import ./private_rankings
import ./promises
import ./results { Place }
import ./rows { Schedule }
import ./state { State, database }
import ./waiting

// `standing` is for being put on a list, and for places that are published or withdrawn. The other
// cases hold a name if its row may be gone by the time that the mail is sent.
pub type News =
  | standing
  | added_late
  | new_dates
  | new_class
  | new_dates_and_class
  | class_listed(class_id: Text)
  | class_removed(class: Text)
  | taken_off(gym: Text)
  | canceled(gym: Text)

pub News is Json

pub data Update { closure_id: Text, member_id: Text, news: News = :standing }

pub Update is Json { is_saved = true }

data Updates {}

Updates is jobs.Queue {
  name = "member_updates"
  Value = Update
}

// Each member has their own line, and is sent one mail at a time. So nothing that was written
// earlier can arrive after a cancellation.
pub fn queue(edit tx: Tx, closure_id: Str, member_id: Str, news: News) {
  line: Text = "{closure_id}/{member_id}"
  if news is :canceled(_) { Updates {}.remove_for(edit tx, line) }
  Updates {}.add(edit tx, line, Update { closure_id, member_id, news })
}

pub fn queue_for_list(db: State, edit tx: Tx, closure_id: Str, news: News) {
  for key in db.regulars.all().under(closure_id).keys() { queue(edit tx, closure_id, key.1, news) }
}

// There are none until a matching is published.
pub fn queue_for_unplaced(db: State, edit tx: Tx, closure_id: Str, news: News) {
  saved = db.published(closure_id) else return
  for id, given in saved.class_ids {
    if given is none { queue(edit tx, closure_id, id, news) }
  }
}

// Everyone on the list gets one mail, so those whom the dates have moved are told of both in it.
pub fn tell_of_new_dates(db: State, edit tx: Tx, closure_id: Str, moved_ids: [Text]) {
  moved = Set.of(moved_ids)
  for key in db.regulars.all().under(closure_id).keys() {
    news: News = if moved.has(key.1) { :new_dates_and_class } else { :new_dates }
    queue(edit tx, closure_id, key.1, news)
  }
}

// Mails whoever has ranked a class that's about to be removed. It returns nothing, so the manager
// can't be shown who they are.
pub fn tell_of_removal(db: State, edit tx: Tx, closure_id: Str, class: ListedClass) {
  claim before queue(_, _, member_id, _) {
    promises.ranking_of(db, closure_id, member_id).has(class.id)
  }

  news = News.class_removed(class.describe())
  for key in db.rankings.all().under(closure_id).keys() {
    if private_rankings.choices_at(db, key).has(class.id) {
      queue(edit tx, closure_id, key.1, news)
    }
  }
}

// Runs until the server stops. `account_mail.send_links` logs what's wrong with the settings.
pub fn send_queued() {
  (mailer, site_url) = (mail_settings.mailer(), mail_settings.site_url()) catch _ { return }
  options = jobs.Options { max_concurrent_per_owner: 1 }
  Updates {}.run_calls(database, :one_peer, job => send(mailer, site_url, job.value), options)
}

fn send(mailer: mail_settings.Mailer, site_url: Href, update: Update) {
  member = database.members().get(update.member_id) else return
  if member.disabled { return }

  address =
    smtp.Address.parse_international(member.name) else fail jobs.give_up(error.other("bad address"))
  (db, now) = (database.state(), Clock.now())
  composed = compose(db, update, now) catch e { fail error.other("{e}") }
  var letter = composed else return
  if access.may_renew_invitation(db, member, now) { letter.paragraphs.push(way_in(site_url)) }
  message = smtp.Mail {
    sender: smtp.Mailbox { name: "Spare Places", address: mailer.sender },
    to: [smtp.Mailbox { name: "", address }],
    subject: letter.subject,
    text: "{letter.paragraphs.join("\n\n")}\n\nThe latest is always at {site_url}\n",
  }

  with mail.Transport = mailer.relay { jobs.require_sent(mail.try_send("", message)) }
}

fn way_in(site_url: Href) -> Text {
  page: Href = "{site_url}/forgot-password"
  "To sign in, first choose a password by the link in your invitation, which is a separate email. If that's lost or has expired, get a new link at {page}"
}

pub data Letter { subject: Text, paragraphs: List<Text> }

pub table Reason | text: Str {
  no_choices     | "You have no classes in your ranking."
  all_full       | "Your choices were all full. You're waiting for them, and will be moved in and emailed if a place comes to you."
  full_or_ended  | "Your choices were full, or no longer meet. You're waiting for them, and will be moved in and emailed if a place comes to you."
}

// Why a member has no place, for the mail to them and nobody else.
pub fn why_unplaced(db: State, closure_id: Str, member_id: Str, now: Moment) -> Reason {
  claim before private_rows.read_as(owner) { owner == member_id }

  choices = private_rankings.choices_at(db, (Text(closure_id), Text(member_id)))
  if choices.is_empty() { return :no_choices }
  ended = classes.ended(db, closure_id, now)
  if choices.any(id => ended.has(id)) { :full_or_ended } else { :all_full }
}

const no_place = "We're sorry that we couldn't find you a place."
const may_take = "You can take any class that has room."
const has_moved = "You have a new class, and any earlier place is gone."
const still_open = "You can rank and make changes until places are published."

// Returns none if the news is no longer for this member, as when they've since left the list.
pub fn compose(db: State, update: Update, now: Moment) -> Letter? {
  claim if succeeds
      and update.news is :standing | :new_dates
      and db.regulars.row((update.closure_id, update.member_id)) is not none
      and db.published(update.closure_id) is some(saved) {
    result is some(letter)
      and if saved.class_ids.get(update.member_id) is some(some(class_id)) {
        results.place_in(db, update.closure_id, class_id, now) returns place
          and letter.paragraphs.last() == describe(place)
      } else {
        if update.news is :standing {
          why_unplaced(db, update.closure_id, update.member_id, now) returns reason
            and letter.paragraphs.size >= 2
            and letter.paragraphs[0] == no_place
            and letter.paragraphs[1] == reason.text
            and every text in letter.paragraphs[2..] { text == may_take }
        } else {
          letter.paragraphs.size == 1
        }
      }
  }

  claim if succeeds
      and update.news is :new_class | :new_dates_and_class
      and db.regulars.row((update.closure_id, update.member_id)) is not none
      and db.published(update.closure_id) is some(saved)
      and saved.class_ids.get(update.member_id) is some(some(class_id)) {
    result is some(letter)
      and results.place_in(db, update.closure_id, class_id, now) returns place
      and letter.paragraphs.last() == describe(place)
  }

  is_listed = db.regulars.has((update.closure_id, update.member_id))
  match (update.news, is_listed) {
    (:canceled(gym), _) => Letter {
      subject: "{gym}'s closure is canceled",
      paragraphs: ["{gym}'s closure is canceled, so there will be no temporary classes."],
    }
    (:taken_off(gym), false) => Letter {
      subject: "You're off the list for {gym}'s closure",
      paragraphs: [
        "The regional manager has taken you off the list for a class while {gym} is closed. If that's a mistake, ask at any branch.",
      ],
    }
    (:standing | :added_late, true) => about_standing(db, update, now)
    (:new_dates | :new_dates_and_class, true) => about_dates(db, update, now)
    (:new_class, true) => about_move(db, update, now)
    (:class_listed(class_id), true) => about_listing(db, update, class_id, now)
    (:class_removed(class), true) =>
      about_removal(closures.notice(db, update.closure_id, now), class)
    else => none
  }
}

fn about_standing(db: State, update: Update, now: Moment) -> Letter {
  notice = closures.notice(db, update.closure_id, now)
  Notice { gym, schedule, .. } = notice
  paragraphs: List<Text> = if about_place(db, update, now) is some(place) {
    [place]
  } else if notice.is_published {
    about_no_place(db, update, notice, now)
  } else if db.publications.has(update.closure_id) {
    // This also goes to a latecomer, who has had no place and has no ranking yet.
    [
      "The published places were withdrawn, and are being worked out again. Please rank the nearby classes that you'd attend, if you haven't yet. {still_open}",
    ]
  } else {
    [
      "{gym} closes on {schedule.closes_on}. Please rank the nearby classes that you'd attend by {schedule.rank_by}. {still_open}",
    ]
  }

  Letter { subject: "Your class while {gym} is closed", paragraphs }
}

fn about_no_place(db: State, update: Update, notice: Notice, now: Moment) -> List<Text> {
  var paragraphs: List<Text> = if update.news is :added_late {
    [
      "You're on the list for a class while {notice.gym} is closed. Places have already been given out.",
    ]
  } else {
    [no_place, why_unplaced(db, update.closure_id, update.member_id, now).text]
  }

  if not notice.is_over { paragraphs.push(may_take) }
  paragraphs
}

fn about_dates(db: State, update: Update, now: Moment) -> Letter {
  notice = closures.notice(db, update.closure_id, now)
  Schedule { closes_on, reopens_on, rank_by, .. } = notice.schedule
  var paragraphs: List<Text> = [
    "The dates have changed. {notice.gym} closes on {closes_on} and reopens on {reopens_on}, and the day to rank by is {rank_by}.",
  ]

  if about_place(db, update, now) is some(place) {
    if update.news is :new_dates_and_class { paragraphs.push(has_moved) }
    paragraphs.push(place)
  }

  if is_open(notice) { paragraphs.push(still_open) }
  Letter { subject: "New dates for {notice.gym}'s closure", paragraphs }
}

// Returns none if they've since given up the place, or it has been withdrawn.
fn about_move(db: State, update: Update, now: Moment) -> Letter? {
  place = try about_place(db, update, now)
  Letter {
    subject: "Your new class while {closures.notice(db, update.closure_id, now).gym} is closed",
    paragraphs: [has_moved, place],
  }
}

// Returns none if they've since been placed, or the class can no longer be taken.
fn about_listing(db: State, update: Update, class_id: Text, now: Moment) -> Letter? {
  if about_place(db, update, now) is not none { return none }
  if not waiting.open_classes(db, update.closure_id, now).has(class_id) { return none }
  class = classes.get(db, update.closure_id, class_id)
  Letter {
    subject: "Another class while {closures.notice(db, update.closure_id, now).gym} is closed",
    paragraphs: ["{class.describe()}, has been listed. You can take it while it has room."],
  }
}

fn about_removal(notice: Notice, class: Str) -> Letter {
  var paragraphs: List<Text> = [
    "{class}, is no longer on offer while {notice.gym} is closed, so it has dropped out of your ranking.",
  ]

  if is_open(notice) {
    paragraphs.push("Please look at your choices again. {still_open}")
  }

  Letter { subject: "A change to the classes while {notice.gym} is closed", paragraphs }
}

fn is_open(notice: Notice) -> Bool { not notice.is_published and not notice.is_over }

// Returns none unless the member has a published place.
fn about_place(db: State, update: Update, now: Moment) -> Text? {
  class_id = try (try db.published(update.closure_id)).class_of(update.member_id)
  describe(results.place_in(db, update.closure_id, class_id, now))
}

fn describe(place: Place) -> Text {
  class = place.class
  left = place.sessions
    else return "Your class, {class.describe()}, no longer meets before your gym reopens."
  dates: Text = if left.count == 1 {
    "Its only date is {left.next}."
  } else {
    "Its next date is {left.next}, and its last is {left.last}."
  }

  "You have a place in {class.describe()}. {dates}\n{class.address}"
}
