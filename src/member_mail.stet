// Tells members where they stand: when they're put on a list, and when places are published or
// withdrawn. A mail is written as it's sent, so one that's delayed never has a class that's out of
// date.
import error
import json { Json }
import smtp
import server/jobs
import server/mail
import server/saved_state { Tx }
import ./branches
import ./classes { ListedClass }
import ./closures
import ./mail_settings
import ./state { State, database }

data Update { closure_id: Text, member_id: Text }

Update is Json { is_saved = true }

data Updates {}

Updates is jobs.Queue {
  name = "member_updates"
  Value = Update
}

pub fn queue(edit tx: Tx, closure_id: Str, member_id: Str) {
  Updates {}.add(edit tx, closure_id, Update { closure_id, member_id })
}

// Runs until the server stops. `account_mail.send_links` logs what's wrong with the settings.
pub fn send_queued() {
  (mailer, site_url) = (mail_settings.mailer(), mail_settings.site_url()) catch _ { return }
  Updates {}.run_calls(database, :one_peer, job => send(mailer, site_url, job.value))
}

fn send(mailer: mail_settings.Mailer, site_url: Href, update: Update) {
  member = database.members().get(update.member_id) else return
  if member.disabled { return }

  address =
    smtp.Address.parse_international(member.name) else fail jobs.give_up(error.other("bad address"))
  (subject, news) = compose(database.state(), update.closure_id, update.member_id) catch e {
    fail error.other("{e}")
  }

  message = smtp.Mail {
    sender: smtp.Mailbox { name: "Spare Places", address: mailer.sender },
    to: [smtp.Mailbox { name: "", address }],
    subject,
    text: "{news}\n\nThe latest is always at {site_url}\n",
  }

  with mail.Transport = mailer.relay { jobs.require_sent(mail.try_send("", message)) }
}

const no_place = "We're sorry that we couldn't find you a place."
const still_open = "You can rank and make changes until places are published."

// Returns the mail's subject and its text.
pub fn compose(db: State, closure_id: Str, member_id: Str) -> (Text, Text) {
  claim if succeeds
      and db.regulars.row((closure_id, member_id)) is not none
      and db.published(closure_id) is some(saved) {
    if saved.class_ids.get(member_id) is some(some(class_id)) {
      classes.get(db, closure_id, class_id) returns class and result.1 == describe(class)
    } else {
      result.1 == no_place
    }
  }

  if not db.regulars.has((closure_id, member_id)) {
    return (
      "Your temporary class",
      "You're no longer on the list for a temporary class, and any place that you had is withdrawn.",
    )
  }

  closure = closures.find(db, closure_id)
  gym = branches.find(db, closure.branch_id).name
  subject: Text = "Your class while {gym} is closed"
  if db.published(closure_id) is some(publication) {
    class_id = publication.class_of(member_id) else return (subject, no_place)
    return (subject, describe(classes.get(db, closure_id, class_id)))
  }

  // This also goes to a latecomer, who has had no place and has no ranking yet.
  if db.publications.has(closure_id) {
    return (
      subject,
      "The published places were withdrawn, and are being worked out again. Please rank the nearby classes that you'd attend, if you haven't yet. {still_open}",
    )
  }

  (
    subject,
    "{gym} closes on {closure.schedule.closes_on}. Please rank the nearby classes that you'd attend by {closure.schedule.rank_by}. {still_open}",
  )
}

fn describe(class: ListedClass) -> Text {
  "You have a place in {class.describe()}.\n{class.address}"
}
