// Where a member looks through the classes on offer, and ranks them.
import icons { Icon }
import locale
import widgets/dialog
import ../../src/closures { Notice }
import ../../src/mine { Ballot }
import ../../src/rankings
import ./dates
import ./layout { Empty }
import ./ranking { RankingCard }
import ./timetable { Timetable, full_name }
import ./wording { nth_choice }

pub view BallotView(notice: Notice, ballot: Ballot) {
  <p class="alert" class.warning={ballot.is_second_round}>
    <span>
      if ballot.is_second_round {
        <strong>"The published places were withdrawn, and are being worked out again."</strong>
      } else if notice.is_before_deadline {
        <strong>"Please rank by {dates.with_weekday(notice.schedule.rank_by)}."</strong>
      } else {
        <strong>
          "Rankings were due on {dates.with_weekday(notice.schedule.rank_by)}, so don't wait."
        </strong>
      }
      " You can make changes until places are published."
    </span>
  </p>
  <div class="ballot">
    <div class="stack">
      <h2>"Classes with spare places"</h2>
      if ballot.classes.is_empty() {
        <Empty title="No classes yet">
          "Nearby branches are still listing theirs. Please look again soon."
        </Empty>
      }
      <Timetable classes={ballot.classes} ended={ballot.ended}>
        view buttons(class) {
          if ballot.choices.find(class.id) is some(position) {
            <span class="badge primary">{nth_choice(position + 1)}</span>
          } else {
            <button
              class="small"
              aria-label="Add {full_name(class)}"
              on.click={await Server.rankings.add(notice.id, class.id)}
            >
              <Icon name={icons.plus}/>"Add"
            </button>
          }
        }
      </Timetable>
    </div>
    <aside class="stack">
      <RankingCard closure_id={notice.id} ballot={ballot}/>
      <Membership notice={notice} ballot={ballot}/>
    </aside>
  </div>
}

view Membership(notice: Notice, ballot: Ballot) {
  <div class="stack small-print">
    <p>
      if ballot.joined is some(joined) {
        <strong>"You've been a member since {locale.date(joined)}."</strong>
      } else {
        <strong>"We're looking up when you joined."</strong>
      }
      " Members take turns, starting with whoever joined first, and each gets their highest choice that still has room. So put them in the order that you really want."
    </p>
    <p>
      <button
        class="link"
        on.click={
          detail =
            "Your ranking will be deleted, and you won't be given a class. {no_way_back(notice)}"
          if await dialog.confirm(
            "Leave the list?",
            detail,
            accept: "Leave",
            is_destructive: true,
          ) {
            await Server.mine.leave(notice.id)
          }
        }
      >
        "I don't need a class"
      </button>
    </p>
  </div>
}

// The day may have passed since the page was loaded, so there's a warning before it too.
fn no_way_back(notice: Notice) -> Text {
  if notice.is_before_deadline {
    "After {dates.with_weekday(notice.schedule.rank_by)}, you can't sign up again."
  } else {
    "Sign-ups have closed, so you can't sign up again."
  }
}
