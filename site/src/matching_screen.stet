// Where the regional manager previews the matching, and publishes it.
import icons { Icon }
import locale
import widgets/dialog
import widgets/toasts
import ../../src/classes
import ../../src/closures { Notice }
import ../../src/matching { Preview, Turn }
import ../../src/publishing
import ./closure_layout { ClosureLayout }
import ./dates
import ./shortage { Shortage }
import ./turns { Outcome }

view MatchingScreen(id: Text) at "/closures/{id}/matching" in ClosureLayout {
  live notice = await Server.closures.managed(id)
  live latest = await Server.matching.preview(id)
  live obstacle = await Server.matching.current_obstacle(id)
  live listing = await Server.classes.list(id)

  if @latest.published_at is some(at) {
    <PublishedHeader notice={@notice} matching={@latest} at={at}/>
    <Outcome preview={@latest} shortage={Shortage.among(@listing.classes.map(it => it.meets))}/>
  } else {
    <PreviewPanel notice={@notice} latest={@latest} obstacle={@obstacle}/>
  }
}

// The rest of the app follows changes as they come. This holds still, so that what's published is
// what was read.
view PreviewPanel(notice: Notice, latest: Preview, obstacle: Text?) {
  var shown = latest
  live is_stale = @shown.version != latest.version

  fn publish() {
    version = @shown.version
    placed = @shown.turns.count(it => it.class is not none)
    detail = "It places {placed} of {@shown.turns.size.with_noun("member", "members")}. Everyone will be emailed their result, and rankings will close."
    if await dialog.confirm("Publish this matching?", detail, accept: "Publish") {
      await Server.publishing.publish(notice.id, version)
      toasts.show("The matching is published.", kind: :success)
    }
  }

  <div class="row">
    <hgroup>
      <h2>"Preview"</h2>
      <p>"Members take turns, longest membership first. Only regional managers can see this."</p>
    </hgroup>
    <button
      class="primary end"
      disabled={@is_stale or obstacle is not none}
      on.click={await publish()}
    >
      <Icon name={icons.megaphone}/>"Publish this matching"
    </button>
  </div>
  if @is_stale {
    <div class="alert warning row" role="status">
      <span>"A ranking, a class or the list of members has changed since this preview."</span>
      <button class="end" on.click={@shown = latest}>
        <Icon name={icons.refresh_cw}/>"Preview again"
      </button>
    </div>
  } else if obstacle is some(reasons) {
    <p class="alert warning message">{reasons}</p>
  } else if notice.is_before_deadline {
    <p class="alert">
      "Members were told that they have until {dates.with_weekday(notice.schedule.rank_by)} to rank. Publishing now closes rankings early."
    </p>
  }
  <Moves turns={@shown.turns.filter(it => it.former_class is not none)}/>
  <Outcome preview={@shown} shortage={Shortage.full}/>
}

// The members whom this preview takes out of the class that they were last told of.
view Moves(turns: List<Turn>) {
  if not turns.is_empty() {
    <div class="card stack moves">
      <h3>
        "{turns.size.with_noun("member", "members")} won't keep the class that was published before"
      </h3>
      <ul>
        for turn in turns {
          <li>
            "{turn.name}: {turn.former_class else ""} → {turn.class?.slot.name else "unplaced"}"
          </li>
        }
      </ul>
    </div>
  }
}

view PublishedHeader(notice: Notice, matching: Preview, at: Moment) {
  fn withdraw() {
    version = matching.version
    detail = "Members will lose their places until you publish again, and some may then get different ones. They'll be told by email. Rankings are kept as they now stand, and can be changed meanwhile."
    if await dialog.confirm(
      "Withdraw this matching?",
      detail,
      accept: "Withdraw",
      is_destructive: true,
    ) {
      await Server.publishing.withdraw(notice.id, version)
    }
  }

  <div class="row">
    <hgroup>
      <h2>"Published matching"</h2>
      <p>
        "Published {locale.date_time(at)}. Places can still change hands, and this shows them as they stand."
      </p>
    </hgroup>
    if not notice.is_over {
      <button class="end" on.click={await withdraw()}>
        <Icon name={icons.undo_2}/>"Withdraw this matching"
      </button>
    }
  </div>
}
