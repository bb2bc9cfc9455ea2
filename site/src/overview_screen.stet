// How far a closure has got, and what's left to do.
import icons { Icon }
import ../../src/account
import ../../src/closures { Notice }
import ../../src/progress { Progress }
import ./closure_layout { ClosureLayout }
import ./dates

view OverviewScreen(id: Text) at "/closures/{id}" in ClosureLayout {
  live me = await Server.account.me()
  live notice = await Server.closures.managed(id)
  live progress_so_far = await Server.progress.of(id)

  if @progress_so_far is some(so_far) {
    if @me.is_regional and @notice.is_published and not @notice.is_over {
      <DisabledHolders closure_id={id}/>
    }
    <Steps notice={@notice} so_far={so_far} is_regional={@me.is_regional}/>
  } else {
    <p class="alert">
      "You're on this closure's list, so its totals and rosters are only shown to the other managers."
      if not @notice.is_published { " You can still list classes." }
    </p>
  }
  if not @notice.schedule.message.is_blank() {
    <div class="stack">
      <h2>"Message to members"</h2>
      <p class="message">{@notice.schedule.message}</p>
    </div>
  }
}

view DisabledHolders(closure_id: Text) {
  live holders = Server.progress.disabled_holders(closure_id)

  if @holders is some(count) and count > 0 {
    <p class="alert warning">
      <span>
        "{count.with_noun("disabled member holds a place", "disabled members hold places")}. To pass a place on, take them off "
        <a href="/closures/{closure_id}/members">"the list of members"</a>
        "."
      </span>
    </p>
  }
}

view Steps(notice: Notice, so_far: Progress, is_regional: Bool) {
  <ol class="steps">
    <Step title="Branches list spare places" is_done={so_far.classes > 0}>
      <p class="figure">{so_far.places.with_noun("place", "places")}</p>
      <p class="muted">
        "In {so_far.classes.with_noun("class", "classes")} at {so_far.branches.with_noun("branch", "branches")}"
      </p>
      <a href="/closures/{notice.id}/classes">"See the classes"</a>
    </Step>
    <Step
      title="Join dates are recorded"
      is_done={so_far.members > 0 and so_far.dated == so_far.members}
    >
      <Share part={so_far.dated} whole={so_far.members} label="Members with a join date"/>
      if is_regional {
        <a href="/closures/{notice.id}/members">"See the members"</a>
      }
    </Step>
    <Step
      title="Members rank classes"
      is_done={notice.is_published or (so_far.members > 0 and so_far.ranked == so_far.members)}
    >
      <Share part={so_far.ranked} whole={so_far.members} label="Members who have ranked"/>
      <a href="/closures/{notice.id}/demand">"See what's most wanted"</a>
    </Step>
    <Step title="Places are published" is_done={notice.is_published}>
      if so_far.placed is some(placed) {
        <Share part={placed} whole={so_far.members} label="Members who have a place"/>
        <a href="/closures/{notice.id}/rosters">"See the rosters"</a>
      } else {
        <p class="figure">"Not yet"</p>
        <p class="muted">
          "Members are asked to rank by {dates.with_weekday(notice.schedule.rank_by)}"
        </p>
        if is_regional {
          <a href="/closures/{notice.id}/matching">"Preview the matching"</a>
        }
      }
    </Step>
  </ol>
}

view Step(title: Str, is_done: Bool, children: view()) {
  <li class="card stack" class.done={is_done}>
    <h2>
      <span class="marker">
        if is_done {
          <Icon name={icons.check}/><span class="sr-only">"Done: "</span>
        }
      </span>
      {title}
    </h2>
    children()
  </li>
}

view Share(part: Int, whole: Int, label: Str) {
  <p class="figure">"{part} of {whole}"</p>
  <p class="muted">{label}</p>
  <progress value={part} max={max(whole, 1)} aria-label={label}></progress>
}
