// Where the regional manager previews the matching.
import icons { Icon }
import ../../src/matching { Preview }
import ./closure_layout { ClosureLayout }
import ./turns { Outcome }

view MatchingScreen(id: Text) at "/closures/{id}/matching" in ClosureLayout {
  live latest = await Server.matching.preview(id)

  <PreviewPanel latest={@latest}/>
}

// The rest of the app follows changes as they come. This holds still, so that it can be read.
view PreviewPanel(latest: Preview) {
  var shown = latest
  live is_stale = @shown.revision != latest.revision

  <div class="row">
    <hgroup>
      <h2>"Preview"</h2>
      <p>"Members take turns, longest membership first. Only regional managers can see this."</p>
    </hgroup>
  </div>
  if @is_stale {
    <div class="alert warning row" role="status">
      <span>"A ranking, a class or the list of members has changed since this preview."</span>
      <button class="end" on.click={@shown = latest}><Icon name={icons.refresh_cw}/>"Preview again"</button>
    </div>
  } else if latest.obstacle is some(obstacle) {
    <p class="alert warning">{obstacle}</p>
  }
  <Outcome preview={@shown}/>
}
