// How far a closure has got, and what's left to do.
import ../../src/closures
import ./closure_layout { ClosureLayout }

view OverviewScreen(id: Text) at "/closures/{id}" in ClosureLayout {
  live notice = await Server.closures.managed(id)

  <p class="message">{@notice.schedule.message}</p>
}
