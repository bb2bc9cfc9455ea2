// The classes that a member is waiting for, and those that they can take.
import widgets/dialog
import ../../src/classes { ListedClass }
import ../../src/places
import ../../src/results { Result }
import ./timetable { EndedBadge, Timetable, full_name }
import ./wording { nth_choice }

pub view WaitingList(closure_id: Text, result: Result) {
  fn stop_waiting(class: ListedClass) {
    detail = "It will drop out of your ranking, and you'll lose your turn for it."
    if await dialog.confirm(
      "Stop waiting for {full_name(class)}?",
      detail,
      accept: "Stop waiting",
      is_destructive: true,
    ) {
      await Server.places.stop_waiting(closure_id, class.id)
    }
  }

  <div class="stack">
    <hgroup>
      <h2>"You're waiting for"</h2>
      <p>
        "If a place comes to you, you'll be moved in at once and emailed."
        if result.place is not none { " Your present place then goes to someone else." }
      </p>
    </hgroup>
    <ul class="list missed">
      for i, class in result.missed {
        <li>
          <div>
            <span class="name">{full_name(class)}</span>
            <small>{nth_choice(i + 1)}</small>
            if result.ended.has(class.id) { <EndedBadge/> }
          </div>
          <button
            class="small"
            aria-label="Stop waiting for {full_name(class)}"
            on.click={await stop_waiting(class)}
          >
            "Stop waiting"
          </button>
        </li>
      }
    </ul>
  </div>
}

pub view ClassesWithRoom(result: Result, on.choose: ListedClass) {
  <div class="stack with-room">
    <hgroup>
      <h2>"Classes that have room"</h2>
      <p>
        if result.with_room.is_empty() {
          if result.place is none {
            "There are none just now."
          } else {
            "There are no others just now."
          }
        } else if result.place is some(place) {
          "If you take one, you give up {place.class.slot.name} at once."
        } else {
          "Take one, and it's yours at once."
        }
      </p>
    </hgroup>
    <Timetable classes={result.with_room} shows_places={false}>
      view buttons(class) {
        <button
          class="small"
          aria-label="Take {full_name(class)}"
          on.click={await on.choose(class)}
        >
          "Take"
        </button>
      }
    </Timetable>
  </div>
}
