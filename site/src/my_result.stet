// What a member was given.
import icons { Icon }
import ../../share/wording { nth_choice }
import ../../src/results { Place, Result, Sessions }
import ./dates
import ./timetable { full_name }

pub view MyResult(result: Result) {
  <div class="result">
    if result.place is some(place) {
      <Pass place={place} choice={result.missed.size + 1}/>
    } else {
      <div class="card stack">
        <h2>"We couldn't find you a place"</h2>
        <p>
          if result.missed.is_empty() {
            "You hadn't ranked any of the classes on offer."
          } else {
            "Every class that you ranked is full."
          }
          " The managers can see that you're unplaced, so ask at any branch about what's left."
        </p>
      </div>
    }
    if not result.missed.is_empty() {
      <div class="stack">
        <hgroup>
          <h2>
            if result.place is none { "Your choices" } else { "Your higher choices" }
          </h2>
          <p>"These were filled by members who joined no later than you."</p>
        </hgroup>
        <ul class="list missed">
          for i, class in result.missed {
            <li><div>{full_name(class)}</div><span class="badge">{nth_choice(i + 1)}</span></li>
          }
        </ul>
      </div>
    }
  </div>
}

view Pass(place: Place, choice: Int) {
  live class = place.class

  <article class="pass">
    <header class="track">
      <p>"Your temporary class · {nth_choice(choice)}"</p>
      <h2>{@class.slot.name}</h2>
      <p class="when">"{dates.weekly(@class.slot)}, for {@class.slot.minutes} minutes"</p>
    </header>
    <ul>
      <li>
        <Icon name={icons.map_pin}/>
        <p><strong>{@class.branch}</strong><small>{@class.address}</small></p>
      </li>
      <li><Icon name={icons.calendar_days}/><SessionDates sessions={place.sessions}/></li>
      if not @class.offer.instructor.is_blank() {
        <li><Icon name={icons.user}/><p>"With {@class.offer.instructor}"</p></li>
      }
      if not @class.offer.note.is_blank() {
        <li><Icon name={icons.info}/><p>{@class.offer.note}</p></li>
      }
    </ul>
  </article>
}

view SessionDates(sessions: Sessions?) {
  <p>
    if sessions is some(left) {
      <strong>"Next on {dates.with_weekday(left.next)}"</strong>
      <small>
        "{left.count.with_noun("session", "sessions")} to go, ending {dates.with_weekday(left.last)}"
      </small>
    } else {
      "It doesn't meet again before your gym reopens."
    }
  </p>
}
