// What a member has been given, and what they can do about it.
import calls
import icons { Icon }
import locale
import widgets/dialog
import ../../src/classes { ListedClass }
import ../../src/mine
import ../../src/places
import ../../src/results { Place, Result, Sessions }
import ./dates
import ./my_options { ClassesWithRoom, WaitingList }
import ./timetable { EndedBadge, full_name }
import ./wording { nth_choice }

pub view MyResult(closure_id: Text, result: Result) {
  live decision = calls.deciding_on(result.place?.class.id)

  fn take_class(class: ListedClass) {
    if result.place?.class is some(held) {
      title = "Give up {held.slot.name} for {class.slot.name}?"
      detail = "You'll move from {full_name(held)} to {full_name(class)}. Someone else can then have your old place, so you may not get it back."
      if not await dialog.confirm(title, detail, accept: "Change class", is_destructive: true) {
        return
      }
    }

    await Server.places.take_class(closure_id, class.id, @decision.seen)
  }

  fn give_up(name: Text) {
    waiting = if result.missed.is_empty() {
      ""
    } else {
      " You'll go on waiting for your higher choices."
    }

    detail = "It will drop out of your ranking, with every lower choice, and you'll have no class.{waiting}"
    if await dialog.confirm("Give up {name}?", detail, accept: "Give up", is_destructive: true) {
      await Server.places.give_up(closure_id, @decision.seen)
    }
  }

  fn leave() {
    detail = "Your ranking will be deleted, and any place that you hold is passed on. You can't sign up again."
    if await dialog.confirm("Leave the list?", detail, accept: "Leave", is_destructive: true) {
      await Server.mine.leave(closure_id)
    }
  }

  <div class="result">
    <div class="stack">
      if result.place is some(place) {
        <Pass place={place} choice={result.missed.size + 1}/>
      } else {
        <NoPlace result={result}/>
      }
      <div class="row">
        if result.place is some(place) {
          <button on.click={await give_up(place.class.slot.name)}>"Give up my place"</button>
        }
        <button class="link" on.click={await leave()}>"Leave the list"</button>
      </div>
      if result.joined is some(joined) {
        <p class="muted membership">
          <strong>"You've been a member since {locale.date(joined)}."</strong>
          " That decides your turn, so if it's wrong, ask at any branch."
        </p>
      }
    </div>
    <div class="spaced">
      if not result.missed.is_empty() { <WaitingList closure_id={closure_id} result={result}/> }
      <ClassesWithRoom result={result} on.choose={await take_class(value)}/>
    </div>
  </div>
}

view NoPlace(result: Result) {
  <div class="card stack">
    <h2>"You don't have a place"</h2>
    <p>
      if result.missed.is_empty() {
        "You have no classes in your ranking."
      } else if result.missed.any(it => result.ended.has(it.id)) {
        "Every class that you ranked is full, or no longer meets."
      } else {
        "Every class that you ranked is full."
      }
      " You can take any class that has room, and we'll email you if another is listed."
    </p>
  </div>
}

view Pass(place: Place, choice: Int) {
  live class = place.class

  <article class="pass">
    <header class="track">
      <p>"Your temporary class · {nth_choice(choice)}"</p>
      <h2>{@class.slot.name}</h2>
      <p class="when">"{dates.weekly(@class.slot)}, for {@class.slot.minutes} minutes"</p>
    </header>
    <ul>
      <li>
        <Icon name={icons.map_pin}/>
        <p><strong>{@class.branch}</strong><small>{@class.address}</small></p>
      </li>
      <li><Icon name={icons.calendar_days}/><SessionDates sessions={place.sessions}/></li>
      if not @class.offer.instructor.is_blank() {
        <li><Icon name={icons.user}/><p>"With {@class.offer.instructor}"</p></li>
      }
      if not @class.offer.note.is_blank() {
        <li><Icon name={icons.info}/><p>{@class.offer.note}</p></li>
      }
    </ul>
  </article>
}

view SessionDates(sessions: Sessions?) {
  <p>
    if sessions is some(left) {
      <strong>"Next on {dates.with_weekday(left.next)}"</strong>
      <small>
        "{left.count.with_noun("session", "sessions")} to go, ending {dates.with_weekday(left.last)}"
      </small>
    } else {
      "It doesn't meet again before your gym reopens."
      <EndedBadge/>
    }
  </p>
}
