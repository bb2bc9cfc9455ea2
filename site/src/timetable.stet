// A week of classes, under a heading for each day.
import locale
import ../../share/week { Weekday }
import ../../src/classes { ListedClass }
import ./dates

// Tells a class from all the others, as for a button's label.
pub fn full_name(class: ListedClass) -> Text {
  "{class.slot.name}, {dates.briefly(class.slot)} at {class.branch}"
}

// `ended` has the ids of the classes to mark as no longer meeting. A class's places include those
// that are taken, so leave them out where they'd be read as its room.
pub view Timetable(
  classes: List<ListedClass>,
  buttons: view(ListedClass),
  ended: List<Text> = [],
  shows_places: Bool = true,
) {
  <div class="timetable">
    for day in Weekday.all if classes.any(it => it.slot.weekday == day) {
      <section aria-label={day.title}>
        <h3>{day.title}</h3>
        <ul>
          for class in classes if class.slot.weekday == day {
            <li>
              <ClassLine class={class} has_ended={ended.has(class.id)}/>
              if shows_places {
                <span class="badge places">{class.offer.places.with_noun("place", "places")}</span>
              }
              <div class="buttons">buttons(class)</div>
            </li>
          }
        </ul>
      </section>
    }
  </div>
}

view ClassLine(class: ListedClass, has_ended: Bool) {
  live instructor = class.offer.instructor.trim()

  <p class="time">
    <strong>{locale.time(class.slot.starts)}</strong>
    <small>"{class.slot.minutes} min"</small>
  </p>
  <p class="about">
    <strong>{class.slot.name}</strong>
    <small>
      {class.branch}
      if not @instructor.is_empty() { " · with {@instructor}" }
    </small>
    if not class.offer.note.is_blank() { <small>{class.offer.note}</small> }
    if has_ended { <EndedBadge/> }
  </p>
}

pub view EndedBadge() { <span class="badge warning ended">"No longer meets"</span> }
