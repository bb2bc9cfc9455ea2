// Who is coming to each class, and who is still unplaced.
import icons { Icon }
import ../../src/rosters { Attendee, Roster, Rosters }
import ./closure_layout { ClosureLayout }
import ./dates
import ./layout { Empty }
import ./roster_sheet
import ./shortage { Shortage }
import ./timetable { EndedBadge, full_name }

view RostersScreen(id: Text) at "/closures/{id}/rosters" in ClosureLayout {
  live published = await Server.rosters.all(id)

  if @published is some(rosters) {
    <div class="row screen-only">
      <p class="muted">"Who to expect each week while the gym is closed."</p>
      <button class="end" on.click={Window.print()}><Icon name={icons.printer}/>"Print"</button>
      <button on.click={roster_sheet.download(rosters)}>
        <Icon name={icons.download}/>"Download"
      </button>
    </div>
    <Unplaced rosters={rosters}/>
    <RosterGroup title="Your classes" rosters={rosters.classes.filter(it => it.is_own)}/>
    <RosterGroup title="At other branches" rosters={rosters.classes.filter(it => not it.is_own)}/>
  } else {
    <Empty title="No rosters yet">
      "They'll be here once the regional manager has published the matching."
    </Empty>
  }
}

view Unplaced(rosters: Rosters) {
  live count = rosters.turned_away.size + rosters.silent.size
  live shortage = Shortage.among(rosters.classes.map(it => it.meets))

  if @count == 0 {
    <p class="alert success">"Everyone has a place."</p>
  } else {
    <div class="card stack">
      <h2>"{@count.with_noun("member is", "members are")} still unplaced"</h2>
      <Names title={@shortage.on_rosters} attendees={rosters.turned_away}/>
      <Names title="Ranked nothing" attendees={rosters.silent}/>
    </div>
  }
}

view Names(title: Str, attendees: List<Attendee>) {
  if not attendees.is_empty() {
    <div class="names">
      <h3>{title}</h3>
      <ul aria-label={title}>
        for attendee in attendees { <li>{attendee.name}</li> }
      </ul>
    </div>
  }
}

view RosterGroup(title: Str, rosters: List<Roster>) {
  if not rosters.is_empty() {
    <div class="stack" role="group" aria-label={title}>
      <h2>{title}</h2>
      <div class="cards">
        for roster in rosters key roster.class.id { <RosterCard roster={roster}/> }
      </div>
    </div>
  }
}

view RosterCard(roster: Roster) {
  live class = roster.class
  live taken = roster.attendees.size

  <article class="card stack roster" aria-label={full_name(@class)}>
    <header>
      <hgroup>
        <h3>{@class.slot.name}</h3>
        <p>"{dates.briefly(@class.slot)} · {@class.branch}"</p>
      </hgroup>
      <span class="badge" class.success={@taken == @class.offer.places}>
        "{@taken} of {@class.offer.places}"
      </span>
    </header>
    <p class="row">
      <span class="room">
        "{(@class.offer.places - @taken).with_noun("free place", "free places")} · {roster.waiting} waiting"
      </span>
      if not roster.meets { <EndedBadge/> }
    </p>
    if @taken == 0 {
      <p class="muted">"Nobody has a place here."</p>
    } else {
      <ol>
        for attendee in roster.attendees { <li>{attendee.name}</li> }
      </ol>
    }
  </article>
}
