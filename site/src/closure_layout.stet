// The frame around a manager's screens for one closure.
import calls
import icons { Icon }
import router
import widgets/dialog
import widgets/menus { Menu, MenuItem }
import widgets/tabs
import ../../src/account { Me }
import ../../src/closures { Notice }
import ./closure_forms { ClosureEditor }
import ./dates
import ./layout { Shell }

table Section | title: Str    | is_regional_only: Bool | draws_on_rankings: Bool {
  overview    | "Overview"    | false                  | false
  classes     | "Classes"     | false                  | false
  members     | "Members"     | true                   | true
  demand      | "Most wanted" | false                  | true
  matching    | "Matching"    | true                   | true
  rosters     | "Rosters"     | false                  | true
}

fn Section.is_open_to(self, me: Me, closure_id: Text) -> Bool {
  (me.is_regional or not @is_regional_only)
    and (me.overseen.has(closure_id) or not @draws_on_rankings)
}

pub view ClosureLayout(id: Text, children: view()) at "/closures/{id}" in Shell {
  live me = await Server.account.me()
  live notice = await Server.closures.managed(id)
  live section = Section.from_name(router.segments().get(2) else "") else Section.overview

  <title>"{@notice.gym} closure"</title>
  <header>
    <hgroup>
      <h1>"{@notice.gym} closure"</h1>
      <p>{dates.closed_days(@notice.schedule)}</p>
    </hgroup>
    <div class="row">
      <StageBadge notice={@notice}/>
      if @me.is_regional and @me.overseen.has(id) { <ClosureMenu notice={@notice}/> }
    </div>
  </header>
  <tabs.Tabs
    id="sections"
    aria-label="Sections"
    items={Section.all.filter(it => it.is_open_to(@me, id))}
    selected={@section}
    on.select={
      if value is :overview {
        router.push("/closures/{id}")
      } else {
        router.push("/closures/{id}/{value.name}")
      }
    }
  >
    view label(tab) { {tab.title} }
  </tabs.Tabs>
  <tabs.Panel id="sections" class="spaced">children()</tabs.Panel>
}

pub view StageBadge(notice: Notice) {
  if notice.is_over {
    <span class="badge">"Reopened"</span>
  } else if notice.is_published {
    <span class="badge success">"Published"</span>
  } else {
    <span class="badge primary">"Taking rankings"</span>
  }
}

view ClosureMenu(notice: Notice) {
  live decision = calls.deciding_on(notice)
  var is_editing = false

  fn cancel() {
    mail = if notice.is_over { "" } else { " Everyone on the list will be emailed." }
    detail = "Its classes, its list of members and their rankings will be deleted for good.{mail}"
    is_sure = await dialog.confirm(
      "Cancel {notice.gym}'s closure?",
      detail,
      accept: "Delete it",
      decline: "Keep it",
      is_destructive: true,
    )

    if not is_sure { return }
    await Server.closures.cancel(@decision.seen)
    router.replace("/")
  }

  <Menu class="icon" aria-label="Change this closure">
    view label() { <Icon name={icons.ellipsis}/> }
    <MenuItem on.click={@is_editing = true}>"Edit dates and message"</MenuItem>
    <MenuItem on.click={await cancel()}>"Cancel this closure"</MenuItem>
  </Menu>
  if @is_editing {
    <ClosureEditor notice={notice} on.close={@is_editing = false}/>
  }
}
