// Where the regional manager lists the displaced members, and records when each joined.
import calls
import editing { Draft }
import icons { Icon }
import locale
import extra/data_table { DataTable }
import widgets/dialog
import ../../src/regulars { ListedRegular }
import ./closure_layout { ClosureLayout }
import ./layout { Field, FormButtons, FormDialog, PersonFields }

const ranking_states = [
  data_table.FilterOption { value: "true", label: "Ranked" },
  data_table.FilterOption { value: "false", label: "Not yet" },
]

view MembersScreen(id: Text) at "/closures/{id}/members" in ClosureLayout {
  live roll = await Server.regulars.list(id)
  live is_open = @roll.lock is none
  live undated = @roll.regulars.count(it => it.joined is none)
  live columns = [
    data_table.column("name", "Name"),
    data_table.column("email", "Email"),
    data_table.column("joined", "Member since"),
    data_table.column("has_ranked", "Ranking", options: ranking_states),
    data_table.actions_column("Remove"),
  ]

  // With no sort chosen, those who hold up publishing come first.
  live rows = @roll.regulars.sorted_by(
    it => (it.joined is not none and not it.is_disabled, it.joined?.day_number() else 0)
  )
  live table = data_table.table(@rows, regular => regular.id, @columns)
  var is_adding = false

  if @roll.lock is some(reason) {
    <p class="alert">{reason}</p>
  } else if @undated > 0 {
    <p class="alert warning">
      "{@undated.with_noun("person has", "people have")} signed up and can't be matched yet. Record when they joined, or remove anyone who isn't a regular."
    </p>
  }
  <DataTable
    table={@table}
    label="Members"
    empty="Nobody yet. Add members here, or send them this site's address to sign up by the day to rank by."
  >
    view buttons() {
      if @is_open {
        <button class="primary" on.click={@is_adding = true}>
          <Icon name={icons.user_plus}/>"Add a member"
        </button>
      }
    }
    view cell(regular, field) {
      match field {
        "name" if regular.is_invited or regular.is_disabled => <span class="row">
          {regular.name}
          if regular.is_invited {
            <span class="badge warning invited">"Hasn't accepted yet"</span>
          }
          if regular.is_disabled { <span class="badge danger">"Disabled"</span> }
        </span>
        "joined" if @is_open => <JoinDate closure_id={id} regular={regular}/>
        "joined" => "{regular.joined.map(it => locale.date(it)) else "Not recorded"}"
        "has_ranked" if regular.has_ranked => <span class="badge success">"Ranked"</span>
        "has_ranked" => <span class="badge">"Not yet"</span>
        "actions" => if @is_open { <RemoveButton closure_id={id} regular={regular}/> }
        else => "{@table.cell_text(regular, field)}"
      }
    }
  </DataTable>
  if @is_adding {
    <NewMember closure_id={id} on.close={@is_adding = false}/>
  }
}

view JoinDate(closure_id: Str, regular: ListedRegular) {
  var is_editing = false

  if regular.joined is some(joined) and not @is_editing {
    <button
      class="ghost small join-date"
      aria-label="Change when {regular.name} joined"
      on.click={@is_editing = true}
    >
      {locale.date(joined)}
      <Icon name={icons.pencil}/>
    </button>
  } else {
    <JoinDateForm closure_id={closure_id} regular={regular} on.close={@is_editing = false}/>
  }
}

view JoinDateForm(closure_id: Str, regular: ListedRegular, on.close) {
  var draft = Draft.of(regular.joined)

  <form
    class="row join-date-form"
    edits={edit @draft}
    key={regular.id}
    on.submit={
      await Server.regulars.set_joined(closure_id, regular.id, form)
      on.close()
    }
  >
    <input type="date" aria-label="When {regular.name} joined" value={edit @draft} required/>
    <button aria-label="Save when {regular.name} joined">"Save"</button>
    if regular.joined is not none {
      <button type="button" class="ghost" on.click={on.close()}>"Cancel"</button>
    }
  </form>
}

view RemoveButton(closure_id: Str, regular: ListedRegular) {
  live decision = calls.deciding_on(regular.joined)

  <button
    class="ghost icon small"
    aria-label="Remove {regular.name}"
    on.click={
      (title, detail) = (
        "Take {regular.name} off the list?",
        "Their ranking will be deleted, and any place that they hold is passed on. They'll be emailed unless their account is disabled.",
      )
      if await dialog.confirm(title, detail, accept: "Take off", is_destructive: true) {
        await Server.regulars.remove(closure_id, regular.id, @decision.seen)
      }
    }
  >
    <Icon name={icons.x}/>
  </button>
}

view NewMember(closure_id: Str, on.close) {
  <FormDialog title="New member" on.close={on.close()}>
    <form
      on.submit={
        await Server.regulars.add(closure_id, form)
        form.reset()
        on.close()
      }
    >
      <PersonFields/>
      <Field label="Joined on" name="joined" type="date" required/>
      <FormButtons submit="Add member" on.cancel={on.close()}/>
    </form>
  </FormDialog>
}
