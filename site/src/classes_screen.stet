// Where managers list their spare places.
import calls
import icons { Icon }
import widgets/dialog
import ../../src/classes { ListedClass }
import ../../src/closures
import ./class_forms { ClassEditor, NewClass }
import ./closure_layout { ClosureLayout }
import ./layout { Empty }
import ./timetable { Timetable, full_name }

view ClassesScreen(id: Text) at "/closures/{id}/classes" in ClosureLayout {
  live notice = await Server.closures.managed(id)
  live listing = await Server.classes.list(id)
  live all = @listing.classes.map(it => copy it.class)
  live places = @all.sum(it => Int(it.offer.places))
  var is_adding = false

  if @listing.lock is some(reason) { <p class="alert">{reason}</p> }
  <div class="row">
    <p class="muted">
      "{@places.with_noun("spare place", "spare places")} in {@all.size.with_noun("class", "classes")}"
    </p>
    if not @listing.hosts.is_empty() {
      <button class="primary end" on.click={@is_adding = true}>
        <Icon name={icons.plus}/>"List a class"
      </button>
    }
  </div>
  if @all.is_empty() {
    <Empty title="No classes yet">
      "Each nearby branch lists its weekly classes that have room for more."
    </Empty>
  }
  <Timetable
    classes={@all}
    ended={@listing.classes.filter(it => not it.meets).map(it => copy it.class.id)}
  >
    view buttons(class) {
      if @listing.classes.any(it => it.class.id == class.id and it.may_change) {
        <ClassButtons closure_id={id} class={class} is_published={@notice.is_published}/>
      }
    }
  </Timetable>
  if @is_adding {
    <NewClass closure_id={id} hosts={@listing.hosts} on.close={@is_adding = false}/>
  }
}

view ClassButtons(closure_id: Str, class: ListedClass, is_published: Bool) {
  live name = full_name(class)
  live decision = calls.deciding_on(class)
  var is_editing = false

  <button class="ghost icon" aria-label="Edit {@name}" on.click={@is_editing = true}>
    <Icon name={icons.pencil}/>
  </button>
  <button
    class="ghost icon"
    aria-label="Remove {@name}"
    on.click={
      detail = "It will drop out of every member's ranking, and whoever ranked it will be emailed."
      if await dialog.confirm("Remove {@name}?", detail, accept: "Remove", is_destructive: true) {
        await Server.classes.remove(closure_id, @decision.seen)
      }
    }
  >
    <Icon name={icons.trash_2}/>
  </button>
  if @is_editing {
    <ClassEditor
      closure_id={closure_id}
      class={class}
      is_published={is_published}
      on.close={@is_editing = false}
    />
  }
}
