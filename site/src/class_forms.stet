// A manager's forms for listing a class and changing it.
import calls { Edit }
import editing { Draft }
import form_state
import widgets/dialog
import ../../share/week { Weekday }
import ../../src/classes { Host, ListedClass }
import ../../src/rows { Offer }
import ./dates
import ./layout { Field, FormButtons, FormDialog }

const note_hint = "Such as the level, or what to bring."

pub view NewClass(closure_id: Str, hosts: List<Host>, on.close) {
  <FormDialog title="New class" on.close={on.close()}>
    <form
      on.submit={
        _ = await Server.classes.add(closure_id, form)
        form.reset()
        on.close()
      }
    >
      <div class="field-pair">
        <Field label="Class" name="name" required autofocus/>
        <label>
          "Branch"
          <select name="branch_id" required>
            if hosts.size > 1 { <option value="">"Choose a branch"</option> }
            for host in hosts { <option value={host.id}>{host.name}</option> }
          </select>
        </label>
      </div>
      <div class="field-pair">
        <label>
          "Every"
          <select name="weekday">
            for day in Weekday.all { <option value={day}>{day.title}</option> }
          </select>
        </label>
        <Field label="Starts at" name="starts" type="time" required/>
        <Field label="Minutes" name="minutes" inputmode="numeric" value="45" required/>
      </div>
      <div class="field-pair">
        <Field label="Spare places" name="places" inputmode="numeric" required/>
        <Field label="Instructor" name="instructor"/>
      </div>
      <Field label="Note" name="note" hint={note_hint}/>
      <FormButtons submit="List class" on.cancel={on.close()}/>
    </form>
  </FormDialog>
}

pub view ClassEditor(closure_id: Str, class: ListedClass, is_published: Bool, on.close) {
  var draft = Draft.of(class.offer)

  fn save(change: Edit<Offer>) {
    (was, places) = (class.offer.places, form_state.typed(change).places)
    needs_asking = is_published and places > was
    if needs_asking {
      title = "Raise {class.slot.name} from {was.with_noun("place", "places")} to {places}?"
      detail = "Anyone who's waiting for it moves in at once, and can't be moved back."
      if not await dialog.confirm(title, detail, accept: "Raise places", is_destructive: true) {
        return
      }
    }

    await Server.classes.update(closure_id, class.id, change, is_confirmed: needs_asking)
    await on.close()
  }

  <FormDialog title="{class.slot.name} at {class.branch}" on.close={on.close()}>
    <p class="muted">
      "{dates.weekly(class.slot)}. To rename or move it, remove it and list it again, so that nobody is placed in a class that they didn't choose."
    </p>
    <form edits={edit @draft} key={class.id} on.submit={await save(form)}>
      <div class="field-pair">
        <Field
          label="Spare places"
          value={edit @draft.places}
          inputmode="numeric"
          required
          autofocus
        />
        <Field label="Instructor" value={edit @draft.instructor}/>
      </div>
      <Field label="Note" value={edit @draft.note} hint={note_hint}/>
      <FormButtons submit="Save" on.cancel={on.close()}/>
    </form>
  </FormDialog>
}
