// The regional manager's forms for planning a closure.
import editing { Draft }
import router
import ../../src/branches
import ../../src/closures { Notice }
import ./layout { Field, FormButtons, FormDialog }

const rank_by_hint =
  "Sign-ups close after this day. Those on the list can go on ranking until you publish."

pub view NewClosure(on.close) {
  live gyms = Server.branches.list()

  <FormDialog title="New closure" on.close={on.close()}>
    if @gyms is some(gyms) {
      if gyms.is_empty() {
        <p>
          "First " <a href="/branches">"add your branches"</a> ", including the gym that's closing."
        </p>
      } else {
        <form
          on.submit={
            id = await Server.closures.add(form)
            form.reset()
            router.push("/closures/{id}")
          }
        >
          <label>
            "Gym"
            <select name="branch_id" required autofocus>
              <option value="">"Choose a gym"</option>
              for gym in gyms { <option value={gym.id}>{gym.details.name}</option> }
            </select>
          </label>
          <div class="field-pair">
            <Field label="First day closed" name="closes_on" type="date" required/>
            <Field label="Reopens on" name="reopens_on" type="date" required/>
          </div>
          <Field label="Rank by" hint={rank_by_hint} name="rank_by" type="date" required/>
          <label>"Message to members" <textarea name="message"></textarea></label>
          <FormButtons submit="Add closure" on.cancel={on.close()}/>
        </form>
      }
    }
  </FormDialog>
}

pub view ClosureEditor(notice: Notice, on.close) {
  var draft = Draft.of(notice.schedule)

  <FormDialog title="Edit {notice.gym}'s closure" on.close={on.close()}>
    <form
      edits={edit @draft}
      key={notice.id}
      on.submit={
        await Server.closures.reschedule(notice.id, form)
        on.close()
      }
    >
      <div class="field-pair">
        <Field label="First day closed" value={edit @draft.closes_on} type="date" required/>
        <Field label="Reopens on" value={edit @draft.reopens_on} type="date" required/>
      </div>
      <Field label="Rank by" hint={rank_by_hint} value={edit @draft.rank_by} type="date" required/>
      <label>"Message to members" <textarea value={edit @draft.message}></textarea></label>
      if not notice.is_over {
        <p class="muted">"If you change a date, everyone on the list is emailed."</p>
      }
      <FormButtons submit="Save" on.cancel={on.close()}/>
    </form>
  </FormDialog>
}
