// The regional manager's list of gyms.
import avatar { Avatar }
import editing { Draft }
import icons { Icon }
import widgets/dialog
import ../../src/branches { ListedBranch, Manager }
import ./layout { Empty, Field, FormButtons, FormDialog, PersonFields, Shell }

view BranchesScreen() at "/branches" in Shell {
  live all = await Server.branches.list()
  var is_adding = false

  <title>"Branches"</title>
  <header>
    <hgroup>
      <h1>"Branches"</h1>
      <p>"The gyms in your region, and who lists classes for each."</p>
    </hgroup>
    <button class="primary" on.click={@is_adding = true}>
      <Icon name={icons.plus}/>"Add a branch"
    </button>
  </header>
  if @all.is_empty() {
    <Empty title="No branches yet">"Add the gym that's closing, and the ones near it."</Empty>
  }
  <div class="cards">
    for listed in @all { <BranchCard listed={listed}/> }
  </div>
  if @is_adding { <NewBranch on.close={@is_adding = false}/> }
}

view BranchCard(listed: ListedBranch) {
  live name = listed.details.name
  var is_editing = false
  var is_appointing = false

  <article class="card stack">
    <header>
      <hgroup><h2>{@name}</h2><p>{listed.details.address}</p></hgroup>
      <button class="ghost icon" aria-label="Edit {@name}" on.click={@is_editing = true}>
        <Icon name={icons.pencil}/>
      </button>
    </header>
    <ul class="list" aria-label="Managers of {@name}">
      for manager in listed.managers { <ManagerRow listed={listed} manager={manager}/> }
    </ul>
    if listed.managers.is_empty() {
      <p class="muted">"No manager yet. You can list its classes yourself."</p>
    }
    <footer>
      <button class="small" aria-label="Add a manager to {@name}" on.click={@is_appointing = true}>
        <Icon name={icons.user_plus}/>"Add a manager"
      </button>
    </footer>
    if @is_appointing {
      <NewManager listed={listed} on.close={@is_appointing = false}/>
    }
    if @is_editing {
      <BranchEditor listed={listed} on.close={@is_editing = false}/>
    }
  </article>
}

view ManagerRow(listed: ListedBranch, manager: Manager) {
  live title = "Remove {manager.name} from {listed.details.name}"

  <li>
    <Avatar name={manager.name}/>
    <div>{manager.name}</div>
    <button
      class="ghost icon small"
      aria-label={@title}
      on.click={
        detail = "They'll keep their account, and the branch will keep its classes."
        if await dialog.confirm("{@title}?", detail, accept: "Remove", is_destructive: true) {
          await Server.branches.dismiss(listed.id, manager.id)
        }
      }
    >
      <Icon name={icons.x}/>
    </button>
  </li>
}

view NewManager(listed: ListedBranch, on.close) {
  <FormDialog title="New manager for {listed.details.name}" on.close={on.close()}>
    <form
      on.submit={
        await Server.branches.appoint(listed.id, form)
        form.reset()
        on.close()
      }
    >
      <PersonFields/>
      <FormButtons submit="Add manager" on.cancel={on.close()}/>
    </form>
  </FormDialog>
}

view NewBranch(on.close) {
  <FormDialog title="New branch" on.close={on.close()}>
    <form
      on.submit={
        _ = await Server.branches.add(form)
        form.reset()
        on.close()
      }
    >
      <Field label="Name" name="name" required autofocus/>
      <Field label="Address" name="address" hint="Members see this with their class."/>
      <FormButtons submit="Add branch" on.cancel={on.close()}/>
    </form>
  </FormDialog>
}

view BranchEditor(listed: ListedBranch, on.close) {
  var draft = Draft.of(listed.details)

  <FormDialog title="Edit branch" on.close={on.close()}>
    <form
      edits={edit @draft}
      key={listed.id}
      on.submit={
        await Server.branches.update(listed.id, form)
        on.close()
      }
    >
      <Field label="Name" value={edit @draft.name} required autofocus/>
      <Field label="Address" value={edit @draft.address}/>
      <FormButtons submit="Save" on.cancel={on.close()}/>
    </form>
  </FormDialog>
}
