// The regional manager's list of gyms.
import editing { Draft }
import icons { Icon }
import ../../src/branches { ListedBranch }
import ./layout { Empty, Field, FormButtons, FormDialog, Shell }

view BranchesScreen() at "/branches" in Shell {
  live all = await Server.branches.list()
  var is_adding = false

  <title>"Branches"</title>
  <header>
    <hgroup>
      <h1>"Branches"</h1>
      <p>"The gyms in your region, and who lists classes for each."</p>
    </hgroup>
    <button class="primary" on.click={@is_adding = true}>
      <Icon name={icons.plus}/>"Add a branch"
    </button>
  </header>
  if @all.is_empty() {
    <Empty title="No branches yet">"Add the gym that's closing, and the ones near it."</Empty>
  }
  <div class="cards">
    for listed in @all { <BranchCard listed={listed}/> }
  </div>
  if @is_adding { <NewBranch on.close={@is_adding = false}/> }
}

view BranchCard(listed: ListedBranch) {
  live name = listed.details.name
  var is_editing = false

  <article class="card stack">
    <header>
      <hgroup><h2>{@name}</h2><p>{listed.details.address}</p></hgroup>
      <button class="ghost icon" aria-label="Edit {@name}" on.click={@is_editing = true}>
        <Icon name={icons.pencil}/>
      </button>
    </header>
    if @is_editing {
      <BranchEditor listed={listed} on.close={@is_editing = false}/>
    }
  </article>
}

view NewBranch(on.close) {
  <FormDialog title="New branch" on.close={on.close()}>
    <form
      on.submit={
        _ = await Server.branches.add(form)
        form.reset()
        on.close()
      }
    >
      <Field label="Name" name="name" required autofocus/>
      <Field label="Address" name="address" hint="Members see this with their class."/>
      <FormButtons submit="Add branch" on.cancel={on.close()}/>
    </form>
  </FormDialog>
}

view BranchEditor(listed: ListedBranch, on.close) {
  var draft = Draft.of(listed.details)

  <FormDialog title="Edit branch" on.close={on.close()}>
    <form
      edits={edit @draft}
      key={listed.id}
      on.submit={
        await Server.branches.update(listed.id, form)
        on.close()
      }
    >
      <Field label="Name" value={edit @draft.name} required autofocus/>
      <Field label="Address" value={edit @draft.address}/>
      <FormButtons submit="Save" on.cancel={on.close()}/>
    </form>
  </FormDialog>
}
