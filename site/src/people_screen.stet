// The regional manager's list of accounts.
import icons { Icon }
import locale
import extra/data_table { DataTable }
import widgets/menus { Menu, MenuItem }
import widgets/toasts
import ../../src/people { Person }
import ../../src/roles { Role }
import ./layout { Field, FormButtons, FormDialog, Shell }

view PeopleScreen() at "/people" in Shell {
  live everyone = await Server.people.list()
  live columns = [
    data_table.column("name", "Name"),
    data_table.column("email", "Email"),
    data_table.column("role", "Account", searchable: false),
    data_table.actions_column("Changes"),
  ]
  live table = data_table.table(@everyone, person => person.id, @columns, default_sort: "name")
  var is_inviting = false

  <title>"People"</title>
  <header>
    <hgroup><h1>"People"</h1><p>"Everyone who has an account or an invitation."</p></hgroup>
    <button class="primary" on.click={@is_inviting = true}>
      <Icon name={icons.user_plus}/>"Invite someone"
    </button>
  </header>
  <DataTable table={@table} label="People">
    view cell(person, field) {
      match field {
        "role" => <Standing person={person}/>
        "actions" => if person.may_change { <PersonMenu person={person}/> }
        else => "{@table.cell_text(person, field)}"
      }
    }
  </DataTable>
  if @is_inviting { <Invitation on.close={@is_inviting = false}/> }
}

view Standing(person: Person) {
  <span class="row">
    if person.role is :regional_manager {
      "Regional manager"
    } else if person.manages.is_empty() {
      "Member"
    } else {
      "Manages {locale.list(person.manages)}"
    }
    if person.is_invited { <span class="badge">"Invited"</span> }
    if person.is_disabled { <span class="badge danger">"Disabled"</span> }
  </span>
}

view PersonMenu(person: Person) {
  <Menu class="ghost icon" aria-label="Change {person.email}">
    view label() { <Icon name={icons.ellipsis}/> }
    if person.role is :member {
      <MenuItem on.click={await Server.people.set_role(person.id, :regional_manager)}>
        "Make regional manager"
      </MenuItem>
    } else {
      <MenuItem on.click={await Server.people.set_role(person.id, :member)}>
        "Remove as regional manager"
      </MenuItem>
    }
    <MenuItem on.click={await Server.people.set_disabled(person.id, not person.is_disabled)}>
      if person.is_disabled { "Enable account" } else { "Disable account" }
    </MenuItem>
    if person.is_invited {
      <MenuItem
        on.click={
          await Server.people.invite(person.name, person.email, person.role)
          toasts.show("A new link is on its way to {person.email}.")
        }
      >
        "Invite again"
      </MenuItem>
      <MenuItem on.click={await Server.people.withdraw(person.id)}>"Withdraw invitation"</MenuItem>
    }
  </Menu>
}

view Invitation(on.close) {
  <FormDialog title="New invitation" on.close={on.close()}>
    <form
      on.submit={
        await Server.people.invite(form)
        form.reset()
        on.close()
      }
    >
      <Field label="Their name" name="name" required autocomplete="off" autofocus/>
      <Field label="Their email" name="email" type="email" required autocomplete="off"/>
      <label>
        "Their role"
        <select name="role">
          <option value={Role.member}>"Member"</option>
          <option value={Role.regional_manager}>"Regional manager"</option>
        </select>
      </label>
      <p class="muted">
        "A regional manager can demote or disable any other, including you. Add branch managers under Branches."
      </p>
      <FormButtons submit="Invite" on.cancel={on.close()}/>
    </form>
  </FormDialog>
}
