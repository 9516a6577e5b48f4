// The list of accounts, for clerks and admins.
import editing { Draft }
import icons { Icon }
import router
import extra/data_table { DataTable, FilterOption, column }
import widgets/dialog
import widgets/menus { Menu, MenuItem }
import ../../src/account
import ../../src/people { Person }
import ../../src/roles { Role }
import ./layout { Field }
import ./shell { Shell, role_title }

table giving(role: Role) -> Str {
  :employee => "Make them an employee"
  :clerk    => "Make them a payroll clerk"
  :admin    => "Make them an admin"
}

table powers(role: Role) -> Str {
  :employee => "An employee sees only their own absences."
  :clerk    => "A payroll clerk sees everyone's absences, and decides their reports."
  :admin    => "An admin sets the allowance and gives roles. They can demote or disable any other admin."
}

view PeopleScreen() at "/people" in Shell {
  live everyone = await Server.people.list()
  live me = await Server.account.me()
  live roles_to_give = Role.all.filter(role => @me.duties.has(:give_roles) or role is :employee)
  live columns = [
    column("name", "Name"),
    column("email", "Email"),
    column("role", "Role", options: Role.all.map(role => FilterOption {
      value: role.name,
      label: role_title(role),
    })),
    data_table.actions_column("Changes"),
  ]
  live table = data_table.table(@everyone, person => person.id, @columns, default_sort: "name")
  var is_inviting = false

  <title>"People"</title>
  <header>
    <hgroup><h1>"People"</h1><p>"Everyone who has an account, or has been invited"</p></hgroup>
    <button class="primary" on.click={@is_inviting = true}>
      <Icon name={icons.user_plus}/>"Invite someone"
    </button>
  </header>
  <DataTable table={@table} label="People">
    view cell(person, field) {
      match field {
        "role" => {
          <span class="role">"{role_title(person.role)} "</span>
          if person.is_invited { <span class="badge">"Invited"</span> }
          if person.is_disabled { <span class="badge danger">"Disabled"</span> }
        }
        "actions" => <PersonMenu
          person={person}
          roles_to_give={@roles_to_give}
          is_clerk={@me.duties.has(:payroll)}
        />
        else => "{@table.cell_text(person, field)}"
      }
    }
  </DataTable>
  if @is_inviting {
    <InviteDialog roles_to_give={@roles_to_give} on.close={@is_inviting = false}/>
  }
}

view PersonMenu(person: Person, roles_to_give: [Role], is_clerk: Bool) {
  var is_renaming = false

  action give(role: Role) {
    skip if running

    if await dialog.confirm(
      "Change {person.name}'s role?",
      detail: powers(role),
      accept: "Change role",
    ) {
      await Server.people.set_role(person.id, role)
    }
  }

  <Menu class="ghost icon small" aria-label="Change {person.email}">
    view label() { <Icon name={icons.ellipsis}/> }
    <MenuItem on.click={@is_renaming = true}>"Rename"</MenuItem>
    if is_clerk {
      <MenuItem on.click={router.push("/team/{person.id}/contract")}>"Contract"</MenuItem>
    }
    for role in roles_to_give if person.may_change and role != person.role {
      <MenuItem on.click={give(role)}>{giving(role)}</MenuItem>
    }
    if person.may_change {
      <MenuItem on.click={await Server.people.set_disabled(person.id, not person.is_disabled)}>
        if person.is_disabled { "Enable" } else { "Disable" }
      </MenuItem>
    }
    if person.may_change and person.is_invited {
      <MenuItem on.click={await Server.people.withdraw(person.id)}>
        "Withdraw the invitation"
      </MenuItem>
    }
  </Menu>
  if @is_renaming {
    <RenameDialog person={person} on.close={@is_renaming = false}/>
  }
}

view RenameDialog(person: Person, on.close) {
  var draft = Draft.of(person.name)

  <dialog.Dialog aria-label="A new name" on.close={on.close()}>
    <h2>"Rename {person.email}"</h2>
    <form
      edits={edit @draft}
      key={person.id}
      on.submit={
        await Server.people.rename(person.id, form)
        await on.close()
      }
    >
      <Field label="Their name" value={edit @draft} required autocomplete="off"/>
      <footer>
        <button type="button" on.click={on.close()}>"Cancel"</button>
        <button class="primary">"Save"</button>
      </footer>
    </form>
  </dialog.Dialog>
}

view InviteDialog(roles_to_give: [Role], on.close) {
  <dialog.Dialog aria-label="Invitation" on.close={on.close()}>
    <h2>"Invite someone"</h2>
    <form
      on.submit={
        await Server.people.invite(form)
        await on.close()
      }
    >
      <Field label="Their name" name="name" required autocomplete="off"/>
      <Field label="Their email" name="email" type="email" required autocomplete="off"/>
      <label>
        "Their role"
        <select name="role">
          for role in roles_to_give { <option value={role}>{role_title(role)}</option> }
        </select>
      </label>
      <p class="muted">
        for role in roles_to_give { "{powers(role)} " }
      </p>
      <footer>
        <button type="button" on.click={on.close()}>"Cancel"</button>
        <button class="primary">"Invite"</button>
      </footer>
    </form>
  </dialog.Dialog>
}
