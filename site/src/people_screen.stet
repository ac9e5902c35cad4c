// The secretary's list of accounts. For anyone else the query is refused, and they get the error
// page.
import icons { Icon }
import messages
import extra/data_table
import widgets/menus
import widgets/toasts
import ../../src/account
import ../../src/people { Person }
import ../../src/roles { Role }
import ./layout { Field, Shell }

table Say                  | text: Literal? {
  title                    | `People`
  name                     | `Name`
  email                    | `Email`
  boat                     | `Boat`
  role                     | `Role`
  member                   | `Member`
  secretary                | `Secretary`
  admin                    | `Admin`
  invited                  | `Invited`
  disabled                 | `Disabled`
  options                  | `Options`
  options_for(email: Text) | `Options for {email}`
  change_role(role: Text)  | `Change role to {role}`
  enable                   | `Enable`
  disable                  | `Disable`
  withdraw                 | `Withdraw invitation`
  invite_someone           | `Invite someone`
  their_name               | `Their name`
  their_email              | `Their email`
  their_role               | `Their role`
  admins_note              | `An admin can demote or disable any other admin, including you.`
  invite                   | `Invite`
  was_invited              | `The invitation is on its way. If they're a skipper, put them on a boat in the fleet.`
}

Say is translated

fn role_name(role: Role) -> Text {
  match role {
    :member => say(:member)
    :secretary => say(:secretary)
    :admin => say(:admin)
  }
}

view PeopleScreen() at "/people" in Shell {
  live everyone = await Server.people.list()
  live is_admin = await Server.account.is_admin()

  <title>{say(:title)}</title>
  <h1>{say(:title)}</h1>
  <div class="columns">
    <section><h2>{say(:invite_someone)}</h2><InviteForm is_admin={@is_admin}/></section>
    <section class="wide"><PeopleTable everyone={@everyone} is_admin={@is_admin}/></section>
  </div>
}

view PeopleTable(everyone: List<Person>, is_admin: Bool) {
  // Without these, the search would go by each role's name in the code.
  live role_names =
    Role.all.map(role => data_table.FilterOption { value: role.name, label: role_name(role) })
  live columns = [
    data_table.column("name", say(:name)),
    data_table.column("email", say(:email)),
    data_table.column("boat", say(:boat)),
    data_table.column("role", say(:role), options: @role_names),
    data_table.actions_column(say(:options)),
  ]
  live table = data_table.table(everyone, person => person.id, @columns, default_sort: "name")

  <data_table.Search table={@table}/>
  <data_table.Table table={@table} label={say(:title)} class="in-pane">
    view cell(person, field) {
      match field {
        "role" => <Standing person={person}/>
        "actions" => if person.may_change { <PersonMenu person={person} is_admin={is_admin}/> }
        else => "{@table.cell_text(person, field)}"
      }
    }
  </data_table.Table>
  if @table.page_count > 1 { <data_table.Footer table={@table}/> }
}

view Standing(person: Person) {
  <span>{role_name(person.role)}</span>
  " "
  if person.is_invited { <span class="badge">{say(:invited)}</span> }
  if person.is_disabled { <span class="badge warning">{say(:disabled)}</span> }
}

view PersonMenu(person: Person, is_admin: Bool) {
  <menus.Menu class="ghost icon small" aria-label={say(:options_for(person.email))}>
    view label() { <Icon name={icons.ellipsis}/> }
    for role in Role.all if is_admin and role != person.role key role {
      <menus.MenuItem on.click={await Server.people.set_role(person.id, role)}>
        {say(:change_role(role_name(role)))}
      </menus.MenuItem>
    }
    <menus.MenuItem on.click={await Server.people.set_disabled(person.id, not person.is_disabled)}>
      {say(if person.is_disabled { :enable } else { :disable })}
    </menus.MenuItem>
    if person.is_invited {
      <menus.MenuItem on.click={await Server.people.withdraw(person.id)}>
        {say(:withdraw)}
      </menus.MenuItem>
    }
  </menus.Menu>
}

view InviteForm(is_admin: Bool) {
  <form
    on.submit={
      await Server.people.invite(form)
      form.reset()
      toasts.show(say(:was_invited), kind: :success)
    }
  >
    <Field label={say(:their_name)} name="name" required autocomplete="off"/>
    <Field label={say(:their_email)} name="email" type="email" required autocomplete="off"/>
    <label>
      {say(:their_role)}
      <select name="role">
        for role in Role.all if is_admin or role is :member key role {
          <option value={role}>{role_name(role)}</option>
        }
      </select>
    </label>
    if is_admin { <p class="muted">{say(:admins_note)}</p> }
    <button class="primary">{say(:invite)}</button>
  </form>
}
