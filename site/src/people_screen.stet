// The list of accounts, where operators invite people and admins give roles.
import icons { Icon }
import messages
import extra/data_table { DataTable }
import widgets/menus
import ../../src/account
import ../../src/people { Person }
import ../../src/roles { Role }
import ./direction { isolated }
import ./layout { Field, Shell }

table Say             | text: Literal? {
  title               | `People`
  manage(email: Text) | `Manage {email}`
  name                | `Name`
  role                | `Role`
  actions             | `Actions`
  household           | `Household`
  operator            | `Operator`
  admin               | `Admin`
  invited             | `Invited`
  disabled            | `Disabled`
  make(role: Role)    | `{role, select, household {Make household} operator {Make operator} other {Make admin}}`
  disable             | `Disable`
  enable              | `Enable`
  delete              | `Delete`
  invite_title        | `Invite someone`
  their_name          | `Their name`
  their_email         | `Their email`
  their_role          | `Their role`
  admin_warning       | `An admin can demote or disable any other admin, including you.`
  invite              | `Invite`
}

Say is translated

table name_of(role: Role) -> Say {
  :household => :household
  :operator  => :operator
  :admin     => :admin
}

view PeopleScreen() at "/people" in Shell {
  live everyone = await Server.people.list()
  live me = await Server.account.me()
  live is_admin = @me.role is :admin
  live columns = [
    data_table.column("name", say(:name), cell_class: "wrap", also_shows: ["email"]),
    data_table.column("role", say(:role)),
    data_table.actions_column(say(:actions)),
  ]
  live table = data_table.table(@everyone, person => person.id, @columns, default_sort: "name")

  <title>{say(:title)}</title>
  <main class="flow">
    <h1>{say(:title)}</h1>
    <div class="with-side">
      <div class="stack">
        <DataTable table={@table} label={say(:title)}>
          view cell(person, field) {
            <PersonCell person={person} field={field} is_admin={@is_admin}/>
          }
        </DataTable>
      </div>
      <InviteForm is_admin={@is_admin}/>
    </div>
  </main>
}

view PersonCell(person: Person, field: Str, is_admin: Bool) {
  match field {
    "name" => <div class="household">
      <strong>{isolated(person.name)}</strong><small>{person.email}</small>
    </div>
    "role" => {
      "{say(name_of(person.role))} "
      if person.is_invited { <span class="badge">{say(:invited)}</span> }
      if person.is_disabled { <span class="badge danger">{say(:disabled)}</span> }
    }
    else => if person.may_change { <PersonMenu person={person} is_admin={is_admin}/> }
  }
}

view PersonMenu(person: Person, is_admin: Bool) {
  <menus.Menu class="ghost icon" aria-label={say(:manage(person.email))}>
    view label() { <Icon name={icons.ellipsis}/> }
    for role in Role.all.filter(it => is_admin and it != person.role) key role {
      <menus.MenuItem on.click={await Server.people.set_role(person.id, role)}>
        {say(:make(role))}
      </menus.MenuItem>
    }
    <menus.MenuItem on.click={await Server.people.set_disabled(person.id, not person.is_disabled)}>
      {say(if person.is_disabled { :enable } else { :disable })}
    </menus.MenuItem>
    if person.is_invited {
      <menus.MenuItem on.click={await Server.people.withdraw(person.id)}>
        {say(:delete)}
      </menus.MenuItem>
    }
  </menus.Menu>
}

view InviteForm(is_admin: Bool) {
  <form
    class="card"
    on.submit={
      await Server.people.invite(form)
      form.reset()
    }
  >
    <h2>{say(:invite_title)}</h2>
    <Field label={say(:their_name)} name="name" required autocomplete="off"/>
    <Field label={say(:their_email)} name="email" type="email" required autocomplete="off"/>
    <label>
      {say(:their_role)}
      <select name="role">
        for role in Role.all.filter(it => is_admin or it is :household) key role {
          <option value={role}>{say(name_of(role))}</option>
        }
      </select>
    </label>
    if is_admin { <p class="muted">{say(:admin_warning)}</p> }
    <button class="primary">{say(:invite)}</button>
  </form>
}
