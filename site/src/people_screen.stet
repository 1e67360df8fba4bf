// The list of accounts. For a welder the query is refused, and they get the error page.
import fields
import icons { Icon }
import extra/data_table
import widgets/menus
import ../../src/account
import ../../src/people { Person }
import ../../src/roles { Role }
import ./layout { Field, Shell }

data PersonRow { name: Text, email: Text, role: Text, person: Person }

PersonRow is fields.Fields

view PeopleScreen() at "/people" in Shell {
  live everyone = await Server.people.list()
  live me = await Server.account.me()

  <title>"People"</title>
  <header>
    <hgroup>
      <h1>"People"</h1>
      <p>
        "Inspectors see every logbook. A welder sees only their own. Only an admin invites people."
      </p>
    </hgroup>
  </header>
  <div class.with-aside={@me.role is :admin}>
    <PeopleTable everyone={@everyone} is_admin={@me.role is :admin}/>
    if @me.role is :admin { <InviteForm/> }
  </div>
}

view PeopleTable(everyone: List<Person>, is_admin: Bool) {
  live rows = everyone.map(person => PersonRow {
    name: person.name,
    email: person.email,
    role: person.role.label,
    person,
  })

  live columns = [
    data_table.column("name", "Name"),
    data_table.column("email", "Email"),
    data_table.column("role", "Role"),
    data_table.actions_column("Actions"),
  ]
  live table = data_table.table(@rows, row => row.person.id, @columns, default_sort: "name")

  <div class="stack">
    <data_table.Search table={@table}/>
    <data_table.Table table={@table} label="People">
      view cell(row, field) {
        match field {
          "name" => {
            <span class="row">
              <a href="/welders/{row.person.id}">{row.name}</a>
              if row.person.is_invited { <span class="badge">"Invited"</span> }
              if row.person.is_disabled { <span class="badge danger">"Disabled"</span> }
            </span>
          }
          "email" | "role" => "{@table.cell_text(row, field)}"
          else => if row.person.may_change { <PersonMenu person={row.person} is_admin={is_admin}/> }
        }
      }
    </data_table.Table>
    <data_table.Footer table={@table}/>
  </div>
}

view PersonMenu(person: Person, is_admin: Bool) {
  <menus.Menu class="ghost icon" aria-label="Change {person.email}">
    view label() { <Icon name={icons.ellipsis}/> }
    for role in Role.all.filter(it => is_admin and it != person.role) key role {
      <menus.MenuItem on.click={await Server.people.set_role(person.id, role)}>
        "Make {role.name}"
      </menus.MenuItem>
    }
    <menus.MenuItem on.click={await Server.people.set_disabled(person.id, not person.is_disabled)}>
      if person.is_disabled { "Enable" } else { "Disable" }
    </menus.MenuItem>
    if person.is_invited {
      <menus.MenuItem on.click={await Server.people.withdraw(person.id)}>
        "Delete invitation"
      </menus.MenuItem>
    }
  </menus.Menu>
}

view InviteForm() {
  <form
    class="card"
    on.submit={
      await Server.people.invite(form)
      form.reset()
    }
  >
    <h2>"Invite someone"</h2>
    <Field label="Their name" name="name" required autocomplete="off"/>
    <Field label="Their email" name="email" type="email" required autocomplete="off"/>
    <label>
      "Their role"
      <select name="role">
        for role in Role.all key role {
          <option value={role}>{role.label}</option>
        }
      </select>
    </label>
    <p class="muted">"An admin can demote or disable any other admin, including you."</p>
    <button class="primary">"Invite"</button>
  </form>
}
