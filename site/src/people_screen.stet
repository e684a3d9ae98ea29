// The coaches' list of accounts. For anyone else the query is refused, and they get the error page.
import fields
import icons { Icon }
import extra/data_table { DataTable }
import widgets/menus
import ../../src/account
import ../../src/people { Person }
import ../../src/roles { Role }
import ./layout { Field, Shell }

data PersonRow { id: Text, name: Text, email: Text, role: Text, status: Text }

PersonRow is fields.Fields

fn PersonRow.new(person: Person) -> PersonRow {
  status = if person.is_disabled {
    "Disabled"
  } else if person.is_invited {
    "Invited"
  } else {
    "Active"
  }

  PersonRow {
    id: person.id,
    name: person.name,
    email: person.email,
    role: role_label(person.role),
    status,
  }
}

table role_label(role: Role) -> Str {
  :member     => "Member"
  :coach      => "Coach"
  :head_coach => "Head coach"
}

view PeopleScreen() at "/people" in Shell {
  live everyone = await Server.people.list()
  live is_head_coach = await Server.account.is_head_coach()

  <title>"People"</title>
  <main class="flow">
    <header>
      <hgroup>
        <h1>"People"</h1>
        <p>"Coaches look after the accounts. Each member's ticks stay hers alone."</p>
      </hgroup>
    </header>
    <PeopleTable everyone={@everyone} is_head_coach={@is_head_coach}/>
    <h2>"Invite someone"</h2>
    <InviteForm is_head_coach={@is_head_coach}/>
  </main>
}

view PeopleTable(everyone: [Person], is_head_coach: Bool) {
  live columns = [
    data_table.column("name", "Name"),
    data_table.column("email", "Email"),
    data_table.column("role", "Role", filter: true),
    data_table.column("status", "Status"),
    data_table.actions_column("Actions"),
  ]
  live rows = everyone.map(person => PersonRow(person))
  live table = data_table.table(@rows, row => row.id, @columns, default_sort: "name")

  <DataTable table={@table} label="Accounts">
    view cell(row, field) {
      if field != "actions" {
        "{@table.cell_text(row, field)}"
      } else if everyone.first_where(it => it.id == row.id and it.may_change) is some(person) {
        <PersonMenu person={person} is_head_coach={is_head_coach}/>
      }
    }
  </DataTable>
}

view PersonMenu(person: Person, is_head_coach: Bool) {
  <menus.Menu class="ghost icon" aria-label="Change {person.email}">
    view label() { <Icon name={icons.ellipsis}/> }
    for role in Role.all.filter(it => is_head_coach and it != person.role) key role {
      <menus.MenuItem on.click={await Server.people.set_role(person.id, role)}>
        "Make {role_label(role).lower_ascii()}"
      </menus.MenuItem>
    }
    <menus.MenuItem on.click={await Server.people.set_disabled(person.id, not person.is_disabled)}>
      if person.is_disabled { "Enable" } else { "Disable" }
    </menus.MenuItem>
    if person.is_invited {
      <menus.MenuItem on.click={await Server.people.withdraw(person.id)}>
        "Withdraw the invitation"
      </menus.MenuItem>
    }
  </menus.Menu>
}

view InviteForm(is_head_coach: Bool) {
  <form
    class="card"
    on.submit={
      await Server.people.invite(form)
      form.reset()
    }
  >
    <div class="columns">
      <Field label="Their name" name="name" required autocomplete="off"/>
      <Field label="Their email" name="email" type="email" required autocomplete="off"/>
      <label>
        "Their role"
        <select name="role">
          for role in Role.all.filter(it => is_head_coach or it is :member) key role {
            <option value={role}>{role_label(role)}</option>
          }
        </select>
      </label>
    </div>
    if is_head_coach {
      <p class="muted">"A head coach can demote or disable any other, including you."</p>
    }
    <div><button class="primary">"Invite"</button></div>
  </form>
}
