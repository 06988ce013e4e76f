// The office's list of accounts. For anyone else the query is refused, and they get the error page.
import icons { Icon }
import extra/data_table { DataTable }
import widgets/menus
import widgets/toasts
import ../../share/roles { Role }
import ../../src/people { Person }
import ./layout { Field, Shell }

view PeopleScreen() at "/people" in Shell {
  live everyone = await Server.people.list()
  live columns = [
    data_table.column("name", "Name"),
    data_table.column("email", "Email"),
    data_table.column("role", "Role"),
    data_table.actions_column("Changes"),
  ]
  live table = data_table.table(@everyone, person => person.id, @columns, default_sort: "name")

  <title>"People"</title>
  <hgroup>
    <h1>"People"</h1>
    <p>"Any member can be an author or a reviewer. Only editors can be assigned a manuscript."</p>
  </hgroup>
  <div class="columns">
    <div class="wide">
      <DataTable table={@table} label="People" class="ledger">
        view cell(person, field) {
          match field {
            "role" => <RoleCell person={person}/>
            "actions" => if person.may_change { <PersonMenu person={person}/> }
            else => "{@table.cell_text(person, field)}"
          }
        }
      </DataTable>
    </div>
    <InviteForm/>
  </div>
}

view RoleCell(person: Person) {
  "{person.role.label} "
  match (person.is_invited, person.is_disabled) {
    (true, false) => <span class="badge">"Invited"</span>
    (true, true) => <span class="badge danger">"Invitation withdrawn"</span>
    (false, true) => <span class="badge danger">"Disabled"</span>
    (false, false) => {}
  }
}

view PersonMenu(person: Person) {
  <menus.Menu class="ghost icon small" aria-label="Change {person.email}">
    view label() { <Icon name={icons.ellipsis}/> }
    for role in Role.all if role != person.role {
      <menus.MenuItem on.click={await Server.people.set_role(person.id, role)}>
        "Make {role.with_article}"
      </menus.MenuItem>
    }
    if not person.is_invited {
      <menus.MenuItem
        on.click={await Server.people.set_disabled(person.id, not person.is_disabled)}
      >
        if person.is_disabled { "Enable" } else { "Disable" }
      </menus.MenuItem>
    } else if not person.is_disabled {
      <menus.MenuItem on.click={await Server.people.withdraw(person.id)}>
        "Withdraw the invitation"
      </menus.MenuItem>
    }
  </menus.Menu>
}

view InviteForm() {
  <form
    class="card invite"
    on.submit={
      await Server.people.invite(form)
      form.reset()
      toasts.show("The invitation is on its way.", kind: :success)
    }
  >
    <h2>"Invite someone"</h2>
    <Field label="Their name" name="name" required autocomplete="off"/>
    <Field label="Their email" name="email" type="email" required autocomplete="off"/>
    <label>
      "Their role"
      <select name="role">
        for role in Role.all { <option value={role}>{role.label}</option> }
      </select>
    </label>
    <small class="muted">
      "You can name them on a slip at once, before they've signed in. A managing editor can demote or disable any other, including you."
    </small>
    <button class="primary">"Invite"</button>
  </form>
}
