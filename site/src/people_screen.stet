// The office's list of accounts. For anyone else the query is refused, and they get the error page.
import icons { Icon }
import extra/data_table { DataTable, Query }
import widgets/menus
import widgets/toasts
import ../../share/roles { Role }
import ../../src/directory
import ../../src/people
import ../../src/roster { Person }
import ./layout { Field, Shell }
import ./people_fields { address_to_find, why_short }

view PeopleScreen() at "/people" in Shell {
  live listed = await Server.people.list()
  live is_short = await Server.directory.is_list_short()
  var query = Query {}
  live address = address_to_find(@query.search, @is_short)
  live found = Server.people.find(@address)
  live rows = if @found is some(some(person)) {
    @listed.filter(other => other.id != person.id) + [person]
  } else {
    @listed
  }

  live columns = [
    data_table.column("name", "Name"),
    data_table.column("email", "Email"),
    data_table.column("role", "Role"),
    data_table.actions_column("Changes"),
  ]
  live table = data_table.table(
    @rows,
    person => person.id,
    @columns,
    query: @query,
    default_sort: "name",
    on.query: @query = value,
  )

  <title>"People"</title>
  <hgroup>
    <h1>"People"</h1>
    <p>"Any member can be an author or a reviewer. Only editors can be assigned a manuscript."</p>
  </hgroup>
  if @is_short {
    <p class="alert">
      "{why_short} To find anyone else, or to see whether a member has accepted their invitation, search for their whole address."
    </p>
  }
  <div class="columns">
    <div class="wide">
      <DataTable table={@table} label="People" class="ledger">
        view cell(person, field) {
          match field {
            "role" => <RoleCell person={person}/>
            "actions" => if person.may_change {
              <PersonMenu person={person} on.look_up={@query = Query { search: person.email }}/>
            }
            else => "{@table.cell_text(person, field)}"
          }
        }
      </DataTable>
    </div>
    <InviteForm/>
  </div>
}

view RoleCell(person: Person) {
  "{person.role.label} "
  match (person.is_invited == true, person.is_disabled) {
    (true, false) => <span class="badge">"Invited"</span>
    (true, true) => <span class="badge danger">"Invitation withdrawn"</span>
    (false, true) => <span class="badge danger">"Disabled"</span>
    (false, false) => {}
  }
}

view PersonMenu(person: Person, on.look_up) {
  <menus.Menu class="ghost icon small" aria-label="Change {person.email}">
    view label() { <Icon name={icons.ellipsis}/> }
    for role in Role.all if role != person.role {
      <menus.MenuItem on.click={await Server.people.set_role(person.id, role)}>
        "Make {role.with_article}"
      </menus.MenuItem>
    }
    if person.is_invited is none {
      <menus.MenuItem on.click={on.look_up()}>"Look up their account"</menus.MenuItem>
    } else if person.is_invited == false {
      <menus.MenuItem
        on.click={await Server.people.set_disabled(person.id, not person.is_disabled)}
      >
        if person.is_disabled { "Enable" } else { "Disable" }
      </menus.MenuItem>
    } else if not person.is_disabled {
      <menus.MenuItem on.click={await Server.people.withdraw(person.id)}>
        "Withdraw the invitation"
      </menus.MenuItem>
    }
  </menus.Menu>
}

view InviteForm() {
  <form
    class="card invite"
    on.submit={
      await Server.people.invite(form)
      form.reset()
      toasts.show("The invitation is on its way.", kind: :success)
    }
  >
    <h2>"Invite someone"</h2>
    <Field label="Their name" name="name" required autocomplete="off"/>
    <Field label="Their email" name="email" type="email" required autocomplete="off"/>
    <label>
      "Their role"
      <select name="role">
        for role in Role.all { <option value={role}>{role.label}</option> }
      </select>
    </label>
    <small class="muted">
      "You can name them on a slip at once, before they've signed in. A managing editor can demote or disable any other, including you."
    </small>
    <button class="primary">"Invite"</button>
  </form>
}
