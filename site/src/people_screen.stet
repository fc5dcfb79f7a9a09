// The chair's list of accounts. For anyone else the query is refused, and they get the error page.
import editing { Draft }
import fields
import icons { Icon }
import extra/data_table
import widgets/dialog
import widgets/menus
import widgets/toasts
import ../../share/roles { Role }
import ../../src/people { Person }
import ./layout { Field, Shell }

data Row {
  id: Text,
  name: Text,
  email: Text,
  role: Text,
  status: Text,
  morning_mail: Text,
  latest_mail: Text,
}

Row is fields.Fields

fn row_for(person: Person) -> Row {
  status = if person.is_disabled {
    "Disabled"
  } else if person.is_invited {
    "Invited"
  } else {
    "Active"
  }

  Row {
    id: person.id,
    name: person.name,
    email: person.email,
    role: person.role.label,
    status,
    morning_mail: if person.gets_morning_mail { "On" } else { "Off" },
    latest_mail: if person.latest_mail_failed { "Failed" } else { "" },
  }
}

view PeopleScreen() at "/people" in Shell {
  live everyone = await Server.people.list()
  live columns = [
    data_table.column("name", "Name"),
    data_table.column("email", "Email"),
    data_table.column("role", "Role"),
    data_table.column("status", "Status"),
    data_table.column("morning_mail", "Morning mail"),
    data_table.column("latest_mail", "Latest mail"),
    data_table.actions_column("Actions"),
  ]
  live table = data_table.table(
    @everyone.map(row_for),
    row => row.id,
    @columns,
    default_sort: "name",
    is_paged: false,
  )
  var is_inviting = false

  <title>"People"</title>
  <header>
    <hgroup>
      <h1>"People"</h1>
      <p>"Advisers recommend, the committee rates, and the chair locks and enters results."</p>
    </hgroup>
    <button class="primary" on.click={@is_inviting = true}>
      <Icon name={icons.user_plus}/>"Invite someone"
    </button>
  </header>
  <data_table.Table table={@table} label="People">
    view cell(row, field) {
      match field {
        "status" => <span class="badge" class.success={row.status == "Active"}>{row.status}</span>
        "latest_mail" => if not row.latest_mail.is_empty() {
          <span class="badge danger">{row.latest_mail}</span>
        }
        "actions" => if @everyone.first_where(it => it.id == row.id) is some(person) {
          <PersonMenu person={person}/>
        }
        else => "{@table.cell_text(row, field)}"
      }
    }
  </data_table.Table>
  if @is_inviting { <InviteDialog on.close={@is_inviting = false}/> }
}

view PersonMenu(person: Person) {
  var is_renaming = false

  <menus.Menu aria-label="Change {person.name}" class="ghost icon">
    view label() { <Icon name={icons.ellipsis}/> }
    <menus.MenuItem on.click={@is_renaming = true}>"Rename"</menus.MenuItem>
    if person.may_change {
      for role in Role.all.filter(it => it != person.role) key role {
        <menus.MenuItem on.click={await Server.people.set_role(person.id, role)}>
          "Make {role.label.lower_ascii()}"
        </menus.MenuItem>
      }
      <menus.MenuItem
        on.click={await Server.people.set_disabled(person.id, not person.is_disabled)}
      >
        if person.is_disabled { "Enable" } else { "Disable" }
      </menus.MenuItem>
      if person.is_invited {
        <menus.MenuItem on.click={await Server.people.withdraw(person.id)}>
          "Cancel invitation"
        </menus.MenuItem>
      }
    }
  </menus.Menu>
  if @is_renaming {
    <RenameDialog person={person} on.close={@is_renaming = false}/>
  }
}

view RenameDialog(person: Person, on.close) {
  var draft = Draft.of(person.name)

  <dialog.Dialog aria-label="Rename {person.name}" on.close={on.close()}>
    <h2>"Rename {person.name}"</h2>
    <form
      edits={edit @draft}
      key={person.id}
      on.submit={
        await Server.people.rename(person.id, form)
        on.close()
      }
    >
      <Field label="Their name" value={edit @draft} required/>
      <footer>
        <button type="button" on.click={on.close()}>"Cancel"</button>
        <button class="primary">"Save"</button>
      </footer>
    </form>
  </dialog.Dialog>
}

view InviteDialog(on.close) {
  <dialog.Dialog aria-label="Invitation" on.close={on.close()}>
    <h2>"Invitation"</h2>
    <form
      on.submit={
        await Server.people.invite(form)
        toasts.show("The invitation is on its way.", kind: :success)
        on.close()
      }
    >
      <Field label="Their name" name="name" required autocomplete="off"/>
      <Field label="Their email" name="email" type="email" required autocomplete="off"/>
      <label>
        "Their role"
        <select name="role">
          for role in Role.all key role { <option value={role}>{role.label}</option> }
        </select>
      </label>
      <p class="muted">
        "Advisers see only their own work. A chair can demote or disable any other chair, including you."
      </p>
      <footer>
        <button type="button" on.click={on.close()}>"Cancel"</button>
        <button class="primary">"Send invitation"</button>
      </footer>
    </form>
  </dialog.Dialog>
}
