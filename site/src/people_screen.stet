// The officers' list of accounts. Anyone else's query is refused, and they get the error page.
import icons { Icon }
import extra/data_table { DataTable }
import widgets/menus
import widgets/toasts
import ../../src/account
import ../../src/people { Person }
import ../../src/roles { Role }
import ./layout { Field, Shell }
import ./marks { PersonName }

view PeopleScreen() at "/people" in Shell {
  live everyone = await Server.people.list()
  live is_admin = await Server.account.is_admin()
  live columns = [
    data_table.column("name", "Name", cell_class: "wrap", also_shows: ["email"]),
    data_table.column("role", "Role", filter: true),
    data_table.actions_column("Actions"),
  ]
  live table = data_table.table(@everyone, person => person.id, @columns, default_sort: "name")

  <title>"People"</title>
  <header>
    <hgroup>
      <h1>"People"</h1>
      <p>"Staff hand in courses, officers check them, and admins also give out roles."</p>
    </hgroup>
  </header>
  <DataTable table={@table} label="Accounts">
    view cell(person, field) {
      match field {
        "name" => <PersonName name={person.name} email={person.email}/>
        "role" => <Badges person={person}/>
        else => <PersonMenu person={person} is_admin={@is_admin}/>
      }
    }
  </DataTable>
  <section>
    <h2>"Invite someone"</h2>
    <InviteForm is_admin={@is_admin}/>
  </section>
}

view Badges(person: Person) {
  <span class="chips">
    <span class="badge" class.primary={person.role is not :staff}>{person.role.name}</span>
    if person.is_invited { <span class="badge warning">"invited"</span> }
    if person.is_disabled { <span class="badge danger">"disabled"</span> }
  </span>
}

view PersonMenu(person: Person, is_admin: Bool) {
  <menus.Menu class="ghost icon" aria-label="Manage {person.email}">
    view label() { <Icon name={icons.ellipsis}/> }
    <menus.MenuLink href="/team/{person.id}">"See their record"</menus.MenuLink>
    if person.may_change {
      for role in Role.all.filter(it => is_admin and it != person.role) key role {
        <menus.MenuItem on.click={report(await Server.people.set_role(person.id, role))}>
          "Make {role.name}"
        </menus.MenuItem>
      }
      <menus.MenuItem
        on.click={report(await Server.people.set_disabled(person.id, not person.is_disabled))}
      >
        if person.is_disabled { "Enable" } else { "Disable" }
      </menus.MenuItem>
      if person.is_invited {
        <menus.MenuItem on.click={await Server.people.withdraw(person.id)}>
          "Cancel the invitation"
        </menus.MenuItem>
      }
    }
  </menus.Menu>
}

fn report(cancelled: Int?) {
  count = cancelled else return
  toasts.show("{count.with_noun("invitation was", "invitations were")} cancelled.")
}

view InviteForm(is_admin: Bool) {
  <form
    class="short"
    on.submit={
      await Server.people.invite(form)
      form.reset()
      toasts.show("The invitation is on its way.", kind: :success)
    }
  >
    <Field label="Their name" name="name" required autocomplete="off"/>
    <Field label="Their email" name="email" type="email" required autocomplete="off"/>
    <label>
      "Their role"
      <select name="role">
        for role in Role.all.filter(it => is_admin or it is :staff) key role {
          <option value={role}>{role.name}</option>
        }
      </select>
    </label>
    if is_admin {
      <p class="muted">"An admin can demote or disable any other admin, including you."</p>
    }
    <button class="primary">"Invite"</button>
  </form>
}
