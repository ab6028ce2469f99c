// The officers' list of accounts. Anyone else's query is refused, and they get the error page.
import icons { Icon }
import extra/data_table { DataTable }
import widgets/menus
import widgets/toasts
import ../../src/account
import ../../src/people { Named, Person }
import ../../src/roles { Role }
import ./layout { Field, Shell }
import ./long_question { Lists, LongQuestion, Names }
import ./marks { PersonName }

type Change = set_role(Role) | set_disabled(Bool)

// A change that's waiting to be confirmed, since it would cancel those guests' invitations.
data Question { person: Person, change: Change, guests: List<Named> }

view PeopleScreen() at "/people" in Shell {
  live everyone = await Server.people.list()
  live is_admin = await Server.account.is_admin()
  live columns = [
    data_table.column("name", "Name", cell_class: "wrap", also_shows: ["email"]),
    data_table.column("role", "Role", filter: true),
    data_table.actions_column("Actions"),
  ]
  live table = data_table.table(@everyone, person => person.id, @columns, default_sort: "name")

  // On a slow network there may be several, and none may take the place of one that's being read.
  var questions = List<Question>()

  // The server says when to ask, since this screen may be out of date.
  action apply_or_ask(person: Person, change: Change) {
    overlap if running

    loop {
      await apply(person.id, change, is_confirmed: false) catch error {
        if error.code != "unconfirmed_cancelling" { fail error }
        guests = await Server.people.guests_of(person.id)
        if guests.is_empty() { continue }
        @questions.push(Question { person, change, guests })
      }

      return
    }
  }

  // The question closes first, since it's too late to cancel once the change has been sent.
  action answer(is_confirmed: Bool) {
    overlap if running

    Question { person, change, .. } = @questions.remove(0)
    if is_confirmed { await apply(person.id, change, is_confirmed: true) }
  }

  <title>"People"</title>
  <header>
    <hgroup>
      <h1>"People"</h1>
      <p>"Staff hand in courses, officers check them, and admins also give out roles."</p>
    </hgroup>
  </header>
  <DataTable table={@table} label="Accounts">
    view cell(person, field) {
      match field {
        "name" => <PersonName name={person.name} email={person.email}/>
        "role" => <Badges person={person}/>
        else => <PersonMenu
          person={person}
          is_admin={@is_admin}
          on.change={apply_or_ask(person, value)}
        />
      }
    }
  </DataTable>
  <section>
    <h2>"Invite someone"</h2>
    <InviteForm is_admin={@is_admin}/>
  </section>
  if @questions.first() is some(question) {
    <GuestsQuestion question={question} key={question.person.id} on.answer={answer(value)}/>
  }
}

view Badges(person: Person) {
  <span class="chips">
    <span class="badge" class.primary={person.role is not :staff}>{person.role.name}</span>
    if person.is_invited { <span class="badge warning">"invited"</span> }
    if person.is_disabled { <span class="badge danger">"disabled"</span> }
  </span>
}

view PersonMenu(person: Person, is_admin: Bool, on.change: Change) {
  <menus.Menu class="ghost icon" aria-label="Manage {person.email}">
    view label() { <Icon name={icons.ellipsis}/> }
    <menus.MenuLink href="/team/{person.id}">"See their record"</menus.MenuLink>
    if person.may_change {
      for role in Role.all.filter(it => is_admin and it != person.role) key role {
        <menus.MenuItem on.click={on.change(:set_role(role))}>"Make {role.name}"</menus.MenuItem>
      }
      <menus.MenuItem on.click={on.change(:set_disabled(not person.is_disabled))}>
        if person.is_disabled { "Enable" } else { "Disable" }
      </menus.MenuItem>
      if person.is_invited {
        <menus.MenuItem on.click={await Server.people.withdraw(person.id)}>
          "Cancel the invitation"
        </menus.MenuItem>
      }
    }
  </menus.Menu>
}

fn apply(id: Text, change: Change, is_confirmed: Bool) {
  cancelled = match change {
    :set_role(role) => await Server.people.set_role(id, role, is_confirmed)
    :set_disabled(is_disabled) => await Server.people.set_disabled(id, is_disabled, is_confirmed)
  }

  count = cancelled else return
  toasts.show("{count.with_noun("invitation was", "invitations were")} cancelled.")
}

view GuestsQuestion(question: Question, on.answer: Bool) {
  live (title, accept) = match question.change {
    :set_role(role) => ("Make {question.person.name} {role.name}?", "Yes, make {role.name}")
    :set_disabled(_) => ("Disable {question.person.name}?", Text("Yes, disable"))
  }

  <LongQuestion title={@title} on.close={on.answer(false)}>
    view summary() {
      "Everyone below would have their invitation cancelled, and be removed for good. "
      "Their groups and shares go too. "
      "Another officer can keep one by inviting that person again first."
    }
    view lists() {
      <Lists label="Who would be removed">
        <Names heading="Invited, and not yet joined" listed={question.guests}/>
      </Lists>
    }
    view buttons() {
      <button on.click={on.answer(false)}>"Cancel"</button>
      <button class="danger" on.click={on.answer(true)}>{@accept}</button>
    }
  </LongQuestion>
}

view InviteForm(is_admin: Bool) {
  <form
    class="short"
    on.submit={
      await Server.people.invite(form)
      form.reset()
      toasts.show("The invitation is on its way.", kind: :success)
    }
  >
    <Field label="Their name" name="name" required autocomplete="off"/>
    <Field label="Their email" name="email" type="email" required autocomplete="off"/>
    <label>
      "Their role"
      <select name="role">
        for role in Role.all.filter(it => is_admin or it is :staff) key role {
          <option value={role}>{role.name}</option>
        }
      </select>
    </label>
    if is_admin {
      <p class="muted">"An admin can demote or disable any other admin, including you."</p>
    }
    <button class="primary">"Invite"</button>
  </form>
}
