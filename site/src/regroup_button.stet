// Team's button for putting people back in last year's groups, and the question that it asks.
import calls { Seen }
import icons { Icon }
import locale
import widgets/dialog
import widgets/toasts
import ../../share/groups { standard }
import ../../src/regrouping { Candidate, Move, Plan }
import ../../src/subjects { Year }

pub view RegroupButton(year: Year) {
  // It's fetched once for each press, so that it can't change while the officer reads it.
  var question: Plan? = none

  // The question closes first, since it's too late to cancel once the moves have been sent.
  action confirm(plan: Plan) {
    overlap if running

    @question = none
    moves = moves_in(plan)

    // allow(unchecked-edit): no refresh changes these, which are what the question showed.
    await Server.regrouping.confirm(plan.year, Seen.of(moves))
    toasts.show("Moved {people(moves.size)}.", kind: :success)
  }

  <button on.click={@question = await Server.regrouping.plan(year)}>
    <Icon name={icons.history}/>
    "Use {year - 1}'s groups"
  </button>
  if @question is some(plan) {
    <Question plan={plan} on.confirm={confirm(plan)} on.close={@question = none}/>
  }
}

fn people(count: Int) -> Text { count.with_noun("person", "people") }

fn moves_in(plan: Plan) -> List<Move> {
  plan.people.filter_map(it => {
    :goes(group) = it.outcome else return none
    some(Move { person: it.id, revision: it.revision, group })
  })
}

view Question(plan: Plan, on.confirm, on.close) {
  live going = moves_in(plan).size
  live staying = plan.people.size - @going
  live title = if @going == 0 {
    "There's nobody to move"
  } else {
    "Use {plan.year - 1}'s groups in {plan.year}?"
  }

  <dialog.AlertDialog class="regrouping" aria-label={@title} on.close={on.close()}>
    <h2>{@title}</h2>
    <p class="summary">
      if @going > 0 { "{people(@going)} would move, and no share would change. " }
      if @staying > 0 { "{people(@staying)} would stay in {standard}." }
      if plan.people.is_empty() {
        "Nobody on Team who is in {standard} was in another group in {plan.year - 1}."
      }
    </p>
    if not plan.people.is_empty() { <Lists plan={plan}/> }
    <footer>
      if @going == 0 {
        <button on.click={on.close()}>"Close"</button>
      } else {
        <button on.click={on.close()}>"Cancel"</button>
        <button class="primary" on.click={on.confirm()}>"Move {people(@going)}"</button>
      }
    </footer>
  </dialog.AlertDialog>
}

// Only this part scrolls, so the totals and the buttons stay in view.
view Lists(plan: Plan) {
  <div class="lists" role="group" aria-label="Who would go where" tabindex="0">
    for group in plan.groups {
      <Names
        heading="To {group.name}"
        listed={plan.people.filter(it => it.outcome == :goes(group.id))}
      />
    }
    for was in plan.groups_before {
      <Names
        heading="Staying in {standard}, since {plan.year} has no {was.name}"
        listed={plan.people.filter(it => it.outcome is :no_such_group and it.was_in == was.id)}
      />
    }
    <Names
      heading="Staying in {standard}, since another officer has to set your own group"
      listed={plan.people.filter(it => it.outcome is :needs_another_officer)}
    />
  </div>
}

// Each has their address too, as on Team, since two people may have one name.
view Names(heading: Str, listed: List<Candidate>) {
  if not listed.is_empty() {
    <section>
      <h3><span>{heading}</span> <span class="badge">{listed.size.with_commas()}</span></h3>
      <ul>
        for person in by_name(listed) {
          <li>
            <span class="name">{person.name}</span><small class="under">{person.email}</small>
          </li>
        }
      </ul>
    </section>
  }
}

fn by_name(take listed: List<Candidate>) -> List<Candidate> {
  locale.sort_by(edit listed, it => it.name)
  listed
}
