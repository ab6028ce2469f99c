// Team's button for putting people back in last year's groups, and the question that it asks.
import calls { Seen }
import icons { Icon }
import widgets/toasts
import ../../share/groups { standard }
import ../../src/people { Named }
import ../../src/regrouping { Candidate, Move, Plan }
import ../../src/subjects { Year }
import ./long_question { Lists, LongQuestion, Names }
import ./words

pub view RegroupButton(year: Year) {
  // It's fetched once for each press, so that it can't change while the officer reads it.
  var question: Plan? = none

  // The question closes first, since it's too late to cancel once the moves have been sent.
  action confirm(plan: Plan) {
    overlap if running

    @question = none
    moves = moves_in(plan)

    // allow(unchecked-edit): no refresh changes these, which are what the question showed.
    await Server.regrouping.confirm(plan.year, Seen.of(moves))
    toasts.show("Moved {words.people(moves.size)}.", kind: :success)
  }

  <button on.click={@question = await Server.regrouping.plan(year)}>
    <Icon name={icons.history}/>
    "Use {year - 1}'s groups"
  </button>
  if @question is some(plan) {
    <Question plan={plan} on.confirm={confirm(plan)} on.close={@question = none}/>
  }
}

fn moves_in(plan: Plan) -> List<Move> {
  plan.people.filter_map(it => {
    :goes(group) = it.outcome else return none
    some(Move { person: it.id, revision: it.revision, group })
  })
}

view Question(plan: Plan, on.confirm, on.close) {
  live going = moves_in(plan).size
  live staying = plan.people.size - @going
  live title = if @going == 0 {
    "There's nobody to move"
  } else {
    "Use {plan.year - 1}'s groups in {plan.year}?"
  }

  <LongQuestion title={@title} on.close={on.close()}>
    view summary() {
      if @going > 0 {
        "{words.people(@going)} would move, and no share would change. "
      }
      if @staying > 0 { "{words.people(@staying)} would stay in {standard}." }
      if plan.people.is_empty() {
        "Nobody on Team who is in {standard} was in another group in {plan.year - 1}."
      }
    }
    view lists() {
      if not plan.people.is_empty() { <Outcomes plan={plan}/> }
    }
    view buttons() {
      if @going == 0 {
        <button on.click={on.close()}>"Close"</button>
      } else {
        <button on.click={on.close()}>"Cancel"</button>
        <button class="primary" on.click={on.confirm()}>"Move {words.people(@going)}"</button>
      }
    }
  </LongQuestion>
}

view Outcomes(plan: Plan) {
  <Lists label="Who would go where">
    for group in plan.groups {
      <Names heading="To {group.name}" listed={those(plan, it => it.outcome == :goes(group.id))}/>
    }
    for was in plan.groups_before {
      <Names
        heading="Staying in {standard}, since {plan.year} has no {was.name}"
        listed={those(plan, it => it.outcome is :no_such_group and it.was_in == was.id)}
      />
    }
    <Names
      heading="Staying in {standard}, since another officer has to set your own group"
      listed={those(plan, it => it.outcome is :needs_another_officer)}
    />
  </Lists>
}

fn those(plan: Plan, is_listed: fn(Candidate) -> Bool) -> List<Named> {
  plan.people.filter(is_listed).map(it => Named { name: it.name, email: it.email })
}
