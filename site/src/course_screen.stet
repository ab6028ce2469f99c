// One course, for its owner or for an officer.
import calls
import icons { Icon }
import locale
import router
import widgets/dialog
import ../../src/courses { CoursePage, ShownCourse }
import ./certificate { Certificate }
import ./course_forms { ChangeDialog }
import ./course_history { CourseHistory }
import ./decision_form { DecisionForm }
import ./layout { Shell }
import ./marks { Address, Placement, StatusBadge, SubjectChip }

view CourseScreen(id: Text) at "/courses/{id}" in Shell {
  live page = await Server.courses.one(id)
  live details = @page.course.details

  <title>{@details.title}</title>
  <BackToRecord page={@page}/>
  <header>
    <h1>{@details.title}</h1>
    if @page.may_change { <OwnerButtons course={@page.course}/> }
  </header>
  <div class="columns">
    <div class="stack">
      <Facts page={@page}/>
      <Certificate course={@page.course} may_change={@page.may_change}/>
    </div>
    <div class="stack">
      <Verdict page={@page}/>
      if @page.may_decide { <DecisionForm page={@page}/> }
      <CourseHistory events={@page.history}/>
    </div>
  </div>
}

view BackToRecord(page: CoursePage) {
  live year = page.course.details.finished.year

  <p class="back">
    if page.may_change {
      <a href="/?year={@year}"><Icon name={icons.arrow_left}/>"My record for {@year}"</a>
    } else {
      <a href="/team/{page.owner_id}?year={@year}">
        <Icon name={icons.arrow_left}/>"{page.owner_name}'s record for {@year}"
      </a>
    }
  </p>
}

view OwnerButtons(course: ShownCourse) {
  live decision = calls.deciding_on(course)
  var is_changing = false

  action withdraw() {
    skip if running

    (title, year) = (copy course.details.title, course.details.finished.year)
    detail = "It will be removed from your record for good."
    if await dialog.confirm(
      "Withdraw {title}?",
      detail: detail,
      accept: "Withdraw it",
      is_destructive: true,
    ) {
      await Server.courses.withdraw(@decision.seen)
      router.replace("/?year={year}")
    }
  }

  <button on.click={@is_changing = true}><Icon name={icons.pencil}/>"Change"</button>
  <button class="ghost" on.click={withdraw()}><Icon name={icons.trash_2}/>"Withdraw"</button>
  if @is_changing {
    <ChangeDialog course={course} on.close={@is_changing = false}/>
  }
}

view Facts(page: CoursePage) {
  live details = page.course.details

  <dl class="card facts">
    <div><dt>"Taken by"</dt><dd>{page.owner_name}<Address email={page.owner_email}/></dd></div>
    <div><dt>"Finished"</dt><dd>{locale.date(@details.finished)}</dd></div>
    <div><dt>"Hours"</dt><dd>"{@details.hours}"</dd></div>
    if not @details.provider.is_blank() {
      <div class="long"><dt>"Provider"</dt><dd>{@details.provider}</dd></div>
    }
    if not @details.note.is_blank() {
      <div class="long"><dt>"Note"</dt><dd>{@details.note}</dd></div>
    }
  </dl>
}

view Verdict(page: CoursePage) {
  <div class="card stack">
    <div class="row">
      <h2>"Status"</h2>
      <span class="end"><StatusBadge status={page.course.status}/></span>
    </div>
    match page.course.status {
      :waiting => <p>
        "Its hours will count once it's accepted."
        if page.needs_another_officer { " Officers don't check their own courses." }
      </p>
      :returned(reason) => <p class="alert danger">{reason}</p>
      :accepted(ticks) => {
        <p>"Its hours may count toward:"</p>
        <p class="chips ticked">
          for place, subject in page.subjects if ticks.has(subject.id) {
            <SubjectChip place={place} text={subject.name}/>
          }
        </p>
        <p>"As things stand, they go to:"</p>
        <p class="placed">
          <Placement
            names={page.subjects.map(subject => subject.name)}
            placed={page.placed}
            hours={page.course.details.hours}
          />
        </p>
      }
    }
  </div>
}
