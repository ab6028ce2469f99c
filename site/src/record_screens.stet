// A person's record for one year: what's missing, and where each course counts.
import icons { Icon }
import ../../src/account
import ../../src/records { Record }
import ../../src/standing { SubjectLine, Totals }
import ../../src/subjects { Year }
import ./course_forms { HandInDialog }
import ./course_table { CourseTable }
import ./flow_chart { FlowChart }
import ./layout { Shell, YearPicker }
import ./marks { Meter }
import ./terms_card { TermsCard }
import ./words

view MyRecord(year: Year? = none) at "/" in Shell {
  live record = await Server.records.of_year(none, year)
  live returned = await Server.records.returned()
  live is_officer = await Server.account.is_officer()
  var is_handing_in = false

  <title>"My record"</title>
  <header>
    <hgroup>
      <h1>"My record"</h1>
      <p>{verdict(@record, "you")}</p>
    </hgroup>
    <YearPicker year={@record.year}/>
    <button class="primary" on.click={@is_handing_in = true}>
      <Icon name={icons.plus}/>"Hand in a course"
    </button>
  </header>
  if @is_officer and @record.standing.subjects.is_empty() {
    <p class="alert primary">
      <span>
        "No course can be accepted for this year until you "
        <a href="/requirements?year={@record.year}">"set its requirements"</a>
        "."
      </span>
    </p>
  }
  for course in @returned {
    <p class="alert warning">
      <span>
        "An officer has returned "
        <a href="/courses/{course.id}">"“{course.details.title}”"</a>
        ". Hand it in again, or withdraw it."
      </span>
    </p>
  }
  <RecordBody record={@record}/>
  if @is_handing_in { <HandInDialog on.close={@is_handing_in = false}/> }
}

view TheirRecord(person: Text, year: Year? = none) at "/team/{person}" in Shell {
  live record = await Server.records.of_year(person, year)

  <title>{@record.name}</title>
  <header>
    <hgroup>
      <h1>{@record.name}</h1>
      <p>{verdict(@record, @record.name)}</p>
    </hgroup>
    <YearPicker year={@record.year}/>
  </header>
  <RecordBody record={@record}/>
}

fn verdict(record: Record, whom: Str) -> Text {
  Totals { required, missing, .. } = record.standing.totals
  if record.standing.subjects.is_empty() {
    "No hours have been set for {record.year} yet."
  } else if required == 0 {
    "No hours are required of {whom} in {record.year}."
  } else if missing == 0 {
    "Every hour that {record.year} requires is filled."
  } else {
    "{words.hours(missing)} still missing for {record.year}."
  }
}

view RecordBody(record: Record) {
  live standing = record.standing

  <Figures totals={@standing.totals}/>
  if not @standing.subjects.is_empty() {
    <section>
      <h2>"Subjects"</h2>
      <ul class="subjects">
        for place, subject in @standing.subjects {
          <SubjectCard place={place} subject={subject} opening={record.openings[place]}/>
        }
      </ul>
    </section>
  }
  <TermsCard record={record}/>
  if @standing.courses.any(line => line.course.status is :accepted(_)) {
    <section>
      <hgroup>
        <h2>"Where the hours go"</h2>
        <p>"Each hour counts once, and no other arrangement would fill more."</p>
      </hgroup>
      <FlowChart standing={@standing}/>
    </section>
  }
  <section>
    <h2>"Courses"</h2>
    if @standing.courses.is_empty() {
      <p class="empty">"No courses have been handed in for {record.year}."</p>
    } else {
      <CourseTable standing={@standing}/>
    }
  </section>
}

view Figures(totals: Totals) {
  <dl class="stats">
    <div><dt>"Hours counted"</dt><dd>"{totals.counted} of {totals.required}"</dd></div>
    <div><dt>"Still missing"</dt><dd>"{totals.missing}"</dd></div>
    <div><dt>"Waiting to be checked"</dt><dd>"{totals.waiting}"</dd></div>
    <div><dt>"Spare"</dt><dd>"{totals.spare}"</dd></div>
  </dl>
}

view SubjectCard(place: Int, subject: SubjectLine, opening: Int) {
  live filled = subject.required - subject.missing

  <li class="card subject-{place}">
    <div class="row">
      <h3>{subject.name}</h3>
      if subject.missing > 0 {
        <span class="badge warning end">"{subject.missing} missing"</span>
      } else if subject.required > 0 {
        <span class="badge success end"><Icon name={icons.check}/>"Complete"</span>
      } else {
        <span class="badge end">"Not required"</span>
      }
    </div>
    <Meter filled={@filled} required={subject.required}/>
    <p class="filled">"{@filled} of {words.hours(subject.required)}"</p>
    if opening > subject.missing {
      <p class="hint muted">
        <Icon name={icons.lightbulb}/>
        "Up to {words.hours(opening)} more would count here, since other hours could then move."
      </p>
    }
  </li>
}
