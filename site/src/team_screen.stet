// An officer's overview of who has the hours that a year requires.
import browser
import csv
import icons { Icon }
import router
import extra/data_table { Column, DataTable, FilterOption }
import ../../src/subjects { Subject, Year }
import ../../src/team { Colleague, Team }
import ./layout { Shell, YearPicker }
import ./marks { Meter, PersonName }

view TeamScreen(year: Year? = none) at "/team" in Shell {
  live shown = await Server.team.of_year(year)

  <title>"Team"</title>
  <header>
    <hgroup>
      <h1>"Team"</h1>
      <p>"Where everyone stands in {@shown.year}."</p>
    </hgroup>
    <YearPicker year={@shown.year}/>
  </header>
  if @shown.subjects.is_empty() {
    <div class="empty">
      <p>"No hours have been set for {@shown.year} yet."</p>
      <a class="button" href="/requirements?year={@shown.year}">"Set the requirements"</a>
    </div>
  } else {
    <Figures people={@shown.people}/>
    <TeamTable shown={@shown}/>
  }
}

view Figures(people: List<Colleague>) {
  <dl class="stats">
    <div>
      <dt>"People complete"</dt><dd>"{people.count(it => it.is_complete)} of {people.size}"</dd>
    </div>
    <div><dt>"Hours missing"</dt><dd>"{people.sum(it => it.totals.missing)}"</dd></div>
    <div><dt>"Hours to check"</dt><dd>"{people.sum(it => it.totals.waiting)}"</dd></div>
    <div><dt>"Spare hours"</dt><dd>"{people.sum(it => it.totals.spare)}"</dd></div>
  </dl>
}

fn columns_for(subjects: [Subject]) -> List<Column> {
  progress = [
    FilterOption { value: "true", label: "Complete" },
    FilterOption { value: "false", label: "Short" },
  ]
  [data_table.column("name", "Name", cell_class: "wrap", also_shows: ["email"])]
    + subjects.map(subject => data_table.column("{subject.id}", subject.name, has_data: false))
    + [
      data_table.column("totals.missing", "Missing"),
      data_table.column("totals.waiting", "Waiting"),
      data_table.column("is_complete", "Progress", options: progress, cell_class: "card-top"),
    ]
}

view TeamTable(shown: Team) {
  live columns = columns_for(shown.subjects)
  live table = data_table.table(shown.people, person => person.id, @columns, default_sort: "name")

  <DataTable table={@table} label="Team">
    view buttons() {
      <button
        on.click={Files.download(
          File([as_csv(shown.subjects, @table.matching_rows())], "training-{shown.year}.csv")
        )}
      >
        <Icon name={icons.download}/>
        "Download"
      </button>
    }
    view cell(person, field) {
      <Cell person={person} field={field} subjects={shown.subjects}/>
    }
  </DataTable>
}

view Cell(person: Colleague, field: Str, subjects: List<Subject>) {
  match field {
    "name" => <a class="row-link" href={router.with_current_query("/team/{person.id}")}>
      <PersonName name={person.name} email={person.email}/>
    </a>
    "totals.missing" => "{person.totals.missing}"
    "totals.waiting" => "{person.totals.waiting}"
    "is_complete" if person.is_complete => <span class="badge success">"Complete"</span>
    "is_complete" => <span class="badge warning">"Short"</span>
    else => {
      for place, subject in subjects if field == "{subject.id}" {
        <div class="progress subject-{place}">
          "{person.filled[place]} of {subject.hours}"
          <Meter filled={person.filled[place]} required={subject.hours}/>
        </div>
      }
    }
  }
}

fn as_csv(subjects: [Subject], people: [Colleague]) -> Text {
  var sheet = csv.Writer.for_people(',', [:words, :words])
  headings = subjects.map(subject => "{subject.name} (of {subject.hours})")
  sheet.write_row(["Name", "Email", "Missing", "Waiting"] + headings)
  for person in people {
    cells: List<Text> = [
      person.name,
      person.email,
      "{person.totals.missing}",
      "{person.totals.waiting}",
    ]
    sheet.write_row(cells + person.filled.map(hours => "{hours}"))
  }

  // Excel needs the byte-order mark to read accented letters.
  "\u{feff}{sheet.take_text()}"
}
