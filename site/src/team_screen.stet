// An officer's overview of who has the hours that they need in a year.
import router
import extra/data_table { Column, DataTable, FilterOption }
import ../../share/groups { standard }
import ../../src/subjects { Subject, Year }
import ../../src/team { Colleague, Team }
import ./layout { Shell, YearPicker }
import ./marks { Meter, PersonName }
import ./regroup_button { RegroupButton }
import ./team_download { DownloadButton }
import ./team_picks { GroupMenu, picks }

view TeamScreen(year: Year? = none) at "/team" in Shell {
  live shown = await Server.team.of_year(year)

  <title>"Team"</title>
  <header>
    <hgroup>
      <h1>"Team"</h1>
      <p>"Where everyone stands in {@shown.year}."</p>
    </hgroup>
    if @shown.had_groups and not @shown.subjects.is_empty() {
      <RegroupButton year={@shown.year} key={@shown.year}/>
    }
    <YearPicker year={@shown.year}/>
  </header>
  if @shown.subjects.is_empty() {
    <div class="empty">
      <p>"No hours have been set for {@shown.year} yet."</p>
      <a class="button" href="/requirements?year={@shown.year}">"Set the requirements"</a>
    </div>
  } else {
    <Figures people={@shown.people}/>
    <TeamTable shown={@shown}/>
  }
}

view Figures(people: List<Colleague>) {
  live complete = people.count(it => it.progress is :complete)
  live not_exempt = people.count(it => it.progress is not :exempt)

  <dl class="stats">
    <div><dt>"People complete"</dt><dd>"{@complete} of {@not_exempt}"</dd></div>
    <div><dt>"Hours missing"</dt><dd>"{people.sum(it => it.totals.missing)}"</dd></div>
    <div><dt>"Hours to check"</dt><dd>"{people.sum(it => it.totals.waiting)}"</dd></div>
    <div><dt>"Spare hours"</dt><dd>"{people.sum(it => it.totals.spare)}"</dd></div>
  </dl>
}

fn columns_for(team: Team) -> List<Column> {
  progress = [
    FilterOption { value: "complete", label: "Complete" },
    FilterOption { value: "short", label: "Short" },
    FilterOption { value: "exempt", label: "Exempt" },
  ]
  names = [Text(standard)] + team.groups.map(group => Text(group.name))
  groups = names.map(name => FilterOption { value: name, label: name })
  [
    data_table.column("name", "Name", cell_class: "wrap", also_shows: ["email"]),
    data_table.column("group", "Group", options: groups, cell_class: "group"),
  ]
    + team.subjects.map(subject => data_table.column("{subject.id}", subject.name, has_data: false))
    + [
      data_table.column("totals.missing", "Missing"),
      data_table.column("totals.waiting", "Waiting"),
      data_table.column("progress", "Progress", options: progress, cell_class: "card-top"),
    ]
}

view TeamTable(shown: Team) {
  live columns = columns_for(shown)
  live table = data_table.table(
    shown.people,
    person => person.id,
    @columns,
    default_sort: "name",
    selectable: true,
  )
  live picked = picks(@table, shown.year)

  <DataTable table={@table} label="Team">
    view buttons() {
      if not @picked.people.is_empty() { <GroupMenu picked={@picked} groups={shown.groups}/> }
      <DownloadButton shown={shown} table={@table}/>
    }
    view cell(person, field) {
      <Cell person={person} field={field} subjects={shown.subjects}/>
    }
  </DataTable>
}

view Cell(person: Colleague, field: Str, subjects: List<Subject>) {
  match field {
    "name" => <a class="row-link" href={router.with_current_query("/team/{person.id}")}>
      <PersonName name={person.name} email={person.email}/>
    </a>
    "group" => {
      {person.group}
      if person.share < 100 { <small class="under">"{person.share}% share"</small> }
    }
    "totals.missing" => "{person.totals.missing}"
    "totals.waiting" => "{person.totals.waiting}"
    "progress" => match person.progress {
      :complete => <span class="badge success">"Complete"</span>
      :short => <span class="badge warning">"Short"</span>
      :exempt => <span class="badge">"Exempt"</span>
    }
    else => {
      for place, subject in subjects if field == "{subject.id}" {
        <div class="progress subject-{place}">
          "{person.filled[place]} of {person.required[place]}"
          <Meter filled={person.filled[place]} required={person.required[place]}/>
        </div>
      }
    }
  }
}
