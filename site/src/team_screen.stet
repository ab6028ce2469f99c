// An officer's overview of who has the hours that they need in a year.
import browser
import calls { Seen }
import csv
import icons { Icon }
import router
import extra/data_table { Column, DataTable, FilterOption }
import widgets/menus
import widgets/toasts
import ../../share/groups { standard }
import ../../src/assigning { Version }
import ../../src/subjects { Subject, Year }
import ../../src/team { Colleague, Team }
import ./layout { Shell, YearPicker }
import ./marks { Meter, PersonName }
import ./regroup_button { RegroupButton }

view TeamScreen(year: Year? = none) at "/team" in Shell {
  live shown = await Server.team.of_year(year)

  <title>"Team"</title>
  <header>
    <hgroup>
      <h1>"Team"</h1>
      <p>"Where everyone stands in {@shown.year}."</p>
    </hgroup>
    if @shown.had_groups and not @shown.subjects.is_empty() {
      <RegroupButton year={@shown.year} key={@shown.year}/>
    }
    <YearPicker year={@shown.year}/>
  </header>
  if @shown.subjects.is_empty() {
    <div class="empty">
      <p>"No hours have been set for {@shown.year} yet."</p>
      <a class="button" href="/requirements?year={@shown.year}">"Set the requirements"</a>
    </div>
  } else {
    <Figures people={@shown.people}/>
    <TeamTable shown={@shown}/>
  }
}

view Figures(people: List<Colleague>) {
  live complete = people.count(it => it.progress is :complete)
  live not_exempt = people.count(it => it.progress is not :exempt)

  <dl class="stats">
    <div><dt>"People complete"</dt><dd>"{@complete} of {@not_exempt}"</dd></div>
    <div><dt>"Hours missing"</dt><dd>"{people.sum(it => it.totals.missing)}"</dd></div>
    <div><dt>"Hours to check"</dt><dd>"{people.sum(it => it.totals.waiting)}"</dd></div>
    <div><dt>"Spare hours"</dt><dd>"{people.sum(it => it.totals.spare)}"</dd></div>
  </dl>
}

fn columns_for(team: Team) -> List<Column> {
  progress = [
    FilterOption { value: "complete", label: "Complete" },
    FilterOption { value: "short", label: "Short" },
    FilterOption { value: "exempt", label: "Exempt" },
  ]
  names = [Text(standard)] + team.groups.map(group => Text(group.name))
  groups = names.map(name => FilterOption { value: name, label: name })
  [
    data_table.column("name", "Name", cell_class: "wrap", also_shows: ["email"]),
    data_table.column("group", "Group", options: groups, cell_class: "group"),
  ]
    + team.subjects.map(subject => data_table.column("{subject.id}", subject.name, has_data: false))
    + [
      data_table.column("totals.missing", "Missing"),
      data_table.column("totals.waiting", "Waiting"),
      data_table.column("progress", "Progress", options: progress, cell_class: "card-top"),
    ]
}

view TeamTable(shown: Team) {
  live columns = columns_for(shown)
  live table = data_table.table(
    shown.people,
    person => person.id,
    @columns,
    default_sort: "name",
    selectable: true,
  )
  live picked = @table.rows_when_selected()
  live year = shown.year

  // By id, everyone's revision when a move was last refused as outdated. The next try goes by that,
  // so that the officer needn't pick them all again.
  var told = Map<Text, Int>()

  // Each year has its own groups, and people are picked for just one.
  task pick_afresh {
    restart on @year

    @table.clear_selection()
    @told.clear()
  }

  fn put_in_group(group: Int?) {
    seen = @picked.map(it => Version {
      ..it.version,
      revision: max(it.version.revision, @told.get(it.id) else 0),
    })

    // allow(unchecked-edit): no refresh changes these, which are as they were picked.
    await Server.assigning.put_in_group(Seen.of(seen), group) catch error {
      if error.code == "changed_elsewhere" {
        latest = await Server.team.of_year(seen[0].year)
        if latest.year == @year {
          @told = Map.of(latest.people, it => (it.id, it.version.revision))
        }
      }

      fail error
    }

    @table.clear_selection()
    toasts.show("Moved {seen.size.with_noun("person", "people")}.", kind: :success)
  }

  <DataTable table={@table} label="Team">
    view buttons() {
      if not @picked.is_empty() {
        <menus.Menu class="primary">
          view label() {
            "Put {@picked.size.with_noun("person", "people")} in a group"
          }
          <menus.MenuItem on.click={await put_in_group(none)}>{standard}</menus.MenuItem>
          for group in shown.groups {
            <menus.MenuItem on.click={await put_in_group(group.id)}>{group.name}</menus.MenuItem>
          }
        </menus.Menu>
      }
      <button
        on.click={Files.download(
          File([as_csv(shown.subjects, @table.matching_rows())], "training-{shown.year}.csv")
        )}
      >
        <Icon name={icons.download}/>
        "Download"
      </button>
    }
    view cell(person, field) {
      <Cell person={person} field={field} subjects={shown.subjects}/>
    }
  </DataTable>
}

view Cell(person: Colleague, field: Str, subjects: List<Subject>) {
  match field {
    "name" => <a class="row-link" href={router.with_current_query("/team/{person.id}")}>
      <PersonName name={person.name} email={person.email}/>
    </a>
    "group" => {
      {person.group}
      if person.share < 100 { <small class="under">"{person.share}% share"</small> }
    }
    "totals.missing" => "{person.totals.missing}"
    "totals.waiting" => "{person.totals.waiting}"
    "progress" => match person.progress {
      :complete => <span class="badge success">"Complete"</span>
      :short => <span class="badge warning">"Short"</span>
      :exempt => <span class="badge">"Exempt"</span>
    }
    else => {
      for place, subject in subjects if field == "{subject.id}" {
        <div class="progress subject-{place}">
          "{person.filled[place]} of {person.required[place]}"
          <Meter filled={person.filled[place]} required={person.required[place]}/>
        </div>
      }
    }
  }
}

fn as_csv(subjects: [Subject], people: [Colleague]) -> Text {
  var sheet = csv.Writer.for_people(',', [:words, :words, :words])
  headings = subjects.flat_map(subject => ["{subject.name} counted", "{subject.name} required"])
  sheet.write_row(["Name", "Email", "Group", "Share", "Missing", "Waiting"] + headings)
  for person in people {
    var cells: List<Text> = [
      person.name,
      person.email,
      person.group,
      "{person.share}",
      "{person.totals.missing}",
      "{person.totals.waiting}",
    ]
    for place, filled in person.filled { cells.extend(["{filled}", "{person.required[place]}"]) }
    sheet.write_row(cells)
  }

  // Excel needs the byte-order mark to read accented letters.
  "\u{feff}{sheet.take_text()}"
}
