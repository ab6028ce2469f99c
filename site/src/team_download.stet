// Team as a spreadsheet, with the rows that match its search and its filters.
import browser
import csv
import icons { Icon }
import extra/data_table
import ../../src/subjects { Subject }
import ../../src/team { Colleague, Team }

pub view DownloadButton(shown: Team, table: data_table.table<Colleague>) {
  <button
    on.click={Files.download(
      File([as_csv(shown.subjects, table.matching_rows())], "training-{shown.year}.csv")
    )}
  >
    <Icon name={icons.download}/>
    "Download"
  </button>
}

fn as_csv(subjects: [Subject], people: [Colleague]) -> Text {
  var sheet = csv.Writer.for_people(',', [:words, :words, :words])
  headings = subjects.flat_map(subject => ["{subject.name} counted", "{subject.name} required"])
  sheet.write_row(["Name", "Email", "Group", "Share", "Missing", "Waiting"] + headings)
  for person in people {
    var cells: List<Text> = [
      person.name,
      person.email,
      person.group,
      "{person.share}",
      "{person.totals.missing}",
      "{person.totals.waiting}",
    ]
    for place, filled in person.filled { cells.extend(["{filled}", "{person.required[place]}"]) }
    sheet.write_row(cells)
  }

  // Excel needs the byte-order mark to read accented letters.
  "\u{feff}{sheet.take_text()}"
}
