// The courses in a record, with where each one's hours went.
import fields
import locale
import time
import extra/data_table
import ../../share/status { Status }
import ../../src/standing { CourseLine, Standing }
import ./marks { Placement, StatusBadge }

data Row {
  id: Text,
  title: Text,
  provider: Text,
  finished: time.Date,
  hours: Int,
  status: Status,
  placed: List<Int>,
}

Row is fields.Fields

fn Row.new(line: CourseLine) -> Row {
  details = line.course.details
  Row {
    id: line.course.id,
    title: details.title,
    provider: details.provider,
    finished: details.finished,
    hours: details.hours,
    status: line.course.status,
    placed: line.placed,
  }
}

// The rows on a page until someone chooses otherwise. A list of no more needs no count or pages.
const usual_page_size = data_table.Query {}.page_size

pub view CourseTable(standing: Standing) {
  live columns = [
    data_table.column("title", "Course", cell_class: "wrap"),
    data_table.column("finished", "Finished"),
    data_table.column("hours", "Hours"),
    data_table.column("badge", "Status", cell_class: "card-top", has_data: false),
    data_table.column("outcome", "Where it counts", cell_class: "wrap", has_data: false),
  ]
  live rows = standing.courses.map(line => Row(line))
  live table = data_table.table(@rows, row => row.id, @columns, default_sort: "finished")
  live names = standing.subjects.map(subject => subject.name)

  <data_table.Table table={@table} label="Courses">
    view cell(row, field) {
      match field {
        "title" => {
          <a class="row-link" href="/courses/{row.id}">{row.title}</a>
          if not row.provider.is_blank() { <small class="under">{row.provider}</small> }
        }
        "finished" => "{locale.date(row.finished)}"
        "badge" => <StatusBadge status={row.status}/>
        "outcome" => <Outcome row={row} names={@names}/>
        else => "{@table.cell_text(row, field)}"
      }
    }
  </data_table.Table>

  // The chosen page size lasts, so even a short list may not fit on one page.
  if @rows.size > usual_page_size or @table.page.size < @rows.size {
    <data_table.Footer table={@table}/>
  }
}

view Outcome(row: Row, names: List<Text>) {
  match row.status {
    :accepted(_) => <Placement names={names} placed={row.placed} hours={row.hours}/>
    :waiting => <span class="muted">"Nowhere until it's checked"</span>
    :returned(reason) => <span class="danger">{reason}</span>
  }
}
