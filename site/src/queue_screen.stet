// The courses that are waiting for an officer.
import icons { Icon }
import locale
import extra/data_table { DataTable }
import ../../src/checking { Waiting }
import ./layout { Shell }
import ./marks { PersonName }

view QueueScreen() at "/check" in Shell {
  live queue = await Server.checking.queue()
  live columns = [
    data_table.column("title", "Course", cell_class: "wrap", also_shows: ["provider"]),
    data_table.column("person", "Taken by"),
    data_table.column("finished", "Finished"),
    data_table.column("hours", "Hours"),
  ]
  live table = data_table.table(@queue, row => row.id, @columns, default_sort: "finished")

  <title>"To check"</title>
  <header>
    <hgroup>
      <h1>"To check"</h1>
      <p>"Open a course to tick the subjects that it may count toward."</p>
    </hgroup>
  </header>
  if @queue.is_empty() {
    <div class="empty">
      <Icon name={icons.check_check}/><p>"Nothing is waiting to be checked."</p>
    </div>
  } else {
    <DataTable table={@table} label="Courses to check">
      view cell(row, field) {
        match field {
          "title" => <CourseLink row={row}/>
          "person" => <PersonName name={row.person}/>
          "finished" => "{locale.date(row.finished)}"
          else => "{@table.cell_text(row, field)}"
        }
      }
    </DataTable>
  }
}

view CourseLink(row: Waiting) {
  <a class="row-link" href="/courses/{row.id}">{row.title}</a>
  <small class="under">
    if row.may_decide { {row.provider} } else { "Yours, so another officer has to check it" }
  </small>
}
