// The courses that are waiting for an officer.
import icons { Icon }
import locale
import extra/data_table { DataTable, Query }
import ../../src/checking { Waiting }
import ./layout { Shell }
import ./marks { PersonName }

view QueueScreen(
  edit search: Text = "",
  edit filter: Text = "",
  edit sort: Text = "",
  edit page: Int = 1,
  edit page_size: Int = 25,
) at "/check" in Shell {
  live query = Query {
    search: @search,
    filter: @filter,
    sort: @sort,
    page: @page,
    page_size: @page_size,
  }

  // This can't be given `@query`. It's fetched before the view is drawn, when only the view's
  // parameters exist.
  live queue = await Server.checking.queue(Query {
    search: @search,
    filter: @filter,
    sort: @sort,
    page: @page,
    page_size: @page_size,
  })

  live columns = [
    data_table.column("title", "Course", cell_class: "wrap", also_shows: ["provider"]),
    data_table.column("person", "Taken by", cell_class: "wrap"),
    data_table.column("finished", "Finished"),
    data_table.column("hours", "Hours"),
  ]
  live table = data_table.table(
    @queue.rows,
    row => row.id,
    @columns,
    @query,
    default_sort: "finished",
    server_total: @queue.total,
    is_loading: @queue.query != @query,
    on.query: (@search, @filter, @sort, @page, @page_size) = value.parts(),
  )

  <title>"To check"</title>
  <header>
    <hgroup>
      <h1>"To check"</h1>
      <p>"Open a course to tick the subjects that it may count toward."</p>
    </hgroup>
  </header>
  if @queue.total == 0 and not @queue.query.is_filtered() {
    <div class="empty">
      <Icon name={icons.check_check}/><p>"Nothing is waiting to be checked."</p>
    </div>
  } else {
    <DataTable table={@table} label="Courses to check">
      view cell(row, field) {
        match field {
          "title" => <CourseLink row={row}/>
          "person" => <PersonName name={row.person}/>
          "finished" => "{locale.date(row.finished)}"
          else => "{@table.cell_text(row, field)}"
        }
      }
    </DataTable>
  }
}

view CourseLink(row: Waiting) {
  <a class="row-link" href="/courses/{row.id}">{row.title}</a>
  <small class="under">
    if row.may_decide { {row.provider} } else { "Yours, so another officer has to check it" }
  </small>
}
