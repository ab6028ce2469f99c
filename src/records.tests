import calls
import test_tabs { BrowserTab, css }
import server/scenarios { TestClient, becomes_true, kill, start, wait }
import ./helpers {
  accept_for, fill_record, handed_in, invited, joined, officer_with_requirements, play, safety,
  set_year, shown, usual,
}

with scenarios

test "a record has one person's courses for one year, and only they and officers can see it" {
  play(() => {
    (olga, (ann, ann_id), bo) = (officer_with_requirements(), invited("ann"), joined("bo"))
    set_year(olga, 2026, usual())
    accept_for(olga, handed_in(ann, "Ladders", 1, on: "2026-12-31"), [safety])
    accept_for(olga, handed_in(ann, "Lifting", 2, on: "2027-01-01"), [safety])
    accept_for(olga, handed_in(bo, "First aid", 4), [safety])
    expect ann.send(Server.records.of_year(none, 2026)).standing.totals.counted == 1
    expect ann.send(Server.records.of_year(none, none)).standing.totals.counted == 2
    expect olga.send(Server.records.of_year(ann_id, none)).standing.totals.counted == 2
    expect bo.send(Server.records.of_year(ann_id, none)) fails e and e.kind is :not_found
    expect olga.send(Server.records.of_year("nobody", none)) fails e and e.kind is :not_found
  })
}

test "a record shows each figure, subject and course, after a restart too" with test_tabs {
  play(() => {
    ann = joined("ann")
    fill_record(officer_with_requirements(), ann)
    kill()
    start([])
    tab = ann.open_tab("/")
    expect tab.is_visible("9 hours still missing for 2027.")
    expect tab.texts(css(".stats dd")) == ["15 of 24", "9", "7", "2"]
    expect tab.texts(css(".subjects .filled")) == ["8 of 8 hours", "4 of 4 hours", "3 of 12 hours"]
    expect tab.texts(css(".subjects .badge")) == ["Complete", "Complete", "9 missing"]
    expect tab.count(css(".subject-2 .meter i")) == 12
      and tab.count(css(".subject-2 .meter .on")) == 3
    expect tab.count(css(".hint")) == 1 and tab.has_text(css(".subject-0 .hint"), "Up to 3 hours")
    expect tab.texts(css("tbody tr")) == [
      "Site work Jan 10, 2027 6 Accepted Safety · 3 h Technical · 3 h",
      "First aid Jan 20, 2027 5 Accepted Safety · 5 h",
      "Bribery Feb 3, 2027 6 Accepted Ethics · 4 h Spare · 2 h",
      "Welding Feb 10, 2027 7 Waiting Nowhere until it's checked",
      "Yoga Feb 20, 2027 1 Returned That isn't training.",
    ]

    tab.click("Previous year")
    expect tab.is_visible("No hours have been set for 2026 yet.")
    expect tab.is_visible("No courses have been handed in for 2026.")
    expect tab.texts(css(".alert a")) == ["“Yoga”"]
  })
}

test "an open record follows a change to the requirements" with test_tabs {
  play(() => {
    (olga, ann) = (officer_with_requirements(), joined("ann"))
    fill_record(olga, ann)
    tab = ann.open_tab("/")
    var lower = usual()
    lower.subjects[0].hours = 5
    lower.subjects[2].hours = 6
    set_year(olga, 2027, lower)
    expect becomes_true(15s, () => tab.is_visible("Every hour that 2027 requires is filled."))
    expect tab.texts(css(".subject-chip"))
      == ["Technical · 6 h", "Safety · 5 h", "Ethics · 4 h", "Spare · 2 h"]
  })
}

test "the drawing joins each accepted course to where its hours go" with test_tabs {
  play(() => {
    ann = joined("ann")
    fill_record(officer_with_requirements(), ann)
    tab = ann.open_tab("/")
    expect tab.texts(css(".sources li"))
      == ["Site work 6 hours", "First aid 5 hours", "Bribery 6 hours"]
    expect tab.texts(css(".targets li"))
      == ["Safety 8 of 8", "Ethics 4 of 4", "Technical 3 of 12", "Spare 2 hours"]
    expect tab.attribute(css(".targets .subject-2 .bar span"), "style") == "height: 25%;"
    ribbons = List.filled_by(tab.count(css(".chart path")), i => {
      tab.attribute(css(".chart path:nth-child({i + 1})"), "data-tip") else ""
    })

    expect ribbons == [
      "Site work → Safety: 3 hours",
      "Site work → Technical: 3 hours",
      "First aid → Safety: 5 hours",
      "Bribery → Ethics: 4 hours",
      "Bribery → Spare: 2 hours",
    ]
  })
}

test "a subject with many hours has a bar that's filled in proportion" with test_tabs {
  play(() => {
    (olga, ann) = (officer_with_requirements(), joined("ann"))
    var more = usual()
    more.subjects[0].hours = 40
    set_year(olga, 2027, more)
    accept_for(olga, handed_in(ann, "First aid", 6), [safety])
    tab = ann.open_tab("/")
    expect tab.attribute(css(".subject-0 .meter .on"), "style") == "flex-grow: 6;"
    expect tab.attribute(css(".subject-0 .meter i:last-child"), "style") == "flex-grow: 34;"
  })
}

// ## Long lists

fn hand_in_many(owner: TestClient, year: Int, count: Int) -> List<Text> {
  List.filled_by(
    count,
    n => handed_in(owner, "Course {n.zero_pad(2)} of {year}", 1, on: "{year}-01-05"),
  )
}

// Turns back to the first page, and then reads each one.
fn reachable(tab: BrowserTab) -> List<Text> {
  while can_press(tab, "Previous page") { tab.click("Previous page") }
  var titles = tab.texts(css(".row-link"))
  while can_press(tab, "Next page") {
    tab.click("Next page")
    titles.append(tab.texts(css(".row-link")))
  }

  titles
}

fn can_press(tab: BrowserTab, button: Str) -> Bool {
  tab.is_visible(button) and tab.is_enabled(button)
}

test "a short page that was chosen for one year hides none of the next year's courses"
    with test_tabs {
  play(() => {
    (olga, (bo, bo_id), is_olga) = (officer_with_requirements(), invited("bo"), each(false, true))
    _ = (hand_in_many(bo, 2025, 26), hand_in_many(bo, 2026, 15))
    tab = if is_olga {
      olga.open_tab("/team/{bo_id}?year=2025")
    } else {
      bo.open_tab("/?year=2025")
    }

    tab.type("Rows per page", "10")
    if is_olga { tab.click("Next page") }
    tab.click("Next year")
    expect reachable(tab) == List.filled_by(15, n => "Course {n.zero_pad(2)} of 2026")
  })
}

// The counts are on either side of each page size.
test "every course on a record can be reached, however its list was paged before it changed"
    with test_tabs {
  set_time_limit(5m)
  play(() => {
    bo = joined("bo")
    ids = hand_in_many(bo, 2025, 27)
    (count, year) = (each(1, 10, 11, 25, 26), each(2025, 2026))
    if year == 2026 { _ = hand_in_many(bo, 2026, count) }
    tab = bo.open_tab("/?year=2025")
    tab.type("Rows per page", each("10", "25"))
    if each(false, true) {
      while can_press(tab, "Next page") { tab.click("Next page") }
    }

    if year == 2026 {
      tab.click("Next year")
    } else {
      for id in ids[count..] {
        bo.send(Server.courses.withdraw(calls.Seen.of(shown(bo, id))))
      }

      wait(15s)
    }

    expect tab.count(css(".row-link")) == count
      or tab.texts(css("main"))[0].contains("of {count} Rows per page")
    expect reachable(tab) == List.filled_by(count, n => "Course {n.zero_pad(2)} of {year}")
  })
}
