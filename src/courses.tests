import tasks
import test_tabs { BrowserTab, css }
import server/scenarios { TestClient, anonymous, kill, start, wait }
import ./helpers {
  Firm, accept_for, change_to, handed_in, joined, officer_with_requirements, on_screen, play,
  safety, set_year, shown, signed_in, taken, technical, usual,
}

with scenarios

test "a course is handed in once, even if it's sent again after the server is killed" {
  play(() => {
    ann = joined("ann")
    same_call = ann.with_header("idempotency-key", "k1")
    id = handed_in(same_call, "First aid", 6)
    kill()
    start([])
    expect handed_in(same_call, "First aid", 6) == id
    expect shown(ann, id).details == taken("First aid", 6) and shown(ann, id).status is :waiting
  })
}

test "a course can't be dated in the future, or be there twice" {
  play(() => {
    ann = joined("ann")
    _ = handed_in(ann, "First aid", 6)
    _ = handed_in(joined("bo"), "First aid", 6)
    today = handed_in(ann, "First aid", 6, on: "2027-03-01")
    expect handed_in(ann, "Welding", 6, on: "2027-03-02") fails e and e.message.contains("future")
    expect change_to(ann, today, taken("Welding", 6, on: "9999-12-31")) fails e
      and e.message.contains("future")
    expect handed_in(ann, "FIRST AID ", 2) fails e and e.message.contains("already")
    expect change_to(ann, today, taken("first aid", 6)) fails e and e.message.contains("already")
  })
}

test "a title that looks just the same on the screen is a repeat" {
  play(() => {
    ann = joined("ann")
    _ = handed_in(ann, "First aid", 6)
    for title in ["First  aid", "First\u{a0}aid", "First aid\u{200b}"] {
      expect handed_in(ann, title, 6) fails e and e.message.contains("already")
    }
  })
}

test "a title in Turkish capitals is a repeat, and one without its accents isn't" {
  play(() => {
    ann = joined("ann")
    for title in ["Yangın", "İlk yardım", "Résumé", "Resume"] {
      _ = handed_in(ann, title, 3, on: "2026-01-05")
    }

    for title in ["YANGIN", "İLK YARDIM", "ilk yardım"] {
      expect handed_in(ann, title, 3, on: "2026-01-05") fails e and e.message.contains("already")
    }

    expect handed_in(ann, "YANGIN", 3, on: "2026-01-06") succeeds
  })
}

test "a title with nothing to see is refused as blank, but a soft hyphen inside one is fine" {
  play(() => {
    ann = joined("ann")
    _ = handed_in(ann, "First aid", 6)
    for title in ["\u{ad}", "\u{3164}", "\u{200e} "] {
      expect handed_in(ann, title, 6) fails e
        and e.message == "Enter a title of up to 100 characters."
    }

    id = handed_in(ann, "Fi\u{ad}rst aid", 6, on: "2027-02-02")
    expect shown(ann, id).details.title == "Fi\u{ad}rst aid"
  })
}

const spaces: [Str] = [" ", "  ", "\t", "\n", "\u{a0}", "\u{202f}", "\u{2800}", " \u{200b} "]

const unseen: [Str] = [
  "",
  "\u{ad}",
  "\u{200b}",
  "\u{200e}",
  "\u{2060}",
  "\u{fe0f}",
  "\u{feff}",
  "\u{fffc}",
]

// One of the many ways to write what a reader would take for "Café law".
fn spelling(picks: [u8; 8]) -> Text {
  parts: [[Str]] = [
    spaces + unseen,
    ["Caf", "CAF"],
    unseen,
    ["é", "É", "e\u{301}", "e\u{200d}\u{301}"],
    spaces,
    unseen,
    ["law", "Law"],
    unseen + spaces,
  ]
  List.filled_by(8, i => Text(parts[i][picks[i] % parts[i].size])).join("")
}

test "names that read the same are one course or one subject, and others aren't" (
  one: [u8; 8],
  other: [u8; 8],
) {
  play(() => {
    admin = signed_in("admin")
    _ = handed_in(admin, spelling(one), 6)
    expect handed_in(admin, spelling(other), 6) fails e and e.message.contains("already")
    for title in ["Cafélaw", "Cafe law", "{spelling(other)} 2"] {
      id = handed_in(admin, title, 6)
      expect change_to(admin, id, taken(spelling(other), 6)) fails e
        and e.message.contains("already")
    }

    var listed = usual()
    (listed.subjects[0].name, listed.subjects[1].name) = (spelling(one), "{spelling(other)} 2")
    set_year(admin, 2027, listed)
    listed.subjects[2].name = spelling(other)
    expect set_year(admin, 2027, listed) fails e and e.message.contains("already")
  })
}

test "when a course is handed in twice and another is renamed to match, all at once, one wins" {
  play(() => {
    ann = joined("ann")
    id = handed_in(ann, "Welding", 6)
    simulate(only: [], () => {
      replies = tasks.map_index(3, i => if i == 0 {
        ann.post_call(
          Server.courses.change(id, Edit.of(taken("Welding", 6), taken("First aid", 6)))
        )
      } else {
        ann.post_call(Server.courses.hand_in(taken("First aid", i)))
      })

      expect replies.count(reply => reply.status() == 200) == 1
      expect replies.count(reply => reply.contains("already handed in")) == 2
      lines = ann.send(Server.records.of_year(none, none)).standing.courses
      expect lines.count(line => line.course.details.title == "First aid") == 1
    })
  })
}

test "a course can be dated tomorrow as soon as it's tomorrow somewhere" {
  play(() => {
    ann = joined("ann")
    wait(1h)
    expect shown(ann, handed_in(ann, "Welding", 6, on: "2027-03-02")).status is :waiting
  })
}

test "a colleague can't reach a course, and an officer can see it but not change it" {
  play(() => {
    (ann, bo, admin) = (joined("ann"), joined("bo"), signed_in("admin"))
    id = handed_in(ann, "First aid", 6)
    seen = shown(admin, id)
    changing = Server.courses.change(id, Edit.of(seen.details, taken("First aid", 1)))
    withdrawing = Server.courses.withdraw(Seen.of(seen))
    expect shown(anonymous(), id) fails e and e.kind is :signed_out
    expect shown(bo, id) fails e and e.kind is :not_found
    expect bo.send(changing) fails e and e.kind is :not_found
    expect bo.send(withdrawing) fails e and e.kind is :not_found
    expect admin.send(changing) fails e and e.kind is :forbidden
    expect admin.send(withdrawing) fails e and e.kind is :forbidden
  })
}

test "a screen that's behind can't change or withdraw a course" {
  play(() => {
    ann = joined("ann")
    id = handed_in(ann, "First aid", 6)
    stale = shown(ann, id)
    change_to(ann, id, taken("First aid", 7))
    expect ann.send(
      Server.courses.change(id, Edit.of(stale.details, taken("First aid", 8)))
    ) fails e and e.code == "changed_elsewhere"
    expect ann.send(Server.courses.withdraw(Seen.of(stale))) fails e
      and e.code == "changed_elsewhere"
    ann.send(Server.courses.withdraw(Seen.of(shown(ann, id))))
    expect shown(ann, id) fails e and e.kind is :not_found
  })
}

// ## Through the page

fn fill_in(tab: BrowserTab, hours: Str, on: Str) {
  tab.type("Title", "First aid")
  tab.type("Provider (optional)", "Red Cross")
  tab.type("Date finished", on)
  tab.type("Whole hours", hours)
}

test "a course is handed in once, whatever the network does" with test_tabs {
  play(() => {
    tab = joined("ann").open_tab("/")
    tab.click("Hand in a course")
    fill_in(tab, "6", "2026-12-30")
    tab.set_network(each(:ok, :lost_request(1), :lost_reply(1)))
    tab.click("Hand in")
    wait(45s)
    expect tab.texts(css(".facts dd")) == ["ann ann@example.com", "Dec 30, 2026", "6", "Red Cross"]
    tab.click("My record for 2026")
    expect tab.texts(css(".row-link")) == ["First aid"]
  })
}

test "each mistake in a course is explained, and what was typed stays" with test_tabs {
  play(() => {
    tab = joined("ann").open_tab("/")
    tab.click("Hand in a course")
    for (hours, on, message) in [
      ("0", "2027-02-01", "Enter whole hours, from 1 to 500."),
      ("1.5", "2027-02-01", "Enter a whole number."),
      ("2", "1999-02-01", "Enter a date from 2000 on."),
      ("2", "2027-04-01", "That's in the future. Hand it in once you've finished."),
    ] {
      fill_in(tab, hours, on)
      tab.click("Hand in")
      expect tab.texts(css(".field-error")) == [message] and tab.value("Title") == "First aid"
    }
  })
}

test "someone changes an accepted course's hours, which stop counting, and then withdraws it"
    with test_tabs {
  play(() => {
    ann = joined("ann")
    accept_for(officer_with_requirements(), handed_in(ann, "First aid", 6), [technical, safety])
    tab = ann.open_tab("/")
    tab.click("First aid")
    expect tab.texts(css(".ticked .subject-chip")) == ["Safety", "Technical"]
    tab.click("Change")
    expect tab.has_text(css("dialog"), "sends it back for checking")
    tab.type("Whole hours", "9")
    tab.click("Hand in again")
    expect tab.is_visible("Waiting")
    tab.click("My record")
    expect tab.texts(css(".stats dd")) == ["0 of 24", "24", "9", "0"]

    tab.click("First aid")
    tab.click("Withdraw")
    tab.click("Withdraw it")
    expect tab.is_visible("No courses have been handed in for 2027.")
  })
}

test "an accepted course that's moved to another year counts in neither, and waits in the new one"
    with test_tabs {
  play(() => {
    Firm { olga, ann, .. } = Firm()
    id = handed_in(ann.client, "Welding", 4, on: "2025-12-31")
    accept_for(olga.client, id, [technical])
    tab = ann.client.open_tab("/courses/{id}")
    tab.click("Change")
    tab.type("Date finished", "2026-01-01")
    tab.click("Hand in again")
    expect tab.texts(css(".history span")) == [
      "Ann handed it in again",
      "Olga accepted it for Technical",
      "Ann handed it in, with 4 hours",
    ]
    for (year, waiting) in [(2025, "0"), (2026, "4")] {
      tab.visit("/?year={year}")
      expect tab.texts(css(".stats dd")) == ["0 of 23", "23", waiting, "0"]
    }
  })
}

test "a course's history says who did what, newest first" with test_tabs {
  play(() => {
    (olga, ann) = (officer_with_requirements(), joined("ann"))
    id = handed_in(ann, "First aid", 6)
    accept_for(olga, id, [technical, safety])
    change_to(ann, id, taken("First aid", 9))
    olga.send(Server.checking.turn_down(on_screen(olga, id), "Which course?"))
    wait(24h)
    change_to(ann, id, taken("First aid at sea", 9))
    tab = ann.open_tab("/courses/{id}")
    expect tab.texts(css(".history span")) == [
      "ann handed it in again",
      "olga returned it: “Which course?”",
      "ann changed its hours from 6 to 9",
      "olga accepted it for Safety, Technical",
      "ann handed it in, with 6 hours",
    ]
    expect tab.texts(css(".history .address"))
      == ["ann", "olga", "ann", "olga", "ann"].map(it => "{it}@example.com")
    times = tab.texts(css(".history small:last-child"))
    expect times[0].starts_with("Mar 2, 2027") and times[1].starts_with("Mar 1, 2027")
  })
}
