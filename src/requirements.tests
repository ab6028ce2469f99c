import test_tabs { css }
import server/scenarios { TestClient }
import ./account { joined, signed_in }
import ./checking { accept_for }
import ./courses { handed_in }
import ./main { play }
import ./people { invited }
import ./records
import ./subjects { Subject }

with scenarios

// The ids aren't in the list's order, so that mistaking one for a position would show.
pub const safety = 30
pub const ethics = 10
pub const technical = 20

pub fn usual() -> Requirements {
  Requirements {
    subjects: [
      Subject { id: safety, name: "Safety", hours: 8 },
      Subject { id: ethics, name: "Ethics", hours: 4 },
      Subject { id: technical, name: "Technical", hours: 12 },
    ],
  }
}

pub fn set_year(officer: TestClient, year: Year, wanted: Requirements) {
  saved = officer.send(Server.requirements.of_year(year)).requirements
  _ = officer.send(Server.requirements.save(year, Edit.of(saved, wanted)))
}

// Returns Olga, an officer who has set the usual requirements for 2027, which is a scene's year.
pub fn officer_with_requirements() -> TestClient {
  (olga, _) = invited("olga", :officer)
  set_year(olga, 2027, usual())
  olga
}

test "staff can't set the requirements" {
  play(() => {
    saving = Server.requirements.save(2027, Edit.of(Requirements {}, usual()))
    expect joined("ann").send(saving) fails e and e.kind is :forbidden
  })
}

test "two subjects with one id are refused, though the page would never send them" {
  play(() => {
    olga = officer_with_requirements()
    var same_id = usual()
    same_id.subjects[2].id = safety
    expect set_year(olga, 2027, same_id) fails e
      and e.message == "That subject is already in the list."
  })
}

test "one officer's save doesn't silently undo another's" {
  play(() => {
    olga = officer_with_requirements()
    late = Requirements { subjects: [Subject { id: 1, name: "Law", hours: 2 }] }
    expect signed_in("admin")
        .send(Server.requirements.save(2027, Edit.of(Requirements {}, late))) fails e
      and e.code == "changed_elsewhere"
    expect olga.send(Server.requirements.of_year(none)).requirements == usual()
  })
}

test "an officer adds and removes subjects, and is told of mistakes" with test_tabs {
  play(() => {
    olga = officer_with_requirements()
    tab = olga.open_tab("/requirements")
    expect tab.is_visible("24 hours in all")
    tab.click("Remove subject 2")
    tab.click("Add a subject")
    tab.type("Subject 3", " safety")
    tab.type("Hours for subject 3", "501")
    tab.click("Save")
    expect tab.is_visible("Enter whole hours, from 0 to 500.")
    tab.type("Hours for subject 3", "3")
    tab.click("Save")
    expect tab.is_visible("That subject is already in the list.")
    tab.type("Subject 3", "Law")
    tab.click("Save")
    expect tab.is_visible("23 hours in all")
    saved = olga.send(Server.requirements.of_year(2027)).requirements
    expect saved.subjects.map(it => "{it.name} {it.hours}") == ["Safety 8", "Technical 12", "Law 3"]
  })
}

test "a new year starts as a copy of the last, and changes by itself" with test_tabs {
  play(() => {
    tab = officer_with_requirements().open_tab("/")
    tab.click("Next year")
    tab.click("set its requirements")
    expect tab.is_visible("0 hours in all")
    tab.click("Copy from 2027")
    tab.type("Hours for subject 1", "10")
    tab.click("Save")
    tab.reload()
    expect tab.is_visible("26 hours in all")
    tab.click("Previous year")
    expect tab.is_visible("24 hours in all")
  })
}

test "a subject that isn't saved yet is still there after a look at last year's" with test_tabs {
  play(() => {
    tab = officer_with_requirements().open_tab("/requirements")
    tab.click("Add a subject")
    tab.type("Subject 4", "Law")
    tab.type("Hours for subject 4", "3")
    tab.click("Previous year")
    tab.click("Next year")
    expect tab.is_visible("27 hours in all") and tab.value("Subject 4") == "Law"
  })
}

type Detour = other_year | other_screen | back | reload

test "unsaved requirements last through any detour, and are then saved to their own year"
    with test_tabs {
  play(() => {
    (olga, year) = (officer_with_requirements(), each(2027, 2028))
    tab = olga.open_tab("/requirements?year={year}")
    if year == 2028 { tab.click("Copy from 2027") }
    tab.click("Remove subject 1")
    tab.type("Hours for subject 1", "5")
    tab.click("Add a subject")
    tab.type("Subject 3", "Law")
    tab.type("Hours for subject 3", "3")
    match each(Detour.all) {
      :other_year => {
        tab.click("Next year")
        expect tab.is_visible("0 hours in all")
        tab.click("Previous year")
      }
      :other_screen => {
        tab.click("Team")
        tab.visit("/requirements?year={year}")
      }
      :back => {
        tab.click("Team")
        tab.back()
      }
      :reload => tab.reload()
    }

    tab.click("Save")
    saved = olga.send(Server.requirements.of_year(year)).requirements
    expect saved.subjects.map(it => "{it.name} {it.hours}") == ["Ethics 5", "Technical 12", "Law 3"]
    expect saved.ids()[..2] == [ethics, technical]
  })
}

test "a thirteenth subject is refused, and can be undone" with test_tabs {
  play(() => {
    admin = signed_in("admin")
    set_year(admin, 2027, Requirements {
      subjects: List.filled_by(12, id => Subject { id, name: "Part {id}", hours: 1 }),
    })

    tab = admin.open_tab("/requirements")
    tab.click("Add a subject")
    tab.type("Subject 13", "Law")
    tab.type("Hours for subject 13", "3")
    tab.click("Save")
    expect tab.has_text(css("form"), "A year can have up to 12 subjects.")
    tab.click("Undo changes")
    expect tab.is_visible("12 hours in all")
  })
}

// ## Renaming and moving

fn two_subjects(first: Str, second: Str, hours: [Int; 2] = [6, 4]) -> Requirements {
  Requirements {
    subjects: [
      Subject { id: safety, name: first, hours: hours[0] },
      Subject { id: ethics, name: second, hours: hours[1] },
    ],
  }
}

// Returns Olga and Ann. 2026 requires Safety 6 and Ethics 4, and Ann has 6 hours for Safety.
fn with_first_aid() -> (TestClient, TestClient) {
  ((olga, _), ann) = (invited("olga", :officer), joined("ann"))
  set_year(olga, 2026, two_subjects("Safety", "Ethics"))
  accept_for(olga, handed_in(ann, "First aid", 6, on: "2026-05-01"), [safety])
  (olga, ann)
}

fn progress(person: TestClient) -> Text {
  standing = person.send(Server.records.of_year(none, 2026)).standing
  lines = standing.subjects.map(it => "{it.name} {it.required - it.missing} of {it.required}")
  "{lines.join(", ")}, missing {standing.totals.missing}"
}

test "retyping two subjects the other way round doesn't move accepted hours unconfirmed" {
  play(() => {
    (olga, ann) = with_first_aid()
    swapping =
      Edit.of(two_subjects("Safety", "Ethics"), two_subjects("Ethics", "Safety", hours: [4, 6]))
    expect olga.send(Server.requirements.save(2026, swapping)) fails e
      and e.code == "unconfirmed_renaming"
    expect progress(ann) == "Safety 6 of 6, Ethics 0 of 4, missing 4"
  })
}
