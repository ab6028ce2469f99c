import tasks
import test_tabs { BrowserTab, css }
import server/scenarios { TestClient, wait }
import ./checking
import ./helpers {
  Firm, accept_for, ethics, firm_standard, firm_with_office, handed_in, invited, joined, office,
  officer_with_requirements, on_screen, play, progress, safety, saved_groups, set_year, signed_in,
  technical, unconfirmed, usual,
}
import ./records
import ./subjects { Subject }

with scenarios

test "staff can't set the requirements" {
  play(() => {
    saving = unconfirmed(2027, Edit.of(Requirements {}, usual()))
    expect joined("ann").send(saving) fails e and e.kind is :forbidden
  })
}

test "two subjects with one id are refused, though the page would never send them" {
  play(() => {
    olga = officer_with_requirements()
    var same_id = usual()
    same_id.subjects[2].id = safety
    expect set_year(olga, 2027, same_id) fails e
      and e.message == "That subject is already in the list."
  })
}

test "one officer's save doesn't silently undo another's" {
  play(() => {
    olga = officer_with_requirements()
    late = Requirements { subjects: [Subject { id: 1, name: "Law", hours: 2 }] }
    expect signed_in("admin").send(unconfirmed(2027, Edit.of(Requirements {}, late))) fails e
      and e.code == "changed_elsewhere"
    expect olga.send(Server.requirements.of_year(none)).requirements == usual()
  })
}

test "an officer adds and removes subjects, and is told of mistakes" with test_tabs {
  play(() => {
    olga = officer_with_requirements()
    tab = olga.open_tab("/requirements")
    expect tab.is_visible("24 hours in all")
    tab.click("Remove subject 2")
    tab.click("Add a subject")
    tab.type("Subject 3", " safety")
    tab.type("Hours for subject 3", "501")
    tab.click("Save")
    expect tab.is_visible("Enter whole hours, from 0 to 500.")
    tab.type("Hours for subject 3", "3")
    tab.click("Save")
    expect tab.is_visible("That subject is already in the list.")
    tab.type("Subject 3", "Law")
    tab.click("Save")
    expect tab.is_visible("23 hours in all")
    saved = olga.send(Server.requirements.of_year(2027)).requirements
    expect saved.subjects.map(it => "{it.name} {it.hours}") == ["Safety 8", "Technical 12", "Law 3"]
  })
}

test "a new year starts as a copy of the last, and changes by itself" with test_tabs {
  play(() => {
    tab = officer_with_requirements().open_tab("/")
    tab.click("Next year")
    tab.click("set its requirements")
    expect tab.is_visible("0 hours in all")
    tab.click("Copy from 2027")
    tab.type("Hours for subject 1", "10")
    tab.click("Save")
    tab.reload()
    expect tab.is_visible("26 hours in all")
    tab.click("Previous year")
    expect tab.is_visible("24 hours in all")
  })
}

test "a subject that isn't saved yet is still there after a look at last year's" with test_tabs {
  play(() => {
    tab = officer_with_requirements().open_tab("/requirements")
    tab.click("Add a subject")
    tab.type("Subject 4", "Law")
    tab.type("Hours for subject 4", "3")
    tab.click("Previous year")
    tab.click("Next year")
    expect tab.is_visible("27 hours in all") and tab.value("Subject 4") == "Law"
  })
}

type Detour = other_year | other_screen | back | reload

test "unsaved requirements last through any detour, and are then saved to their own year"
    with test_tabs {
  play(() => {
    (olga, year) = (officer_with_requirements(), each(2027, 2028))
    tab = olga.open_tab("/requirements?year={year}")
    if year == 2028 { tab.click("Copy from 2027") }
    tab.click("Remove subject 1")
    tab.type("Hours for subject 1", "5")
    tab.click("Add a subject")
    tab.type("Subject 3", "Law")
    tab.type("Hours for subject 3", "3")
    match each(Detour.all) {
      :other_year => {
        tab.click("Next year")
        expect tab.is_visible("0 hours in all")
        tab.click("Previous year")
      }
      :other_screen => {
        tab.click("Team")
        tab.visit("/requirements?year={year}")
      }
      :back => {
        tab.click("Team")
        tab.back()
      }
      :reload => tab.reload()
    }

    tab.click("Save")
    saved = olga.send(Server.requirements.of_year(year)).requirements
    expect saved.subjects.map(it => "{it.name} {it.hours}") == ["Ethics 5", "Technical 12", "Law 3"]
    expect saved.ids()[..2] == [ethics, technical]
  })
}

test "a thirteenth subject is refused, and can be undone" with test_tabs {
  play(() => {
    admin = signed_in("admin")
    set_year(admin, 2027, Requirements {
      subjects: List.filled_by(12, id => Subject { id, name: "Part {id}", hours: 1 }),
    })

    tab = admin.open_tab("/requirements")
    tab.click("Add a subject")
    tab.type("Subject 13", "Law")
    tab.type("Hours for subject 13", "3")
    tab.click("Save")
    expect tab.has_text(css("form"), "A year can have up to 12 subjects.")
    tab.click("Undo changes")
    expect tab.is_visible("12 hours in all")
  })
}

// ## Renaming and moving

fn two_subjects(first: Str, second: Str, hours: [Int; 2] = [6, 4]) -> Requirements {
  Requirements {
    subjects: [
      Subject { id: safety, name: first, hours: hours[0] },
      Subject { id: ethics, name: second, hours: hours[1] },
    ],
  }
}

// Returns Olga and Ann. 2026 requires Safety 6 and Ethics 4, and Ann has 6 hours for Safety.
fn with_first_aid() -> (TestClient, TestClient) {
  ((olga, _), ann) = (invited("olga", :officer), joined("ann"))
  set_year(olga, 2026, two_subjects("Safety", "Ethics"))
  accept_for(olga, handed_in(ann, "First aid", 6, on: "2026-05-01"), [safety])
  (olga, ann)
}

test "retyping two subjects the other way round doesn't move accepted hours unconfirmed" {
  play(() => {
    (olga, ann) = with_first_aid()
    swapping =
      Edit.of(two_subjects("Safety", "Ethics"), two_subjects("Ethics", "Safety", hours: [4, 6]))
    expect olga.send(unconfirmed(2026, swapping)) fails e and e.code == "unconfirmed_renaming"
    expect progress(ann, 2026) == "Safety 6 of 6, Ethics 0 of 4, missing 4, spare 0"
  })
}

// The lines of the question that's on the screen.
fn question(tab: BrowserTab) -> Text { tab.texts(css("dialog p")).join(" ") }

const safety_to_law =
  "“Safety” becomes “Law”, and its 1 accepted course of 2026 will count toward “Law”."

test "an officer is asked about just the subject with accepted courses, and cancelling keeps her typing"
    with test_tabs {
  play(() => {
    (olga, ann) = with_first_aid()
    tab = olga.open_tab("/requirements?year=2026")
    typed = [
      ("Subject 1", "Ethics"),
      ("Hours for subject 1", "4"),
      ("Subject 2", "Safety"),
      ("Hours for subject 2", "6"),
    ]
    for (field, text) in typed { tab.type(field, text) }
    tab.click("Save")
    expect question(tab)
      == "“Safety” becomes “Ethics”, and its 1 accepted course of 2026 will count toward “Ethics”."
    tab.click("Cancel")
    if each(false, true) { tab.reload() }
    for (field, text) in typed { expect tab.value(field) == text }
    expect progress(ann, 2026) == "Safety 6 of 6, Ethics 0 of 4, missing 4, spare 0"

    tab.click("Save")
    tab.click("Rename and save")
    expect progress(ann, 2026) == "Ethics 4 of 4, Safety 0 of 6, missing 6, spare 2"
  })
}

test "confirming saves everything and keeps the ticks, and other saves ask nothing" with test_tabs {
  play(() => {
    (olga, ann) = with_first_aid()
    tab = olga.open_tab("/requirements?year=2026")
    tab.type("Subject 1", "Site safety")
    tab.type("Hours for subject 1", "8")
    tab.click("Save")
    tab.set_network(each(:ok, :lost_request(1), :lost_reply(1)))
    tab.click("Rename and save")
    wait(45s)
    expect progress(ann, 2026) == "Site safety 6 of 8, Ethics 0 of 4, missing 6, spare 0"
    expect ann.send(Server.records.of_year(none, 2026)).standing.courses.map(it => it.course.status)
      == [:accepted([safety])]

    tab.type("Subject 2", "Conduct")
    tab.click("Save")
    expect question(tab) == ""
      and progress(ann, 2026) == "Site safety 6 of 8, Conduct 0 of 4, missing 6, spare 0"
  })
}

test "a course that's accepted while an officer is being asked has her confirm both renamings"
    with test_tabs {
  play(() => {
    ((olga, ann), bo) = (with_first_aid(), joined("bo"))
    id = handed_in(bo, "Bribery", 4, on: "2026-05-01")
    tab = olga.open_tab("/requirements?year=2026")
    tab.type("Subject 1", "Law")
    tab.type("Subject 2", "Conduct")
    tab.click("Save")
    expect question(tab) == safety_to_law
    accept_for(signed_in("admin"), id, [ethics])
    wait(each(0s, 15s))
    tab.click("Rename and save")
    expect progress(ann, 2026) == "Safety 6 of 6, Ethics 0 of 4, missing 4, spare 0"
    expect question(tab)
      == "Nothing was saved, since there's now more to confirm. {safety_to_law} “Ethics” becomes “Conduct”, and its 1 accepted course of 2026 will count toward “Conduct”."
    tab.click("Rename and save")
    expect progress(ann, 2026) == "Law 6 of 6, Conduct 0 of 4, missing 4, spare 0"
    expect progress(bo, 2026) == "Law 0 of 6, Conduct 4 of 4, missing 6, spare 0"
  })
}

test "a confirmation doesn't undo what another officer saved while it was being asked"
    with test_tabs {
  play(() => {
    (olga, ann) = with_first_aid()
    tab = olga.open_tab("/requirements?year=2026")
    tab.type("Subject 1", "Law")
    tab.click("Save")
    set_year(signed_in("admin"), 2026, two_subjects("Safety", "Ethics", hours: [6, 9]))
    wait(each(0s, 15s))
    tab.click("Rename and save")
    expect progress(ann, 2026) == "Safety 6 of 6, Ethics 0 of 9, missing 9, spare 0"
    expect tab.has_text(css("body"), "changed") and tab.value("Subject 1") == "Law"

    // The form stops her once, to mark the other officer's change.
    tab.click("Save")
    expect tab.is_visible("This changed while you were editing.")
    tab.click("Save")
    tab.click("Rename and save")
    expect progress(ann, 2026) == "Law 6 of 6, Ethics 0 of 9, missing 9, spare 0"
  })
}

test "any change to a name needs a confirmation of that very renaming" {
  play(() => {
    (olga, ann) = with_first_aid()
    new_name = each("safety", "Safety ", "Safe\u{ad}ty", "Law")
    change = Edit.of(two_subjects("Safety", "Ethics"), two_subjects(new_name, "Ethics"))
    asked = Renaming { id: safety, old_name: "Safety", new_name, accepted: 1 }
    expect olga.send(Server.requirements.renamings(2026, change)) == [asked]
    for other in [
      Renaming { ..asked, id: ethics },
      Renaming { ..asked, old_name: "Fire" },
      Renaming { ..asked, new_name: "Fire" },
    ] {
      expect olga.send(Server.requirements.save(2026, change, Seen.of([other]))) fails e
        and e.code == "unconfirmed_renaming"
    }

    // One more course for the same subject doesn't change what she agreed to.
    accept_for(olga, handed_in(ann, "Ladders", 1, on: "2026-05-01"), [safety])
    expect olga.send(Server.requirements.save(2026, change, Seen.of([asked]))).subjects[0].name
      == new_name
  })
}

test "if a subject is renamed just as its first course is accepted, only one of those happens" {
  play(() => {
    ((olga, ann), admin) = (with_first_aid(), signed_in("admin"))
    seen = on_screen(admin, handed_in(ann, "Bribery", 4, on: "2026-05-01"))
    renaming = Edit.of(two_subjects("Safety", "Ethics"), two_subjects("Safety", "Conduct"))
    simulate(only: [], () => {
      worked = tasks.map_index(2, i => if i == 0 {
        admin.post_call(Server.checking.accept(seen, [ethics])).status() == 200
      } else {
        olga.post_call(unconfirmed(2026, renaming)).status() == 200
      })

      expect worked[0] != worked[1]
      expect progress(ann, 2026)
        .contains(if worked[0] { "Ethics 4 of 4" } else { "Conduct 0 of 4" })
    })
  })
}

test "moving a subject keeps its name, hours and ticks together, and asks nothing" with test_tabs {
  play(() => {
    ((olga, ann), bo) = (with_first_aid(), joined("bo"))
    accept_for(olga, handed_in(bo, "Site work", 4, on: "2026-05-01"), [safety, ethics])
    expect progress(bo, 2026) == "Safety 4 of 6, Ethics 0 of 4, missing 6, spare 0"
    tab = olga.open_tab("/requirements?year=2026")
    expect tab.is_disabled("Move up subject 1") and tab.is_disabled("Move down subject 2")
    tab.click(each("Move up subject 2", "Move down subject 1"))
    if each(false, true) { tab.reload() }
    expect tab.value("Subject 1") == "Ethics" and tab.value("Hours for subject 1") == "4"
    tab.click("Save")
    expect question(tab) == ""
      and progress(bo, 2026) == "Ethics 4 of 4, Safety 0 of 6, missing 6, spare 0"
    expect progress(ann, 2026) == "Ethics 0 of 4, Safety 6 of 6, missing 4, spare 0"
  })
}

test "a row that's moved by the keys keeps the focus and its unsaved typing, and stops at the end"
    with test_tabs {
  play(() => {
    olga = officer_with_requirements()
    tab = olga.open_tab("/requirements")
    (button, order) = each(
      ("Move up subject 3", [technical, safety, ethics]),
      ("Move down subject 1", [ethics, technical, safety]),
    )
    tab.type("Hours for subject 3", "5")
    tab.focus(button)
    for _ in 0..3 { tab.press("enter") }
    tab.click("Save")
    saved = olga.send(Server.requirements.of_year(2027)).requirements
    expect saved.ids() == order
      and saved.subjects.any(it => it.name == "Technical" and it.hours == 5)
  })
}

// ## Groups

test "a group's name follows the rules for a subject's, and Standard is taken" {
  play(() => {
    admin = signed_in("admin")
    var wanted = firm_with_office()
    for (id, name) in [
      (1, "office "),
      (1, "Off\u{ad}ice"),
      (1, "standard"),
      (1, "Stan\u{200b}dard"),
      (office, "Yard"),
    ] {
      wanted.groups = firm_with_office().groups + [Group { id, name }]
      expect set_year(admin, 2026, wanted) fails e
        and e.message == "That group is already in the list."
        and e.field == "groups[1].name"
    }

    wanted.groups[1] = Group { id: 1, name: "\u{ad}" }
    expect set_year(admin, 2026, wanted) fails e
      and e.message == "Enter a name of up to 40 characters."
    wanted.groups[1].name = "Safety"
    set_year(admin, 2026, wanted)
    expect saved_groups(admin, 2026) == ["Office 2 - 0", "Safety - - -"]
  })
}

test "a blank subject is reported before a repeated one, and then each group's mistake in turn" {
  play(() => {
    olga = Firm().olga.client
    var bad_subjects = firm_standard().subjects
    (bad_subjects[1].name, bad_subjects[2].name) = ("safety", "\u{ad}")
    bad_groups: List<Group> = [
      Group { id: 1, name: "Office" },
      Group { id: 2, name: "office" },
      Group { id: 3, name: "\u{ad}" },
    ]
    for groups in [List<Group>(), copy bad_groups] {
      expect set_year(olga, 2027, Requirements { subjects: bad_subjects, groups }) fails e
        and e.message == "Enter a name of up to 40 characters."
        and e.field == "subjects[2].name"
    }

    expect set_year(olga, 2027, Requirements { ..firm_standard(), groups: bad_groups }) fails e
      and e.message == "That group is already in the list."
      and e.field == "groups[1].name"
  })
}

test "a group's hours move with their subject, and don't come back with a removed one's id" {
  play(() => {
    admin = signed_in("admin")
    var wanted = firm_with_office()
    wanted.subjects.reverse()
    removed = wanted.subjects.remove(2)
    set_year(admin, 2026, wanted)
    expect saved_groups(admin, 2026) == ["Office 0 -"]

    wanted = admin.send(Server.requirements.of_year(2026)).requirements
    wanted.subjects.push(removed)
    set_year(admin, 2026, wanted)
    expect saved_groups(admin, 2026) == ["Office 0 - -"]
  })
}

test "an officer adds, renames and removes groups, and is told of mistakes" with test_tabs {
  play(() => {
    olga = officer_with_requirements()
    tab = olga.open_tab("/requirements")
    tab.click("Add a group")
    tab.type("Group 1", "standard")
    tab.type("Safety for group 1", each("501", "-1", "1.5"))
    tab.click("Save")
    expect tab.count(css(".group .subject-0 .field-error")) == 1
    tab.type("Safety for group 1", "500")
    tab.type("Technical for group 1", "0")
    expect tab.texts(css(".group output")) == ["504 hours"]
    tab.click("Save")
    expect tab.texts(css(".group-name .field-error")) == ["That group is already in the list."]
    tab.type("Group 1", "Office")
    tab.click("Add a group")
    tab.type("Group 2", "Yard")
    tab.type("Ethics for group 2", "1")
    tab.click("Save")
    expect saved_groups(olga, 2027) == ["Office 500 - 0", "Yard - 1 -"]

    tab.click("Remove group 1")
    tab.type("Group 1", "Site")
    tab.type("Ethics for group 1", "")
    tab.type("Technical for group 1", "too many")
    tab.click("Remove subject 3")
    tab.click("Save")
    expect saved_groups(olga, 2027) == ["Site - -"]
  })
}

test "groups are kept as a draft, and undone, along with the subjects" with test_tabs {
  play(() => {
    admin = signed_in("admin")
    set_year(admin, 2027, firm_with_office())
    tab = admin.open_tab("/requirements")
    tab.click("Add a subject")
    tab.type("Subject 4", "Law")
    tab.type("Hours for subject 4", "4")
    expect tab.value("Law for group 1") == ""
    tab.type("Law for group 1", "1")
    tab.click("Add a group")
    tab.type("Group 2", "Yard")
    tab.type("Safety for group 2", "9")
    tab.click("Move up subject 2")
    if each(false, true) {
      tab.reload()
    } else {
      tab.click("Next year")
      tab.click("Previous year")
    }

    expect tab.texts(css(".group output")) == ["6 hours", "28 hours"]
    is_undone = each(false, true)
    if is_undone { tab.click("Undo changes") }
    tab.click("Save")
    expected: List<Text> = if is_undone {
      ["Office 2 - 0"]
    } else {
      ["Office - 2 0 1", "Yard - 9 - -"]
    }

    expect saved_groups(admin, 2027) == expected
  })
}

test "one officer's new subject and another's new group both last, with the hours that each typed"
    with test_tabs {
  play(() => {
    (admin, (olga, _)) = (signed_in("admin"), invited("olga", :officer))
    set_year(admin, 2027, firm_with_office())
    (his, hers) = (admin.open_tab("/requirements"), olga.open_tab("/requirements"))
    hers.click("Add a group")
    hers.type("Group 2", "Yard")
    hers.type("Ethics for group 1", "1")
    his.click("Add a subject")
    his.type("Subject 4", "Law")
    his.type("Hours for subject 4", "4")
    his.type("Law for group 1", "3")
    his.click("Save")
    is_reloaded = each(false, true)
    if is_reloaded { hers.reload() } else { wait(15s) }
    hers.type("Law for group 2", "2")

    // A form that was open during his save stops her once, to mark his change.
    if not is_reloaded { hers.click("Save") }
    expect saved_groups(admin, 2027) == ["Office 2 - 0 3"]
    hers.click("Save")
    expect saved_groups(admin, 2027) == ["Office 2 1 0 3", "Yard - - - 2"]
  })
}

test "copying a year brings its groups, beside any that the new year has" with test_tabs {
  play(() => {
    admin = signed_in("admin")
    set_year(admin, 2026, firm_with_office())
    set_year(admin, 2027, Requirements { groups: [Group { id: 1, name: "Yard" }] })
    tab = admin.open_tab("/requirements")
    tab.click("Copy from 2026")
    tab.type("Ethics for group 2", "1")
    tab.click("Save")
    expect saved_groups(admin, 2027) == ["Office 2 - 0", "Yard - 1 -"]
  })
}

test "with 12 subjects and 10 groups every field fits the window, and an eleventh group is refused"
    with test_tabs {
  set_time_limit(2m)
  play(() => {
    admin = signed_in("admin")
    stem = each("Part ", "W".repeat(38))
    set_year(admin, 2027, Requirements {
      subjects: List.filled_by(12, id => Subject { id, name: "{stem}{id}", hours: 500 }),
      groups: List.filled_by(10, id => Group { id, name: "{stem}{id}" }),
    })

    tab = admin.open_tab("/requirements")
    for width in [1280, 390] {
      tab.resize(width, 800)
      boxes = tab.bounding_boxes(css(".group input"))
      expect boxes.size == 130
        and boxes.all(box => box.width >= 80.0 and box.x + box.width <= F64(width))
      expect not tab.overflows_horizontally(css("html, .group"))
    }

    tab.type("{stem}11 for group 10", "7")
    tab.click("Add a group")
    tab.type("Group 11", "Yard")
    tab.click("Save")
    expect tab.has_text(css("form"), "A year can have up to 10 groups besides Standard.")
    (message, nav) =
      (tab.bounding_boxes(css(".form-error"))[0], tab.bounding_boxes(css(".shell > header nav"))[0])
    expect 0.0 <= message.y and message.y + message.height <= nav.y
    tab.click("Remove group 11")
    tab.click("Save")
    expect saved_groups(admin, 2027)[9] == "{stem}9 {"- ".repeat(11)}7"
  })
}
