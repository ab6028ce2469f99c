import tasks
import test_tabs { css }
import server/scenarios { TestClient, becomes_true, wait }
import ./certificates
import ./helpers {
  Firm, accept_for, attach_file, change_to, ethics, handed_in, invited, joined,
  officer_with_requirements, on_screen, play, safety, set_year, shown, signed_in, taken, technical,
  usual,
}
import ./roles { Role }

with scenarios

test "only an officer decides, and not on their own course" {
  play(() => {
    (olga, ann) = (officer_with_requirements(), joined("ann"))
    for owner in [copy olga, ann] {
      id = handed_in(owner, "First aid", 6)
      seen = on_screen(owner, id)
      expect not owner.send(Server.courses.one(id)).may_decide
      expect owner.send(Server.checking.accept(seen, [safety])) fails e and e.kind is :forbidden
      expect owner.send(Server.checking.turn_down(seen, "No")) fails e and e.kind is :forbidden
      accept_for(signed_in("admin"), id, [ethics, safety, ethics])
      expect shown(owner, id).status == :accepted([safety, ethics])
    }
  })
}

test "a course is accepted only for subjects of its own year" {
  play(() => {
    (olga, ann) = (officer_with_requirements(), joined("ann"))
    id = handed_in(ann, "First aid", 6, on: "2026-12-31")
    expect accept_for(olga, id, []) fails e and e.message == "Tick at least one subject."
    expect accept_for(olga, id, [safety]) fails e and e.message.contains("no longer required")
  })
}

test "changing a course sends it back for checking, but saving it as it was doesn't" {
  play(() => {
    (olga, ann) = (officer_with_requirements(), joined("ann"))
    id = handed_in(ann, "First aid", 6)
    accept_for(olga, id, [safety])
    change_to(ann, id, taken("First aid", 6))
    expect shown(ann, id).status == :accepted([safety])
    for changed in [
      taken("First aid", 7),
      taken("First aid", 5),
      taken("Welding", 5),
      taken("Welding", 5, on: "2026-02-01"),
    ] {
      accept_for(olga, id, [safety])
      change_to(ann, id, changed)
      expect shown(ann, id).status is :waiting
    }
  })
}

test "a returned course can be handed in again as it is" {
  play(() => {
    (olga, ann) = (officer_with_requirements(), joined("ann"))
    id = handed_in(ann, "First aid", 6)
    olga.send(Server.checking.turn_down(on_screen(olga, id), "Was it really 6?"))
    expect shown(ann, id).status == :returned("Was it really 6?")
    change_to(ann, id, taken("First aid", 6))
    expect shown(ann, id).status is :waiting
  })
}

test "a course that has changed since the officer saw it isn't accepted, even if it's changed back" {
  play(() => {
    (olga, ann) = (officer_with_requirements(), joined("ann"))
    id = handed_in(ann, "First aid", 6)
    accepting = Server.checking.accept(on_screen(olga, id), [safety])
    for hours in [60, 6] {
      change_to(ann, id, taken("First aid", hours))
      expect olga.send(accepting) fails e and e.code == "changed_elsewhere"
    }
  })
}

test "once 3 hours have become 30, no decision can be made with what the officer saw" {
  play(() => {
    (olga, ann) = (officer_with_requirements(), joined("ann"))
    id = handed_in(ann, "Welding", 3)
    seen = on_screen(olga, id)
    change_to(ann, id, taken("Welding", 30))
    for ticks in [[safety], [ethics]] {
      expect olga.send(Server.checking.accept(seen, ticks)) fails e
        and e.code == "changed_elsewhere"
    }

    expect olga.send(Server.checking.turn_down(seen, "No")) fails e
      and e.code == "changed_elsewhere"
    expect shown(ann, id).status is :waiting
  })
}

test "nothing is decided from a screen that's behind, whatever it missed" {
  play(() => {
    (olga, ann) = (officer_with_requirements(), joined("ann"))
    id = handed_in(ann, "First aid", 6)
    attach_file(ann, id)
    seen = on_screen(olga, id)
    match each(Missed.all) {
      :new_note => change_to(ann, id, Details { ..taken("First aid", 6), note: "I left early." })
      :new_certificate => attach_file(ann, id, contents: "%PDF-1.4\nFailed")
      :no_certificate => ann.send(Server.certificates.remove(Seen.of(seen.value.course)))
      :decision => accept_for(signed_in("admin"), id, [ethics])
    }

    changed = shown(ann, id)
    expect olga.send(Server.checking.accept(seen, [safety])) fails e
      and e.code == "changed_elsewhere"
    expect olga.send(Server.checking.turn_down(seen, "No")) fails e
      and e.code == "changed_elsewhere"
    expect shown(ann, id) == changed
  })
}

type Missed = new_note | new_certificate | no_certificate | decision

test "when two officers and the owner act at once, unchecked hours are never accepted" {
  play(() => {
    (olga, admin, ann) = (officer_with_requirements(), signed_in("admin"), joined("ann"))
    id = handed_in(ann, "First aid", 6)
    seen = on_screen(olga, id)
    simulate(only: [], () => {
      replies = tasks.map_index(3, i => match i {
        0 => olga.post_call(Server.checking.accept(seen, [safety]))
        1 => admin.post_call(Server.checking.accept(seen, [ethics]))
        else => ann.post_call(
          Server.courses.change(
            id,
            calls.Edit.of(seen.value.course.details, taken("First aid", 60)),
          )
        )
      })

      expect replies[..2].count(reply => reply.status() == 200) <= 1
      expect shown(ann, id).details.hours == 60 and shown(ann, id).status is :waiting
    })
  })
}

test "new hours are never left accepted, even if the server crashes or its disk fails" {
  play(() => {
    (olga, ann) = (officer_with_requirements(), joined("ann"))
    id = handed_in(ann, "First aid", 6)
    accept_for(olga, id, [safety])
    changing =
      Server.courses.change(id, calls.Edit.of(taken("First aid", 6), taken("First aid", 60)))
    _ = simulate(() => ann.post_call(changing))
    after = shown(ann, id)
    expect (after.details.hours, after.status) is (6, :accepted(_)) | (60, :waiting)
  })
}

test "a subject can't be removed while a course is accepted for it" {
  play(() => {
    (olga, ann) = (officer_with_requirements(), joined("ann"))
    id = handed_in(ann, "First aid", 6)
    accept_for(olga, id, [safety])
    var without_safety = usual()
    without_safety.subjects.retain(subject => subject.id != safety)
    expect set_year(olga, 2027, without_safety) fails e
      and e.message.contains("Safety can't be removed")
    accept_for(olga, id, [ethics])
    set_year(olga, 2027, without_safety)
  })
}

// ## Through the page

test "an officer works through the queue, and the owner's record follows" with test_tabs {
  play(() => {
    (olga, ann) = (officer_with_requirements(), joined("ann"))
    _ = handed_in(ann, "Yoga", 1, on: "2027-02-09")
    _ = handed_in(ann, "Site work", 10)
    _ = handed_in(olga, "Coaching", 3, on: "2026-11-05")
    (tab, record) = (olga.open_tab("/"), ann.open_tab("/"))
    tab.click("To check (3)")
    expect tab.texts(css("tbody tr")) == [
      "Coaching Yours, so another officer has to check it o olga Nov 5, 2026 3",
      "Site work a ann Feb 1, 2027 10",
      "Yoga a ann Feb 9, 2027 1",
    ]

    tab.click("Site work")
    expect not tab.is_visible("Change") and not tab.is_visible("Withdraw")
    tab.click("Accept")
    expect tab.is_visible("Tick at least one subject.")
    for subject in ["Safety", "Technical", "Ethics", "Technical"] { tab.click(subject) }
    tab.click("Accept")
    tab.click("Yoga")
    tab.click("Return it…")
    tab.click("Return")
    expect tab.is_visible("Give a reason, in up to 500 characters.")
    tab.type("Reason", "That isn't training.")
    tab.click("Return")
    expect tab.is_visible("To check (1)") and tab.texts(css(".row-link")) == ["Coaching"]
    tab.click("Coaching")
    expect not tab.is_visible("Accept")

    expect becomes_true(15s, () => record.is_visible("That isn't training."))
    expect record.texts(css(".subject-chip")) == ["Safety · 8 h", "Ethics · 2 h"]
  })
}

test "a long queue is paged, and is sorted and searched as a whole" with test_tabs {
  play(() => {
    (olga, ann, bo) = (officer_with_requirements(), joined("ann"), joined("bo"))
    for n in 1..=26 {
      _ = handed_in(bo, "Part {n}", n, on: "2027-01-{(27 - n).zero_pad(2)}")
    }

    _ = ann.send(Server.courses.hand_in(Details { ..taken("éthique", 100), provider: "Red Cross" }))
    (tab, titles) = (olga.open_tab("/check"), css(".row-link"))
    expect tab.texts(titles) == List.filled_by(25, i => "Part {26 - i}")
    tab.click("Next page")
    expect tab.texts(titles) == ["Part 1", "éthique"]

    for (column, first_rows) in [
      ("Course", "éthique, Part 1, Part 2"),
      ("Hours", "Part 1, Part 2, Part 3"),
      ("Hours", "éthique, Part 26, Part 25"),
      ("Taken by", "éthique, Part 1, Part 2"),
    ] {
      tab.click(css("th button", text: column))
      expect tab.texts(titles)[..3].join(", ") == first_rows
    }

    for (words, found) in [("cross ANN ethique", "éthique"), ("welding", ""), ("100", "éthique")] {
      tab.type("Search", words)
      expect becomes_true(2s, () => tab.texts(titles).join(", ") == found)
      expect not tab.is_visible("Nothing is waiting to be checked.")
    }
  })
}

test "the queue's search, order and page last through a reload" with test_tabs {
  play(() => {
    Firm { olga, bo, .. } = Firm()
    for n in 1..=12 { _ = handed_in(bo.client, "Part {n}", n) }
    _ = handed_in(bo.client, "Yoga", 20)
    (tab, titles) = (olga.client.open_tab("/check"), css(".row-link"))
    tab.type("Search", "part")
    wait(2s)
    for _ in 0..2 { tab.click(css("th button", text: "Hours")) }
    tab.type("Rows per page", "10")
    tab.click("Next page")
    expect tab.texts(titles) == ["Part 2", "Part 1"]
    tab.reload()
    expect tab.texts(titles) == ["Part 2", "Part 1"] and tab.value("Search") == "part"
  })
}

test "the queue's four columns are all in sight beside a title of 100 Ws" with test_tabs {
  play(() => {
    _ = handed_in(joined("ann"), "W".repeat(100), 6)
    tab = officer_with_requirements().open_tab("/check")
    tab.resize(1280, 800)
    headings = tab.bounding_boxes(css("th"))
    expect headings.size == 4 and headings.all(box => box.x >= 0.0 and box.x + box.width <= 1280.0)
  })
}

test "an officer is stopped once if the hours change while the course is open" with test_tabs {
  play(() => {
    (olga, ann) = (officer_with_requirements(), joined("ann"))
    id = handed_in(ann, "First aid", 6)
    tab = olga.open_tab("/courses/{id}")
    tab.click("Safety")
    change_to(ann, id, taken("First aid", 60))
    expect becomes_true(15s, () => tab.is_visible("60"))
    tab.click("Accept")
    expect tab.has_text(css("body"), "has changed since") and shown(ann, id).status is :waiting
    tab.click("Accept")
    expect tab.is_visible("Nothing is waiting to be checked.")
  })
}

test "an officer is stopped once if the certificate is swapped for one with the same name"
    with test_tabs {
  play(() => {
    (olga, ann) = (officer_with_requirements(), joined("ann"))
    id = handed_in(ann, "First aid", 6)
    attach_file(ann, id)
    tab = olga.open_tab("/courses/{id}")
    tab.click("Safety")
    attach_file(ann, id, contents: "%PDF-1.4\nFailed")
    expect becomes_true(15s, () => tab.count(css(".history span")) == 3)
    tab.click("Accept")
    expect tab.has_text(css("body"), "has changed since") and shown(ann, id).status is :waiting
    tab.click("Accept")
    expect shown(ann, id).status == :accepted([safety])
  })
}

test "a tick for Safety isn't saved as one for Law, if it's renamed just then" with test_tabs {
  play(() => {
    (olga, ann) = (officer_with_requirements(), joined("ann"))
    id = handed_in(ann, "First aid", 6)
    tab = olga.open_tab("/courses/{id}")
    tab.click("Safety")
    tab.set_network(:late_request(5s))
    tab.click("Accept")
    var renamed = usual()
    renamed.subjects[0].name = "Law"
    set_year(signed_in("admin"), 2027, renamed)
    wait(20s)
    expect shown(ann, id).status is :waiting and tab.has_text(css("body"), "has changed")
  })
}

type Place = Int where 0 <= it <= 2
type SubjectEdit = rename(Place) | swap_names(Place, Place) | set_hours(Place, u8)

test "however the subjects are edited under an officer, they accept only for names that they've seen" (
  ticked: Place,
  change: SubjectEdit,
  is_after_the_press: Bool,
) with test_tabs {
  var edited = usual()
  match change {
    :rename(at) => edited.subjects[at].name = "Law"
    :swap_names(a, b) => {
      edited.subjects[a].name = usual().subjects[b].name
      edited.subjects[b].name = usual().subjects[a].name
    }
    :set_hours(at, hours) => edited.subjects[at].hours = hours
  }

  play(() => {
    (olga, ann) = (officer_with_requirements(), joined("ann"))
    id = handed_in(ann, "First aid", 6)
    tab = olga.open_tab("/courses/{id}")
    tab.click(usual().subjects[ticked].name)
    if is_after_the_press {
      tab.set_network(:late_request(5s))
      tab.click("Accept")
    }

    set_year(signed_in("admin"), 2027, edited)
    tab.set_network(:ok)
    wait(20s)
    if not is_after_the_press { tab.click("Accept") }

    // New names stop them once, and new hours don't.
    if edited.subjects.map(it => it.name) != usual().subjects.map(it => it.name) {
      expect shown(ann, id).status is :waiting and tab.has_text(css("body"), "has changed")
      expect tab.is_checked(edited.subjects[ticked].name)
      tab.click("Accept")
    }

    expect shown(ann, id).status == :accepted([edited.subjects[ticked].id])
  })
}

test "an officer who adds a tick doesn't undo another officer's correction" with test_tabs {
  play(() => {
    (olga, ann) = (officer_with_requirements(), joined("ann"))
    id = handed_in(ann, "First aid", 6)
    accept_for(olga, id, [safety])
    tab = olga.open_tab("/courses/{id}")
    accept_for(signed_in("admin"), id, [ethics])
    wait(15s)
    tab.click("Technical")
    tab.click("Save subjects")
    expect tab.has_text(css("body"), "has changed since")
    tab.click("Save subjects")
    expect shown(ann, id).status == :accepted([ethics, technical])
  })
}

type Elsewhere = accept_for_one | accept_for_others | turn_down | add_an_hour | attach

test "whatever others do to a course, an officer's open screen is the same as a new one"
    with test_tabs {
  play(() => {
    (olga, admin, ann) = (officer_with_requirements(), signed_in("admin"), joined("ann"))
    (id, listed) = (handed_in(ann, "First aid", 6), usual().subjects)
    (open, fresh) = (olga.open_tab("/courses/{id}"), olga.open_tab("/courses/{id}"))
    for step, doing in [each(Elsewhere.all), each(Elsewhere.all)] {
      match doing {
        :accept_for_one => accept_for(admin, id, [safety])
        :accept_for_others => accept_for(admin, id, [ethics, technical])
        :turn_down => admin.send(Server.checking.turn_down(on_screen(admin, id), "No"))
        :add_an_hour => change_to(ann, id, taken("First aid", 7 + step))
        :attach => attach_file(ann, id)
      }

      wait(15s)
      fresh.reload()
      expect listed.map(it => open.is_checked(it.name))
        == listed.map(it => fresh.is_checked(it.name))
      expect open.texts(css("main")) == fresh.texts(css("main"))
    }
  })
}

const own_course_warning = "Officers don't check their own courses."

test "an officer who opens someone else's course isn't warned about their own" with test_tabs {
  play(() => {
    id = handed_in(joined("ann"), "Welding", 3)
    tab = officer_with_requirements().open_tab("/courses/{id}")
    expect tab.is_visible("Accept") and not tab.has_text(css("main"), own_course_warning)
  })
}

test "whoever looks at a waiting course, only an officer who owns it is warned" with test_tabs {
  play(() => {
    role = each(Role.all)
    (owner, _) = invited("ann", role)
    id = handed_in(owner, "Welding", 3)
    own = owner.open_tab("/courses/{id}")
    expect own.has_text(css("main"), "Its hours will count once it's accepted.")
    expect own.has_text(css("main"), own_course_warning) == (role is not :staff)
    for checker in [invited("olga", :officer).0, signed_in("admin")] {
      theirs = checker.open_tab("/courses/{id}")
      expect theirs.is_visible("Its hours will count once it's accepted.")
      expect not theirs.has_text(css("main"), own_course_warning)
    }
  })
}

test "staff aren't offered the queue, and are refused it" with test_tabs {
  play(() => {
    tab = joined("ann").open_tab("/")
    expect not tab.is_visible("To check")
    tab.visit("/check")
    expect tab.is_visible("That's only for training officers.")
  })
}

test "the queue's search takes I, i, İ and ı for one letter too" {
  play(() => {
    (admin, ann) = (signed_in("admin"), joined("ann"))
    for title in ["Yangın", "İLK YARDIM"] { _ = handed_in(ann, title, 3) }
    for (search, title) in [("YANGIN", "Yangın"), ("ilk yardım", "İLK YARDIM")] {
      expect admin.send(Server.checking.queue(Query { search })).rows.map(it => it.title) == [title]
    }
  })
}
