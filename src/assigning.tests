import tasks
import test_tabs { BrowserTab, css }
import server/scenarios { TestClient, kill, start, wait }
import ./courses
import ./helpers {
  Employee, Firm, accept_for, assign, firm_standard, firm_with_office, handed_in, invited, moving,
  office, play, progress, saved_groups, send_invitation, set_year, technical, unconfirmed,
  version_of,
}
import ./people
import ./records
import ./subjects { Group, Requirements }

with scenarios

test "only an officer sets a group or a share, and never their own" {
  play(() => {
    Firm { admin, olga, ann, bo } = Firm()
    choice = each(
      Choice { group: office, share: 100, reason: none },
      Choice { group: none, share: 50, reason: "Leave" },
    )
    for (setter, person) in [(ann, ann), (ann, bo), (olga, olga), (admin, admin)] {
      seen = Seen.of(version_of(admin.client, person.id, 2026))
      expect setter.client.send(Server.assigning.set(seen, choice)) fails e and e.kind is :forbidden
      expect person.terms(2026) == Terms {}
    }

    for (setter, person) in [(admin, olga), (olga, admin)] {
      setter.client.send(
        Server.assigning.set(Seen.of(version_of(admin.client, person.id, 2026)), choice)
      )
      expect person.terms(2026).group == choice.group and person.terms(2026).share() == choice.share
    }

    nobody = Seen.of(Version { person: "nobody", year: 2026, revision: 0 })
    expect olga.client.send(Server.assigning.set(nobody, choice)) fails e and e.kind is :not_found
  })
}

test "a share below 100 needs a reason, and keeps its setter until it or the reason changes" {
  play(() => {
    Firm { admin, olga, ann, .. } = Firm()
    reasons: [Reason?] = [none, "\u{ad}"]
    for reason in reasons {
      expect assign(olga.client, ann.id, 2026, share: 50, reason: reason) fails e
        and e.field == "reason"
    }

    assign(olga.client, ann.id, 2026, share: 50)
    first = ann.terms(2026).reduction
    expect first?.set_by == "Olga" and first?.reason == "Started in July"
    wait(1h)
    assign(admin.client, ann.id, 2026, group: office, share: 50)
    expect ann.terms(2026).reduction == first

    (share, reason) = each((51, "Started in July"), (50, "Leave"))
    assign(admin.client, ann.id, 2026, share: share, reason: reason)
    expect ann.terms(2026).reduction?.set_by == "Admin"
      and ann.terms(2026).reduction?.set_at != first?.set_at
    assign(olga.client, ann.id, 2026, share: 100, reason: reason)
    expect ann.terms(2026).reduction is none
  })
}

test "a change is refused if the terms have changed since they were seen, even if they changed back" {
  play(() => {
    Firm { admin, olga, ann, .. } = Firm()
    assign(admin.client, ann.id, 2026, share: 50)
    seen = Seen.of(version_of(olga.client, ann.id, 2026))
    (group, share, reason) = each(
      (some(office), 50, "Started in July"),
      (none, 60, "Started in July"),
      (none, 50, "Leave"),
    )
    assign(admin.client, ann.id, 2026, group: group, share: share, reason: reason)
    if each(false, true) { assign(admin.client, ann.id, 2026, share: 50) }
    before = ann.terms(2026)
    expect olga.client.send(Server.assigning.set(seen, Choice {
      group: none,
      share: 80,
      reason: "Mine",
    })) fails e and e.code == "changed_elsewhere"

    expect ann.terms(2026) == before
  })
}

test "a save that changed nothing, or was for another year, stops nobody" {
  play(() => {
    Firm { admin, olga, ann, .. } = Firm()
    assign(admin.client, ann.id, 2026, share: 50)
    seen = Seen.of(version_of(olga.client, ann.id, 2026))
    assign(admin.client, ann.id, each(2026, 2027), share: 50)
    olga.client.send(Server.assigning.set(seen, Choice { group: none, share: 80, reason: "Mine" }))
    expect ann.terms(2026).share() == 80
  })
}

test "a group can't be removed while anyone is in it, even someone disabled, nor joined after" {
  play(() => {
    Firm { olga, bo, .. } = Firm()
    set_year(olga.client, 2027, firm_with_office())
    assign(olga.client, bo.id, 2026, group: office)
    if each(false, true) {
      _ = olga.client.send(Server.people.set_disabled(bo.id, true))
    }

    expect set_year(olga.client, 2026, firm_standard()) fails e
      and e.message
        == "Office can't be removed, since Bo is in it. Move them to another group first."

    set_year(olga.client, 2027, firm_standard())
    expect assign(olga.client, bo.id, 2027, group: office) fails e
      and e.message.contains("has been removed")
    assign(olga.client, bo.id, 2026, share: 50)
    set_year(olga.client, 2026, firm_standard())
  })
}

test "however an invitation is removed, that person's terms go too, for every year" {
  play(() => {
    Firm { admin, olga, ann, .. } = Firm()
    set_year(olga.client, 2027, firm_with_office())
    (cy, _) = send_invitation(olga.client, "cy")
    for year in 2026..=2027 { assign(olga.client, cy, year, group: office, share: 50) }

    assign(olga.client, ann.id, 2026, share: 50)
    expect set_year(olga.client, 2026, firm_standard()) fails e
      and e.message.contains("cy is in it")

    match each(0, 1, 2) {
      0 => admin.client.send(Server.people.withdraw(cy))
      1 => expect admin.client.send(Server.people.set_disabled(olga.id, true, is_confirmed: true))
        == 1
      else =>
        expect admin.client.send(Server.people.set_role(olga.id, :staff, is_confirmed: true)) == 1
    }

    for year in 2026..=2027 { set_year(admin.client, year, firm_standard()) }
    expect ann.terms(2026).share() == 50
  })
}

test "several people move together or not at all" {
  play(() => {
    Firm { admin, olga, ann, bo } = Firm()
    (cy, _) = send_invitation(admin.client, "cy")
    with_cy = moving(olga.client, [ann.id, bo.id, cy], 2026, office)
    admin.client.send(Server.people.withdraw(cy))
    expect ann.client.send(moving(ann.client, [], 2026, office)) fails e and e.kind is :forbidden
    expect olga.client.send(with_cy) fails e and e.kind is :not_found
    expect ann.client.send(moving(olga.client, [bo.id], 2026, office)) fails e
      and e.kind is :forbidden
    expect olga.client.send(moving(olga.client, [ann.id, bo.id], 2026, 8)) fails e
      and e.message.contains("removed")
    expect ann.terms(2026) == Terms {} and bo.terms(2026) == Terms {}

    both = moving(olga.client, [ann.id, bo.id, ann.id], 2026, office)
    reply = simulate(() => olga.client.post_call(both))
    expect ann.terms(2026) == bo.terms(2026)
    if reply.end is :status(200) { expect ann.terms(2026).group == office }
  })
}

test "if people are moved just as their group is removed and a share is set, nothing is lost" {
  play(() => {
    (Firm { admin, olga, ann, bo }, (pat, _)) = (Firm(), invited("pat", :officer))
    both = moving(olga.client, [ann.id, bo.id], 2026, office)
    halving = Server.assigning.set(Seen.of(version_of(pat, bo.id, 2026)), Choice {
      group: none,
      share: 50,
      reason: "Leave",
    })

    removing = unconfirmed(2026, calls.Edit.of(firm_with_office(), firm_standard()))
    simulate(only: [], () => {
      worked = tasks.map_index(3, i => match i {
        0 => olga.client.post_call(both).status() == 200
        1 => pat.post_call(halving).status() == 200
        else => admin.client.post_call(removing).status() == 200
      })

      // The move shuts out both of the others, and either of them shuts it out.
      expect worked[1] == not worked[0] and worked[2] == not worked[0]
      expect [ann, bo].all(it => (it.terms(2026).group == office) == worked[0])
      expect (bo.terms(2026).share() == 50) == worked[1]
      expect saved_groups(admin.client, 2026).is_empty() == worked[2]
    })
  })
}

// ## What follows

test "someone in a group needs its hours, or Standard's where it has none, and no course changes" {
  play(() => {
    Firm { olga, ann, bo, .. } = Firm.with_anns_courses()
    expect progress(ann.client, 2026)
      == "Safety 8 of 8, Ethics 0 of 3, Technical 3 of 12, missing 12, spare 0"
    before = ann.client.send(Server.records.of_year(none, 2026))
    assign(olga.client, ann.id, 2026, group: office)
    expect progress(ann.client, 2026)
      == "Safety 2 of 2, Ethics 0 of 3, Technical 0 of 0, missing 3, spare 9"
    after = ann.client.send(Server.records.of_year(none, 2026))
    expect after.standing.courses.map(it => it.course)
      == before.standing.courses.map(it => it.course)
    expect before.openings == [3, 3, 9] and after.openings == [0, 3, 0]

    var raised = firm_with_office()
    (raised.subjects[0].hours, raised.subjects[1].hours) = (10, 5)
    set_year(olga.client, 2026, raised)
    expect progress(ann.client, 2026)
      == "Safety 2 of 2, Ethics 0 of 5, Technical 0 of 0, missing 5, spare 9"
    expect progress(bo.client, 2026)
      == "Safety 0 of 10, Ethics 0 of 5, Technical 0 of 12, missing 27, spare 0"
  })
}

test "a share scales each subject's hours, rounding up" {
  play(() => {
    Firm { olga, ann, .. } = Firm.with_anns_courses()
    assign(olga.client, ann.id, 2026, share: 50)
    expect progress(ann.client, 2026)
      == "Safety 4 of 4, Ethics 0 of 2, Technical 6 of 6, missing 2, spare 1"
    lines = ann.client.send(Server.records.of_year(none, 2026)).standing.courses
    expect lines.map(it => ann.client.send(Server.courses.one(it.course.id)).placed)
      == [[0, 0, 6], [4, 0, 0]]
    assign(olga.client, ann.id, 2026, share: 1)
    expect progress(ann.client, 2026)
      == "Safety 1 of 1, Ethics 0 of 1, Technical 1 of 1, missing 1, spare 9"
    assign(olga.client, ann.id, 2026, group: office, share: 50)
    expect progress(ann.client, 2026)
      == "Safety 1 of 1, Ethics 0 of 2, Technical 0 of 0, missing 2, spare 10"
  })
}

test "a change of share moves the preview, and doesn't stop the officer's decision" with test_tabs {
  play(() => {
    Firm { admin, olga, ann, .. } = Firm.with_anns_courses()
    assign(olga.client, ann.id, 2026, share: 50)
    tab = olga.client.open_tab("/courses/{handed_in(ann.client, "Bribery", 6, on: "2026-03-10")}")
    tab.click("Ethics")
    expect tab.texts(css(".preview > *"))
      == ["Ann would have no hours missing.", "Ethics · 2 h Spare · 4 h"]
    assign(admin.client, ann.id, 2026)
    if each(false, true) {
      wait(15s)
      expect tab.is_visible("Ann would be missing 9 hours instead of 12.")
    }

    tab.click("Accept")
    expect progress(ann.client, 2026)
      == "Safety 8 of 8, Ethics 3 of 3, Technical 3 of 12, missing 9, spare 3"
    expect ann.terms(2026).reduction is none
  })
}

test "a subject that someone doesn't need can be ticked, and an officer may edit her own group" {
  play(() => {
    Firm { admin, olga, .. } = Firm()
    assign(admin.client, olga.id, 2026, group: office)
    accept_for(admin.client, handed_in(olga.client, "Welding", 4, on: "2026-03-10"), [technical])
    expect progress(olga.client, 2026).ends_with("Technical 0 of 0, missing 5, spare 4")
    var wanted = firm_with_office()
    wanted.groups[0].hours[2].hours = 3
    set_year(olga.client, 2026, wanted)
    expect progress(olga.client, 2026).ends_with("Technical 3 of 3, missing 5, spare 1")
  })
}

test "a group keeps its people and its hours as it's renamed, and as subjects move, come and go"
    with test_tabs {
  play(() => {
    Firm { olga, bo, .. } = Firm()
    assign(olga.client, bo.id, 2026, group: office)
    tab = olga.client.open_tab("/requirements?year=2026")
    tab.click("Move up subject 3")
    tab.click("Move up subject 2")
    tab.type("Group 1", "Desk")
    tab.click("Save")
    expect progress(bo.client, 2026)
      == "Technical 0 of 0, Safety 0 of 2, Ethics 0 of 3, missing 5, spare 0"

    tab.click("Add a subject")
    tab.type("Subject 4", "Law")
    tab.type("Hours for subject 4", "4")
    tab.type("Law for group 1", "1")
    tab.click("Save")
    expect progress(bo.client, 2026).ends_with("Law 0 of 1, missing 6, spare 0")
    tab.click("Remove subject 4")
    tab.click("Add a subject")
    tab.type("Subject 4", "Fire")
    tab.type("Hours for subject 4", "6")
    tab.click("Save")
    expect progress(bo.client, 2026).ends_with("Fire 0 of 6, missing 11, spare 0")

    tab.click("Add a group")
    for name in ["desk", "standard"] {
      tab.type("Group 2", name)
      tab.click("Save")
      expect tab.is_visible("That group is already in the list.")
    }

    tab.click("Undo changes")
    _ = olga.client.send(Server.people.set_disabled(bo.id, true))
    tab.click("Remove group 1")
    tab.click("Save")
    expect tab.has_text(css("form"), "Desk can't be removed, since Bo is in it.")
  })
}

test "a copied year has the groups and nobody's terms, and goes its own way, after a restart too"
    with test_tabs {
  play(() => {
    Firm { olga, ann, .. } = Firm.with_anns_courses()
    assign(olga.client, ann.id, 2026, group: office, share: 50)
    (terms, hours) = (ann.terms(2026), progress(ann.client, 2026))
    tab = olga.client.open_tab("/requirements?year=2027")
    tab.click("Copy from 2026")
    tab.click("Save")
    expect saved_groups(olga.client, 2027) == ["Office 2 - 0"] and ann.terms(2027) == Terms {}

    tab.type("Safety for group 1", "6")
    tab.click("Save")
    assign(olga.client, ann.id, 2027, group: office, share: 25)
    kill()
    start([])
    expect saved_groups(olga.client, 2026) == ["Office 2 - 0"]
    expect ann.terms(2026) == terms and progress(ann.client, 2026) == hours
    expect progress(ann.client, 2027)
      == "Safety 0 of 2, Ethics 0 of 1, Technical 0 of 0, missing 3, spare 0"
  })
}

// ## On a record

fn record_tab(viewer: Employee, person: Employee) -> BrowserTab {
  viewer.client.open_tab("/team/{person.id}?year=2026")
}

const share_field = "Their share, in percent"
const reason_field = "Reason, for a share below 100"

test "an officer sets the group and share on a record, and its person reads them" with test_tabs {
  play(() => {
    Firm { olga, ann, .. } = Firm.with_anns_courses()
    (tab, own) = (record_tab(olga, ann), ann.client.open_tab("/?year=2026"))
    expect own.texts(css(".terms div")) == ["Group Standard"] and own.count(css("main form")) == 0
    tab.type(share_field, "50")
    tab.type(reason_field, "Started in July")
    tab.set_network(each(:ok, :lost_reply(1)))
    tab.click("Save")
    wait(45s)
    for shown in [copy tab, copy own] {
      expect shown.texts(css(".stats dd")) == ["10 of 12", "2", "0", "1"]
      lines = shown.texts(css(".terms div"))
      expect lines.size == 4 and lines[..2] == ["Group Standard", "Share 50%"]
      expect lines[2].starts_with("Set by Olga, Mar 1, 2027")
        and lines[3] == "Reason Started in July"
    }

    tab.type("Their group", "Office")
    tab.type(share_field, "100")
    tab.click("Save")
    expect tab.texts(css(".terms div")) == ["Group Office"] and tab.value(reason_field) == ""
    expect tab.texts(css(".subjects .badge")) == ["Complete", "3 missing", "Not required"]

    // What's typed for one year isn't offered for the next.
    tab.type(share_field, "70")
    tab.click("Next year")
    expect tab.value(share_field) == "100" and tab.texts(css(".terms div")) == ["Group Standard"]
    tab.click("Previous year")
    tab.click("Undo changes")
    tab.type("Their group", "Standard")
    tab.click("Save")
    expect ann.terms(2026).group is none and ann.terms(2026).share() == 100
    expect record_tab(olga, olga).count(css("main form")) == 0
  })
}

test "the form refuses a share that isn't a whole percentage, or has no reason" with test_tabs {
  play(() => {
    Firm { olga, ann, .. } = Firm()
    tab = record_tab(olga, ann)
    for (share, reason, message) in [
      ("101", "Leave", "Enter a whole percentage, from 0 to 100."),
      ("-1", "Leave", "Enter a whole percentage, from 0 to 100."),
      ("12.5", "Leave", "Enter a whole number."),
      ("50", "", "Give a reason, in up to 500 characters."),
      ("50", "\u{ad}", "Give a reason, in up to 500 characters."),
      ("50", "x".repeat(501), "Give a reason, in up to 500 characters."),
    ] {
      tab.type(share_field, share)
      tab.type(reason_field, reason)
      tab.click("Save")
      expect tab.texts(css(".field-error")) == [message] and ann.terms(2026) == Terms {}
    }
  })
}

test "someone who needs no hours is told so, unless the year has no subjects" with test_tabs {
  play(() => {
    Firm { admin, olga, .. } = Firm()
    for year in 2026..=2027 { assign(olga.client, admin.id, year, share: 0) }
    expect record_tab(olga, admin).is_visible("No hours are required of Admin in 2026.")
    tab = admin.client.open_tab("/?year=2026")
    expect tab.is_visible("No hours are required of you in 2026.")
    tab.click("Next year")
    expect tab.is_visible("No hours have been set for 2027 yet.")
  })
}

test "another officer's change stops her save, whether or not it has reached her screen"
    with test_tabs {
  play(() => {
    Firm { admin, olga, ann, .. } = Firm()
    (tab, has_begun) = (record_tab(olga, ann), each(false, true))
    if has_begun { tab.type(share_field, "80") }
    assign(admin.client, ann.id, 2026, share: 50)
    has_arrived = each(false, true)
    if has_arrived { wait(15s) }
    if not has_begun { tab.type(share_field, "80") }
    tab.click("Save")
    expect tab.has_text(css("form"), "changed") and ann.terms(2026).share() == 50
    expect tab.has_text(css(".terms"), "50%") and tab.value(share_field) == "80"

    // If she typed over the old share, the form asks which to keep.
    if has_begun or not has_arrived { tab.click("Keep mine") }
    tab.click("Save")
    expect ann.terms(2026).share() == 80
  })
}

test "a group that's removed after it's chosen isn't swapped for another" with test_tabs {
  play(() => {
    Firm { admin, olga, bo, .. } = Firm()
    tab = record_tab(olga, bo)
    tab.type("Their group", "Office")
    tab.type(share_field, "50")
    tab.type(reason_field, "Leave")
    set_year(admin.client, 2026, Requirements {
      ..firm_with_office(),
      groups: [Group { id: 8, name: "Yard" }],
    })

    wait(each(0s, 15s))
    tab.click("Save")
    expect tab.is_visible("That group has been removed. Choose another.")
      and bo.terms(2026) == Terms {}
    tab.type("Their group", "Yard")
    tab.click("Save")
    expect bo.terms(2026).group == 8
  })
}
