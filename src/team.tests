import test_tabs { css }
import server/scenarios { becomes_true, wait }
import ./helpers {
  Firm, accept_for, assign, ethics, fill_record, firm_with_office, handed_in, invited, joined,
  office, officer_with_requirements, play, safety, send_invitation, set_year, technical, usual,
}
import ./people

with scenarios, test_tabs

const headings = "Name,Email,Group,Share,Missing,Waiting,Safety counted,Safety required,Ethics counted,Ethics required,Technical counted,Technical required"

test "the overview has everyone who hasn't left, follows changes, and can be downloaded" {
  play(() => {
    (olga, ann, bo, (_, leaver)) =
      (officer_with_requirements(), joined("ann"), joined("bo"), invited("cy"))
    fill_record(olga, ann)
    _ = olga.send(Server.people.set_disabled(leaver, true))
    expect ann.send(Server.team.of_year(none)) fails e and e.kind is :forbidden

    tab = olga.open_tab("/team")
    accept_for(olga, handed_in(bo, "Diploma", 25), [safety, ethics, technical])
    expect becomes_true(15s, () => tab.texts(css(".stats dd")) == ["1 of 4", "57", "7", "3"])
    expect tab.texts(css("tbody tr")) == [
      "A Admin admin@example.com Standard 0 of 8 0 of 4 0 of 12 24 0 Short",
      "a ann ann@example.com Standard 8 of 8 4 of 4 3 of 12 9 7 Short",
      "b bo bo@example.com Standard 8 of 8 4 of 4 12 of 12 0 0 Complete",
      "o olga olga@example.com Standard 0 of 8 0 of 4 0 of 12 24 0 Short",
    ]

    tab.type("Search", "ann@")
    expect becomes_true(2s, () => tab.count(css("tbody tr")) == 1)
    expect tab.count(css("tbody .meter i")) == 24 and tab.count(css("tbody .meter .on")) == 15
    tab.click("Download")
    expect tab.downloads()[0].body.starts_with("\u{feff}")
    expect tab.downloads()[0].text().lines()
      == [headings, `"ann","ann@example.com","Standard","100","9","7","8","8","4","4","3","12"`]
  })
}

test "an officer goes from a past year to someone's record and course in that year, and back" {
  play(() => {
    (olga, ann) = (officer_with_requirements(), joined("ann"))
    tab = olga.open_tab("/team")
    tab.click("Previous year")
    expect tab.is_visible("No hours have been set for 2026 yet.")
    set_year(olga, 2026, usual())
    accept_for(olga, handed_in(ann, "Ladders", 3, on: "2026-05-01"), [safety])
    tab.reload()
    tab.click(css(".name", text: "ann"))
    expect tab.is_visible("21 hours still missing for 2026.")
      and not tab.is_visible("Hand in a course")
    tab.click("Ladders")
    tab.click("ann's record for 2026")
    tab.click("Next year")
    expect tab.texts(css("hgroup"))[0] == "ann 24 hours still missing for 2027."
  })
}

test "the overview and its download have each person's group, share and own hours" {
  play(() => {
    Firm { admin, olga, ann, bo } = Firm.with_anns_courses()
    assign(olga.client, admin.id, 2026, share: 0)
    assign(olga.client, ann.id, 2026, share: 50)
    assign(olga.client, bo.id, 2026, group: office)
    tab = olga.client.open_tab("/team?year=2026")
    expect tab.texts(css(".stats dd")) == ["0 of 3", "30", "0", "1"]
    expect tab.texts(css("tbody tr")) == [
      "A Admin admin@example.com Standard 0% share 0 of 0 0 of 0 0 of 0 0 0 Exempt",
      "A Ann ann@example.com Standard 50% share 4 of 4 0 of 2 6 of 6 2 0 Short",
      "B Bo bo@example.com Office 0 of 2 0 of 3 0 of 0 5 0 Short",
      "O Olga olga@example.com Standard 0 of 8 0 of 3 0 of 12 23 0 Short",
    ]

    tab.click("Download")
    expect tab.downloads()[0].text().replace("\"", "").lines() == [
      headings,
      "Admin,admin@example.com,Standard,0,0,0,0,0,0,0,0,0",
      "Ann,ann@example.com,Standard,50,2,0,4,4,0,2,6,6",
      "Bo,bo@example.com,Office,100,5,0,0,2,0,3,0,0",
      "Olga,olga@example.com,Standard,100,23,0,0,8,0,3,0,12",
    ]
  })
}

test "someone who is disabled can have a course accepted and a share set, and is on Team once enabled" {
  play(() => {
    Firm { olga, bo, .. } = Firm()
    id = handed_in(bo.client, "Ladders", 5, on: "2026-01-05")
    _ = olga.client.send(Server.people.set_disabled(bo.id, true))
    tab = olga.client.open_tab("/check")
    expect tab.texts(css(".row-link")) == ["Ladders"]
    accept_for(olga.client, id, [safety])
    assign(olga.client, bo.id, 2026, share: 50)
    tab.visit("/team?year=2026")
    expect tab.texts(css("tbody .name")) == ["Admin", "Ann", "Olga"]

    _ = olga.client.send(Server.people.set_disabled(bo.id, false))
    tab.reload()
    expect tab.texts(css("tbody tr"))[2]
      == "B Bo bo@example.com Standard 50% share 4 of 4 0 of 2 0 of 6 8 0 Short"
    tab.click(css(".name", text: "Bo"))
    expect tab.texts(css(".stats dd")) == ["4 of 12", "8", "0", "1"]
  })
}

test "the overview can be filtered by group, whatever it's called, and by who is exempt" {
  play(() => {
    Firm { admin, olga, bo, .. } = Firm()
    var wanted = firm_with_office()
    wanted.groups[0].name = each("Office", "=Desk, 2:a; b|c ")
    set_year(olga.client, 2026, wanted)
    assign(olga.client, admin.id, 2026, share: 0)
    assign(olga.client, bo.id, 2026, group: office)
    tab = olga.client.open_tab("/team?year=2026")
    (filter, choice, left) =
      each(("Group", wanted.groups[0].name.trim(), "Bo"), ("Progress", "Exempt", "Admin"))
    tab.click("Filter by {filter}")
    tab.click(choice)
    expect tab.texts(css("tbody .name")) == [left]
    tab.click("Download")
    lines = tab.downloads()[0].text().lines()
    expect lines.size == 2 and not lines[1].contains("\"=")
  })
}

test "an officer picks several people and puts them in a group, unless she's one of them" {
  play(() => {
    Firm { olga, ann, bo, .. } = Firm()
    assign(olga.client, ann.id, 2026, share: 50)
    reduction = ann.terms(2026).reduction
    tab = olga.client.open_tab("/team?year=2026")
    for name in ["Ann", "Bo", "Olga"] { tab.click("Select {name}") }
    tab.click("Put 3 people in a group")
    tab.click("Office")
    expect tab.has_text(css("body"), "Another officer has to set your own group and share.")
    expect [ann, bo, olga].all(it => it.terms(2026).group is none)

    tab.click("Select Olga")
    tab.click("Put 2 people in a group")
    tab.click("Office")
    expect tab.texts(css("td.group")) == ["Standard", "Office 50% share", "Office", "Standard"]
    expect ann.terms(2026).reduction == reduction
      and tab.is_visible("Moved 2 people.")
      and tab.count(css("tbody :checked")) == 0

    tab.click("Select Bo")
    tab.click("Put 1 person in a group")
    tab.click(css("[role=menuitem]", text: "Standard"))
    expect bo.terms(2026).group is none and ann.terms(2026).group == office
  })
}

test "nobody is moved if one of them has changed since they were picked, until she tries again" {
  play(() => {
    Firm { admin, olga, ann, bo } = Firm()
    tab = olga.client.open_tab("/team?year=2026")
    for name in ["Ann", "Bo"] { tab.click("Select {name}") }
    assign(admin.client, bo.id, 2026, share: 50)
    wait(each(0s, 15s))
    tab.click("Put 2 people in a group")
    tab.click("Office")
    expect tab.has_text(css("body"), "Nobody was moved") and ann.terms(2026).group is none
    expect tab.texts(css("td.group"))[2] == "Standard 50% share"
    tab.click("Put 2 people in a group")
    tab.click("Office")
    expect tab.texts(css("td.group")) == ["Standard", "Office", "Office 50% share", "Standard"]
  })
}

test "putting people in a group stops another officer's save for just those whose group changed" {
  play(() => {
    Firm { admin, olga, ann, bo } = Firm()
    assign(olga.client, ann.id, 2026, group: office)
    records = [ann.id, bo.id].map(id => admin.client.open_tab("/team/{id}?year=2026"))
    for record in records {
      record.type("Their share, in percent", "80")
      record.type("Reason, for a share below 100", "Leave")
    }

    tab = olga.client.open_tab("/team?year=2026")
    for name in ["Ann", "Bo"] { tab.click("Select {name}") }
    tab.click("Put 2 people in a group")
    tab.click(css("[role=menuitem]", text: "Office"))
    expect tab.is_visible("Moved 2 people.")

    wait(each(0s, 15s))
    for record in records { record.click("Save") }
    expect ann.terms(2026).group == office and ann.terms(2026).share() == 80
    expect records[1].has_text(css("form"), "changed")
    expect bo.terms(2026).group == office and bo.terms(2026).share() == 100
  })
}

test "people who were picked in one year aren't in the next" {
  play(() => {
    Firm { olga, .. } = Firm()
    set_year(olga.client, 2027, firm_with_office())
    tab = olga.client.open_tab("/team?year=2026")
    tab.click("Select Ann")
    tab.click("Next year")
    expect tab.count(css("tbody :checked")) == 0 and not tab.is_visible("Put 1 person in a group")
  })
}

test "someone whose invitation is withdrawn after they're picked doesn't keep the rest from moving" {
  play(() => {
    Firm { admin, olga, ann, .. } = Firm()
    (cy, _) = send_invitation(admin.client, "cy")
    tab = olga.client.open_tab("/team?year=2026")
    for name in ["Ann", "cy"] { tab.click("Select {name}") }
    admin.client.send(Server.people.withdraw(cy))
    wait(15s)
    tab.click("Put 1 person in a group")
    tab.click("Office")
    expect ann.terms(2026).group == office
  })
}
