import tasks
import test_tabs { BrowserTab, css }
import server/scenarios { TestClient, anonymous, becomes_true, kill, start, wait }
import ./assigning { Choice }
import ./helpers {
  Employee, Firm, assign, confirming, expect_question_scrolls, firm_with_office, group_of, invited,
  office, play, saved_groups, send_invitation, set_year, unconfirmed, version_of,
}
import ./people
import ./records
import ./subjects { Requirements }
import ./team

with scenarios

const yard = 5

fn firm_with_yard() -> Requirements {
  var wanted = firm_with_office()
  wanted.groups.push(group_of(yard, "Yard", [16, none, none]))
  wanted
}

// The firm, with Cy and Di too. In 2026, Ann and Bo are in Office, Ann has a share of 50, and Cy is
// in Yard. 2027 has the same groups, with nobody in them.
data GroupedFirm {
  admin: Employee,
  olga: Employee,
  ann: Employee,
  bo: Employee,
  cy: Employee,
  di: Employee,
}

fn GroupedFirm.new() -> GroupedFirm {
  Firm { admin, olga, ann, bo } = Firm()
  (di, cy) = (Employee("Di"), Employee("Cy"))
  for year in 2026..=2027 { set_year(olga.client, year, firm_with_yard()) }
  assign(olga.client, ann.id, 2026, group: office, share: 50)
  assign(olga.client, bo.id, 2026, group: office)
  assign(olga.client, cy.id, 2026, group: yard)
  GroupedFirm { admin, olga, ann, bo, cy, di }
}

fn outcomes(officer: TestClient, year: Year = 2027) -> List<(Text, Outcome)> {
  officer.send(Server.regrouping.plan(year)).people
    .sorted_by(it => it.name[..])
    .map(it => (it.name, it.outcome))
}

test "the plan is for those on Team who were in an added group, and are in Standard now" {
  play(() => {
    GroupedFirm { admin, olga, bo, cy, di, .. } = GroupedFirm()
    expect outcomes(olga.client)
      == [("Ann", :goes(office)), ("Bo", :goes(office)), ("Cy", :goes(yard))]
    expect outcomes(olga.client, year: 2026).is_empty()
      and outcomes(olga.client, year: 2000).is_empty()
    expect outcomes(olga.client, year: 2028).is_empty()

    _ = admin.client.send(Server.people.set_disabled(bo.id, true))
    assign(admin.client, cy.id, 2027, group: office)
    assign(admin.client, di.id, 2026, share: 50)
    assign(admin.client, send_invitation(admin.client, "ed").0, 2026, group: yard)
    expect outcomes(olga.client) == [("Ann", :goes(office)), ("ed", :goes(yard))]
    expect outcomes(di.client) fails e and e.kind is :forbidden
  })
}

test "groups are matched by names that would count as repeats, and never by their ids" {
  play(() => {
    GroupedFirm { olga, .. } = GroupedFirm()
    var wanted = firm_with_yard()
    wanted.groups[0].name = each("YARD", " yard ", "Ya\u{ad}rd")
    wanted.groups[1].name = "Offices"
    set_year(olga.client, 2027, wanted)
    expect outcomes(olga.client)
      == [("Ann", :no_such_group), ("Bo", :no_such_group), ("Cy", :goes(office))]
  })
}

test "a group in Turkish capitals is last year's namesake, and a year can't have both" {
  play(() => {
    firm = GroupedFirm()
    var wanted = firm_with_yard()
    for (year, name) in [(2026, "Satış"), (2027, "SATIŞ")] {
      wanted.groups[0].name = name
      set_year(firm.olga.client, year, wanted)
    }

    expect outcomes(firm.olga.client)[1] == ("Bo", :goes(office))
    firm.olga.client.send(confirming(firm.olga.client, 2027))
    expect firm.groups() == as_before

    wanted.groups[1].name = "Satış"
    expect set_year(firm.olga.client, 2027, wanted) fails e
      and e.message == "That group is already in the list."
  })
}

test "an officer's own plan leaves her in Standard, and another's moves her" {
  play(() => {
    GroupedFirm { admin, olga, .. } = GroupedFirm()
    assign(admin.client, olga.id, 2026, group: yard)
    expect outcomes(olga.client)[3] == ("Olga", :needs_another_officer)
    expect outcomes(admin.client)[3] == ("Olga", :goes(yard))
    set_year(admin.client, 2027, firm_with_office())
    expect outcomes(olga.client)[3] == ("Olga", :no_such_group)
  })
}

// ## Confirming

// Ann's, Bo's and Cy's.
fn GroupedFirm.groups(self) -> List<Int?> { [@ann, @bo, @cy].map(it => it.terms(2027).group) }

const as_before: List<Int?> = [office, office, yard]
const in_standard: List<Int?> = [none, none, none]

test "confirming moves all of them or none, whatever fails" {
  play(() => {
    firm = GroupedFirm()
    all_three = confirming(firm.olga.client, 2027)
    reply = simulate(() => firm.olga.client.post_call(all_three))
    expect firm.groups() == as_before
      or (firm.groups() == in_standard and reply.end is not :status(200))
  })
}

test "confirming is refused if one of them has changed, even back, or their group or invitation has gone" {
  play(() => {
    firm = GroupedFirm()
    (admin, cy) = (firm.admin.client, firm.cy.id)
    (ed, _) = send_invitation(admin, "ed")
    assign(admin, ed, 2026, group: office)
    assign(admin, cy, 2027, share: 50)
    all_four = confirming(firm.olga.client, 2027)
    change = each(0..6)
    match change {
      0 => assign(admin, cy, 2027, share: 60)
      1 => assign(admin, cy, 2027, share: 50, reason: "Leave")
      2 => assign(admin, cy, 2027, group: office, share: 50)
      3 => {
        assign(admin, cy, 2027, group: office, share: 50)
        assign(admin, cy, 2027, share: 50)
      }
      4 => set_year(admin, 2027, firm_with_office())
      else => admin.send(Server.people.withdraw(ed))
    }

    why = match change {
      0..=3 => "someone's group or share has changed"
      4 => "one of those groups has been removed"
      else => "someone's invitation has been removed"
    }

    before = firm.groups()
    expect firm.olga.client.send(all_four) fails e
      and e.message.starts_with("Nobody was moved, since {why}")
    expect firm.groups() == before
  })
}

test "other changes don't stop it, and it moves just those who were listed" {
  play(() => {
    firm = GroupedFirm()
    GroupedFirm { admin, olga, ann, cy, di, .. } = firm
    all_three = confirming(olga.client, 2027)
    var renamed = firm_with_yard()
    renamed.groups[0].name = "Desk"
    set_year(admin.client, 2027, renamed)
    assign(admin.client, ann.id, 2026, group: yard)
    assign(admin.client, di.id, 2026, group: yard)
    assign(admin.client, di.id, 2027, share: 50)
    _ = admin.client.send(Server.people.set_disabled(cy.id, true))
    olga.client.send(all_three)
    groups = [ann, firm.bo, cy, di].map(
      it => olga.client.send(Server.records.of_year(it.id, 2027)).terms.group
    )
    expect groups == as_before + [none]
  })
}

test "a made-up list can't move the officer herself or anyone in an added group, and staff's moves nobody" {
  play(() => {
    firm = GroupedFirm()
    GroupedFirm { admin, olga, ann, bo, di, .. } = firm
    assign(admin.client, bo.id, 2027, group: yard)
    anns = Move { person: ann.id, revision: 0, group: office }
    for (second, message) in [
      (Move { ..anns, person: olga.id }, "Another officer has to set your own"),
      (Move { ..anns, person: bo.id, revision: 1 }, "already in a group"),
      (Move { ..anns, group: yard }, "already in a group"),
    ] {
      expect olga.client.send(Server.regrouping.confirm(2027, Seen.of([anns, second]))) fails e
        and e.message.contains(message)
    }

    lists: [List<Move>] = [[], [anns], [Move { ..anns, person: "nobody" }]]
    for moves in lists {
      expect di.client.send(Server.regrouping.confirm(2027, Seen.of(moves))) fails e
        and e.kind is :forbidden
    }

    expect firm.groups() == [none, yard, none] and olga.terms(2027).group is none
  })
}

test "if two officers confirm just as a group is removed and someone is moved by hand, nothing is lost" {
  play(() => {
    (firm, (pat, _)) = (GroupedFirm(), invited("pat", :officer))
    (olga, admin) = (firm.olga.client, firm.admin.client)
    (hers, his) = (confirming(olga, 2027), confirming(admin, 2027))
    by_hand = Server.assigning.set(Seen.of(version_of(pat, firm.cy.id, 2027)), Choice {
      group: office,
      share: 50,
      reason: "Leave",
    })

    removing = unconfirmed(2027, calls.Edit.of(firm_with_yard(), firm_with_office()))
    simulate(only: [], () => {
      worked = tasks.map_index(4, i => match i {
        0 => olga.post_call(hers).status() == 200
        1 => admin.post_call(his).status() == 200
        2 => pat.post_call(by_hand).status() == 200
        else => pat.post_call(removing).status() == 200
      })

      // Either confirmation shuts out all the rest, and either of the last two shuts out both.
      if worked[0] or worked[1] {
        expect worked.count(it => it) == 1 and firm.groups() == as_before
      } else {
        expect worked[2] and worked[3] and firm.groups() == [none, none, office]
      }

      expect (firm.cy.terms(2027).share() == 50) == worked[2]
      expect (saved_groups(admin, 2027).size == 1) == worked[3]
    })
  })
}

// ## On Team

const button = "Use 2026's groups"

// Olga's.
fn GroupedFirm.open_team(self) -> BrowserTab { @olga.client.open_tab("/team?year=2027") }

fn missing(tab: BrowserTab) -> Text { tab.texts(css(".stats dd"))[1] }

// The question's headings, each followed by its names.
fn listed(tab: BrowserTab) -> List<Text> { tab.texts(css("dialog h3, dialog .name")) }

fn needs(person: Employee) -> List<Int> {
  person.client.send(Server.records.of_year(none, 2027)).standing.subjects.map(it => it.required)
}

test "an officer is shown who would go where, cancels, confirms, and then has nobody to move"
    with test_tabs {
  play(() => {
    firm = GroupedFirm()
    GroupedFirm { olga, ann, bo, cy, .. } = firm
    year_before = olga.client.send(Server.team.of_year(2026))
    tab = firm.open_team()
    expect missing(tab) == "138"
    tab.click(button)
    expect listed(tab) == ["To Office 2", "Ann", "Bo", "To Yard 1", "Cy"]
    expect tab.is_visible("3 people would move, and no share would change.")
      and tab.has_text(css("dialog"), "bo@example.com")
    if each(false, true) { tab.press("escape") } else { tab.click("Cancel") }
    expect tab.count(css("dialog")) == 0 and missing(tab) == "138" and firm.groups() == in_standard

    tab.click(button)
    tab.click("Move 3 people")
    expect tab.is_visible("Moved 3 people.")
      and tab.count(css("dialog")) == 0
      and missing(tab) == "110"
    kill()
    start([])
    tab.reload()
    expect missing(tab) == "110" and ann.terms(2027).share() == 100
    expect [ann, bo, cy].map(it => needs(it).sum()) == [5, 5, 31]
    expect olga.client.send(Server.team.of_year(2026)) == year_before

    tab.click(button)
    expect tab.is_visible("There's nobody to move") and tab.texts(css("dialog button")) == ["Close"]
    expect listed(tab).is_empty()
  })
}

test "someone who already has a group stays in it, and a share keeps its reason and its setter"
    with test_tabs {
  play(() => {
    firm = GroupedFirm()
    GroupedFirm { admin, bo, cy, .. } = firm
    assign(admin.client, bo.id, 2027, group: yard)
    assign(admin.client, cy.id, 2027, share: 50, reason: "Leave")
    leave = cy.terms(2027).reduction
    wait(25h)
    tab = firm.open_team()
    tab.click(button)
    expect listed(tab) == ["To Office 1", "Ann", "To Yard 1", "Cy"]
    tab.click("Move 2 people")
    expect firm.groups() == [office, yard, yard]
      and needs(cy) == [8, 2, 6]
      and missing(tab) == "121"
    expect cy.terms(2027).reduction == leave
    tab.visit("/team/{cy.id}?year=2027")
    expect tab.has_text(css(".terms"), "Admin, Mar 1, 2027")
      and tab.has_text(css(".terms"), "Leave")
  })
}

test "those whose group has no namesake are named as staying, even with nobody to move"
    with test_tabs {
  play(() => {
    firm = GroupedFirm()
    var wanted = firm_with_office()
    wanted.groups[0].name = "Desk"
    wanted.groups.push(group_of(9, "YARD", [10, none, none]))
    set_year(firm.admin.client, 2027, wanted)
    tab = firm.open_team()
    staying: List<Text> = ["Staying in Standard, since 2027 has no Office 2", "Ann", "Bo"]
    tab.click(button)
    expect listed(tab) == ["To YARD 1", "Cy"] + staying
    expect tab.is_visible(
      "1 person would move, and no share would change. 2 people would stay in Standard."
    )
    tab.click("Move 1 person")
    expect tab.is_visible("Moved 1 person.")
      and firm.groups() == [none, none, 9]
      and needs(firm.cy).sum() == 25
    expect saved_groups(firm.admin.client, 2027).size == 2

    tab.click(button)
    expect tab.is_visible("There's nobody to move") and listed(tab) == staying
  })
}

test "it takes in the invited and leaves out the disabled, whoever is searched for or picked"
    with test_tabs {
  play(() => {
    firm = GroupedFirm()
    GroupedFirm { admin, olga, bo, di, .. } = firm
    _ = admin.client.send(Server.people.set_disabled(bo.id, true))
    (ed, _) = send_invitation(admin.client, "ed")
    assign(admin.client, ed, 2026, group: yard)
    tab = firm.open_team()
    tab.type("Search", "di@")
    wait(2s)
    expect tab.texts(css("tbody .name")) == ["Di"]
    tab.click("Select Di")
    tab.click(button)
    expect listed(tab) == ["To Office 1", "Ann", "To Yard 2", "Cy", "ed"]
    tab.click("Move 3 people")
    groups = [firm.ann.id, bo.id, firm.cy.id, di.id, ed].map(
      id => olga.client.send(Server.records.of_year(id, 2027)).terms.group
    )
    expect groups == [office, none, yard, none, yard]
  })
}

test "a change while the question is open stops it, and the next press asks afresh" with test_tabs {
  play(() => {
    (firm, is_removed) = (GroupedFirm(), each(false, true))
    tab = firm.open_team()
    tab.click(button)
    if is_removed {
      set_year(firm.admin.client, 2027, firm_with_office())
    } else {
      assign(firm.admin.client, firm.bo.id, 2027, share: 80)
    }

    wait(each(0s, 15s))
    tab.click("Move 3 people")
    expect tab.has_text(css("body"), "Nobody was moved") and firm.groups() == in_standard
    tab.click(button)
    if is_removed {
      expect listed(tab)
        == ["To Office 2", "Ann", "Bo", "Staying in Standard, since 2027 has no Yard 1", "Cy"]
      tab.click("Move 2 people")
      expect firm.groups() == [office, office, none]
    } else {
      tab.click("Move 3 people")
      expect firm.groups() == as_before and needs(firm.bo) == [2, 3, 0]
    }
  })
}

test "the button needs subjects this year and a group the year before, and is only for officers"
    with test_tabs {
  play(() => {
    firm = GroupedFirm()
    for year in [2026, 2028] {
      tab = firm.olga.client.open_tab("/team?year={year}")
      expect tab.is_visible("Where everyone stands in {year}.")
        and not tab.screen().contains("'s groups")
    }

    set_year(firm.admin.client, 2027, Requirements { ..firm_with_yard(), groups: [] })
    expect firm.open_team().is_visible(button)
    expect not firm.di.client.open_tab("/team?year=2027").is_visible(button)
    expect anonymous().send(Server.regrouping.plan(2027)) fails e and e.kind is :signed_out
  })
}

test "an officer who was in a group is told why she stays, and the rest move though a reply is lost"
    with test_tabs {
  play(() => {
    firm = GroupedFirm()
    assign(firm.admin.client, firm.olga.id, 2026, group: office)
    tab = firm.open_team()
    tab.click(button)
    expect listed(tab)[5..]
      == ["Staying in Standard, since another officer has to set your own group 1", "Olga"]
    tab.set_network(:lost_reply(1))
    tab.click("Move 3 people")
    expect becomes_true(45s, () => tab.is_visible("Moved 3 people."))
    expect firm.groups() == as_before and firm.olga.terms(2027).group is none
  })
}

test "one year's question isn't asked over another's Team" with test_tabs {
  play(() => {
    firm = GroupedFirm()
    set_year(firm.admin.client, 2028, firm_with_yard())
    tab = firm.olga.client.open_tab("/team?year=2028")
    tab.click("Previous year")
    if each(false, true) { tab.set_network(:late_request(5s), only: "regrouping/plan") }
    tab.click(button)
    tab.back()
    wait(15s)
    expect tab.is_visible("Use 2027's groups") and tab.count(css("dialog")) == 0
  })
}

test "she's told how it went, even if she leaves while it's on its way" with test_tabs {
  play(() => {
    (firm, is_refused) = (GroupedFirm(), each(false, true))
    tab = firm.open_team()
    tab.click(button)
    if is_refused { assign(firm.admin.client, firm.bo.id, 2027, share: 80) }
    tab.set_network(:lost_request(2))
    tab.click("Move 3 people")
    expect tab.count(css("dialog")) == 0 and firm.groups() == in_standard
    tab.click(each("Previous year", "My record"))
    told = if is_refused { "Nobody was moved" } else { "Moved 3 people." }
    expect becomes_true(15s, () => tab.has_text(css("body"), told))
    expect firm.groups() == if is_refused { in_standard } else { as_before }
  })
}

test "hundreds of names scroll between the totals and the buttons, however long they are"
    with test_tabs {
  set_time_limit(5m)
  play(() => {
    firm = GroupedFirm()
    admin = firm.admin.client
    var wanted = firm_with_yard()
    wanted.groups[1].name = "W".repeat(40)
    set_year(admin, 2026, wanted)
    for n in 0..300 {
      (name, address) = if n == 0 {
        ("W".repeat(100), "w".repeat(64))
      } else {
        ("Guest {n}", "guest{n}")
      }

      admin.send(Server.people.invite(name, "{address}@example.com", :staff))
    }

    guests = admin.send(Server.team.of_year(2026)).people
      .filter(it => it.name.size > 5)
      .map(it => it.version)
    admin.send(Server.assigning.put_in_group(Seen.of(guests), office))
    tab = firm.open_team()
    tab.click(button)
    expect tab.count(css("dialog li")) == 303
    expect_question_scrolls(tab, [css("dialog .name", text: "Cy")])
    tab.click("Move 302 people")
    expect tab.is_visible("Moved 302 people.")
  })
}
