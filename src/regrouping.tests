import tasks
import server/scenarios { TestClient }
import ./account { signed_in }
import ./assigning { Choice, assign, version_of }
import ./main { play }
import ./people { invited, send_invitation }
import ./requirements { group_of, office, saved_groups, set_year, unconfirmed, with_office }
import ./subjects { Requirements }
import ./records

with scenarios

const yard = 5

fn with_yard() -> Requirements {
  var wanted = with_office()
  wanted.groups.push(group_of(yard, "Yard", [16, none, none]))
  wanted
}

// Where each case starts. In 2026, Ann and Bo are in Office, Ann has a share of 50, and Cy is in
// Yard. 2027 has the same groups, with nobody in them.
data Firm {
  admin: assigning.Member,
  olga: assigning.Member,
  ann: assigning.Member,
  bo: assigning.Member,
  cy: assigning.Member,
  di: assigning.Member,
}

fn Firm.new() -> Firm {
  admin = signed_in("admin")
  admin_id = admin.send(Server.people.list())[0].id

  // They join out of order, so that an unsorted list would show.
  firm = Firm {
    admin: assigning.Member { client: admin, id: admin_id },
    olga: assigning.Member("Olga", :officer),
    di: assigning.Member("Di", :staff),
    cy: assigning.Member("Cy", :staff),
    bo: assigning.Member("Bo", :staff),
    ann: assigning.Member("Ann", :staff),
  }

  for year in 2026..=2027 { set_year(firm.olga.client, year, with_yard()) }
  assign(firm.olga.client, firm.ann.id, group: office, share: 50)
  assign(firm.olga.client, firm.bo.id, group: office)
  assign(firm.olga.client, firm.cy.id, group: yard)
  firm
}

fn outcomes(officer: TestClient, year: Year = 2027) -> List<(Text, Outcome)> {
  officer.send(Server.regrouping.plan(year)).people
    .sorted_by(it => it.name[..])
    .map(it => (it.name, it.outcome))
}

test "the plan is for those on Team who were in an added group, and are in Standard now" {
  play(() => {
    Firm { admin, olga, bo, cy, di, .. } = Firm()
    expect outcomes(olga.client)
      == [("Ann", :goes(office)), ("Bo", :goes(office)), ("Cy", :goes(yard))]
    expect outcomes(olga.client, year: 2026).is_empty()
      and outcomes(olga.client, year: 2000).is_empty()
    expect outcomes(olga.client, year: 2028).is_empty()

    _ = admin.client.send(Server.people.set_disabled(bo.id, true))
    assign(admin.client, cy.id, group: office, year: 2027)
    assign(admin.client, di.id, share: 50)
    assign(admin.client, send_invitation(admin.client, "ed").0, group: yard)
    expect outcomes(olga.client) == [("Ann", :goes(office)), ("ed", :goes(yard))]
    expect outcomes(di.client) fails e and e.kind is :forbidden
  })
}

test "groups are matched by names that would count as repeats, and never by their ids" {
  play(() => {
    Firm { olga, .. } = Firm()
    var wanted = with_yard()
    wanted.groups[0].name = each("YARD", " yard ", "Ya\u{ad}rd")
    wanted.groups[1].name = "Offices"
    set_year(olga.client, 2027, wanted)
    expect outcomes(olga.client)
      == [("Ann", :no_such_group), ("Bo", :no_such_group), ("Cy", :goes(office))]
  })
}

test "an officer's own plan leaves her in Standard, and another's moves her" {
  play(() => {
    Firm { admin, olga, .. } = Firm()
    assign(admin.client, olga.id, group: yard)
    expect outcomes(olga.client)[3] == ("Olga", :needs_another_officer)
    expect outcomes(admin.client)[3] == ("Olga", :goes(yard))
    set_year(admin.client, 2027, with_office())
    expect outcomes(olga.client)[3] == ("Olga", :no_such_group)
  })
}

// ## Confirming

// The call that would confirm the plan as it is now.
pub fn confirming(officer: TestClient, year: Year = 2027) -> calls.ExportCall<()> {
  moves = officer.send(Server.regrouping.plan(year)).people.filter_map(it => {
    :goes(group) = it.outcome else return none
    some(Move { person: it.id, revision: it.revision, group })
  })

  Server.regrouping.confirm(year, Seen.of(moves))
}

// Ann's, Bo's and Cy's.
fn Firm.groups(self) -> List<Int?> { [@ann, @bo, @cy].map(it => it.terms(year: 2027).group) }

const as_before: List<Int?> = [office, office, yard]
const in_standard: List<Int?> = [none, none, none]

test "confirming moves all of them or none, whatever fails" {
  play(() => {
    firm = Firm()
    all_three = confirming(firm.olga.client)
    reply = simulate(() => firm.olga.client.post_call(all_three))
    expect firm.groups() == as_before
      or (firm.groups() == in_standard and reply.end is not :status(200))
  })
}

test "confirming is refused if one of them has changed, even back, or their group or invitation has gone" {
  play(() => {
    firm = Firm()
    (admin, cy) = (firm.admin.client, firm.cy.id)
    (ed, _) = send_invitation(admin, "ed")
    assign(admin, ed, group: office)
    assign(admin, cy, share: 50, year: 2027)
    all_four = confirming(firm.olga.client)
    change = each(0..6)
    match change {
      0 => assign(admin, cy, share: 60, year: 2027)
      1 => assign(admin, cy, share: 50, reason: "Leave", year: 2027)
      2 => assign(admin, cy, group: office, share: 50, year: 2027)
      3 => {
        assign(admin, cy, group: office, share: 50, year: 2027)
        assign(admin, cy, share: 50, year: 2027)
      }
      4 => set_year(admin, 2027, with_office())
      else => admin.send(Server.people.withdraw(ed))
    }

    why = match change {
      0..=3 => "someone's group or share has changed"
      4 => "one of those groups has been removed"
      else => "someone's invitation has been removed"
    }

    before = firm.groups()
    expect firm.olga.client.send(all_four) fails e
      and e.message.starts_with("Nobody was moved, since {why}")
    expect firm.groups() == before
  })
}

test "other changes don't stop it, and it moves just those who were listed" {
  play(() => {
    firm = Firm()
    Firm { admin, olga, ann, cy, di, .. } = firm
    all_three = confirming(olga.client)
    var renamed = with_yard()
    renamed.groups[0].name = "Desk"
    set_year(admin.client, 2027, renamed)
    assign(admin.client, ann.id, group: yard)
    assign(admin.client, di.id, group: yard)
    assign(admin.client, di.id, share: 50, year: 2027)
    _ = admin.client.send(Server.people.set_disabled(cy.id, true))
    olga.client.send(all_three)
    groups = [ann, firm.bo, cy, di].map(
      it => olga.client.send(Server.records.of_year(it.id, 2027)).terms.group
    )
    expect groups == as_before + [none]
  })
}

test "a made-up list can't move the officer herself or anyone in an added group, and staff's moves nobody" {
  play(() => {
    firm = Firm()
    Firm { admin, olga, ann, bo, di, .. } = firm
    assign(admin.client, bo.id, group: yard, year: 2027)
    anns = Move { person: ann.id, revision: 0, group: office }
    for (second, message) in [
      (Move { ..anns, person: olga.id }, "Another officer has to set your own"),
      (Move { ..anns, person: bo.id, revision: 1 }, "already in a group"),
      (Move { ..anns, group: yard }, "already in a group"),
    ] {
      expect olga.client.send(Server.regrouping.confirm(2027, Seen.of([anns, second]))) fails e
        and e.message.contains(message)
    }

    lists: [List<Move>] = [[], [anns], [Move { ..anns, person: "nobody" }]]
    for moves in lists {
      expect di.client.send(Server.regrouping.confirm(2027, Seen.of(moves))) fails e
        and e.kind is :forbidden
    }

    expect firm.groups() == [none, yard, none] and olga.terms(year: 2027).group is none
  })
}

test "if two officers confirm just as a group is removed and someone is moved by hand, nothing is lost" {
  play(() => {
    (firm, (pat, _)) = (Firm(), invited("pat", :officer))
    (olga, admin) = (firm.olga.client, firm.admin.client)
    (hers, his) = (confirming(olga), confirming(admin))
    by_hand = Server.assigning.set(Seen.of(version_of(pat, firm.cy.id, year: 2027)), Choice {
      group: office,
      share: 50,
      reason: "Leave",
    })

    removing = unconfirmed(2027, calls.Edit.of(with_yard(), with_office()))
    simulate(only: [], () => {
      worked = tasks.map_index(4, i => match i {
        0 => olga.post_call(hers).status() == 200
        1 => admin.post_call(his).status() == 200
        2 => pat.post_call(by_hand).status() == 200
        else => pat.post_call(removing).status() == 200
      })

      // Either confirmation shuts out all the rest, and either of the last two shuts out both.
      if worked[0] or worked[1] {
        expect worked.count(it => it) == 1 and firm.groups() == as_before
      } else {
        expect worked[2] and worked[3] and firm.groups() == [none, none, office]
      }

      expect (firm.cy.terms(year: 2027).share() == 50) == worked[2]
      expect (saved_groups(admin, 2027).size == 1) == worked[3]
    })
  })
}
