import server/scenarios { TestClient }
import ./account { signed_in }
import ./assigning { assign }
import ./main { play }
import ./people { send_invitation }
import ./requirements { group_of, office, set_year, with_office }
import ./subjects { Requirements }

with scenarios

const yard = 5

fn with_yard() -> Requirements {
  var wanted = with_office()
  wanted.groups.push(group_of(yard, "Yard", [16, none, none]))
  wanted
}

// Where each case starts. In 2026, Ann and Bo are in Office, Ann has a share of 50, and Cy is in
// Yard. 2027 has the same groups, with nobody in them.
data Firm {
  admin: assigning.Member,
  olga: assigning.Member,
  ann: assigning.Member,
  bo: assigning.Member,
  cy: assigning.Member,
  di: assigning.Member,
}

fn Firm.new() -> Firm {
  admin = signed_in("admin")
  admin_id = admin.send(Server.people.list())[0].id

  // They join out of order, so that an unsorted list would show.
  firm = Firm {
    admin: assigning.Member { client: admin, id: admin_id },
    olga: assigning.Member("Olga", :officer),
    di: assigning.Member("Di", :staff),
    cy: assigning.Member("Cy", :staff),
    bo: assigning.Member("Bo", :staff),
    ann: assigning.Member("Ann", :staff),
  }

  for year in 2026..=2027 { set_year(firm.olga.client, year, with_yard()) }
  assign(firm.olga.client, firm.ann.id, group: office, share: 50)
  assign(firm.olga.client, firm.bo.id, group: office)
  assign(firm.olga.client, firm.cy.id, group: yard)
  firm
}

fn outcomes(officer: TestClient, year: Year = 2027) -> List<(Text, Outcome)> {
  officer.send(Server.regrouping.plan(year)).people
    .sorted_by(it => it.name[..])
    .map(it => (it.name, it.outcome))
}

test "the plan is for those on Team who were in an added group, and are in Standard now" {
  play(() => {
    Firm { admin, olga, bo, cy, di, .. } = Firm()
    expect outcomes(olga.client)
      == [("Ann", :goes(office)), ("Bo", :goes(office)), ("Cy", :goes(yard))]
    expect outcomes(olga.client, year: 2026).is_empty()
      and outcomes(olga.client, year: 2000).is_empty()
    expect outcomes(olga.client, year: 2028).is_empty()

    _ = admin.client.send(Server.people.set_disabled(bo.id, true))
    assign(admin.client, cy.id, group: office, year: 2027)
    assign(admin.client, di.id, share: 50)
    assign(admin.client, send_invitation(admin.client, "ed").0, group: yard)
    expect outcomes(olga.client) == [("Ann", :goes(office)), ("ed", :goes(yard))]
    expect outcomes(di.client) fails e and e.kind is :forbidden
  })
}

test "groups are matched by names that would count as repeats, and never by their ids" {
  play(() => {
    Firm { olga, .. } = Firm()
    var wanted = with_yard()
    wanted.groups[0].name = each("YARD", " yard ", "Ya\u{ad}rd")
    wanted.groups[1].name = "Offices"
    set_year(olga.client, 2027, wanted)
    expect outcomes(olga.client)
      == [("Ann", :no_such_group), ("Bo", :no_such_group), ("Cy", :goes(office))]
  })
}

test "an officer's own plan leaves her in Standard, and another's moves her" {
  play(() => {
    Firm { admin, olga, .. } = Firm()
    assign(admin.client, olga.id, group: yard)
    expect outcomes(olga.client)[3] == ("Olga", :needs_another_officer)
    expect outcomes(admin.client)[3] == ("Olga", :goes(yard))
    set_year(admin.client, 2027, with_office())
    expect outcomes(olga.client)[3] == ("Olga", :no_such_group)
  })
}
