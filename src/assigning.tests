import server/scenarios { TestClient, wait }
import ./account { signed_in }
import ./checking { accept_for }
import ./courses { handed_in }
import ./main { play }
import ./people { invited, send_invitation }
import ./records
import ./requirements { office, safety, set_year, technical, with_office }
import ./subjects { Requirements }
import ./roles

with scenarios

pub data Member { client: TestClient, id: Text }

// Where each of the cases about groups and shares starts. Only Ann has courses, and nobody is in
// Office.
pub data Firm { admin: Member, olga: Member, ann: Member, bo: Member }

pub fn Firm.new() -> Firm {
  admin = signed_in("admin")
  admin_id = admin.send(Server.people.list())[0].id
  firm = Firm {
    admin: Member { client: admin, id: admin_id },
    olga: Member("Olga", :officer),
    ann: Member("Ann", :staff),
    bo: Member("Bo", :staff),
  }

  (olga, ann) = (firm.olga.client, firm.ann.client)
  set_year(olga, 2026, with_office())
  accept_for(olga, handed_in(ann, "Site work", 6, on: "2026-01-10"), [safety, technical])
  accept_for(olga, handed_in(ann, "First aid", 5, on: "2026-02-10"), [safety])
  firm
}

fn Member.new(name: Str, role: roles.Role) -> Member {
  (client, id) = invited(name.lower_ascii(), role)
  _ = client.send(Server.account.rename(calls.Edit.of(client.send(Server.account.my_name()), name)))
  Member { client, id }
}

pub fn version_of(viewer: TestClient, person: Str, year: Year = 2026) -> Version {
  viewer.send(Server.records.of_year(person, year)).version
}

pub fn assign(
  officer: TestClient,
  person: Str,
  group: Int? = none,
  share: Share = 100,
  reason: Reason? = "Started in July",
  year: Year = 2026,
) {
  seen = Seen.of(version_of(officer, person, year: year))
  officer.send(Server.assigning.set(seen, Choice { group, share, reason }))
}

pub fn Member.terms(self, year: Year = 2026) -> Terms {
  @client.send(Server.records.of_year(none, year)).terms
}

test "only an officer sets a group or a share, and never their own" {
  play(() => {
    Firm { admin, olga, ann, bo } = Firm()
    choice = each(
      Choice { group: office, share: 100, reason: none },
      Choice { group: none, share: 50, reason: "Leave" },
    )
    for (setter, person) in [(ann, ann), (ann, bo), (olga, olga), (admin, admin)] {
      seen = Seen.of(version_of(admin.client, person.id))
      expect setter.client.send(Server.assigning.set(seen, choice)) fails e and e.kind is :forbidden
      expect person.terms() == Terms {}
    }

    for (setter, person) in [(admin, olga), (olga, admin)] {
      setter.client.send(Server.assigning.set(Seen.of(version_of(admin.client, person.id)), choice))
      expect person.terms().group == choice.group and person.terms().share() == choice.share
    }

    nobody = Seen.of(Version { person: "nobody", year: 2026, revision: 0 })
    expect olga.client.send(Server.assigning.set(nobody, choice)) fails e and e.kind is :not_found
  })
}

test "a share below 100 needs a reason, and keeps its setter until it or the reason changes" {
  play(() => {
    Firm { admin, olga, ann, .. } = Firm()
    reasons: [Reason?] = [none, "\u{ad}"]
    for reason in reasons {
      expect assign(olga.client, ann.id, share: 50, reason: reason) fails e and e.field == "reason"
    }

    assign(olga.client, ann.id, share: 50)
    first = ann.terms().reduction
    expect first?.set_by == "Olga" and first?.reason == "Started in July"
    wait(1h)
    assign(admin.client, ann.id, group: office, share: 50)
    expect ann.terms().reduction == first

    (share, reason) = each((51, "Started in July"), (50, "Leave"))
    assign(admin.client, ann.id, share: share, reason: reason)
    expect ann.terms().reduction?.set_by == "Admin"
      and ann.terms().reduction?.set_at != first?.set_at
    assign(olga.client, ann.id, share: 100, reason: reason)
    expect ann.terms().reduction is none
  })
}

test "a change is refused if the terms have changed since they were seen, even if they changed back" {
  play(() => {
    Firm { admin, olga, ann, .. } = Firm()
    assign(admin.client, ann.id, share: 50)
    seen = Seen.of(version_of(olga.client, ann.id))
    (group, share, reason) = each(
      (some(office), 50, "Started in July"),
      (none, 60, "Started in July"),
      (none, 50, "Leave"),
    )
    assign(admin.client, ann.id, group: group, share: share, reason: reason)
    if each(false, true) { assign(admin.client, ann.id, share: 50) }
    before = ann.terms()
    expect olga.client.send(Server.assigning.set(seen, Choice {
      group: none,
      share: 80,
      reason: "Mine",
    })) fails e and e.code == "changed_elsewhere"

    expect ann.terms() == before
  })
}

test "a save that changed nothing, or was for another year, stops nobody" {
  play(() => {
    Firm { admin, olga, ann, .. } = Firm()
    assign(admin.client, ann.id, share: 50)
    seen = Seen.of(version_of(olga.client, ann.id))
    assign(admin.client, ann.id, share: 50, year: each(2026, 2027))
    olga.client.send(Server.assigning.set(seen, Choice { group: none, share: 80, reason: "Mine" }))
    expect ann.terms().share() == 80
  })
}

fn without_office() -> Requirements { Requirements { ..with_office(), groups: [] } }

test "a group can't be removed while anyone is in it, even someone disabled, nor joined after" {
  play(() => {
    Firm { olga, bo, .. } = Firm()
    set_year(olga.client, 2027, with_office())
    assign(olga.client, bo.id, group: office)
    if each(false, true) {
      _ = olga.client.send(Server.people.set_disabled(bo.id, true))
    }

    expect set_year(olga.client, 2026, without_office()) fails e
      and e.message
        == "Office can't be removed, since Bo is in it. Move them to another group first."

    set_year(olga.client, 2027, without_office())
    expect assign(olga.client, bo.id, group: office, year: 2027) fails e and e.field == "group"
    assign(olga.client, bo.id, share: 50)
    set_year(olga.client, 2026, without_office())
  })
}

test "however an invitation is removed, that person's terms go too, for every year" {
  play(() => {
    Firm { admin, olga, ann, .. } = Firm()
    set_year(olga.client, 2027, with_office())
    (cy, _) = send_invitation(olga.client, "cy")
    for year in 2026..=2027 {
      assign(olga.client, cy, group: office, share: 50, year: year)
    }

    assign(olga.client, ann.id, share: 50)
    expect set_year(olga.client, 2026, without_office()) fails e
      and e.message.contains("cy is in it")

    match each(0, 1, 2) {
      0 => admin.client.send(Server.people.withdraw(cy))
      1 => expect admin.client.send(Server.people.set_disabled(olga.id, true)) == 1
      else => expect admin.client.send(Server.people.set_role(olga.id, :staff)) == 1
    }

    for year in 2026..=2027 { set_year(admin.client, year, without_office()) }
    expect ann.terms().share() == 50
  })
}
