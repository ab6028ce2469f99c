// What the tests of several features share. A helper that only one file uses stays in that file.
//
// `Server.FILE.NAME(…)` makes the call that the page would. A client's `send` sends it and returns
// the result, or fails as it would on the page. `post_call` returns the whole reply.
//
// A scene begins on 2027-03-01, and a course that's given no date is from that year. Any other
// helper has to be told its year.
import calls { Edit, Seen }
import test_tabs { BrowserTab, css }
import time
import server/scenarios {
  Checkpoint, TestClient, anonymous, as_user, becomes_true, checkpoint, last_as_reply,
}
import ../share/terms { Share, Terms }
import ../share/texts { Reason, UserName }
import ./account
import ./assigning { Choice, Version }
import ./certificates
import ./checking { Checklist }
import ./course { Details }
import ./courses { ShownCourse }
import ./main
import ./people
import ./records
import ./regrouping { Move }
import ./requirements
import ./reset
import ./roles { Role }
import ./subjects { Group, GroupHours, RequiredHours, Requirements, Subject, Year }

// Runs a scene against the real main, on a simulated network, disk and clock.
pub fn play(scene: fn()) {
  settings: [Str] = [
    "ADMIN_EMAIL=admin@example.com",
    "ADMIN_PASSWORD=a-password",
    "SMTP={scenarios.mail_relay_address("smtp")}",
    "MAIL_FROM=app@example.com",
    "SITE_URL=https://app.example",
  ]

  scenarios.run(main.main, settings: settings, scene)
}

// ## People

fn address_of(name: Str) -> Text { "{name.lower_ascii()}@example.com" }

// The settings in `play` add an admin, who is `signed_in("admin")`.
pub fn signed_in(name: Str) -> TestClient {
  signing_in = Server.account.sign_in(address_of(name), "a-password")
  as_user(name).with_login(anonymous().post_call(signing_in))
}

// Returns someone whom the admin has invited, and their account's id.
pub fn invited(name: Str, role: Role = :staff) -> (TestClient, Text) {
  (id, code) = send_invitation(signed_in("admin"), name, role)
  anonymous().send(Server.reset.set_password(code, "a-password"))
  (signed_in(name), id)
}

pub fn joined(name: Str) -> TestClient { invited(name).0 }

// Returns the new account's id, and the code in its link.
pub fn send_invitation(officer: TestClient, name: Str, role: Role = :staff) -> (Text, Text) {
  since = checkpoint()
  officer.send(Server.people.invite(name, address_of(name), role))
  (id_of(officer, name), mailed_code(name, since))
}

pub fn id_of(officer: TestClient, name: Str) -> Text {
  everyone = officer.send(Server.people.list())
  copy (everyone.first_where(it => it.email == address_of(name)) else panic("not listed")).id
}

// Returns the code in the link that starts the newest mail to them.
pub fn mailed_code(name: Str, since: Checkpoint) -> Text {
  to_them: Text = "MAIL {address_of(name)}"
  expect becomes_true(20s, () => not since.outgoing_calls(to_them).is_empty())
  line = copy last_as_reply(since.outgoing_calls(to_them)).body.lines()[0]
  Text(line.cut('#').1 else panic("that mail has no link"))
}

pub fn sign_in_by_form(tab: BrowserTab, name: Str, password: Str) {
  tab.type("Email", address_of(name))
  tab.type("Password", password)
  tab.click("Sign in")
}

pub fn rename_to(client: TestClient, name: UserName) {
  _ = client.send(Server.account.rename(Edit.of(client.send(Server.account.my_name()), name)))
}

// ## Requirements

// The ids aren't in the list's order, so that mistaking one for a position would show.
pub const safety = 30
pub const ethics = 10
pub const technical = 20

pub const office = 7

fn standard_of(safety_hours: Int, ethics_hours: Int, technical_hours: Int) -> Requirements {
  Requirements {
    subjects: [
      Subject { id: safety, name: "Safety", hours: safety_hours },
      Subject { id: ethics, name: "Ethics", hours: ethics_hours },
      Subject { id: technical, name: "Technical", hours: technical_hours },
    ],
  }
}

pub fn usual() -> Requirements { standard_of(8, 4, 12) }

// Ethics has an odd number of hours, so that half of them has to be rounded.
pub fn firm_standard() -> Requirements { standard_of(8, 3, 12) }

pub fn firm_with_office() -> Requirements {
  Requirements { ..firm_standard(), groups: [group_of(office, "Office", [2, none, 0])] }
}

// Each of `hours` is for Safety, Ethics and Technical in turn.
pub fn group_of(id: Int, name: Str, hours: [RequiredHours?]) -> Group {
  Group {
    id,
    name,
    hours: List.filled_by(hours.size, s => GroupHours {
      group: id,
      subject: usual().ids()[s],
      hours: hours[s],
    }),
  }
}

pub fn set_year(officer: TestClient, year: Year, wanted: Requirements) {
  saved = officer.send(Server.requirements.of_year(year)).requirements
  _ = officer.send(unconfirmed(year, Edit.of(saved, wanted)))
}

pub fn unconfirmed(year: Year, change: Edit<Requirements>) -> calls.ExportCall<Requirements> {
  Server.requirements.save(year, change, Seen.of([]))
}

// Returns Olga, an officer who has set the usual requirements for 2027, which is a scene's year.
pub fn officer_with_requirements() -> TestClient {
  (olga, _) = invited("olga", :officer)
  set_year(olga, 2027, usual())
  olga
}

// Each added group's name and hours, with a dash for one that follows Standard.
pub fn saved_groups(officer: TestClient, year: Year) -> List<Text> {
  officer.send(Server.requirements.of_year(year)).requirements.groups.map(group => {
    hours = group.hours.map(it => if it.hours is some(own) { "{own}" } else { "-" })
    "{group.name} {hours.join(" ")}"
  })
}

// ## Courses

pub fn taken(title: Str, hours: Int, on: Str = "2027-02-01") -> Details {
  Details { title, hours, finished: time.Date.parse(on) else panic("that isn't a date") }
}

pub fn handed_in(owner: TestClient, title: Str, hours: Int, on: Str = "2027-02-01") -> Text {
  owner.send(Server.courses.hand_in(taken(title, hours, on: on)))
}

pub fn shown(viewer: TestClient, id: Str) -> ShownCourse {
  viewer.send(Server.courses.one(id)).course
}

pub fn change_to(owner: TestClient, id: Str, details: Details) {
  _ = owner.send(Server.courses.change(id, Edit.of(shown(owner, id).details, details)))
}

pub const pdf = "%PDF-1.4\nPassed\n%%EOF\n"

pub fn attach_file(
  sender: TestClient,
  id: Str,
  contents: [u8] = pdf.bytes,
  name: Str = "proof.pdf",
) {
  sender.send(Server.certificates.attach(id, calls.Upload {
    client_file_name: name,
    client_content_type: "application/pdf",
    bytes: contents,
  }))
}

pub fn on_screen(viewer: TestClient, id: Str) -> Seen<Checklist> {
  Seen.of(viewer.send(Server.courses.one(id)).checklist)
}

pub fn accept_for(officer: TestClient, id: Str, take ticks: List<Int>) {
  officer.send(Server.checking.accept(on_screen(officer, id), ticks))
}

// Safety needs 8 hours, ethics 4 and technical skill 12. Site work first goes all to safety, and
// then 3 of its hours move to make room for first aid.
pub fn fill_record(officer: TestClient, owner: TestClient) {
  accept_for(officer, handed_in(owner, "First aid", 5, on: "2027-01-20"), [safety])
  accept_for(officer, handed_in(owner, "Site work", 6, on: "2027-01-10"), [safety, technical])
  accept_for(officer, handed_in(owner, "Bribery", 6, on: "2027-02-03"), [ethics])
  _ = handed_in(owner, "Welding", 7, on: "2027-02-10")
  yoga = handed_in(owner, "Yoga", 1, on: "2027-02-20")
  officer.send(Server.checking.turn_down(on_screen(officer, yoga), "That isn't training."))
}

pub fn progress(person: TestClient, year: Year) -> Text {
  standing = person.send(Server.records.of_year(none, year)).standing
  lines = standing.subjects.map(it => "{it.name} {it.required - it.missing} of {it.required}")
  "{lines.join(", ")}, missing {standing.totals.missing}, spare {standing.totals.spare}"
}

// ## Groups and shares

pub fn version_of(viewer: TestClient, person: Str, year: Year) -> Version {
  viewer.send(Server.records.of_year(person, year)).version
}

pub fn assign(
  officer: TestClient,
  person: Str,
  year: Year,
  group: Int? = none,
  share: Share = 100,
  reason: Reason? = "Started in July",
) {
  seen = Seen.of(version_of(officer, person, year))
  officer.send(Server.assigning.set(seen, Choice { group, share, reason }))
}

pub fn moving(viewer: TestClient, people: [Text], year: Year, group: Int?) -> calls.ExportCall<()> {
  Server.assigning.put_in_group(Seen.of(people.map(id => version_of(viewer, id, year))), group)
}

// The call that would confirm the plan as it is now.
pub fn confirming(officer: TestClient, year: Year) -> calls.ExportCall<()> {
  moves = officer.send(Server.regrouping.plan(year)).people.filter_map(it => {
    :goes(group) = it.outcome else return none
    some(Move { person: it.id, revision: it.revision, group })
  })

  Server.regrouping.confirm(year, Seen.of(moves))
}

// ## The firm

pub data Employee { client: TestClient, id: Text }

pub fn Employee.new(name: Str, role: Role = :staff) -> Employee {
  (client, id) = invited(name, role)
  Employee { client, id }
}

pub fn Employee.terms(self, year: Year) -> Terms {
  @client.send(Server.records.of_year(none, year)).terms
}

// Where the cases about groups and shares start. Nobody has a course, a group or a share.
pub data Firm { admin: Employee, olga: Employee, ann: Employee, bo: Employee }

pub fn Firm.new() -> Firm {
  admin = signed_in("admin")

  // They join out of order, so that an unsorted list would show.
  firm = Firm {
    admin: Employee { id: id_of(admin, "admin"), client: admin },
    olga: Employee("Olga", :officer),
    bo: Employee("Bo"),
    ann: Employee("Ann"),
  }

  set_year(firm.olga.client, 2025, firm_standard())
  set_year(firm.olga.client, 2026, firm_with_office())
  firm
}

// In 2026, Ann has 6 hours for Safety or Technical, and a later 5 for Safety.
pub fn Firm.with_anns_courses() -> Firm {
  firm = Firm()
  (olga, ann) = (firm.olga.client, firm.ann.client)
  accept_for(olga, handed_in(ann, "Site work", 6, on: "2026-01-10"), [safety, technical])
  accept_for(olga, handed_in(ann, "First aid", 5, on: "2026-02-10"), [safety])
  firm
}

// ## The page

// In each size of window, the open question's lists scroll to the end between its summary and its
// buttons. `last_lines` are what should then be in view, from the top down.
pub fn expect_question_scrolls(tab: BrowserTab, last_lines: List<Text>) {
  targets = [css("dialog .summary")] + last_lines + [css("dialog footer")]
  for (width, height) in [(1280, 800), (390, 800), (320, 568)] {
    tab.resize(width, height)
    expect not tab.overflows_horizontally(css("html, dialog, .lists, .lists li"))
    tab.scroll_by(css(".lists"), 0.0, 100_000.0)
    var bottom = 0.0
    for target in targets {
      box = tab.bounding_box(target)
      expect bottom <= box.y
      bottom = box.y + box.height
    }

    expect bottom <= F64(height)
  }
}
