import calls { Edit, Seen }
import json
import server/access_test { Customer }
import server/request_search
import server/scenarios { Reply, TestClient, anonymous }
import server/two_worlds
import ./assigning { Choice }
import ./certificates
import ./checking
import ./courses
import ./helpers {
  accept_for, assign, attach_file, change_to, ethics, firm_with_office, group_of, handed_in,
  invited, joined, moving, office, officer_with_requirements, on_screen, play, safety,
  send_invitation, set_year, shown, signed_in, taken, unconfirmed, usual, version_of,
}
import ./people
import ./records
import ./regrouping { Move }
import ./requirements
import ./reset
import ./subjects { Requirements }

// This fails if a user can see or change what's another's, or use what's only for officers. It
// finds each export by itself. If the app is meant to share something, list that here.
test "each route keeps users apart" with scenarios {
  set_time_limit(5m)
  access_test.run(play, set_up_users, [
    :shared("/_calls/account/join"),
    :shared("/_calls/reset/*"),
    :shared("/_calls/requirements/*"),
  ])
}

// The test above lets a `:shared` route send anything. This one plays a scene twice, changing only
// a secret, and fails if any route then sends an outsider something different.
test "staff can't tell what a colleague's email address is" with scenarios {
  set_time_limit(5m)
  two_worlds.run(play, worlds => {
    (admin, (bo, _)) = (signed_in("admin"), invited("bo"))
    _ = worlds.secretly_either(
      owner: admin,
      outsiders: [bo, anonymous()],
      () => admin.post_call(Server.people.invite("Ann", "ann@example.com", :staff)),
      () => admin.post_call(Server.people.invite("Ann", "amy@example.com", :staff)),
    )

    try_other_calls(bo, "no-such-course")
  })
}

test "staff get no address from what an officer did on someone else's record" with scenarios {
  set_time_limit(5m)
  two_worlds.run(play, worlds => {
    (admin, ann, (bo, bo_id)) = (signed_in("admin"), joined("ann"), invited("bo"))
    set_year(admin, 2027, usual())
    (anns, bos) = (handed_in(ann, "Yoga", 1), handed_in(bo, "First aid", 6))
    accept_for(admin, anns, [safety])
    officers = ["olga", "pat"].map(name => invited(name, :officer).0)
    _ = worlds.secretly_either(
      owner: bo,
      outsiders: [ann, anonymous()],
      () => accept_and_halve(officers[0], bos, bo_id),
      () => accept_and_halve(officers[1], bos, bo_id),
    )

    try_other_calls(ann, bos)
    expect ann.send(Server.courses.one(bos)) fails e and e.kind is :not_found
    own = ann.post_call(Server.courses.one(anns))
    expect ["admin", "ann", "bo", "olga", "pat"].filter(it => own.contains("{it}@"))
      == ["admin", "ann"]
  })
}

fn accept_and_halve(officer: TestClient, course_id: Str, owner_id: Str) -> Reply {
  assign(officer, owner_id, 2027, share: 50)
  officer.post_call(Server.checking.accept(on_screen(officer, course_id), [safety]))
}

test "a colleague can't tell which course someone took, or what it counts for" with scenarios {
  set_time_limit(5m)
  two_worlds.run(play, worlds => {
    (olga, (ann, ann_id), bo) = (officer_with_requirements(), invited("ann"), joined("bo"))
    _ = worlds.secretly_either(
      owner: ann,
      outsiders: [bo, anonymous()],
      () => accepted_course(olga, ann, "First aid", 6, safety),
      () => accepted_course(olga, ann, "Bribery", 2, ethics),
    )

    id = olga.send(Server.records.of_year(ann_id, none)).standing.courses[0].course.id
    try_other_calls(bo, id)
  })
}

test "a colleague can't tell that someone has handed in a course at all" with scenarios {
  set_time_limit(5m)
  two_worlds.run(play, worlds => {
    (_, ann, bo) = (officer_with_requirements(), joined("ann"), joined("bo"))
    handing_in = Server.courses.hand_in(taken("First aid", 6))
    reply =
      worlds.secretly(owner: ann, outsiders: [bo, anonymous()], () => ann.post_call(handing_in))
    try_other_calls(bo, json.decode<Text>(reply.body))

    // Only a course of his own may count as a repeat.
    expect bo.send(handing_in) succeeds
  })
}

test "a colleague can't tell someone's group, share or reason" with scenarios {
  set_time_limit(5m)
  two_worlds.run(play, worlds => {
    ((olga, _), (ann, ann_id), bo) = (invited("olga", :officer), invited("ann"), joined("bo"))
    set_year(olga, 2027, firm_with_office())
    seen = Seen.of(version_of(olga, ann_id, 2027))
    leave = Server.assigning.set(seen, Choice { group: office, share: 50, reason: "Sick leave" })
    _ = worlds.secretly(owner: ann, outsiders: [bo, anonymous()], () => olga.post_call(leave))
    expect bo.send(Server.records.of_year(ann_id, 2027)) fails e and e.kind is :not_found
    expect bo.send(leave) fails e and e.kind is :forbidden
    try_other_calls(bo, "no-such-course")
  })
}

test "a colleague can't tell whom last year's groups would move" with scenarios {
  set_time_limit(5m)
  two_worlds.run(play, worlds => {
    ((olga, _), (ann, ann_id), bo) = (invited("olga", :officer), invited("ann"), joined("bo"))
    for year in 2026..=2027 { set_year(olga, year, firm_with_office()) }
    to_office = moving(olga, [ann_id], 2026, office)
    _ = worlds.secretly(owner: ann, outsiders: [bo, anonymous()], () => olga.post_call(to_office))
    expect bo.send(Server.regrouping.plan(2027)) fails e and e.kind is :forbidden
    moves: Seen<List<Move>> = Seen.of([Move { person: ann_id, revision: 0, group: office }])
    expect bo.send(Server.regrouping.confirm(2027, moves)) fails e and e.kind is :forbidden
    try_other_calls(bo, "no-such-course")
  })
}

// two_worlds doesn't make these up by itself, and doesn't say that it misses the first.
fn try_other_calls(colleague: TestClient, course_id: Str) {
  expect colleague.send(Server.records.of_year(none, none)) succeeds
  saving = unconfirmed(2027, Edit.of(usual(), Requirements {}))
  expect colleague.send(saving) fails e and e.kind is :forbidden
  expect anonymous().send(saving) fails e and e.kind is :signed_out
  expect attach_file(colleague, course_id) fails e and e.kind is :not_found
  expect attach_file(anonymous(), course_id) fails e and e.kind is :signed_out
}

fn accepted_course(
  officer: TestClient,
  owner: TestClient,
  title: Str,
  hours: Int,
  subject: Int,
) -> Reply {
  id = handed_in(owner, title, hours)
  officer.post_call(Server.checking.accept(on_screen(officer, id), [subject]))
}

// List what a lower role may use after `except`, so that a route that's added later is refused too.
const only_for_admins = """
  /_calls/people/* except /_calls/people/list /_calls/people/invite /_calls/people/withdraw
  /_calls/people/set_disabled
  """

// This is called for each of two users, on one server. If the test can't make an export work, it
// prints a line to add here, and a release waits for that.
fn set_up_users(name: Str) -> Customer {
  (user, signed_out, admin) = (joined(name), joined("old-{name}"), signed_in("admin"))
  expect signed_out.post("/_calls/sign_out", "").status() == 204
  ((clerk, _), (leaver, leaver_id)) =
    (invited("clerk-{name}", :officer), invited("left-{name}", :officer))
  attach_file(user, handed_in(user, "First aid for {name}", 6), contents: "%PDF-1.4\n{name}")
  var wanted = firm_with_office()
  wanted.groups.push(group_of(8, "Yard", [1, 1, none]))
  set_year(admin, 2027, wanted)
  _ = admin.send(Server.requirements.renamings(2027, Edit.of(wanted, wanted)))
  accept_for(admin, handed_in(user, "Fire drill for {name}", 2), [safety, ethics])
  yoga = on_screen(admin, handed_in(user, "Yoga for {name}", 1))
  admin.send(Server.checking.turn_down(yoga, "Not for {name}"))
  mistake = handed_in(user, "A mistake", 1)
  change_to(user, mistake, taken("A mistake", 2))
  attach_file(user, mistake)
  user.send(Server.certificates.remove(Seen.of(shown(user, mistake))))
  user.send(Server.courses.withdraw(Seen.of(shown(user, mistake))))

  // This invitation stays open, so that a search has one to withdraw, and a code that still works.
  (new_id, code) = send_invitation(admin, "new-{name}", :officer)
  _ = admin.send(Server.people.set_role(new_id, :staff))
  expect anonymous().send(Server.reset.set_password(code, "short")) fails e and e.kind is :invalid
  admin.send(Server.people.withdraw(send_invitation(admin, "typo-{name}").0))

  user_id = user.send(Server.records.of_year(none, none)).version.person
  admin.send(moving(admin, [new_id], 2027, office))
  assign(admin, user_id, 2027, group: office, share: 50, reason: "Leave for {name}")
  admin.send(Server.regrouping.confirm(2027, Seen.of([
    Move { person: leaver_id, revision: 0, group: 8 },
  ])))
  Customer {
    people: [user],
    staff: [copy admin, copy clerk],  // They may see every user's data.
    staff_only: [
      "/_calls/checking/*", "/_calls/preview/*", "/_calls/team/*", "/_calls/people/*",
      "/_calls/requirements/*", "/_calls/assigning/*", "/_calls/regrouping/*",
    ],
    refused: [(signed_out, "/_calls/account/my_name"), (clerk, only_for_admins)],
    leavers: [
      (leaver, admin.new_call(Server.people.set_disabled(leaver_id, true, is_confirmed: true))),
    ],
  }
}

test "no request breaks a rule or crashes" (seed: request_search.Seed) with scenarios {
  set_time_limit(10m)
  request_search.run(play, seed, set_up_users)
}
