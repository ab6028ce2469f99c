// These tests break each rule in rules/ on purpose. The mutations never do, so nothing else
// would notice if a rule were weakened or removed.
import ../share/status { Status }
import ../share/terms { Reduction }
import ./helpers { ethics, firm_with_office, office, safety, taken, usual }
import ./subjects { Group }

fn first_aid(
  owner: Str,
  hours: Int,
  status: Status,
  title: Str = "First aid",
  on: Str = "2027-02-01",
  revision: Int = 2,
) -> Private<Course> {
  Private(owner, Course {
    details: taken(title, hours, on: on),
    status,
    revision,
    history: [line()],
  })
}

fn line(name: Str = "Ann", email: Text? = none) -> Event {
  Event { at: Moment.epoch(), name, act: :attached_certificate, email }
}

// The edit starts from a State in which Ann's course "1", of 6 hours, is accepted for safety.
// She's in Office for 2026.
fn is_allowed(user_id: Str, role: Role, make_edit: fn(edit State)) -> Bool {
  is_allowed_in(saved_state.fake_tx(user_id, Moment.epoch(), role.rank()), make_edit)
}

fn is_allowed_in(take tx: saved_state.Tx, make_edit: fn(edit State)) -> Bool {
  var before = State {}
  before.names.put("ann", "Annie")
  before.requirements.put(2026, firm_with_office())
  before.terms.put(("ann", 2026), Private("ann", Terms { group: office, revision: 1 }))
  before.requirements.put(2027, usual())
  before.courses.put("1", first_aid("ann", 6, :accepted([safety]), revision: 1))
  var after = copy before
  make_edit(edit after)
  saved_state.run_rules(before, after, edit tx)
  tx.broken_rule is none
}

test "only an officer can set someone else's name" {
  expect is_allowed("ann", :staff, db => db.names.put("ann", "Ann"))
  expect not is_allowed("bo", :staff, db => db.names.put("ann", "Ann"))
  expect is_allowed("bo", :officer, db => db.names.put("ann", "Ann"))
}

test "only an officer invites, and in their own name" {
  expect is_allowed("bo", :officer, db => db.invited_by.put("eve", "bo"))
  expect not is_allowed("bo", :admin, db => db.invited_by.put("eve", "ann"))
  expect not is_allowed("bo", :staff, db => db.invited_by.put("eve", "bo"))
}

test "only an officer sets the requirements" {
  expect is_allowed("bo", :officer, db => db.requirements.put(2028, Requirements {}))
  expect not is_allowed("bo", :staff, db => db.requirements.put(2028, Requirements {}))
}

test "only its owner hands in, changes or withdraws a course" {
  (id, title) = each(("1", "First aid"), ("2", "More first aid"))
  longer = first_aid("ann", 7, :waiting, title: title)
  expect is_allowed("ann", :staff, db => db.courses.put(id, longer))
  expect not is_allowed("bo", :admin, db => db.courses.put(id, longer))
  expect not is_allowed("bo", :admin, db => db.courses.put("1", first_aid("bo", 6, :waiting)))
  expect is_allowed("ann", :staff, db => db.courses.remove("1"))
  expect not is_allowed("bo", :admin, db => db.courses.remove("1"))
}

test "only an officer decides on a course, and never on their own" {
  decided = first_aid("ann", 6, each(Status.accepted([safety, ethics]), Status.returned("Why?")))
  expect is_allowed("bo", :officer, db => db.courses.put("1", decided))
  expect not is_allowed("bo", :staff, db => db.courses.put("1", decided))
  expect not is_allowed("bo", :staff, db => db.courses.put("1", first_aid("ann", 6, :waiting)))
  expect not is_allowed("ann", each(Role.staff, Role.admin), db => db.courses.put("1", decided))
}

test "a course that's new or changed waits to be checked" {
  (id, title) = each(("1", "First aid"), ("2", "More first aid"))
  changed = first_aid("ann", each(5, 7), :accepted([safety]), title: title)
  expect not is_allowed("ann", :staff, db => db.courses.put(id, changed))
}

test "a change to any other detail has to wait too" {
  first = taken("First aid", 6)
  details = each(
    taken("Welding", 6),
    taken("First aid", 6, on: "2027-02-02"),
    Details { ..first, provider: "Red Cross" },
    Details { ..first, note: "I left early." },
  )
  (status, is_fair) = each((Status.waiting, true), (Status.accepted([safety]), false))
  changed = Private("ann", Course { details, status, revision: 2, history: [line()] })
  expect is_allowed("ann", :staff, db => db.courses.put("1", changed)) == is_fair
}

test "each change to a course raises its revision" {
  stale = first_aid("ann", 7, :waiting, revision: each(0, 1))
  expect not is_allowed("ann", :staff, db => db.courses.put("1", stale))
}

test "no new title, name or reason looks blank" {
  (words, is_fair) = each(("\u{ad}", false), ("\u{200e} \u{3164}", false), ("\u{ad}x", true))
  var renamed = usual()
  renamed.subjects[1].name = words
  (retitled, returned) =
    (first_aid("ann", 6, :waiting, title: words), first_aid("ann", 6, :returned(words)))
  expect is_allowed("ann", :staff, db => db.names.put("ann", words)) == is_fair
  expect is_allowed("ann", :staff, db => db.courses.put(each("1", "2"), retitled)) == is_fair
  expect is_allowed("bo", :officer, db => db.courses.put("1", returned)) == is_fair
  expect is_allowed("bo", :officer, db => db.requirements.put(each(2027, 2028), renamed)) == is_fair
}

test "an accepted course always has ticks, which are for its year's subjects" {
  mistaken = first_aid(
    "ann",
    6,
    each(Status.accepted([99]), Status.accepted([safety, 99]), Status.accepted([])),
  )
  expect not is_allowed("bo", :officer, db => db.courses.put("1", mistaken))
  expect not is_allowed("bo", :officer, db => db.requirements.put(2027, Requirements {}))
  expect not is_allowed("bo", :officer, db => db.requirements.remove(2027))
}

test "a year's subjects have different ids and names" {
  var same_id = usual(), same_name = usual()
  same_id.subjects[2].id = safety
  same_name.subjects[2].name = " SAFETY"
  year = each(2027, 2028)
  expect is_allowed("bo", :officer, db => db.requirements.put(year, usual()))
  expect not is_allowed("bo", :officer, db => db.requirements.put(year, same_id))
  expect not is_allowed("bo", :officer, db => db.requirements.put(year, same_name))
}

test "a year's groups have different ids and visible names, and none is Standard" {
  (id, name, is_fair) = each(
    (2, "Yard", true),
    (1, "Yard", false),
    (2, " OFFICE", false),
    (2, "standard", false),
    (2, "\u{ad}", false),
  )
  wanted = Requirements { ..usual(), groups: [Group { id: 1, name: "Office" }, Group { id, name }] }
  expect is_allowed("bo", :officer, db => db.requirements.put(each(2027, 2028), wanted)) == is_fair
}

test "nobody has two courses with the same title and date" {
  again = first_aid("ann", 2, :waiting, title: each("First aid", " FIRST AID"))
  expect not is_allowed("ann", :staff, db => db.courses.put("2", again))
  next_day = first_aid("ann", 6, :waiting, on: "2027-02-02")
  expect is_allowed("ann", :staff, db => db.courses.put("2", next_day))
  expect is_allowed("bo", :staff, db => db.courses.put("2", first_aid("bo", 6, :waiting)))
}

test "a repeat is found among the rows that a build starts with" {
  var saved = State {}
  saved.courses.put("1", first_aid("ann", 6, :waiting))
  saved.courses.put("2", first_aid("bo", 6, :waiting))
  saved.courses.put("3", first_aid("ann", 6, :waiting, on: "2027-02-02"))
  expect adds_no_repeat(State {}, saved)
  saved.courses.put("4", first_aid("ann", 2, :waiting, title: "first aid"))
  expect not adds_no_repeat(State {}, saved)
}

fn half(
  reason: Str = "Leave",
  group: Int? = none,
  revision: Int = 2,
  owner: Str = "ann",
) -> Private<Terms> {
  reduction = Reduction { share: 50, reason, set_by: "Bo", set_at: Moment.epoch() }
  Private(owner, Terms { group, reduction, revision })
}

test "only an officer sets a group or a share, and never their own" {
  key = (Text("ann"), each(2026, 2027))
  expect is_allowed("bo", :officer, db => db.terms.put(key, half()))
  expect not is_allowed("bo", :staff, db => db.terms.put(key, half()))
  expect not is_allowed("ann", each(Role.staff, Role.admin), db => db.terms.put(key, half()))
  expect not is_allowed("ann", :admin, db => db.terms.remove(("ann", 2026)))

  // Cy could otherwise read them.
  expect not is_allowed("bo", :officer, db => db.terms.put(key, half(owner: "cy")))
}

test "each change to someone's terms raises their revision, and brings no blank reason" {
  expect not is_allowed("bo", :officer, db => db.terms.put(("ann", 2026), half(revision: 1)))
  expect not is_allowed("bo", :officer, db => db.terms.put(("ann", 2027), half(revision: 0)))
  expect not is_allowed("bo", :officer, db => db.terms.put(("ann", 2026), half(reason: "\u{ad}")))
}

test "everyone is in a group that their year has" {
  expect is_allowed("bo", :officer, db => db.terms.put(("ann", 2026), half(group: office)))
  expect not is_allowed("bo", :officer, db => db.terms.put(("ann", 2027), half(group: office)))
  expect not is_allowed("bo", :officer, db => db.requirements.put(2026, usual()))
  expect not is_allowed("bo", :officer, db => db.requirements.remove(2026))
}

test "terms come and go with their person" {
  expect not is_allowed("bo", :officer, db => db.terms.put(("cy", 2026), half(owner: "cy")))
  expect not is_allowed("bo", :officer, db => db.names.remove("ann"))
  expect not is_allowed("bo", :officer, db => db.terms.remove(("ann", 2026)))
  expect is_allowed("bo", :officer, db => {
    db.names.remove("ann")
    db.terms.remove(("ann", 2026))
  })
}

// Unlike the others here, she has an account, and so an address.
fn olgas_change() -> saved_state.Tx {
  var joining = saved_state.fake_tx("", Moment.epoch())
  olga = members.add_account(edit joining, "olga@example.com", members.no_password(), database)
  var tx = saved_state.fake_tx(olga.id, Moment.epoch(), Role.officer.rank())
  tx.members = copy joining.members
  tx
}

test "each change to a course adds one line, with its maker's address, and alters no other" {
  (hers, his) = (line("Admin", "olga@example.com"), line("Admin", "admin@example.com"))
  cases: [(List<Event>, Bool)] = [
    ([line(), hers], true),
    ([hers], true),
    ([line(), his], false),
    ([line(), line("Admin")], false),
    ([line()], false),
    ([], false),
    ([his, hers], false),
    ([line(), his, hers], false),
  ]
  for (history, is_fair) in cases {
    decided = Private("ann", Course {
      details: taken("First aid", 6),
      status: :accepted([ethics]),
      revision: 2,
      history,
    })

    expect is_allowed_in(olgas_change(), db => db.courses.put("1", decided)) == is_fair
  }
}

test "a newly set share has its setter's address" {
  set_by_email: Text? = each(some("olga@example.com"), some("admin@example.com"), none)
  reduction = Reduction {
    share: 50,
    reason: "Leave",
    set_by: "Admin",
    set_at: Moment.epoch(),
    set_by_email,
  }

  halved = Private("ann", Terms { reduction, revision: 2 })
  expect is_allowed_in(olgas_change(), db => db.terms.put(("ann", each(2026, 2027)), halved))
    == (set_by_email == "olga@example.com")
}
