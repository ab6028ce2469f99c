// Runs drawn actions on the server and on a plain list, and compares every query's figures. The
// model is written from the brief and NOTES.md, and calls none of the code that it checks.
import calls { Edit, Seen }
import extra/data_table { Query }
import server/scenarios { TestClient, kill, start }
import ../share/status { Status }
import ../share/terms { Share }
import ./checking
import ./course { Details }
import ./courses
import ./helpers {
  Employee, accept_for, assign, change_to, confirming, ethics, group_of, invited, moving, office,
  on_screen, play, safety, set_year, shown, taken, technical, usual,
}
import ./preview
import ./records
import ./regrouping
import ./requirements
import ./standing { Totals }
import ./subjects { Renaming, RequiredHours, Year }
import ./team

type ZeroOrOne = Int where 0 <= it <= 1
type Few = Int where 0 <= it <= 5
type TwoYears = Int where 2026 <= it <= 2027

// A group of the three subjects has a bit for each.
type Group = Int where 1 <= it <= 7

// There are only a few of these, so that repeats are common.
data Typed { title: ZeroOrOne, year: TwoYears, day: ZeroOrOne, extra_hours: Few }

data Place { is_in_office: Bool = false, share: Share = 100 }

type Action =
  | hand_in(owner: ZeroOrOne, typed: Typed, ticks: Group?)
  | change(pick: u8, typed: Typed)
  | accept(pick: u8, ticks: Group)
  | turn_down(pick: u8)
  | withdraw(pick: u8)
  | set_needs(year: TwoYears, needs: [Few; 3])
  | set_office(year: TwoYears, hours: [Few?; 3]?)
  | assign(owner: ZeroOrOne, year: TwoYears, place: Place)
  | move_both(year: TwoYears, is_to_office: Bool)
  | use_last_years_groups(year: TwoYears)
  | rename(year: TwoYears, renamed: Group, confirmed: Group?)
  | crash

type Actions = List<Action> where 4 <= it.size <= 16

data Entry { id: Text, owner: Int, details: Details, status: Status }

data Model {
  officer: TestClient,
  staff: List<Employee>,
  needs: Map<Int, [Few; 3]> = Map(),
  names: Map<Int, List<Text>> = Map(),
  offices: Map<Int, [Few?; 3]> = Map(),    // by year, if it has that group
  places: Map<(Int, Int), Place> = Map(),  // by owner and year
  entries: List<Entry> = [],
}

const subject_ids = [safety, ethics, technical]

fn members_of(group: Int) -> List<Int> { [0, 1, 2].filter(s => ((group >> s) & 1) == 1) }

fn Typed.details(self) -> Details {
  taken("Course {@title}", 1 + @extra_hours, on: "{@year}-01-1{@day}")
}

fn Entry.may_count_toward(self, s: Int) -> Bool {
  @status is :accepted(ticks) and ticks.has(subject_ids[s])
}

fn Model.record(self, owner: Int, year: Int) -> List<Entry> {
  @entries.filter(it => it.owner == owner and it.details.finished.year == year)
}

fn Model.place(self, owner: Int, year: Int) -> Place { @places.get((owner, year)) else Place {} }

// In each subject, the fewest whole hours that make up their share of their group's.
fn Model.own_hours(self, owner: Int, year: Int) -> List<Int> {
  place = @place(owner, year)
  [0, 1, 2].map(s => {
    var in_full = @needs[year][s], hours = 0
    if place.is_in_office and @offices[year][s] is some(own) { in_full = own }
    while hours * 100 < in_full * place.share { hours += 1 }
    hours
  })
}

// By Hall's theorem, what's missing is the worst shortfall of any group of subjects. So this
// needn't place any hours.
fn Model.totals(self, owner: Int, year: Int) -> Totals {
  (record, needs) = (@record(owner, year), @own_hours(owner, year))
  var missing = 0
  for group in 1..=7 {
    usable = record.filter(it => members_of(group).any(s => it.may_count_toward(s)))
    missing = max(missing, members_of(group).sum(s => needs[s]) - hours_of(usable))
  }

  counted = needs.sum() - missing
  Totals {
    required: needs.sum(),
    counted,
    missing,
    spare: hours_of(record.filter(it => it.status is :accepted(_))) - counted,
    waiting: hours_of(record.filter(it => it.status is :waiting)),
  }
}

fn hours_of(entries: [Entry]) -> Int { entries.sum(it => it.details.hours) }

// ## Taking a step in both

fn Model.act(edit self, action: Action) {
  count = @entries.size
  match action {
    :hand_in(owner, typed, ticks) => {
      @hand_in(owner, typed.details())
      if ticks is some(group) and @entries.size > count { @accept(count, group) }
    }
    :set_needs(year, needs) => @set_needs(year, needs)
    :set_office(year, hours) => @set_office(year, hours)
    :assign(owner, year, place) => @assign(owner, year, place)
    :move_both(year, is_to_office) => @move_both(year, is_to_office)
    :use_last_years_groups(year) => @use_last_years_groups(year)
    :rename(year, renamed, confirmed) =>
      @rename(year, members_of(renamed), members_of(confirmed else 0))
    :crash => {
      kill()
      start([])
    }
    _ if count == 0 => {}
    :change(pick, typed) => @change(pick % count, typed.details())
    :accept(pick, group) => @accept(pick % count, group)
    :turn_down(pick) => {
      seen = on_screen(@officer, @entries[pick % count].id)
      @officer.send(Server.checking.turn_down(seen, "No"))
      @entries[pick % count].status = :returned("No")
    }
    :withdraw(pick) => {
      entry = @entries.remove(pick % count)
      owner = @staff[entry.owner].client
      owner.send(Server.courses.withdraw(Seen.of(shown(owner, entry.id))))
    }
  }
}

fn Model.set_needs(edit self, year: Int, needs: [Few; 3]) {
  var wanted = usual()
  wanted.groups = @officer.send(Server.requirements.of_year(year)).requirements.groups
  for s, hours in needs {
    (wanted.subjects[s].name, wanted.subjects[s].hours) = (@names_in(year)[s], hours)
  }

  set_year(@officer, year, wanted)
  @needs[year] = needs
}

// With no hours, it's removed.
fn Model.set_office(edit self, year: Int, hours: [Few?; 3]?) {
  var wanted = @officer.send(Server.requirements.of_year(year)).requirements
  wanted.groups.clear()
  if hours is some(own) {
    wanted.groups.push(group_of(office, "Office", own.map(it => it.map(n => RequiredHours(n)))))
    set_year(@officer, year, wanted)
    @offices[year] = own
  } else if [0, 1].any(owner => @place(owner, year).is_in_office) {
    expect set_year(@officer, year, wanted) fails e and e.message.contains("can't be removed")
  } else {
    set_year(@officer, year, wanted)
    _ = @offices.swap_remove(year)
  }
}

fn Model.assign(edit self, owner: Int, year: Year, place: Place) {
  id = copy @staff[owner].id
  group: Int? = if place.is_in_office { office } else { none }
  if place.is_in_office and not @offices.has(year) {
    expect assign(@officer, id, year, group: group, share: place.share) fails e
      and e.message.contains("has been removed")
    return
  }

  assign(@officer, id, year, group: group, share: place.share)
  @places[(owner, year)] = place
}

fn Model.move_both(edit self, year: Year, is_to_office: Bool) {
  group: Int? = if is_to_office { office } else { none }
  both = moving(@officer, @staff.map(it => it.id), year, group)
  if is_to_office and not @offices.has(year) {
    expect @officer.send(both) fails e and e.message.contains("has been removed")
    return
  }

  @officer.send(both)
  for owner in 0..2 {
    @places[(owner, year)] = Place { ..@place(owner, year), is_in_office: is_to_office }
  }
}

// It's for those who were in Office and aren't now, and they go if this year has an Office too.
fn Model.use_last_years_groups(edit self, year: Year) {
  owners =
    [0, 1].filter(it => @place(it, year - 1).is_in_office and not @place(it, year).is_in_office)
  named = @officer.send(Server.regrouping.plan(year)).people
  expect named.map(it => it.id).sorted() == owners.map(it => @staff[it].id).sorted()
  expect named.all(it => (it.outcome is :no_such_group) != @offices.has(year))
  @officer.send(confirming(@officer, year))
  for owner in owners {
    @places[(owner, year)] = Place { ..@place(owner, year), is_in_office: @offices.has(year) }
  }
}

fn Model.names_in(self, year: Int) -> List<Text> {
  @names.get(year) else usual().subjects.map(it => Text(it.name))
}

// Each renamed subject with accepted courses of that year has to be confirmed, or nothing is saved.
fn Model.rename(edit self, year: Int, renamed: [Int], confirmed: [Int]) {
  saved = @officer.send(Server.requirements.of_year(year)).requirements
  var wanted = copy saved, asked = List<Renaming>()
  for s in renamed {
    (old_name, new_name) = (copy @names_in(year)[s], "{@names_in(year)[s]}+")
    wanted.subjects[s].name = new_name
    accepted = @entries.count(it => it.details.finished.year == year and it.may_count_toward(s))
    if accepted > 0 {
      asked.push(Renaming { id: subject_ids[s], old_name, new_name, accepted })
    }
  }

  change = Edit.of(saved, wanted)
  expect @officer.send(Server.requirements.renamings(year, change)) == asked
  agreed = asked.filter(it => confirmed.any(s => subject_ids[s] == it.id))
  saving = Server.requirements.save(year, change, Seen.of(agreed))
  if agreed != asked {
    expect @officer.send(saving) fails e and e.code == "unconfirmed_renaming"
    return
  }

  expect @officer.send(saving) == wanted
  @names[year] = wanted.subjects.map(it => Text(it.name))
}

fn Model.is_repeat(self, id: Str, owner: Int, details: Details) -> Bool {
  @entries.any(
    it => it.id != id
      and it.owner == owner
      and it.details.title == details.title
      and it.details.finished == details.finished
  )
}

fn Model.hand_in(edit self, owner: Int, details: Details) {
  handing_in = Server.courses.hand_in(details)
  if @is_repeat("", owner, details) {
    expect @staff[owner].client.send(handing_in) fails e and e.message.contains("already handed in")
    return
  }

  @entries.push(Entry {
    id: @staff[owner].client.send(handing_in),
    owner,
    details,
    status: :waiting,
  })
}

fn Model.change(edit self, at: Int, details: Details) {
  was = copy @entries[at]
  if @is_repeat(was.id, was.owner, details) {
    expect change_to(@staff[was.owner].client, was.id, details) fails e
      and e.message.contains("already handed in")
    return
  }

  change_to(@staff[was.owner].client, was.id, details)
  if details != was.details or was.status is :returned(_) {
    @entries[at] = Entry { ..was, details, status: :waiting }
  }
}

// The preview has to foretell just what accepting then does.
fn Model.accept(edit self, at: Int, group: Group) {
  Entry { id, owner, details, .. } = copy @entries[at]
  (year, ticks) = (details.finished.year, members_of(group).map(s => subject_ids[s]))
  effect = @officer.send(Server.preview.of_accepting(id, ticks))
  expect effect.missing_before == @totals(owner, year).missing
  before = Map.of(@record(owner, year).filter(it => it.id != id), it => (it.id, @placed(it.id)))

  accept_for(@officer, id, ticks)
  @entries[at].status = :accepted(ticks)
  expect effect.missing_after == @totals(owner, year).missing and effect.placed == @placed(id)
  moves = before.map((other, hours) => (other, hours, @placed(other))).filter(it => it.1 != it.2)
  expect effect.moves.map(it => (it.id, it.before, it.after)).sorted() == moves.sorted()
}

fn Model.placed(self, id: Str) -> List<Int> { @officer.send(Server.courses.one(id)).placed }

// ## Comparing them

fn Model.compare(self) {
  waiting = @entries.filter(it => it.status is :waiting).map(it => it.id)
  expect @officer.send(Server.checking.queue(Query {})).rows.map(it => it.id).sorted()
    == waiting.sorted()
  expect @officer.send(Server.checking.queue_size()) == waiting.size
  for owner, member in @staff {
    returned = @entries.filter(it => it.owner == owner and it.status is :returned(_))
    expect member.client.send(Server.records.returned()).map(it => it.id).sorted()
      == returned.map(it => it.id).sorted()
    for year in 2026..=2027 { @compare_record(owner, year) }
  }
}

fn Model.compare_record(self, owner: Int, year: Int) {
  found = @staff[owner].client.send(Server.records.of_year(none, year)).standing
  expected = @record(owner, year).sorted_by(it => "{it.details.finished} {it.details.title}")
  expect found.courses.map(it => (it.course.id, it.course.details, it.course.status))
    == expected.map(it => (it.id, it.details, it.status))
  expect found.totals == @totals(owner, year)
  expect found.subjects.map(it => Text(it.name)) == @names_in(year)
  expect found.subjects.map(it => it.required) == @own_hours(owner, year)

  // Each course's own page and the team's overview agree with the record.
  for line in found.courses { expect @placed(line.course.id) == line.placed }
  everyone = @officer.send(Server.team.of_year(year)).people
  row = everyone.first_where(it => it.id == @staff[owner].id) else panic("they aren't listed")
  expect row.totals == found.totals and row.required == @own_hours(owner, year)
  expect (row.progress is :exempt) == (found.totals.required == 0)
  expect (row.progress is :short) == (found.totals.missing > 0)
  place = @place(owner, year)
  expect row.share == place.share
    and row.group == if place.is_in_office { "Office" } else { "Standard" }
  expect row.filled == [0, 1, 2].map(s => found.courses.sum(line => line.placed[s]))
}

test "every query agrees with a plain list of courses" (
  needs: [Few; 3],
  anns: Place,
  actions: Actions,
) with scenarios {
  play(() => {
    staff = [Employee("ann"), Employee("bo")]
    var model = Model { officer: invited("olga", :officer).0, staff }
    model.set_needs(2026, [3, 2, 4])
    model.set_needs(2027, needs)
    model.set_office(2026, [1, none, 5])
    model.assign(0, 2026, anns)
    for action in actions {
      model.act(action)
      model.compare()
    }
  })
}
