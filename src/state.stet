// What the server saves. Rows are held in memory, and each change is synced to a log on disk before
// the reply is sent. What guards each table is in its own file under rules/.
part rules/courses, rules/people, rules/repeats, rules/requirements, rules/terms

import calls { Seen }
import time
import server/attachments
import server/members
import server/private_rows { Private }
import server/saved_state
import server/store
import ../share/groups { standard }
import ../share/terms { Terms }
import ../share/texts { UserName }
import ./course { Course, Details, Event }
import ./lookalikes { looks_blank }
import ./needs { needs_under }
import ./roles { Role }
import ./subjects { Renaming, Requirements, Subject }

pub data CourseIndexes {
  record: store.Index<(Text, Int)>,  // by owner and year
  ticked: store.Index<(Int, Int)>,   // by year and subject
  waiting: store.Index<Bool>,
  returned: store.Index<Text>,  // by owner
}

pub CourseIndexes is store.Indexes<Text, Private<Course>> {
  fn add_keys(edit self, _id: Text, stored: Private<Course>) {
    claim every key: (Text, Int) {
      @record.has(key)
        == ((old @record).has(key) or key == (stored.owner, inside(stored).details.finished.year))
    }

    claim every key: (Int, Int) {
      @ticked.has(key) == ((old @ticked).has(key) or counts_toward(inside(stored), key.0, key.1))
    }

    saved = stored.read_for_index(@record)
    @record.add((stored.owner, saved.year()))
    if saved.status is :waiting { @waiting.add(true) }
    if saved.status is :returned(_) { @returned.add(stored.owner) }
    spec var done = 0
    for subject in saved.status.ticks() {
      invariant every key: (Int, Int) {
        @ticked.has(key)
          == ((old @ticked).has(key)
            or (key.0 == saved.year() and saved.status.ticks()[..done].has(key.1)))
      }

      @ticked.add((saved.year(), subject))
      spec done += 1
    }
  }
}

spec fn counts_toward(course: Course, year: Int, subject_id: Int) -> Bool {
  course.details.finished.year == year
    and course.status is :accepted(ticks)
    and ticks.has(subject_id)
}

pub type State {
  // By user id. Anyone may take any name, so only an address says who someone is.
  pub names: store.Table<Text, UserName> = store.Table(),
  pub readonly requirements: store.Table<Int, Requirements> = store.Table(),  // by year
  pub courses: store.Table<Text, Private<Course>, store.InMemory, CourseIndexes> = store.Table(),

  // The id of whoever last invited each user. An invitation from before this table has no row.
  pub invited_by: store.Table<Text, Text> = store.Table(),

  // By user id and year. Someone who has no row is in Standard at 100. There's no index of each
  // group's people, since any query could read it.
  pub terms: store.Table<(Text, Int), Private<Terms>> = store.Table(),
}

pub State is store.Tables

pub fn State.required_in(self, year: Int) -> Requirements {
  @requirements.get(year) else Requirements {}
}

// No other module can edit that table, and no mutation may call `Seen.of` (src/main.stet).
pub fn State.set_requirements(
  edit self,
  year: Int,
  wanted: Requirements,
  _confirmed: Seen<List<Renaming>>,
) {
  // Accepted hours never come to count under another name unless an officer confirmed that
  // renaming.
  proved require every was in @required_in(year).subjects {
    if @has_accepted(year, was.id) {
      any now in wanted.subjects {
        now.id == was.id and (now.name == was.name or has_renaming(_confirmed.value, was, now))
      }
    }
  }

  @requirements.put(year, wanted)
}

spec fn has_renaming(confirmed: [Renaming], was: Subject, now: Subject) -> Bool {
  confirmed.any(it => it.id == was.id and it.old_name == was.name and it.new_name == now.name)
}

pub fn State.is_ticked(self, year: Int, subject_id: Int) -> Bool {
  claim every id: Text {
    if @course(id) is some(saved) and counts_toward(saved, year, subject_id) { result }
  }

  @count_accepted(year, subject_id) > 0
}

pub fn State.count_accepted(self, year: Int, subject_id: Int) -> Int {
  @courses.count_by(it => it.ticked, (year, subject_id))
}

// These are for claims, which may look inside anyone's course or terms.
pub spec fn State.course(self, id: Str) -> Course? { inside(try @courses.row(id)) }
pub spec fn State.owner_of(self, id: Str) -> Text? { @courses.row(id)?.owner }

pub spec fn State.terms_of(self, person: Str, year: Int) -> Terms {
  stored = @terms.row((person, year)) else return Terms {}
  inside(stored)
}

pub spec fn State.needs_of(self, person: Str, year: Int) -> List<Subject> {
  needs_under(@terms_of(person, year), @required_in(year))
}

pub spec fn State.has_accepted(self, year: Int, subject_id: Int) -> Bool {
  any id: Text {
    @course(id) is some(saved) and counts_toward(saved, year, subject_id)
  }
}

pub spec fn State.is_in_record(self, id: Str, owner: Str, year: Int) -> Bool {
  @owner_of(id) == owner and @course(id)?.details.finished.year == year
}

pub const database = saved_state.Database<State>.new()

// Users sign in with an email address that they've shown is theirs. Their session is in a cookie.
pub const store_options: saved_state.Options = saved_state.Options {
  members: members.Options {
    token_transport: :cookie,
    names: :confirmed_emails,
    // So that an admin who leaves can be removed by another. Any admin can then demote or disable
    // the rest.
    top_role: Role.admin.rank(),
  },
  files: attachments.Options { max_bytes_per_owner: 500_000_000, max_files_per_owner: 2_000 },
}

pub State is saved_state.Stored {
  keeps_members = true
  keeps_jobs = true
  keeps_files = true
  staff_role = Role.officer.rank()  // The lowest rank for an export that takes `Staff`.

  // These are about how rows may change. They run after every change, and if one is broken, nothing
  // is saved. `stet prove` shows that no mutation can break one that has a `proved require`.
  fn rules(before: State, after: State, edit tx: saved_state.Tx) {
    // A new table won't compile until it's listed here, so give it its rules too.
    State { names: _, invited_by: _, requirements: _, courses: _, terms: _ } = after
    check_name_changes(before, after, edit tx)
    check_invitation_changes(before, after, edit tx)
    check_requirement_changes(before, after, edit tx)
    check_course_changes(before, after, edit tx)
    check_terms_changes(before, after, edit tx)

    // Without such a line of its own, a function has to prove its helpers' for any two States. With
    // one, it leaves them all for each mutation to prove.
    proved require true
  }

  // These are true of the rows themselves, so they also run on all that a new build starts with.
  fn invariants(before: State, after: State, edit checks: saved_state.Checks) {
    check_requirement_rows(before, after, edit checks)
    check_course_rows(before, after, edit checks)
    check_terms_rows(before, after, edit checks)
    proved require true  // as in `rules`
  }
}

fn is_by_officer(tx: saved_state.Tx) -> Bool { tx.role >= Role.officer.rank() }

fn are_distinct<T: Key + Copy>(items: [T]) -> Bool {
  claim result == items.all_distinct(it => it)

  var seen = Set<T>()
  for item in items {
    if not seen.add(item) { return false }
  }

  true
}

// Only the rules may call this, which a claim in main.stet sees to.
fn inside<T>(stored: Private<T>) -> read T {
  from stored

  stored.read(private_rows.read_as(stored.owner)) else panic("that's the row's own owner")
}
