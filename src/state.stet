// What the server saves, and the rules that it follows. Rows are held in memory, and each change is
// synced to a log on disk before the reply is sent.
part repeats

import calls { Seen }
import time
import server/attachments
import server/members
import server/private_rows { Private }
import server/saved_state
import server/store
import ../share/groups { standard }
import ../share/texts { UserName }
import ./course { Course, Details, Event }
import ./lookalikes { looks_blank }
import ./roles { Role }
import ./subjects { Renaming, Requirements, Subject }
import ./terms { Terms }

pub data CourseIndexes {
  record: store.Index<(Text, Int)>,  // by owner and year
  ticked: store.Index<(Int, Int)>,   // by year and subject
  waiting: store.Index<Bool>,
  returned: store.Index<Text>,  // by owner
}

pub CourseIndexes is store.Indexes<Text, Private<Course>> {
  fn add_keys(edit self, _id: Text, stored: Private<Course>) {
    claim every key: (Text, Int) {
      @record.has(key)
        == ((old @record).has(key) or key == (stored.owner, inside(stored).details.finished.year))
    }

    claim every key: (Int, Int) {
      @ticked.has(key) == ((old @ticked).has(key) or counts_toward(inside(stored), key.0, key.1))
    }

    saved = stored.read_for_index(@record)
    @record.add((stored.owner, saved.year()))
    if saved.status is :waiting { @waiting.add(true) }
    if saved.status is :returned(_) { @returned.add(stored.owner) }
    spec var done = 0
    for subject in saved.status.ticks() {
      invariant every key: (Int, Int) {
        @ticked.has(key)
          == ((old @ticked).has(key)
            or (key.0 == saved.year() and saved.status.ticks()[..done].has(key.1)))
      }

      @ticked.add((saved.year(), subject))
      spec done += 1
    }
  }
}

spec fn counts_toward(course: Course, year: Int, subject_id: Int) -> Bool {
  course.details.finished.year == year
    and course.status is :accepted(ticks)
    and ticks.has(subject_id)
}

pub type State {
  // By user id. Anyone may take any name, so only an address says who someone is.
  pub names: store.Table<Text, UserName> = store.Table(),
  pub readonly requirements: store.Table<Int, Requirements> = store.Table(),  // by year
  pub courses: store.Table<Text, Private<Course>, store.InMemory, CourseIndexes> = store.Table(),

  // The id of whoever last invited each user. An invitation from before this table has no row.
  pub invited_by: store.Table<Text, Text> = store.Table(),

  // By user id and year. Someone who has no row is in Standard at 100. There's no index of each
  // group's people, since any query could read it.
  pub terms: store.Table<(Text, Int), Private<Terms>> = store.Table(),
}

pub State is store.Tables

pub fn State.required_in(self, year: Int) -> Requirements {
  @requirements.get(year) else Requirements {}
}

// No other module can edit that table, and no mutation may call `Seen.of` (src/main.stet).
pub fn State.set_requirements(
  edit self,
  year: Int,
  wanted: Requirements,
  _confirmed: Seen<List<Renaming>>,
) {
  // Accepted hours never come to count under another name unless an officer confirmed that
  // renaming.
  proved require every was in @required_in(year).subjects {
    if @has_accepted(year, was.id) {
      any now in wanted.subjects {
        now.id == was.id and (now.name == was.name or has_renaming(_confirmed.value, was, now))
      }
    }
  }

  @requirements.put(year, wanted)
}

spec fn has_renaming(confirmed: [Renaming], was: Subject, now: Subject) -> Bool {
  confirmed.any(it => it.id == was.id and it.old_name == was.name and it.new_name == now.name)
}

pub fn State.is_ticked(self, year: Int, subject_id: Int) -> Bool {
  claim every id: Text {
    if @course(id) is some(saved) and counts_toward(saved, year, subject_id) { result }
  }

  @count_accepted(year, subject_id) > 0
}

pub fn State.count_accepted(self, year: Int, subject_id: Int) -> Int {
  @courses.count_by(it => it.ticked, (year, subject_id))
}

// These are for claims, which may look inside anyone's course or terms.
pub spec fn State.course(self, id: Str) -> Course? { inside(try @courses.row(id)) }
pub spec fn State.owner_of(self, id: Str) -> Text? { @courses.row(id)?.owner }

pub spec fn State.terms_of(self, person: Str, year: Int) -> Terms {
  stored = @terms.row((person, year)) else return Terms {}
  inside(stored)
}

pub spec fn State.needs_of(self, person: Str, year: Int) -> List<Subject> {
  @terms_of(person, year).needs(@required_in(year))
}

pub spec fn State.has_accepted(self, year: Int, subject_id: Int) -> Bool {
  any id: Text {
    @course(id) is some(saved) and counts_toward(saved, year, subject_id)
  }
}

pub spec fn State.is_in_record(self, id: Str, owner: Str, year: Int) -> Bool {
  @owner_of(id) == owner and @course(id)?.details.finished.year == year
}

// The two rules about ticks in `invariants` only add up to this if the index misses none.
pub spec fn State.has_no_stray_ticks(self) -> Bool {
  every id: Text {
    if @course(id) is some(saved) and saved.status is :accepted(ticks) {
      every tick in ticks { @required_in(saved.details.finished.year).ids().has(tick) }
    }
  }
}

pub proof fn new_state_has_no_stray_ticks() { claim State {}.has_no_stray_ticks() }

pub const database = saved_state.Database<State>.new()

// Users sign in with an email address that they've shown is theirs. Their session is in a cookie.
pub const store_options: saved_state.Options = saved_state.Options {
  members: members.Options {
    token_transport: :cookie,
    names: :confirmed_emails,
    // So that an admin who leaves can be removed by another. Any admin can then demote or disable
    // the rest.
    top_role: Role.admin.rank(),
  },
  files: attachments.Options { max_bytes_per_owner: 500_000_000, max_files_per_owner: 2_000 },
}

pub State is saved_state.Stored {
  keeps_members = true
  keeps_jobs = true
  keeps_files = true
  staff_role = Role.officer.rank()  // The lowest rank for an export that takes `Staff`.

  // This runs after every change, and if a rule is broken, nothing is saved. `stet prove` shows
  // that no mutation can break one that has a `proved require`.
  fn rules(before: State, after: State, edit tx: saved_state.Tx) {
    State { names, requirements, courses, invited_by, terms } = after
    is_officer = tx.role >= Role.officer.rank()

    only_own_name = names.all_changes(before.names, (member_id, _, _) => member_id == tx.user_id)
    kept_names =
      tx.keeps_rule("only an officer can set someone else's name", only_own_name or is_officer)
    proved require kept_names

    own_invitations = invited_by.all_changes(
      before.invited_by,
      (_, _, sender) => is_officer and (sender is none or sender == tx.user_id),
    )
    kept_senders = tx.keeps_rule("only an officer invites, and in their own name", own_invitations)
    proved require kept_senders

    officer_sets_hours = requirements.all_changes(before.requirements, (_, _, _) => is_officer)
    kept_requirements = tx.keeps_rule("only an officer sets the requirements", officer_sets_hours)
    proved require kept_requirements

    officer_sets_terms = terms.all_changes(before.terms, (key, _, new_row) => {
      now = new_row else return is_officer and not names.has(key.0)
      is_officer and key.0 != tx.user_id and now.owner == key.0
    })

    kept_terms = tx.keeps_rule(
      "only an officer sets a group or a share, and never their own",
      officer_sets_terms,
    )
    proved require kept_terms

    // That's how an officer's change notices another's.
    terms_rise = terms.all_changes(before.terms, (_, old_row, new_row) => {
      now = new_row else return true
      inside(now).revision > if old_row is some(was) { inside(was).revision } else { 0 }
    })

    kept_versions =
      tx.keeps_rule("each change to someone's terms raises their revision", terms_rise)
    proved require kept_versions

    // An officer may save someone else's course, as long as what was handed in stays the same.
    owner_changes = courses.all_changes(
      before.courses,
      (_, old_row, new_row) => match (old_row, new_row) {
        (some(was), some(now)) => was.owner == now.owner
          and (now.owner == tx.user_id or (is_officer and says_the_same(was, now)))
        (some(row), none) | (none, some(row)) => row.owner == tx.user_id
        (none, none) => true
      },
    )
    kept_owners =
      tx.keeps_rule("only its owner hands in, changes or withdraws a course", owner_changes)
    proved require kept_owners

    officer_decides = courses.all_changes(before.courses, (_, old_row, new_row) => {
      now = new_row else return true
      inside(now).status is :waiting
        or (old_row is some(was) and inside(was).status == inside(now).status)
        or (is_officer and now.owner != tx.user_id)
    })

    kept_decisions =
      tx.keeps_rule("only an officer decides on a course, and never on their own", officer_decides)
    proved require kept_decisions

    changes_wait = courses.all_changes(before.courses, (_, old_row, new_row) => {
      now = new_row else return true
      inside(now).status is :waiting or (old_row is some(was) and says_the_same(was, now))
    })

    kept_checking =
      tx.keeps_rule("a course that's new or changed waits to be checked", changes_wait)
    proved require kept_checking

    // That's how a decision notices a change that the screen's other fields don't show, such as a
    // new certificate with the old one's name.
    revisions_rise = courses.all_changes(before.courses, (_, old_row, new_row) => {
      (some(was), some(now)) = (old_row, new_row) else return true
      inside(was).revision < inside(now).revision
    })

    kept_revisions = tx.keeps_rule("each change to a course raises its revision", revisions_rise)
    proved require kept_revisions

    own_email = tx.members.get(tx.user_id)?.name
    own_lines = courses.all_changes(before.courses, (_, old_row, new_row) => {
      now = new_row else return true
      was: [Event] = if old_row is some(row) { inside(row).history } else { [] }
      adds_one_line(was, inside(now).history, own_email)
    })

    kept_history =
      tx.keeps_rule("each change to a course adds one line, with its maker's address", own_lines)
    proved require kept_history

    own_shares = terms.all_new_values(
      before.terms,
      stored => inside(stored).reduction,
      reduction => reduction is none or reduction?.set_by_email == own_email,
    )
    kept_setters = tx.keeps_rule("a newly set share has its setter's address", own_shares)
    proved require kept_setters

    // The types can't say this (share/texts.stet).
    kept_visible =
      tx.keeps_rule("no new title, name or reason looks blank", adds_no_blank(before, after))
    proved require kept_visible

    // `invariants` checks these on every save, and on the rows that a new build starts with.
    if not tx.skips_proof {
      proved require if before.has_no_repeats() { after.has_no_repeats() }
      proved require if before.has_no_stray_ticks() { after.has_no_stray_ticks() }
    }
  }

  fn invariants(before: State, after: State, edit checks: saved_state.Checks) {
    State { names, requirements, courses, terms, .. } = after

    // Two subjects with one id would share each other's ticks.
    subjects_differ = requirements.all_changes(before.requirements, (_, _, new_row) => {
      listed = (new_row else return true).subjects
      are_distinct(listed.map(it => it.id))
        and are_distinct(listed.map(it => lookalikes.saved_key(it.name)))
    })

    kept_subjects =
      checks.keeps_rule("a year's subjects have different ids and names", subjects_differ)
    proved require kept_subjects

    groups_differ = requirements.all_changes(before.requirements, (_, _, new_row) => {
      listed = (new_row else return true).groups
      are_distinct(listed.map(it => it.id))
        and are_distinct(listed.map(it => lookalikes.saved_key(it.name)))
        and listed.all(it => lookalikes.saved_key(it.name) != lookalikes.saved_key(standard))
    })

    kept_groups = checks.keeps_rule(
      "a year's groups have different ids and names, and none is Standard",
      groups_differ,
    )
    proved require kept_groups

    checks.guard_rule(
      "nobody has two courses with the same title and date",
      adds_no_repeat(before, after),
    )

    ticks_exist = courses.all_changes(before.courses, (_, _, new_row) => {
      saved = inside(new_row else return true)
      :accepted(ticks) = saved.status else return true
      not ticks.is_empty() and ticks.all(id => after.required_in(saved.year()).ids().has(id))
    })

    kept_ticks = checks.keeps_rule(
      "a course is accepted for one or more subjects of its own year",
      ticks_exist,
    )
    proved require kept_ticks

    ticked_ones_stay = requirements.all_changes(before.requirements, (year, _, _) => {
      kept = after.required_in(year).ids()
      before.required_in(year).ids().all(id => kept.has(id) or not after.is_ticked(year, id))
    })

    kept_ticked =
      checks.keeps_rule("a subject that a course counts toward isn't removed", ticked_ones_stay)
    proved require kept_ticked

    terms_fit = terms.all_changes(before.terms, (key, _, new_row) => {
      group = inside(new_row else return true).group
      names.has(key.0) and after.required_in(key.1).has_group(group)
    })

    kept_members = checks.keeps_rule("terms are for a person, and a group of their year", terms_fit)
    proved require kept_members

    used_groups_stay = requirements.all_changes(before.requirements, (year, _, _) => {
      kept = after.required_in(year)
      before.required_in(year).groups
        .all(it => kept.has_group(it.id) or not after.has_people_in(year, it.id))
    })

    kept_used = checks.keeps_rule("a group that someone is in isn't removed", used_groups_stay)
    proved require kept_used

    terms_leave = names.all_changes(
      before.names,
      (id, _, name) => name is not none or terms.count_under(id) == 0,
    )
    kept_tidy = checks.keeps_rule("someone who is removed leaves no terms behind", terms_leave)
    proved require kept_tidy
  }
}

fn State.has_people_in(self, year: Int, group: Int) -> Bool {
  @terms.all()
    .keys()
    .any(key => key.1 == year and @terms.get(key) is some(stored) and inside(stored).group == group)
}

// The oldest lines may go, and the rest stay as they were.
pub fn adds_one_line(was: [Event], now: [Event], email: Text?) -> Bool {
  newest = now.last() else return false
  kept = now.size - 1
  newest.email == email and kept <= was.size and now[..kept] == was[was.size - kept..]
}

fn adds_no_blank(before: State, after: State) -> Bool {
  after.names.all_new_values(before.names, name => name, name => not looks_blank(name))
    and after.courses.all_new_values(
      before.courses,
      stored => inside(stored).details.title,
      title => not looks_blank(title),
    )
    and after.courses.all_new_values(
      before.courses,
      stored => inside(stored).status,
      status => not (status is :returned(reason) and looks_blank(reason)),
    )
    and after.terms.all_new_values(
      before.terms,
      stored => inside(stored).reduction,
      reduction => not (reduction is some(given) and looks_blank(given.reason)),
    )
    and after.requirements.all_changes(before.requirements, (year, _, _) => {
      after.required_in(year).subjects.all(
        subject => not looks_blank(subject.name)
          or before.required_in(year).name_of(subject.id) == subject.name
      )
        and after.required_in(year).groups.all(
          group => not looks_blank(group.name)
            or before.required_in(year).group(group.id)?.name == group.name
        )
    })
}

fn are_distinct<T: Key + Copy>(items: [T]) -> Bool {
  claim result == items.all_distinct(it => it)

  var seen = Set<T>()
  for item in items {
    if not seen.add(item) { return false }
  }

  true
}

// Whether all that an officer checks is the same in both.
fn says_the_same(was: Private<Course>, now: Private<Course>) -> Bool {
  inside(was).details == inside(now).details and inside(was).certificate == inside(now).certificate
}

// Only the rules may call this, which a claim in main.stet sees to.
fn inside<T>(stored: Private<T>) -> read T {
  from stored

  stored.read(private_rows.read_as(stored.owner)) else panic("that's the row's own owner")
}
