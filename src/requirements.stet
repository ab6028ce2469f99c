// The officer's side of each year's requirements. Staff see them in their own record.
import calls { Edit, Seen }
import server/backend { Now, Staff, User }
import ../share/groups { standard }
import ../share/texts { ShortName }
import ./access
import ./account
import ./blanks
import ./lookalikes { looks_blank }
import ./state { State }
import ./subjects { Group, GroupHours, Renaming, Requirements, Subject, Year }

// `year_before` is there to start a new year from.
pub data YearToEdit { year: Year, requirements: Requirements, year_before: Requirements }

export query of_year(_officer: Staff, db: State, now: Now, year: Year?) -> YearToEdit {
  shown = year else subjects.year_of(now)
  YearToEdit {
    year: shown,
    requirements: db.required_in(shown),
    year_before: db.required_in(shown - 1),
  }
}

// What the officer would have to confirm, to save that change now.
// allow(mass-assignment): it's only compared.
export query renamings(
  _officer: Staff,
  db: State,
  year: Year,
  change: Edit<Requirements>,
) -> List<Renaming> {
  renamings_in(db, year, change.over(db.required_in(year)))
}

fn renamings_in(db: State, year: Year, wanted: Requirements) -> List<Renaming> {
  claim every was in db.required_in(year).subjects {
    if db.has_accepted(year, was.id) and wanted.name_of(was.id) is some(name) and name != was.name {
      result.any(it => it.id == was.id and it.old_name == was.name and it.new_name == name)
    }
  }

  db.required_in(year).subjects.filter_map(was => {
    new_name = try wanted.name_of(was.id)
    if new_name == was.name or not db.is_ticked(year, was.id) { return none }
    some(Renaming {
      id: was.id,
      old_name: was.name,
      new_name,
      accepted: db.count_accepted(year, was.id),
    })
  })
}

// allow(mass-assignment): the officer sets every field.
export mutation save(
  officer: Staff,
  edit db: State,
  year: Year,
  change: Edit<Requirements>,
  confirmed: Seen<List<Renaming>>,
) -> Requirements {
  requirements = with_a_row_for_each_subject(change.over(db.required_in(year)))
  check_subjects(db.required_in(year), requirements.subjects)
  check_groups(db.required_in(year), requirements.groups)
  check_subject_removals(db, year, requirements)
  check_group_removals(db, User.of_staff(officer), year, requirements)
  check_confirmed(renamings_in(db, year, requirements), confirmed.value)
  db.set_requirements(year, requirements, confirmed)
  requirements
}

// So that a removed subject's hours go with it, and a form has a field for each of the rest.
fn with_a_row_for_each_subject(wanted: Requirements) -> Requirements {
  Requirements {
    ..wanted,
    groups: wanted.groups.map(group => Group {
      ..group,
      hours: wanted.subjects.map(it => GroupHours {
        group: group.id,
        subject: it.id,
        hours: group.hours_for(it.id),
      }),
    }),
  }
}

fn check_subjects(saved: Requirements, listed: [Subject]) {
  claim succeeds
    == (listed.all_distinct(it => it.id)
      and listed.all_distinct(it => lookalikes.key(it.name))
      and listed.all(it => not looks_blank(it.name) or saved.name_of(it.id) == it.name))
  claim if succeeds { listed.all_distinct(it => lookalikes.saved_key(it.name)) }

  // A blank name is reported before any repeat, wherever they are in the list.
  for i, subject in listed {
    if saved.name_of(subject.id) != subject.name {
      blanks.check<ShortName>(subject.name, field: "subjects[{i}].name")
    }
  }

  for i, subject in listed {
    name = lookalikes.key(subject.name)
    if listed[..i].any(it => it.id == subject.id or lookalikes.key(it.name) == name) {
      fail calls.invalid("That subject is already in the list.", field: "subjects[{i}].name")
    }
  }
}

fn check_groups(saved: Requirements, groups: [Group]) {
  claim succeeds
    == (groups.all_distinct(it => it.id)
      and groups.all_distinct(it => lookalikes.key(it.name))
      and groups.all(
        it => (not looks_blank(it.name) or saved.group(it.id)?.name == it.name)
          and lookalikes.key(it.name) != lookalikes.key(standard)
      ))
  claim if succeeds { groups.all_distinct(it => lookalikes.saved_key(it.name)) }

  for i, group in groups {
    (name, field) = (lookalikes.key(group.name), "groups[{i}].name")
    if saved.group(group.id)?.name != group.name {
      blanks.check<ShortName>(group.name, field: field)
    }

    if name == lookalikes.key(standard)
        or groups[..i].any(it => it.id == group.id or lookalikes.key(it.name) == name) {
      fail calls.invalid("That group is already in the list.", field: field)
    }
  }
}

// Removing a subject would lose its ticks for good, where requiring no hours of it can be undone.
fn check_subject_removals(db: State, year: Year, requirements: Requirements) {
  claim every was in db.required_in(year).subjects {
    if succeeds and db.has_accepted(year, was.id) { requirements.name_of(was.id) is not none }
  }

  for subject in db.required_in(year).subjects {
    if not requirements.ids().has(subject.id) and db.is_ticked(year, subject.id) {
      fail calls.invalid(
        "{subject.name} can't be removed, since courses are accepted for it. You can set its hours to 0."
      )
    }
  }
}

fn check_group_removals(db: State, user: User, year: Year, requirements: Requirements) {
  for group in db.required_in(year).groups {
    if not requirements.has_group(group.id)
        and access.someone_in(db, user, year, group.id) is some(person) {
      fail calls.invalid(
        "{group.name} can't be removed, since {account.name_of(db, person)} is in it. Move them to another group first."
      )
    }
  }
}

// The number of courses may have changed since the officer was asked. They agreed to the names.
fn check_confirmed(needed: [Renaming], confirmed: [Renaming]) {
  claim succeeds == every one in needed {
    confirmed.any(
      it => it.id == one.id and it.old_name == one.old_name and it.new_name == one.new_name
    )
  }

  for renaming in needed {
    if not confirmed.any(it => Renaming { ..it, accepted: renaming.accepted } == renaming) {
      fail calls.invalid(
        "Courses are accepted for {renaming.old_name}, so renaming it has to be confirmed."
      ).with_code("unconfirmed_renaming")
    }
  }
}
