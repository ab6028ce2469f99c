// The officer's side of each year's requirements. Staff see them in their own record.
import calls { Edit }
import unicode
import server/backend { Now, Staff }
import ./lookalikes { looks_blank }
import ./state { State }
import ./subjects { Requirements, Year }

// `year_before` is there to start a new year from.
pub data YearToEdit { year: Year, requirements: Requirements, year_before: Requirements }

export query of_year(_officer: Staff, db: State, now: Now, year: Year?) -> YearToEdit {
  shown = year else subjects.year_of(now)
  YearToEdit {
    year: shown,
    requirements: db.required_in(shown),
    year_before: db.required_in(shown - 1),
  }
}

// allow(mass-assignment): the officer sets every field.
export mutation save(
  _officer: Staff,
  edit db: State,
  year: Year,
  change: Edit<Requirements>,
) -> Requirements {
  requirements = change.over(db.required_in(year))
  check_new_names(db.required_in(year), requirements)
  check_distinct(requirements)
  check_removals(db, year, requirements)
  db.set_requirements(year, requirements, [])
  requirements
}

fn check_new_names(saved: Requirements, wanted: Requirements) {
  for i, subject in wanted.subjects {
    if looks_blank(subject.name) and saved.name_of(subject.id) != subject.name {
      fail calls.invalid("Enter a name of up to 40 characters.", field: "subjects[{i}].name")
    }
  }
}

fn check_distinct(requirements: Requirements) {
  claim succeeds
    == (requirements.subjects.all_distinct(it => it.id)
      and requirements.subjects.all_distinct(it => lookalikes.key(it.name)))
  claim if succeeds {
    requirements.subjects.all_distinct(it => unicode.name_key(it.name))
  }

  for i, subject in requirements.subjects {
    name = lookalikes.key(subject.name)
    if requirements.subjects[..i].any(
      it => it.id == subject.id or lookalikes.key(it.name) == name
    ) {
      fail calls.invalid("That subject is already in the list.", field: "subjects[{i}].name")
    }
  }
}

// Removing a subject would lose its ticks for good, where requiring no hours of it can be undone.
fn check_removals(db: State, year: Year, requirements: Requirements) {
  for subject in db.required_in(year).subjects {
    if not requirements.ids().has(subject.id) and db.is_ticked(year, subject.id) {
      fail calls.invalid(
        "{subject.name} can't be removed, since courses are accepted for it. You can set its hours to 0."
      )
    }
  }
}
