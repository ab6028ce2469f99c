// A person's own hours, which follow from the year's requirements and their terms.
import ../share/terms { Terms }
import ./subjects { Requirements, Subject }

// The year's subjects, each with the hours that this person needs in it.
pub fn needs_under(terms: Terms, required: Requirements) -> List<Subject> {
  // It's their share of their group's hours, rounded up.
  claim result.size == required.subjects.size and every s, subject in required.subjects {
    result[s].id == subject.id
      and result[s].name == subject.name
      and 100 * (result[s].hours - 1)
        < hours_of(required, terms.group, subject) * terms.share()
        <= 100 * result[s].hours
  }

  // A share never adds hours, and only one of 0 lets anyone off a subject.
  claim every s, subject in required.subjects {
    result[s].hours <= hours_of(required, terms.group, subject)
      and (result[s].hours == 0)
        == (hours_of(required, terms.group, subject) == 0 or terms.share() == 0)
  }

  // Someone whose terms were never set needs just the year's own hours.
  claim if terms == Terms {} { result == required.subjects }

  group = terms.group.map(id => required.group(id) else panic("a group that someone is in stays"))
  required.subjects.map(subject => {
    in_full = group?.hours_for(subject.id) else subject.hours
    Subject { ..subject, hours: (in_full * terms.share()).ceil_div(100) }
  })
}

// A group's hours in a subject are its own, or Standard's where it has none.
spec fn hours_of(required: Requirements, group_id: Int?, subject: Subject) -> Int {
  id = group_id else return subject.hours
  group = required.groups.first_where(it => it.id == id) else return subject.hours
  row = group.hours.first_where(it => it.subject == subject.id) else return subject.hours
  row.hours else subject.hours
}
