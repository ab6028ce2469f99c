// A person's terms for one year, which are their group and their share of its hours.
import json { Json }
import ../share/texts { Reason }
import ./subjects { Requirements, Subject }

pub type Share = Int where 0 <= it <= 100, "Enter a whole percentage, from 0 to 100."

// A share below 100. Its setter's name is kept as it was at the time. `set_by_email` is none in
// one from before it was recorded.
pub data Reduction {
  share: Share,
  reason: Reason,
  set_by: Text,
  set_at: Moment,
  set_by_email: Text? = none,
} where share < 100

pub Reduction is Json

// `group` is none for Standard. `revision` goes up with each change, even one that puts the terms
// back as they were.
pub data Terms { group: Int? = none, reduction: Reduction? = none, revision: Int = 0 }

// Its person and the officers may see all of this row.
pub Terms is Json

pub fn Terms.share(self) -> Share {
  claim if @reduction is some(given) { result == given.share } else { result == 100 }

  @reduction?.share else 100
}

// The year's subjects, each with the hours that this person needs in it.
pub fn Terms.needs(self, required: Requirements) -> List<Subject> {
  // It's their share of their group's hours, rounded up.
  claim result.size == required.subjects.size and every s, subject in required.subjects {
    result[s].id == subject.id
      and result[s].name == subject.name
      and 100 * (result[s].hours - 1)
        < hours_of(required, @group, subject) * @share()
        <= 100 * result[s].hours
  }

  // A share never adds hours, and only one of 0 lets anyone off a subject.
  claim every s, subject in required.subjects {
    result[s].hours <= hours_of(required, @group, subject)
      and (result[s].hours == 0) == (hours_of(required, @group, subject) == 0 or @share() == 0)
  }

  // Someone whose terms were never set needs just the year's own hours.
  claim if self == Terms {} { result == required.subjects }

  group = @group.map(id => required.group(id) else panic("a group that someone is in stays"))
  required.subjects.map(subject => {
    in_full = group?.hours_for(subject.id) else subject.hours
    Subject { ..subject, hours: (in_full * @share()).ceil_div(100) }
  })
}

// A group's hours in a subject are its own, or Standard's where it has none.
spec fn hours_of(required: Requirements, group_id: Int?, subject: Subject) -> Int {
  id = group_id else return subject.hours
  group = required.groups.first_where(it => it.id == id) else return subject.hours
  row = group.hours.first_where(it => it.subject == subject.id) else return subject.hours
  row.hours else subject.hours
}
