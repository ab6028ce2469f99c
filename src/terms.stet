// A person's terms for one year, which are their group and their share of its hours.
import json { Json }
import ./course { Reason }
import ./subjects { Requirements, Subject }

pub type Share = Int where 0 <= it <= 100, "Enter a whole percentage, from 0 to 100."

// A share below 100. Its setter's name is kept as it was at the time.
pub data Reduction { share: Share, reason: Reason, set_by: Text, set_at: Moment } where share < 100

pub Reduction is Json

// `group` is none for Standard. `revision` goes up with each change, even one that puts the terms
// back as they were.
pub data Terms { group: Int? = none, reduction: Reduction? = none, revision: Int = 0 }

// Its person and the officers may see all of this row.
pub Terms is Json

pub fn Terms.share(self) -> Share { @reduction?.share else 100 }

// The year's subjects, each with the hours that this person needs in it.
pub fn Terms.needs(self, required: Requirements) -> List<Subject> {
  group = @group.map(id => required.group(id) else panic("a group that someone is in stays"))
  required.subjects.map(subject => {
    in_full = group?.hours_for(subject.id) else subject.hours
    Subject { ..subject, hours: (in_full * @share()).ceil_div(100) }
  })
}
