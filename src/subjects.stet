// What staff have to learn in a year.
import json { Json }
import time
import ../share/groups { standard }
import ../share/texts { ShortName }

// A form shows the message that follows each `where`.
pub type Year = Int where 2000 <= it <= 9999, "Choose a year from 2000 on."
pub type RequiredHours = Int where 0 <= it <= 500, "Enter whole hours, from 0 to 500."

// A course's ticks refer to `id`, so they last through a change of name or of order.
pub data Subject { key id: Int, name: ShortName, hours: RequiredHours }

// Where `hours` is none, the group follows Standard. A form needs a key that no other group's row
// has, so this names its group too.
pub data GroupHours { key group: Int, key subject: Int, hours: RequiredHours? = none }

pub data Group { key id: Int, name: ShortName, hours: List<GroupHours> = [] }

// Standard isn't among `groups`, and its hours are the subjects' own.
pub data Requirements { subjects: List<Subject> = [], groups: List<Group> = [] }
  where subjects.size <= 12, "A year can have up to 12 subjects.",
    groups.size <= 10, "A year can have up to 10 groups besides Standard."

// An officer may see and set all of this row.
pub Requirements is Json

// What an officer is asked before a subject's accepted courses come to count under a new name.
pub data Renaming { id: Int, old_name: Text, new_name: Text, accepted: Int }

pub fn Requirements.ids(self) -> List<Int> { @subjects.map(subject => subject.id) }

pub fn Requirements.name_of(self, id: Int) -> Text? {
  @subjects.first_where(subject => subject.id == id)?.name
}

pub fn Requirements.group(self, id: Int) -> Group? { @groups.first_where(group => group.id == id) }

// Every year has Standard, which is none.
pub fn Requirements.has_group(self, id: Int?) -> Bool {
  id is none or @groups.any(group => group.id == id)
}

pub fn Requirements.group_name(self, id: Int?) -> Text {
  added = id else return standard
  @group(added)?.name else panic("a group that someone is in stays")
}

pub fn Group.hours_for(self, subject_id: Int) -> RequiredHours? {
  @hours.first_where(it => it.subject == subject_id)?.hours
}

pub fn year_of(now: Moment) -> Year { Year(time.date(now).year) }
