// A course that someone has handed in, and what can happen to it.
import json { Json }
import time
import server/backend_uploads { SavedFile }
import ../share/status { Status }
import ../share/texts { Title }

pub type CourseHours = Int where 1 <= it <= 500, "Enter whole hours, from 1 to 500."
pub type FinishDate = time.Date where it.year >= 2000, "Enter a date from 2000 on."
pub type Provider = Text where it.char_count() <= 100, "Keep this to 100 characters."
pub type Note = Text where it.char_count() <= 1_000, "Keep the note to 1,000 characters."

// What its owner types.
pub data Details {
  title: Title,
  provider: Provider = "",
  finished: FinishDate,
  hours: CourseHours,
  note: Note = "",
}

pub Details is Json

pub type Act =
  | handed_in(hours: Int)
  | changed(old_hours: Int, new_hours: Int)
  | attached_certificate
  | removed_certificate
  | accepted(subject_names: List<Text>)
  | returned(reason: Text)

// Names are kept as they were at the time. `email` is none in a line from before it was recorded.
pub data Event { at: Moment, name: Text, act: Act, email: Text? = none }

pub Event is Json

// `revision` goes up with each change, even one that puts the course back as it was.
pub data Course {
  details: Details,
  certificate: SavedFile? = none,
  status: Status = :waiting,
  revision: Int = 0,
  history: List<Event> = [],
}

// Without a limit, anyone could make a row as large as they liked by saving it over and over.
const events_kept = 50

pub fn Course.log(edit self, take event: Event) {
  @revision += 1
  @history.push(event)
  if @history.size > events_kept { _ = @history.remove(0) }
}

pub fn Course.year(self) -> Int { @details.finished.year }
