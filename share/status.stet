// How far a course has got in being checked.
import json { Json }
import ./texts { Reason }

// `subjects` has the ids of those that the officer ticked.
pub type Status = waiting | accepted(subjects: List<Int>) | returned(reason: Reason)

pub Status is Json

// The ids of the subjects that its hours may count toward.
pub fn Status.ticks(self) -> List<Int> {
  if self is :accepted(subjects) { subjects } else { [] }
}
