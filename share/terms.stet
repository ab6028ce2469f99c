// A person's terms for one year, which are their group and their share of its hours.
import json { Json }
import ./texts { Reason }

pub type Share = Int where 0 <= it <= 100, "Enter a whole percentage, from 0 to 100."

// A share below 100. Its setter's name is kept as it was at the time. `set_by_email` is none in
// one from before it was recorded.
pub data Reduction {
  share: Share,
  reason: Reason,
  set_by: Text,
  set_at: Moment,
  set_by_email: Text? = none,
} where share < 100

pub Reduction is Json

// `group` is none for Standard. `revision` goes up with each change, even one that puts the terms
// back as they were.
pub data Terms { group: Int? = none, reduction: Reduction? = none, revision: Int = 0 }

// Its person and the officers may see all of this row.
pub Terms is Json

pub fn Terms.share(self) -> Share {
  claim if @reduction is some(given) { result == given.share } else { result == 100 }

  @reduction?.share else 100
}
