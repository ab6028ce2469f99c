// The kinds of text that mustn't be blank, each with its limit and the message that a form shows.
//
// These take text that has only invisible characters, since an earlier build saved some, and a
// server has to start on it. src/blanks.stet refuses any more, with the same messages.

pub type UserName = Text
  where not it.is_blank() and it.char_count() <= 100, "Enter a name of up to 100 characters."

// A subject's or a group's.
pub type ShortName = Text
  where not it.is_blank() and it.char_count() <= 40, "Enter a name of up to 40 characters."

// A course's.
pub type Title = Text
  where not it.is_blank() and it.char_count() <= 100, "Enter a title of up to 100 characters."

// For returning a course, or for a share.
pub type Reason = Text
  where not it.is_blank() and it.char_count() <= 500, "Give a reason, in up to 500 characters."
