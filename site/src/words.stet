// Phrases that several screens use.

pub fn hours(count: Int) -> Text { count.with_noun("hour", "hours") }
pub fn people(count: Int) -> Text { count.with_noun("person", "people") }
