// Phrases that several screens use.

pub fn hours(count: Int) -> Text { count.with_noun("hour", "hours") }
