// Compares names as a reader would. A browser draws any run of spaces as one, and some characters
// not at all, and pasted text often has both.
import unicode

// Names with the same `unicode.name_key` have the same key here too. `State.invariants` compares
// only those, since a server has to start on any lookalikes that an earlier build saved.
pub fn key(name: Str) -> Text { as_drawn(unicode.name_key(name)) }

// Unlike `Str.is_blank`, this counts every character that `key` ignores.
pub fn looks_blank(text: Str) -> Bool { as_drawn(text).is_empty() }

fn as_drawn(name: Str) -> Text {
  visible = unicode.split_where(name, unicode.is_default_ignorable).join("")
  unicode.nfc(unicode.words(visible).join(" "))
}
