// When two titles, or two names of subjects or groups, count as the same. There are three senses,
// and each takes in the one after it.
//
// 1. By `key`, if a reader would take them for the same. A browser draws any run of spaces as one,
//    and some characters not at all, and pasted text often has both. This is the rule that people
//    meet: it refuses a repeat as it's sent, and finds last year's group.
// 2. By `saved_key`, if they differ only in capitals or in the spaces around them. Saved rows are
//    held to just this (`State.invariants`), since a server has to start on any lookalikes that an
//    earlier build let in. It also chooses between two such groups (regrouping.stet).
// 3. Exactly. Courses are placed by date and then by exact title, so only that has to differ for
//    their order of arrival not to matter. It's all that's proved about titles (`is_repeat`).
import unicode

pub fn key(name: Str) -> Text { with_one_i(as_drawn(saved_key(name))) }

// If this came to match more, a server could refuse to start on its data. Change `key` instead.
pub fn saved_key(name: Str) -> Text { unicode.name_key(name) }

// Unlike `Str.is_blank`, this counts every character that `key` ignores.
pub fn looks_blank(text: Str) -> Bool { as_drawn(text).is_empty() }

fn as_drawn(name: Str) -> Text {
  visible = unicode.split_where(name, is_invisible).join("")
  unicode.words(visible.replace(blank_braille, " ")).join(" ")
}

// Unicode counts these two as symbols, but a browser draws nothing for them.
const object_replacement = '\u{fffc}'
const blank_braille = "\u{2800}"

fn is_invisible(c: Char) -> Bool { unicode.is_default_ignorable(c) or c == object_replacement }

const dot_above = '\u{307}'

// In Turkish, I is the capital of ı, and İ of i. A name doesn't say which language it's in, so all
// four count as one letter. In lower case, İ is an i with a dot among its accents.
fn with_one_i(lower_case: Str) -> Text {
  var plain = "", is_on_i = false
  for c in unicode.nfd(lower_case).chars {
    if unicode.mark_category(c) is none { is_on_i = c is 'i' | 'ı' }
    if not (is_on_i and c == dot_above) {
      plain.push_char(if c == 'ı' { 'i' } else { c })
    }
  }

  plain
}
