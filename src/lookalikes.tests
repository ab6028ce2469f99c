import test_tabs { BrowserTab, css }
import server/scenarios
import ./checking
import ./helpers {
  assign, firm_with_office, handed_in, invited, joined, on_screen, play, rename_to, set_year,
  signed_in, usual,
}
import ./people

const unseen: [Str] = [
  " ",
  "\t",
  "\u{a0}",
  "\u{3000}",
  "\u{ad}",
  "\u{200b}",
  "\u{200e}",
  "\u{2800}",
  "\u{3164}",
  "\u{fe0f}",
  "\u{fffc}",
  "\u{e0041}",
]

test "any run of spaces and invisible characters looks blank, until a letter is put in" (
  before: List<u8>,
  after: List<u8>,
) {
  (left, right) = (unseen_run(before), unseen_run(after))
  expect looks_blank(left + right) and not looks_blank("{left}{each("a", "é", "安", "-")}{right}")
}

fn unseen_run(picks: [u8]) -> Text { picks.map(it => Text(unseen[it % unseen.size])).join("") }

test "each form refuses an invisible entry as blank" with scenarios, test_tabs {
  play(() => {
    admin = signed_in("admin")
    set_year(admin, 2027, usual())
    (own, anns) = (handed_in(admin, "Yoga", 1), handed_in(joined("ann"), "Welding", 3))
    tab = admin.open_tab("/")
    tab.visit("/courses/{own}")
    tab.click("Change")
    expect refusal(tab, "Title", "Save") == ["Enter a title of up to 100 characters."]

    tab.visit("/courses/{anns}")
    tab.click("Return it…")
    expect refusal(tab, "Reason", "Return") == ["Give a reason, in up to 500 characters."]

    tab.visit("/requirements")
    expect refusal(tab, "Subject 2", "Save") == ["Enter a name of up to 40 characters."]

    tab.visit("/account")
    expect refusal(tab, "Your name", "Save name") == ["Enter a name of up to 100 characters."]

    tab.visit("/people")
    tab.type("Their email", "bo@example.com")
    expect refusal(tab, "Their name", "Invite") == ["Enter a name of up to 100 characters."]
  })
}

fn refusal(tab: BrowserTab, field: Str, button: Str) -> List<Text> {
  tab.type(field, "\u{ad} \u{3164}")
  tab.click(button)
  tab.texts(css(".field-error, .form-error"))
}

test "U+FFFC and U+2800 make no new title, and alone are blank, though Braille isn't"
    with scenarios {
  play(() => {
    (admin, (ann, ann_id)) = (signed_in("admin"), invited("ann"))
    id = handed_in(ann, "Fire drill", 3, on: "2026-01-05")
    for title in ["Fire drill\u{fffc}", "Fire drill\u{2800}", "Fire\u{2800}drill"] {
      expect handed_in(ann, title, 3, on: "2026-01-05") fails e and e.message.contains("already")
    }

    expect handed_in(ann, "⠁⠃", 3, on: "2026-01-05") succeeds

    blank: Text = each("\u{fffc}", "\u{2800}")
    var in_subject = firm_with_office(), in_group = firm_with_office()
    (in_subject.subjects[0].name, in_group.groups[0].name) = (blank, blank)
    expect handed_in(ann, blank, 3) fails e and e.message.starts_with("Enter a title")
    for wanted in [in_subject, in_group] {
      expect set_year(admin, 2026, wanted) fails e and e.message.starts_with("Enter a name")
    }

    expect rename_to(ann, blank) fails e and e.message.starts_with("Enter a name")
    expect admin.send(Server.people.invite(blank, "bo@example.com", :staff)) fails e
      and e.message.starts_with("Enter a name")
    expect admin.send(Server.checking.turn_down(on_screen(admin, id), blank)) fails e
      and e.message.starts_with("Give a reason")
    expect assign(admin, ann_id, 2026, share: 50, reason: blank) fails e
      and e.message.starts_with("Give a reason")
  })
}

fn every_character() -> List<Char> {
  var all = List<Char>()
  for code in 0..=0x10ffff {
    if Char.of(u32(code)) is some(c) { all.push(c) }
  }

  all
}

type Look = invisible | space | drawn

// As README.md lists them.
fn look_of(c: Char) -> Look {
  if unicode.is_default_ignorable(c) or c == '\u{fffc}' { return :invisible }
  if c.is_space() or c == '\u{2800}' { :space } else { :drawn }
}

test "every character is invisible, a space or drawn, for repeats and for blanks alike" {
  set_time_limit(2m)
  (joined_up, spaced) = (key("12"), key("1 2"))
  missed = every_character().filter(c => {
    between = key("1{c}2")
    (between == joined_up, between == spaced, looks_blank("{c}"))
      != (look_of(c) is :invisible, look_of(c) is :space, look_of(c) is not :drawn)
  })

  expect missed.map(c => Int(c).hex(4)) == []
}

test "every letter of every alphabet matches its capital and its small form" {
  set_time_limit(2m)
  missed = every_character().filter(c => unicode.is_upper(c) or unicode.is_lower(c)).filter(c => {
    (word, folded) = ("a{c}b", "a{unicode.lower_char(c)}b")
    [unicode.upper(word), unicode.lower(word), folded].any(other => key(other) != key(word))
  })

  expect missed == []
}

// Each row has the ways to write one letter, and no two rows are the same letter.
const letters: [[Str]] = [
  ["i", "I", "ı", "İ", "I\u{307}", "i\u{307}", "I\u{200d}\u{307}"],
  ["í", "Í", "ı\u{301}", "İ\u{301}"],
  ["ị", "Ị", "ı\u{323}", "İ\u{323}"],
  ["î", "Î"],
  ["ï", "Ï"],
  ["l", "L"],
  ["s", "S"],
  ["ş", "Ş", "s\u{327}"],
  ["z", "Z"],
  ["ż", "Ż", "z\u{307}"],
]

test "two words match just when they have the same letters, however those are written" (
  word: List<(u8, u8, u8)>,
  place: u8,
  replacement: u8,
) {
  var one = List<Str>(), other = List<Str>()
  for (letter, way, other_way) in word {
    ways = letters[letter % letters.size]
    one.push(ways[way % ways.size])
    other.push(ways[other_way % ways.size])
  }

  expect key(one.join("")) == key(other.join(""))
  if word.is_empty() { return }
  (at, ways) = (place % word.size, letters[replacement % letters.size])
  other[at] = ways[0]
  expect (key(one.join("")) == key(other.join(""))) == ways.has(one[at])
}
