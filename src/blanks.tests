import test_tabs { BrowserTab, css }
import server/scenarios
import ./helpers { Firm, handed_in, play }

table Kind     | longest: Int | message: Str {
  title        | 100          | "Enter a title of up to 100 characters."
  own_name     | 100          | "Enter a name of up to 100 characters."
  guest_name   | 100          | "Enter a name of up to 100 characters."
  subject_name | 40           | "Enter a name of up to 40 characters."
  group_name   | 40           | "Enter a name of up to 40 characters."
  why_returned | 500          | "Give a reason, in up to 500 characters."
  why_a_share  | 500          | "Give a reason, in up to 500 characters."
}

// Opens the form for that kind of text, and fills in the rest. Returns its field and its button.
fn open_form(tab: BrowserTab, firm: Firm, kind: Kind) -> (Text, Text) {
  match kind {
    :title => {
      tab.click("Hand in a course")
      tab.type("Date finished", "2026-01-05")
      tab.type("Whole hours", "3")
      ("Title", "Hand in")
    }
    :own_name => {
      tab.visit("/account")
      ("Your name", "Save name")
    }
    :guest_name => {
      tab.visit("/people")
      tab.type("Their email", "cy@example.com")
      ("Their name", "Invite")
    }
    :subject_name | :group_name => {
      tab.visit("/requirements?year=2026")
      (if kind is :subject_name { "Subject 1" } else { "Group 1" }, "Save")
    }
    :why_returned => {
      tab.visit("/courses/{handed_in(firm.bo.client, "Ladders", 5)}")
      tab.click("Return it…")
      ("Reason", "Return")
    }
    :why_a_share => {
      tab.visit("/team/{firm.bo.id}?year=2026")
      tab.type("Their share, in percent", "50")
      ("Reason, for a share below 100", "Save")
    }
  }
}

test "each kind of text is taken up to its limit, and has one message for too long and for blank"
    with scenarios, test_tabs {
  play(() => {
    (firm, kind) = (Firm(), each(Kind.all))
    tab = firm.olga.client.open_tab("/")
    (field, button) = open_form(tab, firm, kind)
    longest = "é".repeat(kind.longest)
    for refused in ["{longest}é", " ", "\u{ad}"] {
      tab.type(field, refused)
      tab.click(button)
      expect tab.texts(css(".field-error, .form-error")) == [kind.message]
    }

    tab.type(field, longest)
    tab.click(button)
    expect tab.count(css(".field-error, .form-error")) == 0
    if kind is :why_returned { tab.back() }

    tab.reload()
    expect tab.screen().contains(longest)
  })
}
