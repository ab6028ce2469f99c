import test_tabs { css, open_tab }
import server/scenarios { checkpoint, wait }
import ../share/texts { Reason }
import ./course { Details }
import ./helpers {
  accept_for, assign, ethics, invited, mailed_code, office, on_screen, rename_to, safety, set_year,
  sign_in_by_form, signed_in, taken, technical, usual,
}
import ./subjects { Group }

// `stet eval src/main.stet` only finds a function that starts a scene if it's defined in this file.
// With `play` imported instead, it would start the server with no settings, and so with no admin.
fn play(scene: fn()) { helpers.play(scene) }

test "the example in README.md shows the figures that it says" with scenarios, test_tabs {
  play(() => {
    (admin, since) = (open_tab("/"), checkpoint())
    sign_in_by_form(admin, "admin", "a-password")
    admin.visit("/requirements?year=2026")
    for i, (name, hours) in [("Safety", "8"), ("Technical", "12")] {
      admin.click("Add a subject")
      admin.type("Subject {i + 1}", name)
      admin.type("Hours for subject {i + 1}", hours)
    }

    admin.click("Save")
    admin.click("People")
    admin.type("Their name", "Ann")
    admin.type("Their email", "ann@example.com")
    admin.click("Invite")

    ann = open_tab("/reset#{mailed_code("ann", since)}", browser: "private")
    ann.type("Password", "another-long-password")
    ann.click("Set password")
    ann.click("Sign in with it")
    sign_in_by_form(ann, "ann", "another-long-password")
    for (title, finished, hours) in [
      ("Site work", "2026-01-10", "6"), ("First aid", "2026-02-10", "5"),
    ] {
      ann.click("Hand in a course")
      ann.type("Title", title)
      ann.type("Date finished", finished)
      ann.type("Whole hours", hours)
      ann.click("Hand in")
      ann.click("My record for 2026")
    }

    expect ann.texts(css(".stats dd")) == ["0 of 20", "20", "11", "0"]
    wait(15s)
    for label in ["To check (2)", "Site work", "Safety", "Technical", "Accept"] {
      admin.click(label)
    }

    wait(15s)
    expect ann.texts(css(".stats dd")) == ["6 of 20", "14", "5", "0"]
    expect ann.texts(css(".subjects .filled")) == ["6 of 8 hours", "0 of 12 hours"]
    expect ann.texts(css(".subject-chip")) == ["Safety · 6 h"]

    for label in ["First aid", "Safety"] { admin.click(label) }
    expect admin.is_visible("Ann would be missing 9 hours instead of 14.")
    admin.click("Accept")
    wait(15s)
    expect ann.texts(css(".stats dd")) == ["11 of 20", "9", "0", "0"]
    expect ann.texts(css(".subjects .filled")) == ["8 of 8 hours", "3 of 12 hours"]
    expect ann.texts(css(".subject-chip")) == ["Safety · 3 h", "Technical · 3 h", "Safety · 5 h"]
  })
}

// Everything that someone can type and a table then shows.
type Typed = title | provider | name | email | subjects | reason | group

// Each of those that are `long` is one word, of as many wide letters as it may have.
fn word(long: [Typed], typed: Typed, most: Int) -> Text {
  if long.has(typed) { "W".repeat(most) } else { "Short" }
}

test "no table is wider than the window, whichever words are long" with scenarios, test_tabs {
  set_time_limit(5m)
  long = each(Typed.all.map(it => List.filled(1, it)) + [Typed.all])
  play(() => {
    (admin, (ann, ann_id)) = (signed_in("admin"), invited("ann"))
    admin.send(Server.people.invite("Bo", "{word(long, :email, 64)}@example.com", :staff))
    rename_to(ann, word(long, :name, 100))
    var required = usual()
    for i, edit subject in required.subjects { subject.name = "{word(long, :subjects, 39)}{i}" }
    required.groups = [Group { id: office, name: word(long, :group, 40) }]
    set_year(admin, 2027, required)
    assign(admin, ann_id, 2027, group: office, share: 50, reason: Reason(word(long, :reason, 500)))
    ids = [1, 2, 3].map(n => ann.send(Server.courses.hand_in(Details {
      ..taken("{word(long, :title, 99)}{n}", 30),
      provider: word(long, :provider, 100),
    })))

    accept_for(admin, ids[0], [safety, ethics, technical])
    admin.send(Server.checking.turn_down(on_screen(admin, ids[1]), word(long, :reason, 500)))

    tab = admin.open_tab("/")
    for address in ["/check", "/team", "/team/{ann_id}", "/people"] {
      tab.visit(address)
      for width in [1280, 390] {
        tab.resize(width, 800)
        expect tab.bounding_boxes(css("td")).all(box => box.x + box.width <= F64(width))

        // A row's menu button overhangs its cell by design.
        expect not tab.overflows_horizontally(css("html, td:not(:has(button))"))
      }
    }
  })
}
