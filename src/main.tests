import test_tabs { css }
import server/scenarios
import ../share/texts { Reason }
import ./course { Details }
import ./helpers {
  accept_for, assign, ethics, invited, office, on_screen, play, rename_to, safety, set_year,
  signed_in, taken, technical, usual,
}
import ./subjects { Group }

// Everything that someone can type and a table then shows.
type Typed = title | provider | name | email | subjects | reason | group

// Each of those that are `long` is one word, of as many wide letters as it may have.
fn word(long: [Typed], typed: Typed, most: Int) -> Text {
  if long.has(typed) { "W".repeat(most) } else { "Short" }
}

test "no table is wider than the window, whichever words are long" with scenarios, test_tabs {
  set_time_limit(5m)
  long = each(Typed.all.map(it => List.filled(1, it)) + [Typed.all])
  play(() => {
    (admin, (ann, ann_id)) = (signed_in("admin"), invited("ann"))
    admin.send(Server.people.invite("Bo", "{word(long, :email, 64)}@example.com", :staff))
    rename_to(ann, word(long, :name, 100))
    var required = usual()
    for i, edit subject in required.subjects { subject.name = "{word(long, :subjects, 39)}{i}" }
    required.groups = [Group { id: office, name: word(long, :group, 40) }]
    set_year(admin, 2027, required)
    assign(admin, ann_id, 2027, group: office, share: 50, reason: Reason(word(long, :reason, 500)))
    ids = [1, 2, 3].map(n => ann.send(Server.courses.hand_in(Details {
      ..taken("{word(long, :title, 99)}{n}", 30),
      provider: word(long, :provider, 100),
    })))

    accept_for(admin, ids[0], [safety, ethics, technical])
    admin.send(Server.checking.turn_down(on_screen(admin, ids[1]), word(long, :reason, 500)))

    tab = admin.open_tab("/")
    for address in ["/check", "/team", "/team/{ann_id}", "/people"] {
      tab.visit(address)
      for width in [1280, 390] {
        tab.resize(width, 800)
        expect tab.bounding_boxes(css("td")).all(box => box.x + box.width <= F64(width))

        // A row's menu button overhangs its cell by design.
        expect not tab.overflows_horizontally(css("html, td:not(:has(button))"))
      }
    }
  })
}
