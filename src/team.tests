import test_tabs { css }
import server/scenarios { becomes_true }
import ./account { joined }
import ./checking { accept_for }
import ./courses { handed_in }
import ./main { play }
import ./people { invited }
import ./records { fill_record }
import ./requirements { ethics, officer_with_requirements, safety, set_year, technical, usual }

with scenarios, test_tabs

test "the overview has everyone who hasn't left, follows changes, and can be downloaded" {
  play(() => {
    (olga, ann, bo, (_, leaver)) =
      (officer_with_requirements(), joined("ann"), joined("bo"), invited("cy"))
    fill_record(olga, ann)
    _ = olga.send(Server.people.set_disabled(leaver, true))
    expect ann.send(Server.team.of_year(none)) fails e and e.kind is :forbidden

    tab = olga.open_tab("/team")
    accept_for(olga, handed_in(bo, "Diploma", 25), [safety, ethics, technical])
    expect becomes_true(15s, () => tab.texts(css(".stats dd")) == ["1 of 4", "57", "7", "3"])
    expect tab.texts(css("tbody tr")) == [
      "A Admin admin@example.com 0 of 8 0 of 4 0 of 12 24 0 Short",
      "a ann ann@example.com 8 of 8 4 of 4 3 of 12 9 7 Short",
      "b bo bo@example.com 8 of 8 4 of 4 12 of 12 0 0 Complete",
      "o olga olga@example.com 0 of 8 0 of 4 0 of 12 24 0 Short",
    ]

    tab.type("Search", "ann@")
    expect becomes_true(2s, () => tab.count(css("tbody tr")) == 1)
    expect tab.count(css("tbody .meter i")) == 24 and tab.count(css("tbody .meter .on")) == 15
    tab.click("Download")
    expect tab.downloads()[0].body.starts_with("\u{feff}")
    expect tab.downloads()[0].text().lines() == [
      "Name,Email,Missing,Waiting,Safety (of 8),Ethics (of 4),Technical (of 12)",
      `"ann","ann@example.com","9","7","8","4","3"`,
    ]
  })
}

test "an officer goes from a past year to someone's record and course in that year, and back" {
  play(() => {
    (olga, ann) = (officer_with_requirements(), joined("ann"))
    tab = olga.open_tab("/team")
    tab.click("Previous year")
    expect tab.is_visible("No hours have been set for 2026 yet.")
    set_year(olga, 2026, usual())
    accept_for(olga, handed_in(ann, "Ladders", 3, on: "2026-05-01"), [safety])
    tab.reload()
    tab.click(css(".name", text: "ann"))
    expect tab.is_visible("21 hours still missing for 2026.")
      and not tab.is_visible("Hand in a course")
    tab.click("Ladders")
    tab.click("ann's record for 2026")
    tab.click("Next year")
    expect tab.texts(css("hgroup"))[0] == "ann 24 hours still missing for 2027."
  })
}
