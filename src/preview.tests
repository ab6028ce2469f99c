import test_tabs { css }
import server/scenarios { becomes_true }
import ./helpers {
  accept_for, ethics, handed_in, joined, officer_with_requirements, play, safety, set_year, shown,
  technical, usual,
}

with scenarios, test_tabs

test "an officer sees which earlier hours would move, and then they do" {
  play(() => {
    (olga, ann) = (officer_with_requirements(), joined("ann"))
    site_work = handed_in(ann, "Site work", 6, on: "2027-01-10")
    accept_for(olga, site_work, [safety, technical])
    accept_for(olga, handed_in(ann, "Bribery", 4, on: "2027-01-11"), [ethics])
    id = handed_in(ann, "First aid", 5)
    expect ann.send(Server.preview.of_accepting(id, [safety])) fails e and e.kind is :forbidden

    tab = olga.open_tab("/courses/{id}")
    tab.click("Ethics")
    expect tab.texts(css(".preview > *")) == ["ann would still be missing 14 hours.", "Spare · 5 h"]
    tab.click("Safety")
    expect tab.texts(css(".preview > *")) == [
      "ann would be missing 9 hours instead of 14.",
      "Safety · 5 h",
      "Site work would move Safety · 6 h to Safety · 3 h Technical · 3 h",
    ]

    tab.click("Accept")
    tab.visit("/courses/{site_work}")
    expect tab.texts(css(".placed .subject-chip")) == ["Safety · 3 h", "Technical · 3 h"]
    tab.click("Technical")
    expect tab.is_visible("ann would be missing 12 hours instead of 9.")
    tab.click("Save subjects")
    expect tab.texts(css(".placed .subject-chip")) == ["Safety · 6 h"]
  })
}

test "a tick goes with its subject, if that's removed while the course is open" {
  play(() => {
    olga = officer_with_requirements()
    id = handed_in(joined("ann"), "First aid", 5)
    tab = olga.open_tab("/courses/{id}")
    tab.click("Safety")
    tab.click("Ethics")
    var fewer = usual()
    fewer.subjects.retain(subject => subject.id == ethics)
    set_year(olga, 2027, fewer)
    expect becomes_true(15s, () => tab.is_visible("ann would have no hours missing."))
    tab.click("Accept")
    expect tab.has_text(css("body"), "has changed since") and shown(olga, id).status is :waiting
    tab.click("Accept")
    expect shown(olga, id).status == :accepted([ethics])
  })
}
