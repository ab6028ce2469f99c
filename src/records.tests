import server/scenarios { TestClient }
import ./account { joined }
import ./checking { accept_for }
import ./courses { handed_in }
import ./main { play }
import ./people { invited }
import ./requirements { officer_with_requirements, safety, set_year, usual }

with scenarios

test "a record has one person's courses for one year, and only they and officers can see it" {
  play(() => {
    (olga, (ann, ann_id), bo) = (officer_with_requirements(), invited("ann"), joined("bo"))
    set_year(olga, 2026, usual())
    accept_for(olga, handed_in(ann, "Ladders", 1, on: "2026-12-31"), [safety])
    accept_for(olga, handed_in(ann, "Lifting", 2, on: "2027-01-01"), [safety])
    accept_for(olga, handed_in(bo, "First aid", 4), [safety])
    expect ann.send(Server.records.of_year(none, 2026)).standing.totals.counted == 1
    expect ann.send(Server.records.of_year(none, none)).standing.totals.counted == 2
    expect olga.send(Server.records.of_year(ann_id, none)).standing.totals.counted == 2
    expect bo.send(Server.records.of_year(ann_id, none)) fails e and e.kind is :not_found
    expect olga.send(Server.records.of_year("nobody", none)) fails e and e.kind is :not_found
  })
}
