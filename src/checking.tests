import tasks
import server/scenarios { TestClient }
import ./account { joined, signed_in }
import ./courses { change_to, handed_in, shown, taken }
import ./main { play }
import ./requirements { ethics, officer_with_requirements, safety, set_year, usual }

with scenarios

pub fn accept_for(officer: TestClient, id: Str, take ticks: List<Int>) {
  officer.send(Server.checking.accept(Seen.of(shown(officer, id)), ticks))
}

test "only an officer decides, and not on their own course" {
  play(() => {
    (olga, ann) = (officer_with_requirements(), joined("ann"))
    for owner in [copy olga, ann] {
      id = handed_in(owner, "First aid", 6)
      seen = Seen.of(shown(owner, id))
      expect not owner.send(Server.courses.one(id)).may_decide
      expect owner.send(Server.checking.accept(seen, [safety])) fails e and e.kind is :forbidden
      expect owner.send(Server.checking.turn_down(seen, "No")) fails e and e.kind is :forbidden
      accept_for(signed_in("admin"), id, [ethics, safety, ethics])
      expect shown(owner, id).status == :accepted([safety, ethics])
    }
  })
}

test "a course is accepted only for subjects of its own year" {
  play(() => {
    (olga, ann) = (officer_with_requirements(), joined("ann"))
    id = handed_in(ann, "First aid", 6, on: "2026-12-31")
    expect accept_for(olga, id, []) fails e and e.message == "Tick at least one subject."
    expect accept_for(olga, id, [safety]) fails e and e.message.contains("no longer required")
  })
}

test "changing a course sends it back for checking, but saving it as it was doesn't" {
  play(() => {
    (olga, ann) = (officer_with_requirements(), joined("ann"))
    id = handed_in(ann, "First aid", 6)
    accept_for(olga, id, [safety])
    change_to(ann, id, taken("First aid", 6))
    expect shown(ann, id).status == :accepted([safety])
    for changed in [
      taken("First aid", 7),
      taken("First aid", 5),
      taken("Welding", 5),
      taken("Welding", 5, on: "2026-02-01"),
    ] {
      accept_for(olga, id, [safety])
      change_to(ann, id, changed)
      expect shown(ann, id).status is :waiting
    }
  })
}

test "a returned course can be handed in again as it is" {
  play(() => {
    (olga, ann) = (officer_with_requirements(), joined("ann"))
    id = handed_in(ann, "First aid", 6)
    olga.send(Server.checking.turn_down(Seen.of(shown(olga, id)), "Was it really 6?"))
    expect shown(ann, id).status == :returned("Was it really 6?")
    change_to(ann, id, taken("First aid", 6))
    expect shown(ann, id).status is :waiting
  })
}

test "a course that has changed since the officer saw it isn't accepted, even if it's changed back" {
  play(() => {
    (olga, ann) = (officer_with_requirements(), joined("ann"))
    id = handed_in(ann, "First aid", 6)
    accepting = Server.checking.accept(Seen.of(shown(olga, id)), [safety])
    for hours in [60, 6] {
      change_to(ann, id, taken("First aid", hours))
      expect olga.send(accepting) fails e and e.code == "changed_elsewhere"
    }
  })
}

test "when two officers and the owner act at once, unchecked hours are never accepted" {
  play(() => {
    (olga, admin, ann) = (officer_with_requirements(), signed_in("admin"), joined("ann"))
    id = handed_in(ann, "First aid", 6)
    seen = shown(olga, id)
    simulate(only: [], () => {
      replies = tasks.map_index(3, i => match i {
        0 => olga.post_call(Server.checking.accept(Seen.of(seen), [safety]))
        1 => admin.post_call(Server.checking.accept(Seen.of(seen), [ethics]))
        else => ann.post_call(
          Server.courses.change(id, calls.Edit.of(seen.details, taken("First aid", 60)))
        )
      })

      expect replies[..2].count(reply => reply.status() == 200) <= 1
      expect shown(ann, id).details.hours == 60 and shown(ann, id).status is :waiting
    })
  })
}

test "a subject can't be removed while a course is accepted for it" {
  play(() => {
    (olga, ann) = (officer_with_requirements(), joined("ann"))
    id = handed_in(ann, "First aid", 6)
    accept_for(olga, id, [safety])
    var without_safety = usual()
    without_safety.subjects.retain(subject => subject.id != safety)
    expect set_year(olga, 2027, without_safety) fails e
      and e.message.contains("Safety can't be removed")
    accept_for(olga, id, [ethics])
    set_year(olga, 2027, without_safety)
  })
}
