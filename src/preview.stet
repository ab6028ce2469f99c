// What accepting a course would do to its owner's record, shown to the officer as they tick.
import server/backend { User }
import ./access
import ./courses { ShownCourse }
import ./records
import ./standing { Standing }
import ./state { State }

// Another course whose hours would move. Each list has its hours in each of the year's subjects.
pub data Move { key id: Text, title: Text, hours: Int, before: List<Int>, after: List<Int> }

pub data Effect { placed: List<Int>, moves: List<Move>, missing_before: Int, missing_after: Int }

export query of_accepting(user: User, db: State, id: Text, ticks: List<Int>) -> Effect {
  claim before Standing.new(needs, _) {
    db.owner_of(id) is some(owner)
      and db.course(id) is some(saved)
      and needs == db.needs_of(owner, saved.details.finished.year)
  }

  found = access.find(db, user, id, :decide)
  subjects = records.needs_of(db, user, found.owner, found.course.year())
  taken = records.courses_of(db, user, found.owner, found.course.year())
  decided =
    taken.map(it => if it.id == id { ShownCourse { ..it, status: :accepted(ticks) } } else { it })
  (before, after) = (Standing(subjects, taken), Standing(subjects, decided))
  Effect {
    placed: after.placed_by(id),
    moves: moves(before, after).filter(move => move.id != id),
    missing_before: before.totals.missing,
    missing_after: after.totals.missing,
  }
}

fn moves(before: Standing, after: Standing) -> List<Move> {
  all = after.courses.map(line => Move {
    id: line.course.id,
    title: line.course.details.title,
    hours: line.course.details.hours,
    before: before.placed_by(line.course.id),
    after: line.placed,
  })

  all.filter(move => move.before != move.after)
}
