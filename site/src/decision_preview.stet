// Says what accepting a course with the current ticks would do.
import calls
import icons { Icon }
import ../../src/courses { CoursePage }
import ../../src/preview { Effect }
import ./marks { Placement }
import ./words

pub view DecisionPreview(page: CoursePage, ticks: List<Int>) {
  live latest = Server.preview.of_accepting(page.course.id, ticks)
  live kept = calls.keep_previous(@latest)
  live names = page.subjects.map(subject => subject.name)

  if @kept.value is some(effect) and effect.placed.size == @names.size {
    <div class="preview stack" role="status" aria-busy={@kept.is_stale}>
      <strong>{summary(page.owner_name, effect)}</strong>
      <p><Placement names={@names} placed={effect.placed} hours={page.course.details.hours}/></p>
      for move in effect.moves {
        <div class="move">
          <small class="under">"{move.title} would move"</small>
          <Placement names={@names} placed={move.before} hours={move.hours}/>
          <Icon name={icons.arrow_right}/>
          <span class="sr-only">"to"</span>
          <Placement names={@names} placed={move.after} hours={move.hours}/>
        </div>
      }
    </div>
  }
}

fn summary(name: Str, effect: Effect) -> Text {
  if effect.missing_after == 0 {
    "{name} would have no hours missing."
  } else if effect.missing_after == effect.missing_before {
    "{name} would still be missing {words.hours(effect.missing_after)}."
  } else {
    "{name} would be missing {words.hours(effect.missing_after)} instead of {effect.missing_before}."
  }
}
