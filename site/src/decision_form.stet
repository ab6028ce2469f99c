// Where an officer ticks a course's subjects and accepts it, or returns it with a reason.
import calls
import router
import widgets/dialog
import widgets/toasts
import ../../share/texts { Reason }
import ../../src/checking
import ../../src/courses { CoursePage }
import ../../src/subjects { Subject }
import ./decision_preview { DecisionPreview }

pub view DecisionForm(page: CoursePage) {
  live decision = calls.deciding_on(page.checklist)
  live year = page.course.details.finished.year
  live saved = page.course.status.ticks()
  var ticks = @saved
  var is_returning = false

  // A subject may be removed after it's ticked.
  live chosen = page.subjects.map(subject => subject.id).filter(id => @ticks.has(id))

  // Someone who is working through the queue goes back to it.
  var is_from_queue = page.course.status is :waiting

  // The boxes follow someone else's decision, or the next save would undo it.
  task follow_saved {
    restart on @saved

    @ticks = @saved
  }

  fn finish(news: Str) {
    toasts.show(news, kind: :success)
    @is_returning = false
    if @is_from_queue { router.push("/check") }
  }

  <form
    class="card"
    on.submit={
      await Server.checking.accept(@decision.seen, @chosen)
      finish("Accepted {page.course.details.title}.")
    }
  >
    <h2>"What may it count toward?"</h2>
    if page.subjects.is_empty() {
      <p>
        "{@year} has no subjects yet. " <a href="/requirements?year={@year}">"Set them first."</a>
      </p>
    }
    <div class="ticks" role="group" aria-label="Subjects">
      for place, subject in page.subjects {
        <Tick place={place} subject={subject} ticks={edit @ticks}/>
      }
    </div>
    if not @chosen.is_empty() and Set.of(@chosen) != Set.of(@saved) {
      <DecisionPreview page={page} ticks={@chosen}/>
    }
    <footer>
      <button type="button" on.click={@is_returning = true}>"Return it…"</button>
      <button class="primary">
        if page.course.status is :accepted(_) { "Save subjects" } else { "Accept" }
      </button>
    </footer>
  </form>
  if @is_returning {
    <ReturnDialog
      name={page.owner_name}
      on.close={@is_returning = false}
      on.send={
        await Server.checking.turn_down(@decision.seen, value)
        finish("Returned {page.course.details.title}.")
      }
    />
  }
}

view Tick(place: Int, subject: Subject, edit ticks: List<Int>) {
  <label class="tick subject-{place}">
    <input
      type="checkbox"
      checked={@ticks.has(subject.id)}
      on.change={
        if checked { @ticks.push(subject.id) } else { @ticks.retain(id => id != subject.id) }
      }
    />
    {subject.name}
  </label>
}

view ReturnDialog(name: Str, on.close, on.send: Reason) {
  fn send(reason: Reason) { await on.send(reason) }

  <dialog.Dialog aria-label="Return this course" on.close={on.close()}>
    <form on.submit={await send(form)}>
      <h2>"Return this course"</h2>
      <p class="muted">
        "Its hours won't count. {name} will see your reason, and can hand it in again."
      </p>
      <div><label>"Reason" <textarea name="reason"></textarea></label></div>
      <footer>
        <button type="button" on.click={on.close()}>"Cancel"</button>
        <button class="danger">"Return"</button>
      </footer>
    </form>
  </dialog.Dialog>
}
