// The dialogs in which someone hands in a course, or changes one.
import editing { Draft }
import router
import widgets/dialog
import ../../src/course { Details }
import ../../src/courses { ShownCourse }
import ./layout { Field }

pub view HandInDialog(on.close) {
  var draft = Draft<Details>.blank()

  <dialog.Dialog aria-label="New course" on.close={on.close()}>
    <form
      edits={edit @draft}
      key={1}
      on.submit={
        id = await Server.courses.hand_in(form)
        form.reset()
        router.push("/courses/{id}")
      }
    >
      <h2>"Which course did you take?"</h2>
      <CourseFields details={edit @draft}/>
      <footer>
        <button type="button" on.click={on.close()}>"Cancel"</button>
        <button class="primary">"Hand in"</button>
      </footer>
    </form>
  </dialog.Dialog>
}

pub view ChangeDialog(course: ShownCourse, on.close) {
  var draft = Draft.of(course.details)

  <dialog.Dialog aria-label="Change this course" on.close={on.close()}>
    <form
      edits={edit @draft}
      key={course.id}
      on.submit={
        await Server.courses.change(course.id, form)
        on.close()
      }
    >
      <h2>"Change this course"</h2>
      if course.status is :accepted(_) {
        <p class="alert warning">
          "Any change sends it back for checking. Its hours won't count until it's accepted again."
        </p>
      }
      <CourseFields details={edit @draft}/>
      <footer>
        <button type="button" on.click={on.close()}>"Cancel"</button>
        <button class="primary">
          if course.status is :waiting { "Save" } else { "Hand in again" }
        </button>
      </footer>
    </form>
  </dialog.Dialog>
}

view CourseFields(edit details: Draft<Details>) {
  <Field label="Title" value={edit @details.title} required/>
  <Field label="Provider (optional)" value={edit @details.provider}/>
  <div class="pair">
    <Field label="Date finished" type="date" value={edit @details.finished} required/>
    <Field label="Whole hours" inputmode="numeric" value={edit @details.hours} required/>
  </div>
  <div>
    <label>
      "Note for the officer (optional)"
      <textarea placeholder="What did it cover?" value={edit @details.note}></textarea>
    </label>
  </div>
}
