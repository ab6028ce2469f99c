// Where an officer sets the hours that each group needs in a year.
import calls { Edit, Seen }
import drafts
import editing { Draft }
import icons { Icon }
import widgets/dialog
import widgets/toasts
import ../../share/groups { standard }
import ../../src/requirements { YearToEdit }
import ../../src/subjects { Renaming, Requirements, Subject, Year }
import ./group_fields { GroupFields }
import ./layout { Shell, YearPicker }
import ./row_ids { new_row_id }
import ./words

view RequirementsScreen(year: Year? = none) at "/requirements" in Shell {
  live shown = await Server.requirements.of_year(year)

  <title>"Requirements"</title>
  <header>
    <hgroup>
      <h1>"Requirements"</h1>
      <p>"The hours that each group needs in {@shown.year}."</p>
    </hgroup>
    <YearPicker year={@shown.year}/>
  </header>
  <div class="columns">
    <RequirementsForm shown={@shown} key={@shown.year}/>
    <HowItWorks/>
  </div>
}

view HowItWorks() {
  <aside class="stack">
    <h2>"How hours are placed"</h2>
    <p class="muted">
      "A course counts in the year it was finished. Each of its hours goes to one of the subjects that you tick, wherever that leaves the fewest hours missing."
    </p>
    <p class="muted">
      "In a tie, the subject that's higher in the list is filled first. Use the arrows to reorder them."
    </p>
    <p class="muted">
      "Everyone begins in Standard. Set a person's group, and their share of its hours, on their record."
    </p>
    <p class="muted">
      "You can change these numbers at any time, and every record follows at once."
    </p>
  </aside>
}

view RequirementsForm(shown: YearToEdit) {
  var draft = Draft.of(shown.requirements)
  live total = @draft.subjects.sum(subject => subject.hours.value() else 0)

  // Its hours go too, or a mistake that was typed in them would stop the form from out of sight.
  fn remove_subject(place: Int) {
    id = @draft.subjects.remove(place).id.value()
    for edit group in @draft.groups { group.hours.retain(it => it.subject.value() != id) }
  }

  // This year's own groups stay, since people may be in them.
  fn copy_year_before() {
    copied = shown.year_before.groups.map(group => group.id)
    own = @draft.groups.filter(group => not copied.any(id => group.id.value() == id))
    @draft.set(shown.year_before)
    @draft.groups.append(own)
  }

  <form
    class="card wide"
    edits={edit @draft}
    key={shown.year}
    on.submit={await save(shown.year, form)}
  >
    <h2>{standard}</h2>
    for i, subject in @draft.subjects {
      <SubjectRow
        place={i}
        is_last={i == @draft.subjects.size - 1}
        subject={edit @draft.subjects[i]}
        on.move={@draft.subjects.swap(i, value)}
        on.remove={remove_subject(i)}
      />
    }
    if @draft.subjects.is_empty() {
      <div class="empty">
        <p>
          "{shown.year} has no subjects yet. Add some, such as safety, ethics and technical skill."
        </p>
        if not shown.year_before.subjects.is_empty() {
          <button type="button" on.click={copy_year_before()}>"Copy from {shown.year - 1}"</button>
        }
      </div>
    }
    <div class="row">
      <button type="button" on.click={@draft.subjects.add().id.set(new_row_id())}>
        <Icon name={icons.plus}/>
        "Add a subject"
      </button>
      <output class="end muted">"{words.hours(@total)} in all"</output>
    </div>
    <GroupFields draft={edit @draft}/>
    <drafts.Autosave name="requirements {shown.year}"/>
    <div class="row saving">
      <button type="button" class="ghost" on.click={form.reset()}>"Undo changes"</button>
      <button class="primary">"Save"</button>
    </div>
  </form>
}

// The server says when to ask. It says so again if another renamed subject has gained a course.
fn save(year: Year, change: Edit<Requirements>) {
  var confirmed = List<Renaming>()
  loop {
    // allow(unchecked-edit): no refresh changes this list, which is what the question showed.
    await Server.requirements.save(year, change, Seen.of(confirmed)) catch error {
      if error.code != "unconfirmed_renaming" { fail error }
      needed = await Server.requirements.renamings(year, change)
      if not needed.is_empty()
          and not await confirm(year, needed, is_again: not confirmed.is_empty()) {
        return
      }

      confirmed = needed
      continue
    }

    toasts.show("Saved. Everyone's hours have been placed again.", kind: :success)
    return
  }
}

fn confirm(year: Year, renamings: [Renaming], is_again: Bool) -> Bool {
  var lines = renamings.map(it => {
    courses = it.accepted.with_noun("accepted course", "accepted courses")
    "“{it.old_name}” becomes “{it.new_name}”, and its {courses} of {year} will count toward “{it.new_name}”."
  })

  if is_again {
    lines.insert(0, "Nothing was saved, since there's now more to confirm.")
  }

  await dialog.confirm(
    "Count accepted courses under a new name?",
    detail: lines.join("\n\n"),
    accept: "Rename and save",
  )
}

view SubjectRow(place: Int, is_last: Bool, edit subject: Draft<Subject>, on.move: Int, on.remove) {
  <div class="subject-row subject-{place}">
    <span class="dot"></span>
    <div>
      <input
        aria-label="Subject {place + 1}"
        placeholder="Subject"
        value={edit @subject.name}
        required
      />
    </div>
    <div>
      <label class="input">
        <input
          aria-label="Hours for subject {place + 1}"
          inputmode="numeric"
          value={edit @subject.hours}
          required
        />
        <span>"hours"</span>
      </label>
    </div>
    <div class="buttons">
      <RowButton label="Move up" place={place} is_off={place == 0} on.press={on.move(place - 1)}>
        <Icon name={icons.arrow_up}/>
      </RowButton>
      <RowButton label="Move down" place={place} is_off={is_last} on.press={on.move(place + 1)}>
        <Icon name={icons.arrow_down}/>
      </RowButton>
      <RowButton label="Remove" place={place} on.press={on.remove()}>
        <Icon name={icons.x}/>
      </RowButton>
    </div>
  </div>
}

// It isn't `disabled`, so that it keeps the focus when its row reaches an end of the list.
view RowButton(label: Str, place: Int, is_off: Bool = false, children: view(), on.press) {
  <button
    type="button"
    class="ghost icon"
    title={label}
    aria-label="{label} subject {place + 1}"
    aria-disabled={is_off}
    on.click={if not is_off { on.press() }}
  >
    children()
  </button>
}
