// The part of the requirements' form that has a year's added groups.
import editing { Draft }
import icons { Icon }
import ../../share/groups { standard }
import ../../src/subjects { Group, GroupHours, Requirements, Subject }
import ./row_ids { new_row_id }
import ./words

pub view GroupFields(edit draft: Draft<Requirements>) {
  live subject_ids = @draft.subjects.filter_map(subject => subject.id.value())
  live rows = @draft.groups.map(group => group.hours.map(it => it.subject.value()))

  // The subject or the group that's new may be another officer's, which no handler here would see.
  task give_each_subject_a_row {
    restart on @subject_ids, @rows

    for g in 0..@draft.groups.size {
      group = @draft.groups[g].id.value() else continue
      for subject in @subject_ids {
        if row_for(@draft.groups[g], subject) is none {
          @draft.groups[g].hours.push(Draft.of(GroupHours { group, subject }))
        }
      }
    }
  }

  <hgroup class="groups-heading">
    <h2>"Other groups"</h2>
    <p>"Leave a subject empty to follow Standard."</p>
  </hgroup>
  for g, group in @draft.groups {
    <GroupCard
      place={g}
      subjects={@draft.subjects}
      group={edit @draft.groups[g]}
      on.remove={_ = @draft.groups.remove(g)}
    />
  }
  <div class="row">
    <button type="button" on.click={@draft.groups.add().id.set(new_row_id())}>
      <Icon name={icons.plus}/>
      "Add a group"
    </button>
  </div>
}

fn row_for(group: Draft<Group>, subject_id: Int?) -> Int? {
  group.hours.find_where(it => it.subject.value() == subject_id)
}

view GroupCard(place: Int, subjects: Draft<List<Subject>>, edit group: Draft<Group>, on.remove) {
  live total = subjects.sum(subject => {
    own = if row_for(@group, subject.id.value()) is some(row) {
      @group.hours[row].hours.value()
    } else {
      none
    }

    own else subject.hours.value() else 0
  })

  <div class="group" role="group" aria-label="Hours of group {place + 1}">
    <div class="group-name">
      <div>
        <input
          aria-label="Group {place + 1}"
          placeholder="Group"
          value={edit @group.name}
          required
        />
      </div>
      <output class="muted">{words.hours(@total)}</output>
      <button
        type="button"
        class="ghost icon"
        title="Remove"
        aria-label="Remove group {place + 1}"
        on.click={on.remove()}
      >
        <Icon name={icons.x}/>
      </button>
    </div>
    <div class="group-hours">
      for s, subject in subjects {
        row = row_for(@group, subject.id.value()) else continue
        name = if subject.name.text().is_blank() {
          "Subject {s + 1}"
        } else {
          Text(subject.name.text())
        }
        <div class="subject-{s}">
          <label>
            <span><span class="dot"></span>" {name}"</span>
            <input
              aria-label="{name} for group {place + 1}"
              inputmode="numeric"
              placeholder="{standard}: {subject.hours.text()}"
              value={edit @group.hours[row].hours}
            />
          </label>
        </div>
      }
    </div>
  </div>
}
