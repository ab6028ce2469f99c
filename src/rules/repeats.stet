// Nobody has two courses with the same title and date. Such a pair would count its hours twice. And
// since courses are placed by date and then title, its order of arrival would decide where they go.
// lookalikes.stet says which titles count as the same, here and elsewhere.
part of state

// What no two courses may share.
fn identity(owner: Str, details: Details) -> (Text, time.Date, Text) {
  (owner, details.finished, lookalikes.saved_key(details.title))
}

fn State.identity_at(self, id: Text) -> (Text, time.Date, Text) {
  stored = @courses.get(id) else panic("that id has just been listed")
  identity(stored.owner, inside(stored).details)
}

// A unique index would be simpler, but any query could then read the titles in its keys.
fn adds_no_repeat(before: State, after: State) -> Bool {
  // At a start every row is new, and one pass over them all is quicker than one for each.
  if before.courses.size() == 0 { return after.has_each_course_once() }

  after.courses.all_new_values(
    before.courses,
    stored => identity(stored.owner, inside(stored).details),
    ((owner, finished, _)) => {
      ids = after.courses.all_with_key(it => it.record, (owner, finished.year)).keys()
      are_distinct(ids.map(id => after.identity_at(id)))
    },
  )
}

fn State.has_each_course_once(self) -> Bool {
  claim if result { @has_no_repeats() }

  are_distinct(@courses.all().keys().map(id => @identity_at(id)))
}

pub spec fn State.has_no_repeats(self) -> Bool {
  opaque

  every id: Text {
    every other_id: Text {
      if id != other_id
          and @owner_of(id) == @owner_of(other_id)
          and @course(id) is some(one)
          and @course(other_id) is some(other) {
        not is_repeat(one.details, other.details)
      }
    }
  }
}

pub spec fn is_repeat(one: Details, other: Details) -> Bool {
  one.finished == other.finished and one.title == other.title
}

pub proof fn new_state_has_no_repeats() { claim State {}.has_no_repeats() }
