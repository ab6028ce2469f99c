// Small ways of showing hours, statuses and people, which look the same on every screen.
import avatar { Avatar }
import ../../share/status { Status }

// A bar in its subject's color, with a cell for each hour if there's room to tell them apart.
pub view Meter(filled: Int, required: Int) {
  <span class="meter" role="img" aria-label="{filled} of {required} filled">
    if 0 < required <= 24 {
      for hour in 0..required { <i class.on={hour < filled}></i> }
    } else {
      if filled > 0 { <i class="on" style.flex-grow="{filled}"></i> }
      if filled < required { <i style.flex-grow="{required - filled}"></i> }
    }
  </span>
}

pub view SubjectChip(place: Int, text: Str) {
  <span class="subject-chip subject-{place}"><span class="dot"></span>{text}</span>
}

// Where a course's hours go. `placed` and `names` have an item for each of the year's subjects.
pub view Placement(names: List<Text>, placed: List<Int>, hours: Int) {
  <span class="chips">
    for place, given in placed key place {
      if given > 0 {
        <SubjectChip place={place} text="{names[place]} · {given} h"/>
      }
    }
    if hours > placed.sum() {
      <span class="subject-chip spare">"Spare · {hours - placed.sum()} h"</span>
    }
  </span>
}

pub view StatusBadge(status: Status) {
  match status {
    :waiting => <span class="badge warning">"Waiting"</span>
    :accepted(_) => <span class="badge success">"Accepted"</span>
    :returned(_) => <span class="badge danger">"Returned"</span>
  }
}

// Who someone really is. It has a line of its own, which nothing in a name can imitate or reorder.
pub view Address(email: Text?) {
  if email is some(known) { <small class="under address">{known}</small> }
}

pub view PersonName(name: Str, email: Str = "") {
  <span class="person">
    <Avatar name={name}/>
    <span>
      <span class="name">{name}</span>
      if not email.is_empty() { <small class="under">{email}</small> }
    </span>
  </span>
}
