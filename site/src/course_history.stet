// Who did what to a course, newest first.
import locale
import ../../src/course { Act, Event }
import ./marks { Address }
import ./words

pub view CourseHistory(events: List<Event>) {
  <div class="card stack">
    <h2>"History"</h2>
    <ol class="history">
      for i, event in events.reversed() key i {
        <li>
          <span>"{event.name} {describe(event.act)}"</span>
          <Address email={event.email}/>
          <small class="under">{locale.date_time(event.at)}</small>
        </li>
      }
    </ol>
  </div>
}

fn describe(act: Act) -> Text {
  match act {
    :handed_in(hours) => "handed it in, with {words.hours(hours)}"
    :changed(was, now) if was != now => "changed its hours from {was} to {now}"
    :changed(_, _) => "handed it in again"
    :attached_certificate => "attached a certificate"
    :removed_certificate => "removed its certificate"
    :accepted(names) => "accepted it for {names.join(", ")}"
    :returned(reason) => "returned it: “{reason}”"
  }
}
