// A question about people, which stays readable with hundreds of names.
import locale
import widgets/dialog
import ../../src/people { Named }

pub view LongQuestion(title: Str, summary: view(), lists: view(), buttons: view(), on.close) {
  <dialog.AlertDialog class="long-question" aria-label={title} on.close={on.close()}>
    <h2>{title}</h2>
    <p class="summary">summary()</p>
    lists()
    <footer>buttons()</footer>
  </dialog.AlertDialog>
}

// Only this part scrolls, so the summary and the buttons stay in view.
pub view Lists(label: Str, children: view()) {
  <div class="lists" role="group" aria-label={label} tabindex="0">children()</div>
}

pub view Names(heading: Str, listed: List<Named>) {
  if not listed.is_empty() {
    <section>
      <h3><span>{heading}</span> <span class="badge">{listed.size.with_commas()}</span></h3>
      <ul>
        for person in by_name(listed) {
          <li>
            <span class="name">{person.name}</span><small class="under">{person.email}</small>
          </li>
        }
      </ul>
    </section>
  }
}

fn by_name(take listed: List<Named>) -> List<Named> {
  locale.sort_by(edit listed, it => it.name)
  listed
}
