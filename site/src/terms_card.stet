// A record's group and share, and the form in which an officer sets them.
import calls
import editing { Draft }
import locale
import widgets/toasts
import ../../share/groups { standard }
import ../../src/assigning { Choice }
import ../../src/records { Record }
import ./layout { Field }
import ./marks { Address }

pub view TermsCard(record: Record) {
  <section>
    <h2>"Group and share"</h2>
    <div class="columns">
      <dl class="card terms">
        <div><dt>"Group"</dt><dd>{record.group_name}</dd></div>
        if record.terms.reduction is some(reduction) {
          <div><dt>"Share"</dt><dd>"{reduction.share}%"</dd></div>
          <div>
            <dt>"Set by"</dt>
            <dd>
              "{reduction.set_by}, {locale.date_time(reduction.set_at)}"
              <Address email={reduction.set_by_email}/>
            </dd>
          </div>
          <div class="reason"><dt>"Reason"</dt><dd>{reduction.reason}</dd></div>
        }
      </dl>
      if record.may_set_terms { <TermsForm record={record} key={record.year}/> }
    </div>
  </section>
}

view TermsForm(record: Record) {
  live decision = calls.deciding_on(record.version)
  live saved = Choice {
    group: record.terms.group,
    share: record.terms.share(),
    reason: record.terms.reduction?.reason,
  }

  // allow(unchecked-edit): the server compares the version that `decision` sends.
  var draft = Draft.of(@saved)
  live is_removed = @draft.group.value() is some(id) and not record.groups.any(it => it.id == id)

  <form
    class="card"
    edits={edit @draft}
    key={record.year}
    on.submit={
      await Server.assigning.set(@decision.seen, form)
      form.reset()
      toasts.show("Saved. {record.name}'s hours have been placed again.", kind: :success)
    }
  >
    <div class="pair">
      <div>
        <label>
          "Their group"
          <select value={edit @draft.group}>
            <option value="">{standard}</option>
            for group in record.groups { <option value="{group.id}">{group.name}</option> }
            if @is_removed {
              <option value={@draft.group.text()}>"A removed group"</option>
            }
          </select>
        </label>
      </div>
      <Field
        label="Their share, in percent"
        inputmode="numeric"
        value={edit @draft.share}
        required
      />
    </div>
    <div>
      <label>
        "Reason, for a share below 100"
        <textarea
          placeholder="Such as part-time work, leave or a late start"
          value={edit @draft.reason}
        ></textarea>
      </label>
    </div>
    <footer>
      <button type="button" class="ghost" on.click={form.reset()}>"Undo changes"</button>
      <button class="primary">"Save"</button>
    </footer>
  </form>
}
