// A course's certificate, which its owner can attach, replace or remove.
import browser { File }
import calls
import icons { Icon }
import uploads
import widgets/dialog
import ../../src/certificates
import ../../src/courses { ShownCourse }

pub view Certificate(course: ShownCourse, may_change: Bool) {
  live decision = calls.deciding_on(course)

  <div class="card stack">
    <h2>"Certificate"</h2>
    if course.certificate_name is some(name) {
      <div class="row">
        <Icon name={icons.paperclip}/>
        <a
          href="/certificates/{course.id}"
          target="_blank"
          rel="external"
          style.overflow-wrap="anywhere"
        >
          {name}
        </a>
        if may_change {
          <button
            class="ghost small end"
            on.click={if await is_sure(course) { await Server.certificates.remove(@decision.seen) }}
          >
            "Remove"
          </button>
        }
      </div>
    } else if not may_change {
      <p class="muted">"None was attached."</p>
    }
    if may_change { <CertificateChooser course={course}/> }
  </div>
}

view CertificateChooser(course: ShownCourse) {
  <uploads.DropZone class="empty" style.padding="1.25rem" on.files={attach(course, value)}>
    <uploads.FileButton
      accept="application/pdf,image/*"
      multiple={false}
      on.files={attach(course, value)}
    >
      if course.certificate_name is none { "Attach a certificate" } else { "Replace it" }
    </uploads.FileButton>
    <small>"Or drop a PDF or a picture here, of up to 10 MB."</small>
    <uploads.UploadList group={course.id}/>
  </uploads.DropZone>
}

// This isn't in a view, so that the upload goes on if the person moves to another screen.
action attach(course: ShownCourse, files: List<File>) {
  queue if running

  file = files.first() else return
  if await is_sure(course) {
    _ = await uploads.send(
      file,
      () => await Server.certificates.attach(course.id, file),
      group: course.id,
    )
  }
}

fn is_sure(course: ShownCourse) -> Bool {
  if course.status is not :accepted(_) { return true }
  await dialog.confirm(
    "Send this course back for checking?",
    detail: "If its certificate changes, its hours won't count until it's accepted again.",
    accept: "Go ahead",
  )
}
