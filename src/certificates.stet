// The proof that someone took a course. An officer checks it with the rest, so attaching or
// removing one sends the course back.
import calls { Seen }
import server/backend { After, Request, Tx, User }
import server/backend_uploads { SavedFile }
import server/http
import ./access
import ./courses { ShownCourse }
import ./state { database, State }

export mutation attach(
  _user: User,
  id: Text,
  file: calls.Upload<10_000_000>,
) -> After<Attachment, ()> {
  run in background

  After(Attachment { id, file })
}

data Attachment { id: Text, file: calls.Upload<10_000_000> }

Attachment is backend_uploads.Change {
  fn save(self, user: User, edit db: State, edit tx: Tx, file: SavedFile) {
    var found = access.find(db, user, @id, :change)
    if endings_of(file.media_type).is_empty() {
      fail calls.invalid("Choose a PDF, or a picture such as a JPEG or a PNG.")
    }

    found.course.certificate = copy file
    found.course.status = :waiting
    courses.save(edit db, tx, found, :attached_certificate)
  }
}

export mutation remove(user: User, edit db: State, edit tx: Tx, seen: Seen<ShownCourse>) {
  var found = courses.find_to_change(db, user, seen)
  if found.course.certificate is none { return }
  found.course.certificate = none
  found.course.status = :waiting
  courses.save(edit db, tx, found, :removed_certificate)
}

pub fn send(caller: http.SignedIn<Text>, edit out: http.Stream, request: Request, id: Str) {
  folder = database.upload_folder()
  backend_uploads.send(request, caller, database.state(), folder, edit out, (db, user) => {
    file = access.find(db, user, id, :see).course.certificate else fail calls.not_found()
    SavedFile { ..file, name: safe_name(file) }
  })
}

// Only a file's first bytes are checked, but a computer opens it by how its name ends. So under
// its sender's name, a script that begins like a PDF would be run.
fn safe_name(file: SavedFile) -> Text {
  endings = endings_of(file.media_type)
  if endings.any(ending => file.name.lower_ascii().ends_with(ending)) { return file.name }
  "{file.name}{endings.first() else panic("no other kind is ever attached")}"
}

// The kinds of file that a certificate may be.
table endings_of(media_type: Str) -> List<Text> {
  "application/pdf" => [".pdf"]
  "image/png"       => [".png"]
  "image/jpeg"      => [".jpg", ".jpeg"]
  "image/gif"       => [".gif"]
  "image/webp"      => [".webp"]
  else              => []
}
