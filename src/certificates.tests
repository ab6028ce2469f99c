import codec
import test_tabs { css }
import server/scenarios { TestClient, anonymous, becomes_true, kill, start }
import ./checking
import ./helpers {
  Firm, accept_for, attach_file, handed_in, joined, officer_with_requirements, on_screen, pdf, play,
  safety, shown, signed_in,
}

with scenarios

test "only its owner changes a certificate, and only they and officers can fetch it" {
  play(() => {
    (olga, ann, bo) = (officer_with_requirements(), joined("ann"), joined("bo"))
    id = handed_in(ann, "First aid", 6)
    expect attach_file(bo, id) fails e and e.kind is :not_found
    expect attach_file(olga, id) fails e and e.kind is :forbidden
    expect attach_file(ann, id, contents: "<script></script>") fails e
      and e.message.contains("Choose a PDF")
    attach_file(ann, id)
    expect olga.send(Server.certificates.remove(Seen.of(shown(olga, id)))) fails e
      and e.kind is :forbidden

    kill()
    start([])
    expect olga.get("/certificates/{id}").contains("Passed")
    expect [copy ann, bo, anonymous()].map(it => it.get("/certificates/{id}").status())
      == [200, 404, 401]
    ann.send(Server.courses.withdraw(Seen.of(shown(ann, id))))
    expect olga.get("/certificates/{id}").status() == 404
  })
}

// The name that a browser saves it under, still percent-encoded.
fn download_name(viewer: TestClient, id: Str) -> Text {
  disposition = viewer.get("/certificates/{id}").header("content-disposition")
  disposition.cut_text("filename*=UTF-8''").1 else panic("it has no name")
}

test "a script that begins like a PDF doesn't reach the officer as a script" {
  play(() => {
    (olga, ann) = (officer_with_requirements(), joined("ann"))
    id = handed_in(ann, "First aid", 6)
    attach_file(ann, id, contents: "%PDF-1.4\r\necho Hello\r\n", name: "proof.bat")
    expect download_name(olga, id) == "proof.bat.pdf"
  })
}

// Each kind's first bytes in hex, and the endings by which a computer opens a file as that kind.
table Kind | first_bytes: Str                   | endings: Str {
  document | "255044462d312e340a"               | "pdf"
  png      | "89504e470d0a1a0a0000000d49484452" | "png"
  jpeg     | "ffd8ffe000104a46494600"           | "jpg jpeg"
  gif      | "47494638396101000100000000"       | "gif"
  webp     | "524946461a000000574542505650384c" | "webp"
}

fn Kind.sample(self) -> List<u8> { codec.from_hex(@first_bytes) else panic("that isn't hex") }

const name_parts: [Str] = [
  "proof",
  "pdf",
  ".",
  " ",
  ".pdf",
  ".PDF",
  ".png",
  ".jpg",
  ".jpeg",
  ".gif",
  ".webp",
  ".bat",
  ".html",
  ";",
  "\u{202e}",
]

type NameParts = List<u8> where 1 <= it.size <= 4

test "whatever a certificate is called, it opens as the kind of file that it was checked to be" (
  padding: u8,
  picks: NameParts,
) {
  name = "a".repeat(padding) + picks.map(pick => name_parts[pick % name_parts.size]).join("")
  play(() => {
    (admin, ann) = (signed_in("admin"), joined("ann"))
    id = handed_in(ann, "First aid", 6)
    for kind in Kind.all {
      attach_file(ann, id, contents: kind.sample(), name: name)
      ending = download_name(admin, id).cut_last('.').1 else ""
      expect kind.endings.words().list().has(ending.lower_ascii())
    }
  })
}

test "a certificate whose name fits its kind keeps that name" {
  play(() => {
    ann = joined("ann")
    id = handed_in(ann, "First aid", 6)
    for (kind, name) in [
      (Kind.document, "proof.pdf"),
      (Kind.jpeg, "IMG_1.JPG"),
      (Kind.jpeg, "scan.2.jpeg"),
    ] {
      attach_file(ann, id, contents: kind.sample(), name: name)
      expect download_name(ann, id) == name
    }
  })
}

test "attaching or removing a certificate asks first, and sends an accepted course back"
    with test_tabs {
  play(() => {
    (olga, ann) = (officer_with_requirements(), joined("ann"))
    id = handed_in(ann, "First aid", 6)
    accept_for(olga, id, [safety])
    tab = ann.open_tab("/courses/{id}")
    tab.add_file("proof.pdf", "application/pdf", pdf.bytes)
    tab.drop_files("Attach a certificate", ["proof.pdf"])
    tab.click("Go ahead")
    expect becomes_true(15s, () => tab.is_visible("Waiting"))
    expect tab.attribute("proof.pdf", "href") == "/certificates/{id}"

    accept_for(olga, id, [safety])
    tab.reload()
    tab.click("Remove")
    tab.click("Go ahead")
    expect tab.is_visible("Waiting") and not tab.is_visible("proof.pdf")
  })
}

test "a new certificate hands a returned course in again, and the history has each change"
    with test_tabs {
  play(() => {
    Firm { olga, bo, .. } = Firm()
    id = handed_in(bo.client, "Ladders", 4)
    attach_file(bo.client, id)
    olga.client.send(Server.checking.turn_down(on_screen(olga.client, id), "Wrong file"))
    attach_file(bo.client, id, name: "another.pdf")
    expect shown(bo.client, id).status is :waiting
    bo.client.send(Server.certificates.remove(Seen.of(shown(bo.client, id))))
    tab = bo.client.open_tab("/courses/{id}")
    expect tab.texts(css(".history span")) == [
      "Bo removed its certificate",
      "Bo attached a certificate",
      "Olga returned it: “Wrong file”",
      "Bo attached a certificate",
      "Bo handed it in, with 4 hours",
    ]
    expect tab.texts(css(".history .address"))
      == ["bo", "bo", "olga", "bo", "bo"].map(it => "{it}@example.com")
  })
}
