import test_tabs { BrowserTab, css, open_tab }
import server/scenarios {
  Checkpoint, Reply, TestClient, anonymous, as_user, becomes_true, checkpoint, kill, last_as_reply,
  start, wait,
}
import ./helpers {
  Firm, accept_for, assign, handed_in, invited, joined, office, play, rename_to, safety, set_year,
  sign_in_by_form, signed_in, usual,
}
import ./people
import ./reset

test "signing in takes the right password, which its owner can change" with scenarios, test_tabs {
  play(() => {
    (_, tab) = (joined("ann"), open_tab("/"))
    expect tab.is_visible("Where My Courses Count")
    sign_in_by_form(tab, "ann", "a-wrong-one")
    expect tab.is_visible("Those details don't match an account.")
    sign_in_by_form(tab, "ann", "a-password")
    tab.visit("/account")
    tab.type("Current password", "a-password")
    tab.type("New password", "another-password")
    tab.click("Change password")
    expect tab.is_visible("Your password has been changed.")
  })
}

test "a visitor is offered no way to join, and one who tries is refused and sent no mail"
    with scenarios, test_tabs {
  play(() => {
    (tab, since) = (open_tab("/"), checkpoint())
    expect tab.texts(css("button, a")) == ["Sign in", "Forgot your password?"]
    code: Text? = each(none, some(""), some("k7qm-2x9d-ht4b"))
    expect anonymous()
        .send(Server.account.join("Ann", "ann@example.com", "a-password", code)) fails e
      and e.kind is :forbidden
      and e.message == "You need an invitation to join."
    expect anonymous().send(Server.account.sign_in("ann@example.com", "a-password")) fails _
    anonymous().send(Server.reset.send_link("ann@example.com"))
    wait(1m)
    expect since.outgoing_calls("MAIL").is_empty()
    expect signed_in("admin").send(Server.people.list()).map(it => it.name) == ["Admin"]
  })
}

test "the first admin can put their own name in place of Admin" with scenarios, test_tabs {
  play(() => {
    tab = signed_in("admin").open_tab("/account")
    tab.type("Your name", "Ines Roth")
    tab.click("Save name")
    expect tab.has_text(css(".shell > header"), "Ines Roth")
  })
}

test "signing out clears every tab" with scenarios, test_tabs {
  play(() => {
    (_, tab) = (joined("ann"), open_tab("/"))
    sign_in_by_form(tab, "ann", "a-password")
    other = open_tab("/")
    other.click("Account menu")
    other.click("Sign out")
    expect tab.is_visible("Sign in") and not tab.is_visible("My record")
  })
}

test "someone whose session ends is offered only a sign-in, and keeps what she'd typed"
    with scenarios, test_tabs {
  play(() => {
    Firm { admin, ann, .. } = Firm()
    tab = ann.client.open_tab("/")
    tab.click("Hand in a course")
    tab.type("Title", "Welding")
    for is_disabled in [true, false] {
      _ = admin.client.send(Server.people.set_disabled(ann.id, is_disabled))
    }

    expect becomes_true(45s, () => tab.is_visible("Your session has ended."))
    expect tab.texts(css(".sign-in :is(button, a)")) == ["Sign in", "Forgot your password?"]
    sign_in_by_form(tab, "ann", "a-password")
    expect not tab.is_visible("Your session has ended.") and tab.value("Title") == "Welding"
  })
}

// ## Borrowed names

test "what's done under a colleague's name shows the address of whoever did it"
    with scenarios, test_tabs {
  play(() => {
    Firm { admin, olga, ann, bo } = Firm()
    id = handed_in(bo.client, "Ladders", 3, on: "2026-01-05")
    rename_to(olga.client, "Admin")
    accept_for(olga.client, id, [safety])
    assign(olga.client, bo.id, 2026, share: 0, reason: "Leave")
    rename_to(olga.client, "Olga")
    kill()
    start([])
    if each(false, true) {
      assign(admin.client, bo.id, 2026, group: office, share: 0, reason: "Leave")
    }

    for viewer in [bo, copy admin] {
      tab = viewer.client.open_tab("/courses/{id}")
      expect tab.texts(css(".history span"))
        == ["Admin accepted it for Safety", "Bo handed it in, with 3 hours"]
      expect tab.texts(css(".history .address")) == ["olga@example.com", "bo@example.com"]
      tab.visit("/team/{bo.id}?year=2026")
      expect tab.has_text(css(".terms"), "Admin, Mar 1, 2027")
      expect tab.texts(css(".terms .address")) == ["olga@example.com"]
    }

    rename_to(ann.client, "Bo")
    page = admin.client.open_tab("/courses/{handed_in(ann.client, "Yoga", 1)}")
    expect page.texts(css(".facts dd"))[0] == "Bo ann@example.com"
  })
}

test "the address stands apart from any name, and a long one fits a phone"
    with scenarios, test_tabs {
  set_time_limit(2m)
  play(() => {
    (admin, (olga, _)) = (signed_in("admin"), invited("w".repeat(64), :officer))
    set_year(admin, 2027, usual())
    (hers, (bo, bo_id)) = (handed_in(olga, "Yoga", 1), invited("bo"))
    rename_to(
      olga,
      each("Admin\nadmin@example.com", "Admin admin@example.com\u{202e}", "W".repeat(100)),
    )
    bos = handed_in(bo, "Ladders", 3)
    accept_for(olga, bos, [safety])
    assign(olga, bo_id, 2027, share: 50)
    tab = admin.open_tab("/")
    for (address, part) in [
      ("/courses/{hers}", ".facts div:first-child"),
      ("/courses/{bos}", ".history li:first-child"),
      ("/team/{bo_id}", ".terms div:has(.address)"),
    ] {
      tab.visit(address)
      expect tab.texts(css("{part} .address")) == ["{"w".repeat(64)}@example.com"]
      for width in [1280, 390] {
        tab.resize(width, 800)
        expect not tab.overflows_horizontally(css("html, {part}"))
      }
    }
  })
}
