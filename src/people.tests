import tasks
import test_tabs { BrowserTab, css }
import server/scenarios { TestClient, anonymous, becomes_true, checkpoint, kill, start }
import ./helpers {
  Firm, assign, expect_question_scrolls, id_of, invited, mailed_code, office, play, rename_to,
  send_invitation, signed_in,
}
import ./people
import ./records
import ./reset
import ./roles { Role }
import ./team

test "an admin invites someone as an officer, demotes them, and disables them"
    with scenarios, test_tabs {
  play(() => {
    (tab, since) = (signed_in("admin").open_tab("/account"), checkpoint())
    tab.click("People")
    tab.type("Their name", "ann")
    tab.type("Their email", "ann@example.com")
    tab.type("Their role", "officer")
    tab.click("Invite")
    anonymous().send(Server.reset.set_password(mailed_code("ann", since), "a-password"))

    ann = signed_in("ann")
    expect ann.send(Server.people.list()).size == 2
    tab.click("Manage ann@example.com")
    tab.click("Make staff")
    expect ann.send(Server.people.list()) fails e and e.kind is :forbidden
    tab.click("Manage ann@example.com")
    tab.click("Disable")
    expect tab.texts(css("tbody .chips")) == ["admin", "staff disabled"]
    expect ann.send(Server.people.list()) fails e and e.kind is :signed_out
  })
}

test "someone who is made an officer can see others' records at once" with scenarios {
  play(() => {
    ((ann, ann_id), (_, bo_id)) = (invited("ann"), invited("bo"))
    expect ann.send(Server.records.of_year(bo_id, none)) fails e and e.kind is :not_found
    _ = signed_in("admin").send(Server.people.set_role(ann_id, :officer))
    expect ann.send(Server.records.of_year(bo_id, none)).name == "bo"
  })
}

test "an officer can't give a role, or change their equals or an admin" with scenarios {
  play(() => {
    ((ann, _), _) = (invited("ann", :officer), invited("bo", :officer))
    inviting = Server.people.invite("cy", "cy@example.com", :officer)
    expect ann.send(inviting) fails e and e.kind is :forbidden
    for person in ann.send(Server.people.list()) {
      expect ann.send(Server.people.set_disabled(person.id, true)) fails e and e.kind is :forbidden
    }
  })
}

test "an admin can disable another, even the first, but not themselves" with scenarios {
  play(() => {
    ((ann, ann_id), first) = (invited("ann", :admin), signed_in("admin"))
    _ = ann.send(Server.people.set_disabled(id_of(ann, "admin"), true))
    expect first.send(Server.people.list()) fails e and e.kind is :signed_out
    expect ann.send(Server.people.set_disabled(ann_id, true)) fails e and e.kind is :forbidden
  })
}

// ## Withdrawing an invitation

test "an officer cancels an invitation, which ends its link and frees its address"
    with scenarios, test_tabs {
  play(() => {
    (olga, _) = invited("olga", :officer)
    (id, code) = send_invitation(olga, "ann")
    tab = olga.open_tab("/people")
    expect tab.texts(css("tbody .chips")) == ["admin", "staff invited", "officer"]
    tab.click("Manage ann@example.com")
    tab.click("Cancel the invitation")
    expect tab.texts(css("tbody .chips")) == ["admin", "officer"]
    expect olga.send(Server.team.of_year(none)).people.map(it => it.name) == ["Admin", "olga"]
    expect olga.send(Server.records.of_year(id, none)) fails e and e.kind is :not_found

    (new_id, new_code) = send_invitation(olga, "ann")
    expect anonymous().send(Server.reset.set_password(code, "a-password")) fails e
      and e.kind is :invalid
    anonymous().send(Server.reset.set_password(new_code, "a-password"))
    expect new_id != id and signed_in("ann").send(Server.account.my_name()) == "ann"
  })
}

test "an invitation can't be withdrawn without the rank for it, or once it's used" with scenarios {
  play(() => {
    (admin, (olga, _), (ann, ann_id)) =
      (signed_in("admin"), invited("olga", :officer), invited("ann"))
    ((bo, _), (cy, _)) =
      (send_invitation(admin, "bo"), send_invitation(admin, "cy", each(Role.officer, Role.admin)))
    everyone = admin.send(Server.people.list())
    expect ann.send(Server.people.withdraw(bo)) fails e and e.kind is :forbidden
    expect olga.send(Server.people.withdraw(cy)) fails e and e.kind is :forbidden
    expect olga.send(Server.people.invite("Not Cy", "cy@example.com", :staff)) fails e
      and e.kind is :forbidden
    expect admin.send(Server.people.withdraw(ann_id)) fails e and e.code == "in_use"
    expect admin.send(Server.people.list()) == everyone

    admin.send(Server.people.withdraw(cy))
    expect admin.send(Server.people.list()) == everyone.filter(it => it.id != cy)
  })
}

test "if an invitation is used just as it's withdrawn, only one of those happens" with scenarios {
  play(() => {
    admin = signed_in("admin")
    (id, code) = send_invitation(admin, "ann")
    simulate(only: [], () => {
      worked = tasks.map_index(2, i => if i == 0 {
        anonymous().post_call(Server.reset.set_password(code, "a-password")).status() == 200
      } else {
        admin.post_call(Server.people.withdraw(id)).status() == 200
      })

      expect worked[0] != worked[1]
      names: List<Text> = if worked[0] { ["Admin", "ann"] } else { ["Admin"] }
      expect admin.send(Server.people.list()).map(it => it.name) == names
    })
  })
}

// ## A leaver's invitations

test "an admin who is disabled or demoted can't come back by his own invitation"
    with scenarios, test_tabs {
  play(() => {
    (admin, (adam, _), (olga, _)) =
      (signed_in("admin"), invited("adam", :admin), invited("olga", :officer))
    ((_, eves), (_, cys)) = (send_invitation(adam, "eve", :admin), send_invitation(adam, "cy"))
    _ = send_invitation(adam, "di")
    anonymous().send(Server.reset.set_password(cys, "a-password"))
    (_, dis) = send_invitation(olga, "di")

    (away, confirming, back) = each(
      ("Disable", "Yes, disable", "Enable"),
      ("Make officer", "Yes, make officer", "Make admin"),
    )
    tab = admin.open_tab("/people")
    tab.click("Manage adam@example.com")
    tab.click(away)
    tab.click(confirming)
    expect not lets_in(eves)
    expect tab.is_visible("1 invitation was cancelled.")

    tab.click("Manage adam@example.com")
    tab.click(back)
    kill()
    start([])
    expect not lets_in(eves)
    left: List<Text> = ["Admin", "adam", "cy", "di", "olga"]
    expect admin.send(Server.people.list()).map(it => Text(it.name)).sorted() == left
    expect admin.send(Server.team.of_year(none)).people.map(it => Text(it.name)).sorted() == left
    expect signed_in("cy").send(Server.account.my_name()) == "cy" and lets_in(dis)
  })
}

test "an invitation that has expired, or whose guest is disabled, is cancelled with the rest"
    with scenarios {
  play(() => {
    (adam, adam_id) = invited("adam", :admin)
    _ = send_invitation(adam, "cy")
    scenarios.wait(200h)
    _ = adam.send(Server.people.set_disabled(send_invitation(adam, "eve", :admin).0, true))
    admin = signed_in("admin")
    expect admin.send(Server.people.set_disabled(adam_id, true, is_confirmed: true)) == 2
    expect admin.send(Server.people.list()).map(it => it.name) == ["Admin", "adam"]

    since = checkpoint()
    anonymous().send(Server.reset.send_link("eve@example.com"))
    scenarios.wait(1m)
    expect since.outgoing_calls("MAIL").is_empty()
  })
}

test "if an admin invites, and a guest accepts, just as he's removed, none of his invitations stays open"
    with scenarios {
  play(() => {
    (admin, (adam, adam_id)) = (signed_in("admin"), invited("adam", :admin))
    (_, code) = send_invitation(adam, "cy")
    removing = each(
      Server.people.set_disabled(adam_id, true, is_confirmed: true),
      Server.people.set_role(adam_id, :officer, is_confirmed: true),
    )
    simulate(only: [], () => {
      replies = tasks.map_index(3, i => match i {
        0 => admin.post_call(removing)
        1 => adam.post_call(Server.people.invite("eve", "eve@example.com", :admin))
        else => anonymous().post_call(Server.reset.set_password(code, "a-password"))
      })

      (was_sent, was_used) = (replies[1].status() == 200, replies[2].status() == 200)
      expect replies[0].body == "{[was_sent, not was_used].count(it => it)}"
      names: List<Text> = if was_used { ["Admin", "adam", "cy"] } else { ["Admin", "adam"] }
      expect admin.send(Server.people.list()).map(it => it.name) == names
    })
  })
}

test "a leaver is never disabled with his invitation left open, even if the server crashes"
    with scenarios {
  play(() => {
    (admin, (adam, adam_id)) = (signed_in("admin"), invited("adam", :admin))
    (_, code) = send_invitation(adam, "eve", :admin)
    _ = simulate(
      () => admin.post_call(Server.people.set_disabled(adam_id, true, is_confirmed: true))
    )
    is_disabled = admin.send(Server.people.list()).any(it => it.is_disabled)
    expect lets_in(code) == not is_disabled
  })
}

// ## Asking first

fn press(tab: BrowserTab, name: Str, item: Str) {
  tab.click("Manage {name}@example.com")
  tab.click(item)
}

fn named(tab: BrowserTab) -> List<Text> { tab.texts(css("dialog .name")) }

// Those on Team for 2026 who are in an added group.
fn grouped(officer: TestClient) -> List<Text> {
  officer.send(Server.team.of_year(2026)).people
    .filter(it => it.group != "Standard")
    .map(it => "{it.name} in {it.group} at {it.share}, missing {it.totals.missing}")
}

test "an admin is told whose invitations would go, cancels, keeps one, and then confirms"
    with scenarios, test_tabs {
  play(() => {
    Firm { admin, olga, .. } = Firm()
    ((di, _), (cy, cys)) = (send_invitation(olga.client, "di"), send_invitation(olga.client, "cy"))
    for guest in [cy, di] { assign(olga.client, guest, 2026, group: office, share: 50) }
    (item, confirming) = each(("Disable", "Yes, disable"), ("Make staff", "Yes, make staff"))
    tab = admin.client.open_tab("/people")
    press(tab, "olga", item)
    expect grouped(admin.client)
      == ["di in Office at 50, missing 3", "cy in Office at 50, missing 3"]
    expect named(tab) == ["cy", "di"] and tab.has_text(css("dialog"), "cy@example.com")
    expect not tab.screen().contains("has to be confirmed")
    expect tab.has_text(css("dialog"), "Their groups and shares go too.")
    expect tab.has_text(css("dialog"), "Another officer can keep one by inviting that person again")

    if each(false, true) { tab.press("escape") } else { tab.click("Cancel") }
    expect tab.count(css("dialog")) == 0 and grouped(signed_in("olga")).size == 2
    (_, dis) = send_invitation(admin.client, "di")
    press(tab, "olga", item)
    expect named(tab) == ["cy"]
    if each(false, true) { tab.double_click(confirming) } else { tab.click(confirming) }
    expect tab.is_visible("1 invitation was cancelled.") and tab.count(css("dialog")) == 0
    expect grouped(olga.client) fails e and e.kind is :signed_out | :forbidden
    expect grouped(admin.client) == ["di in Office at 50, missing 3"]
    expect not lets_in(cys) and lets_in(dis)
  })
}

test "confirming cancels all that are open by then, and other changes ask nothing"
    with scenarios, test_tabs {
  set_time_limit(2m)
  play(() => {
    Firm { admin, olga, .. } = Firm()
    (cy, cys) = send_invitation(olga.client, "cy")
    tab = admin.client.open_tab("/people")
    press(tab, "bo", "Disable")
    expect tab.is_visible("0 invitations were cancelled.") and tab.count(css("dialog")) == 0
    press(tab, "olga", "Make admin")
    expect olga.client.send(Server.account.is_admin()) and tab.count(css("dialog")) == 0

    press(tab, "olga", "Disable")
    (_, eds) = send_invitation(olga.client, "ed")
    is_withdrawn = each(false, true)
    if is_withdrawn { olga.client.send(Server.people.withdraw(cy)) }
    scenarios.wait(15s)
    expect named(tab) == ["cy"]
    tab.set_network(each(:ok, :lost_reply(1)))
    tab.click("Yes, disable")
    told = if is_withdrawn {
      "1 invitation was cancelled."
    } else {
      "2 invitations were cancelled."
    }

    expect becomes_true(45s, () => tab.is_visible(told))
    expect grouped(olga.client) fails e and e.kind is :signed_out
    expect not lets_in(cys) and not lets_in(eds)
  })
}

test "it's asked by how things stand when the press arrives, and not by the screen"
    with scenarios, test_tabs {
  play(() => {
    Firm { admin, ann, .. } = Firm()
    tab = admin.client.open_tab("/people")
    tab.set_network(:late_request(20s), only: "people/set_role")
    press(tab, "ann", "Make officer")
    _ = admin.client.send(Server.people.set_role(ann.id, :admin))
    _ = send_invitation(ann.client, "cy")
    scenarios.wait(30s)
    expect named(tab) == ["cy"] and ann.client.send(Server.account.is_admin())
  })
}

test "if the last invitation goes just before the question, nothing is asked"
    with scenarios, test_tabs {
  play(() => {
    Firm { admin, olga, .. } = Firm()
    (_, cys) = send_invitation(olga.client, "cy")
    tab = admin.client.open_tab("/people")
    tab.set_network(:late_request(5s), only: "people/guests_of")
    press(tab, "olga", "Disable")
    expect lets_in(cys)
    expect becomes_true(45s, () => tab.is_visible("0 invitations were cancelled."))
    scenarios.wait(10s)
    expect tab.count(css("dialog")) == 0
    expect grouped(olga.client) fails e and e.kind is :signed_out
  })
}

test "two presses on a slow network are asked about in turn" with scenarios, test_tabs {
  play(() => {
    (admin, (olga, _), (pat, _)) =
      (signed_in("admin"), invited("olga", :officer), invited("pat", :officer))
    ((_, cys), (_, dis)) = (send_invitation(olga, "cy"), send_invitation(pat, "di"))
    tab = admin.open_tab("/people")
    tab.set_network(:late_request(5s), only: "people/guests_of")
    press(tab, "olga", "Disable")
    press(tab, "pat", "Disable")
    scenarios.wait(15s)
    expect tab.is_visible("Disable olga?") and named(tab) == ["cy"]
    if each(false, true) { tab.press("escape") } else { tab.click("Cancel") }
    expect tab.is_visible("Disable pat?") and named(tab) == ["di"]
    tab.click("Yes, disable")
    expect lets_in(cys) and not lets_in(dis)
  })
}

test "hundreds of guests scroll between the warning and the buttons, however long their names are"
    with scenarios, test_tabs {
  set_time_limit(5m)
  play(() => {
    (admin, (olga, _)) = (signed_in("admin"), invited("olga", :officer))
    olga.send(Server.people.invite("W".repeat(100), "{"w".repeat(64)}@example.com", :staff))
    for n in 0..300 {
      olga.send(Server.people.invite("Yan {n}", "yan{n}@example.com", :staff))
    }

    olga.send(Server.people.invite("Zoe", "zoe@example.com", :staff))
    rename_to(olga, "W".repeat(100))
    tab = admin.open_tab("/people")
    press(tab, "olga", "Disable")
    expect tab.count(css("dialog li")) == 302
    expect_question_scrolls(tab, [css("dialog h3"), css("dialog .name", text: "Zoe")])
    tab.click("Yes, disable")
    expect tab.is_visible("302 invitations were cancelled.")
  })
}

fn lets_in(code: Str) -> Bool {
  anonymous().send(Server.reset.set_password(code, "a-password")) catch e {
    expect e.code == "bad-link"
    return false
  }

  true
}

type Sender = adam | olga
type Invitee = cy | di | eve

type Step =
  | invite(Sender, Invitee)
  | accept(Invitee)
  | withdraw(Invitee)
  | set_role(Sender, Role)
  | set_disabled(Sender, Bool)
  | crash

type Steps = List<Step> where 4 <= it.size <= 12

data Account { id: Text, role: Role = :admin, is_disabled: Bool = false }
data Link { sender: Sender, guest_id: Text, code: Text }

// A plain record of who may get in, written from NOTES.md.
data Door {
  admin: TestClient,
  senders: List<Account>,
  open: Map<Invitee, Link> = Map(),
  ended: List<Link> = [],
  inside: List<Invitee> = [],
}

fn Door.act(edit self, step: Step) {
  match step {
    :invite(sender, guest) => {
      Account { role, is_disabled, .. } = @senders[Int(sender)]
      if role is :staff or is_disabled or @inside.has(guest) { return }
      (guest_id, code) = send_invitation(signed_in(sender.name), guest.name)
      if @open.get(guest) is some(earlier) { @ended.push(earlier) }
      @open[guest] = Link { sender, guest_id, code }
    }
    :accept(guest) => {
      expect lets_in((@open.swap_remove(guest) else return).code)
      @inside.push(guest)
    }
    :withdraw(guest) => {
      link = @open.swap_remove(guest) else return
      @admin.send(Server.people.withdraw(link.guest_id))
      @ended.push(link)
    }
    :set_role(sender, role) => {
      (id, is_lower) = (copy @senders[Int(sender)].id, Int(role) < Int(@senders[Int(sender)].role))
      is_confirmed = is_lower and @is_asked(sender, Server.people.set_role(id, role))
      told = @admin.send(Server.people.set_role(id, role, is_confirmed))
      ended: Int? = if is_lower { @end_links_from(sender) } else { none }
      expect told == ended
      @senders[Int(sender)].role = role
    }
    :set_disabled(sender, is_disabled) => {
      id = copy @senders[Int(sender)].id
      is_confirmed = is_disabled and @is_asked(sender, Server.people.set_disabled(id, true))
      told = @admin.send(Server.people.set_disabled(id, is_disabled, is_confirmed))
      ended: Int? = if is_disabled { @end_links_from(sender) } else { none }
      expect told == ended
      @senders[Int(sender)].is_disabled = is_disabled
    }
    :crash => {
      kill()
      start([])
    }
  }
}

// If they have open links, the question names just those guests, and nothing changes unconfirmed.
fn Door.is_asked(self, sender: Sender, unconfirmed: calls.ExportCall<Int?>) -> Bool {
  theirs = Invitee.all.filter(it => @open.get(it)?.sender == sender)
  listed = @admin.send(Server.people.guests_of(@senders[Int(sender)].id))
  expect listed.map(it => it.email).sorted() == theirs.map(it => "{it.name}@example.com")
  if theirs.is_empty() { return false }

  everyone = @admin.send(Server.people.list())
  expect @admin.send(unconfirmed) fails e and e.code == "unconfirmed_cancelling"
  expect @admin.send(Server.people.list()) == everyone
  true
}

fn Door.end_links_from(edit self, sender: Sender) -> Int {
  theirs = @open.values().filter(link => link.sender == sender)
  @ended.append(theirs)
  @open.retain((_, link) => link.sender != sender)
  theirs.size
}

test "a link works just until it's used, replaced or withdrawn, or its sender is disabled or demoted" (
  steps: Steps,
) with scenarios {
  play(() => {
    var door = Door {
      admin: signed_in("admin"),
      senders: Sender.all.map(it => Account { id: invited(it.name, :admin).1 }),
    }

    door.act(:invite(:adam, :cy))
    door.act(:invite(:olga, :di))
    for step in steps {
      door.act(step)
      everyone = door.admin.send(Server.people.list())
      for guest in Invitee.all {
        listed = everyone.first_where(it => it.name == guest.name)
        expect (listed?.is_invited == true) == door.open.has(guest)
        expect (listed?.is_invited == false) == door.inside.has(guest)
      }
    }

    for link in door.ended { expect not lets_in(link.code) }
    for _, link in door.open { expect lets_in(link.code) }
  })
}
