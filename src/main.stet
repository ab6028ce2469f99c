// Starts the server, which embeds the built page. Its settings are HOST, PORT, HOSTS, DATA,
// STET_BEHIND_PROXY, ADMIN_EMAIL, ADMIN_PASSWORD and those in mail_settings.stet.

import calls
import cores
import settings
import system
import server/account as logins
import server/backend
import server/built_page
import server/compression
import server/config
import server/earlier_pages
import server/http
import server/members
import server/password_reset
import server/private_rows
import server/saved_state
import ./access
import ./assigning
import ./checking
import ./courses
import ./people
import ./routes
import ./state { database }

// Nothing else can look inside a saved course or anyone's terms, so no export can show one to the
// wrong person.
claim never uses private_rows.read_as except [
  access.open,
  state.State.rules,
  state.State.invariants,
]

// Nothing else can make a row of courses or of terms, so the next claim covers every decision.
claim never uses private_rows.Private.new except [courses.save, assigning.save]

// A mutation that's added later can't decide on a course by its id alone.
claim before courses.save(_, _, saving, _) {
  saving.course.status is :waiting
    or (any checking.find_to_decide(_, _, _) returned seen {
      seen.id == saving.id and seen.course.revision == saving.course.revision
    })
}

// Nor can it make up what the officer saw.
claim never uses calls.Seen.of

// Nobody gets an account without an invitation, except an admin from the server's settings.
claim never uses backend.sign_up_with_code
claim never uses logins.sign_up_with_rules
claim never uses members.add_account except [password_reset.invite, people.add_first_admin]

// Only these can invite, disable, demote or remove someone, since they keep track of each
// invitation.
claim never uses password_reset.invite except [people.Invitation.save]
claim never uses members.disable except [people.set_disabled]
claim never uses members.withdraw_invitation except [people.cancel_invitation]

claim never uses members.set_role except [
  people.set_role,
  people.Invitation.save,
  people.add_first_admin,
]

// Nobody is erased unless an officer picked that very person or confirmed it, as each of these
// claims.
claim never uses people.cancel_invitation except [
  people.withdraw,
  people.set_role,
  people.set_disabled,
]

pub fn main() {
  system.private_file_modes()  // so that this machine's other users can't read what it saves
  host = settings.host("HOST") else "127.0.0.1"
  port = settings.port("PORT") else 8080
  routes.config().validate(host)  // so that a bad setting stops it before it upgrades the data
  var page = built_page.load()
  with saved_state.Store = database.open(state.store_options) {
    // After a deploy, a returning visitor then downloads only what has changed in the scripts.
    earlier_pages.remember(edit page, database.upload_folder().path)
    people.add_first_admin()

    // Up to four cores serve requests. They share what's provided above, and each has its own
    // copy of anything that's created inside this call (stet doc SERVICE.cores).
    cores.each(config.core_count(port), _ => {
      http.serve(
        host,
        port,
        routes.config(),
        routes.identify,
        backend.error_response,
        store: database.upkeep(),
        router => {
          routes.add(edit router)

          router.public_page("GET /*", page)
          router.health("/healthz", () => true)
        },
        order: compression.Gzipped(),
      )
    })
  }
}
