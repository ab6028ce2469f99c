# Where My Courses Count

A training record that places each course's hours where they help most. An officer sets the hours that each group needs in each subject for a year. Everyone begins in the group Standard, and an officer can put them in another, or give them a share of its hours for part-time work, leave or a late start. Staff hand in their courses, with a certificate if they have one, and an officer accepts each and ticks the subjects that it may count toward. The app then divides the hours, and moves earlier ones when that fills more.

Each person sees where their hours went, what's missing, and where another course would still count. Officers have a queue, a preview of what their ticks would move, and an overview of the team, to download or to put several people in a group. One button there puts people back in last year's groups, after showing who would go where. NOTES.md has the rules and the open questions.

Certificates are kept as they were sent, so officers get a photo with any location that's in it. A course's history is no audit trail: its owner can erase it by withdrawing the course and handing it in again, or by editing it 50 times.

Anyone may take any name, since two people can share one. So each line of a history, and each share below 100, also shows the sign-in address of whoever did it, in small print on a line of its own. An address that's typed into a name means nothing. Lines and shares that were saved before addresses were recorded show just the name, which may have been borrowed.

A repeated title, subject or group is refused whatever its capitals. For Turkish, I, i, İ and ı all count as one letter, so a few different words match too, such as "Sınır" and "Sinir". To have both, add a word to one. Repeats that were saved before stay, and count until someone withdraws or renames one.

Spaces and invisible characters make no new title or name either, and one that has nothing else is refused as blank. These are covered:
- **Spaces:** Unicode's White_Space characters, such as the tab and the no-break space, and U+2800, the blank Braille pattern.
- **Invisible:** Unicode's Default_Ignorable_Code_Point characters, such as the soft hyphen and the zero-width space, and U+FFFC, the object replacement character.

No list suits every font, so any other character that isn't drawn is left for the officer to spot.

## Starting it
    ADMIN_EMAIL=you@example.com ADMIN_PASSWORD=… stet run --watch

Open http://127.0.0.1:8081, sign in with those details, set this year's Requirements, and invite officers and staff under People. Nobody can join without an invitation, and mail is printed in the terminal. The server also starts with no settings, but then nobody can sign in. Admins give out roles, and can demote or disable each other. That cancels the open invitations that the leaver sent, along with those people's groups and shares, so it names them and asks first. To keep one, invite that person again beforehand. An invitation whose role they raised, but which they didn't send, stays, like any role that they gave.

    stet prove --thorough && stet test --thorough --scripts    # needs Node 22.15, Chromium and Python 3
    stet build && slow/flooded_queue.py                        # takes a few minutes

## What's proved, and what's only tested
The proofs are about the server. They trust Stet's store and sign-in, and stop before the page. Below, an officer may also be an admin, and a revision is a count of changes, which shows whether a screen is out of date.

Proved of placing hours, for any list of courses and subjects (src/standing.stet and src/allocation.stet):
- Each course is listed once, oldest first. Each of its whole hours counts at most once, only if it's accepted, and only toward a ticked subject. No subject gets more than it requires.
- No other way of placing the hours leaves fewer missing.
- What each subject is missing is what that placing leaves. The required, counted, missing, spare and waiting totals agree with it and with the courses.
- Each hour lands in the same place whatever order the courses came in, as long as no two have the same title and date.
- Having more courses accepted never leaves more hours missing.
- Working that out always ends, and can't crash unless it runs out of stack.

Proved of a person's own hours (src/terms.stet):
- In each subject they need their share of their group's hours, rounded up. Where the group leaves a subject empty, Standard's hours are used.
- A share never adds hours, and only a share of 0 lets someone off a subject that their group needs.
- Someone whose group and share were never set needs just Standard's hours.

Proved of the figures that the screens are sent (src/records.stet, src/team.stet, src/courses.stet and src/preview.stet):
- A record has each of its person's courses for that year once, as it's saved, and no others. Their hours are placed as well as they can be against that person's own hours, and the missing total is what that leaves.
- A row of Team has that same missing total and that person's own hours, and is Exempt just when those hours are all 0.
- The hints, a course's page and the preview are worked out against the person's own hours too.
- Every other figure on those screens is only tested. That includes the hours filled in each subject, the counted, spare and waiting totals, and whether Team calls someone Complete or Short.

Proved of every change, and checked again on every save (src/state.stet):
- Only an officer sets the requirements, or someone else's name.
- Only an officer sets a person's group or share, and never their own. A group or share is only erased along with its person.
- Only an officer accepts or returns a course or sets its subjects, and never on their own course.
- Only its owner hands in, edits or withdraws a course.
- A course that's new, or whose hours, other details or certificate have changed, is waiting to be checked.
- Each change to a course, or to a person's group or share, raises its revision.
- Each change to a course adds one line to its history, with the address of whoever made it. Earlier lines are never altered, though the oldest may go.
- A share below 100 that's set or changed has the address of whoever did it.
- No new title, name or reason is blank.
- Nobody records an invitation in someone else's name.

Proved of the saved data, and checked again on every save and when a new build starts (src/state.stet and src/repeats.stet):
- Nobody has two courses with exactly the same title and date. Titles that differ only in capitals or in the spaces around them are caught by the check, and not by the proof.
- A year's subjects have different ids and names. So do its groups, and no added one is called Standard.
- Everyone is in a group that their year has, so one with people in it is never removed. Someone who is removed with their invitation leaves no group or share behind.
- An accepted course has at least one tick, and each is for a subject that its year still has.

Proved of handing in and checking courses (src/courses.stet, src/checking.stet, src/state.stet and src/main.stet):
- A course that's handed in is saved as it was sent. That it replaces no other is checked on every call.
- Accepting, returning or withdrawing works just when the person may do it, the course is still as they saw it, and any ticks or reason are valid. To accept or return it, the year's subjects and their names have to be as they saw them too. No decision can be saved without that comparison.
- A decision saves just those ticks or that reason, and alters no details and no other course.
- A subject that has accepted courses keeps its name, unless that very renaming was confirmed.
- The queue sends at most 1,000 courses at a time.

Proved of changing groups and shares (src/assigning.stet and src/regrouping.stet):
- Setting someone's group and share works just when the officer may do it, neither has changed since the officer saw them, the group exists, and a share below 100 has a reason. It saves what was chosen, for just that person and year.
- Putting several people in a group works just when the officer may move each, nobody's group or share has changed meanwhile, and the group exists. It moves them and nobody else, and changes no share or reason.
- Only an officer is given the question about last year's groups. It names just those who aren't disabled, were in an added group, and are in Standard now. It lists each for this year's group of the same name, or else says why they'd stay: there's no such group, or they're the officer who asked. That it looks through every account is only tested.
- Confirming works just when an officer sends it, and everyone listed is still in Standard with nothing changed, and their new group still exists. The list can't have anyone twice, or that officer. It puts each in their group, and moves nobody else.
- Whatever list is confirmed, nobody leaves an added group, and no other year changes. Nor does any share, its reason or who set it.
- None of these changes a course or the requirements.

Proved of who gets in, and what they can read (src/access.stet and src/main.stet):
- Nobody can sign themselves up with a password. An account comes only from an invitation or from the server's settings. Only src/people.stet disables someone, sets a role or withdraws an invitation.
- Disabling someone or changing their role removes nobody's name, group or share unless the call says that it was confirmed. The only other call that cancels an invitation is for one chosen person, and it removes nobody else (src/people.stet).
- A person's courses, record, group, share and reason are given to them and to officers, and to nobody else. A stranger gets the same refusal whether or not a course exists.
- The address that a course's page is sent for its owner is that owner's.
- That leaves out a few facts that the server's code can read without asking who wants them: each course's owner, year, status and ticks, and whether someone's group or share was ever set for a year. That no reply gives those away is only tested.

The compiler also keeps the server's code from getting around those rules by mistake, as by reading or saving a course some other way, or making up what an officer saw. It wouldn't catch code that set out to forge either by decoding one.

Only tested:
- That a course's page, the team overview, the queue and the preview agree with the record. src/model.tests compares them all with a plain model.
- Which text counts as blank, and which titles and names count as the same. The rules above about blanks, repeats and last year's groups all rest on that. src/lookalikes.tests tries every Unicode character.
- The hints about where another course would count, and that older courses go first when there isn't room for all.
- That handing in, editing, attaching and setting the requirements work for those who may do them.
- That a group keeps its hours as subjects move, come and go, that a refused removal names someone in it, and that a share shows its setter's name and when it was set.
- That an officer is asked about just the renamings that need it, with the right numbers, and that moving a subject asks nothing.
- That disabling or demoting someone cancels their open invitations, and no others, and that the question names just those people. src/people.tests compares that with a plain model.
- That data from when anyone could join still opens (test/data_from_open_joining.py), that data from before groups keeps its figures (test/data_before_groups.py), and that data from before addresses does too, with its repeats and blanks (test/data_before_addresses.py).
- Refusing an edit from an out-of-date form, a date in the future or a 501st course.
- That every course on a record can be reached from its list.
- Giving a downloaded certificate the right ending.
- What a course's history says was done, how many lines it keeps, and the queue's search and order. slow/flooded_queue.py tries it with 42,000 courses.
- Who may invite people, disable them and give out roles, and that replies give nothing else away.
- Crashes, and people acting at the same moment. Each such race is tried in only a few orders.
- Everything on the page, including that it sends back the course or the revision that the officer was looking at, and the renamings and moves that they confirmed. So is that it asks before a leaver's invitations are cancelled, and shows each address that it's sent.

## Reading it
Start with src/state.stet for the data and its rules, src/access.stet for who may do what, src/terms.stet for a person's own hours, and src/standing.stet and src/allocation.stet for the placing. The screens are in site/src/, and their tests are beside the exports that they call.

The page uses Stet's look, data_table, drafts, uploads, icons, dialog, menus, toasts and tooltips. It leaves out five parts that might fit:
- data_table's grid, for the groups' hours, since its cells aren't a form's fields, and so wouldn't be saved, undone and kept as a draft with the subjects. Each group is a card instead, which also fits a phone.
- data_table's groups, for the names in the questions about last year's groups and a leaver's invitations, since they're only read, and a plain list fits more of them on a screen than rows or a phone's cards.
- MultiSelect, since a year has few subjects, and an officer should see them all while ticking.
- tabs, since there's no fixed list of years to choose from, and a mistake in a group would be hidden on another's tab.
- sortable, since the owner asked for Move up and Move down, and it moves rows by a handle.

The drawing of where hours go is by hand, since Stet has no part for charts.

## Putting it online
Stet's pages are experimental, and `stet doc KNOWN.pages` lists their known bugs.

For a hosting service, run `stet release --verify --target x86_64-linux-gnu` and then `stet deploy docker`, which adds a Dockerfile and out/backup. Ship everything in out/, and give it these settings. `stet doc DEPLOY BACKUPS` has the rest.
- HOST=0.0.0.0 serves other machines, and PORT is 8080 by default. HOSTS lists the names that people call it by, separated by commas, such as notes.example.com or a router's nas.lan or nas.fritz.box. The server refuses any other, apart from an address or a local name such as localhost.
- STET_BEHIND_PROXY=https says that a proxy in front of it handles TLS. With no proxy, as on a local network, set it to `none`. Passwords and cookies then travel unencrypted.
- DATA is the folder that it saves in, which has to be on a disk that lasts. After the first start, set DATA_THERE=1, so that it won't start empty if that disk is missing. Back it up with `out/backup --from FOLDER --to NEW_FOLDER`, and never with cp.
- ADMIN_EMAIL and ADMIN_PASSWORD add an admin. Use an address that's yours, since its mail can reset the password. If no admin can sign in, a new address adds another.
- Nobody can be invited without mail. SMTP is the mail relay's HOST:PORT, and SMTP_LOGIN is user:password@HOST if it needs a login. MAIL_FROM is the sender's address, and SITE_URL is where a mail's links lead.
