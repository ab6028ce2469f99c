# Where My Courses Count

This web app is a training record that places each course's hours where they help most. An officer sets the hours that staff need in each subject for a year. Staff hand in their courses, with a certificate if they have one, and an officer accepts each and ticks the subjects that it may count toward. The app then divides the hours, and moves earlier ones when that fills more. Each person sees where their hours went, what's missing, and where another course would still count.

Not everyone needs the same hours. People begin in the group Standard, and an officer can put them in another, or give them a share of its hours for part-time work, leave or a late start. The Team screen shows officers where everyone stands. There they can download the figures, put several people in a group, or put people back in last year's groups. An admin is an officer who also gives out roles.

## An example
You need `stet` and a browser. Run this in the project's folder. It starts the server on an empty folder of data, with one admin:

    DATA=$(mktemp -d) ADMIN_EMAIL=admin@example.com ADMIN_PASSWORD=a-long-password stet run

The first build may take a few minutes. Go on once it prints "ready 8080".

1. **Set the hours.** Open http://127.0.0.1:8080/requirements?year=2026, and sign in with that address and password. Press "Add a subject" for Safety, with 8 hours, and again for Technical, with 12. Press "Save".
2. **Invite Ann.** Under People, type the name Ann and the address ann@example.com, and press "Invite". No mail is sent in this example. The terminal prints it instead, in lines that say `mail:`, with a link that begins `http://127.0.0.1:8080/reset#`.
3. **Follow her link.** Copy it without its quotes, and open it in a private window, so that the admin stays signed in. Choose a password of at least 8 characters, press "Set password" and then "Sign in with it", and sign in as ann@example.com.
4. **Hand in two courses.** As Ann, press "Hand in a course". Enter "Site work", finished on 10 January 2026, with 6 hours, and press "Hand in". Go back by "My record for 2026", and do the same for "First aid", finished on 10 February 2026, with 5 hours.
5. **Accept the first.** As the admin, open "To check" and then Site work. Tick both Safety and Technical, and press "Accept". Ann's record for 2026 now has all 6 hours in Safety.
6. **Accept the second.** Open First aid, and tick only Safety. The preview says "Ann would be missing 9 hours instead of 14." Press "Accept".

Safety had room for only 2 more hours, so 3 of Site work's have moved to Technical, and all 5 of First aid's count. Ann's record for 2026 shows these figures along the way:

| After step | Hours counted | Still missing | Waiting | Site work counts in | First aid counts in |
|-|-|-|-|-|-|
| 4 | 0 of 20 | 20 | 11 | nothing yet | nothing yet |
| 5 | 6 of 20 | 14 | 5 | Safety 6 | nothing yet |
| 6 | 11 of 20 | 9 | 0 | Safety 3, Technical 3 | Safety 5 |

Stop the server with Ctrl-C. To keep your data from one run to the next, leave out `DATA=…`, and it's saved in data/.

## Limits to know about
Courses:
- A course has 1 to 500 whole hours, and a person can have 500 courses in a year. A year has up to 12 subjects, and up to 10 groups besides Standard.
- A certificate is a PDF or a picture of up to 10 MB, and a person's may total 500 MB. It's kept as it was sent, so officers get a photo with any location that's in it.
- Any change to a course sends it back for checking, even a mended typo. Removing a returned course's certificate hands it in again, without asking.
- Pressing Escape discards a course that's being typed, without asking.
- Nobody checks their own courses, so a lone officer's wait until there's another.
- A course's history is no audit trail. It keeps 50 lines, and its owner can erase it, even a reason for returning it, by withdrawing the course and handing it in again.
- The queue finds a date as "2027-02", and not as "Feb", which is how it's shown.
- Requirements says that in a tie the higher subject is filled first, but that's decided for one course at a time, oldest first. So a lower subject can end up filled while a higher one is short, though that never costs an hour.

Team and groups:
- Searching Team unpicks people, so a group can't be gathered by searching for each name.
- A past year's Team changes as people come and go. In every year, it lists those who are invited or have joined by now, and leaves out those who are disabled.
- An officer can't set their own group or share, but can edit the hours of the group that they're in, even to 0. Nothing records who changed the hours.
- Copying from the year before replaces any group that came from an earlier copy, even if it has been renamed and has people in it.
- If groups are renamed while the question about last year's groups is open, people go to the group that it listed, under its new name.

People:
- Nobody can join without an invitation. One that the mail relay refuses looks as if it was sent, and only the server's log says otherwise.
- Inviting someone again, before they've joined, sets their role afresh, to whatever the form says. That's staff unless you change it.
- Disabling or demoting someone cancels the open invitations that they sent, and erases those people's groups and shares for good. It names them and asks first. To keep one, invite that person again beforehand. "Cancel the invitation" erases one person in the same way, without asking.
- An invitation whose role a leaver raised, but which they didn't send, stays open with that role, even an admin's.
- Anyone may take any name. So each line of a history, and each share below 100, shows the sign-in address of whoever did it on a line of its own. An address that's typed into a name means nothing, and what was saved before addresses were recorded shows just the name.

Titles and names:
- A repeated title on the same date is refused, and so is a repeated subject or group, whatever its capitals. For Turkish, I, i, İ and ı count as one letter, so a few different words match too, such as "Sınır" and "Sinir". To have both, add a word to one.
- Extra spaces and invisible characters make no new title or name, and one that has nothing else is refused as blank. The spaces are Unicode's White_Space characters and U+2800, the blank Braille pattern. The invisible ones are its Default_Ignorable_Code_Point characters, such as the soft hyphen, and U+FFFC, the object replacement character.
- An officer has to spot any other repeat, such as one that's reworded, or uses another alphabet's letters or another character that isn't drawn.

NOTES.md has the rest of the rules.

## What's proved, and what's only tested
The proofs are about the server. They trust Stet's store and sign-in, and stop before the page.

The brief's own promises are proved:
- **An hour counts toward only one subject.** It counts only if its course is accepted and that subject is ticked, and no subject gets more than it requires.
- **As many required hours as possible are filled.** No other way of placing them leaves fewer missing, and accepting another course never leaves more.
- **The order in which courses arrive doesn't matter.** Each hour lands in the same place. That rests on nobody having two courses with exactly the same title and date, which is proved too.
- **Only an officer decides a course's subjects,** and never on their own course. Only an officer sets the requirements.
- **Changing a course's hours sends it back for checking,** as does changing its other details or its certificate. Only its owner can change or withdraw it.
- **A record has the right allocation and missing hours.** It has each of its person's courses for the year once, placed as well as they can be against that person's own hours. Their row on Team has the same missing total.

These are proved as well:
- A person's own hours are their share of their group's, rounded up. Only an officer sets a group or a share, and never their own. Everyone is in a group that their year has.
- Accepting, returning or withdrawing a course, and changing groups or shares, work just when the person may do it, the input is valid, and what they saw is still current. Each saves just what was chosen. A decision alters no other course, and a change of group or share alters nobody else's.
- Confirming last year's groups moves just those who were listed, takes nobody out of an added group, and changes no share.
- A subject with accepted courses is never removed, and is renamed only if that very renaming was confirmed.
- Each change to a course adds a line to its history, and each new share below 100 is signed, with the address of whoever did it.
- A person's courses, record, group and share are given only to them and to officers. That leaves out each course's owner, year, status and ticks, and whether someone's group or share was ever set, which any of the server's code can read.
- Nobody can sign themselves up with a password. Disabling or demoting someone erases nobody unless the call says that it was confirmed.

These are only tested:
- Everything on the page is only tested, including that it sends back what the person saw and confirmed. The example above is one of the tests.
- So are the other figures that the screens are sent: the hours filled in each subject, the counted, spare and waiting totals, the hints, the preview, the queue, and whether someone is Complete or Short. src/model.tests compares most of them with a plain model.
- Tests show which text counts as blank or as a repeat, and which group matches last year's. src/lookalikes.tests tries every Unicode character.
- They show that handing in, editing, attaching and setting the requirements work, that their limits hold, and that older courses are placed first.
- They show who may invite, disable and give out roles, which invitations a leaver's going cancels, and that replies give nothing else away.
- They try crashes, people acting at the same moment in a few orders, the largest inputs, and data that three earlier builds saved.

To run the proofs and the tests, you also need Node 22.15, Chromium and Python 3. The first line takes about 20 minutes, and the second, which tries the queue with 42,000 courses, takes a few.

    stet prove --thorough && stet test --thorough --scripts
    stet build && slow/flooded_queue.py

## Reading it
Start with src/state.stet for the data, and src/rules/ for what guards each table. Then src/access.stet says who may do what, src/needs.stet works out a person's own hours, and src/standing.stet and src/allocation.stet do the placing. The screens are in site/src/, and share/ has what both sides use. Each feature's tests are beside its exports, and their shared helpers are in src/helpers.tests. As you edit, `stet run --watch` serves the page at http://127.0.0.1:8081.

The page uses Stet's look, data_table, drafts, uploads, icons, dialog, menus, toasts and tooltips. It leaves out five parts that might fit:
- data_table's grid, for the groups' hours, since its cells aren't a form's fields, and so wouldn't be saved, undone and kept as a draft with the subjects. Each group is a card instead, which also fits a phone.
- data_table's groups, for the names in the questions about last year's groups and a leaver's invitations, since they're only read, and a plain list fits more of them on a screen than rows or a phone's cards.
- MultiSelect, since a year has few subjects, and an officer should see them all while ticking.
- tabs, since there's no fixed list of years to choose from, and a mistake in a group would be hidden on another's tab.
- sortable, since the owner asked for Move up and Move down, and it moves rows by a handle.

The drawing of where hours go is by hand, since Stet has no part for charts.

## Putting it online
Stet's pages are experimental, and `stet doc KNOWN.pages` lists their known bugs.

For a hosting service, run `stet release --verify --target x86_64-linux-gnu` and then `stet deploy docker`, which adds a Dockerfile and out/backup. Ship everything in out/, and give it these settings. `stet doc DEPLOY BACKUPS` has the rest.
- HOST=0.0.0.0 serves other machines, and PORT is 8080 by default. HOSTS lists the names that people call it by, separated by commas, such as notes.example.com or a router's nas.lan or nas.fritz.box. The server refuses any other, apart from an address or a local name such as localhost.
- STET_BEHIND_PROXY=https says that a proxy in front of it handles TLS. With no proxy, as on a local network, set it to `none`. Passwords and cookies then travel unencrypted.
- DATA is the folder that it saves in, which has to be on a disk that lasts. After the first start, set DATA_THERE=1, so that it won't start empty if that disk is missing. Back it up with `out/backup --from FOLDER --to NEW_FOLDER`, and never with cp.
- ADMIN_EMAIL and ADMIN_PASSWORD add an admin, without whom nobody can sign in to a new server. The password needs at least 8 characters. Use an address that's yours, since its mail can reset the password. If no admin can sign in, a new address adds another.
- Nobody can be invited without mail. SMTP is the mail relay's HOST:PORT, and SMTP_LOGIN is user:password@HOST if it needs a login. MAIL_FROM is the sender's address, and SITE_URL is where a mail's links lead.
