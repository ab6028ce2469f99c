# Notes

## Open questions for the owner
There are none.

## Rules that must always hold
Who may see and do what:
- A visitor sees only the forms for signing in and choosing a password.
- Nobody gets an account without an invitation, except an admin from the server's settings. Those who once joined by themselves keep theirs.
- Staff see each year's requirements and their own record. They hand in, change and withdraw their own courses, and see nothing of anyone else's.
- An officer also sets the requirements, sees everyone's record, checks other people's courses, and invites and disables staff.
- Only an officer sets a person's group or share, and never their own, not even an admin.
- Only I and the officers can see my group, share and reason.
- Whatever I call myself, what I do is never shown under another person's address.
- Staff see the address of an officer who acted on their own record, and no other person's.
- An admin is an officer who also gives out roles. The first one comes from the server's settings.
- Once someone is disabled or demoted, no open invitation known to be theirs lets anyone in.
- An account is disabled, and never deleted. Only an invitation that hasn't been accepted can be removed, and that person's groups and shares go with it.
- Disabling or demoting someone erases nobody unless that was confirmed.

Each person's hours:
- In each year I'm in one of that year's groups, and have a whole share from 0 to 100. I begin in Standard at 100.
- My hours in a subject are my group's hours times my share, rounded up to a whole hour. A group that leaves a subject empty follows Standard.
- A share below 100 has a reason, and one of 100 has none.
- A group can't be removed while anyone is in it, even someone disabled.
- No two of a year's groups have the same id or name, and Standard's name is taken.
- A change to someone's group or share is refused if their group, share or reason has changed since the officer saw it, or if the chosen group has been removed.
- Putting several people in a group moves all of them or none, and leaves their shares alone.
- Using last year's groups never moves someone who is already in an added group for the year shown.
- It changes no share, and nothing in any other year.
- It moves just those whom its question listed to go, or else nobody.
- Changing a group or a share sends no course back, changes no tick, and stops no officer's decision.

Placing hours:
- Every figure about me comes from a best placing against my own hours for that year.
- An hour counts toward only one subject, and hours are never split.
- A course counts only once it's accepted, only in its own year, and only toward the subjects that were ticked.
- No subject gets more hours than I need in it.
- No other way of placing my hours would leave fewer missing.
- My allocation is the same whatever order my courses were handed in or accepted in.
- Having one more course accepted never leaves me with more hours missing.
- Every course on a record can be reached from its list.
- Nobody has two courses with the same title and date, whatever the title's capitals or the spaces around it.
- No two of a year's subjects have the same id or name.
- Accepted hours never come to count under another name unless an officer confirmed that renaming.

Checking courses:
- Only an officer sets the requirements.
- Only an officer accepts or returns a course, or decides its subjects, and never for a course of their own.
- Only I can hand in, change or withdraw my course.
- Changing a course's hours, or anything else that the officer saw, sends it back for checking.
- An officer never accepts something other than what was on their screen. A change to the course, or to the list of its year's subjects or their names, stops their next press.

## Other rules that a user would notice
- A course counts in the calendar year in which it was finished. Spare hours don't carry over, and a past year never closes.
- If there aren't enough hours for every subject, older courses are placed first, each in the first of its subjects that has room, in the officer's order. That never costs an hour.
- A lone officer's own courses wait until there's another officer or an admin to check them. Only an officer who looks at their own waiting course is told that they can't check it.
- A course has 1 to 500 hours, and was finished between 2000 and today. "Today" is the latest date anywhere on Earth.
- A year has up to 12 subjects, and each requires 0 to 500 hours.
- A year has up to 10 groups besides Standard, which can't be renamed or removed. They share its subjects and their order, and each has 0 to 500 hours for a subject, or leaves it empty. A new subject starts empty in all of them.
- A group's name follows the rules for a subject's, though renaming one asks nothing. A share's reason follows the rules for a returned course's.
- An officer may edit the hours of a group that they're in.
- Copying from the year before brings its groups and their hours, and nobody's membership or share. Any other groups that the year already has stay.
- Team offers last year's groups, at any time, when the year shown has subjects and the year before has an added group. That's for everyone on Team who was in an added group then and is in Standard now, whatever is searched for, filtered or picked. It includes someone who was put back in Standard on purpose.
- Each of them goes to this year's group whose name would count as a repeat of their old one's. No group is created. The question lists who would go where, and who would stay and why: either there's no such group, or it's the officer who is asking, whom another officer has to move.
- Confirming is refused if someone who was listed to go has had this year's group, share or reason changed since the question, or their new group or their invitation removed. The question then closes, and the next press asks afresh. Nothing else stops it, such as a renamed group, a disabled account or a change to the year before.
- A record shows the group, and for a share below 100 the reason and who last set it, with their sign-in address and the name that they had then. Changing the share or its reason counts as setting it, and changing only the group doesn't.
- A change to someone's group, share or reason stops another officer's next save even if it was changed back. On Team, that counts from when the person was picked. People stay picked after a refusal, and are unpicked by going to another year.
- Someone who needs no hours in a year that has subjects is told so, and is Exempt on Team, in neither number of "People complete". That holds whether it comes from their share, their group or Standard.
- A subject that someone doesn't need can still be ticked.
- An accepted course has at least one subject, and a returned one has a reason.
- A title or a subject's name is also refused as a repeat if it differs only in the spaces between its words, or in invisible characters, as README.md lists them. Spotting one that's reworded, or uses another alphabet's letters, is left to the officer.
- Wherever capitals don't matter, I, i, İ and ı count as one letter. Other accents make a difference, except in a search.
- A repeat that's already saved stays, and still counts. Editing either course's details is refused while they'd still match, and so is saving that year's requirements with both names. If this year has two groups that match last year's, people go to the one that's spelled the same, or else to the first.
- A new title, subject's name, person's name or reason is refused as blank if it has only spaces and those invisible characters. One that's already saved may stay, even when the rest of its course or year is edited. So may a share's reason, when only the group is changed.
- Nobody can have more than 500 courses in a year.
- Even a mended typo sends a course back, but saving an accepted course unchanged leaves it accepted. Saving a returned one, changed or not, hands it in again.
- An officer can change a decision at any time, and its owner can withdraw a course at any time.
- Ticks that an officer hasn't saved are dropped if they leave the course's screen, or if someone else changes the saved ones.
- Unsaved changes to a year's subjects and groups stay on the officer's device, even after they sign out, until they're saved or undone.
- A subject can't be removed while a course is accepted for it.
- A save that changes the name of a subject with accepted courses, even by a capital, first asks the officer, with both names and the number of that year's courses. Confirming saves everything and keeps the ticks, and cancelling keeps what was typed. They're asked again if another renamed subject has a course accepted meanwhile, but not if only a number has changed.
- Moving a subject up or down keeps its name, hours and ticks together, and asks nothing.
- Disabling someone, or lowering their role, cancels every open invitation that they were the last to send, even an expired one, and says how many. Enabling or promoting them restores none. Accepted invitations stay, and so do those from before senders were recorded, and those whose role they only raised.
- If that would cancel any, it asks first, and names those people. Cancelling changes nothing. Confirming cancels all that are open by then, even ones that weren't named, and is never refused because they've changed. "Cancel the invitation", which is for one chosen person, asks nothing.
- The team overview includes people who are invited, and leaves out those who are disabled, in every year. Their records and waiting courses stay, and their group and share can still be set there. Its download has the rows that match the search and the filters, with no reasons.
- A course keeps the last 50 things that were done to it, each with the sign-in address of whoever did it and the name that they had then. Withdrawing it removes those too. Its page also shows its owner's address.
- A course may have one certificate, a PDF or a picture of up to 10 MB, and a person's may total 500 MB. If its name doesn't end as its kind should, the download adds that ending.
- A returned course is pointed out on its owner's record, in every year, until it's handed in again or withdrawn. No mail is sent about it.
