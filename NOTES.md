# Notes

## Rules that must always hold
Who may see and do what:
- A visitor sees only the forms for signing in and choosing a password.
- Nobody gets an account without an invitation, except an admin from the server's settings.
- Staff see each year's requirements and their own record, and nothing of anyone else's but the name and address of an officer who acted on that record.
- Only I can hand in, change or withdraw my course. Only I and the officers can see it, or my group, share and reason.
- Only an officer sets the requirements. Only an officer accepts or returns a course, decides its subjects, or sets a group or a share, and never their own, not even an admin.
- An officer invites and disables staff. Only an admin gives out roles, and admins can demote or disable each other.
- Whatever I call myself, what I do is never shown under another person's address.
- An account is disabled, and never deleted. Only an invitation that hasn't been accepted can be removed, and that person's groups and shares go with it.
- Once someone is disabled or demoted, no open invitation known to be theirs lets anyone in. That erases nobody unless it was confirmed.

Each person's hours:
- In each year I'm in one of that year's groups, and have a whole share from 0 to 100. I begin in Standard at 100. A share below 100 has a reason, and one of 100 has none.
- My hours in a subject are my group's hours times my share, rounded up to a whole hour. A group that leaves a subject empty follows Standard.
- A group can't be removed while anyone is in it, even someone disabled.
- A change to someone's group or share is refused if their group, share or reason has changed since the officer saw it, even if it was changed back, or if the chosen group has been removed.
- Putting several people in a group, or using last year's groups, moves all who were listed or nobody, and changes no share and no other year. Using last year's never moves someone who is already in an added group.
- Changing a group or a share sends no course back, changes no tick, and stops no officer's decision.

Placing hours:
- Every figure about me comes from a best placing against my own hours for that year: no other would leave fewer missing. So having one more course accepted never leaves more missing.
- An hour counts toward only one subject, and is never split. No subject gets more hours than I need in it.
- A course counts only once it's accepted, only in its own year, and only toward the subjects that were ticked.
- My allocation is the same whatever order my courses were handed in or accepted in.
- Every course on a record can be reached from its list.
- Nothing is repeated, whatever its capitals or the spaces around it: not a person's course with the same title and date, nor the name or id of one of a year's subjects, or of its groups, which include Standard.

Checking courses:
- Changing a course's hours, or anything else that the officer saw, sends it back for checking.
- An officer never accepts something other than what was on their screen. A change to the course, or to the list of its year's subjects or their names, stops their next press.
- An accepted course has at least one subject, and a returned one has a reason.
- A subject can't be removed while a course is accepted for it, and accepted hours never come to count under another name unless an officer confirmed that renaming.

## Other rules that a user would notice
Courses:
- A course counts in the calendar year in which it was finished, which is between 2000 and today. "Today" is the latest date anywhere on Earth. Spare hours don't carry over, and a past year never closes.
- Older courses are placed first, each in the first of its subjects that has room, in the officer's order. A subject that someone doesn't need can still be ticked.
- Saving an accepted course unchanged leaves it accepted. Saving a returned one, changed or not, hands it in again.
- An officer can change a decision at any time, and a course's owner can withdraw it at any time.
- Ticks that an officer hasn't saved are dropped if they leave the course's screen, or if someone else changes the saved ones.
- Only an officer who looks at their own waiting course is told that they can't check it.
- A returned course is pointed out on its owner's record, in every year, until it's handed in again or withdrawn. No mail is sent about it.
- A history has the name that each person had at the time. A course's page also shows its owner's address.
- A course has at most one certificate. If its name doesn't end as its kind should, the download adds that ending.

Requirements:
- A subject requires 0 to 500 hours. Groups share the year's subjects and their order, and each has 0 to 500 hours for a subject, or leaves it empty. A new subject starts empty in all of them. Standard can't be renamed or removed.
- Copying from the year before brings its groups and their hours, and nobody's membership or share. Any other groups that the year already has stay.
- Unsaved changes to a year's subjects and groups stay on the officer's device, even after they sign out, until they're saved or undone.
- A save that changes the name of a subject with accepted courses, even by a capital, first asks the officer, with both names and the number of that year's courses. Confirming saves everything and keeps the ticks, and cancelling keeps what was typed. They're asked again if another renamed subject has a course accepted meanwhile, but not if only a number has changed.
- Moving a subject up or down keeps its name, hours and ticks together. Neither that nor renaming a group asks anything.

Groups, shares and Team:
- A record shows the group, and for a share below 100 the reason and who last set it, under the name that they had then. Changing the share or its reason counts as setting it, and changing only the group doesn't.
- On Team, an officer has seen someone's group and share as of when they picked them. People stay picked after a refusal, and are unpicked by going to another year.
- Someone who needs no hours in a year that has subjects is told so, and is Exempt on Team, in neither number of "People complete".
- A disabled person's record and waiting courses stay, and their group and share can still be set there.
- Team's download has the rows that match the search and the filters, with no reasons.
- Team offers last year's groups when the year shown has subjects and the year before has an added group. That's for everyone on Team who was in an added group then and is in Standard now, even on purpose, whatever is searched for, filtered or picked. Each goes to the group whose name would be a repeat of their old one's. If two would, it's the one that's spelled the same, or else the first. No group is created. The question lists who would go where, and who would stay because there's no such group or they're the officer who is asking. Confirming is refused only if someone who was listed to go has had this year's group, share or reason changed, or their new group or their invitation removed. The next press then asks afresh.

People:
- A leaver's open invitations are those that they were the last to send, even expired ones, but not those from before senders were recorded. Confirming cancels all that are open by then, even ones that weren't named, and says how many. Enabling or promoting the leaver restores none.

Text:
- A title or a person's name has up to 100 characters, a subject's or a group's name up to 40, and a reason up to 500. None may be blank. Accents make a difference between titles or names, except in a search.
- A repeat or a blank that an earlier build saved stays, and still counts. While two still match, editing either course's details is refused, and so is saving that year's requirements. A blank may be left as it is while the rest of its course or year is edited, or for a share's reason, while only the group is changed.
