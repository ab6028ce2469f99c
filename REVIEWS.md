# Reviews

## 2027-01-08, of 9572bb4
I found one small bug, and none in placing hours or in using last year's groups.

What I tried:
- **Figures:** 114 random records with groups and shares, on the built server. The missing hours, the hints and Team all agreed with a calculation of my own.
- **Last year's groups:** a double click, going offline, being demoted or disabled with the question open, three officers confirming at once, and killing the server during 1,500 moves. Everyone moved or nobody did. In Chromium, the question for 5,000 people opened in a second.
- **Two people at once:** on a year's requirements and their drafts, on one person's share, and on one course. No change was undone without a warning.
- **Strangers and odd input:** officers' calls as staff and as a visitor, the first and last years and dates, odd addresses, group names in the filter, and formulas in the download.
- **Stored data:** certificates at and over 10 MB, with odd names, and replaced 56 times. With its data file cut short, the server refused to start, and said why.

### Bug: two invisible characters get past the checks for repeats and blanks
- **Input:** Ann hands in "Fire drill", 3 hours, 2027-01-05. She hands it in twice more, with U+FFFC (the object replacement character) after the title, and then with U+2800 (the blank Braille pattern). She also hands in a title of just each character, and Bo changes his name to just U+2800.
- **Right answer:** all five are refused. NOTES.md says that a title is a repeat if it differs only in invisible characters, and that a title or name of only those is blank. Chromium draws nothing for either character. The same repeat with U+200B is refused.
- **What it did:** all five were saved. The queue showed three identical rows of "Fire drill", two with no title, and Bo's course with no name. Once Olga had accepted the three, Ann had 9 hours counted for one 3-hour course.

### For the owner to decide
I saw each of these. README.md or NOTES.md allows the first six, but they could hurt someone.
1. **A disabled admin's guest can still become an admin.** Olga invited Z as staff, and the admin Al raised Z to admin. Disabling Al cancelled no invitation, and Z then joined as an admin.
2. **Disabling an officer erases their guests' groups and shares, without asking first.** Disabling Olga removed the 1,500 people whom she had invited and who hadn't yet joined, with their groups. Enabling her is documented to restore none.
3. **An officer can exempt herself.** Olga can't set her own share, but she set her own group's hours to 0, and Team showed her as Exempt. Nothing records who changed the hours.
4. **A returned course can come back with a clean history.** Ann's was returned with "Never attended". She withdrew it and handed it in again, and the next officer would see no sign of that.
5. **A photo reaches officers byte for byte,** with any location that's in it.
6. **A question that's out of date can move people to another name than it showed.** Admin swapped the names Office and Yard while Olga's question was open. Ann was listed for Office, and ended up in the group now called Yard.
7. **Searching Team unpicks people.** Olga searched for Bo and picked him, then searched for Ann and picked her. The button said "Put 1 person in a group", and moved only Ann. So a group can't be gathered by searching for each name.
8. **The queue can't be searched for a date as it's shown.** For a row that shows "Feb 1, 2027", that text and "Feb" find nothing, while "2027-02" finds it.

## 2027-01-08, of 841367d
I found two small bugs, and lost no saved data. I looked where the review above didn't, mostly in Chromium against the built server. The code hasn't changed since then, so its bug is still open.

What I tried:
- **Moving between screens:** changing the year, the person or the course with typing, ticks, a filter or a page of a table left behind. Picking people across Team's pages, and then disabling or regrouping one of them.
- **Open screens:** editing, accepting or withdrawing a course under an officer, and adding, moving or removing subjects. Signing out and going Back, another person signing in, and being demoted or disabled. Nothing private stayed on the screen.
- **Typing:** hours such as "1,5", "1e2" and "٣", five-digit years, far time zones, and capitals in other alphabets. Saving an accepted course unchanged with line breaks in it.
- **Mail and accounts:** a relay that refuses or defers, and killing the server with 29 invitations unsent. All 29 came within about five minutes, and worked. Old links after a new password or a disabling, and starting with a member's address as ADMIN_EMAIL.
- **Certificates:** cached copies, slow uploads, other kinds of file, and a full 500 MB. Withdrawing the courses freed the quota and the disk.
- **Size and hosting:** 400 people with 10,000 accepted courses, whose Team took 0.05 seconds, and plain HTTP under a local network's name. I couldn't try a backup, since this copy of Stet lacks the tool that `stet deploy docker` needs.

### Bug: a record can leave courses out of its list, with no sign that there are more
- **Input:** Ann has 26 courses in 2025. In 2026 she has 15, of which 14 are accepted and the newest is waiting. On her record for 2025 she sets "Rows per page" to 10, and then presses "Next year".
- **Right answer:** Courses lists all 15, or else says that there are more and offers the next page. That list is the record's only link to an accepted or waiting course, and README.md says that each person sees where their hours went.
- **What it did:** it listed the oldest 10, with no count, no pages and no "Rows per page". The waiting course was listed nowhere, though its hours were in "Waiting to be checked". Olga did the same on Ann's record from the second page of 2025, and saw only the newest 5. A reload brought all 15 back.

### Bug: Turkish capitals get past the check for repeats, and stop groups from matching
- **Input:** Ann hands in "Yangın" and then "YANGIN", which is that word in capitals. Each has 3 hours and is dated 2027-01-05. Separately, Bo is in the group "Satış" in one year, the next year has "SATIŞ", and Olga asks to use last year's groups.
- **Right answer:** the second course is refused, since NOTES.md rules out a repeat "whatever the title's capitals". Bo is listed to go to SATIŞ, since the ticket says that capitals don't matter.
- **What it did:** both courses were saved, and once they were accepted Ann had 6 hours counted for one 3-hour course. Bo was listed as staying in Standard, for want of such a group. "İlk yardım" and "İLK YARDIM" were both saved too, while the German, Greek and Russian pairs that I tried were refused.

### For the owner to decide
I saw each of these. No rule forbids them, but they could hurt someone.
1. **An officer can put a colleague's name on her decisions.** Olga renamed herself Admin, accepted Bo's course, set his share to 0, and changed her name back. The history says "Admin accepted it", and his record says that Admin set the share. Staff can take a colleague's name too, and a course's page shows no address to tell them apart.
2. **A past year's Team changes as people come and go.** Bo completed 2026. In 2027 he was disabled and Ed was invited, and 2026 went from 1 of 4 complete to 0 of 4. Bo was gone from it, and Ed was 23 hours short for a year before he came.
3. **A refused invitation looks like a sent one.** The relay refused an address for good. Inviting succeeded and the person was listed as invited, and only the server's log said that the mail had been given up.
4. **Removing a returned course's certificate hands it in again, without asking.** Ann's was returned with "It was 2 hours". One press of Remove erased the file, took the warning off her record, and put the same 3 hours back in the queue.
5. **Inviting someone again can lower their role.** Zed was invited as an officer. Admin sent him a new link by typing his name and address, and he became staff, which is the form's default. Nothing said so.
6. **Copying from the year before can replace a group that has people in it.** A year's copy of Office had been renamed Drivers, with Safety 20, and Bo was in it. Olga removed the subjects, pressed Copy and saved. Bo was then in Office, with Safety 2.
7. **The advice about ties promises more than the rule.** Requirements says that in a tie the higher subject is filled first. Safety, Ethics and Technical needed 4 each, and Bo had 4 hours for Safety or Ethics, and a later 4 for Safety or Technical. Ethics was left empty and Technical filled, as NOTES.md's rule gives, though Safety and Ethics could have been filled instead.
8. **Escape discards a course that's being typed,** note and all, without asking.
