# Reviews

## 2027-01-08, of 9572bb4
I found one small bug, and none in placing hours or in using last year's groups.

What I tried:
- **Figures:** 114 random records with groups and shares, on the built server. The missing hours, the hints and Team all agreed with a calculation of my own.
- **Last year's groups:** a double click, going offline, being demoted or disabled with the question open, three officers confirming at once, and killing the server during 1,500 moves. Everyone moved or nobody did. In Chromium, the question for 5,000 people opened in a second.
- **Two people at once:** on a year's requirements and their drafts, on one person's share, and on one course. No change was undone without a warning.
- **Strangers and odd input:** officers' calls as staff and as a visitor, the first and last years and dates, odd addresses, group names in the filter, and formulas in the download.
- **Stored data:** certificates at and over 10 MB, with odd names, and replaced 56 times. With its data file cut short, the server refused to start, and said why.

### Bug: two invisible characters get past the checks for repeats and blanks
- **Input:** Ann hands in "Fire drill", 3 hours, 2027-01-05. She hands it in twice more, with U+FFFC (the object replacement character) after the title, and then with U+2800 (the blank Braille pattern). She also hands in a title of just each character, and Bo changes his name to just U+2800.
- **Right answer:** all five are refused. NOTES.md says that a title is a repeat if it differs only in invisible characters, and that a title or name of only those is blank. Chromium draws nothing for either character. The same repeat with U+200B is refused.
- **What it did:** all five were saved. The queue showed three identical rows of "Fire drill", two with no title, and Bo's course with no name. Once Olga had accepted the three, Ann had 9 hours counted for one 3-hour course.

### For the owner to decide
I saw each of these. README.md or NOTES.md allows the first six, but they could hurt someone.
1. **A disabled admin's guest can still become an admin.** Olga invited Z as staff, and the admin Al raised Z to admin. Disabling Al cancelled no invitation, and Z then joined as an admin.
2. **Disabling an officer erases their guests' groups and shares, without asking first.** Disabling Olga removed the 1,500 people whom she had invited and who hadn't yet joined, with their groups. Enabling her is documented to restore none.
3. **An officer can exempt herself.** Olga can't set her own share, but she set her own group's hours to 0, and Team showed her as Exempt. Nothing records who changed the hours.
4. **A returned course can come back with a clean history.** Ann's was returned with "Never attended". She withdrew it and handed it in again, and the next officer would see no sign of that.
5. **A photo reaches officers byte for byte,** with any location that's in it.
6. **A question that's out of date can move people to another name than it showed.** Admin swapped the names Office and Yard while Olga's question was open. Ann was listed for Office, and ended up in the group now called Yard.
7. **Searching Team unpicks people.** Olga searched for Bo and picked him, then searched for Ann and picked her. The button said "Put 1 person in a group", and moved only Ann. So a group can't be gathered by searching for each name.
8. **The queue can't be searched for a date as it's shown.** For a row that shows "Feb 1, 2027", that text and "Feb" find nothing, while "2027-02" finds it.
