# Reviews

## 2027-01-08, of 273b6f7
Two bugs. Neither loses points or gives away a secret.

### Bugs, worst first
**1. One student's long name hides the class's marks on the Scores screen.**
- **Input:** Ann solves a problem. Bo joins with a name of 100 Ws, which the form allows. The teacher opens Scores.
- **Right answer:** Ann's total and marks can be read, as they can when Bo's name is short. That's what the screen is for, and one student shouldn't be able to take it from the teacher.
- **What it did:** In Chromium, at 800, 1,024, 1,280 and 1,920 pixels wide, the table shows only the Student column. No total or mark in Ann's row comes into view, however far it's scrolled. Disabling Bo doesn't help, and no screen can rename or remove him. A name of 100 characters in ordinary words does the same at 800 pixels, and in capitals at 1,024. The CSV is still right.

**2. A hint that led to the right answer is said to help nobody, after 50 more tries.** This is rare, since those take over three hours of pauses.
- **Input:** The answer is saved as 24, and should be 42. Ann buys hint 1, sends 42, and then sends 100 to 148, waiting out each pause. The teacher corrects the answer. The report says of hint 1 "Has helped", and that 1 right answer was marked wrong. Ann then types 7.
- **Right answer:** Still "Has helped". By NOTES.md, a hint only seems to help nobody if it was never the last "before a right answer that was marked wrong by the teacher's mistake".
- **What it did:** Hint 1 changed to "Seems to help nobody", and the line about the right answer went.

### Known gaps, for the owner to decide
README.md or NOTES.md names each of these. I tried each, and it could hurt someone.
1. **Pauses can run "Check them again" past the due time.** Ann's tenth try was 42. The teacher corrects the answer at 16:50, and it's due at 17:00. She presses whenever she may, gets through nine tries, and ends with nothing. This is the open question in NOTES.md.
2. **A correction after closing leaves a right answer at 0, and the teacher isn't told whose.** Ann sends 42 with no hint. The problem is closed, and then corrected. The scores say "Unsolved, 1 wrong", and the report has no sign of her answer, so the teacher can't tell who needs more time.
3. **A right try can drop out of the newest 50.** In bug 2, typing 7 also takes 42 off Ann's earlier tries, unchecked and with no warning.
4. **Undoing a slip in the answer counts as a correction.** After 42 is changed to 43 and back, a student who solved it is told that "42 may not be right". One who had three wrong tries is invited to check them again, and then has six.
5. **A second account reads hints for nothing while joining is open,** as it is at first. ann+2@example.com bought both hints, and Ann banked the full 100.
6. **An invitation from before senders were saved still lets a removed admin back in.** I sent one from the old build, upgraded, and disabled its sender. The link made a new admin.
7. **Anyone at the class's network address can use up its password resets.** After a visitor asked for 60 links to made-up addresses, Ann's request was refused.
8. **Rewording a bought hint takes the old words from its buyers.** Ann paid 10 for a hint, and was left with the "." that replaced it.

### What I tried, and found nothing in
- **On the built server:** a stranger and a student at the teachers' queries and pages; 20 to 30 purchases, answers or presses at once; two accounts with one request key; a kill and a restart; a second server on the same data, and a data file cut short, which both refuse to start; the largest problem; and formulas, quotes and line breaks in the CSV.
- **With 150 students and 300 problems:** the reports, the scores and their download each took under 0.1 s on the server, and Scores took under 5 s to draw.
- **In Chromium:** double clicks on answering, buying, checking again, closing and removing a hint, and Back after a teacher signs out.
- **In scenes:** 25 ways to type a number; a price, ladder or value that changes before a press; lost replies and an outage; two teachers editing one problem; a purchase during an edit; a teacher demoted or disabled with a page open; an invited person trying to join; due times in a skipped or repeated hour and in the year 9999; and random clicks.

## 2027-01-08, of dfc7b3c
A second review of the same code, which looked where the one above didn't. One small new bug, which loses no points and gives away no secret. The two above are still open.

### The bug
**A student who solved a problem on the first release is still told that a mistaken answer "is right".** It only affects solves that were saved before 24cbb28.
- **Input:** On a build of 1e6c6cc, the answer is saved as 24. Ann buys hint 1, sends 24 and banks 90. Today's build is started on that data, and Bo sends 24 too. The teacher corrects the answer to 42, and both open the problem.
- **Right answer:** Both are told that 24 was accepted, and may not be right. NOTES.md promises that after a correction, and README.md says that old data opens as it is. Neither makes an exception, though 24cbb28's message mentions one.
- **What it did:** Bo was told. Ann's page said "24 is right. You banked 90 points.", with no word of the correction.

### Two weak spots, which I don't count as bugs
- **Scores is slow on a year's problems, and slower while the class works.** I timed a sort by Total in Chromium, with 35 students and one try from the class every two seconds. It took up to 0.5 s with 30 problems, 1 to 6 s with 150, and 6 to 14 s with 300, when the tab was busy over 90% of the time. With 300 problems and 100 students on one page, it took 12 to 26 s.
- **A name can pass for a classmate's when an extension is given.** Eve joins as "Ann (ann@example.com)" followed by 79 em spaces. Once she's chosen under Who, it shows just that and "…", and her own address is cut off.

### More known gaps, for the owner to decide
README.md or NOTES.md names each of these, and I reproduced each.
1. **A hint is blamed for a day in which nobody could answer.** Ann buys hint 1, and the problem is closed a minute later. The next day it "Seems to help nobody".
2. **A hint is blamed for a try that was made before it was bought.** Ann sends 7, and then buys hint 1. After a correction she presses "Check them again", and the hint goes from "Too early to tell" to "Seems to help nobody".
3. **A hint that only led to the mistaken answer "Has helped".** Ann buys hint 1 and solves with 24. The verdict stays after the answer is corrected to 42.
4. **Rewriting a weak hint doesn't clear it, and nor does disabling its only buyer.** The teacher's list shows the new words, which no student has seen, over "1 bought it, and nobody solved the problem from there".
5. **A pause promises a try that won't come.** Ann's fifth wrong answer is 20 seconds before the due time. She's told "You can answer again in 30 seconds", and then that the time is up.
6. **An unsaved problem goes with an expired session.** A teacher types a question in the last hour of their 30-day session, and closes the tab. When they sign in two hours later it's gone, and they're only told that a change may not have been saved.
7. **A classmate can hold up someone's sign-in.** While one caller at the same network address kept sending wrong passwords for a student, that student's right one took up to 51 s. Only Stet's own limits cover this.
8. **Any admin can shut out the first.** An invited admin disabled the one from ADMIN_EMAIL, and a restart with the same settings didn't let them back in.

### What I tried, and found nothing in
- **On the built server:** a mail relay that's down, with a kill while 39 invitations were queued, among them a refused address and a withdrawn one; 35 people accepting and signing in at once; odd addresses; ADMIN_EMAIL set to a student's or an invited person's; a second session after a change of password; and the first release's purchases and wrong answers after an upgrade.
- **In Chromium:** markup, NUL and template markers in names, titles, questions and hints; unbought hints in the HTML that the server draws; Enter held or repeated on Buy; eight screens at phone widths, with the longest title and ladder; dragging a hint; a student added while one is chosen under Who; and the teacher's and students' lists with 60 sets and 300 problems.
- **In scenes:** a problem deleted during an edit; an old draft saved after a correction; another teacher's new hint bought during an edit; signing out from a second tab; Back, a withdrawal or the session's end with Buy's dialog open; a purchase with Delete's open; a lost reply and a reload on a new set; years of five and six digits; joining after an invitation has expired; and two admins removing each other at once.
- **Not tried:** backing up and restoring, since `stet deploy docker`, which adds out/backup, wouldn't run here.
