# Reviews

## 2027-01-08, of 273b6f7
Two bugs. Neither loses points or gives away a secret.

### Bugs, worst first
**1. One student's long name hides the class's marks on the Scores screen.**
- **Input:** Ann solves a problem. Bo joins with a name of 100 Ws, which the form allows. The teacher opens Scores.
- **Right answer:** Ann's total and marks can be read, as they can when Bo's name is short. That's what the screen is for, and one student shouldn't be able to take it from the teacher.
- **What it did:** In Chromium, at 800, 1,024, 1,280 and 1,920 pixels wide, the table shows only the Student column. No total or mark in Ann's row comes into view, however far it's scrolled. Disabling Bo doesn't help, and no screen can rename or remove him. A name of 100 characters in ordinary words does the same at 800 pixels, and in capitals at 1,024. The CSV is still right.

**2. A hint that led to the right answer is said to help nobody, after 50 more tries.** This is rare, since those take over three hours of pauses.
- **Input:** The answer is saved as 24, and should be 42. Ann buys hint 1, sends 42, and then sends 100 to 148, waiting out each pause. The teacher corrects the answer. The report says of hint 1 "Has helped", and that 1 right answer was marked wrong. Ann then types 7.
- **Right answer:** Still "Has helped". By NOTES.md, a hint only seems to help nobody if it was never the last "before a right answer that was marked wrong by the teacher's mistake".
- **What it did:** Hint 1 changed to "Seems to help nobody", and the line about the right answer went.

### Known gaps, for the owner to decide
README.md or NOTES.md names each of these. I tried each, and it could hurt someone.
1. **Pauses can run "Check them again" past the due time.** Ann's tenth try was 42. The teacher corrects the answer at 16:50, and it's due at 17:00. She presses whenever she may, gets through nine tries, and ends with nothing. This is the open question in NOTES.md.
2. **A correction after closing leaves a right answer at 0, and the teacher isn't told whose.** Ann sends 42 with no hint. The problem is closed, and then corrected. The scores say "Unsolved, 1 wrong", and the report has no sign of her answer, so the teacher can't tell who needs more time.
3. **A right try can drop out of the newest 50.** In bug 2, typing 7 also takes 42 off Ann's earlier tries, unchecked and with no warning.
4. **Undoing a slip in the answer counts as a correction.** After 42 is changed to 43 and back, a student who solved it is told that "42 may not be right". One who had three wrong tries is invited to check them again, and then has six.
5. **A second account reads hints for nothing while joining is open,** as it is at first. ann+2@example.com bought both hints, and Ann banked the full 100.
6. **An invitation from before senders were saved still lets a removed admin back in.** I sent one from the old build, upgraded, and disabled its sender. The link made a new admin.
7. **Anyone at the class's network address can use up its password resets.** After a visitor asked for 60 links to made-up addresses, Ann's request was refused.
8. **Rewording a bought hint takes the old words from its buyers.** Ann paid 10 for a hint, and was left with the "." that replaced it.

### What I tried, and found nothing in
- **On the built server:** a stranger and a student at the teachers' queries and pages; 20 to 30 purchases, answers or presses at once; two accounts with one request key; a kill and a restart; a second server on the same data, and a data file cut short, which both refuse to start; the largest problem; and formulas, quotes and line breaks in the CSV.
- **With 150 students and 300 problems:** the reports, the scores and their download each took under 0.1 s on the server, and Scores took under 5 s to draw.
- **In Chromium:** double clicks on answering, buying, checking again, closing and removing a hint, and Back after a teacher signs out.
- **In scenes:** 25 ways to type a number; a price, ladder or value that changes before a press; lost replies and an outage; two teachers editing one problem; a purchase during an edit; a teacher demoted or disabled with a page open; an invited person trying to join; due times in a skipped or repeated hour and in the year 9999; and random clicks.
