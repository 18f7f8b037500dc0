# Notes

## Rules that must always hold
There are four kinds of user:

- A **visitor** can sign in, or join as a student while joining is open. They see no problems.
- A **student** sees published problems, apart from those in a set that hasn't opened, with every hint's price, the hints that they've bought, and their own tries, points and due times. They answer and buy hints while a problem is open to them.
- A **teacher** writes, publishes and closes problems, makes sets, gives extensions, and sees every hint, answer, extension and student's work. They invite and disable students. They can't answer or buy.
- An **admin** is a teacher who also gives out roles.

### Secrets
1. A hint is shown only to teachers and to the students who bought it, even after the problem is solved or closed.
2. A student isn't shown an answer that they haven't found, a draft, or another student's work.
3. A student learns nothing of a set that hasn't opened, or of another student's extension.

### People
4. No invitation lets anyone in with a role that its sender can no longer give. README.md has the one exception, for those from before senders were saved.
5. One account's flood of calls never uses up another account's allowance.
6. No student's name or address keeps a teacher from reading another's marks.

### Problems and sets
7. Only a teacher can change a problem.
8. Once anyone has started a problem, it keeps its value, and can't be deleted or hidden.
9. Only a teacher changes sets and extensions, and no such change alters anyone's work or hides a started problem.
10. A problem is in one set at most, a set is due after it opens, and only an empty set can be deleted.

### Who can work, and when
11. Only a student can change their own work, and only while the problem is open.
12. No answer is checked, and no hint is sold, before the problem's set opens, or from that student's due time on. That's the later of the set's due time and their extension, by the server's clock. No extension reopens a problem that's closed by hand.

### Buying and solving
13. Pressing twice never buys two hints.
14. Hints are bought one at a time, in order, at the price that the student was shown.
15. A purchase is final. What was paid never changes, and the hint keeps its place on the ladder.
16. Only the right answer solves a problem.
17. A solved problem earns its value minus the prices shown at purchase, and never less than zero. That's the amount that the student was looking at when they answered.
18. Banked points never change, and nothing can be bought for a solved problem.

### Wrong answers
19. A wrong answer is never rewritten, and every one is counted. A student's newest 50 on a problem are kept, as are those that were the newest 50 at its last correction, so more tries never take away the credit that a correction gave a hint.
20. No answer is checked during a pause. No pause is longer than 5 minutes, or earns extra time before the due time.
21. A press of "Check them again" costs no points, and banks only the amount that the student was looking at. Pressing twice counts no try twice, and only another correction lists a checked try again. Nothing that a student is shown tells them whether an unchecked try is right.

## Other rules that a user would notice
### Accounts
- A server has one class, whose problems and sets all of its teachers share.
- Joining starts open to anyone who can reach the server, and ann+2@example.com counts as a new address. Closing it is the teacher's guard against second accounts.
- A class shares its allowance of password resets, which is 60 links an hour for each network address.
- Computers may be shared, so a problem that's typed and not saved is erased from the device when its teacher signs out, which asks first, or when someone else signs in. It may also go once their session has expired.
- An invitation can be withdrawn until it's accepted, which ends its link and frees the address. Only an admin can withdraw a teacher's or an admin's.
- An invitation's sender is whoever last sent it or set its role, and not someone who asks for its link under "Forgot your password?". Disabling a sender, or making them a student, withdraws all their unaccepted invitations, even expired ones. Making an admin a teacher withdraws those for teachers and admins. The page says how many, if there were any, and restoring the sender brings none back.
- A long name or address wraps wherever it's listed, on screens from 390 pixels wide. It's only shortened in the top bar, and in the choice of who gets an extension.

### Problems and hints
- A problem is worth 1 to 1,000 points and has up to 10 hints. Its answer has up to 15 digits, and may be negative.
- A new problem is a draft. A student has started a problem once they've tried an answer or bought a hint.
- A hint may be free, or cost more than the problem is still worth, and can be bought either way. A new price is for later buyers only, but new wording is shown to those who have already bought it.
- If a student buys a hint that a teacher has moved or removed in an unsaved edit, the editor offers to put it back.
- A closed problem can still be read, and can be opened again. If it's unsolved, and past due or closed by hand, its page and its card say "Was worth", and promise nothing. The page lists the student's wrong answers, with those from before a correction apart, and doesn't invite sending them again. If it's both, the page says that it's closed, since more time wouldn't help.

### Answering
- Only a student's own wrong answers on that problem count toward a pause, and a correction ends one. An answer that's sent during a pause isn't counted, and doesn't lengthen it. A hint can still be bought, and doesn't shorten it. The page counts it down on each of their devices, and from the fourth wrong answer on, it says how long a pause the next would start.
- A teacher can correct an answer, which marks nobody again. Banked points stay, and nothing is refunded. Students are told that their earlier tries may be worth sending again, or that the answer which was accepted may not be right.
- "Check them again" is beside that notice while the student can work on the problem and has an earlier try left, even during a pause. A try that's still wrong is a new wrong answer, made at the press with the hints that the student has then. It joins "Not right", and counts in the scores, in the reports and toward a pause. If none was right, the page says how many were checked. Those that a pause holds back stay listed, so near the due time a right try can go unchecked.

### Sets
- A set has a name of up to 80 characters, which another may share. Its times are whole minutes, may be in the past, and are entered and shown in the reader's time zone, which the page names. Open pages follow a time that passes within five seconds.
- A problem that's moved keeps everyone's work and its place in the teacher's order, and follows its new set's times and extensions. One that's in no set has no times.
- Students see a set once it has opened and has a published problem. If the server's clock is set back to before the opening, it's hidden again until then.
- One press publishes a set's drafts, and leaves its closed problems closed. It's refused if the set, or which drafts it holds, has changed since the page showed it.
- Any student's account can have one extension on each set, even if it's invited or disabled, and it may be in the past. If the due time is moved beyond it, it's kept, and counts again if that's moved back. It goes when the set is deleted, or the invitation is withdrawn.
- Lists have the sets that aren't yet due, soonest first, then the problems in no set, then past sets, latest first. Ties go by name, in the reader's alphabetical order. A student's list goes by their own due times, and numbers each group's problems from 1.
- The teacher's list has every set, and says whether it's waiting, running or past by its own times, whatever its extensions. An open problem there is called "Scheduled" while its set is waiting, and "Past due" once that's past.
- There's one order for all the problems, which the scores' columns follow. Dragging a problem only reorders it within its group.

### Reports and scores
- The day after which a hint's buyer is stuck runs while the problem is closed or past due, or its answer is mistaken. Rewording a hint or a question keeps the counts. A solve with a mistaken answer still counts for its hint, and wrong answers from before a correction aren't held against a hint, or listed as common.
- A report lists the students whose right answer was marked wrong whether the problem is open, closed or past due. It has only those who are on the scores, with their addresses, in the reader's alphabetical order. If there are none, there's no list.
- The scores list every student's account, including those that are invited or disabled. A student who's made a teacher leaves the scores. Their work stays in the reports, as does a disabled student's.
- The scores, and their download, are for everything or for one set. An unopened set's problems have no column and count in no total, even if that set is chosen. Buttons above the table reach the columns beyond the first 20, and the totals, sorting by them and the download cover all that's chosen.
