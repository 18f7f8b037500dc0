# Notes

## Open questions about the spec
There are none.

## Rules that must always hold
Who may see and do what:

- A **visitor** can sign in, or join as a student while joining is open. They see no problems.
- A **student** sees published problems, apart from those in a set that hasn't opened, with every hint's price, the hints that they've bought, and their own tries, points and due times. They answer and buy hints while a problem is open to them.
- A **teacher** writes, publishes and closes problems, makes sets, gives extensions, and sees every hint, answer, extension and student's work. They invite and disable students. They can't answer or buy.
- An **admin** is a teacher who also gives out roles.

The rules:

1. A hint is shown only to teachers and to the students who bought it, even after the problem is solved or closed.
2. A student isn't shown an answer that they haven't found, a draft, or another student's work.
3. Pressing twice never buys two hints.
4. Hints are bought one at a time, in order, at the price that the student was shown.
5. A purchase is final. What was paid never changes, and the hint keeps its place on the ladder.
6. Only the right answer solves a problem.
7. A solved problem earns its value minus the prices shown at purchase, and never less than zero. That's the amount that the student was looking at when they answered.
8. Banked points never change, and nothing can be bought for a solved problem.
9. Only a student can change their own work, and only while the problem is open.
10. Only a teacher can change a problem.
11. Once anyone has started a problem, it keeps its value, and can't be deleted or hidden.
12. A wrong answer is never rewritten. A student's newest 50 on a problem are kept, as are those that were the newest 50 at its last correction, and all of them are counted.
13. No answer is checked during a pause, and no pause is longer than 5 minutes.
14. No invitation lets anyone in with a role that its sender can no longer give. README.md has the one exception, for those from before senders were saved.
15. One account's flood of calls never uses up another account's allowance.
16. No answer is checked, and no hint is sold, before the problem's set opens, or from that student's due time on. That's the later of the set's due time and their extension, by the server's clock. A pause earns no extra time, and no extension reopens a problem that's closed by hand.
17. A student learns nothing of a set that hasn't opened, or of another student's extension.
18. Only a teacher changes sets and extensions, and no such change alters anyone's work or hides a started problem.
19. A problem is in one set at most, a set is due after it opens, and only an empty set can be deleted.
20. A press of "Check them again" costs no points, and banks only the amount that the student was looking at.
21. Pressing it twice counts no try twice. Only another correction lists a checked try again.
22. Nothing that a student is shown tells them whether an unchecked try is right.
23. No student's name or address keeps a teacher from reading another's marks.
24. More tries never take away the credit that a correction gave a hint.

## Other rules that a user would notice
- A server has one class, whose problems and sets all of its teachers share.
- A class shares its allowance of password resets, which is 60 links an hour for each network address.
- Joining starts open to anyone who can reach the server, and ann+2@example.com counts as a new address. Closing it is the teacher's guard against second accounts. Disabling one leaves its purchases in the reports.
- Computers may be shared, so a problem that's typed and not saved is erased from the device when its teacher signs out, which asks first, or when someone else signs in. It may also go once their session has expired.
- A started problem keeps its value, but a hint's price may change, for later buyers only.
- A hint "seems to help nobody" when it was never the last before a solve, or before a right answer that was marked wrong by the teacher's mistake, and it has let at least one buyer down: they bought the next hint, answered wrongly after it, or were still stuck a day later. That day runs while the problem is closed or past due, or its answer is mistaken. Rewording a hint or a question keeps the counts.
- A teacher can correct an answer, which marks nobody again. Banked points stay, nothing is refunded, and a solve with the mistaken answer still counts for its hint. Students are told that their earlier tries may be worth sending again, or that the answer which was accepted may not be right.
- A problem's report names each student on the scores who hasn't solved it, and who sent its present answer before a correction, whether it's open, closed or past due. Each is listed once, with their address, in the reader's alphabetical order. If there are none, there's no list.
- A right try that was among a student's newest 50 at the correction counts, for its hint and for that list, while that answer stands, even once it has left their own earlier tries. One that had already gone doesn't, and each correction starts from the newest 50 again.
- "Check them again" is beside that notice while the student can work on the problem and has an earlier try left, even during a pause. A press checks the listed tries, oldest first, and stops at the first that's right, which banks what the problem is worth to them now. If none was right, the page says how many were checked.
- A press doesn't get past a pause. It's refused during one, and stops at the wrong try that starts one. The rest stay listed, so near the due time a right try can go unchecked.
- An earlier try is listed once, in the place where it was first sent, until it's checked against the present answer or is no longer among the newest 50.
- A try that's still wrong is a new wrong answer, made at the press with the hints that the student has then. It joins "Not right", and counts in the scores, in the reports and toward a pause.
- A wrong answer costs no points. A pause of 30 seconds follows the fifth, 1 minute the sixth, 2 the seventh, 4 the eighth, and 5 minutes each later one.
- Only that student's wrong answers on that problem count toward a pause, and only those since its answer was last corrected. So a correction ends a pause, though the scores still count every wrong answer.
- A pause that will outlast the due time doesn't say so. The page counts down to "You can answer again" as usual, since an extension could make that true.
- An answer that's sent during a pause is neither checked nor counted, and doesn't lengthen it. A hint can still be bought, and doesn't shorten it.
- The page counts a pause down, on each of the student's devices. Whenever another wrong answer would start one, which is from the fourth on, it says so and for how long.
- Sending a recent wrong answer again doesn't count as another try.
- A hint may be free, or cost more than the problem is still worth. It can still be bought, and the problem is then worth 0.
- A problem is worth 1 to 1,000 points and has up to 10 hints. Its answer has up to 15 digits, and may be negative.
- A new problem is a draft. A closed problem can still be read, and can be opened again.
- The page of an unsolved problem that's past due or closed by hand says "Was worth", as its card does, and promises nothing. It lists the student's wrong answers, with those from before a correction apart, and doesn't invite sending them again.
- A teacher can reword a hint that has been bought, and its buyers see the new wording.
- A student has started a problem once they've tried an answer or bought a hint.
- Wrong answers from before a correction aren't held against a hint, or listed as common.
- A long name or address wraps wherever it's listed, on screens from 390 pixels wide. It's only shortened in the top bar, and in the choice of who gets an extension.
- The scores list every student's account, including those that are invited or disabled. A student who's made a teacher leaves the scores, but their work stays in the reports.
- If a student buys a hint that a teacher has moved or removed in an unsaved edit, the editor offers to put it back.
- An invitation can be withdrawn until it's accepted, which ends its link and frees the address. Only an admin can withdraw a teacher's or an admin's.
- An invitation's sender is whoever last sent it or set its role. Asking for its link again, under "Forgot your password?", changes no sender.
- Disabling someone, or making them a student, withdraws all their unaccepted invitations, including any that have expired. Making an admin a teacher withdraws those for teachers and admins. The page says how many, if there were any, and restoring the sender brings none back.
- A set has a name of up to 80 characters, which another may share. Its times are whole minutes, may be in the past, and are entered and shown in the reader's time zone, which the page names. Open pages follow a time that passes within five seconds.
- A problem that's in no set has no times. One that's moved keeps everyone's work and its place in the teacher's order, and follows its new set's times and extensions.
- Students see a set once it has opened and has a published problem. If the server's clock is set back to before the opening, it's hidden again until then.
- One press publishes a set's drafts, and leaves its closed problems closed. It's refused if the set, or which drafts it holds, has changed since the page showed it.
- An extension has to be later than the set's due time when it's given or changed, and may be in the past. If the due time is moved beyond it, it's kept, and counts again if that's moved back.
- Any student's account can have one extension on each set, even if it's invited or disabled. It goes when the set is deleted, or the invitation is withdrawn.
- If a problem is both closed by hand and past due, its page says that it's closed, since more time wouldn't help.
- Lists have the sets that aren't yet due, soonest first, then the problems in no set, then past sets, latest first. Ties go by name, in the reader's alphabetical order. A student's list goes by their own due times, and numbers each group's problems from 1.
- The teacher's list has every set, and says whether it's waiting, running or past by its own times, whatever its extensions. An open problem there is called "Scheduled" while its set is waiting, and "Past due" once that's past.
- There's one order for all the problems, which the scores' columns follow. Dragging a problem only reorders it within its group.
- The scores show the columns of 20 problems at a time, with buttons above the table for the rest. The totals, sorting by them and the download cover all that's chosen. With 35 students and 300 problems, a sort or a search takes under a second, also while the class works.
- The scores, and their download, are for everything or for one set. An unopened set's problems have no column and count in no total, even if that set is chosen.
