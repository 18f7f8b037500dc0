# Hints at a Price

A problem set where a stuck student can trade some of a problem's points for the next hint.

A teacher writes problems with whole-number answers, each with a ladder of priced hints. Students try answers or buy the next hint, always seeing what the problem is still worth, and a right answer banks that. If the teacher corrects an answer, a student can have their earlier tries checked again with one press. The teacher sees which hint came last before each solve, which hints seem to help nobody, the common wrong answers, and everyone's scores. Problems can be put in homework sets, which open and fall due by the clock, and one student can be given longer. NOTES.md has the rules, and the choices that the spec left open.

## Starting it

    ADMIN_EMAIL=you@example.com ADMIN_PASSWORD=a-long-password stet run --watch

1. Open http://127.0.0.1:8081, and sign in with those. You're the first teacher, and an admin. Without the two settings the server still starts, but has no teacher.
2. Write a problem, or add the samples, and publish it. For homework, press New set, put drafts in it with their Move buttons, and publish them together. Its times and extensions are under Edit or extend.
3. In another browser, create a student's account. The code that it would mail is printed in the terminal.
4. Once the class is in, turn off joining under People. An admin adds teachers there too, and can demote or disable any other admin.

Demoting or disabling someone withdraws the unaccepted invitations that they could no longer send. **Invitations from before the app saved their senders aren't covered.** They stay until they expire, after a week, or are withdrawn by hand under People. Sending one again, or changing its role, gives it a sender.

Data from before there were sets opens as it is, with every problem in no set. **Once a set has been made, an earlier release won't start on that data.**

That command and the tests need Node 22.15 or later. To check a change, run `stet prove --thorough` and `stet test --thorough --scripts`, and `stet accept` if a saved type has changed.

## The limit on calls
Each account is served **100 calls at once, and 20 more each second,** over all its devices. The rest are refused with 429 before they run, so they buy nothing and count as no try. A press on the page makes only a few calls, and its live updates are counted apart. The count is by account, so a class can share one network address. Stet also stops an account at 100,000 saved calls in a day.

Joining, signing in and resetting a password need no account, so only Stet's own limits cover them (`stet doc SERVER-DEFAULTS`). Refusals are logged, up to 256 a second, so rotate the log.

## What's proved
**For every mutation,** including any that's added later (`State.rules` in src/state.stet):
- A change buys at most one hint for a problem, which is the next on its ladder, at its listed price. No purchase is ever altered or undone.
- Only the right answer solves a problem. It earns the value minus the prices paid, never less than zero, and solved work never changes again.
- Wrong answers and their count only change by adding ones that are wrong and not on record since the last correction, each with its true time and number of hints. A change only adds several if they all differ, and each was tried before. None is rewritten, and only the oldest beyond 50 are ever dropped. Only a correction of the answer sets them aside.
- No answer is saved, right or wrong, during a pause. That's 30 seconds after a student's fifth wrong answer since the problem's last correction, then 1, 2 and 4 minutes, and 5 after each later one. If a change checks several answers, only the last can start a pause.
- Nobody can change someone else's work, or their own unless the problem is open. A teacher can't answer or buy.
- No answer or purchase is saved before the problem's set opens, or from that student's due time on. That's the later of the set's and their extension.
- Only a teacher can change a set or an extension, and no such change alters anyone's work or hides a started problem. An extension is later than the set's due time when it's given or changed.
- Only a teacher can change a problem, or open or close joining. Once a problem is started, it keeps its value and the places of its bought hints, and can't be hidden or deleted.

**For `buy_hint`, `try_answer` and `check_again`** (src/buying.stet, src/answering.stet, src/rechecking.stet). "Shown" means the offer or the worth that the request carries. The compiler checks that no other route saves work, and that the server never calls `Seen.of` to make up what was shown (src/main.stet). A problem is open to a student if it's published, isn't closed by hand, and is within any set's times for them.
- Sending an offer twice never buys two hints, whatever happens in between.
- A purchase is the hint shown, at the price shown, and leaves the worth shown. An offer that still stands is honored just when the problem is open to them, and a refusal buys nothing.
- A right answer banks the worth shown, and the reply gives that amount. A wrong one costs nothing, and is saved unless it's already on record.
- A student's answer to an unsolved problem is turned away just when the problem isn't open to them, when the worth shown is out of date, or during a pause. No pause lasts over 5 minutes by the server's clock, and wrong answers that a correction has set aside cause none.
- A press of "Check them again" costs no points, and banks only the worth shown. It checks the earlier tries in order, and counts each wrong one, until one is right, one starts a pause or none is left. The reply gives the right try and what it banked, or else those that were checked.
- Two presses in a row count no try twice.
- A press is turned away just when an answer would be, or the problem is solved, or no earlier try is left. It then changes no work.

**For the figures that the server sends.** A problem is visible if it's published, and isn't in a set that has yet to open.
- A student's desk has the problem's value minus what they've paid, never less than zero, and what they've banked. Each hint that they've bought has its saved words and the price that they paid, and each other has its listed price and no words. Its offer is the one that `buy_hint` would honor (src/study.stet).
- Its earlier tries are those that a press would go through, in that order. They're the kept wrong answers from before a correction that haven't been checked since, each listed once, oldest first.
- The time that's left of their pause is the same that `try_answer` goes by, and the pause that they're warned of is the one that follows one more wrong answer.
- Their problem set has one card for each visible problem, with that same worth or banked amount, and how many hints they've bought.
- Each card and desk has the student's own due time, which is the one that buying and answering go by. An unsolved card or desk is closed just when that has come or it's closed by hand, and a desk gives a reason just when they can't work on it.
- A report counts exactly how many students solved the problem after each hint or none, how many bought the next, and how many are stuck or still thinking. Its totals of who started, who solved and what they banked are exact too, and its value and prices are the listed ones (src/reports.stet).
- A hint is said to help nobody just when no one solved the problem right after it, or sent what a correction has since made the answer, and someone bought the next or is stuck.
- The mark book has one column for each visible problem, or each in the chosen set, and one row for each student among the accounts that it's given. Each mark is that student's saved work, and each total is what they've banked in those columns (`book_for` in src/scores.stet). Fetching the accounts and the store for it is only tested.

**For secrets,** in both replies and refusals:
- `desk`, `pauses` and `problem_set` don't depend on the words of a hint that the user hasn't bought, on a saved answer, or on another student's work or extension. Nor do they depend on whether there's a draft or an unopened set, or on what it holds, including that set's problems and extensions (src/privacy.stet).
- `buy_hint`, `try_answer` and `check_again` depend on nothing that's saved but the visible problem, whether it's past due for the caller, their own work on it and, for an answer that's checked, whether it's right. For a press, that's whether each earlier try is right, leaving out those that a pause would hold back. That goes for the work that they save too. To all three, a problem that isn't visible is one that doesn't exist (src/write_privacy.stet).
- The compiler checks that no student's route but `try_answer` and `check_again` compares a guess with a saved answer, so none gets round the pause (src/main.stet).

The proofs take Stet's libraries on trust, including sign-in. They say nothing of timing, or of a call that panics.

## What's only tested
- Everything on the page, including that it sends the price and the worth that it showed, the totals that it adds up from a student's cards, how it groups and orders sets, time zones, following the clock within five seconds, its countdown of a pause, when it shows "Check them again", what it says of a closed problem, and that signing out erases an unsaved problem from the device.
- That no other route gives away a hint, an answer, a draft, an unopened set, or another's work or extension, and that students are refused the teachers' queries.
- That a problem is saved as the teacher wrote it, and that a correction does set earlier wrong answers aside, and is pointed out to those who had tried or solved the problem.
- That a press does just what retyping the listed tries would, which generated runs check against a plain model (src/recheck_model.tests), and that it pushes no unchecked try out of the newest 50.
- That sets, moves and extensions are saved and listed as the teacher asked, and refused only when they should be. Generated terms check the changes against a plain model (src/term_model.tests). Publishing a set's drafts, and whether a set is called waiting, running or past on a teacher's screens, are only tested too.
- The common wrong answers, the scores' CSV, and the order of problems.
- Accounts, roles, and sending and withdrawing invitations, including that a withdrawn link is refused, and that no more are withdrawn than should be.
- The limit on calls, and that one account's flood leaves the others served.
- Double clicks, two devices, presses at the same moment, lost replies, crashes and restarts.

## What's checked on every change
These aren't proved, but a change that breaks one isn't saved: a problem has its answer and each rung's words, no hint is on a ladder twice, a set is due after it opens, a problem's set exists, only an empty set is deleted, and only a teacher sets someone else's name. Whoever gives an invited person a role is saved as the invitation's sender, and no change by a teacher or an admin leaves an invitation that its saved sender could no longer send.

## Reading the code
src/ is the server. Start with problem.stet, homework.stet and work.stet for the data, state.stet for the rules, and access.stet for who may see what. Students call study, buying, answering and rechecking, and teachers call authoring, ordering, sets, extensions, reports, scores and people. on_record.stet has the terms that the claims are written in. site/src/ is the page, which starts in app.stet.

The page uses Stet's look, data table, sortable list, dialog, menus, toasts, avatar and icons. It has no tabs, since each section has an address of its own, and no tooltips, since explanations are written out where a phone can show them. A student or a set is chosen with a plain select and not a combobox, since a class has few enough to scroll through. Problems move between sets by a menu and not on a sortable board, where a slip while reordering could show one early. Stet has no part for charts, so the bars are plain CSS.

## Putting it online
Stet's pages are experimental, and `stet doc KNOWN.pages` lists their known bugs.

For a hosting service, run `stet release --verify --target x86_64-linux-gnu` and then `stet deploy docker`, which adds a Dockerfile and out/backup. Ship everything in out/, and give it these settings. `stet doc DEPLOY BACKUPS` has the rest.
- HOST=0.0.0.0 serves other machines, and PORT is 8080 by default. HOSTS lists the names that people call it by, separated by commas, such as notes.example.com or a router's nas.lan or nas.fritz.box. The server refuses any other, apart from an address or a local name such as localhost.
- STET_BEHIND_PROXY=https says that a proxy in front of it handles TLS. With no proxy, as on a local network, set it to `none`. Passwords and cookies then travel unencrypted.
- DATA is the folder that it saves in, which has to be on a disk that lasts. After the first start, set DATA_THERE=1, so that it won't start empty if that disk is missing. Back it up with `out/backup --from FOLDER --to NEW_FOLDER`, and never with cp.
- ADMIN_EMAIL and ADMIN_PASSWORD add an admin. Use an address that's yours, since its mail can reset the password. If no admin can sign in, a new address adds another.
- SMTP is the mail relay's HOST:PORT, and SMTP_LOGIN is user:password@HOST if it needs a login. MAIL_FROM is the sender's address, and SITE_URL is where a mail's links lead.
