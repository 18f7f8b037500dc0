# Hints at a Price

A problem set where a stuck student can trade some of a problem's points for the next hint.

A teacher writes problems with whole-number answers, each with a ladder of priced hints. Students try answers or buy the next hint, always seeing what the problem is still worth, and a right answer banks that. If the teacher corrects an answer, a student can have their earlier tries checked again with one press, and the problem's report names those who were right and still have nothing for it. The teacher sees which hint came last before each solve, which hints seem to help nobody, the common wrong answers, and everyone's scores. Problems can be put in homework sets, which open and fall due by the clock, and one student can be given longer. NOTES.md has the rules, and the choices that the spec left open.

## Starting it

    ADMIN_EMAIL=you@example.com ADMIN_PASSWORD=a-long-password stet run --watch

1. Open http://127.0.0.1:8081, and sign in with those. You're the first teacher, and an admin. Without the two settings the server still starts, but has no teacher.
2. Write a problem, or add the samples, and publish it. For homework, press New set, put drafts in it with their Move buttons, and publish them together. Its times and extensions are under Edit or extend.
3. In another browser, create a student's account. The code that it would mail is printed in the terminal.
4. Once the class is in, turn off joining under People. An admin adds teachers there too, and can demote or disable any other admin.

After a correction, a right try that was marked wrong counts for its hint, and names its student on the report, for as long as that answer stands. **A try that had already gone from the student's newest 50 by the correction can't count.** Nor can one that an earlier release had already dropped.

Demoting or disabling someone withdraws the unaccepted invitations that they could no longer send. **Invitations from before the app saved their senders aren't covered.** They stay until they expire, after a week, or are withdrawn by hand under People. Sending one again, or changing its role, gives it a sender.

The first release didn't save which answer a solve was checked against. **Where it isn't known whether a solve came before or after a correction, it's treated as before,** so its student is told that their answer was accepted and may not be right. They keep their points. It's known to have come after if they gave a wrong answer since the correction. A solve of a problem that has never been corrected is called right.

Data from before there were sets opens as it is, with every problem in no set. **Once a set has been made, or a try has been remembered beyond a student's newest 50, a release from before that feature won't start on the data.**

That command and the tests need Node 22.15 or later. To check a change, run `stet prove --thorough` and `stet test --thorough --scripts`, and `stet accept` if a saved type has changed.

## The limit on calls
Each account is served **100 calls at once, and 20 more each second,** over all its devices. The rest are refused with 429 before they run, so they buy nothing and count as no try. A press on the page makes only a few calls, and its live updates are counted apart. The count is by account, so a class can share one network address. Stet also stops an account at 100,000 saved calls in a day.

Joining, signing in and resetting a password need no account, so only Stet's own limits cover them (`stet doc SERVER-DEFAULTS`). Refusals are logged, up to 256 a second, so rotate the log.

## What's proved
The proofs are about the server. They take Stet's libraries on trust, including sign-in, and say nothing of how long a call takes, or of one that panics or is over the limit on calls. These words are used below:
- A problem is **visible** if it's published, and isn't in a set that has yet to open.
- A student's **due time** is the later of the set's and their extension.
- A problem is **open** to a student if it's visible, isn't closed by hand, and their due time hasn't come.
- Its **worth** to them is its value minus the prices that they've paid, and never less than zero.
- What was **shown** is the offer or the worth that the request carries. That the page sends what it showed is only tested.
- A wrong answer is **on record** while it's among that student's newest 50 on the problem. It's **remembered** while it's on record, or if it was at the last correction. Older ones are still counted in the scores, but no other rule below looks at them.
- **Earlier tries** are the wrong answers on record from before a correction that haven't been checked since.

**For every change that's saved,** including by a route that's added later (`State.rules` in src/state.stet):
- A change buys at most one hint for a problem, which is the next on its ladder, at its listed price. No purchase is ever altered or undone, though a teacher can reword the hint.
- Only the right answer solves a problem. It earns the problem's worth, and solved work never changes again.
- An answer is only saved as wrong if it is wrong, and isn't already on record since the last correction. It's counted, has its true time and number of hints, and is never rewritten. Only a correction sets it aside.
- However many tries follow a correction, the wrong answers that were on record then stay remembered until the next one, and no other from before it is added to them.
- No answer is saved, right or wrong, during a pause. That's 30 seconds after a student's fifth wrong answer since the problem's last correction, then 1, 2 and 4 minutes, and 5 after each later one.
- A change only saves several wrong answers if they all differ, and each was tried before. Only the last answer that it checks can start a pause.
- Nobody can change someone else's work, or their own unless the problem is open to them. A teacher can't answer or buy.
- Only a teacher can change a set or an extension, and no such change alters anyone's work or hides a started problem. An extension is later than the set's due time when it's given or changed.
- Only a teacher can change a problem, or open or close joining. Once a problem is started, it keeps its value and the places of its bought hints, and can't be hidden or deleted.

**For buying, answering and "Check them again"** (src/buying.stet, src/answering.stet, src/rechecking.stet). The compiler checks that nothing else saves work, and that the server never makes up what was shown (src/main.stet).
- Sending an offer twice never buys two hints, whatever happens in between.
- A purchase is the hint shown, at the price shown, and leaves the worth shown. An offer that still stands is honored if the problem is open to them. A refusal buys nothing.
- A right answer banks the worth shown, and the reply gives that amount. A wrong one costs nothing, and is saved unless it's already on record since the last correction.
- An answer to an unsolved problem is refused for three reasons and no others: the problem isn't open to them, the worth shown is out of date, or they're in a pause. No pause lasts over 5 minutes by the server's clock, and wrong answers that a correction has set aside cause none.
- A press of "Check them again" costs no points, and banks only the worth shown. It checks the earlier tries in order, and counts each wrong one, until one is right, one starts a pause or none is left. The reply gives the right try and what it banked, or else those that were checked.
- Two presses in a row count no try twice.
- A press is refused for the same three reasons as an answer, and also if the problem is solved or no earlier try is left. Nothing else refuses it, and a refusal changes no work.

**For the figures that a student is sent** (src/study.stet):
- A problem's page gets its worth to them, and what they've banked. Each hint that they've bought comes with its saved words and the price that they paid. Each other hint has its listed price and no words. The hint on offer is one that the server would sell them.
- A solve is marked as possibly out of date if the problem has been corrected, unless the solve or one of their wrong answers was checked since the last correction, and not otherwise.
- Their earlier tries are listed once each, oldest first, which is the order that a press checks them in.
- The time that's left of their pause is what the server holds them to, and the pause that they're warned of is the one that follows one more wrong answer.
- Their list has one card for each visible problem, with that same worth or banked amount, and how many hints they've bought.
- Each card and page has their own due time. An unsolved problem is marked closed if that has come or it's closed by hand, and not otherwise. The page gets a reason whenever the problem isn't open to them, and only then.

**For the figures that a teacher is sent** (src/reports.stet, src/marked_wrong.stet, src/scores.stet):
- A report counts exactly how many students solved the problem after each hint or none, how many bought the next, and how many are stuck or still thinking. Its totals of who started, who solved and what they banked are exact too, and its value and prices are the listed ones.
- A hint is said to help nobody if it has let someone down and has never worked, and not otherwise. It has let someone down if they bought the next hint, or are stuck, which means that they've answered wrongly since, or have had it for a day. It has worked if it was the last one bought before a solve, or before a try that a correction has since made right. Such a try only counts while it's remembered.
- A report names each student who hasn't solved the problem and whose remembered wrong answers include its present answer. It names each once, and nobody else. Fetching the accounts, their names and addresses, and the list's order are only tested.
- The scores have one column for each visible problem, or each in the chosen set, and one row for each student. Each mark is that student's saved work, and each total is what they've banked in those columns. Fetching the accounts and the saved work, and putting the right name and email on each row, are only tested.

**For secrets,** in both replies and refusals (src/privacy.stet, src/write_privacy.stet):
- A student's list of problems, a problem's page and their pause give away nothing of an answer that they haven't found, the words of a hint that they haven't bought, or another student's work or extension. Nor do they show that a draft or an unopened set exists, or what's in it.
- Buying, answering and checking again use only the visible problem, whether it's past due for the student, their own work on it, and whether each answer that's checked is right. That goes for the work that they save too. A press tells nothing of a try that a pause holds back. To all three, a problem that isn't visible is one that doesn't exist.
- The compiler checks that only answering and checking again compare a student's guess with a saved answer, and both keep to the pause (src/main.stet).

## What's only tested
- Everything on the page, including that it sends the price and the worth that it showed, the totals that it adds up from a student's cards, how it groups and orders sets, time zones, following the clock within five seconds, its countdown of a pause, when it shows "Check them again", what it says of a closed problem, and that signing out erases an unsaved problem from the device.
- That the longest names and addresses hide nobody's marks, address or role, which is laid out in Chromium at six widths from 390 pixels (src/long_names.tests).
- That no other route gives away a hint, an answer, a draft, an unopened set, or another's work or extension, and that students are refused the teachers' queries.
- That a problem is saved as the teacher wrote it, and that a correction does set earlier wrong answers aside, and how the page points it out to those who had tried or solved the problem.
- That a press does just what retyping the listed tries would, which generated runs check against a plain model (src/recheck_model.tests), and that it pushes no unchecked try out of the newest 50.
- That sets, moves and extensions are saved and listed as the teacher asked, and refused only when they should be. Generated terms check the changes against a plain model (src/term_model.tests). Publishing a set's drafts, and whether a set is called waiting, running or past on a teacher's screens, are only tested too.
- The common wrong answers, the scores' CSV, and the order of problems.
- That every mark can be reached on Scores, which shows 20 problems at a time. Its speed is timed in Chromium by `stet build && slow/scores_speed.mjs tmp/main`, which takes about a minute and isn't among the tests. With 35 students and 300 problems, a sort or a search took under 0.2 s.
- Accounts, roles, and sending and withdrawing invitations, including that a withdrawn link is refused, and that no more are withdrawn than should be.
- The limit on calls, and that one account's flood leaves the others served.
- Double clicks, two devices, presses at the same moment, lost replies, crashes and restarts.

## What's checked on every change
These aren't proved, but a change that breaks one isn't saved: a problem has its answer and each rung's words, no hint is on a ladder twice, a set is due after it opens, a problem's set exists, only an empty set is deleted, and only a teacher sets someone else's name. Whoever gives an invited person a role is saved as the invitation's sender, and no change by a teacher or an admin leaves an invitation that its saved sender could no longer send.

## Reading the code
src/ is the server. Start with problem.stet, homework.stet and work.stet for the data, state.stet for the rules, and access.stet for who may see what. Students call study, buying, answering and rechecking, and teachers call authoring, ordering, sets, extensions, reports, marked_wrong, scores and people. on_record.stet has the terms that the claims are written in. site/src/ is the page, which starts in app.stet.

The page uses Stet's look, data table and its pagination, sortable list, dialog, menus, toasts, avatar and icons. It has no tabs, since each section has an address of its own, and no tooltips, since explanations are written out where a phone can show them. A student or a set is chosen with a plain select and not a combobox, since a class has few enough to scroll through. Problems move between sets by a menu and not on a sortable board, where a slip while reordering could show one early. Stet has no part for charts, so the bars are plain CSS.

## Putting it online
Stet's pages are experimental, and `stet doc KNOWN.pages` lists their known bugs.

For a hosting service, run `stet release --verify --target x86_64-linux-gnu` and then `stet deploy docker`, which adds a Dockerfile and out/backup. Ship everything in out/, and give it these settings. `stet doc DEPLOY BACKUPS` has the rest.
- HOST=0.0.0.0 serves other machines, and PORT is 8080 by default. HOSTS lists the names that people call it by, separated by commas, such as notes.example.com or a router's nas.lan or nas.fritz.box. The server refuses any other, apart from an address or a local name such as localhost.
- STET_BEHIND_PROXY=https says that a proxy in front of it handles TLS. With no proxy, as on a local network, set it to `none`. Passwords and cookies then travel unencrypted.
- DATA is the folder that it saves in, which has to be on a disk that lasts. After the first start, set DATA_THERE=1, so that it won't start empty if that disk is missing. Back it up with `out/backup --from FOLDER --to NEW_FOLDER`, and never with cp.
- ADMIN_EMAIL and ADMIN_PASSWORD add an admin. Use an address that's yours, since its mail can reset the password. If no admin can sign in, a new address adds another.
- SMTP is the mail relay's HOST:PORT, and SMTP_LOGIN is user:password@HOST if it needs a login. MAIL_FROM is the sender's address, and SITE_URL is where a mail's links lead.
