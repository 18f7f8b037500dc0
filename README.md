# Hints at a Price

This is a web app for one class, in which a stuck student can trade some of a problem's points for the next hint.

A teacher writes problems with whole-number answers, each with a ladder of priced hints, and can put them in homework sets that open and fall due by the clock. Students try answers or buy the next hint, and a right answer banks what the problem is still worth. The teacher sees everyone's scores, which hint came last before each solve, and which hints seem to help nobody. NOTES.md has the detailed rules.

## Trying it
You need Stet, and Node 22.15 or later. Start the server from this folder:

    ADMIN_EMAIL=you@example.com ADMIN_PASSWORD=a-long-password stet run --watch

1. Open http://127.0.0.1:8081, and sign in with that address and password. You're the first teacher, and an admin.
2. Press **Start with four sample problems**, open **Heads and legs**, and press **Publish**.
3. Open the same address in another browser, press **Create an account**, and join as a student. The code that would be mailed is printed in the terminal.
4. As the student, open **Heads and legs**, which is worth 50. Press **Buy hint 1 for 10 points**, and then **Buy it**.
5. Type 12, and press **Check answer**. The page says "12 is right. You banked 40 points."
6. Go back to the teacher's page, which is the problem's report. It shows one solve after hint 1, and says that this hint "Has helped". **Scores** gives the student 40.

With a real class, turn off joining under **People** once everyone is in. An admin adds teachers there too, and can demote or disable any other admin. For homework, press **New set**, put drafts in it with their **Move** buttons, and publish them together. To give one student longer, press **Edit or extend**. If you correct a problem's answer, students can press **Check them again** to have their earlier tries checked.

## What's proved
The proofs are about the server. They take Stet's libraries on trust, including sign-in, and say nothing of a call that panics or is over the limit on calls. Below, a problem is *visible* if it's published and isn't in an unopened set. It's *open* to a student if it's also not closed by hand, and the later of its set's due time and their extension hasn't come.

**Points and hints**
- Hints are bought one at a time, in order, at the price shown, and a purchase is never altered. Sending an offer twice never buys two, and an offer that still stands is honored while the problem is open.
- Only the right answer solves a problem. It banks the worth shown, which is the value minus the prices paid and never less than zero. Solved work never changes.
- Only a student can change their own work, and only while the problem is open to them.
- Only a teacher can change a problem, a set or an extension, or open or close joining. No such change alters anyone's work, hides or deletes a started problem, changes its value or moves its bought hints. An extension is later than the set's due time when it's given or changed.

**Wrong answers**
- A wrong answer costs nothing, and is never rewritten. It's counted, unless it repeats one of the student's newest 50 that was checked since the last correction.
- No answer is checked during a pause. That lasts 30 seconds after a student's fifth wrong answer since the last correction, then 1, 2 and 4 minutes, and 5 after each later one.
- An answer to an unsolved problem is only refused if the problem isn't open, the worth shown is out of date, or there's a pause. "Check them again" is refused for those reasons too, and otherwise only if the problem is solved or no earlier try is left.
- Earlier tries are those of the newest 50 that came before a correction and haven't been checked since, each listed once, oldest first. A press checks them in that order, until one is right or starts a pause. It costs no points, and two presses in a row count no try twice.
- The newest 50 at a correction are remembered until the next one, however many tries follow.

**The figures that are sent**
- A student is sent their true worth, points, purchases, earlier tries, pause and due time, with one card for each visible problem. A solve is flagged if a correction may have followed it, and not otherwise.
- A report's counts of who started, solved, bought the next hint or is stuck are exact. A buyer is stuck if they've gone no further, and have answered wrongly since or had the hint for a day.
- A hint has helped if it was the last before a solve, or before a remembered try that a correction made right. Otherwise it seems to help nobody just if a buyer needed the next hint or is stuck.
- A report lists just those students who haven't solved the problem, and have a remembered try that's now right.
- The scores have a row for each student and a column for each visible problem, or each in the chosen set. Every mark and total agrees with the saved work.

**Secrets**
- A student's list, a problem's page and their pause give away nothing of an answer that they haven't found, a hint that they haven't bought, a draft, an unopened set, or another student's work or extension.
- Buying, answering and checking again give away none of those either, beyond the hint that's bought and whether each answer that's checked is right.

## What's only tested
- The page is only tested. That includes its totals, countdown, time zones and layout, and that the price and the worth which it sends are those that it showed.
- Tests check that no other route gives away a secret, and that students are refused the teachers' queries.
- Tests check that problems, sets and extensions are saved and listed as the teacher asked, and that a correction does set earlier wrong answers aside.
- Generated runs check that a press does just what retyping the earlier tries would. A test checks that it pushes no unchecked try out of the newest 50.
- Fetching the accounts and their work for the scores and the report's list is only tested, as are the names on them, the common wrong answers, the CSV and the order of problems.
- Accounts, roles, invitations and the limit on calls are only tested. So are double clicks, two devices, lost replies, crashes and restarts.

Some rules aren't proved, but are checked on every change, which isn't saved if it breaks one. A problem has its answer and its hints, with none twice. A problem's set exists, a set is due after it opens, and only an empty one is deleted. Only a teacher sets someone else's name. An invitation records its sender, and no teacher's change leaves one that its sender could no longer send.

## Limits
- Each account is served 100 calls at once, 20 more each second, and 100,000 saved calls a day. The rest are refused before they run, so they buy nothing and count as no try. Refusals are logged, up to 256 a second, so rotate the log.
- Joining, signing in and resetting a password have only Stet's own limits (`stet doc SERVER-DEFAULTS`). A classmate at the same network address who keeps sending wrong passwords for a student can hold up that student's sign-in, which has taken as long as 51 seconds.
- A name that's padded with spaces can pass for a classmate's under **Who**, when an extension is given, because the address after it is cut off.
- A right try that had already left its student's newest 50 by a correction counts for no hint, and doesn't put them on the report. Each correction starts from the newest 50 again.
- Scores shows 20 problems at a time. With 35 students and 300 problems, a sort or a search is meant to take under a second, but a few are slow while the class works. Of 52 such sorts, 47 took under 0.25 seconds, and five took 0.6 to 1.05.

## Putting it online
Stet's pages are experimental, and `stet doc KNOWN.pages` lists their known bugs.

For a hosting service, run `stet release --verify --target x86_64-linux-gnu` and then `stet deploy docker`, which adds a Dockerfile and out/backup. Ship everything in out/, and give it these settings. `stet doc DEPLOY BACKUPS` has the rest.
- HOST=0.0.0.0 serves other machines, and PORT is 8080 by default. HOSTS lists the names that people call it by, separated by commas, such as notes.example.com or a router's nas.lan or nas.fritz.box. The server refuses any other, apart from an address or a local name such as localhost.
- STET_BEHIND_PROXY=https says that a proxy in front of it handles TLS. With no proxy, as on a local network, set it to `none`. Passwords and cookies then travel unencrypted.
- DATA is the folder that it saves in, which has to be on a disk that lasts. After the first start, set DATA_THERE=1, so that it won't start empty if that disk is missing. Back it up with `out/backup --from FOLDER --to NEW_FOLDER`, and never with cp.
- ADMIN_EMAIL and ADMIN_PASSWORD add an admin, and without them a new server has no teacher. Use an address that's yours, since its mail can reset the password. If no admin can sign in, a new address adds another.
- SMTP is the mail relay's HOST:PORT, and SMTP_LOGIN is user:password@HOST if it needs a login. MAIL_FROM is the sender's address, and SITE_URL is where a mail's links lead.

## Upgrading
Data from earlier releases opens as it is, and problems from before there were sets are in no set.
- **You may not be able to go back.** Once a set has been made, or a try has been remembered beyond a student's newest 50, a release from before that feature won't start on the data. A try that an earlier release dropped can't be brought back.
- **Check old invitations.** Those from before the app saved their senders aren't withdrawn when the sender is demoted or disabled. They last a week, unless you withdraw them under People. Sending one again, or changing its role, gives it a sender.
- **An old solve may be flagged.** The first release didn't save which answer a solve was checked against. If its problem has been corrected, the student is told that their answer may not be right, unless they gave a wrong answer since the correction. They keep their points.

## Changing the code
The server is in src/. Start with problem.stet, homework.stet and work.stet for the data, rules.stet for what every change has to pass, even by a route that's added later, and access.stet for who may see what. The other proofs are claims on the exports, and in privacy.stet and write_privacy.stet. The page starts in site/src/app.stet, and AGENTS.md has the project's conventions.

To check a change, run `stet prove --thorough` and `stet test --thorough --scripts`, and `stet accept` if a saved type has changed. To time Scores in Chromium, run `stet build && slow/scores_speed.mjs tmp/main`, which takes about a minute.

The page uses Stet's look, data table and its pagination, sortable list, dialog, menus, toasts, avatar and icons. It has no tabs, since each section has an address of its own, and no tooltips, since explanations are written out where a phone can show them. A student or a set is chosen with a plain select and not a combobox, since a class has few enough to scroll through. Problems move between sets by a menu and not on a sortable board, where a slip while reordering could show one early. Stet has no part for charts, so the bars are plain CSS.
