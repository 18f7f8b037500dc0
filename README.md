# Hints at a Price

A problem set where a stuck student can trade some of a problem's points for the next hint.

A teacher writes problems with whole-number answers, each with a ladder of priced hints. Students try answers or buy the next hint, always seeing what the problem is still worth, and a right answer banks that. The teacher sees which hint came last before each solve, which hints seem to help nobody, the common wrong answers, and everyone's scores. NOTES.md has the rules, and the choices that the spec left open.

## Starting it

    ADMIN_EMAIL=you@example.com ADMIN_PASSWORD=a-long-password stet run --watch

1. Open http://127.0.0.1:8081, and sign in with those. You're the first teacher, and an admin. Without the two settings the server still starts, but has no teacher.
2. Write a problem, or add the samples, and publish it.
3. In another browser, create a student's account. The code that it would mail is printed in the terminal.
4. Once the class is in, turn off joining under People. An admin adds teachers there too, and can demote or disable any other admin.

That command and the tests need Node 22.15 or later. To check a change, run `stet prove --thorough` and `stet test --thorough --scripts`, and `stet accept` if a saved type has changed.

## What's proved
For every mutation, including any that's added later (`State.rules` in src/state.stet):
- A change buys at most one hint for a problem, which is the next on its ladder, at its listed price. No purchase is ever altered or undone.
- Only the right answer solves a problem. It earns the value minus the prices paid, never less than zero, and solved work never changes again.
- Nobody can change someone else's work, or their own unless the problem is open.
- Only a teacher can change a problem. Once it's started, it keeps its value and the places of its bought hints, and can't be hidden or deleted.

For the functions that decide. That the exports pass them the right rows, and save or show what they return, is only tested:
- Accepting the same offer again buys nothing more. A purchase costs the price in the offer, and leaves the worth in the offer, and an offer that still stands is honored (src/buying.stet).
- A right answer banks the worth that was sent with it, and no answer changes what was paid. On an unsolved problem, an answer is only turned away for a wrong worth or during a pause, and never for being right or wrong (src/answering.stet).
- A solve is credited to the last hint bought and to no other, and a hint that has a solve is never said to help nobody (src/insight.stet).

For the two queries that show students problems (src/privacy.stet): neither's reply depends on the words of a hint that the user hasn't bought, on a saved answer, or on another student's work.

The proofs take Stet's libraries on trust, and say nothing of timing.

## What's only tested
- Everything on the page, including that it sends the price and the worth that it showed.
- That no other route gives away a hint, an answer or another's work, and that none gives away a draft.
- That students are refused the teachers' queries, and that teachers can't answer or buy.
- The reports' counts, the scores and their CSV, the order of problems, when a pause begins and ends, and accounts.
- Double clicks, two devices, presses at the same moment, lost replies, crashes and restarts.

That every rung has its hint's words is checked on every change.

## Reading the code
src/ is the server. Start with problem.stet and work.stet for the data, state.stet for the rules, and access.stet for who may see what. Students call study, buying and answering, and teachers call authoring, ordering, reports and scores. site/src/ is the page, which starts in app.stet.

The page uses Stet's look, data table, sortable list, dialog, menus, toasts, avatar and icons. It has no tabs, since each section has an address of its own, and no tooltips, since explanations are written out where a phone can show them. Stet has no part for charts, so the bars are plain CSS.

## Putting it online
Stet's pages are experimental, and `stet doc KNOWN.pages` lists their known bugs.

For a hosting service, run `stet release --verify --target x86_64-linux-gnu` and then `stet deploy docker`, which adds a Dockerfile and out/backup. Ship everything in out/, and give it these settings. `stet doc DEPLOY BACKUPS` has the rest.
- HOST=0.0.0.0 serves other machines, and PORT is 8080 by default. HOSTS lists the names that people call it by, separated by commas, such as notes.example.com or a router's nas.lan or nas.fritz.box. The server refuses any other, apart from an address or a local name such as localhost.
- STET_BEHIND_PROXY=https says that a proxy in front of it handles TLS. With no proxy, as on a local network, set it to `none`. Passwords and cookies then travel unencrypted.
- DATA is the folder that it saves in, which has to be on a disk that lasts. After the first start, set DATA_THERE=1, so that it won't start empty if that disk is missing. Back it up with `out/backup --from FOLDER --to NEW_FOLDER`, and never with cp.
- ADMIN_EMAIL and ADMIN_PASSWORD add an admin. Use an address that's yours, since its mail can reset the password. If no admin can sign in, a new address adds another.
- SMTP is the mail relay's HOST:PORT, and SMTP_LOGIN is user:password@HOST if it needs a login. MAIL_FROM is the sender's address, and SITE_URL is where a mail's links lead.
