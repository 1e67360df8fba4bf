# Continuity

Continuity is a web logbook that keeps welding qualifications alive. A qualification lapses if its welder goes six months without the kind of work that it covers.

An inspector enters each qualification. Welders log their jobs, and an inspector confirms or rejects each one, though never their own. The app then shows the chain of jobs behind each qualification, its lapse date, and the weld that would prevent the next lapse. Inspectors also see what's due across the workshop, and can print any qualification's record. NOTES.md has the rules in full.

## Keeping a qualification alive
You need Stet, and Node 22.15 or later. Run this command in the project's folder. It starts an empty logbook with one admin, who can inspect too, and it prints any mail in place of sending it.

    ADMIN_EMAIL=admin@example.com ADMIN_PASSWORD=a-password-to-try-it stet run

1. Open http://127.0.0.1:8080, and sign in as `admin@example.com` with the password `a-password-to-try-it`.
2. **Invite a welder,** since nobody can join unasked. Choose People, type the name `Ann` and the email `ann@example.com`, and press Invite.
3. **Enter her qualification.** Choose Ann in the list, and then "Enter a qualification". Give it the test date 1 October 2026, the process TIG, the metal stainless steel, and a range from 3 to 12 mm. Press "Enter the qualification". Her logbook now says "Lapses after Apr 1, 2027".
4. **Let Ann in.** The command has printed her invitation. Open its link in a private window, so that you stay signed in as the admin. Set the password `another-one-to-try`, and sign in with it as `ann@example.com`.
5. **Log a job as Ann.** Choose "Log a job", and say that she welded a `Handrail` on 5 January 2027, by TIG, in stainless steel that was 6 mm thick. Press "Send for confirmation". The lapse date doesn't move yet.
6. **Confirm it as the admin.** Choose Review, where the job says "Would move its last day from Apr 1, 2027 to Jul 5, 2027." Press Confirm, and then "Confirm for good".

Ann's logbook now says **"Lapses after Jul 5, 2027"**, which is six months from the day of the job. The dates are the same if you try this later, but one that has passed reads "Lapsed after". What you entered is saved in the folder data/, so delete that to start again.

## Bringing in paper records
A shop that has kept its continuity on paper can carry it over. Invite the welders first. Then choose "Bring in paper records" in the workshop to paste up to 200 qualifications with their paper dates, or "Add a paper record" on one that's already entered. The app takes the inspector's word for the paper, and nobody else confirms it, so keep the paper for your auditor.

## What's proved and what's only tested
`stet prove` checks the proofs, and `stet test --scripts` runs the tests. The proofs take Stet's libraries at their word, including the store, sign-in and the calendar. They cover calls that finish, and say nothing of rows that another release saved.

These things are proved:
- **The lapse date is right.** It's exactly six months after the test, or after the last work that was in time. That's a confirmed job that fits, or a paper date that isn't struck out. No such work is overlooked, later work never revives a qualification, and waiting or rejected work never moves the date.
- **The dates in the advice come true.** Confirming a job moves the last day just as its preview says. A suggested weld that's done by its deadline and confirmed gives six more months, though for a lapsed qualification that counts on its waiting jobs being confirmed too.
- **Nobody signs for their own work.** Only an inspector decides on a job, enters or withdraws a qualification, or adds or strikes out paper, and never in their own logbook.
- **The record isn't rewritten.** A confirmed job is never changed or deleted. A qualification is never deleted, and only its paper and its withdrawal can change. A paper record can be struck out, but is never altered or lost.
- **Doing things in bulk bends no rule.** "Confirm all" confirms just the jobs that were sent and could each have been confirmed alone. Each row of a saved paste could have been entered by hand.
- **An inspector's lists are true to the logbooks.** The workshop has each qualification that isn't withdrawn, replaced or a disabled person's, though fetching its accounts and today's date is only tested. The review queue has the most urgent jobs first, with the inspector's own last. It lists just the qualifications that confirming the other jobs on the screen would bring alive.
- **A saved job or qualification is only opened for its welder or an inspector.** A welder who asks for someone else's is refused as if it didn't exist, by each of the calls that src/privacy.stet lists.
- **Only an admin's invitation or ADMIN_EMAIL makes an account.** That covers the ways to make one that package.stet and src/main.stet list. A request to join is always refused.

A few rules are checked as each change is saved, and a change that breaks one is refused. They say who may give or change a name, and that whoever has a logbook has a name, which the review queue relies on. They also keep the paper dates that count between a qualification's test and its entry.

The rest is only tested. That includes what the screens show and send, the gaps on a record, and that an inspector is stopped when a job changes on their screen. It also includes reading a pasted row, which names count as the same, signing in and roles, leaks by any other route, and what a crash, a lost reply or a race leaves behind. src/model.tests compares the server with a plain model, and the scripts in test/ check its time and memory with up to 165,000 jobs.

## Known limits
Signing:
- A job that's confirmed by mistake counts for ever, even if the qualification is withdrawn and entered again.
- Confirming a job that "counts towards no qualification" can still close a gap in a withdrawn one's record, which then shows no lapse.
- The queue calls a job too late even when it and a rejected job could save a qualification together.
- A welder can shed a rejection by deleting the job and logging it again. The next inspector isn't told.

Advice:
- A retest that has itself lapsed still replaces the earlier qualification. The welder is then shown no weld for that one, even if a waiting job would bring it alive.
- "A job like this is already waiting", and the workshop's "Job waiting", are said even if that job adds only a day.

Names and accounts:
- Letters from different alphabets stay different, even if they look alike. So "Ann" with a Cyrillic "А" is another name, which reads the same.
- People who already had names that differ only in spacing or invisible characters keep them, and a pasted row matches neither.
- A name of nothing but invisible characters, such as a soft hyphen, is accepted. A pasted row with an empty name then matches it.
- The app knows accounts and not people, so an admin can sign for their own work through a second account. An account from before joining was closed keeps working, so look under People for anyone who has two.
- An inspector can enable a welder whom an admin has disabled.
- An invitation to a mistyped address can't be mended once it has a qualification. It can only be disabled, and keeps the name.
- The admin isn't told when an invitation can't be delivered. Only the server's log says so.

Pastes and size:
- A pasted row with no cell for the certificate takes its first paper date as the certificate's number. The preview shows that.
- One very large logbook closes the workshop and the review queue for everyone, since they hold all of a welder's chains at once. With 5,000 jobs that each fit 50 qualifications they opened, and with 75 they ran out of memory. With the longest descriptions, the queue ran out at 50.

## The code
The folder share/ has the six-month rule and what follows from it, src/ is the server, and site/ is the page. Start with share/continuity.stet, src/state.stet and src/rules.stet. AGENTS.md says how to work on them.

The page uses Stet's look, data tables, dialogs, menus, tabs, toasts, tooltips and icons. It leaves out the combobox, since its lists are short enough for a select, and the range slider, since a certificate's thicknesses are typed exactly. A paste goes in a plain text field and not the data table's grid, and isn't read by its clipboard_text, since faults go by the text's own line numbers and a refused paste is kept as it was. The chains are drawn by hand and aren't in extra/zoomable, since they have to line up with each other and print, and a table lists the same jobs.

## Putting it online
Stet's pages are experimental, and `stet doc KNOWN.pages` lists their known bugs.

For a hosting service, run `stet release --verify --target x86_64-linux-gnu` and then `stet deploy docker`, which adds a Dockerfile and out/backup. Ship everything in out/, and give it these settings. `stet doc DEPLOY BACKUPS` has the rest.
- HOST=0.0.0.0 serves other machines, and PORT is 8080 by default. HOSTS lists the names that people call it by, separated by commas, such as notes.example.com or a router's nas.lan or nas.fritz.box. The server refuses any other, apart from an address or a local name such as localhost.
- STET_BEHIND_PROXY=https says that a proxy in front of it handles TLS. With no proxy, as on a local network, set it to `none`. Passwords and cookies then travel unencrypted.
- DATA is the folder that it saves in, which has to be on a disk that lasts. After the first start, set DATA_THERE=1, so that it won't start empty if that disk is missing. Back it up with `out/backup --from FOLDER --to NEW_FOLDER`, and never with cp.
- ADMIN_EMAIL and ADMIN_PASSWORD add an admin, who's called "Admin" until they give their name. Nobody can get in without one. Use an address that's yours, since its mail can reset the password. If no admin can sign in, a new address adds another. An admin can demote or disable any other.
- TZ is the workshop's time zone, such as Europe/Berlin. It decides what day it is, and so when a qualification lapses.
- SMTP is the mail relay's HOST:PORT, and SMTP_LOGIN is user:password@HOST if it needs a login. MAIL_FROM is the sender's address, and SITE_URL is where a mail's links lead. Nobody can be invited until mail can be sent.

Data from an earlier release opens as it was. Back it up first if you may go back, since a release from before paper records won't start once any paper is saved.
