# Continuity

A logbook that keeps welding qualifications alive. A qualification lapses after six months without the kind of work that it covers.

- **Welders** log their jobs. They see the chain of jobs behind each qualification, its lapse date, and the weld that would prevent the next lapse.
- **Inspectors** enter qualifications, and confirm or reject jobs, with the most urgent first. They can read down the queue, reject what's wrong, and confirm the rest of the screen at once. They see what's due across the workshop, and can print any qualification's record. They can bring in a shop's paper records, one at a time or pasted from a spreadsheet.

NOTES.md has the rules, and how the brief's open questions were settled.

## Starting it
It's written in Stet, and these commands need Node 22.15 or later.

    ADMIN_EMAIL=you@example.com ADMIN_PASSWORD=… stet run --watch    # serves it at http://127.0.0.1:8081
    stet test --scripts
    stet prove

Sign in as that admin, give your own name when you're asked, and invite inspectors and welders under People. `stet run` prints the mail that it would send. The built server also starts with no settings, but nobody can get in until it has an admin, and nobody else until it can send mail. An admin can inspect too, and can demote or disable any other admin.

Nobody can join unasked, and only an admin sends or resends an invitation. The app knows accounts and not people, so someone who holds two could confirm their own work. **An admin is trusted not to give anyone two accounts,** including themselves. An account from before joining was closed keeps working, so look under People for anyone who has two.

## Bringing in paper records
Invite the welders first. Then choose "Bring in paper records" in the workshop to paste up to 200 qualifications with their paper dates, or "Add a paper record" on one that's already entered. Each date counts like a confirmed job, for that qualification alone, up to the day it was entered. A wrong record is struck out, and stays on show.

**The app takes the inspector's word for the paper.** It never sees it, and nobody else confirms it, so keep the paper for your auditor.

Data from before paper records opens as it was. Back it up first if you may go back, since the earlier release won't start once any paper is saved.

## What's proved
The proofs take Stet's libraries at their word, including the store, sign-in and the calendar. They cover the dates, standings and lists below, and not the screens. So what a form sends, what a screen says and whether it warns anyone are only tested.

For every change to the saved data, including any kind that's added later (src/state.stet and src/row_rules.stet). These say nothing of rows that another release saved:
- Only its welder logs, edits or deletes a job. A rejected job that's sent again carries its last rejection, unaltered, though one that's deleted and logged afresh doesn't.
- Only an inspector confirms or rejects a job, in their own name, and never their own.
- A confirmed job is never changed or deleted.
- A new job never gives its welder more than 5,000 that are waiting.
- Only an inspector enters or withdraws a qualification, and never their own. Nothing else about it changes but its paper. It's never deleted, and its holder is never renamed.
- Only an inspector adds or strikes out paper, in their own name, and never on their own qualification or a withdrawn one. A record is never altered, lost or brought back, and at most one isn't struck out.
- Each logging, correction, decision, entry, withdrawal, paper record and strike bears the day on which it was saved, to within a day.

For each change that the app can make today to one job or qualification (src/jobs.stet, review.stet, qualifications.stet and papers.stet):
- It saves what was sent, with exactly the day of the change in the server's time zone. No job or test is dated after that day.
- A job is only confirmed, rejected or deleted if it's just as the page last showed it. An open page updates itself, so that may not be what the person read. No screen sends an inspector's decision without first checking for such a change (site/src/app.stet). That the check notices every change is only tested.
- A request to log, delete, confirm, reject, enter or withdraw goes through whenever the rules in NOTES.md allow it. For a correction, that's only tested.
- Paper is added or struck out whenever those rules allow it, and never otherwise. A record has 1 to 100 different dates, from the test to the day of entry, and each is saved once. A strike only hits the record that it names.

For jobs that are confirmed together (src/review.stet):
- Any inspector can do it, and nobody else. Of the jobs that it was sent, the server confirms just those that could each have been confirmed alone, with the signature and day that each would have had. No other job, qualification or name changes.
- Its answer names each job that it confirmed, once, and no others. That the page sends the jobs on its screen, and shows how many the answer names, is only tested.
- The queue lists each lapsed or replaced qualification that confirming the jobs that it shows would bring alive, with its welder and new last day, and no others (share/revivals.stet). The inspector's own jobs, and those beyond the screen, don't count. That the question then names them is only tested.

For a paste that's saved (src/pastes.stet and pasted_rows.stet):
- It's an inspector's, and has 1 to 200 rows. Every line that isn't blank gives one new qualification, in their name and with today's date, and no other qualification changes.
- Each is for the only account with that name, could have been entered by hand with its paper, and repeats no other row. Reading a line's cells is only tested, and so is that a good paste goes through.

From the saved rows to a logbook (src/logbooks.stet and as_saved.stet):
- A logbook has each of its welder's jobs and qualifications once, with its saved dates, status, signatures and paper records, and nobody else's. Its "today" is the server's.
- So nobody is shown as qualified after six months without a test, a date on that qualification's own paper that isn't struck out, or a saved, confirmed job of their own that fits. No such date or job that was in time is overlooked.
- A qualification only runs beyond six months after the day it was entered if it has a confirmed job from after that day. This relies on the check of paper dates at run time.

For any logbook (share/continuity.stet, confirming.stet, chains.stet, effects.stet and plan.stet):
- A qualification's last day is exactly six months after its test, or after the last job or paper date that was in time. The only jobs that count are confirmed ones that fit it entirely, from the day they were done.
- Work done after a lapse never revives it, and adding jobs never shortens it. Waiting or rejected work never changes its standing or its last day.
- Each qualification has just one chain, which has just the jobs that counted, those that are waiting and could still count, and those that came too late. It has each paper date as in time or too late. Whether it's current, due soon, lapsed, replaced or withdrawn follows NOTES.md.
- "Once confirmed, it runs to …" comes true if the jobs that the chain shows as waiting are all confirmed, and confirming any other waiting job takes it no further.
- A lapsed qualification is only said to need a new test if the jobs logged so far, even the rejected ones as now written, couldn't make it current. "It can still be saved, and would run to …" comes true to the day if the rejected and waiting jobs in that chain are all confirmed.
- "Would move its last day from … to …" is exactly what confirming that one job does. Confirming it together with others can move the day further.
- A job that's in time once the waiting jobs are confirmed is listed under that qualification, even a replaced one, unless it's withdrawn.
- The suggested welds cover every qualification that's alive, and every lapsed one that isn't replaced and would be alive once its waiting jobs were confirmed. The soonest comes first, and none is overdue.
- A suggested weld is due on the earliest last day of the qualifications that it names. Done by then and confirmed, it gives each of them six months. For a lapsed one, both of these count on its waiting jobs being confirmed.

For an inspector's lists (src/workshop.stet and review.stet):
- The workshop lists every qualification that isn't withdrawn or replaced, apart from a disabled person's, and no others. Each has its logbook's standing and last day. Fetching the accounts and today's date for it is only tested.
- The review queue shows each job as its logbook does, with the most urgent first and the inspector's own last. A job is only urgent for a qualification that's alive, or that its waiting jobs would carry to today. A waiting job is only left out when 50 others come before it, and the queue then says that there are more. So a job that they could decide on is never hidden behind one that they can't. This relies on every welder having a name, which is checked at run time.

For accounts (src/main.stet, account.stet, people.stet and names.stet, and the limits in package.stet):
- Joining is always refused, and so is an invitation from anyone but an admin, before an account is made or a mail is queued. Apart from ADMIN_EMAIL, the code calls none of the other ways to make an account that package.stet lists.
- An invitation never makes two people share a name. Which names count as the same is only tested: spacing, invisible characters and case make no difference.
- An admin who's called "Admin" and has no qualification can take any name that nobody has, once. Nobody else can rename themselves that way, and no other name changes.

For privacy (src/access.stet, logbooks.stet and privacy.stet):
- A query or a mutation can only open a saved job or qualification for its welder or an inspector.
- A welder who asks for someone else's logbook, job or qualification, or tries to change one or its paper, is refused just as if it didn't exist. Their paste, or their request to confirm jobs together, is refused just as an empty server would refuse it. privacy.stet lists the exports that this covers, so add any new one.

## What's checked at run time
A change that would break one of these isn't saved. None is proved for every mutation.
- Nobody is given a name that someone else has, apart from an "Admin" whom ADMIN_EMAIL adds.
- Nobody changes their own name, unless it's from "Admin".
- Only an admin gives anyone a name, and only an inspector removes someone else's.
- Whoever has a job or a qualification has a name, which is how the review queue finds them.
- The paper that counts has no date before its test or after its qualification's entry.

## What's only tested
- The workshop's order and its list of welders, an inspector's count of jobs to review, and how many more the queue says there are. src/model.tests runs generated steps on the server and on a plain model, and compares the lapse dates, the advice, the queue's order, the welders' figures and the count to review.
- The standing and last day that an inspector is shown before adding or striking paper, or saving a paste, and which fault a pasted line is given.
- That a crash leaves jobs that are confirmed together either all saved or all waiting. They're one change to the store, and src/confirm_all.tests crashes the server during it.
- The numbers and words in the question that "Confirm all" asks, and when a job is said to count towards no qualification. src/revivals.tests compares its warning with what accepting does, in generated workshops.
- That an inspector is stopped once for each job that changed on their screen. src/changed_jobs.tests runs generated stories of changes and decisions.
- That only the tick on the form gives a qualification no upper limit.
- The gap and the "Carried it to" day in each row of a qualification's record, on screen or in print. src/record_layout.tests checks in Chromium that nothing on a record is cut off, from 320 pixels wide and at the width of upright A4.
- That a request fits in the server's memory and time. The proofs only cover calls that finish.
- Which reason is given for a job that doesn't fit, and how far a suggested weld is narrowed.
- That one welder can't learn what's in another's logbook, or how much, by any other route. An id does show when it was made.
- The rest of accounts, roles and invitations, and that a visitor sees nothing.
- Everything that the screens show, including the drawings and when each piece of advice appears, and what happens after a lost reply, a crash or a race.

test/busy_workshop.py runs the built server on five years of daily jobs. With 40 welders, which is 73,000 jobs, the workshop's screen took a tenth of a second to work out. test/flood.py has 33 welders log 165,000 jobs, and checks that the review queue and the workshop still open. test/whole_shop.py pastes 200 rows with 100 dates each, which took a hundredth of a second to check or to save. test/confirm_many.py confirms as many jobs together as fit in a request, which is about 8,000 and took a tenth of a second.

## Known limits
REVIEWS.md has an example of most of these.

Signing:
- A job that's confirmed by mistake counts for ever, even if the qualification is withdrawn and entered again.
- Confirming a job that "counts towards no qualification" can still close a gap in a withdrawn one's record, which then shows no lapse.
- The queue calls a job too late even when it and a rejected job could save a qualification together.
- A welder can shed a rejection by deleting the job and logging it again.

Advice:
- A retest that has itself lapsed still replaces the earlier qualification. The welder is then shown no weld for that one, even if a waiting job would bring it alive.
- "A job like this is already waiting", and the workshop's "Job waiting", are said even if that job adds only a day.

Names and accounts:
- Letters from different alphabets stay different, even if they look alike. So "Ann" with a Cyrillic "А" is another name, which reads the same.
- People who already had names that differ only in spacing or invisible characters keep them, and a pasted row matches neither.
- An admin can sign for their own work through a second account, and an inspector can enable a welder whom an admin has disabled.
- An invitation to a mistyped address can't be mended once it has a qualification. It can only be disabled, and keeps the name.
- The admin isn't told when an invitation can't be delivered. Only the server's log says so.

Pastes and size:
- A pasted row with no cell for the certificate takes its first paper date as the certificate's number. The preview shows that.
- One very large logbook closes the workshop and the review queue for everyone, since they hold all of a welder's chains at once. With 5,000 jobs that each fit 50 qualifications they opened, and with 75 they ran out of memory. With the longest descriptions, the queue ran out at 50.

## The code
share/ has the six-month rule and what follows from it, which both sides use. src/ is the server, and site/ is the page. Start with share/continuity.stet and src/state.stet. Run `stet accept` after changing a saved type.

The page uses Stet's look, data tables, dialogs, menus, tabs, toasts, tooltips and icons. It leaves out the combobox, since its lists are short enough for a select, and the range slider, since a certificate's thicknesses are typed exactly. A paste goes in a plain text field and not the data table's grid, and isn't read by its clipboard_text, since faults go by the text's own line numbers and a refused paste is kept as it was. The chains are drawn by hand and aren't in extra/zoomable, since they have to line up with each other and print, and a table lists the same jobs.

## Putting it online
Stet's pages are experimental, and `stet doc KNOWN.pages` lists their known bugs.

For a hosting service, run `stet release --verify --target x86_64-linux-gnu` and then `stet deploy docker`, which adds a Dockerfile and out/backup. Ship everything in out/, and give it these settings. `stet doc DEPLOY BACKUPS` has the rest.
- HOST=0.0.0.0 serves other machines, and PORT is 8080 by default. HOSTS lists the names that people call it by, separated by commas, such as notes.example.com or a router's nas.lan or nas.fritz.box. The server refuses any other, apart from an address or a local name such as localhost.
- STET_BEHIND_PROXY=https says that a proxy in front of it handles TLS. With no proxy, as on a local network, set it to `none`. Passwords and cookies then travel unencrypted.
- DATA is the folder that it saves in, which has to be on a disk that lasts. After the first start, set DATA_THERE=1, so that it won't start empty if that disk is missing. Back it up with `out/backup --from FOLDER --to NEW_FOLDER`, and never with cp.
- ADMIN_EMAIL and ADMIN_PASSWORD add an admin, who's called "Admin" until they give their name. Use an address that's yours, since its mail can reset the password. If no admin can sign in, a new address adds another.
- TZ is the workshop's time zone, such as Europe/Berlin. It decides what day it is, and so when a qualification lapses.
- SMTP is the mail relay's HOST:PORT, and SMTP_LOGIN is user:password@HOST if it needs a login. MAIL_FROM is the sender's address, and SITE_URL is where a mail's links lead.
