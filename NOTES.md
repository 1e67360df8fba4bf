# Notes

## Rules that must always hold
Who may see and do what:
- Someone who isn't signed in sees nothing. A welder sees their own logbook, with its paper, and nobody else's. An inspector sees every logbook, and may weld and have one too.
- Only its welder logs, corrects or deletes a job.
- Only an inspector confirms or rejects a job, enters or withdraws a qualification, or adds or strikes out paper. They do it in their own name, and never in their own logbook.
- An inspector can also disable welders and delete their invitations. An admin is an inspector who also gives out roles.
- Nobody gets a new account except from an admin or ADMIN_EMAIL. Only an admin sends or resends an invitation.

Names:
- Whoever has a job or a qualification has a name, since that's how inspectors find their logbook.
- Nobody is given a name that another account has, even a disabled or invited one, except that ADMIN_EMAIL always adds an "Admin". People who already share a name keep it, and can be sent their invitation again.
- Wherever people's names are compared, a run of spaces of any kind counts as one. Invisible characters don't count, and nor do case or the spaces round a name.
- Nobody changes their own name, except that an admin who's still called "Admin" can give theirs, once.
- Whoever has a qualification, even a withdrawn one, is never renamed. That goes for an admin too, and for a second invitation.

The six-month rule:
- A qualification lapses when six months pass after its test, or after the last job or paper date that kept it alive. Work on 15 January keeps it through 15 July, so a job on that very day is in time. Where the sixth month is too short, it ends on that month's last day, so 31 August gives 28 February.
- A job only extends a qualification if it's confirmed, is its own welder's, and fits it entirely. That means the same process, the same metal, and every thickness inside the range, ends included. Waiting or rejected work never changes a standing or a last day.
- A job counts from the day it was done, whenever it was logged or confirmed. Work done after a lapse never revives a qualification.
- A paper date that isn't struck out counts like a confirmed job that fits, done that day, for that qualification alone. It's never listed or counted as a job.
- A welder is shown a weld and a deadline for every qualification that's alive, or is lapsed, not replaced, and would be alive once their waiting jobs were confirmed.

Dates:
- No job or test is dated later than the day it was entered.
- No paper date is before the test, or after the day the qualification was entered. So paper alone never carries one beyond six months after that day.
- Each logging, decision, entry, withdrawal, paper record and strike bears the day on which it was saved. A corrected job counts as logged on the day of the correction.

Jobs:
- A confirmed job is never edited, deleted or unconfirmed, even by an admin.
- Saving a rejected job sends it back to the inspectors with its last rejection, just as that was written.
- A welder who has 5,000 jobs waiting can't log another until one is decided on or deleted.
- An inspector only decides on a job just as they saw it. If it has changed on their screen, they're stopped once, at its own Confirm or Reject or at "Confirm all", and their second try goes through. That holds however long the screen has been open, whatever else they've decided meanwhile, and even if the job was changed back, or left and returned corrected. "Confirm all" is also stopped if its warning has changed behind the question, or if someone else has put a job on the screen or taken one off. The jobs that come and go with their own decision, in a queue of over 50, don't count. A screen that's opened afresh, even by Back, starts with nothing to stop them.
- "Confirm all" confirms no job but those that its question was about, and leaves every logbook as confirming them one at a time would. So one that was changed, deleted or decided on before the screen could show it is left out, and the inspector is told truly how many were confirmed and how many weren't. A crash never leaves it half done.
- "Confirm all" warns of just the lapsed or replaced qualifications that accepting would bring alive, as the screen stands. Waiting jobs that it isn't about don't count towards that.

Qualifications and paper:
- A qualification is never edited or deleted. It can be withdrawn, once and for good, and after that no paper is added to it or struck from it.
- A paper record is never altered or lost. It can be struck out, once and for good, and a strike only hits the record that the inspector was shown. A qualification has at most one that isn't struck out.
- A paste is saved whole or not at all, and each row obeys every rule for entering a qualification or paper by hand. Only an inspector can check or save one.
- A qualification's record shows every date and signature whole, in print and on screen, whatever people have typed.

## Other rules that you'd notice
Accounts:
- The queue and a printed record say who someone is by their name alone. So the refusal of a name that's taken suggests adding a stamp number.
- A name is saved just as it was typed, and a second invitation may spell it another way.
- An admin who may still give their name is asked to on their first screen. Their earlier signatures then show it too. "Admin" in another case is refused.
- "Forgot your password?" sends nothing to someone who hasn't accepted their invitation, since that would let anyone resend it. Its reply is the same as for any other address.
- An invitation can't be deleted once that person has a qualification, but they can be disabled. Disabling someone takes them off the workshop's list, and keeps their logbook. Their waiting jobs stay in the review queue and in "Confirm all", since a leaver's last jobs may be real.

What's typed:
- A date before 1950 is refused as a slip of the keyboard. If the server's time zone is more than 14 hours from UTC, which no real zone is, any change that needs a date is refused.
- Thicknesses are in millimeters, to two decimals, up to 1,000. A qualification may have no upper limit. On the form only the tick gives that, so a blank "To (mm)" is refused. In a paste, an empty cell gives it.
- A job has one process and one metal, so a TIG root with a stick fill is logged as two.
- A rejection, a withdrawal or a strike needs a reason, which the welder sees.
- A qualification is refused as a repeat if the welder has one that isn't withdrawn, or an earlier good row in the same paste, with the same process, metal, range, test date and certificate number. The number's case, and any spaces round it, don't count. Nor do paper dates.

Standings and advice:
- A qualification is "due soon" when it has 30 days or fewer left. For a lapsed one, the workshop's "Time left" says how many days ago its last day was.
- A retest is entered as a new qualification. A lapsed one shows as replaced, and stops asking for attention, once a later test covers all that it did.
- A job that was done before a qualification's test, or after its withdrawal, doesn't count towards it.
- A withdrawn qualification keeps its own record of the chain, but no job is shown as extending it. If it had lapsed first, both dates are shown.
- The suggested weld is for the qualification whose deadline comes first, narrowed to the thicknesses that also extend others, in the order of their deadlines.
- The deadline of a qualification that's alive is its confirmed last day. For a lapsed one, it's the day that its waiting jobs would carry it to, and wherever the advice names it, it says that this depends on their being confirmed.
- If waiting jobs alone wouldn't carry a lapsed qualification to today, but they and the rejected jobs, as now written, would, its card and its record say that it can still be saved. They give the day that it would run to, and link to the rejected jobs that would be in its chain. A rejected job adds no suggested weld. Only a lapsed qualification that no job could save is said to need a new test.

The review queue:
- It shows 50 jobs at a time. Those that would put off the earliest lapses come first, and otherwise the oldest. A lapse only counts if that qualification is alive, or its waiting jobs would carry it to today or later, even if it has been replaced. An inspector's own jobs follow everyone else's.
- The inspector is shown when each job was logged, and is warned if confirming it would make a lapsed qualification current.
- "Confirm all" is offered when the screen shows two or more jobs that the inspector may confirm, and is about just those. It asks once, with the number of jobs and of their welders, and says that it's for good.
- That question gives the welder and new last day of each qualification that it warns of, and says "current again" even of one that would be due soon. It also says how many of the jobs count towards no qualification, if any do. Those are the ones whose cards say so, which leaves out a job that's in time once an earlier waiting one is confirmed.

Paper:
- A paper record has a source of up to 200 characters, and 1 to 100 different dates. By hand, they're typed as 2021-03-01, with new lines, spaces or commas between them.
- Before adding or striking out paper, the inspector is shown the standing and last day that it would give. They're warned if a lapsed or replaced qualification would come alive, or a live one would lapse.
- On a qualification's record, a gap runs from the test, job or paper date before it, and a paper date comes before the jobs of its own day. "Carried it to" stops at a withdrawal. A paper date that came too late has no gap, and says which last day it missed.
- A paste always needs a source, which is only saved with the rows that have paper dates. A line of nothing but spaces and tabs isn't a row, but it counts in the line numbers.
- A pasted row may end at its test date. Its process can be written as TIG, GTAW or TIG (GTAW), and its thicknesses with a decimal point and no unit. Quotation marks are part of a cell's text. A name that two accounts share matches neither.
- Each pasted row is shown with its first fault, or with the standing that it would have once all the good rows were saved, so one row can replace another.
