# Notes

## Open questions
None.

## Rules that must always hold
Who may see and do what:
- A welder sees their own logbook and nobody else's. They log their own jobs, and can correct or delete one until it's confirmed.
- An inspector sees every logbook, enters and withdraws qualifications, adds and strikes out paper records, confirms and rejects jobs, disables welders, and deletes their invitations. An inspector may also weld, and has a logbook like anyone else.
- An admin is an inspector who also lets people in and gives out roles.
- Nobody gets a new account except from an admin or ADMIN_EMAIL. Only an admin sends or resends an invitation.
- Someone who isn't signed in sees nothing.

Names:
- Whoever has a job or a qualification has a name, since that's how inspectors find their logbook.
- Nobody is given a name that another account has, even a disabled or invited one. The one exception is that ADMIN_EMAIL always adds an "Admin". People who already share a name keep it, and can be sent their invitation again.
- Wherever people's names are compared, a run of spaces of any kind counts as one, invisible characters don't count, and nor do case or the spaces round a name. Letters from different alphabets stay different, even if they look alike.
- Nobody changes their own name, except that an admin who's still called "Admin" can give theirs, once.
- Whoever has a qualification is never renamed, even an admin, or by a second invitation.

Jobs:
- Nobody confirms or rejects their own work.
- Only an inspector confirms or rejects a job, in their own name, and just as they saw it.
- An inspector never decides on a job that changed on their screen without first being stopped, however long it has been open, and whatever else they've decided meanwhile.
- Confirming jobs together leaves every logbook as confirming them one at a time would. So a job that would be refused by itself is left as it is, and the others are confirmed.
- "Confirm all" warns of just the lapsed or replaced qualifications that accepting would bring alive, as the screen stands. Waiting jobs that it isn't about don't count towards that.
- A crash never leaves such a confirmation half done.
- The number that the inspector is told were confirmed is true.
- Nobody logs, changes or deletes a job for someone else.
- A confirmed job is never edited, deleted or unconfirmed, even by an admin. An inspector who no longer trusts a qualification withdraws it.
- A job that's sent again carries its last rejection, just as the inspector wrote it.
- A welder who has 5,000 jobs waiting can't log another until one is decided on or deleted.
- No job or test is dated later than the day it was entered.
- A job's logging, its confirmation or rejection, and a qualification's entry or withdrawal each bear the day on which they were saved.

Qualifications:
- Only an inspector enters or withdraws a qualification, and never their own, since a test is their own work too.
- A qualification is never edited or deleted. It can be given paper records, and can be withdrawn, once and for good.
- A qualification's record shows every date and signature whole, in print and on screen, whatever people have typed.
- A qualification lapses when six months pass after its test, or after the last job or paper date that kept it alive. A job on the very last day is in time: work on 15 January keeps it through 15 July, and it has lapsed on the 16th. Where the sixth month is too short, it ends on that month's last day, so 31 August gives 28 February.
- Apart from its paper, only a confirmed job extends a qualification, and only one of its own welder's that it fits entirely. That means the same process, the same metal, and every thickness in the job inside the range, ends included. No metal or process stands in for another.
- A job counts from the day it was done, whenever it was logged or confirmed.
- Work done after a lapse never revives a qualification.
- Waiting or rejected work never changes a qualification's standing or last day.
- A welder is shown a weld and a deadline for every qualification that's alive, or is lapsed, not replaced, and would be alive once their waiting jobs were confirmed.

Paper records:
- A qualification never runs across a gap of over six months between its test, its confirmed jobs and its own paper dates that aren't struck out.
- Each paper date counts like a confirmed job that fits, done that day, for that qualification alone. It's never listed or counted as a job.
- No paper date is before the test, or after the day the qualification was entered. So paper alone never carries one beyond six months after that day.
- Only an inspector adds or strikes out a paper record, in their own name, with the day on which that was saved, and never on their own qualification.
- A paper record is never altered or lost. It can be struck out, once and for good, with a reason, and then counts for nothing. A strike only hits the record that the inspector was shown.
- A qualification has at most one paper record that isn't struck out.
- Nothing is added to or struck from a withdrawn qualification.
- Paper is as private as its logbook.
- A paste is saved whole or not at all, and each row obeys every rule for entering a qualification or paper by hand. Only an inspector can check or save one.

## Other rules that you'd notice
- The queue and a printed record say who someone is by their name alone. So the refusal of a name that's taken suggests adding a stamp number.
- A name is saved just as it was typed. A second invitation may spell it another way, which changes the saved name unless they have a qualification.
- An admin who may still give their name is asked to on their first screen, and does it under their account. Their earlier signatures then show it too. "Admin" in another case counts as the same name, so it's refused as their own. A withdrawn qualification still stops them being renamed.
- "Today" is the date in the server's time zone, for everyone. If that's set more than 14 hours from UTC, which no real zone is, any change that needs a date is refused.
- Thicknesses are in millimeters, to two decimals, up to 1,000. A qualification may have no upper limit. On the form only the tick gives that, and a "To (mm)" of nothing but spaces is refused as an empty one is. In a paste, an empty cell gives it.
- A date before 1950 is refused as a slip of the keyboard.
- A job has one process and one metal, so a TIG root with a stick fill is logged as two.
- If a job that was done in time is logged or confirmed after the lapse date, the qualification shows as lapsed until it's confirmed. The inspector is shown when the job was logged, and is warned that confirming it makes a lapsed qualification current.
- A job that was done before a qualification's test, or after its withdrawal, doesn't count towards it.
- A withdrawn qualification keeps its own record of the chain, but no job is shown as extending it. If it had lapsed first, both dates are shown.
- A rejection or a withdrawal needs a reason, which the welder sees.
- Saving a rejected job sends it back to the inspectors, with the reason it was rejected. A corrected job counts as logged on the day of the correction.
- A welder may delete a rejected job, and its rejection goes with it. If they log the same job afresh, the next inspector isn't told.
- A qualification is "due soon" when it has 30 days or fewer left.
- A qualification is refused as a repeat if the welder has one that isn't withdrawn, with the same process, metal, range, test date and certificate number. The number's case, and any spaces round it, don't count.
- A retest is entered as a new qualification. A lapsed one shows as replaced, and stops asking for attention, once a later test covers all that it did.
- A paper record has a source of up to 200 characters, and 1 to 100 different dates. By hand, they're typed as 2021-03-01, with new lines, spaces or commas between them.
- Before adding or striking out paper, the inspector is shown the standing and last day that it would give. They're warned if a lapsed or replaced qualification would come alive, or a live one would lapse.
- A qualification that's withdrawn and entered again can take paper up to its new day of entry. The withdrawn one stays on show, and the inspector's word is taken.
- On a qualification's record, a paper date that came too late has no gap, and says which last day it missed.
- A paste has 1 to 200 rows, and always needs a source, which is only saved with the rows that have paper dates. A line of nothing but spaces and tabs is blank. It isn't a row, but it counts in the line numbers.
- A pasted row may end at its test date. Its process can be written as TIG, GTAW or TIG (GTAW), and its thicknesses with a decimal point and no unit. Quotation marks are part of a cell's text. A name that two accounts share matches neither.
- A pasted row repeats an earlier good one if it's the same qualification for the same welder, whatever its paper dates. Each row is shown with its first fault, or with the standing that it would have once all the good rows were saved, so one row can replace another.
- The workshop's "Time left" says how many days ago a lapsed qualification's last day was.
- The suggested weld is for the qualification whose deadline comes first, narrowed to the thicknesses that also extend others, in the order of their deadlines.
- The deadline of a qualification that's alive is its confirmed last day. For a lapsed one, it's the day that its waiting jobs would carry it to, and wherever the advice names it, it says that this depends on their being confirmed.
- If waiting jobs alone wouldn't carry a lapsed qualification to today, but they and the rejected jobs, as now written, would, its card and its record say that it can still be saved. They give the day that it would run to, and link to the rejected jobs that would be in its chain. A rejected job adds no suggested weld. Only a lapsed qualification that no job could save is said to need a new test.
- The review queue shows 50 jobs at a time. Those that would put off the earliest lapses come first, and otherwise the oldest. A lapse only counts if that qualification is alive, or its waiting jobs would carry it to today or later, even if it has been replaced. An inspector's own jobs follow everyone else's.
- The review queue offers "Confirm all" when it shows two or more jobs that the inspector may confirm, which leaves out their own. Jobs beyond the 50 stay waiting. There's no "Reject all".
- "Confirm all" asks once, with the number of jobs and of their welders, and says that it's for good. It says how many count towards no qualification, if any do. Those are the ones whose cards say so, which leaves out a job that's in time once an earlier waiting one is confirmed.
- Its warning gives each qualification's welder and new last day, and says "current again" even of one that would be due soon. If the warning changes behind the question, nothing is confirmed, and the inspector is asked to check and try again.
- A change to a job stops the inspector once, at its own Confirm or Reject or at "Confirm all", and their second try goes through. That includes a job that was changed back, or that left the screen and returned corrected. A screen that's opened afresh, even by Back, starts with nothing to stop them.
- Accepting confirms no job but those that the question was about. If someone else's change has reached the screen's jobs since they were drawn, even a new job, nothing is confirmed, and the inspector is asked to check and try again. When there are more than 50, the jobs that come and go with their own decision don't count as such a change. If it hadn't reached the screen yet, just the jobs that were changed, deleted or decided on are left out, and the inspector is told how many.
- A disabled welder's waiting jobs stay in the review queue, since a leaver's last jobs may be real. "Confirm all" includes them.
- "Forgot your password?" sends nothing to someone who hasn't accepted their invitation, since that would let anyone resend it. Its reply is the same as for any other address.
- An invitation can't be deleted once that person has a qualification. They can be disabled, which takes them off the workshop's list and keeps their logbook.
