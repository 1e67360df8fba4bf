# Notes

## Open questions
The brief leaves these open. Each has the answer that the app gives today.

- **Is a job on the very last day in time?** Yes. Work on 15 January keeps a qualification through 15 July, and it has lapsed on the 16th. Where the sixth month is too short, it ends on that month's last day, so 31 August gives 28 February.
- **What if a job is done in time, but logged or confirmed after the lapse date?** It counts, since a job is "counted from the day it was done". The qualification shows as lapsed until then. The inspector is shown when the job was logged, and is warned that confirming it makes a lapsed qualification current.
- **What does "fits entirely" cover?** The same process, the same metal, and every thickness in the job inside the range, ends included. No metal or process stands in for another, though some welding codes allow that. A job has one process and one metal, so a TIG root with a stick fill is logged as two.
- **Can a mistaken confirmation be taken back?** No, not even by an admin. An inspector who no longer trusts a qualification withdraws it.
- **May an inspector enter their own qualification?** No. A test is their own work too.
- **Should an inspector be able to invite a welder alone?** They can. So one who invites a second address of their own can enter that account's qualifications and confirm its jobs. If only admins let people in, that would take two people.
- **Should anyone be able to join?** They can. Each account may have 5,000 jobs waiting, but enough accounts could still fill the server. share/joining.stet turns joining off.
- **Should a disabled welder's waiting jobs leave the review queue?** They stay, since a leaver's last jobs may be real. So a stranger's junk has to be rejected one job at a time. It comes after any job that would extend a qualification, but can hide the others.
- **Should a job that can no longer save a qualification lead the queue?** It does if its lapse is the earliest, so 50 jobs from years ago come before one whose qualification lapses this week. They could go last instead.
- **Should the advice allow for work that isn't confirmed?** The suggested welds don't. If a qualification shows as lapsed, and a waiting job would carry it to next week, no weld is suggested for it, so it can be lost while that job waits. And if the job that was in time has been rejected, the welder is told that it needs a new test, though correcting the job could still save it.
- **May a welder delete a rejected job?** Yes, and its rejection goes with it. If they log the same job afresh, the next inspector isn't told. Rejected jobs could be kept for good instead.
- **Is a name enough to say who someone is?** The queue and a printed record give nothing else. Two people can have the same name, nobody can change theirs, and an admin who was added by ADMIN_EMAIL signs as "Admin". A welder's number or stamp could go beside it.

## Rules that must always hold
Who may see and do what:
- A welder sees their own logbook and nobody else's. They log their own jobs, and can correct or delete one until it's confirmed.
- An inspector sees every logbook, enters and withdraws qualifications, confirms and rejects jobs, and invites or disables welders. An inspector may also weld, and has a logbook like anyone else.
- An admin is an inspector who also gives out roles.
- Whoever has a job or a qualification has a name, since that's how inspectors find their logbook.
- Someone who isn't signed in sees nothing.

Jobs:
- Nobody confirms or rejects their own work.
- Only an inspector confirms or rejects a job, in their own name, and just as they saw it.
- Nobody logs, changes or deletes a job for someone else.
- A confirmed job is never edited, deleted or unconfirmed.
- A job that's sent again carries its last rejection, just as the inspector wrote it.
- A welder who has 5,000 jobs waiting can't log another until one is decided on or deleted.
- No job or test is dated later than the day it was entered.
- A job's logging, its confirmation or rejection, and a qualification's entry or withdrawal each bear the day on which they were saved.

Qualifications:
- Only an inspector enters or withdraws a qualification, and never their own.
- A qualification is never edited or deleted. It can be withdrawn, once and for good.
- Whoever has a qualification is never renamed, even by a second invitation.
- A qualification lapses when six months pass after its test, or after the last job that kept it alive.
- Only a confirmed job extends a qualification, and only one of its own welder's that it fits entirely.
- A job counts from the day it was done, whenever it was logged or confirmed.
- Work done after a lapse never revives a qualification.

## Other rules that you'd notice
- Anyone can join, and starts as a welder with an empty logbook.
- "Today" is the date in the server's time zone, for everyone. If that's set more than 14 hours from UTC, which no real zone is, any change that needs a date is refused.
- Thicknesses are in millimeters, to two decimals, up to 1,000. A qualification may have no upper limit.
- A date before 1950 is refused as a slip of the keyboard.
- A job that was done before a qualification's test, or after its withdrawal, doesn't count towards it.
- A withdrawn qualification keeps its own record of the chain, but no job is shown as extending it. If it had lapsed first, both dates are shown.
- A rejection or a withdrawal needs a reason, which the welder sees.
- Saving a rejected job sends it back to the inspectors, with the reason it was rejected. A corrected job counts as logged on the day of the correction.
- A qualification is "due soon" when it has 30 days or fewer left.
- A qualification is refused as a repeat if the welder has one that isn't withdrawn, with the same process, metal, range, test date and certificate number. The number's case, and any spaces round it, don't count.
- A retest is entered as a new qualification. A lapsed one shows as replaced, and stops asking for attention, once a later test covers all that it did.
- The suggested weld is for the qualification that lapses first, narrowed to the thicknesses that also extend others, in the order that those lapse.
- The review queue shows 50 jobs at a time. Those that would put off the earliest lapses come first, and otherwise the oldest. An inspector's own jobs follow everyone else's.
- An invitation can't be deleted once that person has a qualification. They can be disabled, which takes them off the workshop's list and keeps their logbook.
