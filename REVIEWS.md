# Reviews
The eight bugs below have since been fixed. The owner settled the other questions as they stand, and README.md lists them under "Known limits".

## 9 January 2027, at 70a6a8e
Five bugs, in what an inspector is told or can enter. I found no wrong last day, no lost data and no way into another welder's logbook.

### What I tried
- **In scenes:** "Confirm all" with lapsed, replaced and withdrawn qualifications, other people's changes, a double click, lost replies and a restart. Correcting a job while it's changed or confirmed, reloading a form, and odd thicknesses and paper dates.
- **On the built server:** a visitor, another welder, odd and repeated pasted rows, two confirmations of the same 1,500 jobs at once and then a kill, a journal cut short (it refuses to start), a misspelled TZ, and ADMIN_EMAIL set to a new or a taken address.
- **In Chromium:** a logbook of 3,650 jobs and 8 qualifications, printed records, and the retest form in a German, Thai and Persian browser.

### Bugs, worst first
Today is 1 March 2027 in each, Ivy is an inspector, and all of Ann's work is TIG on stainless steel.

**1. "Confirm all" makes a lapsed qualification current with no warning.**
- Input: Ann's 3–12 mm was tested on 20 March 2026, so it lapsed after 20 September. Today she logs two 6 mm jobs, dated 1 August 2026 and 20 January 2027. Ivy opens the queue, presses "Confirm all 2" and accepts.
- Right answer: Ivy is warned first. NOTES.md says that the inspector "is warned that confirming it makes a lapsed qualification current", and a confirmation can't be undone. One at a time she is: once the August job is confirmed, the other's card says "It shows as lapsed now. It would be current again".
- What it did: neither card nor the question says so. One card says "Would move its last day from Sep 20, 2026 to Feb 1, 2027", which has passed, and the other "Only in time if an earlier job that's waiting is confirmed". The qualification then shows as current, to 20 July 2027.

**2. A job that's changed after the inspector read it can be confirmed without her being stopped.**
- Input A: Ann's 3–12 mm was tested on 10 November 2026. Ivy's queue shows one job, 1.5 mm on 20 February. While it's open, Ann corrects that to 6 mm on 28 February, and 20 seconds later logs a second job. Ivy presses "Confirm all 2" and accepts.
- Input B: the queue shows three of Ann's jobs, and she corrects the first from 20 to 28 February. Eleven minutes later Ivy, still on that screen, rejects the second. She presses "Confirm all 2", or the first job's own Confirm, and accepts.
- Right answer: nothing is confirmed, and Ivy is asked to check and try again. NOTES.md promises that "if someone else's change has reached the screen's jobs since they were drawn, even a new job". B is the ticket's own way of working: read down the queue, reject what's wrong, and confirm the rest.
- What it did: it confirmed the corrected job for good, and "Confirm all" said "2 jobs were confirmed". In A, that job's own Confirm does stop her. In B, both buttons stop her if the wait is nine minutes.

**3. A space in "To (mm)" enters a qualification with no upper limit.**
- Input: on "Enter a qualification", type 3 in "From (mm)" and one space in "To (mm)", leave "It has no upper limit" unticked, and submit. Chromium does the same.
- Right answer: it's refused, as it is when "To (mm)" is empty. The inspector gave no limit and didn't say that there's none.
- What it did: it saved "3 mm and up" without asking. That qualifies the welder for any greater thickness, and can only be withdrawn.

**4. A job that counts is said to count towards no qualification.**
- Input: Ann's 3–12 mm was tested on 10 November 2025, and shows as replaced by a 3–20 mm tested on 1 February 2027. Two 6 mm jobs are waiting, dated 1 April and 20 September 2026. Ivy presses "Confirm all 2".
- Right answer: both count. NOTES.md says that the number "leaves out a job that's in time once an earlier waiting one is confirmed", and September's is one.
- What it did: September's card says "This job counts towards no qualification", and the question "1 of them counts towards no qualification". Once she accepts, that job says "Carried it to Mar 20, 2027", and the 3–12 mm is alive again.

**5. Two people can be given names that read the same.**
- Input: an admin invites "Ann Smith", and then at another address the same name with two spaces between the words. A no-break space, as pasted from a web page, does it too.
- Right answer: the second is refused, with the advice to add a stamp number. NOTES.md rules out shared names because "the queue and a printed record say who someone is by their name alone".
- What it did: it accepted each, and Chromium draws them all as "Ann Smith".

### For the owner to decide
These are gaps that README.md or NOTES.md names, or that follow from their rules. I tried each, and each could hurt someone.
- **A job that's confirmed by mistake counts for ever.** Withdrawing the qualification and entering it again counts that job again, so the true last day can't be restored. "Confirm all" makes such a slip likelier.
- **The queue says that a job is too late when a rescue needs it.** Ann was tested on 20 March 2026, her job of 1 August is rejected, and one of 20 January is waiting. Her card says that the two can still save the qualification. Ivy's says that January's "counts towards no qualification", which invites her to reject it.
- **A retest that has itself lapsed still replaces.** Ann's 3–12 mm ran on paper to 20 February 2027, and her 3–20 mm of 1 April 2026 lapsed in October. A job of 15 February is waiting, and would carry the first to 15 August. She's shown no weld and no hope, only that the second "needs a new test".
- **An invitation to a mistyped address can't be mended once it has a qualification,** as after a paste. It can only be disabled, and keeps the name, so the real welder needs another name and their qualifications entered again.
- **A pasted row with no cell for the certificate** takes its first paper date as the certificate's number, with no fault. The preview shows it, but the date doesn't count.
- **A welder can shed a rejection** by deleting the job and logging it again. The next inspector isn't told.
- **An admin can sign for their own work** through a second account that they invite.
- **One very large logbook closes the queue and the workshop for everyone.** With 5,000 jobs that each fit 75 qualifications, both ran out of memory. With 50 they opened.

## 9 January 2027, a second review, at 5faba00
Three more bugs: two in how a qualification's record is laid out, and one in resending an invitation. The code is the same as above, so those five still stand. I too found no wrong last day, no lost data and no way into another welder's logbook.

### What I tried
- **In Chromium:** records and the workshop from 390 to 1,280 pixels wide, and records printed to A4, one with 600 jobs and 100 paper dates. The largest paste through its form, odd thicknesses in the job form in English and German, Back and reload in the forms, odd addresses, and demoting an inspector whose screen is open.
- **On the built server:** resent invitations, odd email addresses, a disabled invitee's link, and a mail relay that's down through a kill or refuses an address. Two admins demoting each other at once, a restart with ADMIN_EMAIL's account demoted or disabled, data from before paper records, and a queue of 5,000 backdated jobs.
- **In scenes:** the job form left open overnight, a correction that crosses a rejection, a paste whose reply is lost in a crash, jobs for a withdrawn qualification, and the advice when retests overlap.

### Bugs, worst first
Today is 9 January 2027 in each, Ivy is an inspector, and all of Ann's work is TIG on stainless steel.

**1. A link in one job's description takes the signatures off the printed record.**
- Input: Ann's 1–8 mm was tested on 10 June 2026, and Ivy has confirmed two 6 mm jobs. One is "Pipe spool 14", on 5 August. The other, on 5 December, is `Tank nozzle, see https://files.example.com/sites/Fabrication/Shared%20Documents/2026/WO2291/Drawings/4471_0093_RevC_Spool14.pdf`. Ivy prints the record from Chromium, on upright A4.
- Right answer: all six columns are printed. The description is within its 200 characters, and the printout is what shows an auditor who confirmed each job.
- What it did: "Carried it to" and "Confirmed by" are missing for both jobs, and the table looks whole without them. With a link about 20 characters longer, the gap goes too, and the thickness is cut. A confirmed job can't be edited, so the link stays on that record for good.

**2. An invitation can't be resent under the name that People shows, if it was first typed with a space after it.**
- Input: an admin invites "Ann Smith ", with a space at the end, as a phone's keyboard or a copied cell leaves. Ivy pastes a qualification for "Ann Smith", which is accepted. Ann hasn't used her link, so the admin invites "Ann Smith" at the same address.
- Right answer: a new link is sent. NOTES.md counts a name as the same "whatever its case or the spaces round it", and Ann isn't being renamed. Inviting and then pasting is the order that README.md gives, and a link lasts only a week.
- What it did: it sent nothing, and said "That address is Ann Smith 's, who has a qualification on record. Check it, or use that name." The invitation can't be deleted either. Ann is kept out until the admin guesses to type the space again, which works.

**3. On a tablet, a paper date that came too late doesn't say which last day it missed.**
- Input: the ticket's case 7, which is a test on 10 March 2025 with paper dates of 10 September 2025, 11 March 2026 and 4 September 2026. Open its record in a window that's 820 pixels wide.
- Right answer: both late rows give the last day, 10 March 2026, as the ticket and NOTES.md ask.
- What it did: each reads "Too late Came after the las…", and hovering shows no more. The text is cut at each width that I tried from 769 to 1,180 pixels, and is whole at 768 and 1,200. The day is still in the record's heading.

### For the owner to decide
I tried each of these too. They follow from the rules, or the rules don't say.
- **A job that "counts towards no qualification" can wipe a lapse off a withdrawn record.** Ann's was tested on 10 June 2026, and withdrawn on 1 March 2027, so its record said "Lapsed after Dec 10, 2026". She then logged a job dated 1 December, and its card told Ivy that it counted towards nothing. Once that was confirmed, the record showed no lapse, and an unbroken chain up to the withdrawal.
- **An inspector can enable a welder whom an admin has disabled.** So disabling an inspector's second account, such as README.md says to look for, doesn't hold. Ivy enabled one, and confirmed a job that it then logged.
- **"A job like this is already waiting for an inspector" is said even if that job adds one day.** With four days left, it stood under the advice to weld by 5 March, for a job that only carried the qualification to 6 March. The qualification's own card gives that day, but the workshop just says "Job waiting".
- **The admin isn't told when an invitation can't be delivered.** The mail relay refused the address, and only the server's log said so.
