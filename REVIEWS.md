# Reviews

## January 8, 2027, at d10f452

### Bugs, worst first
1. **A pay run can be recorded with days after the cut-off that's on the screen, and can't be undone.**
   - *Input:* It's January 8, 2027, with 2 full-pay and 2 half-pay days. Ann has December 7, January 4 and
     January 5 accepted, and there's no run yet. Pat opens Pay runs, enters December 31, 2026 in "Cut off
     earlier", and presses "Record this pay run" before the new figures have come. They come while the
     question is open, so the screen says "up to Dec 31, 2026", with 1 new day and 1.0 days' pay. Pat
     reads that, and presses "Record it".
   - *Right answer:* A run cut off at December 31 with just December 7, at 1.0, or else a refusal that has
     Pat look again. NOTES.md says that a cut-off holds back later new days, and README.md that a run from an
     out-of-date screen is refused.
   - *What it did:* With no warning, it recorded a run cut off at January 8, with all three days and 2.5
     days' pay. December 31 is then refused as a cut-off. Someone who is bringing in paid history as README.md
     says, with a first run that they don't pay, would never pay the days since their last payday.
   - *To see it:* I saw it in Chromium against the built server, with 0.6 s and 1 s of latency. In a scene,
     call `desk.set_network(:late_request(1s), only: "pay_runs/next")`, type the date, click "Record this
     pay run", `wait(5s)`, and click "Record it". If the figures come before the first press, the run is right.
2. **On People, a badge covers the end of the role.** This one only affects the look.
   - *Input:* Invite a clerk, disable an employee, and open People at 1280 by 800.
   - *Right answer:* A gap between the role and its badge, as the ticket asked for in the queue.
   - *What it did:* "Invited" covers part of the k of "Payroll clerk", and "Disabled" part of the last e of
     "Employee".

### For the owner to decide
I saw each of these. They fit the rules as written, but could hurt someone.
- **A returned report that's sent again unchanged is routine.** Pat returns January 5 with "Our records show you
  at work", and the employee sends the same date again. Neither the queue nor the list says that it was ever
  returned, and one confirmation accepts it at full pay. Should it wait to be read?
- **One clerk's later week can undo another's.** Pat is adding a week from June 1 to Ann's contract, when Kim
  saves one from September 1. Pat is told to go back and check, but the form and its next preview then have
  only June's, and can be saved. It's the same when they edit different later weeks. NOTES.md promises the
  other's changes "apart from parts that both changed". Are all the later weeks meant to be one part?
- **Accepting in one go can overtake an earlier report.** A Monday-to-Friday employee reports Saturday, January 2,
  and then January 4 and 5. The second is accepted at full pay, with no word of the first. Accepting the Saturday
  then takes January 5 to half pay, perhaps after it has been paid.
- **A report can be left out though nothing is accepted yet.** With one report of December 1 and 7, and another of
  December 2, neither regrades anything, but the button says 1. This is the open question in NOTES.md.
- **One clerk can approve their own pay.** Pat invited a second account, took the name "Kim", and accepted that
  account's report, which is signed "Kim". Likewise, an admin who invites a clerk's account for themselves can read
  every sheet. That account is listed on each sheet, with its address.
- **Pay can be taken back years later.** A new contract deducted 0.5 for February 6, 2024. Correcting the first
  allowance deducted the rest of that absence's pay, and the admin gets a warning but no figures.
- **Someone who rejoins can't be given their new start date** while an absence from their earlier service is on a
  report, so their steps count from the old one.
- **A very large confirmation holds up everyone.** With 40 people on 1,095 one-day reports each, it failed after
  10 s, as README.md says. Another employee's report waited 9 s behind it, and the clerk is told to "ask for less at
  once", which the screen can't do.

### What else I tried, and found right
- 6,000 random steps on the built server, against a model of my own in Python. They had leap days, service steps,
  later weeks, returns and corrections, 663 reports accepted in one go, 288 pay runs added up from their files,
  and 58 kills and restarts.
- A visitor, a colleague, an admin and a former clerk asking for what isn't theirs. Eight confirmations at once, and
  four recordings of one run. Names with quotes, line breaks and formulas in the CSV file. The edges of the
  three-year limit, dates in the years 1 and 9999, changes of time zone, and midnight passing while a run's
  question is open.
- 1,000 employees with 10 reports each, which were accepted in 0.24 s, and then paid in one run of 50,000 days.
- Pictures of the queue, the routine list and the phone's calendar, 2,700 random steps in the page, and
  slow/first_build.sh, once.

I didn't try setting the server's clock back, filling its log, or upgrading older saved data.
