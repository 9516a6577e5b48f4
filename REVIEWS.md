# Reviews

## January 8, 2027, at d10f452

### Bugs, worst first
1. **A pay run can be recorded with days after the cut-off that's on the screen, and can't be undone.**
   - *Input:* It's January 8, 2027, with 2 full-pay and 2 half-pay days. Ann has December 7, January 4 and
     January 5 accepted, and there's no run yet. Pat opens Pay runs, enters December 31, 2026 in "Cut off
     earlier", and presses "Record this pay run" before the new figures have come. They come while the
     question is open, so the screen says "up to Dec 31, 2026", with 1 new day and 1.0 days' pay. Pat
     reads that, and presses "Record it".
   - *Right answer:* A run cut off at December 31 with just December 7, at 1.0, or else a refusal that has
     Pat look again. NOTES.md says that a cut-off holds back later new days, and README.md that a run from an
     out-of-date screen is refused.
   - *What it did:* With no warning, it recorded a run cut off at January 8, with all three days and 2.5
     days' pay. December 31 is then refused as a cut-off. Someone who is bringing in paid history as README.md
     says, with a first run that they don't pay, would never pay the days since their last payday.
   - *To see it:* I saw it in Chromium against the built server, with 0.6 s and 1 s of latency. In a scene,
     call `desk.set_network(:late_request(1s), only: "pay_runs/next")`, type the date, click "Record this
     pay run", `wait(5s)`, and click "Record it". If the figures come before the first press, the run is right.
2. **On People, a badge covers the end of the role.** This one only affects the look.
   - *Input:* Invite a clerk, disable an employee, and open People at 1280 by 800.
   - *Right answer:* A gap between the role and its badge, as the ticket asked for in the queue.
   - *What it did:* "Invited" covers part of the k of "Payroll clerk", and "Disabled" part of the last e of
     "Employee".

### For the owner to decide
I saw each of these. They fit the rules as written, but could hurt someone.
- **A returned report that's sent again unchanged is routine.** Pat returns January 5 with "Our records show you
  at work", and the employee sends the same date again. Neither the queue nor the list says that it was ever
  returned, and one confirmation accepts it at full pay. Should it wait to be read?
- **One clerk's later week can undo another's.** Pat is adding a week from June 1 to Ann's contract, when Kim
  saves one from September 1. Pat is told to go back and check, but the form and its next preview then have
  only June's, and can be saved. It's the same when they edit different later weeks. NOTES.md promises the
  other's changes "apart from parts that both changed". Are all the later weeks meant to be one part?
- **Accepting in one go can overtake an earlier report.** A Monday-to-Friday employee reports Saturday, January 2,
  and then January 4 and 5. The second is accepted at full pay, with no word of the first. Accepting the Saturday
  then takes January 5 to half pay, perhaps after it has been paid.
- **A report can be left out though nothing is accepted yet.** With one report of December 1 and 7, and another of
  December 2, neither regrades anything, but the button says 1. This is the open question in NOTES.md.
- **One clerk can approve their own pay.** Pat invited a second account, took the name "Kim", and accepted that
  account's report, which is signed "Kim". Likewise, an admin who invites a clerk's account for themselves can read
  every sheet. That account is listed on each sheet, with its address.
- **Pay can be taken back years later.** A new contract deducted 0.5 for February 6, 2024. Correcting the first
  allowance deducted the rest of that absence's pay, and the admin gets a warning but no figures.
- **Someone who rejoins can't be given their new start date** while an absence from their earlier service is on a
  report, so their steps count from the old one.
- **A very large confirmation holds up everyone.** With 40 people on 1,095 one-day reports each, it failed after
  10 s, as README.md says. Another employee's report waited 9 s behind it, and the clerk is told to "ask for less at
  once", which the screen can't do.

### What else I tried, and found right
- 6,000 random steps on the built server, against a model of my own in Python. They had leap days, service steps,
  later weeks, returns and corrections, 663 reports accepted in one go, 288 pay runs added up from their files,
  and 58 kills and restarts.
- A visitor, a colleague, an admin and a former clerk asking for what isn't theirs. Eight confirmations at once, and
  four recordings of one run. Names with quotes, line breaks and formulas in the CSV file. The edges of the
  three-year limit, dates in the years 1 and 9999, changes of time zone, and midnight passing while a run's
  question is open.
- 1,000 employees with 10 reports each, which were accepted in 0.24 s, and then paid in one run of 50,000 days.
- Pictures of the queue, the routine list and the phone's calendar, 2,700 random steps in the page, and
  slow/first_build.sh, once.

I didn't try setting the server's clock back, filling its log, or upgrading older saved data.

## January 8, 2027, second review, at f29f022
The code is the same as in the review above, so its two bugs are still there. This one looked at the forms in
Chromium, at upgrades, and at running the server.

### Bugs, worst first
1. **After Back, a stretch has other weekdays than the employee ticked, and so reports the wrong days.**
   - *Input:* It's January 8, 2027. Ann started on January 1, 2020, Monday to Friday, and works Tuesday to
     Thursday from January 1, 2027. In "Off for longer, or a while ago?" she enters December 7 to 11, 2026, and
     unticks Wed, which leaves Mon, Tue, Thu and Fri. She follows "My sheet", presses the browser's Back, opens
     that section again, and presses "Add these days" and "Send to payroll".
   - *Right answer:* December 7, 8, 10 and 11, since NOTES.md says that her ticks apply to the whole stretch. Or
     else an empty form that says so, which is what I got for someone with no contract.
   - *What it did:* Both dates came back, but only Tue and Thu were ticked, with no notice. The preview and the
     report had just December 8 and 10, so two sick days go unpaid unless she spots it.
   - *It can add days too:* With Monday to Wednesday before January 1 and Monday to Friday since, unticking Tue
     should leave December 7 and 9. After Back, the report also had December 10 and 11.
   - *To see it:* I saw both in Chromium against the built server, and the second in a scene, with `tab.back()`
     and `wait(5s)`. If no tick is changed, the days are right.
2. **After Back, a clerk's change to one working week lands on a different week.**
   - *Input:* The allowance is 5 and 5. Ann started on January 1, 2020, Monday to Friday. She has later weeks from
     June 1, 2026 (Monday to Thursday) and September 1 (Tuesday to Thursday), and December 1 to 3 accepted. Pat
     opens her contract, unticks Thu in June's week, and follows "Open their sheet". Kim removes June's week and
     saves. Pat presses Back, "Preview" and "Save this contract".
   - *Right answer:* September's week stays at three days, since neither clerk touched it. NOTES.md says that the
     form then has the other's changes, so Pat should get Kim's version, and word that the edit couldn't be kept.
   - *What it did:* Thu was unticked in September's week, with no notice and no "This contract has changed". The
     preview showed that week at two days and a net change of -0.5. Saving it took December 3 to half pay.
   - *To see it:* I saw it in Chromium against the built server, and a scene's preview has the same wrong week.
     Coming back by a link or a reload gives Kim's version.
3. **A pay run's list of someone's days opens at its end.** This one only affects the look.
   - *Input:* Ann has the 20 weekdays from November 2 to 27 accepted. Open Pay runs at 1280 by 800, and choose her.
   - *Right answer:* The list opens at its top, with "Ann's days".
   - *What it did:* It opened scrolled to "Close", with her name and her first two days out of sight.

### For the owner to decide
I saw each of these too.
- **An impossible cut-off doesn't stop a run.** Pat types 11/31/2026 in "Cut off earlier". The heading and figures
  stay at January 8. Pressing Record brings a notice that the date is invalid, but the question opens anyway and
  names no cut-off. "Record it" then records everything up to January 8, for good. Should it be refused?
- **History that's entered late goes to payroll as new.** After the unpaid first run that README.md describes, cut
  off at December 31, Bo reports October 5 and 6, which were paid before the app. That's routine, and run 2 pays 2.0
  for it. Nothing can mark a day as already paid, so everyone's history has to be in before the first run.
- **A day that's picked while a report is being sent is dropped.** With 1.5 s of latency, Ann sends January 4 and
  then picks January 5. The preview shows both, and she's told "Your report is with payroll", but it has just
  January 4. Should the calendar be locked meanwhile?
- **Two employees with one name look the same to a clerk.** The queue, the routine list, a review, Sheets, a sheet
  and the contract screen have no email address, so a contract could be saved for the wrong Sam Lee.
- **A second tab's correction is never shown.** Ann adds January 4 to a report on one device while correcting it on
  another. There she's stopped once and told to check, but that screen doesn't show January 4, and her next press
  removes it.
- **An invitation that the mail relay refuses still shows as invited.** Only the server's log says that it failed.

### What else I tried, and found right
- Upgrading data from e1a7683 and 3924ab0, with runs cut off out of order, an open invitation and an open page. Old
  runs and signatures stayed the same after renaming, and the next run added up. The old builds then refused the data.
- A data file that's cut short, emptied, removed or has a byte changed, a second server on the same folder through
  a link, and DATA_THERE with no data. Each refused to start, and said why.
- A mail relay that's down across a kill, with refused addresses among good ones. Invitations that are repeated,
  disabled or withdrawn, odd addresses, and ADMIN_EMAIL set to a clerk's.
- Lost replies to saving a contract, accepting in one go and recording a run. Being demoted, disabled or signed out
  with a private screen open, and then Back or someone else's sign-in. Adding and removing steps and later weeks.
- All 418 of Chromium's time zones, five browser languages, and a sheet around February 29, 2028. Setting the clock
  back ten days let an admin regrade paid days, as README.md says.
- 18 screens and dialogs at six widths from 320 to 1280, none of which scrolls sideways. A three-year report in the
  page, where picking its days and opening its calendar or table each took under 0.3 s.

`stet release --verify` passed without its last verification, since this copy of Stet lacks its extra tools. I didn't
try `stet deploy docker`, backups or filling the log.
