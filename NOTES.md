# Notes

## Open questions
- Should a cut-off that hasn't come yet be refused? For now it holds nothing back, so the run is cut off at
  today, which is the date that the screen and the question name.

## Rules that must always hold

### Who may see and do what
- An **employee** reports their own sick days, corrects or withdraws a report that isn't accepted, and
  sees their own sheet. Clerks and admins are employees too.
- A **payroll clerk** sees everyone's sheet, accepts or returns reports, records contracts and pay runs,
  and invites and disables employees.
- An **admin** acts for the employer. They set the allowance and the time zone, and give out roles.
- Only I and the clerks can see my absences or my contract, or ever learn of a return. An admin can't, and
  nor can a colleague or a visitor.
- Nobody who has been able to read my sheet can be taken off its lists of present and former clerks.
- Nobody else can report a day for me, even if I'm too ill to, or change the days that I reported.
- Only a clerk accepts or returns a report, and never their own.
- A decision, a contract or a pay run is signed by the clerk who made it, with the time and the name that
  they had then. No renaming changes who signed it.
- Everyone on a report, a contract or a pay run keeps a name, since sheets and pay runs find them by it.

### Reports
- A report holds dates and nothing else, so there's nowhere to put a medical detail.
- No date is on two of my reports.
- Nobody reports a day that hasn't come yet.
- No day on any of my reports is before my start date, whether it's waiting, accepted or returned.
- An accepted report stays as it is, unless a clerk returns it.
- A clerk's decision does just what they were shown. If that has changed meanwhile, they look again.

### Forms
- Leaving a form and coming back never puts a choice in it that nobody made.

### Accepting in one go
- Only routine reports are accepted this way. Those are waiting, would regrade nothing, and have no day
  outside the employee's weekdays. They can be at any pay, even none.
- A day that a clerk has returned for an employee is never accepted in one go, whatever the reason was, and
  however it's reported again.
- Accepting them together never changes the pay of a day that's already accepted, and each gets the pay
  that was listed for it.
- Each is then an accepted report like any other. It's signed, goes to payroll once, and can be returned by
  itself.

### Contracts
- Only a clerk other than me changes my contract.
- A change regrades just the days that the clerk was shown, even paid ones. If the contract or that preview
  has changed meanwhile, they look again.
- Each version is kept, and nobody can alter it. A contract is only removed along with its invitation.

### Grading
- Each day is graded by that employee's own allowance on that date.
- A day gets full pay if the year before it has fewer full-pay days than the allowance. Failing that, it
  gets half pay if that year has fewer half-pay days than the allowance. Otherwise it's unpaid.
- No rolling year has more full-pay days, or more half-pay days, than the highest allowance that the
  employee had during it.
- Days are graded in date order, whatever order they were reported in.
- No date counts twice.
- Unpaid days use up no allowance, and nor do days that aren't accepted.
- A sheet lists every used day that will come back.
- A change of the employer's allowance, with its steps, is only scheduled or canceled before its day has
  begun, so it never regrades today or a day that has passed. A day that has begun stays begun, even if a
  new time zone moves the date back. The one exception is an early correction of the first allowance (below).

### Pay runs
- A pay run is recorded only with the cut-off that the clerk entered, and the figures that they confirmed.
- Each accepted day goes to payroll once. If it's regraded or taken back later, that goes once too.
- A pay run leaves payroll with just the accepted days, at their right pay, apart from new days after its cut-off.
- A correction never goes to payroll ahead of the late day that caused it.
- Nothing that's done later changes what a recorded pay run shows, on its screen, in the list of runs or
  in its file. That includes its employees' names.

## Other rules
- The employer's allowance is for a five-day week, from the first day of service. It has up to ten steps,
  each from a different number of months' service, 1 to 600. A step may give fewer days than the one before.
- A contract has a start date, a working week from then, and up to 50 later weeks, each from a different,
  later date. A week is chosen weekdays, or varied shifts of 1 to 7 days. Its dates are from 1950 to 2100.
- Steps and later weeks can be entered in any order.
- A clerk can record a contract for someone who is invited or disabled, and before the allowance is set.
- What's typed for a contract isn't stored on the device. Leaving the screen or reloading it always discards
  unsaved edits, so the page asks first.
- If another clerk saves a contract while one is editing it, they can't save until they've gone back to the
  form. That then has the other's changes, apart from parts that both changed. All its later weeks count as
  one part.
- My allowance on a date is the employer's that's in force, at the latest step that I've reached, times my
  days a week on that date, divided by five, and rounded up, to 366 at most. With no contract, it's the
  employer's without steps or scaling.
- A step is reached on the start date's day of the month or, if the month lacks it, on the next month's
  first. Before the start date, service is nil and the first working week applies.
- A sheet shows how today's allowance is worked out, and every version of the contract. Its next change is
  the first later date on which either figure differs, so one that rounds to the same days is passed over.
- A clerk's preview of a decision or a contract gives the net change in days' pay, and marks the regraded
  days that payroll has, even at no pay. A pay run that changes those marks makes the preview out of date.
  A contract's net change is above its regrades.
- A day before the start date is refused, and so is a start date after a reported day. Each refusal names
  the earliest such day.
- A stretch picks the contract's weekdays for each date, and Monday to Friday for varied shifts or no
  contract. Once the employee changes the ticks, those apply to the whole stretch. Its form starts empty
  at each visit, even after Back.
- A used day comes back on the same date a year later, as the same kind of day, since full-pay and
  half-pay days are counted apart. February 29 comes back on March 1.
- After a cut, a used day doesn't come back if later ones still fill the allowance on that date. The
  sheet says how many won't.
- The first allowance covers all earlier days too. It can be corrected for 30 days after it's set, in
  case of a slip, and that regrades even days that have been paid. Nobody can report until it's set.
- A report can go back three years, so that recent history can be entered. Only whole days are reported.
- A correction can also go back to the report's own first day, however old that is by now.
- Days that are picked but not sent aren't stored, so the page asks before a link or a reload discards them.
- Any day of the week can be reported, since people swap shifts. One that's outside the contract's weekdays
  is graded as usual, and is marked for the employee before sending, and in the clerk's queue and review.
- On a phone, each month in the year's calendar has weekday headings, and each sick day is at least 24
  pixels each way.
- The queue's button counts the routine reports in the whole queue, apart from the clerk's own, and isn't
  there if there are none. Its list has the earliest absence first, below the net change for them all.
- An employee's reports are judged in that order. One is listed only if it regrades nothing by itself, and
  nothing after their others that are listed before it, including those reports' own days. Its pay is what
  it gets after those. So of two that only regrade a day together, the later waits.
- A report with a day that was returned before is marked in the queue. Its review names those days, each
  with its latest reason, and a clerk can accept it by itself. A returned day that's withdrawn, or corrected
  away, shows nowhere unless it's reported again.
- An earlier report that goes on waiting doesn't hold back a later one that's routine.
- One confirmation accepts the whole list or, if that has changed meanwhile, none of it.
- A clerk picks the reason for a return from a list, and can't type one.
- A returned report keeps its dates until the employee corrects or withdraws it. Until then a clerk can
  accept it as it stands, from the employee's sheet, even if they're disabled. That's a decision like any
  other. A returned report isn't in the queue or its count, and can't be returned again.
- A lone clerk's own report waits for a second clerk, and their sheet says why.
- "Today" is the date in the employer's time zone, which is UTC until an admin sets it.
- People join by invitation, which can be withdrawn until they've joined. A clerk needs nobody's approval
  to invite an employee.
- My sheet lists the other clerks who can see it, and those who once could, each with their email address.
  Someone who is a clerk again is only in the first list.
- A former clerk is someone who had joined and could read sheets, until they were given another role or
  disabled. They're listed with the employer's date on the day when that last happened, latest first.
  Changing the role of someone who is already disabled doesn't list them, or move their date.
- An invited clerk is named among those who can see a sheet. Until they've joined, they don't count as
  someone who could decide its reports.
- Someone who is disabled keeps their sheet, and is still in pay runs.
- A pay run can be cut off at an earlier day. That holds back later new days, but never a correction.
- A run can't be recorded until the figures for the entered cut-off are on screen. The question names that
  cut-off, the numbers of new days and corrections, and the days' pay. If they change before the answer,
  nothing is recorded, and the clerk looks again.
- While the cut-off field has an impossible or unfinished date, the screen says so in place of the figures,
  and nothing can be recorded. An empty field means no earlier cut-off.
- A cut-off before the latest of any recorded run is refused, with that date. That date itself is always
  allowed, and takes today's place as the cut-off if a new time zone has moved today back before it.
- A clerk or an admin can correct anyone's name. An employee can't change their own. Everything but a
  signature and a recorded run shows today's name.
- A decision or a run from before names were saved with them keeps those that it showed at that upgrade.
- No mail is sent about absences.
