# Notes

## Rules that must always hold

### Who may see and do what
- An **employee** reports their own sick days, corrects or withdraws a report that isn't accepted, and
  sees their own sheet. Clerks and admins are employees too.
- A **payroll clerk** sees everyone's sheet, records pay runs, and invites and disables employees. Only a
  clerk accepts or returns a report, or changes a contract, and never their own.
- An **admin** acts for the employer. They set the allowance and the time zone, and give out roles.
- Only I and the clerks can see my absences or my contract, or ever learn of a return. An admin can't, and
  nor can a colleague or a visitor.
- Nobody who has been able to read my sheet can be taken off its lists of present and former clerks.
- A clerk's decision, or their change to a contract, does just what they were shown, even to paid days. If
  that has changed meanwhile, nothing is saved, and they look again.
- Leaving a form and coming back never puts a choice in it that nobody made.

### Names
- A decision, a contract or a pay run is signed by the clerk who made it, with the time and the name that
  they had then, and a run also keeps its employees' names. No renaming changes those, and everything else
  shows today's name.
- A clerk or an admin can correct anyone's name, and an employee can't change their own. Everyone on a report,
  a contract or a pay run keeps one, since sheets and pay runs find them by it.

### Reports
- Nobody else can report a day for me, or change the days that I reported.
- A report holds whole days and nothing else, and a clerk picks the reason for a return from a list. So
  there's nowhere to put a medical detail.
- No date is on two of my reports, and nobody reports a day that hasn't come yet.
- No day on any of my reports is before my start date, whether it's waiting, accepted or returned. A report
  or a start date that would break this is refused, with the earliest such day.
- An accepted report stays as it is, unless a clerk returns it.
- A day that a clerk has returned for me is never accepted in one go, whatever the reason was, and however
  it's reported again. Its report is marked in the queue, and the review names each such day with its latest
  reason, so that a clerk can accept it by itself. A returned day that's withdrawn, or corrected away, shows
  nowhere unless it's reported again.

### Accepting in one go
- Only routine reports are accepted this way. Those are waiting, would regrade nothing, and have no day
  outside the employee's weekdays. They can be at any pay, even none.
- One confirmation accepts the whole list or, if that has changed meanwhile, none of it. It never changes the
  pay of a day that's already accepted, and each report gets the pay that was listed for it.
- Each is then an accepted report like any other. It's signed, goes to payroll once, and can be returned by
  itself.

### Contracts
- Each version is kept, and nobody can alter it. A contract is only removed along with its invitation.

### Grading
- Each day is graded by that employee's own allowance on that date. It gets full pay if the year before it
  has fewer full-pay days than the allowance. Failing that, it gets half pay if that year has fewer half-pay
  days than the allowance. Otherwise it's unpaid.
- No rolling year has more full-pay days, or more half-pay days, than the highest allowance that the
  employee had during it.
- Days are graded in date order, whatever order they were reported in, and no date counts twice.
- Unpaid days use up no allowance, and nor do days that aren't accepted.
- A sheet lists every used day that will come back.
- A change of the employer's allowance, with its steps, is only scheduled or canceled before its day has
  begun, so it never regrades today or a day that has passed. A day that has begun stays begun, even if a
  new time zone moves the date back. The one exception is that the first allowance can be corrected for 30
  days after it's set.

### Pay runs
- A run is recorded only with the cut-off that the clerk entered, and the figures that they confirmed. So it
  can't be recorded until that cut-off's figures are on screen, or while the field has an impossible or
  unfinished date, which the screen then says in their place. The question names the cut-off, the numbers of
  new days and corrections, and the days' pay. If those change before the answer, the clerk looks again.
- Each accepted day goes to payroll once. If it's regraded or taken back later, that goes once too.
- A run leaves payroll with just the accepted days, at their right pay. Its cut-off holds back later new
  days, but never a correction.
- A correction never goes to payroll ahead of the late day that caused it.
- Nothing that's done later changes what a recorded run shows, on its screen, in the list of runs or in its
  file.

## Other rules

### People
- An invitation can be withdrawn until its person has joined.
- Someone who is disabled keeps their sheet, and is still in pay runs.
- My sheet names an invited clerk among those who can see it. Until they've joined, they don't count as
  someone who could decide its reports. If nobody could, as for a lone clerk's own, the sheet says why they wait.
- A former clerk is someone who had joined and could read sheets, until they were given another role or
  disabled. They're listed with the employer's date on the day when that last happened, latest first, unless
  they're a clerk again. Changing the role of someone who is already disabled doesn't list them, or move
  their date.

### The allowance
- "Today" is the date in the employer's time zone, which is UTC until an admin sets it.
- The first allowance covers all earlier days too. Nobody can report until it's set.
- The employer's allowance is for a five-day week, from the first day of service. It has up to ten steps, in
  any order, each from a different number of months' service, 1 to 600. A step may give fewer days than the
  one before.
- My allowance on a date is the employer's that's in force, at the latest step that I've reached, times my
  days a week on that date, divided by five, and rounded up, to 366 at most. With no contract, it's the
  employer's without steps or scaling.
- A step is reached on the start date's day of the month or, if the month lacks it, on the next month's
  first. Before the start date, service is nil and the first working week applies.

### Contracts
- A contract has a start date, a working week from then, and up to 50 later weeks, in any order, each from a
  different, later date. A week is chosen weekdays, or varied shifts of 1 to 7 days. Its dates are from 1950
  to 2100.
- A clerk can record a contract for someone who is invited or disabled, and before the allowance is set.
- If another clerk saves a contract while one is editing it, they can't save until they've gone back to the
  form. That then has the other's changes, apart from parts that both changed.

### Sheets
- A sheet shows how today's allowance is worked out, and every version of the contract. Its next change is
  the first later date on which either figure differs, so one that rounds to the same days is passed over.
- A used day comes back on the same date a year later, as the same kind of day, and February 29 comes back
  on March 1. After a cut, a day doesn't come back if later ones still fill the allowance on that date, and
  the sheet says how many won't.
- On a phone, each month in the year's calendar has weekday headings, and each sick day is at least 24
  pixels each way.

### Reporting
- A report can go back three years, so that recent history can be entered. A correction can also go back to
  the report's own first day, however old that is by now.
- Any day of the week can be reported, since people swap shifts. One that's outside the contract's weekdays
  is graded as usual, and is marked for the employee before sending, and in the clerk's queue and review.
- A stretch picks the contract's weekdays for each date, and Monday to Friday for varied shifts or no
  contract. Once the employee changes the ticks, those apply to the whole stretch. Its form starts empty
  at each visit, even after Back.
- Days that are picked but not sent, and unsaved edits to a contract, aren't stored on the device. Leaving
  the screen or reloading it discards them, so the page asks first.

### Deciding
- A clerk's preview of a decision or a contract gives the net change in days' pay, and marks the regraded
  days that payroll has, even at no pay. A pay run that changes those marks makes the preview out of date.
  A contract's net change is above its regrades.
- A returned report keeps its dates until the employee corrects or withdraws it. Until then a clerk can
  accept it as it stands, from the employee's sheet, even if they're disabled. It isn't in the queue or its
  count, and can't be returned again.
- The queue's button counts the routine reports in the whole queue, apart from the clerk's own, and isn't
  there if there are none. Its list has the earliest absence first, below the net change for them all.
- An employee's reports are judged in that order. One is listed only if it regrades nothing by itself, and
  nothing after their others that are listed before it, including those reports' own days. Its pay is what
  it gets after those.

### Cut-offs
- An empty cut-off, or one that hasn't come yet, means today, and the question names today. One before the
  latest of any recorded run is refused, with that date. That date itself is always allowed, and takes
  today's place if a new time zone has moved today back before it.
