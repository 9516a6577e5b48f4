# Notes

## Open questions
1. **Does a full-pay day come back as a full-pay day?** We say yes, and count the two kinds apart, so
   that no rolling year has too many of either. Some schemes add all paid days together. There, someone
   can stay on half pay though they've had no full-pay day for a year.
2. **Who decides a clerk's own report?** We say another clerk. With only one, it waits, and their
   sheet says why.
3. **May a clerk report for someone who is too ill to?** We say no, as the brief has employees report.
4. **Is the allowance the same for everyone?** We say yes. It doesn't depend on hours or length of service.

Each of the rest can do harm today, so please settle them before a release.

5. **May an admin be trusted not to make themselves a clerk's account?** We say yes. With one, they can
   read every absence and then demote it, and only the server's log shows that. Each sheet could list
   everyone who has ever been a clerk, or a new clerk could need a second person's approval.
6. **May a clerk add employees alone?** We say yes. So a clerk can invite a second address of their own,
   under their own name, and accept its reports. Only the email address tells the two apart. Inviting
   could be left to admins.
7. **Should a record keep the names that it was made with?** We show today's names. So a clerk who takes
   a colleague's name makes their decisions look like the colleague's, and renaming an employee changes
   an old pay run's file. Names could be saved with each decision and run.
8. **May the first allowance be corrected after days have been paid by it?** We say yes, for 30 days. An
   admin who sets it to 0 makes the next run take back all that pay. It could be fixed at the first pay
   run, though that would tell the admin that someone had been sick.
9. **Should a deduction wait for the late day that caused it?** We say no. If a run is cut off before that
   day, it takes half a day's pay back and doesn't yet pay the new day. A cut-off before the last run's
   could be refused.
10. **May a clerk undo a return?** We say no. Returning a paid report takes its pay back in the next run,
    unless it's sent and accepted again first, and someone who has been disabled can't send it.
11. **May whoever runs the server be trusted?** We say yes. They can read its data, and its log shows who
    sent a report and when. If its clock goes back a day, an admin can regrade a day that has been paid.
    Otherwise it needs encrypted data, a quieter log and a saved record of the latest date.
12. **Should one account's calls be limited?** They aren't. An employee's script can add about a gigabyte
    an hour to the log. `calls_per_tenant_per_second` in src/routes.stet would slow it down.

## Rules that must always hold

### Who may see and do what
- An **employee** reports their own sick days, corrects or withdraws a report that isn't accepted, and
  sees their own sheet. Clerks and admins are employees too.
- A **payroll clerk** sees everyone's sheet, accepts or returns reports, records pay runs, and invites
  and disables employees.
- An **admin** acts for the employer. They set the allowance and the time zone, and give out roles.
- Only I and the clerks can see my absences. An admin can't, and nor can a colleague or a visitor.
- Nobody else can report a day for me, or change the days that I reported.
- Only a clerk accepts or returns a report, and never their own.
- A decision or a pay run is signed by the clerk who made it, with the time.
- Everyone on a report or a pay run keeps a name, since sheets and pay runs find them by it.

### Reports
- A report holds dates and nothing else, so there's nowhere to put a medical detail.
- No date is on two of my reports.
- Nobody reports a day that hasn't come yet.
- An accepted report stays as it is, unless a clerk returns it.
- A clerk's decision does just what they were shown. If that has changed meanwhile, they look again.

### Grading
- A day gets full pay if the year before it has fewer full-pay days than the allowance. Failing that, it
  gets half pay if that year has fewer half-pay days than the allowance. Otherwise it's unpaid.
- No rolling year has more full-pay days, or more half-pay days, than the employer allows.
- Days are graded in date order, whatever order they were reported in.
- No date counts twice.
- Unpaid days use up no allowance, and nor do days that aren't accepted.
- A change of allowance is only scheduled or canceled before its day has begun, so it never regrades
  today or a day that has passed. A day that has begun stays begun, even if a new time zone moves the
  date back. The one exception is an early correction of the first allowance (below).

### Pay runs
- Each accepted day goes to payroll once. If it's regraded or taken back later, that goes once too.
- A pay run leaves payroll with just the accepted days, at their right pay, apart from new days after its cut-off.
- A recorded pay run never changes.

## Other rules
- A used day comes back on the same date a year later. February 29 comes back on March 1.
- After a cut, a used day doesn't come back if later ones still fill the allowance on that date. The
  sheet says how many won't.
- Each day is graded by the allowance that was in force on it.
- The first allowance covers all earlier days too. It can be corrected for 30 days after it's set, in
  case of a slip, and that does regrade. Nobody can report until it's set.
- A report can go back three years, so that recent history can be entered. Only whole days are reported.
- A correction can also go back to the report's own first day, however old that is by now.
- Days that are picked but not sent aren't stored, so the page asks before a link or a reload discards them.
- Any day of the week can be reported, since people work shifts. The clerk checks that it was a working day.
- A clerk picks the reason for a return from a list, and can't type one.
- A returned report keeps its dates until the employee corrects or withdraws it.
- "Today" is the date in the employer's time zone, which is UTC until an admin sets it.
- People join by invitation, which can be withdrawn until they've joined.
- An invited clerk is named among those who can see a sheet. Until they've joined, they don't count as
  someone who could decide its reports.
- Someone who is disabled keeps their sheet, and is still in pay runs.
- A pay run can be cut off at an earlier day. That holds back later new days, but never a correction.
- A clerk or an admin can correct anyone's name. An employee can't change their own.
- No mail is sent about absences.
