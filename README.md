# Rolling Sick Pay

An absence sheet that works out which sick days get full, half or no pay, by looking back a year from each day.

- **Employees** pick the days that they missed from a calendar. Their sheet shows their own allowance and its next change, what's left, why each day got its pay, when used days come back, and who can or once could read it.
- **Payroll clerks** accept or return each report, and first see what it would regrade. They can accept all the *routine* ones in one go, which regrade nothing and have no day that's outside the employee's weekdays or has ever been returned. They can undo a decision from the employee's sheet. They record each employee's *contract*, which has a start date and working weeks, and first see what that would regrade too. A *pay run* gathers the new days and the corrections since the last one, and downloads as CSV.
- **Admins** set the allowance, with its steps for length of service, and give out roles. They can't see anyone else's absences or contract.

NOTES.md has the rules.

## Starting it
This needs Stet, and Node 22.15 or later.

    ADMIN_EMAIL=you@example.com ADMIN_PASSWORD=a-long-password stet run --watch

Sign in at http://127.0.0.1:8081, set the allowance and the time zone, and invite a payroll clerk and some employees from People. Until mail is set up, each invitation's link is printed in the terminal.

A clerk records contracts from People, or from each employee's sheet. Someone with none gets the allowance without steps or scaling, and is marked in Sheets.

To bring in absences that you've already paid, record the contracts first, and then have people report them and accept them. Then record a first pay run that's cut off at your last payday, and don't pay it again. Everyone's history has to be in before that run.

To check a change, run `stet prove --thorough` and `stet test --thorough --scripts`. The tests need Python 3 and Chromium. slow/first_build.sh takes a few minutes more, and tries the first check and the first build of a clean checkout. slow/upgrade.py builds the last release that forgot returns, and upgrades its data.

## What's proved, and what's tested
The proofs cover the calculations and what's saved, and not the screens. That a screen asks for the right figures, draws them, and sends back the ones that it shows is only tested. So is that a run gets the cut-off that was entered and the figures in its question, and that no form comes back with a choice that nobody made.

**Proved of the grading,** in share/, for any dates, any allowance and any contract:
- An employee's allowance on a date starts from the employer's on that date, at the latest service step that they've reached. It's then scaled to their days a week and rounded up, to 366 at most. With no contract, there are no steps and no scaling.
- A step is reached on the start date's day of the month or, if the month lacks it, on the next month's first.
- Each date is graded once, in date order, by the allowance on it and the paid days in the year before it. Unpaid days play no part. Nor do later days, later allowances, or the order of the reports.
- No rolling year has more full-pay days, or more half-pay days, than the employee's highest allowance during it. A year runs from any day to the eve of its anniversary, such as January 1 to December 31.
- A used day stops counting on its anniversary, which for February 29 is March 1.

**Proved of a sheet's figures,** for any date before the year 9999:
- A sheet has just its employee's saved reports, the last version of their contract, the saved allowances and the server's date. Just its accepted days are graded.
- Each of its reports comes with the saved returns of its own days, and of no other.
- The allowance's next change is the first later date on which it's different, if there is one.
- The days allowed, used and left are right, and so are the days left on each date in the year ahead. The next sick day would get the pay that's given for it.
- Each day that's listed as coming back is a paid day that still counts. On its date, there's at least one day of that kind to use. That the list never promises more days than that date adds is only tested.
- Every paid day that still counts is listed, unless the allowance is cut before it comes back. After a cut, a day is only left out if it would free nothing. February 29 can also be left out if it and March 1 free just one day between them.
- A preview lists every day whose pay would change, once, and no other. That goes for accepting a report, returning an accepted one, and changing a contract.

These figures are only tested: the clerk's table of everyone, a preview's net change, a sheet's lists of pay runs and of contract versions, the days that a stretch picks, and the marks for days outside someone's weekdays. So is finding the days that payroll already has. Given those, it's proved that a preview marks just the regraded ones.

**Proved of a pay run's sums,** for one employee, given their graded days and what payroll has been sent:
- A run has every new day up to its cut-off and every correction, once each and nothing else. Each goes from what payroll last had to the day's pay.
- After a run, all the amounts that have been sent for a day add up to what it's owed, unless it's a new day after the cut-off.

That the server gives these sums the right days, for everyone, isn't proved, but is checked whenever a run is saved. The CSV file is only tested.

**Proved of choosing a cut-off:** a date is refused just when it's before a recorded run's cut-off, and the one that's used is never before that. Any other date up to today is used as the server receives it.

**Proved of saving a contract:** it only succeeds if the preview that's sent with it is what the server would show now. That preview's contract then becomes the employee's last version, and nothing else in the app's tables changes.

**Proved of accepting in one go.** The server picks each employee's routine reports, puts them in one list, and accepts that list when the clerk confirms.
- Each picked report is waiting, has no day that's outside its employee's weekdays or has a saved return, and would regrade nothing by itself. If an employee has any such report, at least one is picked.
- Accepting all of an employee's picked reports changes the pay of no day that's already accepted. Each new day gets the pay that was worked out for it.
- A confirmation only succeeds if it brings the digest of the list that the server would show now. Just that list's reports are then accepted and signed, and nothing else in the app's tables changes. Each was waiting, none has a day with a saved return, and none is the clerk's own.

A day whose report still stands returned can't also be on a waiting one, which is checked on every save. That the list has just the picked reports, once each and in order, is only tested. So the rule that only routine reports are accepted, with nothing regraded, rests on tests for that step. Also only tested are which further reports are picked after an employee's first, the list's counts of days, the button's number, and that any change to the list changes its digest.

**Proved of every request that changes the data,** in src/rules.stet:
- Only the employee says which days they missed, and never one that hasn't come.
- Only a clerk decides a report, and never their own. An accepted report can only be returned.
- A returned report is only corrected, withdrawn or accepted if each of its days is saved as returned, with its reason. No such day is ever removed.
- Only a clerk adds a version of a contract, and never their own. No version is edited, and none is removed unless its employee's name is too.
- Only a clerk records a pay run. Its saved rows are never edited or removed, and none is added later.
- A decision, a contract or a pay run is saved with the account of the clerk who made it, the name that they had then, and the time. A run is also saved with its employees' names.
- Older records were saved without names. No renaming changes the names that are used for them.
- Once someone is noted as a former clerk, that note is never removed.
- Only an admin sets the allowance, its steps or the time zone. No change of the employer's allowance regrades a day that has begun, and no change of time zone makes a day count as not begun. The exception is a correction to the first allowance in its first 30 days.

These trust the server's clock not to be set back. Working out today's date in a time zone is only tested, and so is counting those 30 days.

**Checked on every save,** and not proved:
- No date is on two of an employee's reports, or before their start date. Each report, return, contract or pay line is private to its own employee.
- A contract is only removed along with its account, which takes withdrawing an invitation.
- No day or correction goes to payroll twice. A run leaves payroll with just the accepted days, at their right pay, and holds back only new days after its cut-off.
- No correction goes to payroll ahead of the late day that caused it: the days that payroll has for someone in a run, graded by themselves, get just the pay that it has.
- Only a clerk or an admin changes a name or sets someone else's, and everyone on a report, a contract or a pay run keeps one.

**Privacy:** outside those rules, one function can look inside a saved report, return, contract or pay line, and it's proved to do so just for the row's employee or a clerk. That no reply gives an absence, a return or a contract away in some other way is only tested, by comparing all that a colleague, an admin and a former clerk are sent, with it and without it.

**Checked by the compiler:** nothing changes an email address or removes someone who has joined, and just one function gives roles, and one disables.

**Only tested:** that the screens and the file show a record's saved names, that each clerk who stops is noted and listed, that valid requests are accepted, that a decision or a run from an out-of-date screen is refused, that a refusal names the right day, that a review gives each returned day's latest reason and no other day is marked, the calendar's size and headings on a phone, invitations and accounts, and races, lost replies and crashes. src/model.tests plays generated histories on the server and on a plain model, src/clerks.tests compares the lists of clerks with who could really read a sheet, and test/large.py runs 200 employees through the built server, and then gives them the longest contracts. src/screens.tests follows each role's links to every screen, src/forms.tests leaves forms and comes back to them, and share/sheet.tests limits the work on a long history.

## Whom you have to trust
An admin chooses the clerks, and so could make a clerk's account for themselves. Each employee's sheet lists the present and former clerks, with their email addresses, since staff choose the names. Clerks who stopped before the app began to keep that list are unknown, and aren't on it. A clerk could invite a second account of their own, and decide its reports or record its contract. Admins can also demote or disable each other. A signature has the name that its clerk had at the time, which any clerk or admin could have set, even to a colleague's. Decisions and runs from before names were saved with them keep those that they showed at that upgrade. Whoever runs the server can read its data, which isn't encrypted, and its log, which shows when each account sent a report.

## Limits
- A used day counts as one, whatever working week it was taken in. So dropping days is a cut like any other: someone who used six full-pay days on five days a week, and is then allowed four on two days a week, has none left, and two of the six won't come back.
- A contract has one start date and no end date, so it can't show a break in service. Someone who rejoins can't be given a start date after a day that's still on one of their reports.
- A clerk's change to a contract can regrade days that were paid however long ago, so the next run can take that pay back.
- Correcting the first allowance in its 30 days regrades days that have been paid, so the next run can take that pay back. The admin gets a warning, but no figures.
- Nothing can mark a day as already paid. History that's entered after the first run is routine, and goes to payroll as new.
- Returns from before the app began to remember them only count if the report still stood returned at that upgrade. Earlier ones left no record, so those days can be routine.
- A returned day and its reason stay in the saved data for good, even once it's withdrawn.
- Accepting in one go can overtake an earlier report that goes on waiting, and doesn't mention it. Accepting that one later can regrade the others, even after they've been paid.
- Of two reports that only regrade a day together, the later waits, even if that day is on the earlier report and nothing is accepted yet.
- When two clerks edit a contract at once, all its later weeks count as one part. If both changed any, the second clerk is told to check, and their form then has just their own later weeks.
- A day that's picked while a report is being sent isn't in that report, though the preview shows it.
- If a report is corrected on two devices at once, the second is stopped once, but isn't shown the first's days. Its next press replaces them.
- Two employees with one name look the same in the queue, the routine list, a review, Sheets, a sheet and the contract screen, none of which has their email addresses.
- A pay run's long list of someone's days opens at its end.
- An invitation that the mail relay refuses still shows as invited. Only the server's log says that it failed.
- If the server's clock is set back a day, an admin can regrade a day that has been paid.
- Accepting in one go takes time with the square of each employee's waiting reports. It took 0.3 seconds for 200 people with 30 each, and 4 seconds for 10 people with 1,095 each, which is three years sent a day at a time. With 40 such people, the queue took 4 seconds to open, and the confirmation passed the server's limit of 10 seconds and accepted nothing. Everyone else's changes wait meanwhile, and the clerk is told to ask for less at once, which the screen can't do.
- An account's calls aren't limited, so a script can add about a gigabyte an hour to the log. `calls_per_tenant_per_second` in src/routes.stet would slow it down.

## Finding your way
Start with share/grading.stet, which the server and the page both use. In src/, state.stet has the saved data, rules.stet its rules, and access.stet who may see and do what. The screens are in site/src/.

The page uses Stet's look, data table, dialogs, menus, tabs, toasts, tooltips and icons. The calendars and the chart are drawn by hand, since this copy of Stet has no part for either. The year's calendar isn't a data table, as it has nothing to sort or filter, and mustn't turn into cards on a phone. There's no combobox, since the longest list to choose from has seven items. Steps and working weeks aren't sortable, since their months and dates put them in order.

## Putting it online
Stet's pages are experimental, and `stet doc KNOWN.pages` lists their known bugs.

For a hosting service, run `stet release --verify --target x86_64-linux-gnu` and then `stet deploy docker`, which adds a Dockerfile and out/backup. Ship everything in out/, and give it these settings. `stet doc DEPLOY BACKUPS` has the rest.
- HOST=0.0.0.0 serves other machines, and PORT is 8080 by default. HOSTS lists the names that people call it by, separated by commas, such as notes.example.com or a router's nas.lan or nas.fritz.box. The server refuses any other, apart from an address or a local name such as localhost.
- STET_BEHIND_PROXY=https says that a proxy in front of it handles TLS. With no proxy, as on a local network, set it to `none`. Passwords and cookies then travel unencrypted.
- DATA is the folder that it saves in, which has to be on a disk that lasts. After the first start, set DATA_THERE=1, so that it won't start empty if that disk is missing. Back it up with `out/backup --from FOLDER --to NEW_FOLDER`, and never with cp.
- ADMIN_EMAIL and ADMIN_PASSWORD add an admin. Use an address that's yours, since its mail can reset the password. If no admin can sign in, a new address adds another.
- SMTP is the mail relay's HOST:PORT, and SMTP_LOGIN is user:password@HOST if it needs a login. MAIL_FROM is the sender's address, and SITE_URL is where a mail's links lead.
