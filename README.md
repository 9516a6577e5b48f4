# Rolling Sick Pay

This is a web app that works out which sick days get full, half or no pay. An employer allows so many full-pay days, and then so many half-pay days, in any rolling year. The app grades each absent day by the paid days in the year before it, and tells payroll what to pay.

- **Employees** report the days that they missed, with no medical details. Their sheet shows what's left, why each day got its pay, and when used days come back.
- **Payroll clerks** accept or return each report, and first see which other days it would regrade. They can accept all the routine reports in one go. They also record each employee's contract, whose start date and working weeks affect the allowance. A pay run gathers the new days and the corrections since the last one into a CSV file.
- **Admins** set the allowance and give out roles. They can't see anyone else's absences or contract.

People join by invitation. The app only sends mail to invite someone or to reset a password. NOTES.md has the rules in full.

## Trying it
You need Stet, and Node 22.15 or later. Start the server from this folder. The first build takes a few minutes, and the data is saved in data/.

    ADMIN_EMAIL=you@example.com ADMIN_PASSWORD=a-long-password stet run

1. Open http://127.0.0.1:8080, and sign in with that address and password.
2. Under **Allowance**, enter 2 days at full pay and 2 at half pay, and press **Set the allowance**.
3. Under **People**, use **Invite someone** to invite Ann, at ann@example.com, as an employee. Then invite Pat, at pat@example.com, as a payroll clerk. Mail isn't set up yet, so each one's link is printed in the terminal.
4. Open Ann's link, set a password, press **Sign in with it**, and sign in as Ann.
5. Press **Report sick days**, and open **Off for longer, or a while ago?** Enter December 7 and December 11, 2026, and press **Add these days**. The page shows two days at full pay, two at half pay and one at no pay. Press **Send to payroll**.
6. Open Pat's link, and sign in as Pat in the same way. Under **To review**, choose Ann, and press **Accept**.
7. Under **Pay runs**, press **Record this pay run**, then **Record it**, and then **Download CSV**.

The file has a row for each day:

    Employee,Email,Date,Was,Now,Days' pay
    "Ann","ann@example.com","2026-12-07","","full","1.0"
    "Ann","ann@example.com","2026-12-08","","full","1.0"
    "Ann","ann@example.com","2026-12-09","","half","0.5"
    "Ann","ann@example.com","2026-12-10","","half","0.5"
    "Ann","ann@example.com","2026-12-11","","unpaid","0.0"

"Was" is empty for a new day. If a late report regrades one of these days, the next run has a row with its old pay, its new pay and the difference. A report can only go back three years, so after 2029, use a more recent week.

For real use, also set the time zone under Allowance, and have a clerk record each contract from People. Someone with no contract gets the allowance for a five-day week, with no steps for length of service, and is marked in Sheets.

To bring in absences that you've already paid, record the contracts first, and then have people report them and accept them. Then record a first pay run that's cut off at your last payday, and don't pay it again. Everyone's history has to be in before that run.

## What's proved, and what's only tested
The proofs cover the calculations and what's saved. They trust the server's clock not to be set back. These things are proved:
- Each accepted day is graded once, in date order, by that employee's allowance on it and the paid days in the year before it. No rolling year has more full-pay or half-pay days than their highest allowance during it.
- A sheet's days allowed, used and left are right, for any date before the year 9999. A preview of a decision or a contract lists just the days whose pay would change, and a contract is only saved with a preview that's up to date.
- Given an employee's graded days and what payroll has had, a run has each new day up to its cut-off and each correction, once, and nothing else.
- The reports that are picked as routine for an employee change the pay of no accepted day. A confirmation never accepts a day that's remembered as returned, and no remembered return is removed.
- Only the employee says which days they missed, and never one that hasn't come. Only another clerk decides a report or changes a contract, and only a clerk records a run. Each of those is signed, and a saved contract version or run is never edited.
- Only an admin sets the allowance, and that never regrades a day that has begun, apart from a correction to the first allowance in its first 30 days.
- Outside the rules that guard the data, only one function can look inside a saved report, return, contract or pay line, and it does so only for that employee or a clerk.

Some rules aren't proved, but are checked on every save. No date is on two of an employee's reports, or before their start date. A run leaves payroll with just the accepted days at their right pay, apart from new days after its cut-off, and no correction goes ahead of the late day that caused it.

Take everything else as only tested. That includes all that the screens show and send, the CSV file, accounts and invitations, today's date in a time zone, the count of those 30 days, and what happens in a race or a crash. It's also only tested that valid requests are accepted, that a decision or a run from an out-of-date screen is refused, that the routine list has just the picked reports, and that no reply gives an absence away in some other way.

## Whom you have to trust
An admin chooses the clerks, and so could make a clerk's account for themselves. Each employee's sheet lists the present and former clerks, with their email addresses, since staff choose the names. Clerks who stopped before the app began to keep that list are unknown, and aren't on it. A clerk could invite a second account of their own, and decide its reports or record its contract. Admins can also demote or disable each other. A signature has the name that its clerk had at the time, which any clerk or admin could have set, even to a colleague's. Decisions and runs from before names were saved with them keep those that they showed at that upgrade. Whoever runs the server can read its data, which isn't encrypted, and its log, which shows when each account sent a report.

## Limits
- A used day counts as one, whatever working week it was taken in. So dropping days is a cut like any other: someone who used six full-pay days on five days a week, and is then allowed four on two days a week, has none left, and two of the six won't come back.
- A contract has one start date and no end date, so it can't show a break in service. Someone who rejoins can't be given a start date after a day that's still on one of their reports.
- A clerk's change to a contract can regrade days that were paid however long ago, so the next run can take that pay back.
- Correcting the first allowance in its 30 days regrades days that have been paid, so the next run can take that pay back. The admin gets a warning, but no figures.
- Nothing can mark a day as already paid. History that's entered after the first run is routine, and goes to payroll as new.
- Returns from before the app began to remember them only count if the report still stood returned at that upgrade. Earlier ones left no record, so those days can be routine.
- A returned day and its reason stay in the saved data for good, even once it's withdrawn.
- Accepting in one go can overtake an earlier report that goes on waiting, and doesn't mention it. Accepting that one later can regrade the others, even after they've been paid.
- Of two reports that only regrade a day together, the later waits, even if that day is on the earlier report and nothing is accepted yet.
- When two clerks edit a contract at once, all its later weeks count as one part. If both changed any, the second clerk is told to check, and their form then has just their own later weeks.
- A day that's picked while a report is being sent isn't in that report, though the preview shows it.
- If a report is corrected on two devices at once, the second is stopped once, but isn't shown the first's days. Its next press replaces them.
- Two employees with one name look the same in the queue, the routine list, a review, Sheets, a sheet and the contract screen, none of which has their email addresses.
- A pay run's long list of someone's days opens at its end.
- An invitation that the mail relay refuses still shows as invited. Only the server's log says that it failed.
- If the server's clock is set back a day, an admin can regrade a day that has been paid.
- Accepting in one go takes time with the square of each employee's waiting reports. It took 0.3 seconds for 200 people with 30 each, and 4 seconds for 10 people with 1,095 each, which is three years sent a day at a time. With 40 such people, the queue took 4 seconds to open, and the confirmation passed the server's limit of 10 seconds and accepted nothing. Everyone else's changes wait meanwhile, and the clerk is told to ask for less at once, which the screen can't do.
- An account's calls aren't limited, so a script can add about a gigabyte an hour to the log. `calls_per_tenant_per_second` in src/routes.stet would slow it down.

## Working on it
Start with share/grading.stet, which the server and the page both use. In src/, state.stet has the saved data, rules.stet and rules/ have its rules, and access.stet says who may see and do what. The screens are in site/src/. Each proved rule is a `claim` or a `proved require` beside its code, and src/model.tests compares the server with a plain model.

`stet run --watch` rebuilds the app as you edit, and serves it at http://127.0.0.1:8081. To check a change, run `stet prove --thorough` and `stet test --thorough --scripts`, which needs Python 3 and Chromium. Then run the two scripts in slow/, which build a clean checkout and upgrade an older release's data.

The page uses Stet's look, data table, dialogs, menus, tabs, toasts, tooltips and icons. The calendars and the chart are drawn by hand, since this copy of Stet has no part for either. The year's calendar isn't a data table, as it has nothing to sort or filter, and mustn't turn into cards on a phone. There's no combobox, since the longest list to choose from has seven items. Steps and working weeks aren't sortable, since their months and dates put them in order.

## Putting it online
Stet's web pages are experimental, and so is `stet deploy`.

For a hosting service, run `stet release --verify --target x86_64-linux-gnu` and then `stet deploy docker`, which adds a Dockerfile and out/backup. Ship everything in out/, and give it these settings.
- HOST=0.0.0.0 serves other machines, and PORT is 8080 by default. HOSTS lists the names that people call it by, separated by commas, such as notes.example.com or a router's nas.lan or nas.fritz.box. The server refuses any other, apart from an address or a local name such as localhost.
- STET_BEHIND_PROXY=https says that a proxy in front of it handles TLS. With no proxy, as on a local network, set it to `none`. Passwords and cookies then travel unencrypted.
- DATA is the folder that it saves in, which has to be on a disk that lasts. After the first start, set DATA_THERE=1, so that it won't start empty if that disk is missing. Back it up with `out/backup --from FOLDER --to NEW_FOLDER`, and never with cp.
- ADMIN_EMAIL and ADMIN_PASSWORD add an admin. Use an address that's yours, since its mail can reset the password. If no admin can sign in, a new address adds another.
- SMTP is the mail relay's HOST:PORT, and SMTP_LOGIN is user:password@HOST if it needs a login. MAIL_FROM is the sender's address, and SITE_URL is where a mail's links lead.
