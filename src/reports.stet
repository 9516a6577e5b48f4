// What an employee does with their own reports.
import calls { Seen }
import time { Date }
import server/backend { Now, User }
import server/private_rows { Private }
import ../share/absence { Dates, earliest_reportable }
import ../share/sheet { Report, current_contract }
import ./access
import ./allowance
import ./returns
import ./sheets
import ./state { SavedReport, State }
import ./wording { long_date }

export mutation send(user: User, edit db: State, now: Now, dates: Dates) {
  if db.first_allowance is none { fail allowance.not_set() }
  number = (access.reports(db, user, user.id).keys().max() else 0) + 1
  check_started(user, db, dates)
  check_in_range(dates, db.today(now), [])
  check_unreported(user, db, number, dates)
  db.reports.insert((user.id, number), Private(user.id, SavedReport { dates, sent_at: now }))
}

// Replaces the dates of a report that's waiting or has been returned, and sends it again.
export mutation correct(user: User, edit db: State, now: Now, seen: Seen<Report>, dates: Dates) {
  check_changeable(user, db, seen)  // After this, `seen` is known to be the saved report.
  number = seen.value.number
  check_started(user, db, dates)
  check_in_range(dates, db.today(now), seen.value.dates)
  check_unreported(user, db, number, dates)
  returns.keep(user, edit db, user.id, number)
  db.reports.put((user.id, number), Private(user.id, SavedReport { dates, sent_at: now }))
}

export mutation withdraw(user: User, edit db: State, seen: Seen<Report>) {
  check_changeable(user, db, seen)
  returns.keep(user, edit db, user.id, seen.value.number)
  db.reports.remove((user.id, seen.value.number))
}

fn check_changeable(user: User, db: State, seen: Seen<Report>) {
  report = sheets.report_of(db, user, user.id, seen.value.number)
  if report.status is :accepted {
    fail calls.invalid("That report has been accepted. To change it, ask payroll to return it.")
  }

  seen.check_unchanged(report)
}

fn check_started(user: User, db: State, dates: Dates) {
  contract = current_contract(sheets.versions_of(db, user, user.id)) else return
  if contract.first_too_early(dates) is some(date) {
    fail calls.invalid("{long_date(date)} is before your start date, {long_date(contract.starts)}.")
  }
}

fn check_in_range(dates: Dates, today: Date, replaced: [Date]) {
  if dates[dates.size - 1] > today {
    fail calls.invalid("You can't report a day that hasn't come yet.")
  }

  if dates[0] < earliest_reportable(today, replaced) {
    fail calls.invalid("A report can only go back three years.")
  }
}

// The report with this number is the one being saved, so its own dates are free.
fn check_unreported(user: User, db: State, number: Int, dates: Dates) {
  for other_number, other in access.reports(db, user, user.id) {
    if other_number != number and dates.first_where(date => other.dates.has(date)) is some(date) {
      fail calls.invalid("{long_date(date)} is already on one of your reports.")
    }
  }
}
