// What an employee does with their own reports.
import calls { Seen }
import zone
import server/backend { Now, User }
import server/private_rows { Private }
import ../share/absence { Dates, earliest_reportable }
import ../share/sheet { Report }
import ./access
import ./allowance
import ./sheets
import ./state { State }

export mutation send(user: User, edit db: State, now: Now, dates: Dates) {
  if db.first_allowance is none { fail allowance.not_set() }
  number = (access.reports(db, user, user.id).keys().max() else 0) + 1
  check_dates(user, db, now, number, dates)
  db.reports.insert((user.id, number), Private(user.id, state.Report { dates, sent_at: now }))
}

// Replaces the dates of a report that's waiting or has been returned, and sends it again.
export mutation correct(user: User, edit db: State, now: Now, seen: Seen<Report>, dates: Dates) {
  check_changeable(user, db, seen)
  number = seen.value.number
  check_dates(user, db, now, number, dates)
  db.reports.put((user.id, number), Private(user.id, state.Report { dates, sent_at: now }))
}

export mutation withdraw(user: User, edit db: State, seen: Seen<Report>) {
  check_changeable(user, db, seen)
  db.reports.remove((user.id, seen.value.number))
}

fn check_changeable(user: User, db: State, seen: Seen<Report>) {
  number = seen.value.number
  saved = access.report(db, user, user.id, number)
  if saved.status is :accepted {
    fail calls.invalid("That report has been accepted. To change it, ask payroll to return it.")
  }

  seen.check_unchanged(sheets.shown(db, number, saved))
}

// Fails unless the user's report with this number may have these dates.
fn check_dates(user: User, db: State, now: Moment, number: Int, dates: Dates) {
  today = db.today(now)
  if dates.any(date => date > today) {
    fail calls.invalid("You can't report a day that hasn't come yet.")
  }

  if dates[0] < earliest_reportable(today) {
    fail calls.invalid("A report can only go back three years.")
  }

  for other_number, other in access.reports(db, user, user.id) {
    if other_number != number and dates.first_where(date => other.dates.has(date)) is some(date) {
      fail calls.invalid(
        "{zone.format("%B %-d, %Y", date.start_of_day())} is already on one of your reports."
      )
    }
  }
}
