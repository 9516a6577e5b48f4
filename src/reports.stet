// What an employee does with their own reports.
import calls
import server/backend { Now, User }
import server/private_rows { Private }
import ../share/absence { Dates }
import ./access
import ./state { Report, State }

export mutation send(user: User, edit db: State, now: Now, dates: Dates) {
  earlier = access.own_reports(db, user)
  for _, report in earlier {
    if dates.first_where(date => report.dates.has(date)) is some(date) {
      fail calls.invalid("You've already reported {date}.")
    }
  }

  number = (earlier.keys().max() else 0) + 1
  db.reports.insert((user.id, number), Private(user.id, Report { dates, sent_at: now }))
}
