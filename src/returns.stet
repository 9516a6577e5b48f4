// A returned report holds its own reason. This saves that by day, once the report moves on.
import server/backend { User }
import server/private_rows { Private }
import ./access
import ./state { PastReturns, State }

// Call this before a report is replaced or removed.
pub fn keep(user: User, edit db: State, employee_id: Str, number: Int) {
  report = access.report(db, user, employee_id, number)
  :returned(reason) = report.status else return
  var reasons = access.past_returns(db, user, employee_id)
  spec earlier = reasons
  for done, date in report.dates {
    invariant every i in 0..done { reasons.get(report.dates[i]) == reason }
    invariant every other, _ in earlier { reasons.has(other) }

    reasons[date] = reason
  }

  db.past_returns.put(employee_id, Private(employee_id, PastReturns { reasons }))
}
