// A returned report holds its own reason. This saves that by day, once the report moves on.
import time { Date }
import server/backend { User }
import server/private_rows { Private }
import ../share/absence { Reason }
import ./access
import ./state { PastReturns, State }

// Call this before a report is replaced or removed.
pub fn keep(user: User, edit db: State, employee_id: Str, number: Int) {
  report = access.report(db, user, employee_id, number)
  :returned(reason) = report.status else return
  reasons = with_reason(access.past_returns(db, user, employee_id), report.dates, reason)
  db.past_returns.put(employee_id, Private(employee_id, PastReturns { reasons }))
}

fn with_reason(earlier: Map<Date, Reason>, dates: [Date], reason: Reason) -> Map<Date, Reason> {
  claim every date in dates { result.get(date) == reason }
  claim every date, _ in earlier { result.has(date) }

  var reasons = earlier
  for done, date in dates {
    invariant every i in 0..done { reasons.get(dates[i]) == reason }
    invariant every other, _ in earlier { reasons.has(other) }

    reasons[date] = reason
  }

  reasons
}
