// Who may see and do what. Queries and mutations get private rows from these functions, and don't
// test the user themselves.
import server/backend { User }
import server/private_rows { Private }
import ./state { Report, State }

// Returns none if the user may not see this row.
pub fn open<T>(user: User, stored: Private<T>) -> read T? {
  from stored

  claim (result is not none) == (stored.owner == user.id)

  stored.read(private_rows.read_as(user.id))
}

// The user's own reports by number, oldest first.
pub fn own_reports(db: State, user: User) -> Map<Int, Report> {
  var found = Map<Int, Report>()
  for row in db.reports.all().under(user.id) {
    if open(user, row.value()) is some(report) { found[row.key().1] = report }
  }

  found
}
