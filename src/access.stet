// Who may see and do what. Queries and mutations get private rows from these functions, and don't
// test the user themselves.
import calls
import server/backend { User }
import server/private_rows { Private }
import ./roles { Role }
import ./state { Report, State }

pub type Duty = payroll | set_policy | invite | give_roles

table has_duty(role: Role, duty: Duty) -> Bool {
  :clerk | :payroll or :invite                   => true
  :admin | :set_policy or :invite or :give_roles => true
  _      | _                                     => false
}

table refusal(duty: Duty) -> Literal {
  :payroll                   => "Only a payroll clerk can do that."
  :invite                    => "Only a payroll clerk or an admin can do that."
  :set_policy or :give_roles => "Only an admin can do that."
}

pub fn may(user: User, duty: Duty) -> Bool {
  claim if duty is :payroll { result == (user.role == Role.clerk.rank()) }

  Role.all.any(role => role.rank() == user.role and has_duty(role, duty))
}

pub fn permit(user: User, duty: Duty) {
  if not may(user, duty) { fail calls.forbidden(refusal(duty)) }
}

// Returns none if the user may not see this row.
pub fn open<T>(user: User, stored: Private<T>) -> read T? {
  from stored

  claim (result is not none) == (stored.owner == user.id)

  stored.read(private_rows.read_as(user.id))
}

// The user's own reports by number, oldest first.
pub fn own_reports(db: State, user: User) -> Map<Int, Report> {
  var found = Map<Int, Report>()
  for row in db.reports.all().under(user.id) {
    if open(user, row.value()) is some(report) { found[row.key().1] = report }
  }

  found
}
