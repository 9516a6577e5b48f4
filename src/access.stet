// Who may see and do what. Queries and mutations get private rows from these functions, and don't
// test the user themselves.
import calls
import time { Date }
import server/backend { Staff, User }
import server/members { Member }
import server/private_rows { Private }
import server/store
import ../share/absence { Reason }
import ./roles { Role }
import ./state { PayLine, SavedReport, SavedVersion, State }

// `invite` also covers listing, renaming and disabling people, and withdrawing an invitation.
pub type Duty = payroll | set_policy | invite | give_roles

// The server goes by this, and so do the page's buttons.
table has_duty(role: Role, duty: Duty) -> Bool {
  :clerk | :payroll or :invite                   => true
  :admin | :set_policy or :invite or :give_roles => true
  _      | _                                     => false
}

// The library only changes an account for `Staff`, so these two are no use to a lower rank.
claim every role: Role {
  if has_duty(role, :invite) or has_duty(role, :give_roles) { role.rank() >= Role.clerk.rank() }
}

table refusal(duty: Duty) -> Literal {
  :payroll    => "Only a payroll clerk can do that."
  :set_policy => "Only an admin can do that."
  :invite     => "You don't have permission to do that."  // `Staff` refuses in these words too.
  :give_roles => "You aren't allowed to do that."
}

pub fn may(user: User, duty: Duty) -> Bool {
  claim if duty is :payroll { result == (user.role == Role.clerk.rank()) }

  Role.all.any(role => role.rank() == user.role and has_duty(role, duty))
}

pub fn permit(user: User, duty: Duty) {
  if not may(user, duty) { fail calls.forbidden(refusal(duty)) }
}

pub fn permit_staff(staff: Staff, duty: Duty) { permit(User.of_staff(staff), duty) }

// Whether to offer a change to this account. It's `members.as_staff` that enforces these ranks.
pub fn may_change_account(staff: Staff, member: Member) -> Bool {
  member.role < staff.role
    or (member.role == staff.role and staff.role >= Role.admin.rank() and member.id != staff.id)
}

fn may_see(user: User, employee_id: Str) -> Bool { user.id == employee_id or may(user, :payroll) }

// Returns none if the user may not see this row.
pub fn open<T>(user: User, stored: Private<T>) -> read T? {
  from stored

  claim (result is not none) == (stored.owner == user.id or user.role == Role.clerk.rank())

  if may_see(user, stored.owner) { stored.read(private_rows.read_as(stored.owner)) } else { none }
}

// An employee's reports by number, oldest first.
pub fn reports(db: State, user: User, employee_id: Str) -> Map<Int, SavedReport> {
  if not db.names.has(employee_id) { fail calls.not_found() }
  rows_of(db.reports, user, employee_id)
}

pub fn past_returns(db: State, user: User, employee_id: Str) -> Map<Date, Reason> {
  claim if succeeds {
    every date: Date {
      result.get(date) == saved_return(db, user, employee_id, date)
    }
  }

  if not may_see(user, employee_id) { fail calls.not_found() }
  stored = db.past_returns.get(employee_id) else return Map()
  open(user, stored)?.reasons else panic("a row is owned by its employee")
}

pub spec fn saved_return(db: State, user: User, employee_id: Str, date: Date) -> Reason? {
  open(user, try db.past_returns.row(employee_id))?.reasons.get(date)
}

// An employee's part of each pay run, oldest first.
pub fn pay_lines(db: State, user: User, employee_id: Str) -> Map<Int, PayLine> {
  rows_of(db.pay_lines, user, employee_id)
}

// The versions of an employee's contract by number, oldest first.
pub fn contract(db: State, user: User, employee_id: Str) -> Map<Int, SavedVersion> {
  if not db.names.has(employee_id) { fail calls.not_found() }
  rows_of(db.contracts, user, employee_id)
}

fn rows_of<T: store.Row + Copy + Owned + Equal>(
  rows: store.Table<(Text, Int), Private<T>>,
  user: User,
  employee_id: Str,
) -> Map<Int, T> {
  claim succeeds == (user.id == employee_id or user.role == Role.clerk.rank())
  claim if succeeds {
    every number: Int {
      result.has(number) == (rows.row((employee_id, number)) is not none)
        and result.get(number) == saved_row(rows, user, employee_id, number)
    }
  }

  if not may_see(user, employee_id) { fail calls.not_found() }

  var found = Map<Int, T>()
  for row in rows.all().under(employee_id) {
    invariant every number: Int {
      is_done = rows.row((employee_id, number)) is not none
        and not _rest.rows_left().has((employee_id, number))
      found.has(number) == is_done
        and (not is_done or found.get(number) == saved_row(rows, user, employee_id, number))
    }

    found[row.key().1] = open(user, row.value()) else panic("a row is owned by its employee")
  }

  found
}

pub spec fn saved_row<T: store.Row + Copy + Owned>(
  rows: store.Table<(Text, Int), Private<T>>,
  user: User,
  employee_id: Str,
  number: Int,
) -> T? {
  open(user, try rows.row((employee_id, number)))
}

pub fn report(db: State, user: User, employee_id: Str, number: Int) -> SavedReport {
  if not may_see(user, employee_id) { fail calls.not_found() }
  stored = db.reports.get((employee_id, number))
    else fail calls.not_found("That report has been withdrawn.")
  open(user, stored) else panic("a report is owned by its employee")
}

pub fn may_decide(user: User, employee_id: Str) -> Bool {
  may(user, :payroll) and user.id != employee_id
}

pub fn report_to_decide(db: State, user: User, employee_id: Str, number: Int) -> SavedReport {
  permit(user, :payroll)
  if not may_decide(user, employee_id) {
    fail calls.forbidden("Another clerk has to decide your own report.")
  }

  report(db, user, employee_id, number)
}

pub fn contract_to_change(db: State, user: User, employee_id: Str) -> Map<Int, SavedVersion> {
  permit(user, :payroll)
  if not may_decide(user, employee_id) {
    fail calls.forbidden("Another clerk has to record your own contract.")
  }

  contract(db, user, employee_id)
}
