// Puts an employee's sheet together.
import time { Date }
import server/backend { Now, User }
import ../share/absence { Reason }
import ../share/contract { Contract }
import ../share/entitlement { Entitlement }
import ../share/sheet { Payment, Report, Sheet, Signed, Version }
import ./access
import ./account
import ./allowance
import ./state { PayLine, Signature, State }

// This is none until the allowance has been set.
export query mine(user: User, db: State, now: Now) -> Sheet? {
  if db.first_allowance is none { none } else { sheet_of(db, user, user.id, now) }
}

export query of_employee(user: User, db: State, now: Now, employee_id: Text) -> Sheet {
  sheet_of(db, user, employee_id, now)
}

pub fn all_sheets(db: State, user: User, now: Moment) -> List<Sheet> {
  access.permit(user, :payroll)
  if db.first_allowance is none { return [] }
  db.names.all().keys().map(employee_id => sheet_of(db, user, employee_id, now))
}

pub fn sheet_of(db: State, user: User, employee_id: Str, now: Moment) -> Sheet {
  claim if succeeds { user.id == employee_id or access.may(user, :payroll) }
  claim if succeeds {
    result.employee_id == employee_id
      and db.policy() == result.entitlement.policy
      and result.today == db.today(now)
  }

  // It has each of this employee's saved reports, and no other.
  claim if succeeds {
    every report in result.reports {
      access.saved_row(db.reports, user, employee_id, report.number) is some(row)
        and row.dates == report.dates
        and row.status == report.status
    }
  }

  claim if succeeds {
    every number: Int {
      db.reports.row((employee_id, number)) is none
        or any report in result.reports { report.number == number }
    }
  }

  claim if succeeds {
    is_latest(result.entitlement.contract, db, user, employee_id)
  }

  saved = access.reports(db, user, employee_id)
  past_returns = access.past_returns(db, user, employee_id)
  versions = versions_of(db, user, employee_id)
  Sheet {
    employee_id,
    name: account.name_of(db, employee_id),
    today: db.today(now),
    entitlement: Entitlement {
      policy: db.policy() else fail allowance.not_set(),
      contract: versions.max_by(version => version.number)?.contract,
    },
    versions,
    reports: saved.map((number, report) => shown(db, number, report, past_returns)),
    payments: access.pay_lines(db, user, employee_id).map((run, line) => payment(db, run, line)),
  }
}

// This is the contract in the employee's last saved version, and is none only if they have none.
pub spec fn is_latest(contract: Contract?, db: State, user: User, employee_id: Str) -> Bool {
  if contract is none {
    return every number: Int { db.contracts.row((employee_id, number)) is none }
  }

  any last: Int {
    access.saved_row(db.contracts, user, employee_id, last)?.contract == contract
      and every number: Int {
        number <= last or db.contracts.row((employee_id, number)) is none
      }
  }
}

pub fn versions_of(db: State, user: User, employee_id: Str) -> List<Version> {
  access.contract(db, user, employee_id).map((number, saved) => Version {
    number,
    contract: saved.contract,
    signed: signed(db, saved.signature),
  })
}

pub fn shown(
  db: State,
  number: Int,
  saved: state.Report,
  past_returns: Map<Date, Reason>,
) -> Report {
  decided = saved.decided.map(signature => signed(db, signature))
  var returned_before = Map<Date, Reason>()
  for date in saved.dates {
    if past_returns.get(date) is some(reason) { returned_before[date] = reason }
  }

  Report {
    number,
    dates: saved.dates,
    sent_at: saved.sent_at,
    status: saved.status,
    decided,
    returned_before,
  }
}

fn payment(db: State, run_number: Int, line: PayLine) -> Payment {
  run = db.pay_runs.get(run_number) else panic("a line is saved with its run")
  Payment { at: run.recorded.at, changes: line.changes }
}

pub fn signed(db: State, signature: Signature) -> Signed {
  Signed { clerk: db.recorded_name(signature.clerk_id, signature.name), at: signature.at }
}
