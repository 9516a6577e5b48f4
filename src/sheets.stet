// Puts an employee's sheet together.
import time { Date }
import server/backend { Now, User }
import ../share/absence { Reason }
import ../share/contract { Contract }
import ../share/entitlement { Entitlement }
import ../share/sheet { Payment, Report, Sheet, Signed, Version, current_contract }
import ./access
import ./account
import ./allowance
import ./state { PayLine, SavedReport, Signature, State }

// This is none until the allowance has been set.
export query mine(user: User, db: State, now: Now) -> Sheet? {
  if db.first_allowance is none { none } else { sheet_of(db, user, user.id, now) }
}

export query of_employee(user: User, db: State, now: Now, employee_id: Text) -> Sheet {
  sheet_of(db, user, employee_id, now)
}

pub fn all_sheets(db: State, user: User, now: Moment) -> List<Sheet> {
  access.permit(user, :payroll)
  if db.first_allowance is none { return [] }
  db.names.all().keys().map(employee_id => sheet_of(db, user, employee_id, now))
}

pub fn sheet_of(db: State, user: User, employee_id: Str, now: Moment) -> Sheet {
  claim if succeeds { user.id == employee_id or access.may(user, :payroll) }
  claim if succeeds {
    result.employee_id == employee_id
      and db.policy() == result.entitlement.policy
      and result.today == db.today(now)
  }

  // It has each of this employee's saved reports, and no other.
  claim if succeeds {
    every report in result.reports {
      access.saved_row(db.reports, user, employee_id, report.number) is some(row)
        and row.dates == report.dates
        and row.status == report.status
    }
  }

  claim if succeeds {
    every number: Int {
      db.reports.row((employee_id, number)) is none
        or any report in result.reports { report.number == number }
    }
  }

  // Each report has the saved returns of its own days, and of no other.
  claim if succeeds {
    every report in result.reports {
      every date: Date {
        report.returned_before.get(date)
          == if report.dates.has(date) {
            access.saved_return(db, user, employee_id, date)
          } else {
            none
          }
      }
    }
  }

  claim if succeeds {
    is_latest(result.entitlement.contract, db, user, employee_id)
  }

  reports =
    all_shown(db, access.reports(db, user, employee_id), access.past_returns(db, user, employee_id))
  versions = versions_of(db, user, employee_id)
  prove is_latest(current_contract(versions), db, user, employee_id)
  Sheet {
    employee_id,
    name: account.name_of(db, employee_id),
    today: db.today(now),
    entitlement: Entitlement {
      policy: db.policy() else fail allowance.not_set(),
      contract: current_contract(versions),
    },
    versions,
    reports,
    payments: access.pay_lines(db, user, employee_id).map((run, line) => payment(db, run, line)),
  }
}

// This is the contract in the employee's last saved version, and is none only if they have none.
pub spec fn is_latest(contract: Contract?, db: State, user: User, employee_id: Str) -> Bool {
  if contract is none {
    return every number: Int { db.contracts.row((employee_id, number)) is none }
  }

  any last: Int {
    access.saved_row(db.contracts, user, employee_id, last)?.contract == contract
      and every number: Int {
        number <= last or db.contracts.row((employee_id, number)) is none
      }
  }
}

pub fn versions_of(db: State, user: User, employee_id: Str) -> List<Version> {
  access.contract(db, user, employee_id).map((number, saved) => Version {
    number,
    contract: saved.contract,
    signed: signed(db, saved.signature),
  })
}

// One report as its sheet has it, for a caller that needs nothing else of the sheet.
pub fn report_of(db: State, user: User, employee_id: Str, number: Int) -> Report {
  saved = access.report(db, user, employee_id, number)
  shown(db, number, saved, access.past_returns(db, user, employee_id))
}

fn all_shown(
  db: State,
  saved: Map<Int, SavedReport>,
  past_returns: Map<Date, Reason>,
) -> List<Report> {
  claim every report in result { is_shown(report, saved, past_returns) }
  claim every number, _ in saved {
    any report in result { report.number == number }
  }

  var reports = List<Report>()
  for number, row in saved {
    invariant every report in reports { is_shown(report, saved, past_returns) }
    invariant every done, _ in saved {
      _rest.has(done) or any report in reports { report.number == done }
    }

    reports.push(shown(db, number, row, past_returns))
  }

  reports
}

spec fn is_shown(
  report: Report,
  saved: Map<Int, SavedReport>,
  past_returns: Map<Date, Reason>,
) -> Bool {
  saved.get(report.number) is some(row)
    and row.dates == report.dates
    and row.status == report.status
    and every date: Date {
      report.returned_before.get(date)
        == if row.dates.has(date) { past_returns.get(date) } else { none }
    }
}

fn shown(db: State, number: Int, saved: SavedReport, past_returns: Map<Date, Reason>) -> Report {
  decided = saved.decided.map(signature => signed(db, signature))
  returned_before = reasons_for(saved.dates, past_returns)
  Report {
    number,
    dates: saved.dates,
    sent_at: saved.sent_at,
    status: saved.status,
    decided,
    returned_before,
  }
}

fn reasons_for(dates: [Date], past_returns: Map<Date, Reason>) -> Map<Date, Reason> {
  claim every date: Date {
    result.get(date) == if dates.has(date) { past_returns.get(date) } else { none }
  }

  Map.of(dates.filter_map(date => past_returns.get(date).map(reason => (date, reason))), it => it)
}

fn payment(db: State, run_number: Int, line: PayLine) -> Payment {
  run = db.pay_runs.get(run_number) else panic("a line is saved with its run")
  Payment { at: run.recorded.at, changes: line.changes }
}

pub fn signed(db: State, signature: Signature) -> Signed {
  Signed { clerk: db.recorded_name(signature.clerk_id, signature.name), at: signature.at }
}
