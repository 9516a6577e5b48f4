// A clerk's changes to an employee's contract. Each one is previewed, and saved as a new version.
import calls { Seen }
import time { Date }
import server/backend { Now, User }
import server/private_rows { Private }
import ../share/changes { Change }
import ../share/contract { Contract }
import ../share/sheet { Version }
import ./access
import ./account
import ./sheets
import ./state { SavedVersion, State }
import ./wording { long_date }

// A contract can be recorded before the allowance is set, when nobody has a sheet yet.
pub data History { name: Text, versions: List<Version>, has_sheet: Bool, may_change: Bool }

export query history(user: User, db: State, employee_id: Text) -> History {
  access.permit(user, :payroll)
  History {
    name: account.name_of(db, employee_id),
    versions: sheets.versions_of(db, user, employee_id),
    has_sheet: db.first_allowance is not none,
    may_change: access.may_decide(user, employee_id),
  }
}

// What saving a contract would change. Saving brings this back, and is refused if any of it is out
// of date. `number` is the version that it would be, so another clerk's save always changes it.
pub data Preview {
  employee_id: Text,
  number: Int,
  contract: Contract,
  changes: List<Change> = [],
  with_payroll: List<Date> = [],
}

export query preview(
  user: User,
  db: State,
  now: Now,
  employee_id: Text,
  contract: Contract,
) -> Preview {
  preview_of(user, db, now, employee_id, contract)
}

export mutation save(user: User, edit db: State, now: Now, seen: Seen<Preview>) {
  // What the clerk was shown is the preview as it is now, and its contract becomes the one that
  // counts.
  spec shown = seen.value
  claim if succeeds {
    preview_of(user, old db, now, shown.employee_id, shown.contract) == shown
  }

  claim if succeeds {
    sheets.is_latest(shown.contract, db, user, shown.employee_id)
  }

  claim if succeeds {
    db.contracts.differs_only_at(old db.contracts, (shown.employee_id, shown.number))
  }

  claim identical(db, State { ..old db, contracts: db.contracts })

  Preview { employee_id, number, contract, .. } = seen.value
  seen.check_unchanged(
    preview_of(user, db, now, employee_id, contract),
    message: "This contract, or what it would regrade, has changed. Please look at it again.",
  )

  version = SavedVersion { contract, signature: db.signature(user.id, now) }
  db.contracts.insert((employee_id, number), Private(employee_id, version))
}

fn preview_of(user: User, db: State, now: Moment, employee_id: Str, contract: Contract) -> Preview {
  claim if succeeds {
    result.employee_id == employee_id and result.contract == contract
  }

  claim if succeeds {
    every saved: Int {
      saved < result.number or db.contracts.row((employee_id, saved)) is none
    }
  }

  claim if succeeds and db.first_allowance is not none {
    sheets.sheet_of(db, user, employee_id, now) returns own
      and result.changes == own.if_under(contract)
      and result.with_payroll == own.with_payroll(result.changes)
  }

  number = (access.contract_to_change(db, user, employee_id).keys().max() else 0) + 1

  if db.first_allowance is none { return Preview { employee_id, number, contract } }
  sheet = sheets.sheet_of(db, user, employee_id, now)
  if contract.first_too_early(sheet.reports.flat_map(report => copy report.dates)) is some(date) {
    fail calls.invalid(
      "{long_date(date)} is on one of their reports, so the start date can't be later than that."
    )
  }

  effect = sheet.if_under(contract)
  Preview {
    employee_id,
    number,
    contract,
    changes: effect,
    with_payroll: sheet.with_payroll(effect),
  }
}
