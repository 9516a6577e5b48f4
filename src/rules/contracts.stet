// The rules on contracts.
part of state

fn guard_contract_changes(before: State, after: State, edit tx: saved_state.Tx) {
  kept_contracts = tx.keeps_rule(
    "only another clerk changes a contract, and no version is altered",
    only_adds_versions(before, after, tx),
  )
  proved require kept_contracts

  tx.guard_rule(
    "a contract is only removed along with its account",
    after.contracts.all_changes(
      before.contracts,
      (key, _, row) => row is not none or tx.members.get(key.0) is none,
    ),
  )
}

fn guard_contract_rows(before: State, after: State, edit checks: saved_state.Checks) {
  are_started = after.reports.all_changes(
    before.reports,
    (key, _, _) => after.starts_in_time(key.0),
  ) and after.contracts.all_changes(before.contracts, (key, _, _) => after.starts_in_time(key.0))
  checks.guard_rule("no reported day is before its employee's start date", are_started)
}

// A version goes only when its employee does, as when an invitation is withdrawn.
fn only_adds_versions(before: State, after: State, tx: saved_state.Tx) -> Bool {
  after.contracts.all_changes(before.contracts, (key, old_row, new_row) => {
    if new_row is none { return not after.names.has(key.0) }
    old_row is none and tx.role == Role.clerk.rank() and key.0 != tx.user_id
  })
}

fn State.starts_in_time(self, employee_id: Str) -> Bool {
  starts = @contract_of(employee_id)?.starts else return true
  @reports.all().under(employee_id).values().all(row => {
    report = inside(some(row)) else return true
    report.dates[0] >= starts
  })
}
