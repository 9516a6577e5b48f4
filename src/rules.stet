// These run after every change, whichever mutation made it. If one is broken, nothing is saved.
// The two on privacy are here. Every other subject has a file in rules/, with its rules and the
// functions that test them.
part of state

pub State is saved_state.Stored {
  keeps_members = true
  keeps_jobs = true
  staff_role = Role.clerk.rank()  // The lowest rank for an export that takes `Staff`.

  // How the rows may change, and who may change them.
  fn rules(before: State, after: State, edit tx: saved_state.Tx) {
    // A new table won't compile until it's listed here, as a reminder to give it a rule.
    State {
      names: _,
      original_names: _,
      former_clerks,
      reports: _,
      past_returns: _,
      contracts: _,
      pay_runs: _,
      pay_lines: _,
      first_allowance: _,
      amendments: _,
      time_zone: _,
      begun_before_move: _,
    } = after

    // Each mutation has to prove the `proved require` lines of the functions below. This function
    // only passes those on while it has such a line of its own (`stet doc SPEC.18.2`).
    kept_clerks = tx.keeps_rule(
      "a former clerk is never forgotten",
      former_clerks.all_changes(before.former_clerks, (_, _, row) => row is not none),
    )
    proved require kept_clerks

    guard_name_changes(before, after, edit tx)
    guard_report_changes(before, after, edit tx)
    guard_contract_changes(before, after, edit tx)
    guard_pay_run_changes(before, after, edit tx)
    guard_terms_changes(before, after, edit tx)
  }

  // What's true of the rows themselves. A new release also tests these on the data that it finds.
  fn invariants(before: State, after: State, edit checks: saved_state.Checks) {
    are_owned = after.reports.all_changes(
      before.reports,
      (key, _, row) => row is none or row?.owner == key.0,
    )
      and after.past_returns.all_changes(before.past_returns, (id, _, row) => row?.owner == id)
      and after.pay_lines.all_changes(before.pay_lines, (key, _, row) => row?.owner == key.0)
      and after.contracts.all_changes(
        before.contracts,
        (key, _, row) => row is none or row?.owner == key.0,
      )
    checks.guard_rule("a row is private to its own employee", are_owned)

    guard_name_rows(before, after, edit checks)
    guard_report_rows(before, after, edit checks)
    guard_contract_rows(before, after, edit checks)
    guard_pay_run_rows(before, after, edit checks)
  }
}
