// The rules on pay runs.
part of state

fn guard_pay_run_changes(before: State, after: State, edit tx: saved_state.Tx) {
  kept_runs = tx.keeps_rule(
    "only a clerk records a pay run, and then it never changes",
    only_adds_runs(before, after, tx),
  )
  proved require kept_runs

  tx.guard_rule(
    "a pay run leaves payroll with just the accepted days, at their right pay",
    settles_everyone(before, after),
  )

  tx.guard_rule(
    "no correction goes to payroll ahead of the day that caused it",
    sends_every_cause(before, after),
  )
}

fn guard_pay_run_rows(before: State, after: State, edit checks: saved_state.Checks) {
  are_paid_once =
    after.pay_lines.all_changes(before.pay_lines, (key, _, _) => after.paid_days(key.0) is not none)
  checks.guard_rule("no day or correction goes to payroll twice", are_paid_once)
}

// A line that's added to an earlier run would change that run too.
fn only_adds_runs(before: State, after: State, tx: saved_state.Tx) -> Bool {
  is_clerk = tx.role == Role.clerk.rank()
  after.pay_runs.all_changes(before.pay_runs, (_, old_row, _) => is_clerk and old_row is none)
    and after.pay_lines.all_changes(before.pay_lines, (key, old_row, _) => {
      is_clerk and old_row is none and after.pay_runs.has(key.1) and not before.pay_runs.has(key.1)
    })
}

// This finds employees by their rows, where a pay run goes by their names, and it shares only the
// grading with the code that makes a run.
fn settles_everyone(before: State, after: State) -> Bool {
  after.pay_runs.all_changes(before.pay_runs, (_, _, row) => {
    run = row else return true
    keys = after.reports.all().keys() + after.pay_lines.all().keys()
    Set.of(keys.map(key => copy key.0)).all(id => settles(before, after, id, run.through))
  })
}

// Only a day after `through` that payroll doesn't have yet is held back.
fn settles(before: State, after: State, employee_id: Str, through: Date) -> Bool {
  had = before.paid_days(employee_id) else return false
  graded =
    grade(after.accepted_dates(employee_id), after.entitlement(employee_id) else return false)
  owed = graded.filter(day => day.date <= through or had.has(day.date))
  after.paid_days(employee_id) == Map.of(owed, day => (day.date, day.pay))
}

// The days that payroll has are enough to explain the pay that it has for each of them.
fn sends_every_cause(before: State, after: State) -> Bool {
  after.pay_lines.all_changes(before.pay_lines, (key, _, _) => {
    paid = after.paid_days(key.0) else return false
    graded = grade(paid.keys(), after.entitlement(key.0) else return false)
    graded.all(day => paid.get(day.date) == day.pay)
  })
}
