// The rules on people's names, and on the signatures that keep them.
part of state

fn guard_name_changes(before: State, after: State, edit tx: saved_state.Tx) {
  is_joining = after.names.all_changes(
    before.names,
    (member_id, old_name, _) => member_id == tx.user_id and old_name is none,
  )
  tx.guard_rule(
    "only staff change a name, or set someone else's",
    is_joining or tx.role >= Role.clerk.rank(),
  )

  kept_names = tx.keeps_rule(
    "a record that was saved without names goes on showing the same ones",
    keeps_recorded_names(before, after),
  )
  proved require kept_names

  kept_signatures = tx.keeps_rule(
    "a decision, a contract or a pay run is signed with its own clerk, time and name",
    is_truly_signed(before, after, tx),
  )
  proved require kept_signatures

  kept_payees = tx.keeps_rule(
    "a pay run is saved with its employees' names",
    names_its_employees(before, after),
  )
  proved require kept_payees
}

fn guard_name_rows(before: State, after: State, edit checks: saved_state.Checks) {
  // Sheets and pay runs find an employee by their name, and an older record shows it.
  are_named = after.reports.all_changes(
    before.reports,
    (key, _, row) => row is none or after.names.has(key.0),
  )
    and after.pay_lines.all_changes(before.pay_lines, (key, _, _) => after.names.has(key.0))
    and after.contracts.all_changes(
      before.contracts,
      (key, _, row) => row is none or after.names.has(key.0),
    )
    and after.names.all_changes(
      before.names,
      (id, _, name) => name is not none or not after.mentions(id),
    )
  checks.guard_rule("everyone on a report, a contract or a pay run keeps a name", are_named)
}

fn keeps_recorded_names(before: State, after: State) -> Bool {
  after.names.all_changes(before.names, (id, _, _) => keeps_original_name(before, after, id))
    and after.original_names.all_changes(
      before.original_names,
      (id, _, _) => keeps_original_name(before, after, id),
    )
}

// Someone who has no name isn't on any record.
fn keeps_original_name(before: State, after: State, id: Str) -> Bool {
  not before.names.has(id)
    or not after.names.has(id)
    or after.original_name(id) == before.original_name(id)
}

fn is_truly_signed(before: State, after: State, tx: saved_state.Tx) -> Bool {
  signature = Signature { clerk_id: tx.user_id, at: tx.now, name: before.names.get(tx.user_id) }
  after.pay_runs.all_changes(before.pay_runs, (_, _, run) => run?.recorded == signature)
    and after.reports.all_changes(before.reports, (_, _, row) => {
      report = inside(row) else return true
      report.status is :waiting or report.decided == signature
    })
    and after.contracts.all_changes(before.contracts, (_, _, row) => {
      version = inside(row) else return true
      version.signature == signature
    })
}

fn names_its_employees(before: State, after: State) -> Bool {
  after.pay_lines.all_changes(before.pay_lines, (key, _, row) => {
    line = inside(row) else return true
    line.name == after.names.get(key.0)
  })
}

// This reads every report and contract, so it's only for when a name is removed.
fn State.mentions(self, user_id: Str) -> Bool {
  @reports.count_under(user_id) > 0
    or @pay_lines.count_under(user_id) > 0
    or @reports.all().values().any(row => inside(some(row))?.decided?.clerk_id == user_id)
    or @contracts.count_under(user_id) > 0
    or @contracts.all().values().any(row => inside(some(row))?.signature.clerk_id == user_id)
    or @pay_runs.all().values().any(run => run.recorded.clerk_id == user_id)
}
