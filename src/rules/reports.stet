// The rules on reports, and on the returns that are remembered of them.
part of state

fn guard_report_changes(before: State, after: State, edit tx: saved_state.Tx) {
  kept_dates = tx.keeps_rule(
    "only the employee says which days they missed",
    changes_only_own_dates(before, after, tx),
  )
  proved require kept_dates

  kept_decisions = tx.keeps_rule(
    "only a clerk decides a report, and never their own",
    is_decided_by_clerk(before, after, tx),
  )
  proved require kept_decisions

  kept_accepted =
    tx.keeps_rule("an accepted report can only be returned", keeps_accepted(before, after))
  proved require kept_accepted

  // This is one rule, but its two halves are proved more steadily apart.
  kept_reasons = tx.keeps_rule("a return is never forgotten", saves_returned_days(before, after))
  proved require kept_reasons
  kept_returns = tx.keeps_rule("a return is never forgotten", keeps_saved_returns(before, after))
  proved require kept_returns

  kept_to_past =
    tx.keeps_rule("nobody reports a day that hasn't come yet", reports_only_past(before, after, tx))
  proved require kept_to_past
}

fn guard_report_rows(before: State, after: State, edit checks: saved_state.Checks) {
  are_apart =
    after.reports.all_changes(before.reports, (key, _, _) => after.has_no_date_twice(key.0))
  checks.guard_rule("no date is on two of an employee's reports", are_apart)
}

fn changes_only_own_dates(before: State, after: State, tx: saved_state.Tx) -> Bool {
  after.reports.all_changes(before.reports, (key, old_row, new_row) => {
    key.0 == tx.user_id or inside(old_row)?.dates == inside(new_row)?.dates
  })
}

fn is_decided_by_clerk(before: State, after: State, tx: saved_state.Tx) -> Bool {
  after.reports.all_changes(before.reports, (key, _, row) => {
    report = inside(row) else return true
    if report.status is :waiting { return key.0 == tx.user_id }
    tx.role == Role.clerk.rank() and key.0 != tx.user_id
  })
}

fn keeps_accepted(before: State, after: State) -> Bool {
  after.reports.all_changes(before.reports, (_, old_row, new_row) => {
    inside(old_row)?.status is not some(:accepted) or inside(new_row)?.status is some(:returned(_))
  })
}

// A returned report only changes if its days are saved with its reason.
fn saves_returned_days(before: State, after: State) -> Bool {
  after.reports.all_changes(before.reports, (key, old_row, _) => {
    report = inside(old_row) else return true
    :returned(reason) = report.status else return true
    past = inside(after.past_returns.get(key.0)) else return false
    report.dates.all(date => past.reasons.get(date) == reason)
  })
}

fn keeps_saved_returns(before: State, after: State) -> Bool {
  after.past_returns.all_changes(before.past_returns, (_, old_row, new_row) => {
    was = inside(old_row) else return true
    past = inside(new_row) else return false
    was.reasons.all((date, _) => past.reasons.has(date))
  })
}

// A report whose dates have changed is always waiting, by `changes_only_own_dates` and
// `is_decided_by_clerk`. Its type keeps those dates in order, so only the last needs testing.
fn reports_only_past(before: State, after: State, tx: saved_state.Tx) -> Bool {
  after.reports.all_changes(before.reports, (_, _, row) => {
    report = inside(row) else return true
    report.status is not :waiting or report.dates[report.dates.size - 1] <= before.today(tx.now)
  })
}

fn State.has_no_date_twice(self, employee_id: Str) -> Bool {
  var dates = List<Date>()
  for row in @reports.all().under(employee_id) {
    if inside(some(row.value())) is some(report) { dates.extend(report.dates) }
  }

  Set.of(dates).size == dates.size
}
