// These run after every change, whichever mutation made it. If one is broken, nothing is saved.
part of state

pub State is saved_state.Stored {
  keeps_members = true
  keeps_jobs = true
  staff_role = Role.clerk.rank()  // The lowest rank for an export that takes `Staff`.

  fn rules(before: State, after: State, edit tx: saved_state.Tx) {
    // A new table won't compile until it's listed here, as a reminder to give it a rule.
    State {
      names,
      original_names: _,
      former_clerks,
      reports: _,
      past_returns: _,
      contracts: _,
      pay_runs: _,
      pay_lines: _,
      first_allowance: _,
      amendments: _,
      time_zone: _,
      begun_before_move: _,
    } = after

    is_joining = names.all_changes(
      before.names,
      (member_id, old_name, _) => member_id == tx.user_id and old_name is none,
    )
    tx.guard_rule(
      "only staff change a name, or set someone else's",
      is_joining or tx.role >= Role.clerk.rank(),
    )

    kept_names = tx.keeps_rule(
      "a record that was saved without names goes on showing the same ones",
      keeps_recorded_names(before, after),
    )
    proved require kept_names

    kept_clerks = tx.keeps_rule(
      "a former clerk is never forgotten",
      former_clerks.all_changes(before.former_clerks, (_, _, row) => row is not none),
    )
    proved require kept_clerks

    kept_dates = tx.keeps_rule(
      "only the employee says which days they missed",
      changes_only_own_dates(before, after, tx),
    )
    proved require kept_dates

    kept_decisions = tx.keeps_rule(
      "only a clerk decides a report, and never their own",
      is_decided_by_clerk(before, after, tx),
    )
    proved require kept_decisions

    kept_accepted =
      tx.keeps_rule("an accepted report can only be returned", keeps_accepted(before, after))
    proved require kept_accepted

    kept_returns = tx.keeps_rule("a return is never forgotten", keeps_returns(before, after))
    proved require kept_returns

    kept_to_past = tx.keeps_rule(
      "nobody reports a day that hasn't come yet",
      reports_only_past(before, after, tx),
    )
    proved require kept_to_past

    kept_contracts = tx.keeps_rule(
      "only another clerk changes a contract, and no version is altered",
      only_adds_versions(before, after, tx),
    )
    proved require kept_contracts

    tx.guard_rule(
      "a contract is only removed along with its account",
      after.contracts.all_changes(
        before.contracts,
        (key, _, row) => row is not none or tx.members.get(key.0) is none,
      ),
    )

    kept_runs = tx.keeps_rule(
      "only a clerk records a pay run, and then it never changes",
      only_adds_runs(before, after, tx),
    )
    proved require kept_runs

    tx.guard_rule(
      "a pay run leaves payroll with just the accepted days, at their right pay",
      settles_everyone(before, after),
    )

    tx.guard_rule(
      "no correction goes to payroll ahead of the day that caused it",
      sends_every_cause(before, after),
    )

    kept_signatures = tx.keeps_rule(
      "a decision, a contract or a pay run is signed with its own clerk, time and name",
      is_truly_signed(before, after, tx),
    )
    proved require kept_signatures

    kept_payees = tx.keeps_rule(
      "a pay run is saved with its employees' names",
      names_its_employees(before, after),
    )
    proved require kept_payees

    kept_terms = tx.keeps_rule(
      "only an admin sets the terms",
      has_same_terms(before, after) or tx.role == Role.admin.rank(),
    )
    proved require kept_terms

    latest_begun = before.latest_begun(tx.now)
    kept_past = tx.keeps_rule(
      "a change of allowance starts after every day that has begun",
      amends_only_after(before, after, latest_begun),
    )
    proved require kept_past
    proved require tx.skips_proof or has_same_amendments_through(before, after, latest_begun)

    kept_begun = tx.keeps_rule(
      "a day that has begun stays begun, whatever the time zone",
      has_same_terms(before, after) or after.latest_begun(tx.now) >= latest_begun,
    )
    proved require kept_begun

    kept_first = tx.keeps_rule(
      "the first allowance is fixed after 30 days",
      keeps_first_allowance(before, after, tx),
    )
    proved require kept_first
  }

  fn invariants(before: State, after: State, edit checks: saved_state.Checks) {
    are_owned = after.reports.all_changes(
      before.reports,
      (key, _, row) => row is none or row?.owner == key.0,
    )
      and after.past_returns.all_changes(before.past_returns, (id, _, row) => row?.owner == id)
      and after.pay_lines.all_changes(before.pay_lines, (key, _, row) => row?.owner == key.0)
      and after.contracts.all_changes(
        before.contracts,
        (key, _, row) => row is none or row?.owner == key.0,
      )
    checks.guard_rule("a row is private to its own employee", are_owned)

    // Sheets and pay runs find an employee by their name, and an older record shows it.
    are_named = after.reports.all_changes(
      before.reports,
      (key, _, row) => row is none or after.names.has(key.0),
    )
      and after.pay_lines.all_changes(before.pay_lines, (key, _, _) => after.names.has(key.0))
      and after.contracts.all_changes(
        before.contracts,
        (key, _, row) => row is none or after.names.has(key.0),
      )
      and after.names.all_changes(
        before.names,
        (id, _, name) => name is not none or not after.mentions(id),
      )
    checks.guard_rule("everyone on a report, a contract or a pay run keeps a name", are_named)

    are_apart =
      after.reports.all_changes(before.reports, (key, _, _) => after.has_no_date_twice(key.0))
    checks.guard_rule("no date is on two of an employee's reports", are_apart)

    are_started = after.reports.all_changes(
      before.reports,
      (key, _, _) => after.starts_in_time(key.0),
    ) and after.contracts.all_changes(before.contracts, (key, _, _) => after.starts_in_time(key.0))
    checks.guard_rule("no reported day is before its employee's start date", are_started)

    are_paid_once = after.pay_lines.all_changes(
      before.pay_lines,
      (key, _, _) => after.paid_days(key.0) is not none,
    )
    checks.guard_rule("no day or correction goes to payroll twice", are_paid_once)
  }
}

fn keeps_recorded_names(before: State, after: State) -> Bool {
  after.names.all_changes(before.names, (id, _, _) => keeps_original_name(before, after, id))
    and after.original_names.all_changes(
      before.original_names,
      (id, _, _) => keeps_original_name(before, after, id),
    )
}

// Someone who has no name isn't on any record.
fn keeps_original_name(before: State, after: State, id: Str) -> Bool {
  not before.names.has(id)
    or not after.names.has(id)
    or after.original_name(id) == before.original_name(id)
}

fn changes_only_own_dates(before: State, after: State, tx: saved_state.Tx) -> Bool {
  after.reports.all_changes(before.reports, (key, old_row, new_row) => {
    key.0 == tx.user_id or inside(old_row)?.dates == inside(new_row)?.dates
  })
}

fn is_decided_by_clerk(before: State, after: State, tx: saved_state.Tx) -> Bool {
  after.reports.all_changes(before.reports, (key, _, row) => {
    report = inside(row) else return true
    if report.status is :waiting { return key.0 == tx.user_id }
    tx.role == Role.clerk.rank() and key.0 != tx.user_id
  })
}

fn keeps_accepted(before: State, after: State) -> Bool {
  after.reports.all_changes(before.reports, (_, old_row, new_row) => {
    inside(old_row)?.status is not some(:accepted) or inside(new_row)?.status is some(:returned(_))
  })
}

// A returned report only changes if its days are saved with its reason, and a saved day stays.
fn keeps_returns(before: State, after: State) -> Bool {
  after.reports.all_changes(before.reports, (key, old_row, _) => {
    report = inside(old_row) else return true
    :returned(reason) = report.status else return true
    past = inside(after.past_returns.get(key.0)) else return false
    report.dates.all(date => past.reasons.get(date) == reason)
  })
    and after.past_returns.all_changes(before.past_returns, (_, old_row, new_row) => {
      was = inside(old_row) else return true
      past = inside(new_row) else return false
      was.reasons.all((date, _) => past.reasons.has(date))
    })
}

// By the first two rules, a report whose dates have changed is always waiting. Its type keeps
// those dates in order, so only the last needs testing.
fn reports_only_past(before: State, after: State, tx: saved_state.Tx) -> Bool {
  after.reports.all_changes(before.reports, (_, _, row) => {
    report = inside(row) else return true
    report.status is not :waiting or report.dates[report.dates.size - 1] <= before.today(tx.now)
  })
}

// A version goes only when its employee does, as when an invitation is withdrawn.
fn only_adds_versions(before: State, after: State, tx: saved_state.Tx) -> Bool {
  after.contracts.all_changes(before.contracts, (key, old_row, new_row) => {
    if new_row is none { return not after.names.has(key.0) }
    old_row is none and tx.role == Role.clerk.rank() and key.0 != tx.user_id
  })
}

// A line that's added to an earlier run would change that run too.
fn only_adds_runs(before: State, after: State, tx: saved_state.Tx) -> Bool {
  is_clerk = tx.role == Role.clerk.rank()
  after.pay_runs.all_changes(before.pay_runs, (_, old_row, _) => is_clerk and old_row is none)
    and after.pay_lines.all_changes(before.pay_lines, (key, old_row, _) => {
      is_clerk and old_row is none and after.pay_runs.has(key.1) and not before.pay_runs.has(key.1)
    })
}

fn is_truly_signed(before: State, after: State, tx: saved_state.Tx) -> Bool {
  signature = Signature { clerk_id: tx.user_id, at: tx.now, name: before.names.get(tx.user_id) }
  after.pay_runs.all_changes(before.pay_runs, (_, _, run) => run?.recorded == signature)
    and after.reports.all_changes(before.reports, (_, _, row) => {
      report = inside(row) else return true
      report.status is :waiting or report.decided == signature
    })
    and after.contracts.all_changes(before.contracts, (_, _, row) => {
      version = inside(row) else return true
      version.signature == signature
    })
}

fn names_its_employees(before: State, after: State) -> Bool {
  after.pay_lines.all_changes(before.pay_lines, (key, _, row) => {
    line = inside(row) else return true
    line.name == after.names.get(key.0)
  })
}

fn has_same_terms(before: State, after: State) -> Bool {
  after.first_allowance == before.first_allowance
    and after.time_zone == before.time_zone
    and after.begun_before_move == before.begun_before_move
    and after.amendments.all_changes(before.amendments, (_, _, _) => false)
}

fn amends_only_after(before: State, after: State, last: Date) -> Bool {
  after.amendments.all_changes(before.amendments, (starts, _, _) => starts > last)
}

spec fn has_same_amendments_through(before: State, after: State, last: Date) -> Bool {
  every starts: Date {
    if starts <= last {
      after.amendments.row(starts) == before.amendments.row(starts)
    }
  }
}

// What that rule is for. Unless it corrects the first allowance, no change regrades a day that has
// begun, whatever the employee's contract and the days that they've missed.
pub proof fn begun_days_keep_their_pay(
  before: State,
  after: State,
  latest_begun: Date,
  contract: Contract?,
  dates: [Date],
  date: Date,
) {
  require has_same_amendments_through(before, after, latest_begun) and date <= latest_begun
  require after.first_allowance == before.first_allowance
  claim if before.policy() is some(was) and after.policy() is some(now) {
    pay_of(grade(dates, Entitlement { policy: now, contract }), date)
      == pay_of(grade(dates, Entitlement { policy: was, contract }), date)
  }

  if before.policy() is some(was) and after.policy() is some(now) {
    prove every earlier: Date {
      if earlier <= date { was.allowance_on(earlier) == now.allowance_on(earlier) }
    } by {
      policy.later_amendments_are_ignored(was, now, earlier)
    }

    grading.later_changes_regrade_nothing(
      dates,
      Entitlement { policy: was, contract },
      dates,
      Entitlement { policy: now, contract },
      date,
    )
  }
}

fn keeps_first_allowance(before: State, after: State, tx: saved_state.Tx) -> Bool {
  match before.first_allowance {
    some(first) if first.is_correctable(tx.now) => after.first_allowance?.set_at == first.set_at
    some(first) => after.first_allowance == first
    none => after.first_allowance is none or after.first_allowance?.set_at == tx.now
  }
}

// This reads every report and contract, so it's only for when a name is removed.
fn State.mentions(self, user_id: Str) -> Bool {
  @reports.count_under(user_id) > 0
    or @pay_lines.count_under(user_id) > 0
    or @reports.all().values().any(row => inside(some(row))?.decided?.clerk_id == user_id)
    or @contracts.count_under(user_id) > 0
    or @contracts.all().values().any(row => inside(some(row))?.signature.clerk_id == user_id)
    or @pay_runs.all().values().any(run => run.recorded.clerk_id == user_id)
}

fn State.has_no_date_twice(self, employee_id: Str) -> Bool {
  var dates = List<Date>()
  for row in @reports.all().under(employee_id) {
    if inside(some(row.value())) is some(report) { dates.extend(report.dates) }
  }

  Set.of(dates).size == dates.size
}

fn State.starts_in_time(self, employee_id: Str) -> Bool {
  starts = @contract_of(employee_id)?.starts else return true
  @reports.all().under(employee_id).values().all(row => {
    report = inside(some(row)) else return true
    report.dates[0] >= starts
  })
}

// This finds employees by their rows, where a pay run goes by their names, and it shares only the
// grading with the code that makes a run.
fn settles_everyone(before: State, after: State) -> Bool {
  after.pay_runs.all_changes(before.pay_runs, (_, _, row) => {
    run = row else return true
    keys = after.reports.all().keys() + after.pay_lines.all().keys()
    Set.of(keys.map(key => copy key.0)).all(id => settles(before, after, id, run.through))
  })
}

// Only a day after `through` that payroll doesn't have yet is held back.
fn settles(before: State, after: State, employee_id: Str, through: Date) -> Bool {
  had = before.paid_days(employee_id) else return false
  graded =
    grade(after.accepted_dates(employee_id), after.entitlement(employee_id) else return false)
  owed = graded.filter(day => day.date <= through or had.has(day.date))
  after.paid_days(employee_id) == Map.of(owed, day => (day.date, day.pay))
}

// The days that payroll has are enough to explain the pay that it has for each of them.
fn sends_every_cause(before: State, after: State) -> Bool {
  after.pay_lines.all_changes(before.pay_lines, (key, _, _) => {
    paid = after.paid_days(key.0) else return false
    graded = grade(paid.keys(), after.entitlement(key.0) else return false)
    graded.all(day => paid.get(day.date) == day.pay)
  })
}

fn State.entitlement(self, employee_id: Str) -> Entitlement? {
  Entitlement { policy: try @policy(), contract: @contract_of(employee_id) }
}

fn State.contract_of(self, employee_id: Str) -> Contract? {
  inside(@contracts.all().under(employee_id).reversed().limit(1).values().first())?.contract
}

fn State.accepted_dates(self, employee_id: Str) -> List<Date> {
  var dates = List<Date>()
  for row in @reports.all().under(employee_id) {
    if inside(some(row.value())) is some(report) and report.status is :accepted {
      dates.extend(report.dates)
    }
  }

  dates
}

// The pay that payroll has for each day. This is none if a change repeats that pay, or doesn't
// start from it.
fn State.paid_days(self, employee_id: Str) -> Map<Date, Pay>? {
  var paid = Map<Date, Pay>()
  for row in @pay_lines.all().under(employee_id) {
    line = inside(some(row.value())) else continue
    for change in line.changes {
      if change.from == change.to or change.from != paid.swap_remove(change.date) { return none }
      if change.to is some(pay) { paid[change.date] = pay }
    }
  }

  paid
}

// This reads anyone's row, so a claim in main.stet lets only the rules use it.
fn inside<T: Copy + Owned>(row: Private<T>?) -> T? {
  stored = try row
  stored.read(private_rows.read_as(stored.owner))
}
