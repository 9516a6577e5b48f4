// These tests break each rule in `State.rules` on purpose. The mutations never do, so nothing else
// would notice if a rule were weakened or removed. The same works for a rule that you add.
import ../share/absence { dates_of, on }

fn month_old() -> SavedAllowance {
  SavedAllowance { allowance: Allowance { full: 3, half: 2 }, set_at: now() - 24h * 30 }
}

fn now() -> Moment { on("2027-03-01").start_of_day() }

fn anns_report(dates: Str) -> Private<Report> {
  Private("ann", Report { dates: dates_of(dates), sent_at: Moment.epoch() })
}

// Returns whether the rules let `user_id` make this edit, starting from a State in which Ann has
// one report.
fn is_allowed(user_id: Str, role: Int = 0, make_edit: fn(edit State)) -> Bool {
  var before = State { first_allowance: month_old() }
  before.reports.insert(("ann", 1), anns_report("2027-02-01"))
  var after = copy before, tx = saved_state.fake_tx(user_id, now(), role)
  make_edit(edit after)
  saved_state.run_rules(before, after, edit tx)
  tx.broken_rule is none  // It's an Error, whose text() is the rule's message, or else its name.
}

test "only staff can set someone else's name" {
  expect is_allowed("ann", current => current.names.put("ann", "Ann"))
  expect not is_allowed("bo", current => current.names.put("ann", "Ann"))
  expect is_allowed("bo", Role.clerk.rank(), current => current.names.put("ann", "Ann"))
}

test "only the employee says which days they missed" {
  expect is_allowed("ann", current => current.reports.put(("ann", 2), anns_report("2027-02-02")))
  expect not is_allowed("bo", current => current.reports.put(("ann", 2), anns_report("2027-02-02")))
  expect not is_allowed("bo", current => current.reports.remove(("ann", 1)))
}

test "only an admin sets the terms" {
  role = each(Role.employee, Role.clerk, Role.admin)
  expect is_allowed("bo", role.rank(), current => { current.time_zone = "Asia/Tokyo" })
    == (role is :admin)
  expect is_allowed(
    "bo",
    role.rank(),
    current => current.amendments.put(on("2027-03-02"), month_old()),
  ) == (role is :admin)
}

test "not even an admin changes the allowance for days that have passed" {
  admin = Role.admin.rank()
  expect not is_allowed(
    "bo",
    admin,
    current => current.amendments.put(on("2027-03-01"), month_old()),
  )
  expect not is_allowed("bo", admin, current => { current.first_allowance = none })
  expect not is_allowed("bo", admin, current => {
    if edit current.first_allowance is some(first) { first.allowance.full = 0 }
  })
}
