// These tests break each rule in `State.rules` and `State.invariants` on purpose. The mutations
// never do, so nothing else would notice if a rule were weakened or removed.
import ../share/absence { dates_of, on }
import ../share/contract { started }
import ../share/policy { stepped }

fn month_old() -> SavedAllowance {
  SavedAllowance { allowance: Allowance { full: 3, half: 2 }, set_at: now() - 24h * 30 }
}

fn now() -> Moment { on("2027-03-01").start_of_day() }

fn signed_by(clerk_id: Str) -> Signature { Signature { clerk_id, at: now(), name: clerk_id } }

fn report_of(
  owner: Str,
  dates: Str,
  status: Status = :waiting,
  signature: Signature = signed_by("pat"),
) -> Private<SavedReport> {
  decided = if status is :waiting { none } else { some(signature) }
  Private(owner, SavedReport { dates: dates_of(dates), sent_at: now(), status, decided })
}

// Adds a run that has one change, to the pay of Ann's accepted day.
fn add_run(
  edit current: State,
  number: Int,
  from: Pay?,
  to: Pay?,
  recorded: Signature = signed_by("pat"),
) {
  current.pay_runs.put(number, PayRun { through: on("2027-03-01"), recorded })
  add_line(edit current, "ann", number, [change_on("2027-02-02", from, to)])
}

fn add_line(edit current: State, owner: Str, number: Int, changes: [Change]) {
  current.pay_lines.put((owner, number), Private(owner, PayLine { changes, name: owner }))
}

fn change_on(date: Str, from: Pay?, to: Pay?) -> Change { Change { date: on(date), from, to } }

// Ann has a report that's waiting, and one that's accepted. That has gone to payroll at half pay,
// and is now owed full pay.
fn sample() -> State {
  var current = State { first_allowance: month_old() }
  for id in ["ann", "bo", "pat"] { current.names.insert(id, id) }
  current.reports.insert(("ann", 1), report_of("ann", "2027-02-01"))
  current.reports.insert(("ann", 2), report_of("ann", "2027-02-02", :accepted))
  add_run(edit current, 1, none, :half)
  current
}

// Returns whether the rules let `user_id` make this edit to the sample.
fn is_allowed(user_id: Str, role: Int = 0, make_edit: fn(edit State)) -> Bool {
  is_allowed_from(sample(), user_id, role, make_edit)
}

fn is_allowed_from(before: State, user_id: Str, role: Int, make_edit: fn(edit State)) -> Bool {
  var after = copy before, tx = saved_state.fake_tx(user_id, now(), role)
  make_edit(edit after)
  saved_state.run_rules(before, after, edit tx)
  tx.broken_rule is none
}

fn may_save(user_id: Str, role: Role, number: Int, dates: Str, status: Status = :waiting) -> Bool {
  is_allowed(
    user_id,
    role.rank(),
    current => current.reports.put(
      ("ann", number),
      report_of("ann", dates, status, signed_by(user_id)),
    ),
  )
}

test "only staff change a name, or set someone else's" {
  expect is_allowed("cy", current => current.set_name("cy", "Cy"))
  expect not is_allowed("bo", current => current.set_name("cy", "Cy"))
  expect not is_allowed("ann", current => current.set_name("ann", "Ann"))
  expect not is_allowed("bo", current => current.set_name("ann", "Ann"))
  expect is_allowed("bo", Role.clerk.rank(), current => current.set_name("ann", "Ann"))
}

test "a former clerk is never forgotten" {
  var before = sample()
  before.former_clerks.insert("bo", SavedFormerClerk { until: on("2027-03-01"), at: now() })
  expect not is_allowed_from(
    before,
    "ann",
    Role.admin.rank(),
    current => current.former_clerks.remove("bo"),
  )
}

test "only the employee says which days they missed" {
  expect may_save("ann", :employee, each(1, 3), "2027-02-03")
  expect not may_save(
    "pat",
    :clerk,
    each(1, 3),
    "2027-02-03",
    each(Status.waiting, Status.accepted),
  )
  expect not is_allowed("pat", Role.clerk.rank(), current => current.reports.remove(("ann", 1)))
}

test "only a clerk decides a report, and never their own" {
  decision = each(Status.accepted, Status.returned(:at_work))
  expect may_save("pat", :clerk, 1, "2027-02-01", decision)
  expect not may_save("ann", :clerk, 1, "2027-02-01", decision)
  expect not may_save("bo", each(Role.employee, Role.admin), 1, "2027-02-01", decision)
}

test "an accepted report can only be returned" {
  expect may_save("pat", :clerk, 2, "2027-02-02", :returned(:at_work))
  expect not may_save("ann", :employee, 2, "2027-02-02")
  expect not is_allowed("ann", current => current.reports.remove(("ann", 2)))
}

fn past_returns_of(owner: Str, dates: Str, reason: Reason = :at_work) -> Private<PastReturns> {
  Private(owner, PastReturns { reasons: Map.of(dates_of(dates), date => (date, reason)) })
}

test "a return is never forgotten" {
  var before = sample()
  before.reports.put(("ann", 1), report_of("ann", "2027-02-01 2027-02-03", :returned(:at_work)))
  before.past_returns.put("ann", past_returns_of("ann", "2027-01-04"))
  all_three = "2027-01-04 2027-02-01 2027-02-03"
  (past, is_kept) = each(
    (past_returns_of("ann", all_three), true),
    (past_returns_of("ann", "2027-01-04"), false),
    (past_returns_of("ann", "2027-01-04 2027-02-01"), false),
    (past_returns_of("ann", "2027-02-01 2027-02-03"), false),
    (past_returns_of("ann", all_three, :on_request), false),
    (past_returns_of("bo", all_three), false),
  )

  is_withdrawn = each(true, false)
  expect is_allowed_from(before, "ann", 0, current => {
    current.past_returns.put("ann", past)
    current.reports.remove(("ann", 1))
    if not is_withdrawn {
      current.reports.put(("ann", 1), report_of("ann", "2027-02-01"))
    }
  }) == is_kept

  expect not is_allowed_from(before, "ann", 0, current => current.past_returns.remove("ann"))
}

test "nobody reports a day that hasn't come yet" {
  expect may_save("ann", :employee, 3, "2027-03-01")
  expect not may_save("ann", :employee, 3, "2027-03-01 2027-03-02")
}

test "no date is on two of an employee's reports" {
  expect not may_save("ann", :employee, each(1, 3), "2027-01-29 2027-02-02")
  expect is_allowed("bo", current => current.reports.put(("bo", 1), report_of("bo", "2027-02-02")))
}

test "a report is private to its own employee" {
  expect not is_allowed(
    "ann",
    current => current.reports.put(("ann", 3), report_of("bo", "2027-02-03")),
  )
}

fn version_of(
  owner: Str,
  starts: Str,
  signature: Signature = signed_by("pat"),
) -> Private<SavedVersion> {
  Private(owner, SavedVersion { contract: started(starts), signature })
}

test "only a clerk changes a contract, and never their own" {
  (user_id, role) = (each("pat", "ann"), each(Role.employee, Role.clerk, Role.admin))
  version = version_of("ann", "2020-01-01", signed_by(user_id))
  expect is_allowed(user_id, role.rank(), current => current.contracts.put(("ann", 1), version))
    == (role is :clerk and user_id == "pat")
}

test "a version of a contract is never altered, and only goes with its employee" {
  var before = sample()
  for number in [1, 2] {
    before.contracts.put(("bo", number), version_of("bo", "2020-01-01"))
  }

  clerk = Role.clerk.rank()
  key = (Text("bo"), each(1, 2))
  altered = version_of("bo", "2021-01-01")
  expect not is_allowed_from(before, "pat", clerk, current => current.contracts.put(key, altered))
  expect not is_allowed_from(before, "pat", clerk, current => current.contracts.remove(key))
  expect is_allowed_from(before, "pat", clerk, current => current.remove_invitee("bo"))
}

test "a contract is only removed along with its account" {
  var tx = saved_state.fake_tx("pat", now(), Role.clerk.rank()), before = sample()
  id = members.add_account(edit tx, "cy@example.com", members.no_password(), database).id
  before.names.put(id, "Cy")
  before.contracts.put((id, 1), version_of(id, "2020-01-01"))
  var after = copy before
  after.remove_invitee(id)
  saved_state.run_rules(before, after, edit tx)
  expect tx.broken_rule?.text() == "a contract is only removed along with its account"
}

test "no reported day is before its employee's start date" {
  starts = each("2027-02-01", "2027-02-02")
  version = version_of("ann", starts)
  expect is_allowed("pat", Role.clerk.rank(), current => current.contracts.put(("ann", 1), version))
    == (starts == "2027-02-01")

  var before = sample()
  before.contracts.put(("bo", 1), version_of("bo", "2020-01-01"))
  before.contracts.put(("bo", 2), version_of("bo", starts))
  report = report_of("bo", "2027-02-01 2027-02-02")
  expect is_allowed_from(before, "bo", 0, current => current.reports.put(("bo", 1), report))
    == (starts == "2027-02-01")
}

test "a contract is private to its own employee, who has a name" {
  (id, owner) = each(("ann", "bo"), ("cy", "cy"))
  version = version_of(owner, "2020-01-01")
  expect not is_allowed(
    "pat",
    Role.clerk.rank(),
    current => current.contracts.put((id, 1), version),
  )
}

test "only a clerk records a pay run, and then it never changes" {
  role = each(Role.employee, Role.clerk, Role.admin)
  expect is_allowed("pat", role.rank(), current => add_run(edit current, 2, :half, :full))
    == (role is :clerk)
  expect not is_allowed("pat", role.rank(), current => add_run(edit current, 1, none, :full))
}

test "a pay line is only saved along with its run" {
  number = each(1, 2)
  expect not is_allowed(
    "pat",
    Role.clerk.rank(),
    current => add_line(edit current, "bo", number, []),
  )
}

test "a decision, a contract or a pay run is signed with its own clerk, time and name" {
  signature = each(
    signed_by("pat"),
    Signature { ..signed_by("pat"), clerk_id: "sam" },
    Signature { ..signed_by("pat"), at: now() - 1s },
    Signature { ..signed_by("pat"), name: "sam" },
    Signature { ..signed_by("pat"), name: none },
  )
  (clerk, is_true) = (Role.clerk.rank(), signature == signed_by("pat"))
  expect is_allowed("pat", clerk, current => add_run(edit current, 2, :half, :full, signature))
    == is_true

  decided =
    report_of("ann", "2027-02-01", each(Status.accepted, Status.returned(:at_work)), signature)
  expect is_allowed("pat", clerk, current => current.reports.put(("ann", 1), decided)) == is_true

  version = version_of("ann", "2020-01-01", signature)
  expect is_allowed("pat", clerk, current => current.contracts.put(("ann", 1), version)) == is_true
}

test "a pay line is saved with its employee's name" {
  name = UserName.of(each("ann", "bo", ""))
  expect is_allowed("pat", Role.clerk.rank(), current => {
    add_run(edit current, 2, :half, :full)
    line = PayLine { changes: [change_on("2027-02-02", :half, :full)], name }
    current.pay_lines.put(("ann", 2), Private("ann", line))
  }) == (name == "ann")
}

test "a record that was saved without names goes on showing the same ones" {
  var renamed = sample()
  for name in ["Ann Lee", "Bo"] {
    renamed.set_name("ann", name)
    expect renamed.recorded_name("ann", none) == "ann"
    expect renamed.recorded_name("ann", "Ann Lee") == "Ann Lee"
  }

  clerk = Role.clerk.rank()
  expect not is_allowed("pat", clerk, current => current.names.put("ann", "Bo"))
  expect not is_allowed("pat", clerk, current => current.original_names.put("ann", "Bo"))
  expect not is_allowed_from(renamed, "pat", clerk, current => current.original_names.remove("ann"))
}

test "no day or correction goes to payroll twice" {
  clerk = Role.clerk.rank()
  expect not is_allowed("pat", clerk, current => add_run(edit current, 2, none, :full))
  expect not is_allowed("pat", clerk, current => {
    for number in [2, 3] { add_run(edit current, number, :half, :full) }
  })
}

fn may_record(before: State, through: Str, changes: [Change]) -> Bool {
  is_allowed_from(before, "pat", Role.clerk.rank(), current => {
    current.pay_runs.put(2, PayRun { through: on(through), recorded: signed_by("pat") })
    add_line(edit current, "ann", 2, changes)
  })
}

test "a pay run has just the accepted days up to its cut-off, at their right pay" {
  var before = sample()
  before.reports.insert(("ann", 3), report_of("ann", "2027-02-10", :accepted))
  before.reports.insert(("ann", 4), report_of("ann", "2027-02-03", :returned(:at_work)))
  (correction, new_day) =
    (change_on("2027-02-02", :half, :full), change_on("2027-02-10", none, :full))
  expect may_record(before, "2027-02-10", [correction, new_day])
  expect not may_record(before, "2027-02-10", [correction])
  expect not may_record(before, "2027-02-09", [correction, new_day])

  // A correction isn't held back.
  expect may_record(before, "2027-01-31", [correction])
  expect not may_record(before, "2027-01-31", [])

  for to in [none, some(Pay.unpaid)] {
    expect not may_record(before, "2027-02-09", [Change { ..correction, to }])
  }

  expect not may_record(before, "2027-02-10", [correction, Change { ..new_day, to: :half }])

  // These are waiting, returned and never reported.
  for date in ["2027-02-01", "2027-02-03", "2027-02-04"] {
    expect not may_record(before, "2027-02-09", [correction, change_on(date, none, :full)])
  }
}

test "no correction goes to payroll ahead of the day that caused it" {
  var before = sample()
  add_line(edit before, "ann", 1, [change_on("2027-02-02", none, :full)])
  late = "2027-01-04 2027-01-05 2027-01-06"
  before.reports.insert(("ann", 3), report_of("ann", late, :accepted))
  new_days = dates_of(late).map(date => Change { date, from: none, to: :full })
  deduction = change_on("2027-02-02", :full, :half)
  expect may_record(before, "2027-01-06", new_days + [deduction])
  expect not may_record(before, "2027-01-05", new_days[..2] + [deduction])
}

test "a pay run leaves nobody out, even someone who has no reports left" {
  var before = sample()
  if each(true, false) {
    before.reports.insert(("bo", 1), report_of("bo", "2027-02-02", :accepted))
  } else {
    add_line(edit before, "bo", 1, [change_on("2027-02-02", none, :full)])
  }

  expect not may_record(before, "2027-03-01", [change_on("2027-02-02", :half, :full)])
}

test "everyone on a report, a contract or a pay run keeps a name" {
  var before = sample()
  part = each("none", "reported", "was paid", "decided", "recorded", "employed", "signed")
  match part {
    "reported" => before.reports.put(("bo", 1), report_of("bo", "2027-02-01"))
    "was paid" => add_line(edit before, "bo", 1, [change_on("2027-02-01", none, :full)])
    "decided" =>
      before.reports.put(("ann", 1), report_of("ann", "2027-02-01", :accepted, signed_by("bo")))
    "recorded" => add_run(edit before, 2, :half, :full, signed_by("bo"))
    "employed" => before.contracts.put(("bo", 1), version_of("bo", "2020-01-01"))
    "signed" => before.contracts.put(("ann", 1), version_of("ann", "2020-01-01", signed_by("bo")))
    else => {}
  }

  expect is_allowed_from(before, "pat", Role.clerk.rank(), current => current.names.remove("bo"))
    == (part == "none")
}

test "someone with no name can't have a report" {
  expect not is_allowed(
    "cy",
    current => current.reports.put(("cy", 1), report_of("cy", "2027-02-01")),
  )
}

test "only an admin sets the terms" {
  role = each(Role.employee, Role.clerk, Role.admin)
  expect is_allowed("bo", role.rank(), current => { current.time_zone = "Asia/Tokyo" })
    == (role is :admin)
  expect is_allowed(
    "bo",
    role.rank(),
    current => current.amendments.put(on("2027-03-02"), month_old()),
  ) == (role is :admin)
}

test "not even an admin changes the allowance for days that have passed" {
  admin = Role.admin.rank()
  expect not is_allowed(
    "bo",
    admin,
    current => current.amendments.put(on("2027-03-01"), month_old()),
  )
  expect not is_allowed("bo", admin, current => { current.first_allowance = none })
  expect not is_allowed("bo", admin, current => {
    if edit current.first_allowance is some(first) { first.allowance.full = 0 }
  })

  expect not is_allowed("bo", admin, current => {
    if edit current.first_allowance is some(first) { first.allowance.steps = stepped.steps }
  })
}

test "a day that has begun stays begun, whatever the time zone" {
  remembered = each(none, some(on("2027-02-28")), some(on("2027-03-01")))
  expect is_allowed("bo", Role.admin.rank(), current => {
    current.time_zone = "Pacific/Pago_Pago"
    current.begun_before_move = remembered
  }) == (remembered == on("2027-03-01"))
}

test "a change can't start on a day that had begun before the time zone moved" {
  moved = State { time_zone: "Pacific/Pago_Pago", begun_before_move: on("2027-03-01") }
  starts = each("2027-03-01", "2027-03-02")
  expect is_allowed_from(
    moved,
    "bo",
    Role.admin.rank(),
    current => current.amendments.put(on(starts), month_old()),
  ) == (starts == "2027-03-02")
}

test "the first allowance's 30 days begin when it's set" {
  set_at = each(now(), now() + 24h)
  expect is_allowed_from(State {}, "bo", Role.admin.rank(), current => {
    current.first_allowance = SavedAllowance { ..month_old(), set_at }
  }) == (set_at == now())
}
