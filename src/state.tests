// These tests break each rule in `State.rules` on purpose. The mutations never do, so nothing else
// would notice if a rule were weakened or removed. The same works for a rule that you add.
import ../share/absence { dates_of }

fn anns_report(dates: Str) -> Private<Report> {
  Private("ann", Report { dates: dates_of(dates), sent_at: Moment.epoch() })
}

// Returns whether the rules let `user_id` make this edit, starting from a State in which Ann has
// one report.
fn is_allowed(user_id: Str, role: Int = 0, make_edit: fn(edit State)) -> Bool {
  var before = State {}
  before.reports.insert(("ann", 1), anns_report("2027-02-01"))
  var after = copy before, tx = saved_state.fake_tx(user_id, Moment.epoch(), role)
  make_edit(edit after)
  saved_state.run_rules(before, after, edit tx)
  tx.broken_rule is none  // It's an Error, whose text() is the rule's message, or else its name.
}

test "only staff can set someone else's name" {
  expect is_allowed("ann", current => current.names.put("ann", "Ann"))
  expect not is_allowed("bo", current => current.names.put("ann", "Ann"))
  expect is_allowed("bo", Role.clerk.rank(), current => current.names.put("ann", "Ann"))
}

test "only the employee says which days they missed" {
  expect is_allowed("ann", current => current.reports.put(("ann", 2), anns_report("2027-02-02")))
  expect not is_allowed("bo", current => current.reports.put(("ann", 2), anns_report("2027-02-02")))
  expect not is_allowed("bo", current => current.reports.remove(("ann", 1)))
}
