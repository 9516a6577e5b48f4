import ./absence { Status, dates_of, on }
import ./changes { summary }
import ./contract { started, with_week }
import ./grading { allowing }

// Two days of each kind are allowed. The reports are numbered in the order that they're given.
fn sheet_with(reports: [(Status, Str)]) -> Sheet {
  Sheet {
    employee_id: "ann",
    name: "Ann",
    today: on("2027-01-08"),
    entitlement: allowing(2, 2),
    reports: List.filled_by(reports.size, i => Report {
      number: i + 1,
      dates: dates_of(reports[i].1),
      sent_at: Clock.now(),
      status: reports[i].0,
      decided: none,
    }),
    payments: [],
  }
}

fn listed(sheet: Sheet) -> List<Text> { pick(sheet).map(it => summary(it.changes).join(", ")) }

test "only a waiting report is picked, and it can be at any pay" {
  expect listed(sheet_with([])).is_empty()
  expect listed(sheet_with([
    (:accepted, "2026-12-07 2026-12-08 2026-12-09 2026-12-10"),
    (:returned(:at_work), "2027-01-05"),
    (:waiting, "2027-01-04"),
  ])) == ["2027-01-04 new unpaid"]
}

test "a late report is picked unless it would regrade a day, even upward" {
  expect listed(sheet_with([(:accepted, "2026-12-07"), (:waiting, "2026-12-01")]))
    == ["2026-12-01 new full"]
  expect listed(sheet_with([(:accepted, "2026-12-07 2026-12-08"), (:waiting, "2026-12-01")]))
    .is_empty()

  // This takes June's day down to no pay and the next March's up to full pay.
  var sheet = sheet_with([(:accepted, "2025-06-02 2026-03-02"), (:waiting, "2025-01-06")])
  sheet.entitlement = allowing(1, 0)
  expect listed(sheet).is_empty()
}

test "one day outside that date's weekdays keeps a report back, but not a later one" {
  var sheet = sheet_with([(:waiting, "2026-12-25 2026-12-26"), (:waiting, "2027-01-02")])
  sheet.entitlement.contract = with_week(started("2020-01-01"), "2027-01-01", :shifts(5))
  expect listed(sheet) == ["2027-01-02 new full"]
}

test "reports share the allowance in date order, whatever order they were sent in" {
  expect listed(sheet_with([(:waiting, "2027-01-06 2027-01-07"), (:waiting, "2027-01-04")]))
    == ["2027-01-04 new full", "2027-01-06 new full, 2027-01-07 new half"]
}

test "of two reports that would only regrade a day together, the later one waits" {
  expect listed(sheet_with([
    (:accepted, "2026-12-07"),
    (:waiting, "2026-12-02"),
    (:waiting, "2026-12-01"),
    (:waiting, "2027-01-04"),
  ])) == ["2026-12-01 new full", "2027-01-04 new half"]
}

test "a report waits if it would change the pay that's listed for an earlier one" {
  expect listed(sheet_with([(:waiting, "2026-12-01 2026-12-10"), (:waiting, "2026-12-02")]))
    == ["2026-12-01 new full, 2026-12-10 new full"]
}

// After the first waiting report, the second would be unpaid, and so would regrade nothing.
test "a report that the queue shows as regrading is never picked" {
  sheet = sheet_with([
    (:accepted, "2026-12-07 2026-12-08"),
    (:waiting, "2025-12-02 2025-12-03 2025-12-04 2025-12-05"),
    (:waiting, "2026-12-01"),
  ])
  expect pick(sheet).map(it => it.report.number) == [2]
}
