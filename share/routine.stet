// Picks the waiting reports that a clerk can accept in one go, without opening each.
import ./changes { Change }
import ./grading { Day, grade }
import ./sheet { Report, Sheet }

// `changes` has each of the report's days, with the pay that it will get.
pub data Routine { report: Report, changes: List<Change> }

// Earliest absence first. Two reports that each regrade nothing may do so together, so each is
// also judged as if those before it had been accepted.
pub fn pick(sheet: Sheet) -> List<Routine> {
  waiting = sheet.reports.filter(report => report.status is :waiting)
  if waiting.is_empty() { return [] }

  accepted = sheet.days()
  var picked = List<Routine>(), days = accepted
  for report in waiting.sorted_by(it => it.dates[0]) {
    if not sheet.outside_week(report.dates).is_empty() { continue }
    if not keeps_pay(accepted, sheet.days_with(report.dates)) { continue }
    with_it = grade(days.map(day => day.date) + report.dates, sheet.entitlement)
    if not keeps_pay(days, with_it) { continue }

    picked.push(Routine { report, changes: changes.between(days, with_it) })
    days = with_it
  }

  picked
}

fn keeps_pay(before: [Day], after: [Day]) -> Bool {
  pays = grading.pay_by_date(after)
  before.all(day => pays.get(day.date) == day.pay)
}
