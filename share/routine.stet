// Picks the waiting reports that a clerk can accept in one go, without opening each.
part proofs/routine

import time { Date }
import ./changes { Change }
import ./entitlement { Entitlement }
import ./grading { Day, grade, pay_of }
import ./sheet { Report, Sheet }

// `changes` has each of the report's days, with the pay that it will get.
pub data Routine { report: Report, changes: List<Change> }

// Earliest absence first. Two reports that each regrade nothing may do so together, so each is
// also judged as if those before it had been accepted.
pub fn pick(sheet: Sheet) -> List<Routine> {
  claim every it in result {
    sheet.reports.has(it.report) and is_routine(sheet, it.report)
  }

  claim result.is_empty() == (every report in sheet.reports { not is_routine(sheet, report) })

  // Once they're all accepted, no day that was already accepted has different pay, and each listed
  // day has the pay that was listed.
  claim any after: List<Day> { is_outcome(after, sheet, result) }

  waiting = sheet.reports.filter(report => report.status is :waiting).sorted_by(it => it.dates[0])
  if waiting.is_empty() { return [] }

  accepted = sheet.days()
  var picked = List<Routine>(), days = accepted
  for done, report in waiting {
    invariant every it in picked {
      sheet.reports.has(it.report) and is_routine(sheet, it.report)
    }

    invariant picked.is_empty() == (every i in 0..done { not is_routine(sheet, waiting[i]) })
    invariant is_outcome(days, sheet, picked)
    invariant if picked.is_empty() { identical(days, accepted) }

    if not report.returned_before.is_empty() { continue }
    if not sheet.outside_week(report.dates).is_empty() { continue }
    if not keeps_pay(accepted, sheet.days_with(report.dates)) { continue }
    with_it = extended(days, report.dates, sheet.entitlement)
    proof first_is_judged_alone(sheet, report, days, with_it)
    if not keeps_pay(days, with_it) { continue }

    next = Routine { report, changes: changes.between(days, with_it) }
    proof outcome_grows(sheet, picked, days, next, with_it)
    picked.push(next)
    days = with_it
  }

  picked
}

pub spec fn is_routine(sheet: Sheet, report: Report) -> Bool {
  report.status is :waiting
    and report.returned_before.is_empty()
    and (every date in report.dates {
      if sheet.entitlement.contract is some(terms) and terms.week_on(date) is :weekdays(chosen) {
        chosen.has(date.weekday())
      }
    })
    and regrades_nothing(sheet.days(), sheet.days_with(report.dates))
}

// `after` is just the accepted days and the picked ones, rightly graded.
spec fn is_outcome(after: [Day], sheet: Sheet, picked: [Routine]) -> Bool {
  grading.is_graded_by(after, sheet.entitlement)
    and (every date: Date {
      (pay_of(after, date) is not none)
        == (pay_of(sheet.days(), date) is not none
          or any it in picked { it.report.dates.has(date) })
    })
    and regrades_nothing(sheet.days(), after)
    and (every it in picked {
      every change in it.changes {
        it.report.dates.has(change.date)
          and change.from is none
          and change.to is not none
          and change.to == pay_of(after, change.date)
      }
    })
    and every date: Date {
      pay_of(after, date) == pay_of(sheet.days(), date) or any it in picked {
        any change in it.changes { change.date == date }
      }
    }
}

spec fn regrades_nothing(before: [Day], after: [Day]) -> Bool {
  every date: Date {
    pay_of(before, date) is none or pay_of(after, date) == pay_of(before, date)
  }
}

fn keeps_pay(before: [Day], after: [Day]) -> Bool {
  proved require grading.is_in_date_order(before)
  claim result == regrades_nothing(before, after)

  pays = grading.pay_by_date(after)
  before.all(day => pays.get(day.date) == day.pay)
}

fn extended(days: [Day], dates: [Date], entitlement: Entitlement) -> List<Day> {
  claim is_extension(result, days, dates, entitlement)

  grade(days.map(day => day.date) + dates, entitlement)
}
