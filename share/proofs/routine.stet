// The steps behind routine.stet's claims.
part of routine

spec fn is_extension(longer: [Day], days: [Day], dates: [Date], entitlement: Entitlement) -> Bool {
  grading.is_graded_by(longer, entitlement) and every date: Date {
    (pay_of(longer, date) is not none) == (pay_of(days, date) is not none or dates.has(date))
  }
}

// Until a report has been picked, both ways of judging the next one agree.
proof fn first_is_judged_alone(sheet: Sheet, report: Report, days: [Day], with_it: [Day]) {
  require is_extension(with_it, days, report.dates, sheet.entitlement)

  spec alone = sheet.days_with(report.dates)
  claim if identical(days, sheet.days()) {
    every date: Date { pay_of(with_it, date) == pay_of(alone, date) }
  }

  if identical(days, sheet.days()) {
    prove every date: Date { pay_of(with_it, date) == pay_of(alone, date) } by {
      grading.gradings_agree(with_it, sheet.entitlement, alone, sheet.entitlement, date)
    }
  }
}

proof fn outcome_grows(
  sheet: Sheet,
  picked: [Routine],
  days: [Day],
  next: Routine,
  with_it: [Day],
) {
  require is_outcome(days, sheet, picked)
  require is_extension(with_it, days, next.report.dates, sheet.entitlement)
  require regrades_nothing(days, with_it) and changes.are_between(next.changes, days, with_it)
  claim is_outcome(with_it, sheet, picked + [next])
}
