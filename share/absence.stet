// What a report is made of. None of it is free text, so it can't hold a medical detail.
import time { Date }

pub type Dates = List<Date>
  where not it.is_empty() and is_ascending(it), "Choose at least one day, and each day only once."

// Why a clerk returned a report.
pub table Reason  | text: Str {
  not_working_day | "A date isn't one of your working days."
  other_leave     | "A date is already recorded as other leave."
  at_work         | "Our records show you at work on one of these dates."
  missing_day     | "A day seems to be missing."
  on_request      | "You asked to change this report."
  talk_to_payroll | "Please talk to payroll about this report."
}

pub type Status = waiting | accepted | returned(Reason)

// This leaves room to enter the history that affects today's pay, and stops a mistyped year.
// `replaced` has the dates of the report that's being corrected, which may be older than that by
// now.
pub fn earliest_reportable(today: Date, replaced: [Date]) -> Date {
  claim every date in replaced { result <= date }

  limit = today.plus_months(-36) else panic("the clock is wrong")
  min(limit, replaced.min() else limit)
}

pub fn is_ascending(dates: [Date]) -> Bool {
  claim result == (every i in 1..dates.size { dates[i - 1] < dates[i] })

  for i in 1..dates.size {
    if dates[i - 1] >= dates[i] { return false }
  }

  true
}
