// One employee's sheet, as the server sends it. No grade is saved, so none can go out of date.
import time { Date }
import ./absence { Dates, Status }
import ./balance { Balance, balance_on }
import ./changes { Change }
import ./grading { Day, grade }
import ./policy { Policy }

pub data Signed { clerk: Text, at: Moment }

pub data Report { key number: Int, dates: Dates, sent_at: Moment, status: Status, decided: Signed? }

// What one pay run had for this employee.
pub data Payment { at: Moment, changes: List<Change> }

pub data Sheet {
  employee_id: Text,
  name: Text,
  today: Date,
  policy: Policy,
  reports: List<Report>,
  payments: List<Payment>,
}

pub fn Sheet.dates_with(self, status: Status) -> List<Date> {
  claim every date: Date {
    result.has(date)
      == (any report in @reports { report.status == status and report.dates.has(date) })
  }

  var dates = List<Date>()
  for done, report in @reports {
    invariant every date: Date {
      dates.has(date) == (any earlier in @reports[..done] {
        earlier.status == status and earlier.dates.has(date)
      })
    }

    if report.status == status { dates.extend(report.dates) }
  }

  dates
}

// The accepted days, with their pay.
pub fn Sheet.days(self) -> List<Day> { grade(@dates_with(:accepted), @policy) }

// What's left for the next sick day after these. That's today, unless today is among them.
pub fn Sheet.balance_after(self, days: [Day]) -> Balance {
  after_last = days.last()?.date.plus_days(1) else @today
  balance_on(days, @policy, max(@today, after_last))
}

// The days as they would be if these dates were accepted too.
pub fn Sheet.days_with(self, dates: [Date]) -> List<Day> {
  grade(@dates_with(:accepted) + dates, @policy)
}

// What would change if these dates were accepted.
pub fn Sheet.if_added(self, dates: [Date]) -> List<Change> {
  changes.between(@days(), @days_with(dates))
}

// What would change if these dates were no longer accepted.
pub fn Sheet.if_removed(self, dates: [Date]) -> List<Change> {
  rest = @dates_with(:accepted).filter(date => not dates.has(date))
  changes.between(@days(), grade(rest, @policy))
}
