// One employee's sheet, as the server sends it. No grade is saved, so none can go out of date.
import time { Date }
import ./absence { Dates, Reason, Status }
import ./balance { Balance, balance_on }
import ./changes { Change }
import ./grading { Day, grade, is_graded_by, pay_of }
import ./payroll
import ./contract { Contract }
import ./entitlement { Entitlement }

pub data Signed { clerk: Text, at: Moment }

pub data Report {
  key number: Int,
  dates: Dates,
  sent_at: Moment,
  status: Status,
  decided: Signed?,

  // Those of its days that were returned before it got this status, each with its latest reason.
  returned_before: Map<Date, Reason> = Map(),
}

pub data Version { key number: Int, contract: Contract, signed: Signed }

// It's the latest version that counts, for every date.
pub fn current_contract(versions: [Version]) -> Contract? {
  versions.max_by(version => version.number)?.contract
}

// What one pay run had for this employee.
pub data Payment { at: Moment, changes: List<Change> }

pub data Sheet {
  employee_id: Text,
  name: Text,
  today: Date,
  entitlement: Entitlement,
  versions: List<Version> = [],  // of their contract, oldest first
  reports: List<Report>,
  payments: List<Payment>,
}

pub fn Sheet.report(self, number: Int) -> read Report? {
  @reports.first_where(report => report.number == number)
}

pub fn Sheet.dates_with(self, status: Status) -> List<Date> {
  claim every date: Date {
    result.has(date)
      == (any report in @reports { report.status == status and report.dates.has(date) })
  }

  var dates = List<Date>()
  for report in @reports {
    if report.status == status { dates.extend(report.dates) }
  }

  dates
}

// The accepted days, with their pay.
pub fn Sheet.days(self) -> List<Day> {
  claim @would_have(result, [], [])

  grade(@dates_with(:accepted), @entitlement)
}

// What's left for the next sick day after these. That's today, unless today is among them.
pub fn Sheet.balance_after(self, days: [Day]) -> Balance {
  claim result.is_right(days, @entitlement)
  claim match days.last() {
    some(last) if last.date >= @today =>
      last.date.year == 9999 or time.days_between(last.date, result.date) == 1
    else => result.date == @today
  }

  after_last = days.last()?.date.plus_days(1) else @today
  balance_on(days, @entitlement, max(@today, after_last))
}

// The days as they would be if these dates were accepted too.
pub fn Sheet.days_with(self, dates: [Date]) -> List<Day> {
  claim @would_have(result, dates, [])

  grade(@dates_with(:accepted) + dates, @entitlement)
}

// What would change if these dates were accepted.
pub fn Sheet.if_added(self, dates: [Date]) -> List<Change> {
  claim every after: List<Day> {
    if @would_have(after, dates, []) { changes.are_between(result, @days(), after) }
  }

  days = @days_with(dates)
  proof @has_one_grading(days, dates, [])
  changes.between(@days(), days)
}

// What would change if these dates were no longer accepted.
pub fn Sheet.if_removed(self, dates: [Date]) -> List<Change> {
  claim every after: List<Day> {
    if @would_have(after, [], dates) { changes.are_between(result, @days(), after) }
  }

  days = grade(@dates_with(:accepted).filter(date => not dates.has(date)), @entitlement)
  proof @has_one_grading(days, [], dates)
  changes.between(@days(), days)
}

// What would change if this were their contract.
pub fn Sheet.if_under(self, contract: Contract) -> List<Change> {
  claim every after: List<Day> {
    if @under(contract).would_have(after, [], []) { changes.are_between(result, @days(), after) }
  }

  changed = @under(contract)
  days = changed.days()
  proof changed.has_one_grading(days, [], [])
  changes.between(@days(), days)
}

pub fn Sheet.under(self, contract: Contract) -> Sheet {
  claim result.entitlement.contract == contract and result.entitlement.policy == @entitlement.policy
  claim result.reports == @reports

  Sheet { ..self, entitlement: Entitlement { policy: @entitlement.policy, contract } }
}

// Those of these dates that aren't on the contract's weekdays. They're graded like any other.
pub fn Sheet.outside_week(self, dates: [Date]) -> List<Date> {
  dates.filter(date => @entitlement.contract?.is_outside_week(date) else false)
}

// Every change that has been in a pay run, oldest first.
pub fn Sheet.sent(self) -> List<Change> { @payments.flat_map(payment => copy payment.changes) }

// The regraded days that payroll already has, even if that's at no pay.
pub fn Sheet.with_payroll(self, effect: [Change]) -> List<Date> {
  claim every date: Date {
    result.has(date)
      == (payroll.last_sent(@sent(), date) is not none and any change in effect {
        change.date == date and change.from is not none and change.to is not none
      })
  }

  paid = grading.pay_by_date(payroll.as_paid(@sent()))
  effect.filter(change => change.is_regrade() and paid.has(change.date)).map(change => change.date)
}

// The pay that a sheet shows for the next sick day is what that day gets once it's accepted.
pub proof fn next_day_gets_what_was_shown(sheet: Sheet) {
  require every day in sheet.days() { day.date.year < 9999 }

  spec shown = sheet.balance_after(sheet.days())
  claim pay_of(sheet.days_with([shown.date]), shown.date) == shown.pay()

  grading.next_day_is_graded_last(
    sheet.days(),
    sheet.days_with([shown.date]),
    sheet.entitlement,
    shown.date,
  )
}

// These are just the accepted days, rightly graded, once some dates have been added or removed.
pub spec fn Sheet.would_have(self, days: [Day], added: [Date], removed: [Date]) -> Bool {
  is_graded_by(days, @entitlement) and every date: Date {
    (pay_of(days, date) is not none)
      == ((@is_accepted(date) or added.has(date)) and not removed.has(date))
  }
}

spec fn Sheet.is_accepted(self, date: Date) -> Bool {
  any report in @reports { report.status is :accepted and report.dates.has(date) }
}

proof fn Sheet.has_one_grading(self, days: [Day], added: [Date], removed: [Date]) {
  require @would_have(days, added, removed)
  claim every other: List<Day> {
    every date: Date {
      if @would_have(other, added, removed) { pay_of(other, date) == pay_of(days, date) }
    }
  } by {
    grading.gradings_agree(other, @entitlement, days, @entitlement, date)
  }
}
