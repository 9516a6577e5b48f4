// What payroll has been told about an employee's sick days, and what it still has to be told.
part proofs/payroll

import time { Date }
import ./changes { Change }
import ./grading { Day, Pay, pay_of }

// The days as payroll has them, once it has been sent these changes in order.
pub fn as_paid(sent: [Change]) -> List<Day> {
  claim every date: Date { pay_of(result, date) == last_sent(sent, date) }

  var paid = Map<Date, Pay>()
  for done, change in sent {
    invariant every date: Date { paid.get(date) == last_sent(sent[..done], date) }

    if change.to is some(pay) { paid[change.date] = pay } else { _ = paid.swap_remove(change.date) }
  }

  paid.map((date, pay) => Day { date, pay })
}

// The new days up to `through`, and every correction. A correction isn't held back, since payroll
// could then be sent a late day without the later one that it has regraded.
pub fn outstanding(sent: [Change], graded: [Day], through: Date) -> List<Change> {
  // Each change goes from what payroll last had to the day's right pay.
  claim every change in result {
    change.from == last_sent(sent, change.date)
      and change.to == pay_of(graded, change.date)
      and is_due(sent, graded, through, change.date)
  }

  // Every day that's due is there, once.
  claim every date: Date {
    if is_due(sent, graded, through, date) {
      any change in result { change.date == date }
    }
  }

  claim changes.are_in_date_order(result)

  changes.between(as_paid(sent), graded)
    .filter(change => change.date <= through or change.from is not none)
}

// An amount of sick pay, where 1 is an ordinary day's pay.
pub type DaysPay = Decimal(1)

table worth(pay: Pay?) -> DaysPay {
  some(:full) => 1
  some(:half) => 0.5
  else        => 0
}

// How much a change adds to someone's sick pay, which may be less than nothing.
pub fn amount(change: Change) -> DaysPay {
  claim result.units == tenths_added(change)

  worth(change.to) - worth(change.from)
}

// After a run, the amounts that all the runs have had for a day add up to just what it's owed. Only
// a new day after the cut-off has had nothing. The next run can rely on this one in the same way.
pub proof fn runs_add_up(sent: [Change], graded: [Day], through: Date, date: Date) {
  require is_unbroken(sent)

  spec all_sent = sent + outstanding(sent, graded, through)
  spec is_held_back = date > through and last_sent(sent, date) is none
  spec owed = if is_held_back { none } else { pay_of(graded, date) }
  claim last_sent(all_sent, date) == owed and tenths_paid(all_sent, date) == tenths(owed)
  claim is_unbroken(all_sent)

  run = outstanding(sent, graded, through)
  last_sent_after(sent, run, date)
  stays_unbroken(sent, run)
  amounts_cancel(sent + run, date)
}

// The pay in the latest change that was sent for this date.
pub spec fn last_sent(sent: [Change], date: Date) -> Pay? {
  latest = try sent.last()
  if latest.date == date { latest.to } else { last_sent(sent[..sent.size - 1], date) }
}

spec fn is_due(sent: [Change], graded: [Day], through: Date, date: Date) -> Bool {
  match last_sent(sent, date) {
    some(paid) => pay_of(graded, date) != paid
    none => pay_of(graded, date) is not none and date <= through
  }
}

// Each change starts from where the last one for its day ended.
spec fn is_unbroken(sent: [Change]) -> Bool {
  latest = sent.last() else return true
  earlier = sent[..sent.size - 1]
  latest.from == last_sent(earlier, latest.date) and is_unbroken(earlier)
}

spec fn tenths_paid(sent: [Change], date: Date) -> Int {
  sent.sum(change => if change.date == date { tenths_added(change) } else { 0 })
}

spec fn tenths_added(change: Change) -> Int { tenths(change.to) - tenths(change.from) }

spec fn tenths(pay: Pay?) -> Int {
  if pay is some(:full) { 10 } else if pay is some(:half) { 5 } else { 0 }
}
