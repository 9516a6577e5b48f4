// What payroll has been told about an employee's sick days, and what it still has to be told.
import time { Date }
import ./changes { Change }
import ./grading { Day, Pay }

// The days as payroll has them, once it has been sent these changes in order.
pub fn as_paid(sent: [Change]) -> List<Day> {
  var days = List<Day>()
  for change in sent {
    days.retain(day => day.date != change.date)
    if change.to is some(pay) { days.push(Day { date: change.date, pay }) }
  }

  days
}

// The new days up to `through`, and every correction. A correction isn't held back, since payroll
// could then be sent a late day without the later one that it has regraded.
pub fn outstanding(sent: [Change], graded: [Day], through: Date) -> List<Change> {
  changes.between(as_paid(sent), graded)
    .filter(change => change.date <= through or change.from is not none)
}

// An amount of sick pay, where 1 is an ordinary day's pay.
pub type DaysPay = Decimal(1)

table worth(pay: Pay?) -> DaysPay {
  some(:full) => 1
  some(:half) => 0.5
  else        => 0
}

// How much a change adds to someone's sick pay, which may be less than nothing.
pub fn amount(change: Change) -> DaysPay { worth(change.to) - worth(change.from) }
