// The differences between two gradings of one employee's days.
import time { Date }
import ./grading { Day, Pay, pay_by_date, pay_of }

// `from` is none for a day that's new, and `to` is none for one that's taken back.
pub data Change { key date: Date, from: Pay?, to: Pay? }

pub fn Change.is_regrade(self) -> Bool { @from is not none and @to is not none }

// How many of these are new days at this pay.
pub fn count_new(changes: [Change], pay: Pay) -> Int {
  changes.count(change => change.from is none and change.to == pay)
}

// Lists every day whose pay differs and no other, once each and in date order.
pub fn between(before: [Day], after: [Day]) -> List<Change> {
  claim are_between(result, before, after)

  dates = (before.map(day => day.date) + after.map(day => day.date)).sorted()
  (was, now) = (pay_by_date(before), pay_by_date(after))
  var changes = List<Change>()
  for done, date in dates {
    invariant every change in changes { is_real(change, before, after) }
    invariant every i in 0..done {
      if pay_of(before, dates[i]) != pay_of(after, dates[i]) {
        any change in changes { change.date == dates[i] }
      }
    }

    invariant are_in_date_order(changes)
    invariant if changes.last() is some(latest) { done > 0 and latest.date <= dates[done - 1] }

    (from, to) = (was.get(date), now.get(date))
    if from != to and changes.last()?.date != date { changes.push(Change { date, from, to }) }
  }

  changes
}

pub spec fn are_between(changes: [Change], before: [Day], after: [Day]) -> Bool {
  are_in_date_order(changes)
    and (every change in changes { is_real(change, before, after) })
    and every date: Date {
      if pay_of(before, date) != pay_of(after, date) {
        any change in changes { change.date == date }
      }
    }
}

spec fn is_real(change: Change, before: [Day], after: [Day]) -> Bool {
  change.from == pay_of(before, change.date)
    and change.to == pay_of(after, change.date)
    and change.from != change.to
}

pub spec fn are_in_date_order(changes: [Change]) -> Bool {
  every i in 0..changes.size {
    every j in 0..i { changes[j].date < changes[i].date }
  }
}
