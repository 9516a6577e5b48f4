// Works out which sick days get full, half or no pay. The server and the page both use this.
import time { Date }
import ./policy { Allowance, Policy }

pub type Pay = full | half | unpaid

pub data Day { key date: Date, pay: Pay }

// Whether `earlier` is in the year before `date`. A day drops out of that on its anniversary.
pub fn is_in_year_before(earlier: Date, date: Date) -> Bool {
  earlier < date
    and (date.year, date.month, date.day) < (earlier.year + 1, earlier.month, earlier.day)
}

// How many days got `pay` in the year before `date`.
pub fn used_before(days: [Day], date: Date, pay: Pay) -> Size {
  days.count(day => day.pay == pay and is_in_year_before(day.date, date))
}

// What a sick day on `date` gets, after these days.
pub fn pay_on(days: [Day], date: Date, allowance: Allowance) -> Pay {
  if used_before(days, date, :full) < allowance.full { return :full }
  if used_before(days, date, :half) < allowance.half { :half } else { :unpaid }
}

// Grades one employee's sick days, which may come in any order and more than once.
pub fn grade(dates: [Date], policy: Policy) -> List<Day> {
  // Just these dates are graded, once each and in date order.
  claim every date in dates {
    any day in result { day.date == date }
  }

  claim every day in result { dates.has(day.date) }
  claim is_in_date_order(result)

  // A day's pay depends only on the paid days in the year before it.
  claim follows_policy(result, policy)

  in_order = dates.sorted()
  var days = List<Day>()
  for done, date in in_order {
    invariant every i in 0..done {
      any day in days { day.date == in_order[i] }
    }

    invariant every day in days { dates.has(day.date) }
    invariant if days.last() is some(latest) { done > 0 and latest.date == in_order[done - 1] }
    invariant is_in_date_order(days) and follows_policy(days, policy)

    if days.last()?.date == date { continue }
    days.push(Day { date, pay: pay_on(days, date, policy.allowance_on(date)) })
  }

  days
}

// No rolling year, wherever it ends, has more paid days of a kind than were ever allowed during it.
pub proof fn no_year_is_overpaid(dates: [Date], policy: Policy, end: Date, most: Allowance) {
  require allows_at_most(policy, end, most)
  claim used_before(grade(dates, policy), end, :full) <= most.full
  claim used_before(grade(dates, policy), end, :half) <= most.half

  year_is_within(grade(dates, policy), policy, end, most)
}

// The year's last paid day looked back over all of its others.
proof fn year_is_within(days: [Day], policy: Policy, end: Date, most: Allowance) {
  require is_in_date_order(days) and follows_policy(days, policy)
  require allows_at_most(policy, end, most)
  claim used_before(days, end, :full) <= most.full and used_before(days, end, :half) <= most.half

  last = days.last() else return
  earlier = days[..days.size - 1]
  year_is_within(earlier, policy, end, most)
  if is_in_year_before(last.date, end) {
    prove every day in earlier {
      if is_in_year_before(day.date, end) { is_in_year_before(day.date, last.date) }
    }

    prove used_before(earlier, end, last.pay) <= used_before(earlier, last.date, last.pay)
  }
}

spec fn allows_at_most(policy: Policy, end: Date, most: Allowance) -> Bool {
  every date: Date {
    if is_in_year_before(date, end) {
      policy.allowance_on(date).full <= most.full and policy.allowance_on(date).half <= most.half
    }
  }
}

spec fn is_in_date_order(days: [Day]) -> Bool {
  every i in 0..days.size {
    every j in 0..i { days[j].date < days[i].date }
  }
}

spec fn follows_policy(days: [Day], policy: Policy) -> Bool {
  every i in 0..days.size {
    is_rightly_graded(days[i], days[..i], policy.allowance_on(days[i].date))
  }
}

spec fn is_rightly_graded(day: Day, earlier: [Day], allowance: Allowance) -> Bool {
  has_full_left = used_before(earlier, day.date, :full) < allowance.full
  has_half_left = used_before(earlier, day.date, :half) < allowance.half
  match day.pay {
    :full => has_full_left
    :half => has_half_left and not has_full_left
    :unpaid => not has_full_left and not has_half_left
  }
}
