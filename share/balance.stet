// How much of the allowance is left, and when used days come back.
import time { Date }
import ./grading { Day, Pay, is_in_year_before, used_before }
import ./policy { Allowance, Policy }

// The first date on which a paid day no longer counts.
pub fn comes_back(used: Date) -> Date {
  require used.year < 9999
  claim every date: Date { is_in_year_before(used, date) == (used < date < result) }

  if used.month == 2 and used.day == 29 { return Date { year: used.year + 1, month: 3, day: 1 } }
  Date { year: used.year + 1, month: used.month, day: used.day }
}

// One kind of pay, as it stands for someone's next sick day.
pub data Pot { allowed: Size, used: Size }

// More may have been used than is allowed, if the allowance has been cut.
pub fn Pot.left(self) -> Size { max(0, @allowed - @used) }

pub data Balance { date: Date, full: Pot, half: Pot }

pub fn balance_on(days: [Day], policy: Policy, date: Date) -> Balance {
  // What an employee is told to expect is what the day would get.
  claim result.pay() == grading.pay_on(days, date, policy.allowance_on(date))

  Allowance { full, half } = policy.allowance_on(date)
  Balance {
    date,
    full: Pot { allowed: full, used: used_before(days, date, :full) },
    half: Pot { allowed: half, used: used_before(days, date, :half) },
  }
}

pub fn Balance.pay(self) -> Pay {
  if @full.left() > 0 { :full } else if @half.left() > 0 { :half } else { :unpaid }
}

// The balance on `start`, and on each date in the year after it when what's left changes.
pub fn outlook(days: [Day], policy: Policy, start: Date) -> List<Balance> {
  counting = still_counting(days, start)
  var steps = List<Balance>()
  for date in start.through(comes_back(start)) {
    next = balance_on(counting, policy, date)
    is_same = steps.last() is some(last)
      and last.full.left() == next.full.left()
      and last.half.left() == next.half.left()
    if not is_same { steps.push(next) }
  }

  steps
}

// Days of one kind that were used close together, and so come back one after another.
pub data Comeback { pay: Pay, used: List<Date> }

pub fn comebacks(days: [Day], start: Date) -> List<Comeback> {
  var groups = List<Comeback>()
  for day in still_counting(days, start) {
    if edit groups.last() is some(group) and group.goes_on_with(day) {
      group.used.push(day.date)
    } else {
      groups.push(Comeback { pay: day.pay, used: [day.date] })
    }
  }

  groups
}

// A weekend doesn't break a group.
fn Comeback.goes_on_with(self, day: Day) -> Bool {
  @pay == day.pay and @used.last() is some(latest) and time.days_between(latest, day.date) <= 3
}

fn still_counting(days: [Day], date: Date) -> List<Day> {
  days.filter(day => day.pay != :unpaid and is_in_year_before(day.date, date))
}
