// How much of the allowance is left, and when used days come back.
part proofs/balance

import time { Date }
import ./grading { Day, Pay, is_in_year_before, used_before }
import ./entitlement { Entitlement, Quota }

// The first date on which a paid day no longer counts.
pub fn comes_back(used: Date) -> Date {
  require used.year < 9999
  claim every date: Date { is_in_year_before(used, date) == (used < date < result) }

  if used.month == 2 and used.day == 29 { return Date { year: used.year + 1, month: 3, day: 1 } }
  Date { year: used.year + 1, month: used.month, day: used.day }
}

// One kind of pay, as it stands for someone's next sick day.
pub data Pot { allowed: Size, used: Size }

// More may have been used than is allowed, if the allowance has been cut.
pub fn Pot.left(self) -> Size { max(0, @allowed - @used) }

pub data Balance { date: Date, full: Pot, half: Pot }

pub fn balance_on(days: [Day], entitlement: Entitlement, date: Date) -> Balance {
  // What an employee is told to expect is what the day would get.
  claim result.pay() == grading.pay_on(days, date, entitlement.quota_on(date))
  claim result.date == date and result.is_right(days, entitlement)

  Quota { full, half } = entitlement.quota_on(date)
  Balance {
    date,
    full: Pot { allowed: full, used: used_before(days, date, :full) },
    half: Pot { allowed: half, used: used_before(days, date, :half) },
  }
}

// Every figure is right for its date: the days that are allowed, used and left, of both kinds.
pub spec fn Balance.is_right(self, days: [Day], entitlement: Entitlement) -> Bool {
  quota = entitlement.quota_on(@date)
  @full.holds(quota.full, used_before(days, @date, :full))
    and @half.holds(quota.half, used_before(days, @date, :half))
}

spec fn Pot.holds(self, allowed: Int, used: Int) -> Bool {
  @allowed == allowed
    and @used == used
    and @left() == if used < allowed { allowed - used } else { 0 }
}

fn Balance.leaves_same_as(self, other: Balance) -> Bool {
  @full.left() == other.full.left() and @half.left() == other.half.left()
}

pub fn Balance.pay(self) -> Pay {
  if @full.left() > 0 { :full } else if @half.left() > 0 { :half } else { :unpaid }
}

// The balance on `start`, and on each date in the year after it when what's left changes. Only the
// days before `start` count.
pub fn outlook(days: [Day], entitlement: Entitlement, start: Date) -> List<Balance> {
  spec past = days.filter(day => day.date < start)
  claim result.first()?.date == start and are_steps(result)
  claim every step in result { step.is_right(past, entitlement) }

  // No change is missed.
  claim every date: Date {
    if start <= date <= comes_back(start) { shows(result, balance_on(past, entitlement, date)) }
  }

  counting = still_counting(days, start)
  dates = start.through(comes_back(start))
  proof runs_in_order(start, comes_back(start))
  var steps = List<Balance>()
  for done, date in dates {
    invariant are_steps(steps) and steps.is_empty() == (done == 0)
    invariant if done > 0 { steps[0].date == start }
    invariant every step in steps {
      step.is_right(past, entitlement) and step.date <= dates[done - 1]
    }

    invariant every i in 0..done { shows(steps, balance_on(past, entitlement, dates[i])) }

    proof counts_alike(days, start, date)
    next = balance_on(counting, entitlement, date)
    is_same = steps.last() is some(last) and last.leaves_same_as(next)
    if not is_same { steps.push(next) }
  }

  steps
}

// Each is later than the one before it, and has something different left.
spec fn are_steps(steps: [Balance]) -> Bool {
  every i in 1..steps.size {
    steps[i - 1].date < steps[i].date and left_in(steps[i - 1]) != left_in(steps[i])
  }
}

// The step that this balance's date falls in has the same days left.
spec fn shows(steps: [Balance], balance: Balance) -> Bool {
  last = steps.last() else return false
  if last.date > balance.date { return shows(steps[..steps.size - 1], balance) }
  left_in(last) == left_in(balance)
}

spec fn left_in(balance: Balance) -> (Int, Int) { (balance.full.left(), balance.half.left()) }

// Days of one kind that were used close together, and so come back one after another.
pub data Comeback { pay: Pay, used: List<Date> }

pub fn comebacks(days: [Day], entitlement: Entitlement, start: Date) -> List<Comeback> {
  // The groups have just the paid days that have yet to come back, in order and each as its own
  // kind.
  spec paid = days.filter(day => day.pay != :unpaid and is_in_year_before(day.date, start))
  claim ungrouped(result) == paid.filter(day => is_regained(day, paid, entitlement))
  claim every group in result { not group.used.is_empty() }

  counting = still_counting(days, start)
  regained = counting.filter(day => is_regained(day, counting, entitlement))
  var groups = List<Comeback>()
  for done, day in regained {
    invariant ungrouped(groups) == regained[..done]
    invariant every group in groups { not group.used.is_empty() }

    if edit groups.last() is some(group) and group.goes_on_with(day) {
      group.used.push(day.date)
    } else {
      groups.push(Comeback { pay: day.pay, used: [day.date] })
    }
  }

  groups
}

// A day frees nothing when it stops counting if later ones still fill the allowance, as they can
// after a cut.
fn is_regained(day: Day, counting: [Day], entitlement: Entitlement) -> Bool {
  Quota { full, half } = entitlement.quota_on(comes_back(day.date))
  later = counting.count(other => other.pay == day.pay and other.date > day.date)
  later < if day.pay is :full { full } else { half }
}

// A day that's listed is there to be used on the date that's promised.
pub proof fn listed_days_are_there(
  days: [Day],
  entitlement: Entitlement,
  start: Date,
  listed: Day,
) {
  require every day in days { day.date.year < 9999 }
  require ungrouped(comebacks(days, entitlement, start)).has(listed)

  spec then = balance_on(days.filter(day => day.date < start), entitlement, comes_back(listed.date))
  claim if listed.pay is :full { then.full.left() > 0 } else { then.half.left() > 0 }

  (counting, back) = (still_counting(days, start), comes_back(listed.date))
  prove counting.has(listed) and is_regained(listed, counting, entitlement)
  counts_alike(days, start, back)
  only_later_days_count(counting, listed)
}

// A used day that's left out frees nothing on its date. Only February 29 shares that date with a
// later day, which is listed in its place if there's room for just one.
pub proof fn unlisted_days_are_lost(days: [Day], entitlement: Entitlement, start: Date, used: Day) {
  require every day in days { day.date.year < 9999 }
  require days.has(used) and used.pay != :unpaid and is_in_year_before(used.date, start)
  require not ungrouped(comebacks(days, entitlement, start)).has(used)

  spec then = balance_on(days.filter(day => day.date < start), entitlement, comes_back(used.date))
  spec left = if used.pay is :full { then.full.left() } else { then.half.left() }
  claim left <= still_counting(days, start).count(day => comes_back_with(day, used))

  (counting, back) = (still_counting(days, start), comes_back(used.date))
  prove counting.has(used) and not is_regained(used, counting, entitlement)
  counts_alike(days, start, back)
  later_days_still_count(counting, used, start)
}

spec fn comes_back_with(later: Day, used: Day) -> Bool {
  later.pay == used.pay
    and (used.date.month, used.date.day) == (2, 29)
    and (later.date.year, later.date.month, later.date.day) == (used.date.year, 3, 1)
}

// Every used day is listed, unless the allowance is cut before it comes back.
pub proof fn only_a_cut_loses_a_day(
  dates: [Date],
  entitlement: Entitlement,
  start: Date,
  used: Day,
) {
  spec days = grading.grade(dates, entitlement)

  require every day in days { day.date.year < 9999 }
  require days.has(used) and used.pay != :unpaid and is_in_year_before(used.date, start)
  require grading.allows_at_most(
    entitlement,
    used.date,
    entitlement.quota_on(comes_back(used.date)),
  )

  claim if comebacks(days, entitlement, start) returns groups { ungrouped(groups).has(used) }

  grading.no_year_is_overpaid(
    dates,
    entitlement,
    used.date,
    entitlement.quota_on(comes_back(used.date)),
  )
  later_days_share_its_year(days, start, used)
  prove still_counting(days, start).has(used)
    and is_regained(used, still_counting(days, start), entitlement)
}

spec fn ungrouped(groups: [Comeback]) -> [Day] {
  groups.flat_map(group => group.used.map(date => Day { date, pay: group.pay }))
}

// A weekend doesn't break a group.
fn Comeback.goes_on_with(self, day: Day) -> Bool {
  @pay == day.pay and @used.last() is some(latest) and time.days_between(latest, day.date) <= 3
}

pub fn still_counting(days: [Day], date: Date) -> List<Day> {
  days.filter(day => day.pay != :unpaid and is_in_year_before(day.date, date))
}
