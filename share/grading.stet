// Works out which sick days get full, half or no pay. The server and the page both use this.
part proofs/grading

import time { Date }
import ./entitlement { Entitlement, Quota }

pub type Pay = full | half | unpaid

pub data Day { key date: Date, pay: Pay }

pub fn pay_of(days: [Day], date: Date) -> Pay? {
  // Most of the other claims are worded with this, so only these would notice a mistake in it.
  claim (result is none) == (every day in days { day.date != date })
  claim if result is some(pay) { days.has(Day { date, pay }) }

  days.first_where(day => day.date == date)?.pay
}

// For looking up many dates.
pub fn pay_by_date(days: [Day]) -> Map<Date, Pay> {
  claim every date: Date { result.get(date) == pay_of(days, date) }

  var pays = Map<Date, Pay>()
  for done, day in days {
    invariant every date: Date { pays.get(date) == pay_of(days[..done], date) }

    if not pays.has(day.date) { pays[day.date] = day.pay }
  }

  pays
}

// Whether `earlier` is in the year before `date`. A day drops out of that on its anniversary.
pub fn is_in_year_before(earlier: Date, date: Date) -> Bool {
  claim result == (date != earlier and is_in_year_from(earlier, date))

  earlier < date
    and (date.year, date.month, date.day) < (earlier.year + 1, earlier.month, earlier.day)
}

// How many days got `pay` in the year before `date`.
pub fn used_before(days: [Day], date: Date, pay: Pay) -> Size {
  days.count(day => day.pay == pay and is_in_year_before(day.date, date))
}

// What a sick day on `date` gets, after these days.
pub spec fn pay_on(days: [Day], date: Date, quota: Quota) -> Pay {
  if used_before(days, date, :full) < quota.full { return :full }
  if used_before(days, date, :half) < quota.half { :half } else { :unpaid }
}

// Grades one employee's sick days, which may come in any order and more than once.
pub fn grade(dates: [Date], entitlement: Entitlement) -> List<Day> {
  // Just these dates are graded, once each and in date order.
  claim every date in dates {
    any day in result { day.date == date }
  }

  claim every day in result { dates.has(day.date) }
  claim is_in_date_order(result)

  // A day's pay depends only on the paid days in the year before it.
  claim follows_entitlement(result, entitlement)

  in_order = dates.sorted()
  var days = List<Day>(), year = Window {}
  for done, date in in_order {
    invariant every i in 0..done {
      any day in days { day.date == in_order[i] }
    }

    invariant if days.last() is some(latest) { done > 0 and latest.date == in_order[done - 1] }
    invariant is_in_date_order(days) and follows_entitlement(days, entitlement)
    invariant year.counts(days)
    invariant every i in 0..year.start { has_dropped_out(days[i].date, in_order[done - 1]) }

    if days.last()?.date == date { continue }
    year.move_to(date, days)
    days.push(Day { date, pay: year.use_day(entitlement.quota_on(date)) })
  }

  days
}

// A running count of the paid days from the position `start` on, so that no day is counted afresh.
data Window { start: Int = 0, full: Int = 0, half: Int = 0 }

// Drops the days that are over a year before `date`.
fn Window.move_to(edit self, date: Date, days: [Day]) {
  proved require @counts(days) and is_in_date_order(days) and days.all(day => day.date < date)
  proved require every i in 0..@start { has_dropped_out(days[i].date, date) }
  claim @counts(days) and every i in 0..@start { has_dropped_out(days[i].date, date) }
  claim @full == used_before(days, date, :full) and @half == used_before(days, date, :half)

  while @start < days.size and not is_in_year_before(days[@start].date, date) {
    // The counts stay right for what's left, and only days over a year old have been dropped.
    invariant @counts(days) and every i in 0..@start { has_dropped_out(days[i].date, date) }

    if days[@start].pay is :full { @full -= 1 }
    if days[@start].pay is :half { @half -= 1 }
    @start += 1
  }

  proof year_starts_at(days, @start, date)
}

fn Window.use_day(edit self, quota: Quota) -> Pay {
  if @full < quota.full {
    @full += 1
    :full
  } else if @half < quota.half {
    @half += 1
    :half
  } else {
    :unpaid
  }
}

// No rolling year, wherever it starts, has more paid days of a kind than were ever allowed during
// it.
pub proof fn no_year_is_overpaid(
  dates: [Date],
  entitlement: Entitlement,
  start: Date,
  most: Quota,
) {
  require allows_at_most(entitlement, start, most)
  claim paid_in_year(grade(dates, entitlement), start, :full) <= most.full
  claim paid_in_year(grade(dates, entitlement), start, :half) <= most.half

  year_is_within(grade(dates, entitlement), entitlement, start, most)
}

// A day's pay depends on nothing after it, and not on the order or the repeats in `dates`. So
// neither a later absence nor a change of allowance that starts later can regrade it.
pub proof fn later_changes_regrade_nothing(
  dates: [Date],
  entitlement: Entitlement,
  other_dates: [Date],
  other_entitlement: Entitlement,
  date: Date,
) {
  require every earlier: Date {
    if earlier <= date {
      dates.has(earlier) == other_dates.has(earlier)
        and entitlement.quota_on(earlier) == other_entitlement.quota_on(earlier)
    }
  }

  claim pay_of(grade(dates, entitlement), date)
    == pay_of(grade(other_dates, other_entitlement), date)

  gradings_agree(
    grade(dates, entitlement),
    entitlement,
    grade(other_dates, other_entitlement),
    other_entitlement,
    date,
  )
}

// A whole year, from `start` to the eve of its anniversary. It's worded apart from
// `is_in_year_before`, so that a slip in that can't shorten the year that's judged too.
pub spec fn is_in_year_from(start: Date, date: Date) -> Bool {
  claim if start.month == 1 and start.day == 1 { result == (date.year == start.year) }

  is_earlier_in_year =
    date.month < start.month or (date.month == start.month and date.day < start.day)
  date.year == if is_earlier_in_year { start.year + 1 } else { start.year }
}

pub spec fn paid_in_year(days: [Day], start: Date, pay: Pay) -> Int {
  days.count(day => day.pay == pay and is_in_year_from(start, day.date))
}

pub spec fn allows_at_most(entitlement: Entitlement, start: Date, most: Quota) -> Bool {
  every date: Date {
    if is_in_year_from(start, date) {
      entitlement.quota_on(date).full <= most.full and entitlement.quota_on(date).half <= most.half
    }
  }
}

// These days are in date order with none repeated, and each has the right pay after those before
// it.
pub spec fn is_graded_by(days: [Day], entitlement: Entitlement) -> Bool {
  is_in_date_order(days) and follows_entitlement(days, entitlement)
}

pub spec fn is_in_date_order(days: [Day]) -> Bool {
  every i in 0..days.size {
    every j in 0..i { days[j].date < days[i].date }
  }
}

spec fn follows_entitlement(days: [Day], entitlement: Entitlement) -> Bool {
  every i in 0..days.size {
    is_rightly_graded(days[i], days[..i], entitlement.quota_on(days[i].date))
  }
}

spec fn is_rightly_graded(day: Day, earlier: [Day], quota: Quota) -> Bool {
  has_full_left = used_before(earlier, day.date, :full) < quota.full
  has_half_left = used_before(earlier, day.date, :half) < quota.half
  match day.pay {
    :full => has_full_left
    :half => has_half_left and not has_full_left
    :unpaid => not has_full_left and not has_half_left
  }
}
