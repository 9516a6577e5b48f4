// The inductions behind grading.stet's claims.
part of grading

// The year's last paid day looked back over all of its others.
proof fn year_is_within(days: [Day], entitlement: Entitlement, start: Date, most: Quota) {
  require is_graded_by(days, entitlement)
  require allows_at_most(entitlement, start, most)
  claim paid_in_year(days, start, :full) <= most.full
  claim paid_in_year(days, start, :half) <= most.half

  last = days.last() else return
  earlier = days[..days.size - 1]
  year_is_within(earlier, entitlement, start, most)
  if is_in_year_from(start, last.date) {
    prove every day in earlier {
      if is_in_year_from(start, day.date) { is_in_year_before(day.date, last.date) }
    }

    prove paid_in_year(earlier, start, last.pay) <= used_before(earlier, last.date, last.pay)
  }
}

// There is only one way to grade the same dates by the same allowances.
pub proof fn gradings_agree(
  a: [Day],
  entitlement_a: Entitlement,
  b: [Day],
  entitlement_b: Entitlement,
  last: Date,
) {
  require are_alike_through(a, entitlement_a, b, entitlement_b, last)
  claim pay_of(a, last) == pay_of(b, last)

  if a.find_where(day => day.date == last) is some(at) {
    begin_alike(a, entitlement_a, b, entitlement_b, last, at + 1)
  }
}

// A day that's added after all the others looks back on them as they were.
pub proof fn next_day_is_graded_last(
  days: [Day],
  longer: [Day],
  entitlement: Entitlement,
  next: Date,
) {
  require is_graded_by(days, entitlement) and is_graded_by(longer, entitlement)
  require every day in days { day.date < next }
  require every date: Date {
    (pay_of(longer, date) is not none) == (pay_of(days, date) is not none or date == next)
  }

  claim pay_of(longer, next) == pay_on(days, next, entitlement.quota_on(next))

  at = days.size
  if days.last() is some(last) {
    begin_alike(days, entitlement, longer, entitlement, last.date, at)
  }

  // The day after those is one of `longer`'s, and only `next` is left for it to be.
  prove pay_of(longer, longer[at].date) is not none
}

// Each next day has the same date in both, and the same days to look back on.
proof fn begin_alike(
  a: [Day],
  entitlement_a: Entitlement,
  b: [Day],
  entitlement_b: Entitlement,
  last: Date,
  count: Size,
) {
  require are_alike_through(a, entitlement_a, b, entitlement_b, last)
  require count <= a.size and (count == 0 or a[count - 1].date <= last)
  claim count <= b.size and identical(a[..count], b[..count])

  if count == 0 { return }
  at = count - 1
  begin_alike(a, entitlement_a, b, entitlement_b, last, at)

  // Each list has the other's next date, so neither date can be the later.
  prove at < b.size and b[at].date <= a[at].date
  prove pay_of(b, b[at].date) is not none
  prove a[at].date == b[at].date  // Their pay then follows from the days before.
}

spec fn are_alike_through(
  a: [Day],
  entitlement_a: Entitlement,
  b: [Day],
  entitlement_b: Entitlement,
  last: Date,
) -> Bool {
  is_graded_by(a, entitlement_a) and is_graded_by(b, entitlement_b) and every date: Date {
    if date <= last {
      (pay_of(a, date) is none) == (pay_of(b, date) is none)
        and entitlement_a.quota_on(date) == entitlement_b.quota_on(date)
    }
  }
}

spec fn Window.counts(self, days: [Day]) -> Bool {
  0 <= @start <= days.size
    and @full == days[@start..].count(day => day.pay == :full)
    and @half == days[@start..].count(day => day.pay == :half)
}

spec fn has_dropped_out(earlier: Date, date: Date) -> Bool {
  earlier < date and not is_in_year_before(earlier, date)
}

// Once one day is in the year before `date`, so are all the later ones.
proof fn year_starts_at(days: [Day], start: Int, date: Date) {
  require 0 <= start <= days.size and is_in_date_order(days) and days.all(day => day.date < date)
  require every i in 0..start { has_dropped_out(days[i].date, date) }
  require start == days.size or is_in_year_before(days[start].date, date)
  claim every pay: Pay {
    used_before(days, date, pay) == days[start..].count(day => day.pay == pay)
  } by {
    prove every day in days[start..] { is_in_year_before(day.date, date) }
    prove used_before(days[..start], date, pay) == 0
  }
}
