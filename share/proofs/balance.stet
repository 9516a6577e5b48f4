// The lemmas behind balance.stet's claims.
part of balance

// A day that no longer counts on `start` doesn't count later either.
proof fn counts_alike(days: [Day], start: Date, date: Date) {
  require start <= date

  spec past = days.filter(day => day.date < start)
  claim used_before(still_counting(days, start), date, :full) == used_before(past, date, :full)
  claim used_before(still_counting(days, start), date, :half) == used_before(past, date, :half)
}

// When a day comes back, so have all those before it.
proof fn only_later_days_count(days: [Day], day: Day) {
  require day.date.year < 9999
  claim used_before(days, comes_back(day.date), day.pay)
    <= days.count(other => other.pay == day.pay and other.date > day.date)
}

// When a day comes back, those after it still count, unless they come back with it.
proof fn later_days_still_count(days: [Day], used: Day, start: Date) {
  require used.date.year < 9999 and is_in_year_before(used.date, start)
  require every day in days { day.date < start }
  claim days.count(other => other.pay == used.pay and other.date > used.date)
    <= used_before(days, comes_back(used.date), used.pay)
      + days.count(day => comes_back_with(day, used))

  if not days.is_empty() { later_days_still_count(days[..days.size - 1], used, start) }
}

// The year from a day that still counts has that day, and all the later ones that do.
proof fn later_days_share_its_year(days: [Day], start: Date, used: Day) {
  require is_in_year_before(used.date, start)

  spec later =
    still_counting(days, start).count(other => other.pay == used.pay and other.date > used.date)
  claim later + (if days.has(used) { 1 } else { 0 })
    <= grading.paid_in_year(days, used.date, used.pay)

  if not days.is_empty() {
    later_days_share_its_year(days[..days.size - 1], start, used)
  }
}

// `through` says this in day numbers, and the claims here compare dates.
proof fn runs_in_order(first: Date, last: Date) {
  require first <= last

  spec dates = first.through(last)
  claim dates.first() == first
  claim every date: Date { dates.has(date) == (first <= date <= last) }
  claim every i in 0..dates.size {
    every j in 0..i { dates[j] < dates[i] }
  }
}
