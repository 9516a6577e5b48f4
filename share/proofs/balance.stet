// The lemmas behind balance.stet's claims.
part of balance

// A day that no longer counts on `start` doesn't count later either.
proof fn counts_alike(days: [Day], start: Date, date: Date) {
  require start <= date

  spec past = days.filter(day => day.date < start)
  claim used_before(still_counting(days, start), date, :full) == used_before(past, date, :full)
  claim used_before(still_counting(days, start), date, :half) == used_before(past, date, :half)
}

// When a day comes back, so have all those before it.
proof fn only_later_days_count(days: [Day], day: Day) {
  require day.date.year < 9999
  claim used_before(days, comes_back(day.date), day.pay)
    <= days.count(other => other.pay == day.pay and other.date > day.date)
}

// `through` says this in day numbers, and the claims here compare dates.
proof fn runs_in_order(first: Date, last: Date) {
  require first <= last

  spec dates = first.through(last)
  claim dates.first() == first
  claim every date: Date { dates.has(date) == (first <= date <= last) }
  claim every i in 0..dates.size {
    every j in 0..i { dates[j] < dates[i] }
  }
}
