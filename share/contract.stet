// When an employee started, and which days they work.
import time { Date }
import ./policy { ServiceMonths }

pub type ContractDate = Date where 1950 <= it.year <= 2100, "Enter a date from 1950 to 2100."

pub type Weekday = Int where 1 <= it <= 7  // Monday is 1.

pub type Weekdays = List<Weekday>
  where 1 <= it.size <= 7 and it.all(day => it.count(other => other == day) == 1),
    "Choose at least one weekday, and each only once."

pub type DaysAWeek = Int where 1 <= it <= 7, "Enter a number of days from 1 to 7."

pub type Week = weekdays(Weekdays) | shifts(DaysAWeek)

pub const monday_to_friday: Weekdays = [1, 2, 3, 4, 5]

pub fn Week.days(self) -> DaysAWeek {
  match self {
    :weekdays(chosen) => chosen.size
    :shifts(count) => count
  }
}

pub data LaterWeek { starts: ContractDate, week: Week }

pub const max_later_weeks = 50

// These are in any order.
pub type LaterWeeks = List<LaterWeek>
  where it.size <= max_later_weeks
      and it.all(later => it.count(other => other.starts == later.starts) == 1),
    "Add up to 50 later working weeks, each from a different date."

pub data Contract { starts: ContractDate, week: Week, later: LaterWeeks = [] }
  where later.all(change => change.starts > starts),
    "A later working week has to begin after the start date."

// The first week also covers the days before the start date.
pub fn Contract.week_on(self, date: Date) -> read Week {
  // The grading and its claims both call this, so only these would notice a mistake in it.
  claim if @later.all(change => change.starts > date) {
    result == @week
  } else {
    any change in @later {
      change.week == result
        and change.starts <= date
        and every other in @later { other.starts <= change.starts or other.starts > date }
    }
  }

  latest = @later.max_by(change => (change.starts <= date, change.starts)) else return @week
  if latest.starts <= date { latest.week } else { @week }
}

// Nothing is outside a week of varied shifts.
pub fn Contract.is_outside_week(self, date: Date) -> Bool {
  @week_on(date) is :weekdays(chosen) and not chosen.has(date.weekday())
}

// How many whole months they've served on this date.
pub fn Contract.service_on(self, date: Date) -> Int {
  claim if date <= @starts { result == 0 }
  claim every months: ServiceMonths { (result >= months) == (date >= @reaches(months)) }

  months = (date.year - @starts.year) * 12 + date.month - @starts.month
  max(0, if date.day < @starts.day { months - 1 } else { months })
}

// The date on which they've served this many months.
pub fn Contract.reaches(self, months: ServiceMonths) -> Date {
  claim @starts.plus_months(months) is some(same)
    and if same.day == @starts.day {
      result == same
    } else {
      result.day == 1 and result.year == same.year and result.month == same.month + 1
    }

  (year, month) =
    (@starts.year + (@starts.month - 1 + months) / 12, (@starts.month - 1 + months) % 12 + 1)

  // December has every day, so the next month is in the same year.
  Date.of(year, month, @starts.day) else Date { year, month: month + 1, day: 1 }
}

// The earliest of these dates that's before the start date, if any is.
pub fn Contract.first_too_early(self, dates: [Date]) -> Date? {
  claim (result is none) == (every date in dates { date >= @starts })
  claim if result is some(first) {
    dates.has(first) and every date in dates { first <= date }
  }

  first = try dates.min()
  if first < @starts { first } else { none }
}
