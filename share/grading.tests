import ./absence { dates_of, on }
import ./policy { Allowance, Amendment, Policy }

pub fn allowing(full: Int, half: Int) -> Entitlement {
  Entitlement { policy: Policy { first: Allowance { full, half } } }
}

fn pays(dates: Str, entitlement: Entitlement) -> Text {
  grade(dates_of(dates), entitlement).map(day => Text(day.pay.name)).join(" ")
}

test "full pay is used first, then half pay, and then none" {
  week = "2026-03-02 2026-03-03 2026-03-04 2026-03-05"
  expect pays(week, allowing(2, 1)) == "full full half unpaid"
  expect pays(week, allowing(0, 2)) == "half half unpaid unpaid"
  expect pays(week, allowing(0, 0)) == "unpaid unpaid unpaid unpaid"
  expect pays("", allowing(2, 1)) == ""
}

test "a date that's given twice counts once" {
  expect pays("2026-03-02 2026-03-03 2026-03-02", allowing(2, 1)) == "full full"
}

test "a used day is back on its anniversary, with or without a leap day between" {
  expect pays("2026-03-02 2027-03-01 2027-03-02", allowing(1, 0)) == "full unpaid full"
  expect pays("2027-03-02 2028-03-01 2028-03-02", allowing(1, 0)) == "full unpaid full"
  expect pays("2028-02-29 2029-02-28 2029-03-01", allowing(1, 0)) == "full unpaid full"
}

test "January 1 still counts on December 31" {
  year = each(2027, 2028)
  expect pays("{year}-01-01 {year}-12-31 {year + 1}-01-01", allowing(1, 0)) == "full unpaid full"
}

test "unpaid days use up no allowance" {
  dates = "2026-01-05 2026-01-06 2026-12-01 2026-12-02 2027-01-05 2027-01-06"
  expect pays(dates, allowing(1, 1)) == "full half unpaid unpaid full half"
}

test "a full-pay day comes back as one, even while half-pay days still count" {
  expect pays("2026-01-05 2026-12-01 2027-01-05 2027-01-06", allowing(1, 1))
    == "full half full unpaid"
}

test "each day is graded by the allowance that was in force on it" {
  var entitlement = allowing(1, 0)
  entitlement.policy.amendments = [
    Amendment { starts: on("2026-03-04"), allowance: Allowance { full: 3, half: 0 } },
    Amendment { starts: on("2026-03-05"), allowance: Allowance { full: 1, half: 1 } },
  ]
  expect pays("2026-03-02 2026-03-03 2026-03-04 2026-03-05", entitlement) == "full unpaid full half"
}

// ## Against a plain model

// These dates are on both sides of February's end, in four years of which one is a leap year, so
// that many are a year apart to the day.
pub data NearMarch { year: Years, days_after: Offset }
pub type Years = Int where 2026 <= it <= 2029
pub type Offset = Int where -5 <= it <= 4
pub type Few = Int where 0 <= it <= 4

pub fn NearMarch.date(self) -> Date {
  on("{@year}-03-01").plus_days(@days_after) else panic("in range")
}

// Walks the calendar with a purse of each kind of day. A sick day takes one out, and it's put back
// a year later.
fn graded_by_purse(dates: [Date], full: Int, half: Int) -> List<Day> {
  var purse = [full, half, 0], days = List<Day>()
  for date in on("2026-02-01").through(on("2029-03-31")) {
    for day in days {
      is_leap_day = day.date.month == 2 and day.date.day == 29
      due = if is_leap_day { Date.of(day.date.year + 1, 3, 1) } else { day.date.plus_months(12) }
      if due == date { purse[Int(day.pay)] += 1 }
    }

    if not dates.has(date) { continue }
    pay: Pay = if purse[0] > 0 { :full } else if purse[1] > 0 { :half } else { :unpaid }
    purse[Int(pay)] -= 1
    days.push(Day { date, pay })
  }

  days
}

test "days in any order are graded as a purse would pay them" (
  drawn: List<NearMarch>,
  full: Few,
  half: Few,
) {
  dates = drawn.map(near => near.date())
  expect grade(dates, allowing(full, half)) == graded_by_purse(dates, full, half)
}
