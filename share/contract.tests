import ./absence { on }

pub fn started(date: Str, week: Week = :weekdays([1, 2, 3, 4, 5])) -> Contract {
  Contract { starts: on(date), week }
}

pub fn with_week(contract: Contract, date: Str, week: Week) -> Contract {
  Contract { ..contract, later: contract.later + [LaterWeek { starts: on(date), week }] }
}

test "a working week has 1 to 7 days, none of them twice" {
  expect Weekdays.of([7, 1, 2, 3, 4, 5, 6]) is not none
  expect Weekdays.of([]) is none and Weekdays.of([1, 2, 1]) is none
  expect DaysAWeek.of(each(0, 8)) is none and Weekday.of(each(0, 8)) is none
}

test "a contract's dates are from 1950 to 2100" {
  expect ContractDate.of(on(each("1950-01-01", "2100-12-31"))) is not none
  expect ContractDate.of(on(each("1949-12-31", "2101-01-01"))) is none
}

test "there are up to 50 later weeks, each from a different date" {
  weeks =
    on("2027-01-01").through(on("2027-02-20")).map(starts => LaterWeek { starts, week: :shifts(3) })
  expect LaterWeeks.of(weeks[..50]) is not none and LaterWeeks.of(weeks) is none
  expect LaterWeeks.of([weeks[0], weeks[1], weeks[0]]) is none
}

test "each date has the latest week that has begun, in whatever order they were entered" {
  contract =
    with_week(with_week(started("2026-06-10"), "2027-03-01", :shifts(3)), "2027-01-01", :shifts(2))
  dates = ["2020-01-01", "2026-12-31", "2027-01-01", "2027-02-28", "2027-03-01"]
  expect dates.map(date => Int(contract.week_on(on(date)).days())) == [5, 5, 2, 2, 3]
}

test "a month is served on the start date's day, or on the next first if the month lacks it" {
  for (starts, date, months) in [
    ("2026-06-10", "2020-01-01", 0),
    ("2026-06-10", "2026-12-09", 5),
    ("2026-06-10", "2026-12-10", 6),
    ("2026-08-31", "2027-02-28", 5),
    ("2026-08-31", "2027-03-01", 6),
    ("2024-02-29", "2025-02-28", 11),
    ("2024-02-29", "2028-02-29", 48),
  ] {
    expect started(starts).service_on(on(date)) == months
  }
}
