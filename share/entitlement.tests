import ./absence { dates_of, on }
import ./contract { started, with_week }
import ./grading { grade }
import ./policy { Allowance, Amendment, Step, stepped }

fn under(contract: Contract?, first: Allowance = stepped) -> Entitlement {
  Entitlement { policy: Policy { first }, contract }
}

fn figures(own: Entitlement, date: Str = "2027-01-08") -> (Int, Int) {
  Quota { full, half } = own.quota_on(on(date))
  (full, half)
}

test "an allowance goes by service and working week, and by neither with no contract" {
  expect figures(under(none)) == (2, 2)
  expect figures(under(started("2020-01-01", :weekdays([1, 3, 5])))) == (6, 6)
  expect figures(under(started("2020-01-01", :shifts(6)))) == (12, 12)
  expect figures(under(started("2026-11-03", :weekdays([2])))) == (1, 1)
}

test "before the start date, service is nil and the first week applies" {
  contract = with_week(started("2030-01-01", :shifts(7)), "2030-01-02", :shifts(1))
  expect figures(under(contract)) == (3, 3)
}

test "each kind is scaled apart, to 366 at most, and no days stay none" {
  contract = started("2020-01-01", :shifts(7))
  expect figures(under(contract, Allowance { full: 262, half: 260 })) == (366, 364)
  expect figures(under(contract, Allowance { full: 0, half: 1 })) == (0, 2)
}

test "the latest step counts even if it's lower or listed first, and only the allowance in force" {
  steps = [Step { months: 24, full: 1, half: 0 }, Step { months: 6, full: 9, half: 8 }]
  var own = under(started("2025-01-08"), Allowance { ..stepped, steps })
  own.policy.amendments = [
    Amendment { starts: on("2027-02-01"), allowance: Allowance { full: 3, half: 4 } },
  ]
  expect ["2027-01-07", "2027-01-08", "2027-02-01"].map(date => figures(own, date))
    == [(9, 8), (1, 0), (3, 4)]
}

test "a step that's reached during an absence raises the pay of the days from then on" {
  dates = dates_of("2026-12-07 2026-12-08 2026-12-09 2026-12-10 2026-12-11 2026-12-14 2026-12-15")
  expect grade(dates, under(started("2026-06-10"))).map(day => day.pay)
    == [:full, :full, :half, :full, :full, :full, :half]
}

fn next_for(own: Entitlement) -> Text {
  date = own.next_change(on("2027-01-08")) else return "none"
  "{date} {figures(own, "{date}").0}"
}

test "the next change is the first date with different figures" {
  expect next_for(under(none)) == "none" and next_for(under(started("2025-01-08"))) == "none"
  expect next_for(under(started("2026-06-10"))) == "2028-06-10 10"
  expect next_for(under(started("2026-08-31"))) == "2027-03-01 5"

  // On one day a week, the step from 2 days to 5 leaves it at one.
  expect next_for(under(started("2026-11-03", :weekdays([2])))) == "2028-11-03 2"

  var own = under(with_week(started("2020-01-01"), "2027-01-20", :shifts(5)))
  own.policy.amendments = [
    Amendment {
      starts: on("2027-02-01"),
      allowance: Allowance { full: 10, half: 10, steps: [Step { months: 600, full: 20, half: 0 }] },
    },
  ]
  expect next_for(own) == "2070-01-01 20"
}
