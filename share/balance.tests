import ./absence { dates_of, on }
import ./grading { Few, NearMarch, allowing, grade }
import ./policy { Allowance, Amendment }

fn sample_days() -> List<Day> {
  grade(
    dates_of("2026-03-01 2026-06-05 2026-06-08 2026-11-02 2026-11-03 2026-11-04"),
    allowing(4, 1),
  )
}

fn steps_for(entitlement: Entitlement) -> List<Text> {
  outlook(sample_days(), entitlement, on("2027-03-01"))
    .map(step => "{step.date} {step.full.left()} {step.half.left()}")
}

expect comes_back(on("2027-02-28")) == on("2028-02-28")
expect comes_back(on("2028-02-29")) == on("2029-03-01")

test "paid days come back in groups, leaving out the unpaid and those that are already back" {
  expect comebacks(sample_days(), allowing(4, 1), on("2027-03-01")) == [
    Comeback { pay: :full, used: dates_of("2026-06-05 2026-06-08") },
    Comeback { pay: :full, used: dates_of("2026-11-02") },
    Comeback { pay: :half, used: dates_of("2026-11-03") },
  ]
}

test "the outlook steps up as each day comes back" {
  expect steps_for(allowing(4, 1))
    == ["2027-03-01 1 0", "2027-06-05 2 0", "2027-06-08 3 0", "2027-11-02 4 0", "2027-11-03 4 1"]
}

test "after a cut, a day that comes back frees nothing until fewer are used than allowed" {
  var entitlement = allowing(4, 1)
  entitlement.policy.amendments.push(Amendment {
    starts: on("2027-04-01"),
    allowance: Allowance { full: 2, half: 1 },
  })

  expect steps_for(entitlement)
    == ["2027-03-01 1 0", "2027-04-01 0 0", "2027-06-08 1 0", "2027-11-02 2 0", "2027-11-03 2 1"]
}

// A cut only matters to someone who has used several days.
type ManyDates = List<NearMarch> where it.size >= 12

test "each date has as many days listed as it adds to those that are left" (
  drawn: ManyDates,
  full: Few,
  half: Few,
  changed: NearMarch,
) {
  var entitlement = allowing(3, 3)
  entitlement.policy.amendments = [
    Amendment { starts: changed.date(), allowance: Allowance { full, half } },
  ]
  start = on(each("2027-02-28", "2028-03-05"))
  days = grade(drawn.map(near => near.date()).filter(date => date < start), entitlement)
  groups = comebacks(days, entitlement, start)

  var eve = balance_on(days, entitlement, start)
  for date in start.through(comes_back(start)) {
    now = balance_on(days, entitlement, date)
    for (pay, was, pot) in [(Pay.full, eve.full, now.full), (Pay.half, eve.half, now.half)] {
      listed = groups
        .filter(group => group.pay == pay)
        .sum(group => group.used.count(used => comes_back(used) == date))
      expect listed == pot.left() - Pot { ..pot, used: was.used }.left()
    }

    eve = now
  }
}
