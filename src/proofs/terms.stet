// What the rule that "a change of allowance starts after every day that has begun" is for.
part of state

spec fn has_same_amendments_through(before: State, after: State, last: Date) -> Bool {
  every starts: Date {
    if starts <= last {
      after.amendments.row(starts) == before.amendments.row(starts)
    }
  }
}

// Unless it corrects the first allowance, no change regrades a day that has begun, whatever the
// employee's contract and the days that they've missed.
pub proof fn begun_days_keep_their_pay(
  before: State,
  after: State,
  latest_begun: Date,
  contract: Contract?,
  dates: [Date],
  date: Date,
) {
  require has_same_amendments_through(before, after, latest_begun) and date <= latest_begun
  require after.first_allowance == before.first_allowance
  claim if before.policy() is some(was) and after.policy() is some(now) {
    pay_of(grade(dates, Entitlement { policy: now, contract }), date)
      == pay_of(grade(dates, Entitlement { policy: was, contract }), date)
  }

  if before.policy() is some(was) and after.policy() is some(now) {
    prove every earlier: Date {
      if earlier <= date { was.allowance_on(earlier) == now.allowance_on(earlier) }
    } by {
      policy.later_amendments_are_ignored(was, now, earlier)
    }

    grading.later_changes_regrade_nothing(
      dates,
      Entitlement { policy: was, contract },
      dates,
      Entitlement { policy: now, contract },
      date,
    )
  }
}
