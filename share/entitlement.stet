// One employee's own allowance on each date. Everything that grades or forecasts asks this.
import time { Date }
import ./contract { Contract, DaysAWeek }
import ./policy { DayCount, Policy }

// How many days of each kind one employee is paid in any rolling year.
pub data Quota { full: DayCount, half: DayCount }

pub data Entitlement { policy: Policy, contract: Contract? = none }

pub fn Entitlement.quota_on(self, date: Date) -> Quota {
  allowance = @policy.allowance_on(date)
  terms = @contract else return Quota { full: allowance.full, half: allowance.half }
  step = allowance.step_after(terms.service_on(date))
  days = terms.week_on(date).days()
  Quota {
    full: scaled(step?.full else allowance.full, days),
    half: scaled(step?.half else allowance.half, days),
  }
}

fn scaled(count: DayCount, days: DaysAWeek) -> DayCount {
  // Nobody gets less than their share, or a whole day more.
  claim result == 366 or result * 5 >= count * days
  claim result * 5 < count * days + 5

  min(366, (count * days + 4) / 5)
}
