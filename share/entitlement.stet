// One employee's own allowance on each date. Everything that grades or forecasts asks this.
import time { Date }
import ./contract { Contract, DaysAWeek }
import ./policy { DayCount, Policy }

// How many days of each kind one employee is paid in any rolling year.
pub data Quota { full: DayCount, half: DayCount }

pub data Entitlement { policy: Policy, contract: Contract? = none }

pub fn Entitlement.quota_on(self, date: Date) -> Quota {
  allowance = @policy.allowance_on(date)
  terms = @contract else return Quota { full: allowance.full, half: allowance.half }
  step = allowance.step_after(terms.service_on(date))
  days = terms.week_on(date).days()
  Quota {
    full: scaled(step?.full else allowance.full, days),
    half: scaled(step?.half else allowance.half, days),
  }
}

// The first date after `today` on which the allowance is different.
pub fn Entitlement.next_change(self, today: Date) -> Date? {
  claim if result is some(next) { next > today and @quota_on(next) != @quota_on(today) }
  claim every date: Date {
    if date > today and @quota_on(date) != @quota_on(today) {
      result is some(next) and next <= date
    }
  }

  now = @quota_on(today)
  @turning_points().filter(date => date > today and @quota_on(date) != now).min()
}

// The only dates on which the allowance can differ from the day before's.
fn Entitlement.turning_points(self) -> List<Date> {
  amended = @policy.amendments.map(amendment => amendment.starts)
  terms = @contract else return amended
  steps =
    @policy.first.steps + @policy.amendments.flat_map(amendment => copy amendment.allowance.steps)
  amended + terms.later.map(change => change.starts) + steps.map(step => terms.reaches(step.months))
}

fn scaled(count: DayCount, days: DaysAWeek) -> DayCount {
  // Nobody gets less than their share, or a whole day more.
  claim result == 366 or result * 5 >= count * days
  claim result * 5 < count * days + 5

  min(366, (count * days + 4) / 5)
}
