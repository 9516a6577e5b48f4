// One employee's own allowance on each date. Everything that grades or forecasts asks this.
part proofs/entitlement

import time { Date }
import ./contract { Contract, DaysAWeek }
import ./policy { Allowance, DayCount, Policy }

// How many days of each kind one employee is paid in any rolling year.
pub data Quota { full: DayCount, half: DayCount }

pub data Entitlement { policy: Policy, contract: Contract? = none }

pub fn Entitlement.quota_on(self, date: Date) -> Quota {
  // The grading and its claims both call this, so only this would notice a mistake in it.
  claim is_due(result, @policy.allowance_on(date), @contract, date)

  allowance = @policy.allowance_on(date)
  terms = @contract else return Quota { full: allowance.full, half: allowance.half }
  step = allowance.step_after(terms.service_on(date))
  days = terms.week_on(date).days()
  Quota {
    full: scaled(step?.full else allowance.full, days),
    half: scaled(step?.half else allowance.half, days),
  }
}

spec fn is_due(quota: Quota, allowance: Allowance, contract: Contract?, date: Date) -> Bool {
  terms = contract else return quota.full == allowance.full and quota.half == allowance.half
  days = match terms.week_on(date) {
    :weekdays(chosen) => chosen.size
    :shifts(count) => count
  }

  if every step in allowance.steps { date < terms.reaches(step.months) } {
    return is_share(quota.full, allowance.full, days) and is_share(quota.half, allowance.half, days)
  }

  any step in allowance.steps {
    date >= terms.reaches(step.months)
      and (every other in allowance.steps {
        other.months <= step.months or date < terms.reaches(other.months)
      })
      and is_share(quota.full, step.full, days)
      and is_share(quota.half, step.half, days)
  }
}

// Nobody gets a whole day more than their share, or less than it unless that's over 366.
spec fn is_share(given: Int, for_five_days: Int, days: Int) -> Bool {
  (given - 1) * 5 < for_five_days * days and (given * 5 >= for_five_days * days or given == 366)
}

// The first date after `today` on which the allowance is different.
pub fn Entitlement.next_change(self, today: Date) -> Date? {
  claim if result is some(next) { next > today and @quota_on(next) != @quota_on(today) }
  claim every date: Date {
    if date > today and @quota_on(date) != @quota_on(today) {
      result is some(next) and next <= date
    }
  }

  (now, points) = (@quota_on(today), @turning_points())
  proof @changes_at_a_turn(points, today)
  points.filter(date => date > today and @quota_on(date) != now).min()
}

// The only dates on which the allowance can differ from the day before's.
fn Entitlement.turning_points(self) -> List<Date> {
  claim @turns_only_at(result)

  amended = @policy.amendments.map(amendment => amendment.starts)
  terms = @contract else return amended
  var points = amended + terms.later.map(change => change.starts) + reached(@policy.first, terms)
  for amendment in @policy.amendments { points.append(reached(amendment.allowance, terms)) }

  points
}

fn reached(allowance: Allowance, contract: Contract) -> List<Date> {
  claim has_steps(result, allowance, contract)

  allowance.steps.map(step => contract.reaches(step.months))
}

fn scaled(count: DayCount, days: DaysAWeek) -> DayCount {
  claim is_share(result, count, days)

  min(366, (count * days + 4) / 5)
}
