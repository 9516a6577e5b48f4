// What the employer allows, and since when.
import time { Date }

pub type DayCount = Int where 0 <= it <= 366, "Enter a number of days from 0 to 366."

pub type ServiceMonths = Int where 1 <= it <= 600, "Enter a number of months from 1 to 600."

// The days that are allowed once someone has served this many months.
pub data Step { months: ServiceMonths, full: DayCount, half: DayCount }

pub const max_steps = 10

// These are in any order.
pub type Steps = List<Step>
  where it.size <= max_steps
      and it.all(step => it.count(other => other.months == step.months) == 1),
    "Add up to ten steps, each from a different number of months."

// How many days of each kind are paid in any rolling year, for a five-day week. `full` and `half`
// are from the first day of service.
pub data Allowance { full: DayCount, half: DayCount, steps: Steps = [] }

// The latest step that's reached with this much service, if any is.
pub fn Allowance.step_after(self, months: Int) -> Step? {
  // The grading and its claims both call this, so only these would notice a mistake in it.
  claim (result is none) == (every step in @steps { step.months > months })
  claim if result is some(reached) {
    @steps.has(reached)
      and reached.months <= months
      and every step in @steps { step.months <= reached.months or step.months > months }
  }

  latest = try @steps.max_by(step => (step.months <= months, step.months))
  if latest.months <= months { latest } else { none }
}

pub data Amendment { key starts: Date, allowance: Allowance }

// `first` covers every day before the amendments, which are in date order.
pub data Policy { first: Allowance, amendments: List<Amendment> = [] }

pub fn Policy.allowance_on(self, date: Date) -> read Allowance {
  // The grading and its claims both call this, so only these would notice a mistake in it.
  claim if @amendments.all(amendment => amendment.starts > date) { result == @first }
  claim every i in 0..@amendments.size {
    is_replaced = any later in i + 1..@amendments.size { @amendments[later].starts <= date }
    if @amendments[i].starts <= date and not is_replaced { result == @amendments[i].allowance }
  }

  @amendments.last_where(amendment => amendment.starts <= date)?.allowance else @first
}

// Adding or removing changes that start after a day leaves its allowance alone.
pub proof fn later_amendments_are_ignored(a: Policy, b: Policy, date: Date) {
  require a.first == b.first and are_in_date_order(a.amendments) and are_in_date_order(b.amendments)
  require every amendment in a.amendments { amendment.starts > date or b.amendments.has(amendment) }
  require every amendment in b.amendments { amendment.starts > date or a.amendments.has(amendment) }
  claim a.allowance_on(date) == b.allowance_on(date)
}

pub spec fn are_in_date_order(amendments: [Amendment]) -> Bool {
  every i in 0..amendments.size {
    every j in 0..i { amendments[j].starts < amendments[i].starts }
  }
}
