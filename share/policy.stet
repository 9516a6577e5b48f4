// What the employer allows, and since when.
import time { Date }

pub type DayCount = Int where 0 <= it <= 366, "Enter a number of days from 0 to 366."

// How many days of each kind are paid in any rolling year.
pub data Allowance { full: DayCount, half: DayCount }

pub data Amendment { key starts: Date, allowance: Allowance }

// `first` covers every day before the amendments, which are in date order.
pub data Policy { first: Allowance, amendments: List<Amendment> = [] }

pub fn Policy.allowance_on(self, date: Date) -> Allowance {
  @amendments.last_where(amendment => amendment.starts <= date)?.allowance else @first
}
