// What a report is made of. None of it is free text, so it can't hold a medical detail.
import time { Date }

pub type Dates = List<Date>
  where not it.is_empty() and is_ascending(it), "Choose at least one day, and each day only once."

pub fn is_ascending(dates: [Date]) -> Bool {
  claim result == (every i in 1..dates.size { dates[i - 1] < dates[i] })

  for i in 1..dates.size {
    if dates[i - 1] >= dates[i] { return false }
  }

  true
}
