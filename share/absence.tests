pub fn on(text: Str) -> Date { Date.parse(text) else panic("that isn't a date") }

// Reads dates that are separated by spaces.
pub fn dates_of(text: Str) -> List<Date> { text.words().list().map(word => on(word)) }

test "a report has at least one date, and its dates are in order with none repeated" {
  expect Dates.of(dates_of("2026-12-31 2027-01-01")) is not none
  expect Dates.of(dates_of(each("", "2027-01-04 2027-01-04", "2027-01-05 2027-01-04"))) is none
}
