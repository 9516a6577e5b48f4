// Phrases that several screens use.
import locale
import time { Date }
import ../../share/balance { Balance }
import ../../share/grading { Pay }
import ../../share/policy { Allowance, Step }
import ../../share/sheet { Report }

pub fn day_count(count: Int) -> Text { count.with_noun("day", "days") }

pub fn allowance_text(allowance: Allowance) -> Text {
  "{day_count(allowance.full)} at full pay, then {allowance.half} at half pay"
}

pub fn step_text(step: Step) -> Text {
  "From {step.months.with_noun("month's", "months'")} service: {day_count(step.full)} at full pay, then {step.half} at half pay"
}

pub table pay_title(pay: Pay) -> Str {
  :full   => "Full pay"
  :half   => "Half pay"
  :unpaid => "No pay"
}

pub fn pay_words(pay: Pay) -> Text { pay_title(pay).lower_ascii() }

pub fn left_text(balance: Balance) -> Text {
  "{day_count(balance.full.left())} at full pay and {balance.half.left()} at half pay"
}

pub fn with_weekday(date: Date) -> Text {
  "{locale.date(date, :short_weekday)}, {locale.date(date)}"
}

// The first and last of some dates that are in order, as in "Feb 1 – Feb 5, 2027".
pub fn span(dates: [Date]) -> Text {
  (first, last) = (dates[0], dates[dates.size - 1])
  if first == last { return locale.date(first) }
  "{locale.date(first, if first.year == last.year { :month_and_day } else { :medium })} – {locale.date(last)}"
}

pub fn last_step(report: Report) -> Text {
  signed = report.decided else return "Sent on {locale.moment_date(report.sent_at)}"
  verb = if report.status is :accepted { "Accepted" } else { "Returned" }
  "{verb} by {signed.clerk} on {locale.moment_date(signed.at)}"
}
