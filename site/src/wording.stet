// Phrases that several screens use.
import locale
import time { Date }
import ../../share/balance { Balance }
import ../../share/contract { Week }
import ../../share/grading { Pay }
import ../../share/policy { Step }
import ../../share/sheet { Report }

pub fn day_count(count: Int) -> Text { count.with_noun("day", "days") }

pub fn allowance_text(full: Int, half: Int) -> Text {
  "{day_count(full)} at full pay, then {half} at half pay"
}

pub fn service_text(months: Int) -> Text { "{months.with_noun("month's", "months'")} service" }

pub fn step_text(step: Step) -> Text {
  "From {service_text(step.months)}: {allowance_text(step.full, step.half)}"
}

pub fn week_text(week: Week) -> Text {
  which = match week {
    :weekdays(chosen) =>
      chosen.sorted().map(day => locale.weekday_name(day, short: true)).join(", ")
    :shifts(_) => "varied shifts"
  }

  "{day_count(week.days())} a week ({which})"
}

pub table pay_title(pay: Pay) -> Str {
  :full   => "Full pay"
  :half   => "Half pay"
  :unpaid => "No pay"
}

pub fn pay_words(pay: Pay) -> Text { pay_title(pay).lower_ascii() }

pub fn left_text(balance: Balance) -> Text {
  "{day_count(balance.full.left())} at full pay and {balance.half.left()} at half pay"
}

pub fn with_weekday(date: Date) -> Text {
  "{locale.date(date, :short_weekday)}, {locale.date(date)}"
}

// The first and last of some dates that are in order, as in "Feb 1 – Feb 5, 2027".
pub fn span(dates: [Date]) -> Text {
  (first, last) = (dates[0], dates[dates.size - 1])
  if first == last { return locale.date(first) }
  "{locale.date(first, if first.year == last.year { :month_and_day } else { :medium })} – {locale.date(last)}"
}

pub fn last_step(report: Report) -> Text {
  signed = report.decided else return "Sent on {locale.moment_date(report.sent_at)}"
  verb = if report.status is :accepted { "Accepted" } else { "Returned" }
  "{verb} by {signed.clerk} on {locale.moment_date(signed.at)}"
}
