// The absence sheet itself, with a row for each month and a square for each day. Choosing a sick
// day shades the year before it, and says why it got its pay. On a phone, each month is in weeks.
import locale
import time { Date, YearMonth }
import ../../share/balance { balance_on, comes_back }
import ../../share/grading { Day, Pay, is_in_year_before, pay_of }
import ../../share/entitlement { Entitlement }
import ../../share/sheet { Sheet }
import ./wording { pay_title, pay_words }

// So that the squares can be told apart without their colors.
table mark(pay: Pay) -> Str {
  :full   => "F"
  :half   => "½"
  :unpaid => "0"
}

pub view YearGrid(sheet: Sheet) {
  var chosen: Date? = none
  var months_back = 12
  live days = sheet.days()
  live waiting = sheet.dates_with(:waiting)
  live explained = @days.first_where(day => @chosen == day.date)
  live looking_from = @explained?.date else sheet.balance_after(@days).date
  live this_month = sheet.today.year_month()
  live first_month = @this_month.plus_months(-@months_back) else @this_month

  fn choose(date: Date) {
    @chosen = if @chosen == date { none } else { some(date) }
    @months_back = max(@months_back, date.year_month().months_until(@this_month) + 12)
  }

  <p class="explanation" role="status">
    if @explained is some(day) {
      <Explanation day={day} days={@days} entitlement={sheet.entitlement}/>
    } else {
      "The shaded days are the year before {locale.date(@looking_from)}. Choose a sick day to look back from it instead."
    }
  </p>
  <div class="year">
    <div class="month numbers" aria-hidden="true">
      <span></span>
      for number in 1..=31 { <small>"{number}"</small> }
    </div>
    for i, month in @first_month.through(@this_month).reversed() key i {
      <div class="month" style.--first-weekday="{month.first_day().weekday()}">
        <span>"{locale.month_name(month.month, short: true)} {month.year}"</span>
        for weekday in 1..=7 {
          <small class="weekday" aria-hidden="true">
            {locale.weekday_name(weekday, short: true)}
          </small>
        }
        for date in month.first_day().through(month.last_day()) key date.day {
          <Square
            date={date}
            pay={pay_of(@days, date)}
            is_waiting={@waiting.has(date)}
            looking_from={@looking_from}
            on.choose={choose(date)}
          />
        }
      </div>
    }
  </div>
  <div class="row legend">
    for pay in Pay.all {
      <span><i class="square sick pay-{pay.name} counted">{mark(pay)}</i>{pay_title(pay)}</span>
    }
    <span><i class="square waiting">"?"</i>"Waiting"</span>
    if sheet.reports.any(report => report.dates[0].year_month() < @first_month) {
      <button class="ghost small end" on.click={@months_back += 12}>"Show an earlier year"</button>
    }
  </div>
}

view Square(date: Date, pay: Pay?, is_waiting: Bool, looking_from: Date, on.choose) {
  live is_counted = is_in_year_before(date, looking_from)

  if pay is some(graded) {
    <button
      class="plain square sick pay-{graded.name}"
      class.counted={@is_counted}
      data-day="{date.day}"
      aria-pressed={date == looking_from}
      aria-label="{locale.date(date)}: {pay_words(graded)}"
      data-tip="{locale.date(date, :full)}: {pay_words(graded)}"
      on.click={on.choose()}
    >
      {mark(graded)}
    </button>
  } else if is_waiting {
    <i
      class="square waiting"
      data-day="{date.day}"
      role="img"
      aria-label="{locale.date(date)}: waiting"
    >
      "?"
    </i>
  } else {
    <i
      class="square"
      data-day="{date.day}"
      class.counted={@is_counted}
      class.weekend={date.weekday() > 5}
    ></i>
  }
}

view Explanation(day: Day, days: [Day], entitlement: Entitlement) {
  live before = balance_on(days, entitlement, day.date)

  <strong>"{locale.date(day.date)} gets {pay_words(day.pay)}. "</strong>
  "The year before it used {@before.full.used} of {@before.full.allowed} full-pay days and {@before.half.used} of {@before.half.allowed} half-pay days. "
  if day.pay is :unpaid {
    "It uses no allowance."
  } else {
    "It stops counting on {locale.date(comes_back(day.date))}."
  }
}
