// Two months of a calendar in which to tick days, with the form for a whole stretch below them.
import icons { Icon }
import locale
import time { Date, YearMonth }
import ../../share/contract { Contract }
import ./stretch_form { StretchForm }

// `taken` has the dates that are on the employee's other reports.
pub view DayPicker(
  edit chosen: List<Date>,
  taken: [Date],
  earliest: Date,
  today: Date,
  contract: Contract?,
) {
  var last_month = (@chosen.max() else today).year_month()
  live first_month = months_on(@last_month, -1)
  live first_allowed = max(earliest, contract?.starts else earliest)

  fn toggle(date: Date) {
    if @chosen.has(date) { @chosen.retain(other => other != date) } else { @chosen.push(date) }
  }

  fn add(dates: [Date]) {
    for date in dates {
      if not @chosen.has(date) { @chosen.push(date) }
    }

    @last_month = dates.last()?.year_month() else @last_month
  }

  <div class="card stack">
    <div class="months">
      <button
        class="ghost icon earlier"
        aria-label="Earlier month"
        disabled={@first_month <= @first_allowed.year_month()}
        on.click={@last_month = @first_month}
      >
        <Icon name={icons.chevron_left}/>
      </button>
      <button
        class="ghost icon later"
        aria-label="Later month"
        disabled={@last_month >= today.year_month()}
        on.click={@last_month = months_on(@last_month, 1)}
      >
        <Icon name={icons.chevron_right}/>
      </button>
      for i, month in [@first_month, @last_month] key i {
        <Month
          month={month}
          chosen={@chosen}
          taken={taken}
          earliest={@first_allowed}
          today={today}
          on.toggle={toggle(value)}
        />
      }
    </div>
    if contract?.starts is some(starts) and starts > @first_month.first_day() {
      <p class="muted">
        "Your start date is {locale.date(starts)}, so earlier days can't be reported."
      </p>
    }
    <StretchForm
      taken={taken}
      earliest={earliest}
      today={today}
      contract={contract}
      on.add={add(value)}
    />
  </div>
}

fn months_on(month: YearMonth, count: Int) -> YearMonth {
  month.plus_months(count) else panic("the picker stays near today")
}

view Month(
  month: YearMonth,
  chosen: [Date],
  taken: [Date],
  earliest: Date,
  today: Date,
  on.toggle: Date,
) {
  <div class="month">
    <h2>{locale.date(month.first_day(), :month_and_year)}</h2>
    for weekday in 1..=7 { <small>{locale.weekday_name(weekday, short: true)}</small> }
    for date in month.first_day().through(month.last_day()) key date.day {
      <button
        class="plain day"
        class.taken={taken.has(date)}
        class.weekend={date.weekday() > 5}
        style.grid-column="{date.weekday()}"
        aria-label={locale.date(date)}
        aria-pressed={chosen.has(date) and not taken.has(date)}
        aria-current={if date == today { "date" }}
        disabled={taken.has(date) or not (earliest <= date <= today or chosen.has(date))}
        on.click={on.toggle(date)}
      >
        "{date.day}"
      </button>
    }
  </div>
}
