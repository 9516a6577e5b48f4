// Two months of a calendar in which to tick days, and a form that ticks a whole stretch.
import calls
import icons { Icon }
import locale
import time { Date, YearMonth }
import ../../share/contract { Contract, Weekdays, monday_to_friday }
import ./layout { Field }
import ./visits { this_visit }

// `taken` has the dates that are on the employee's other reports.
pub view DayPicker(
  edit chosen: List<Date>,
  taken: [Date],
  earliest: Date,
  today: Date,
  contract: Contract?,
) {
  var last_month = (@chosen.max() else today).year_month()
  live first_month = months_on(@last_month, -1)
  live first_allowed = max(earliest, contract?.starts else earliest)

  fn toggle(date: Date) {
    if @chosen.has(date) { @chosen.retain(other => other != date) } else { @chosen.push(date) }
  }

  fn add(dates: [Date]) {
    for date in dates {
      if not @chosen.has(date) { @chosen.push(date) }
    }

    @last_month = dates.last()?.year_month() else @last_month
  }

  <div class="card stack">
    <div class="months">
      <button
        class="ghost icon earlier"
        aria-label="Earlier month"
        disabled={@first_month <= @first_allowed.year_month()}
        on.click={@last_month = @first_month}
      >
        <Icon name={icons.chevron_left}/>
      </button>
      <button
        class="ghost icon later"
        aria-label="Later month"
        disabled={@last_month >= today.year_month()}
        on.click={@last_month = months_on(@last_month, 1)}
      >
        <Icon name={icons.chevron_right}/>
      </button>
      for i, month in [@first_month, @last_month] key i {
        <Month
          month={month}
          chosen={@chosen}
          taken={taken}
          earliest={@first_allowed}
          today={today}
          on.toggle={toggle(value)}
        />
      }
    </div>
    if contract?.starts is some(starts) and starts > @first_month.first_day() {
      <p class="muted">
        "Your start date is {locale.date(starts)}, so earlier days can't be reported."
      </p>
    }
    <StretchForm
      taken={taken}
      earliest={earliest}
      today={today}
      contract={contract}
      on.add={add(value)}
    />
  </div>
}

fn months_on(month: YearMonth, count: Int) -> YearMonth {
  month.plus_months(count) else panic("the picker stays near today")
}

view Month(
  month: YearMonth,
  chosen: [Date],
  taken: [Date],
  earliest: Date,
  today: Date,
  on.toggle: Date,
) {
  <div class="month">
    <h2>{locale.date(month.first_day(), :month_and_year)}</h2>
    for weekday in 1..=7 { <small>{locale.weekday_name(weekday, short: true)}</small> }
    for date in month.first_day().through(month.last_day()) key date.day {
      <button
        class="plain day"
        class.taken={taken.has(date)}
        class.weekend={date.weekday() > 5}
        style.grid-column="{date.weekday()}"
        aria-label={locale.date(date)}
        aria-pressed={chosen.has(date) and not taken.has(date)}
        aria-current={if date == today { "date" }}
        disabled={taken.has(date) or not (earliest <= date <= today or chosen.has(date))}
        on.click={on.toggle(date)}
      >
        "{date.day}"
      </button>
    }
  </div>
}

fn usual_weekdays(contract: Contract?, date: Date) -> Weekdays {
  if contract is some(terms) and terms.week_on(date) is :weekdays(chosen) {
    chosen
  } else {
    monday_to_friday
  }
}

view StretchForm(
  taken: [Date],
  earliest: Date,
  today: Date,
  contract: Contract?,
  on.add: List<Date>,
) {
  var ticked: List<Int>? = none  // This is none until the employee changes the ticks.
  var first_typed = ""
  live visit = this_visit()  // The ticks start from the first day's week, and not from today's.
  live shown = weekdays_on(Date.parse(@first_typed) else today)

  fn weekdays_on(date: Date) -> List<Int> {
    @ticked else usual_weekdays(contract, date).map(day => Int(day))
  }

  fn tick(weekday: Int, is_on: Bool) {
    others = @shown.filter(other => other != weekday)
    @ticked = if is_on { others + [weekday] } else { others }
  }

  fn add(first: Date, last: Date) {
    if first < earliest {
      fail calls.invalid("A report can only go back three years.", field: "first")
    }

    if last > today {
      fail calls.invalid("That day hasn't come yet.", field: "last")
    }

    if last < first {
      fail calls.invalid("That's before the first day.", field: "last")
    }

    dates = first.through(last)
      .filter(date => weekdays_on(date).has(date.weekday()) and not taken.has(date))
    if dates.is_empty() {
      fail calls.invalid("That stretch has no working days left to report.")
    }

    if contract?.first_too_early(dates) is some(date) {
      fail calls.invalid("{locale.date(date)} is before your start date.", field: "first")
    }

    on.add(dates)
  }

  <details>
    <summary>"Off for longer, or a while ago?"</summary>
    <form key={@visit.key} on.submit={add(form)} data-never-store="">
      <div class="ends">
        <Field
          label="First day off"
          name="first"
          type="date"
          required
          on.input={@first_typed = value}
        />
        <Field label="Last day off" name="last" type="date" required/>
      </div>
      <fieldset>
        <legend>"Days that you work"</legend>
        <div class="row">
          for weekday in 1..=7 {
            <label>
              <input
                type="checkbox"
                checked={@shown.has(weekday)}
                on.change={tick(weekday, checked)}
              />
              {locale.weekday_name(weekday, short: true)}
            </label>
          }
        </div>
        if contract is not none and @ticked is not none {
          <div>
            <button type="button" class="link" on.click={@ticked = none}>
              "Go back to my usual days"
            </button>
          </div>
        } else if contract?.later.is_empty() == false {
          <small class="muted">
            "Each date follows your working week on that date, unless you change these."
          </small>
        }
      </fieldset>
      <div><button>"Add these days"</button></div>
    </form>
  </details>
}
