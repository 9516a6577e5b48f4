// The form that picks all the working days from one date to another.
import calls
import locale
import time { Date }
import ../../share/contract { Contract, Weekdays, monday_to_friday }
import ./layout { Field }
import ./visits { this_visit }

fn usual_weekdays(contract: Contract?, date: Date) -> Weekdays {
  if contract is some(terms) and terms.week_on(date) is :weekdays(chosen) {
    chosen
  } else {
    monday_to_friday
  }
}

pub view StretchForm(
  taken: [Date],
  earliest: Date,
  today: Date,
  contract: Contract?,
  on.add: List<Date>,
) {
  var ticked: List<Int>? = none  // This is none until the employee changes the ticks.
  var first_typed = ""
  live visit = this_visit()  // The ticks start from the first day's week, and not from today's.
  live shown = weekdays_on(Date.parse(@first_typed) else today)

  fn weekdays_on(date: Date) -> List<Int> {
    @ticked else usual_weekdays(contract, date).map(day => Int(day))
  }

  fn tick(weekday: Int, is_on: Bool) {
    others = @shown.filter(other => other != weekday)
    @ticked = if is_on { others + [weekday] } else { others }
  }

  fn add(first: Date, last: Date) {
    if first < earliest {
      fail calls.invalid("A report can only go back three years.", field: "first")
    }

    if last > today {
      fail calls.invalid("That day hasn't come yet.", field: "last")
    }

    if last < first {
      fail calls.invalid("That's before the first day.", field: "last")
    }

    dates = first.through(last)
      .filter(date => weekdays_on(date).has(date.weekday()) and not taken.has(date))
    if dates.is_empty() {
      fail calls.invalid("That stretch has no working days left to report.")
    }

    if contract?.first_too_early(dates) is some(date) {
      fail calls.invalid("{locale.date(date)} is before your start date.", field: "first")
    }

    on.add(dates)
  }

  <details>
    <summary>"Off for longer, or a while ago?"</summary>
    <form key={@visit.key} on.submit={add(form)} data-never-store="">
      <div class="ends">
        <Field
          label="First day off"
          name="first"
          type="date"
          required
          on.input={@first_typed = value}
        />
        <Field label="Last day off" name="last" type="date" required/>
      </div>
      <fieldset>
        <legend>"Days that you work"</legend>
        <div class="row">
          for weekday in 1..=7 {
            <label>
              <input
                type="checkbox"
                checked={@shown.has(weekday)}
                on.change={tick(weekday, checked)}
              />
              {locale.weekday_name(weekday, short: true)}
            </label>
          }
        </div>
        if contract is not none and @ticked is not none {
          <div>
            <button type="button" class="link" on.click={@ticked = none}>
              "Go back to my usual days"
            </button>
          </div>
        } else if contract?.later.is_empty() == false {
          <small class="muted">
            "Each date follows your working week on that date, unless you change these."
          </small>
        }
      </fieldset>
      <div><button>"Add these days"</button></div>
    </form>
  </details>
}
