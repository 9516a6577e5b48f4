// When used days come back, as a chart of the year ahead and as a list.
import locale
import time { Date }
import ../../share/balance { Balance, comebacks, comes_back, outlook, still_counting }
import ../../share/sheet { Sheet }
import ./badges { PayBadge }
import ./wording { day_count, left_text, span }

pub view Comebacks(sheet: Sheet) {
  live days = sheet.days()
  live start = sheet.balance_after(@days).date
  live groups = comebacks(@days, sheet.entitlement, @start)
  live lost = still_counting(@days, @start).size - @groups.sum(group => group.used.size)

  <section>
    <h2>"When used days come back"</h2>
    if @groups.is_empty() and @lost == 0 {
      <p class="muted">"No paid days from the past year count, so the whole allowance is there."</p>
    } else {
      <div class="comebacks">
        <OutlookChart steps={outlook(@days, sheet.entitlement, @start)} start={@start}/>
        <ul class="list">
          for group in @groups key group.used[0] {
            <li>
              <div>
                <span>{span(group.used.map(comes_back))}</span>
                <small>"Used {span(group.used)}"</small>
              </div>
              <b>"+{day_count(group.used.size)}"</b>
              <PayBadge pay={group.pay}/>
            </li>
          }
        </ul>
      </div>
    }
    if @lost > 0 {
      <p class="muted">
        "{@lost.with_noun("used day", "used days")} won't come back, because of a cut in the allowance."
      </p>
    }
  </section>
}

// A step that's narrower than this percentage of the chart has no room for its figure.
const least_labeled_width = 4.5

view OutlookChart(steps: [Balance], start: Date) {
  live tallest = max(1, steps.map(step => step.full.left() + step.half.left()).max() else 0)
  live months = start.year_month()
    .through(comes_back(start).year_month())
    .filter(month => month.first_day() >= start)

  <figure>
    <div class="plot" role="list">
      for i, step in steps key step.date {
        end = steps.get(i + 1).map(next => place(next.date, start)) else 100.0
        width = end - place(step.date, start)
        <Step balance={step} width={width} tallest={@tallest}/>
      }
    </div>
    <div class="axis" aria-hidden="true">
      for i, month in @months key i {
        <span style.left="{place(month.first_day(), start)}%">
          {locale.month_name(month.month, short: true)}
        </span>
      }
    </div>
    <figcaption class="muted">
      "Paid days in hand over the next year, if no more are used"
    </figcaption>
  </figure>
}

view Step(balance: Balance, width: F64, tallest: Int) {
  live label = "From {locale.date(balance.date)}: {left_text(balance)}"

  <div
    class="step"
    class.slim={width < least_labeled_width}
    style.width="{width}%"
    role="listitem"
    tabindex="0"
    aria-label={@label}
    data-tip={@label}
  >
    <Bar class="pay-half" days={balance.half.left()} tallest={tallest}/>
    <Bar class="pay-full" days={balance.full.left()} tallest={tallest}/>
  </div>
}

view Bar(days: Int, tallest: Int, ...div) {
  live height = 100.0 * F64(days) / F64(tallest)

  <div style.height="{@height}%" ...>
    if @height >= 9.0 { <span>"{days}"</span> }
  </div>
}

// How far along the chart a date is, as a percentage. The chart runs a little past a year, so that
// the last day to come back has a step that can be seen.
fn place(date: Date, start: Date) -> F64 { F64(time.days_between(start, date)) * 100.0 / 400.0 }
