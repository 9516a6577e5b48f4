// Shows what a report or a contract would do to someone's pay.
import icons { Icon }
import time { Date }
import ../../share/absence { Reason }
import ../../share/changes { Change }
import ../../share/grading { Pay }
import ../../share/payroll { amount }
import ../../share/sheet { Report }
import ./badges { PayBadge }
import ./wording { day_count, pay_words, with_weekday }

// The days that would be added or taken back, grouped by their pay.
pub view OwnDays(changes: [Change]) {
  live own = changes.filter(change => not change.is_regrade())

  <div class="own-days">
    for pay in Pay.all {
      <PayGroup pay={pay} changes={@own.filter(change => change.from == pay or change.to == pay)}/>
    }
  </div>
}

view PayGroup(pay: Pay, changes: [Change]) {
  if not changes.is_empty() {
    <div class="group pay-{pay.name}">
      <strong>"{day_count(changes.size)} at {pay_words(pay)}"</strong>
      <ul>
        for change in changes {
          <li>{with_weekday(change.date)}</li>
        }
      </ul>
    </div>
  }
}

// `whose` is "your" or "their".
pub view OutsideWeek(dates: [Date], whose: Str) {
  <FlaggedDays kind="warning outside-week" dates={dates} why="outside {whose} usual weekdays"/>
}

// The days that a clerk has returned before, grouped by their latest reason.
pub view ReturnedBefore(report: Report) {
  for reason in Reason.all {
    <FlaggedDays
      kind="danger returned-before"
      dates={report.dates.filter(date => report.returned_before.get(date) == reason)}
      why="returned before: “{reason.text}”"
    />
  }
}

// A box that counts these days and lists them, if there are any. `kind` has its classes.
view FlaggedDays(kind: Literal, dates: [Date], why: Str) {
  if not dates.is_empty() {
    <div class="alert flagged {kind}">
      <div>
        <strong>"{day_count(dates.size)} {why}"</strong>
        <ul>
          for date in dates key date { <li>{with_weekday(date)}</li> }
        </ul>
      </div>
    </div>
  }
}

// The other days whose pay would change.
pub view Regrades(
  changes: [Change],
  with_payroll: [Date] = [],
  if_none: Str = "No other day's pay would change.",
) {
  live regrades = changes.filter(change => change.is_regrade())

  if @regrades.is_empty() {
    <p class="muted">{if_none}</p>
  } else {
    <div class="regrades">
      <h3>"This would regrade {day_count(@regrades.size)} already accepted"</h3>
      <ChangeList changes={@regrades} with_payroll={with_payroll}/>
    </div>
  }
}

pub view NetChange(changes: [Change]) {
  live net = changes.sum(amount)

  <p class="net-change">
    "Net change in days' pay: "
    <b class.danger={@net < 0}>"{if @net > 0 { "+" } else { "" }}{@net}"</b>
  </p>
}

pub view ChangeList(changes: [Change], with_payroll: [Date] = []) {
  <ul class="changes">
    for change in changes {
      <li>
        <span class="date">{with_weekday(change.date)}</span>
        if change.from is some(pay) {
          <PayBadge pay={pay}/>
        } else {
          <span class="muted">"New"</span>
        }
        <i role="img" aria-label="becomes"><Icon name={icons.arrow_right}/></i>
        if change.to is some(pay) {
          <PayBadge pay={pay}/>
        } else {
          <span class="badge">"Taken back"</span>
        }
        if with_payroll.has(change.date) { <small>"Already with payroll"</small> }
      </li>
    }
  </ul>
}
