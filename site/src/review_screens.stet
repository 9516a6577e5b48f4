// A clerk's queue, and the screen on which they decide one report.
import calls
import fields
import icons { Icon }
import locale
import router
import time { Date }
import extra/data_table { column }
import widgets/dialog { Dialog }
import widgets/toasts
import ../../share/absence { Reason }
import ../../src/review { Review }
import ../../src/routine_reports
import ../../src/sheets
import ./badges { StatusBadge }
import ./effects { NetChange, OutsideWeek, OwnDays, Regrades, ReturnedBefore }
import ./shell { Shell }
import ./wording { day_count, last_step, span }
import ./year_grid { YearGrid }

data QueueRow {
  employee_id: Text,
  number: Int,
  name: Text,
  first_day: Date,
  span: Text,
  days: Int,
  sent_at: Moment,
  regrades: Int,
  outside_week: Text?,
  returned_before: Text?,
}

QueueRow is fields.Fields

fn QueueRow.new(review: Review) -> QueueRow {
  report = review.report
  QueueRow {
    employee_id: review.employee_id,
    number: report.number,
    name: review.name,
    first_day: report.dates[0],
    span: span(report.dates),
    days: report.dates.size,
    sent_at: report.sent_at,
    regrades: review.changes.count(change => change.is_regrade()),
    outside_week: in_brief(review.outside_week),
    returned_before: in_brief(report.returned_before.keys()),
  }
}

fn in_brief(dates: [Date]) -> Text? {
  match dates {
    [] => none
    [date] => locale.date(date, :month_and_day)
    else => day_count(dates.size)
  }
}

view Queue() at "/review" in Shell {
  live waiting = await Server.review.queue()
  live routine = await Server.routine_reports.count()
  live columns = [
    column("name", "Employee"),
    column("first_day", "Absence"),
    column("sent_at", "Sent"),
    column("days", "Days"),
    column("regrades", "Would regrade"),
  ]
  live table = data_table.table(
    @waiting.map(it => QueueRow(it)),
    row => "{row.employee_id}/{row.number}",
    @columns,
  )

  <title>"To review"</title>
  <header>
    <hgroup>
      <h1>"To review"</h1>
      <p>"The earliest absence is first, since it can affect the later ones."</p>
    </hgroup>
    if @routine > 0 {
      <a class="button primary" href="/review/routine">
        <Icon name={icons.check_check}/>"Accept routine reports ({@routine})"
      </a>
    }
  </header>
  <data_table.Table table={@table} label="Waiting reports" empty="No reports are waiting.">
    view cell(row, field) {
      match field {
        "name" => <a class="row-link" href="/review/{row.employee_id}/{row.number}">{row.name}</a>
        "first_day" => {
          <div class="row absence">
            <span>"{row.span} "</span>
            if row.outside_week is some(days) {
              <span class="badge warning">"{days} outside their week"</span>
            }
            if row.returned_before is some(days) {
              <span class="badge danger">"{days} returned before"</span>
            }
          </div>
        }
        "sent_at" => "{locale.moment_date(row.sent_at)}"
        "regrades" => if row.regrades > 0 {
          <span class="badge primary">{day_count(row.regrades)}</span>
        } else {
          <span class="muted">"Nothing"</span>
        }
        else => "{@table.cell_text(row, field)}"
      }
    }
  </data_table.Table>
  if @table.page_count > 1 { <data_table.Footer table={@table}/> }
}

view ReviewScreen(employee_id: Text, number: Int) at "/review/{employee_id}/{number}" in Shell {
  live shown = await Server.review.one(employee_id, number)
  live sheet = await Server.sheets.of_employee(employee_id)
  live report = @shown.report

  <title>"Review a report"</title>
  <header>
    <hgroup>
      <h1>"{@shown.name}'s report"</h1>
      <p><StatusBadge status={@report.status}/>" {span(@report.dates)} · {last_step(@report)}"</p>
    </hgroup>
    <a class="button" href="/team/{employee_id}">
      <Icon name={icons.calendar_days}/>"Open their sheet"
    </a>
  </header>
  if @report.status is :returned(reason) {
    <p class="alert">"This is with {@shown.name}, who was told: “{reason.text}”"</p>
  } else {
    <ReturnedBefore report={@report}/>
  }
  <div class="columns">
    <section>
      <h2>
        if @report.status is :accepted {
          "Returning it would take back"
        } else {
          "Accepting it would add"
        }
      </h2>
      <OwnDays changes={@shown.changes}/>
      <OutsideWeek dates={@shown.outside_week} whose="their"/>
    </section>
    <section>
      <h2>"Their other days"</h2>
      <Regrades changes={@shown.changes} with_payroll={@shown.with_payroll}/>
    </section>
  </div>
  <NetChange changes={@shown.changes}/>
  if @shown.may_decide {
    <Decision shown={@shown}/>
  } else {
    <p class="alert">"Another clerk has to decide your own report."</p>
  }
  <section><h2>"Their sheet as it stands"</h2><YearGrid sheet={@sheet}/></section>
}

view Decision(shown: Review) {
  live decision = calls.deciding_on(shown)
  var is_returning = false

  fn accept() {
    await Server.review.accept(@decision.seen)
    finish("accepted")
  }

  fn send_back(reason: Reason) {
    await Server.review.send_back(@decision.seen, reason)
    finish("returned")
  }

  fn finish(verb: Str) {
    toasts.show("You {verb} {shown.name}'s report.", kind: :success)
    router.push("/review")
  }

  <div class="row">
    if shown.report.status is not :accepted {
      <button class="primary" on.click={await accept()}><Icon name={icons.check}/>"Accept"</button>
    }
    if shown.report.status is not :returned(_) {
      <button on.click={@is_returning = true}><Icon name={icons.undo_2}/>"Return"</button>
    }
  </div>
  if @is_returning {
    <Dialog aria-label="A return" on.close={@is_returning = false}>
      <h2>"Return this report"</h2>
      <form on.submit={await send_back(form)}>
        <fieldset>
          <legend>"What should {shown.name} be told?"</legend>
          for reason in Reason.all {
            <label>
              <input type="radio" name="reason" value={reason.name} required/>{reason.text}
            </label>
          }
        </fieldset>
        <footer>
          <button type="button" on.click={@is_returning = false}>"Cancel"</button>
          <button class="primary">"Return it"</button>
        </footer>
      </form>
    </Dialog>
  }
}
