// The screen on which a clerk sees the routine reports, and accepts them all.
import calls
import fields
import icons { Icon }
import router
import time { Date }
import extra/data_table { column }
import widgets/toasts
import ../../share/changes { count_new }
import ../../src/routine_reports { Batch, Listed }
import ./effects { NetChange }
import ./shell { Shell }
import ./wording { span }

data RoutineRow {
  id: Text,
  name: Text,
  first_day: Date,
  span: Text,
  full: Int,
  half: Int,
  unpaid: Int,
}

RoutineRow is fields.Fields

fn RoutineRow.new(listed: Listed) -> RoutineRow {
  RoutineRow {
    id: "{listed.employee_id}/{listed.report.number}",
    name: listed.name,
    first_day: listed.report.dates[0],
    span: span(listed.report.dates),
    full: count_new(listed.changes, :full),
    half: count_new(listed.changes, :half),
    unpaid: count_new(listed.changes, :unpaid),
  }
}

fn report_count(count: Int) -> Text { count.with_noun("report", "reports") }

view RoutineScreen() at "/review/routine" in Shell {
  live batch = await Server.routine_reports.list()
  live decision = calls.deciding_on(@batch.digest)
  live columns = [
    column("name", "Employee"),
    column("first_day", "Absence"),
    column("full", "Full pay"),
    column("half", "Half pay"),
    column("unpaid", "No pay"),
  ]
  live table = data_table.table(@batch.reports.map(it => RoutineRow(it)), row => row.id, @columns)

  fn accept() {
    count = await Server.routine_reports.accept(@decision.seen)
    toasts.show("You accepted {report_count(count)}.", kind: :success)
    router.push("/review")
  }

  <title>"Routine reports"</title>
  <header>
    <hgroup>
      <h1>"Routine reports"</h1>
      <p>
        "These regrade nothing, and have no day that's outside the employee's weekdays or was returned before."
      </p>
    </hgroup>
  </header>
  <NetChange changes={@batch.reports.flat_map(it => copy it.changes)}/>
  <div class="row">
    if not @batch.reports.is_empty() {
      <button class="primary" on.click={await accept()}>
        <Icon name={icons.check_check}/>"Accept {report_count(@batch.reports.size)}"
      </button>
    }
    <button on.click={router.push("/review")}>"Cancel"</button>
  </div>
  <data_table.Table table={@table} label="Routine reports" empty="No routine reports are waiting.">
    view cell(row, field) {
      if field == "first_day" { "{row.span}" } else { "{@table.cell_text(row, field)}" }
    }
  </data_table.Table>
  if @table.page_count > 1 { <data_table.Footer table={@table}/> }
}
