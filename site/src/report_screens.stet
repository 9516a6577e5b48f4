// The screens on which an employee sends a report, or corrects one.
import calls
import router
import time { Date }
import widgets/toasts
import ../../share/absence { Dates, earliest_reportable }
import ../../share/sheet { Report, Sheet }
import ../../src/reports
import ../../src/sheets
import ./allowance_screen { NoAllowanceYet }
import ./day_picker { DayPicker }
import ./effects { OutsideWeek, OwnDays, Regrades }
import ./shell { Shell }
import ./wording { day_count, left_text, span }

view NewReport() at "/report" in Shell {
  live mine = await Server.sheets.mine()

  <title>"Report sick days"</title>
  <header>
    <hgroup>
      <h1>"Report sick days"</h1>
      <p>
        "Choose the working days that you missed. Payroll needs only the dates, and no medical details."
      </p>
    </hgroup>
  </header>
  if @mine is some(sheet) {
    <ReportEditor key={"new"} others={sheet} on.send={await Server.reports.send(value)}/>
  } else {
    <NoAllowanceYet may_set={false}/>
  }
}

view CorrectReport(number: Int) at "/report/{number}" in Shell {
  live mine = await Server.sheets.mine()

  <title>"Correct a report"</title>
  <h1>"Correct a report"</h1>
  if @mine is some(sheet) and sheet.report(number) is some(report) {
    <Correction key={number} sheet={sheet} report={report}/>
  } else {
    <p class="empty">"That report has been withdrawn."</p>
  }
}

view Correction(sheet: Sheet, report: Report) {
  live decision = calls.deciding_on(report)

  if report.status is :returned(reason) {
    <p class="alert warning">"Payroll returned this. {reason.text}"</p>
  }
  if report.status is :accepted {
    <p class="empty">"That report has been accepted. To change it, ask payroll to return it."</p>
  } else {
    <ReportEditor
      others={Sheet { ..sheet, reports: sheet.reports.filter(it => it.number != report.number) }}
      first_choice={report.dates}
      on.send={await Server.reports.correct(@decision.seen, value)}
    />
  }
}

// `others` is the employee's sheet without the report that's being edited.
view ReportEditor(others: Sheet, first_choice: [Date] = [], on.send: Dates) {
  var chosen: List<Date> = first_choice
  live taken = others.reports.flat_map(other => copy other.dates)
  live dates = @chosen.filter(date => not @taken.has(date)).sorted()

  // This asks, where a form would keep a draft, so that no absence is stored on a shared device.
  task guard_choice {
    run while @dates != first_choice

    await router.ask_before_leaving("Leave without sending these days?")
  }

  fn send() {
    await on.send(Dates.of(@dates) else return)
    toasts.show("Your report is with payroll.", kind: :success)
    router.push("/")
  }

  <div class="editor">
    <DayPicker
      chosen={edit @chosen}
      taken={@taken}
      earliest={earliest_reportable(others.today, first_choice)}
      today={others.today}
      contract={others.entitlement.contract}
    />
    <div class="stack">
      if @dates.is_empty() {
        <p class="empty">
          "Choose a day to see what it would be paid. Those that are crossed out are already on a report."
        </p>
      } else {
        <Preview others={others} dates={@dates}/>
      }
      <div class="row">
        <button class="primary" disabled={@dates.is_empty()} on.click={await send()}>
          "Send to payroll"
        </button>
        <button class="ghost" on.click={router.push("/")}>"Cancel"</button>
        if not @dates.is_empty() {
          <button class="ghost end" on.click={@chosen = []}>"Clear"</button>
        }
      </div>
    </div>
  </div>
}

view Preview(others: Sheet, dates: [Date]) {
  live changes = others.if_added(dates)
  live waiting = others.dates_with(:waiting).size

  <hgroup><h2>"If payroll accepts this"</h2><p>{span(dates)}</p></hgroup>
  <OwnDays changes={@changes}/>
  <OutsideWeek dates={others.outside_week(dates)} whose="your"/>
  <Regrades changes={@changes}/>
  <p>"You'd have {left_text(others.balance_after(others.days_with(dates)))} left."</p>
  if @waiting > 0 {
    <p class="alert">
      "You also have {day_count(@waiting)} waiting for payroll, which could change these figures."
    </p>
  }
}
