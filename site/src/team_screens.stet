// A clerk's table of everyone, and one employee's sheet.
import icons { Icon }
import locale
import extra/data_table { DataTable, FilterOption, column }
import ../../share/grading { Pay }
import ../../share/sheet { Sheet }
import ../../src/sheets
import ../../src/team
import ./badges { PayBadge }
import ./comebacks { Comebacks }
import ./open_reports { OpenReports }
import ./own_allowance { OwnAllowance }
import ./shell { Shell }
import ./sick_days { SickDays }
import ./standing { Standing }
import ./versions { Versions }
import ./wording { day_count, last_step, pay_title, span }

view Team() at "/team" in Shell {
  live summaries = await Server.team.summaries()
  live columns = [
    column("name", "Employee"),
    column("next_pay", "Next sick day", options: Pay.all.map(pay => FilterOption {
      value: pay.name,
      label: pay_title(pay),
    })),
    column("full_left", "Full pay left"),
    column("half_left", "Half pay left"),
    column("days_waiting", "Days waiting"),
    column("next_back", "Next comes back"),
    column("starts", "Start date"),
  ]
  live table = data_table.table(@summaries, summary => summary.id, @columns, default_sort: "name")

  <title>"Sheets"</title>
  <header><hgroup><h1>"Sheets"</h1><p>"Where each employee stands today"</p></hgroup></header>
  <DataTable table={@table} label="Employees">
    view cell(summary, field) {
      match field {
        "name" => <a class="row-link" href="/team/{summary.id}">{summary.name}</a>
        "next_pay" => <PayBadge pay={summary.next_pay}/>
        "next_back" => if summary.next_back is some(date) {
          "{locale.date(date)}"
        } else {
          <span class="muted">"None"</span>
        }
        "starts" => if summary.starts is some(date) {
          "{locale.date(date)}"
        } else {
          <span class="badge warning">"No contract"</span>
        }
        else => "{@table.cell_text(summary, field)}"
      }
    }
  </DataTable>
}

view EmployeeSheet(id: Text) at "/team/{id}" in Shell {
  live sheet = await Server.sheets.of_employee(id)

  // The title leaves out the name, which would otherwise stay in the browser's history.
  <title>"An employee's sheet"</title>
  <header>
    <hgroup><h1>"{@sheet.name}'s sheet"</h1><p>{locale.date(@sheet.today, :full)}</p></hgroup>
    <a class="button" href="/team/{id}/contract">
      <Icon name={icons.file_pen_line}/>
      if @sheet.versions.is_empty() { "Record a contract" } else { "Change the contract" }
    </a>
  </header>
  <Standing sheet={@sheet}/>
  <OpenReports all={@sheet.reports}>
    view buttons(report) {
      <a
        class="button small"
        href="/review/{id}/{report.number}"
        aria-label="Review {span(report.dates)}"
      >
        "Review"
      </a>
    }
  </OpenReports>
  <OwnAllowance entitlement={@sheet.entitlement} today={@sheet.today}/>
  <Comebacks sheet={@sheet}/>
  <SickDays sheet={@sheet}/>
  <Versions all={@sheet.versions}/>
  <AcceptedReports sheet={@sheet}/>
}

view AcceptedReports(sheet: Sheet) {
  live accepted = sheet.reports.filter(report => report.status is :accepted)

  if not @accepted.is_empty() {
    <section>
      <h2>"Accepted reports"</h2>
      <ul class="list">
        for report in @accepted.sorted_by(it => it.dates[0]).reversed() {
          <li>
            <div>
              <b>{span(report.dates)}</b>
              <small>"{day_count(report.dates.size)} · {last_step(report)}"</small>
            </div>
            <a
              class="button small"
              href="/review/{sheet.employee_id}/{report.number}"
              aria-label="Open {span(report.dates)}"
            >
              "Open"
            </a>
          </li>
        }
      </ul>
    </section>
  }
}
