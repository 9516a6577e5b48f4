// The reports on a sheet that are waiting or have been returned.
import calls
import widgets/dialog
import ../../share/sheet { Report }
import ../../src/reports
import ./badges { StatusBadge }
import ./wording { day_count, last_step, span }

pub view OpenReports(all: [Report], buttons: view(Report)) {
  live open =
    all.filter(report => report.status is not :accepted).sorted_by(report => report.dates[0])

  if not @open.is_empty() {
    <section>
      <h2>"Open reports"</h2>
      <ul class="list open-reports">
        for report in @open {
          <li>
            <div>
              <b>"{span(report.dates)} "</b>
              <StatusBadge status={report.status}/>
              <small>"{day_count(report.dates.size)} · {last_step(report)}"</small>
              if report.status is :returned(reason) { <p class="danger">"“{reason.text}”"</p> }
            </div>
            buttons(report)
          </li>
        }
      </ul>
    </section>
  }
}

pub view OwnButtons(report: Report) {
  live decision = calls.deciding_on(report)
  live title = span(report.dates)

  fn withdraw() {
    detail = "Its days will no longer be on your sheet."
    if await dialog.confirm(
      "Withdraw your report for {@title}?",
      detail: detail,
      accept: "Withdraw it",
      is_destructive: true,
    ) {
      await Server.reports.withdraw(@decision.seen)
    }
  }

  <a class="button small" href="/report/{report.number}" aria-label="Correct {@title}">"Correct"</a>
  <button class="ghost small" aria-label="Withdraw {@title}" on.click={await withdraw()}>
    "Withdraw"
  </button>
}
