// The next pay run, and those that have been recorded.
import calls
import icons { Icon }
import locale
import router
import time { Date }
import widgets/dialog
import ../../src/pay_runs { Heading, NextRun }
import ../../src/review
import ./cut_off_field { CutOffField, cut_off_reading }
import ./pay_lines { PayLines, totals_text }
import ./shell { Shell }

view PayRuns(edit through: Date? = none) at "/pay-runs" in Shell {
  // This isn't awaited, so that a cut-off that's refused leaves its field on the screen.
  live asked = Server.pay_runs.next(@through)
  live shown = calls.keep_previous(@asked)
  live history = await Server.pay_runs.history()
  live waiting = await Server.review.queue()
  live reading = cut_off_reading()

  // A problem with the cut-off takes the place of the figures.
  live problem = @reading.problem else @asked.failure?.message
  live figures = if @problem is none { @shown.value } else { none }

  <title>"Pay runs"</title>
  <header>
    <hgroup>
      <h1>"Next pay run"</h1>
      if @figures is some(next) {
        <p>
          "Accepted days up to {locale.date(next.through)} that aren't in a run yet, and every correction"
        </p>
      }
    </hgroup>
    <CutOffField through={edit @through} reading={@reading}/>
  </header>
  if @problem is some(message) { <p class="alert warning" role="alert">{message}</p> }
  if @figures is some(next) {
    <Preview
      run={next}
      reading={@reading}
      is_stale={@shown.is_stale}
      left_out={@waiting.count(it => it.report.dates[0] <= next.through)}
    />
  }
  if not @history.is_empty() {
    <section>
      <h2>"Recorded runs"</h2>
      <ul class="list">
        for heading in @history {
          <li>
            <div>
              <a href="/pay-runs/{heading.number}">"Pay run {heading.number}"</a>
              <small>{describe(heading)}</small>
            </div>
          </li>
        }
      </ul>
    </section>
  }
}

// A run is stale while the figures for a newer cut-off are on their way.
view Preview(run: NextRun, reading: cut_off_reading, is_stale: Bool, left_out: Int) {
  if left_out > 0 {
    <p class="alert">
      <span>
        "This leaves out "
        <a href="/review">{left_out.with_noun("waiting report", "waiting reports")}</a> "."
      </span>
    </p>
  }
  if run.lines.is_empty() {
    <p class="empty">"There's nothing new to pay or correct."</p>
  } else {
    <PayLines lines={run.lines}/>
    <RecordButton key={run.through} run={run} reading={reading} is_stale={is_stale}/>
  }
}

view RecordButton(run: NextRun, reading: cut_off_reading, is_stale: Bool) {
  live decision = calls.deciding_on(run.stamp)

  fn record() {
    reading.check()

    // The screen may change behind the question, so this is taken along with the question's words.
    seen = @decision.seen
    if await dialog.confirm(
      "Record this pay run up to {locale.date(run.through)}?",
      detail: "{totals_text(run.lines)} This can't be undone. If any of its days changes later, the next run will correct it.",
      accept: "Record it",
    ) {
      number = await Server.pay_runs.record(seen)
      router.push("/pay-runs/{number}")
    }
  }

  <div class="row">
    <button class="primary" disabled={is_stale} on.click={await record()}>
      <Icon name={icons.check}/>"Record this pay run"
    </button>
    if is_stale {
      <span class="muted">"Working out the figures for that cut-off…"</span>
    }
  </div>
}

view RecordedRunScreen(number: Int) at "/pay-runs/{number}" in Shell {
  live run = await Server.pay_runs.one(number)

  <title>"Pay run {number}"</title>
  <header>
    <hgroup><h1>"Pay run {number}"</h1><p>{describe(@run.heading)}</p></hgroup>
    <a class="button primary" href="/pay-runs/{number}/csv" rel="external">
      <Icon name={icons.download}/>"Download CSV"
    </a>
  </header>
  <PayLines lines={@run.lines}/>
}

fn describe(heading: Heading) -> Text {
  Heading { through, recorded, .. } = heading
  "Up to {locale.date(through)} · Recorded by {recorded.clerk} on {locale.moment_date(recorded.at)}"
}
