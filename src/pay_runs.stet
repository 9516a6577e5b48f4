// A pay run has whatever payroll hasn't been told yet, which is the new days and the corrections.
import calls { Seen }
import json { Json }
import time { Date }
import server/backend { Now, User }
import server/private_rows { Private }
import ../share/changes { Change }
import ../share/payroll
import ../share/sheet { Signed }
import ./access
import ./digest { digest_of }
import ./sheets
import ./state { PayLine, PayRun, State }
import ./wording { long_date }

// One employee's part of a run.
pub data Line { key employee_id: Text, name: Text, changes: List<Change> }

pub Line is Json

// Recording a run brings this back, to say which run the clerk was shown.
pub data Stamp { through: Date, digest: Text }

pub data NextRun { through: Date, lines: List<Line>, stamp: Stamp }
pub data Heading { key number: Int, through: Date, recorded: Signed }
pub data RecordedRun { heading: Heading, lines: List<Line> }

// `through` is the last day to include, which is the latest that's allowed if it's left out.
export query next(user: User, db: State, now: Now, through: Date?) -> NextRun {
  next_run(user, db, now, through)
}

export mutation record(user: User, edit db: State, now: Now, seen: Seen<Stamp>) -> Int {
  run = next_run(user, db, now, seen.value.through)
  if run.lines.is_empty() {
    fail calls.invalid("Everything up to that day is already in a pay run.")
  }

  seen.check_unchanged(run.stamp, message: "This pay run has changed. Please look at it again.")

  number = db.pay_runs.size() + 1
  recorded = db.signature(user.id, now)
  db.pay_runs.insert(number, PayRun { through: run.through, recorded })
  spec earlier = db.pay_lines
  for line in run.lines {
    invariant every key: (Text, Int) {
      db.pay_lines.row(key) == earlier.row(key)
        or (access.saved_row(db.pay_lines, user, key.0, key.1) is some(saved)
          and saved.name == db.names.row(key.0))
    }

    db.pay_lines.insert((line.employee_id, number), Private(line.employee_id, PayLine {
      changes: line.changes,
      name: db.names.get(line.employee_id),
    }))
  }

  number
}

export query history(user: User, db: State) -> List<Heading> {
  access.permit(user, :payroll)
  db.pay_runs.all().reversed().map(row => heading_of(db, row.key(), row.value()))
}

export query one(user: User, db: State, number: Int) -> RecordedRun {
  recorded_run(user, db, number)
}

fn next_run(user: User, db: State, now: Moment, wanted: Date?) -> NextRun {
  access.permit(user, :payroll)  // A refused cut-off would tell anyone that there has been a run.
  through = cut_off(db, now, wanted)
  var lines = List<Line>()
  for sheet in sheets.all_sheets(db, user, now) {
    changes = payroll.outstanding(sheet.sent(), sheet.days(), through)
    if not changes.is_empty() {
      lines.push(Line { employee_id: sheet.employee_id, name: sheet.name, changes })
    }
  }

  NextRun { through, lines, stamp: Stamp { through, digest: digest_of(lines) } }
}

// A late day only regrades later ones. So if no run is cut off before an earlier one, each late day
// goes to payroll along with the corrections that it causes.
fn cut_off(db: State, now: Moment, wanted: Date?) -> Date {
  spec runs = db.pay_runs.all().values()
  claim fails == (wanted is some(date) and any run in runs { date < run.through })
  claim if succeeds {
    every run in runs { run.through <= result }
  }

  // It's only after today if a new time zone has moved today back before a recorded cut-off.
  claim if succeeds {
    result <= db.today(now) or any run in runs { run.through == result }
  }

  claim if succeeds and wanted is some(date) { min(date, db.today(now)) <= result <= date }

  today = db.today(now)
  through = min(wanted else today, today)
  latest = db.pay_runs.all().values().map(run => run.through).max() else return through
  if wanted is some(date) and date < latest {
    fail calls.invalid(
      "A pay run has already been cut off at {long_date(latest)}, so this one can't be cut off earlier."
    )
  }

  max(through, latest)
}

pub fn recorded_run(user: User, db: State, number: Int) -> RecordedRun {
  access.permit(user, :payroll)
  saved = db.pay_runs.get(number) else fail calls.not_found("There's no such pay run.")
  lines = db.names.all().keys().filter_map(employee_id => {
    line = try access.open(user, try db.pay_lines.get((employee_id, number)))
    some(Line {
      employee_id,
      name: db.recorded_name(employee_id, line.name),
      changes: line.changes,
    })
  })

  RecordedRun { heading: heading_of(db, number, saved), lines }
}

fn heading_of(db: State, number: Int, saved: PayRun) -> Heading {
  Heading { number, through: saved.through, recorded: sheets.signed(db, saved.recorded) }
}
