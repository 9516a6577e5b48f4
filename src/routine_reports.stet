// A clerk's acceptance of all the routine reports in one go.
import calls { Seen }
import codec
import json { Json }
import sha256
import server/backend { Now, User }
import ../share/changes { Change }
import ../share/routine
import ../share/sheet { Report }
import ./access
import ./review
import ./sheets
import ./state { State }

pub data Listed { employee_id: Text, name: Text, report: Report, changes: List<Change> }

pub Listed is Json

// `digest` stands for the list that a clerk was shown, which may be too large to send back.
pub data Batch { reports: List<Listed>, digest: Text }

export query count(user: User, db: State, now: Now) -> Int { listed(user, db, now).size }

export query list(user: User, db: State, now: Now) -> Batch { batch_of(user, db, now) }

// Returns how many reports were accepted.
export mutation accept(user: User, edit db: State, now: Now, seen: Seen<Text>) -> Int {
  batch = batch_of(user, db, now)
  seen.check_unchanged(
    batch.digest,
    message: "The routine reports have changed. Please look at them again.",
  )

  for it in batch.reports {
    review.sign(user, edit db, now, it.employee_id, it.report.number, :accepted)
  }

  batch.reports.size
}

fn batch_of(user: User, db: State, now: Moment) -> Batch {
  reports = listed(user, db, now)
  Batch { reports, digest: codec.hex(sha256.sha256(json.encode(reports))) }
}

// Earliest absence first, as in the queue.
fn listed(user: User, db: State, now: Moment) -> List<Listed> {
  var found = List<Listed>()
  for sheet in sheets.all_sheets(db, user, now) {
    if not access.may_decide(user, sheet.employee_id) { continue }
    for it in routine.pick(sheet) {
      found.push(Listed {
        employee_id: sheet.employee_id,
        name: sheet.name,
        report: it.report,
        changes: it.changes,
      })
    }
  }

  found.sorted_by(it => it.report.dates[0])
}
