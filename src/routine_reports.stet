// A clerk's acceptance of all the routine reports in one go.
import calls { Seen }
import json { Json }
import time { Date }
import server/backend { Now, User }
import ../share/changes { Change }
import ../share/routine { Routine }
import ../share/sheet { Report }
import ./access
import ./digest { digest_of }
import ./review
import ./sheets
import ./state { State }

pub data Listed { employee_id: Text, name: Text, report: Report, changes: List<Change> }

pub Listed is Json

// A confirmation brings back just the digest.
pub data Batch { reports: List<Listed>, digest: Text }

export query count(user: User, db: State, now: Now) -> Int { listed(user, db, now).size }

export query list(user: User, db: State, now: Now) -> Batch { batch_of(user, db, now) }

// Returns how many reports were accepted.
export mutation accept(user: User, edit db: State, now: Now, seen: Seen<Text>) -> Int {
  // The list is still the one that was seen. Just its reports are accepted, and nothing else
  // changes.
  claim if succeeds {
    batch_of(user, old db, now) returns shown
      and shown.digest == seen.value
      and result == shown.reports.size
      and accepts_just(shown.reports, old db, db, user, now)
  }

  claim identical(db, State { ..old db, reports: db.reports })

  batch = batch_of(user, db, now)
  seen.check_unchanged(
    batch.digest,
    message: "The routine reports have changed. Please look at them again.",
  )

  spec before = db
  for done, it in batch.reports {
    invariant identical(db, State { ..before, reports: db.reports })
    invariant accepts_just(batch.reports[..done], before, db, user, now)

    review.sign(user, edit db, now, it.employee_id, it.report.number, :accepted)
  }

  batch.reports.size
}

spec fn accepts_just(
  reports: [Listed],
  before: State,
  after: State,
  user: User,
  now: Moment,
) -> Bool {
  every key: (Text, Int) {
    if any it in reports { it.employee_id == key.0 and it.report.number == key.1 } {
      access.may_decide(user, key.0)
        and access.saved_row(before.reports, user, key.0, key.1) is some(was)
        and was.status is :waiting
        and was_never_returned(was.dates, before, user, key.0)
        and access.saved_row(after.reports, user, key.0, key.1) is some(row)
        and row.dates == was.dates
        and row.sent_at == was.sent_at
        and row.status is :accepted
        and row.decided == before.signature(user.id, now)
    } else {
      after.reports.row(key) == before.reports.row(key)
    }
  }
}

spec fn was_never_returned(dates: [Date], db: State, user: User, employee_id: Str) -> Bool {
  every date in dates { access.saved_return(db, user, employee_id, date) is none }
}

fn batch_of(user: User, db: State, now: Moment) -> Batch {
  reports = listed(user, db, now)
  Batch { reports, digest: digest_of(reports) }
}

// Earliest absence first, as in the queue.
fn listed(user: User, db: State, now: Moment) -> List<Listed> {
  claim if succeeds {
    every it in result { is_picked(it, user, db, now) }
  }

  var found = List<Listed>()
  for sheet in sheets.all_sheets(db, user, now) {
    if not access.may_decide(user, sheet.employee_id) { continue }
    for it in routine.pick(sheet) {
      invariant every other in found { is_picked(other, user, db, now) }

      prove sheet.reports.has(it.report) and it.report.returned_before.is_empty()
      prove every date in it.report.dates {
        it.report.returned_before.get(date)
          == access.saved_return(db, user, sheet.employee_id, date)
      }

      prove was_never_returned(it.report.dates, db, user, sheet.employee_id)
      found.push(Listed {
        employee_id: sheet.employee_id,
        name: sheet.name,
        report: it.report,
        changes: it.changes,
      })
    }
  }

  found.sorted_by(it => it.report.dates[0])
}

spec fn is_picked(it: Listed, user: User, db: State, now: Moment) -> Bool {
  access.may_decide(user, it.employee_id)
    and access.saved_row(db.reports, user, it.employee_id, it.report.number) is some(saved)
    and saved.status is :waiting
    and was_never_returned(saved.dates, db, user, it.employee_id)
    and sheets.sheet_of(db, user, it.employee_id, now) returns own
    and routine.pick(own).has(Routine { report: it.report, changes: it.changes })
}
