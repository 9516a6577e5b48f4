// A clerk's queue of reports, and their decisions.
import calls { Seen }
import time { Date }
import server/backend { Now, User }
import server/private_rows { Private }
import ../share/absence { Reason, Status }
import ../share/changes { Change, are_between }
import ../share/grading { Day }
import ../share/sheet { Report, Sheet }
import ./access
import ./returns
import ./sheets
import ./state { SavedReport, State }

// A report, and what accepting it would change. For one that's accepted, it's what returning it
// would change. A decision brings this back, and is refused if any of it is out of date.
pub data Review {
  employee_id: Text,
  name: Text,
  report: Report,
  changes: List<Change>,
  with_payroll: List<Date>,
  outside_week: List<Date>,
  may_decide: Bool,
}

fn Review.new(user: User, sheet: Sheet, report: Report) -> Review {
  claim result.employee_id == sheet.employee_id and result.report == report
  claim every after: List<Day> {
    is_outcome = if report.status is :accepted {
      sheet.would_have(after, [], report.dates)
    } else {
      sheet.would_have(after, report.dates, [])
    }

    if is_outcome { are_between(result.changes, sheet.days(), after) }
  }

  claim result.with_payroll == sheet.with_payroll(result.changes)

  effect = if report.status is :accepted {
    sheet.if_removed(report.dates)
  } else {
    sheet.if_added(report.dates)
  }

  Review {
    employee_id: sheet.employee_id,
    name: sheet.name,
    report,
    changes: effect,
    with_payroll: sheet.with_payroll(effect),
    outside_week: sheet.outside_week(report.dates),
    may_decide: access.may_decide(user, sheet.employee_id),
  }
}

// The waiting reports, earliest absence first, since accepting them in that order regrades least.
export query queue(user: User, db: State, now: Now) -> List<Review> {
  var waiting = List<Review>()
  for sheet in sheets.all_sheets(db, user, now) {
    for report in sheet.reports {
      if report.status is :waiting { waiting.push(Review(user, sheet, report)) }
    }
  }

  waiting.sorted_by(review => review.report.dates[0])
}

// How many reports the user could decide now, which is 0 for anyone but a clerk.
export query to_decide(user: User, db: State) -> Int {
  if not access.may(user, :payroll) { return 0 }
  db.reports.all().values().count(stored => {
    access.may_decide(user, stored.owner) and access.open(user, stored)?.status is some(:waiting)
  })
}

export query one(user: User, db: State, now: Now, employee_id: Text, number: Int) -> Review {
  review_of(user, db, now, employee_id, number)
}

// This also undoes a return.
export mutation accept(user: User, edit db: State, now: Now, seen: Seen<Review>) {
  decide(user, edit db, now, seen, :accepted)
}

// This also takes back a report that has been accepted.
export mutation send_back(
  user: User,
  edit db: State,
  now: Now,
  seen: Seen<Review>,
  reason: Reason,
) {
  decide(user, edit db, now, seen, :returned(reason))
}

fn decide(user: User, edit db: State, now: Moment, seen: Seen<Review>, status: Status) {
  (employee_id, number) = (seen.value.employee_id, seen.value.report.number)
  saved = access.report_to_decide(db, user, employee_id, number)
  if saved.status is :returned(_) and status is :returned(_) {
    fail calls.invalid("That report has already been returned.")
  }

  if saved.status == status { fail calls.invalid("That report has already been accepted.") }
  check_up_to_date(user, db, now, seen)
  spec earlier = db.reports
  returns.keep(user, edit db, employee_id, number)
  sign(user, edit db, now, employee_id, number, status)

  // The rules' proofs need to know that just this report has changed, and how.
  prove db.reports.differs_only_at(earlier, (employee_id, number))
  prove access.saved_row(db.reports, user, employee_id, number)?.status == status
}

// Saves a decision, once the caller has checked that it's what the clerk was shown.
pub fn sign(
  user: User,
  edit db: State,
  now: Moment,
  employee_id: Str,
  number: Int,
  status: Status,
) {
  saved = access.report_to_decide(db, user, employee_id, number)
  report = SavedReport { ..saved, status, decided: db.signature(user.id, now) }
  db.reports.put((employee_id, number), Private(employee_id, report))
}

fn check_up_to_date(user: User, db: State, now: Moment, seen: Seen<Review>) {
  claim if succeeds {
    review_of(user, db, now, seen.value.employee_id, seen.value.report.number) == seen.value
  }

  seen.check_unchanged(
    review_of(user, db, now, seen.value.employee_id, seen.value.report.number),
    message: "This report, or what it would regrade, has changed. Please look at it again.",
  )
}

fn review_of(user: User, db: State, now: Moment, employee_id: Str, number: Int) -> Review {
  access.permit(user, :payroll)
  _ = access.report(db, user, employee_id, number)  // This refuses one that has been withdrawn.
  sheet = sheets.sheet_of(db, user, employee_id, now)
  Review(user, sheet, sheet.report(number) else panic("a sheet has each saved report"))
}
