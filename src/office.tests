// The workplace that most scenes start from. They begin on Monday, March 1, 2027.
import calls { Edit, Seen }
import test_tabs { BrowserTab, css }
import time { Date }
import server/scenarios { TestClient, move_clock }
import ../share/absence { Reason, dates_of, on }
import ../share/contract { Contract }
import ../share/policy { Allowance, stepped }
import ../share/sheet { Report, Sheet }
import ./allowance
import ./clients { id_of, invited, joined, signed_in }
import ./contracts
import ./pay_runs
import ./people
import ./reports
import ./review { Review }
import ./sheets

pub data Office { admin: TestClient, clerk: TestClient, ann: TestClient }

// Pat is the clerk.
pub fn open_office(allowed: Allowance = Allowance { full: 3, half: 2 }) -> Office {
  admin = signed_in("admin")
  admin.send(Server.allowance.set_first(allowed))
  Office { admin, clerk: invited("pat", :clerk).0, ann: joined("ann") }
}

// Moves a scene from its first day back to Friday, January 8, 2027.
pub fn move_to_january() { move_clock(24h * -52) }

// It's January 8, 2027, and nobody has a contract or a report.
pub fn empty_office_in_january(allowed: Allowance = Allowance { full: 2, half: 2 }) -> Office {
  move_to_january()
  open_office(allowed)
}

// In that office, Pat has accepted Ann's December 7 and 8, which had full pay in run 1. That was
// cut off at December 31.
pub fn office_with_paid_run() -> Office {
  office = empty_office_in_january()
  office.record(office.ann, "2026-12-07 2026-12-08")
  record_run(office.clerk, on("2026-12-31"))
  office
}

// It's January 8, 2027. Two days of each kind are allowed, five from 6 months' service, and ten
// from 24 months.
pub fn office_with_steps() -> Office { empty_office_in_january(stepped) }

// The clerk previews this contract, and saves it.
pub fn save_contract(clerk: TestClient, employee_id: Str, contract: Contract) {
  shown = clerk.send(Server.contracts.preview(employee_id, contract))
  clerk.send(Server.contracts.save(Seen.of(shown)))
}

pub fn Office.employ(self, employee: TestClient, contract: Contract) {
  save_contract(@clerk, own_sheet(employee).employee_id, contract)
}

// `account` is the name that they joined with.
pub fn Office.rename(self, account: Str, name: Str) {
  id = id_of(@admin, account)
  person = @admin.send(Server.people.list()).first_where(it => it.id == id) else panic("listed")
  _ = @admin.send(Server.people.rename(id, Edit.of(person.name, name)))
}

pub fn own_sheet(employee: TestClient) -> Sheet {
  employee.send(Server.sheets.mine()) else panic("the allowance is set")
}

pub fn send_report(employee: TestClient, dates: Str) -> Report {
  employee.send(Server.reports.send(dates_of(dates)))
  own_sheet(employee).reports.last() else panic("it has just been sent")
}

// A report as the clerk sees it now.
pub fn Office.review(self, employee: TestClient, number: Int) -> Review {
  @clerk.send(Server.review.one(own_sheet(employee).employee_id, number))
}

// The employee reports these dates, and the clerk accepts them.
pub fn Office.record(self, employee: TestClient, dates: Str) {
  seen = @review(employee, send_report(employee, dates).number)
  @clerk.send(Server.review.accept(Seen.of(seen)))
}

// The clerk returns the report that they were shown.
pub fn return_shown(clerk: TestClient, shown: Review, reason: Reason = :at_work) {
  clerk.send(Server.review.send_back(Seen.of(shown), reason))
}

// Pat opens this report and returns it. The result is the report as Pat then sees it.
pub fn Office.send_back(
  self,
  employee: TestClient,
  number: Int,
  reason: Reason = :at_work,
) -> Review {
  return_shown(@clerk, @review(employee, number), reason: reason)
  @review(employee, number)
}

pub fn record_run(clerk: TestClient, through: Date? = none) {
  shown = clerk.send(Server.pay_runs.next(through))
  _ = clerk.send(Server.pay_runs.record(Seen.of(shown.stamp)))
}

// The rows of a run's file, without their quotes.
pub fn file_rows(clerk: TestClient, number: Int) -> List<Text> {
  clerk.get("/pay-runs/{number}/csv").body.lines()[1..].map(row => row.replace(`"`, ""))
}

// Each row of the table that's on the screen, with a bar between its cells.
pub fn table_rows(tab: BrowserTab) -> List<Text> {
  List.filled_by(
    tab.count(css("tbody tr")),
    i => tab.texts(css("tbody tr:nth-child({i + 1}) > *")).join(" | "),
  )
}
