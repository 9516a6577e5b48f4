// The workplace that most scenes start from. They begin on Monday, March 1, 2027.
import calls { Seen }
import test_tabs { BrowserTab, css }
import server/scenarios { TestClient }
import ../share/absence { dates_of }
import ../share/policy { Allowance }
import ../share/sheet { Report, Sheet }
import ./account { joined, signed_in }
import ./allowance
import ./people { invited }
import ./reports
import ./review { Review }
import ./sheets

pub data Office { admin: TestClient, clerk: TestClient, ann: TestClient }

// Pat is the clerk, and the allowance is three days at full pay and then two at half pay.
pub fn open_office() -> Office {
  admin = signed_in("admin")
  admin.send(Server.allowance.set_first(Allowance { full: 3, half: 2 }))
  Office { admin, clerk: invited("pat", :clerk).0, ann: joined("ann") }
}

pub fn own_sheet(employee: TestClient) -> Sheet {
  employee.send(Server.sheets.mine()) else panic("the allowance is set")
}

pub fn send_report(employee: TestClient, dates: Str) -> Report {
  employee.send(Server.reports.send(dates_of(dates)))
  own_sheet(employee).reports.last() else panic("it has just been sent")
}

// A report as the clerk sees it now.
pub fn Office.review(self, employee: TestClient, number: Int) -> Review {
  @clerk.send(Server.review.one(own_sheet(employee).employee_id, number))
}

// The employee reports these dates, and the clerk accepts them.
pub fn Office.record(self, employee: TestClient, dates: Str) {
  seen = @review(employee, send_report(employee, dates).number)
  @clerk.send(Server.review.accept(Seen.of(seen)))
}

// Each row of the table that's on the screen, with a bar between its cells.
pub fn table_rows(tab: BrowserTab) -> List<Text> {
  List.filled_by(
    tab.count(css("tbody tr")),
    i => tab.texts(css("tbody tr:nth-child({i + 1}) > *")).join(" | "),
  )
}
