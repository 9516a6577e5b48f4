import tasks
import test_tabs { BrowserTab, css }
import server/scenarios { TestClient, becomes_true, kill, start, wait }
import ../share/absence { Reason, dates_of }
import ../share/changes { summary }
import ../share/contract { started }
import ./clients { invited, joined }
import ./main { play }
import ./office {
  Office, empty_office_in_january, file_rows, own_sheet, record_run, return_shown, send_report,
  table_rows,
}
import ./pay_runs
import ./people
import ./reports

// Ann has reported January 5, and Bo January 4 to 8. The client is Bo's.
fn office_with_two_reports() -> (Office, TestClient) {
  (office, bo) = (empty_office_in_january(), joined("bo"))
  _ = send_report(office.ann, "2027-01-05")
  _ = send_report(bo, "2027-01-04 2027-01-05 2027-01-06 2027-01-07 2027-01-08")
  (office, bo)
}

fn seen_by(clerk: TestClient) -> Seen<Text> {
  Seen.of(clerk.send(Server.routine_reports.list()).digest)
}

fn accept_all(clerk: TestClient) -> Int {
  clerk.send(Server.routine_reports.accept(seen_by(clerk)))
}

fn names_in_queue(clerk: TestClient) -> List<Text> {
  clerk.send(Server.review.queue()).map(it => copy it.name)
}

test "each report is signed, goes to payroll once, and can be returned by itself" with scenarios {
  play(() => {
    ((office, bo), (kim, _)) = (office_with_two_reports(), invited("kim", :clerk))
    expect accept_all(office.clerk) == 2 and accept_all(kim) == 0
    for employee in [office.ann, bo] {
      expect own_sheet(employee).reports[0].decided?.clerk == "pat"
    }

    return_shown(kim, office.review(bo, 1))
    expect own_sheet(office.ann).reports[0].status is :accepted
    record_run(office.clerk)
    expect file_rows(office.clerk, 1) == ["ann,ann@example.com,2027-01-05,,full,1.0"]
    expect office.clerk.send(Server.pay_runs.next(none)).lines.is_empty()
  })
}

test "only a clerk accepts in one go, and a clerk's own report is left for another" with scenarios {
  play(() => {
    (Office { admin, clerk, ann }, (kim, _)) = (empty_office_in_january(), invited("kim", :clerk))
    _ = (send_report(clerk, "2027-01-04"), send_report(ann, "2027-01-05"))
    accepting = Server.routine_reports.accept(seen_by(kim))
    for caller in [ann, admin] {
      expect caller.send(accepting) fails e and e.kind is :forbidden
    }

    expect clerk.send(accepting) fails e and e.message.contains("look at them again")

    expect clerk.send(Server.routine_reports.count()) == 1
    expect accept_all(clerk) == 1 and names_in_queue(clerk) == ["pat"]
    expect accept_all(kim) == 1 and own_sheet(clerk).reports[0].decided?.clerk == "kim"
  })
}

test "accepting two late reports in one go doesn't regrade a paid day" with scenarios {
  play(() => {
    office = empty_office_in_january()
    office.record(office.ann, "2026-12-07")
    record_run(office.clerk)
    _ = (send_report(office.ann, "2026-12-01"), send_report(office.ann, "2026-12-02"))
    expect accept_all(office.clerk) == 1 and accept_all(office.clerk) == 0
    record_run(office.clerk)
    expect file_rows(office.clerk, 2) == ["ann,ann@example.com,2026-12-01,,full,1.0"]
    expect summary(office.review(office.ann, 3).changes)
      == ["2026-12-02 new full", "2026-12-07 full half"]
  })
}

test "nothing is accepted if the list has changed since it was seen" with scenarios {
  play(() => {
    (office, bo) = office_with_two_reports()
    Office { clerk, ann, .. } = office
    (seen, anns) = (seen_by(clerk), office.review(ann, 1))
    match each("added", "corrected", "withdrawn", "returned", "accepted", "less pay", "outside") {
      "added" => _ = send_report(ann, "2027-01-06")
      "corrected" => ann.send(Server.reports.correct(Seen.of(anns.report), dates_of("2027-01-06")))
      "withdrawn" => ann.send(Server.reports.withdraw(Seen.of(anns.report)))
      "returned" => return_shown(clerk, anns)
      "accepted" => clerk.send(Server.review.accept(Seen.of(anns)))
      "less pay" => office.record(ann, "2026-12-07 2026-12-08")
      else => office.employ(ann, started("2020-01-01", :weekdays([1, 3, 4, 5])))
    }

    before = (own_sheet(ann), own_sheet(bo))
    expect clerk.send(Server.routine_reports.accept(seen)) fails e
      and e.message.contains("look at them again")
    expect (own_sheet(ann), own_sheet(bo)) == before
  })
}

test "a new report that isn't routine doesn't stop the others, and goes on waiting" with scenarios {
  play(() => {
    ((office, _), di) = (office_with_two_reports(), joined("di"))
    seen = seen_by(office.clerk)
    office.employ(di, started("2020-01-01"))
    _ = send_report(di, "2027-01-02")
    expect office.clerk.send(Server.routine_reports.accept(seen)) == 2
    expect names_in_queue(office.clerk) == ["di"]
  })
}

test "of two confirmations and a withdrawal that race, only one succeeds" with scenarios {
  play(() => {
    ((office, bo), (kim, _)) = (office_with_two_reports(), invited("kim", :clerk))
    (seen, report) = (seen_by(kim), Seen.of(own_sheet(office.ann).reports[0]))
    clerks = [copy office.clerk, kim]
    statuses = simulate(only: [], () => tasks.map_index(3, i => {
      if i == 2 {
        return office.ann.post_call(Server.reports.withdraw(report)).status()
      }

      clerks[i].post_call(Server.routine_reports.accept(seen)).status()
    }))

    winner = statuses.find(200) else panic("one succeeds")
    expect statuses.count(status => status == 200) == 1
    expect (own_sheet(bo).reports[0].decided?.clerk else "nobody")
      == ["pat", "kim", "nobody"][winner]
  })
}

test "all of the list is accepted or none, even if the server crashes or its disk fails"
    with scenarios {
  play(() => {
    clerk = office_with_two_reports().0.clerk
    (same_call, accepting) = (
      clerk.with_header("idempotency-key", "one-go"),
      Server.routine_reports.accept(seen_by(clerk)),
    )
    _ = simulate(() => same_call.post_call(accepting))
    expect names_in_queue(clerk).size != 1
    expect same_call.send(accepting) == 2
    kill()
    start([])
    expect names_in_queue(clerk).is_empty()
  })
}

test "a returned day isn't routine when it's sent again, or withdrawn and reported afresh"
    with scenarios {
  play(() => {
    office = empty_office_in_january()
    _ = send_report(office.ann, "2027-01-05")
    returned = Seen.of(office.send_back(office.ann, 1).report)
    if each(true, false) {
      office.ann.send(Server.reports.correct(returned, dates_of("2027-01-05")))
    } else {
      office.ann.send(Server.reports.withdraw(returned))
      _ = send_report(office.ann, "2027-01-05")
    }

    expect accept_all(office.clerk) == 0 and names_in_queue(office.clerk) == ["ann"]
  })
}

// ## Through the page

fn open_list(clerk: TestClient, count: Int) -> BrowserTab {
  desk = clerk.open_tab("/review")
  desk.click("Accept routine reports ({count})")
  desk
}

fn net_change(desk: BrowserTab) -> Text { desk.texts(css(".net-change b")).join(" ") }

fn has_button(desk: BrowserTab) -> Bool { desk.screen().contains("Accept routine reports") }

test "a clerk sees each routine report's pay and the net change, and confirms once"
    with scenarios, test_tabs {
  play(() => {
    (office, bo) = office_with_two_reports()
    desk = open_list(office.clerk, 2)
    expect table_rows(desk)
      == ["bo | Jan 4 – Jan 8, 2027 | 2 | 2 | 1", "ann | Jan 5, 2027 | 1 | 0 | 0"]
    expect net_change(desk) == "+4.0"

    is_lost = each(false, true)
    if is_lost {
      desk.set_network(:lost_reply(1), only: "routine_reports/accept")
    }

    desk.click("Accept 2 reports")
    expect becomes_true(45s, () => desk.is_visible("You accepted 2 reports."))
    expect desk.address() == "/review" and desk.is_visible("No reports are waiting.")
    for employee in [office.ann, bo] {
      expect own_sheet(employee).reports[0].decided?.clerk == "pat"
    }

    desk.click("Pay runs")
    expect desk.texts(css(".stats dd")) == ["6", "0", "4.0"]
  })
}

test "a report that regrades, or is outside someone's week, goes on waiting"
    with scenarios, test_tabs {
  play(() => {
    (office, cy, di) = (empty_office_in_january(), joined("cy"), joined("di"))
    office.record(cy, "2026-12-07 2026-12-08")
    office.employ(di, started("2020-01-01"))
    _ = (send_report(cy, "2026-12-01"), send_report(di, "2027-01-02"))
    _ = send_report(office.ann, "2027-01-04")
    desk = open_list(office.clerk, 1)
    expect table_rows(desk) == ["ann | Jan 4, 2027 | 1 | 0 | 0"] and net_change(desk) == "+1.0"

    desk.click("Accept 1 report")
    expect desk.is_visible("You accepted 1 report.")
    expect desk.texts(css(".row-link")) == ["cy", "di"] and not has_button(desk)
  })
}

test "a late report that regrades nothing is routine, and so is a Saturday on varied shifts"
    with scenarios, test_tabs {
  play(() => {
    (office, bo) = (empty_office_in_january(), joined("bo"))
    office.record(office.ann, "2026-12-07")
    office.employ(bo, started("2020-01-01", :shifts(5)))
    _ = (send_report(office.ann, "2026-12-01"), send_report(bo, "2027-01-02"))
    desk = open_list(office.clerk, 2)
    expect table_rows(desk) == ["ann | Dec 1, 2026 | 1 | 0 | 0", "bo | Jan 2, 2027 | 1 | 0 | 0"]
    expect net_change(desk) == "+2.0"

    desk.click("Accept 2 reports")
    expect own_sheet(office.ann).days().map(day => day.pay) == [:full, :full]
  })
}

const at_work = "“Our records show you at work on one of these dates.”"

fn returned_before(desk: BrowserTab) -> List<Text> {
  desk.texts(css(".returned-before :is(strong, li)"))
}

test "a returned report that's sent again is marked, and waits for a clerk to read why"
    with scenarios, test_tabs {
  play(() => {
    (office, bo, (kim, _)) = (empty_office_in_january(), joined("bo"), invited("kim", :clerk))
    _ = office.send_back(office.ann, send_report(office.ann, "2027-01-05").number)
    office.ann.open_tab("/report/1").click("Send to payroll")
    _ = send_report(bo, "2027-01-05")
    desk = open_list(office.clerk, 1)
    expect table_rows(desk) == ["bo | Jan 5, 2027 | 1 | 0 | 0"] and net_change(desk) == "+1.0"

    desk.click("Accept 1 report")
    expect desk.texts(css(".row-link")) == ["ann"] and not has_button(desk)
    expect desk.texts(css("td .danger")) == ["Jan 5 returned before"]

    kims = kim.open_tab("/review")
    kims.click("ann")
    expect returned_before(kims) == ["1 day returned before: {at_work}", "Tue, Jan 5, 2027"]
    kims.click("Accept")
    expect own_sheet(office.ann).days().map(day => day.pay) == [:full]
  })
}

test "a return outlasts a withdrawal and a restart, but shows only on a day that's reported again"
    with scenarios, test_tabs {
  play(() => {
    (office, cy) = (empty_office_in_january(), joined("cy"))
    Office { clerk, ann, .. } = office
    withdrawn = office.send_back(ann, send_report(ann, "2027-01-04 2027-01-05").number).report
    ann.send(Server.reports.withdraw(Seen.of(withdrawn)))
    kill()
    start([])
    _ = (send_report(ann, "2027-01-05 2027-01-06"), send_report(ann, "2026-12-07"))
    moved = office.send_back(cy, send_report(cy, "2027-01-05").number).report
    cy.send(Server.reports.correct(Seen.of(moved), dates_of("2027-01-06")))

    desk = open_list(clerk, 2)
    expect table_rows(desk) == ["ann | Dec 7, 2026 | 1 | 0 | 0", "cy | Jan 6, 2027 | 1 | 0 | 0"]
    expect net_change(desk) == "+2.0"

    desk.visit("/review/{own_sheet(ann).employee_id}/1")
    expect returned_before(desk) == ["1 day returned before: {at_work}", "Tue, Jan 5, 2027"]
    desk.click("Open their sheet")
    for tab in [desk, ann.open_tab("/")] {
      expect tab.received_text().contains("2027-01-06")
        and not tab.received_text().contains("2027-01-04")
    }
  })
}

test "a review gives each returned day its own latest reason" with scenarios, test_tabs {
  play(() => {
    office = empty_office_in_january()
    ann = office.ann
    office.record(ann, "2027-01-04 2027-01-05 2027-01-06")
    first = office.send_back(ann, 1).report
    ann.send(Server.reports.correct(Seen.of(first), dates_of("2027-01-05")))
    second = office.send_back(ann, 1, reason: :on_request).report
    ann.send(Server.reports.correct(Seen.of(second), first.dates + dates_of("2027-01-07")))

    desk = office.clerk.open_tab("/review")
    expect desk.texts(css("td .danger")) == ["3 days returned before"]
    desk.click("ann")
    expect returned_before(desk) == [
      "2 days returned before: {at_work}",
      "Mon, Jan 4, 2027",
      "Wed, Jan 6, 2027",
      "1 day returned before: “You asked to change this report.”",
      "Tue, Jan 5, 2027",
    ]
  })
}

test "an unpaid day and a leaver's are listed, a returned one isn't, and Cancel changes nothing"
    with scenarios, test_tabs {
  play(() => {
    (office, bo, (cy, cy_id)) = (empty_office_in_january(), joined("bo"), invited("cy"))
    office.record(office.ann, "2026-12-07 2026-12-08 2026-12-09 2026-12-10")
    _ = (send_report(office.ann, "2027-01-04"), send_report(bo, "2027-01-04"))
    _ = send_report(cy, "2027-01-05")
    _ = office.send_back(bo, 1)
    office.clerk.send(Server.people.set_disabled(cy_id, true))
    (before, desk) = (office.clerk.send(Server.review.queue()), open_list(office.clerk, 2))
    expect table_rows(desk) == ["ann | Jan 4, 2027 | 0 | 0 | 1", "cy | Jan 5, 2027 | 1 | 0 | 0"]
    expect net_change(desk) == "+1.0"

    desk.click("Cancel")
    expect desk.address() == "/review" and office.clerk.send(Server.review.queue()) == before
    for label in ["Accept routine reports (2)", "Accept 2 reports"] { desk.click(label) }
    expect desk.is_visible("No reports are waiting.")
    expect own_sheet(bo).reports[0].status == :returned(:at_work)
  })
}

test "the button covers the whole queue, whichever page of it is on screen"
    with scenarios, test_tabs {
  set_time_limit(3m)
  play(() => {
    office = empty_office_in_january()
    for number in 0..200 { _ = send_report(joined("person{number}"), "2027-01-04") }
    desk = office.clerk.open_tab("/review")
    expect desk.is_visible("Accept routine reports (200)") and desk.count(css("tbody tr")) < 200
    for label in ["Next page", "Accept routine reports (200)"] { desk.click(label) }
    expect net_change(desk) == "+200.0"

    desk.click("Accept 200 reports")
    expect desk.is_visible("You accepted 200 reports.")
      and desk.is_visible("No reports are waiting.")
  })
}

test "the confirmation is stopped once if the list changes under the clerk's eyes"
    with scenarios, test_tabs {
  play(() => {
    (office, _) = office_with_two_reports()
    desk = open_list(office.clerk, 2)
    _ = send_report(office.ann, "2027-01-06 2027-01-07")
    wait(5s)
    desk.click("Accept 3 reports")
    expect desk.has_text(css("body"), "has changed since")
    expect names_in_queue(office.clerk).size == 3 and net_change(desk) == "+5.5"
    desk.click("Accept 3 reports")
    expect desk.is_visible("No reports are waiting.")
  })
}

test "if another clerk accepts them first, the list has nothing to confirm"
    with scenarios, test_tabs {
  play(() => {
    desk = open_list(office_with_two_reports().0.clerk, 2)
    expect accept_all(invited("kim", :clerk).0) == 2
    wait(5s)
    expect desk.is_visible("No routine reports are waiting.")
    expect desk.count(css("main button.primary")) == 0
  })
}

test "on a phone, neither the queue nor the list scrolls sideways" with scenarios, test_tabs {
  set_time_limit(2m)
  play(() => {
    desk = office_with_two_reports().0.clerk.open_tab("/review")
    desk.resize(390, 800)
    expect not desk.overflows_horizontally(css("html"))
    desk.click("Accept routine reports (2)")
    expect not desk.overflows_horizontally(css("html"))
    expect not desk.overflows_horizontally(css("div:has(> table)"))
    expect desk.bounding_box(css(".net-change")).y < desk.bounding_box(css("table")).y
  })
}
