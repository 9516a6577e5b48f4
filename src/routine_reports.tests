import tasks
import server/scenarios { TestClient, kill, start }
import ../share/absence { dates_of }
import ../share/changes { summary }
import ../share/contract { started }
import ./account { joined }
import ./main { play }
import ./office { Office, new_office_in_january, own_sheet, send_report }
import ./pay_runs { file_rows, record_run }
import ./people { invited }
import ./reports

// Ann has reported January 5, and Bo January 4 to 8. The client is Bo's.
fn office_with_two_reports() -> (Office, TestClient) {
  (office, bo) = (new_office_in_january(), joined("bo"))
  _ = send_report(office.ann, "2027-01-05")
  _ = send_report(bo, "2027-01-04 2027-01-05 2027-01-06 2027-01-07 2027-01-08")
  (office, bo)
}

fn seen_by(clerk: TestClient) -> Seen<Text> {
  Seen.of(clerk.send(Server.routine_reports.list()).digest)
}

fn accept_all(clerk: TestClient) -> Int {
  clerk.send(Server.routine_reports.accept(seen_by(clerk)))
}

fn names_in_queue(clerk: TestClient) -> List<Text> {
  clerk.send(Server.review.queue()).map(it => copy it.name)
}

test "each report is signed, goes to payroll once, and can be returned by itself" with scenarios {
  play(() => {
    ((office, bo), (kim, _)) = (office_with_two_reports(), invited("kim", :clerk))
    expect accept_all(office.clerk) == 2 and accept_all(kim) == 0
    for employee in [office.ann, bo] {
      expect own_sheet(employee).reports[0].decided?.clerk == "pat"
    }

    kim.send(Server.review.send_back(Seen.of(office.review(bo, 1)), :at_work))
    expect own_sheet(office.ann).reports[0].status is :accepted
    record_run(office.clerk)
    expect file_rows(office.clerk, 1) == ["ann,ann@example.com,2027-01-05,,full,1.0"]
    expect office.clerk.send(Server.pay_runs.next(none)).lines.is_empty()
  })
}

test "only a clerk accepts in one go, and a clerk's own report is left for another" with scenarios {
  play(() => {
    (Office { admin, clerk, ann }, (kim, _)) = (new_office_in_january(), invited("kim", :clerk))
    _ = (send_report(clerk, "2027-01-04"), send_report(ann, "2027-01-05"))
    accepting = Server.routine_reports.accept(seen_by(kim))
    for caller in [ann, admin] {
      expect caller.send(accepting) fails e and e.kind is :forbidden
    }

    expect clerk.send(accepting) fails e and e.message.contains("look at them again")

    expect clerk.send(Server.routine_reports.count()) == 1
    expect accept_all(clerk) == 1 and names_in_queue(clerk) == ["pat"]
    expect accept_all(kim) == 1 and own_sheet(clerk).reports[0].decided?.clerk == "kim"
  })
}

test "accepting two late reports in one go doesn't regrade a paid day" with scenarios {
  play(() => {
    office = new_office_in_january()
    office.record(office.ann, "2026-12-07")
    record_run(office.clerk)
    _ = (send_report(office.ann, "2026-12-01"), send_report(office.ann, "2026-12-02"))
    expect accept_all(office.clerk) == 1 and accept_all(office.clerk) == 0
    record_run(office.clerk)
    expect file_rows(office.clerk, 2) == ["ann,ann@example.com,2026-12-01,,full,1.0"]
    expect summary(office.review(office.ann, 3).changes)
      == ["2026-12-02 new full", "2026-12-07 full half"]
  })
}

test "nothing is accepted if the list has changed since it was seen" with scenarios {
  play(() => {
    (office, bo) = office_with_two_reports()
    Office { clerk, ann, .. } = office
    (seen, anns) = (seen_by(clerk), office.review(ann, 1))
    match each("added", "corrected", "withdrawn", "returned", "accepted", "less pay", "outside") {
      "added" => _ = send_report(ann, "2027-01-06")
      "corrected" => ann.send(Server.reports.correct(Seen.of(anns.report), dates_of("2027-01-06")))
      "withdrawn" => ann.send(Server.reports.withdraw(Seen.of(anns.report)))
      "returned" => clerk.send(Server.review.send_back(Seen.of(anns), :at_work))
      "accepted" => clerk.send(Server.review.accept(Seen.of(anns)))
      "less pay" => office.record(ann, "2026-12-07 2026-12-08")
      else => office.employ(ann, started("2020-01-01", :weekdays([1, 3, 4, 5])))
    }

    before = (own_sheet(ann), own_sheet(bo))
    expect clerk.send(Server.routine_reports.accept(seen)) fails e
      and e.message.contains("look at them again")
    expect (own_sheet(ann), own_sheet(bo)) == before
  })
}

test "a new report that isn't routine doesn't stop the others, and goes on waiting" with scenarios {
  play(() => {
    ((office, _), di) = (office_with_two_reports(), joined("di"))
    seen = seen_by(office.clerk)
    office.employ(di, started("2020-01-01"))
    _ = send_report(di, "2027-01-02")
    expect office.clerk.send(Server.routine_reports.accept(seen)) == 2
    expect names_in_queue(office.clerk) == ["di"]
  })
}

test "of two confirmations and a withdrawal that race, only one succeeds" with scenarios {
  play(() => {
    ((office, bo), (kim, _)) = (office_with_two_reports(), invited("kim", :clerk))
    (seen, report) = (seen_by(kim), Seen.of(own_sheet(office.ann).reports[0]))
    clerks = [copy office.clerk, kim]
    statuses = simulate(only: [], () => tasks.map_index(3, i => {
      if i == 2 {
        return office.ann.post_call(Server.reports.withdraw(report)).status()
      }

      clerks[i].post_call(Server.routine_reports.accept(seen)).status()
    }))

    winner = statuses.find(200) else panic("one succeeds")
    expect statuses.count(status => status == 200) == 1
    expect (own_sheet(bo).reports[0].decided?.clerk else "nobody")
      == ["pat", "kim", "nobody"][winner]
  })
}

test "all of the list is accepted or none, even if the server crashes or its disk fails"
    with scenarios {
  play(() => {
    clerk = office_with_two_reports().0.clerk
    (same_call, accepting) = (
      clerk.with_header("idempotency-key", "one-go"),
      Server.routine_reports.accept(seen_by(clerk)),
    )
    _ = simulate(() => same_call.post_call(accepting))
    expect names_in_queue(clerk).size != 1
    expect same_call.send(accepting) == 2
    kill()
    start([])
    expect names_in_queue(clerk).is_empty()
  })
}
