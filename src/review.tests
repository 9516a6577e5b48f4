import tasks
import test_tabs { css }
import server/scenarios { TestClient, wait }
import ../share/absence { dates_of }
import ../share/changes { summary }
import ../share/contract { started }
import ./clients { invited, joined }
import ./main { play }
import ./office {
  Office, file_rows, office_with_paid_run, open_office, own_sheet, record_run, return_shown,
  send_report, table_rows,
}
import ./pay_runs
import ./people
import ./reports

test "a late report regrades just what the clerk was shown, and taking it back undoes that"
    with scenarios {
  play(() => {
    office = open_office()
    Office { clerk, ann, .. } = office
    office.record(ann, "2027-02-01 2027-02-02 2027-02-03 2027-02-04 2027-02-05")
    before = own_sheet(ann).days()
    late = office.review(ann, send_report(ann, "2026-11-02").number)
    expect summary(late.changes)
      == ["2026-11-02 new full", "2027-02-03 full half", "2027-02-05 half unpaid"]
    expect own_sheet(ann).days() == before

    clerk.send(Server.review.accept(Seen.of(late)))
    expect changes.between(before, own_sheet(ann).days()) == late.changes

    accepted = office.review(ann, 2)
    expect summary(accepted.changes)
      == ["2026-11-02 full gone", "2027-02-03 half full", "2027-02-05 unpaid half"]
    return_shown(clerk, accepted)
    expect own_sheet(ann).days() == before
  })
}

test "a report isn't accepted if its dates or its effect have changed since it was seen"
    with scenarios {
  play(() => {
    office = open_office()
    Office { clerk, ann, .. } = office
    seen = office.review(ann, send_report(ann, "2027-02-01").number)
    if each(true, false) {
      ann.send(Server.reports.correct(Seen.of(seen.report), dates_of("2027-02-02")))
    } else {
      office.record(ann, "2027-02-08 2027-02-09 2027-02-10")
    }

    expect clerk.send(Server.review.accept(Seen.of(seen))) fails e
      and e.message.contains("look at it again")
  })
}

test "a report that's decided or withdrawn can't be acted on as if it were waiting" with scenarios {
  play(() => {
    office = open_office()
    Office { clerk, ann, .. } = office
    office.record(ann, "2027-02-01")
    accepted = office.review(ann, 1)
    expect clerk.send(Server.review.accept(Seen.of(accepted))) fails e
      and e.message.contains("already been accepted")
    for call in [
      Server.reports.withdraw(Seen.of(accepted.report)),
      Server.reports.correct(Seen.of(accepted.report), dates_of("2027-02-02")),
    ] {
      expect ann.send(call) fails e and e.message.contains("ask payroll to return it")
    }

    return_shown(clerk, accepted, reason: :on_request)
    returned = office.review(ann, 1)
    expect return_shown(clerk, returned) fails e and e.message.contains("already been returned")
    ann.send(Server.reports.withdraw(Seen.of(returned.report)))
    expect clerk.send(Server.review.accept(Seen.of(returned))) fails e
      and e.message == "That report has been withdrawn."
  })
}

test "a review of a report that isn't there says so, even with no such employee or no allowance"
    with scenarios {
  play(() => {
    (clerk, clerk_id) = invited("pat", :clerk)
    for id in [clerk_id, Text("nobody")] {
      expect clerk.send(Server.review.one(id, 1)) fails e
        and e.message == "That report has been withdrawn."
    }
  })
}

test "only a clerk decides, and a clerk's own report needs another" with scenarios {
  play(() => {
    office = open_office()
    Office { admin, clerk, ann } = office
    own = office.review(clerk, send_report(clerk, "2027-02-01").number)
    expect not own.may_decide
    for call in [
      Server.review.accept(Seen.of(own)),
      Server.review.send_back(Seen.of(own), :at_work),
    ] {
      expect clerk.send(call) fails e
        and e.message == "Another clerk has to decide your own report."
      expect admin.send(call) fails e and e.message == "Only a payroll clerk can do that."
      expect ann.send(call) fails e and e.message == "Only a payroll clerk can do that."
    }

    (second, _) = invited("sam", :clerk)
    second.send(Server.review.accept(Seen.of(second.send(Server.review.queue())[0])))
    expect own_sheet(clerk).reports[0].decided?.clerk == "sam"
  })
}

test "a clerk's own returned report needs another clerk, who signs it anew" with scenarios {
  play(() => {
    (office, (sam, _)) = (open_office(), invited("sam", :clerk))
    _ = send_report(sam, "2027-02-01")
    returned = office.send_back(sam, 1)
    own = sam.send(Server.review.one(returned.employee_id, 1))
    expect sam.send(Server.review.accept(Seen.of(own))) fails e and e.kind is :forbidden

    wait(1h)
    invited("kim", :clerk).0.send(Server.review.accept(Seen.of(returned)))
    expect own_sheet(sam).reports[0].decided is some(signed)
      and signed.clerk == "kim"
      and signed.at >= returned.report.sent_at + 1h
  })
}

test "undoing a leaver's return pays again only what a run has taken back" with scenarios {
  play(() => {
    office = office_with_paid_run()
    (clerk, accepted) = (office.clerk, office.review(office.ann, 1))
    office.admin.send(Server.people.set_disabled(accepted.employee_id, true))
    return_shown(clerk, accepted)
    expect clerk.send(Server.review.queue()).is_empty()
      and clerk.send(Server.review.to_decide()) == 0

    is_taken_back = each(false, true)
    if is_taken_back { record_run(clerk) }
    returned = clerk.send(Server.review.one(accepted.employee_id, 1))
    clerk.send(Server.review.accept(Seen.of(returned)))
    days = clerk.send(Server.sheets.of_employee(accepted.employee_id)).days()
    expect days.map(day => day.pay) == [:full, :full]
    expect clerk.send(Server.pay_runs.next(none)).lines.is_empty() != is_taken_back
    if not is_taken_back { return }

    record_run(clerk)
    for (number, pay) in [(1, ",full,1.0"), (2, "full,taken back,-1.0"), (3, ",full,1.0")] {
      expect file_rows(clerk, number)
        == ["ann,ann@example.com,2026-12-07,{pay}", "ann,ann@example.com,2026-12-08,{pay}"]
    }
  })
}

test "a returned report isn't accepted if it has been withdrawn, corrected or regraded meanwhile"
    with scenarios {
  play(() => {
    office = office_with_paid_run()
    seen = office.send_back(office.ann, 1)
    change = each("withdrawn", "corrected", "regraded")
    match change {
      "withdrawn" => office.ann.send(Server.reports.withdraw(Seen.of(seen.report)))
      "corrected" =>
        office.ann.send(Server.reports.correct(Seen.of(seen.report), seen.report.dates))
      else => office.record(office.ann, "2026-12-01")
    }

    expect office.clerk.send(Server.review.accept(Seen.of(seen))) fails e
      and e.message.contains(
        if change == "withdrawn" { "been withdrawn" } else { "look at it again" }
      )
  })
}

test "if a clerk accepts as the employee withdraws, exactly one of them succeeds" with scenarios {
  is_returned = each(false, true)
  play(() => {
    office = open_office()
    _ = send_report(office.ann, "2027-02-01")
    seen = if is_returned { office.send_back(office.ann, 1) } else { office.review(office.ann, 1) }

    statuses = simulate(only: [], () => tasks.map_index(2, i => {
      if i == 0 {
        return office.clerk.post_call(Server.review.accept(Seen.of(seen))).status()
      }

      office.ann.post_call(Server.reports.withdraw(Seen.of(seen.report))).status()
    }))

    expect (statuses[0] == 200) != (statuses[1] == 200)
    expect own_sheet(office.ann).days().is_empty() == (statuses[1] == 200)
  })
}

test "one employee's days use none of another's allowance" with scenarios {
  play(() => {
    (office, bo) = (open_office(), joined("bo"))
    office.record(office.ann, "2027-02-01 2027-02-02 2027-02-03")
    expect summary(office.review(bo, send_report(bo, "2027-02-04").number).changes)
      == ["2027-02-04 new full"]
  })
}

test "a day is marked as with payroll only while it's there, and a new mark stops a decision"
    with scenarios {
  play(() => {
    office = office_with_paid_run()
    returned = office.send_back(office.ann, 1)
    record_run(office.clerk)
    office.clerk.send(Server.review.accept(Seen.of(returned)))
    seen = office.review(office.ann, send_report(office.ann, "2026-12-01").number)
    expect summary(seen.changes) == ["2026-12-01 new full", "2026-12-08 full half"]
    expect seen.with_payroll.is_empty()

    record_run(office.clerk)
    expect office.clerk.send(Server.review.accept(Seen.of(seen))) fails e
      and e.message.contains("look at it again")
    expect office.review(office.ann, 2).with_payroll == dates_of("2026-12-08")
  })
}

// ## Through the page

test "a review gives the net change, and marks the regraded days that payroll has"
    with scenarios, test_tabs {
  play(() => {
    office = office_with_paid_run()
    office.record(office.ann, "2026-12-09")
    _ = send_report(office.ann, "2026-12-01 2026-12-02")
    desk = office.clerk.open_tab("/review")
    desk.click("ann")
    expect desk.texts(css(".own-days strong")) == ["2 days at full pay"]
    expect desk.texts(css(".changes span, .changes small")).chunks(4).map(row => row.join(" | "))
      == [
        "Mon, Dec 7, 2026 | Full pay | Half pay | Already with payroll",
        "Tue, Dec 8, 2026 | Full pay | Half pay | Already with payroll",
        "Wed, Dec 9, 2026 | Half pay | No pay",
      ]
    expect desk.texts(css(".net-change b")) == ["+0.5"]

    desk.click("Accept")
    desk.visit("/review/{own_sheet(office.ann).employee_id}/3")
    expect desk.texts(css(".net-change b")) == ["-0.5"]
  })
}

test "a clerk sees what a late report would regrade, and accepts it once"
    with scenarios, test_tabs {
  play(() => {
    (office, bo) = (open_office(), joined("bo"))
    office.record(bo, "2027-02-01 2027-02-02 2027-02-03 2027-02-04")
    _ = send_report(office.ann, "2027-01-11")
    _ = send_report(bo, "2026-12-31 2027-01-04")
    (desk, bos_tab) = (office.clerk.open_tab("/review"), bo.open_tab("/"))
    expect desk.texts(css("nav .badge")) == ["2"]
    expect table_rows(desk) == [
      "bo | Dec 31, 2026 – Jan 4, 2027 | Mar 1, 2027 | 2 | 3 days",
      "ann | Jan 11, 2027 | Mar 1, 2027 | 1 | Nothing",
    ]

    desk.click("bo")
    expect desk.texts(css(".own-days strong")) == ["2 days at full pay"]
    expect desk.is_visible("This would regrade 3 days already accepted")
    expect desk.texts(css(".changes .date"))
      == ["Tue, Feb 2, 2027", "Wed, Feb 3, 2027", "Thu, Feb 4, 2027"]
    expect desk.texts(css(".changes .badge:nth-child(2)")) == ["Full pay", "Full pay", "Half pay"]
    expect desk.texts(css(".changes .badge:last-child")) == ["Half pay", "Half pay", "No pay"]

    desk.set_network(each(:ok, :lost_reply(1)))
    desk.click("Accept")
    wait(45s)
    expect table_rows(desk).size == 1 and desk.texts(css("nav .badge")) == ["1"]
    expect bos_tab.texts(css(".standing strong")) == ["No pay", "0 days", "0 days"]
  })
}

test "Accept is stopped once if the report's effect changes under the clerk's eyes"
    with scenarios, test_tabs {
  play(() => {
    office = open_office()
    _ = send_report(office.ann, "2027-01-11")
    desk = office.clerk.open_tab("/review")
    desk.click("ann")
    office.record(office.ann, "2027-02-01 2027-02-02 2027-02-03")
    wait(5s)
    desk.click("Accept")
    expect desk.has_text(css("body"), "has changed since")
    expect own_sheet(office.ann).reports[0].status is :waiting
    desk.click("Accept")
    expect desk.is_visible("No reports are waiting.")
  })
}

test "a clerk returns a report with a reason, and has no buttons for their own"
    with scenarios, test_tabs {
  play(() => {
    Office { clerk, ann, .. } = open_office()
    _ = (send_report(ann, "2027-01-11"), send_report(clerk, "2027-01-12"))
    desk = clerk.open_tab("/review")
    for label in ["ann", "Return", Reason.other_leave.text, "Return it"] { desk.click(label) }
    expect own_sheet(ann).reports[0].status == :returned(:other_leave)

    desk.click(css("td a"))
    expect desk.is_visible("Another clerk has to decide your own report.")
    expect desk.count(css("main button, nav .badge")) == 0
    expect ann.open_tab("/review").is_visible("Only a payroll clerk can do that.")
  })
}

test "a clerk opens a returned report from its sheet, sees its effect, and accepts it"
    with scenarios, test_tabs {
  play(() => {
    office = office_with_paid_run()
    returned = office.send_back(office.ann, 1).report
    office.record(office.ann, "2026-12-01")
    desk = office.clerk.open_tab("/team")
    for label in ["ann", "Review Dec 7 – Dec 8, 2026"] { desk.click(label) }
    expect desk.is_visible("Accepting it would add") and not desk.is_visible("Return")
    expect desk.texts(css(".own-days strong, .own-days li"))
      == ["1 day at full pay", "Mon, Dec 7, 2026", "1 day at half pay", "Tue, Dec 8, 2026"]

    if each(false, true) {
      office.ann.send(Server.reports.correct(Seen.of(returned), returned.dates))
      wait(5s)
      desk.click("Accept")
      expect desk.has_text(css("body"), "has changed since")
      expect own_sheet(office.ann).reports[0].status is :waiting
    }

    desk.click("Accept")
    record_run(office.clerk)
    expect file_rows(office.clerk, 2) == [
      "ann,ann@example.com,2026-12-01,,full,1.0",
      "ann,ann@example.com,2026-12-08,full,half,-0.5",
    ]
  })
}

test "in the queue, there's a clear gap between a date and its mark" with scenarios, test_tabs {
  set_time_limit(2m)
  play(() => {
    office = office_with_paid_run()
    office.employ(office.ann, started("2020-01-01"))
    _ = send_report(office.ann, "2027-01-02")
    desk = office.clerk.open_tab("/review")
    desk.resize(1280, 800)
    [date, mark] = desk.bounding_boxes(css(".absence span")) else panic("there are two")
    expect mark.x - (date.x + date.width) >= 8.0
  })
}
