import tasks
import server/scenarios { kill, start }
import ../share/absence { dates_of }
import ../share/changes { summary }
import ../share/contract { started }
import ../share/policy { stepped }
import ./account { joined, signed_in }
import ./allowance
import ./main { play }
import ./office { Office, office_with_steps, own_sheet, save_contract, send_report }
import ./pay_runs { file_rows, record_run }
import ./people { id_of, invited }
import ./reports
import ./review

// Ann has no contract, and run 1 has paid her week at full, full, half, half and no pay.
fn office_with_paid_week() -> (Office, Text) {
  office = office_with_steps()
  office.record(office.ann, "2026-12-07 2026-12-08 2026-12-09 2026-12-10 2026-12-11")
  record_run(office.clerk)
  (office, own_sheet(office.ann).employee_id)
}

test "a contract regrades just the paid days that were shown, and the next run corrects them"
    with scenarios {
  play(() => {
    ((office, ann_id), (kim, _)) = (office_with_paid_week(), invited("kim", :clerk))
    (pat, before) = (office.clerk, own_sheet(office.ann).days())
    shown = pat.send(Server.contracts.preview(ann_id, started("2026-06-10")))
    expect summary(shown.changes) == ["2026-12-10 half full", "2026-12-11 unpaid full"]
    expect shown.with_payroll == dates_of("2026-12-10 2026-12-11")

    pat.send(Server.contracts.save(Seen.of(shown)))
    expect changes.between(before, own_sheet(office.ann).days()) == shown.changes
    record_run(pat)
    earlier_runs = [file_rows(pat, 1), file_rows(pat, 2)]
    expect earlier_runs[1] == [
      "ann,ann@example.com,2026-12-10,half,full,0.5",
      "ann,ann@example.com,2026-12-11,unpaid,full,1.0",
    ]

    save_contract(kim, ann_id, started("2026-09-01"))
    record_run(pat)
    expect file_rows(pat, 3) == [
      "ann,ann@example.com,2026-12-10,full,half,-0.5",
      "ann,ann@example.com,2026-12-11,full,unpaid,-1.0",
    ]
    expect [file_rows(pat, 1), file_rows(pat, 2)] == earlier_runs

    office.rename("pat", "Sam")
    expect own_sheet(office.ann).versions.map(it => "{it.contract.starts} {it.signed.clerk}")
      == ["2026-06-10 pat", "2026-09-01 kim"]
  })
}

test "only a clerk saves a contract, and a clerk's own needs another" with scenarios {
  play(() => {
    (Office { admin, clerk, ann }, (kim, _)) = (office_with_steps(), invited("kim", :clerk))
    own = kim.send(Server.contracts.preview(id_of(admin, "pat"), started("2020-01-01")))
    expect clerk.send(Server.contracts.save(Seen.of(own))) fails e
      and e.message == "Another clerk has to record your own contract."
    kim.send(Server.contracts.save(Seen.of(own)))

    anns = kim.send(Server.contracts.preview(id_of(admin, "ann"), started("2020-01-01")))
    for caller in [ann, admin] {
      expect caller.send(Server.contracts.save(Seen.of(anns))) fails e and e.kind is :forbidden
      expect caller.send(Server.contracts.preview(anns.employee_id, anns.contract)) fails e
        and e.kind is :forbidden
    }

    expect own_sheet(clerk).versions.size == 1 and own_sheet(ann).versions.is_empty()
  })
}

test "a contract isn't saved if it or its preview has changed since it was seen" with scenarios {
  play(() => {
    (office, ann_id) = office_with_paid_week()
    shown = office.clerk.send(Server.contracts.preview(ann_id, started("2026-06-10")))
    if each(true, false) {
      office.record(office.ann, "2026-12-14")
    } else {
      // This regrades nothing, so the days in the preview are still the same.
      save_contract(invited("kim", :clerk).0, ann_id, started("2026-09-01"))
    }

    expect office.clerk.send(Server.contracts.save(Seen.of(shown))) fails e
      and e.message.contains("look at it again")
  })
}

test "a report isn't accepted if a contract has changed its pay since it was seen" with scenarios {
  play(() => {
    (office, ann_id) = office_with_paid_week()
    seen = office.review(office.ann, send_report(office.ann, "2026-12-14").number)
    expect summary(seen.changes) == ["2026-12-14 new unpaid"]
    save_contract(invited("kim", :clerk).0, ann_id, started("2026-06-10"))
    expect office.clerk.send(Server.review.accept(Seen.of(seen))) fails e
      and e.message.contains("look at it again")
    expect summary(office.review(office.ann, 2).changes) == ["2026-12-14 new full"]
  })
}

test "of two saves and an acceptance that race, only one succeeds" with scenarios {
  play(() => {
    ((office, ann_id), (kim, _)) = (office_with_paid_week(), invited("kim", :clerk))
    seen = office.review(office.ann, send_report(office.ann, "2026-12-14").number)
    shown = office.clerk.send(Server.contracts.preview(ann_id, started("2026-06-10")))
    (saving, accepting) =
      (Server.contracts.save(Seen.of(shown)), Server.review.accept(Seen.of(seen)))
    clerks = [copy office.clerk, copy kim, kim]
    replies = simulate(only: [], () => tasks.map_index(3, i => {
      clerks[i].post_call(if i == 2 { accepting } else { saving })
    }))

    expect replies.count(reply => reply.status() == 200) == 1
  })
}

test "a start date can't be after a day on any report, nor a reported day before it"
    with scenarios {
  play(() => {
    office = office_with_steps()
    (clerk, ann) = (office.clerk, office.ann)
    later = Seen.of(send_report(ann, "2026-12-21"))
    seen = Seen.of(office.review(ann, send_report(ann, "2026-12-07 2026-12-08").number))
    match each("waiting", "accepted", "returned") {
      "accepted" => clerk.send(Server.review.accept(seen))
      "returned" => clerk.send(Server.review.send_back(seen, :at_work))
      else => {}
    }

    for starts in ["2026-12-08", "2026-12-09", "2027-01-01"] {
      expect office.employ(ann, started(starts)) fails e
        and e.message.starts_with("December 7, 2026 is on one of their reports")
    }

    office.employ(ann, started("2026-12-07"))
    early = dates_of("2026-12-04 2026-12-05 2026-12-09")
    for call in [Server.reports.send(early), Server.reports.correct(later, early)] {
      expect ann.send(call) fails e
        and e.message == "December 4, 2026 is before your start date, December 7, 2026."
    }
  })
}

test "if a start date is saved as an earlier day is reported, exactly one of the two succeeds"
    with scenarios {
  play(() => {
    Office { clerk, ann, .. } = office_with_steps()
    shown = clerk.send(Server.contracts.preview(id_of(clerk, "ann"), started("2026-12-07")))
    statuses = simulate(only: [], () => tasks.map_index(2, i => {
      if i == 0 {
        return clerk.post_call(Server.contracts.save(Seen.of(shown))).status()
      }

      ann.post_call(Server.reports.send(dates_of("2026-12-04"))).status()
    }))

    expect statuses.sorted() == [200, 400]
  })
}

test "the server refuses a contract or a step that doesn't fit its limits" with scenarios {
  play(() => {
    office = office_with_steps()
    ann_id = id_of(office.clerk, "ann")
    for (days, later, status) in [
      ("[1]", ["2026-06-11", "2100-12-31"], 200),
      ("[]", ["2026-06-11", "2100-12-31"], 400),
      ("[1]", ["2026-06-10", "2100-12-31"], 400),
      ("[1]", ["2026-06-11", "2026-06-11"], 400),
      ("[1]", ["2026-06-11", "2101-01-01"], 400),
    ] {
      week = `"week":{"weekdays":` + days + "}"
      weeks = later.map(date => `{"starts":"` + date + `",` + week + "}").join(",")
      contract = `{"starts":"2026-06-10",` + week + `,"later":[` + weeks + "]}"
      body = `{"employee_id":"` + ann_id + `","contract":` + contract + "}"
      expect office.clerk.post("/_calls/contracts/preview", body).status() == status
    }

    for (months, status) in [(6, 400), (0, 400), (601, 400), (600, 200)] {
      steps = [6, months].map(count => `{"full":1,"half":1,"months":` + "{count}}").join(",")
      body = `{"starts":"2027-02-01","allowance":{"full":1,"half":1,"steps":[` + steps + "]}}"
      expect office.admin.post("/_calls/allowance/schedule", body).status() == status
    }
  })
}

test "a version is saved once, even if the server crashes or its disk fails" with scenarios {
  play(() => {
    Office { clerk, ann, .. } = office_with_steps()
    shown = clerk.send(Server.contracts.preview(id_of(clerk, "ann"), started("2026-06-10")))
    (same_call, saving) =
      (clerk.with_header("idempotency-key", "first-version"), Server.contracts.save(Seen.of(shown)))
    _ = simulate(() => same_call.post_call(saving))
    same_call.send(saving)
    kill()
    start([])
    expect own_sheet(ann).versions.map(version => copy version.contract) == [shown.contract]
  })
}

test "a contract is recorded for someone invited or disabled, even before there's an allowance"
    with scenarios {
  play(() => {
    (admin, (clerk, _), _) = (signed_in("admin"), invited("pat", :clerk), joined("ann"))
    clerk.send(Server.people.invite("bo", "bo@example.com", :employee))
    ids = [id_of(clerk, "ann"), id_of(clerk, "bo")]
    clerk.send(Server.people.set_disabled(ids[0], true))
    for id in ids { save_contract(clerk, id, started("2020-01-01")) }

    admin.send(Server.allowance.set_first(stepped))
    for id in ids {
      expect clerk.send(Server.sheets.of_employee(id)).entitlement.contract == started("2020-01-01")
    }
  })
}

test "withdrawing an invitation removes its contract, and nobody else's" with scenarios {
  play(() => {
    office = office_with_steps()
    office.employ(office.ann, started("2020-01-01"))
    office.admin.send(Server.people.invite("bo", "bo@example.com", :employee))
    bo_id = id_of(office.admin, "bo")
    for starts in ["2027-02-01", "2027-03-01"] {
      save_contract(office.clerk, bo_id, started(starts))
    }

    shown = office.clerk.send(Server.contracts.preview(bo_id, started("2027-04-01")))

    office.admin.send(Server.people.withdraw(bo_id))
    expect office.clerk.send(Server.contracts.save(Seen.of(shown))) fails e and e.kind is :not_found
    expect own_sheet(joined("bo")).versions.is_empty() and own_sheet(office.ann).versions.size == 1
  })
}
