import tasks
import test_tabs { BrowserTab, css }
import server/scenarios { kill, start, wait }
import ../share/absence { dates_of, on }
import ../share/changes { summary }
import ../share/contract { started, with_week }
import ../share/policy { Allowance, stepped }
import ./allowance
import ./clients { id_of, invited, joined, signed_in }
import ./main { play }
import ./office {
  Office, empty_office_in_january, file_rows, office_with_steps, open_office, own_sheet, record_run,
  return_shown, save_contract, send_report,
}
import ./people
import ./reports
import ./review

// Ann has no contract, and run 1 has paid her week at full, full, half, half and no pay.
fn office_with_paid_week() -> (Office, Text) {
  office = office_with_steps()
  office.record(office.ann, "2026-12-07 2026-12-08 2026-12-09 2026-12-10 2026-12-11")
  record_run(office.clerk)
  (office, own_sheet(office.ann).employee_id)
}

test "a contract regrades just the paid days that were shown, and the next run corrects them"
    with scenarios {
  play(() => {
    ((office, ann_id), (kim, _)) = (office_with_paid_week(), invited("kim", :clerk))
    (pat, before) = (office.clerk, own_sheet(office.ann).days())
    shown = pat.send(Server.contracts.preview(ann_id, started("2026-06-10")))
    expect summary(shown.changes) == ["2026-12-10 half full", "2026-12-11 unpaid full"]
    expect shown.with_payroll == dates_of("2026-12-10 2026-12-11")

    pat.send(Server.contracts.save(Seen.of(shown)))
    expect changes.between(before, own_sheet(office.ann).days()) == shown.changes
    record_run(pat)
    earlier_runs = [file_rows(pat, 1), file_rows(pat, 2)]
    expect earlier_runs[1] == [
      "ann,ann@example.com,2026-12-10,half,full,0.5",
      "ann,ann@example.com,2026-12-11,unpaid,full,1.0",
    ]

    save_contract(kim, ann_id, started("2026-09-01"))
    record_run(pat)
    expect file_rows(pat, 3) == [
      "ann,ann@example.com,2026-12-10,full,half,-0.5",
      "ann,ann@example.com,2026-12-11,full,unpaid,-1.0",
    ]
    expect [file_rows(pat, 1), file_rows(pat, 2)] == earlier_runs

    office.rename("pat", "Sam")
    expect own_sheet(office.ann).versions.map(it => "{it.contract.starts} {it.signed.clerk}")
      == ["2026-06-10 pat", "2026-09-01 kim"]
  })
}

test "only a clerk saves a contract, and a clerk's own needs another" with scenarios {
  play(() => {
    (Office { admin, clerk, ann }, (kim, _)) = (office_with_steps(), invited("kim", :clerk))
    own = kim.send(Server.contracts.preview(id_of(admin, "pat"), started("2020-01-01")))
    expect clerk.send(Server.contracts.save(Seen.of(own))) fails e
      and e.message == "Another clerk has to record your own contract."
    kim.send(Server.contracts.save(Seen.of(own)))

    anns = kim.send(Server.contracts.preview(id_of(admin, "ann"), started("2020-01-01")))
    for caller in [ann, admin] {
      expect caller.send(Server.contracts.save(Seen.of(anns))) fails e and e.kind is :forbidden
      expect caller.send(Server.contracts.preview(anns.employee_id, anns.contract)) fails e
        and e.kind is :forbidden
    }

    expect own_sheet(clerk).versions.size == 1 and own_sheet(ann).versions.is_empty()
  })
}

test "a contract isn't saved if it or its preview has changed since it was seen" with scenarios {
  play(() => {
    (office, ann_id) = office_with_paid_week()
    shown = office.clerk.send(Server.contracts.preview(ann_id, started("2026-06-10")))
    if each(true, false) {
      office.record(office.ann, "2026-12-14")
    } else {
      // This regrades nothing, so the days in the preview are still the same.
      save_contract(invited("kim", :clerk).0, ann_id, started("2026-09-01"))
    }

    expect office.clerk.send(Server.contracts.save(Seen.of(shown))) fails e
      and e.message.contains("look at it again")
  })
}

test "a report isn't accepted if a contract has changed its pay since it was seen" with scenarios {
  play(() => {
    (office, ann_id) = office_with_paid_week()
    seen = office.review(office.ann, send_report(office.ann, "2026-12-14").number)
    expect summary(seen.changes) == ["2026-12-14 new unpaid"]
    save_contract(invited("kim", :clerk).0, ann_id, started("2026-06-10"))
    expect office.clerk.send(Server.review.accept(Seen.of(seen))) fails e
      and e.message.contains("look at it again")
    expect summary(office.review(office.ann, 2).changes) == ["2026-12-14 new full"]
  })
}

test "of two saves and an acceptance that race, only one succeeds" with scenarios {
  play(() => {
    ((office, ann_id), (kim, _)) = (office_with_paid_week(), invited("kim", :clerk))
    seen = office.review(office.ann, send_report(office.ann, "2026-12-14").number)
    shown = office.clerk.send(Server.contracts.preview(ann_id, started("2026-06-10")))
    (saving, accepting) =
      (Server.contracts.save(Seen.of(shown)), Server.review.accept(Seen.of(seen)))
    clerks = [copy office.clerk, copy kim, kim]
    replies = simulate(only: [], () => tasks.map_index(3, i => {
      clerks[i].post_call(if i == 2 { accepting } else { saving })
    }))

    expect replies.count(reply => reply.status() == 200) == 1
  })
}

test "a start date can't be after a day on any report, nor a reported day before it"
    with scenarios {
  play(() => {
    office = office_with_steps()
    (clerk, ann) = (office.clerk, office.ann)
    later = Seen.of(send_report(ann, "2026-12-21"))
    shown = office.review(ann, send_report(ann, "2026-12-07 2026-12-08").number)
    match each("waiting", "accepted", "returned") {
      "accepted" => clerk.send(Server.review.accept(Seen.of(shown)))
      "returned" => return_shown(clerk, shown)
      else => {}
    }

    for starts in ["2026-12-08", "2026-12-09", "2027-01-01"] {
      expect office.employ(ann, started(starts)) fails e
        and e.message.starts_with("December 7, 2026 is on one of their reports")
    }

    office.employ(ann, started("2026-12-07"))
    early = dates_of("2026-12-04 2026-12-05 2026-12-09")
    for call in [Server.reports.send(early), Server.reports.correct(later, early)] {
      expect ann.send(call) fails e
        and e.message == "December 4, 2026 is before your start date, December 7, 2026."
    }
  })
}

test "if a start date is saved as an earlier day is reported, exactly one of the two succeeds"
    with scenarios {
  play(() => {
    Office { clerk, ann, .. } = office_with_steps()
    shown = clerk.send(Server.contracts.preview(id_of(clerk, "ann"), started("2026-12-07")))
    statuses = simulate(only: [], () => tasks.map_index(2, i => {
      if i == 0 {
        return clerk.post_call(Server.contracts.save(Seen.of(shown))).status()
      }

      ann.post_call(Server.reports.send(dates_of("2026-12-04"))).status()
    }))

    expect statuses.sorted() == [200, 400]
  })
}

test "the server refuses a contract or a step that doesn't fit its limits" with scenarios {
  play(() => {
    office = office_with_steps()
    ann_id = id_of(office.clerk, "ann")
    for (days, later, status) in [
      ("[1]", ["2026-06-11", "2100-12-31"], 200),
      ("[]", ["2026-06-11", "2100-12-31"], 400),
      ("[1]", ["2026-06-10", "2100-12-31"], 400),
      ("[1]", ["2026-06-11", "2026-06-11"], 400),
      ("[1]", ["2026-06-11", "2101-01-01"], 400),
    ] {
      week = `"week":{"weekdays":` + days + "}"
      weeks = later.map(date => `{"starts":"` + date + `",` + week + "}").join(",")
      contract = `{"starts":"2026-06-10",` + week + `,"later":[` + weeks + "]}"
      body = `{"employee_id":"` + ann_id + `","contract":` + contract + "}"
      expect office.clerk.post("/_calls/contracts/preview", body).status() == status
    }

    for (months, status) in [(6, 400), (0, 400), (601, 400), (600, 200)] {
      steps = [6, months].map(count => `{"full":1,"half":1,"months":` + "{count}}").join(",")
      body = `{"starts":"2027-02-01","allowance":{"full":1,"half":1,"steps":[` + steps + "]}}"
      expect office.admin.post("/_calls/allowance/schedule", body).status() == status
    }
  })
}

test "a version is saved once, even if the server crashes or its disk fails" with scenarios {
  play(() => {
    Office { clerk, ann, .. } = office_with_steps()
    shown = clerk.send(Server.contracts.preview(id_of(clerk, "ann"), started("2026-06-10")))
    (same_call, saving) =
      (clerk.with_header("idempotency-key", "first-version"), Server.contracts.save(Seen.of(shown)))
    _ = simulate(() => same_call.post_call(saving))
    same_call.send(saving)
    kill()
    start([])
    expect own_sheet(ann).versions.map(version => copy version.contract) == [shown.contract]
  })
}

test "a contract is recorded for someone invited or disabled, even before there's an allowance"
    with scenarios {
  play(() => {
    (admin, (clerk, _), _) = (signed_in("admin"), invited("pat", :clerk), joined("ann"))
    clerk.send(Server.people.invite("bo", "bo@example.com", :employee))
    ids = [id_of(clerk, "ann"), id_of(clerk, "bo")]
    clerk.send(Server.people.set_disabled(ids[0], true))
    for id in ids { save_contract(clerk, id, started("2020-01-01")) }

    admin.send(Server.allowance.set_first(stepped))
    for id in ids {
      expect clerk.send(Server.sheets.of_employee(id)).entitlement.contract == started("2020-01-01")
    }
  })
}

test "withdrawing an invitation removes its contract, and nobody else's" with scenarios {
  play(() => {
    office = office_with_steps()
    office.employ(office.ann, started("2020-01-01"))
    office.admin.send(Server.people.invite("bo", "bo@example.com", :employee))
    bo_id = id_of(office.admin, "bo")
    for starts in ["2027-02-01", "2027-03-01"] {
      save_contract(office.clerk, bo_id, started(starts))
    }

    shown = office.clerk.send(Server.contracts.preview(bo_id, started("2027-04-01")))

    office.admin.send(Server.people.withdraw(bo_id))
    expect office.clerk.send(Server.contracts.save(Seen.of(shown))) fails e and e.kind is :not_found
    expect own_sheet(joined("bo")).versions.is_empty() and own_sheet(office.ann).versions.size == 1
  })
}

// ## Through the page

fn preview_from(desk: BrowserTab, starts: Str) {
  desk.type("Start date", starts)
  desk.click("Preview")
}

test "a clerk sees every regrade and the net change, and saves the contract once"
    with scenarios, test_tabs {
  play(() => {
    (office, ann_id) = office_with_paid_week()
    desk = office.clerk.open_tab("/team/{ann_id}")
    desk.click("Record a contract")
    preview_from(desk, "2026-12-09")
    expect desk.has_text(css(".proposal .alert"), "December 7, 2026 is on one of their reports")
    expect not desk.is_visible("Save this contract")

    desk.click("Back to editing")
    preview_from(desk, "2026-06-10")
    expect desk.texts(css(".changes span, .changes small")).chunks(4).map(row => row.join(" | "))
      == [
        "Thu, Dec 10, 2026 | Half pay | Full pay | Already with payroll",
        "Fri, Dec 11, 2026 | No pay | Full pay | Already with payroll",
      ]
    expect desk.texts(css(".net-change b")) == ["+1.5"]

    desk.set_network(each(:ok, :lost_reply(1)))
    desk.click("Save this contract")
    wait(45s)
    expect desk.address() == "/team/{ann_id}" and desk.is_visible("Change the contract")
    expect own_sheet(office.ann).versions.map(it => copy it.contract) == [started("2026-06-10")]
  })
}

test "the net change is in view, however many days a contract regrades" with scenarios, test_tabs {
  set_time_limit(2m)
  play(() => {
    office = open_office(Allowance { full: 50, half: 50 })
    dates = on("2027-01-01").through(on("2027-02-14"))
    office.record(office.ann, dates.map(date => "{date}").join(" "))
    desk = office.clerk.open_tab("/team/{id_of(office.clerk, "ann")}/contract")
    desk.resize(1280, 800)
    for label in ["Tue", "Wed", "Thu", "Fri"] { desk.click(label) }
    preview_from(desk, "2020-01-01")

    // Of 45 days at full pay, 10 go to half pay and 25 to none.
    expect desk.count(css(".changes li")) == 35 and desk.texts(css(".net-change b")) == ["-30.0"]
    net = desk.bounding_box(css(".net-change"))
    expect net.y >= 0.0 and net.y + net.height <= 800.0
    expect net.y < desk.bounding_box(css(".regrades")).y
  })
}

test "a clerk adds and removes later weeks, and is told what doesn't fit"
    with scenarios, test_tabs {
  play(() => {
    office = office_with_steps()
    office.employ(office.ann, started("2020-01-01", :weekdays([1])))
    desk = office.clerk.open_tab("/team/{id_of(office.clerk, "ann")}/contract")
    for label in ["Mon", "Preview"] { desk.click(label) }
    expect desk.has_text(css("form"), "Choose at least one weekday")

    desk.click("Sun")
    for _ in 0..3 { desk.click("Add a later working week") }
    desk.click("Remove later week 2")
    desk.type(css("fieldset:nth-of-type(2) [type=date]"), "2027-01-01")
    desk.type(css("fieldset:nth-of-type(2) select"), "shifts")
    desk.type("Days a week", "6")
    for (date, message) in [
      ("2020-01-01", "has to begin after the start date"),
      ("2027-01-01", "each from a different date"),
      ("2101-01-01", "Enter a date from 1950 to 2100."),
    ] {
      desk.type(css("fieldset:nth-of-type(3) [type=date]"), date)
      desk.click("Preview")
      expect desk.has_text(css("form"), message)
    }

    desk.type(css("fieldset:nth-of-type(3) [type=date]"), "2026-01-01")
    desk.click("Preview")
    expect desk.texts(css(".proposal .term")) == [
      "Start date Jan 1, 2020: 1 day a week (Sun)",
      "From Jan 1, 2026: 5 days a week (Mon, Tue, Wed, Thu, Fri)",
      "From Jan 1, 2027: 6 days a week (varied shifts)",
    ]
    expect desk.is_visible("No day's pay would change.")
    desk.click("Save this contract")
    expect desk.is_visible("Today: 12 days at full pay, then 12 at half pay")
  })
}

test "Save is stopped once if the regrades change under the clerk's eyes"
    with scenarios, test_tabs {
  play(() => {
    (office, ann_id) = office_with_paid_week()
    desk = office.clerk.open_tab("/team/{ann_id}/contract")
    preview_from(desk, "2026-06-10")
    office.record(office.ann, "2026-12-14")
    wait(5s)
    desk.click("Save this contract")
    expect desk.has_text(css("body"), "has changed since")
      and own_sheet(office.ann).versions.is_empty()
    expect desk.texts(css(".net-change b")) == ["+2.5"] and desk.count(css(".changes small")) == 2
    desk.click("Save this contract")
    expect own_sheet(office.ann).versions.size == 1
  })
}

test "a version that's saved while a clerk is editing or previewing isn't replaced unseen"
    with scenarios, test_tabs {
  play(() => {
    (office, (kim, _)) = (office_with_steps(), invited("kim", :clerk))
    ann_id = id_of(kim, "ann")
    office.employ(office.ann, started("2020-01-01"))
    desk = office.clerk.open_tab("/team/{ann_id}/contract")
    desk.type("Start date", "2019-01-01")
    is_previewing = each(false, true)
    if is_previewing { desk.click("Preview") }
    save_contract(kim, ann_id, with_week(started("2020-01-01"), "2027-01-01", :shifts(2)))
    wait(5s)
    if not is_previewing { desk.click("Preview") }
    expect desk.has_text(css(".proposal"), "has changed since you began")
    expect not desk.is_visible("Save this contract")

    for label in ["Back to editing", "Preview", "Save this contract"] { desk.click(label) }
    expect own_sheet(office.ann).entitlement.contract
      == with_week(started("2019-01-01"), "2027-01-01", :shifts(2))
  })
}

test "after a link and Back, an edit doesn't land on another week" with scenarios, test_tabs {
  play(() => {
    office = empty_office_in_january(Allowance { full: 5, half: 5 })
    (kim, _) = invited("kim", :clerk)
    (ann_id, first) = (id_of(kim, "ann"), started("2020-01-01"))
    from_june = with_week(first, "2026-06-01", :weekdays([1, 2, 3, 4]))
    office.employ(office.ann, with_week(from_june, "2026-09-01", :weekdays([2, 3, 4])))
    office.record(office.ann, "2026-12-01 2026-12-02 2026-12-03")
    desk = office.clerk.open_tab("/team/{ann_id}/contract")
    desk.set_allowed(:dialogs, true)
    desk.click(css(`fieldset:nth-of-type(2) [value="4"]`))
    desk.click("Open their sheet")

    kims = with_week(first, "2026-09-01", :weekdays([2, 3, 4]))
    save_contract(kim, ann_id, kims)
    wait(5s)
    desk.back()
    wait(5s)
    for label in ["Preview", "Save this contract"] { desk.click(label) }
    expect own_sheet(office.ann).days().map(day => day.pay) == [:full, :full, :full]
    expect own_sheet(office.ann).entitlement.contract == kims
    expect desk.browser_messages()
      == ["Leave without saving this contract? Your changes won't be kept."]
  })
}

test "the page asks before a link discards any edit to a contract, and only then"
    with scenarios, test_tabs {
  (has_contract, previews) = (each(false, true), each(0, 1, 2))
  play(() => {
    office = office_with_steps()
    if has_contract { office.employ(office.ann, started("2020-01-01")) }
    address = "/team/{id_of(office.clerk, "ann")}/contract"
    desk = office.clerk.open_tab(address)
    for label in [
      "Open their sheet",
      if has_contract { "Change the contract" } else { "Record a contract" },
    ] {
      desk.click(label)
    }

    expect desk.browser_messages().is_empty()

    desk.type("Start date", "2019-01-01")
    for label in ["Preview", "Back to editing"][..previews] { desk.click(label) }
    desk.click("Open their sheet")
    expect desk.address() == address and desk.browser_messages().size == 1  // A test's tab says no.

    if previews != 1 { desk.click("Preview") }
    for label in ["Save this contract", "My sheet"] { desk.click(label) }
    expect desk.address() == "/" and desk.browser_messages().size == 1
    expect own_sheet(office.ann).entitlement.contract == started("2019-01-01")
  })
}

test "when two clerks both change a contract's later weeks, those count as one part"
    with scenarios, test_tabs {
  play(() => {
    (office, (kim, _)) = (office_with_steps(), invited("kim", :clerk))
    (ann_id, first) = (id_of(kim, "ann"), started("2020-01-01"))
    office.employ(office.ann, first)
    desk = office.clerk.open_tab("/team/{ann_id}/contract")
    desk.click("Add a later working week")
    desk.type("From", "2026-06-01")
    save_contract(kim, ann_id, with_week(started("2019-01-01"), "2026-09-01", :shifts(2)))
    wait(5s)
    for label in ["Preview", "Back to editing", "Preview", "Save this contract"] {
      desk.click(label)
    }

    expect own_sheet(office.ann).entitlement.contract
      == with_week(started("2019-01-01"), "2026-06-01", :weekdays([1, 2, 3, 4, 5]))
  })
}

test "a clerk reaches a contract from People, but has no form for their own"
    with scenarios, test_tabs {
  play(() => {
    (clerk, _) = invited("pat", :clerk)
    clerk.send(Server.people.invite("bo", "bo@example.com", :employee))
    desk = clerk.open_tab("/people")
    for label in ["Change bo@example.com", "Contract"] { desk.click(label) }
    preview_from(desk, "2027-04-01")
    for label in ["Save this contract", "Change pat@example.com", "Contract"] { desk.click(label) }
    expect clerk.send(Server.contracts.history(id_of(clerk, "bo"))).versions.size == 1
    expect desk.is_visible("Another clerk has to record your own contract.")
    expect desk.count(css("main form")) == 0
  })
}
