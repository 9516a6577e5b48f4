import tasks
import test_tabs { BrowserTab, css }
import server/scenarios { TestClient, anonymous, kill, start, wait }
import ../share/absence { dates_of, on }
import ../share/contract { Week, started, with_week }
import ./clients { joined, signed_in }
import ./main { play }
import ./office {
  Office, empty_office_in_january, office_with_steps, open_office, own_sheet, return_shown,
  send_report, table_rows,
}

fn refusal(employee: TestClient, dates: Str) -> Text {
  employee.send(Server.reports.send(dates_of(dates))) catch e { return e.message }
  ""
}

test "a date can be reported once by each employee, and not by a visitor" with scenarios {
  play(() => {
    (ann, bo) = (open_office().ann, joined("bo"))
    expect refusal(ann, "2027-02-01 2027-02-02") == "" and refusal(bo, "2027-02-02") == ""
    expect refusal(ann, "2027-01-29 2027-02-02")
      == "February 2, 2027 is already on one of your reports."
    expect refusal(anonymous(), "2027-02-03") == "Please sign in."
  })
}

test "a report's days are from three years ago up to the employer's today" with scenarios {
  play(() => {
    Office { admin, ann, .. } = open_office()
    expect refusal(ann, "2024-02-29 2024-03-01") == "A report can only go back three years."
    expect refusal(ann, "2027-03-01 2027-03-02") == "You can't report a day that hasn't come yet."
    expect refusal(ann, "2024-03-01 2027-03-01") == ""
    admin.send(Server.allowance.set_time_zone("Pacific/Honolulu"))
    expect refusal(admin, "2027-03-01") == "You can't report a day that hasn't come yet."
  })
}

// Each date is counted from February 29, 2024, which is just too old when a scene starts.
test "a correction goes back to the report's own first day or three years, however late it's made"
    with scenarios {
  (first, days_later, corrected) = (each(1, 2), each(0, 1, 2), each(0, 1, 2))
  play(() => {
    (ann, calendar) = (open_office().ann, on("2024-02-29").through(on("2024-03-31")))
    sent = send_report(ann, "{calendar[first]}")
    wait(24h * days_later)
    reply = ann.post_call(Server.reports.correct(Seen.of(sent), [calendar[corrected]]))
    expect reply.status() == if corrected >= first or corrected > days_later { 200 } else { 400 }
  })
}

test "nobody reports before the allowance is set" with scenarios {
  play(() => {
    expect refusal(joined("ann"), "2027-02-01") == "An admin hasn't set the allowance yet."
  })
}

test "a report is corrected or withdrawn only as it was last seen, which frees its dates"
    with scenarios {
  play(() => {
    Office { clerk, ann, .. } = open_office()
    first = Seen.of(send_report(ann, "2027-02-01 2027-02-02"))
    expect clerk.send(Server.reports.withdraw(first)) fails e and e.kind is :not_found
    ann.send(Server.reports.correct(first, dates_of("2027-02-02 2027-02-03")))
    expect ann.send(Server.reports.withdraw(first)) fails e and e.code == "changed_elsewhere"

    second = Seen.of(send_report(ann, "2027-02-01"))
    moving = Server.reports.correct(second, dates_of("2027-02-03"))
    expect ann.send(moving) fails e and e.message.contains("already on one")
    ann.send(Server.reports.withdraw(Seen.of(own_sheet(ann).reports[0])))
    ann.send(moving)
    expect own_sheet(ann).dates_with(:waiting) == dates_of("2027-02-03")
  })
}

test "of three devices that report one date at once, only one succeeds" with scenarios {
  play(() => {
    ann = open_office().ann
    reporting = Server.reports.send(dates_of("2027-02-01"))
    simulate(only: [], () => {
      replies = tasks.map_index(3, _ => ann.post_call(reporting))
      expect replies.count(reply => reply.status() == 200) == 1
    })

    expect own_sheet(ann).reports.size == 1
  })
}

test "a report is saved once, even if the server crashes or its disk fails" with scenarios {
  play(() => {
    ann = open_office().ann
    same_call = ann.with_header("idempotency-key", "first-report")
    reporting = Server.reports.send(dates_of("2027-02-01"))
    _ = simulate(() => same_call.post_call(reporting))
    same_call.send(reporting)
    kill()
    start([])
    expect own_sheet(ann).dates_with(:waiting) == dates_of("2027-02-01")
  })
}

// ## Through the page

test "an employee picks days, sees their pay and what they'd regrade, and sends them"
    with scenarios, test_tabs {
  play(() => {
    office = open_office()
    office.record(office.ann, "2027-02-15 2027-02-16")
    tab = office.ann.open_tab("/")
    tab.click("Report sick days")
    for label in ["Send to payroll", "Feb 15, 2027", "Mar 2, 2027", "Later month"] {
      expect tab.is_disabled(label)
    }

    for label in [
      "Mar 1, 2027", "Feb 1, 2027", "Feb 2, 2027", "Feb 2, 2027", "Earlier month", "Jan 29, 2027",
    ] {
      tab.click(label)
    }

    expect tab.texts(css(".own-days strong")) == ["2 days at full pay", "1 day at half pay"]
    expect tab.texts(css(".own-days li"))
      == ["Fri, Jan 29, 2027", "Mon, Feb 1, 2027", "Mon, Mar 1, 2027"]
    expect tab.texts(css(".changes span")) == ["Tue, Feb 16, 2027", "Full pay", "Half pay"]
    expect tab.is_visible("You'd have 0 days at full pay and 0 at half pay left.")

    tab.set_network(each(:ok, :lost_request(1), :lost_reply(1), :repeat(5s)))
    tab.click("Send to payroll")
    wait(45s)
    expect tab.address() == "/"
    expect own_sheet(office.ann).dates_with(:waiting)
      == dates_of("2027-01-29 2027-02-01 2027-03-01")
  })
}

test "a stretch adds just the working days that aren't reported yet" with scenarios, test_tabs {
  play(() => {
    ann = open_office().ann
    _ = send_report(ann, "2026-11-03")
    tab = ann.open_tab("/report")
    tab.click("Off for longer, or a while ago?")
    tab.type("First day off", "2026-10-30")
    for (last, message) in [
      ("2026-10-29", "That's before the first day."),
      ("2027-03-02", "That day hasn't come yet."),
    ] {
      tab.type("Last day off", last)
      tab.click("Add these days")
      expect tab.is_visible(message)
    }

    tab.type("Last day off", "2026-11-04")
    for label in ["Mon", "Sat", "Add these days", "Send to payroll"] { tab.click(label) }
    expect own_sheet(ann).reports[1].dates == dates_of("2026-10-30 2026-10-31 2026-11-04")
  })
}

fn enter_stretch(tab: BrowserTab, first: Str, last: Str, ticks: [Str]) {
  tab.click("Off for longer, or a while ago?")
  tab.type("First day off", first)
  tab.type("Last day off", last)
  for label in ticks { tab.click(label) }
}

fn add_stretch(tab: BrowserTab, first: Str, last: Str, ticks: [Str] = []) {
  enter_stretch(tab, first, last, ticks)
  tab.click("Add these days")
}

test "a stretch follows each date's week, and a swapped day is marked but graded as usual"
    with scenarios, test_tabs {
  play(() => {
    office = office_with_steps()
    office.employ(office.ann, with_week(started("2020-01-01"), "2027-01-01", :weekdays([1, 2])))
    tab = office.ann.open_tab("/report")
    add_stretch(tab, "2026-12-30", "2027-01-08")
    expect tab.texts(css(".own-days li"))
      == ["Wed, Dec 30, 2026", "Thu, Dec 31, 2026", "Mon, Jan 4, 2027", "Tue, Jan 5, 2027"]
    expect tab.count(css(".outside-week")) == 0
    tab.click("Jan 6, 2027")
    expect tab.texts(css(".outside-week li")) == ["Wed, Jan 6, 2027"]
    tab.click("Send to payroll")

    desk = office.clerk.open_tab("/review")
    expect desk.texts(css("td .warning")) == ["Jan 6 outside their week"]
    desk.click("ann")
    expect desk.texts(css(".outside-week li")) == ["Wed, Jan 6, 2027"]
    desk.click("Accept")
    expect own_sheet(office.ann).days().map(day => day.pay) == [:full, :full, :full, :full, :half]
  })
}

test "on varied shifts, a stretch picks Monday to Friday and no day is marked"
    with scenarios, test_tabs {
  play(() => {
    office = office_with_steps()
    office.employ(office.ann, started("2020-01-01", :shifts(2)))
    tab = office.ann.open_tab("/report")
    add_stretch(tab, "2027-01-01", "2027-01-04")
    tab.click("Jan 3, 2027")
    expect tab.count(css(".outside-week")) == 0
    tab.click("Send to payroll")
    expect table_rows(office.clerk.open_tab("/review"))
      == ["ann | Jan 1 – Jan 4, 2027 | Jan 8, 2027 | 3 | Nothing"]
  })
}

test "an employee's own ticks apply to the whole stretch, until they're put back"
    with scenarios, test_tabs {
  play(() => {
    office = office_with_steps()
    office.employ(
      office.ann,
      with_week(started("2020-01-01", :weekdays([3])), "2027-01-01", :weekdays([1])),
    )
    tab = office.ann.open_tab("/report")
    add_stretch(tab, "2026-12-30", "2027-01-08", ["Thu"])
    expect tab.texts(css(".outside-week li"))
      == ["Thu, Dec 31, 2026", "Wed, Jan 6, 2027", "Thu, Jan 7, 2027"]
    for label in ["Clear", "Go back to my usual days", "Add these days"] { tab.click(label) }
    expect tab.texts(css(".own-days li")) == ["Wed, Dec 30, 2026", "Mon, Jan 4, 2027"]
    expect tab.is_checked("Wed") and not tab.is_checked("Thu")
  })
}

test "after a link and Back, a stretch picks the days that were ticked, or is empty"
    with scenarios, test_tabs {
  (then, since, untick, days) = each(
    (
      Week.weekdays([1, 2, 3, 4, 5]),
      Week.weekdays([2, 3, 4]),
      "Wed",
      "2026-12-07 2026-12-08 2026-12-10 2026-12-11",
    ),
    (Week.weekdays([1, 2, 3]), Week.weekdays([1, 2, 3, 4, 5]), "Tue", "2026-12-07 2026-12-09"),
  )
  play(() => {
    office = empty_office_in_january()
    office.employ(office.ann, with_week(started("2020-01-01", then), "2027-01-01", since))
    tab = office.ann.open_tab("/report")
    enter_stretch(tab, "2026-12-07", "2026-12-11", [untick])
    tab.click("My sheet")
    tab.back()
    wait(5s)
    tab.click("Off for longer, or a while ago?")
    if tab.value("First day off") + tab.value("Last day off") == "" {
      tab.click("Off for longer, or a while ago?")
      enter_stretch(tab, "2026-12-07", "2026-12-11", [untick])
    }

    for label in ["Add these days", "Send to payroll"] { tab.click(label) }
    expect own_sheet(office.ann).dates_with(:waiting) == dates_of(days)
  })
}

test "days before the start date can't be picked, but one that already was can be dropped"
    with scenarios, test_tabs {
  play(() => {
    office = office_with_steps()
    tab = office.ann.open_tab("/report")
    tab.click("Dec 4, 2026")
    office.employ(office.ann, started("2026-12-07"))
    wait(5s)
    tab.click("Send to payroll")
    expect tab.has_text(css("body"), "December 4, 2026 is before your start date")
    tab.click("Dec 4, 2026")
    expect tab.is_disabled("Dec 4, 2026") and tab.is_enabled("Dec 7, 2026")
    expect tab.is_visible("Your start date is Dec 7, 2026, so earlier days can't be reported.")

    add_stretch(tab, "2026-11-29", "2026-12-08")
    expect tab.is_visible("Nov 30, 2026 is before your start date.")
      and tab.is_disabled("Send to payroll")
  })
}

test "a correction starts from the report's days, and doesn't replace a newer one unseen"
    with scenarios, test_tabs {
  play(() => {
    ann = open_office().ann
    sent = send_report(ann, "2026-11-03 2026-11-04")
    tab = ann.open_tab("/report/1")
    tab.click("Nov 3, 2026")
    ann.send(Server.reports.correct(Seen.of(sent), dates_of("2026-11-10")))
    wait(5s)
    tab.click("Send to payroll")
    expect tab.has_text(css("body"), "has changed since")
    expect own_sheet(ann).dates_with(:waiting) == dates_of("2026-11-10")
    tab.click("Send to payroll")
    expect own_sheet(ann).dates_with(:waiting) == dates_of("2026-11-04")
  })
}

test "an employee sees why a report was returned, sends it again, and withdraws it"
    with scenarios, test_tabs {
  play(() => {
    office = open_office()
    office.record(office.ann, "2027-01-04")
    seen = office.review(office.ann, send_report(office.ann, "2027-02-05 2027-02-06").number)
    tab = office.ann.open_tab("/")
    return_shown(office.clerk, seen, reason: :not_working_day)
    wait(5s)
    expect tab.texts(css(".open-reports li > div > *")) == [
      "Feb 5 – Feb 6, 2027",
      "Returned",
      "2 days · Returned by pat on Mar 1, 2027",
      "“A date isn't one of your working days.”",
    ]

    for label in ["Correct Feb 5 – Feb 6, 2027", "Feb 6, 2027", "Send to payroll"] {
      tab.click(label)
    }

    expect tab.texts(css(".open-reports li > div > *"))
      == ["Feb 5, 2027", "Waiting", "1 day · Sent on Mar 1, 2027"]

    tab.click("Withdraw Feb 5, 2027")
    tab.click("Withdraw it")
    expect not tab.is_visible("Open reports") and own_sheet(office.ann).reports.size == 1
  })
}

test "a returned report can be sent again once its first day is over three years old"
    with scenarios, test_tabs {
  play(() => {
    office = open_office()
    office.record(office.ann, "2024-03-01 2024-03-02 2024-06-03")
    wait(24h * 29)
    _ = office.send_back(office.ann, 1, reason: :not_working_day)
    wait(24h * 40)
    ann = signed_in("ann")
    tab = ann.open_tab("/report/1")
    for label in ["Earlier month", "Earlier month", "Mar 2, 2024", "Send to payroll"] {
      tab.click(label)
    }

    expect own_sheet(ann).dates_with(:waiting) == dates_of("2024-03-01 2024-06-03")
  })
}

test "the page asks before a link discards days that haven't been sent" with scenarios, test_tabs {
  play(() => {
    ann = open_office().ann
    _ = send_report(ann, "2027-02-01")
    address = each("/report", "/report/1")
    tab = ann.open_tab(address)
    for label in ["Feb 2, 2027", "My sheet"] { tab.click(label) }
    expect tab.address() == address  // A test's tab answers no.
    expect tab.browser_messages() == ["Leave without sending these days?"]

    // With the day unticked, there's nothing to lose.
    for label in ["Feb 2, 2027", "My sheet"] { tab.click(label) }
    expect tab.address() == "/"
  })
}

// This one runs in Chromium, since the simulated browser can't read that style.
test "a Friday is in the calendar's fifth column" with scenarios, test_tabs {
  play(() => {
    tab = open_office().ann.open_tab("/report")
    expect tab.attribute("Feb 26, 2027", "style") == "grid-column: 5;"
  })
}

test "a stretch needs a working day, and goes back just three years" with scenarios, test_tabs {
  play(() => {
    tab = empty_office_in_january().ann.open_tab("/report")
    tab.click("Off for longer, or a while ago?")
    for (first, last, message) in [
      ("2027-01-02", "2027-01-03", "That stretch has no working days left to report."),
      ("2024-01-07", "2024-01-09", "A report can only go back three years."),
    ] {
      tab.type("First day off", first)
      tab.type("Last day off", last)
      tab.click("Add these days")
      expect tab.is_visible(message)
      expect tab.count(css(".own-days li")) == 0 and tab.is_disabled("Send to payroll")
    }

    tab.type("First day off", "2024-01-08")
    tab.click("Add these days")
    expect tab.texts(css(".own-days strong, .own-days li"))
      == ["2 days at full pay", "Mon, Jan 8, 2024", "Tue, Jan 9, 2024"]
  })
}

test "the screen for a correction says if its report is accepted, returned or gone"
    with scenarios, test_tabs {
  play(() => {
    office = empty_office_in_january()
    office.record(office.ann, "2027-01-04")
    _ = send_report(office.ann, "2027-01-05")
    returned = office.send_back(office.ann, 2, reason: :missing_day)
    for (number, message, months) in [
      (1, "That report has been accepted. To change it, ask payroll to return it.", 0),
      (2, "Payroll returned this. A day seems to be missing.", 2),
      (3, "That report has been withdrawn.", 0),
    ] {
      tab = office.ann.open_tab("/report/{number}")
      expect tab.is_visible(message) and tab.count(css(".month")) == months
    }

    expect office.clerk.open_tab("/review/{returned.employee_id}/2")
      .is_visible("This is with ann, who was told: “A day seems to be missing.”")
  })
}
