// These read back what a sheet shows. The allowance is three full-pay days and two half-pay days.
import calls { Seen }
import test_tabs { css }
import server/scenarios { anonymous, wait }
import ../share/absence { on }
import ../share/contract { started, with_week }
import ../share/policy { Allowance }
import ./account
import ./allowance
import ./clients { id_of, invited, joined, signed_in }
import ./main { play }
import ./office {
  Office, empty_office_in_january, move_to_january, office_with_paid_run, office_with_steps,
  open_office, send_report, table_rows,
}
import ./people
import ./review { Review }
import ./roles { Role }

// Ann's first day has come back. Of the rest, three get full pay and the last gets half pay.
fn office_with_history() -> Office {
  office = open_office()
  office.record(office.ann, "2027-02-25 2027-02-26")
  office.record(office.ann, "2026-02-25 2026-06-09 2026-06-10")
  office
}

test "a new employee has the whole allowance" with scenarios, test_tabs {
  play(() => {
    tab = open_office().ann.open_tab("/")
    expect tab.texts(css(".standing strong")) == ["Full pay", "3 days", "2 days"]
    expect tab.has_text(css("main"), "the whole allowance is there")
  })
}

test "a sheet shows what's left, and counts a waiting day apart" with scenarios, test_tabs {
  play(() => {
    office = office_with_history()
    _ = send_report(office.ann, "2027-01-04")
    tab = office.ann.open_tab("/")
    expect tab.texts(css(".standing strong")) == ["Half pay", "0 days", "1 day"]
    expect tab.is_visible("No pay next, if the waiting days are accepted")
    expect tab.texts(css(".standing small")) == ["3 of 3 used", "1 of 2 used"]
    expect tab.attribute(css(".pay-half .gauge div"), "style") == "width: 50%;"
    expect tab.attribute(css(".pay-full .gauge div"), "style") == "width: 0%;"
    expect tab.is_visible(
      "This leaves out 1 day waiting for payroll. If accepted, that would leave 0 days at full pay and 0 at half pay."
    )
  })
}

test "a sick day that's accepted for today is already used" with scenarios, test_tabs {
  play(() => {
    office = office_with_history()
    office.record(office.ann, "2027-03-01")
    tab = office.ann.open_tab("/")
    expect tab.is_visible("Another sick day would get")
    expect tab.texts(css(".standing strong")) == ["No pay", "0 days", "0 days"]
  })
}

test "the list and the chart show when each used day comes back" with scenarios, test_tabs {
  play(() => {
    tab = office_with_history().ann.open_tab("/")
    expect tab.texts(css(".comebacks li span")) == [
      "Jun 9 – Jun 10, 2027",
      "Full pay",
      "Feb 25, 2028",
      "Full pay",
      "Feb 26, 2028",
      "Half pay",
    ]
    expect tab.texts(css(".comebacks li b")) == ["+2 days", "+1 day", "+1 day"]

    // Each step has its half-pay days above its full-pay days. Those for June 9, which is 100 days
    // off, and for February 25 last one day, and have no room for figures.
    expect tab.texts(css(".step span")) == ["1", "1", "2", "2", "3"]
    expect tab.attribute(css(".step:first-child"), "style") == "width: 25%;"
    expect tab.attribute(css(".axis span", text: "Jun"), "style") == "left: 23%;"
    expect tab.attribute(css(".step:nth-child(3) .pay-full"), "style") == "height: 40%;"
    expect tab.attribute(css(".step:nth-child(3)"), "aria-label")
      == "From Jun 10, 2027: 2 days at full pay and 1 at half pay"
  })
}

test "days that a cut has taken away aren't promised back" with scenarios, test_tabs {
  play(() => {
    office = open_office()
    office.record(office.ann, "2026-06-09 2026-09-01 2027-02-01")
    office.admin.send(Server.allowance.schedule(on("2027-04-01"), Allowance { full: 1, half: 2 }))
    tab = office.ann.open_tab("/")
    expect tab.texts(css(".comebacks li span")) == ["Feb 1, 2028", "Full pay"]
    expect tab.is_visible("2 used days won't come back, because of a cut in the allowance.")
    expect table_rows(office.clerk.open_tab("/team"))[1]
      == "ann | Half pay | 0 | 2 | 0 | Feb 1, 2028 | No contract"

    office.admin.send(Server.allowance.schedule(on("2028-02-01"), Allowance { full: 0, half: 2 }))
    tab.reload()
    expect tab.count(css(".comebacks li")) == 0 and tab.count(css(".step")) == 1
    expect tab.is_visible("3 used days won't come back, because of a cut in the allowance.")
  })
}

test "a sheet lists both days of a used allowance, until a cut loses the first"
    with scenarios, test_tabs {
  play(() => {
    office = office_with_paid_run()
    tab = office.ann.open_tab("/")
    expect tab.texts(css(".comebacks li span")) == ["Dec 7 – Dec 8, 2027", "Full pay"]
    office.admin.send(Server.allowance.schedule(on("2027-02-01"), Allowance { full: 1, half: 2 }))
    tab.reload()
    expect tab.texts(css(".comebacks li span")) == ["Dec 8, 2027", "Full pay"]
  })
}

test "the keyboard brings up the figures of a step in the chart" with scenarios, test_tabs {
  play(() => {
    tab = office_with_history().ann.open_tab("/")
    tab.focus("Report sick days")
    for _ in 0..2 { tab.press("tab") }
    wait(1s)
    expect tab.is_focused(css(".step:nth-child(2)"))
    expect tab.texts(css("[role=tooltip]"))
      == ["From Jun 9, 2027: 1 day at full pay and 1 at half pay"]
  })
}

test "a sheet that's left open overnight shows a day that has come back" with scenarios, test_tabs {
  play(() => {
    office = open_office()
    office.record(office.ann, "2026-03-02")
    wait(14h + 50m)
    tab = office.ann.open_tab("/")
    expect tab.texts(css(".pot strong")) == ["2 days", "2 days"]
    wait(30m)
    expect tab.texts(css(".pot strong")) == ["3 days", "2 days"]
  })
}

test "the calendar shades the year before the chosen day, and explains its pay"
    with scenarios, test_tabs {
  play(() => {
    office = office_with_history()
    _ = send_report(office.ann, "2027-01-04")
    tab = office.ann.open_tab("/")
    expect tab.texts(css(".year button")) == ["F", "½", "F", "F"]
    expect tab.count(css(".year .counted")) == 363  // March 2 to February 28, less the waiting day

    // The first row has the days' numbers.
    expect tab.attribute(css(`.month:nth-child(4) > [data-day="4"]`), "aria-label")
      == "Jan 4, 2027: waiting"

    tab.click("Feb 26, 2027: half pay")
    expect tab.texts(css(".explanation")) == [
      "Feb 26, 2027 gets half pay. The year before it used 3 of 3 full-pay days and 0 of 2 half-pay days. It stops counting on Feb 26, 2028.",
    ]
    expect tab.count(css(".year button")) == 5 and tab.count(css(".year button.counted")) == 3
    expect tab.count(css(".month:last-child .counted")) == 2  // February 27 and 28, 2026
  })
}

test "the table gives each day's pay and the reason for it, newest first"
    with scenarios, test_tabs {
  play(() => {
    office = office_with_history()
    office.record(office.ann, "2027-02-27 2027-02-28")
    tab = office.ann.open_tab("/")
    tab.click("Day by day")
    expect table_rows(tab) == [
      "Sun, Feb 28, 2027 | No pay | 3 of 3 | 2 of 2 | Nothing used",
      "Sat, Feb 27, 2027 | Half pay | 3 of 3 | 1 of 2 | Feb 27, 2028",
      "Fri, Feb 26, 2027 | Half pay | 3 of 3 | 0 of 2 | Feb 26, 2028",
      "Thu, Feb 25, 2027 | Full pay | 2 of 3 | 0 of 2 | Feb 25, 2028",
      "Wed, Jun 10, 2026 | Full pay | 2 of 3 | 0 of 2 | Jun 10, 2027",
      "Tue, Jun 9, 2026 | Full pay | 1 of 3 | 0 of 2 | Jun 9, 2027",
      "Wed, Feb 25, 2026 | Full pay | 0 of 3 | 0 of 2 | Feb 25, 2027",
    ]
  })
}

test "a sheet names the clerks who can see it, and tells a lone clerk why theirs will wait"
    with scenarios, test_tabs {
  play(() => {
    (office, (_, sam_id)) = (open_office(), invited("sam", :clerk))
    expect office.ann.open_tab("/").has_text(css("hgroup"), "Only you, pat, and sam can see this")
    office.admin.send(Server.people.set_disabled(sam_id, true))
    expect office.ann.open_tab("/").has_text(css("hgroup"), "Only you and pat can see this")
    expect office.clerk.open_tab("/").has_text(css(".alert"), "until there's a second clerk")
  })
}

test "a lone clerk is still told why their reports wait while a second is only invited"
    with scenarios, test_tabs {
  play(() => {
    office = open_office()
    office.admin.send(Server.people.invite("sam", "sam@example.com", :clerk))
    tab = office.clerk.open_tab("/")
    expect tab.has_text(css("main"), "until there's a second clerk")
    expect tab.has_text(css("hgroup"), "Only you and sam can see this")
  })
}

test "with no clerk, each sheet says that reports will wait, and the admin's offers to invite one"
    with scenarios, test_tabs {
  play(() => {
    move_to_january()
    (admin, ann) = (signed_in("admin"), joined("ann"))
    admin.send(Server.allowance.set_first(Allowance { full: 2, half: 2 }))
    warning = "There's no payroll clerk yet, so reports will have to wait."
    (admins_tab, tab) = (admin.open_tab("/"), ann.open_tab("/"))
    expect admins_tab.texts(css(".alert")) == ["{warning} Invite one"]
    expect admins_tab.attribute("Invite one", "href") == "/people"
    expect tab.texts(css(".alert")) == [warning]
    expect tab.texts(css(".present-clerks > *"))
      == ["Who else can see this", "Nobody can at present."]

    admin.send(Server.people.invite("Kim", "kim@example.com", :clerk))
    tab.reload()
    expect tab.texts(css(".alert")) == [warning]
    expect tab.texts(css(".present-clerks li :not(div)"))
      == ["Kim", "kim@example.com", "Invited as a clerk"]
  })
}

test "a sheet says that reports will wait just when nobody could sign in and decide one"
    with scenarios, test_tabs {
  (role, has_joined, is_disabled) =
    (each(Role.employee, Role.clerk, Role.admin), each(true, false), each(true, false))
  play(() => {
    office = open_office()
    if has_joined {
      _ = invited("sam", role)
    } else {
      office.admin.send(Server.people.invite("sam", "sam@example.com", role))
    }

    office.admin.send(Server.people.set_disabled(id_of(office.admin, "sam"), is_disabled))
    own = office.review(office.clerk, send_report(office.clerk, "2027-02-01").number)
    seen = Seen.of(Review { ..own, may_decide: true })

    is_warned = office.clerk.open_tab("/").count(css(".alert")) == 1
    signing_in = Server.account.sign_in("sam@example.com", "a-password")
    is_decided = anonymous().post_call(signing_in).status() == 200
      and signed_in("sam").post_call(Server.review.accept(seen)).status() == 200
    expect is_warned != is_decided
  })
}

test "the calendar goes back as far as the earliest report, even one that's waiting"
    with scenarios, test_tabs {
  play(() => {
    ann = open_office().ann
    _ = send_report(ann, "2025-06-02")
    tab = ann.open_tab("/")
    expect tab.count(css(".year .waiting")) == 0
    tab.click("Show an earlier year")
    expect tab.count(css(".year .waiting")) == 1 and not tab.is_visible("Show an earlier year")
  })
}

// ## With service steps and contracts

test "each sheet shows its own allowance, and the clerk's table marks those with no contract"
    with scenarios, test_tabs {
  play(() => {
    (office, bo) = (office_with_steps(), joined("bo"))
    office.employ(bo, started("2020-01-01", :weekdays([5, 1, 3])))
    office.employ(joined("cy"), started("2020-01-01", :shifts(6)))
    office.employ(joined("di"), started("2026-11-03", :weekdays([2])))
    desk = office.clerk.open_tab("/team")
    expect table_rows(desk)[1..5] == [
      "ann | Full pay | 2 | 2 | 0 | None | No contract",
      "bo | Full pay | 6 | 6 | 0 | None | Jan 1, 2020",
      "cy | Full pay | 12 | 12 | 0 | None | Jan 1, 2020",
      "di | Full pay | 1 | 1 | 0 | None | Nov 3, 2026",
    ]

    desk.click("ann")
    expect desk.texts(css(".own-allowance h3"))
      == ["Today: 2 days at full pay, then 2 at half pay", "No change is due"]
    expect desk.has_text(css(".today"), "No contract is recorded")
    for label in ["Sheets", "di"] { desk.click(label) }
    expect desk.texts(css(".today li"))[1]
      == "From the first day of service: 2 days at full pay, then 2 at half pay, for a five-day week."

    office.admin.send(Server.allowance.schedule(on("2027-02-01"), Allowance { full: 3, half: 3 }))
    expect bo.open_tab("/").texts(css(".own-allowance h3, .own-allowance li, .own-allowance p"))
      == [
        "Today: 6 days at full pay, then 6 at half pay",
        "Started on Jan 1, 2020, which is 84 months' service.",
        "From 24 months' service: 10 days at full pay, then 10 at half pay, for a five-day week.",
        "3 days a week (Mon, Wed, Fri), so each is multiplied by 3, divided by 5 and rounded up, to 366 at most.",
        "Next change: Feb 1, 2027",
        "It becomes 2 days at full pay, then 2 at half pay. That's 4 days fewer at full pay, and 4 days fewer at half pay.",
      ]
  })
}

test "a sheet follows a step that's reached during an absence, and gives the next one"
    with scenarios, test_tabs {
  play(() => {
    (office, bo) = (office_with_steps(), joined("bo"))
    office.employ(office.ann, started("2026-06-10"))
    office.employ(bo, started("2026-08-31"))
    office.record(
      office.ann,
      "2026-12-07 2026-12-08 2026-12-09 2026-12-10 2026-12-11 2026-12-14 2026-12-15",
    )

    tab = office.ann.open_tab("/")
    expect tab.texts(css(".year button")) == ["F", "F", "½", "F", "F", "F", "½"]
    expect tab.texts(css(".pot strong")) == ["0 days", "3 days"]
    expect tab.texts(css(".next-change > *")) == [
      "Next change: Jun 10, 2028",
      "It becomes 10 days at full pay, then 10 at half pay. That's 5 days more at full pay, and 5 days more at half pay.",
    ]

    tab.click("Day by day")
    expect table_rows(tab)[3..5] == [
      "Thu, Dec 10, 2026 | Full pay | 2 of 5 | 1 of 5 | Dec 10, 2027",
      "Wed, Dec 9, 2026 | Half pay | 2 of 2 | 0 of 2 | Dec 9, 2027",
    ]

    bos_tab = bo.open_tab("/")
    expect bos_tab.is_visible("Next change: Mar 1, 2027")
    expect bos_tab.has_text(css(".next-change"), "5 days at full pay, then 5 at half pay")
  })
}

test "before their start date, someone has their first week's allowance, and no day to pick"
    with scenarios, test_tabs {
  play(() => {
    office = empty_office_in_january()
    office.employ(office.ann, started("2027-02-01", :weekdays([1, 2])))
    tab = office.ann.open_tab("/")
    expect tab.texts(css(".own-allowance h3"))
      == ["Today: 1 day at full pay, then 1 at half pay", "No change is due"]
    expect tab.is_visible("Service starts on Feb 1, 2027, so there's none yet.")

    tab.click("Report sick days")
    expect tab.is_disabled("Jan 8, 2027")
    expect tab.is_visible("Your start date is Feb 1, 2027, so earlier days can't be reported.")
  })
}

test "a shorter week is a cut like any other, and the sheet keeps each version"
    with scenarios, test_tabs {
  play(() => {
    office = office_with_steps()
    office.employ(office.ann, started("2020-01-01"))
    office.record(office.ann, "2026-12-07 2026-12-08 2026-12-09 2026-12-10 2026-12-11 2026-12-14")
    office.employ(office.ann, with_week(started("2020-01-01"), "2027-01-01", :weekdays([1, 2])))
    office.record(office.ann, "2027-01-04")
    office.rename("pat", "Sam")

    tab = office.ann.open_tab("/")
    expect tab.texts(css(".year button")) == ["½", "F", "F", "F", "F", "F", "F"]
    expect tab.is_visible("Today: 4 days at full pay, then 4 at half pay")
    expect tab.texts(css(".pot strong")) == ["0 days", "3 days"]
    expect tab.texts(css(".comebacks li span"))
      == ["Dec 9 – Dec 14, 2027", "Full pay", "Jan 4, 2028", "Half pay"]
    expect tab.texts(css(".comebacks li b")) == ["+4 days", "+1 day"]
    expect tab.is_visible("2 used days won't come back, because of a cut in the allowance.")
    expect tab.texts(css(".versions p, .versions small, .versions .badge")) == [
      "Start date Jan 1, 2020: 5 days a week (Mon, Tue, Wed, Thu, Fri)",
      "From Jan 1, 2027: 2 days a week (Mon, Tue)",
      "Version 2 · Saved by pat on Jan 8, 2027",
      "Current",
      "Start date Jan 1, 2020: 5 days a week (Mon, Tue, Wed, Thu, Fri)",
      "Version 1 · Saved by pat on Jan 8, 2027",
      "Replaced",
    ]
  })
}

test "on a phone, sick days are at least 24 pixels each way, and nothing scrolls sideways"
    with scenarios, test_tabs {
  set_time_limit(2m)
  play(() => {
    office = office_with_paid_run()
    office.record(office.ann, "2026-12-09")
    _ = send_report(office.ann, "2026-12-01 2026-12-02")
    for tab in [
      office.ann.open_tab("/"),
      office.clerk.open_tab("/review/{id_of(office.clerk, "ann")}/3"),
    ] {
      for width in [320, 390, 844] {
        tab.resize(width, 800)
        days = tab.bounding_boxes(css(".year .waiting, .year .sick"))
        expect days.size == 5 and days.all(day => day.width >= 24.0 and day.height >= 24.0)
        expect days[0].x == days[3].x and days[0].y < days[3].y  // December 1 and 8 are Tuesdays.
        expect days[2].x < days[0].x                             // December 7 is a Monday.
        expect not tab.overflows_horizontally(css("html"))
      }
    }
  })
}

test "on a phone, each month has its weekdays above its days" with scenarios, test_tabs {
  set_time_limit(2m)
  play(() => {
    tab = office_with_paid_run().ann.open_tab("/")
    tab.resize(390, 800)
    weeks = tab.texts(css(".year .weekday")).chunks(7).map(week => week.join(" "))
    expect weeks.size == 13 and weeks.all(week => week == "Mon Tue Wed Thu Fri Sat Sun")

    // December is the second month, and its 7th and 8th are a Monday and a Tuesday.
    headings = tab.bounding_boxes(css(".year .weekday"))[7..9]
    for i, day in tab.bounding_boxes(css(".year .sick")) {
      expect headings[i].x == day.x and headings[i].y < day.y
    }

    tab.resize(1280, 800)
    expect tab.texts(css(".year .weekday")).is_empty()
  })
}
