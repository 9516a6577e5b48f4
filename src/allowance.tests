import test_tabs { BrowserTab, css, open_blank_tab }
import server/scenarios { wait }
import ../share/absence { on }
import ./clients { invited, sign_in_by_form, signed_in }
import ./main { play }
import ./office { open_office, own_sheet, record_run }
import ./roles { Role }

const usual = Allowance { full: 3, half: 2 }
const generous = Allowance { full: 30, half: 20 }
const no_paid_days = Allowance { full: 0, half: 0 }

test "neither an employee nor a clerk can set the terms" with scenarios {
  play(() => {
    (admin, (other, _)) = (signed_in("admin"), invited("ann", each(Role.employee, Role.clerk)))
    expect other.send(Server.allowance.set_first(generous)) fails e and e.kind is :forbidden

    change = Amendment { starts: on("2027-04-01"), allowance: usual }
    admin.send(Server.allowance.set_first(usual))
    admin.send(Server.allowance.schedule(change.starts, usual))
    expect other.send(Server.allowance.correct_first(Edit.of(usual, generous))) fails e
      and e.kind is :forbidden
    for call in [
      Server.allowance.schedule(on("2027-05-01"), generous),
      Server.allowance.cancel(Seen.of(change)),
      Server.allowance.set_time_zone("Asia/Tokyo"),
    ] {
      expect other.send(call) fails e and e.message == "Only an admin can do that."
    }
  })
}

test "the first allowance is set once, and can be corrected for 30 days" with scenarios {
  play(() => {
    admin = signed_in("admin")
    admin.send(Server.allowance.set_first(generous))
    expect admin.send(Server.allowance.set_first(usual)) fails e and e.message.contains("already")
    wait(24h * 29)
    _ = admin.send(Server.allowance.correct_first(Edit.of(generous, usual)))
    wait(25h)
    new_session = signed_in("admin")
    expect new_session.send(Server.allowance.correct_first(Edit.of(usual, generous))) fails e
      and e.message.contains("too late")
    shown = new_session.send(Server.allowance.terms())
    expect shown.policy?.first == usual and not shown.is_first_correctable
  })
}

test "a change starts after the employer's today, and stays once it has" with scenarios {
  play(() => {
    admin = signed_in("admin")
    admin.send(Server.allowance.set_first(usual))
    expect admin.send(Server.allowance.schedule(on("2027-03-01"), generous)) fails e
      and e.message == "Choose tomorrow or a later day."
    expect admin.send(Server.allowance.set_time_zone("Atlantis")) fails e and e.kind is :invalid

    // A day later it's March 2 in UTC, but still 23:00 on March 1 there.
    admin.send(Server.allowance.set_time_zone("Pacific/Honolulu"))
    wait(24h)
    change = Amendment { starts: on("2027-03-02"), allowance: generous }
    scheduling = Server.allowance.schedule(change.starts, generous)
    admin.send(scheduling)
    expect admin.send(scheduling) fails e and e.message.contains("already starts")
    wait(1h)
    expect admin.send(Server.allowance.cancel(Seen.of(change))) fails e
      and e.message == "That change has already started."
  })
}

test "moving the date back by a time zone doesn't let a change regrade a paid day" with scenarios {
  play(() => {
    office = open_office()
    office.admin.send(Server.allowance.set_time_zone("Pacific/Kiritimati"))
    office.record(office.ann, "2027-03-01")
    record_run(office.clerk)

    // It's February 28 in both, and a second move mustn't forget the first.
    for name in ["Pacific/Pago_Pago", "Pacific/Honolulu"] {
      office.admin.send(Server.allowance.set_time_zone(name))
      expect own_sheet(office.ann).today == on("2027-02-28")
      expect office.admin.send(Server.allowance.schedule(on("2027-03-01"), no_paid_days)) fails e
        and e.message.contains("had already begun")
    }

    office.admin.send(Server.allowance.schedule(on("2027-03-02"), no_paid_days))
    wait(48h)
    expect record_run(office.clerk) fails e and e.message.contains("already in a pay run")
  })
}

test "a change that has started can't be canceled by moving the date back"
    with scenarios, test_tabs {
  play(() => {
    admin = open_office().admin
    change = Amendment { starts: on("2027-03-02"), allowance: generous }
    admin.send(Server.allowance.schedule(change.starts, generous))
    wait(24h)
    admin.send(Server.allowance.set_time_zone("Pacific/Pago_Pago"))
    expect admin.send(Server.allowance.terms()).today == on("2027-03-01")
    expect admin.send(Server.allowance.cancel(Seen.of(change))) fails e
      and e.message == "That change has already started."

    tab = admin.open_tab("/allowance")
    expect tab.is_visible("From Mar 2, 2027")
    expect not tab.is_visible("Cancel the change on Mar 2, 2027")
  })
}

// ## Through the page

test "an employee sees the allowance that an admin sets, corrects and changes"
    with scenarios, test_tabs {
  play(() => {
    (office, ann) = (signed_in("admin").open_tab("/allowance"), invited("ann").0)
    office.type("Days at full pay", "400")
    office.type("Days at half pay", "10")
    office.click("Set the allowance")
    expect office.is_visible("Enter a number of days from 0 to 366.")
    office.type("Days at full pay", "40")
    office.click("Set the allowance")
    office.click("Correct")
    office.type("Days at full pay", "20")
    office.click("Save")
    for (starts, full) in [("2027-06-01", "30"), ("2027-03-02", "25"), ("2027-04-01", "1")] {
      office.click("Schedule a change")
      office.type("Starts on", starts)
      office.type("Days at full pay", full)
      office.type("Days at half pay", "5")
      office.click("Schedule")
    }

    office.click("Cancel the change on Apr 1, 2027")
    expect office.texts(css(".stats dd")) == ["20 days", "10 days", "No pay"]
    office.close()
    wait(24h)

    tab = ann.open_tab("/allowance")
    expect tab.texts(css(".stats dd")) == ["25 days", "5 days", "No pay"]
    expect tab.texts(css(".list small"))
      == ["From the beginning", "From Mar 2, 2027", "From Jun 1, 2027"]
    expect tab.count(css("main button")) == 0
  })
}

fn type_step(tab: BrowserTab, number: Int, figures: [Str]) {
  for i, figure in figures {
    tab.type(
      css(".service-step:nth-of-type({number}) .figures > :nth-child({i + 1}) input"),
      figure,
    )
  }
}

test "steps are set, corrected, scheduled and canceled with their allowance"
    with scenarios, test_tabs {
  play(() => {
    tab = signed_in("admin").open_tab("/allowance")
    tab.type("Days at full pay", "2")
    tab.type("Days at half pay", "2")
    for _ in 0..2 { tab.click("Add a service step") }
    type_step(tab, 1, ["24", "10", "9"])
    for (months, message) in [
      ("0", "Enter a number of months from 1 to 600."),
      ("601", "Enter a number of months from 1 to 600."),
      ("24", "each from a different number of months."),
    ] {
      type_step(tab, 2, [months, "5", "4"])
      tab.click("Set the allowance")
      expect tab.has_text(css("form"), message)
    }

    type_step(tab, 2, ["6"])
    tab.click("Set the allowance")
    expect tab.texts(css("main > .service-steps li")) == [
      "From 6 months' service: 5 days at full pay, then 4 at half pay",
      "From 24 months' service: 10 days at full pay, then 9 at half pay",
    ]

    for label in ["Correct", "Remove step 1", "Save", "Schedule a change", "Add a service step"] {
      tab.click(label)
    }

    tab.type("Starts on", "2027-04-01")
    tab.type("Days at full pay", "3")
    tab.type("Days at half pay", "3")
    type_step(tab, 1, ["1", "7", "0"])
    tab.click("Schedule")
    expect tab.texts(css(".list .service-steps li")) == [
      "From 6 months' service: 5 days at full pay, then 4 at half pay",
      "From 1 month's service: 7 days at full pay, then 0 at half pay",
    ]

    tab.click("Cancel the change on Apr 1, 2027")
    expect tab.count(css(".list .service-steps li")) == 1
  })
}

test "an admin is offered the time zone that they're in" with scenarios, test_tabs {
  play(() => {
    tab = open_blank_tab()
    tab.set_time_zone("Asia/Tokyo")
    tab.visit("/allowance")
    sign_in_by_form(tab, "admin", "a-password")
    tab.click("Use Asia/Tokyo")
    expect tab.is_visible("A new day starts at midnight in Asia/Tokyo.")
  })
}
