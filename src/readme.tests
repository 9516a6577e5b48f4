// Follows the example in README.md, step by step.
import test_tabs { BrowserTab, css, open_tab }
import server/scenarios { checkpoint }
import ./clients { mailed_code, sign_in_by_form, signed_in }
import ./main { play }

fn take_up_invitation(tab: BrowserTab, name: Str, code: Str) {
  tab.visit("/reset#{code}")
  tab.type("Password", "a-password")
  for label in ["Set password", "Sign in with it"] { tab.click(label) }
  sign_in_by_form(tab, name, "a-password")
}

test "the example in README.md goes from a new server to a pay run's rows"
    with scenarios, test_tabs {
  play(() => {
    (tab, since) = (open_tab("/"), checkpoint())
    sign_in_by_form(tab, "admin", "a-password")
    tab.click("Allowance")
    for label in ["Days at full pay", "Days at half pay"] { tab.type(label, "2") }
    for label in ["Set the allowance", "People"] { tab.click(label) }
    for (name, role) in [("Ann", "employee"), ("Pat", "clerk")] {
      tab.click("Invite someone")
      tab.type("Their name", name)
      tab.type("Their email", "{name.lower_ascii()}@example.com")
      tab.type("Their role", role)
      tab.click("Invite")
    }

    take_up_invitation(tab, "ann", mailed_code("ann", since))
    for label in ["Report sick days", "Off for longer, or a while ago?"] { tab.click(label) }
    tab.type("First day off", "2026-12-07")
    tab.type("Last day off", "2026-12-11")
    tab.click("Add these days")
    expect tab.texts(css(".own-days strong"))
      == ["2 days at full pay", "2 days at half pay", "1 day at no pay"]
    tab.click("Send to payroll")

    take_up_invitation(tab, "pat", mailed_code("pat", since))
    for label in ["To review 1", "Ann", "Accept", "Pay runs", "Record this pay run", "Record it"] {
      tab.click(label)
    }

    expect tab.attribute("Download CSV", "href") == "/pay-runs/1/csv"
    expect signed_in("pat").get("/pay-runs/1/csv").body.trim().lines()[1..] == [
      `"Ann","ann@example.com","2026-12-07","","full","1.0"`,
      `"Ann","ann@example.com","2026-12-08","","full","1.0"`,
      `"Ann","ann@example.com","2026-12-09","","half","0.5"`,
      `"Ann","ann@example.com","2026-12-10","","half","0.5"`,
      `"Ann","ann@example.com","2026-12-11","","unpaid","0.0"`,
    ]
  })
}
