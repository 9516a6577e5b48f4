import test_tabs { css }
import server/scenarios
import ./clients { joined }
import ./main { play }
import ./office { open_office, own_sheet, send_report, table_rows }

test "a clerk sees where everyone stands, and takes back an accepted report"
    with scenarios, test_tabs {
  play(() => {
    office = open_office()
    office.record(office.ann, "2026-01-05 2027-02-01 2027-02-02 2027-02-03")
    office.record(office.ann, "2026-09-01")
    _ = send_report(office.ann, "2027-02-22 2027-02-23")
    desk = office.clerk.open_tab("/")
    desk.click("Sheets")
    expect table_rows(desk) == [
      "Admin | Full pay | 3 | 2 | 0 | None | No contract",
      "ann | Half pay | 0 | 1 | 2 | Sep 1, 2027 | No contract",
      "pat | Full pay | 3 | 2 | 0 | None | No contract",
    ]

    desk.click("ann")
    expect desk.texts(css(".standing strong")) == ["Half pay", "0 days", "1 day"]
    desk.click("Open Sep 1, 2026")
    expect desk.is_visible("Returning it would take back") and not desk.is_visible("Accept")
    expect desk.texts(css(".own-days strong")) == ["1 day at full pay"]
    expect desk.texts(css(".changes span")) == ["Wed, Feb 3, 2027", "Half pay", "Full pay"]
    expect desk.texts(css(".year button")) == ["F", "F", "½", "F"]
    for label in ["Return", "You asked to change this report.", "Return it", "Sheets"] {
      desk.click(label)
    }

    expect table_rows(desk)[1] == "ann | Half pay | 0 | 2 | 2 | Feb 1, 2028 | No contract"
  })
}

test "the address of a sheet shows nothing to an admin or a colleague" with scenarios, test_tabs {
  play(() => {
    office = open_office()
    address = "/team/{own_sheet(office.ann).employee_id}"
    for outsider in [office.admin, joined("bo")] {
      expect outsider.open_tab(address).count(css(".standing")) == 0
      expect outsider.send(Server.team.summaries()) fails e and e.kind is :forbidden
    }
  })
}
