// What has to hold of every form that's left and then come back to.
import calls { Edit }
import test_tabs { BrowserTab, css }
import server/scenarios { TestClient, wait }
import ../share/contract { Contract, started, with_week }
import ../share/policy { Allowance, stepped }
import ./allowance
import ./clients { invited }
import ./main { play }
import ./office { Office, office_with_steps, own_sheet, save_contract, send_report }

type Form =
  | stretch_with_fewer_days
  | stretch_with_more_days
  | contract_tick
  | contract_date
  | contract_previewed
  | first_allowance_step
  | return_reason
  | invitation

type Way = link_and_back | back_and_forward | reload | other_page_and_back

// Ann's week has shrunk since November, and grown since September.
fn anns_contract() -> Contract {
  with_week(
    with_week(started("2020-01-01", :weekdays([1, 2])), "2026-10-01", :weekdays([1, 2, 3, 4, 5])),
    "2027-01-01",
    :weekdays([2, 3, 4]),
  )
}

// Opens the form's screen by a link. `opener` is what to press there to see the form.
data Place { tab: BrowserTab, opener: Text? }

fn Form.visit(self, office: Office) -> Place {
  (client, links, opener): (TestClient, List<Text>, Text?) = match self {
    :stretch_with_fewer_days | :stretch_with_more_days =>
      (office.ann, ["Report sick days"], "Off for longer, or a while ago?")
    :contract_tick | :contract_date | :contract_previewed =>
      (office.clerk, ["Sheets", "ann", "Change the contract"], none)
    :first_allowance_step => (office.admin, ["Allowance"], "Correct")
    :return_reason => (office.clerk, ["To review 1", "ann"], "Return")
    :invitation => (office.admin, ["People"], "Invite someone")
  }

  tab = client.open_tab("/")
  tab.set_allowed(:dialogs, true)
  for link in links { tab.click(link) }
  Place { tab, opener }
}

fn Place.open(self) {
  if @opener is some(label) and @tab.count(css("details[open], dialog[open]")) == 0 {
    @tab.click(label)
  }
}

// The screen's lines that have a field, or something that's ticked or chosen.
fn Place.choices(self) -> List<Text> {
  @tab.screen()
    .lines()
    .filter(line => line.contains("<") or line.contains(", on]"))
    .map(line => Text(line))
}

fn Form.fill_in(self, tab: BrowserTab) {
  match self {
    :stretch_with_fewer_days | :stretch_with_more_days => {
      month = if self is :stretch_with_fewer_days { "09" } else { "12" }
      tab.type("First day off", "2026-{month}-07")
      tab.type("Last day off", "2026-{month}-11")
      tab.click("Tue")
    }
    :contract_tick | :contract_previewed => tab.click(css(`fieldset:nth-of-type(2) [value="4"]`))
    :contract_date => tab.type(css("fieldset:nth-of-type(2) [type=date]"), "2026-10-05")
    :first_allowance_step =>
      tab.type(css("dialog fieldset:nth-of-type(1) div > div:nth-child(2) > label > input"), "7")
    :return_reason => tab.click("A day seems to be missing.")
    :invitation => {
      tab.type("Their name", "Cy")
      tab.type("Their role", "clerk")
    }
  }
}

// Someone else removes the first of the rows, so that an entry that went back by its position
// would land on another.
fn remove_first_rows(office: Office) {
  var contract = anns_contract(), allowed = stepped
  _ = (contract.later.remove(0), allowed.steps.remove(0))
  save_contract(invited("kim", :clerk).0, own_sheet(office.ann).employee_id, contract)
  _ = office.admin.send(Server.allowance.correct_first(Edit.of(stepped, allowed)))
}

test "a form that's left comes back just as it was, or as it would be on a first visit"
    with scenarios, test_tabs {
  set_time_limit(5m)
  (form, way) = (Form.all[each(0..Form.all.size)], Way.all[each(0..Way.all.size)])
  is_changed = each(false, true)
  play(() => {
    office = office_with_steps()
    office.employ(office.ann, anns_contract())
    _ = send_report(office.ann, "2027-01-05")
    place = form.visit(office)
    tab = place.tab
    place.open()

    // It covers the links.
    if way is :link_and_back and tab.count(css("dialog[open]")) > 0 { return }
    form.fill_in(tab)
    left = place.choices()
    if form is :contract_previewed { tab.click("Preview") }

    match way {
      :link_and_back => tab.click("My sheet")
      :back_and_forward => tab.back()
      :reload => {}
      :other_page_and_back => tab.visit("/account")
    }

    if is_changed { remove_first_rows(office) }
    wait(5s)
    match way {
      :link_and_back | :other_page_and_back => tab.back()
      :back_and_forward => tab.forward()
      :reload => tab.reload()
    }

    wait(5s)

    // A real browser may keep the whole page, with its preview.
    if tab.is_visible("Back to editing") { tab.click("Back to editing") }
    place.open()
    fresh = form.visit(office)
    fresh.open()
    expect left != fresh.choices()
    expect place.choices() == left or place.choices() == fresh.choices()
  })
}
