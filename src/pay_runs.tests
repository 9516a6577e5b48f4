import calls { Edit }
import tasks
import test_tabs { BrowserTab, css, role }
import zone
import server/scenarios { TestClient, wait }
import ../share/absence { on }
import ../share/changes { summary }
import ../share/policy { Allowance }
import ./allowance
import ./clients { invited, joined }
import ./main { play }
import ./office {
  Office, empty_office_in_january, file_rows, office_with_paid_run, open_office, own_sheet,
  record_run, return_shown, send_report, table_rows,
}
import ./people
import ./reports

fn due(clerk: TestClient) -> NextRun { clerk.send(Server.pay_runs.next(none)) }

test "a day goes to payroll once, and taking it back goes in a later run" with scenarios {
  play(() => {
    office = open_office()
    office.record(office.ann, "2027-02-01")
    _ = send_report(office.ann, "2027-02-02")
    record_run(office.clerk)
    expect due(office.clerk).lines.is_empty()

    // It's still corrected after she has left.
    accepted = office.review(office.ann, 1)
    office.admin.send(Server.people.set_disabled(own_sheet(office.ann).employee_id, true))
    return_shown(office.clerk, accepted)
    record_run(office.clerk)
    for (number, change) in [(1, "2027-02-01 new full"), (2, "2027-02-01 full gone")] {
      expect summary(office.clerk.send(Server.pay_runs.one(number)).lines[0].changes) == [change]
    }
  })
}

test "a cut-off before the last run's is refused, so a deduction goes with its late day"
    with scenarios {
  play(() => {
    office = office_with_paid_run()
    office.record(office.ann, "2026-12-01")
    for through in [on("2026-11-30"), on("2026-12-30")] {
      expect record_run(office.clerk, through) fails e and e.message.contains("December 31, 2026")
      forged = Seen.of(Stamp { ..due(office.clerk).stamp, through })
      expect office.clerk.send(Server.pay_runs.record(forged)) fails e
        and e.message.contains("December 31, 2026")
    }

    expect office.admin.send(Server.pay_runs.next(on("2026-11-30"))) fails e
      and e.kind is :forbidden
    expect office.clerk.send(Server.pay_runs.history()).size == 1
    record_run(office.clerk, on("2026-12-31"))
    expect file_rows(office.clerk, 2) == [
      "ann,ann@example.com,2026-12-01,,full,1.0",
      "ann,ann@example.com,2026-12-08,full,half,-0.5",
    ]
  })
}

test "the last cut-off is still allowed once a time zone has moved today back" with scenarios {
  play(() => {
    office = open_office()
    office.record(office.ann, "2027-02-01")
    record_run(office.clerk)
    office.record(office.ann, "2027-03-01")
    office.admin.send(Server.allowance.set_time_zone("Pacific/Pago_Pago"))
    expect record_run(office.clerk, own_sheet(office.ann).today) fails e
      and e.message.contains("March 1, 2027")

    record_run(office.clerk, each(none, some(on("2027-03-01")), some(on("2027-03-02"))))
    expect office.clerk.send(Server.pay_runs.one(2)).heading.through == on("2027-03-01")
    expect file_rows(office.clerk, 2) == ["ann,ann@example.com,2027-03-01,,full,1.0"]
  })
}

test "the latest cut-off counts, even among older runs that were recorded out of order" {
  var db = State {}
  now = on("2027-01-08").start_of_day()
  for (number, through) in [(1, on("2026-12-31")), (2, on("2026-11-30"))] {
    db.pay_runs.insert(number, PayRun { through, recorded: db.signature("pat", now) })
  }

  expect cut_off(db, now, on("2026-12-30")) fails e and e.message.contains("December 31, 2026")
}

test "a run is only recorded by a clerk, and as it now is" with scenarios {
  play(() => {
    office = open_office()
    office.record(office.ann, "2027-02-01")
    recording = Server.pay_runs.record(Seen.of(due(office.clerk).stamp))
    expect office.admin.send(recording) fails e and e.kind is :forbidden
    expect office.ann.send(recording) fails e and e.kind is :forbidden
    office.record(office.ann, "2027-02-02")
    expect office.clerk.send(recording) fails e and e.message.contains("look at it again")
    expect office.clerk.send(Server.pay_runs.next(on("9999-12-31"))).through == on("2027-03-01")
  })
}

test "a run is out of date if just a day's date, pay or employee has changed" with scenarios {
  play(() => {
    office = open_office()
    office.record(office.ann, "2027-02-01")
    recording = Server.pay_runs.record(Seen.of(due(office.clerk).stamp))
    _ = office.send_back(office.ann, 1)
    office.ann.send(Server.reports.withdraw(Seen.of(own_sheet(office.ann).reports[0])))

    changed = each("nothing", "date", "pay", "employee")
    office.record(
      if changed == "employee" { office.admin } else { office.ann },
      if changed == "date" { "2027-02-02" } else { "2027-02-01" },
    )
    if changed == "pay" {
      cut = Edit.of(Allowance { full: 3, half: 2 }, Allowance { full: 0, half: 2 })
      _ = office.admin.send(Server.allowance.correct_first(cut))
    }

    if changed == "nothing" {
      expect office.clerk.send(recording) == 1
    } else {
      expect office.clerk.send(recording) fails e and e.message.contains("look at it again")
    }
  })
}

test "of two clerks who record the same run at once, only one succeeds" with scenarios {
  play(() => {
    office = open_office()
    office.record(office.ann, "2027-02-01")
    clerks = [copy office.clerk, invited("sam", :clerk).0]
    recording = Server.pay_runs.record(Seen.of(due(office.clerk).stamp))
    simulate(only: [], () => {
      replies = tasks.map_index(2, i => clerks[i].post_call(recording))
      expect replies.count(reply => reply.status() == 200) == 1
    })

    expect office.clerk.send(Server.pay_runs.history()).size == 1
  })
}

test "each run and each decision names the clerk who made it" with scenarios {
  play(() => {
    (office, (sam, _)) = (open_office(), invited("sam", :clerk))
    office.record(office.ann, "2027-02-01")
    record_run(sam)
    expect own_sheet(office.ann).reports[0].decided?.clerk == "pat"

    return_shown(sam, office.review(office.ann, 1))
    record_run(office.clerk)
    expect own_sheet(office.ann).reports[0].decided?.clerk == "sam"
    expect sam.send(Server.pay_runs.history()).map(run => "{run.number} {run.recorded.clerk}")
      == ["2 pat", "1 sam"]
  })
}

test "a run is recorded once and whole, even if the server crashes or its disk fails"
    with scenarios {
  play(() => {
    office = open_office()
    office.record(office.ann, "2027-02-01")
    office.record(office.admin, "2027-02-01")
    same_call = office.clerk.with_header("idempotency-key", "first-run")
    recording = Server.pay_runs.record(Seen.of(due(office.clerk).stamp))
    _ = simulate(() => same_call.post_call(recording))
    expect same_call.send(recording) == 1 and due(office.clerk).lines.is_empty()
    expect office.clerk.send(Server.pay_runs.one(1)).lines.size == 2
  })
}

// ## Through the page

test "a run and a decision keep the names that they were made with" with scenarios, test_tabs {
  play(() => {
    office = office_with_paid_run()
    file = office.clerk.get("/pay-runs/1/csv").body
    office.rename("ann", "Ann Lee")
    office.rename("pat", "Sam")
    expect office.clerk.get("/pay-runs/1/csv").body == file

    desk = office.clerk.open_tab("/pay-runs/1")
    expect desk.is_visible("Up to Dec 31, 2026 · Recorded by pat on Jan 8, 2027")
    expect table_rows(desk) == ["ann | 2 | 0 | 0 | 0 | 2.0"]
    for label in ["Sheets", "Ann Lee"] { desk.click(label) }
    expect desk.is_visible("2 days · Accepted by pat on Jan 8, 2027")

    office.record(office.ann, "2027-01-04")
    record_run(office.clerk)
    expect file_rows(office.clerk, 2) == ["Ann Lee,ann@example.com,2027-01-04,,half,0.5"]
    desk.click("Pay runs")
    expect desk.texts(css(".list small")) == [
      "Up to Jan 8, 2027 · Recorded by Sam on Jan 8, 2027",
      "Up to Dec 31, 2026 · Recorded by pat on Jan 8, 2027",
    ]
  })
}

test "a clerk records a run up to a cut-off, and the next one corrects it"
    with scenarios, test_tabs {
  play(() => {
    (office, bo) = (open_office(), joined("bo"))
    office.record(office.ann, "2027-01-04 2027-01-05 2027-01-06 2027-01-07 2027-01-08 2027-01-11")
    office.record(bo, "2027-01-31 2027-02-01")
    _ = send_report(bo, "2027-02-10")
    desk = office.clerk.open_tab("/pay-runs")
    expect desk.is_visible("1 waiting report")
    desk.type("Cut off earlier", "2027-01-31")
    wait(1s)
    expect not desk.is_visible("1 waiting report")
    desk.click("Record this pay run")
    desk.set_network(each(:ok, :lost_reply(1)))
    desk.click("Record it")
    wait(45s)
    expect desk.address() == "/pay-runs/1"

    // These push two of Ann's days from full to half pay, and two from half to none.
    office.record(office.ann, "2026-12-01 2026-12-02")
    desk.click("Pay runs")
    expect table_rows(desk) == ["ann | 2 | 0 | 0 | 4 | 0.0", "bo | 1 | 0 | 0 | 0 | 1.0"]
    expect desk.texts(css(".stats dd")) == ["3", "4", "1.0"]
    desk.click("bo")
    expect desk.texts(css(".changes span")) == ["Mon, Feb 1, 2027", "New", "Full pay"]
    desk.click("Close")

    desk.click("Pay run 1")
    expect desk.is_visible("Up to Jan 31, 2027 · Recorded by pat on Mar 1, 2027")
    expect table_rows(desk) == ["ann | 3 | 2 | 1 | 0 | 4.0", "bo | 1 | 0 | 0 | 0 | 1.0"]
    expect desk.texts(css(".stats dd")) == ["7", "0", "5.0"]
  })
}

test "a clerk is told why a cut-off is too early, and can choose another"
    with scenarios, test_tabs {
  play(() => {
    office = office_with_paid_run()
    office.record(office.ann, "2026-12-01")
    desk = office.clerk.open_tab(each("/pay-runs", "/pay-runs?through=2026-12-30"))
    desk.type("Cut off earlier", "2026-11-30")
    wait(1s)
    expect desk.texts(css("main .alert")) == [
      "A pay run has already been cut off at December 31, 2026, so this one can't be cut off earlier.",
    ]
    expect desk.is_visible("Pay run 1") and not desk.is_visible("Record this pay run")

    desk.type("Cut off earlier", "2026-12-31")
    wait(1s)
    for label in ["Record this pay run", "Record it"] { desk.click(label) }
    expect desk.address() == "/pay-runs/2" and table_rows(desk) == ["ann | 1 | 0 | 0 | 1 | 0.5"]
  })
}

test "the next run follows a change, and Record is then stopped once" with scenarios, test_tabs {
  play(() => {
    office = open_office()
    office.record(office.ann, "2027-02-01")
    desk = office.clerk.open_tab("/pay-runs")
    office.rename("ann", "Bo")
    wait(5s)
    expect table_rows(desk) == ["Bo | 1 | 0 | 0 | 0 | 1.0"]
    for label in ["Record this pay run", "Record it"] { desk.click(label) }
    expect desk.has_text(css("body"), "has changed since")
    expect office.clerk.send(Server.pay_runs.history()).is_empty()
    for label in ["Record this pay run", "Record it"] { desk.click(label) }
    expect desk.address() == "/pay-runs/1"
  })
}

test "a paid day that's taken back shows as a deduction" with scenarios, test_tabs {
  play(() => {
    office = open_office()
    office.record(office.ann, "2027-02-01")
    record_run(office.clerk)
    _ = office.send_back(office.ann, 1)
    desk = office.clerk.open_tab("/pay-runs")
    expect table_rows(desk) == ["ann | 0 | 0 | 0 | 1 | -1.0"]
    desk.click("ann")
    expect desk.texts(css(".changes span")) == ["Mon, Feb 1, 2027", "Full pay", "Taken back"]
  })
}

test "with nothing accepted, there's no run to record" with scenarios, test_tabs {
  play(() => {
    clerk = open_office().clerk
    desk = clerk.open_tab("/pay-runs")
    expect desk.is_visible("There's nothing new to pay or correct.")
    expect not desk.is_visible("Record this pay run")
    expect record_run(clerk) fails e and e.message.contains("already in a pay run")
  })
}

test "an employee sees their own part of each run, with its corrections" with scenarios, test_tabs {
  play(() => {
    office = open_office()
    office.record(office.ann, "2027-02-01 2027-02-02 2027-02-03")
    office.record(office.admin, "2027-02-04")
    record_run(office.clerk)
    wait(24h)
    office.record(office.ann, "2027-01-04")
    record_run(office.clerk)
    tab = office.ann.open_tab("/")
    tab.click("In pay runs")
    expect tab.texts(css("summary"))
      == ["Pay run of Mar 2, 2027: 0.5 days' pay", "Pay run of Mar 1, 2027: 3.0 days' pay"]
    expect tab.texts(css("[open] .changes span"))
      == ["Mon, Jan 4, 2027", "New", "Full pay", "Wed, Feb 3, 2027", "Full pay", "Half pay"]
  })
}

// ## The cut-off and the question

// Ann's December 7 and January 4 have full pay, and January 5 half pay. There's no run yet.
fn office_with_three_days() -> Office {
  office = empty_office_in_january()
  office.record(office.ann, "2026-12-07 2027-01-04 2027-01-05")
  office
}

fn press_record(desk: BrowserTab) {
  button = role(:button, "Record this pay run")
  if desk.is_visible(button) and desk.is_enabled(button) { desk.click(button) }
}

fn question(desk: BrowserTab) -> List<Text> { desk.texts(css("dialog :is(h2, p)")) }

const no_undoing =
  "This can't be undone. If any of its days changes later, the next run will correct it."

test "Record doesn't use the old cut-off while the new one's figures are on their way"
    with scenarios, test_tabs {
  play(() => {
    clerk = office_with_three_days().clerk
    desk = clerk.open_tab("/pay-runs")
    desk.set_network(:late_request(1s), only: "pay_runs/next")
    desk.type("Cut off earlier", "2026-12-31")
    press_record(desk)
    wait(5s)
    if not desk.is_visible("Record it") { desk.click("Record this pay run") }
    asked = question(desk)
    desk.click("Record it")
    expect file_rows(clerk, 1) == ["ann,ann@example.com,2026-12-07,,full,1.0"]
    expect asked == [
      "Record this pay run up to Dec 31, 2026?",
      "It has 1 new day and no corrections, and comes to 1.0 days' pay. {no_undoing}",
    ]

    for label in ["Pay runs", "Record this pay run"] { desk.click(label) }
    expect question(desk) == [
      "Record this pay run up to Jan 8, 2027?",
      "It has 2 new days and no corrections, and comes to 1.5 days' pay. {no_undoing}",
    ]
    desk.click("Record it")
    expect file_rows(clerk, 2)
      == ["ann,ann@example.com,2027-01-04,,full,1.0", "ann,ann@example.com,2027-01-05,,half,0.5"]
  })
}

test "a run of one correction is named in the question, and Cancel records nothing"
    with scenarios, test_tabs {
  play(() => {
    office = empty_office_in_january()
    office.record(office.ann, "2026-12-07")
    record_run(office.clerk)
    _ = office.send_back(office.ann, 1)
    desk = office.clerk.open_tab("/pay-runs")
    desk.click("Record this pay run")
    expect question(desk) == [
      "Record this pay run up to Jan 8, 2027?",
      "It has no new days and 1 correction, and comes to -1.0 days' pay. {no_undoing}",
    ]
    desk.click("Cancel")
    expect office.clerk.send(Server.pay_runs.history()).size == 1

    for label in ["Record this pay run", "Record it"] { desk.click(label) }
    expect file_rows(office.clerk, 2) == ["ann,ann@example.com,2026-12-07,full,taken back,-1.0"]
    desk.visit("/pay-runs/3")
    expect desk.is_visible("There's no such pay run.")
  })
}

// `cut_off` is what the field then means.
table Entry | typed: Str   | cut_off: Str {
  empty     | ""           | "2027-01-08"
  december  | "2026-12-31" | "2026-12-31"
  future    | "2027-12-31" | "2027-01-08"
}

type Meanwhile = nothing | pause | late_day | taken_back

fn Meanwhile.happen(self, office: Office) {
  reports = own_sheet(office.ann).reports
  match self {
    :nothing => return
    :pause => {}
    :late_day => office.record(office.ann, "2026-11-{reports.size + 10}")
    :taken_back => if reports[0].status is :accepted { _ = office.send_back(office.ann, 1) }
  }

  wait(5s)
}

// Presses Record, and confirms if there's a question. Returns that as it first was.
fn try_to_record(
  office: Office,
  desk: BrowserTab,
  before_press: Meanwhile,
  before_answer: Meanwhile,
) -> List<Text> {
  before_press.happen(office)
  press_record(desk)
  asked = question(desk)
  before_answer.happen(office)
  if desk.is_visible("Record it") { desk.click("Record it") }
  asked
}

// What the question should have said, going by the file that payroll gets.
fn question_for(clerk: TestClient, number: Int) -> List<Text> {
  through = clerk.send(Server.pay_runs.one(number)).heading.through
  rows = file_rows(clerk, number).map(row => row.split(',').list().map(cell => Text(cell)))
  new = rows.count(row => row[3].is_empty())
  pay = rows.sum(row => payroll.DaysPay.read(row[5]) else panic("an amount"))
  counts = [
    new.with_noun("new day", "new days"),
    (rows.size - new).with_noun("correction", "corrections"),
  ].map(count => if count.starts_with("0") { "no{count[1..]}" } else { copy count })
  [
    "Record this pay run up to {zone.format("%b %-d, %Y", through.start_of_day())}?",
    "It has {counts.join(" and ")}, and comes to {pay} days' pay. {no_undoing}",
  ]
}

test "a run has the cut-off that was entered and the figures that were confirmed, whatever happens"
    with scenarios, test_tabs {
  set_time_limit(5m)
  (entry, is_slow) = (Entry.all[each(0..Entry.all.size)], each(false, true))
  (before_press, before_answer) = (Meanwhile.all[each(0..4)], Meanwhile.all[each(0..4)])
  play(() => {
    office = empty_office_in_january()
    office.record(office.ann, "2026-12-07")
    record_run(office.clerk, on("2026-12-07"))
    office.record(office.ann, "2026-12-08 2027-01-04 2027-01-05")
    desk = office.clerk.open_tab("/pay-runs?through=2026-12-20")
    if is_slow { desk.set_network(:late_request(1s), only: "pay_runs/next") }
    desk.type("Cut off earlier", entry.typed)

    // The clerk may have to look again, but then it has to work.
    var asked = try_to_record(office, desk, before_press, before_answer)
    for _ in 0..2 {
      if desk.address() != "/pay-runs/2" { asked = try_to_record(office, desk, :pause, :nothing) }
    }

    expect office.clerk.send(Server.pay_runs.one(2)).heading.through == on(entry.cut_off)
    expect asked == question_for(office.clerk, 2)
  })
}

// A test that calls this runs in Chromium, since only a real date field holds an unfinished date.
fn press_keys(desk: BrowserTab, keys: Str) {
  desk.focus("Cut off earlier")
  for key in keys.split(' ') { desk.press(key) }
}

fn expect_no_run(desk: BrowserTab, clerk: TestClient) {
  press_record(desk)
  if desk.is_visible("Record it") { desk.click("Record it") }
  expect clerk.send(Server.pay_runs.history()).is_empty()
  expect desk.is_visible(
    "That cut-off is unfinished, or isn't a real date. Correct it or empty the field to record a run."
  )
}

test "an impossible cut-off stops a run, until the field is emptied" with scenarios, test_tabs {
  set_time_limit(2m)
  play(() => {
    clerk = office_with_three_days().clerk
    desk = clerk.open_tab("/pay-runs")
    press_keys(desk, "1 1 3 1 2 0 2 6")
    expect_no_run(desk, clerk)

    press_keys(desk, "backspace left backspace left backspace")
    desk.click("Record this pay run")
    expect question(desk) == [
      "Record this pay run up to Jan 8, 2027?",
      "It has 3 new days and no corrections, and comes to 2.5 days' pay. {no_undoing}",
    ]
    desk.click("Record it")
    expect file_rows(clerk, 1).size == 3
  })
}

table Slip     | keys: Str {
  impossible   | "0 2 3 0 2 0 2 6"
  month_only   | "1 2"
  no_year      | "1 2 3 1"
  long_year    | "1 2 3 1 2 0 2 6 6"
  year_deleted | "1 2 3 1 2 0 2 6 backspace"
  day_deleted  | "1 2 3 1 2 0 2 6 left backspace"
}

test "no run is recorded while the cut-off doesn't read, whatever the clerk does next"
    with scenarios, test_tabs {
  set_time_limit(3m)
  slip = Slip.all[each(0..Slip.all.size)]
  play(() => {
    office = office_with_three_days()
    desk = office.clerk.open_tab("/pay-runs")
    press_keys(desk, slip.keys)
    expect_no_run(desk, office.clerk)
    desk.press("enter")
    expect_no_run(desk, office.clerk)
    desk.click(css("h1"))
    expect_no_run(desk, office.clerk)
    Meanwhile.late_day.happen(office)
    expect_no_run(desk, office.clerk)

    desk.type("Cut off earlier", "2026-12-31")
    wait(1s)
    for label in ["Record this pay run", "Record it"] { desk.click(label) }
    expect office.clerk.send(Server.pay_runs.one(1)).heading.through == on("2026-12-31")
  })
}

test "a key that's still held down in the cut-off stops a run too" with scenarios, test_tabs {
  set_time_limit(2m)
  play(() => {
    clerk = office_with_three_days().clerk
    desk = clerk.open_tab("/pay-runs")
    desk.focus("Cut off earlier")
    desk.key_down("1")
    expect_no_run(desk, clerk)
  })
}

test "a run can be recorded again once Back has replaced an unfinished cut-off"
    with scenarios, test_tabs {
  set_time_limit(2m)
  play(() => {
    clerk = office_with_three_days().clerk
    desk = clerk.open_tab("/pay-runs?through=2026-12-31")
    desk.click("Pay runs")
    press_keys(desk, "1 2")
    expect_no_run(desk, clerk)
    desk.back()
    wait(1s)
    expect desk.value("Cut off earlier") == "2026-12-31"
    for label in ["Record this pay run", "Record it"] { desk.click(label) }
    expect file_rows(clerk, 1) == ["ann,ann@example.com,2026-12-07,,full,1.0"]
  })
}
