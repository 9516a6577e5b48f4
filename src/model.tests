// Plays generated histories on the real server and on a plain model, which is written from NOTES.md
// and shares none of the app's logic. The proofs would pass a server that refused everything, so
// this also expects just the right calls to be refused.
import calls { Seen }
import time { Date }
import server/scenarios { TestClient, kill, start, wait }
import ../share/absence { Reason, on }
import ../share/changes { Change }
import ../share/contract { Contract, LaterWeek, Week }
import ../share/grading { Day, Pay }
import ../share/policy { Allowance, Amendment, Step }
import ./allowance
import ./contracts
import ./main { play }
import ./office { Office, open_office, own_sheet }
import ./pay_runs { RecordedRun }
import ./reports
import ./review
import ./routine_reports
import ./team

table Zone | title: Str           | hours_ahead: Int {
  utc      | "UTC"                | 0
  east     | "Pacific/Kiritimati" | 14
  west     | "Pacific/Pago_Pago"  | -11
}

// These are around a scene's first day and a year before it, so that they often meet. With no leap
// day between them, a year is 365 days.
fn calendar() -> List<Date> {
  on("2026-02-28").through(on("2026-03-03")) + on("2027-02-26").through(on("2027-03-03"))
}

// With these start dates, each step is reached on or near one of those days.
table Start   | date: Str {
  veteran     | "2020-01-01"
  month_end   | "2025-08-31"
  first_day   | "2026-02-28"
  third_day   | "2026-03-02"
  no_such_day | "2026-08-29"
  newcomer    | "2027-03-02"
}

const first_allowance = Allowance {
  full: 3,
  half: 2,
  steps: [Step { months: 12, full: 4, half: 0 }, Step { months: 6, full: 1, half: 3 }],
}

type Rota = two_weekdays | weekdays | one_shift | seven_shifts

table week_of(rota: Rota) -> Week {
  :two_weekdays => :weekdays([6, 1])
  :weekdays     => :weekdays([1, 2, 3, 4, 5])
  :one_shift    => :shifts(1)
  :seven_shifts => :shifts(7)
}

type DateIndex = Int where 0 <= it < 10
type Two = Int where 0 <= it <= 1
type Few = Int where 0 <= it <= 3

type Account = ann | admin | pat

type Action =
  | report(Two, DateIndex, Few, is_accepted: Bool)
  | accept(Two)
  | accept_routine
  | send_back(Two, Reason)
  | correct(Two, DateIndex, Few)
  | withdraw(Two)
  | pay_run(DateIndex)
  | employ(Two, Start, Rota, later: (DateIndex, Rota)?, also: (DateIndex, Rota)?)
  | schedule(Few, full: Few, half: Few, stepped: Few?)
  | cancel
  | move_to(Zone)
  | rename(Account, Few)
  | wait_half_a_day
  | restart

type Actions = List<Action> where 8 <= it.size <= 24

type Stage = waiting | accepted | returned
data Filed { dates: List<Date>, stage: Stage, signer: Text? = none }

data Employee {
  client: TestClient,
  filed: List<Filed> = [],
  paid: Map<Date, Pay> = Map(),
  returned: Map<Date, Reason> = Map(),  // every day that has ever been, with its latest reason
  versions: List<(Contract, Text)> = [],
}

data Record { run: RecordedRun, file: Text }

data Model {
  office: Office,
  employees: List<Employee>,
  names: List<Text> = ["ann", "Admin", "pat"],  // by Account
  records: List<Record> = [],                   // each run, as it was first shown
  cut_offs: List<Date> = [],
  amendments: List<Amendment> = [],
  zone: Zone = :utc,
  latest_begun: Date,
}

// Ann and the admin are the two employees, and neither has a contract or a report yet.
fn Model.new() -> Model {
  office = open_office(first_allowance)
  employees = [office.ann, office.admin].map(client => Employee { client })
  Model { office, employees, latest_begun: on("2027-03-01") }
}

test "the server agrees with a plain model, whatever happens" (actions: Actions) with scenarios {
  set_time_limit(2m)
  play(() => {
    var model = Model()
    for action in actions {
      model.perform(action)
      model.latest_begun = max(model.latest_begun, model.today())
      for who in 0..2 { model.compare_sheet(who) }
      model.compare_records()
    }

    model.pay_run(on("2028-01-01"))
  })
}

// The histories above seldom leave one employee with several reports waiting.
type Backlog = List<(DateIndex, Two, Bool)> where 4 <= it.size <= 10

test "the server agrees with the model on a backlog of reports" (backlog: Backlog, rota: Rota)
    with scenarios {
  set_time_limit(2m)
  play(() => {
    var model = Model()
    model.perform(:employ(1, :veteran, rota, later: none, also: none))
    for (first, more, is_accepted) in backlog {
      for who in 0..2 {
        model.perform(:report(who, first, more, is_accepted: is_accepted))
      }
    }

    model.accept_routine()
    for who in 0..2 { model.compare_sheet(who) }
    model.pay_run(on("2028-01-01"))
  })
}

// Nor do they often bring a returned day back. Here each report is returned, and then meets a fate.
type Fate = stands | sent_again | moved(DateIndex) | withdrawn | accepted_anyway

type Returns = List<(Two, DateIndex, Two, Reason, Fate)> where 4 <= it.size <= 10

test "the server agrees with the model on days that have been returned" (returns: Returns)
    with scenarios {
  set_time_limit(2m)
  play(() => {
    var model = Model()
    for (who, first, more, reason, fate) in returns {
      model.perform(:report(who, first, more, is_accepted: false))
      model.perform(:send_back(who, reason))
      match fate {
        :stands => {}
        :sent_again => model.perform(:correct(who, first, more))
        :moved(to) => model.perform(:correct(who, to, more))
        :withdrawn => model.perform(:withdraw(who))
        :accepted_anyway => model.perform(:accept(who))
      }

      model.compare_sheet(who)
    }

    model.perform(:restart)
    for who in 0..2 {
      for date in calendar() { model.report(who, [date]) }
    }

    model.accept_routine()
    for who in 0..2 { model.compare_sheet(who) }
  })
}

fn Model.perform(edit self, action: Action) {
  match action {
    :report(who, first, more, is_accepted) => {
      @report(who, days_from(first, more))
      if is_accepted { @decide(who, :accepted) }
    }
    :accept(who) => @decide(who, :accepted)
    :accept_routine => @accept_routine()
    :send_back(who, reason) => @decide(who, :returned, reason: reason)
    :correct(who, first, more) => @correct(who, days_from(first, more))
    :withdraw(who) => @withdraw(who)
    :pay_run(through) => @pay_run(calendar()[through])
    :employ(who, starts, rota, later, also) => {
      var contract = Contract { starts: on(starts.date), week: week_of(rota) }
      for (at, next) in [later, also].filter_map(it => it) {
        if calendar()[at] > contract.starts
            and contract.later.all(it => it.starts != calendar()[at]) {
          contract.later.push(LaterWeek { starts: calendar()[at], week: week_of(next) })
        }
      }

      @employ(who, contract)
    }
    :schedule(later, full, half, stepped) => {
      var allowed = Allowance { full, half }
      if stepped is some(days) {
        allowed.steps.push(Step { months: 18, full: days, half: full })
      }

      @schedule(calendar()[6 + later], allowed)
    }
    :cancel => @cancel()
    :move_to(zone) => {
      @office.admin.send(Server.allowance.set_time_zone(zone.title))
      @zone = zone
    }
    :rename(account, number) => {
      @names[Int(account)] = "Name {number}"
      @office.rename(account.name, @names[Int(account)])
    }
    :wait_half_a_day => wait(12h)
    :restart => {
      kill()
      start([])
    }
  }
}

fn days_from(first: DateIndex, more: Few) -> List<Date> {
  calendar()[first..min(10, first + more + 1)]
}

fn Model.today(self) -> Date { time.date(Clock.now() + 1h * @zone.hours_ahead) }

fn Model.clerk_name(self) -> Text { @names[Int(Account.pat)] }

fn Model.contract(self, who: Int) -> Contract? {
  @employees[who].versions.last().map(it => copy it.0)
}

fn week_in(contract: Contract, date: Date) -> Week {
  begun = contract.later.filter(later => later.starts <= date).sorted_by(later => later.starts)
  begun.last()?.week else contract.week
}

fn reached_on(starts: Date, months: Int) -> Date {
  date = starts.plus_months(months) else panic("in range")
  if date.day == starts.day { date } else { date.plus_days(1) else panic("in range") }
}

fn Model.allowance_on(self, who: Int, date: Date) -> (Int, Int) {
  started = @amendments.filter(amendment => amendment.starts <= date)
  in_force = started.max_by(amendment => amendment.starts)?.allowance else first_allowance
  var full: Int = in_force.full, half: Int = in_force.half
  contract = @contract(who) else return (full, half)
  for step in in_force.steps.sorted_by(it => it.months) {
    if reached_on(contract.starts, step.months) <= date { (full, half) = (step.full, step.half) }
  }

  days: Int = match week_in(contract, date) {
    :weekdays(chosen) => chosen.size
    :shifts(count) => count
  }

  ((full * days).ceil_div(5), (half * days).ceil_div(5))
}

// The full-pay and half-pay days that are left on `date`, after these earlier ones.
fn Model.left_on(self, who: Int, earlier: Map<Date, Pay>, date: Date) -> (Int, Int) {
  (full, half) = @allowance_on(who, date)
  var left: List<Int> = [full, half, 0]
  for used, pay in earlier {
    if time.days_between(used, date) < 365 { left[Int(pay)] -= 1 }
  }

  (max(0, left[0]), max(0, left[1]))
}

fn Model.owed(self, who: Int) -> Map<Date, Pay> {
  var owed = Map<Date, Pay>()
  for date in calendar() {
    if @employees[who].filed.any(filed => filed.stage is :accepted and filed.dates.has(date)) {
      (full, half) = @left_on(who, owed, date)
      owed[date] = if full > 0 { :full } else if half > 0 { :half } else { :unpaid }
    }
  }

  owed
}

fn differences(before: Map<Date, Pay>, after: Map<Date, Pay>) -> List<Change> {
  calendar()
    .map(date => Change { date, from: before.get(date), to: after.get(date) })
    .filter(change => change.from != change.to)
}

fn status_if(is_valid: Bool) -> Int {
  if is_valid { 200 } else { 400 }
}

fn Model.may_report(self, who: Int, dates: [Date], own: [Date] = []) -> Bool {
  dates.all(date => {
    date <= @today()
      and date >= (@contract(who)?.starts else date)
      and (own.has(date) or not @employees[who].filed.any(filed => filed.dates.has(date)))
  })
}

// Corrects the newest report that isn't accepted.
fn Model.correct(edit self, who: Int, dates: [Date]) {
  at = @employees[who].filed.find_last_where(filed => filed.stage != :accepted) else return
  is_valid = @may_report(who, dates, own: @employees[who].filed[at].dates)
  edit employee = @employees[who]
  correcting = Server.reports.correct(Seen.of(own_sheet(employee.client).reports[at]), dates)
  expect employee.client.post_call(correcting).status() == status_if(is_valid)
  if is_valid { employee.filed[at] = Filed { dates, stage: :waiting } }
}

fn Model.report(edit self, who: Int, dates: [Date]) {
  is_valid = @may_report(who, dates)
  expect @employees[who].client.post_call(Server.reports.send(dates)).status()
    == status_if(is_valid)
  if is_valid { @employees[who].filed.push(Filed { dates, stage: :waiting }) }
}

// Decides the newest report that can be given this decision.
fn Model.decide(edit self, who: Int, stage: Stage, reason: Reason = :at_work) {
  at = @employees[who].filed.find_last_where(filed => filed.stage != stage) else return
  client = @employees[who].client
  seen = Seen.of(@office.review(client, own_sheet(client).reports[at].number))
  @office.clerk.send(
    if stage is :accepted {
      Server.review.accept(seen)
    } else {
      Server.review.send_back(seen, reason)
    }
  )

  // A waiting report is shown with what accepting it would change, even if it's then returned.
  before = @owed(who)
  was_accepted = @employees[who].filed[at].stage is :accepted
  @employees[who].filed[at].stage = if was_accepted { :returned } else { :accepted }
  expect seen.value.changes == differences(before, @owed(who))
  expect seen.value.with_payroll == @paid_regrades(who, before)
  expect seen.value.outside_week == @outside_week(who, at)

  @employees[who].filed[at].stage = stage
  @employees[who].filed[at].signer = @clerk_name()
  if stage is :returned {
    for date in seen.value.report.dates { @employees[who].returned[date] = reason }
  }
}

fn Model.outside_week(self, who: Int, at: Int) -> List<Date> {
  @employees[who].filed[at].dates.filter(date => {
    @contract(who) is some(contract)
      and week_in(contract, date) is :weekdays(days)
      and not days.has(date.weekday())
  })
}

fn Model.is_routine(self, who: Int, at: Int) -> Bool {
  var tried = copy self
  tried.employees[who].filed[at].stage = :accepted
  @employees[who].filed[at].stage is :waiting
    and @outside_week(who, at).is_empty()
    and not @employees[who].filed[at].dates.any(date => @employees[who].returned.has(date))
    and differences(@owed(who), tried.owed(who)).all(change => change.from is none)
}

// Goes down the reports that are routine now, and accepts each that still is when its turn comes.
fn Model.accept_routine(edit self) {
  shown = @office.clerk.send(Server.routine_reports.list())
  expect shown.reports == shown.reports.sorted_by(it => it.report.dates[0])
  var count = 0
  for who in 0..2 {
    (start, filed) = (copy self, copy @employees[who].filed)
    var due = List<List<Change>>()
    for date in calendar() {
      at = filed.find_where(it => it.dates[0] == date) else continue
      if not start.is_routine(who, at) or not @is_routine(who, at) { continue }
      before = @owed(who)
      @employees[who].filed[at].stage = :accepted
      @employees[who].filed[at].signer = @clerk_name()
      due.push(differences(before, @owed(who)))
    }

    id = own_sheet(@employees[who].client).employee_id
    expect shown.reports.filter(it => it.employee_id == id).map(it => copy it.changes) == due
    count += due.size
  }

  expect @office.clerk.send(Server.routine_reports.count()) == count
  expect @office.clerk.send(Server.routine_reports.accept(Seen.of(shown.digest))) == count
}

// The days that payroll has, and that are now owed something other than they were.
fn Model.paid_regrades(self, who: Int, before: Map<Date, Pay>) -> List<Date> {
  @owed(who)
    .map((date, pay) => Day { date, pay })
    .filter(
      day => @employees[who].paid.has(day.date) and (before.get(day.date) else day.pay) != day.pay
    )
    .map(day => day.date)
}

fn Model.employ(edit self, who: Int, contract: Contract) {
  previewing = Server.contracts.preview(own_sheet(@employees[who].client).employee_id, contract)
  if @employees[who].filed.any(filed => filed.dates.any(date => date < contract.starts)) {
    expect @office.clerk.post_call(previewing).status() == 400
    return
  }

  (before, shown) = (@owed(who), @office.clerk.send(previewing))
  @office.clerk.send(Server.contracts.save(Seen.of(shown)))
  @employees[who].versions.push((contract, @clerk_name()))
  expect shown.changes == differences(before, @owed(who))
  expect shown.with_payroll == @paid_regrades(who, before)
}

fn Model.withdraw(edit self, who: Int) {
  edit employee = @employees[who]
  is_valid = (employee.filed.first() else return).stage != :accepted
  withdrawing = Server.reports.withdraw(Seen.of(own_sheet(employee.client).reports[0]))
  expect employee.client.post_call(withdrawing).status() == status_if(is_valid)
  if is_valid { employee.filed.remove(0) }
}

fn Model.schedule(edit self, starts: Date, allowed: Allowance) {
  is_valid = starts > @latest_begun and @amendments.all(amendment => amendment.starts != starts)
  expect @office.admin.post_call(Server.allowance.schedule(starts, allowed)).status()
    == status_if(is_valid)
  if is_valid { @amendments.push(Amendment { starts, allowance: allowed }) }
}

fn Model.cancel(edit self) {
  oldest = @amendments.first() else return
  is_valid = oldest.starts > @latest_begun
  expect @office.admin.post_call(Server.allowance.cancel(Seen.of(oldest))).status()
    == status_if(is_valid)
  if is_valid { @amendments.remove(0) }
}

fn Model.pay_run(edit self, wanted: Date) {
  clerk = @office.clerk
  latest = @cut_offs.max()
  if latest is some(date) and wanted < date {
    expect clerk.post_call(Server.pay_runs.next(wanted)).status() == 400
    return
  }

  through = min(wanted, max(@today(), latest else @today()))
  var due = Map<Text, List<Change>>()
  for who in 0..2 {
    var owed = @owed(who)
    owed.retain((date, _) => date <= through or @employees[who].paid.has(date))
    changed = differences(@employees[who].paid, owed)
    if not changed.is_empty() { due[own_sheet(@employees[who].client).employee_id] = changed }
    @employees[who].paid = owed
  }

  shown = clerk.send(Server.pay_runs.next(wanted))
  expect shown.through == through
  expect Map.of(shown.lines, line => (copy line.employee_id, copy line.changes)) == due
  if due.is_empty() { return }
  number = clerk.send(Server.pay_runs.record(Seen.of(shown.stamp)))
  record = @fetch_record(number)
  expect record.run.lines == shown.lines and record.run.heading.recorded.clerk == @clerk_name()
  @records.push(record)
  @cut_offs.push(through)
}

fn Model.fetch_record(self, number: Int) -> Record {
  Record {
    run: @office.clerk.send(Server.pay_runs.one(number)),
    file: @office.clerk.get("/pay-runs/{number}/csv").body,
  }
}

// Nothing that's done later changes a run's screen, its file or its line in the list.
fn Model.compare_records(self) {
  for i, record in @records { expect @fetch_record(i + 1) == record }
  expect @office.clerk.send(Server.pay_runs.history())
    == @records.map(record => copy record.run.heading).reversed()
}

fn Model.compare_sheet(self, who: Int) {
  (sheet, owed) = (own_sheet(@employees[who].client), @owed(who))
  expect sheet.today == @today() and sheet.name == @names[who]
  expect sheet.reports.map(report => copy report.decided?.clerk)
    == @employees[who].filed.map(filed => copy filed.signer)
  for report in sheet.reports {
    if report.status is :returned(_) { continue }  // Its own reason is the latest.
    var returned = copy @employees[who].returned
    returned.retain((date, _) => report.dates.has(date))
    expect report.returned_before == returned
  }

  expect sheet.days() == owed.map((date, pay) => Day { date, pay })

  next_day = max(@today(), owed.keys().max()?.plus_days(1) else @today())
  row = @office.clerk.send(Server.team.summaries()).first_where(it => it.id == sheet.employee_id)
  expect row.map(it => (it.full_left, it.half_left)) == @left_on(who, owed, next_day)
  expect row?.starts == @contract(who)?.starts
  expect sheet.versions.map(it => (copy it.contract, copy it.signed.clerk))
    == @employees[who].versions

  // The last step of all is reached within two years.
  now = @allowance_on(who, @today())
  expect sheet.entitlement.next_change(@today())
    == @today().through(on("2028-09-03")).first_where(date => @allowance_on(who, date) != now)
}
