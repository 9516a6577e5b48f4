// Every accepted day, as a calendar or as a table.
import fields
import locale
import time { Date }
import extra/data_table { column }
import widgets/tabs
import ../../share/balance { balance_on, comes_back }
import ../../share/grading { Day, Pay }
import ../../share/payroll { amount }
import ../../share/entitlement { Entitlement }
import ../../share/sheet { Payment, Sheet }
import ./badges { PayBadge }
import ./effects { ChangeList }
import ./wording { with_weekday }
import ./year_grid { YearGrid }

table Display | title: Str {
  calendar    | "Calendar"
  list        | "Day by day"
  payments    | "In pay runs"
}

pub view SickDays(sheet: Sheet) {
  var display = Display.calendar

  <section>
    <h2>"Sick days"</h2>
    <tabs.Tabs
      id="sick-days"
      aria-label="Sick days"
      items={Display.all}
      selected={@display}
      on.select={@display = value}
    >
      view label(tab) { {tab.title} }
    </tabs.Tabs>
    <tabs.Panel id="sick-days">
      match @display {
        :calendar => <YearGrid sheet={sheet}/>
        :list => <DayTable days={sheet.days()} entitlement={sheet.entitlement}/>
        :payments => <Payments payments={sheet.payments}/>
      }
    </tabs.Panel>
  </section>
}

data DayRow { date: Date, pay: Pay, full_used: Text, half_used: Text, back_on: Date? }

DayRow is fields.Fields

fn DayRow.new(day: Day, days: [Day], entitlement: Entitlement) -> DayRow {
  before = balance_on(days, entitlement, day.date)
  DayRow {
    date: day.date,
    pay: day.pay,
    full_used: "{before.full.used} of {before.full.allowed}",
    half_used: "{before.half.used} of {before.half.allowed}",
    back_on: if day.pay is :unpaid { none } else { comes_back(day.date) },
  }
}

view DayTable(days: [Day], entitlement: Entitlement) {
  live columns = [
    column("date", "Date"),
    column("pay", "Pay"),
    column("full_used", "Full pay used", sortable: false),
    column("half_used", "Half pay used", sortable: false),
    column("back_on", "Stops counting"),
  ]
  live rows = days.map(day => DayRow(day, days, entitlement))
  live table = data_table.table(@rows, row => "{row.date}", @columns, default_sort: "-date")

  <p class="muted">"Each row has what was already used in the year before that day."</p>
  <data_table.Table
    table={@table}
    label="Accepted sick days"
    empty="No sick days have been accepted."
  >
    view cell(row, field) {
      match field {
        "date" => "{with_weekday(row.date)}"
        "pay" => <PayBadge pay={row.pay}/>
        "back_on" => if row.back_on is some(date) {
          "{locale.date(date)}"
        } else {
          <span class="muted">"Nothing used"</span>
        }
        else => "{@table.cell_text(row, field)}"
      }
    }
  </data_table.Table>
  if @table.page_count > 1 { <data_table.Footer table={@table}/> }
}

view Payments(payments: [Payment]) {
  if payments.is_empty() {
    <p class="empty">"No sick days have been in a pay run yet."</p>
  }
  for i, payment in payments.reversed() key i {
    <details class="payment" open={i == 0}>
      <summary>
        "Pay run of {locale.moment_date(payment.at)}: {payment.changes.sum(amount)} days' pay"
      </summary>
      <ChangeList changes={payment.changes}/>
    </details>
  }
}
