// A pay run's totals, and its table of employees.
import fields
import extra/data_table { column }
import widgets/dialog { Dialog }
import ../../share/changes { Change, count_new }
import ../../share/payroll { DaysPay, amount }
import ../../src/pay_runs { Line }
import ./effects { ChangeList }

data Tally { full: Int, half: Int, unpaid: Int, corrections: Int, owed: DaysPay }
data LineRow { employee_id: Text, name: Text, tally: Tally }

Tally is fields.Fields
LineRow is fields.Fields

fn Tally.new(changes: [Change]) -> Tally {
  Tally {
    full: count_new(changes, :full),
    half: count_new(changes, :half),
    unpaid: count_new(changes, :unpaid),
    corrections: changes.count(change => change.from is not none),
    owed: changes.sum(amount),
  }
}

fn Tally.new_days(self) -> Int { @full + @half + @unpaid }

fn total_of(lines: [Line]) -> Tally { Tally(lines.flat_map(line => copy line.changes)) }

pub fn totals_text(lines: [Line]) -> Text {
  total = total_of(lines)
  (days, corrections) =
    (counted(total.new_days(), "new day"), counted(total.corrections, "correction"))
  "It has {days} and {corrections}, and comes to {total.owed} days' pay."
}

fn counted(count: Int, noun: Str) -> Text {
  if count == 0 { "no {noun}s" } else { count.with_noun(noun, "{noun}s") }
}

pub view PayLines(lines: [Line]) {
  live total = total_of(lines)
  live rows = lines.map(line => LineRow {
    employee_id: line.employee_id,
    name: line.name,
    tally: Tally(line.changes),
  })

  live columns = [
    column("name", "Employee"),
    column("tally.full", "Full pay"),
    column("tally.half", "Half pay"),
    column("tally.unpaid", "No pay"),
    column("tally.corrections", "Corrections"),
    column("tally.owed", "Days' pay"),
  ]
  live table = data_table.table(@rows, row => row.employee_id, @columns, default_sort: "name")
  var open_id: Text? = none

  <dl class="stats">
    <div><dt>"New sick days"</dt><dd>"{@total.new_days()}"</dd></div>
    <div><dt>"Corrections to earlier runs"</dt><dd>"{@total.corrections}"</dd></div>
    <div><dt>"Days' pay in all"</dt><dd>"{@total.owed}"</dd></div>
  </dl>
  <data_table.Table table={@table} label="Sick pay by employee">
    view cell(row, field) {
      match field {
        "name" => <button class="link" on.click={@open_id = row.employee_id}>{row.name}</button>
        "tally.owed" => <b class.danger={row.tally.owed < 0}>"{row.tally.owed}"</b>
        else => "{@table.cell_text(row, field)}"
      }
    }
  </data_table.Table>
  if @table.page_count > 1 { <data_table.Footer table={@table}/> }
  <p class="muted">
    "Days' pay counts a half-pay day as 0.5, and includes the corrections. Choose a name to see the dates."
  </p>
  if lines.first_where(line => @open_id == line.employee_id) is some(open) {
    <Dialog aria-label="An employee's days" on.close={@open_id = none}>
      <h2>"{open.name}'s days"</h2>
      <ChangeList changes={open.changes}/>
      <footer><button on.click={@open_id = none}>"Close"</button></footer>
    </Dialog>
  }
}
