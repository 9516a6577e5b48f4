// How the rules read the tables. These don't share the code that the mutations read by, so that one
// slip can't fool both.
part of state

// This reads anyone's row, so a claim in main.stet lets only the rules use it.
fn inside<T: Copy + Owned>(row: Private<T>?) -> T? {
  stored = try row
  stored.read(private_rows.read_as(stored.owner))
}

fn State.entitlement(self, employee_id: Str) -> Entitlement? {
  Entitlement { policy: try @policy(), contract: @contract_of(employee_id) }
}

fn State.contract_of(self, employee_id: Str) -> Contract? {
  inside(@contracts.all().under(employee_id).reversed().limit(1).values().first())?.contract
}

fn State.accepted_dates(self, employee_id: Str) -> List<Date> {
  var dates = List<Date>()
  for row in @reports.all().under(employee_id) {
    if inside(some(row.value())) is some(report) and report.status is :accepted {
      dates.extend(report.dates)
    }
  }

  dates
}

// The pay that payroll has for each day. This is none if a change repeats that pay, or doesn't
// start from it.
fn State.paid_days(self, employee_id: Str) -> Map<Date, Pay>? {
  var paid = Map<Date, Pay>()
  for row in @pay_lines.all().under(employee_id) {
    line = inside(some(row.value())) else continue
    for change in line.changes {
      if change.from == change.to or change.from != paid.swap_remove(change.date) { return none }
      if change.to is some(pay) { paid[change.date] = pay }
    }
  }

  paid
}
