import tasks
import ./absence { on }
import ./balance { comebacks, outlook }
import ./grading { allowing }
import ./payroll

// This history is far longer than a real one, so that work that grows with its square can't pass.
test "the work on a sheet grows only in step with its history" {
  dates = on("1927-03-01").through(on("2027-02-28"))
  report = Report { number: 1, dates, sent_at: Clock.now(), status: :accepted, decided: none }
  sheet = Sheet {
    employee_id: "ann",
    name: "Ann",
    today: on("2027-03-01"),
    entitlement: allowing(130, 130),
    reports: [report],
    payments: [],
  }

  tasks.isolated(limits: tasks.Limits { cpu: :total(1s) }, () => {
    days = sheet.days()
    expect sheet.if_added([sheet.today]).size == 1
    expect sheet.if_removed([on("2027-02-28")]).size == 1
    expect comebacks(days, sheet.entitlement, sheet.today).sum(group => group.used.size) == 259
    expect outlook(days, sheet.entitlement, sheet.today).size == 260

    sent = payroll.outstanding([], days, sheet.today)
    expect payroll.outstanding(sent, days, sheet.today).is_empty()
  })
}
