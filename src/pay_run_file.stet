// A recorded pay run as a spreadsheet, with a row for each day.
import calls
import csv
import error
import server/backend { Staff, User }
import server/http { Request }
import server/sheets
import server/verbs { Verbs }
import ../share/payroll { amount }
import ./pay_runs
import ./state { database }

pub fn add_route(edit router: backend.Router) { router.read("GET /pay-runs/:number/csv", download) }

fn download(staff: Staff, request: Request, number: Int) -> http.Response {
  run = database.read(
    request,
    db => pay_runs.recorded_run(User.of_staff(staff), db, number),
  ) catch calls.CallError(refusal) {
    fail if refusal.kind is :forbidden {
      error.forbidden(code: "not_a_clerk")
    } else {
      error.not_found()
    }
  }

  var file = csv.Writer.for_people(',', [:words, :words])
  file.write_row(["Employee", "Email", "Date", "Was", "Now", "Days' pay"])
  for line in run.lines {
    email =
      database.members().get(line.employee_id)?.name else panic("an employee keeps their account")
    for change in line.changes {
      (was, now) = (change.from?.name else "", change.to?.name else "taken back")
      file.write_row([line.name, email, "{change.date}", was, now, "{amount(change)}"])
    }
  }

  sheets.download("pay-run-{number}.csv", file)
}
