// One employee's sheet, as the server sends it. No grade is saved, so none can go out of date.
import time { Date }
import ./absence { Dates, Status }
import ./grading { Day, grade }
import ./policy { Policy }

pub data Signed { clerk: Text, at: Moment }

pub data Report { key number: Int, dates: Dates, sent_at: Moment, status: Status, decided: Signed? }

pub data Sheet { employee_id: Text, name: Text, today: Date, policy: Policy, reports: List<Report> }

pub fn Sheet.dates_with(self, status: Status) -> List<Date> {
  @reports.filter(report => report.status == status).flat_map(report => copy report.dates)
}

// The accepted days, with their pay.
pub fn Sheet.days(self) -> List<Day> { grade(@dates_with(:accepted), @policy) }
