// Where every employee stands, for a clerk.
import fields
import time { Date }
import server/backend { Now, User }
import ../share/balance { comebacks, comes_back }
import ../share/grading { Pay }
import ../share/sheet { Sheet }
import ./sheets
import ./state { State }

pub data Summary {
  key id: Text,
  name: Text,
  next_pay: Pay,
  full_left: Int,
  half_left: Int,
  next_back: Date?,
  days_waiting: Int,
  starts: Date?,  // This is none if they have no contract.
}

pub Summary is fields.Fields

export query summaries(user: User, db: State, now: Now) -> List<Summary> {
  sheets.all_sheets(db, user, now).map(summarize)
}

fn summarize(sheet: Sheet) -> Summary {
  days = sheet.days()
  balance = sheet.balance_after(days)
  Summary {
    id: sheet.employee_id,
    name: sheet.name,
    next_pay: balance.pay(),
    full_left: balance.full.left(),
    half_left: balance.half.left(),
    next_back: comebacks(days, sheet.entitlement, balance.date)
      .first()
      .map(group => comes_back(group.used[0])),
    days_waiting: sheet.dates_with(:waiting).size,
    starts: sheet.entitlement.contract?.starts,
  }
}
