// The employer's allowance and time zone. Everyone may read them, and an admin sets them.
import calls { Edit, Seen }
import time { Date }
import tzdata
import server/backend { Now, User }
import ../share/policy { Allowance, Amendment, Policy }
import ./access
import ./state { SavedAllowance, State }

pub data Terms {
  policy: Policy?,
  today: Date,
  latest_begun: Date,
  time_zone: Text,
  is_first_correctable: Bool,
}

export query terms(_user: User, db: State, now: Now) -> Terms {
  Terms {
    policy: db.policy(),
    today: db.today(now),
    latest_begun: db.latest_begun(now),
    time_zone: db.time_zone,
    is_first_correctable: db.first_allowance?.is_correctable(now) else false,
  }
}

export mutation set_first(user: User, edit db: State, now: Now, allowance: Allowance) {
  access.permit(user, :set_policy)
  if db.first_allowance is not none { fail calls.invalid("The allowance has already been set.") }
  db.first_allowance = SavedAllowance { allowance, set_at: now }
}

export mutation correct_first(
  user: User,
  edit db: State,
  now: Now,
  change: Edit<Allowance>,
) -> Allowance {
  access.permit(user, :set_policy)
  first = db.first_allowance else fail not_set()
  if not first.is_correctable(now) {
    fail calls.invalid("It's too late to correct that allowance. Schedule a change instead.")
  }

  allowance = change.over(first.allowance)
  db.first_allowance = SavedAllowance { allowance, set_at: first.set_at }
  allowance
}

export mutation schedule(user: User, edit db: State, now: Now, starts: Date, allowance: Allowance) {
  access.permit(user, :set_policy)
  if db.first_allowance is none { fail not_set() }
  if starts <= db.today(now) {
    fail calls.invalid("Choose tomorrow or a later day.", field: "starts")
  }

  if starts <= db.latest_begun(now) {
    fail calls.invalid(
      "That day had already begun before the time zone changed. Choose a later one.",
      field: "starts",
    )
  }

  if db.amendments.has(starts) {
    fail calls.invalid("A change already starts on that day. Cancel it first.", field: "starts")
  }

  db.amendments.insert(starts, SavedAllowance { allowance, set_at: now })
}

export mutation cancel(user: User, edit db: State, now: Now, seen: Seen<Amendment>) {
  access.permit(user, :set_policy)
  starts = seen.value.starts
  allowance = db.amendments.get(starts)?.allowance else return
  if starts <= db.latest_begun(now) { fail calls.invalid("That change has already started.") }
  seen.check_unchanged(Amendment { starts, allowance })
  db.amendments.remove(starts)
}

export mutation set_time_zone(user: User, edit db: State, now: Now, name: Text) {
  access.permit(user, :set_policy)
  if tzdata.load(name) is none {
    fail calls.invalid("The server doesn't know that time zone.")
  }

  db.begun_before_move = db.latest_begun(now)
  db.time_zone = name
}

pub fn not_set() -> calls.CallError { calls.invalid("An admin hasn't set the allowance yet.") }
