// What the server saves, and the rules that it follows. Rows are held in memory, and each change is
// synced to a log on disk before the reply is sent.
import time { Date }
import tzdata
import server/members
import server/private_rows { Private }
import server/saved_state
import server/store
import ../share/absence { Dates }
import ../share/policy { Allowance, Amendment, Policy }
import ./roles { Role }

// A form shows the message that follows each `where`.
pub type UserName = Text
  where not it.is_blank() and it.char_count() <= 100, "Enter a name of up to 100 characters."

pub data Report { dates: Dates, sent_at: Moment }

pub data SavedAllowance { allowance: Allowance, set_at: Moment }

// The first allowance covers the past too, so a slip in it could otherwise never be put right.
pub fn SavedAllowance.is_correctable(self, now: Moment) -> Bool { now < @set_at + 24h * 30 }

pub type State {
  // By user id. Show these to others, and not email addresses.
  pub names: store.Table<Text, UserName> = store.Table(),

  // By employee and number. Each employee's reports are numbered apart, so that a number says
  // nothing about anyone else's.
  pub reports: store.Table<(Text, Int), Private<Report>> = store.Table(),

  pub first_allowance: SavedAllowance? = none,
  pub amendments: store.Table<Date, SavedAllowance> = store.Table(),  // by the day that each starts
  pub time_zone: Text = "UTC",
}

pub State is store.Tables

// This is none until an admin has set the first allowance.
pub fn State.policy(self) -> Policy? {
  Policy {
    first: (try @first_allowance).allowance,
    amendments: @amendments.all()
      .map(row => Amendment { starts: row.key(), allowance: row.value().allowance }),
  }
}

pub fn State.today(self, now: Moment) -> Date { date_in(@time_zone, now) }

fn date_in(time_zone: Str, now: Moment) -> Date {
  tzdata.load(time_zone)?.to_local(now).date else panic("only a known time zone is saved")
}

pub const database = saved_state.Database<State>.new()

// Users sign in with an email address that they've shown is theirs. Their session is in a cookie.
pub const store_options: saved_state.Options = saved_state.Options {
  members: members.Options {
    token_transport: :cookie,
    names: :confirmed_emails,
    // So that an admin who leaves can be removed by another. Any admin can then demote or disable
    // the rest, so say that in your README.
    top_role: Role.admin.rank(),
  },
}

pub State is saved_state.Stored {
  keeps_members = true
  keeps_jobs = true
  staff_role = Role.clerk.rank()  // The lowest rank for an export that takes `Staff`.

  // This runs after every change, whichever mutation, job or sign-up made it. If a rule is broken,
  // nothing is saved. To add a rule, copy one of these, and test it in state.tests.
  fn rules(before: State, after: State, edit tx: saved_state.Tx) {
    // A new table won't compile until it's listed here. Give it a rule, or write `name: _`.
    State { names, reports, first_allowance, amendments, time_zone } = after

    only_own_name = names.all_changes(before.names, (member_id, _, _) => member_id == tx.user_id)
    tx.guard_rule(
      "only staff can set someone else's name",
      only_own_name or tx.role >= Role.clerk.rank(),
    )

    only_own = reports.all_changes(before.reports, (key, _, _) => key.0 == tx.user_id)
    tx.guard_rule("only the employee says which days they missed", only_own)

    are_terms_unchanged = first_allowance == before.first_allowance
      and time_zone == before.time_zone
      and amendments.all_changes(before.amendments, (_, _, _) => false)
    kept_terms = tx.keeps_rule(
      "only an admin sets the terms",
      are_terms_unchanged or tx.role == Role.admin.rank(),
    )
    proved require kept_terms

    are_ahead =
      amendments.all_changes(before.amendments, (starts, _, _) => starts > before.today(tx.now))
    kept_past = tx.keeps_rule("a change of allowance starts tomorrow or later", are_ahead)
    proved require kept_past

    is_first_kept = match before.first_allowance {
      some(first) if first.is_correctable(tx.now) => first_allowance?.set_at == first.set_at
      some(first) => first_allowance == first
      none => true
    }

    kept_first = tx.keeps_rule("the first allowance is fixed after 30 days", is_first_kept)
    proved require kept_first
  }
}
