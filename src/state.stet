// What the server saves. rules.stet and rules/ have the rules that every change has to follow.
part rules, rules/names, rules/reports, rules/contracts, rules/pay_runs, rules/terms
part rules/readers, proofs/terms

import time { Date }
import tzdata
import server/members
import server/private_rows { Private }
import server/saved_state
import server/store
import ../share/absence { Dates, Reason, Status }
import ../share/changes { Change }
import ../share/contract { Contract }
import ../share/entitlement { Entitlement }
import ../share/grading { Pay, grade, pay_of }
import ../share/policy { Allowance, Amendment, Policy }
import ./roles { Role }

// A form shows the message that follows each `where`.
pub type UserName = Text
  where not it.is_blank() and it.char_count() <= 100, "Enter a name of up to 100 characters."

// `name` is the one that they had then, here and in a PayLine. Older records have none, so read it
// with `State.recorded_name`.
pub data Signature { clerk_id: Text, at: Moment, name: UserName? }

pub data SavedReport {
  dates: Dates,
  sent_at: Moment,
  status: Status = :waiting,
  decided: Signature? = none,
} where (status is :waiting) == (decided is none)

// Each of an employee's days that was on a returned report when that was corrected, withdrawn or
// accepted, with the latest such reason.
pub data PastReturns { reasons: Map<Date, Reason> }

// One version of an employee's contract. Their latest is the one that counts, for every date.
pub data SavedVersion { contract: Contract, signature: Signature }

pub data PayRun { through: Date, recorded: Signature }
pub data PayLine { changes: List<Change>, name: UserName? }

// When someone last stopped being able to read every sheet. `until` is the employer's date then.
pub data SavedFormerClerk { until: Date, at: Moment }

pub data SavedAllowance { allowance: Allowance, set_at: Moment }

// The first allowance covers the past too, so a slip in it could otherwise never be put right.
pub fn SavedAllowance.is_correctable(self, now: Moment) -> Bool { now < @set_at + 24h * 30 }

pub type State {
  // By user id. A sheet, a review and a pay run's screen know people by these.
  pub names: store.Table<Text, UserName> = store.Table(),

  // For those who have been renamed since records began to keep names, the name that they had then.
  pub original_names: store.Table<Text, UserName> = store.Table(),

  // By user id. The row stays if they become a clerk again.
  pub former_clerks: store.Table<Text, SavedFormerClerk> = store.Table(),

  // By employee and number. Each employee's reports are numbered apart, so that a number says
  // nothing about anyone else's.
  pub reports: store.Table<(Text, Int), Private<SavedReport>> = store.Table(),

  pub past_returns: store.Table<Text, Private<PastReturns>> = store.Table(),  // by employee

  // by employee and number
  pub contracts: store.Table<(Text, Int), Private<SavedVersion>> = store.Table(),

  pub pay_runs: store.Table<Int, PayRun> = store.Table(),                     // by number
  pub pay_lines: store.Table<(Text, Int), Private<PayLine>> = store.Table(),  // by employee and run

  pub first_allowance: SavedAllowance? = none,
  pub amendments: store.Table<Date, SavedAllowance> = store.Table(),  // by the day that each starts
  pub time_zone: Text = "UTC",
  pub begun_before_move: Date? = none,  // `latest_begun`, as it was when the time zone last changed
}

pub State is store.Tables

pub fn State.set_name(edit self, user_id: Str, name: UserName) {
  if @original_name(user_id) is some(original) { @original_names.put(user_id, original) }
  @names.put(user_id, name)
}

// For someone whose invitation is withdrawn, who can have only a name and a contract.
pub fn State.remove_invitee(edit self, user_id: Str) {
  _ = @contracts.remove_range(:under(user_id))
  @names.remove(user_id)
  @original_names.remove(user_id)
}

fn State.original_name(self, user_id: Str) -> UserName? {
  @original_names.get(user_id) else @names.get(user_id)
}

// The name that a record shows for this person, given any that was saved with it.
pub fn State.recorded_name(self, user_id: Str, saved: UserName?) -> Text {
  saved else @original_name(user_id) else ""
}

pub fn State.signature(self, clerk_id: Str, at: Moment) -> Signature {
  Signature { clerk_id, at, name: @names.get(clerk_id) }
}

// This is none until an admin has set the first allowance.
pub fn State.policy(self) -> Policy? {
  claim result?.first == @first_allowance?.allowance
  claim if result is some(found) { @has_just(found.amendments) }

  Policy {
    first: (try @first_allowance).allowance,
    amendments: @amendments.all()
      .map(row => Amendment { starts: row.key(), allowance: row.value().allowance }),
  }
}

// These are all of the saved changes and no others, in date order.
spec fn State.has_just(self, amendments: [Amendment]) -> Bool {
  policy.are_in_date_order(amendments)
    and (every amendment in amendments {
      @amendments.row(amendment.starts)?.allowance == amendment.allowance
    })
    and every starts: Date {
      @amendments.row(starts) is none or any amendment in amendments { amendment.starts == starts }
    }
}

pub fn State.today(self, now: Moment) -> Date { date_in(@time_zone, now) }

// This is today, unless a change of time zone has moved today back.
pub fn State.latest_begun(self, now: Moment) -> Date {
  // The rules and the mutations both call this, so only this claim would notice a mistake in it.
  claim result >= @today(now)

  today = @today(now)
  max(today, @begun_before_move else today)
}

fn date_in(time_zone: Str, now: Moment) -> Date {
  tzdata.load(time_zone)?.to_local(now).date else panic("only a known time zone is saved")
}

pub const database = saved_state.Database<State>.new()

// Users sign in with an email address that they've shown is theirs. Their session is in a cookie.
pub const store_options: saved_state.Options = saved_state.Options {
  members: members.Options {
    token_transport: :cookie,
    names: :confirmed_emails,
    // So that an admin who leaves can be removed by another. Any admin can then demote or disable
    // the rest, as README.md warns.
    top_role: Role.admin.rank(),
  },
}
