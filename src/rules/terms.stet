// The rules on the employer's terms, which are the allowance and the time zone.
part of state

fn guard_terms_changes(before: State, after: State, edit tx: saved_state.Tx) {
  kept_terms = tx.keeps_rule(
    "only an admin sets the terms",
    has_same_terms(before, after) or tx.role == Role.admin.rank(),
  )
  proved require kept_terms

  latest_begun = before.latest_begun(tx.now)
  kept_past = tx.keeps_rule(
    "a change of allowance starts after every day that has begun",
    amends_only_after(before, after, latest_begun),
  )
  proved require kept_past
  proved require tx.skips_proof or has_same_amendments_through(before, after, latest_begun)

  kept_begun = tx.keeps_rule(
    "a day that has begun stays begun, whatever the time zone",
    has_same_terms(before, after) or after.latest_begun(tx.now) >= latest_begun,
  )
  proved require kept_begun

  kept_first = tx.keeps_rule(
    "the first allowance is fixed after 30 days",
    keeps_first_allowance(before, after, tx),
  )
  proved require kept_first
}

fn has_same_terms(before: State, after: State) -> Bool {
  after.first_allowance == before.first_allowance
    and after.time_zone == before.time_zone
    and after.begun_before_move == before.begun_before_move
    and after.amendments.all_changes(before.amendments, (_, _, _) => false)
}

fn amends_only_after(before: State, after: State, last: Date) -> Bool {
  after.amendments.all_changes(before.amendments, (starts, _, _) => starts > last)
}

fn keeps_first_allowance(before: State, after: State, tx: saved_state.Tx) -> Bool {
  match before.first_allowance {
    some(first) if first.is_correctable(tx.now) => after.first_allowance?.set_at == first.set_at
    some(first) => after.first_allowance == first
    none => after.first_allowance is none or after.first_allowance?.set_at == tx.now
  }
}
