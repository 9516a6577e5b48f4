// The inductions behind payroll.stet's claims.
part of payroll

proof fn last_sent_after(sent: [Change], run: [Change], date: Date) {
  claim if run.all(change => change.date != date) {
    last_sent(sent + run, date) == last_sent(sent, date)
  } else {
    any change in run {
      change.date == date and last_sent(sent + run, date) == change.to
    }
  }

  if not run.is_empty() { last_sent_after(sent, run[..run.size - 1], date) }
}

proof fn stays_unbroken(sent: [Change], run: [Change]) {
  require is_unbroken(sent) and changes.are_in_date_order(run)
  require every change in run { change.from == last_sent(sent, change.date) }
  claim is_unbroken(sent + run)

  latest = run.last() else return
  earlier = run[..run.size - 1]
  stays_unbroken(sent, earlier)
  last_sent_after(sent, earlier, latest.date)
}

// Each amount takes back what the one before it left, so only the last pay remains.
proof fn amounts_cancel(sent: [Change], date: Date) {
  require is_unbroken(sent)
  claim tenths_paid(sent, date) == tenths(last_sent(sent, date))

  if not sent.is_empty() { amounts_cancel(sent[..sent.size - 1], date) }
}
