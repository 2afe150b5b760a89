// The rules about how long a batch may sit out.
part of state

inline fn check_holding_times(before: State, after: State, edit tx: Tx) {
  now: Moment = tx.now
  no_batch_gets_extra_time = tx.keeps_rule(
    "no batch gets more than its holding time",
    all_pan_edits(before, after, (was, pan) => keeps_holding_times(was, pan, now)),
  )
  proved require no_batch_gets_extra_time

  // A new pan has no batches, so this starts out true.
  no_good_batch_is_too_old = tx.keeps_rule(
    "no good batch is older than its dish's holding time",
    all_pan_edits(before, after, (was, pan) => expires_in_time(pan) or not expires_in_time(was)),
  )
  proved require no_good_batch_is_too_old
}

fn keeps_holding_times(was: Pan, pan: Pan, now: Moment) -> Bool {
  every at, batch in pan.stock.batches {
    if was.stock.batches.get(at) is some(earlier) {
      batch.ready_at == earlier.ready_at and batch.expires_at <= earlier.expires_at
    } else {
      batch.ready_at <= batch.reported_at()
        and batch.reported_at() == max(was.now, now)
        and batch.expires_at <= batch.ready_at + 1m * was.dish.hold_minutes
    }
  }
}

// Whether each batch that's still good will expire by the age that the pan's dish now allows.
fn expires_in_time(pan: Pan) -> Bool {
  pan.stock.batches.all(batch => {
    batch.expires_at <= max(pan.now, batch.ready_at + 1m * pan.dish.hold_minutes)
  })
}
