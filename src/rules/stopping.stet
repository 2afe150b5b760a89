// The rules about stopping a pan's refills, and resuming them.
part of state

inline fn check_stopping(before: State, after: State, edit tx: Tx) {
  stopped_pan_orders_nothing = tx.keeps_rule(
    "no job is offered or started on a stopped pan",
    all_pan_edits(before, after, (was, pan) => not pan.is_stopped or orders_nothing(was, pan)),
  )
  proved require stopped_pan_orders_nothing

  pan_is_stopped_alone = tx.keeps_rule(
    "a pan starts out not stopped, and is stopped or resumed alone",
    after.pans.all_changes(before.pans, (id, old_row, new_row) => {
      row = new_row else return true
      was = old_row else return not row.pan.is_stopped
      row.pan.is_stopped == was.pan.is_stopped
        or after.pans.all_changes(before.pans, (other_id, _, _) => other_id == id)
    }),
  )
  proved require pan_is_stopped_alone

  // So a new headcount or a revised dish can't resume a pan by accident.
  stopping_only_replans = tx.keeps_rule(
    "a change that stops or resumes a pan only plans it again",
    stops_or_resumes_none(before, after)
      or (keeps_headcounts(before, after)
        and keeps_dishes(before, after)
        and all_pan_edits(before, after, (was, pan) => is_only_replanned(was, pan))),
  )
  proved require stopping_only_replans
}

inline fn stops_or_resumes_none(before: State, after: State) -> Bool {
  all_pan_edits(before, after, (was, pan) => pan.is_stopped == was.is_stopped)
}

// Whether no job is on offer, and none has been added or started.
fn orders_nothing(was: Pan, pan: Pan) -> Bool {
  every at, job in pan.jobs.all {
    job.progress is not :open
      and was.jobs.all.get(at) is some(earlier)
      and earlier.start() == job.start()
  }
}
