// What the rules of several topics share.
part of state

// Whether `rule` is true of each pan that was edited, as it was and as it is.
inline fn all_pan_edits(before: State, after: State, rule: fn(Pan, Pan) -> Bool) -> Bool {
  after.pans.all_changes(before.pans, (_, old_row, new_row) => {
    if old_row is some(was) and new_row is some(row) { rule(was.pan, row.pan) } else { true }
  })
}

// Whether the batches, the corrections and the started jobs are all as they were.
fn is_only_replanned(was: Pan, pan: Pan) -> Bool {
  pan.stock == was.stock
    and pan.jobs.all.size >= was.jobs.all.size
    and every at, job in pan.jobs.all {
      earlier = was.jobs.all.get(at)
      earlier == job or (earlier?.start() is none and job.start() is none)
    }
}
