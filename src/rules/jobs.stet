// The rules about jobs.
part of state

inline fn check_jobs(before: State, after: State, by: Person, edit tx: Tx) {
  started_job_ends_once = tx.keeps_rule(
    "a started job ends once, and only by its cook or a manager until it's overdue",
    all_pan_edits(before, after, (was, pan) => keeps_started_jobs(was, pan, by)),
  )
  proved require started_job_ends_once

  one_batch_per_job = tx.keeps_rule(
    "each finished job adds one batch, and nothing else adds any",
    all_pan_edits(before, after, (was, pan) => adds_batch_per_job(was, pan)),
  )
  proved require one_batch_per_job

  offers_are_in_time = tx.keeps_rule(
    "a job is only offered if it could be ready before closing",
    after.pans.all_changes(before.pans, (_, _, new_row) => {
      row = new_row else return true
      offers_in_time(row.pan)
    }),
  )
  proved require offers_are_in_time
}

fn keeps_started_jobs(was: Pan, pan: Pan, by: Person) -> Bool {
  every at, job in was.jobs.all {
    job.progress is :open | :withdrawn
      or (pan.jobs.all.get(at) is some(later) and may_become(job, later, by, was.dish, pan.now))
  }
}

fn may_become(job: Job, later: Job, by: Person, dish: Dish, now: Moment) -> Bool {
  if later == job { return true }
  :cooking(start) = job.progress else return false
  is_overdue = now >= start.at + 1m * dish.cook_minutes + 5m
  (by.id == start.cook or by.is_manager or (by.is_cook and is_overdue))
    and (later == Job { ..job, progress: :done(start) }
      or later == Job { ..job, progress: :released(start) })
}

fn adds_batch_per_job(was: Pan, pan: Pan) -> Bool {
  pan.stock.batches.size - was.stock.batches.size == finished_jobs(pan) - finished_jobs(was)
}

fn finished_jobs(pan: Pan) -> Int { pan.jobs.all.count(job => job.progress is :done(_)) }

fn offers_in_time(pan: Pan) -> Bool {
  pan.now + 1m * pan.dish.cook_minutes < pan.hours.closes_at
    or not pan.jobs.all.any(job => job.progress is :open)
}
