// How a saved pan may differ from what it was. `State.rules` applies these to every change, so they
// also hold against code that puts in a whole new stock, job list or pan.
import ./dish { Dish }
import ./job_list { Job, Person }
import ./pan { Pan }
import ./stock { Stock, Tally }

pub fn is_unused(pan: Pan) -> Bool {
  pan.stock.batches.is_empty()
    and pan.stock.corrections.is_empty()
    and pan.jobs.all.all(job => job.progress is :open | :withdrawn)
}

pub fn keeps_corrections(was: Stock, stock: Stock) -> Bool {
  stock.corrections.size >= was.corrections.size
    and every at, correction in was.corrections { stock.corrections[at] == correction }
}

// Every change rewrites its pan's row, so the lists that a client can lengthen have a limit.
pub const max_entries = 1_000

// Anyone's count can add a correction, so this many are kept for managers.
pub const managers_corrections = 100

pub fn leaves_room_to_correct(was: Stock, stock: Stock, by: Person) -> Bool {
  by.is_manager
    or stock.corrections.size <= max(was.corrections.size, max_entries - managers_corrections)
}

// Each batch's figures go on from what they were, or from what a new correction of that batch says.
pub fn records_amendments(was: Stock, stock: Stock) -> Bool {
  stock.batches.size >= was.batches.size and every at, batch in was.batches {
    follows(stock.batches[at].tally, batch.tally)
      or any new in was.corrections.size..stock.corrections.size {
        stock.corrections[new].batch == at + 1
          and follows(stock.batches[at].tally, stock.corrections[new].after)
      }
  }
}

fn follows(later: Tally, earlier: Tally) -> Bool {
  later.made == earlier.made
    and later.served >= earlier.served
    and later.discarded >= earlier.discarded
}

pub fn keeps_started_jobs(was: Pan, pan: Pan, by: Person) -> Bool {
  every at, job in was.jobs.all {
    job.progress is :open | :withdrawn
      or (pan.jobs.all.get(at) is some(later) and may_become(job, later, by, was.dish, pan.now))
  }
}

fn may_become(job: Job, later: Job, by: Person, dish: Dish, now: Moment) -> Bool {
  if later == job { return true }
  :cooking(start) = job.progress else return false
  is_overdue = now >= start.at + 1m * dish.cook_minutes + 5m
  (by.id == start.cook or by.is_manager or (by.is_cook and is_overdue))
    and (later == Job { ..job, progress: :done(start) }
      or later == Job { ..job, progress: :released(start) })
}

pub fn is_only_replanned(was: Pan, pan: Pan) -> Bool {
  pan.stock == was.stock
    and pan.jobs.all.size >= was.jobs.all.size
    and every at, job in pan.jobs.all {
      earlier = was.jobs.all.get(at)
      earlier == job or (earlier?.start() is none and job.start() is none)
    }
}

pub fn adds_batch_per_job(was: Pan, pan: Pan) -> Bool {
  pan.stock.batches.size - was.stock.batches.size == finished_jobs(pan) - finished_jobs(was)
}

fn finished_jobs(pan: Pan) -> Int { pan.jobs.all.count(job => job.progress is :done(_)) }

pub fn keeps_holding_times(was: Pan, pan: Pan, now: Moment) -> Bool {
  every at, batch in pan.stock.batches {
    if was.stock.batches.get(at) is some(earlier) {
      batch.ready_at == earlier.ready_at and batch.expires_at <= earlier.expires_at
    } else {
      batch.ready_at <= batch.reported_at()
        and batch.reported_at() == max(was.now, now)
        and batch.expires_at <= batch.ready_at + 1m * was.dish.hold_minutes
    }
  }
}

// Whether each batch that's still good will expire by the age that the pan's dish now allows.
pub fn expires_in_time(pan: Pan) -> Bool {
  pan.stock.batches.all(batch => {
    batch.expires_at <= max(pan.now, batch.ready_at + 1m * pan.dish.hold_minutes)
  })
}

pub fn offers_in_time(pan: Pan) -> Bool {
  pan.now + 1m * pan.dish.cook_minutes < pan.hours.closes_at
    or not pan.jobs.all.any(job => job.progress is :open)
}

// Whether no job is on offer, and none has been added or started.
pub fn orders_nothing(was: Pan, pan: Pan) -> Bool {
  every at, job in pan.jobs.all {
    job.progress is not :open
      and was.jobs.all.get(at) is some(earlier)
      and earlier.start() == job.start()
  }
}
