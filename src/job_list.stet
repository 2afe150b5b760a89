// One pan's refill jobs. They're numbered from 1, and are kept after they end.
import server/store
import ./dish { BatchSize }
import ./refusal { Refusal }

pub data Start { cook: Text, at: Moment }

pub type Progress = open | withdrawn | cooking(Start) | done(Start) | released(Start)

pub data Job { portions: BatchSize, ordered_at: Moment, progress: Progress }

pub fn Job.start(self) -> Start? {
  match @progress {
    :open | :withdrawn => none
    :cooking(start) | :done(start) | :released(start) => start
  }
}

pub fn Job.is_pending(self) -> Bool { @progress is :open | :cooking(_) }

const grace = 5m  // how late a cook may be before the others can step in

pub fn Job.is_overdue(self, cook_time: Duration, now: Moment) -> Bool {
  @progress is :cooking(start) and now >= start.at + cook_time + grace
}

// Who is acting. A manager counts as a cook too, and the timer has no name.
pub data Person { id: Text, name: Text?, is_cook: Bool, is_manager: Bool }

pub type JobList { pub readonly all: List<Job> = [] }
  // Only the latest job can be open, so a pan never has two on offer.
  claim every at, job in @all {
    if job.progress is :open { at == @all.size - 1 }
  }
  // A job that has been started keeps its cook and its size.
  claim every method {
    every at, job in old @all {
      if job.start() is not none {
        @all.get(at) is some(later)
          and later.start() == job.start()
          and later.portions == job.portions
      }
    }
  }

pub JobList is store.Row

pub fn JobList.new() -> JobList { JobList {} }

// Whether no job has been started or dropped since `was`, and none that had been has changed.
pub spec fn JobList.has_same_started(self, was: JobList) -> Bool {
  @all.size >= was.all.size and every at, job in @all {
    if job.start() is not none or was.all.get(at)?.start() is not none { was.all.get(at) == job }
  }
}

// Whether this job's progress is all that has changed since `was`.
pub spec fn JobList.has_moved(self, was: JobList, number: Int, progress: Progress) -> Bool {
  was.all.get(number - 1) is some(job)
    and @all == was.all.with_item_at(number - 1, Job { ..job, progress })
}

pub spec fn JobList.finished(self) -> Int { @all.count(job => job.progress is :done(_)) }

// Adds, resizes or withdraws the open job, so that it's for what's wanted now.
pub fn JobList.offer(edit self, wanted: BatchSize?, now: Moment) {
  claim every at, job in old @all {
    if job.progress is not :open { @all.get(at) == job }
  }

  claim every job in @all {
    if job.progress is :open { wanted == job.portions }
  }

  claim if wanted is not none { @all.last()?.progress == :open }
  claim @has_same_started(old self) and @finished() == (old self).finished()

  if edit @all.last() is some(job) and job.progress is :open {
    if wanted is some(portions) { job.portions = portions } else { job.progress = :withdrawn }
  } else if wanted is some(portions) {
    @all.push(Job { portions, ordered_at: now, progress: :open })
  }
}

pub fn JobList.start(edit self, number: Int, cook: Person, now: Moment) {
  claim succeeds == (number >= 1 and (old @all).get(number - 1)?.progress == :open)
  claim if succeeds {
    @has_moved(old self, number, :cooking(Start { cook: cook.id, at: now }))
  }

  edit job = @all[@position(number)]
  if job.progress is :withdrawn { fail Refusal.job_withdrawn }
  if job.progress is not :open { fail Refusal.job_taken }
  job.progress = :cooking(Start { cook: cook.id, at: now })
}

// Returns the portions that the job was for.
pub fn JobList.finish(
  edit self,
  number: Int,
  by: Person,
  cook_time: Duration,
  now: Moment,
) -> BatchSize {
  claim if succeeds {
    (old @all).get(number - 1)?.progress is some(:cooking(start))
      and @has_moved(old self, number, :done(start))
  }

  edit job = @all[@position(number)]
  start = job.start_to_end(by, cook_time, now)
  job.progress = :done(start)
  job.portions
}

// Gives a job up with nothing made.
pub fn JobList.release(edit self, number: Int, by: Person, cook_time: Duration, now: Moment) {
  claim if succeeds {
    (old @all).get(number - 1)?.progress is some(:cooking(start))
      and @has_moved(old self, number, :released(start))
  }

  edit job = @all[@position(number)]
  job.progress = :released(job.start_to_end(by, cook_time, now))
}

fn JobList.position(self, number: Int) -> Size {
  if not (1 <= number <= @all.size) { fail Refusal.no_such_job }
  number - 1
}

// Returns the job's start, if this person may end the job now.
fn Job.start_to_end(self, by: Person, cook_time: Duration, now: Moment) -> Start {
  :cooking(start) = @progress else fail Refusal.not_cooking
  may_step_in = by.is_manager or (by.is_cook and @is_overdue(cook_time, now))
  if start.cook != by.id and not may_step_in { fail Refusal.not_your_job }
  start
}
