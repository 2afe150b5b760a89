// All that can happen to a pan. Batches and jobs are numbered from 1.
import ./dish { BatchSize, Dish, Portions }
import ./stock { Reason, Tally }

pub type MinutesAgo = Int where 0 <= it <= 1_440

pub type Event =
  | tick
  | revise(Dish)
  | count(remaining: Portions, expired: Portions?)
  | discard(portions: Portions, batch: Int?)
  | correct(batch: Int, tally: Tally, reason: Reason)
  | start(job: Int)
  | finish(job: Int, portions: BatchSize?, ready: MinutesAgo)
  | release(job: Int)
  | set_stopped(Bool)
