// Why the kitchen's records can't take a request. A client gets the name as the error's code.
import error

pub table Refusal     | status: u16 | message: error.Sentence {
  more_than_available | 409         | "The pan or the batch doesn't have that many good portions."
  which_batch         | 409         | "More than one batch has good portions. Send the `batch`."
  more_than_expired   | 409         | "Fewer than that have expired. Report any others as a discard."
  more_than_made      | 409         | "The good batches never had that many. Is a job unfinished?"
  expired_not_counted | 409         | "Pull the expired portions, and send their number as `expired`."
  finish_first        | 409         | "A job is due. Have it finished or released, then count again."
  no_such_batch       | 404         | "The pan has no batch with that number."
  no_such_job         | 404         | "The pan has no job with that number."
  job_withdrawn       | 409         | "That refill is no longer needed."
  job_taken           | 409         | "That job has already been claimed."
  not_cooking         | 409         | "That job isn't being cooked."
  not_your_job        | 403         | "Until it's overdue, only its cook or a manager can end a job."
  lunch_over          | 409         | "That lunch is over."
}
