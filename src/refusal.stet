// Why the kitchen's records can't take a request. A client gets 409, with the name as its code.

pub table Refusal     | message: Literal {
  more_than_available | "The pan doesn't have that many good portions."
  more_than_expired   | "Fewer portions than that have expired. Report any others as a discard."
  more_than_made      | "The batches that are still in time never had that many. Is a job unfinished?"
  no_such_batch       | "The pan has no batch with that number."
}
