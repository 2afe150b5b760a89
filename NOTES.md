# Notes

## Open questions
- Should `more_than_expired` send staff to a manager? Its message still ends "Report any others as a
  discard", since the reviews' other findings were to stay as they are. But a mistyped `expired` needs
  a correction, as README.md says, and a discard would come out of the good food.

## Rules that must always hold
1. Portions already cooking are counted before another refill is ordered.
2. A batch past its holding time never counts as available. That time runs from when its cook says
   it was ready, even before the claim.
3. For every dish, portions made equal portions served, discarded and remaining.
4. Every correction is recorded separately, and that record is never changed.
5. A job goes to one cook, and the service never withdraws or resizes it once it's started. Until
   it's overdue, only its cook or a manager can end it.
6. No refill is ordered that couldn't be ready before closing.
7. Only staff see anything, and only managers change dishes, lunches, headcounts and accounts.
8. A discard never chooses between batches, and one that names a batch changes no other.
9. Setting a headcount or `unusual` never changes a batch, a correction or a started job.
10. With all else the same, more `expected_diners` never gives that lunch fewer `planned_portions`.
11. What an unusual lunch sold has no part in any other lunch's forecast.
12. A stopped pan is offered no refill until a manager resumes it, whatever else changes.
13. Stopping one pan stops no other, not even the same dish at another lunch.
14. A count that's put right within its run never changes which batch the food belongs to. A pan's
    counts are a run while none of its batches is finished, discarded from, corrected or expires.

## Other rules

### Stock
- A pan's batches are taken to be served in the order that they were reported.
- A batch can be reported as ready from 0 to 1,440 whole minutes ago, and may arrive expired.
  For the minutes out of stock, and for how long it should last, it's on the counter only from the report.
- If more than one good batch has portions left, a discard that names none gets `which_batch`, unless it
  takes them all. `more_than_available` comes first. One that names a batch is refused unless that
  batch has as many good portions.
- A batch expires at the end of its holding time, or at closing if that's sooner.
- Expired portions count as both remaining and wasted until a count says how many were pulled. Those
  are then discarded, and the rest served. A count that doesn't say is refused.
- After a count, each batch's figures are as if every count in its run had given that `remaining`.
  Pulled portions stay discarded, and each batch that gets portions back gets a correction.
- A count that's higher than its run began with takes the surplus back from the good batches' portions
  served, the latest first. It's refused if they never had that many. Pulling more than the records
  have does the same with the batches that have expired since the last count.
- A run ends even if the batch that expires is empty, or a manager's correction changes no figure. A
  count's own corrections don't end it. Counts from a release without runs are in none.
- A correction amends one batch's figures, so the balance has no fourth term.
- Every batch needs a job.
- A correction shows its author's id as `by`, and their name at the time as `by_name`, which stays after
  they're removed. That's null for one that was saved before names were kept.
- While a job that's cooking is due or past due, a count of more good portions than the records have is
  refused with `finish_first`. A count that's wrong about expired portions is told that first.
- A dish is out of stock while the lunch is open and the records show no good portions. That begins
  when the pan is reported empty or its last batch expires, and never by a prediction.
- When a count or a correction gives good portions back to a pan that has none, its present spell out
  of stock becomes time on the counter, for the report and the pace. Earlier spells stay. If the spell
  began under a release without this rule, up to five minutes of it may stay too.
- The report rounds minutes to the nearest, and its two figures add up to the time that lunch was open.
- The machine's clock is trusted. If it's set back, a pan stays at the time of its last change until
  the clock catches up.

### Headcounts
- A lunch's headcount is its `actual_diners`, or else its `expected_diners`, or else the present
  `usual_diners`. That can be changed but not cleared, and no lunch has a headcount until it's set.
- `expected_diners` can be changed until closing, and `actual_diners` and `unusual` from then on.
  `lunch_over` and `lunch_not_over` come before `no_usual_diners`.
- A lunch's headcount that's left out of a PUT is cleared, as by null. Clearing one, or marking a lunch
  unusual, needs no `usual_diners`.

### Forecast
- The usual pace is the average of the dish's last ten lunches, for each five minutes from opening.
  Time out of stock is left out, and the manager's guess fills any gaps.
- A lunch that's unusual or hasn't opened takes none of the ten places. One that's still open does.
- Each earlier lunch's sales are first scaled by this lunch's headcount over its own, and the guess by
  this lunch's over `usual_diners`. Without `usual_diners`, nothing is scaled.
- The usual pace is at least 0.02 portions a minute, whatever the headcount.
- Today's last four counted five-minute slots lower the scaled pace on a slow day, and add to it on a
  busy one.
- `planned_portions` is the whole lunch's demand at the scaled pace, without today's counts, to the
  nearest portion, and a half goes up. It's null from closing.
- `planned_portions` and `empties_at` follow the latest headcounts and history whenever they're read.
- Between counts, food is assumed to go as forecast, so refills are ordered even if nobody counts.
- `empties_at` leaves out what's cooking. It's the present time if the pan is or should be empty, and
  null if the pan will last until closing or the lunch is over.
- For the pace, today's and later lunches', a late batch is on the counter from when it was ready, or
  from the pan's last count if that's later, until it expires at the latest. No minute counts twice.
  It adds nothing to a spell out of stock that ended under a release without this rule.
- When a count comes less than 60 seconds after another in its run, the pace and the minutes out are as
  if the earlier had given the later's `remaining` too. The 60 seconds run from the first such count,
  and the first count after them starts its own.
- Otherwise, a higher count takes its surplus off the latest sales, and puts none in the time since the
  last count.
- A correction to the portions served scales that day's pace to match. If none had been served, they're
  spread evenly over the time that the pan had food.

### Jobs
- A pan is planned again at each change, and each minute.
- A new `expected_diners` applies from opening, and all of the lunch's pans are planned again before
  the reply. A new `usual_diners`, `actual_diners` or `unusual` reaches an offer within a minute, or
  when it's claimed if that's sooner.
- A refill is ordered the cooking time plus five minutes before it's needed, also for opening. The
  margin is half of the holding time if that's less. Planning goes by whole minutes, which can take up
  to two of them off the margin.
- The batch is the largest size that should sell before it expires, or else the smallest. If it would
  be ready in the last quarter of lunch, none is ordered unless half of the smallest should sell.
- Claiming a job starts it. It counts as cooking, however late, until it's finished or released.
- A job is due its dish's cooking time after the claim, and is `overdue` from five minutes after that
  while it's cooking. Any cook may then finish or release it, and it keeps its original cook.

### Stopping a pan
- Stopping withdraws the job on offer before the reply, and resuming plans the pan again before it.
  A withdrawn job never comes back, so a refill that's needed then is a new job.
- A job that's cooking on a stopped pan stays until it's finished or released. If it's finished, its
  batch is served. Releasing it brings no new offer.
- A stopped pan's stock, forecast and report go on as usual, so it runs up minutes out of stock.
- A pan can be stopped or resumed at any time before closing, and sending the value that it has is
  accepted. From closing, either value gets `lunch_over`, and the pan keeps the one that it had.

### Dishes, lunches and staff
- Revising a dish affects each lunch that hasn't closed. A shorter holding time also cuts the batches
  that are out, for good, and one that's already older expires at once. A longer one gives no batch
  more time.
- Dishes have different names, ignoring case, and are never deleted.
- Lunches can't overlap, and a lunch's hours can't be changed. One can be planned after its opening
  time, and the minutes already gone then count as out of stock. So do those before a dish was added.
- A dish can't be taken off a lunch.
- Canceling a lunch that nobody cooked for also removes its report, even after it has closed.
- A manager can add people up to their own role, and remove only those below it. They choose the first
  password, and so can act as that person until it's changed. To replace a forgotten password or
  change a role, remove the person and add them again. Accounts outlive the manager who made them.

### Limits
- A dish has up to 20 batch sizes. A batch, a count or a guess is up to 100,000 portions.
- A headcount is a whole number from 1 to 100,000.
- A lunch, a cooking time and a holding time each last from a minute to 24 hours.
- A lunch has up to 200 dishes, and up to 400 lunches can be planned ahead.
- A pan has up to 1,000 claimed jobs and 1,000 corrections. Only a manager can add the last 100.
- A person may send 300 writes to pans and their jobs at once, and regains one a second, up to 300.
  Beyond that they get 429, and nothing is saved. A write that a pan refuses counts, and so does a
  retry, and stopping or resuming a pan. Planning a lunch, its menu or a headcount doesn't. A restart
  resets the allowance.
