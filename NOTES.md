# Notes

README.md explains the words that these rules use.

## Rules that must always hold
1. Portions already cooking are counted before another refill is ordered.
2. A batch past its holding time never counts as available. That time runs from when its cook says
   it was ready, even before the claim.
3. For every dish, portions made equal portions served, discarded and remaining.
4. Every correction is recorded separately, and that record is never changed.
5. A job goes to one cook, and the service never withdraws or resizes it once it's started. Until
   it's overdue, only its cook or a manager can end it.
6. No refill is ordered that couldn't be ready before closing.
7. Only staff see anything, and only managers change dishes, lunches, headcounts and accounts.
8. A discard never chooses between batches, and one that names a batch changes no other.
9. Setting a headcount or `unusual` never changes a batch, a correction or a started job.
10. With all else the same, more `expected_diners` never gives that lunch fewer `planned_portions`.
11. What an unusual lunch sold has no part in any other lunch's forecast.
12. A stopped pan is offered no refill until a manager resumes it, whatever else changes.
13. Stopping one pan stops no other, not even the same dish at another lunch.
14. A count that's put right within its run never changes which batch the food belongs to.

## Other rules

### Counts and runs
- After a count, each batch's figures are as if every count in its run had given that `remaining`.
  Pulled portions stay discarded, and each batch that gets portions back gets a correction, which
  doesn't end the run. An empty batch's expiry does, and so does a manager's correction that changes
  no figure.
- A count that's higher than its run began with takes the surplus back from the good batches' portions
  served, the latest first. It's refused if they never had that many. Pulling more than the records
  have does the same with the batches that have expired since the last count.
- For the pace and the minutes out, a run's counts go in windows. A window has its first count and any
  that follow in less than 60 seconds, and all are taken to have given the last one's `remaining`.
  If that's higher than the pan had before the window, the surplus comes off the latest sales, and
  none go in the time since the count before.
- Expired portions count as both remaining and wasted until a count says how many were pulled. Those
  are then discarded, and the rest served. A count that doesn't say is refused, and one that's wrong
  about them is told that before `finish_first`.

### Discards and corrections
- A discard of more good portions than its batch has, or the pan if it names none, gets
  `more_than_available`. Otherwise, one that would have to choose a batch gets `which_batch`.
- A correction shows its author's id as `by`, and their name at the time as `by_name`, which stays after
  they're removed.
- A correction to the portions served scales that day's pace to match. If none had been served, they're
  spread evenly over the time that the pan had food.

### Time on the counter
- A dish is out of stock while the lunch is open and the records show no good portions. That begins
  when the pan is reported empty or its last batch expires, and never by a prediction. A lunch can be
  planned, or a dish added, after opening, and the minutes already gone are then out of stock too.
- When a count or a correction gives good portions back to a pan that has none, its present spell out
  of stock, and no earlier one, becomes time on the counter, for the report and the pace.
- A batch that's reported late may arrive expired. For the minutes out, and for how long it should
  last, it's on the counter only from the report. For the pace, today's and later lunches', it's there
  from when it was ready, or from the pan's last count if that's later, until it expires at the latest.
  No minute counts twice.
- The report rounds minutes to the nearest, and its two figures add up to the time that lunch was open.
- If the machine's clock is set back, a pan stays at the time of its last change until it catches up.

### Headcounts
- A lunch's headcount is its `actual_diners`, or else its `expected_diners`, or else the present
  `usual_diners`.
- A headcount that's left out of a lunch's PUT is cleared, as by null. Clearing one, or marking a lunch
  unusual, needs no `usual_diners`. `lunch_over` and `lunch_not_over` come before `no_usual_diners`.

### Forecast
- The usual pace is the average of the dish's last ten lunches, for each five minutes from opening.
  A lunch that's unusual or hasn't opened takes none of the ten places, and one that's still open does.
  Time out of stock is left out, and the manager's guess fills any gaps.
- Each earlier lunch's sales are first scaled by this lunch's headcount over its own, and the guess by
  this lunch's over `usual_diners`. Without `usual_diners`, nothing is scaled. Whatever the headcount,
  the usual pace is at least 0.02 portions a minute.
- Today's last four counted five-minute slots lower the scaled pace on a slow day, and add to it on a
  busy one.
- `planned_portions` is the whole lunch's demand at the scaled pace, without today's counts, to the
  nearest portion, and a half goes up. It's null from closing.
- `empties_at` leaves out what's cooking. It's the present time if the pan is or should be empty, and
  null if the pan will last until closing or the lunch is over.
- Both follow the latest headcounts and history whenever they're read.
- Between counts, food is assumed to go as forecast, so refills are ordered even if nobody counts.

### Jobs
- A pan is planned again each minute, and before the reply to each change to it or to its lunch's
  `expected_diners`, which applies from opening. A new `usual_diners`, `actual_diners` or `unusual`
  reaches an offer within a minute, or when it's claimed if that's sooner.
- A refill is ordered the cooking time plus five minutes before it's needed, also for opening. The
  margin is half of the holding time if that's less. Planning goes by whole minutes, which can take up
  to two of them off the margin.
- The batch is the largest size that should sell before it expires, or else the smallest. If it would
  be ready in the last quarter of lunch, none is ordered unless half of the smallest should sell.
- A withdrawn job never comes back. A claimed one counts as cooking until it's finished or released,
  even after closing, and keeps its cook's id whoever ends it, even if that cook has been removed.
- Before closing, a pan accepts `stopped` even if it already has that value. From closing, either value
  gets `lunch_over`, and the pan keeps the one that it had.

### Dishes, lunches and staff
- Revising a dish affects each lunch that hasn't closed. A shorter holding time also cuts the batches
  that are out, for good, and one that's already older expires at once. A longer one gives no batch
  more time.
- Dishes have different names, ignoring case, and are never deleted.
- A lunch's hours can't be changed.
- Canceling a lunch that nobody cooked for also removes its report, even after it has closed.
- A manager can add people up to their own role, and remove only those below it. They choose the first
  password, and so can act as that person until it's changed, even after they're removed themselves.
  To replace a forgotten password or change a role, remove the person and add them again.

### Data that an older version of the program saved
- A count from before the program kept runs is in no run.
- A spell out of stock that began before the program could give one back may keep up to five minutes
  when it's given back.
- A late batch adds nothing to the pace in a spell that ended before the program counted late batches
  in the pace.
- A correction from before names were kept has a null `by_name`.

### Limits
- A dish has up to 20 batch sizes. A batch, a count or a guess is up to 100,000 portions.
- A headcount is a whole number from 1 to 100,000.
- A lunch, a cooking time and a holding time each last from a minute to 24 hours.
- A lunch has up to 200 dishes, and up to 400 lunches can be planned ahead.
- A pan has up to 1,000 claimed jobs and 1,000 corrections. Only a manager can add the last 100.
- A person may send 300 writes under `/pans` at once, and regains one a second, up to 300. Beyond that,
  nothing is saved. A write that a pan refuses counts, and so does a retry. A restart resets the
  allowance.
