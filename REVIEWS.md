# Reviews

## 2027-01-08, at fb07082

Tried on the built server: strangers, each role and a removed person; retries; simultaneous claims and
discards; a kill and a restart; data that's cut short, linked or opened twice; odd names, dates, numbers
and page cursors; and the largest input (slowest request 0.05 s). Tried with a simulated clock: stopping
a pan, late and mistaken reports, the named gaps, and six days each of ten mixes of dish and counting.

In each case below, curry cooks in 10 minutes, holds for 45, has batches of 6, 12 and 24, and expects
120 portions. Lunch is from 12:00 to 14:00. Job 1, for 24, is claimed at 11:50 and finished at 12:00.
Bugs 1 and 3 were also seen on the built server, with shorter times.

### Bugs, worst first

**1. A tray that's counted after its job is due is still booked twice.**
- Input: one portion goes each minute. Job 2, for 24, is claimed at 12:12, and its tray goes out when
  it's due, at 12:22. At 12:25 a server makes the day's first count, a true `{"remaining": 23}`. At
  12:26 the cook finishes job 2 with `{"ready_minutes_ago": 4}`.
- Right: no more than 23 are available, or else the count is refused. The owner called "47 portions for
  23" a fault (the ticket in df28964), and README.md said that only a tray counted *before* its job is
  due could still be booked twice.
- Seen: both get 200. `available` is 47, 1 is served, and `empties_at` is 13:07. The pan is really empty
  at 12:48. With no further count, it has no refill on offer at 12:51, and shows 24 available.

**2. One late report, honestly made, adds 70% to the next day's prep list.**
- Input: one portion goes each minute. Job 2, for 24, is claimed at 12:14. A server counts 0 at 12:24,
  and the tray then goes out. The cook finishes it at 12:43:50 with `{"ready_minutes_ago": 19}`. The
  counts are 4 at 12:44 and 0 at 12:48. After closing, plan another two-hour lunch of curry.
- Right: `planned_portions` is about 120, as it is when the cook reports on time. The guess is one a
  minute, and so were the sales: 48 in 48 minutes. NOTES.md has a late batch on the counter only from
  its report, but no owner would want more food thawed because of that.
- Seen: `planned_portions` is 205, with no warning. With the report and a count of 5 at 12:43, it's 167.

**3. A true count is refused after old food is discarded without naming its batch.**
- Input: job 2, for 24, is claimed at 12:20 and finished at 12:30. At 12:40 a server counts 44, and throws
  out the 20 left in the old tray, by `{"portions": 20}`. At 12:46 the new tray has 22, and they count
  `{"remaining": 22, "expired": 0}`.
- Right: it's accepted, and 22 are available. The good batch was made with 24, and none of it was thrown
  away. The owner asked for such a discard to be booked to the freshest batch. But README.md said that a
  count is too high only if it has more "than the batches could have had", and NOTES.md says only "if
  they never had that many".
- Seen: 409 `more_than_made`, "The good batches never had that many. Is a job unfinished?" So is any
  count over 4. Counting 4 books 20 portions as served, and offers a job for 24 beside a nearly full tray.

### Gaps for the owner to decide

Each of these follows from README.md or NOTES.md, and was seen.

- **Stopping leaves a job that's cooking.** The ticket says that the pan's jobs leave the board. This one
  stays, and the pan shows `stopped` with `cooking` 24, so servers may still promise more. If nobody
  releases it, it's on the next day's board too, and finishing it there adds 24 to the old day's waste.
- **A tray that's counted before its job is due also erases real minutes out.** Count 0 at 12:15, claim
  job 2 at 12:25, and count its early tray as 24 at 12:33. The report's 18 minutes out become 0, and stay
  0 after the finish and a true count.
- **A mistaken 0 that's found after the food expires keeps its minutes.** Count 0 at 12:05, and pull 14
  expired at 12:46. The report has those 14 wasted, and also 41 minutes out of stock, where 1 is true.
- **Old food stays available if the new tray is served first.** Finish job 2 at 12:22, and count 20 at
  12:40, all from the first tray. At 12:50 they're 50 minutes old, and show as 20 available and 0 expired.
- **Without a count, all that was made is waste.** If nobody counts job 1's batch, the report has 0 served
  and 24 wasted. Only its `remaining` of 24 hints that the figure isn't final.
- **Canceling a closed lunch that nobody cooked for deletes its report,** such as the 120 minutes out of
  a pan that was stopped all day.
- **Raising `usual_diners` doesn't raise the plan** where past lunches have no headcount of their own.
  After one such lunch, going from 200 to 400 left `planned_portions` at 120.
- **An owner's account can't be removed,** even by the owner who made it (403 `outranked`).

Left out, since the owner has settled them: the machine's clock is trusted, a late cook has to say so, a
correction is as of the last count, and accounts outlive the manager who made them.
