# Reviews

## 2027-01-08, at fb07082

Tried on the built server: strangers, each role and a removed person; retries; simultaneous claims and
discards; a kill and a restart; data that's cut short, linked or opened twice; odd names, dates, numbers
and page cursors; and the largest input (slowest request 0.05 s). Tried with a simulated clock: stopping
a pan, late and mistaken reports, the named gaps, and six days each of ten mixes of dish and counting.

In each case below, curry cooks in 10 minutes, holds for 45, has batches of 6, 12 and 24, and expects
120 portions. Lunch is from 12:00 to 14:00. Job 1, for 24, is claimed at 11:50 and finished at 12:00.
Bugs 1 and 3 were also seen on the built server, with shorter times.

### Bugs, worst first

**1. A tray that's counted after its job is due is still booked twice.**
- Input: one portion goes each minute. Job 2, for 24, is claimed at 12:12, and its tray goes out when
  it's due, at 12:22. At 12:25 a server makes the day's first count, a true `{"remaining": 23}`. At
  12:26 the cook finishes job 2 with `{"ready_minutes_ago": 4}`.
- Right: no more than 23 are available, or else the count is refused. The owner called "47 portions for
  23" a fault (the ticket in df28964), and README.md said that only a tray counted *before* its job is
  due could still be booked twice.
- Seen: both get 200. `available` is 47, 1 is served, and `empties_at` is 13:07. The pan is really empty
  at 12:48. With no further count, it has no refill on offer at 12:51, and shows 24 available.

**2. One late report, honestly made, adds 70% to the next day's prep list.**
- Input: one portion goes each minute. Job 2, for 24, is claimed at 12:14. A server counts 0 at 12:24,
  and the tray then goes out. The cook finishes it at 12:43:50 with `{"ready_minutes_ago": 19}`. The
  counts are 4 at 12:44 and 0 at 12:48. After closing, plan another two-hour lunch of curry.
- Right: `planned_portions` is about 120, as it is when the cook reports on time. The guess is one a
  minute, and so were the sales: 48 in 48 minutes. NOTES.md has a late batch on the counter only from
  its report, but no owner would want more food thawed because of that.
- Seen: `planned_portions` is 205, with no warning. With the report and a count of 5 at 12:43, it's 167.

**3. A true count is refused after old food is discarded without naming its batch.**
- Input: job 2, for 24, is claimed at 12:20 and finished at 12:30. At 12:40 a server counts 44, and throws
  out the 20 left in the old tray, by `{"portions": 20}`. At 12:46 the new tray has 22, and they count
  `{"remaining": 22, "expired": 0}`.
- Right: it's accepted, and 22 are available. The good batch was made with 24, and none of it was thrown
  away. The owner asked for such a discard to be booked to the freshest batch. But README.md said that a
  count is too high only if it has more "than the batches could have had", and NOTES.md says only "if
  they never had that many".
- Seen: 409 `more_than_made`, "The good batches never had that many. Is a job unfinished?" So is any
  count over 4. Counting 4 books 20 portions as served, and offers a job for 24 beside a nearly full tray.

### Gaps for the owner to decide

Each of these follows from README.md or NOTES.md, and was seen.

- **Stopping leaves a job that's cooking.** The ticket says that the pan's jobs leave the board. This one
  stays, and the pan shows `stopped` with `cooking` 24, so servers may still promise more. If nobody
  releases it, it's on the next day's board too, and finishing it there adds 24 to the old day's waste.
- **A tray that's counted before its job is due also erases real minutes out.** Count 0 at 12:15, claim
  job 2 at 12:25, and count its early tray as 24 at 12:33. The report's 18 minutes out become 0, and stay
  0 after the finish and a true count.
- **A mistaken 0 that's found after the food expires keeps its minutes.** Count 0 at 12:05, and pull 14
  expired at 12:46. The report has those 14 wasted, and also 41 minutes out of stock, where 1 is true.
- **Old food stays available if the new tray is served first.** Finish job 2 at 12:22, and count 20 at
  12:40, all from the first tray. At 12:50 they're 50 minutes old, and show as 20 available and 0 expired.
- **Without a count, all that was made is waste.** If nobody counts job 1's batch, the report has 0 served
  and 24 wasted. Only its `remaining` of 24 hints that the figure isn't final.
- **Canceling a closed lunch that nobody cooked for deletes its report,** such as the 120 minutes out of
  a pan that was stopped all day.
- **Raising `usual_diners` doesn't raise the plan** where past lunches have no headcount of their own.
  After one such lunch, going from 200 to 400 left `planned_portions` at 120.
- **An owner's account can't be removed,** even by the owner who made it (403 `outranked`).

Left out, since the owner has settled them: the machine's clock is trusted, a late cook has to say so, a
correction is as of the last count, and accounts outlive the manager who made them.

## 2027-01-08, a second review, at 99c302d

Tried with a simulated clock: typing mistakes that staff then put right, followed into the next day; a
dish revised during a job; and ten stopped days. That's where the bugs were. Tried on the built server:
data from three earlier versions, upgraded and then rolled back; saves that fail for lack of room; the
data folder replaced while in use; a stop, a claim and a revision at once; one allowance over many
connections; one `Idempotency-Key` shared between people and routes; changing a password and logging out;
misspelled and repeated fields; and 400 lunches of 200 dishes (84 MB, and a restart in 0.5 s). None of
those lost data or gave a wrong answer. The store's limit on the size of one change is still untried.

Curry, the lunch and job 1 are as in the first review. In each bug, job 2, for 24, is also claimed at
12:12 and finished at 12:22. Bugs 1 and 4 were also seen on the built server, with shorter times.

### Bugs, worst first

**1. A mistyped count and its recount make old food look fresh, and undo a manager's correction.**
- Input: both trays are being served. At 12:35 a server counts 20, and a manager corrects batch 1 to 10
  served and 14 remaining, and batch 2 to 18 served and 6 remaining. At 12:36 a server sends
  `{"remaining": 2}` by mistake, and `{"remaining": 20}` ten seconds later.
- Right: at 12:50, 6 are available and 14 expired, as they are without the mistake. Batch 1's time ended
  at 12:45, and the service had been told which tray held what. SPEC.md says that a batch past its
  holding time never counts as available.
- Seen: batch 1 has 0 and batch 2 has 20. At 12:50 `available` is 20, and `expired` and `wasted` are 0.
  The next count is accepted without `expired`, so nobody is told to pull the old tray.

**2. A count that's too high, put right in ten seconds, still spoils the next day's refills.**
- Input: one portion goes each minute. Count 8 at 12:40. At 12:44 send 44 by mistake, and 4 ten seconds
  later. Count 0 at 12:48. The next day, cook job 1 for opening, and don't count.
- Right: that day's job 2 is offered at about 12:11, and `empties_at` is 12:25, as without the mistake.
- Seen: `empties_at` is 12:42, and job 2 isn't offered until 12:28. At the same pace, the pan would be
  empty from 12:24 to 12:38.
- It can reach the prep list too. With no job 2, count 4 at 12:20, 23 by mistake at 12:21, and 3 ten
  seconds later. The next day's `planned_portions` is 182, where it's 119 without the mistake.

**3. Correcting one batch's size cuts the pace at which the other batches were sold.**
- Input: one portion goes each minute. Claim job 3 at 12:36, and count 4 at 12:44. At 12:46 the cook
  finishes it with `{"portions": 240}`, meaning 24. At 12:50 count 22, and then, as README.md advises,
  correct batch 3 to 24 made, 2 served and 22 remaining. Go on to the next day, as in bug 2.
- Right: that day opens with a batch of 24, as it does without the mistake. Every count was true, the
  figures have been corrected, and the 44 sold by 12:44 were never in doubt. NOTES.md has a correction
  scale the whole day, but no owner would want half a counter at noon because of that.
- Seen: the next day's job 1 is for 12, which is 12 minutes' worth. `empties_at` says that it will last
  until 12:43, and job 2 isn't offered until 12:29. A count at 12:05 does bring the offer at once.

**4. Following the advice in `more_than_expired` takes expired food out of the good tray's figures.**
- Input: at 12:46 a server pulls 10 expired portions, beside a full second tray, and mistypes it as
  `{"remaining": 24, "expired": 1}`. Sending it again with 10, or with the other 9, gets 409, "Fewer than
  that have expired. Report any others as a discard." So they send the discard `{"portions": 9}`.
- Right: doing as the service says leaves 24 available and 10 wasted. Or else it should send them to a
  manager, for a correction.
- Seen: the 9 come from batch 2, so `available` is 15, and a true count then gets 409 `more_than_made`.
  That ends like the first review's bug 3, but README.md's way around that doesn't work here: a discard
  that names batch 1 gets 409 `more_than_available`.

### Gaps for the owner to decide

Each of these was seen.

- **Food whose job was claimed late gets extra holding time.** A tray is ready at 12:00, but its job was
  released by mistake, so the cook claims the next one at 12:20. A true `ready_minutes_ago` of 20 gets
  `before_claim`, and without it the batch is good until 13:05, where 12:45 is true.
- **A count sent to the wrong pan erases real minutes out.** A pan has been empty since 12:10. Count 5 at
  12:40, and 0 ten seconds later. Its 30 minutes out become 0, and no route can put them back.
- **A correction with no count before it misleads the next day.** Count 24 at 12:01, and at 12:24 correct
  batch 1 to all served: the next plan is 235. With no count at all, correcting it to 6 served and 18
  discarded leaves the plan at 120, where the same figures in a count give 81. NOTES.md says that they're
  "spread evenly over the time that the pan had food", and README.md warns only of a needless job.
- **Stopped days push out a dish's history.** After ten lunches at which it was stopped all day, a plan
  of 86 that was learned from real sales went back to the manager's guess of 120.
- **A wrong closing time can block the next lunch.** Once a job is claimed, a lunch that was entered as
  24 hours long can't be shortened or canceled, and one that opens before its end gets 409 `overlap`.
- **A dish with a short holding time can be out for the last half hour.** With a hold of 10 minutes, only
  batches of 24 and one sale a minute, an empty pan's offer is gone by 13:21, and doesn't come back.
- **Revising a dish changes a job that's cooking.** At 11:57, a cooking time of 2 and a new station took
  job 1 off its cook's board and made it overdue, and another cook could release it.
- **`GET /healthz` says `ok` while nothing can be saved.** It did with writes getting 507 for lack of room,
  and for two minutes of 503s after the data folder was replaced.
