# Cafeteria Refill Calls

This is an HTTP service that helps one cafeteria keep its counters full at noon, and waste little at
closing. Servers tell it how many portions are left. It predicts when each dish will run out, and asks
the cooks for more in time, in smaller amounts as lunch winds down. Managers read from it how much to
prepare, and afterward how long each dish was out and how much was wasted.

## The words that it uses

- A **dish** is something that the kitchen makes. It's cooked at a station, such as the stove, and has
  a cooking time, the sizes that it can be made in, and a **holding time**, which is how long it may sit out.
- A **pan** is one dish at one lunch. It stands for all of that dish on the counter, however many trays
  that takes.
- A **batch** is the portions that were cooked together for a pan, usually one tray. They're **good**
  until their holding time ends or lunch closes, and have then **expired**. Only good ones are `available`.
- A **job** asks the cooks for one batch, and every batch comes from one. The service offers it on the
  station's board, and resizes or withdraws it as demand changes, until a cook **claims** it. The cook
  then **finishes** it, which adds the batch to the pan, or **releases** it with nothing made. It's
  **due** one cooking time after the claim, and `overdue` from five minutes after that.
- A **count** is a server's report of how many good portions are in a pan. Those that have gone are
  booked as served, from the batches in the order that they were finished. How fast they went is the
  **pace**, which today's forecast and later days' go by.
- A **run** is a series of counts of one pan, during which none of its batches is finished, discarded
  from, corrected or expires. A later count in a run, or **recount**, puts an earlier one right.
- A **discard** reports good food that was thrown away, as after a spill.
- A **correction** changes one batch's figures, and is kept on record. A manager can send one, and the
  service adds one when a count finds portions that had been booked as served.

## Running a lunch

Build the service, and start it:

    stet build
    OWNER_NAME=olga OWNER_PASSWORD='a long password' tmp/main

That makes the first account, and serves http://127.0.0.1:8080. `HOST` and `PORT` change the address.
The data is saved in the folder `DATA` (default `data`), and is also held in memory.

Paste the examples on this page, in order, into bash in another terminal. They need curl, Python 3,
GNU date and a service with no data yet. The first logs in, adds a dish and plans a lunch that opens now.

```sh
api() { curl -s "127.0.0.1:8080$1" -H "Authorization: Bearer $TOKEN" ${2:+--json "$2"} ${3:+-X "$3"}; echo; }
pick() { python3 -c "import json, sys; print(json.load(sys.stdin)$1)"; }

TOKEN=$(curl -s 127.0.0.1:8080/login --json '{"name": "olga", "password": "a long password"}' | pick '["token"]')
DISH=$(api /dishes '{"name": "Curry", "station": "stove", "cook_minutes": 10, "hold_minutes": 45,
  "batch_sizes": [6, 12, 24], "expected_portions": 120}' | pick '["id"]')
LUNCH=$(api /lunches "{\"opens_at\": \"$(date -Iseconds)\",
  \"closes_at\": \"$(date -Iseconds -d '2 hours')\", \"dishes\": [\"$DISH\"]}" | pick '["id"]')
PAN=$(api /lunches/$LUNCH | pick '["pans"][0]["id"]')
```

Now cook the first batch, and count it. Each reply is JSON, and the comments show what to look for in it.

```sh
api /stations/stove/jobs                  # Job 1 is on offer: "portions":24,"status":"open"
api /pans/$PAN/jobs/1/claim '{}'          # "status":"cooking"
api /pans/$PAN/jobs/1/finish '{}'         # "status":"done"
api /pans/$PAN/counts '{"remaining": 5}'  # "available":5, and "empties_at" is minutes away
api /stations/stove/jobs                  # So a refill is on offer: "number":2
api /lunches/$LUNCH/report                # "made":24,"served":19,"discarded":0,"remaining":5
```

## Planning a quiet day

Say once how many come to an ordinary lunch. Then give the quiet one its own headcount, and read what
to thaw and chop from each pan's `planned_portions`. The plan also learns from today's counts, so its
figures will differ if you took more than a minute over the commands above.

```sh
api /cafeteria '{"usual_diners": 200}' PUT
FRIDAY=$(api /lunches "{\"opens_at\": \"$(date -Iseconds -d 'next friday 12:00')\",
  \"closes_at\": \"$(date -Iseconds -d 'next friday 14:00')\", \"dishes\": [\"$DISH\"],
  \"expected_diners\": 70}" | pick '["id"]')
api /lunches/$FRIDAY                                          # "planned_portions":42, in place of 120
api /lunches/$FRIDAY/expected '{"expected_diners": 100}' PUT  # With visitors, "planned_portions":60
```

Once that lunch has closed, send the till's figure to `PUT /lunches/:id/actual`, as in
`{"actual_diners": 96}`, so that later lunches learn the right amount from it. Before closing, that gets
`lunch_not_over`. Add `"unusual": true` for a day that they shouldn't learn from at all, like one with
a fire drill.

A past lunch with no headcount of its own counts as the present `usual_diners`, even if that has changed.

## When a dish can't be made

If the chicken runs out or the fryer breaks, a manager stops that pan's refills. Its job on offer leaves
the station's board, and the pan shows `stopped`, so that servers know not to promise more.

```sh
api /pans/$PAN/stopped '{"stopped": true}' PUT   # "stopped":true, and job 2 has "status":"withdrawn"
api /pans/$PAN/stopped '{"stopped": false}' PUT  # It can be made again, by a new job with "number":3
```

- **A job that's already cooking stays on the board,** and in the pan's `cooking`. Finish it if the food
  gets made, and release it if not. Either way, no other is offered.
- **Keep counting.** What's on the counter is still served, and an empty pan runs up minutes out of stock.
- **Stop each pan that's affected.** Other dishes at that station, and the same dish tomorrow, go on as
  before. A pan can be stopped days ahead, and until its lunch closes.

## Routes

The roles are `server`, `cook`, `manager` and `owner`, and each may do all that the ones before it may.

| Route | Role | Body, or what it shows |
|-|-|-|
| `POST /login` | anyone | `name`, `password`. Returns a bearer `token` |
| `POST /logout` | server | |
| `POST /password` | server | `old_password`, `new_password`. Returns a new `token` |
| `POST /staff` | manager | `name`, `password`, `role` |
| `GET /staff`, `DELETE /staff/:id` | manager | |
| `PUT /cafeteria` | manager | `usual_diners`, which has to be set before a lunch can have a headcount, and can't be cleared |
| `GET /cafeteria` | server | `usual_diners`, or null |
| `POST /dishes`, `PUT /dishes/:id` | manager | As above. `expected_portions` is a guess at a lunch of `usual_diners`, used until there's history |
| `POST /lunches` | manager | `opens_at`, `closes_at` (RFC 3339), `dishes` (ids), and `expected_diners` if it's known |
| `PUT /lunches/:id/expected` | manager | `expected_diners`, or null to clear it. Only until closing |
| `PUT /lunches/:id/actual` | manager | `actual_diners` (default null) and `unusual` (default false), and replaces both. Only from closing |
| `POST /lunches/:id/pans` | manager | `dish`, to add one to the menu. It can't be taken off again |
| `DELETE /lunches/:id` | manager | Only until a job has been claimed |
| `GET /dishes`, `GET /lunches` | server | |
| `GET /lunches/:id` | server | Each pan's `available`, `expired`, `cooking`, `empties_at`, `planned_portions` and `stopped` |
| `GET /lunches/:id/report` | server | Each dish's minutes out of stock and on the counter, waste and balance |
| `GET /pans/:id` | server | The pan with its batches, jobs and corrections |
| `POST /pans/:id/counts` | server | `remaining` good portions. If a batch has expired or lunch has closed, also `expired`: how many were pulled and thrown away |
| `POST /pans/:id/discards` | server | `portions` of good food thrown away, as after a spill, and their `batch`. That can be left out if they're all the good portions, or only one good batch has any |
| `POST /pans/:id/corrections` | manager | `batch`, `reason`, and the true `tally`: `made`, `served`, `discarded`, `remaining`, as of the last count |
| `PUT /pans/:id/stopped` | manager | `stopped`: true to stop its refills, or false to resume them. Only until closing |
| `GET /stations/:station/jobs` | server | The open and cooking jobs, oldest first |
| `POST /pans/:id/jobs/:number/claim` | cook | Starts the job. The reply has the size to cook |
| `POST /pans/:id/jobs/:number/finish` | its cook, a manager, or any cook once it's `overdue` | `{}`, or the `portions` really made, and `ready_minutes_ago` (a whole number, 0 to 1,440) if the report is late |
| `POST /pans/:id/jobs/:number/release` | the same | Gives the job up, with nothing made |
| `GET /healthz` | anyone | |

A lunch, its line in the list and its report show `expected_diners`, `actual_diners` and `unusual`.
Lists of staff, dishes and lunches have `items` and `next`. Pass `next` as `?from=` for the next page.
An error has an `error` code and a `message`. Send an `Idempotency-Key` header to retry a write safely.
Someone who sends too many writes under `/pans` gets 429, with `Retry-After`.

## What staff need to know

The service knows only what it's told, so it has these limits.

### At the counter

- **Serve the oldest tray first.** The service takes it that you do, so otherwise old food can show as
  available.
- **Count every batch, also after closing.** A batch that nobody counts is reported as all waste.
- **Put a mistyped count right at once,** by counting again. A mistaken count that stands for a minute
  can still skew the pace, and so can correcting a batch. Marking the lunch unusual keeps that out of
  later plans. The batches' figures come right however late the recount is, unless one of them has been
  finished, discarded from or corrected since the slip, or has expired.
- **A mistaken 0 has to be put right before the food expires.** If it's found only after that, the report
  keeps its minutes out of stock.
- **A mistyped `expired` needs a manager's correction.** Sending a higher number afterward gets
  `more_than_expired`, whose message says to report any others as a discard. That's right when good
  portions were thrown out with the expired ones. After a mistyped `expired`, ignore it and ask a
  manager for a correction, since a discard would come out of the good food.
- **If a batch's record has too few for a discard,** discard what it has, and the rest from another.

### In the kitchen

- **Finish a job before its tray is counted.** Otherwise the tray can be booked twice, until the next
  count, and real minutes out of stock can be erased. The count is refused, with `finish_first`, only if
  the job is due and the count is higher than the pan's `available`.
- **A late cook has to say so.** Without `ready_minutes_ago`, the holding time starts at the report.
  Give the food's true age, even if it was ready before its job was claimed.
- **A late tray that waited in the kitchen makes the pace read low.** It's taken to have been selling
  since it was ready, or since the pan's last count if that's later.

### For managers

- **Count before you correct.** A correction is as of the last count, so one that gives what's in the
  pan now can bring on a needless job.
- **Check a lunch's closing time before cooking starts.** Once a job is claimed, a lunch with a wrong
  closing time can't be canceled. Lunches can't overlap, so it can block the next one.
- **Stopped days push out a dish's history.** The forecast learns from a dish's last ten lunches, and
  those at which it was stopped still take places among them.

### For whoever runs the service

- **`GET /healthz` says `ok` even while nothing can be saved,** as when the disk is full.
- **Upgrade between lunches, with a backup,** since an older version may refuse newer data.

## What's proved, and what isn't

### In short

A rule that's proved holds for every possible input, and one that's tested held for the cases that were
tried. It's proved that:
- Food that's already cooking is counted before more is ordered, and none is ordered for a stopped pan
  or too late to be ready before closing.
- A batch that's past its holding time never counts as available.
- Portions made always equal those served, discarded and remaining.
- Every correction is recorded, and the record is never changed.
- A job goes to one cook, and isn't withdrawn or resized once it's claimed.
- Nobody sees or changes the kitchen's records without logging in.

The forecast, the size of each batch, the minutes out of stock, what each role may do and recovery from
a crash are only tested. The proofs are about the records, which can differ from the real pan, as
"What staff need to know" describes.

### Rule by rule

`stet prove --thorough` checks the proofs, and `stet test --thorough --scripts` runs the tests.

The numbers are those of the rules in NOTES.md. "Every change" means every route and the timer,
including any that are added later. Those rules are also checked each time that data is saved.

The proofs trust the machine's clock and what staff report, and that batches are served in the order
reported.

**1. Cooking portions are counted.** After each event in a pan, it's proved that:
- A job is on offer only if what's in the pan and what's cooking are forecast to run out within the
  cooking time and its margin.
- If they are, a job is always on offer, unless the pan is stopped or the food wouldn't be ready before
  the last quarter of lunch.
- Diners who came before a batch was ready don't count against it, so it isn't ordered again for them.

These take the forecast as given. The forecast and the choice of batch size are only tested.

**2. Expired food is never available.** It's proved that:
- A pan's `available` has only the batches that haven't expired, and no route shows a pan or its jobs,
  or reports on it, as of a time before the request.
- A new batch expires its holding time after its cook says it was ready, or at closing if that's sooner.
- A discard that names no batch never makes old food look fresh.
- `empties_at` is never later than the expiry of the pan's last good portions.
- No change leaves a good batch older than the pan's holding time, even one that shortens that time.
  No change puts off a batch's expiry, and a pan's time never goes back.

That a revised dish, and so a new holding time, reaches its pans is only tested. A retry with the same
`Idempotency-Key` gets the first reply, with its old figures. The proof covers what's shown through
`pan_summary`, `job_view` and `outcome`, so a new view has to use those.

**3. Portions balance.** It's proved that:
- Portions made equal portions served, discarded and remaining, in each batch and in a dish's report.
  A dish's portions are its batches' sums, and its waste is what was discarded or has expired.
- Finishing a job adds one batch, with the portions that the cook reported, or else the job's. In
  every change, the batches added are as many as the jobs finished.
- A discard books just its portions, out of the good ones. A count books the expired portions that
  were pulled as discarded, leaves what was counted, and books the rest as served.
- While a job is due and still cooking, no count raises `available`. That doesn't prove that its tray is
  booked only once, since a count can include the tray and still be lower than the last.
- A count is refused only if it would raise `available` then, doesn't say how much expired food was
  pulled, or has more good or pulled portions than the records allow.
- A discard is refused only if the records have too few good portions or no such batch, or it would
  have to choose a batch. A correction is refused only if there's no such batch. The limits on
  corrections and on writes apply as well.

Which of the expired batches a pull is booked to isn't proved, and the whole lunch's total of waste is
only tested.

**4. Corrections are recorded, and stay.** It's proved that:
- A manager's correction changes one batch, and adds one record with the figures before and after.
- Each new record has the id and the name of the person whose count or correction made it.
- No change alters or removes a recorded correction. Without a new one that names a batch, that batch's
  portions made don't change, and its portions served and discarded don't fall.
- No change by a server or a cook uses the room for a pan's last 100 corrections.
- In every change, a pan keeps its lunch, its dish and its hours, a new pan has nothing cooked, and
  one that a cook has started on isn't deleted.

Looking up that person's name, and the figures from before in a count's record, are only tested.

**5. A started job stays.** It's proved that:
- A pan has at most one job on offer. Only that one can be claimed, and it goes to whoever claims it.
- In every change, a started job keeps its cook and its size. It ends once, by being finished or released.
- Its cook or a manager can end it, and so can any cook from five minutes after it's due. Nobody else
  can. They may give the food any age up to a day, whenever the job was claimed.

That a job on offer can be claimed, and the `overdue` that a job shows, are only tested.

**6. No refill is too late.** It's proved that no change saves an offer, and no job is started, unless
it could be ready before closing. The offers on a station's list may be a minute behind.

**7. Access.** It's proved that every route but `POST /login` and `GET /healthz` needs a login. That
only managers change dishes, lunches, menus and headcounts is checked on every change, and isn't proved.
The role that each route needs, and who may change accounts, are only tested. So is who counts as a cook
or a manager in the other rules, and that only a manager can send a correction.

**8. A discard never chooses between batches.** It's proved that one that names a batch changes no other,
and that one that names none takes from a batch only if no other is left with good portions.

**9. A headcount changes nothing that was cooked.** It's proved that every change to `usual_diners`, or
to a saved lunch's headcounts or `unusual`, leaves each pan's batches, corrections and started jobs as
they were. Also, no change clears `usual_diners`, or gives a lunch a headcount before it's set.

**10. More diners never get a smaller plan.** That's proved of the forecast's arithmetic, rounding
included, as long as no earlier sales are negative or over a billion. That they're never negative, and
that a pan's `planned_portions` comes from that arithmetic with its lunch's headcount, are only tested.
So is the amount itself.

**11. An unusual lunch isn't learned from.** It's proved that the history that's looked up for a pan has
only sales from lunches that aren't marked unusual. That each read and each plan looks it up afresh is
only tested. A job that was on offer before a lunch was marked may keep its size for a minute.

**12. A stopped pan gets no refill.** It's proved that:
- No change leaves a job on offer on a stopped pan, or adds or starts one there. A job that was already
  cooking can still bring its batch.
- No count, discard, correction, job, revised dish or passing minute stops or resumes a pan, and nor
  does any change to a headcount.
- A pan refuses to be stopped or resumed only from closing. Otherwise it takes the value that it's
  given, and its batches, corrections and started jobs stay as they were.

That only a manager stops or resumes a pan is checked on every change, and isn't proved. That only
`PUT /pans/:id/stopped` asks for it, and that a stopped pan's forecast and minutes out go on as before,
are only tested.

**13. Stopping one pan stops no other.** It's proved that a change that stops or resumes a pan touches
no other pan, and that a new pan isn't stopped.

**14. A recount doesn't move food between batches.** It's proved that:
- If a count follows another with no batch expiring between them, each batch has the figures that it
  would have if the first had given the second's `remaining`.
- A count books sales to the batches in the order reported, from the figures kept for its run.
- No claim, release, stop, revised dish or passing minute changes what's kept about a run.

That those figures fit the batches is checked on every count. That they're from before the run's first
count, that a finish, a discard, a correction or an expiry ends a run, and that a recount works with
other events between the counts, are only tested.

**The limit on writes.** It's proved that a request pays from an allowance before it counts, discards,
corrects, stops or resumes a pan, or claims or ends a job. That it's the sender's allowance, and its size,
are only tested. It limits the rate and not the total: each reply to a request with an `Idempotency-Key`
is still kept for a day, and even a write that gets 429 has two audit lines on standard error, so cap the log.

The proofs cover calls that don't panic, and take the server library's word for its routing and its
store. These are only tested too:
- That the forecast uses the dish's last ten ordinary lunches that have opened, and when it has a pan sell out.
- That the sales behind the forecast add up to the portions served.
- The minutes out, those that are given back after a mistake, and those that a late batch adds to the
  pace. They're compared with plain models over generated lunches.
- That a count within 60 seconds replaces the earlier ones in the pace and the minutes out.
- That each route passes on what was sent, and the JSON of its reply.
- That a new headcount reaches its pans, and that the timer plans each pan every minute.
- That sales which an older version saved are read as they were.
- Simultaneous requests, recovery from crashes, and the limits.
