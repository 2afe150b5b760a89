# Cafeteria Refill Calls

An HTTP service for one cafeteria. Servers report the portions left in each pan. The service predicts
when the pan will empty, offers cooks refill jobs by station, shrinks the batches toward closing, and
withdraws unstarted jobs when demand drops. It reports each dish's minutes out and portions wasted.

## Running it

    stet build
    OWNER_NAME=olga OWNER_PASSWORD='a long password' tmp/main

That makes the first account, and serves http://127.0.0.1:8080. `HOST` and `PORT` change the address.
The data is saved in the folder `DATA` (default `data`), and is also held in memory.

This plans a lunch that opens now, cooks the first batch and reports a count:

```sh
api() { curl -s "127.0.0.1:8080$1" -H "Authorization: Bearer $TOKEN" ${2:+--json "$2"}; echo; }
pick() { python3 -c "import json, sys; print(json.load(sys.stdin)$1)"; }

TOKEN=$(curl -s 127.0.0.1:8080/login --json '{"name": "olga", "password": "a long password"}' | pick '["token"]')
DISH=$(api /dishes '{"name": "Curry", "station": "stove", "cook_minutes": 10, "hold_minutes": 45,
  "batch_sizes": [6, 12, 24], "expected_portions": 120}' | pick '["id"]')
LUNCH=$(api /lunches "{\"opens_at\": \"$(date -Iseconds)\",
  \"closes_at\": \"$(date -Iseconds -d '2 hours')\", \"dishes\": [\"$DISH\"]}" | pick '["id"]')
PAN=$(api /lunches/$LUNCH | pick '["pans"][0]["id"]')

api /stations/stove/jobs
api /pans/$PAN/jobs/1/claim '{}'
api /pans/$PAN/jobs/1/finish '{}'
api /pans/$PAN/counts '{"remaining": 20}'
api /lunches/$LUNCH/report
```

## Routes

The roles are `server`, `cook`, `manager` and `owner`, and each may do all that the ones before it may.

| Route | Role | Body, or what it shows |
|-|-|-|
| `POST /login` | anyone | `name`, `password`. Returns a bearer `token` |
| `POST /logout` | server | |
| `POST /password` | server | `old_password`, `new_password`. Returns a new `token` |
| `POST /staff` | manager | `name`, `password`, `role` |
| `GET /staff`, `DELETE /staff/:id` | manager | |
| `POST /dishes`, `PUT /dishes/:id` | manager | As above. `expected_portions` is a guess at one lunch, used until there's history |
| `POST /lunches` | manager | `opens_at`, `closes_at` (RFC 3339), `dishes` (ids) |
| `POST /lunches/:id/pans` | manager | `dish`, to add one to the menu |
| `DELETE /lunches/:id` | manager | Only until a job has been claimed |
| `GET /dishes`, `GET /lunches` | server | |
| `GET /lunches/:id` | server | Each pan's `available`, `expired`, `cooking` and `empties_at` |
| `GET /lunches/:id/report` | server | Each dish's minutes out of stock and on the counter, waste and balance |
| `GET /pans/:id` | server | The pan with its batches, jobs and corrections |
| `POST /pans/:id/counts` | server | `remaining` good portions. If a batch has expired or lunch has closed, also `expired`: how many were pulled and thrown away |
| `POST /pans/:id/discards` | server | `portions` of good food thrown away, as after a spill |
| `POST /pans/:id/corrections` | manager | `batch`, `reason`, and the true `tally`: `made`, `served`, `discarded`, `remaining` |
| `GET /stations/:station/jobs` | server | The open and cooking jobs, oldest first |
| `POST /pans/:id/jobs/:number/claim` | cook | Starts the job. The reply has the size to cook |
| `POST /pans/:id/jobs/:number/finish` | its cook, or a manager | `{}`, or the `portions` really made |
| `POST /pans/:id/jobs/:number/release` | its cook, or a manager | Gives the job up, with nothing made |
| `GET /healthz` | anyone | |

Lists of staff, dishes and lunches have `items` and `next`. Pass `next` as `?from=` for the next page.
An error has an `error` code and a `message`. Send an `Idempotency-Key` header to retry a write safely.

## What's proved, and what isn't

Proved, of the kitchen's logic:
- Portions made equal portions served, discarded and remaining, in each batch and in a dish's report.
- A pan's `available` has only the batches that haven't expired. A batch expires no later than its
  holding time after it's finished, and no count, correction or change of dish extends that.
- After each change to a pan, a job is on offer only if the forecast demand, up to when a refill is
  needed, is more than the portions in the pan and cooking that will still be good then. Such a job
  could also be ready before closing.
- A pan has at most one job on offer. Only that one can be claimed, and a claimed job keeps its cook
  and its size.
- A pan's list of corrections only grows. Without a new entry, a batch's portions made don't change,
  and its portions served and discarded don't fall.

Checked on every change to the data: only managers change dishes and lunches, and a pan is never
deleted once a cook has started on it.

Only tested:
- The forecast, `empties_at`, the choice of batch size, and that a needed refill is ordered.
- The minutes out, the waste, and the split between served and discarded. These are compared with a
  plain model of the counter over generated lunches.
- The routes, roles and timer, simultaneous requests, recovery from crashes, and the limits.
