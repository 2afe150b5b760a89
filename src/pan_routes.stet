// The routes for servers' reports, and for managers to correct a pan or stop its refills.
import error
import json { Json }
import server/http { Request, Response }
import server/rate
import server/saved_state { Tx }
import server/verbs { Verbs }
import ./access { Employee, Manager, pan_writes }
import ./dish { BatchSize, Portions }
import ./event { Event }
import ./kitchen
import ./state { State, database }
import ./stock { Reason, Tally }
import ./views { PanView }

pub fn add_routes(edit router: http.Router<Text>) {
  router.read("GET /pans/:id", show)
  router.write("POST /pans/:id/counts", count)
  router.write("POST /pans/:id/discards", discard)
  router.write("POST /pans/:id/corrections", correct)
  router.write("PUT /pans/:id/stopped", set_stopped)
}

fn show(_: Employee, request: Request, id: Str) -> PanView {
  now = Clock.now()
  database.read(request, state => {
    row = error.found(state.pans.get(id))
    views.pan_view(id, kitchen.current_pan(state, row, now))
  })
}

// `remaining` is the good portions in the pan, and `expired` is those just pulled and thrown away.
data Count is Json { remaining: Portions, expired: Portions? }

fn count(caller: Employee, request: Request, id: Str, sent: Count) -> Response {
  rate.enforce(pan_writes, caller.id)
  database.write(
    request,
    caller,
    (state, tx) => change(edit state, tx, id, :count(sent.remaining, sent.expired)),
  )
}

data Discard is Json { portions: BatchSize, batch: Int? }

fn discard(caller: Employee, request: Request, id: Str, sent: Discard) -> Response {
  rate.enforce(pan_writes, caller.id)
  database.write(
    request,
    caller,
    (state, tx) => change(edit state, tx, id, :discard(sent.portions, sent.batch)),
  )
}

data NewCorrection is Json { batch: Int, tally: Tally, reason: Reason }

fn correct(caller: Manager, request: Request, id: Str, sent: NewCorrection) -> Response {
  rate.enforce(pan_writes, caller.id)
  database.write(
    request,
    caller,
    (state, tx) => change(edit state, tx, id, :correct(sent.batch, sent.tally, sent.reason)),
  )
}

data Stopped is Json { stopped: Bool }

fn set_stopped(caller: Manager, request: Request, id: Str, sent: Stopped) -> Response {
  rate.enforce(pan_writes, caller.id)
  database.write(
    request,
    caller,
    (state, tx) => change(edit state, tx, id, :set_stopped(sent.stopped)),
  )
}

fn change(edit state: State, tx: Tx, id: Str, event: Event) -> Response {
  pan = kitchen.apply(edit state, tx, id, event)
  http.json_of(200, views.pan_view(id, pan.as_of(Clock.now())))
}
