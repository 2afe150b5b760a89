// The cooks' routes.
import json { Json }
import server/http { Request, Response }
import server/rate
import server/verbs { Verbs }
import ./access { Cook, Employee, pan_writes }
import ./dish { BatchSize, Station }
import ./event { Event, MinutesAgo }
import ./kitchen
import ./state { database }
import ./views { JobView }

pub fn add_routes(edit router: http.Router<Text>) {
  router.read("GET /stations/:station/jobs", show_board)
  router.write("POST /pans/:id/jobs/:number/claim", start)
  router.write("POST /pans/:id/jobs/:number/finish", finish)
  router.write("POST /pans/:id/jobs/:number/release", release)
}

data Board is Json { jobs: List<JobView> }

// The station's open and cooking jobs, oldest first.
fn show_board(_: Employee, request: Request, station: Station) -> Board {
  now = Clock.now()
  database.read(request, state => {
    var jobs = List<JobView>()
    for row in state.pans.all_with_key(it => it.busy_station, station) {
      pan = row.value().pan.as_of(now)
      for at, job in pan.jobs.all {
        if job.is_pending() { jobs.push(views.job_view(row.key(), pan, at + 1)) }
      }
    }

    jobs.sort_by(job => job.ordered_at)
    Board { jobs }
  })
}

fn start(cook: Cook, request: Request, id: Str, number: Int) -> Response {
  change_job(cook, request, id, number, :start(number))
}

data Made is Json {
  portions: BatchSize?,  // none if it's what the job asked for
  ready_minutes_ago: MinutesAgo = 0,
}

fn finish(cook: Cook, request: Request, id: Str, number: Int, made: Made) -> Response {
  change_job(cook, request, id, number, :finish(number, made.portions, made.ready_minutes_ago))
}

fn release(cook: Cook, request: Request, id: Str, number: Int) -> Response {
  change_job(cook, request, id, number, :release(number))
}

fn change_job(cook: Cook, request: Request, id: Str, number: Int, event: Event) -> Response {
  rate.enforce(pan_writes, cook.caller.id)
  database.write(request, cook.caller, (state, tx) => {
    pan = kitchen.apply(edit state, tx, id, event)
    http.json_of(200, views.job_view(id, pan.as_of(Clock.now()), number))
  })
}
