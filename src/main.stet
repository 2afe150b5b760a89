// A cafeteria's refill service. It predicts when each pan will empty, and gives cooks refill jobs.
// NOTES.md lists the rules that must always hold, and README.md says what checks each of them.

import cores
import settings
import system
import server/auth
import server/config
import server/http
import server/members
import server/rate
import server/saved_state
import ./access { Role }
import ./accounts
import ./cafeteria_routes
import ./dish_routes
import ./job_list
import ./job_routes
import ./kitchen
import ./lunch_routes
import ./pan { Pan }
import ./pan_routes
import ./report
import ./state { database }
import ./views

// A saved pan's time may be a minute old, or more after an outage. No route shows or reports one
// without first bringing it up to a time that the clock gave during that request.
claim before views.pan_summary(_, pan) inside http.run_route { is_up_to_date(pan) }
claim before views.job_view(_, pan, _) inside http.run_route { is_up_to_date(pan) }
claim before report.outcome(pan) inside http.run_route { is_up_to_date(pan) }

spec fn is_up_to_date(pan: Pan) -> Bool {
  any Clock.now returned now { pan.now >= now }
}

// A job is only offered by the one function whose claims say when.
claim never uses job_list.JobList.offer except [pan.Pan.plan]

// A request has paid from an allowance before it changes a pan, unless it's planning a lunch or
// revising a dish.
claim before kitchen.apply(_, _, _, event) inside http.run_route, kitchen.tick {
  event is :tick | :revise(_) or rate.enforce(access.pan_writes, _, 1) returned _
}

fn add_routes(edit router: http.Router<Text>) {
  claim before http.Router.adds(_, route, _) {
    route.entry is :credential | :staff
      or route.text == "POST /login"
      or route.text == "GET /healthz"
  }

  accounts.add_routes(edit router)
  cafeteria_routes.add_routes(edit router)
  dish_routes.add_routes(edit router)
  lunch_routes.add_routes(edit router)
  pan_routes.add_routes(edit router)
  job_routes.add_routes(edit router)
  kitchen.watch_pans(edit router)
  router.health("/healthz", () => true)
}

fn sign_in(request: http.SignInRequest) -> auth.SignIn<Text> {
  members.identify_caller(request, database.members())
}

pub fn main() {
  system.private_file_modes()  // so that this machine's other users can't read what it saves
  host = settings.host("HOST") else "127.0.0.1"
  port = settings.port("PORT") else 8080
  http_config = http.Config {
    max_body: 65_536,
    staff_role: Role.manager.rank,
    logged_params: ["id"],
  }

  // Check the settings first, since opening the data may upgrade it, and that can't be undone.
  http_config.validate(host)
  with saved_state.Store = database.open() {
    members.add_admin_from_env("OWNER_NAME", "OWNER_PASSWORD", database, Role.owner.rank)
    cores.each(config.core_count(port), _ => {
      http.serve(
        host,
        port,
        http_config,
        sign_in,
        http.coded_errors,
        add_routes,
        store: database.upkeep(),
      )
    })
  }
}
