// The routes for what the manager says about the whole cafeteria.
import json { Json }
import server/http { Request, Response }
import server/verbs { Verbs }
import ./access { Employee, Manager }
import ./lunch { Diners }
import ./state { State, database }

pub fn add_routes(edit router: http.Router<Text>) {
  router.read("GET /cafeteria", show)
  router.write("PUT /cafeteria", revise)
}

data CafeteriaView { usual_diners: Diners? }

CafeteriaView is Json { writes_null = true }

fn view(state: State) -> CafeteriaView { CafeteriaView { usual_diners: state.usual_diners } }

fn show(_: Employee, request: Request) -> CafeteriaView {
  database.read(request, state => view(state))
}

data Usual is Json { usual_diners: Diners }

fn revise(caller: Manager, request: Request, sent: Usual) -> Response {
  database.write(request, caller, (state, _) => {
    state.usual_diners = sent.usual_diners
    http.json_of(200, view(state))
  })
}
