// The routes for planning lunches, and for seeing how one is going or went.
import error
import format
import json { Json }
import time
import server/http { Created, Reply, Request, Response }
import server/saved_state { Tx }
import server/verbs { Verbs }
import ./access { Employee, Manager }
import ./hours { Hours, is_valid }
import ./kitchen
import ./lunch { Diners, Lunch, Turnout }
import ./paging { Page }
import ./pan { Pan }
import ./report { Outcome }
import ./state { PanRow, State, database }
import ./views { PanSummary }

pub fn add_routes(edit router: http.Router<Text>) {
  router.read("GET /lunches", list)
  router.write("POST /lunches", create)
  router.read("GET /lunches/:id", show)
  router.write("DELETE /lunches/:id", cancel)
  router.write("POST /lunches/:id/pans", extend_menu)
  router.write("PUT /lunches/:id/expected", set_expected)
  router.write("PUT /lunches/:id/actual", set_actual)
  router.read("GET /lunches/:id/report", show_report)
}

const max_pans = 200
const max_lunches_ahead = 400  // Revising a dish edits them all in one change.

data LunchHeading is Json {
  id: Text,
  opens_at: Moment,
  closes_at: Moment,
  turnout: format.Flat<Turnout>,
}

fn heading(id: Str, lunch: Lunch) -> LunchHeading {
  Hours { opens_at, closes_at } = lunch.hours
  LunchHeading { id, opens_at, closes_at, turnout: format.Flat { value: lunch.turnout } }
}

fn list(_: Employee, request: Request, wanted: paging.Wanted) -> Page<LunchHeading> {
  database.read(request, state => {
    latest_first = state.lunches.all_by(it => it.opens_at).reversed()
    page = latest_first.page(wanted.from, wanted.limit, (id, lunch) => heading(id, lunch))
    Page { items: page.items, next: page.next }
  })
}

data LunchView is Json { heading: format.Flat<LunchHeading>, pans: List<PanSummary> }

fn view(state: State, id: Str, now: Moment) -> LunchView {
  lunch = error.found(state.lunches.get(id))
  var pans = List<PanSummary>()
  for row in state.pans.all_with_key(it => it.lunch, id) {
    pans.push(views.pan_summary(row.key(), kitchen.current_pan(state, row.value(), now)))
  }

  LunchView { heading: format.Flat { value: heading(id, lunch) }, pans }
}

fn show(_: Employee, request: Request, id: Str) -> LunchView {
  now = Clock.now()
  database.read(request, state => view(state, id, now))
}

data NewLunch is Json {
  opens_at: Moment,
  closes_at: Moment,
  dishes: List<Text>,
  expected_diners: Diners?,
}

fn create(caller: Manager, request: Request, new: NewLunch) -> Response {
  error.check(is_valid(new.opens_at, new.closes_at), "A lunch lasts from a minute to 24 hours.")
  error.check(new.closes_at.ms() <= time.max_millis, "A lunch closes before the year 10000.")
  hours = Hours { opens_at: new.opens_at, closes_at: new.closes_at }
  database.write(request, caller, (state, tx) => {
    error.check(hours.closes_at > tx.now, "That lunch would already be over.")
    if overlaps_a_lunch(state, hours) {
      fail error.conflict("Another lunch is open at that time.", code: "overlap")
    }

    if state.lunches.all_by(it => it.opens_at).after(tx.now).count() >= max_lunches_ahead {
      fail error.conflict(
        "At most {max_lunches_ahead} lunches can be planned ahead.",
        code: "too_many_lunches",
      )
    }

    check_headcount(state, new.expected_diners)
    id = tx.new_id()
    turnout = Turnout { expected_diners: new.expected_diners }
    state.lunches.insert(id, Lunch { hours, turnout })
    add_pans(edit state, edit tx, id, new.dishes)
    Created(view(state, id, Clock.now())).respond()
  })
}

// No two overlap yet, so the last to open is also the last to close.
fn overlaps_a_lunch(state: State, hours: Hours) -> Bool {
  latest = state.lunches.all_by(it => it.opens_at).before(hours.closes_at).reversed().limit(1)
  latest.values().any(other => other.hours.closes_at > hours.opens_at)
}

// A headcount says nothing without the usual one to compare it with.
fn check_headcount(state: State, diners: Diners?) {
  if diners is not none and state.usual_diners is none {
    fail error.conflict("Set the cafeteria's `usual_diners` first.", code: "no_usual_diners")
  }
}

fn check_not_over(hours: Hours, now: Moment) {
  if now >= hours.closes_at {
    fail error.conflict("That lunch is over.", code: "lunch_over")
  }
}

data Expected is Json { expected_diners: Diners? }

fn set_expected(caller: Manager, request: Request, id: Str, sent: Expected) -> Response {
  database.write(request, caller, (state, tx) => {
    var lunch = error.found(state.lunches.get(id))
    check_not_over(lunch.hours, tx.now)
    check_headcount(state, sent.expected_diners)
    lunch.turnout.expected_diners = sent.expected_diners
    state.lunches.put(id, lunch)
    for pan_id in state.pans.all_with_key(it => it.lunch, id).keys() {
      kitchen.tick(edit state, edit tx, pan_id)
    }

    http.json_of(200, view(state, id, Clock.now()))
  })
}

data Actual is Json { actual_diners: Diners?, unusual: Bool = false }

fn set_actual(caller: Manager, request: Request, id: Str, sent: Actual) -> Response {
  database.write(request, caller, (state, tx) => {
    var lunch = error.found(state.lunches.get(id))
    if tx.now < lunch.hours.closes_at {
      fail error.conflict("That lunch isn't over yet.", code: "lunch_not_over")
    }

    check_headcount(state, sent.actual_diners)
    lunch.turnout.actual_diners = sent.actual_diners
    lunch.turnout.unusual = sent.unusual
    state.lunches.put(id, lunch)
    http.json_of(200, view(state, id, Clock.now()))
  })
}

data NewPan is Json { dish: Text }

fn extend_menu(caller: Manager, request: Request, id: Str, new: NewPan) -> Response {
  database.write(request, caller, (state, tx) => {
    add_pan(edit state, edit tx, id, new.dish)
    Created(view(state, id, Clock.now())).respond()
  })
}

fn add_pans(edit state: State, edit tx: Tx, lunch_id: Str, dish_ids: [Text]) {
  for dish_id in dish_ids {
    // The proofs of the store's rules need to know that only new pans are touched.
    invariant every id: Text {
      if (old state).pans.row(id) is not none {
        identical(state.pans.row(id), (old state).pans.row(id))
      }
    }

    add_pan(edit state, edit tx, lunch_id, dish_id)
  }
}

fn add_pan(edit state: State, edit tx: Tx, lunch_id: Str, dish_id: Str) {
  hours = error.found(state.lunches.get(lunch_id)).hours
  dish = state.dishes.get(dish_id)
    else fail error.bad_request("There's no dish with that id.", code: "no_such_dish")
  check_not_over(hours, tx.now)
  if state.pans.count_by(it => it.lunch, lunch_id) >= max_pans {
    fail error.conflict("A lunch has at most {max_pans} dishes.", code: "too_many_dishes")
  }

  id = tx.new_id()
  row = PanRow { lunch_id, dish_id, pan: Pan(dish, hours, tx.now) }
  if state.pans.has_conflict(id, row) {
    fail error.conflict("A lunch has one pan of each dish.", code: "dish_repeated")
  }

  state.pans.insert(id, row)
  kitchen.tick(edit state, edit tx, id)
}

fn cancel(caller: Manager, request: Request, id: Str) -> Response {
  database.write(request, caller, (state, _) => {
    _ = error.found(state.lunches.get(id))
    for (pan_id, row) in state.pans.all_with_key(it => it.lunch, id).to_list() {
      if row.pan.has_started() {
        fail error.conflict("Cooking has begun for that lunch.", code: "lunch_started")
      }

      state.pans.remove(pan_id)
    }

    state.lunches.remove(id)
    http.empty(204)
  })
}

data Report is Json {
  opens_at: Moment,
  closes_at: Moment,
  turnout: format.Flat<Turnout>,
  wasted: Int,
  dishes: List<Outcome>,
}

fn show_report(_: Employee, request: Request, id: Str) -> Report {
  now = Clock.now()
  database.read(request, state => {
    Lunch { hours, turnout } = error.found(state.lunches.get(id))
    var dishes = List<Outcome>()
    for row in state.pans.all_with_key(it => it.lunch, id) {
      dishes.push(report.outcome(row.value().pan.as_of(now)))
    }

    Report {
      opens_at: hours.opens_at,
      closes_at: hours.closes_at,
      turnout: format.Flat { value: turnout },
      wasted: dishes.sum(dish => dish.wasted),
      dishes,
    }
  })
}
