// The routes for the manager's list of dishes.
import error
import format
import json { Json }
import server/http { Created, Reply, Request, Response }
import server/verbs { Verbs }
import ./access { Employee, Manager }
import ./dish { Dish }
import ./event { Event }
import ./kitchen
import ./paging { Page }
import ./state { State, database }

pub fn add_routes(edit router: http.Router<Text>) {
  // allow(mass-assignment): the manager sets every field of a dish.
  router.write("POST /dishes", create)

  // allow(mass-assignment): the manager sets every field of a dish.
  router.write("PUT /dishes/:id", revise)
  router.read("GET /dishes", list)
}

data DishView is Json { id: Text, dish: format.Flat<Dish> }

fn view(id: Str, dish: Dish) -> DishView { DishView { id, dish: format.Flat { value: dish } } }

fn list(_: Employee, request: Request, wanted: paging.Wanted) -> Page<DishView> {
  database.read(request, state => {
    by_name = state.dishes.all_by(it => it.name)
    page = by_name.page(wanted.from, wanted.limit, (id, dish) => view(id, dish))
    Page { items: page.items, next: page.next }
  })
}

fn create(caller: Manager, request: Request, dish: Dish) -> Response {
  database.write(request, caller, (state, tx) => {
    id = tx.new_id()
    save(edit state, id, dish)
    Created(view(id, dish)).respond()
  })
}

// Lunches that are over keep the dish as it was.
fn revise(caller: Manager, request: Request, id: Str, dish: Dish) -> Response {
  database.write(request, caller, (state, tx) => {
    _ = error.found(state.dishes.get(id))
    save(edit state, id, dish)
    revision: Event = :revise(dish)
    for pan_id in pans_not_closed(state, id, tx.now) {
      _ = kitchen.apply(edit state, tx, pan_id, revision)
    }

    http.json_of(200, view(id, dish))
  })
}

fn pans_not_closed(state: State, dish_id: Str, now: Moment) -> Set<Text> {
  var ids = Set<Text>()
  for row in state.pans.all_by(it => it.dish_and_opening).under(dish_id).reversed() {
    if row.value().pan.hours.closes_at <= now { break }
    ids.add(row.key())
  }

  ids
}

fn save(edit state: State, id: Str, dish: Dish) {
  if state.dishes.has_conflict(id, dish) {
    fail error.conflict("Another dish has that name.", code: "name_taken")
  }

  state.dishes.put(id, dish)
}
