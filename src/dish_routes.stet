// The routes for the manager's list of dishes.
import error
import format
import json { Json }
import server/http { Created, Reply, Request, Response }
import server/verbs { Verbs }
import ./access { Manager }
import ./dish { Dish }
import ./state { State, database }

pub fn add_routes(edit router: http.Router<Text>) {
  // allow(mass-assignment): the manager sets every field of a dish.
  router.write("POST /dishes", create)
}

data DishView is Json { id: Text, dish: format.Flat<Dish> }

fn view(id: Str, dish: Dish) -> DishView { DishView { id, dish: format.Flat { value: dish } } }

fn create(caller: Manager, request: Request, dish: Dish) -> Response {
  database.write(request, caller, (state, tx) => {
    id = tx.new_id()
    save(edit state, id, dish)
    Created(view(id, dish)).respond()
  })
}

fn save(edit state: State, id: Str, dish: Dish) {
  if state.dishes.has_conflict(id, dish) {
    fail error.conflict("Another dish has that name.", code: "name_taken")
  }

  state.dishes.put(id, dish)
}
