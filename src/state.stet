// The stored data, and the rules that every change to it has to pass.
import unicode
import server/saved_state { Tx }
import server/store
import ./access { Role }
import ./dish { Dish }

pub data DishIndexes { name: store.Index<Text> }

pub DishIndexes is store.Indexes<Text, Dish> {
  fn add_keys(edit self, _id: Text, dish: Dish) { @name.add_unique(unicode.name_key(dish.name)) }
}

pub type State { pub dishes: store.Table<Text, Dish, store.InMemory, DishIndexes> = store.Table() }
pub State is store.Tables

pub const database = saved_state.Database<State>.new()

pub State is saved_state.Stored {
  keeps_members = true

  fn rules(before: State, after: State, edit tx: Tx) {
    State { dishes } = after  // A new table won't compile until it's listed here.
    is_manager = tx.role >= Role.manager.rank

    tx.guard_rule(
      "only a manager changes a dish",
      dishes.all_changes(before.dishes, (_, _, _) => is_manager),
    )
  }
}
