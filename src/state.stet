// The stored data, and the rules that every change to it has to pass.
import unicode
import server/saved_state { Tx }
import server/store
import ./access
import ./dish { Dish }
import ./hours { Hours }
import ./pan { Pan }

pub data DishIndexes { name: store.Index<Text> }

pub DishIndexes is store.Indexes<Text, Dish> {
  fn add_keys(edit self, _id: Text, dish: Dish) { @name.add_unique(unicode.name_key(dish.name)) }
}

pub data LunchIndexes { opens_at: store.Index<Moment> }

pub LunchIndexes is store.Indexes<Text, Hours> {
  fn add_keys(edit self, _id: Text, hours: Hours) { @opens_at.add(hours.opens_at) }
}

pub data PanRow { lunch_id: Text, dish_id: Text, pan: Pan }

pub data PanIndexes {
  lunch: store.Index<Text>,
  dish_and_opening: store.Index<(Text, Moment)>,
  busy_station: store.Index<Text>,
  next_tick: store.Due,
}

pub PanIndexes is store.Indexes<Text, PanRow> {
  fn add_keys(edit self, _id: Text, row: PanRow) {
    @lunch.add(row.lunch_id)
    @dish_and_opening.add_unique((row.dish_id, row.pan.hours.opens_at))
    if row.pan.jobs.all.any(job => job.is_pending()) { @busy_station.add(row.pan.dish.station) }
    @next_tick.add(row.pan.next_tick())
  }
}

pub type State {
  pub dishes: store.Table<Text, Dish, store.InMemory, DishIndexes> = store.Table(),
  pub lunches: store.Table<Text, Hours, store.InMemory, LunchIndexes> = store.Table(),
  pub pans: store.Table<Text, PanRow, store.InMemory, PanIndexes> = store.Table(),
}

pub State is store.Tables

pub const database = saved_state.Database<State>.new()

pub State is saved_state.Stored {
  keeps_members = true

  fn rules(before: State, after: State, edit tx: Tx) {
    State { dishes, lunches, pans } = after  // A new table won't compile until it's listed here.
    is_manager = access.person_for(tx).is_manager

    tx.guard_rule(
      "only a manager changes a dish",
      dishes.all_changes(before.dishes, (_, _, _) => is_manager),
    )

    tx.guard_rule(
      "only a manager changes a lunch",
      lunches.all_changes(before.lunches, (_, _, _) => is_manager),
    )

    keeps_records = pans.all_changes(before.pans, (_, old_row, new_row) => {
      new_row is not none or not (old_row is some(row) and row.pan.has_started())
    })

    tx.guard_rule("a pan is kept once a cook has started on it", keeps_records)
  }
}
