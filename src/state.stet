// The stored data, and the rules that every change to it has to pass.
//
// The folder rules/ has a file for each topic. Its rules compare the data before and after a
// change, so they also hold against code that puts in a whole new stock, job list or pan.
part rules/common, rules/roles, rules/headcounts, rules/pans
part rules/corrections, rules/jobs, rules/holding_times, rules/stopping

import unicode
import server/saved_state { Tx }
import server/store
import ./access
import ./dish { Dish }
import ./job_list { Job, Person }
import ./lunch { Diners, Lunch }
import ./pan { Pan }
import ./stock { Stock, Tally }

pub data DishIndexes { name: store.Index<Text> }

pub DishIndexes is store.Indexes<Text, Dish> {
  fn add_keys(edit self, _id: Text, dish: Dish) { @name.add_unique(unicode.name_key(dish.name)) }
}

pub data LunchIndexes { opens_at: store.Index<Moment> }

pub LunchIndexes is store.Indexes<Text, Lunch> {
  fn add_keys(edit self, _id: Text, lunch: Lunch) { @opens_at.add(lunch.hours.opens_at) }
}

pub data PanRow { lunch_id: Text, dish_id: Text, pan: Pan }

pub data PanIndexes {
  lunch: store.Index<Text>,
  dish_and_opening: store.Index<(Text, Moment)>,
  busy_station: store.Index<Text>,
  next_tick: store.Due,
}

pub PanIndexes is store.Indexes<Text, PanRow> {
  fn add_keys(edit self, _id: Text, row: PanRow) {
    @lunch.add(row.lunch_id)
    @dish_and_opening.add_unique((row.dish_id, row.pan.hours.opens_at))
    if row.pan.jobs.all.any(job => job.is_pending()) { @busy_station.add(row.pan.dish.station) }
    @next_tick.add(row.pan.next_tick())
  }
}

pub type State {
  pub dishes: store.Table<Text, Dish, store.InMemory, DishIndexes> = store.Table(),
  pub lunches: store.Table<Text, Lunch, store.InMemory, LunchIndexes> = store.Table(),
  pub pans: store.Table<Text, PanRow, store.InMemory, PanIndexes> = store.Table(),
  pub usual_diners: Diners? = none,  // the headcount that each dish's `expected_portions` is for
}

pub State is store.Tables

pub const database = saved_state.Database<State>.new()

pub State is saved_state.Stored {
  keeps_members = true

  fn rules(before: State, after: State, edit tx: Tx) {
    // A new table won't compile until it's listed here.
    State { dishes: _, lunches: _, pans: _, usual_diners: _ } = after

    by = access.person_for(tx)
    check_roles(before, after, by, edit tx)
    check_headcounts(before, after, edit tx)
    check_pans(before, after, edit tx)
    check_corrections(before, after, by, edit tx)
    check_jobs(before, after, by, edit tx)
    check_holding_times(before, after, edit tx)
    check_stopping(before, after, edit tx)

    // Only a function that has a line like this one passes the topics' `proved require` lines on to
    // its callers, so that they're proved of each route.
    proved require true
  }
}
