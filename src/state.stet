// The stored data, and the rules that every change to it has to pass.
import unicode
import server/saved_state { Tx }
import server/store
import ./access
import ./dish { Dish }
import ./lunch { Diners, Lunch }
import ./pan { Pan }
import ./pan_rules

pub data DishIndexes { name: store.Index<Text> }

pub DishIndexes is store.Indexes<Text, Dish> {
  fn add_keys(edit self, _id: Text, dish: Dish) { @name.add_unique(unicode.name_key(dish.name)) }
}

pub data LunchIndexes { opens_at: store.Index<Moment> }

pub LunchIndexes is store.Indexes<Text, Lunch> {
  fn add_keys(edit self, _id: Text, lunch: Lunch) { @opens_at.add(lunch.hours.opens_at) }
}

pub data PanRow { lunch_id: Text, dish_id: Text, pan: Pan }

pub data PanIndexes {
  lunch: store.Index<Text>,
  dish_and_opening: store.Index<(Text, Moment)>,
  busy_station: store.Index<Text>,
  next_tick: store.Due,
}

pub PanIndexes is store.Indexes<Text, PanRow> {
  fn add_keys(edit self, _id: Text, row: PanRow) {
    @lunch.add(row.lunch_id)
    @dish_and_opening.add_unique((row.dish_id, row.pan.hours.opens_at))
    if row.pan.jobs.all.any(job => job.is_pending()) { @busy_station.add(row.pan.dish.station) }
    @next_tick.add(row.pan.next_tick())
  }
}

pub type State {
  pub dishes: store.Table<Text, Dish, store.InMemory, DishIndexes> = store.Table(),
  pub lunches: store.Table<Text, Lunch, store.InMemory, LunchIndexes> = store.Table(),
  pub pans: store.Table<Text, PanRow, store.InMemory, PanIndexes> = store.Table(),
  pub usual_diners: Diners? = none,  // the headcount that each dish's `expected_portions` is for
}

pub State is store.Tables

pub const database = saved_state.Database<State>.new()

pub State is saved_state.Stored {
  keeps_members = true

  fn rules(before: State, after: State, edit tx: Tx) {
    // A new table won't compile until it's listed here.
    State { dishes, lunches, pans, usual_diners } = after
    by = access.person_for(tx)
    is_manager = by.is_manager
    now: Moment = tx.now

    // These four are only checked, since a proof can't tell a caller's role from its type.
    tx.guard_rule(
      "only a manager changes a dish",
      is_manager
        or (dishes.all_changes(before.dishes, (_, _, _) => false)
          and all_pan_edits(before, after, (was, pan) => pan.dish == was.dish)),
    )

    keeps_menus = pans.all_changes(
      before.pans,
      (_, old_row, new_row) => old_row is not none and new_row is not none,
    )
    tx.guard_rule(
      "only a manager changes a lunch",
      is_manager or (keeps_menus and lunches.all_changes(before.lunches, (_, _, _) => false)),
    )

    tx.guard_rule(
      "only a manager changes the usual headcount",
      is_manager or usual_diners == before.usual_diners,
    )

    keeps_stops = all_pan_edits(before, after, (was, pan) => pan.is_stopped == was.is_stopped)
    tx.guard_rule("only a manager stops or resumes a pan", is_manager or keeps_stops)

    kept_usual = tx.keeps_rule(
      "the usual headcount is never cleared",
      usual_diners is not none or before.usual_diners is none,
    )
    proved require kept_usual

    has_usual = lunches.all_changes(before.lunches, (_, was, lunch) => {
      usual_diners is not none or has_headcount(was) or not has_headcount(lunch)
    })

    kept_scale = tx.keeps_rule("no lunch has a headcount until there's a usual one", has_usual)
    proved require kept_scale

    keeps_headcounts = usual_diners == before.usual_diners
      and lunches.all_changes(before.lunches, (_, was, lunch) => was is none or lunch is none)
    kept_cooking = tx.keeps_rule(
      "setting a headcount changes no batch, correction or started job",
      keeps_headcounts
        or all_pan_edits(before, after, (was, pan) => pan_rules.is_only_replanned(was, pan)),
    )
    proved require kept_cooking

    keeps_records = pans.all_changes(before.pans, (_, old_row, new_row) => {
      new_row is not none or not (old_row is some(row) and row.pan.has_started())
    })

    kept_pans = tx.keeps_rule("a pan is kept once a cook has started on it", keeps_records)
    proved require kept_pans

    starts_unused = pans.all_changes(before.pans, (_, old_row, new_row) => {
      old_row is not none or not (new_row is some(row) and not pan_rules.is_unused(row.pan))
    })

    kept_start = tx.keeps_rule("a new pan has nothing cooked or claimed", starts_unused)
    proved require kept_start

    kept_corrections = tx.keeps_rule(
      "a correction's record is never changed",
      all_pan_edits(before, after, (was, pan) => pan_rules.keeps_corrections(was.stock, pan.stock)),
    )
    proved require kept_corrections

    kept_room = tx.keeps_rule(
      "only a manager adds a pan's last corrections",
      all_pan_edits(
        before,
        after,
        (was, pan) => pan_rules.leaves_room_to_correct(was.stock, pan.stock, by),
      ),
    )
    proved require kept_room

    kept_figures = tx.keeps_rule(
      "a batch's figures are only amended by a recorded correction",
      all_pan_edits(
        before,
        after,
        (was, pan) => pan_rules.records_amendments(was.stock, pan.stock),
      ),
    )
    proved require kept_figures

    kept_jobs = tx.keeps_rule(
      "a started job ends once, and only by its cook or a manager until it's overdue",
      all_pan_edits(before, after, (was, pan) => pan_rules.keeps_started_jobs(was, pan, by)),
    )
    proved require kept_jobs

    kept_batches = tx.keeps_rule(
      "each finished job adds one batch, and nothing else adds any",
      all_pan_edits(before, after, (was, pan) => pan_rules.adds_batch_per_job(was, pan)),
    )
    proved require kept_batches

    kept_expiries = tx.keeps_rule(
      "no batch gets more than its holding time",
      all_pan_edits(before, after, (was, pan) => pan_rules.keeps_holding_times(was, pan, now)),
    )
    proved require kept_expiries

    // A new pan has no batches, so this starts out true.
    kept_ages = tx.keeps_rule(
      "no good batch is older than its dish's holding time",
      all_pan_edits(before, after, (was, pan) => {
        pan_rules.expires_in_time(pan) or not pan_rules.expires_in_time(was)
      }),
    )
    proved require kept_ages

    is_on_time = pans.all_changes(before.pans, (_, old_row, new_row) => {
      row = new_row else return true
      row.pan.now == max(old_row?.pan.now else now, now)
    })

    kept_time =
      tx.keeps_rule("a pan is saved at the time of the change, and never goes back", is_on_time)
    proved require kept_time

    stays_put = pans.all_changes(before.pans, (_, old_row, new_row) => {
      (some(was), some(row)) = (old_row, new_row) else return true
      row.lunch_id == was.lunch_id and row.dish_id == was.dish_id and row.pan.hours == was.pan.hours
    })

    kept_place = tx.keeps_rule("a pan keeps its lunch, its dish and its hours", stays_put)
    proved require kept_place

    offers_in_time = pans.all_changes(before.pans, (_, _, new_row) => {
      row = new_row else return true
      pan_rules.offers_in_time(row.pan)
    })

    kept_offers =
      tx.keeps_rule("a job is only offered if it could be ready before closing", offers_in_time)
    proved require kept_offers

    kept_idle = tx.keeps_rule(
      "no job is offered or started on a stopped pan",
      all_pan_edits(
        before,
        after,
        (was, pan) => not pan.is_stopped or pan_rules.orders_nothing(was, pan),
      ),
    )
    proved require kept_idle

    stops_alone = pans.all_changes(before.pans, (id, old_row, new_row) => {
      row = new_row else return true
      was = old_row else return not row.pan.is_stopped
      row.pan.is_stopped == was.pan.is_stopped
        or pans.all_changes(before.pans, (other_id, _, _) => other_id == id)
    })

    kept_others =
      tx.keeps_rule("a pan starts out not stopped, and is stopped or resumed alone", stops_alone)
    proved require kept_others

    // So a new headcount or a revised dish can't resume a pan by accident.
    keeps_plans = keeps_headcounts and dishes.all_changes(before.dishes, (_, _, _) => false)
    kept_stops = tx.keeps_rule(
      "a change that stops or resumes a pan only plans it again",
      keeps_stops
        or (keeps_plans
          and all_pan_edits(before, after, (was, pan) => pan_rules.is_only_replanned(was, pan))),
    )
    proved require kept_stops
  }
}

fn has_headcount(lunch: Lunch?) -> Bool {
  lunch?.turnout.expected_diners is not none or lunch?.turnout.actual_diners is not none
}

// Whether `rule` is true of each pan that was edited, as it was and as it is.
inline fn all_pan_edits(before: State, after: State, rule: fn(Pan, Pan) -> Bool) -> Bool {
  after.pans.all_changes(before.pans, (_, old_row, new_row) => {
    if old_row is some(was) and new_row is some(row) { rule(was.pan, row.pan) } else { true }
  })
}
