// Applies events to the stored pans, both for requests and as time passes.
import error
import server/http
import server/jobs
import server/saved_state { Tx }
import ./access
import ./event { Event }
import ./forecast { Basis, Day }
import ./job_list { Person }
import ./lunch { Lunch }
import ./pan { Pan }
import ./sales { Sales }
import ./state { PanRow, State, database, leaves_room_to_correct, max_entries }

// Returns the pan as it's saved.
pub fn apply(edit state: State, tx: Tx, pan_id: Str, event: Event) -> Pan {
  saved = error.found(state.pans.get(pan_id))
  by = access.person_for(tx)
  var row = copy saved
  row.pan.apply(event, by, basis_for(state, row, tx.now), tx.now) catch refusal {
    fail error.new(refusal.status, refusal.message, code: "{refusal}")
  }

  check_quota(saved.pan, row.pan, by)
  state.pans.put(pan_id, row)
  row.pan
}

fn check_quota(was: Pan, pan: Pan, by: Person) {
  started_jobs = pan.jobs.all.count(job => job.start() is not none)
  if max(started_jobs, pan.stock.corrections.size) > max_entries {
    fail error.conflict(
      "A pan has at most {max_entries} claimed jobs, and as many corrections.",
      code: "too_many_entries",
    )
  }

  if not leaves_room_to_correct(was.stock, pan.stock, by) {
    fail error.conflict(
      "This pan has been corrected so often that only a manager can do it again.",
      code: "too_many_entries",
    )
  }
}

// The pan as it stands at `now`, for a read that shows its forecast. The saved one may be from
// before the latest headcounts and history.
pub fn current_pan(state: State, row: PanRow, now: Moment) -> Pan {
  claim result.now >= now

  pan = row.pan.as_of(now)
  if pan.is_closed() { pan } else { pan.based_on(basis_for(state, row, now)) }
}

fn basis_for(state: State, row: PanRow, now: Moment) -> Basis {
  Basis {
    earlier: earlier_days(state, row, now),
    diners: lunch_of(state, row).turnout.headcount(state.usual_diners),
    usual_diners: state.usual_diners,
  }
}

const lunches_remembered = 10

// The dish's sales at the latest lunches before this one that have opened, and weren't unusual.
fn earlier_days(state: State, row: PanRow, now: Moment) -> List<Day> {
  claim every day in result { is_ordinary(state, day.sales) }

  same_dish = state.pans.all_by(it => it.dish_and_opening).under(row.dish_id)
  earlier = same_dish.before((row.dish_id, row.pan.hours.opens_at))
  opened = earlier.through((row.dish_id, max(now, row.pan.now)))
  var days = List<Day>()
  for other in opened.reversed() {
    invariant every day in days { is_ordinary(state, day.sales) }

    turnout = lunch_of(state, other.value()).turnout
    if turnout.unusual { continue }
    days.push(Day { sales: other.value().pan.sales, diners: turnout.headcount(state.usual_diners) })
    if days.size == lunches_remembered { break }
  }

  days
}

// Whether these are a pan's sales at a lunch that isn't marked as unusual.
spec fn is_ordinary(state: State, sales: Sales) -> Bool {
  any id: Text {
    state.pans.row(id) is some(row)
      and identical(row.pan.sales, sales)
      and state.lunches.row(row.lunch_id)?.turnout.unusual == false
  }
}

fn lunch_of(state: State, row: PanRow) -> Lunch {
  state.lunches.get(row.lunch_id) else panic("a pan is removed with its lunch")
}

// A pan needs a refill, or stops needing one, even if nobody reports anything.
pub fn watch_pans(edit router: http.Router<Text>) {
  router.background(
    () => jobs.when_due(database, state => state.pans.times(it => it.next_tick), tick)
  )
}

pub fn tick(edit state: State, edit tx: Tx, pan_id: Str) {
  _ = apply(edit state, tx, pan_id, :tick)
}
