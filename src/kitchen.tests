import ./access { Role }
import ./forecast { per_portion }
import ./hours { Hours }
import ./lunch { Diners, Turnout }
import ./samples { curry, minute, person, tally }

fn opening(day: Int) -> Moment { minute(0) + 24h * day }

// Saves a lunch and its pan, which was planned on day 0.
fn State.plan(edit self, dish_id: Str, day: Int, turnout: Turnout = Turnout {}) -> PanRow {
  hours = Hours { opens_at: opening(day), closes_at: opening(day) + 2h }
  row = PanRow { lunch_id: "day {day}", dish_id, pan: Pan(curry(), hours, opening(0)) }
  @lunches.put(row.lunch_id, Lunch { hours, turnout })
  @pans.put("{dish_id} {day}", row)
  row
}

// Saves a lunch at which this many portions went in the first five minutes.
fn State.add_lunch(edit self, dish_id: Str, day: Int, sold: Int, turnout: Turnout = Turnout {}) {
  var row = @plan(dish_id, day, turnout)
  row.pan.apply(:start(1), person("cy"), Basis {}, opening(day))
  row.pan.apply(:finish(1, 1_000, 0), person("cy"), Basis {}, opening(day))
  row.pan.apply(:count(1_000 - sold, none), person("cy"), Basis {}, opening(day) + 5m)
  @pans.put("{dish_id} {day}", row)
}

test "the forecast averages the dish's last ten lunches, and no others" {
  var state = State {}
  for day in 1..=14 {
    if day != 13 { state.add_lunch("curry", day, 50 * day) }
    for other_dish in ["bhaji", "dal"] { state.add_lunch(other_dish, day, 1) }
  }

  _ = state.plan("curry", 13)
  pan = apply(edit state, saved_state.fake_tx("", opening(13)), "curry 13", :tick)

  // Days 3 to 12 sold from 150 to 600.
  expect pan.demand().up_to(opening(13) + 5m) == 375 * per_portion
}

// The curry that's forecast for that day's first five minutes.
fn State.first_demand(edit self, day: Int, now: Moment) -> Int {
  pan = apply(edit self, saved_state.fake_tx("", now), "curry {day}", :tick)
  pan.demand().up_to(opening(day) + 5m)
}

test "an unusual lunch takes none of the ten places" {
  var state = State {}
  for day in 1..=12 {
    state.add_lunch("curry", day, 50 * day, Turnout { unusual: day is 5 | 12 })
  }

  _ = state.plan("curry", 13)
  expect state.first_demand(13, opening(13)) == 305 * per_portion
}

test "a lunch takes one of the ten places from the moment that it opens" {
  var state = State {}
  for day in 1..=10 { state.add_lunch("curry", day, 50 * day) }
  for day in 11..=30 { _ = state.plan("curry", day) }
  expect state.first_demand(30, opening(11) - 1ms) == 275 * per_portion
  expect state.first_demand(30, opening(11)) == 300 * per_portion
  expect state.first_demand(30, opening(2)) == 300 * per_portion  // The clock was set back.
}

fn State.tell(edit self, role: Role, event: Event) {
  _ = apply(edit self, saved_state.fake_tx(role.name, opening(1), role.rank), "curry 1", event)
}

test "a server's counts can't use up the room for a manager's corrections" {
  var state = State {}
  state.add_lunch("curry", 1, 1_000)
  for remaining in 1..=1_000 {
    state.tell(:server, :count(remaining, none)) catch error.Error { status: 409, .. } { break }
  }

  for _ in 0..100 {
    state.tell(:manager, :correct(1, tally(served: 4, remaining: 20), "those counts were wrong"))
  }

  expect state.pans.get("curry 1")?.pan.stock.corrections.size == 1_000

  // The pan is full of corrections, and still takes every report that adds none.
  state.tell(:server, :count(19, none))
  expect state.tell(each(Role.server, :manager), :count(20, none)) fails error.Error {
    status: 409,
    ..,
  }
}

type Sold = Int where 0 <= it <= 1_000

data Past { sold: Sold, turnout: Turnout }

type History = List<Past> where it.size <= 30

// The plan for a lunch that follows these, and a dozen more that haven't opened.
fn planned_after(history: [Past], usual_diners: Diners, expected_diners: Diners?) -> Int {
  var state = State { usual_diners }
  for day, past in history { state.add_lunch("curry", day, past.sold, past.turnout) }
  for ahead in 1..=12 { _ = state.plan("curry", history.size + ahead) }
  row = state.plan("curry", history.size + 13, Turnout { expected_diners })
  current_pan(state, row, opening(history.size)).planned_portions() else panic("it hasn't closed")
}

test "the plan matches a plain model" (history: History, usual: Diners, expected: Diners?) {
  ordinary = history.filter(past => not past.turnout.unusual)
  shares = ordinary.last_items(10).map(past => {
    F64(past.sold) / F64(past.turnout.actual_diners else past.turnout.expected_diners else usual)
  })

  // The history covers the first five minutes, and the guess the other 23 slots.
  diners = F64(expected else usual)
  guessed = 5.0 * diners / F64(usual)
  first = if shares.is_empty() { guessed } else { diners * shares.sum() / F64(shares.size) }
  wanted = max(first, 0.1) + 23.0 * max(guessed, 0.1)
  expect (F64(planned_after(history, usual, expected)) - wanted).abs() < 0.5001
}

test "more expected diners never get a smaller plan" (
  history: History,
  usual: Diners,
  a: Diners,
  b: Diners,
) {
  expect planned_after(history, usual, min(a, b)) <= planned_after(history, usual, max(a, b))
}
