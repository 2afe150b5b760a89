import json
import ./access { Role }
import ./forecast { per_portion }
import ./hours { Hours }
import ./samples { curry, minute, person }
import ./stock { Tally }

fn opening(day: Int) -> Moment { minute(0) + 24h * day }

fn planned(dish_id: Str, day: Int) -> PanRow {
  hours = Hours { opens_at: opening(day), closes_at: opening(day) + 2h }
  PanRow { lunch_id: "day {day}", dish_id, pan: Pan(curry(), hours, opening(day)) }
}

// Saves a lunch at which this many portions went in the first five minutes.
fn State.add_lunch(edit self, dish_id: Str, day: Int, sold: Int) {
  var row = planned(dish_id, day)
  row.pan.apply(:start(1), person("cy"), [], opening(day))
  row.pan.apply(:finish(1, 1_000, 0), person("cy"), [], opening(day))
  row.pan.apply(:count(1_000 - sold, none), person("cy"), [], opening(day) + 5m)
  @pans.put("{dish_id} {day}", row)
}

test "the forecast averages the dish's last ten lunches, and no others" {
  var state = State {}
  for day in 1..=14 {
    if day != 13 { state.add_lunch("curry", day, 50 * day) }
    for other_dish in ["bhaji", "dal"] { state.add_lunch(other_dish, day, 1) }
  }

  state.pans.put("today", planned("curry", 13))
  pan = apply(edit state, saved_state.fake_tx("", opening(13)), "today", :tick)

  // Days 3 to 12 sold from 150 to 600.
  expect pan.demand().up_to(opening(13) + 5m) == 375 * per_portion
}

fn State.tell(edit self, role: Role, event: Event) {
  _ = apply(edit self, saved_state.fake_tx(role.name, opening(1), role.rank), "curry 1", event)
}

test "a server's counts can't use up the room for a manager's corrections" {
  var state = State {}
  state.add_lunch("curry", 1, 1_000)
  for remaining in 1..=1_000 {
    state.tell(:server, :count(remaining, none)) catch error.Error { status: 409, .. } { break }
  }

  tally = json.decode<Tally>(`{"made":24,"served":4,"discarded":0,"remaining":20}`)
  for _ in 0..100 {
    state.tell(:manager, :correct(1, tally, "those counts were wrong"))
  }

  expect state.pans.get("curry 1")?.pan.stock.corrections.size == 1_000

  // The pan is full of corrections, and still takes every report that adds none.
  state.tell(:server, :count(19, none))
  expect state.tell(each(Role.server, :manager), :count(20, none)) fails error.Error {
    status: 409,
    ..,
  }
}
