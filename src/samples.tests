// Values that many tests start from.
import json
import ./dish { Dish }
import ./hours { Hours }
import ./job_list { Person }
import ./stock { Tally }

pub fn curry() -> Dish {
  Dish {
    name: "Curry",
    station: "stove",
    cook_minutes: 10,
    hold_minutes: 45,
    batch_sizes: [6, 12, 24],
    expected_portions: 120,
  }
}

pub fn large_curry() -> Dish { Dish { ..curry(), batch_sizes: [6, 12, 24, 48] } }

// The samples' lunch opens at minute 0.
pub fn minute(number: Int) -> Moment { Moment.epoch() + 12h + 1m * number }

pub fn two_hours() -> Hours { Hours { opens_at: minute(0), closes_at: minute(120) } }

pub fn person(id: Str) -> Person {
  Person { id, name: id.upper_ascii(), is_cook: true, is_manager: false }
}

// Only src/stock.stet can build a Tally, so this reads one as a correction's route does.
pub fn tally(served: Int = 0, discarded: Int = 0, remaining: Int = 0) -> Tally {
  figures = json.object().put("made", served + discarded + remaining).put("served", served)
  json.decode<Tally>(figures.put("discarded", discarded).put("remaining", remaining).finish())
}
