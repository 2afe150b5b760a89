import ./sales { Sales }
import ./samples { curry, minute, two_hours }

fn lot(portions: Portions, ready: Int, expires: Int) -> Lot {
  Lot { portions, ready_at: minute(ready), expires_at: minute(expires) }
}

// The order just after a count at minute `now`. Curry sells one portion a minute.
fn order(lots: [Lot], now: Int, dish: Dish = curry()) -> BatchSize? {
  usual = forecast.usual_paces(dish.expected_portions, two_hours(), [])
  demand = Demand(two_hours(), usual, Sales(two_hours()))
  wanted_batch(dish, Supply { counted_at: minute(now), lots }, demand, minute(now))
}

test "the first batch is ordered in time for opening" {
  expect order([], -15) is none
  expect order([], -14) == 24
}

test "a refill is ordered once the pan won't outlast the cooking time and a margin" {
  expect order([lot(15, 0, 45)], 20) is none
  expect order([lot(14, 0, 45)], 20) == 24
}

test "portions that are cooking hold off another refill, unless they're too few" {
  expect order([lot(5, 0, 45), lot(12, 25, 70)], 20) is none
  expect order([lot(5, 0, 45), lot(6, 25, 70)], 20) == 24
}

test "diners who came while the pan was empty don't use up what's cooking" {
  expect order([lot(6, 30, 75)], 20) is none
}

test "a full pan is replaced in time if it's about to expire, or already has" {
  expect order([lot(500, 0, each(10, 20, 30))], 20) == 24
}

test "batches shrink as closing nears, and then stop" {
  expect [86, 87, 98, 99, 107, 108, 110].map(now => order([], now) else 0)
    == [24, 12, 12, 6, 6, 0, 0]
}

test "a batch is no larger than will sell within its holding time" {
  expect order([], 20, Dish { ..curry(), hold_minutes: 15, batch_sizes: [24, 6, 12, 6] }) == 12
}

test "a slow dish is kept on the counter until the last quarter" {
  slow = Dish { ..curry(), expected_portions: 0 }
  expect order([], 79, slow) == 6
  expect order([], 80, slow) is none
}
