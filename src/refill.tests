import ./forecast { Basis }
import ./sales { Sales }
import ./samples { curry, minute, two_hours }

fn lot(portions: Portions, ready: Int, expires: Int) -> Lot {
  Lot { portions, ready_at: minute(ready), expires_at: minute(expires) }
}

// The order just after a count at minute `now`. Curry sells one portion a minute.
fn order(lots: [Lot], now: Int, dish: Dish = curry()) -> BatchSize? {
  usual = forecast.usual_paces(dish.expected_portions, two_hours(), Basis {})
  demand = Demand(two_hours(), usual, Sales(two_hours()))
  wanted_batch(dish, Supply { known_at: minute(now), lots }, demand, minute(now))
}

test "the first batch is ordered in time for opening" {
  expect order([], -15) is none
  expect order([], -14) == 24
}

test "a refill is ordered once the pan won't outlast the cooking time and a margin" {
  expect order([lot(15, 0, 45)], 20) is none
  expect order([lot(14, 0, 45)], 20) == 24
}

test "portions that are cooking hold off another refill, unless they're too few" {
  expect order([lot(5, 0, 45), lot(12, 25, 70)], 20) is none
  expect order([lot(5, 0, 45), lot(6, 25, 70)], 20) == 24
}

test "diners who came while the pan was empty don't use up what's cooking" {
  expect order([lot(6, 30, 75)], 20) is none
}

test "a full pan is replaced in time if it's about to expire, or already has" {
  expect order([lot(500, 0, each(10, 20, 30))], 20) == 24
}

test "batches shrink as closing nears, and then stop" {
  expect [86, 87, 98, 99, 107, 108, 110].map(now => order([], now) else 0)
    == [24, 12, 12, 6, 6, 0, 0]
}

test "a batch is no larger than will sell within its holding time" {
  expect order([], 20, Dish { ..curry(), hold_minutes: 15, batch_sizes: [24, 6, 12, 6] }) == 12
}

test "the smallest batch is ordered if every size would leave waste" {
  expect order([], 20, Dish { ..curry(), hold_minutes: 4, batch_sizes: [24, 6, 12] }) == 6
}

test "a slow dish is kept on the counter until the last quarter" {
  slow = Dish { ..curry(), expected_portions: 0 }
  expect order([], 79, slow) == 6
  expect order([], 80, slow) is none
}

type Few = Int where 1 <= it <= 40
type Wait = Int where 0 <= it <= 20
data Delivery { after: Wait, keeps_for: Few, portions: Few }

// A plain model of the counter. One diner comes each minute, and takes the oldest good portion.
// Returns whether the last diner before `until` is served.
fn serves_last_diner(take lots: List<Lot>, counted: Int, until: Int) -> Bool {
  var is_served = false
  for now in counted..until {
    first_good =
      lots.find_where(lot => lot.portions > 0 and lot.ready_at <= minute(now) < lot.expires_at)
    is_served = first_good is not none
    if first_good is some(at) { lots[at].portions -= 1 }
  }

  is_served
}

test "a refill is ordered just when the counter would be empty by the time it's wanted" (
  deliveries: List<Delivery>,
  counted: Wait,
) {
  var lots = List<Lot>(), ready = 0
  usual = forecast.usual_paces(120, two_hours(), Basis {})
  demand = Demand(two_hours(), usual, Sales(two_hours()))
  for delivery in deliveries {
    ready += delivery.after
    lots.push(lot(delivery.portions, ready, ready + delivery.keeps_for))
  }

  for now in counted..80 {
    started = lots.filter(lot => lot.ready_at <= minute(now + 10))
    supply = Supply { known_at: minute(counted), lots: started }
    expect (wanted_batch(curry(), supply, demand, minute(now)) is none)
      == serves_last_diner(started, counted, now + 15)
  }
}
