// Decides whether a pan needs another batch, and how large.
import ./dish { BatchSize, Dish, Portions }
import ./forecast { Demand, per_portion }
import ./hours { Hours }

// Portions that are in the pan or still cooking, and when they can be served.
pub data Lot { portions: Portions, ready_at: Moment, expires_at: Moment }

// The lots in the order that they'll be served, with what was left of each at the last count.
pub data Supply { counted_at: Moment, lots: List<Lot> }

// The portions that will still be good at `time`.
pub spec fn good_until(lots: [Lot], time: Moment) -> Int {
  lots.sum(lot => if lot.expires_at >= time { lot.portions } else { 0 })
}

// Lots that are good until `time` either meet the demand up to then, or are served in full.
spec fn least_reach(lots: [Lot], counted_at: Moment, demand: Demand, time: Moment) -> Int {
  min(demand.total_at(time), demand.total_at(counted_at) + good_until(lots, time) * per_portion)
}

// How far into the lunch's demand the supply reaches. Each lot takes over from the one before, and
// serves until it's gone or expires.
pub fn Supply.reach(self, demand: Demand) -> Int {
  claim every time: Moment { result >= least_reach(@lots, @counted_at, demand, time) }

  var reach = demand.up_to(@counted_at)
  for at, lot in @lots {
    invariant every time: Moment { reach >= least_reach(@lots[..at], @counted_at, demand, time) }

    sold_out = max(reach, demand.up_to(lot.ready_at)) + lot.portions * per_portion
    reach = max(reach, min(sold_out, demand.up_to(lot.expires_at)))
  }

  reach
}

// How long before a pan empties its refill is ordered. The margin gives a cook time to pick the job
// up, but mustn't use up a short holding time.
pub fn notice(dish: Dish) -> Duration { dish.cook_time() + min(5m, dish.hold_time() / 2) }

fn is_winding_down(hours: Hours, time: Moment) -> Bool {
  time >= hours.closes_at - hours.length() / 4
}

// The batch to start now, if any.
pub fn wanted_batch(dish: Dish, supply: Supply, demand: Demand, now: Moment) -> BatchSize? {
  claim if result is some(size) { dish.batch_sizes.has(size) }
  claim if result is not none { now + 1m * dish.cook_minutes < demand.hours.closes_at }
  claim if result is not none {
    horizon = min(now + notice(dish), demand.hours.closes_at)
    good_until(supply.lots, horizon) * per_portion
      < demand.total_at(horizon) - demand.total_at(supply.counted_at)
  }

  ready_at = now + dish.cook_time()
  reach = supply.reach(demand)
  if ready_at >= demand.hours.closes_at or reach >= demand.up_to(now + notice(dish)) { return none }

  // Demand ends at closing, so this shrinks as lunch winds down.
  would_sell = demand.up_to(ready_at + dish.hold_time()) - max(reach, demand.up_to(ready_at))
  if dish.batch_sizes.filter(size => size * per_portion <= would_sell).max() is some(size) {
    return size
  }

  // Even the smallest batch would leave waste. That beats an empty pan, except near closing.
  smallest = dish.batch_sizes.min() else panic("a dish has a batch size")
  is_mostly_waste = would_sell * 2 < smallest * per_portion
  if is_mostly_waste and is_winding_down(demand.hours, ready_at) { none } else { smallest }
}
