// Decides whether a pan needs another batch, and how large.
import ./dish { BatchSize, Dish, Portions }
import ./forecast { Demand, per_portion }
import ./hours { Hours }

// Portions that are in the pan or still cooking, and when they can be served.
pub data Lot { portions: Portions, ready_at: Moment, expires_at: Moment }

// The lots in the order that they'll be served, with what was left of each at `known_at`. That's
// the time of the pan's last count, or else when it was planned.
pub data Supply { known_at: Moment, lots: List<Lot> }

// The portions that will still be good at `time`.
pub spec fn good_until(lots: [Lot], time: Moment) -> Int {
  lots.sum(lot => if lot.expires_at >= time { lot.portions } else { 0 })
}

// Lots that are good until `time` either meet the demand up to then, or are served in full.
spec fn least_reach(lots: [Lot], known_at: Moment, demand: Demand, time: Moment) -> Int {
  min(demand.total_at(time), demand.total_at(known_at) + good_until(lots, time) * per_portion)
}

// The portions that weren't ready before `from`, and will still be good at `time`.
spec fn good_between(lots: [Lot], from: Moment, time: Moment) -> Int {
  lots.sum(lot => if lot.ready_at >= from and lot.expires_at >= time { lot.portions } else { 0 })
}

// Diners who came before a lot was ready can't use it up.
spec fn spares_later_lots(reach: Int, lots: [Lot], demand: Demand) -> Bool {
  every from: Moment {
    every time: Moment {
      later = good_between(lots, from, time)
      later == 0 or reach >= min(demand.total_at(time), demand.total_at(from) + later * per_portion)
    }
  }
}

// How much of the lunch's demand has come by the time that the last of these portions goes. That
// includes the diners who found the pan empty, and those who were served by a lot that has expired.
pub spec fn reach_of(lots: [Lot], known_at: Moment, demand: Demand) -> Int {
  lot = lots.last() else return demand.total_at(known_at)
  earlier = reach_of(lots[..lots.size - 1], known_at, demand)
  first_served = max(earlier, demand.total_at(lot.ready_at))
  if demand.total_at(lot.expires_at) <= earlier { return earlier }
  min(first_served + lot.portions * per_portion, demand.total_at(lot.expires_at))
}

// How far into the lunch's demand the supply reaches. Each lot takes over from the one before, and
// serves until it's gone or expires.
pub fn Supply.reach(self, demand: Demand) -> Int {
  claim result == reach_of(@lots, @known_at, demand)
  claim spares_later_lots(result, @lots, demand)
  claim every time: Moment { result >= least_reach(@lots, @known_at, demand, time) }

  var reach = demand.up_to(@known_at)
  for at, lot in @lots {
    invariant spares_later_lots(reach, @lots[..at], demand)
    invariant every time: Moment { reach >= least_reach(@lots[..at], @known_at, demand, time) }

    sold_out = max(reach, demand.up_to(lot.ready_at)) + lot.portions * per_portion
    reach = max(reach, min(sold_out, demand.up_to(lot.expires_at)))
  }

  reach
}

// How long before a pan empties its refill is ordered. The margin gives a cook time to pick the job
// up, but mustn't use up a short holding time.
pub fn notice(dish: Dish) -> Duration {
  claim result == 1m * dish.cook_minutes + min(5m, 30s * dish.hold_minutes)

  dish.cook_time() + min(5m, dish.hold_time() / 2)
}

fn is_winding_down(hours: Hours, time: Moment) -> Bool {
  time >= hours.closes_at - hours.length() / 4
}

pub spec fn last_quarter(hours: Hours) -> Moment {
  hours.closes_at - (hours.closes_at - hours.opens_at) / 4
}

// The harm is cooking twice for the same diners. However old the last count is, what's ready from
// any time on, and will keep, is less than what will be asked for from then to the horizon.
pub spec fn falls_short(lots: [Lot], demand: Demand, horizon: Moment) -> Bool {
  every from: Moment {
    later = good_between(lots, from, horizon)
    later == 0 or later * per_portion < demand.total_at(horizon) - demand.total_at(from)
  }
}

// The batch to start now, if any.
pub fn wanted_batch(dish: Dish, supply: Supply, demand: Demand, now: Moment) -> BatchSize? {
  claim if result is some(size) { dish.batch_sizes.has(size) }
  claim if result is not none { now + 1m * dish.cook_minutes < demand.hours.closes_at }

  spec horizon = min(now + notice(dish), demand.hours.closes_at)
  spec runs_out = reach_of(supply.lots, supply.known_at, demand) < demand.total_at(horizon)
  claim if result is not none { runs_out }
  claim if runs_out and now + 1m * dish.cook_minutes < last_quarter(demand.hours) {
    result is not none
  }

  claim if result is not none {
    good_until(supply.lots, horizon) * per_portion
      < demand.total_at(horizon) - demand.total_at(supply.known_at)
  }

  claim if result is not none { falls_short(supply.lots, demand, horizon) }

  ready_at = now + dish.cook_time()
  reach = supply.reach(demand)
  if ready_at >= demand.hours.closes_at or reach >= demand.up_to(now + notice(dish)) { return none }

  // Demand ends at closing, so this shrinks as lunch winds down.
  would_sell = demand.up_to(ready_at + dish.hold_time()) - max(reach, demand.up_to(ready_at))
  if dish.batch_sizes.filter(size => size * per_portion <= would_sell).max() is some(size) {
    return size
  }

  // Even the smallest batch would leave waste. That beats an empty pan, except near closing.
  smallest = dish.batch_sizes.min() else panic("a dish has a batch size")
  is_mostly_waste = would_sell * 2 < smallest * per_portion
  if is_mostly_waste and is_winding_down(demand.hours, ready_at) { none } else { smallest }
}
