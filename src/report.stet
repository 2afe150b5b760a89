// How a dish has done at a lunch, so far.
import json { Json }
import ./pan { Pan }
import ./stock

pub data Outcome {
  dish: Text,
  minutes_out_of_stock: Int,
  minutes_on_counter: Int,
  wasted: Int,  // what was discarded, and what has expired but is still to be pulled
  made: Int,
  served: Int,
  discarded: Int,
  remaining: Int,
  corrections: Int,  // how many were recorded
}

pub Outcome is Json

pub fn outcome(pan: Pan) -> Outcome {
  claim result.made == result.served + result.discarded + result.remaining
  claim result.made == pan.stock.all_made() and result.served == pan.stock.all_served()
  claim result.discarded == pan.stock.all_discarded()
  claim result.wasted == result.discarded + stock.past_time(pan.stock.batches, pan.now)
  claim result.corrections == pan.stock.corrections.size

  totals = pan.stock.totals()
  open_for = pan.hours.elapsed(pan.now)
  minutes_out_of_stock = nearest_minutes(open_for - pan.sales.stocked_time)
  Outcome {
    dish: pan.dish.name,
    minutes_out_of_stock,
    minutes_on_counter: nearest_minutes(open_for) - minutes_out_of_stock,
    wasted: totals.discarded + pan.stock.expired(pan.now),
    made: totals.made,
    served: totals.served,
    discarded: totals.discarded,
    remaining: totals.remaining,
    corrections: pan.stock.corrections.size,
  }
}

fn nearest_minutes(duration: Duration) -> Int { (duration + 30s).ms() / 60_000 }
