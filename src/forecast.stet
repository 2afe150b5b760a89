// Estimates the demand for a dish from earlier days and today's pace. A pace is in portions a
// minute, and a list of them has one for each slot of the lunch.
part forecast_growth

import ./dish { Portions }
import ./hours { Hours }
import ./lunch { Diners }
import ./sales { Sales, Sample, slot_count, slot_minutes }

// Some demand is always expected. A dish that's never cooked could never show that it's wanted.
const slowest_pace = 0.02

// These damp the first counts of the day, so that one or two diners can't swing the forecast.
const damping_portions = 5.0
const damping_minutes = 5.0

// The dish at an earlier lunch, and that lunch's headcount.
pub data Day { sales: Sales, diners: Diners? = none }

// What a lunch's forecast starts from. Until the cafeteria has a usual headcount, all are none.
pub data Basis { earlier: List<Day> = [], diners: Diners? = none, usual_diners: Diners? = none }

// What this lunch would take, if that many diners take these portions.
fn Basis.scale(self, portions: F64, diners: Diners?) -> F64 {
  (some(ours), some(theirs)) = (@diners, diners) else return portions
  portions * F64(ours) / F64(theirs)
}

// These days' sales in one slot, added up at this lunch's headcount.
fn Basis.pool(self, days: [Day], slot: Int) -> Sample {
  claim identical(result, @pooled(days, slot))

  var total = Sample { portions: 0.0, minutes: 0.0 }
  for day in days {
    sample = day.sales.sample(slot) else continue
    total.portions += @scale(sample.portions, day.diners)
    total.minutes += sample.minutes
  }

  total
}

fn Basis.pace(self, guess: Portions, hours: Hours, slot: Int) -> F64 {
  sample = @pool(@earlier, slot)
  pace = if sample.minutes < 1.0 {
    @scale(F64(guess), @usual_diners) * 60.0 / hours.length().float_seconds()
  } else {
    sample.portions / sample.minutes
  }

  max(pace, slowest_pace)
}

// The average pace of the earlier lunches, at this one's headcount. The manager's guess fills in
// where they say too little.
pub fn usual_paces(guess: Portions, hours: Hours, basis: Basis) -> List<F64> {
  claim result.size == slot_count(hours)
  claim every slot, pace in result { identical(pace, basis.pace(guess, hours, slot)) }

  List.filled_by(slot_count(hours), slot => basis.pace(guess, hours, slot))
}

// A sum of floats can fall just short of a half, which should still go up.
const rounding_slack = 1e-6

fn nearest(portions: F64) -> Int? { (portions + rounding_slack).round().to_int() }

// The whole lunch's demand at these paces, to the nearest portion. `Demand` rounds up each minute,
// so its total can be more.
pub fn total_portions(hours: Hours, paces: [F64]) -> Int {
  claim result == nearest(sum_of(hours, paces))

  var total = 0.0
  for slot, pace in paces {
    invariant identical(total, sum_of(hours, paces[..slot]))

    total += pace * sales.minutes_in(slot, hours)
  }

  nearest(total) else panic("a pace is finite")
}

// Today's latest counted slots, and what an ordinary day would have sold in them.
data Recent { minutes: F64 = 0.0, sold: F64 = 0.0, usually_sold: F64 = 0.0 }

const recent_slots = 4

fn recent_sales(usual: [F64], today: Sales) -> Recent {
  var recent = Recent {}, slots = 0
  for slot, pace in reverse usual {
    sample = today.sample(slot) else continue
    recent.minutes += sample.minutes
    recent.sold += sample.portions
    recent.usually_sold += pace * sample.minutes
    slots += 1
    if slots == recent_slots { break }
  }

  recent
}

// A slow day scales the usual pace down. A busy day adds to it instead, because multiplying the
// usual peak by a rush that merely came early would order far too much. What it adds fades as the
// usual pace does.
fn Recent.adjust(self, usual_pace: F64) -> F64 {
  if @sold <= @usually_sold {
    return usual_pace * (@sold + damping_portions) / (@usually_sold + damping_portions)
  }

  extra_pace = (@sold - @usually_sold) / (@minutes + damping_minutes)
  usual_pace + extra_pace * min(1.0, usual_pace * @minutes / @usually_sold)
}

// Demand is counted in thousandths of a portion, so that the decisions made from it are exact.
pub const per_portion = 1_000

// The demand from opening up to each minute of the lunch.
pub type Demand { pub readonly hours: Hours, totals: List<Int> }
  claim @totals.size == @hours.length().ms().ceil_div(60_000) + 1
  claim every later, total in @totals {
    every earlier in 0..later { @totals[earlier] <= total }
  }

pub fn Demand.new(hours: Hours, usual: [F64], today: Sales) -> Demand {
  recent = recent_sales(usual, today)
  var totals: List<Int> = [0], total = 0
  for minute in 0..hours.minutes_begun(hours.closes_at) {
    invariant every earlier in totals { earlier <= total }

    pace = recent.adjust(usual[minute / slot_minutes])
    total += (pace * F64(per_portion)).ceil().to_int(1, Int.max_value())
      else panic("a pace is positive and finite")
    totals.push(total)
  }

  Demand { hours, totals }
}

// The demand from opening up to `time`.
pub fn Demand.up_to(self, time: Moment) -> Int {
  claim result == @total_at(time)

  @totals[@hours.minutes_begun(time)]
}

pub spec fn Demand.total_at(self, time: Moment) -> Int {
  open_for = min(max(time, @hours.opens_at), @hours.closes_at) - @hours.opens_at
  @totals.get(open_for.ms().ceil_div(60_000)) else 0
}

// The last minute at which `amount` still meets the demand, or none if it does until closing.
pub fn Demand.exhausts(self, amount: Int) -> Moment? {
  minute = try @totals[1..].find_where(total => total > amount)
  @hours.opens_at + 1m * minute
}
