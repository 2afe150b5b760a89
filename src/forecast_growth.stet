// The proof that a larger headcount never gets a smaller plan, however the floats round. The upper
// bounds along the way are only there to rule out infinity.
part of forecast

pub proof fn more_diners_never_plan_less(guess: Portions, hours: Hours, fewer: Basis, more: Basis) {
  require only_adds_diners(fewer, more), are_plausible(fewer.earlier)

  claim if total_portions(hours, usual_paces(guess, hours, fewer)) returns few
      and total_portions(hours, usual_paces(guess, hours, more)) returns many {
    few <= many
  }

  (slower, faster) = (usual_paces(guess, hours, fewer), usual_paces(guess, hours, more))
  prove every slot, pace in slower { 0.0 <= pace <= faster[slot] <= 1e19 } by {
    pace_grows(fewer, more, guess, hours, slot)
  }

  sum_grows(hours, slower, faster)
  rounding_grows(sum_of(hours, slower), sum_of(hours, faster))
}

pub spec fn only_adds_diners(fewer: Basis, more: Basis) -> Bool {
  fewer.diners is some(few)
    and more.diners is some(many)
    and few <= many
    and identical(fewer.earlier, more.earlier)
    and fewer.usual_diners == more.usual_diners
}

pub spec fn are_plausible(days: [Day]) -> Bool {
  days.size <= 1_000 and every day in days {
    every slot: Int {
      if day.sales.sample(slot) is some(sample) {
        0.0 <= sample.portions <= 1e9 and 0.0 <= sample.minutes <= 1e9
      }
    }
  }
}

spec fn Basis.pooled(self, days: [Day], slot: Int) -> Sample {
  day = days.last() else return Sample { portions: 0.0, minutes: 0.0 }
  rest = @pooled(days[..days.size - 1], slot)
  sample = day.sales.sample(slot) else return rest
  Sample {
    portions: rest.portions + @scale(sample.portions, day.diners),
    minutes: rest.minutes + sample.minutes,
  }
}

spec fn sum_of(hours: Hours, paces: [F64]) -> F64 {
  slot = Size.of(paces.size - 1) else return 0.0
  sum_of(hours, paces[..slot]) + paces[slot] * sales.minutes_in(slot, hours)
}

proof fn scale_grows(fewer: Basis, more: Basis, portions: F64, diners: Diners?) {
  require only_adds_diners(fewer, more), 0.0 <= portions <= 1e9

  claim 0.0 <= fewer.scale(portions, diners) <= more.scale(portions, diners) <= 2e14
}

proof fn pool_grows(fewer: Basis, more: Basis, days: [Day], slot: Int) {
  require only_adds_diners(fewer, more), are_plausible(days)

  claim 0.0
    <= fewer.pooled(days, slot).portions
    <= more.pooled(days, slot).portions
    <= F64(days.size) * 1e15
  claim identical(fewer.pooled(days, slot).minutes, more.pooled(days, slot).minutes)
  claim 0.0 <= more.pooled(days, slot).minutes <= F64(days.size) * 1e10

  if days.last() is some(day) {
    rest = days[..days.size - 1]
    pool_grows(fewer, more, rest, slot)
    if day.sales.sample(slot) is some(sample) {
      (low, high) = (fewer.pooled(rest, slot), more.pooled(rest, slot))
      scale_grows(fewer, more, sample.portions, day.diners)
      (few, many) =
        (fewer.scale(sample.portions, day.diners), more.scale(sample.portions, day.diners))
      addition_grows(low.portions, high.portions, few, many, rest.size, 1e15)
      addition_grows(high.minutes, high.minutes, sample.minutes, sample.minutes, rest.size, 1e10)
    }
  }
}

proof fn pace_grows(fewer: Basis, more: Basis, guess: Portions, hours: Hours, slot: Int) {
  require only_adds_diners(fewer, more), are_plausible(fewer.earlier)

  claim 0.0 <= fewer.pace(guess, hours, slot) <= more.pace(guess, hours, slot) <= 1e19

  (low, high) = (fewer.pooled(fewer.earlier, slot), more.pooled(fewer.earlier, slot))
  pool_grows(fewer, more, fewer.earlier, slot)
  if low.minutes < 1.0 {
    usual = fewer.usual_diners
    scale_grows(fewer, more, F64(guess), usual)  // The minutes are the same, so both use the guess.
    guessed_pace_grows(
      fewer.scale(F64(guess), usual),
      more.scale(F64(guess), usual),
      hours.length().float_seconds(),
    )
  } else {
    counted_pace_grows(low.portions, high.portions, low.minutes)
  }
}

proof fn guessed_pace_grows(low: F64, high: F64, seconds: F64) {
  require 0.0 <= low <= high <= 2e14, 1.0 <= seconds <= 1e6

  claim 0.0
    <= max(low * 60.0 / seconds, slowest_pace)
    <= max(high * 60.0 / seconds, slowest_pace)
    <= 1e19
}

proof fn counted_pace_grows(low: F64, high: F64, minutes: F64) {
  require 0.0 <= low <= high <= 2e18, 1.0 <= minutes <= 1e14

  claim 0.0 <= max(low / minutes, slowest_pace) <= max(high / minutes, slowest_pace) <= 1e19
}

proof fn sum_grows(hours: Hours, slower: [F64], faster: [F64]) {
  require slower.size == faster.size <= 1_000
  require every slot, pace in slower { 0.0 <= pace <= faster[slot] <= 1e19 }

  claim 0.0 <= sum_of(hours, slower) <= sum_of(hours, faster) <= F64(faster.size) * 1e20

  if Size.of(slower.size - 1) is some(slot) {
    sum_grows(hours, slower[..slot], faster[..slot])
    minutes = sales.minutes_in(slot, hours)
    product_grows(slower[slot], faster[slot], minutes)
    (low, high) = (sum_of(hours, slower[..slot]), sum_of(hours, faster[..slot]))
    addition_grows(low, high, slower[slot] * minutes, faster[slot] * minutes, slot, 1e20)
  }
}

// One more term is added to each of two sums of `terms` terms.
proof fn addition_grows(low: F64, high: F64, few: F64, many: F64, terms: Int, limit: F64) {
  require 0 <= terms <= 1_000, 1.0 <= limit <= 1e20
  require 0.0 <= low <= high <= F64(terms) * limit, 0.0 <= few <= many <= 0.9 * limit

  claim 0.0 <= low + few <= high + many
  claim high + many <= F64(terms + 1) * limit
}

proof fn product_grows(low: F64, high: F64, minutes: F64) {
  require 0.0 <= low <= high <= 1e19, 0.0 <= minutes <= 6.0

  claim 0.0 <= low * minutes <= high * minutes <= 7e19
}

proof fn rounding_grows(low: F64, high: F64) {
  require 0.0 <= low <= high <= 1e24

  claim if nearest(low) is some(few) and nearest(high) is some(many) { few <= many }

  prove (low + rounding_slack).round() <= (high + rounding_slack).round()
}
