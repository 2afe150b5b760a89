// One dish's cooked batches at one lunch, and what became of each portion.
//
// Only people's reports change the figures. When a batch passes its holding time, its portions stop
// being available at once, but they remain until a server says how many were thrown away. Some were
// probably served since the last count, and booking those as waste would overstate it.
import json { Json }
import ./dish { Portions }
import ./refusal { Refusal }

pub type Tally {
  pub readonly made: Portions,
  pub readonly served: Portions,
  pub readonly discarded: Portions,
  pub readonly remaining: Portions,
}
  claim @made == @served + @discarded + @remaining

pub Tally is Json

pub data Batch { ready_at: Moment, expires_at: Moment, tally: Tally }

pub fn Batch.is_fresh(self, now: Moment) -> Bool { now < @expires_at }

pub type Stock { pub readonly batches: List<Batch> = [] }  // oldest first

pub fn Stock.new() -> Stock { Stock {} }

pub data Totals { made: Int, served: Int, discarded: Int, remaining: Int }

pub fn Stock.totals(self) -> Totals {
  claim result.made == result.served + result.discarded + result.remaining

  Totals {
    made: @batches.sum(batch => batch.tally.made),
    served: @batches.sum(batch => batch.tally.served),
    discarded: @batches.sum(batch => batch.tally.discarded),
    remaining: @batches.sum(batch => batch.tally.remaining),
  }
}

// The portions left of the batches whose holding time hasn't ended.
spec fn in_time(batches: [Batch], now: Moment) -> Int {
  batches.sum(batch => if now < batch.expires_at { batch.tally.remaining } else { 0 })
}

pub fn Stock.available(self, now: Moment) -> Int {
  claim result == in_time(@batches, now)
  claim if result > 0 {
    any batch in @batches { batch.expires_at > now }
  }

  @batches.sum(batch => if batch.is_fresh(now) { batch.tally.remaining } else { 0 })
}

// The portions that are past their holding time, and that nobody has yet reported pulling.
pub fn Stock.expired(self, now: Moment) -> Int {
  @batches.sum(batch => if batch.is_fresh(now) { 0 } else { batch.tally.remaining })
}

pub fn Stock.add_batch(edit self, portions: Portions, ready_at: Moment, expires_at: Moment) {
  tally = Tally { made: portions, served: 0, discarded: 0, remaining: portions }
  @batches.push(Batch { ready_at, expires_at, tally })
}

// A server sees `remaining` good portions in the pan. The others were served, oldest first.
pub fn Stock.count(edit self, remaining: Portions, now: Moment) {
  claim if succeeds { in_time(@batches, now) == remaining }

  var gone = @available(now) - remaining
  if gone < 0 { fail Refusal.more_than_available }
  for at, edit batch in @batches {
    invariant gone == in_time(@batches, now) - remaining
    invariant 0 <= gone <= in_time(@batches[at..], now)

    if not batch.is_fresh(now) { continue }
    served = min(gone, batch.tally.remaining)
    batch.tally = batch.tally.after(served: served)
    gone -= served
  }
}

// A server throws away portions that were still in time, as after a spill.
pub fn Stock.discard(edit self, portions: Portions, now: Moment) {
  if portions > @available(now) { fail Refusal.more_than_available }
  var left: Int = portions
  for edit batch in @batches {
    if not batch.is_fresh(now) { continue }
    discarded = min(left, batch.tally.remaining)
    batch.tally = batch.tally.after(discarded: discarded)
    left -= discarded
  }
}

// A server pulls the expired batches, and throws away the `portions` that were left of them. The
// others were served since the last count.
pub fn Stock.pull_expired(edit self, portions: Portions, now: Moment) {
  if portions > @expired(now) { fail Refusal.more_than_expired }
  var left: Int = portions
  for edit batch in reverse @batches {
    if batch.is_fresh(now) { continue }
    discarded = min(left, batch.tally.remaining)
    batch.tally = batch.tally.after(batch.tally.remaining - discarded, discarded)
    left -= discarded
  }
}

fn Tally.after(self, served: Int = 0, discarded: Int = 0) -> Tally {
  Tally {
    made: @made,
    served: @served + served,
    discarded: @discarded + discarded,
    remaining: @remaining - served - discarded,
  }
}
