// When one pan had food during a lunch, and how fast that went.
//
// Sales are set against the time for which there was something to sell. Otherwise a pan that ran
// out would look unpopular, and be given even less the next day.
//
// Every time here is measured from opening.
part sales_upgrade

import server/store
import ./hours { Hours }

pub const slot_minutes = 5
const slot_ms = slot_minutes * 60_000

// Five minutes of lunch. Its time with food is in two parts, either side of the latest count.
data Slot {
  counted_ms: Int = 0,
  uncounted_ms: Int = 0,
  sold: F64 = 0.0,  // what went in the counted time
}

data Span { from: Duration, until: Duration }

// The report and the pace keep separate accounts. The report's is the stocked time, when the
// records had good portions. The pace's is the time with food, which is the stocked time and any
// other when a batch was out before its cook said so.
//
// Each moment of lunch is either in a gap or in its slot's time with food. So whatever adds past
// time to the slots adds just what it takes out of the gaps, and no moment counts twice. A pan that
// an older version saved may have forgotten its earlier gaps, which then can't be filled.
pub type Sales {
  // For the report.
  pub readonly stocked_time: Duration = 0s,
  stocked_until: Duration = 0s,  // Any time since this is the present spell out of stock.

  // For the pace.
  slots: List<Slot>,  // from opening to closing
  gaps: List<Span>,   // the time without food, which includes all that's still to come
}

pub Sales is store.Row {
  version = 2
  fn upgrade(take saved: SalesV1) -> Sales { saved.upgraded() }
}

// Some portions, and the minutes with food in which they went.
pub data Sample { portions: F64, minutes: F64 }

pub fn slot_count(hours: Hours) -> Int { hours.length().ms().ceil_div(slot_ms) }

// Closing may cut the last slot short.
pub fn minutes_in(slot: Size, hours: Hours) -> F64 {
  begins_at = hours.opens_at + 1m * slot_minutes * slot
  (hours.elapsed(begins_at + 1m * slot_minutes) - hours.elapsed(begins_at)).float_seconds() / 60.0
}

pub fn Sales.new(hours: Hours) -> Sales {
  Sales {
    slots: List.filled(slot_count(hours), Slot {}),
    gaps: [Span { from: 0s, until: hours.length() }],
  }
}

// Notes that the records had good portions during this time, which has only just passed.
pub fn Sales.add_stocked_time(edit self, from: Duration, until: Duration) {
  @report_as_stocked(from, until)
  _ = @fill_gaps(from, until)
  for at, edit slot in @slots { slot.uncounted_ms += overlap_ms(at, from, until) }
}

// Notes that a batch was on the counter before its cook said so. That's only for the pace.
pub fn Sales.add_late_time(edit self, from: Duration, until: Duration) {
  filled = @fill_gaps(from, until)
  for at, edit slot in @slots { slot.uncounted_ms += total_overlap_ms(at, filled) }
}

// Notes that the pan had good portions all through its present spell out of stock, if it's in one.
// The part up to `known_at` has already been counted.
pub fn Sales.undo_spell(edit self, known_at: Duration, now: Duration) {
  began = @stocked_until
  @report_as_stocked(began, now)
  counted = @fill_gaps(began, known_at)
  uncounted = @fill_gaps(began, now)
  for at, edit slot in @slots {
    slot.counted_ms += total_overlap_ms(at, counted)
    slot.uncounted_ms += total_overlap_ms(at, uncounted)
  }
}

// Like the slots, the report goes by whole milliseconds.
fn Sales.report_as_stocked(edit self, from: Duration, until: Duration) {
  if from < until { @stocked_time += Duration.from_ms(until.ms() - from.ms()) }
  @stocked_until = until
}

// Takes this time out of the gaps, and returns the parts of it that were in them.
fn Sales.fill_gaps(edit self, from: Duration, until: Duration) -> List<Span> {
  var filled = List<Span>(), left = List<Span>()
  for gap in @gaps {
    common = Span { from: max(gap.from, from), until: min(gap.until, until) }
    if common.from >= common.until {
      left.push(gap)
      continue
    }

    filled.push(common)
    if gap.from < from { left.push(Span { from: gap.from, until: from }) }
    if until < gap.until { left.push(Span { from: until, until: gap.until }) }
  }

  @gaps = left
  filled
}

fn overlap_ms(slot: Size, from: Duration, until: Duration) -> Int {
  max(min(until.ms(), (slot + 1) * slot_ms) - max(from.ms(), slot * slot_ms), 0)
}

fn total_overlap_ms(slot: Size, spans: [Span]) -> Int {
  spans.sum(span => overlap_ms(slot, span.from, span.until))
}

// One count, or several in quick succession that are all taken to have found the same.
pub data Count {
  since: Duration,  // when it was last known what the pan held
  first_at: Duration,
  last_at: Duration,
  served: Int,  // in all that time. It's negative if the count before was too low.
  found_food: Bool,
}

pub fn Sales.add_count(edit self, count: Count) {
  // Good portions that a count finds were there all along, so the pan wasn't out.
  if count.found_food { @undo_spell(count.since, count.first_at) }
  if count.served < 0 { @take_back(F64(-count.served)) } else { @spread(F64(count.served)) }

  // This comes after the sales are spread, since nothing went between the first count and the last.
  if count.found_food { @add_stocked_time(count.first_at, count.last_at) }
  for edit slot in @slots { slot.counted_ms += replace(edit slot.uncounted_ms, 0) }
}

fn Sales.spread(edit self, portions: F64) {
  uncounted_ms = @slots.sum(slot => slot.uncounted_ms)
  if uncounted_ms == 0 {
    // This amends the last count. Before opening there's none, and what went sets no pace.
    if @slots.find_last_where(slot => slot.counted_ms > 0) is some(last) {
      @slots[last].sold += portions
    }

    return
  }

  for edit slot in @slots {
    slot.sold += portions * F64(slot.uncounted_ms) / F64(uncounted_ms)
  }
}

fn Sales.take_back(edit self, portions: F64) {
  var left = portions
  for edit slot in reverse @slots {
    returned = min(left, slot.sold)
    slot.sold -= returned
    left -= returned
  }
}

// A manager's correction says how many were served but not when, so the day keeps its shape.
pub fn Sales.scale(edit self, served_before: Int, served_after: Int) {
  if served_before == 0 { return @spread_evenly(F64(served_after)) }

  // Rounding can put the slots' sum a little over what was served, and that mustn't be scaled up.
  factor = F64(served_after) / max(F64(served_before), @slots.sum(slot => slot.sold))
  for edit slot in @slots { slot.sold *= factor }
}

// A day that had sold nothing has no shape to keep. If it hasn't been counted either, the portions
// wait for its first count.
fn Sales.spread_evenly(edit self, portions: F64) {
  counted_ms = @slots.sum(slot => slot.counted_ms)
  if counted_ms == 0 { return @spread(portions) }
  for edit slot in @slots {
    slot.sold += portions * F64(slot.counted_ms) / F64(counted_ms)
  }
}

// Returns none if no count covers any of the slot's time with food.
pub fn Sales.sample(self, at: Int) -> Sample? {
  slot = try @slots.get(at)
  if slot.counted_ms == 0 { return none }
  Sample { portions: slot.sold, minutes: F64(slot.counted_ms) / 60_000.0 }
}
