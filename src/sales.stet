// When one pan had food during a lunch, and how fast that went.
//
// Sales are set against the time for which there was something to sell. Otherwise a pan that ran
// out would look unpopular, and be given even less the next day.
import server/store
import ./hours { Hours }

pub const slot_minutes = 5
const slot_ms = slot_minutes * 60_000

data Slot {
  stocked_ms: Int = 0,  // for how much of the slot the records had good portions
  late_ms: Int = 0,     // for how much of the rest there was a batch that was reported late
  counted_ms: Int = 0,  // how much of those two came before the latest count
  sold: F64 = 0.0,      // what went in the counted time
}

fn Slot.uncounted_ms(self) -> Int { @stocked_ms + @late_ms - @counted_ms }

// Its ends are measured from opening.
data Span { from: Duration, until: Duration }

pub type Sales {
  slots: List<Slot>,                // from opening to closing
  stocked_until: Duration? = none,  // when the pan last had food, measured from opening

  // The lunch's time that's neither stocked nor late. It's none if the pan was saved without it.
  gaps: List<Span>? = none,
}

pub Sales is store.Row

// Some portions, and the stocked minutes in which they went.
pub data Sample { portions: F64, minutes: F64 }

pub fn slot_count(hours: Hours) -> Int { hours.length().ms().ceil_div(slot_ms) }

// Closing may cut the last slot short.
pub fn minutes_in(slot: Size, hours: Hours) -> F64 {
  begins_at = hours.opens_at + 1m * slot_minutes * slot
  (hours.elapsed(begins_at + 1m * slot_minutes) - hours.elapsed(begins_at)).float_seconds() / 60.0
}

pub fn Sales.new(hours: Hours) -> Sales {
  Sales {
    slots: List.filled(slot_count(hours), Slot {}),
    gaps: [Span { from: 0s, until: hours.length() }],
  }
}

// Notes that the pan had food between these two times, which are measured from opening.
pub fn Sales.add_stocked_time(edit self, from: Duration, until: Duration) {
  _ = @fill_gaps(from, until)
  for at, edit slot in @slots { slot.stocked_ms += overlap_ms(at, from, until) }
  @stocked_until = until
}

// Notes that a batch was on the counter before its cook said so. That's only for the pace.
pub fn Sales.add_late_time(edit self, from: Duration, until: Duration) {
  filled = @fill_gaps(from, until)
  for at, edit slot in @slots { slot.late_ms += total_overlap_ms(at, filled) }
}

// Notes that the pan had food all through its present spell out of stock, if it's in one.
pub fn Sales.undo_spell(edit self, known_at: Duration, now: Duration) {
  began = @spell_began()
  counted = @fill_gaps(began, known_at)
  filled = counted + @fill_gaps(began, now)
  for at, edit slot in @slots {
    slot.counted_ms += total_overlap_ms(at, counted)

    // The rest of the spell was late time, which is about to be stocked time instead.
    slot.late_ms -= overlap_ms(at, began, now) - total_overlap_ms(at, filled)
  }

  @add_stocked_time(began, now)
}

// Takes this time out of the gaps, and returns the parts of it that were in them.
fn Sales.fill_gaps(edit self, from: Duration, until: Duration) -> List<Span> {
  gaps = @gaps.take() else [Span { from: @spell_began(), until: 1m * slot_minutes * @slots.size }]
  var filled = List<Span>(), left = List<Span>()
  for gap in gaps {
    common = Span { from: max(gap.from, from), until: min(gap.until, until) }
    if common.from >= common.until {
      left.push(gap)
      continue
    }

    filled.push(common)
    if gap.from < from { left.push(Span { from: gap.from, until: from }) }
    if until < gap.until { left.push(Span { from: until, until: gap.until }) }
  }

  @gaps = left
  filled
}

fn Sales.spell_began(self) -> Duration { @stocked_until else @end_of_stocked_slots() }

// This stands in for `stocked_until` in a pan that was saved without it.
fn Sales.end_of_stocked_slots(self) -> Duration {
  last = @slots.find_last_where(slot => slot.stocked_ms > 0) else return 0s
  1m * slot_minutes * (last + 1)
}

fn overlap_ms(slot: Size, from: Duration, until: Duration) -> Int {
  max(min(until.ms(), (slot + 1) * slot_ms) - max(from.ms(), slot * slot_ms), 0)
}

fn total_overlap_ms(slot: Size, spans: [Span]) -> Int {
  spans.sum(span => overlap_ms(slot, span.from, span.until))
}

pub fn Sales.stocked_time(self) -> Duration {
  Duration.from_ms(@slots.sum(slot => slot.stocked_ms))
}

// One count, or several in quick succession that are all taken to have found the same.
pub data Count {
  since: Duration,  // when it was last known what the pan held
  first_at: Duration,
  last_at: Duration,
  served: Int,  // in all that time. It's negative if the count before was too low.
  found_food: Bool,
}

pub fn Sales.add_count(edit self, count: Count) {
  // Good portions that a count finds were there all along, so the pan wasn't out.
  if count.found_food { @undo_spell(count.since, count.first_at) }
  if count.served < 0 { @take_back(F64(-count.served)) } else { @spread(F64(count.served)) }

  // This comes after the sales are spread, since nothing went between the first count and the last.
  if count.found_food { @add_stocked_time(count.first_at, count.last_at) }
  for edit slot in @slots { slot.counted_ms += slot.uncounted_ms() }
}

fn Sales.spread(edit self, portions: F64) {
  uncounted_ms = @slots.sum(slot => slot.uncounted_ms())
  if uncounted_ms == 0 {
    // This amends the last count. Before opening there's none, and what went sets no pace.
    if @slots.find_last_where(slot => slot.counted_ms > 0) is some(last) {
      @slots[last].sold += portions
    }

    return
  }

  for edit slot in @slots {
    slot.sold += portions * F64(slot.uncounted_ms()) / F64(uncounted_ms)
  }
}

fn Sales.take_back(edit self, portions: F64) {
  var left = portions
  for edit slot in reverse @slots {
    returned = min(left, slot.sold)
    slot.sold -= returned
    left -= returned
  }
}

// A manager's correction says how many were served but not when, so the day keeps its shape.
pub fn Sales.scale(edit self, served_before: Int, served_after: Int) {
  if served_before == 0 { return @spread_evenly(F64(served_after)) }

  // Rounding can put the slots' sum a little over what was served, and that mustn't be scaled up.
  factor = F64(served_after) / max(F64(served_before), @slots.sum(slot => slot.sold))
  for edit slot in @slots { slot.sold *= factor }
}

// A day that had sold nothing has no shape to keep. If it hasn't been counted either, the portions
// wait for its first count.
fn Sales.spread_evenly(edit self, portions: F64) {
  counted_ms = @slots.sum(slot => slot.counted_ms)
  if counted_ms == 0 { return @spread(portions) }
  for edit slot in @slots {
    slot.sold += portions * F64(slot.counted_ms) / F64(counted_ms)
  }
}

// Returns none if no count covers any stocked time in the slot.
pub fn Sales.sample(self, at: Int) -> Sample? {
  slot = try @slots.get(at)
  if slot.counted_ms == 0 { return none }
  Sample { portions: slot.sold, minutes: F64(slot.counted_ms) / 60_000.0 }
}
