// Sales as older versions saved them. They're converted as they're read, so no other code has to
// know about them.
part of sales

data SlotV1 {
  stocked_ms: Int = 0,  // for how much of the slot the records had good portions
  late_ms: Int = 0,     // for how much of the rest there was a batch that was reported late
  counted_ms: Int = 0,  // how much of those two came before the latest count
  sold: F64 = 0.0,
}

fn SlotV1.upgraded(self) -> Slot {
  with_food = Duration.from_ms(@stocked_ms) + Duration.from_ms(@late_ms)
  uncounted = with_food - Duration.from_ms(@counted_ms)
  Slot { counted_ms: @counted_ms, uncounted_ms: uncounted.ms(), sold: @sold }
}

// The last two fields were added one after the other, and are none in what was saved before that.
data SalesV1 { slots: List<SlotV1>, stocked_until: Duration? = none, gaps: List<Span>? = none }

fn SalesV1.upgraded(self) -> Sales {
  var stocked_time = 0s
  for slot in @slots { stocked_time += Duration.from_ms(slot.stocked_ms) }

  // If the gaps weren't saved, only the one since the pan last had food is known.
  stocked_until = @stocked_until else @end_of_stocked_slots()
  gaps = @gaps else [Span { from: stocked_until, until: 1m * slot_minutes * @slots.size }]
  Sales { stocked_time, stocked_until, slots: @slots.map(slot => slot.upgraded()), gaps }
}

// The latest that the pan can have had food. It's up to five minutes too late, so it may even be
// after the pan's own time.
fn SalesV1.end_of_stocked_slots(self) -> Duration {
  last = @slots.find_last_where(slot => slot.stocked_ms > 0) else return 0s
  1m * slot_minutes * (last + 1)
}
