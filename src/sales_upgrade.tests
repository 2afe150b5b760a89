import ./samples { two_hours }

// A two-hour lunch's slots, of which only the first had food.
fn slots_from(first: SlotV1) -> List<SlotV1> { [first] + List.filled(23, SlotV1 {}) }

test "sales that were saved with their gaps are read as if they'd been made today" {
  var sales = Sales(two_hours())
  sales.add_late_time(1m, 2m)
  sales.add_stocked_time(2m, 3m)
  add_served(edit sales, 5)
  sales.add_stocked_time(3m, 210s)
  saved = SalesV1 {
    slots: slots_from(SlotV1 {
      stocked_ms: 90_000,
      late_ms: 60_000,
      counted_ms: 120_000,
      sold: 5.0,
    }),
    stocked_until: 210s,
    gaps: [Span { from: 0s, until: 1m }, Span { from: 210s, until: 2h }],
  }

  expect saved.upgraded() == sales
}

test "a spell whose start wasn't saved is undone from the end of the last slot with food" {
  var sales = SalesV1 { slots: slots_from(SlotV1 { stocked_ms: 120_000 }) }.upgraded()
  (now, stocked_time) = each((12m, 9m), (4m, 2m))
  sales.undo_spell(4m, now)
  expect sales.stocked_time == stocked_time
}

test "a pan that still has food loses none of the slot in which it was upgraded" {
  var sales = SalesV1 { slots: slots_from(SlotV1 { stocked_ms: 120_000 }) }.upgraded()
  sales.add_stocked_time(2m, 4m)
  add_served(edit sales, 4)
  expect sales.sample(0) == Sample { portions: 4.0, minutes: 4.0 } and sales.stocked_time == 4m
}

test "if the gaps weren't saved, a late batch fills only the present spell" {
  saved = SalesV1 { slots: slots_from(SlotV1 { stocked_ms: 60_000 }), stocked_until: 2m }
  var sales = saved.upgraded()
  sales.add_late_time(0m, 4m)
  add_served(edit sales, 3)
  expect sales.sample(0) == Sample { portions: 3.0, minutes: 3.0 } and sales.stocked_time == 1m
}
