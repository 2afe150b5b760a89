import ./samples { two_hours }

// A count that shows this many more served, and adds no time with food.
pub fn add_served(edit sales: Sales, served: Int) {
  sales.add_count(Count { since: 0s, first_at: 0s, last_at: 0s, served, found_food: false })
}

test "sales are spread over the time for which the pan had food" {
  var sales = Sales(two_hours())
  sales.add_stocked_time(3m, 5m)
  sales.add_stocked_time(10m, 14m)
  expect sales.sample(0) is none
  add_served(edit sales, 12)
  expect sales.sample(0) == Sample { portions: 4.0, minutes: 2.0 }
  expect sales.sample(1) is none
  expect sales.sample(2) == Sample { portions: 8.0, minutes: 4.0 }
  expect sales.stocked_time() == 6m
}

test "a count that's amended at once changes the latest sales" {
  var sales = Sales(two_hours())
  sales.add_stocked_time(0m, 10m)
  add_served(edit sales, 10)
  add_served(edit sales, 2)
  expect sales.sample(1)?.portions == 7.0
  add_served(edit sales, -8)
  expect sales.sample(0)?.portions == 4.0 and sales.sample(1)?.portions == 0.0
}

test "portions that go before opening set no pace" {
  var sales = Sales(two_hours())
  add_served(edit sales, 5)
  expect sales == Sales(two_hours())
}

test "a correction scales the day's sales, or spreads its portions if there were none" {
  var sales = Sales(two_hours())
  sales.add_stocked_time(0m, 10m)
  add_served(edit sales, 0)
  sales.scale(0, 8)
  expect sales.sample(0)?.portions == 4.0
  add_served(edit sales, 8)
  sales.scale(16, 8)
  expect sales.sample(0)?.portions == 2.0 and sales.sample(1)?.portions == 6.0
}

test "a spell whose start wasn't saved is undone from the end of the last slot with food" {
  var sales = Sales(two_hours())
  sales.add_stocked_time(2m, 4m)
  sales.stocked_until = none
  sales.undo_spell(4m, 12m)
  expect sales.stocked_time() == 9m
}

test "if the gaps weren't saved, a late batch fills only the present spell" {
  var sales = Sales(two_hours())
  sales.add_stocked_time(1m, 2m)
  sales.gaps = none
  sales.add_late_time(0m, 4m)
  add_served(edit sales, 3)
  expect sales.sample(0) == Sample { portions: 3.0, minutes: 3.0 } and sales.stocked_time() == 1m
}
