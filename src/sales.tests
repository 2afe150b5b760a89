import ./samples { two_hours }

// A count that shows this many more served, and adds no time with food.
pub fn add_served(edit sales: Sales, served: Int) {
  sales.add_count(Count { since: 0s, first_at: 0s, last_at: 0s, served, found_food: false })
}

test "sales are spread over the time for which the pan had food" {
  var sales = Sales(two_hours())
  sales.add_stocked_time(3m, 5m)
  sales.add_stocked_time(10m, 14m)
  expect sales.sample(0) is none
  add_served(edit sales, 12)
  expect sales.sample(0) == Sample { portions: 4.0, minutes: 2.0 }
  expect sales.sample(1) is none
  expect sales.sample(2) == Sample { portions: 8.0, minutes: 4.0 }
  expect sales.stocked_time == 6m
}

test "a count that's amended at once changes the latest sales" {
  var sales = Sales(two_hours())
  sales.add_stocked_time(0m, 10m)
  add_served(edit sales, 10)
  add_served(edit sales, 2)
  expect sales.sample(1)?.portions == 7.0
  add_served(edit sales, -8)
  expect sales.sample(0)?.portions == 4.0 and sales.sample(1)?.portions == 0.0
}

test "portions that go before opening set no pace" {
  var sales = Sales(two_hours())
  add_served(edit sales, 5)
  expect sales == Sales(two_hours())
}

test "a correction scales the day's sales, or spreads its portions if there were none" {
  var sales = Sales(two_hours())
  sales.add_stocked_time(0m, 10m)
  add_served(edit sales, 0)
  sales.scale(0, 8)
  expect sales.sample(0)?.portions == 4.0
  add_served(edit sales, 8)
  sales.scale(16, 8)
  expect sales.sample(0)?.portions == 2.0 and sales.sample(1)?.portions == 6.0
}

type Seconds = Int where 0 <= it <= 1_200

type Step =
  | pass(Seconds, is_stocked: Bool)
  | late_batch(ready_ago: Seconds, kept_for: Seconds)
  | count(found_food: Bool)
  | undo_spell

test "each moment of lunch is in a gap or in its slot's time with food" (steps: List<Step>) {
  var sales = Sales(two_hours()), now = 0s, known_at = 0s
  for step in steps {
    match step {
      :pass(seconds, is_stocked) => {
        until = min(now + 1s * seconds, 2h)
        if is_stocked { sales.add_stocked_time(now, until) }
        now = until
      }
      :late_batch(ready_ago, kept_for) => {
        from = max(now - 1s * ready_ago, known_at)
        sales.add_late_time(from, min(from + 1s * kept_for, now))
      }
      :count(found_food) => {
        sales.add_count(Count {
          since: known_at,
          first_at: now,
          last_at: now,
          served: 1,
          found_food,
        })

        known_at = now
      }
      :undo_spell => sales.undo_spell(known_at, now)
    }

    for at, slot in sales.slots {
      expect slot.counted_ms + slot.uncounted_ms + total_overlap_ms(at, sales.gaps) == slot_ms
    }

    with_food_ms = sales.slots.sum(slot => slot.counted_ms + slot.uncounted_ms)
    expect sales.stocked_time.ms() <= with_food_ms <= now.ms()
  }
}
