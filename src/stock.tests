import ./samples { minute }

// Six portions that expire at minute 20, and twelve that expire at minute 40.
fn two_batches() -> Stock {
  var stock = Stock()
  stock.add_batch(6, minute(0), minute(20))
  stock.add_batch(12, minute(10), minute(40))
  stock
}

test "a batch stops being available at the instant that its holding time ends" {
  expect two_batches().available(minute(20) - 1ms) == 18
  expect two_batches().available(minute(20)) == 12
  expect two_batches().expired(minute(20)) == 6
}

test "the oldest batch is served and discarded first" {
  var stock = two_batches()
  stock.count(14, minute(15))
  stock.discard(3, minute(15))
  expect stock.batches.map(batch => batch.tally.remaining) == [0, 11]
  expect stock.totals() == Totals { made: 18, served: 4, discarded: 3, remaining: 11 }
  expect stock.discard(12, minute(15)) fails :more_than_available
}

test "only what's pulled from an expired batch is waste" {
  var stock = two_batches()
  expect stock.pull_expired(7, minute(25)) fails :more_than_expired
  stock.pull_expired(2, minute(25))
  expect stock.totals() == Totals { made: 18, served: 4, discarded: 2, remaining: 12 }
}
