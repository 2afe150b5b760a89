import ./samples { minute, person }

// Six portions that expire at minute 20, and twelve that expire at minute 40.
fn two_batches() -> Stock {
  var stock = Stock()
  stock.add_batch(6, minute(0), minute(20))
  stock.add_batch(12, minute(10), minute(40))
  stock
}

// A count that begins a run.
fn Stock.first_count(edit self, remaining: Portions, by: Person, now: Moment) {
  @count(remaining, @good_portions_by_batch(now), by, now)
}

test "a batch stops being available at the instant that its holding time ends" {
  expect two_batches().available(minute(20) - 1ms) == 18
  expect two_batches().available(minute(20)) == 12
  expect two_batches().expired(minute(20)) == 6
}

test "the oldest batch is served first" {
  var stock = two_batches()
  stock.first_count(14, person("sam"), minute(15))
  stock.discard_from(2, 3, minute(15))
  expect stock.batches.map(batch => batch.tally.remaining) == [2, 9]
  expect stock.totals() == Totals { made: 18, served: 4, discarded: 3, remaining: 11 }
  expect stock.discard(12, minute(15)) fails :more_than_available
}

test "a discard that names no batch is refused until only one has good portions" {
  var stock = Stock()
  for expiry in [40, 40, 30] { stock.add_batch(6, minute(0), minute(expiry)) }
  expect stock.discard(each(1, 6, 17), minute(15)) fails :which_batch
  stock.discard_from(2, 6, minute(15))
  expect stock.discard(5, minute(30) - 1ms) fails :which_batch
  stock.discard(5, minute(30))
  expect stock.batches.map(batch => batch.tally.remaining) == [1, 0, 6]
}

test "a discard can only name a batch that has that many good portions" {
  var stock = two_batches()
  expect stock.discard_from(each(Int.min_value(), 0, 3), 1, minute(15)) fails :no_such_batch
  expect stock.discard_from(1, 7, minute(15)) fails :more_than_available
  expect stock.discard_from(1, 1, minute(20)) fails :more_than_available
  stock.discard_from(1, 6, minute(15))
  expect stock.batches.map(batch => batch.tally.remaining) == [0, 12]
}

test "only what's pulled from an expired batch is waste" {
  var stock = two_batches()
  expect stock.pull_expired(7, minute(0), person("sam"), minute(25)) fails :more_than_expired
  stock.pull_expired(2, minute(0), person("sam"), minute(25))
  expect stock.totals() == Totals { made: 18, served: 4, discarded: 2, remaining: 12 }
}

test "a pull can undo what the last count booked to a batch, but not an earlier pull" {
  var stock = two_batches()
  stock.first_count(10, person("sam"), minute(15))
  expect stock.pull_expired(7, minute(15), person("sue"), minute(25)) fails :more_than_expired
  stock.pull_expired(4, minute(15), person("sue"), minute(25))
  expect stock.totals() == Totals { made: 18, served: 4, discarded: 4, remaining: 10 }
  expect stock.corrections.map(it => (it.batch, it.before.served, it.after.served)) == [(1, 6, 2)]
  expect stock.pull_expired(1, minute(25), person("sam"), minute(26)) fails :more_than_expired
}

test "a higher count undoes a mistaken one, and is recorded as a correction" {
  var stock = two_batches()
  stock.first_count(1, person("sam"), minute(15))
  expect stock.corrections.is_empty()
  stock.first_count(17, person("sue"), minute(16))
  expect stock.totals() == Totals { made: 18, served: 1, discarded: 0, remaining: 17 }
  expect stock.corrections.map(it => (it.batch, it.before.served, it.after.served))
    == [(2, 11, 0), (1, 6, 1)]
  expect stock.corrections.all(it => it.by == "sue" and it.by_name == "SUE")
}

test "neither a count nor a correction makes expired food available" {
  var stock = two_batches()
  stock.first_count(10, person("sam"), minute(15))
  expect stock.first_count(13, person("sam"), minute(25)) fails :more_than_made
  stock.correct(
    1,
    Tally { made: 8, served: 0, discarded: 0, remaining: 8 },
    "found",
    person("max"),
    minute(25),
  )
  expect stock.available(minute(25)) == 10 and stock.expired(minute(25)) == 8
}

test "figures that don't balance can't be read" {
  expect json.try_decode<Tally>(`{"made":6,"served":3,"discarded":1,"remaining":2}`) is not none
  expect json.try_decode<Tally>(`{"made":6,"served":3,"discarded":1,"remaining":3}`) is none
}

test "a correction that was saved without its author's name shows null" {
  tally = Tally { made: 6, served: 0, discarded: 0, remaining: 6 }
  saved = Correction {
    at: minute(0),
    by: "sam",
    reason: "typo",
    batch: 1,
    before: tally,
    after: tally,
  }

  expect json.encode(saved).contains(`"by_name":null`)
}
