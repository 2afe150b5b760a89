// These play lunches whose counts may be anything. After each count, they play the latest ones
// again as if all had given its figure, and compare the two pans.
import ./dish { Dish, Portions }
import ./event { Event }
import ./forecast { Basis }
import ./pan { Pan }
import ./samples { curry, minute, person, tally, two_hours }
import ./stock { Tally }

// A pan just before a count, and every event from that count on.
type Stretch { before: Pan, events: List<(Event, Moment)> = [] }

fn Stretch.as_if_all_gave(self, remaining: Portions) -> Pan {
  var pan = copy @before
  for (event, at) in @events {
    told: Event = if event is :count(_, expired) { :count(remaining, expired) } else { event }
    pan.apply(told, person("cy"), Basis {}, at)
  }

  pan
}

// A pan, and what it takes to play its present run and that run's last minute again.
type Replay { pan: Pan, run: Stretch? = none, window: Stretch? = none }

fn good_batches(pan: Pan) -> Int { pan.stock.batches.count(batch => pan.now < batch.expires_at) }

fn Replay.tell(edit self, event: Event, after: Duration = 0s) {
  var pan = copy @pan
  pan.apply(event, person("cy"), Basis {}, @pan.now + after) catch _ {
    expect event is not :count(_, _)
    return
  }

  was = replace(edit @pan, pan)
  if event is :finish(_, _, _) | :discard(_, _) | :correct(_, _, _)
      or good_batches(@pan) < good_batches(was) {
    @run = none
    @window = none
  }

  if @window is some(window) and @pan.now - window.events[0].1 >= 60s { @window = none }
  if event is :count(_, _) {
    if @run is none { @run = Stretch { before: was } }
    if @window is none { @window = Stretch { before: was } }
  }

  if edit @run is some(run) { run.events.push((event, @pan.now)) }
  if edit @window is some(window) { window.events.push((event, @pan.now)) }
  if event is :count(remaining, _) {
    @check_batches(was, remaining)
    @check_sales(remaining)
  }
}

// The sales have both the pace and the minutes out.
fn Replay.check_sales(self, remaining: Portions) {
  window = @window else panic("a count is in a window")
  expect @pan.sales == window.as_if_all_gave(remaining).sales
}

fn tallies(pan: Pan) -> List<Tally> { pan.stock.batches.map(batch => batch.tally) }

fn Replay.check_batches(self, was: Pan, remaining: Portions) {
  run = @run else panic("a count is in a run")
  expect tallies(@pan) == tallies(run.as_if_all_gave(remaining))
  first_alone = Stretch { ..run, events: run.events[..1] }
  expect tallies(@pan) == tallies(first_alone.as_if_all_gave(remaining))

  added = @pan.stock.corrections[was.stock.corrections.size..]
  for at, batch in @pan.stock.batches {
    (before, after) = (was.stock.batches[at].tally, batch.tally)
    recorded = added.filter(it => it.batch == at + 1).map(it => (it.before, it.after))
    if after.served < before.served {
      expect recorded == [(before, after)]
    } else {
      expect recorded.is_empty()
    }
  }
}

type Few = Int where 1 <= it <= 25
type Tenths = Int where 0 <= it <= 10
type Number = Int where 1 <= it <= 4

type Step =
  | count(after_tenths_of_a_minute: Tenths, tenths_full: Tenths)
  | wait(minutes: Few)
  | cook(Few)
  | discard(Number)
  | correct(Number, served: Few, remaining: Few)
  | revise(hold_minutes: Few)
  | stop_and_resume

fn Replay.take_step(edit self, step: Step) {
  match step {
    :count(after, tenths_full) => {
      now = @pan.now + 6s * after
      good = @pan.stock.batches.filter(batch => now < batch.expires_at)
      most = good.sum(batch => batch.tally.made - batch.tally.discarded)
      @tell(:count(most * tenths_full / 10, @pan.stock.expired(now) / 2), 6s * after)
    }
    :wait(minutes) => @tell(:tick, 1m * minutes)
    :cook(portions) => {
      job = @pan.jobs.all.size
      @tell(:start(job))
      @tell(:finish(job, portions, 0))
    }
    :discard(batch) => @tell(:discard(1, batch))
    :correct(batch, served, remaining) => {
      @tell(:correct(batch, tally(served: served, remaining: remaining), "a slip"))
    }
    :revise(hold_minutes) => @tell(:revise(Dish { ..@pan.dish, hold_minutes }))
    :stop_and_resume => for is_stopped in [true, false] { @tell(:set_stopped(is_stopped)) }
  }
}

// Three trays that are five minutes apart, of a dish that always needs another.
fn three_trays() -> Replay {
  dish = Dish { ..curry(), expected_portions: 100_000 }
  var replay = Replay { pan: Pan(dish, two_hours(), minute(-5)) }
  for _ in 0..3 {
    replay.take_step(:wait(5))
    replay.take_step(:cook(10))
  }

  expect replay.pan.stock.batches.size == 3
  replay
}

test "a count replaces the earlier ones of its run" (steps: List<(Step, [(Tenths, Tenths); 2])>) {
  var replay = three_trays()
  for (step, counts) in steps {
    replay.take_step(step)
    for (after, tenths_full) in counts { replay.take_step(:count(after, tenths_full)) }
  }
}
