import ./dish { BatchSize }
import ./event { MinutesAgo }
import ./forecast { Day }
import ./lunch { Diners }
import ./samples { curry, large_curry, minute, person, tally, two_hours }

// Cy reports the event at this minute.
fn Pan.at(edit self, number: Int, event: Event, basis: Basis = Basis {}) {
  @apply(event, person("cy"), basis, minute(number))
}

fn Pan.on_offer(self) -> BatchSize? {
  @jobs.all.first_where(job => job.progress is :open)?.portions
}

// No event does this. It's for testing the rules that would stop one.
pub fn with_parts(pan: Pan, stock: Stock, jobs: JobList) -> Pan { Pan { ..pan, stock, jobs } }

// It has 24 portions at opening, which expire at minute 45.
fn full_pan() -> Pan {
  var pan = Pan(curry(), two_hours(), minute(-60))
  pan.at(-10, :start(1))
  pan.at(0, :finish(1, none, 0))
  pan
}

test "the time at which a pan will empty follows the counts" {
  var pan = full_pan()
  expect pan.empties_at() == minute(24)
  pan.at(5, :count(9, none))
  expect pan.empties_at() == minute(9)
  pan.at(6, :count(24, none))
  expect pan.empties_at() == minute(45)
}

test "the time at which a pan will empty leaves out what's cooking, and is never past" {
  var pan = full_pan()
  pan.at(10, :start(2))
  expect pan.empties_at() == minute(24)
  expect pan.as_of(minute(30)).empties_at() == minute(30)
  expect pan.as_of(minute(120)).empties_at() is none
  expect Pan(curry(), two_hours(), minute(-60)).empties_at() == minute(-60)
}

test "a pan that won't sell out empties as its last batch expires, and not a minute later" {
  var pan = Pan(curry(), two_hours(), minute(0))
  ready_at = minute(each(0, 74)) + 5s  // The second expires in lunch's last minute.
  pan.at(0, :start(1))
  pan.apply(:finish(1, 500, 0), person("cy"), Basis {}, ready_at)
  expect pan.empties_at() == ready_at + 45m
}

test "a pan is planned each minute, from when its first job could be due until closing" {
  pan = Pan(curry(), two_hours(), minute(-60))
  expect pan.next_tick() == minute(-15)
  for now in -15..120 { expect pan.as_of(minute(now)).next_tick() == minute(now + 1) }
  expect pan.as_of(minute(120)).next_tick() is none
}

test "jobs that cook side by side are all counted" {
  var pan = Pan(Dish { ..curry(), batch_sizes: [2] }, two_hours(), minute(0))
  pan.at(0, :tick)
  for job in 1..=3 {
    expect pan.on_offer() == 2
    pan.at(0, :start(job))
  }

  expect pan.cooking() == 6 and pan.on_offer() is none
}

test "a job appears as time passes, and is withdrawn when a count shows less demand" {
  var pan = full_pan()
  pan.at(9, :tick)
  expect pan.on_offer() is none
  pan.at(10, :tick)
  expect pan.on_offer() == 24
  pan.at(11, :count(23, none))
  expect pan.jobs.all[1].progress is :withdrawn and pan.on_offer() is none
}

test "a claimed job isn't ordered again, however late it is, until it's released" {
  var pan = full_pan()
  pan.at(10, :start(2))
  for now in 10..=60 {
    pan.at(now, :tick)
    expect pan.on_offer() is none and pan.cooking() == 24
  }

  pan.at(60, :release(2))
  expect pan.on_offer() == 24 and pan.cooking() == 0
}

test "a first batch that's claimed late isn't ordered again for the diners who went without" {
  var pan = Pan(curry(), two_hours(), minute(-60))
  pan.at(20, :start(1))
  expect pan.cooking() == 24 and pan.on_offer() is none
}

test "a batch that has expired since the last count leaves the next one to last longer" {
  var pan = Pan(Dish { ..curry(), hold_minutes: 30 }, two_hours(), minute(-60))
  pan.at(-10, :start(1))
  pan.at(0, :finish(1, 100, 0))
  pan.at(16, :start(2))
  pan.at(26, :finish(2, 24, 0))

  // The second batch takes over at minute 30, and is gone 24 minutes later.
  pan.at(39, :tick)
  expect pan.on_offer() is none
  pan.at(40, :tick)
  expect pan.on_offer() == 24
}

test "a batch that's reported late isn't used up by the diners who went without" {
  var pan = Pan(curry(), two_hours(), minute(-60))
  pan.at(-10, :start(1))
  pan.at(20, :finish(1, none, 20))
  expect pan.empties_at() == minute(44) and pan.on_offer() is none
}

test "a late batch sets today's pace from when it was ready, even if lunch was planned later" {
  var pan = Pan(curry(), two_hours(), minute(each(-60, 15)))
  pan.at(15, :start(1))
  pan.at(19, :finish(1, 40, 19))
  pan.at(20, :count(20, none))
  expect pan.empties_at() == minute(40) and pan.sales.stocked_time == 1m
}

test "an old offer can't be claimed once it's too late to cook" {
  var pan = full_pan()
  pan.at(10, :tick)
  expect pan.at(110, :start(2)) fails :job_withdrawn
}

test "a count has to say what was left of an expired batch" {
  var pan = full_pan()
  expect pan.at(45, :count(3, none)) fails :expired_not_counted
  pan.at(45, :count(0, 3))
  expect pan.stock.totals() == stock.Totals { made: 24, served: 21, discarded: 3, remaining: 0 }
}

test "neither the clock nor a longer holding time revives a batch" {
  var pan = full_pan()
  pan.at(45, :tick)
  pan.at(30, :revise(Dish { ..curry(), hold_minutes: 600 }))
  expect pan.stock.available(pan.now) == 0
}

test "a batch that a shorter holding time has passed was on the counter until then" {
  var pan = full_pan()
  pan.at(30, :revise(Dish { ..curry(), hold_minutes: 20 }))
  expect pan.stock.batches[0].expires_at == minute(30)
  pan.at(31, :revise(curry()))
  expect pan.stock.available(pan.now) == 0 and pan.sales.stocked_time == 30m
}

test "correcting a mistyped batch also mends the pace" {
  var pan = Pan(curry(), two_hours(), minute(-60))
  pan.at(-10, :start(1))
  pan.at(0, :finish(1, 240, 0))
  pan.at(5, :count(19, none))
  expect pan.on_offer() == 24
  pan.at(5, :correct(1, tally(served: 5, remaining: 19), "a typo"))
  expect pan.on_offer() is none
}

test "a correction sets the pace even if no portions had been served" {
  var pan = full_pan()
  is_counted = each(true, false)
  if is_counted { pan.at(20, :count(24, none)) }
  pan.at(20, :correct(1, tally(served: 20, remaining: 24), "the tray was larger"))
  if not is_counted { pan.at(20, :count(24, none)) }
  expect pan.empties_at() == minute(44)
  next_day = Basis { earlier: [Day { sales: pan.sales }] }
  expect forecast.usual_paces(0, two_hours(), next_day)[..4] == [1.0, 1.0, 1.0, 1.0]
}

test "undoing a mistaken 0 sets the pace by all of the time since the last good count" {
  var pan = full_pan()
  pan.at(5, :count(0, none))
  pan.at(10, :count(14, none))
  expect pan.empties_at() == minute(24)
}

test "a quick recount's sales go before the count that it replaces, and it's still a count" {
  var pan = full_pan()
  pan.at(20, :count(each(0, 4, 23), none))
  pan.apply(:count(4, none), person("cy"), Basis {}, minute(20) + 30s)
  for slot in 0..4 {
    expect pan.sales.sample(slot) == sales.Sample { portions: 5.0, minutes: 5.0 }
  }

  expect pan.sales.sample(4) == sales.Sample { portions: 0.0, minutes: 0.5 }
}

test "a recount leaves what was pulled discarded, and what was served of it in the pace" {
  var pan = full_pan()
  pan.at(20, :start(2))
  pan.at(30, :finish(2, 24, 0))
  pan.at(50, :count(2, 4))
  pan.apply(:count(19, none), person("cy"), Basis {}, minute(50) + 10s)
  expect pan.stock.totals() == stock.Totals { made: 48, served: 25, discarded: 4, remaining: 19 }
  for slot in 0..10 { expect pan.sales.sample(slot)?.portions == 2.5 }
}

fn expecting(diners: Diners) -> Basis { Basis { diners, usual_diners: 200 } }

test "a new headcount applies from opening" {
  var pan = full_pan()
  pan.at(12, :tick, expecting(200))
  expect pan.jobs.all[1].progress is :open and pan.empties_at() == minute(24)
  pan.at(12, :tick, expecting(100))
  expect pan.jobs.all[1].progress is :withdrawn and pan.empties_at() == minute(45)
  expect pan.stock.available(pan.now) == 24
}

test "a crowd that was announced isn't also a surprise" {
  var pan = Pan(large_curry(), two_hours(), minute(-60))
  pan.at(-10, :start(1), expecting(400))
  pan.at(0, :finish(1, none, 0), expecting(400))
  expect pan.stock.available(pan.now) == 48 and pan.empties_at() == minute(24)
  (remaining, empties) = each((28, 24), (38, 41))
  pan.at(10, :count(remaining, none), expecting(400))
  expect pan.empties_at() == minute(empties)
  expect pan.as_of(minute(120) - 1ms).planned_portions() == 240
  expect pan.as_of(minute(120)).planned_portions() is none
}

test "a stopped pan's food is still served and forecast, and isn't refilled" {
  var pan = full_pan()
  pan.at(5, :set_stopped(true))
  expect pan.stock.available(pan.now) == 24 and pan.empties_at() == minute(24)
  expect pan.planned_portions() == 120
  pan.at(12, :tick)
  expect pan.jobs.all.size == 1
  pan.at(24, :count(0, none))
  expect pan.jobs.all.size == 1
  pan.at(24, :set_stopped(false))
  expect pan.on_offer() == 24
}

test "stopping withdraws the job on offer, and leaves the one that's cooking" {
  var pan = Pan(Dish { ..curry(), batch_sizes: [2] }, two_hours(), minute(0))
  pan.at(0, :start(1))
  expect pan.on_offer() == 2
  cooking = pan.jobs.all[0]
  pan.at(1, :set_stopped(true))
  expect pan.jobs.all[0] == cooking and pan.jobs.all[1].progress is :withdrawn
  pan.at(2, each(Event.finish(1, none, 0), :release(1)))
  expect pan.jobs.all.size == 2 and pan.on_offer() is none
}

test "a pan can be stopped or resumed until closing, and not after the clock is set back" {
  var pan = full_pan()
  event = Event.set_stopped(each(true, false))
  pan.apply(event, person("max"), Basis {}, minute(120) - 1ms)
  expect pan.at(120, event) fails :lunch_over
  pan.at(120, :tick)
  expect pan.at(119, event) fails :lunch_over
}

type Number = Int where 1 <= it <= 4
type Seconds = Int where -600 <= it <= 1_800

// Unlike the lunches in report.tests, these needn't make sense, and the clock may go back.
type Mishap =
  | move_clock(Seconds)
  | cook(BatchSize)
  | cook_late(BatchSize, MinutesAgo)
  | count(Portions)
  | discard(Portions, Number?)
  | correct(Number, Tally)
  | revise(Dish)
  | set_stopped(Bool)

fn Pan.events_for(self, mishap: Mishap) -> List<Event> {
  match mishap {
    :move_clock(_) => [:tick]
    :cook(portions) => [:start(@jobs.all.size), :finish(@jobs.all.size, portions, 0)]
    :cook_late(portions, ago) => [:start(@jobs.all.size), :finish(@jobs.all.size, portions, ago)]
    :count(remaining) => [:count(remaining, 0)]
    :discard(portions, batch) => [:discard(portions, batch)]
    :correct(batch, tally) => [:correct(batch, tally, "a typo")]
    :revise(dish) => [:revise(dish)]
    :set_stopped(is_stopped) => [:set_stopped(is_stopped)]
  }
}

// A panic would stop the pan's jobs, and one that came from its sales would stop later lunches'
// too.
test "no reports, however odd, stop the forecast on that day or the next" (
  mishaps: List<Mishap>,
  usual_diners: Diners?,
  headcounts: [Diners?; 2],
) {
  var basis = Basis { usual_diners }
  for diners in headcounts {
    basis.diners = diners
    var pan = full_pan(), now = minute(0)
    for mishap in mishaps {
      if mishap is :move_clock(seconds) { now += 1s * seconds }
      for event in pan.events_for(mishap) {
        var changed = copy pan
        changed.apply(event, person("cy"), basis, now) catch _ { break }
        pan = changed
      }

      expect (pan.empties_at() else pan.now) >= pan.now
      expect (pan.planned_portions() else 0) >= 0
      expect pan.sales.stocked_time <= pan.hours.elapsed(pan.now)
    }

    basis.earlier.push(Day { sales: pan.sales, diners })
  }
}

// Portions that the forecast never hears of would make the dish look unpopular.
test "after a count, the day's sales add up to the portions served" (mishaps: List<Mishap>) {
  var pan = full_pan(), now = minute(1)  // What goes before opening sets no pace.
  for mishap in mishaps {
    if mishap is :move_clock(seconds) { now += 1s * seconds }
    for event in [Event.tick] + pan.events_for(mishap) {
      var changed = copy pan
      changed.apply(event, person("cy"), Basis {}, max(now, minute(1))) catch _ { break }
      pan = changed
    }

    var counted = copy pan
    counted.apply(:count(0, 0), person("cy"), Basis {}, now)
    slots = List.filled_by(sales.slot_count(two_hours()), at => counted.sales.sample(at))
    expect slots.all(sample => (sample?.portions else 0.0) >= 0.0)
    sold = slots.sum(sample => sample?.portions else 0.0)
    expect (sold - F64(counted.stock.totals().served)).abs() < 0.001
  }
}
