// These play whole lunches against a plain model of the real counter, which holds each portion's
// batch and expiry, and compare the service's report with what happened there.
import ./dish { BatchSize, Dish }
import ./event { Event }
import ./forecast { Basis, Day }
import ./sales { Sales }
import ./samples { curry, minute, person, tally, two_hours }

data Portion { batch: Int, expiry: Int }

// The service's pan, beside what has really happened at the counter.
type Model {
  pan: Pan,
  basis: Basis,
  now: Int = -30,
  counter: List<Portion> = [],        // the good portions, in the order reported
  claimed_at: Map<Int, Int> = Map(),  // by job
  expired: Int = 0,
  made: Int = 0,
  served: Int = 0,
  discarded: Int = 0,
  minutes_out: Int = 0,
  is_stopped: Bool = false,
}

fn Model.new(dish: Dish, earlier: [Sales] = []) -> Model {
  basis = Basis { earlier: earlier.map(sales => Day { sales }) }
  Model { pan: Pan(dish, two_hours(), minute(-30)), basis }
}

// Like the store, this keeps nothing of an event that's refused.
fn Model.tell(edit self, event: Event) {
  var pan = copy @pan
  pan.apply(event, person("cy"), @basis, minute(@now))
  @pan = pan
}

fn Model.pass_a_minute(edit self) {
  if 0 <= @now < 120 and @counter.is_empty() { @minutes_out += 1 }
  @now += 1
  now = @now
  @expired += @counter.count(portion => portion.expiry <= now)
  @counter.retain(portion => portion.expiry > now)
}

fn Model.serve(edit self, diners: Int) {
  portions = min(diners, @counter.size)
  @counter.remove_range(0, portions)
  @served += portions
}

fn Model.spill(edit self, most: Int, batch: Int?) {
  within_reach = @counter.filter(portion => portion.batch == (batch else portion.batch))
  spilled = within_reach.first_items(most)
  if most < within_reach.size and within_reach.any(portion => portion.batch != spilled[0].batch) {
    expect @tell(:discard(most, batch)) fails :which_batch
    return
  }

  for portion in spilled {
    _ = @counter.remove(@counter.find(portion) else panic("it's on the counter"))
  }

  @discarded += spilled.size
  @tell(:discard(spilled.size, batch))
}

fn Model.count(edit self) {
  @tell(:count(@counter.size, @expired))
  @discarded += replace(edit @expired, 0)
}

fn Model.has_offer(self) -> Bool { @pan.jobs.all.last()?.progress == :open }

fn Model.finish(edit self, job: Int, portions: BatchSize, minutes_ago: Int = 0) {
  @tell(:finish(job, portions, minutes_ago))
  @made += portions
  expiry = min(@now - minutes_ago + @pan.dish.hold_minutes, 120)
  if expiry <= @now {
    @expired += portions
  } else {
    @counter.grow_by(portions, Portion { batch: @pan.stock.batches.size, expiry })
  }
}

type Few = Int where 1 <= it <= 25

type Step =
  | wait(Few)
  | serve(Few)
  | spill(Few)
  | spill_oldest(Few)
  | spill_newest(Few)
  | miscount
  | start
  | finish(Few)
  | finish_late(Few, Few)  // the portions, and how many minutes ago they were ready
  | release
  | set_stopped(Bool)

fn Model.take_step(edit self, step: Step) {
  cooking = @pan.jobs.all.find_where(job => job.progress is :cooking(_))
  match step {
    :wait(minutes) => for _ in 0..minutes { @pass_a_minute() }
    :serve(diners) => {
      @serve(diners)
      @count()
    }
    :spill(most) => @spill(most, none)
    :spill_oldest(most) => @spill(most, @counter.first()?.batch)
    :spill_newest(most) => @spill(most, @counter.last()?.batch)
    :miscount => {
      @count()
      if cooking is some(at) and @now >= @claimed_at[at + 1] + @pan.dish.cook_minutes {
        expect @tell(:count(@counter.size + 1, none)) fails :finish_first
      } else {
        @tell(:count(0, none))
        @count()
      }
    }
    :start => if @has_offer() {
      @claimed_at[@pan.jobs.all.size] = @now
      @tell(:start(@pan.jobs.all.size))
    }
    :finish(portions) => if cooking is some(at) { @finish(at + 1, portions) }
    :finish_late(portions, minutes_ago) => if cooking is some(at) {
      @finish(at + 1, portions, minutes_ago)
    }
    :release => if cooking is some(at) { @tell(:release(at + 1)) }
    :set_stopped(is_stopped) => if @now < 120 {
      @tell(:set_stopped(is_stopped))
      @is_stopped = is_stopped
    } else {
      expect @tell(:set_stopped(is_stopped)) fails :lunch_over
    }
  }

  @tell(:tick)
}

// These are repeated until lunch is over. Hundreds with no wait among them would pile up far more
// corrections than a saved pan may have, and each step copies those.
type Steps = List<Step> where it.size <= 64

test "the report agrees with the counter after every step" (
  cook_minutes: Few,
  hold_minutes: Few,
  steps: Steps,
) {
  var model = Model(Dish { ..curry(), cook_minutes, hold_minutes })
  while model.now < 150 {
    for step in steps + [:wait(7)] {
      model.take_step(step)
      report = outcome(model.pan)
      expect (report.made, report.served, report.discarded)
        == (model.made, model.served, model.discarded)
      expect report.wasted == model.discarded + model.expired
      expect report.minutes_out_of_stock == model.minutes_out
      expect report.minutes_on_counter == model.now.clamp(0, 120) - model.minutes_out
      expect model.pan.stock.available(minute(model.now)) == model.counter.size

      expect model.pan.is_stopped == model.is_stopped
      if model.is_stopped {
        expect not model.has_offer()
      } else if model.counter.is_empty() and 0 <= model.now < 90 - cook_minutes {
        // Until lunch winds down, an empty pan always has a refill on the way or on offer.
        expect model.has_offer() or model.pan.cooking() > 0
      }
    }
  }
}

test "minutes are rounded to the nearest, and add up to the time since opening" {
  var pan = Pan(curry(), two_hours(), minute(0))
  ready_after = each(89s, 90s)
  pan.apply(:start(1), person("cy"), Basis {}, minute(0))
  pan.apply(:finish(1, none, 0), person("cy"), Basis {}, minute(0) + ready_after)
  report = outcome(pan.as_of(minute(10)))
  expect (report.minutes_out_of_stock, report.minutes_on_counter)
    == if ready_after < 90s { (1, 9) } else { (2, 8) }
}

// The minutes out at minute 41 of a pan that was emptied at minute 10. Each count has its time
// after minute 40.
fn minutes_out_after(counts: [(Duration, Int)]) -> Int {
  var model = Model(curry())
  for (now, event) in [(-10, Event.start(1)), (0, :finish(1, none, 0)), (10, :count(0, none))] {
    model.now = now
    model.tell(event)
  }

  for (after, remaining) in counts {
    model.pan.apply(:count(remaining, none), person("sam"), Basis {}, minute(40) + after)
  }

  outcome(model.pan.as_of(minute(41))).minutes_out_of_stock
}

test "a count replaces the others for 60 seconds from the first, and the next starts its own" {
  expect minutes_out_after([(0s, 5), (30s, 4), (60s - 1ms, 0)]) == 31
  expect minutes_out_after([(0s, 5), (30s, 4), (60s, 0)]) == 0
  expect minutes_out_after([(-60s, 0), (-1s, 0), (0s, 5), (59s, 0)]) == 31
}

// A quiet start, a rush and a long tail, with 190 diners in all.
table diners_at(now: Int) -> Int {
  0..=19   => 1
  20..=49  => 4
  50..=89  => 1
  90..=119 => if now % 3 == 0 { 1 } else { 0 }
  else     => 0
}

// Cooks take each job at once. A server counts every five minutes, and when the pan runs out.
fn play(earlier: [Sales]) -> Model {
  var model = Model(curry(), earlier)
  while model.now <= 120 {
    for at, job in copy model.pan.jobs.all {
      if model.pan.due_at(job) == minute(model.now) { model.finish(at + 1, job.portions) }
    }

    if model.now % 5 == 0 or model.counter.is_empty() { model.count() } else { model.tell(:tick) }
    while model.has_offer() { model.take_step(:start) }
    diners = diners_at(model.now)
    model.pass_a_minute()
    model.serve(diners)
  }

  model
}

test "after a few days the counter stays full through the rush, with little waste" {
  var earlier = List<Sales>(), days = List<Model>()
  for _ in 0..5 {
    model = play(earlier)
    earlier.push(model.pan.sales)
    days.push(model)
  }

  expect outcome(days[0].pan).minutes_out_of_stock > 0
  expect outcome(days[4].pan).minutes_out_of_stock == 0
  expect outcome(days[4].pan).wasted < 6
  sizes = days[4].pan.stock.batches.map(batch => batch.tally.made)
  expect sizes.first() == 24 and sizes.last() == 6 and sizes.reversed().is_sorted()
}

type Lateness = Int where 1 <= it <= 70  // From 45 minutes, a batch arrives expired.

// Unlike those above, these reports may be wrong, and stay so for a while.
type Report =
  | wait(Few)
  | cook(Few)
  | cook_late(Few, Lateness)
  | count_none
  | count(Few)
  | discard_all
  | correct_last_batch(remaining: Few)
  | correct_first_batch(remaining: Few)

fn Model.events_for(self, report: Report) -> List<Event> {
  (job, stock) = (@pan.jobs.all.size, @pan.stock)
  match report {
    :wait(_) => [:tick]
    :cook(portions) => [:start(job), :finish(job, portions, 0)]
    :cook_late(portions, minutes_ago) => [:start(job), :finish(job, portions, minutes_ago)]
    :count_none => [:count(0, 0)]
    :count(remaining) => [:count(remaining, 0)]
    :discard_all => [:discard(stock.available(@pan.now), none)]
    :correct_last_batch(remaining) => [leave(stock.batches.size, remaining - 1)]
    :correct_first_batch(remaining) => [leave(1, remaining - 1)]
  }
}

fn leave(batch: Int, remaining: Int) -> Event {
  :correct(batch, tally(served: 30 - remaining, remaining: remaining), "a slip")
}

// What's known of each minute since opening.
data Minutes {
  had_food: List<Bool> = [],
  had_late_batch: List<Bool> = [],  // one that was on the counter before its cook said so
  spell_began: Int = 0,
  last_count: Int = 0,
  before_counts: (List<Bool>, Int)? = none,  // what a recount in the same minute goes back to
}

fn Minutes.pass(edit self, has_food: Bool) {
  @had_food.push(has_food)
  @had_late_batch.push(false)
  @before_counts = none
  if has_food { @spell_began = @had_food.size }
}

// `has_food` is whether the event left the pan with any.
fn Minutes.note(edit self, event: Event, has_food: Bool) {
  now = @had_food.size
  if event is :count(_, _) {
    if @before_counts is some((had_food, spell_began)) {
      @had_food = had_food
      @spell_began = spell_began
    }

    @before_counts = (@had_food, @spell_began)
    @last_count = now
  } else if event is :finish(_, _, _) | :discard(_, _) | :correct(_, _, _) {
    @before_counts = none
  }

  if event is :finish(_, _, minutes_ago) {
    ready = now - minutes_ago
    for at in @last_count..now {
      if ready <= at < ready + curry().hold_minutes and at < 120 { @had_late_batch[at] = true }
    }
  } else if has_food {
    for at in @spell_began..now { @had_food[at] = true }
  }

  if has_food { @spell_began = now }
}

fn Minutes.in_pace(self, slot: Int) -> Int {
  minutes = List.filled_by(5, at => 5 * slot + at)
  minutes.count(at => at < @last_count and (@had_food[at] or @had_late_batch[at]))
}

test "a spell out of stock stays unless it ends with food that was there all along" (
  reports: List<Report>,
) {
  check_minutes(reports)
}

test "a spell that's undone doesn't count a late batch's minutes again" {
  check_minutes([
    :wait(20),
    :cook(24),
    :wait(2),
    :count_none,
    :wait(16),
    :cook_late(6, 50),
    each(Report.count_none, :wait(1)),
    :wait(3),
    each(Report.count(5), :correct_first_batch(6)),
  ])
}

test "late batches fill just the minutes that had no food" {
  check_minutes([
    :wait(3),
    :cook(2),
    :wait(4),
    :discard_all,
    :wait(6),
    :cook_late(2, 2),
    :cook_late(2, each(5, 12, 49)),
    :wait(1),
    :count(1),
  ])
}

// Repeats the reports all through a lunch, and checks the minutes in the report and in the pace.
fn check_minutes(reports: [Report]) {
  var model = Model(curry()), minutes = Minutes {}
  model.now = 0
  model.tell(:tick)
  while model.now < 120 {
    for report in reports + [:wait(3)] {
      if report is :wait(length) {
        for _ in 0..length {
          minutes.pass(model.pan.stock.available(minute(model.now)) > 0)
          model.now += 1
        }
      }

      for event in model.events_for(report) {
        model.tell(event) catch _ { break }
        minutes.note(event, model.pan.stock.available(model.pan.now) > 0)
      }

      expect outcome(model.pan).minutes_on_counter == minutes.had_food.count(had => had)
      for slot in 0..24 {
        expect (model.pan.sales.sample(slot)?.minutes else 0.0) == F64(minutes.in_pace(slot))
      }
    }
  }
}
