// One dish at one lunch: its stock, its sales and its refill jobs. Every change is an Event.
import server/store
import ./dish { BatchSize, Dish, Portions }
import ./forecast { Basis, Demand }
import ./hours { Hours }
import ./job_list { Job, JobList, Person, Start }
import ./refill { Lot, Supply }
import ./refusal { Refusal }
import ./run { Run, Window }
import ./sales { Sales }
import ./stock { Reason, Stock, Tally }

pub type Pan {
  pub readonly dish: Dish,
  pub readonly hours: Hours,
  pub readonly stock: Stock,
  pub readonly jobs: JobList,
  pub readonly sales: Sales,
  pub readonly is_stopped: Bool = false,  // No more can be made, so no job is offered.
  usual_paces: List<F64>,
  counted_at: Moment,
  awaits_first_count: Bool = false,  // Until then, `counted_at` is when the pan was planned.
  run: Run? = none,                  // the last count's, unless an event has ended it

  // The pan's own time. It never goes back, so that setting the clock back can't revive a batch.
  pub readonly now: Moment,
}

pub Pan is store.Row

pub fn Pan.new(dish: Dish, hours: Hours, now: Moment) -> Pan {
  usual_paces = forecast.usual_paces(dish.expected_portions, hours, Basis {})
  Pan {
    dish,
    hours,
    stock: Stock(),
    jobs: JobList(),
    sales: Sales(hours),
    usual_paces,
    counted_at: now,
    awaits_first_count: true,
    now,
  }
}

pub type MinutesAgo = Int where 0 <= it <= 1_440

pub type Event =
  | tick
  | revise(Dish)
  | count(remaining: Portions, expired: Portions?)
  | discard(portions: Portions, batch: Int?)
  | correct(batch: Int, tally: Tally, reason: Reason)
  | start(job: Int)
  | finish(job: Int, portions: BatchSize?, ready: MinutesAgo)
  | release(job: Int)
  | set_stopped(Bool)

// A failure may leave the event half applied, so drop the pan then, as the store does.
pub fn Pan.apply(edit self, event: Event, by: Person, basis: Basis, now: Moment) {
  claim @now == max(old @now, now) and @hours == old @hours
  claim if succeeds {
    @dish == if event is :revise(dish) { dish } else { old @dish }
  }

  claim if succeeds {
    @counted_at == if event is :count(_, _) { @now } else { old @counted_at }
  }

  claim if succeeds {
    @is_stopped == if event is :set_stopped(is_stopped) { is_stopped } else { old @is_stopped }
  }

  claim if event is :tick | :revise(_) | :start(_) | :release(_) | :set_stopped(_) {
    identical(@run, old @run)
  }

  // An event is refused only for a reason, and changes the records only as it says.
  claim if event is not :start(_) { succeeds == (old self).accepts(event, by, @now) }
  claim if succeeds { @has_booked(event, by, old self) }
  claim if succeeds { @stock.has_recorded_amendments(old @stock) }
  claim if succeeds { @stock.is_signed_since(old @stock, by) }
  claim if succeeds { @has_moved_jobs(event, by, old self) }
  claim if succeeds {
    @stock.batches.size - @jobs.finished() == (old @stock).batches.size - (old @jobs).finished()
  }

  // The first of these is the rule for ordering a refill. The other two are there in case a mistake
  // in that rule would order food twice.
  claim if succeeds { @offers_as_needed(@demand()) }
  claim if succeeds and @has_open_job() { @is_short(@demand()) }
  claim if succeeds and @has_open_job() { refill.falls_short(@lots(), @demand(), @horizon()) }

  // A tray isn't booked twice: while one may be out unreported, only a cook or a manager adds food.
  claim if succeeds
      and (old self).may_have_unreported_tray(@now)
      and event is not :finish(_, _, _) | :correct(_, _, _) {
    stock.in_time(@stock.batches, @now) <= stock.in_time((old @stock).batches, @now)
  }

  // A stopped pan has no job on offer, and none is added or started.
  claim if succeeds and @is_stopped {
    every at, job in @jobs.all {
      job.progress is not :open
        and (old @jobs).all.get(at) is some(was)
        and was.start() == job.start()
    }
  }

  // No job is offered or started too late to be served.
  claim if succeeds and @has_open_job() { @now + 1m * @dish.cook_minutes < @hours.closes_at }
  claim if succeeds and event is :start(_) { @now + 1m * @dish.cook_minutes < @hours.closes_at }

  // A batch's time runs from when its cook says it was ready, for no longer than it may sit out.
  claim every at, batch in @stock.batches {
    if (old @stock.batches).get(at) is some(earlier_batch) {
      batch.ready_at == earlier_batch.ready_at
        and batch.expires_at <= earlier_batch.expires_at
        and (event is :revise(_) or batch.expires_at == earlier_batch.expires_at)
    } else {
      event is :finish(_, _, minutes_ago)
        and batch.ready_at == @now - 1m * minutes_ago
        and batch.expires_at <= batch.ready_at + 1m * @dish.hold_minutes
    }
  }

  @advance(now)
  if event is :finish(_, _, _) | :discard(_, _) | :correct(_, _, _) { @run = none }
  match event {
    :tick => {}
    :revise(dish) => {
      @dish = dish
      @stock.limit_holding(dish.hold_time(), @now)
    }
    :count(remaining, expired) => @count(remaining, expired, by)
    :discard(portions, none) => @stock.discard(portions, @now)
    :discard(portions, some(batch)) => @stock.discard_from(batch, portions, @now)
    :correct(batch, tally, reason) => @correct(batch, tally, reason, by)
    :start(job) => {
      // Time has passed since the job was offered, and the basis may have changed.
      @set_paces(basis)
      @plan()
      @jobs.start(job, by, @now)
    }
    :finish(job, portions, minutes_ago) => {
      ready_at = @now - 1m * minutes_ago
      ordered = @jobs.finish(job, by, @dish.cook_time(), @now)
      @stock.add_batch(portions else ordered, ready_at, @expiry(ready_at), @now - ready_at)
      @add_late_time(ready_at)
    }
    :release(job) => @jobs.release(job, by, @dish.cook_time(), @now)
    :set_stopped(is_stopped) => {
      if @is_closed() { fail Refusal.lunch_over }
      @is_stopped = is_stopped
    }
  }

  @set_paces(basis)
  @plan()
}

fn Pan.set_paces(edit self, basis: Basis) {
  @usual_paces = forecast.usual_paces(@dish.expected_portions, @hours, basis)
}

// Whether a job can be started also depends on the forecast, so that's left open here.
spec fn Pan.accepts(self, event: Event, by: Person, now: Moment) -> Bool {
  batches = @stock.batches
  match event {
    :tick | :revise(_) | :start(_) => true
    :count(remaining, expired) => @accepts_count(remaining, expired, now)
    :discard(portions, none) => stock.needs_no_batch(batches, portions, now)
    :discard(portions, some(batch)) => @stock.has_good(batch, portions, now)
    :correct(batch, _, _) => 1 <= batch <= batches.size
    :finish(job, _, _) | :release(job) => @may_end(job, by, now)
    :set_stopped(_) => now < @hours.closes_at
  }
}

spec fn Pan.accepts_count(self, remaining: Int, expired: Portions?, now: Moment) -> Bool {
  batches = @stock.batches
  remaining <= stock.most_in_time(batches, now)
    and (remaining <= stock.in_time(batches, now) or not @may_have_unreported_tray(now))
    and if expired is some(pulled) {
      pulled <= stock.most_past_time(batches, @counted_at, now)
    } else {
      stock.past_time(batches, now) == 0
    }
}

spec fn Pan.may_have_unreported_tray(self, now: Moment) -> Bool {
  any job in @jobs.all {
    job.progress is :cooking(start) and now >= start.at + 1m * @dish.cook_minutes
  }
}

// No cook can hold a pan up for more than five minutes past their job's cooking time.
spec fn Pan.may_end(self, number: Int, by: Person, now: Moment) -> Bool {
  some(:cooking(start)) = @jobs.all.get(number - 1)?.progress else return false
  is_overdue = now >= start.at + 1m * @dish.cook_minutes + 5m
  start.cook == by.id or by.is_manager or (by.is_cook and is_overdue)
}

// What each event does to the stock. Only a finished job adds a batch.
spec fn Pan.has_booked(self, event: Event, by: Person, before: Pan) -> Bool {
  (after, was) = (@stock, before.stock)
  match event {
    :tick | :start(_) | :release(_) | :set_stopped(_) => after == was
    :revise(dish) => after.is_limited(was, 1m * dish.hold_minutes, @now)
    :count(remaining, expired) => {
      after.batches.size == was.batches.size
        and after.all_made() == was.all_made()
        and after.all_discarded() == was.all_discarded() + (expired else 0)
        and stock.in_time(after.batches, @now) == remaining
        and stock.past_time(after.batches, @now) == 0
    }
    :discard(portions, none) => {
      after.has_discarded(was, portions, @now)
        and after.never_overstates_good(was, portions, @now)
        and after.had_no_choice(was, @now)
    }
    :discard(portions, some(batch)) => {
      after.has_discarded(was, portions, @now) and after.has_lost_only(was, batch)
    }
    :correct(batch, tally, reason) => after.is_corrected(was, batch, tally, reason, by, @now)
    :finish(number, portions, minutes_ago) => {
      before.jobs.all.get(number - 1) is some(job)
        and after.batches.last() is some(batch)
        and after.batches == was.batches + [batch]
        and after.corrections == was.corrections
        and batch.tally.made == (portions else job.portions)
        and batch.tally.remaining == batch.tally.made
        and batch.ready_at == @now - 1m * minutes_ago
        and batch.reported_at() == @now
        and batch.expires_at == min(batch.ready_at + 1m * @dish.hold_minutes, @hours.closes_at)
    }
  }
}

// A job is started or ended only by an event that names it. So no other event, and no change in the
// forecast, touches a job that has been started.
spec fn Pan.has_moved_jobs(self, event: Event, by: Person, before: Pan) -> Bool {
  @jobs.all.size >= before.jobs.all.size and every at, job in @jobs.all {
    was = before.jobs.all.get(at)
    match event {
      :start(number) if number == at + 1 => {
        was?.start() is none and job.progress == :cooking(Start { cook: by.id, at: @now })
      }
      :finish(number, _, _) if number == at + 1 => {
        job.progress is :done(start) and was == Job { ..job, progress: :cooking(start) }
      }
      :release(number) if number == at + 1 => {
        job.progress is :released(start) and was == Job { ..job, progress: :cooking(start) }
      }
      else => if job.start() is not none or was?.start() is not none { was == job }
    }
  }
}

spec fn Pan.has_open_job(self) -> Bool {
  any job in @jobs.all { job.progress is :open }
}

// The time that a refill ordered now has to be ready by.
spec fn Pan.horizon(self) -> Moment { min(@now + refill.notice(@dish), @hours.closes_at) }

// A job is on offer only if all that was left at the last count, has been made since or is cooking
// will be gone before the horizon. Until the last quarter of lunch, one always is then, unless the
// pan is stopped.
spec fn Pan.offers_as_needed(self, demand: Demand) -> Bool {
  if @is_stopped { return not @has_open_job() }
  runs_out = refill.reach_of(@lots(), @counted_at, demand) < demand.total_at(@horizon())
  if @now + 1m * @dish.cook_minutes < refill.last_quarter(@hours) {
    @has_open_job() == runs_out
  } else {
    runs_out or not @has_open_job()
  }
}

spec fn Pan.lots(self) -> [Lot] { @batch_lots() + @job_lots() }

spec fn Pan.batch_lots(self) -> [Lot] {
  @stock.batches.filter(batch => batch.tally.remaining > 0).map(batch => Lot {
    portions: batch.tally.remaining,
    ready_at: batch.reported_at(),
    expires_at: batch.expires_at,
  })
}

spec fn Pan.job_lots(self) -> [Lot] { @jobs.all.filter_map(job => @lot_of(job)) }

spec fn Pan.lot_of(self, job: Job) -> Lot? {
  :cooking(start) = job.progress else return none
  ready_at = max(start.at + 1m * @dish.cook_minutes, @now)
  Lot {
    portions: job.portions,
    ready_at,
    expires_at: min(ready_at + 1m * @dish.hold_minutes, @hours.closes_at),
  }
}

// Whether more will be asked for, from the last count to the horizon, than all that's in the pan or
// cooking and will still be good then.
spec fn Pan.is_short(self, demand: Demand) -> Bool {
  (@lasting_in_pan() + @lasting_on_stove()) * forecast.per_portion
    < demand.total_at(@horizon()) - demand.total_at(@counted_at)
}

spec fn Pan.lasting_in_pan(self) -> Int {
  @stock.batches.sum(batch => if batch.expires_at >= @horizon() {
    batch.tally.remaining
  } else {
    0
  })
}

spec fn Pan.lasting_on_stove(self) -> Int { @jobs.all.sum(job => @lasting_of(job)) }

spec fn Pan.lasting_of(self, job: Job) -> Int {
  :cooking(start) = job.progress else return 0
  ready_at = max(start.at + 1m * @dish.cook_minutes, @now)
  if ready_at + 1m * @dish.hold_minutes >= @horizon() { job.portions } else { 0 }
}

// Moves the pan's time forward. The result is the same whether that's in one step or many, so the
// minutes out of stock are right even if the service was down.
fn Pan.advance(edit self, now: Moment) {
  claim @now == max(old @now, now)

  // Even if no time passes, noting that the pan has food ends its last spell out of stock.
  until = max(@now, now)
  if @stock.last_expiry() is some(last_expiry) and last_expiry > @now {
    @sales.add_stocked_time(@hours.elapsed(@now), @hours.elapsed(min(last_expiry, until)))
  }

  @now = until
}

// The pan as it stands at `now`, for a read.
pub fn Pan.as_of(take self, now: Moment) -> Pan {
  claim result.now == max((old self).now, now)
  claim result.stock == (old self).stock

  @advance(now)
  self
}

// The pan with its forecast started from `basis`, for a read. Its jobs stay as they were planned.
pub fn Pan.based_on(take self, basis: Basis) -> Pan {
  claim result.now == (old self).now and result.stock == (old self).stock

  @set_paces(basis)
  self
}

pub fn Pan.is_closed(self) -> Bool { @now >= @hours.closes_at }

pub fn Pan.planned_portions(self) -> Int? {
  if @is_closed() { none } else { forecast.total_portions(@hours, @usual_paces) }
}

// A pan is planned again each minute, from when its first job could be due until closing.
pub fn Pan.next_tick(self) -> Moment? {
  if @is_closed() { return none }
  max(@now + 1m, @hours.opens_at - refill.notice(@dish))
}

// Nothing is kept after closing.
fn Pan.expiry(self, ready_at: Moment) -> Moment {
  min(ready_at + @dish.hold_time(), @hours.closes_at)
}

// A batch was selling before its cook said so, but the last count didn't find it on the counter.
fn Pan.add_late_time(edit self, ready_at: Moment) {
  from = if @awaits_first_count { ready_at } else { max(ready_at, @counted_at) }
  @sales.add_late_time(@hours.elapsed(from), @hours.elapsed(min(@expiry(ready_at), @now)))
}

fn Pan.count(edit self, remaining: Portions, expired: Portions?, by: Person) {
  claim succeeds == (old self).accepts_count(remaining, expired, @now)

  // A server who hasn't noticed an expired batch would count its portions as good ones.
  if expired is none and @stock.expired(@now) > 0 { fail Refusal.expired_not_counted }

  run = @run_for_count()
  @stock.pull_expired(expired else 0, @counted_at, by, @now)

  // The surplus may be a tray that its cook has yet to report, and it would then be booked twice.
  if remaining > @stock.available(@now) and @has_job_due() { fail Refusal.finish_first }
  @stock.count(remaining, run.began_with, by, @now)
  @sales = run.window.sales_after(@stock.totals().served, remaining, @hours, @now)
  @counted_at = @now
  @awaits_first_count = false
  @run = run
}

// The run that a count would go on with now, or else begin.
fn Pan.run_for_count(self) -> Run {
  good_batches = @stock.good_batch_count(@now)
  if @run is some(run) and run.good_batches == good_batches {
    return if run.window.is_open(@now) { run } else { Run { ..run, window: @new_window() } }
  }

  Run { good_batches, began_with: @stock.good_portions_by_batch(@now), window: @new_window() }
}

fn Pan.new_window(self) -> Window {
  Window { began_at: @now, sales: @sales, served: @stock.totals().served, counted_at: @counted_at }
}

// Whatever a count said, the next one leaves the batches as if that had given its figure, as long
// as none has expired. Nothing calls this, since it's only here to be proved.
pub fn recount_replaces_slip(
  pan: Pan,
  slip: Portions,
  remaining: Portions,
  expired: Portions?,
  by: Person,
  later: Moment,
) -> Bool {
  require every batch in pan.stock.batches {
    (pan.now < batch.expires_at) == (later < batch.expires_at)
  }

  claim if succeeds { result }

  var put_right = copy pan, never_wrong = copy pan
  put_right.count(slip, expired, by)
  never_wrong.count(remaining, expired, by)
  put_right.advance(later)
  spec now = put_right.now
  prove put_right.stock.good_batch_count(now) == pan.stock.good_batch_count(pan.now)
  prove put_right.stock.has_only_recounted(never_wrong.stock, pan.now)
  put_right.count(remaining, none, by)
  prove put_right.stock.has_only_recounted(never_wrong.stock, pan.now)
  prove put_right.stock.most_good_by_batch(now) == never_wrong.stock.most_good_by_batch(pan.now)
  prove put_right.stock.good_portions_by_batch(now)
    == never_wrong.stock.good_portions_by_batch(pan.now)
  put_right.stock.batches == never_wrong.stock.batches
}

fn Pan.correct(edit self, batch: Int, tally: Tally, reason: Reason, by: Person) {
  claim if succeeds {
    @stock.is_corrected(old @stock, batch, tally, reason, by, @now)
  }

  served_before = @stock.totals().served
  @stock.correct(batch, tally, reason, by, @now)

  // Good portions that a correction finds were there all along, so the pan wasn't out.
  if @stock.available(@now) > 0 {
    @sales.undo_spell(@hours.elapsed(@counted_at), @hours.elapsed(@now))
  }

  @sales.scale(served_before, @stock.totals().served)
}

fn Pan.plan(edit self) {
  claim @jobs.has_same_started(old @jobs) and @jobs.finished() == (old @jobs).finished()
  claim @offers_as_needed(@demand())
  claim if @has_open_job() { @is_short(@demand()) }
  claim if @has_open_job() { refill.falls_short(@lots(), @demand(), @horizon()) }
  claim if @has_open_job() { @now + 1m * @dish.cook_minutes < @hours.closes_at }

  wanted = if @is_stopped { none } else { refill.wanted_batch(@dish, @supply(), @demand(), @now) }
  @jobs.offer(wanted, @now)

  prove @has_open_job() == (wanted is not none)
  prove @job_lots() == (old self).job_lots()
  prove @lasting_on_stove() == (old self).lasting_on_stove()
  prove identical(@demand(), (old self).demand())
}

pub fn Pan.demand(self) -> Demand { Demand(@hours, @usual_paces, @sales) }

fn Pan.supply(self) -> Supply {
  claim result.counted_at == @counted_at and result.lots == @lots()
  claim refill.good_until(result.lots, @horizon()) == @lasting_in_pan() + @lasting_on_stove()

  Supply { counted_at: @counted_at, lots: @lots_in_pan() + @lots_cooking() }
}

// This has the expired batches too, since they served diners between the last count and their end.
fn Pan.lots_in_pan(self) -> List<Lot> {
  claim result == @batch_lots()
  claim refill.good_until(result, @horizon()) == @lasting_in_pan()

  @stock.batches.filter(batch => batch.tally.remaining > 0).map(batch => Lot {
    portions: batch.tally.remaining,
    ready_at: batch.reported_at(),
    expires_at: batch.expires_at,
  })
}

fn Pan.lots_cooking(self) -> List<Lot> {
  claim result == @job_lots()
  claim refill.good_until(result, @horizon()) == @lasting_on_stove()

  @jobs.all.filter_map(job => {
    ready_at = max(try @due_at(job), @now)  // A late batch may be ready at any moment.
    Lot { portions: job.portions, ready_at, expires_at: @expiry(ready_at) }
  })
}

// When a job should be ready, if it's cooking.
pub fn Pan.due_at(self, job: Job) -> Moment? {
  if job.progress is :cooking(start) { start.at + @dish.cook_time() } else { none }
}

fn Pan.has_job_due(self) -> Bool {
  claim result == @may_have_unreported_tray(@now)

  @jobs.all.any(job => @due_at(job) is some(due_at) and due_at <= @now)
}

pub fn Pan.has_started(self) -> Bool {
  claim result == any job in @jobs.all { job.progress is :cooking(_) | :done(_) | :released(_) }

  @jobs.all.any(job => job.start() is not none)
}

pub fn Pan.cooking(self) -> Int { @lots_cooking().sum(lot => lot.portions) }

// When what's in the pan will have been served or have expired. It's none if it lasts until
// closing.
pub fn Pan.empties_at(self) -> Moment? {
  // The pan is never said to last past its food's holding time.
  spec lasts_until = result else @hours.closes_at
  claim lasts_until <= @now or any batch in @stock.batches {
    batch.tally.remaining > 0 and batch.expires_at >= lasts_until
  }

  if @is_closed() { return none }
  last_expiry = @stock.last_expiry() else return @now
  demand = @demand()
  reach = Supply { counted_at: @counted_at, lots: @lots_in_pan() }.reach(demand)

  // Demand goes by whole minutes, and an expiry doesn't.
  gone_at = min(demand.exhausts(reach) else @hours.closes_at, last_expiry)
  if gone_at < @hours.closes_at { max(gone_at, @now) } else { none }
}
