// One dish at one lunch: its stock, its sales and its refill jobs. Every change is an Event.
//
// This file applies the events. pan_outlook.stet looks ahead, to when the pan will empty and need a
// refill. The other parts never run: pan_spec.stet defines the terms that the claims use, and
// pan_recount_proof.stet proves that a recount undoes a slip.
part pan_outlook, pan_spec, pan_recount_proof

import server/store
import ./dish { Dish, Portions }
import ./event { Event }
import ./forecast { Basis, Demand }
import ./hours { Hours }
import ./job_list { Job, JobList, Person, Start }
import ./refill { Lot, Supply }
import ./refusal { Refusal }
import ./run { Run }
import ./sales { Sales }
import ./stock { Reason, Stock, Tally }

pub type Pan {
  pub readonly dish: Dish,
  pub readonly hours: Hours,
  pub readonly stock: Stock,
  pub readonly jobs: JobList,
  pub readonly sales: Sales,
  pub readonly is_stopped: Bool = false,  // No more can be made, so no job is offered.
  usual_paces: List<F64>,
  run: Run? = none,  // the last count's, unless an event has ended it

  // When it was last known what the pan held. That's at its last count or, while it awaits its
  // first, when it was planned and so was empty.
  known_at: Moment,
  awaits_first_count: Bool = false,

  // The pan's own time. It never goes back, so that setting the clock back can't revive a batch.
  pub readonly now: Moment,
}

pub Pan is store.Row { known_at as "counted_at" }

pub fn Pan.new(dish: Dish, hours: Hours, now: Moment) -> Pan {
  usual_paces = forecast.usual_paces(dish.expected_portions, hours, Basis {})
  Pan {
    dish,
    hours,
    stock: Stock(),
    jobs: JobList(),
    sales: Sales(hours),
    usual_paces,
    known_at: now,
    awaits_first_count: true,
    now,
  }
}

// A failure may leave the event half applied, so drop the pan then, as the store does.
pub fn Pan.apply(edit self, event: Event, by: Person, basis: Basis, now: Moment) {
  claim @now == max(old @now, now) and @hours == old @hours
  claim if succeeds {
    @dish == if event is :revise(dish) { dish } else { old @dish }
  }

  claim if succeeds {
    @known_at == if event is :count(_, _) { @now } else { old @known_at }
  }

  claim if succeeds {
    @is_stopped == if event is :set_stopped(is_stopped) { is_stopped } else { old @is_stopped }
  }

  claim if event is :tick | :revise(_) | :start(_) | :release(_) | :set_stopped(_) {
    identical(@run, old @run)
  }

  // An event is refused only for a reason, and changes the records only as it says.
  claim if event is not :start(_) { succeeds == (old self).accepts(event, by, @now) }
  claim if succeeds { @has_booked(event, by, old self) }
  claim if succeeds { @stock.has_recorded_amendments(old @stock) }
  claim if succeeds { @stock.is_signed_since(old @stock, by) }
  claim if succeeds { @has_moved_jobs(event, by, old self) }
  claim if succeeds {
    @stock.batches.size - @jobs.finished() == (old @stock).batches.size - (old @jobs).finished()
  }

  // The first of these is the rule for ordering a refill. The other two are there in case a mistake
  // in that rule would order food twice.
  claim if succeeds { @offers_as_needed(@demand()) }
  claim if succeeds and @has_open_job() { @is_short(@demand()) }
  claim if succeeds and @has_open_job() { refill.falls_short(@lots(), @demand(), @horizon()) }

  // A tray isn't booked twice: while one may be out unreported, only a cook or a manager adds food.
  claim if succeeds
      and (old self).may_have_unreported_tray(@now)
      and event is not :finish(_, _, _) | :correct(_, _, _) {
    stock.in_time(@stock.batches, @now) <= stock.in_time((old @stock).batches, @now)
  }

  // A stopped pan has no job on offer, and none is added or started.
  claim if succeeds and @is_stopped {
    every at, job in @jobs.all {
      job.progress is not :open
        and (old @jobs).all.get(at) is some(was)
        and was.start() == job.start()
    }
  }

  // No job is offered or started too late to be served.
  claim if succeeds and @has_open_job() { @now + 1m * @dish.cook_minutes < @hours.closes_at }
  claim if succeeds and event is :start(_) { @now + 1m * @dish.cook_minutes < @hours.closes_at }

  // A batch's time runs from when its cook says it was ready, for no longer than it may sit out.
  claim every at, batch in @stock.batches {
    if (old @stock.batches).get(at) is some(earlier_batch) {
      batch.ready_at == earlier_batch.ready_at
        and batch.expires_at <= earlier_batch.expires_at
        and (event is :revise(_) or batch.expires_at == earlier_batch.expires_at)
    } else {
      event is :finish(_, _, minutes_ago)
        and batch.ready_at == @now - 1m * minutes_ago
        and batch.expires_at <= batch.ready_at + 1m * @dish.hold_minutes
    }
  }

  @advance(now)
  if run.is_ended_by(event) { @run = none }
  match event {
    :tick => {}
    :revise(dish) => {
      @dish = dish
      @stock.limit_holding(dish.hold_time(), @now)
    }
    :count(remaining, expired) => @count(remaining, expired, by)
    :discard(portions, none) => @stock.discard(portions, @now)
    :discard(portions, some(batch)) => @stock.discard_from(batch, portions, @now)
    :correct(batch, tally, reason) => @correct(batch, tally, reason, by)
    :start(job) => {
      // Time has passed since the job was offered, and the basis may have changed.
      @set_paces(basis)
      @plan()
      @jobs.start(job, by, @now)
    }
    :finish(job, portions, minutes_ago) => {
      ready_at = @now - 1m * minutes_ago
      ordered = @jobs.finish(job, by, @dish.cook_time(), @now)
      @stock.add_batch(portions else ordered, ready_at, @expiry(ready_at), @now - ready_at)
      @add_late_time(ready_at)
    }
    :release(job) => @jobs.release(job, by, @dish.cook_time(), @now)
    :set_stopped(is_stopped) => {
      if @is_closed() { fail Refusal.lunch_over }
      @is_stopped = is_stopped
    }
  }

  @set_paces(basis)
  @plan()
}

// Moves the pan's time forward. The result is the same whether that's in one step or many, so the
// minutes out of stock are right even if the service was down.
fn Pan.advance(edit self, now: Moment) {
  claim @now == max(old @now, now)

  // Even if no time passes, noting that the pan has food ends its last spell out of stock.
  until = max(@now, now)
  if @stock.last_expiry() is some(last_expiry) and last_expiry > @now {
    @sales.add_stocked_time(@hours.elapsed(@now), @hours.elapsed(min(last_expiry, until)))
  }

  @now = until
}

fn Pan.count(edit self, remaining: Portions, expired: Portions?, by: Person) {
  claim succeeds == (old self).accepts_count(remaining, expired, @now)

  // A server who hasn't noticed an expired batch would count its portions as good ones.
  if expired is none and @stock.expired(@now) > 0 { fail Refusal.expired_not_counted }

  run = Run.for_count(@run, @stock, @sales, @known_at, @now)
  @stock.pull_expired(expired else 0, @known_at, by, @now)

  // The surplus may be a tray that its cook has yet to report, and it would then be booked twice.
  if remaining > @stock.available(@now) and @has_job_due() { fail Refusal.finish_first }
  @stock.count(remaining, run.began_with, by, @now)
  @sales = run.window.sales_after(@stock.totals().served, remaining, @hours, @now)
  @known_at = @now
  @awaits_first_count = false
  @run = run
}

fn Pan.correct(edit self, batch: Int, tally: Tally, reason: Reason, by: Person) {
  claim if succeeds {
    @stock.is_corrected(old @stock, batch, tally, reason, by, @now)
  }

  served_before = @stock.totals().served
  @stock.correct(batch, tally, reason, by, @now)

  // Good portions that a correction finds were there all along, so the pan wasn't out.
  if @stock.available(@now) > 0 {
    @sales.undo_spell(@hours.elapsed(@known_at), @hours.elapsed(@now))
  }

  @sales.scale(served_before, @stock.totals().served)
}

// Nothing is kept after closing.
fn Pan.expiry(self, ready_at: Moment) -> Moment {
  min(ready_at + @dish.hold_time(), @hours.closes_at)
}

// A batch was selling before its cook said so, but the last count didn't find it on the counter.
fn Pan.add_late_time(edit self, ready_at: Moment) {
  from = max(ready_at, @last_counted_at() else ready_at)
  @sales.add_late_time(@hours.elapsed(from), @hours.elapsed(min(@expiry(ready_at), @now)))
}

fn Pan.last_counted_at(self) -> Moment? {
  if @awaits_first_count { none } else { @known_at }
}

// The pan as it stands at `now`, for a read.
pub fn Pan.as_of(take self, now: Moment) -> Pan {
  claim result.now == max((old self).now, now)
  claim result.stock == (old self).stock

  @advance(now)
  self
}

pub fn Pan.is_closed(self) -> Bool { @now >= @hours.closes_at }

// When a job should be ready, if it's cooking.
pub fn Pan.due_at(self, job: Job) -> Moment? {
  if job.progress is :cooking(start) { start.at + @dish.cook_time() } else { none }
}

fn Pan.has_job_due(self) -> Bool {
  claim result == @may_have_unreported_tray(@now)

  @jobs.all.any(job => @due_at(job) is some(due_at) and due_at <= @now)
}

pub fn Pan.has_started(self) -> Bool {
  claim result == any job in @jobs.all { job.progress is :cooking(_) | :done(_) | :released(_) }

  @jobs.all.any(job => job.start() is not none)
}
