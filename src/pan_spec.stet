// The terms that a pan's claims are written in. Some look like the code that they check, and have
// to stay apart from it, so that one slip can't change both.
part of pan

// Whether a job can be started also depends on the forecast, so that's left open here.
spec fn Pan.accepts(self, event: Event, by: Person, now: Moment) -> Bool {
  batches = @stock.batches
  match event {
    :tick | :revise(_) | :start(_) => true
    :count(remaining, expired) => @accepts_count(remaining, expired, now)
    :discard(portions, none) => stock.needs_no_batch(batches, portions, now)
    :discard(portions, some(batch)) => @stock.has_good(batch, portions, now)
    :correct(batch, _, _) => 1 <= batch <= batches.size
    :finish(job, _, _) | :release(job) => @may_end(job, by, now)
    :set_stopped(_) => now < @hours.closes_at
  }
}

spec fn Pan.accepts_count(self, remaining: Int, expired: Portions?, now: Moment) -> Bool {
  batches = @stock.batches
  remaining <= stock.most_in_time(batches, now)
    and (remaining <= stock.in_time(batches, now) or not @may_have_unreported_tray(now))
    and if expired is some(pulled) {
      pulled <= stock.most_past_time(batches, @known_at, now)
    } else {
      stock.past_time(batches, now) == 0
    }
}

spec fn Pan.may_have_unreported_tray(self, now: Moment) -> Bool {
  any job in @jobs.all {
    job.progress is :cooking(start) and now >= start.at + 1m * @dish.cook_minutes
  }
}

// No cook can hold a pan up for more than five minutes past their job's cooking time.
spec fn Pan.may_end(self, number: Int, by: Person, now: Moment) -> Bool {
  some(:cooking(start)) = @jobs.all.get(number - 1)?.progress else return false
  is_overdue = now >= start.at + 1m * @dish.cook_minutes + 5m
  start.cook == by.id or by.is_manager or (by.is_cook and is_overdue)
}

// What each event does to the stock. Only a finished job adds a batch.
spec fn Pan.has_booked(self, event: Event, by: Person, before: Pan) -> Bool {
  (after, was) = (@stock, before.stock)
  match event {
    :tick | :start(_) | :release(_) | :set_stopped(_) => after == was
    :revise(dish) => after.is_limited(was, 1m * dish.hold_minutes, @now)
    :count(remaining, expired) => {
      after.batches.size == was.batches.size
        and after.all_made() == was.all_made()
        and after.all_discarded() == was.all_discarded() + (expired else 0)
        and stock.in_time(after.batches, @now) == remaining
        and stock.past_time(after.batches, @now) == 0
    }
    :discard(portions, none) => {
      after.has_discarded(was, portions, @now)
        and after.never_overstates_good(was, portions, @now)
        and after.had_no_choice(was, @now)
    }
    :discard(portions, some(batch)) => {
      after.has_discarded(was, portions, @now) and after.has_lost_only(was, batch)
    }
    :correct(batch, tally, reason) => after.is_corrected(was, batch, tally, reason, by, @now)
    :finish(number, portions, minutes_ago) => {
      before.jobs.all.get(number - 1) is some(job)
        and after.batches.last() is some(batch)
        and after.batches == was.batches + [batch]
        and after.corrections == was.corrections
        and batch.tally.made == (portions else job.portions)
        and batch.tally.remaining == batch.tally.made
        and batch.ready_at == @now - 1m * minutes_ago
        and batch.reported_at() == @now
        and batch.expires_at == min(batch.ready_at + 1m * @dish.hold_minutes, @hours.closes_at)
    }
  }
}

// A job is started or ended only by an event that names it. So no other event, and no change in the
// forecast, touches a job that has been started.
spec fn Pan.has_moved_jobs(self, event: Event, by: Person, before: Pan) -> Bool {
  @jobs.all.size >= before.jobs.all.size and every at, job in @jobs.all {
    was = before.jobs.all.get(at)
    match event {
      :start(number) if number == at + 1 => {
        was?.start() is none and job.progress == :cooking(Start { cook: by.id, at: @now })
      }
      :finish(number, _, _) if number == at + 1 => {
        job.progress is :done(start) and was == Job { ..job, progress: :cooking(start) }
      }
      :release(number) if number == at + 1 => {
        job.progress is :released(start) and was == Job { ..job, progress: :cooking(start) }
      }
      else => if job.start() is not none or was?.start() is not none { was == job }
    }
  }
}

spec fn Pan.has_open_job(self) -> Bool {
  any job in @jobs.all { job.progress is :open }
}

// The time that a refill ordered now has to be ready by.
spec fn Pan.horizon(self) -> Moment { min(@now + refill.notice(@dish), @hours.closes_at) }

// A job is on offer only if all that was left at the last count, has been made since or is cooking
// will be gone before the horizon. Until the last quarter of lunch, one always is then, unless the
// pan is stopped.
spec fn Pan.offers_as_needed(self, demand: Demand) -> Bool {
  if @is_stopped { return not @has_open_job() }
  runs_out = refill.reach_of(@lots(), @known_at, demand) < demand.total_at(@horizon())
  if @now + 1m * @dish.cook_minutes < refill.last_quarter(@hours) {
    @has_open_job() == runs_out
  } else {
    runs_out or not @has_open_job()
  }
}

spec fn Pan.lots(self) -> [Lot] { @batch_lots() + @job_lots() }

spec fn Pan.batch_lots(self) -> [Lot] {
  @stock.batches.filter(batch => batch.tally.remaining > 0).map(batch => Lot {
    portions: batch.tally.remaining,
    ready_at: batch.reported_at(),
    expires_at: batch.expires_at,
  })
}

spec fn Pan.job_lots(self) -> [Lot] { @jobs.all.filter_map(job => @lot_of(job)) }

spec fn Pan.lot_of(self, job: Job) -> Lot? {
  :cooking(start) = job.progress else return none
  ready_at = max(start.at + 1m * @dish.cook_minutes, @now)
  Lot {
    portions: job.portions,
    ready_at,
    expires_at: min(ready_at + 1m * @dish.hold_minutes, @hours.closes_at),
  }
}

// Whether more will be asked for, from the last count to the horizon, than all that's in the pan or
// cooking and will still be good then.
spec fn Pan.is_short(self, demand: Demand) -> Bool {
  (@lasting_in_pan() + @lasting_on_stove()) * forecast.per_portion
    < demand.total_at(@horizon()) - demand.total_at(@known_at)
}

spec fn Pan.lasting_in_pan(self) -> Int {
  @stock.batches.sum(batch => if batch.expires_at >= @horizon() {
    batch.tally.remaining
  } else {
    0
  })
}

spec fn Pan.lasting_on_stove(self) -> Int { @jobs.all.sum(job => @lasting_of(job)) }

spec fn Pan.lasting_of(self, job: Job) -> Int {
  :cooking(start) = job.progress else return 0
  ready_at = max(start.at + 1m * @dish.cook_minutes, @now)
  if ready_at + 1m * @dish.hold_minutes >= @horizon() { job.portions } else { 0 }
}
