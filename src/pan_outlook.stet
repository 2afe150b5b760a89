// How much a pan expects to be asked for, when it will empty, and whether to offer a refill.
part of pan

fn Pan.set_paces(edit self, basis: Basis) {
  @usual_paces = forecast.usual_paces(@dish.expected_portions, @hours, basis)
}

// The pan with its forecast started from `basis`, for a read. Its jobs stay as they were planned.
pub fn Pan.based_on(take self, basis: Basis) -> Pan {
  claim result.now == (old self).now and result.stock == (old self).stock

  @set_paces(basis)
  self
}

pub fn Pan.planned_portions(self) -> Int? {
  if @is_closed() { none } else { forecast.total_portions(@hours, @usual_paces) }
}

// A pan is planned again each minute, from when its first job could be due until closing.
pub fn Pan.next_tick(self) -> Moment? {
  if @is_closed() { return none }
  max(@now + 1m, @hours.opens_at - refill.notice(@dish))
}

fn Pan.plan(edit self) {
  claim @jobs.has_same_started(old @jobs) and @jobs.finished() == (old @jobs).finished()
  claim @offers_as_needed(@demand())
  claim if @has_open_job() { @is_short(@demand()) }
  claim if @has_open_job() { refill.falls_short(@lots(), @demand(), @horizon()) }
  claim if @has_open_job() { @now + 1m * @dish.cook_minutes < @hours.closes_at }

  wanted = if @is_stopped { none } else { refill.wanted_batch(@dish, @supply(), @demand(), @now) }
  @jobs.offer(wanted, @now)

  prove @has_open_job() == (wanted is not none)
  prove @job_lots() == (old self).job_lots()
  prove @lasting_on_stove() == (old self).lasting_on_stove()
  prove identical(@demand(), (old self).demand())
}

pub fn Pan.demand(self) -> Demand { Demand(@hours, @usual_paces, @sales) }

fn Pan.supply(self) -> Supply {
  claim result.known_at == @known_at and result.lots == @lots()
  claim refill.good_until(result.lots, @horizon()) == @lasting_in_pan() + @lasting_on_stove()

  Supply { known_at: @known_at, lots: @lots_in_pan() + @lots_cooking() }
}

// This has the expired batches too, since they served diners between the last count and their end.
fn Pan.lots_in_pan(self) -> List<Lot> {
  claim result == @batch_lots()
  claim refill.good_until(result, @horizon()) == @lasting_in_pan()

  @stock.batches.filter(batch => batch.tally.remaining > 0).map(batch => Lot {
    portions: batch.tally.remaining,
    ready_at: batch.reported_at(),
    expires_at: batch.expires_at,
  })
}

fn Pan.lots_cooking(self) -> List<Lot> {
  claim result == @job_lots()
  claim refill.good_until(result, @horizon()) == @lasting_on_stove()

  @jobs.all.filter_map(job => {
    ready_at = max(try @due_at(job), @now)  // A late batch may be ready at any moment.
    Lot { portions: job.portions, ready_at, expires_at: @expiry(ready_at) }
  })
}

pub fn Pan.cooking(self) -> Int { @lots_cooking().sum(lot => lot.portions) }

// When what's in the pan will have been served or have expired. It's none if it lasts until
// closing.
pub fn Pan.empties_at(self) -> Moment? {
  // The pan is never said to last past its food's holding time.
  spec lasts_until = result else @hours.closes_at
  claim lasts_until <= @now or any batch in @stock.batches {
    batch.tally.remaining > 0 and batch.expires_at >= lasts_until
  }

  if @is_closed() { return none }
  last_expiry = @stock.last_expiry() else return @now
  demand = @demand()
  reach = Supply { known_at: @known_at, lots: @lots_in_pan() }.reach(demand)

  // Demand goes by whole minutes, and an expiry doesn't.
  gone_at = min(demand.exhausts(reach) else @hours.closes_at, last_expiry)
  if gone_at < @hours.closes_at { max(gone_at, @now) } else { none }
}
