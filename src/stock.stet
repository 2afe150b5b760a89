// One dish's cooked batches at one lunch, and what became of each portion.
//
// Only people's reports change the figures. When a batch passes its holding time, its portions stop
// being available at once, but they remain until a server says how many were thrown away. Some were
// probably served since the last count, and booking those as waste would overstate it.
import json { Json }
import server/store
import ./dish { Portions }
import ./job_list { Person }
import ./refusal { Refusal }

pub type Tally {
  pub readonly made: Portions,
  pub readonly served: Portions,
  pub readonly discarded: Portions,
  pub readonly remaining: Portions,
}
  claim @made == @served + @discarded + @remaining

pub Tally is Json, store.Row

// The figures once a count finds this many. All the others that weren't discarded were served, so
// finding more than the record has takes them back from the served ones.
fn Tally.after_count(self, remaining: Int) -> Tally {
  Tally { ..self, served: @served + @remaining - remaining, remaining }
}

fn Tally.after_discard(self, portions: Int) -> Tally {
  Tally { ..self, discarded: @discarded + portions, remaining: @remaining - portions }
}

pub data Batch {
  ready_at: Moment,
  expires_at: Moment,
  tally: Tally,
  reported_after: Duration = 0s,  // how long it had been ready when its cook said so
}

// A batch counts as being on the counter from this time, though it ages from `ready_at`.
pub fn Batch.reported_at(self) -> Moment { @ready_at + @reported_after }

pub fn Batch.is_fresh(self, now: Moment) -> Bool { now < @expires_at }

pub type Reason = Text where 1 <= it.size <= 500

// `batch` counts from 1, and `by` is a member's id.
pub data Correction {
  at: Moment,
  by: Text,
  by_name: Text? = none,  // their name at the time, which older records lack
  reason: Reason,
  batch: Int,
  before: Tally,
  after: Tally,
}

pub Correction is Json { writes_null = true }

pub type Stock {
  pub readonly batches: List<Batch> = [],  // in the order reported
  pub readonly corrections: List<Correction> = [],
}
  // Nothing, not even a correction, gives a batch more time.
  claim every method {
    @batches.size >= (old @batches).size and every at, batch in old @batches {
      @batches[at].ready_at == batch.ready_at and @batches[at].expires_at <= batch.expires_at
    }
  }
  // The record of corrections only grows.
  claim every method {
    @corrections.size >= (old @corrections).size
      and every at, correction in old @corrections { @corrections[at] == correction }
  }
  claim every method { @has_recorded_amendments(old self) }

// Without a new correction of that very batch, what was made stays, and nothing served or discarded
// comes back.
pub spec fn Stock.has_recorded_amendments(self, was: Stock) -> Bool {
  every at, batch in was.batches {
    @batches.get(at) is some(later)
      and (later.tally.follows(batch.tally)
        or any entry in was.corrections.size..@corrections.size {
          @corrections[entry].batch == at + 1 and later.tally.follows(@corrections[entry].after)
        })
  }
}

// Whether each correction since `was` names this person, in a way that outlasts their account.
pub spec fn Stock.is_signed_since(self, was: Stock, by: Person) -> Bool {
  every at, correction in @corrections {
    at < was.corrections.size or (correction.by == by.id and correction.by_name == by.name)
  }
}

spec fn Tally.follows(self, earlier: Tally) -> Bool {
  @made == earlier.made and @served >= earlier.served and @discarded >= earlier.discarded
}

pub Stock is store.Row

pub fn Stock.new() -> Stock { Stock {} }

pub data Totals { made: Int, served: Int, discarded: Int, remaining: Int }

pub spec fn Stock.all_made(self) -> Int { @batches.sum(batch => batch.tally.made) }

pub spec fn Stock.all_served(self) -> Int { @batches.sum(batch => batch.tally.served) }

pub spec fn Stock.all_discarded(self) -> Int { @batches.sum(batch => batch.tally.discarded) }

pub fn Stock.totals(self) -> Totals {
  claim result.made == @all_made() and result.served == @all_served()
  claim result.discarded == @all_discarded()
  claim result.made == result.served + result.discarded + result.remaining

  Totals {
    made: @batches.sum(batch => batch.tally.made),
    served: @batches.sum(batch => batch.tally.served),
    discarded: @batches.sum(batch => batch.tally.discarded),
    remaining: @batches.sum(batch => batch.tally.remaining),
  }
}

// The portions left of the batches whose holding time hasn't ended.
pub spec fn in_time(batches: [Batch], now: Moment) -> Int {
  batches.sum(batch => if now < batch.expires_at { batch.tally.remaining } else { 0 })
}

// The portions left of the other batches.
pub spec fn past_time(batches: [Batch], now: Moment) -> Int {
  batches.sum(batch => if now < batch.expires_at { 0 } else { batch.tally.remaining })
}

// What the good batches were made with, less what was thrown away. No count can be higher.
pub spec fn most_in_time(batches: [Batch], now: Moment) -> Int {
  in_time(batches, now)
    + batches.sum(batch => if now < batch.expires_at { batch.tally.served } else { 0 })
}

// What's left of the expired batches, and what the last count may have missed of those that were
// still good then. No more can be pulled, so a batch that has been pulled once can't be wasted
// again.
pub spec fn most_past_time(batches: [Batch], known_at: Moment, now: Moment) -> Int {
  past_time(batches, now)
    + batches.sum(batch => if known_at < batch.expires_at <= now { batch.tally.served } else { 0 })
}

pub fn Stock.available(self, now: Moment) -> Int {
  claim result == in_time(@batches, now)
  claim if result > 0 {
    any batch in @batches { batch.expires_at > now }
  }

  @batches.sum(batch => if batch.is_fresh(now) { batch.tally.remaining } else { 0 })
}

// What each batch has of the available portions.
pub fn Stock.good_portions_by_batch(self, now: Moment) -> List<Portions> {
  @batches.map(batch => batch.good_portions(now))
}

fn Batch.good_portions(self, now: Moment) -> Portions {
  if @is_fresh(now) { @tally.remaining } else { 0 }
}

// This includes the batches that are empty.
pub fn Stock.good_batch_count(self, now: Moment) -> Int {
  @batches.count(batch => batch.is_fresh(now))
}

// The portions that are past their holding time, and that nobody has yet reported pulling.
pub fn Stock.expired(self, now: Moment) -> Int {
  claim result == past_time(@batches, now)

  @batches.sum(batch => if batch.is_fresh(now) { 0 } else { batch.tally.remaining })
}

// When the last of the remaining portions expires, or did. It's none if there are none.
pub fn Stock.last_expiry(self) -> Moment? {
  @batches.filter(batch => batch.tally.remaining > 0).map(batch => batch.expires_at).max()
}

pub fn Stock.add_batch(
  edit self,
  portions: Portions,
  ready_at: Moment,
  expires_at: Moment,
  reported_after: Duration = 0s,
) {
  tally = Tally { made: portions, served: 0, discarded: 0, remaining: portions }
  @batches.push(Batch { ready_at, expires_at, tally, reported_after })
}

// Cuts each batch's time to `hold_time`. One that's already older expires now and not in the past,
// since it has been on the counter until now.
pub fn Stock.limit_holding(edit self, hold_time: Duration, now: Moment) {
  claim @is_limited(old self, hold_time, now)

  for edit batch in @batches {
    batch.expires_at = min(batch.expires_at, max(batch.ready_at + hold_time, now))
  }
}

// Whether the batches' times have been cut to `hold_time`, and nothing else has changed.
pub spec fn Stock.is_limited(self, was: Stock, hold_time: Duration, now: Moment) -> Bool {
  @corrections == was.corrections
    and @batches.size == was.batches.size
    and every at, batch in was.batches {
      limit = max(batch.ready_at + hold_time, now)
      @batches[at] == Batch { ..batch, expires_at: min(batch.expires_at, limit) }
    }
}

// A server sees `remaining` good portions in the pan. `began_with` is each batch's good portions
// before this run of counts, and going by that keeps the run's earlier counts from having any say.
pub fn Stock.count(
  edit self,
  remaining: Portions,
  began_with: [Portions],
  by: Person,
  now: Moment,
) {
  claim fails == (remaining > most_in_time(old @batches, now))
  claim if succeeds { in_time(@batches, now) == remaining }
  claim @batches.size == (old @batches).size
  claim past_time(@batches, now) == past_time(old @batches, now)
  claim @all_made() == (old self).all_made() and @all_discarded() == (old self).all_discarded()
  claim @is_signed_since(old self, by)

  claim if succeeds {
    @good_portions_by_batch(now) == share_out(remaining, began_with, @most_good_by_batch(now))
  }

  claim @has_only_recounted(old self, now)

  // The batches are in order when a run begins and after each count, so a lower one corrects
  // nothing.
  claim if succeeds {
    is_in_order(@good_portions_by_batch(now), began_with, @most_good_by_batch(now))
  }

  claim if remaining <= in_time(old @batches, now)
      and is_in_order(
        (old self).good_portions_by_batch(now),
        began_with,
        (old self).most_good_by_batch(now),
      ) {
    @corrections == old @corrections
  }

  most = @most_good_by_batch(now)
  if remaining > most.sum() { fail Refusal.more_than_made }
  shares = share_out(remaining, began_with, most)
  proof fewer_gives_none_back(shares, @good_portions_by_batch(now), began_with, most)
  prove @good_portions_by_batch(now).sum() == in_time(@batches, now)
  for at, share in reverse shares {
    if not @batches[at].is_fresh(now) { continue }
    tally = @batches[at].tally.after_count(share)
    if share > @batches[at].tally.remaining {
      // Portions that were booked as served come back, and only a correction may do that.
      @amend(at, tally, higher_count, by, now)
    } else {
      @batches[at].tally = tally
    }
  }
}

// Whether all that has changed in the batches is how many of the good ones' portions were served.
pub spec fn Stock.has_only_recounted(self, was: Stock, now: Moment) -> Bool {
  every at, batch in was.batches {
    @batches.get(at) is some(later)
      and later == Batch { ..batch, tally: later.tally }
      and later.tally.made == batch.tally.made
      and later.tally.discarded == batch.tally.discarded
      and (now < batch.expires_at or later == batch)
  }
}

const higher_count = "a later count was higher"

// The most that a count could find of each batch.
pub fn Stock.most_good_by_batch(self, now: Moment) -> List<Portions> {
  @batches.map(batch => batch.most_good(now))
}

fn Batch.most_good(self, now: Moment) -> Portions {
  if @is_fresh(now) { @tally.served + @tally.remaining } else { 0 }
}

// Divides `total` among the batches. If it's less than they `had`, the earliest were served. If
// it's more, the latest get the surplus, each up to its `most`.
fn share_out(total: Portions, had: [Portions], most: [Portions]) -> List<Portions> {
  require had.size == most.size and every at, portions in had { portions <= most[at] }
  proved require total <= most.sum()
  claim result.sum() == total and is_in_order(result, had, most)

  var kept = min(total, had.sum())
  var surplus = total - kept
  var shares: List<Portions> = List.filled(had.size, 0)
  for at in reverse 0..had.size {
    invariant shares[at..].sum() + kept + surplus == total
    invariant 0 <= kept <= had[..at].sum() and 0 <= surplus <= most[..at].sum() - had[..at].sum()
    invariant surplus == 0 or kept == had[..at].sum()
    invariant every done in at..had.size {
      (shares[done] >= had[done] or kept + surplus == 0)
        and (shares[done] == most[done] or surplus == 0)
        and (shares[done] <= had[done] or kept == had[..at].sum())
    }

    invariant is_in_order(shares[at..], had[at..], most[at..])

    (own, extra) = (min(kept, had[at]), min(surplus, most[at] - had[at]))
    shares[at] = own + extra
    kept -= own
    surplus -= extra
  }

  shares
}

// A batch has fewer than it had only if the earlier ones are empty, and more only if the later ones
// are full. No batch has gained while another has lost.
spec fn is_in_order(shares: [Portions], had: [Portions], most: [Portions]) -> Bool {
  shares.size == had.size and most.size == had.size and every later, share in shares {
    share <= most[later] and every earlier in 0..later {
      (share >= had[later] or shares[earlier] == 0)
        and (share == most[later] or shares[earlier] <= had[earlier])
        and (share <= had[later] or shares[earlier] >= had[earlier])
    }
  }
}

proof fn fewer_gives_none_back(
  fewer: [Portions],
  more: [Portions],
  had: [Portions],
  most: [Portions],
) {
  claim if is_in_order(fewer, had, most)
      and is_in_order(more, had, most)
      and fewer.sum() <= more.sum() {
    every at, share in fewer { share <= more[at] }
  }
}

// A manager gives a batch's true figures. Batches are numbered from 1.
pub fn Stock.correct(edit self, batch: Int, tally: Tally, reason: Reason, by: Person, now: Moment) {
  claim fails == not (1 <= batch <= (old @batches).size)
  claim if succeeds { @is_corrected(old self, batch, tally, reason, by, now) }

  @amend(@position(batch), tally, reason, by, now)
}

fn Stock.position(self, batch: Int) -> Size {
  if not (1 <= batch <= @batches.size) { fail Refusal.no_such_batch }
  batch - 1
}

// Whether just this batch's figures have changed, and one correction says from what and to what.
pub spec fn Stock.is_corrected(
  self,
  was: Stock,
  batch: Int,
  after: Tally,
  reason: Reason,
  by: Person,
  now: Moment,
) -> Bool {
  was.batches.get(batch - 1) is some(wrong)
    and @batches == was.batches.with_item_at(batch - 1, Batch { ..wrong, tally: after })
    and @corrections
      == was.corrections + [
        Correction {
          at: now,
          by: by.id,
          by_name: by.name,
          reason,
          batch,
          before: wrong.tally,
          after,
        },
      ]
}

fn Stock.amend(edit self, at: Size, after: Tally, reason: Reason, by: Person, now: Moment) {
  @corrections.push(Correction {
    at: now,
    by: by.id,
    by_name: by.name,
    reason,
    batch: at + 1,
    before: @batches[at].tally,
    after,
  })

  @batches[at].tally = after
}

// A server throws away portions that were still in time, as after a spill, and doesn't say from
// which batch.
pub fn Stock.discard(edit self, portions: Portions, now: Moment) {
  claim succeeds == needs_no_batch(old @batches, portions, now)
  claim if succeeds { @has_discarded(old self, portions, now) }
  claim if succeeds { @never_overstates_good(old self, portions, now) }
  claim if succeeds { @had_no_choice(old self, now) }

  available = @available(now)
  if portions > available { fail Refusal.more_than_available }
  if portions == available {
    for edit batch in @batches {
      batch.tally = batch.tally.after_discard(batch.good_portions(now))
    }
  } else {
    only = @batches.find_where(batch => batch.good_portions(now) == available)
      else fail Refusal.which_batch
    prove every at, batch in @batches { at == only or batch.good_portions(now) == 0 }
    @batches[only].tally = @batches[only].tally.after_discard(portions)
  }
}

// Whether these are all of the good portions, or one batch has them all and that's enough.
pub spec fn needs_no_batch(batches: [Batch], portions: Int, now: Moment) -> Bool {
  good = in_time(batches, now)
  portions == good
    or (portions < good
      and any batch in batches { now < batch.expires_at and batch.tally.remaining == good })
}

// Whether just this many portions have gone from good to discarded.
pub spec fn Stock.has_discarded(self, was: Stock, portions: Int, now: Moment) -> Bool {
  @batches.size == was.batches.size
    and @all_made() == was.all_made()
    and @all_served() == was.all_served()
    and @all_discarded() == was.all_discarded() + portions
    and in_time(@batches, now) == in_time(was.batches, now) - portions
    and past_time(@batches, now) == past_time(was.batches, now)
}

// Whether, whichever good portions were really discarded, the records at no later time have more
// good ones than the pan would.
pub spec fn Stock.never_overstates_good(self, was: Stock, portions: Int, now: Moment) -> Bool {
  every later: Moment {
    later < now or in_time(@batches, later) == max(in_time(was.batches, later) - portions, 0)
  }
}

// Whether no portion was discarded from one batch that could have been from another.
pub spec fn Stock.had_no_choice(self, was: Stock, now: Moment) -> Bool {
  every at, batch in was.batches {
    @batches.get(at) == batch or every other_at, other in @batches {
      other_at == at or other.tally.remaining == 0 or other.expires_at <= now
    }
  }
}

// A server throws away good portions of one batch.
pub fn Stock.discard_from(edit self, batch: Int, portions: Portions, now: Moment) {
  claim succeeds == (old self).has_good(batch, portions, now)
  claim if succeeds { @has_discarded(old self, portions, now) }
  claim if succeeds { @has_lost_only(old self, batch) }

  edit named = @batches[@position(batch)]
  if not named.is_fresh(now) or portions > named.tally.remaining {
    fail Refusal.more_than_available
  }

  named.tally = named.tally.after_discard(portions)
}

pub spec fn Stock.has_good(self, number: Int, portions: Int, now: Moment) -> Bool {
  @batches.get(number - 1) is some(batch)
    and now < batch.expires_at
    and portions <= batch.tally.remaining
}

// Whether every other batch is as it was.
pub spec fn Stock.has_lost_only(self, was: Stock, number: Int) -> Bool {
  every at, batch in was.batches { at + 1 == number or @batches.get(at) == batch }
}

// A server pulls the expired batches, and throws away the `portions` that were left of them. The
// others were served since `known_at`, the time of the pan's last count if it has had one.
pub fn Stock.pull_expired(
  edit self,
  portions: Portions,
  known_at: Moment,
  by: Person,
  now: Moment,
) {
  claim fails == (portions > most_past_time(old @batches, known_at, now))
  claim if succeeds { @all_discarded() == (old self).all_discarded() + portions }
  claim if succeeds { past_time(@batches, now) == 0 }
  claim if portions == 0 and past_time(old @batches, now) == 0 { @batches == old @batches }
  claim @batches.size == (old @batches).size and @all_made() == (old self).all_made()
  claim in_time(@batches, now) == in_time(old @batches, now)
  claim most_in_time(@batches, now) == most_in_time(old @batches, now)
  claim @is_signed_since(old self, by)

  surplus = portions - @expired(now)
  if surplus > @returnable(known_at, now) { fail Refusal.more_than_expired }
  if surplus > 0 { @take_back_expired(surplus, known_at, by, now) }
  var left: Int = portions
  for at, edit batch in reverse @batches {
    invariant 0 <= left <= past_time(@batches[..at], now)
    invariant @all_discarded() + left == (old self).all_discarded() + portions

    if batch.is_fresh(now) { continue }
    discarded = min(left, batch.tally.remaining)
    batch.tally = batch.tally.after_count(discarded).after_discard(discarded)
    left -= discarded
  }
}

// Pulling more than the records have means that the last count was too low, so this takes the
// surplus back from what was served most recently.
fn Stock.take_back_expired(
  edit self,
  surplus: Portions,
  known_at: Moment,
  by: Person,
  now: Moment,
) {
  proved require surplus <= @batches.sum(batch => batch.returnable(known_at, now))
  claim past_time(@batches, now) == past_time(old @batches, now) + surplus
  claim in_time(@batches, now) == in_time(old @batches, now)
  claim most_in_time(@batches, now) == most_in_time(old @batches, now)
  claim @batches.size == (old @batches).size
  claim @all_made() == (old self).all_made() and @all_discarded() == (old self).all_discarded()
  claim @is_signed_since(old self, by)

  var left: Int = surplus
  for at in reverse 0..@batches.size {
    invariant past_time(@batches, now) + left == past_time(old @batches, now) + surplus
    invariant 0 <= left <= @batches[..at].sum(batch => batch.returnable(known_at, now))

    returned = min(left, @batches[at].returnable(known_at, now))
    if returned == 0 { continue }
    was = @batches[at].tally
    @amend(at, was.after_count(was.remaining + returned), higher_count, by, now)
    left -= returned
  }
}

fn Stock.returnable(self, known_at: Moment, now: Moment) -> Int {
  @batches.sum(batch => batch.returnable(known_at, now))
}

fn Batch.returnable(self, known_at: Moment, now: Moment) -> Portions {
  if @is_fresh(known_at) and not @is_fresh(now) { @tally.served } else { 0 }
}
