// A pan's counts are a run while none of its batches is finished, discarded from, corrected or
// expires. Any of them may be a slip, so this keeps what a later count needs to put it right.
//
// A count begins a run if there's none to go on with. The run ends at an event that `is_ended_by`
// names, or when a batch expires, which is no event and so is left for the next count to notice.
import server/store
import ./dish { Portions }
import ./event { Event }
import ./hours { Hours }
import ./sales { Count, Sales }
import ./stock { Stock }

pub data Run {
  good_batch_count: Int,       // If the pan now has fewer, one has expired and the run is over.
  began_with: List<Portions>,  // each batch's good portions before the first count
  window: Window,
}

pub Run is store.Row { good_batch_count as "good_batches" }

pub table is_ended_by(event: Event) -> Bool {
  :finish(_, _, _) or :discard(_, _) or :correct(_, _, _) => true
  :tick or :revise(_) or :count(_, _)                     => false
  :start(_) or :release(_) or :set_stopped(_)             => false
}

// The run of a count that's about to be made, which is the `last` count's unless that has ended.
pub fn Run.for_count(last: Run?, stock: Stock, sales: Sales, known_at: Moment, now: Moment) -> Run {
  good_batch_count = stock.good_batch_count(now)
  if last is some(run) and run.good_batch_count == good_batch_count {
    if run.window.is_open(now) { return run }
    return Run { ..run, window: Window(stock, sales, known_at, now) }
  }

  Run {
    good_batch_count,
    began_with: stock.good_portions_by_batch(now),
    window: Window(stock, sales, known_at, now),
  }
}

// A run's latest counts, which all came less than a minute after the first of them.
pub data Window {
  began_at: Moment,

  // The pan had these just before that first count.
  sales: Sales,
  served: Int,
  known_at: Moment,
}

pub Window is store.Row { known_at as "counted_at" }

fn Window.new(stock: Stock, sales: Sales, known_at: Moment, now: Moment) -> Window {
  Window { began_at: now, sales, served: stock.totals().served, known_at }
}

fn Window.is_open(self, now: Moment) -> Bool { now - @began_at < 60s }

// The sales as if each of the window's counts had been the one that's made `now`, after which the
// pan has these portions served and remaining.
pub fn Window.sales_after(
  self,
  served: Int,
  remaining: Portions,
  hours: Hours,
  now: Moment,
) -> Sales {
  var sales = copy @sales
  sales.add_count(Count {
    since: hours.elapsed(@known_at),
    first_at: hours.elapsed(@began_at),
    last_at: hours.elapsed(now),
    served: served - @served,
    found_food: remaining > 0,
  })

  sales
}
