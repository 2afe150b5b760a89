// A pan's counts are a run while none of its batches is finished, discarded from, corrected or
// expires. Any of them may be a slip, so this keeps what a later count needs to put it right.
import ./dish { Portions }
import ./hours { Hours }
import ./sales { Sales }

pub data Run {
  good_batches: Int,           // This falls only when one expires, which needs no event.
  began_with: List<Portions>,  // each batch's good portions before the first count
  window: Window,
}

// A run's latest counts, which all came less than a minute after the first of them.
pub data Window {
  began_at: Moment,

  // The pan had these just before that first count.
  sales: Sales,
  served: Int,
  counted_at: Moment,
}

pub fn Window.is_open(self, now: Moment) -> Bool { now - @began_at < 60s }

// The sales as if each of the window's counts had been the one that's made `now`, after which the
// pan has these portions served and remaining.
pub fn Window.sales_after(
  self,
  served: Int,
  remaining: Portions,
  hours: Hours,
  now: Moment,
) -> Sales {
  var sales = copy @sales
  began = hours.elapsed(@began_at)

  // Good portions that a count finds were there all along, so the pan wasn't out.
  if remaining > 0 { sales.undo_spell(hours.elapsed(@counted_at), began) }
  sales.add_count(served - @served)

  // The later counts found that no more had gone.
  if remaining > 0 { sales.add_stocked_time(began, hours.elapsed(now)) }
  sales.add_count(0)
  sales
}
