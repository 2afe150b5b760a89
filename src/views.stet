// What clients are shown of a pan.
import json { Json }
import ./pan { Pan }
import ./stock

pub data PanSummary {
  id: Text,
  dish: Text,
  station: Text,
  available: Int,
  expired: Int,
  cooking: Int,
  empties_at: Moment?,
}

pub PanSummary is Json { writes_null = true }

pub fn pan_summary(id: Str, pan: Pan) -> PanSummary {
  claim result.available == stock.in_time(pan.stock.batches, pan.now)

  PanSummary {
    id,
    dish: pan.dish.name,
    station: pan.dish.station,
    available: pan.stock.available(pan.now),
    expired: pan.stock.expired(pan.now),
    cooking: pan.cooking(),
    empties_at: pan.empties_at(),
  }
}
