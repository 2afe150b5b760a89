// The proof that a recount undoes a slip. Nothing calls this, since it's only here to be proved.
part of pan

// Whatever a count said, the next one leaves the batches as if that had given its figure, as long
// as none has expired.
pub fn recount_replaces_slip(
  pan: Pan,
  slip: Portions,
  remaining: Portions,
  expired: Portions?,
  by: Person,
  later: Moment,
) -> Bool {
  require every batch in pan.stock.batches {
    (pan.now < batch.expires_at) == (later < batch.expires_at)
  }

  claim if succeeds { result }

  var put_right = copy pan, never_wrong = copy pan
  put_right.count(slip, expired, by)
  never_wrong.count(remaining, expired, by)
  put_right.advance(later)
  spec now = put_right.now
  prove put_right.stock.good_batch_count(now) == pan.stock.good_batch_count(pan.now)
  prove put_right.stock.has_only_recounted(never_wrong.stock, pan.now)
  put_right.count(remaining, none, by)
  prove put_right.stock.has_only_recounted(never_wrong.stock, pan.now)
  prove put_right.stock.most_good_by_batch(now) == never_wrong.stock.most_good_by_batch(pan.now)
  prove put_right.stock.good_portions_by_batch(now)
    == never_wrong.stock.good_portions_by_batch(pan.now)
  put_right.stock.batches == never_wrong.stock.batches
}
