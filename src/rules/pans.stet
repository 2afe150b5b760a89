// The rules about adding, saving and removing a pan.
part of state

inline fn check_pans(before: State, after: State, edit tx: Tx) {
  now: Moment = tx.now
  started_pan_stays = tx.keeps_rule(
    "a pan is kept once a cook has started on it",
    after.pans.all_changes(before.pans, (_, old_row, new_row) => {
      new_row is not none or not (old_row is some(row) and row.pan.has_started())
    }),
  )
  proved require started_pan_stays

  new_pan_is_unused = tx.keeps_rule(
    "a new pan has nothing cooked or claimed",
    after.pans.all_changes(before.pans, (_, old_row, new_row) => {
      old_row is not none or not (new_row is some(row) and not is_unused(row.pan))
    }),
  )
  proved require new_pan_is_unused

  pan_is_saved_on_time = tx.keeps_rule(
    "a pan is saved at the time of the change, and never goes back",
    after.pans.all_changes(before.pans, (_, old_row, new_row) => {
      row = new_row else return true
      row.pan.now == max(old_row?.pan.now else now, now)
    }),
  )
  proved require pan_is_saved_on_time

  pan_stays_in_place = tx.keeps_rule(
    "a pan keeps its lunch, its dish and its hours",
    after.pans.all_changes(before.pans, (_, old_row, new_row) => {
      (some(was), some(row)) = (old_row, new_row) else return true
      row.lunch_id == was.lunch_id and row.dish_id == was.dish_id and row.pan.hours == was.pan.hours
    }),
  )
  proved require pan_stays_in_place
}

fn is_unused(pan: Pan) -> Bool {
  pan.stock.batches.is_empty()
    and pan.stock.corrections.is_empty()
    and pan.jobs.all.all(job => job.progress is :open | :withdrawn)
}
