// The rules about corrections.
part of state

inline fn check_corrections(before: State, after: State, by: Person, edit tx: Tx) {
  corrections_never_change = tx.keeps_rule(
    "a correction's record is never changed",
    all_pan_edits(before, after, (was, pan) => keeps_corrections(was.stock, pan.stock)),
  )
  proved require corrections_never_change

  managers_have_room = tx.keeps_rule(
    "only a manager adds a pan's last corrections",
    all_pan_edits(before, after, (was, pan) => leaves_room_to_correct(was.stock, pan.stock, by)),
  )
  proved require managers_have_room

  amendments_are_recorded = tx.keeps_rule(
    "a batch's figures are only amended by a recorded correction",
    all_pan_edits(before, after, (was, pan) => records_amendments(was.stock, pan.stock)),
  )
  proved require amendments_are_recorded
}

fn keeps_corrections(was: Stock, stock: Stock) -> Bool {
  stock.corrections.size >= was.corrections.size
    and every at, correction in was.corrections { stock.corrections[at] == correction }
}

// Every change rewrites its pan's row, so the lists that a client can lengthen have a limit.
pub const max_entries = 1_000

// Anyone's count can add a correction, so this many are kept for managers.
const managers_corrections = 100

pub fn leaves_room_to_correct(was: Stock, stock: Stock, by: Person) -> Bool {
  by.is_manager
    or stock.corrections.size <= max(was.corrections.size, max_entries - managers_corrections)
}

// Each batch's figures go on from what they were, or from what a new correction of that batch says.
fn records_amendments(was: Stock, stock: Stock) -> Bool {
  stock.batches.size >= was.batches.size and every at, batch in was.batches {
    follows(stock.batches[at].tally, batch.tally)
      or any new in was.corrections.size..stock.corrections.size {
        stock.corrections[new].batch == at + 1
          and follows(stock.batches[at].tally, stock.corrections[new].after)
      }
  }
}

fn follows(later: Tally, earlier: Tally) -> Bool {
  later.made == earlier.made
    and later.served >= earlier.served
    and later.discarded >= earlier.discarded
}
