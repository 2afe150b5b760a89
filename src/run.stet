// A pan's counts are a run while none of its batches is finished, discarded from, corrected or
// expires. Any of them may be a slip, so this keeps what a later count needs to put it right.
import ./dish { Portions }

pub data Run {
  good_batches: Int,           // This falls only when one expires, which needs no event.
  began_with: List<Portions>,  // each batch's good portions before the first count
}
