// These tests break each rule in `State.rules` on purpose. The routes never do, so nothing else
// would notice if a rule were weakened or removed.
import ./samples { curry }

fn is_allowed(before: State, role: Role, make_edit: fn(edit State)) -> Bool {
  var after = copy before, tx = saved_state.fake_tx("ann", Moment.epoch(), role.rank)
  make_edit(edit after)
  saved_state.run_rules(before, after, edit tx)
  tx.broken_rule is none
}

test "only a manager changes a dish" {
  expect is_allowed(State {}, :manager, state => state.dishes.put("curry", curry()))
  expect not is_allowed(State {}, :cook, state => state.dishes.put("curry", curry()))
}
