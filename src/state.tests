// These tests break each rule in `State.rules` on purpose. The routes never do, so nothing else
// would notice if a rule were weakened or removed.
import ./access { Role }
import ./samples { curry, minute, person, two_hours }

fn is_allowed(before: State, role: Role, make_edit: fn(edit State)) -> Bool {
  var after = copy before, tx = saved_state.fake_tx("ann", Moment.epoch(), role.rank)
  make_edit(edit after)
  saved_state.run_rules(before, after, edit tx)
  tx.broken_rule is none
}

test "only a manager changes a dish" {
  expect is_allowed(State {}, :manager, state => state.dishes.put("curry", curry()))
  expect not is_allowed(State {}, :cook, state => state.dishes.put("curry", curry()))
}

test "only a manager changes a lunch" {
  expect is_allowed(State {}, :manager, state => state.lunches.put("monday", two_hours()))
  expect not is_allowed(State {}, :cook, state => state.lunches.put("monday", two_hours()))
}

test "a pan is kept once a cook has started on it" {
  var pan = Pan(curry(), two_hours(), minute(0)), before = State {}
  is_started = each(true, false)
  if is_started { pan.apply(:start(1), person("cy"), [], minute(0)) }
  before.pans.put("pan", PanRow { lunch_id: "monday", dish_id: "curry", pan })
  expect is_allowed(before, :manager, state => state.pans.remove("pan")) == not is_started
}
