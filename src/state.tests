// These tests break each rule in `State.rules` on purpose. The routes never do, so nothing else
// would notice if a rule were weakened or removed.
import ./access { Role }
import ./event { Event }
import ./forecast { Basis }
import ./hours { Hours }
import ./lunch { Turnout }
import ./pan { with_parts }
import ./samples { curry, minute, person, tally, two_hours }

fn is_allowed(before: State, role: Role, make_edit: fn(edit State)) -> Bool {
  var after = copy before, tx = saved_state.fake_tx("ann", minute(0), role.rank)
  make_edit(edit after)
  saved_state.run_rules(before, after, edit tx)
  tx.broken_rule is none
}

test "only a manager changes a dish" {
  expect is_allowed(State {}, :manager, state => state.dishes.put("curry", curry()))
  expect not is_allowed(State {}, :cook, state => state.dishes.put("curry", curry()))
}

fn lunch_of(turnout: Turnout = Turnout {}) -> Lunch { Lunch { hours: two_hours(), turnout } }

test "only a manager changes a lunch" {
  expect is_allowed(State {}, :manager, state => state.lunches.put("monday", lunch_of()))
  expect not is_allowed(State {}, :cook, state => state.lunches.put("monday", lunch_of()))
}

test "only a manager changes the usual headcount, and nobody clears it" {
  before = State { usual_diners: 200 }
  expect is_allowed(before, :manager, state => state.usual_diners = 100)
  expect not is_allowed(before, :cook, state => state.usual_diners = 100)
  expect not is_allowed(before, :manager, state => state.usual_diners = none)
}

test "no lunch has a headcount until there's a usual one" {
  lunch = lunch_of(each(Turnout { expected_diners: 70 }, Turnout { actual_diners: 70 }))
  expect is_allowed(State { usual_diners: 200 }, :manager, state => state.lunches.put("day", lunch))
  expect not is_allowed(State {}, :manager, state => state.lunches.put("day", lunch))
}

test "only a manager changes a lunch's menu, or a pan's copy of its dish" {
  var before = State {}
  before.pans.put("pan", row_of(pan_after([])))
  revised = pan_after([:revise(Dish { ..curry(), hold_minutes: 600 })])
  role = each(Role.cook, :manager)
  expect is_allowed(before, role, state => state.pans.put("pan", row_of(revised)))
    == (role is :manager)
  expect is_allowed(before, role, state => state.pans.remove("pan")) == (role is :manager)
  expect is_allowed(State {}, role, state => state.pans.put("pan", row_of(pan_after([]))))
    == (role is :manager)
}

test "a pan is kept once a cook has started on it" {
  var pan = Pan(curry(), two_hours(), minute(0)), before = State {}
  is_started = each(true, false)
  if is_started { pan.apply(:start(1), person("cy"), Basis {}, minute(0)) }
  before.pans.put("pan", row_of(pan))
  expect is_allowed(before, :manager, state => state.pans.remove("pan")) == not is_started
}

// A pan after these events, which were all at opening.
fn pan_after(events: [Event], cook: Str = "cy", dish: Dish = curry()) -> Pan {
  var pan = Pan(dish, two_hours(), minute(0))
  for event in events { pan.apply(event, person(cook), Basis {}, minute(0)) }
  pan
}

// A pan whose first batch had been cooked before these events.
fn cooked_pan(events: [Event] = []) -> Pan {
  first: List<Event> = [:start(1), :finish(1, none, 0)]
  pan_after(first + events)
}

fn row_of(pan: Pan) -> PanRow { PanRow { lunch_id: "monday", dish_id: "curry", pan } }

// The first rule that's broken by saving `pan` in place of `was`.
fn broken_rule(was: Pan?, pan: Pan, who: Str = "cy", role: Role = :cook, at: Int = 0) -> Text? {
  var before = State {}, tx = saved_state.fake_tx(who, minute(at), role.rank)
  if was is some(saved) { before.pans.put("pan", row_of(saved)) }
  var after = copy before
  after.pans.put("pan", row_of(pan))
  saved_state.run_rules(before, after, edit tx)
  tx.broken_rule.map(rule => "{rule.text()}")
}

// A manager says that the batch was made with this many, and that none have gone.
fn correction(batch: Int, made: Int, reason: Str = "a typo") -> Event {
  :correct(batch, tally(remaining: made), reason)
}

test "a new pan has nothing cooked or claimed" {
  expect broken_rule(none, pan_after([:tick]), role: :manager) is none
  expect broken_rule(none, each(pan_after([:start(1)]), cooked_pan()), role: :manager)
    == "a new pan has nothing cooked or claimed"
}

test "a correction's record is never changed" {
  was = cooked_pan([correction(1, 20)])
  expect broken_rule(was, cooked_pan([correction(1, 20), correction(1, 21)])) is none
  expect broken_rule(
    was,
    each(pan_after([]), cooked_pan(), cooked_pan([correction(1, 20, "reworded")])),
  ) == "a correction's record is never changed"
}

test "only a manager adds a pan's last corrections" {
  var pan = cooked_pan()
  for _ in 0..899 {
    pan.apply(correction(1, 20), person("max"), Basis {}, minute(0))
  }

  for rule in ["", "only a manager adds a pan's last corrections"] {
    was = copy pan
    pan.apply(correction(1, 20), person("max"), Basis {}, minute(0))
    expect broken_rule(was, pan, role: :manager) is none
    expect (broken_rule(was, pan) else "") == rule
  }
}

test "a batch's figures are only amended by a recorded correction" {
  rule = "a batch's figures are only amended by a recorded correction"
  was = cooked_pan([:discard(2, none), :count(10, none)])
  expect broken_rule(was, cooked_pan([:discard(3, none), :count(9, none)])) is none
  expect broken_rule(was, cooked_pan([:discard(2, none), :count(10, none), :count(11, none)]))
    is none
  expect broken_rule(was, cooked_pan([:discard(1, none), :count(10, none)])) == rule
  expect broken_rule(was, cooked_pan([:discard(2, none), :count(11, none)])) == rule
  expect broken_rule(cooked_pan(), pan_after([:start(1), :finish(1, 30, 0)])) == rule
  expect broken_rule(cooked_pan(), pan_after([])) == rule

  // A correction of one batch doesn't excuse a change to another.
  two_batches = pan_after([:start(1), :finish(1, 2, 0), :start(2), :finish(2, 2, 0)])
  expect broken_rule(two_batches, pan_after([
    :start(1),
    :finish(1, 3, 0),
    :start(2),
    :finish(2, 2, 0),
    correction(2, 3),
  ])) == rule
}

test "a started job ends once, and only by its cook or a manager until it's overdue" {
  rule = "a started job ends once, and only by its cook or a manager until it's overdue"
  (cooking, released) = (pan_after([:start(1)]), pan_after([:start(1), :release(1)]))
  for ended in [cooked_pan(), released] {
    expect broken_rule(cooking, ended) is none
    expect broken_rule(cooking, ended, "max", :manager) is none
    expect broken_rule(cooking, ended, "di") == rule
    expect broken_rule(cooking, ended, "", :server) == rule  // as the timer
    expect broken_rule(cooking, ended.as_of(minute(14)), "di", at: 14) == rule
    expect broken_rule(cooking, ended.as_of(minute(15)), "sam", :server, at: 15) == rule
  }

  expect broken_rule(cooking, released.as_of(minute(15)), "di", at: 15) is none
  resized = pan_after([:start(1)], dish: Dish { ..curry(), batch_sizes: [20] })
  for pan in [pan_after([]), pan_after([:tick]), pan_after([:start(1)], "di"), resized] {
    expect broken_rule(cooking, pan, "max", :manager) == rule
  }

  expect broken_rule(released, each(cooking, cooked_pan()), "max", :manager) == rule
}

test "each finished job adds one batch, and nothing else adds any" {
  rule = "each finished job adds one batch, and nothing else adds any"
  cooking = pan_after([:start(1)])
  expect broken_rule(cooking, cooked_pan()) is none
  expect broken_rule(cooking, with_parts(cooking, cooked_pan().stock, cooking.jobs)) == rule
  expect broken_rule(cooking, with_parts(cooking, cooking.stock, cooked_pan().jobs)) == rule
}

test "no batch gets more than its holding time" {
  rule = "no batch gets more than its holding time"
  longer = pan_after([:start(1), :finish(1, none, 0)], dish: Dish { ..curry(), hold_minutes: 46 })
  for was in [pan_after([:start(1)]), cooked_pan()] {
    expect broken_rule(was, with_parts(was, longer.stock, longer.jobs)) == rule
  }
}

test "no good batch is older than its dish's holding time" {
  was = cooked_pan()
  shortened = cooked_pan([:revise(Dish { ..curry(), hold_minutes: 44 })])
  expect broken_rule(was, shortened, role: :manager) is none
  expect broken_rule(was, with_parts(shortened, was.stock, was.jobs), role: :manager)
    == "no good batch is older than its dish's holding time"
}

test "a pan is saved at the time of the change, and never goes back" {
  rule = "a pan is saved at the time of the change, and never goes back"
  later = cooked_pan().as_of(minute(5))
  expect broken_rule(cooked_pan(), later, at: 5) is none
  expect broken_rule(cooked_pan(), later, at: each(4, 6)) == rule
  expect broken_rule(later, cooked_pan([:discard(1, none)]).as_of(minute(5)), at: 0) is none
  expect broken_rule(later, cooked_pan([:discard(1, none)]), at: 0) == rule
}

test "a pan keeps its lunch, its dish and its hours" {
  var before = State {}
  row = row_of(pan_after([]))
  before.pans.put("pan", row)
  longer = Pan(curry(), Hours { ..two_hours(), closes_at: minute(121) }, minute(0))
  for moved in [
    PanRow { ..row, lunch_id: "friday" },
    PanRow { ..row, dish_id: "dal" },
    row_of(longer),
  ] {
    expect not is_allowed(before, :manager, state => state.pans.put("pan", moved))
  }

  expect is_allowed(before, :manager, state => state.pans.put("pan", row_of(pan_after([:tick]))))
}

test "a job is only offered if it could be ready before closing" {
  offered = pan_after([:tick])
  expect broken_rule(offered, offered.as_of(minute(109)), at: 109) is none
  expect broken_rule(offered, offered.as_of(minute(110)), at: 110)
    == "a job is only offered if it could be ready before closing"
}

test "setting a headcount changes no batch, correction or started job" {
  var before = State { usual_diners: 200 }
  before.lunches.put("monday", lunch_of())
  so_far: List<Event> = [:start(1), :finish(1, 2, 0)]
  before.pans.put("pan", row_of(pan_after(so_far)))
  (usual_diners, turnout) = each(
    (100, Turnout {}),
    (200, Turnout { expected_diners: 70 }),
    (200, Turnout { actual_diners: 70 }),
    (200, Turnout { unusual: true }),
  )
  event = each(Event.tick, :start(2), :discard(1, none), correction(1, 2))
  is_saved = is_allowed(before, :manager, state => {
    state.usual_diners = usual_diners
    state.lunches.put("monday", lunch_of(turnout))
    state.pans.put("pan", row_of(pan_after(so_far + [event])))
  })

  expect is_saved == (event is :tick)
}

test "only a manager stops or resumes a pan" {
  (running, stopped) = (pan_after([]), pan_after([:set_stopped(true)]))
  for (was, pan) in [(running, stopped), (stopped, running)] {
    expect broken_rule(was, pan, role: :manager) is none
    expect broken_rule(was, pan) == "only a manager stops or resumes a pan"
  }
}

test "no job is offered or started on a stopped pan" {
  rule = "no job is offered or started on a stopped pan"
  (offered, stopped) = (pan_after([:tick]), pan_after([:set_stopped(true)]))
  withdrawn = pan_after([:tick, :set_stopped(true)])
  cooking = pan_after([:start(1), :set_stopped(true)])
  still_offered = with_parts(stopped, offered.stock, offered.jobs)
  expect broken_rule(offered, withdrawn, role: :manager) is none
  expect broken_rule(cooking, pan_after([:start(1), :set_stopped(true), :finish(1, none, 0)]))
    is none
  expect broken_rule(offered, still_offered, role: :manager) == rule
  expect broken_rule(stopped, each(still_offered, withdrawn, cooking)) == rule
  expect broken_rule(withdrawn, cooking) == rule
}

test "a pan starts out not stopped, and is stopped or resumed alone" {
  (running, stopped) = (pan_after([]), pan_after([:set_stopped(true)]))
  expect broken_rule(none, stopped, role: :manager)
    == "a pan starts out not stopped, and is stopped or resumed alone"

  (was, pan) = each((running, stopped), (stopped, running))
  var before = State {}
  ids = ["curry", "rice"]
  for id in ids { before.pans.put(id, PanRow { ..row_of(was), dish_id: id }) }
  changed = ids[..each(1, 2)]
  is_saved = is_allowed(before, :manager, state => {
    for id in changed { state.pans.put(id, PanRow { ..row_of(pan), dish_id: id }) }
  })

  expect is_saved == (changed.size == 1)
}

test "a change that stops or resumes a pan only plans it again" {
  stopped = cooked_pan([:set_stopped(true)])
  expect broken_rule(stopped, cooked_pan([:discard(1, none)]), role: :manager)
    == "a change that stops or resumes a pan only plans it again"

  var before = State { usual_diners: 200 }
  before.lunches.put("monday", lunch_of())
  before.pans.put("pan", row_of(stopped))
  also = each("nothing", "dish", "lunch", "usual")
  is_saved = is_allowed(before, :manager, state => {
    state.pans.put("pan", row_of(cooked_pan()))
    if also == "dish" { state.dishes.put("curry", curry()) }
    if also == "lunch" {
      state.lunches.put("monday", lunch_of(Turnout { expected_diners: 70 }))
    }

    if also == "usual" { state.usual_diners = 100 }
  })

  expect is_saved == (also == "nothing")
}
