// What today's reports do to the next day's plan.
import sim
import server/scenarios { Reply, move_clock, wait }
import ./dish { Dish }
import ./samples { curry }
import ./scenes {
  Shift, add_dish, begin_shift, cook_job, jobs_in, open_shift, owner, pan_path, plan_lunch,
  with_server,
}

// The same lunch on the next day, planned after this one has closed.
fn Shift.tomorrow(self) -> Reply {
  @go_to(121)
  olga = owner()
  plan_lunch(olga, [olga.get("/dishes").text_at("items.0.id")], 24h - 121m)
}

test "a slow day shrinks the next day's first batch of that dish alone" with scenarios {
  with_server(() => {
    olga = owner()
    dishes = [add_dish(olga, curry()), add_dish(olga, Dish { ..curry(), name: "Dal" })]
    pan = pan_path(plan_lunch(olga, dishes, 0s))
    tomorrow = plan_lunch(olga, dishes, 24h)
    cook_job(olga, pan, 1)
    move_clock(45m)
    expect olga.post("{pan}/counts", `{"remaining":0,"expired":16}`).status() == 200

    move_clock(23h + 5m)
    wait(5s)
    expect olga.get(pan_path(tomorrow)).int_at("jobs.0.portions") == 6
    expect olga.get(pan_path(tomorrow, 1)).int_at("jobs.0.portions") == 24
  })
}

test "a late report doesn't swell the next day's plan" with scenarios {
  with_server(() => {
    shift = open_shift()
    shift.go_to(14)
    shift.claim_refill()
    shift.count_at(24, 0, 0)
    shift.go_to(43, 50)
    shift.finish_refill(`{"ready_minutes_ago":19}`)
    shift.count_at(44, 0, 4)
    shift.count_at(48, 0, 0)
    expect shift.minutes_out() == 20
    expect shift.tomorrow().int_at("pans.0.planned_portions") == 121
  })
}

test "a late report sets the pace only from the last count" with scenarios {
  with_server(() => {
    shift = open_shift()
    shift.go_to(14)
    shift.claim_refill()
    shift.count_at(24, 0, 0)
    shift.count_at(33, 0, 0)
    shift.go_to(43)
    shift.finish_refill(`{"ready_minutes_ago":19}`)
    expect shift.count(shift.cy, 14).status() == 200
    shift.count_at(48, 0, 9)
    expect shift.minutes_out() == 19
    expect shift.tomorrow().int_at("pans.0.planned_portions") == 120
  })
}

test "a batch that arrives expired sets the pace for the time that it was good" with scenarios {
  with_server(() => {
    shift = begin_shift()
    shift.go_to(60)
    expect shift.cy.post("{shift.pan}/jobs/1/finish", `{"ready_minutes_ago":60}`).status() == 200
    expect shift.portions() == (0, 24)
    shift.go_to(61)
    expect shift.cy.post("{shift.pan}/counts", `{"remaining":0,"expired":6}`).status() == 200
    expect shift.minutes_out() == 61 and shift.served_and_wasted() == (18, 6)

    // That's 18 for the first 45 minutes, and the guess for the other 75.
    expect shift.tomorrow().int_at("pans.0.planned_portions") == 93
  })
}

test "a count that's put right in ten seconds doesn't swell the next day's plan" with scenarios {
  sim.set_max_delay(0ms)  // The first two counts have to be a full 60 seconds apart.
  with_server(() => {
    shift = open_shift()
    (first, corrections) = each((3, 0), (23, 1))
    shift.count_at(20, 0, 4)
    shift.count_at(21, 0, first)
    shift.count_at(21, 10, 3)
    expect shift.cy.get(shift.pan).int_at("corrections.size") == corrections
    expect shift.tomorrow().int_at("pans.0.planned_portions") == 119
  })
}

test "a count that's put right in ten seconds doesn't put off the next day's refill"
    with scenarios {
  with_server(() => {
    shift = open_shift()
    shift.cook_refill(claimed_at: 12)
    shift.count_at(40, 0, 8)
    shift.count_at(44, 0, each(4, 44))
    shift.count_at(44, 10, 4)

    pan = pan_path(shift.tomorrow())
    shift.go_to(1_440)
    cook_job(owner(), pan, 1)
    wait(12m)
    expect jobs_in(owner().get(pan)) == "done 24, open 24"
  })
}
