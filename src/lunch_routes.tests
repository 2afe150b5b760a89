import tasks
import server/scenarios { TestClient, kill, move_clock, wait }
import ./samples { curry, large_curry }
import ./scenes {
  add_dish, cook_job, hire, jobs_in, lunch_path, moment_at, owner, pan_path, plan_lunch, put_actual,
  put_expected, refusal, scene_time, set_usual, with_server,
}
import ./dish { Dish }

test "lunches may touch but not overlap, and are listed latest first" with scenarios {
  with_server(() => {
    olga = owner()
    expect plan_lunch(olga, [], 3h).status() == 201
    for (opens_in, length) in [(2h, 2h), (4h, 2h), (1h, 9h), (4h, 1m)] {
      expect plan_lunch(olga, [], opens_in, length).text_at("error") == "overlap"
    }

    first = `{"opens_at":"2030-01-01T11:00:00Z","closes_at":"2030-01-01T12:00:00Z","dishes":[]}`
    expect olga.post("/lunches", first).status() == 201
    last = olga.post("/lunches", first.replace("T12", "T13").replace("T11", "T12"))
    page = olga.get("/lunches?limit=2")
    expect page.text_at("items.0.id") == last.text_at("id")
    expect olga.get("/lunches?from={page.text_at("next")}").int_at("items.size") == 1
    expect olga.post("/lunches", first.replace("T11", "T10").replace("T12", "T11")).status() == 201
  })
}

test "a lunch with odd hours or dishes saves nothing" with scenarios {
  with_server(() => {
    olga = owner()
    dish = add_dish(olga, curry())
    for (opens_in, length) in [
      (1h, 0s),
      (1h, -1m),
      (1h, 59s),
      (1h, 24h + 1s),
      (1h, 25h),
      (-3h, 2h),
    ] {
      expect plan_lunch(olga, [dish], opens_in, length).status() == 400
    }

    expect plan_lunch(olga, [dish, "soup"], 1h).text_at("error") == "no_such_dish"
    expect plan_lunch(olga, [dish, dish], 1h).text_at("error") == "dish_repeated"
    past_9999 =
      `{"opens_at":"9999-12-31T23:00:00Z","closes_at":"9999-12-31T23:00:00-02:00","dishes":[]}`
    expect olga.post("/lunches", past_9999).status() == 400
    expect olga.get("/lunches").int_at("items.size") == 0
  })
}

test "a dish that's never cooked is out for all of lunch, and the lunch can be canceled"
    with scenarios {
  with_server(() => {
    olga = owner()
    lunch = lunch_path(plan_lunch(olga, [add_dish(olga, curry())], 1h))
    move_clock(5h)
    expect olga.get("{lunch}/report").int_at("dishes.0.minutes_out_of_stock") == 120
    expect olga.delete(lunch).status() == 204
    expect olga.get(lunch).status() == 404
  })
}

test "every view drops a batch as it expires, without waiting for the timer" with scenarios {
  with_server(() => {
    olga = owner()
    rice = add_dish(olga, Dish { ..curry(), name: "Rice" })
    planned = plan_lunch(olga, [add_dish(olga, curry())], 0s)
    (lunch, pan) = (lunch_path(planned), pan_path(planned))
    cook_job(olga, pan, 1)

    // This change puts the timer off until half a minute after the batch expires.
    wait(44m + 30s)
    expect olga.post("{pan}/discards", `{"portions":1}`).int_at("available") == 23

    for (pause, available, expired) in [(29s, 23, 0), (1s, 0, 23)] {
      wait(pause)
      for (reply, at) in [(olga.get(pan), ""), (olga.get(lunch), "pans.0.")] {
        expect (reply.int_at("{at}available"), reply.int_at("{at}expired")) == (available, expired)
      }

      expect olga.get("{lunch}/report").int_at("wasted") == 1 + expired
    }

    extended = olga.post("{lunch}/pans", json.object().put("dish", rice).finish())
    expect extended.int_at("pans.0.available") == 0 and extended.int_at("pans.0.expired") == 23
  })
}

test "a canceled lunch takes its jobs with it, and frees its hours" with scenarios {
  with_server(() => {
    olga = owner()
    dish = add_dish(olga, curry())
    lunch = plan_lunch(olga, [dish], 0s)
    expect olga.delete(lunch_path(lunch)).status() == 204
    expect olga.get("/stations/stove/jobs").int_at("jobs.size") == 0
    expect olga.get(pan_path(lunch)).status() == 404
    expect plan_lunch(olga, [dish], 0s).status() == 201
  })
}

test "a closed lunch adds up its dishes' waste, and takes no more dishes" with scenarios {
  with_server(() => {
    olga = owner()
    dishes = ["Curry", "Dal", "Rice"].map(name => add_dish(olga, Dish { ..curry(), name }))
    planned = plan_lunch(olga, dishes[..2], 0s)
    lunch = lunch_path(planned)
    pans = [0, 1].map(at => pan_path(planned, at))
    for pan in pans { cook_job(olga, pan, 1) }

    move_clock(2h)
    expect olga.post("{pans[0]}/counts", `{"remaining":0,"expired":5}`).status() == 200
    expect olga.get("{lunch}/report").int_at("wasted") == 5 + 24
    late = olga.post("{lunch}/pans", json.object().put("dish", dishes[2]).finish())
    expect late.text_at("error") == "lunch_over"
  })
}

fn turnout_in(reply: scenarios.Reply, at: Str = "") -> Text {
  ["expected_diners", "actual_diners", "unusual"].map(name => reply.json_at("{at}{name}")).join(" ")
}

test "a lunch takes no headcount until there's a usual one, but can be unusual" with scenarios {
  with_server(() => {
    olga = owner()
    expect refusal(plan_lunch(olga, [], 1h, expected: 70)) == "409 no_usual_diners"
    expect olga.get("/lunches").int_at("items.size") == 0

    lunch = plan_lunch(olga, [add_dish(olga, curry())], 1h)
    expect lunch.int_at("pans.0.planned_portions") == 120
    expect refusal(put_expected(olga, lunch, 70)) == "409 no_usual_diners"
    expect turnout_in(put_expected(olga, lunch, none)) == "null null false"
    move_clock(3h)
    expect refusal(put_actual(olga, lunch, `{"actual_diners":70}`)) == "409 no_usual_diners"
    expect turnout_in(put_actual(olga, lunch, `{"unusual":true}`)) == "null null true"
  })
}

test "the expected headcount is set until closing, and the actual one from then on" with scenarios {
  with_server(() => {
    olga = owner()
    set_usual(olga, 200)
    lunch = plan_lunch(olga, [], 0s, expected: 70)
    move_clock(119m)
    expect refusal(put_actual(olga, lunch, `{"actual_diners":150}`)) == "409 lunch_not_over"
    expect turnout_in(put_expected(olga, lunch, none)) == "null null false"
    expect turnout_in(put_expected(olga, lunch, 100)) == "100 null false"

    move_clock(1m)
    expect refusal(put_expected(olga, lunch, 150)) == "409 lunch_over"
    expect turnout_in(put_actual(olga, lunch, `{"actual_diners":150}`)) == "100 150 false"
    expect turnout_in(put_actual(olga, lunch, `{"unusual":true}`)) == "100 null true"
    expect turnout_in(put_actual(olga, lunch, `{}`)) == "100 null false"

    expect olga.delete(lunch_path(lunch)).status() == 204
    expect put_expected(olga, lunch, 150).status() == 404
    expect put_actual(olga, lunch, `{"actual_diners":150}`).status() == 404
  })
}

test "a lunch's headcounts are from 1 to 100,000" with scenarios {
  with_server(() => {
    olga = owner()
    set_usual(olga, 200)
    lunch = plan_lunch(olga, [], 0s, expected: 100_000)
    odd = each(0, 100_001)
    expect plan_lunch(olga, [], 24h, expected: odd).status() == 400
    expect put_expected(olga, lunch, odd).status() == 400
    move_clock(2h)
    expect put_actual(olga, lunch, json.object().put("actual_diners", odd).finish()).status() == 400
  })
}

test "a lunch, its line in the list and its report show its headcounts, also after a restart"
    with scenarios {
  with_server(() => {
    olga = owner()
    set_usual(olga, 200)
    lunch = plan_lunch(olga, [add_dish(olga, curry())], 0s, expected: 100)
    move_clock(2h)
    changed = put_actual(olga, lunch, `{"actual_diners":150,"unusual":true}`)

    kill()
    scenarios.start([])
    expect turnout_in(changed) == "100 150 true"
      and olga.get(lunch_path(lunch)).body == changed.body
    expect turnout_in(olga.get("/lunches"), "items.0.") == "100 150 true"
    expect turnout_in(olga.get("{lunch_path(lunch)}/report")) == "100 150 true"
  })
}

fn jobs_of(by: TestClient, lunch: scenarios.Reply, at: Int = 0) -> Text {
  jobs_in(by.get(pan_path(lunch, at)))
}

test "a lunch is planned for its headcount" with scenarios {
  with_server(() => {
    olga = owner()
    set_usual(olga, 200)
    dish = add_dish(olga, large_curry())
    cases: List<(Int?, Int, Int)> = [(none, 120, 24), (400, 240, 48), (100, 60, 12), (50, 30, 6)]
    for (expected, planned, batch) in cases {
      lunch = plan_lunch(olga, [dish], 10m, 2h, expected)
      expect jobs_of(olga, lunch) == "open {batch}"
      expect lunch.int_at("pans.0.planned_portions") == planned
      expect olga.delete(lunch_path(lunch)).status() == 204
    }
  })
}

test "a new headcount resizes and offers jobs at once, and leaves a started one" with scenarios {
  with_server(() => {
    (olga, cy) = (owner(), hire("cy", :cook))
    set_usual(olga, 200)
    lunch = plan_lunch(olga, [add_dish(olga, large_curry())], 10m, expected: 400)
    expect put_expected(olga, lunch, 100).status() == 200 and jobs_of(cy, lunch) == "open 12"
    expect cy.post("{pan_path(lunch)}/jobs/1/claim", "").status() == 200
    for (diners, jobs) in [
      (400, "cooking 12"),
      (600, "cooking 12, open 48"),
      (1, "cooking 12, withdrawn 48"),
    ] {
      expect put_expected(olga, lunch, diners).status() == 200 and jobs_of(cy, lunch) == jobs
    }
  })
}

test "a new headcount reaches every pan of the lunch, and a dish that's added later"
    with scenarios {
  with_server(() => {
    olga = owner()
    set_usual(olga, 200)
    dishes = ["Curry", "Dal", "Rice"].map(name => add_dish(olga, Dish { ..curry(), name }))
    lunch = plan_lunch(olga, dishes[..2], 10m)
    expect put_expected(olga, lunch, 50).status() == 200
    extended = olga.post("{lunch_path(lunch)}/pans", json.object().put("dish", dishes[2]).finish())
    for at in 0..3 { expect jobs_of(olga, extended, at) == "open 6" }
  })
}

test "a new usual headcount reaches a job within a minute, or as it's claimed" with scenarios {
  with_server(() => {
    olga = owner()
    set_usual(olga, 200)
    lunch = plan_lunch(olga, [add_dish(olga, large_curry())], 10m, expected: 400)
    set_usual(olga, 400)
    expect olga.get(lunch_path(lunch)).int_at("pans.0.planned_portions") == 120
    if each(true, false) {
      wait(1m)
      expect jobs_of(olga, lunch) == "open 24"
    } else {
      cook_job(olga, pan_path(lunch), 1)
      expect jobs_of(olga, lunch) == "done 24"
    }
  })
}

test "a job that's claimed as managers change headcounts stays the size that its cook was told"
    with scenarios {
  with_server(() => {
    (olga, max, cy) = (owner(), hire("max", :manager), hire("cy", :cook))
    set_usual(olga, 200)
    lunch = plan_lunch(olga, [add_dish(olga, large_curry())], 10m, expected: 400)
    replies = simulate(only: [], () => tasks.map_index(3, who => match who {
      0 => cy.post("{pan_path(lunch)}/jobs/1/claim", "")
      1 => put_expected(max, lunch, 200)
      else => olga.put("/cafeteria", `{"usual_diners":400}`)
    }))

    expect replies.all(reply => reply.status() == 200)
    expect jobs_of(cy, lunch) == "cooking {replies[0].int_at("portions")}"
  })
}

test "headcounts don't use a person's allowance of writes" with scenarios {
  with_server(() => {
    olga = owner()
    closed = plan_lunch(olga, [], 0s, 1m)
    move_clock(1m)
    lunch = plan_lunch(olga, [add_dish(olga, curry())], 10m)
    counts = "{pan_path(lunch)}/counts"
    while olga.post(counts, `{"remaining":0}`).status() != 429 {}
    for diners in 1..=3 {
      set_usual(olga, diners)
      expect put_expected(olga, lunch, diners).status() == 200
      expect put_actual(olga, closed, `{"actual_diners":150}`).status() == 200
    }
  })
}

// Goes through a lunch that has food throughout, at which these portions go at an even pace.
fn serve(by: TestClient, lunch: scenarios.Reply, portions: Int) {
  pan = pan_path(lunch)
  move_clock(moment_at(lunch, "opens_at") - 1m - scene_time())
  expect by.post("{pan}/jobs/1/claim", "").status() == 200
  expect by.post("{pan}/jobs/1/finish", json.object().put("portions", portions).finish()).status()
    == 200
  move_clock(121m)
  expect by.post("{pan}/counts", `{"remaining":0,"expired":0}`).json_at("planned_portions")
    == "null"
}

fn lasting_curry() -> Dish { Dish { ..curry(), hold_minutes: 180 } }

fn planned_for(by: TestClient, lunch: scenarios.Reply) -> Int {
  planned = by.get(lunch_path(lunch)).int_at("pans.0.planned_portions")
  expect by.get(pan_path(lunch)).int_at("planned_portions") == planned
  planned
}

test "the plan follows the latest history and headcounts, however early it was made"
    with scenarios {
  with_server(() => {
    olga = owner()
    set_usual(olga, 200)
    menu = [add_dish(olga, lasting_curry())]
    (monday, tuesday) = (plan_lunch(olga, menu, 1h, expected: 100), plan_lunch(olga, menu, 25h))
    serve(olga, monday, 90)
    expect planned_for(olga, tuesday) == 180
    expect put_expected(olga, tuesday, 300).int_at("pans.0.planned_portions") == 270

    was = olga.get("{lunch_path(monday)}/report")
    expect put_actual(olga, monday, `{"actual_diners":150}`).status() == 200
    expect planned_for(olga, tuesday) == 180
    outcome = olga.get("{lunch_path(monday)}/report")
    expect turnout_in(outcome) == "100 150 false"
      and outcome.json_at("dishes") == was.json_at("dishes")
  })
}

test "the plan leaves out unusual lunches, for as long as they're marked so" with scenarios {
  with_server(() => {
    olga = owner()
    set_usual(olga, 200)
    menu = [add_dish(olga, lasting_curry())]
    (monday, tuesday) = (plan_lunch(olga, menu, 1h), plan_lunch(olga, menu, 25h, expected: 400))
    wednesday = plan_lunch(olga, menu, 49h, expected: 100)
    serve(olga, monday, 100)
    serve(olga, tuesday, 360)
    expect planned_for(olga, wednesday) == 70
    for (lunch, planned) in [(tuesday, 50), (monday, 60)] {
      expect put_actual(olga, lunch, `{"unusual":true}`).status() == 200
      expect planned_for(olga, wednesday) == planned
    }

    for lunch in [monday, tuesday] { expect put_actual(olga, lunch, `{}`).status() == 200 }
    expect planned_for(olga, wednesday) == 70
    kill()
    scenarios.start([])
    expect planned_for(olga, wednesday) == 70
  })
}

test "a lunch that's planned far ahead has the same history as the next" with scenarios {
  with_server(() => {
    olga = owner()
    set_usual(olga, 200)
    menu = [add_dish(olga, lasting_curry())]
    lunches = List.filled_by(23, at => plan_lunch(olga, menu, 1h + 3h * at))
    for at in 0..11 {
      serve(olga, lunches[at], if at == 0 { 220 } else { 120 })
    }

    for at in [11, 22] { expect planned_for(olga, lunches[at]) == 120 }
    expect put_actual(olga, lunches[10], `{"unusual":true}`).status() == 200
    for at in [11, 22] { expect planned_for(olga, lunches[at]) == 130 }
  })
}

test "an earlier lunch's actual figures reach a job within a minute" with scenarios {
  with_server(() => {
    olga = owner()
    set_usual(olga, 200)
    menu = [add_dish(olga, lasting_curry())]
    monday = plan_lunch(olga, menu, 1h)
    serve(olga, monday, 10)
    tuesday = plan_lunch(olga, menu, 10m)
    expect jobs_of(olga, tuesday) == "open 6"
    expect put_actual(olga, monday, each(`{"actual_diners":20}`, `{"unusual":true}`)).status()
      == 200
    wait(1m)
    expect jobs_of(olga, tuesday) == "open 24"
  })
}
