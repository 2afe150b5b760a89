import server/scenarios { kill, move_clock, wait }
import ./samples { curry }
import ./scenes {
  add_dish, cook_job, owner, path_of, plan_lunch, put_actual, put_expected, refusal, set_usual,
  with_server,
}
import ./dish { Dish }

test "lunches may touch but not overlap, and are listed latest first" with scenarios {
  with_server(() => {
    olga = owner()
    expect plan_lunch(olga, [], 3h).status() == 201
    for (opens_in, length) in [(2h, 2h), (4h, 2h), (1h, 9h), (4h, 1m)] {
      expect plan_lunch(olga, [], opens_in, length).text_at("error") == "overlap"
    }

    first = `{"opens_at":"2030-01-01T11:00:00Z","closes_at":"2030-01-01T12:00:00Z","dishes":[]}`
    expect olga.post("/lunches", first).status() == 201
    last = olga.post("/lunches", first.replace("T12", "T13").replace("T11", "T12"))
    page = olga.get("/lunches?limit=2")
    expect page.text_at("items.0.id") == last.text_at("id")
    expect olga.get("/lunches?from={page.text_at("next")}").int_at("items.size") == 1
    expect olga.post("/lunches", first.replace("T11", "T10").replace("T12", "T11")).status() == 201
  })
}

test "a lunch with odd hours or dishes saves nothing" with scenarios {
  with_server(() => {
    olga = owner()
    dish = add_dish(olga, curry())
    for (opens_in, length) in [
      (1h, 0s),
      (1h, -1m),
      (1h, 59s),
      (1h, 24h + 1s),
      (1h, 25h),
      (-3h, 2h),
    ] {
      expect plan_lunch(olga, [dish], opens_in, length).status() == 400
    }

    expect plan_lunch(olga, [dish, "soup"], 1h).text_at("error") == "no_such_dish"
    expect plan_lunch(olga, [dish, dish], 1h).text_at("error") == "dish_repeated"
    past_9999 =
      `{"opens_at":"9999-12-31T23:00:00Z","closes_at":"9999-12-31T23:00:00-02:00","dishes":[]}`
    expect olga.post("/lunches", past_9999).status() == 400
    expect olga.get("/lunches").int_at("items.size") == 0
  })
}

test "a dish that's never cooked is out for all of lunch, and the lunch can be canceled"
    with scenarios {
  with_server(() => {
    olga = owner()
    lunch = "/lunches/{plan_lunch(olga, [add_dish(olga, curry())], 1h).text_at("id")}"
    move_clock(5h)
    expect olga.get("{lunch}/report").int_at("dishes.0.minutes_out_of_stock") == 120
    expect olga.delete(lunch).status() == 204
    expect olga.get(lunch).status() == 404
  })
}

test "every view drops a batch as it expires, without waiting for the timer" with scenarios {
  with_server(() => {
    olga = owner()
    rice = add_dish(olga, Dish { ..curry(), name: "Rice" })
    planned = plan_lunch(olga, [add_dish(olga, curry())], 0s)
    (lunch, pan) = ("/lunches/{planned.text_at("id")}", "/pans/{planned.text_at("pans.0.id")}")
    cook_job(olga, pan, 1)

    // This change puts the timer off until half a minute after the batch expires.
    wait(44m + 30s)
    expect olga.post("{pan}/discards", `{"portions":1}`).int_at("available") == 23

    for (pause, available, expired) in [(29s, 23, 0), (1s, 0, 23)] {
      wait(pause)
      for (reply, at) in [(olga.get(pan), ""), (olga.get(lunch), "pans.0.")] {
        expect (reply.int_at("{at}available"), reply.int_at("{at}expired")) == (available, expired)
      }

      expect olga.get("{lunch}/report").int_at("wasted") == 1 + expired
    }

    extended = olga.post("{lunch}/pans", json.object().put("dish", rice).finish())
    expect extended.int_at("pans.0.available") == 0 and extended.int_at("pans.0.expired") == 23
  })
}

test "a canceled lunch takes its jobs with it, and frees its hours" with scenarios {
  with_server(() => {
    olga = owner()
    dish = add_dish(olga, curry())
    lunch = plan_lunch(olga, [dish], 0s)
    expect olga.delete("/lunches/{lunch.text_at("id")}").status() == 204
    expect olga.get("/stations/stove/jobs").int_at("jobs.size") == 0
    expect olga.get("/pans/{lunch.text_at("pans.0.id")}").status() == 404
    expect plan_lunch(olga, [dish], 0s).status() == 201
  })
}

test "a closed lunch adds up its dishes' waste, and takes no more dishes" with scenarios {
  with_server(() => {
    olga = owner()
    dishes = ["Curry", "Dal", "Rice"].map(name => add_dish(olga, Dish { ..curry(), name }))
    planned = plan_lunch(olga, dishes[..2], 0s)
    lunch = "/lunches/{planned.text_at("id")}"
    pans = [0, 1].map(at => "/pans/{planned.text_at("pans.{at}.id")}")
    for pan in pans { cook_job(olga, pan, 1) }

    move_clock(2h)
    expect olga.post("{pans[0]}/counts", `{"remaining":0,"expired":5}`).status() == 200
    expect olga.get("{lunch}/report").int_at("wasted") == 5 + 24
    late = olga.post("{lunch}/pans", json.object().put("dish", dishes[2]).finish())
    expect late.text_at("error") == "lunch_over"
  })
}

fn turnout_in(reply: scenarios.Reply, at: Str = "") -> Text {
  ["expected_diners", "actual_diners", "unusual"].map(name => reply.json_at("{at}{name}")).join(" ")
}

test "a lunch takes no headcount until there's a usual one, but can be unusual" with scenarios {
  with_server(() => {
    olga = owner()
    expect refusal(plan_lunch(olga, [], 1h, expected: 70)) == "409 no_usual_diners"
    expect olga.get("/lunches").int_at("items.size") == 0

    lunch = plan_lunch(olga, [], 1h)
    expect refusal(put_expected(olga, lunch, 70)) == "409 no_usual_diners"
    expect turnout_in(put_expected(olga, lunch, none)) == "null null false"
    move_clock(3h)
    expect refusal(put_actual(olga, lunch, `{"actual_diners":70}`)) == "409 no_usual_diners"
    expect turnout_in(put_actual(olga, lunch, `{"unusual":true}`)) == "null null true"
  })
}

test "the expected headcount is set until closing, and the actual one from then on" with scenarios {
  with_server(() => {
    olga = owner()
    set_usual(olga, 200)
    lunch = plan_lunch(olga, [], 0s, expected: 70)
    move_clock(119m)
    expect refusal(put_actual(olga, lunch, `{"actual_diners":150}`)) == "409 lunch_not_over"
    expect turnout_in(put_expected(olga, lunch, none)) == "null null false"
    expect turnout_in(put_expected(olga, lunch, 100)) == "100 null false"

    move_clock(1m)
    expect refusal(put_expected(olga, lunch, 150)) == "409 lunch_over"
    expect turnout_in(put_actual(olga, lunch, `{"actual_diners":150}`)) == "100 150 false"
    expect turnout_in(put_actual(olga, lunch, `{"unusual":true}`)) == "100 null true"
    expect turnout_in(put_actual(olga, lunch, `{}`)) == "100 null false"

    expect olga.delete(path_of(lunch)).status() == 204
    expect put_expected(olga, lunch, 150).status() == 404
    expect put_actual(olga, lunch, `{"actual_diners":150}`).status() == 404
  })
}

test "a lunch's headcounts are from 1 to 100,000" with scenarios {
  with_server(() => {
    olga = owner()
    set_usual(olga, 200)
    lunch = plan_lunch(olga, [], 0s, expected: 100_000)
    odd = each(0, 100_001)
    expect plan_lunch(olga, [], 24h, expected: odd).status() == 400
    expect put_expected(olga, lunch, odd).status() == 400
    move_clock(2h)
    expect put_actual(olga, lunch, json.object().put("actual_diners", odd).finish()).status() == 400
  })
}

test "a lunch, its line in the list and its report show its headcounts, also after a restart"
    with scenarios {
  with_server(() => {
    olga = owner()
    set_usual(olga, 200)
    lunch = plan_lunch(olga, [add_dish(olga, curry())], 0s, expected: 100)
    move_clock(2h)
    changed = put_actual(olga, lunch, `{"actual_diners":150,"unusual":true}`)

    kill()
    scenarios.start([])
    expect turnout_in(changed) == "100 150 true" and olga.get(path_of(lunch)).body == changed.body
    expect turnout_in(olga.get("/lunches"), "items.0.") == "100 150 true"
    expect turnout_in(olga.get("{path_of(lunch)}/report")) == "100 150 true"
  })
}
