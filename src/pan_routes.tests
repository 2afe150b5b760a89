import tasks
import server/scenarios { Reply, TestClient, kill, move_clock, power_loss, start, wait }
import ./samples { curry }
import ./scenes {
  Shift, add_dish, cook_job, curry_pan, hire, log_in_as, new_person, open_shift, owner, plan_lunch,
  refusal, with_server,
}

test "a lunch is counted, corrected and reported" with scenarios {
  with_server(() => {
    olga = owner()
    lunch = plan_lunch(olga, [add_dish(olga, curry())], 0s, 1h)
    pan = "/pans/{lunch.text_at("pans.0.id")}"
    cook_job(olga, pan, 1)
    expect olga.post("{pan}/discards", `{"portions":2}`).int_at("available") == 22
    move_clock(20m)
    expect olga.post("{pan}/counts", `{"remaining":0}`).text_at("jobs.1.status") == "open"
    move_clock(10m)
    cook_job(olga, pan, 2)  // With half an hour left, this has shrunk to 12.

    // Closing ends the batch's time, though it could have sat out for longer.
    move_clock(30m)
    expect olga.get(pan).int_at("available") == 0 and olga.get(pan).int_at("expired") == 12
    expect olga.post("{pan}/counts", `{"remaining":0}`).text_at("error") == "expired_not_counted"
    expect olga.post("{pan}/counts", `{"remaining":0,"expired":9}`).status() == 200

    fix = `{"batch":2,"reason":"typo","tally":{"made":12,"served":9,"discarded":3,"remaining":0}}`
    expect olga.post("{pan}/corrections", fix.replace("9", "8")).status() == 400
    expect olga.post("{pan}/corrections", fix).int_at("corrections.0.before.discarded") == 9
    expect olga.get("/lunches/{lunch.text_at("id")}/report").json_at("dishes.0")
      == `{"dish":"Curry","minutes_out_of_stock":10,"minutes_on_counter":50,"wasted":5,`
        + `"made":36,"served":31,"discarded":5,"remaining":0,"corrections":1}`
  })
}

test "a correction keeps who made it and why, through later reports and a power failure"
    with scenarios {
  with_server(() => {
    max = hire("max", :manager)
    max_id =
      scenarios.anonymous().post("/login", `{"name":"max","password":"max password"}`).text_at("id")
    pan = curry_pan(max)
    cook_job(max, pan, 1)
    fix = `{"batch":1,"reason":"short","tally":{"made":20,"served":0,"discarded":0,"remaining":20}}`
    corrected = max.post("{pan}/corrections", fix)
    expect corrected.text_at("corrections.0.by") == max_id
    expect corrected.text_at("corrections.0.reason") == "short"

    expect max.post("{pan}/counts", `{"remaining":5}`).int_at("corrections.size") == 1
    expect max.post("{pan}/counts", `{"remaining":15}`).int_at("corrections.size") == 2
    power_loss()
    start([])
    expect max.get(pan).json_at("corrections.0") == corrected.json_at("corrections.0")
  })
}

test "a correction still names its author after they're removed" with scenarios {
  with_server(() => {
    sam_id = owner().post("/staff", new_person("sam", :server)).text_at("id")
    (sam, max) = (log_in_as("sam"), hire("max", :manager))
    shift = open_shift()
    shift.go_to(5)
    expect shift.count(sam, 10).status() == 200
    shift.go_to(6)
    expect shift.count(sam, 12).int_at("corrections.size") == 1
    fix = `{"batch":1,"reason":"short","tally":{"made":20,"served":8,"discarded":0,"remaining":12}}`
    expect max.post("{shift.pan}/corrections", fix).status() == 200
    expect max.delete("/staff/{sam_id}").status() == 204

    kill()
    start([])
    pan = max.get(shift.pan)
    expect pan.text_at("corrections.0.by") == sam_id
    expect pan.text_at("corrections.0.by_name") == "sam"
    expect pan.text_at("corrections.1.by_name") == "max"
  })
}

test "a count that's sent as its author is removed is refused, or names them" with scenarios {
  with_server(() => {
    olga = owner()
    sam_id = olga.post("/staff", new_person("sam", :server)).text_at("id")
    sam = log_in_as("sam")
    shift = open_shift()
    expect shift.count(sam, 10).status() == 200
    statuses = simulate(only: [], () => tasks.map_index(2, at => {
      reply = if at == 0 { olga.delete("/staff/{sam_id}") } else { shift.count(sam, 12) }
      reply.status()
    }))

    if statuses == [204, 200] {
      expect olga.get(shift.pan).text_at("corrections.0.by_name") == "sam"
    } else {
      expect statuses == [204, 401] and olga.get(shift.pan).int_at("corrections.size") == 0
    }
  })
}

test "a slow day shrinks the next day's first batch of that dish alone" with scenarios {
  with_server(() => {
    olga = owner()
    dishes = [add_dish(olga, curry()), add_dish(olga, dish.Dish { ..curry(), name: "Dal" })]
    pan = "/pans/{plan_lunch(olga, dishes, 0s).text_at("pans.0.id")}"
    tomorrow = plan_lunch(olga, dishes, 24h)
    cook_job(olga, pan, 1)
    move_clock(45m)
    expect olga.post("{pan}/counts", `{"remaining":0,"expired":16}`).status() == 200

    move_clock(23h + 5m)
    wait(5s)
    expect olga.get("/pans/{tomorrow.text_at("pans.0.id")}").int_at("jobs.0.portions") == 6
    expect olga.get("/pans/{tomorrow.text_at("pans.1.id")}").int_at("jobs.0.portions") == 24
  })
}

test "when two servers report the same expired batch, it's wasted once" with scenarios {
  with_server(() => {
    olga = owner()
    pan = curry_pan(olga)
    cook_job(olga, pan, 1)
    move_clock(45m)
    statuses = simulate(
      only: [],
      () => tasks.map_index(
        2,
        _ => olga.post("{pan}/counts", `{"remaining":0,"expired":4}`).status(),
      ),
    )
    expect statuses.sorted() == [200, 409]
    expect olga.get(pan).int_at("batches.0.tally.discarded") == 4
  })
}

fn spill_one(client: TestClient, pan: Str, key: Int) -> Reply {
  client.with_header("idempotency-key", "key-{key}").post("{pan}/discards", `{"portions":1}`)
}

test "whatever fails, an acknowledged report is kept and a retry isn't booked twice"
    with scenarios {
  with_server(() => {
    olga = owner()
    pan = curry_pan(olga)
    cook_job(olga, pan, 1)
    replies = simulate(() => tasks.map_index(3, key => spill_one(olga, pan, key)))
    expect olga.get(pan).int_at("batches.0.tally.discarded")
      >= replies.count(reply => reply.end is :status(200))

    for key in 0..3 { expect spill_one(olga, pan, key).status() == 200 }
    expect olga.get(pan).int_at("batches.0.tally.discarded") == 3
  })
}

test "all that's pulled is waste, even if the last count was too low" with scenarios {
  with_server(() => {
    sam = hire("sam", :server)
    pan = curry_pan(owner())
    cook_job(owner(), pan, 1)
    move_clock(40m)
    too_low = json.object().put("remaining", each(3, 0)).finish()
    expect sam.post("{pan}/counts", too_low).status() == 200

    move_clock(5m)
    pulled = sam.post("{pan}/counts", `{"remaining":0,"expired":5}`)
    expect pulled.status() == 200
    expect pulled.json_at("batches.0.tally")
      == `{"made":24,"served":19,"discarded":5,"remaining":0}`
    expect pulled.int_at("corrections.size") == 1
    expect pulled.int_at("corrections.0.after.served") == 19
  })
}

// At minute 31, six portions are left that expire at minute 45, beside a fresh tray of 24.
fn old_food_and_fresh_tray() -> Shift {
  shift = open_shift()
  shift.go_to(18)
  expect shift.count(shift.cy, 6).status() == 200
  shift.go_to(20)
  expect shift.cy.post("{shift.pan}/jobs/2/claim", "").int_at("portions") == 24
  shift.go_to(30)
  expect shift.cy.post("{shift.pan}/jobs/2/finish", `{}`).status() == 200
  shift.go_to(31)
  shift
}

test "dropping a fresh tray gives the old food no more time" with scenarios {
  with_server(() => {
    shift = old_food_and_fresh_tray()
    expect shift.cy.post("{shift.pan}/discards", `{"portions":24}`).status() == 200
    shift.go_to(50)
    expect shift.portions() == (0, 6)
  })
}

test "a discard that names a batch comes from that alone" with scenarios {
  with_server(() => {
    shift = old_food_and_fresh_tray()
    discards = "{shift.pan}/discards"
    expect refusal(shift.cy.post(discards, `{"portions":7,"batch":1}`)) == "409 more_than_available"
    expect refusal(shift.cy.post(discards, `{"portions":1,"batch":3}`)) == "404 no_such_batch"
    expect shift.cy.post(discards, `{"portions":6,"batch":1}`).status() == 200
    shift.go_to(50)
    expect shift.portions() == (24, 0)
  })
}

// Three portions were counted at minute 15, and Cy's job for 24 more is due at minute 25.
fn refill_on_the_way() -> Shift {
  shift = open_shift()
  shift.go_to(15)
  expect shift.count(shift.cy, 3).status() == 200
  expect shift.cy.post("{shift.pan}/jobs/2/claim", "").int_at("portions") == 24
  shift
}

test "a tray that's counted before its cook reports it isn't booked twice" with scenarios {
  with_server(() => {
    sam = hire("sam", :server)
    shift = refill_on_the_way()
    shift.go_to(26)
    batches = sam.get(shift.pan).json_at("batches")
    for remaining in [23, 27] {
      expect refusal(shift.count(sam, remaining)) == "409 finish_first"
    }

    expect sam.get(shift.pan).json_at("batches") == batches

    shift.go_to(27)
    expect shift.cy.post("{shift.pan}/jobs/2/finish", `{}`).status() == 200
    expect shift.count(sam, 23).int_at("available") == 23
    report = sam.get(shift.report)
    expect report.int_at("dishes.0.served") == 25 and report.int_at("dishes.0.corrections") == 0
  })
}

test "a count can be higher until a job is due, and no higher after that" with scenarios {
  with_server(() => {
    shift = refill_on_the_way()
    shift.go_to(24)
    expect shift.count(shift.cy, 5).int_at("available") == 5
    shift.go_to(26)
    expect shift.count(shift.cy, 5).int_at("available") == 5
    expect refusal(shift.count(shift.cy, 6)) == "409 finish_first"
  })
}

test "undoing a mistaken 0 gives back its minutes out of stock" with scenarios {
  with_server(() => {
    shift = open_shift()
    shift.go_to(5)
    expect shift.count(shift.cy, 0).status() == 200
    shift.go_to(10)
    tally = `{"made":24,"served":10,"discarded":0,"remaining":14}`
    undone = if each(true, false) {
      shift.count(shift.cy, 14)
    } else {
      owner().post("{shift.pan}/corrections", `{"batch":1,"reason":"slip","tally":` + tally + "}")
    }

    expect undone.status() == 200
    expect shift.cy.get(shift.report).json_at("dishes.0")
      == `{"dish":"Curry","minutes_out_of_stock":0,"minutes_on_counter":10,"wasted":0,`
        + `"made":24,"served":10,"discarded":0,"remaining":14,"corrections":1}`
  })
}

test "a person can send 300 writes at once, and then one a second" with scenarios {
  with_server(() => {
    sam = hire("sam", :server)
    shift = open_shift()
    statuses = tasks.map_index(400, key => {
      shift.count(sam.with_header("idempotency-key", "key-{key}"), 20).status()
    })

    expect statuses.count(it => it == 200) == 300 and statuses.count(it => it == 429) == 100
    refused = shift.count(log_in_as("sam"), 3)  // A new login is the same person.
    expect refused.status() == 429 and refused.header("retry-after") == "1"
    expect sam.get(shift.pan).int_at("available") == 20
    expect shift.count(shift.cy, 19).status() == 200

    wait(10s)
    for _ in 0..10 { expect shift.count(sam, 18).status() == 200 }
    expect shift.count(sam, 18).status() == 429
  })
}

test "every write to a pan or a job comes out of one allowance, which never passes 300"
    with scenarios {
  with_server(() => {
    max = hire("max", :manager)
    shift = open_shift()
    expect shift.count(max, 24).status() == 200
    wait(9m)
    fix = `{"batch":1,"reason":"typo","tally":{"made":9,"served":1,"discarded":0,"remaining":8}}`
    writes = [
      ("counts", `{"remaining":8}`),
      ("discards", `{"portions":1}`),
      ("corrections", fix),
      ("jobs/1/claim", ""),
      ("jobs/1/finish", `{}`),
      ("jobs/1/release", ""),
    ]

    statuses = tasks.map_index(306, at => {
      (path, body) = writes[at % 6]
      max.post("{shift.pan}/{path}", body).status()
    })

    expect statuses.count(it => it == 429) == 6
    for (path, body) in writes { expect max.post("{shift.pan}/{path}", body).status() == 429 }
    expect max.post("/dishes", json.encode(dish.Dish { ..curry(), name: "Dal" })).status() == 201
  })
}
