import sim
import tasks
import server/scenarios { Reply, TestClient, kill, move_clock, power_loss, start, wait }
import ./dish { Dish }
import ./samples { curry, large_curry }
import ./scenes {
  Shift, add_dish, begin_shift, cook_job, curry_pan, hire, jobs_in, log_in_as, lunch_path,
  new_person, open_shift, owner, pan_path, plan_lunch, put_expected, put_stopped, refusal,
  set_usual, with_server,
}

test "a lunch is counted, corrected and reported" with scenarios {
  with_server(() => {
    olga = owner()
    lunch = plan_lunch(olga, [add_dish(olga, curry())], 0s, 1h)
    pan = pan_path(lunch)
    cook_job(olga, pan, 1)
    expect olga.post("{pan}/discards", `{"portions":2}`).int_at("available") == 22
    move_clock(20m)
    expect olga.post("{pan}/counts", `{"remaining":0}`).text_at("jobs.1.status") == "open"
    move_clock(10m)
    cook_job(olga, pan, 2)  // With half an hour left, this has shrunk to 12.

    // Closing ends the batch's time, though it could have sat out for longer.
    move_clock(30m)
    expect olga.get(pan).int_at("available") == 0 and olga.get(pan).int_at("expired") == 12
    expect olga.post("{pan}/counts", `{"remaining":0}`).text_at("error") == "expired_not_counted"
    expect olga.post("{pan}/counts", `{"remaining":0,"expired":9}`).status() == 200

    fix = `{"batch":2,"reason":"typo","tally":{"made":12,"served":9,"discarded":3,"remaining":0}}`
    expect olga.post("{pan}/corrections", fix.replace("9", "8")).status() == 400
    expect olga.post("{pan}/corrections", fix).int_at("corrections.0.before.discarded") == 9
    expect olga.get("{lunch_path(lunch)}/report").json_at("dishes.0")
      == `{"dish":"Curry","minutes_out_of_stock":10,"minutes_on_counter":50,"wasted":5,`
        + `"made":36,"served":31,"discarded":5,"remaining":0,"corrections":1}`
  })
}

test "a correction keeps who made it and why, through later reports and a power failure"
    with scenarios {
  with_server(() => {
    max = hire("max", :manager)
    max_id =
      scenarios.anonymous().post("/login", `{"name":"max","password":"max password"}`).text_at("id")
    pan = curry_pan(max)
    cook_job(max, pan, 1)
    fix = `{"batch":1,"reason":"short","tally":{"made":20,"served":0,"discarded":0,"remaining":20}}`
    corrected = max.post("{pan}/corrections", fix)
    expect corrected.text_at("corrections.0.by") == max_id
    expect corrected.text_at("corrections.0.reason") == "short"

    expect max.post("{pan}/counts", `{"remaining":5}`).int_at("corrections.size") == 1
    expect max.post("{pan}/counts", `{"remaining":15}`).int_at("corrections.size") == 2
    power_loss()
    start([])
    expect max.get(pan).json_at("corrections.0") == corrected.json_at("corrections.0")
  })
}

test "a correction still names its author after they're removed" with scenarios {
  with_server(() => {
    sam_id = owner().post("/staff", new_person("sam", :server)).text_at("id")
    (sam, max) = (log_in_as("sam"), hire("max", :manager))
    shift = open_shift()
    shift.go_to(5)
    expect shift.count(sam, 10).status() == 200
    shift.go_to(6)
    expect shift.count(sam, 12).int_at("corrections.size") == 1
    fix = `{"batch":1,"reason":"short","tally":{"made":20,"served":8,"discarded":0,"remaining":12}}`
    expect max.post("{shift.pan}/corrections", fix).status() == 200
    expect max.delete("/staff/{sam_id}").status() == 204

    kill()
    start([])
    pan = max.get(shift.pan)
    expect pan.text_at("corrections.0.by") == sam_id
    expect pan.text_at("corrections.0.by_name") == "sam"
    expect pan.text_at("corrections.1.by_name") == "max"
  })
}

test "a count that's sent as its author is removed is refused, or names them" with scenarios {
  with_server(() => {
    olga = owner()
    sam_id = olga.post("/staff", new_person("sam", :server)).text_at("id")
    sam = log_in_as("sam")
    shift = open_shift()
    expect shift.count(sam, 10).status() == 200
    statuses = simulate(only: [], () => tasks.map_index(2, at => {
      reply = if at == 0 { olga.delete("/staff/{sam_id}") } else { shift.count(sam, 12) }
      reply.status()
    }))

    if statuses == [204, 200] {
      expect olga.get(shift.pan).text_at("corrections.0.by_name") == "sam"
    } else {
      expect statuses == [204, 401] and olga.get(shift.pan).int_at("corrections.size") == 0
    }
  })
}

test "a slow day shrinks the next day's first batch of that dish alone" with scenarios {
  with_server(() => {
    olga = owner()
    dishes = [add_dish(olga, curry()), add_dish(olga, Dish { ..curry(), name: "Dal" })]
    pan = pan_path(plan_lunch(olga, dishes, 0s))
    tomorrow = plan_lunch(olga, dishes, 24h)
    cook_job(olga, pan, 1)
    move_clock(45m)
    expect olga.post("{pan}/counts", `{"remaining":0,"expired":16}`).status() == 200

    move_clock(23h + 5m)
    wait(5s)
    expect olga.get(pan_path(tomorrow)).int_at("jobs.0.portions") == 6
    expect olga.get(pan_path(tomorrow, 1)).int_at("jobs.0.portions") == 24
  })
}

test "when two servers report the same expired batch, it's wasted once" with scenarios {
  with_server(() => {
    olga = owner()
    pan = curry_pan(olga)
    cook_job(olga, pan, 1)
    move_clock(45m)
    statuses = simulate(
      only: [],
      () => tasks.map_index(
        2,
        _ => olga.post("{pan}/counts", `{"remaining":0,"expired":4}`).status(),
      ),
    )
    expect statuses.sorted() == [200, 409]
    expect olga.get(pan).int_at("batches.0.tally.discarded") == 4
  })
}

fn spill_one(client: TestClient, pan: Str, key: Int) -> Reply {
  client.with_header("idempotency-key", "key-{key}").post("{pan}/discards", `{"portions":1}`)
}

test "whatever fails, an acknowledged report is kept and a retry isn't booked twice"
    with scenarios {
  with_server(() => {
    olga = owner()
    pan = curry_pan(olga)
    cook_job(olga, pan, 1)
    replies = simulate(() => tasks.map_index(3, key => spill_one(olga, pan, key)))
    expect olga.get(pan).int_at("batches.0.tally.discarded")
      >= replies.count(reply => reply.end is :status(200))

    for key in 0..3 { expect spill_one(olga, pan, key).status() == 200 }
    expect olga.get(pan).int_at("batches.0.tally.discarded") == 3
  })
}

test "all that's pulled is waste, even if the last count was too low" with scenarios {
  with_server(() => {
    sam = hire("sam", :server)
    pan = curry_pan(owner())
    cook_job(owner(), pan, 1)
    move_clock(40m)
    too_low = json.object().put("remaining", each(3, 0)).finish()
    expect sam.post("{pan}/counts", too_low).status() == 200

    move_clock(5m)
    pulled = sam.post("{pan}/counts", `{"remaining":0,"expired":5}`)
    expect pulled.status() == 200
    expect pulled.json_at("batches.0.tally")
      == `{"made":24,"served":19,"discarded":5,"remaining":0}`
    expect pulled.int_at("corrections.size") == 1
    expect pulled.int_at("corrections.0.after.served") == 19
  })
}

test "dropping a fresh tray gives the old food no more time" with scenarios {
  with_server(() => {
    shift = open_shift()
    shift.count_at(18, 0, 6)
    shift.cook_refill(claimed_at: 20)
    shift.go_to(31)
    discards = "{shift.pan}/discards"
    expect refusal(shift.cy.post(discards, `{"portions":24}`)) == "409 which_batch"
    expect shift.cy.post(discards, `{"portions":24,"batch":2}`).status() == 200
    shift.go_to(50)
    expect shift.portions() == (0, 6)
  })
}

test "a discard that names a batch comes from that alone" with scenarios {
  with_server(() => {
    shift = open_shift()
    shift.count_at(18, 0, 6)
    shift.cook_refill(claimed_at: 20)
    shift.go_to(31)
    discards = "{shift.pan}/discards"
    expect refusal(shift.cy.post(discards, `{"portions":7,"batch":1}`)) == "409 more_than_available"
    expect refusal(shift.cy.post(discards, `{"portions":1,"batch":3}`)) == "404 no_such_batch"
    expect shift.cy.post(discards, `{"portions":6,"batch":1}`).status() == 200
    shift.go_to(50)
    expect shift.portions() == (24, 0)
  })
}

test "a tray that's counted before its cook reports it isn't booked twice" with scenarios {
  with_server(() => {
    sam = hire("sam", :server)
    shift = open_shift()
    shift.count_at(15, 0, 3)
    shift.claim_refill()
    shift.go_to(26)
    batches = sam.get(shift.pan).json_at("batches")
    for remaining in [23, 27] {
      expect refusal(shift.count(sam, remaining)) == "409 finish_first"
    }

    expect sam.get(shift.pan).json_at("batches") == batches

    shift.go_to(27)
    shift.finish_refill()
    expect shift.count(sam, 23).int_at("available") == 23
    report = sam.get(shift.report)
    expect report.int_at("dishes.0.served") == 25 and report.int_at("dishes.0.corrections") == 0
  })
}

test "a count can be higher until a job is due, and no higher after that" with scenarios {
  with_server(() => {
    shift = open_shift()
    shift.count_at(15, 0, 3)
    shift.claim_refill()
    shift.go_to(24)
    expect shift.count(shift.cy, 5).int_at("available") == 5
    shift.go_to(26)
    expect shift.count(shift.cy, 5).int_at("available") == 5
    expect refusal(shift.count(shift.cy, 6)) == "409 finish_first"
  })
}

test "undoing a mistaken 0 gives back its minutes out of stock" with scenarios {
  with_server(() => {
    shift = open_shift()
    shift.go_to(5)
    expect shift.count(shift.cy, 0).status() == 200
    shift.go_to(10)
    tally = `{"made":24,"served":10,"discarded":0,"remaining":14}`
    undone = if each(true, false) {
      shift.count(shift.cy, 14)
    } else {
      owner().post("{shift.pan}/corrections", `{"batch":1,"reason":"slip","tally":` + tally + "}")
    }

    expect undone.status() == 200
    expect shift.cy.get(shift.report).json_at("dishes.0")
      == `{"dish":"Curry","minutes_out_of_stock":0,"minutes_on_counter":10,"wasted":0,`
        + `"made":24,"served":10,"discarded":0,"remaining":14,"corrections":1}`
  })
}

test "a person can send 300 writes at once, and then one a second" with scenarios {
  with_server(() => {
    sam = hire("sam", :server)
    shift = open_shift()
    statuses = tasks.map_index(400, key => {
      shift.count(sam.with_header("idempotency-key", "key-{key}"), 20).status()
    })

    expect statuses.count(it => it == 200) == 300 and statuses.count(it => it == 429) == 100
    refused = shift.count(log_in_as("sam"), 3)  // A new login is the same person.
    expect refused.status() == 429 and refused.header("retry-after") == "1"
    expect sam.get(shift.pan).int_at("available") == 20
    expect shift.count(shift.cy, 19).status() == 200

    wait(10s)
    for _ in 0..10 { expect shift.count(sam, 18).status() == 200 }
    expect shift.count(sam, 18).status() == 429
  })
}

test "every write to a pan or a job comes out of one allowance, which never passes 300"
    with scenarios {
  with_server(() => {
    max = hire("max", :manager)
    shift = open_shift()
    expect shift.count(max, 24).status() == 200
    wait(9m)
    fix = `{"batch":1,"reason":"typo","tally":{"made":9,"served":1,"discarded":0,"remaining":8}}`
    writes = [
      ("counts", `{"remaining":8}`),
      ("discards", `{"portions":1}`),
      ("corrections", fix),
      ("jobs/1/claim", ""),
      ("jobs/1/finish", `{}`),
      ("jobs/1/release", ""),
    ]

    statuses = tasks.map_index(306, at => {
      (path, body) = writes[at % 6]
      max.post("{shift.pan}/{path}", body).status()
    })

    expect statuses.count(it => it == 429) == 6
    for (path, body) in writes { expect max.post("{shift.pan}/{path}", body).status() == 429 }
    expect put_stopped(max, shift.pan, true).status() == 429
    expect max.get(shift.pan).json_at("stopped") == "false"
    expect max.post("/dishes", json.encode(Dish { ..curry(), name: "Dal" })).status() == 201
  })
}

fn board_size(by: TestClient) -> Int { by.get("/stations/stove/jobs").int_at("jobs.size") }

// As in "true: withdrawn 24".
fn stop_and_jobs(pan: Reply) -> Text { "{pan.json_at("stopped")}: {jobs_in(pan)}" }

test "stopping a pan takes its job off the board, and outlasts a restart" with scenarios {
  with_server(() => {
    (max, cy) = (hire("max", :manager), hire("cy", :cook))
    pan = curry_pan(max, opens_in: 10m)
    expect stop_and_jobs(cy.get(pan)) == "false: open 24"
    stopped = put_stopped(max, pan, true)
    expect stopped.status() == 200 and stop_and_jobs(stopped) == "true: withdrawn 24"
    expect board_size(cy) == 0
    expect refusal(cy.post("{pan}/jobs/1/claim", "")) == "409 job_withdrawn"

    power_loss()
    move_clock(40m)
    start([])
    wait(2m)
    expect stop_and_jobs(cy.get(pan)) == "true: withdrawn 24"
    expect refusal(cy.post("{pan}/jobs/2/claim", "")) == "404 no_such_job"
  })
}

test "resuming a pan offers a new job at once, and either value can be sent twice" with scenarios {
  with_server(() => {
    olga = owner()
    pan = curry_pan(olga, opens_in: 10m)
    for _ in 0..2 {
      expect stop_and_jobs(put_stopped(olga, pan, true)) == "true: withdrawn 24"
    }

    wait(5m)
    for _ in 0..2 {
      expect stop_and_jobs(put_stopped(olga, pan, false)) == "false: withdrawn 24, open 24"
      expect board_size(olga) == 1
    }
  })
}

test "a stopped pan is served until it's empty, and is then out of stock" with scenarios {
  with_server(() => {
    olga = owner()
    shift = open_shift()
    shift.go_to(5)
    was = olga.get(shift.pan)
    stopped = put_stopped(olga, shift.pan, true)
    expect stopped.int_at("available") == 24 and stopped.int_at("planned_portions") == 120
    expect stopped.body == was.body.replace(`"stopped":false`, `"stopped":true`)
    expect stopped.body == olga.get(shift.pan).body

    wait(7m)
    expect jobs_in(olga.get(shift.pan)) == "done 24"
    shift.go_to(24)
    expect jobs_in(shift.count(shift.cy, 0)) == "done 24"
    shift.go_to(120)
    expect olga.get(shift.report).json_at("dishes.0")
      == `{"dish":"Curry","minutes_out_of_stock":96,"minutes_on_counter":24,"wasted":0,`
        + `"made":24,"served":24,"discarded":0,"remaining":0,"corrections":0}`
  })
}

test "a pan that's stopped days ahead stays so through a new headcount and a revised dish"
    with scenarios {
  with_server(() => {
    olga = owner()
    set_usual(olga, 200)
    dish_id = add_dish(olga, large_curry())
    lunch = plan_lunch(olga, [dish_id], 24h + 10m)
    pan = pan_path(lunch)
    expect put_stopped(olga, pan, true).status() == 200

    move_clock(24h)
    expect put_expected(olga, lunch, 400).status() == 200
    revised = json.encode(Dish { ..large_curry(), hold_minutes: 30 })
    expect olga.put("/dishes/{dish_id}", revised).status() == 200
    expect stop_and_jobs(olga.get(pan)) == "true: "
    expect olga.get(pan).int_at("planned_portions") == 240
    expect stop_and_jobs(put_stopped(olga, pan, false)) == "false: open 48"
  })
}

// Each pan's `stopped` as its lunch shows it, and its jobs.
fn stops_and_jobs(by: TestClient, lunch: Reply) -> List<Text> {
  shown = by.get(lunch_path(lunch))
  List.filled_by(shown.int_at("pans.size"), at => {
    pan = by.get(pan_path(shown, at))
    "{pan.text_at("dish")} {shown.json_at("pans.{at}.stopped")}: {jobs_in(pan)}"
  })
}

test "stopping a pan stops no other dish, nor that dish at another lunch" with scenarios {
  with_server(() => {
    olga = owner()
    menu = ["Curry", "Rice"].map(name => add_dish(olga, Dish { ..large_curry(), name }))
    (monday, tuesday) = (plan_lunch(olga, menu, 1h), plan_lunch(olga, menu, 25h))
    expect put_stopped(olga, pan_path(monday), true).status() == 200
    wait(50m)
    expect stops_and_jobs(olga, monday) == ["Curry true: ", "Rice false: open 24"]
    move_clock(24h)
    wait(5s)
    expect stops_and_jobs(olga, tuesday) == ["Curry false: open 24", "Rice false: open 24"]
  })
}

test "a pan is stopped only by a manager who says true or false, before closing" with scenarios {
  with_server(() => {
    (max, cy, sam) = (hire("max", :manager), hire("cy", :cook), hire("sam", :server))
    pan = curry_pan(max)
    for by in [cy, sam] { expect put_stopped(by, pan, true).status() == 403 }
    for body in [`{}`, `{"stopped":null}`, `{"stopped":"yes"}`] {
      expect max.put("{pan}/stopped", body).status() == 400
    }

    expect put_stopped(max, "/pans/nothing", true).status() == 404
    expect max.get(pan).json_at("stopped") == "false"

    move_clock(119m)
    stopped = each(true, false)
    expect put_stopped(max, pan, stopped).status() == 200
    move_clock(1m)
    for sent in [false, true] {
      expect refusal(put_stopped(max, pan, sent)) == "409 lunch_over"
      expect max.get(pan).json_at("stopped") == "{stopped}"
    }
  })
}

test "a job that's cooking when its pan is stopped stays until it ends, and none follows it"
    with scenarios {
  with_server(() => {
    shift = begin_shift()
    expect stop_and_jobs(put_stopped(owner(), shift.pan, true)) == "true: cooking 24"
    expect board_size(shift.cy) == 1
    shift.go_to(0)
    (step, ended, available) = each(("finish", "done", 24), ("release", "released", 0))
    expect shift.cy.post("{shift.pan}/jobs/1/{step}", `{}`).status() == 200
    wait(30m)
    expect stop_and_jobs(shift.cy.get(shift.pan)) == "true: {ended} 24"
    expect shift.portions() == (available, 0) and board_size(shift.cy) == 0
  })
}

test "a job that's claimed as its pan is stopped is either cooked or withdrawn" with scenarios {
  with_server(() => {
    (olga, cy) = (owner(), hire("cy", :cook))
    pan = curry_pan(olga)
    replies = simulate(only: [], () => tasks.map_index(3, who => match who {
      0 => put_stopped(olga, pan, true)
      1 => cy.post("{pan}/jobs/1/claim", "")
      else => cy.post("{pan}/counts", `{"remaining":0}`)
    }))

    expect replies[0].status() == 200 and replies[2].status() == 200
    if replies[1].status() == 200 {
      expect stop_and_jobs(cy.get(pan)) == "true: cooking 24"
    } else {
      expect refusal(replies[1]) == "409 job_withdrawn"
      expect stop_and_jobs(cy.get(pan)) == "true: withdrawn 24"
    }
  })
}

// At minute 35, a manager says that 14 of the 20 portions are in the tray that expires at 45.
fn corrected_trays() -> Shift {
  shift = open_shift()
  shift.cook_refill(claimed_at: 12)
  shift.count_at(35, 0, 20)
  for fix in [
    `{"batch":1,"reason":"mixed","tally":{"made":24,"served":10,"discarded":0,"remaining":14}}`,
    `{"batch":2,"reason":"mixed","tally":{"made":24,"served":18,"discarded":0,"remaining":6}}`,
  ] {
    expect owner().post("{shift.pan}/corrections", fix).status() == 200
  }

  shift
}

test "a recount doesn't make old food look fresh" with scenarios {
  with_server(() => {
    shift = corrected_trays()
    shift.count_at(36, 0, 2)
    shift.count_at(36, 10, 20)
    shift.go_to(50)
    expect shift.portions() == (6, 14)
    expect shift.cy.get(shift.pan).int_at("corrections.size") == 4
  })
}

test "a recount undoes its run's counts, minutes later and after a restart" with scenarios {
  with_server(() => {
    shift = corrected_trays()
    slips: List<Int> = if each(true, false) { [38] } else { [2, 38] }
    for at, slip in slips { shift.count_at(36 + at, 0, slip) }
    if each(true, false) {
      kill()
      start([])
    }

    shift.count_at(40, 0, 17)
    shift.go_to(50)
    expect shift.portions() == (6, 11)
  })
}

test "a discard that could be from either tray has to name its batch" with scenarios {
  with_server(() => {
    shift = open_shift()
    shift.cook_refill(claimed_at: 20)
    (cy, discards) = (shift.cy, "{shift.pan}/discards")
    shift.count_at(40, 0, 44)
    counted = cy.get(shift.pan)
    expect refusal(cy.post(discards, `{"portions":45}`)) == "409 more_than_available"
    unnamed = cy.post(discards, `{"portions":20}`)
    expect unnamed.status() == 409 and unnamed.text_at("error") == "which_batch"
    expect unnamed.text_at("message").contains("`batch`")
    expect cy.get(shift.pan).body == counted.body

    expect cy.post(discards, `{"portions":20,"batch":1}`).status() == 200
    shift.go_to(46)
    expect cy.post("{shift.pan}/counts", `{"remaining":22,"expired":0}`).int_at("available") == 22
    report = cy.get(shift.report)
    expect report.int_at("dishes.0.served") == 6 and report.int_at("dishes.0.wasted") == 20
  })
}

test "a discard needs no batch if it takes all the good food, or one batch has it all"
    with scenarios {
  with_server(() => {
    shift = open_shift()
    shift.cook_refill(claimed_at: 20)
    (counted, minute, portions, left, from_second) =
      each((44, 40, 44, (0, 0), 24), (44, 45, 5, (19, 20), 5), (24, 40, 5, (19, 0), 5))
    shift.count_at(40, 0, counted)
    shift.go_to(minute, 1)
    sent = json.object().put("portions", portions).finish()
    expect shift.cy.post("{shift.pan}/discards", sent).int_at("batches.1.tally.discarded")
      == from_second
    expect shift.portions() == left
  })
}

// The same lunch on the next day, planned after this one has closed.
fn Shift.tomorrow(self) -> Reply {
  @go_to(121)
  olga = owner()
  plan_lunch(olga, [olga.get("/dishes").text_at("items.0.id")], 24h - 121m)
}

test "a late report doesn't swell the next day's plan" with scenarios {
  with_server(() => {
    shift = open_shift()
    shift.go_to(14)
    shift.claim_refill()
    shift.count_at(24, 0, 0)
    shift.go_to(43, 50)
    shift.finish_refill(`{"ready_minutes_ago":19}`)
    shift.count_at(44, 0, 4)
    shift.count_at(48, 0, 0)
    expect shift.minutes_out() == 20
    expect shift.tomorrow().int_at("pans.0.planned_portions") == 121
  })
}

test "a late report sets the pace only from the last count" with scenarios {
  with_server(() => {
    shift = open_shift()
    shift.go_to(14)
    shift.claim_refill()
    shift.count_at(24, 0, 0)
    shift.count_at(33, 0, 0)
    shift.go_to(43)
    shift.finish_refill(`{"ready_minutes_ago":19}`)
    expect shift.count(shift.cy, 14).status() == 200
    shift.count_at(48, 0, 9)
    expect shift.minutes_out() == 19
    expect shift.tomorrow().int_at("pans.0.planned_portions") == 120
  })
}

test "a count that's put right in ten seconds doesn't swell the next day's plan" with scenarios {
  sim.set_max_delay(0ms)  // The first two counts have to be a full 60 seconds apart.
  with_server(() => {
    shift = open_shift()
    (first, corrections) = each((3, 0), (23, 1))
    shift.count_at(20, 0, 4)
    shift.count_at(21, 0, first)
    shift.count_at(21, 10, 3)
    expect shift.cy.get(shift.pan).int_at("corrections.size") == corrections
    expect shift.tomorrow().int_at("pans.0.planned_portions") == 119
  })
}

test "a count that's put right in ten seconds doesn't put off the next day's refill"
    with scenarios {
  with_server(() => {
    shift = open_shift()
    shift.cook_refill(claimed_at: 12)
    shift.count_at(40, 0, 8)
    shift.count_at(44, 0, each(4, 44))
    shift.count_at(44, 10, 4)

    pan = pan_path(shift.tomorrow())
    shift.go_to(1_440)
    cook_job(owner(), pan, 1)
    wait(12m)
    expect jobs_in(owner().get(pan)) == "done 24, open 24"
  })
}

test "a count that's put right within a minute erases no minutes out" with scenarios {
  with_server(() => {
    shift = open_shift()
    shift.count_at(10, 0, 0)
    shift.count_at(40, 0, 5)
    if each(false, true) {
      kill()
      start([])
    }

    shift.count_at(40, 59, 0)
    shift.go_to(41)
    expect shift.minutes_out() == 31
  })
}
