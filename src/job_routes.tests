import json
import tasks
import server/scenarios { kill, move_clock, wait }
import ./dish { Dish }
import ./samples { curry }
import ./scenes {
  add_dish, begin_shift, curry_pan, hire, jobs_in, moment_at, open_shift, owner, pan_path,
  plan_lunch, refusal, scene_time, with_server,
}

test "a job appears by itself at its station, and is gone after closing" with scenarios {
  with_server(() => {
    olga = owner()
    _ = curry_pan(olga, opens_in: 20m)
    expect olga.get("/stations/stove/jobs").int_at("jobs.size") == 0
    wait(7m)
    expect olga.get("/stations/stove/jobs").int_at("jobs.0.portions") == 24
    expect olga.get("/stations/grill/jobs").int_at("jobs.size") == 0

    kill()
    move_clock(3h)
    scenarios.start([])
    wait(5s)
    expect olga.get("/stations/stove/jobs").int_at("jobs.size") == 0
  })
}

test "a station lists its open and cooking jobs, oldest first" with scenarios {
  with_server(() => {
    olga = owner()
    dishes = [add_dish(olga, curry()), add_dish(olga, Dish { ..curry(), name: "Dal" })]
    lunch = plan_lunch(olga, dishes, 0s)
    for at in each([0, 1], [1, 0]) {
      wait(1m)
      pan = pan_path(lunch, at)
      expect olga.post("{pan}/jobs/1/claim", "").status() == 200
      expect olga.post("{pan}/jobs/1/release", "").status() == 200

      board = olga.get("/stations/stove/jobs")
      expect board.int_at("jobs.size") == 2 and board.int_at("jobs.1.number") == 2
      expect "/pans/{board.text_at("jobs.1.pan")}" == pan
    }
  })
}

test "when cooks claim a job together, only one gets it" with scenarios {
  with_server(() => {
    pan = curry_pan(owner())
    cooks = [hire("cy", :cook), hire("di", :cook), hire("ed", :cook)]
    statuses = simulate(
      only: [],
      () => tasks.map_index(3, i => cooks[i].post("{pan}/jobs/1/claim", "").status()),
    )
    expect statuses.sorted() == [200, 409, 409]
    expect cooks[0].get("/stations/stove/jobs").int_at("jobs.size") == 1
  })
}

test "a manager can release an absent cook's job, so that another makes it" with scenarios {
  with_server(() => {
    (max, cy, di) = (hire("max", :manager), hire("cy", :cook), hire("di", :cook))
    pan = curry_pan(max)
    expect cy.post("{pan}/jobs/1/claim", "").text_at("status") == "cooking"
    expect di.post("{pan}/jobs/1/release", "").text_at("error") == "not_your_job"
    expect max.post("{pan}/jobs/1/release", "").text_at("status") == "released"
    expect di.post("{pan}/jobs/2/claim", "").status() == 200
    expect di.post("{pan}/jobs/2/finish", `{"portions":22}`).text_at("status") == "done"

    lunch = "/lunches/{max.get("/lunches").text_at("items.0.id")}"
    expect max.get(lunch).int_at("pans.0.available") == 22
    expect max.delete(lunch).text_at("error") == "lunch_started"
  })
}

test "a batch that's reported late keeps for its holding time from when it was ready"
    with scenarios {
  with_server(() => {
    shift = begin_shift()
    (cy, finish) = (shift.cy, "{shift.pan}/jobs/1/finish")
    shift.go_to(20)
    for ago in [1_441, Int.max_value()] {
      expect refusal(cy.post(finish, json.object().put("ready_minutes_ago", ago).finish()))
        == "400 bad_request"
    }

    expect cy.post(finish, `{"ready_minutes_ago":-1}`).status() == 400
    expect cy.post(finish, `{"ready_minutes_ago":1.5}`).status() == 400
    expect cy.get(shift.pan).text_at("jobs.0.status") == "cooking"

    expect cy.post(finish, `{"ready_minutes_ago":20}`).status() == 200
    ready_at = moment_at(cy.get(shift.pan), "batches.0.ready_at")
    expect shift.opens_at <= ready_at <= scene_time() - 20m  // Requests take a few milliseconds.
    expect moment_at(cy.get(shift.pan), "batches.0.expires_at") == ready_at + 45m
    expect shift.minutes_out() == 20
  })
}

test "a batch that's reported after its holding time arrives expired" with scenarios {
  with_server(() => {
    shift = begin_shift(Dish { ..curry(), hold_minutes: 15 })
    shift.go_to(20)
    made = `{"portions":24,"ready_minutes_ago":20}`
    expect shift.cy.post("{shift.pan}/jobs/1/finish", made).status() == 200
    expect shift.portions() == (0, 24)
  })
}

test "any cook can end a job from five minutes after it's due" with scenarios {
  with_server(() => {
    (di, sam) = (hire("di", :cook), hire("sam", :server))
    shift = open_shift()
    job = "{shift.pan}/jobs/2"
    shift.go_to(10)
    wait(1s)  // Job 1 was finished a moment after opening, so the next is wanted a moment late.
    cy_id = shift.cy.post("{job}/claim", "").text_at("cook")
    shift.go_to(24)
    expect refusal(di.post("{job}/release", "")) == "403 not_your_job"
    not_yet = di.get(shift.pan)

    shift.go_to(25)
    wait(2s)
    emptied = shift.count(sam, 0)
    expect emptied.int_at("cooking") == 24 and emptied.int_at("jobs.size") == 2
    step = each("release", "finish")
    expect sam.post("{job}/{step}", `{}`).status() == 403
    expect di.post("{job}/{step}", `{}`).status() == 200

    ended = di.get(shift.pan)
    expect [not_yet, emptied, ended].map(pan => pan.json_at("jobs.1.overdue")).join(" ")
      == "false true false"
    expect ended.text_at("jobs.1.cook") == cy_id and ended.int_at("cooking") == 0
    if step == "release" {
      expect ended.text_at("jobs.2.status") == "open"
    } else {
      expect ended.int_at("available") == 24
    }
  })
}

test "a station's list shows a job that becomes overdue after the pan's last change"
    with scenarios {
  with_server(() => {
    shift = open_shift()
    shift.go_to(106)
    expect shift.cy.post("{shift.pan}/jobs/2/claim", "").status() == 200
    shift.go_to(120)
    wait(5s)  // Lunch has closed, so this is the timer's last visit.
    expect shift.cy.get("/stations/stove/jobs").json_at("jobs.0.overdue") == "false"
    shift.go_to(122)
    expect shift.cy.get("/stations/stove/jobs").json_at("jobs.0.overdue") == "true"
  })
}

test "when cooks end an overdue job together, its batch is booked once" with scenarios {
  with_server(() => {
    cooks = [hire("di", :cook), hire("ed", :cook), hire("flo", :cook)]
    shift = begin_shift()
    shift.go_to(6)
    statuses = simulate(
      only: [],
      () => tasks.map_index(3, i => cooks[i].post("{shift.pan}/jobs/1/finish", `{}`).status()),
    )
    expect statuses.sorted() == [200, 409, 409]
    expect shift.portions() == (24, 0)
  })
}

test "food that was ready before its job was claimed gets no extra holding time" with scenarios {
  with_server(() => {
    shift = begin_shift()
    (cy, job) = (shift.cy, "{shift.pan}/jobs/2")
    shift.go_to(0)
    expect cy.post("{shift.pan}/jobs/1/release", "").status() == 200
    shift.go_to(20)
    expect cy.post("{job}/claim", "").int_at("portions") == 24

    (ago, portions) = each((20, (24, 0)), (45, (0, 24)), (1_440, (0, 24)))
    sent_at = scene_time()
    made = json.object().put("ready_minutes_ago", ago).finish()
    expect cy.post("{job}/finish", made).status() == 200
    ready_at = moment_at(cy.get(shift.pan), "batches.0.ready_at")
    expect sent_at <= ready_at + 1m * ago <= scene_time()
    expect moment_at(cy.get(shift.pan), "batches.0.expires_at") == ready_at + 45m
    expect shift.portions() == portions
    expect shift.minutes_out() == 20
  })
}

test "a job can be finished after closing, and what nobody counted is all waste" with scenarios {
  with_server(() => {
    shift = open_shift()
    shift.go_to(12)
    shift.claim_refill()
    shift.go_to(125)
    expect jobs_in(shift.cy.get("/stations/stove/jobs")) == "cooking 24"
    shift.finish_refill()
    expect shift.portions() == (0, 48)
    expect shift.served_and_wasted() == (0, 48) and shift.minutes_out() == 75
  })
}

test "a removed cook's job stays theirs, and a manager can finish it" with scenarios {
  with_server(() => {
    (max, di) = (hire("max", :manager), hire("di", :cook))
    shift = begin_shift()
    cy_id = max.get(shift.pan).text_at("jobs.0.cook")
    shift.go_to(-5)
    expect max.delete("/staff/{cy_id}").status() == 204
    board = di.get("/stations/stove/jobs")
    expect jobs_in(board) == "cooking 24" and board.text_at("jobs.0.cook") == cy_id

    shift.go_to(0)
    finish = "{shift.pan}/jobs/1/finish"
    expect shift.cy.post(finish, `{}`).status() == 401
    expect refusal(di.post(finish, `{}`)) == "403 not_your_job"
    finished = max.post(finish, `{}`)
    expect finished.status() == 200 and finished.text_at("cook") == cy_id
  })
}
