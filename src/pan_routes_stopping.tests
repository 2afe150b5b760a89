// Stopping a pan's refills, and resuming them.
import json
import tasks
import server/scenarios { Reply, TestClient, move_clock, power_loss, start, wait }
import ./dish { Dish }
import ./samples { large_curry }
import ./scenes {
  add_dish, begin_shift, curry_pan, hire, jobs_in, lunch_path, open_shift, owner, pan_path,
  plan_lunch, put_expected, put_stopped, refusal, set_usual, with_server,
}

fn board_size(by: TestClient) -> Int { by.get("/stations/stove/jobs").int_at("jobs.size") }

// As in "true: withdrawn 24".
fn stop_and_jobs(pan: Reply) -> Text { "{pan.json_at("stopped")}: {jobs_in(pan)}" }

// Each pan's `stopped` as its lunch shows it, and its jobs.
fn stops_and_jobs(by: TestClient, lunch: Reply) -> List<Text> {
  shown = by.get(lunch_path(lunch))
  List.filled_by(shown.int_at("pans.size"), at => {
    pan = by.get(pan_path(shown, at))
    "{pan.text_at("dish")} {shown.json_at("pans.{at}.stopped")}: {jobs_in(pan)}"
  })
}

test "a pan is stopped only by a manager who says true or false, before closing" with scenarios {
  with_server(() => {
    (max, cy, sam) = (hire("max", :manager), hire("cy", :cook), hire("sam", :server))
    pan = curry_pan(max)
    for by in [cy, sam] { expect put_stopped(by, pan, true).status() == 403 }
    for body in [`{}`, `{"stopped":null}`, `{"stopped":"yes"}`] {
      expect max.put("{pan}/stopped", body).status() == 400
    }

    expect put_stopped(max, "/pans/nothing", true).status() == 404
    expect max.get(pan).json_at("stopped") == "false"

    move_clock(119m)
    stopped = each(true, false)
    expect put_stopped(max, pan, stopped).status() == 200
    move_clock(1m)
    for sent in [false, true] {
      expect refusal(put_stopped(max, pan, sent)) == "409 lunch_over"
      expect max.get(pan).json_at("stopped") == "{stopped}"
    }
  })
}

test "stopping a pan takes its job off the board, and outlasts a restart" with scenarios {
  with_server(() => {
    (max, cy) = (hire("max", :manager), hire("cy", :cook))
    pan = curry_pan(max, opens_in: 10m)
    expect stop_and_jobs(cy.get(pan)) == "false: open 24"
    stopped = put_stopped(max, pan, true)
    expect stopped.status() == 200 and stop_and_jobs(stopped) == "true: withdrawn 24"
    expect board_size(cy) == 0
    expect refusal(cy.post("{pan}/jobs/1/claim", "")) == "409 job_withdrawn"

    power_loss()
    move_clock(40m)
    start([])
    wait(2m)
    expect stop_and_jobs(cy.get(pan)) == "true: withdrawn 24"
    expect refusal(cy.post("{pan}/jobs/2/claim", "")) == "404 no_such_job"
  })
}

test "resuming a pan offers a new job at once, and either value can be sent twice" with scenarios {
  with_server(() => {
    olga = owner()
    pan = curry_pan(olga, opens_in: 10m)
    for _ in 0..2 {
      expect stop_and_jobs(put_stopped(olga, pan, true)) == "true: withdrawn 24"
    }

    wait(5m)
    for _ in 0..2 {
      expect stop_and_jobs(put_stopped(olga, pan, false)) == "false: withdrawn 24, open 24"
      expect board_size(olga) == 1
    }
  })
}

test "a stopped pan is served until it's empty, and is then out of stock" with scenarios {
  with_server(() => {
    olga = owner()
    shift = open_shift()
    shift.go_to(5)
    was = olga.get(shift.pan)
    stopped = put_stopped(olga, shift.pan, true)
    expect stopped.int_at("available") == 24 and stopped.int_at("planned_portions") == 120
    expect stopped.body == was.body.replace(`"stopped":false`, `"stopped":true`)
    expect stopped.body == olga.get(shift.pan).body

    wait(7m)
    expect jobs_in(olga.get(shift.pan)) == "done 24"
    shift.go_to(24)
    expect jobs_in(shift.count(shift.cy, 0)) == "done 24"
    shift.go_to(120)
    expect olga.get(shift.report).json_at("dishes.0")
      == `{"dish":"Curry","minutes_out_of_stock":96,"minutes_on_counter":24,"wasted":0,`
        + `"made":24,"served":24,"discarded":0,"remaining":0,"corrections":0}`
  })
}

test "a job that's cooking when its pan is stopped stays until it ends, and none follows it"
    with scenarios {
  with_server(() => {
    shift = begin_shift()
    expect stop_and_jobs(put_stopped(owner(), shift.pan, true)) == "true: cooking 24"
    expect board_size(shift.cy) == 1
    shift.go_to(0)
    (step, ended, available) = each(("finish", "done", 24), ("release", "released", 0))
    expect shift.cy.post("{shift.pan}/jobs/1/{step}", `{}`).status() == 200
    wait(30m)
    expect stop_and_jobs(shift.cy.get(shift.pan)) == "true: {ended} 24"
    expect shift.portions() == (available, 0) and board_size(shift.cy) == 0
  })
}

test "a job that's claimed as its pan is stopped is either cooked or withdrawn" with scenarios {
  with_server(() => {
    (olga, cy) = (owner(), hire("cy", :cook))
    pan = curry_pan(olga)
    replies = simulate(only: [], () => tasks.map_index(3, who => match who {
      0 => put_stopped(olga, pan, true)
      1 => cy.post("{pan}/jobs/1/claim", "")
      else => cy.post("{pan}/counts", `{"remaining":0}`)
    }))

    expect replies[0].status() == 200 and replies[2].status() == 200
    if replies[1].status() == 200 {
      expect stop_and_jobs(cy.get(pan)) == "true: cooking 24"
    } else {
      expect refusal(replies[1]) == "409 job_withdrawn"
      expect stop_and_jobs(cy.get(pan)) == "true: withdrawn 24"
    }
  })
}

test "a pan that's stopped days ahead stays so through a new headcount and a revised dish"
    with scenarios {
  with_server(() => {
    olga = owner()
    set_usual(olga, 200)
    dish_id = add_dish(olga, large_curry())
    lunch = plan_lunch(olga, [dish_id], 24h + 10m)
    pan = pan_path(lunch)
    expect put_stopped(olga, pan, true).status() == 200

    move_clock(24h)
    expect put_expected(olga, lunch, 400).status() == 200
    revised = json.encode(Dish { ..large_curry(), hold_minutes: 30 })
    expect olga.put("/dishes/{dish_id}", revised).status() == 200
    expect stop_and_jobs(olga.get(pan)) == "true: "
    expect olga.get(pan).int_at("planned_portions") == 240
    expect stop_and_jobs(put_stopped(olga, pan, false)) == "false: open 48"
  })
}

test "stopping a pan stops no other dish, nor that dish at another lunch" with scenarios {
  with_server(() => {
    olga = owner()
    menu = ["Curry", "Rice"].map(name => add_dish(olga, Dish { ..large_curry(), name }))
    (monday, tuesday) = (plan_lunch(olga, menu, 1h), plan_lunch(olga, menu, 25h))
    expect put_stopped(olga, pan_path(monday), true).status() == 200
    wait(50m)
    expect stops_and_jobs(olga, monday) == ["Curry true: ", "Rice false: open 24"]
    move_clock(24h)
    wait(5s)
    expect stops_and_jobs(olga, tuesday) == ["Curry false: open 24", "Rice false: open 24"]
  })
}
