// A pan's routes together, and what outlasts a failure. Each topic has a file of its own, such as
// pan_routes_counts.tests.
import tasks
import server/scenarios { Reply, TestClient, move_clock }
import ./samples { curry }
import ./scenes {
  add_dish, cook_job, curry_pan, lunch_path, open_shift, owner, pan_path, plan_lunch, with_server,
}

test "a lunch is counted, corrected and reported" with scenarios {
  with_server(() => {
    olga = owner()
    lunch = plan_lunch(olga, [add_dish(olga, curry())], 0s, 1h)
    pan = pan_path(lunch)
    cook_job(olga, pan, 1)
    expect olga.post("{pan}/discards", `{"portions":2}`).int_at("available") == 22
    move_clock(20m)
    expect olga.post("{pan}/counts", `{"remaining":0}`).text_at("jobs.1.status") == "open"
    move_clock(10m)
    cook_job(olga, pan, 2)  // With half an hour left, this has shrunk to 12.

    // Closing ends the batch's time, though it could have sat out for longer.
    move_clock(30m)
    expect olga.get(pan).int_at("available") == 0 and olga.get(pan).int_at("expired") == 12
    expect olga.post("{pan}/counts", `{"remaining":0}`).text_at("error") == "expired_not_counted"
    expect olga.post("{pan}/counts", `{"remaining":0,"expired":9}`).status() == 200

    fix = `{"batch":2,"reason":"typo","tally":{"made":12,"served":9,"discarded":3,"remaining":0}}`
    expect olga.post("{pan}/corrections", fix.replace("9", "8")).status() == 400
    expect olga.post("{pan}/corrections", fix).int_at("corrections.0.before.discarded") == 9
    expect olga.get("{lunch_path(lunch)}/report").json_at("dishes.0")
      == `{"dish":"Curry","minutes_out_of_stock":10,"minutes_on_counter":50,"wasted":5,`
        + `"made":36,"served":31,"discarded":5,"remaining":0,"corrections":1}`
  })
}

fn spill_one(client: TestClient, pan: Str, key: Int) -> Reply {
  client.with_header("idempotency-key", "key-{key}").post("{pan}/discards", `{"portions":1}`)
}

test "whatever fails, an acknowledged report is kept and a retry isn't booked twice"
    with scenarios {
  with_server(() => {
    olga = owner()
    pan = curry_pan(olga)
    cook_job(olga, pan, 1)
    replies = simulate(() => tasks.map_index(3, key => spill_one(olga, pan, key)))
    expect olga.get(pan).int_at("batches.0.tally.discarded")
      >= replies.count(reply => reply.end is :status(200))

    for key in 0..3 { expect spill_one(olga, pan, key).status() == 200 }
    expect olga.get(pan).int_at("batches.0.tally.discarded") == 3
  })
}

test "a count that's sent again with its key gets its first reply, and changes nothing"
    with scenarios {
  with_server(() => {
    shift = open_shift()
    first = shift.cy.with_header("idempotency-key", "first")
    shift.go_to(4)
    expect shift.count(first, 20).status() == 200
    shift.go_to(9)
    expect shift.count(shift.cy.with_header("idempotency-key", "second"), 15).status() == 200

    again = shift.count(first, 20)
    expect again.status() == 200 and again.int_at("available") == 20
    pan = shift.cy.get(shift.pan)
    expect pan.int_at("available") == 15 and pan.int_at("corrections.size") == 0
  })
}
