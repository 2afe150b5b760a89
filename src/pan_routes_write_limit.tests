// The limit on each person's writes to pans and their jobs.
import json
import tasks
import server/scenarios { wait }
import ./dish { Dish }
import ./samples { curry }
import ./scenes { hire, log_in_as, open_shift, put_stopped, with_server }

test "a person can send 300 writes at once, and then one a second" with scenarios {
  with_server(() => {
    sam = hire("sam", :server)
    shift = open_shift()
    statuses = tasks.map_index(400, key => {
      shift.count(sam.with_header("idempotency-key", "key-{key}"), 20).status()
    })

    expect statuses.count(it => it == 200) == 300 and statuses.count(it => it == 429) == 100
    refused = shift.count(log_in_as("sam"), 3)  // A new login is the same person.
    expect refused.status() == 429 and refused.header("retry-after") == "1"
    expect sam.get(shift.pan).int_at("available") == 20
    expect shift.count(shift.cy, 19).status() == 200

    wait(10s)
    for _ in 0..10 { expect shift.count(sam, 18).status() == 200 }
    expect shift.count(sam, 18).status() == 429
  })
}

test "every write to a pan or a job comes out of one allowance, which never passes 300"
    with scenarios {
  with_server(() => {
    max = hire("max", :manager)
    shift = open_shift()
    expect shift.count(max, 24).status() == 200
    wait(9m)
    fix = `{"batch":1,"reason":"typo","tally":{"made":9,"served":1,"discarded":0,"remaining":8}}`
    writes = [
      ("counts", `{"remaining":8}`),
      ("discards", `{"portions":1}`),
      ("corrections", fix),
      ("jobs/1/claim", ""),
      ("jobs/1/finish", `{}`),
      ("jobs/1/release", ""),
    ]

    statuses = tasks.map_index(306, at => {
      (path, body) = writes[at % 6]
      max.post("{shift.pan}/{path}", body).status()
    })

    expect statuses.count(it => it == 429) == 6
    for (path, body) in writes { expect max.post("{shift.pan}/{path}", body).status() == 429 }
    expect put_stopped(max, shift.pan, true).status() == 429
    expect max.get(shift.pan).json_at("stopped") == "false"
    expect max.post("/dishes", json.encode(Dish { ..curry(), name: "Dal" })).status() == 201
  })
}
