// What a correction records, and that the record stays.
import tasks
import server/scenarios { kill, power_loss, start }
import ./scenes {
  cook_job, curry_pan, hire, log_in_as, new_person, open_shift, owner, refusal, with_server,
}

test "a correction keeps who made it and why, through later reports and a power failure"
    with scenarios {
  with_server(() => {
    max = hire("max", :manager)
    max_id =
      scenarios.anonymous().post("/login", `{"name":"max","password":"max password"}`).text_at("id")
    pan = curry_pan(max)
    cook_job(max, pan, 1)
    fix = `{"batch":1,"reason":"short","tally":{"made":20,"served":0,"discarded":0,"remaining":20}}`
    corrected = max.post("{pan}/corrections", fix)
    expect corrected.text_at("corrections.0.by") == max_id
    expect corrected.text_at("corrections.0.reason") == "short"

    expect max.post("{pan}/counts", `{"remaining":5}`).int_at("corrections.size") == 1
    expect max.post("{pan}/counts", `{"remaining":15}`).int_at("corrections.size") == 2
    power_loss()
    start([])
    expect max.get(pan).json_at("corrections.0") == corrected.json_at("corrections.0")
  })
}

test "a correction still names its author after they're removed" with scenarios {
  with_server(() => {
    sam_id = owner().post("/staff", new_person("sam", :server)).text_at("id")
    (sam, max) = (log_in_as("sam"), hire("max", :manager))
    shift = open_shift()
    shift.go_to(5)
    expect shift.count(sam, 10).status() == 200
    shift.go_to(6)
    expect shift.count(sam, 12).int_at("corrections.size") == 1
    fix = `{"batch":1,"reason":"short","tally":{"made":20,"served":8,"discarded":0,"remaining":12}}`
    expect max.post("{shift.pan}/corrections", fix).status() == 200
    expect max.delete("/staff/{sam_id}").status() == 204

    kill()
    start([])
    pan = max.get(shift.pan)
    expect pan.text_at("corrections.0.by") == sam_id
    expect pan.text_at("corrections.0.by_name") == "sam"
    expect pan.text_at("corrections.1.by_name") == "max"
  })
}

test "a count that's sent as its author is removed is refused, or names them" with scenarios {
  with_server(() => {
    olga = owner()
    sam_id = olga.post("/staff", new_person("sam", :server)).text_at("id")
    sam = log_in_as("sam")
    shift = open_shift()
    expect shift.count(sam, 10).status() == 200
    statuses = simulate(only: [], () => tasks.map_index(2, at => {
      reply = if at == 0 { olga.delete("/staff/{sam_id}") } else { shift.count(sam, 12) }
      reply.status()
    }))

    if statuses == [204, 200] {
      expect olga.get(shift.pan).text_at("corrections.0.by_name") == "sam"
    } else {
      expect statuses == [204, 401] and olga.get(shift.pan).int_at("corrections.size") == 0
    }
  })
}

test "a mistyped number of expired portions is put right by a correction" with scenarios {
  with_server(() => {
    shift = open_shift()
    shift.cook_refill(claimed_at: 12)
    (cy, counts) = (shift.cy, "{shift.pan}/counts")
    shift.go_to(46)
    expect cy.post(counts, `{"remaining":24,"expired":1}`).status() == 200
    shift.go_to(47)
    again = cy.post(counts, `{"remaining":24,"expired":10}`)
    expect refusal(again) == "409 more_than_expired"
    expect again.text_at("message").ends_with("Report any others as a discard.")

    shift.go_to(48)
    fix = `{"batch":1,"reason":"typo","tally":{"made":24,"served":14,"discarded":10,"remaining":0}}`
    expect owner().post("{shift.pan}/corrections", fix).int_at("available") == 24
    expect shift.served_and_wasted() == (14, 10)
    expect cy.get(shift.report).int_at("dishes.0.corrections") == 1
  })
}
