// Counts: of expired food, while a refill is due, and to put an earlier count right.
import json
import tasks
import server/scenarios { kill, move_clock, start }
import ./scenes {
  Shift, cook_job, curry_pan, hire, open_shift, owner, put_stopped, refusal, with_server,
}

test "when two servers report the same expired batch, it's wasted once" with scenarios {
  with_server(() => {
    olga = owner()
    pan = curry_pan(olga)
    cook_job(olga, pan, 1)
    move_clock(45m)
    statuses = simulate(
      only: [],
      () => tasks.map_index(
        2,
        _ => olga.post("{pan}/counts", `{"remaining":0,"expired":4}`).status(),
      ),
    )
    expect statuses.sorted() == [200, 409]
    expect olga.get(pan).int_at("batches.0.tally.discarded") == 4
  })
}

test "all that's pulled is waste, even if the last count was too low" with scenarios {
  with_server(() => {
    sam = hire("sam", :server)
    pan = curry_pan(owner())
    cook_job(owner(), pan, 1)
    move_clock(40m)
    too_low = json.object().put("remaining", each(3, 0)).finish()
    expect sam.post("{pan}/counts", too_low).status() == 200

    move_clock(5m)
    pulled = sam.post("{pan}/counts", `{"remaining":0,"expired":5}`)
    expect pulled.status() == 200
    expect pulled.json_at("batches.0.tally")
      == `{"made":24,"served":19,"discarded":5,"remaining":0}`
    expect pulled.int_at("corrections.size") == 1
    expect pulled.int_at("corrections.0.after.served") == 19
  })
}

test "a tray that's counted before its cook reports it isn't booked twice" with scenarios {
  with_server(() => {
    sam = hire("sam", :server)
    shift = open_shift()
    shift.count_at(15, 0, 3)
    shift.claim_refill()
    shift.go_to(26)
    batches = sam.get(shift.pan).json_at("batches")
    for remaining in [23, 27] {
      expect refusal(shift.count(sam, remaining)) == "409 finish_first"
    }

    expect sam.get(shift.pan).json_at("batches") == batches

    shift.go_to(27)
    shift.finish_refill()
    expect shift.count(sam, 23).int_at("available") == 23
    report = sam.get(shift.report)
    expect report.int_at("dishes.0.served") == 25 and report.int_at("dishes.0.corrections") == 0
  })
}

test "a count can be higher until a job is due, and no higher after that" with scenarios {
  with_server(() => {
    shift = open_shift()
    shift.count_at(15, 0, 3)
    shift.claim_refill()
    shift.go_to(24)
    expect shift.count(shift.cy, 5).int_at("available") == 5
    shift.go_to(26)
    expect shift.count(shift.cy, 5).int_at("available") == 5
    expect refusal(shift.count(shift.cy, 6)) == "409 finish_first"
  })
}

test "undoing a mistaken 0 gives back its minutes out of stock" with scenarios {
  with_server(() => {
    shift = open_shift()
    shift.go_to(5)
    expect shift.count(shift.cy, 0).status() == 200
    shift.go_to(10)
    tally = `{"made":24,"served":10,"discarded":0,"remaining":14}`
    undone = if each(true, false) {
      shift.count(shift.cy, 14)
    } else {
      owner().post("{shift.pan}/corrections", `{"batch":1,"reason":"slip","tally":` + tally + "}")
    }

    expect undone.status() == 200
    expect shift.cy.get(shift.report).json_at("dishes.0")
      == `{"dish":"Curry","minutes_out_of_stock":0,"minutes_on_counter":10,"wasted":0,`
        + `"made":24,"served":10,"discarded":0,"remaining":14,"corrections":1}`
  })
}

test "a count that's put right within a minute erases no minutes out" with scenarios {
  with_server(() => {
    shift = open_shift()
    shift.count_at(10, 0, 0)
    shift.count_at(40, 0, 5)
    if each(false, true) {
      kill()
      start([])
    }

    shift.count_at(40, 59, 0)
    shift.go_to(41)
    expect shift.minutes_out() == 31
  })
}

// At minute 35, a manager says that 14 of the 20 portions are in the tray that expires at 45.
fn corrected_trays() -> Shift {
  shift = open_shift()
  shift.cook_refill(claimed_at: 12)
  shift.count_at(35, 0, 20)
  for fix in [
    `{"batch":1,"reason":"mixed","tally":{"made":24,"served":10,"discarded":0,"remaining":14}}`,
    `{"batch":2,"reason":"mixed","tally":{"made":24,"served":18,"discarded":0,"remaining":6}}`,
  ] {
    expect owner().post("{shift.pan}/corrections", fix).status() == 200
  }

  shift
}

test "a recount doesn't make old food look fresh" with scenarios {
  with_server(() => {
    shift = corrected_trays()
    shift.count_at(36, 0, 2)
    shift.count_at(36, 10, 20)
    shift.go_to(50)
    expect shift.portions() == (6, 14)
    expect shift.cy.get(shift.pan).int_at("corrections.size") == 4
  })
}

test "a recount undoes its run's counts, minutes later and after a restart" with scenarios {
  with_server(() => {
    shift = corrected_trays()
    slips: List<Int> = if each(true, false) { [38] } else { [2, 38] }
    for at, slip in slips { shift.count_at(36 + at, 0, slip) }
    if each(true, false) {
      kill()
      start([])
    }

    shift.count_at(40, 0, 17)
    shift.go_to(50)
    expect shift.portions() == (6, 11)
  })
}

test "a claim, a stop and a refused discard don't end a run" with scenarios {
  with_server(() => {
    shift = corrected_trays()
    (cy, pan) = (shift.cy, shift.pan)
    shift.count_at(36, 0, 2)
    on_offer = cy.get("/stations/stove/jobs").int_at("jobs.0.number")
    expect cy.post("{pan}/jobs/{on_offer}/claim", "").status() == 200
    shift.go_to(37)
    expect put_stopped(owner(), pan, true).status() == 200
    expect refusal(cy.post("{pan}/discards", `{"portions":5}`)) == "409 more_than_available"

    shift.count_at(38, 0, 20)
    shift.go_to(50)
    expect shift.portions() == (6, 14) and cy.get(pan).int_at("corrections.size") == 4
  })
}
