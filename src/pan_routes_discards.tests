// Discards, and which batch they come from.
import json
import server/scenarios
import ./scenes { open_shift, refusal, with_server }

test "dropping a fresh tray gives the old food no more time" with scenarios {
  with_server(() => {
    shift = open_shift()
    shift.count_at(18, 0, 6)
    shift.cook_refill(claimed_at: 20)
    shift.go_to(31)
    discards = "{shift.pan}/discards"
    expect refusal(shift.cy.post(discards, `{"portions":24}`)) == "409 which_batch"
    expect shift.cy.post(discards, `{"portions":24,"batch":2}`).status() == 200
    shift.go_to(50)
    expect shift.portions() == (0, 6)
  })
}

test "a discard that names a batch comes from that alone" with scenarios {
  with_server(() => {
    shift = open_shift()
    shift.count_at(18, 0, 6)
    shift.cook_refill(claimed_at: 20)
    shift.go_to(31)
    discards = "{shift.pan}/discards"
    expect refusal(shift.cy.post(discards, `{"portions":7,"batch":1}`)) == "409 more_than_available"
    expect refusal(shift.cy.post(discards, `{"portions":1,"batch":3}`)) == "404 no_such_batch"
    expect shift.cy.post(discards, `{"portions":6,"batch":1}`).status() == 200
    shift.go_to(50)
    expect shift.portions() == (24, 0)
  })
}

test "a discard that could be from either tray has to name its batch" with scenarios {
  with_server(() => {
    shift = open_shift()
    shift.cook_refill(claimed_at: 20)
    (cy, discards) = (shift.cy, "{shift.pan}/discards")
    shift.count_at(40, 0, 44)
    counted = cy.get(shift.pan)
    expect refusal(cy.post(discards, `{"portions":45}`)) == "409 more_than_available"
    unnamed = cy.post(discards, `{"portions":20}`)
    expect unnamed.status() == 409 and unnamed.text_at("error") == "which_batch"
    expect unnamed.text_at("message").contains("`batch`")
    expect cy.get(shift.pan).body == counted.body

    expect cy.post(discards, `{"portions":20,"batch":1}`).status() == 200
    shift.go_to(46)
    expect cy.post("{shift.pan}/counts", `{"remaining":22,"expired":0}`).int_at("available") == 22
    expect shift.served_and_wasted() == (6, 20)
  })
}

test "a discard needs no batch if it takes all the good food, or one batch has it all"
    with scenarios {
  with_server(() => {
    shift = open_shift()
    shift.cook_refill(claimed_at: 20)
    (counted, minute, portions, left, from_second) =
      each((44, 40, 44, (0, 0), 24), (44, 45, 5, (19, 20), 5), (24, 40, 5, (19, 0), 5))
    shift.count_at(40, 0, counted)
    shift.go_to(minute, 1)
    sent = json.object().put("portions", portions).finish()
    expect shift.cy.post("{shift.pan}/discards", sent).int_at("batches.1.tally.discarded")
      == from_second
    expect shift.portions() == left
  })
}

test "a discard that's more than its batch has can be booked in two parts" with scenarios {
  with_server(() => {
    shift = open_shift()
    shift.cook_refill(claimed_at: 12)
    (cy, discards) = (shift.cy, "{shift.pan}/discards")
    shift.count_at(40, 0, 30)
    expect refusal(cy.post(discards, `{"portions":10,"batch":1}`)) == "409 more_than_available"
    expect cy.post(discards, `{"portions":6,"batch":1}`).status() == 200
    expect cy.post(discards, `{"portions":4}`).int_at("available") == 20
    expect shift.served_and_wasted() == (18, 10)
  })
}
