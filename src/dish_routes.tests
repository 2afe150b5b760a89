import server/scenarios { move_clock, wait }
import ./samples { curry }
import ./scenes { add_dish, cook_job, owner, pan_path, plan_lunch, with_server }

test "a dish's name is used once" with scenarios {
  with_server(() => {
    olga = owner()
    expect olga.post("/dishes", json.encode(curry())).text_at("name") == "Curry"
    again = olga.post("/dishes", json.encode(Dish { ..curry(), name: " CURRY" }))
    expect again.text_at("error") == "name_taken"
  })
}

test "a dish that makes no sense is refused" with scenarios {
  with_server(() => {
    olga = owner()
    for (good, bad) in [
      ("Curry", " "),
      ("stove", "Stove"),
      (":10", ":0"),
      (":45", ":1441"),
      ("6,12,24", ""),
      ("6,12", "0,12"),
      (":120", ":-1"),
    ] {
      expect olga.post("/dishes", json.encode(curry()).replace(good, bad)).status() == 400
    }
  })
}

test "a revised dish reaches today's jobs, but not an earlier report" with scenarios {
  with_server(() => {
    olga = owner()
    id = add_dish(olga, curry())
    yesterday = plan_lunch(olga, [id], 1h).text_at("id")
    move_clock(24h)
    expect plan_lunch(olga, [id], 0s).status() == 201

    korma = Dish { ..curry(), name: "Korma", station: "wok", batch_sizes: [10] }
    expect olga.put("/dishes/{id}", json.encode(korma)).status() == 200
    expect olga.get("/dishes").text_at("items.0.name") == "Korma"
    expect olga.get("/stations/stove/jobs").int_at("jobs.size") == 0
    expect olga.get("/stations/wok/jobs").int_at("jobs.0.portions") == 10
    expect olga.get("/lunches/{yesterday}/report").text_at("dishes.0.dish") == "Curry"
  })
}

test "a revised dish reaches the lunch that's open and every later one" with scenarios {
  with_server(() => {
    olga = owner()
    id = add_dish(olga, curry())
    lunches = [-1h, 24h, 48h].map(opens_in => plan_lunch(olga, [id], opens_in).text_at("id"))
    korma = json.encode(Dish { ..curry(), name: "Korma" })
    expect olga.put("/dishes/soup", korma).status() == 404
    expect olga.put("/dishes/{id}", korma).status() == 200
    for lunch in lunches {
      expect olga.get("/lunches/{lunch}").text_at("pans.0.dish") == "Korma"
    }
  })
}

test "a shorter holding time reaches the batches that are already out" with scenarios {
  with_server(() => {
    olga = owner()
    id = add_dish(olga, Dish { ..curry(), hold_minutes: 450 })
    pan = pan_path(plan_lunch(olga, [id], 0s))
    cook_job(olga, pan, 1)

    // The manager mends the typo, either before or after the batch's 45 minutes are up.
    noticed_after = each(5m, 50m)
    move_clock(noticed_after)
    expect olga.put("/dishes/{id}", json.encode(curry())).status() == 200
    if noticed_after < 45m {
      move_clock(44m - noticed_after)
      expect olga.get(pan).int_at("available") == 24
      move_clock(1m)
    }

    expect olga.get(pan).int_at("available") == 0 and olga.get(pan).int_at("expired") == 24
    wait(5s)
    expect olga.get("/stations/stove/jobs").int_at("jobs.size") == 1
  })
}
