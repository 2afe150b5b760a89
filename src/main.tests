// These tests find every route by themselves. If one can't make a request work, send that route one
// in `set_up_staff`.
import json
import server/access_test { Customer }
import server/request_search
import server/scenarios
import ./dish { Dish }
import ./samples { curry }
import ./scenes {
  add_dish, hire, log_in_as, lunch_path, new_person, pan_path, plan_lunch, put_expected,
  put_stopped, set_usual, with_server,
}

fn set_up_staff(name: Str) -> Customer {
  manager = hire("{name}-manager", :manager)
  (cook, server) = (hire("{name}-cook", :cook), hire("{name}-server", :server))
  leaver_id = manager.post("/staff", new_person("{name}-leaver", :cook)).text_at("id")
  leaver = log_in_as("{name}-leaver")
  expect manager.delete("/staff/{leaver_id}").status() == 204

  change =
    json.object().put("old_password", "{name}-new password").put("new_password", "{name} knows it")
  expect hire("{name}-new", :server).post("/password", change.finish()).status() == 200

  // Lunches can't overlap, so each set-up's comes after the last.
  opens_in = 10m * manager.get("/lunches").int_at("items.size")
  dish = add_dish(manager, Dish { ..curry(), name: "{name} curry", cook_minutes: 7 })
  lunch = plan_lunch(manager, [dish], opens_in, 10m)
  set_usual(manager, 200)
  expect put_expected(manager, lunch, 200).status() == 200
  rice = add_dish(manager, Dish { ..curry(), name: "{name} rice" })
  _ = manager.post("{lunch_path(lunch)}/pans", json.object().put("dish", rice).finish())

  // This leaves one job released, one done, and one cooking.
  pan = pan_path(lunch)
  for (step, body) in [
    ("1/claim", ""),
    ("1/release", ""),
    ("2/claim", ""),
    ("2/finish", `{"portions":2}`),
    ("3/claim", ""),
  ] {
    expect cook.post("{pan}/jobs/{step}", body).status() == 200
  }

  fix = `{"batch":1,"reason":"typo","tally":{"made":9,"served":1,"discarded":0,"remaining":8}}`
  expect manager.post("{pan}/corrections", fix).status() == 200
  expect server.post("{pan}/discards", `{"portions":1}`).status() == 200
  expect server.post("{pan}/counts", `{"remaining":6,"expired":0}`).status() == 200
  for stopped in [true, false] { expect put_stopped(manager, pan, stopped).status() == 200 }

  Customer {
    people: [manager, cook, server],
    refused: [
      (leaver, "/* except /login /healthz"),
      (cook, "/staff/*"),
      (server, "/staff/*"),
      (
        cook,
        "POST PUT DELETE /* except /login /logout /password /pans/:id/counts /pans/:id/discards /pans/:id/jobs/*",
      ),
      (
        server,
        "POST PUT DELETE /* except /login /logout /password /pans/:id/counts /pans/:id/discards",
      ),
    ],
  }
}

// All of the staff work in one cafeteria, so only roles are kept apart.
test "each route refuses strangers, leavers and lower roles" with scenarios {
  set_time_limit(5m)
  access_test.run(with_server, set_up_staff, [:shared("/*")])
}

test "no sequence of requests breaks a rule" (seed: request_search.Seed) with scenarios {
  set_time_limit(5m)
  request_search.run(with_server, seed, set_up_staff)
}
