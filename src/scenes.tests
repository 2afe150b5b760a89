// Helpers for the tests that run the real server on a simulated network, disk and clock.
import json
import server/scenarios { Reply, TestClient, anonymous, as_user, checkpoint }
import ./access { Role }
import ./dish { Dish }
import ./main
import ./samples { curry }

pub fn with_server(scene: fn()) {
  scenarios.run(main.main, settings: ["OWNER_NAME=olga", "OWNER_PASSWORD=olga password"], scene)
}

pub fn log_in_as(name: Str) -> TestClient {
  login = json.object().put("name", name).put("password", "{name} password").finish()
  as_user(name).with_login(anonymous().post("/login", login))
}

pub fn owner() -> TestClient { log_in_as("olga") }

pub fn new_person(name: Str, role: Role) -> Text {
  json.object().put("name", name).put("password", "{name} password").put("role", role).finish()
}

pub fn hire(name: Str, role: Role) -> TestClient {
  expect owner().post("/staff", new_person(name, role)).status() == 201
  log_in_as(name)
}

pub fn add_dish(manager: TestClient, dish: Dish) -> Text {
  manager.post("/dishes", json.encode(dish)).text_at("id")
}

pub fn plan_lunch(
  manager: TestClient,
  dishes: [Text],
  opens_in: Duration,
  length: Duration = 2h,
) -> Reply {
  opens_at = Moment.from_ms(checkpoint().at) + opens_in
  lunch = json.object().put("opens_at", opens_at).put("closes_at", opens_at + length)
  manager.post("/lunches", lunch.put("dishes", dishes).finish())
}

// Plans a lunch of curry alone, and returns its pan's path.
pub fn curry_pan(manager: TestClient, opens_in: Duration = 0s) -> Text {
  lunch = plan_lunch(manager, [add_dish(manager, curry())], opens_in)
  "/pans/{lunch.text_at("pans.0.id")}"
}

pub fn cook_job(cook: TestClient, pan: Str, number: Int) {
  expect cook.post("{pan}/jobs/{number}/claim", "").status() == 200
  expect cook.post("{pan}/jobs/{number}/finish", `{}`).status() == 200
}
