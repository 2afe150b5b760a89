// Helpers for the tests that run the real server on a simulated network, disk and clock.
import json
import server/scenarios { Reply, TestClient, anonymous, as_user, checkpoint, move_clock }
import ./access { Role }
import ./dish { Dish }
import ./main
import ./samples { curry }

pub fn with_server(scene: fn()) {
  scenarios.run(main.main, settings: ["OWNER_NAME=olga", "OWNER_PASSWORD=olga password"], scene)
}

pub fn scene_time() -> Moment { Moment.from_ms(checkpoint().at) }

pub fn log_in_as(name: Str) -> TestClient {
  login = json.object().put("name", name).put("password", "{name} password").finish()
  as_user(name).with_login(anonymous().post("/login", login))
}

pub fn owner() -> TestClient { log_in_as("olga") }

pub fn new_person(name: Str, role: Role) -> Text {
  json.object().put("name", name).put("password", "{name} password").put("role", role).finish()
}

pub fn hire(name: Str, role: Role) -> TestClient {
  expect owner().post("/staff", new_person(name, role)).status() == 201
  log_in_as(name)
}

pub fn add_dish(manager: TestClient, dish: Dish) -> Text {
  manager.post("/dishes", json.encode(dish)).text_at("id")
}

pub fn set_usual(manager: TestClient, diners: Int) {
  expect manager.put("/cafeteria", json.object().put("usual_diners", diners).finish()).status()
    == 200
}

pub fn plan_lunch(
  manager: TestClient,
  dishes: [Text],
  opens_in: Duration,
  length: Duration = 2h,
  expected: Int? = none,
) -> Reply {
  opens_at = scene_time() + opens_in
  var lunch = json.object().put("opens_at", opens_at).put("closes_at", opens_at + length)
  if expected is some(diners) { lunch = lunch.put("expected_diners", diners) }
  manager.post("/lunches", lunch.put("dishes", dishes).finish())
}

pub fn lunch_path(lunch: Reply) -> Text { "/lunches/{lunch.text_at("id")}" }

pub fn pan_path(lunch: Reply, at: Int = 0) -> Text { "/pans/{lunch.text_at("pans.{at}.id")}" }

pub fn put_expected(manager: TestClient, lunch: Reply, diners: Int?) -> Reply {
  manager.put("{lunch_path(lunch)}/expected", `{"expected_diners":` + json.encode(diners) + `}`)
}

pub fn put_actual(manager: TestClient, lunch: Reply, figures: Str) -> Reply {
  manager.put("{lunch_path(lunch)}/actual", figures)
}

pub fn put_stopped(by: TestClient, pan: Str, stopped: Bool) -> Reply {
  by.put("{pan}/stopped", json.object().put("stopped", stopped).finish())
}

// Each job of a pan's reply, as in "cooking 12, open 48".
pub fn jobs_in(pan: Reply) -> Text {
  List
    .filled_by(pan.int_at("jobs.size"), job => {
      "{pan.text_at("jobs.{job}.status")} {pan.int_at("jobs.{job}.portions")}"
    })
    .join(", ")
}

// Plans a lunch of curry alone, and returns its pan's path.
pub fn curry_pan(manager: TestClient, opens_in: Duration = 0s) -> Text {
  lunch = plan_lunch(manager, [add_dish(manager, curry())], opens_in)
  pan_path(lunch)
}

pub fn cook_job(cook: TestClient, pan: Str, number: Int) {
  expect cook.post("{pan}/jobs/{number}/claim", "").status() == 200
  expect cook.post("{pan}/jobs/{number}/finish", `{}`).status() == 200
}

// A two-hour lunch of one dish. `pan` and `report` are paths, and Cy is a cook.
pub data Shift { opens_at: Moment, pan: Text, report: Text, cy: TestClient }

// Cy has claimed job 1 ten minutes before opening.
pub fn begin_shift(dish: Dish = curry()) -> Shift {
  (olga, cy) = (owner(), hire("cy", :cook))
  lunch = plan_lunch(olga, [add_dish(olga, dish)], 10m)
  pan = pan_path(lunch)
  expect cy.post("{pan}/jobs/1/claim", "").status() == 200
  Shift { opens_at: moment_at(lunch, "opens_at"), pan, report: "{lunch_path(lunch)}/report", cy }
}

// Cy has also finished that job, at opening. Its 24 portions expire at minute 45.
pub fn open_shift() -> Shift {
  shift = begin_shift()
  shift.go_to(0)
  expect shift.cy.post("{shift.pan}/jobs/1/finish", `{}`).int_at("portions") == 24
  shift
}

// Moves the clock to this long after opening.
pub fn Shift.go_to(self, minute: Int, second: Int = 0) {
  move_clock(@opens_at + 1m * minute + 1s * second - scene_time())
}

pub fn Shift.count(self, by: TestClient, remaining: Int) -> Reply {
  by.post("{@pan}/counts", json.object().put("remaining", remaining).finish())
}

pub fn Shift.count_at(self, minute: Int, second: Int, remaining: Int) {
  @go_to(minute, second)
  expect @count(@cy, remaining).status() == 200
}

// Cy claims job 2, which is for 24 portions and is due in ten minutes.
pub fn Shift.claim_refill(self) {
  expect @cy.post("{@pan}/jobs/2/claim", "").int_at("portions") == 24
}

pub fn Shift.finish_refill(self, made: Str = `{}`) {
  expect @cy.post("{@pan}/jobs/2/finish", made).status() == 200
}

// Cy claims job 2 at this minute, and finishes it when it's due.
pub fn Shift.cook_refill(self, claimed_at: Int) {
  @go_to(claimed_at)
  @claim_refill()
  @go_to(claimed_at + 10)
  @finish_refill()
}

pub fn Shift.minutes_out(self) -> Int { @cy.get(@report).int_at("dishes.0.minutes_out_of_stock") }

pub fn Shift.served_and_wasted(self) -> (Int, Int) {
  report = @cy.get(@report)
  (report.int_at("dishes.0.served"), report.int_at("dishes.0.wasted"))
}

// The pan's available and expired portions.
pub fn Shift.portions(self) -> (Int, Int) {
  pan = @cy.get(@pan)
  (pan.int_at("available"), pan.int_at("expired"))
}

pub fn moment_at(reply: Reply, path: Str) -> Moment { json.decode<Moment>(reply.json_at(path)) }

pub fn refusal(reply: Reply) -> Text { "{reply.status()} {reply.text_at("error")}" }
