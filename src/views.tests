import ./event { Event }
import ./forecast { Basis }
import ./samples { curry, minute, person, two_hours }

test "a pan is shown with its batches, its jobs in each state and its corrections" {
  var pan = Pan(curry(), two_hours(), minute(-10))
  for (at, event) in [
    (-10, Event.start(1)),
    (0, :finish(1, 20, 0)),
    (4, :count(4, none)),
    (4, :count(16, none)),  // The last count was a slip, so the job that it caused is withdrawn.
    (10, :start(3)),
    (11, :release(3)),
    (12, :start(4)),
  ] {
    pan.apply(event, person("cy"), Basis {}, minute(at))
  }

  view = json.parse(json.encode(pan_view("p1", pan)))
  expect json.encode(pan_summary("p1", pan))
    == `{"id":"p1","dish":"Curry","station":"stove","available":16,"expired":0,"cooking":24,`
      + `"empties_at":"1970-01-01T12:20:00.000Z","planned_portions":120,"stopped":false}`
  expect view.at("batches").json()
    == `[{"number":1,"ready_at":"1970-01-01T12:00:00.000Z","expires_at":"1970-01-01T12:45:00.000Z",`
      + `"tally":{"made":20,"served":4,"discarded":0,"remaining":16}}]`
  expect pan_view("p1", pan).jobs.map(job => job.status).join(" ")
    == "done withdrawn released cooking"
  expect view.at("jobs").item(3).json()
    == `{"pan":"p1","number":4,"dish":"Curry","portions":24,"status":"cooking",`
      + `"ordered_at":"1970-01-01T12:11:00.000Z","cook":"cy","due_at":"1970-01-01T12:22:00.000Z",`
      + `"overdue":false}`
  expect view.at("corrections").json()
    == `[{"at":"1970-01-01T12:04:00.000Z","by":"cy","by_name":"CY",`
      + `"reason":"a later count was higher","batch":1,`
      + `"before":{"made":20,"served":16,"discarded":0,"remaining":4},`
      + `"after":{"made":20,"served":4,"discarded":0,"remaining":16}}]`
}
