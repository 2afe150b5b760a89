import ./samples { minute, person }

fn started_by_cy() -> JobList {
  var jobs = JobList()
  jobs.offer(24, minute(0))
  jobs.start(1, person("cy"), minute(1))
  jobs
}

test "an open job follows demand, and can't be claimed once it's withdrawn" {
  var jobs = JobList()
  jobs.offer(24, minute(0))
  jobs.offer(12, minute(1))
  expect jobs.all == [Job { portions: 12, ordered_at: minute(0), progress: :open }]
  jobs.offer(none, minute(2))
  expect jobs.start(1, person("cy"), minute(3)) fails :job_withdrawn
}

test "a started job stays with its cook, whatever demand does" {
  var jobs = started_by_cy()
  jobs.offer(each(none, some(6)), minute(2))
  expect jobs.all[0] == started_by_cy().all[0]
  expect jobs.start(1, person("di"), minute(3)) fails :job_taken
  expect jobs.finish(1, person("di"), 10m, minute(3)) fails :not_your_job
  expect jobs.release(1, person("di"), 10m, minute(3)) fails :not_your_job
}

test "a job ends once, by its cook or a manager" {
  var jobs = started_by_cy()
  by = each(person("cy"), Person { ..person("max"), is_manager: true })
  if each(true, false) {
    expect jobs.finish(1, by, 10m, minute(3)) == 24
  } else {
    jobs.release(1, by, 10m, minute(3))
  }

  expect jobs.finish(1, by, 10m, minute(3)) fails :not_cooking
  expect jobs.finish(each(Int.min_value(), 0, 2), by, 10m, minute(3)) fails :no_such_job
}

test "another cook can end a job from the instant that it's overdue, and a server never can" {
  var jobs = started_by_cy()
  sam = Person { ..person("sam"), is_cook: false }
  expect jobs.release(1, person("di"), 10m, minute(16) - 1ms) fails :not_your_job
  expect jobs.release(1, sam, 10m, minute(600)) fails :not_your_job
  jobs.release(1, person("di"), 10m, minute(16))
  expect jobs.all[0].progress == :released(Start { cook: "cy", at: minute(1) })
}
