test "a job of higher priority cuts in as soon as it's released" {
  var dispatcher = Dispatcher.new([
    Job { period: 10, deadline: 10, release: 2 },
    Job { period: 10, deadline: 10, release: 1 },
  ])

  expect dispatcher.pick(0) is none and dispatcher.pick(1) == 1 and dispatcher.pick(2) == 0
  dispatcher.finish_job(0)
  expect dispatcher.pick(3) == 1
  dispatcher.finish_job(1)
  expect dispatcher.pick(10) is none and dispatcher.pick(11) == 1
}

test "a job is late from the tick of its deadline" {
  var dispatcher = Dispatcher.new([Job { period: 10, deadline: 4, release: 2 }])
  expect not dispatcher.has_late_job(5) and not dispatcher.is_late(0, 5)
  expect dispatcher.has_late_job(6) and dispatcher.is_late(0, 6)
}

test "a task resumes at one of its usual releases, however long it was away" {
  (resume_at, release) = each((0, 2), (2, 2), (3, 12), (12, 12), (13, 22), (1_002, 1_002))
  var dispatcher = Dispatcher.new([Job { period: 10, deadline: 10, release: 2 }])
  dispatcher.count_step(0)
  dispatcher.drop_job(0, resume_at)
  expect dispatcher.jobs == [Job { period: 10, deadline: 10, release, steps_taken: 0 }]
}

test "the longest period still fits at the end of time" {
  var dispatcher =
    Dispatcher.new([Job { period: longest_span, deadline: longest_span, release: 1 }])
  dispatcher.drop_job(0, resume_at: last_tick)
  expect dispatcher.jobs[0].release == last_tick + 1 and not dispatcher.has_late_job(last_tick)
}
