// When a task is forgiven, with which job it resumes, and what it's told.

import playout { Plan, Recovery }
import ./rig { Rig, three_strikes }
import ./run { Run }

test "a task that hangs in every job is stopped" {
  var rig = Rig.new(first: 6, last: 9, forget_after: 15)
  rig.plan.add_task(rig.id, 'a', period: 10)
  expect rig.run_until(100, (_, edit _) => :busy).actions()
    == [(16, :restart_task), (26, :restart_partition), (36, :stop_partition)]
}

test "a task that fails every job is stopped, even if its period is longer than forget_after" {
  var rig = Rig.new(first: 0, last: 3, forget_after: 50)
  rig.plan.add_task(rig.id, 'a', period: 100)
  expect rig.run_until(600, (_, edit _) => fail :task_failed).actions()
    == [(0, :restart_task), (100, :restart_partition), (200, :stop_partition)]
}

test "a task that fails every job is stopped, if it takes a clean period to be forgiven" {
  period = each(1, 10)
  var plan = Plan<u8>.new(frame: period)
  id = plan.add_partition(Recovery { ladder: three_strikes, forget_after: period })
  plan.add_window(id, start: 0, length: 1)
  plan.add_task(id, 0, period)
  var run = Run.new(plan)
  run.until(5 * period, (_, edit _) => fail :task_failed)
  expect run.actions()
    == [(0, :restart_task), (period, :restart_partition), (2 * period, :stop_partition)]
}

test "a finished job only earns forgiveness for the faults before it" {
  var rig = Rig.new(first: 0, last: 3, forget_after: 50)
  rig.plan.add_task(rig.id, 'a', period: 100)
  run = rig.run_until(600, (_, edit machine) => if machine.now == 100 {
    :done
  } else {
    fail :task_failed
  })

  expect run.actions()
    == [(0, :restart_task), (200, :restart_task), (300, :restart_partition), (400, :stop_partition)]
}

test "a job that's finished in a missed deadline's own tick counts as coming after it" {
  var rig = Rig.new(first: 0, last: 3, ladder: [:restart_task, :stop_partition], forget_after: 5)
  rig.plan.add_task(rig.id, 'a', period: 10)
  run = rig.run_until(60, (_, edit machine) => if machine.now == 10 { :done } else { :busy })
  expect run.faults() == [
    (10, 'a', :deadline_missed, :restart_task),
    (30, 'a', :deadline_missed, :restart_task),
    (40, 'a', :deadline_missed, :stop_partition),
  ]
}

test "a task isn't forgiven for another's finished jobs, or for steps that finish nothing" {
  var rig = Rig.new(first: 0, last: 3, forget_after: 50)
  rig.plan.add_task(rig.id, 'a', period: 100)
  rig.plan.add_task(rig.id, 'b', period: 10, priority: 1)
  run = rig.run_until(600, (task, edit machine) => {
    if task == 'b' { :done } else if machine.now % 100 == 1 { :busy } else { fail :task_failed }
  })

  expect run.actions() == [(2, :restart_task), (102, :restart_partition), (202, :stop_partition)]
}

test "a hang that's noticed as the window opens costs no job that's been waiting for it" {
  var rig = Rig.new(first: 6, last: 9, ladder: [:restart_partition])
  rig.plan.add_task(rig.id, 'a', period: 10, priority: 1)
  rig.plan.add_task(rig.id, 'b', period: 10)
  run = rig.run_until(30, (task, edit machine) => if task == 'b' and machine.now < 10 {
    :busy
  } else {
    :done
  })

  expect run.faults() == [(16, 'b', :deadline_missed, :restart_partition)]
  expect run.chart() == "a6 b7 b8 b9 a16 b17 a26 b27"
}

test "a restart for a missed deadline abandons the jobs that have already had a tick" {
  var rig = Rig.new(first: 0, last: 5, ladder: [:restart_partition])
  rig.plan.add_task(rig.id, 'a', period: 10, deadline: 3, priority: 1)
  rig.plan.add_task(rig.id, 'b', period: 10)
  run = rig.run_until(20, (task, edit machine) => if task == 'a' and machine.now < 10 {
    :busy
  } else {
    :done
  })

  expect run.faults() == [(3, 'a', :deadline_missed, :restart_partition)]
  expect run.chart() == "a0 a1 a2 a10 b11"
}

test "the job that a task resumes with keeps its usual deadline" {
  var rig = Rig.new(first: 6, last: 9, ladder: [:restart_partition])
  rig.plan.add_task(rig.id, 'a', period: 10)
  rig.plan.add_task(rig.id, 'b', period: 10, offset: 10, deadline: 8, priority: 1)
  run = rig.run_until(20, (_, edit _) => :busy)
  expect run.faults() == [
    (16, 'a', :deadline_missed, :restart_partition),
    (18, 'b', :deadline_missed, :restart_partition),
  ]
  expect run.chart() == "a6 a7 a8 a9 b16 b17"
}

test "a restart after a failed step still abandons the jobs that were waiting" {
  var rig = Rig.new(first: 6, last: 9, ladder: [:restart_partition])
  rig.plan.add_task(rig.id, 'a', period: 10, priority: 1)
  rig.plan.add_task(rig.id, 'b', period: 10)
  run = rig.run_until(20, (_, edit machine) => if machine.now == 6 {
    fail :task_failed
  } else {
    :done
  })

  expect run.chart() == "a6 a16 b17"
}

test "a step that says it missed its deadline climbs that ladder, but restarts as a failed one" {
  var rig = Rig.new(first: 6, last: 9, ladder: [:restart_partition, :stop_partition])
  rig.plan.add_task(rig.id, 'a', period: 10, priority: 1)
  rig.plan.add_task(rig.id, 'b', period: 10)
  run = rig.run_until(40, (task, edit machine) => {
    if machine.now == 6 { fail :deadline_missed }
    if task == 'a' { :busy } else { :done }
  })

  expect run.chart() == "a6 a16 a17 a18 a19"
  expect run.blame() == [(6, 'a', none), (26, 'a', none)]
  expect run.faults() == [
    (6, 'a', :deadline_missed, :restart_partition),
    (26, 'a', :deadline_missed, :stop_partition),
  ]
}

test "a task is told why it last started, until it's restarted again" {
  var rig = Rig.new(first: 0, last: 3)
  for task in ['a', 'b'] { rig.plan.add_task(rig.id, task, period: 10) }
  var run = Run.new(rig.plan)
  run.until(45, (_, edit machine) => if machine.now is 0 | 20 { fail :task_failed } else { :done })
  run.kernel.restart(rig.id)
  run.until(60, (_, edit _) => :done)
  expect run.steps.map(step => (step.task, step.at, step.reason)) == [
    ('a', 0, :power_on),
    ('b', 1, :power_on),
    ('a', 10, :task_restart),
    ('b', 11, :power_on),
    ('a', 20, :task_restart),
    ('a', 30, :partition_restart),
    ('b', 31, :partition_restart),
    ('a', 40, :partition_restart),
    ('b', 41, :partition_restart),
    ('a', 50, :host_restart),
    ('b', 51, :host_restart),
  ]
}
