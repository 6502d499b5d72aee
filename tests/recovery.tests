// When a task is forgiven, with which job it resumes, and what it's told.

import playout { Kernel, StartReason }
import ./rig { Rig }

test "a task that hangs in every job is stopped" {
  var rig = Rig.new(first: 6, last: 9, forget_after: 15)
  rig.plan.add_task(rig.id, 'a', period: 10)
  expect rig.run(100, (_, _) => :busy).actions()
    == [(16, :restart_task), (26, :restart_partition), (36, :stop_partition)]
}

test "a task that fails every job is stopped, even if its period is longer than forget_after" {
  var rig = Rig.new(first: 0, last: 3, forget_after: 50)
  rig.plan.add_task(rig.id, 'a', period: 100)
  expect rig.run(600, (_, _) => fail :task_failed).actions()
    == [(0, :restart_task), (100, :restart_partition), (200, :stop_partition)]
}

test "a finished job only earns forgiveness for the faults before it" {
  var rig = Rig.new(first: 0, last: 3, forget_after: 50)
  rig.plan.add_task(rig.id, 'a', period: 100)
  run = rig.run(600, (_, now) => if now == 100 { :done } else { fail :task_failed })
  expect run.actions()
    == [(0, :restart_task), (200, :restart_task), (300, :restart_partition), (400, :stop_partition)]
}

test "a task isn't forgiven for another's finished jobs, or for steps that finish nothing" {
  var rig = Rig.new(first: 0, last: 3, forget_after: 50)
  rig.plan.add_task(rig.id, 'a', period: 100)
  rig.plan.add_task(rig.id, 'b', period: 10, priority: 1)
  run = rig.run(600, (task, now) => {
    if task == 'b' { :done } else if now % 100 == 1 { :busy } else { fail :task_failed }
  })

  expect run.actions() == [(2, :restart_task), (102, :restart_partition), (202, :stop_partition)]
}

test "a hang that's noticed as the window opens costs no job that's been waiting for it" {
  var rig = Rig.new(first: 6, last: 9, ladder: [:restart_partition])
  rig.plan.add_task(rig.id, 'a', period: 10, priority: 1)
  rig.plan.add_task(rig.id, 'b', period: 10)
  run = rig.run(30, (task, now) => if task == 'b' and now < 10 { :busy } else { :done })
  expect run.faults() == [(16, 'b', :deadline_missed)]
  expect run.steps
    == [('a', 6), ('b', 7), ('b', 8), ('b', 9), ('a', 16), ('b', 17), ('a', 26), ('b', 27)]
}

test "a restart for a missed deadline abandons the jobs that have already had a tick" {
  var rig = Rig.new(first: 0, last: 5, ladder: [:restart_partition])
  rig.plan.add_task(rig.id, 'a', period: 10, deadline: 3, priority: 1)
  rig.plan.add_task(rig.id, 'b', period: 10)
  run = rig.run(20, (task, now) => if task == 'a' and now < 10 { :busy } else { :done })
  expect run.faults() == [(3, 'a', :deadline_missed)]
  expect run.steps == [('a', 0), ('a', 1), ('a', 2), ('a', 10), ('b', 11)]
}

test "the job that a task resumes with keeps its usual deadline" {
  var rig = Rig.new(first: 6, last: 9, ladder: [:restart_partition])
  rig.plan.add_task(rig.id, 'a', period: 10)
  rig.plan.add_task(rig.id, 'b', period: 10, offset: 10, deadline: 8, priority: 1)
  run = rig.run(20, (_, _) => :busy)
  expect run.faults() == [(16, 'a', :deadline_missed), (18, 'b', :deadline_missed)]
  expect run.steps[4..] == [('b', 16), ('b', 17)]
}

test "a restart after a failed step still abandons the jobs that were waiting" {
  var rig = Rig.new(first: 6, last: 9, ladder: [:restart_partition])
  rig.plan.add_task(rig.id, 'a', period: 10, priority: 1)
  rig.plan.add_task(rig.id, 'b', period: 10)
  run = rig.run(20, (_, now) => if now == 6 { fail :task_failed } else { :done })
  expect run.steps == [('a', 6), ('a', 16), ('b', 17)]
}

test "a task is told why it last started, until it's restarted again" {
  var rig = Rig.new(first: 0, last: 3)
  for task in ['a', 'b'] { rig.plan.add_task(rig.id, task, period: 10) }
  var kernel = Kernel.new(rig.plan), told = List<(Char, Int, StartReason)>()
  for now in 0..60 {
    if now == 45 { kernel.restart(rig.id) }
    kernel.tick(
      (task, edit machine) => {
        told.push((task, now, machine.start_reason))
        if now is 0 | 20 { fail :task_failed }
        :done
      },
      _ => {},
    )
  }

  expect told == [
    ('a', 0, :power_on),
    ('b', 1, :power_on),
    ('a', 10, :task_restart),
    ('b', 11, :power_on),
    ('a', 20, :task_restart),
    ('a', 30, :partition_restart),
    ('b', 31, :partition_restart),
    ('a', 40, :partition_restart),
    ('b', 41, :partition_restart),
    ('a', 50, :host_restart),
    ('b', 51, :host_restart),
  ]
}
