// When a task is forgiven, and with which job it resumes.

import ./rig { Rig, three_strikes }

test "a task that hangs in every job is stopped" {
  var rig = Rig.new(first: 6, last: 9, forget_after: 15)
  rig.plan.add_task(rig.id, 'a', period: 10)
  expect rig.run(100, (_, _) => :busy).incidents.map(it => it.action) == three_strikes
}

test "a task that fails every job is stopped, even if its period is longer than forget_after" {
  var rig = Rig.new(first: 0, last: 3, forget_after: 50)
  rig.plan.add_task(rig.id, 'a', period: 100)
  expect rig.run(600, (_, _) => fail :task_failed).actions()
    == [(0, :restart_task), (100, :restart_partition), (200, :stop_partition)]
}

test "a finished job only earns forgiveness for the faults before it" {
  var rig = Rig.new(first: 0, last: 3, forget_after: 50)
  rig.plan.add_task(rig.id, 'a', period: 100)
  run = rig.run(600, (_, now) => if now == 100 { :done } else { fail :task_failed })
  expect run.actions()
    == [(0, :restart_task), (200, :restart_task), (300, :restart_partition), (400, :stop_partition)]
}

test "a task isn't forgiven for another's finished jobs, or for steps that finish nothing" {
  var rig = Rig.new(first: 0, last: 3, forget_after: 50)
  rig.plan.add_task(rig.id, 'a', period: 100)
  rig.plan.add_task(rig.id, 'b', period: 10, priority: 1)
  run = rig.run(600, (task, now) => {
    if task == 'b' { :done } else if now % 100 == 1 { :busy } else { fail :task_failed }
  })

  expect run.actions() == [(2, :restart_task), (102, :restart_partition), (202, :stop_partition)]
}
