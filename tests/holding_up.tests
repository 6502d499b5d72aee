// Which task an incident names as having held a late job up.

import playout { Plan, Recovery }
import ./rig { Rig }
import ./run { Run }

test "a healthy task's incidents name the task that hangs" {
  var rig = Rig.new(first: 0, last: 3)
  rig.plan.add_task(rig.id, 'a', period: 100, priority: 1)
  rig.plan.add_task(rig.id, 'b', period: 10)
  run = rig.run_until(200, (task, edit _) => if task == 'a' { :busy } else { :done })
  expect run.actions() == [(10, :restart_task), (20, :restart_partition), (110, :stop_partition)]
  expect run.incidents.all(it => it.fault == :deadline_missed)
  expect run.blame() == [(10, 'b', 'a'), (20, 'b', 'a'), (110, 'b', 'a')]
}

// Both tasks have a period of 10, and 'a' has the higher priority.
fn two_tasks(offset_of_a: Size = 0) -> Rig {
  var rig = Rig.new(first: 0, last: 3, ladder: [:restart_task])
  rig.plan.add_task(rig.id, 'a', period: 10, offset: offset_of_a, priority: 1)
  rig.plan.add_task(rig.id, 'b', period: 10)
  rig
}

test "a task that hangs isn't held up by itself, and is still named once it has been restarted" {
  run = two_tasks().run_until(11, (task, edit _) => if task == 'a' { :busy } else { :done })
  expect run.blame() == [(10, 'a', none), (10, 'b', 'a')]
}

test "only the step in the partition's own previous tick counts" {
  (offset, holder) = each((0, none), (3, some('a')))
  var rig = two_tasks(offset_of_a: offset)
  other = rig.plan.add_partition(Recovery { ladder: [:restart_task] })
  rig.plan.add_window(other, start: 9, length: 1)
  rig.plan.add_task(other, 'c', period: 10)
  run = rig.run_until(11, (task, edit _) => if task == 'b' { :busy } else { :done })
  expect run.ticks_of('c') == [9] and run.blame() == [(10, 'b', holder)]
}

test "a step that fails was held up by none, even if it says that it missed its deadline" {
  run = two_tasks()
    .run_until(2, (task, edit _) => if task == 'b' { fail :deadline_missed } else { :done })
  expect run.faults() == [(1, 'b', :deadline_missed, :restart_task)]
  expect run.blame() == [(1, 'b', none)]
}

test "a start-up task that misses its deadline was held up by none" {
  var rig = Rig.new(first: 0, last: 3)
  for task in ['a', 'b'] { rig.plan.add_startup_task(rig.id, task, limit: 1) }
  run = rig.run_until(2, (task, edit _) => if task == 'b' { :busy } else { :done })
  expect run.faults() == [(1, 'b', :deadline_missed, :restart_task)]
  expect run.blame() == [(1, 'b', none)]
}

test "a task can be held up by another of the same name, even if that name is none" {
  var plan = Plan<Int?>.new(frame: 1)
  id = plan.add_partition(Recovery { ladder: [:restart_task] })
  plan.add_window(id, start: 0, length: 1)
  for _ in 0..2 { plan.add_task(id, none, period: 1) }
  var run = Run.new(plan)
  run.until(2, (_, edit _) => :busy)
  expect run.incidents.map(it => it.held_up_by is not none) == [false, true]
}

test "every late job names the task that had the last tick, however little that one took" {
  var rig = Rig.new(first: 0, last: 3, ladder: [:restart_task, :restart_partition])
  rig.plan.add_task(rig.id, 'a', period: 10, offset: 3, priority: 3)
  rig.plan.add_task(rig.id, 'b', period: 10, priority: 2)
  rig.plan.add_task(rig.id, 'c', period: 10, priority: 1)
  run = rig.run_until(21, (task, edit _) => if task == 'b' { :busy } else { :done })
  expect run.faults() == [
    (10, 'b', :deadline_missed, :restart_task),
    (10, 'c', :deadline_missed, :restart_task),
    (20, 'b', :deadline_missed, :restart_partition),
  ]

  expect run.blame() == [(10, 'b', 'a'), (10, 'c', 'a'), (20, 'b', 'a')]
  expect run.chart() == "b0 b1 b2 a3 b10 b11 b12 a13 b20"
}
