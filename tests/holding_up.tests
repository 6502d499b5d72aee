// Which task an incident names as having held a late job up.

import playout { Tick }
import ./rig { Rig, Run }

// The tick of each incident, its task, and the task that held that one up.
fn blame(run: Run) -> List<(Tick, Char, Char?)> {
  run.incidents.map(it => (it.at, it.task, it.held_up_by))
}

test "a healthy task's incidents name the task that hangs" {
  var rig = Rig.new(first: 0, last: 3)
  rig.plan.add_task(rig.id, 'a', period: 100, priority: 1)
  rig.plan.add_task(rig.id, 'b', period: 10)
  run = rig.run(200, (task, _) => if task == 'a' { :busy } else { :done })
  expect run.actions() == [(10, :restart_task), (20, :restart_partition), (110, :stop_partition)]
  expect run.incidents.all(it => it.fault == :deadline_missed)
  expect blame(run) == [(10, 'b', 'a'), (20, 'b', 'a'), (110, 'b', 'a')]
}
