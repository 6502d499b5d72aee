// Who gets each tick, and how partitions are kept apart in their ports and their memory.

import playout {
  Action, Area, Fault, PartitionId, Plan, QueuingPort, Reading, Recovery, SamplingPort, Turn,
}
import sim
import tasks
import ./rig { Rig }
import ./run { Run }

type Role = producer | consumer

// In each frame of six ticks, the producer has ticks 0 and 1, and the consumer has tick 3.
type Studio { run: Run<Role>, source: PartitionId, level: SamplingPort, cues: QueuingPort }

fn Studio.new(ladder: [Action]) -> Studio {
  var plan = Plan<Role>.new(frame: 6)
  source = plan.add_partition(Recovery { ladder: copy ladder })
  sink = plan.add_partition(Recovery { ladder: copy ladder })
  plan.add_window(source, start: 0, length: 2)
  plan.add_window(sink, start: 3, length: 1)
  plan.add_task(source, :producer, period: 6)
  plan.add_task(sink, :consumer, period: 6, offset: 3)
  level = plan.add_sampling_port(source, [sink], max_size: 1, max_age: 9)
  cues = plan.add_queuing_port(source, sink, max_size: 1, capacity: 3)
  Studio { run: Run.new(plan), source, level, cues }
}

// Returns a digit for each tick in which a partition's task ran, '-' if it was idle, or else a dot.
fn owners_of(turns: [Turn<Role>]) -> Text {
  marks = turns.map(turn => match turn.partition {
    none => "."
    some(partition) => if turn.task is none { "-" } else { "{partition.index}" }
  })

  marks.join("")
}

test "a task that never finishes is stopped, and nobody gains or loses a tick" {
  var studio = Studio.new([:restart_task, :restart_partition, :stop_partition])
  studio.run.until(30, (role, edit _) => if role == :producer { :busy } else { :done })
  expect owners_of(studio.run.turns) == "00.1..00.1..00.1..--.1..--.1.."
  expect studio.run.actions()
    == [(6, :restart_task), (12, :restart_partition), (18, :stop_partition)]
  expect studio.run.kernel.is_stopped(studio.source)
}

test "a partition that the host restarts isn't blamed for the jobs that it missed" {
  var studio = Studio.new([:stop_partition])
  studio.run.until(54, (role, edit _) => if role == :producer { fail :task_failed } else { :done })
  studio.run.kernel.restart(studio.source)
  studio.run.until(66, (_, edit _) => :done)
  expect owners_of(studio.run.turns[54..]) == "0-.1..0-.1.."
  expect studio.run.incidents.size == 1 and studio.run.kernel.now() == 66
}

test "messages outlive restarts at both ends, even one sent by the step that failed" {
  action = each(Action.restart_task, Action.restart_partition)
  var studio = Studio.new([action]), received = List<u8>()
  studio.run.until(24, (role, edit machine) => {
    if role == :producer {
      expect (machine.send(studio.cues, [u8(machine.now)]) == :sent) == (machine.now < 18)
    }

    fail :task_failed
  })

  studio.run.kernel.restart(studio.source)
  studio.run.until(30, (role, edit machine) => {
    var buffer = [u8(0)]
    while role == :consumer and machine.receive(studio.cues, edit buffer) is not none {
      received.push(buffer[0])
    }

    :done
  })

  expect received == [0, 6, 12]
}

test "a stopped writer's last value goes stale" {
  var studio = Studio.new([:stop_partition]), readings = List<Reading>()
  studio.run.until(18, (role, edit machine) => {
    var buffer = [u8(0)]
    if role == :producer {
      machine.write(studio.level, [7])
      fail :task_failed
    }

    readings.push(machine.read(studio.level, edit buffer))
    :done
  })

  expect readings == [:fresh(1), :fresh(1), :stale(1)]
}

test "a panic inside tasks.isolated is one task's fault" {
  sim.allow_panics(1)
  var studio = Studio.new([:stop_partition])
  studio.run.until(12, (role, edit machine) => {
    divisor = if role == :producer { 0 } else { machine.now }
    _ = tasks.isolated(() => 100 / divisor) catch _ { fail Fault.task_failed }
    :done
  })

  expect owners_of(studio.run.turns) == "0-.1..--.1.."
}

test "an endless loop inside tasks.isolated with a CPU limit is one task's fault" {
  sim.allow_panics(2)
  var studio = Studio.new([:restart_task, :stop_partition]), reasons = List<tasks.StopReason>()
  studio.run.until(18, (role, edit _) => {
    tasks.isolated(limits: tasks.Limits { cpu: :total(50ms) }, () => {
      while role == :producer {}
    }) catch tasks.StopReport(report) {
      reasons.push(report.reason)
      fail Fault.task_failed
    }

    :done
  })

  expect owners_of(studio.run.turns) == "0-.1..0-.1..--.1.." and reasons == [:cpu, :cpu]
  expect studio.run.faults()
    == [(0, :producer, :task_failed, :restart_task), (6, :producer, :task_failed, :stop_partition)]
}

test "each of a port's readers gets its value, and nobody else does" {
  var plan = Plan<u8>.new(frame: 4)
  ids = List.filled_by(4, _ => plan.add_partition(Recovery { ladder: [:stop_partition] }))
  for i, id in ids {
    plan.add_window(id, start: i, length: 1)
    plan.add_task(id, u8(i), period: 4)
  }

  level = plan.add_sampling_port(ids[0], [ids[3], ids[1]], max_size: 1, max_age: 2)
  var run = Run.new(plan), readings = List<(u8, Reading)>()
  run.until(4, (task, edit machine) => {
    var buffer = [u8(0)]
    if task == 0 {
      machine.write(level, [7])
    } else {
      readings.push((task, machine.read(level, edit buffer)))
      expect buffer == [7]
    }

    :done
  })

  expect readings == [(1, :fresh(1)), (3, :stale(1))]
  expect run.faults() == [(2, 2, :bad_port, :stop_partition)]
}

test "each area ends just where the plan says" {
  own = each(0, 3, 9)
  shared = each(0, 3, 9)
  var plan = Plan<u8>.new(frame: 1)
  id = plan.add_partition(Recovery { ladder: [:restart_task] }, memory: shared)
  plan.add_window(id, start: 0, length: 1)
  plan.add_task(id, 0, period: 1, memory: own)
  var run = Run.new(plan)

  // Each fault restarts the task, which has to leave the sizes alone too.
  for (area, size) in [(Area.task, own), (Area.partition, shared), (Area.task, own)] {
    run.until(run.kernel.now() + 1, (_, edit machine) => {
      expect machine.store(area, 0, List.filled(size, u8(1))) succeeds
      machine.store(area, size, [1])
      :done
    })
  }

  expect run.incidents.map(it => it.fault) == [:bad_address, :bad_address, :bad_address]
}

test "of two tasks with the same priority, the one that was added first cuts in" {
  var rig = Rig.new(first: 0, last: 3)
  rig.plan.add_task(rig.id, 'a', period: 10, offset: 1)
  rig.plan.add_task(rig.id, 'b', period: 10)
  run = rig.run_until(20, (task, edit machine) => {
    if task == 'b' and machine.steps_taken < 2 { :busy } else { :done }
  })

  expect run.chart() == "b0 a1 b2 b3 b10 a11 b12 b13" and run.incidents.is_empty()
}
