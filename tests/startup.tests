// How a partition starts up. 'S' and 'T' are start-up tasks, and the other letters are periodic.

import playout {
  Action, Fault, Machine, PartitionId, PartitionState, Progress, Reading, Recovery, StartReason,
  StepLimit, Tick,
}
import ./rig { Rig, three_strikes }
import ./run { Run }

// The window is 0 to 3, and the partition has 'S' and 'M'.
fn mixer_rig(ladder: [Action] = three_strikes, limit: StepLimit = 10) -> Rig {
  var rig = Rig.new(first: 0, last: 3, ladder: ladder, memory: 8)
  rig.plan.add_startup_task(rig.id, 'S', limit, memory: 8)
  rig.plan.add_task(rig.id, 'M', period: 10)
  rig
}

// Gives the rest of the frame to a second partition, whose task is 'X'.
fn add_neighbor(edit rig: Rig) -> PartitionId {
  id = rig.plan.add_partition(Recovery { ladder: three_strikes })
  rig.plan.add_window(id, start: 4, length: 6)
  rig.plan.add_task(id, 'X', period: 10, offset: 4)
  id
}

fn done_after(steps: Int, machine: Machine) -> Progress {
  if machine.steps_taken + 1 < steps { :busy } else { :done }
}

fn set_rate(steps: Int, edit machine: Machine) -> Progress fails Fault {
  machine.store_int(:partition, 0, 48_000)
  done_after(steps, machine)
}

test "a start-up that outlasts its window makes nothing late, and moves no window" {
  var rig = mixer_rig()
  neighbor = add_neighbor(edit rig)
  var run = Run.new(rig.plan)
  for now in 0..31 {
    expect run.kernel.state(rig.id) == if now <= 11 { PartitionState.starting } else { :running }
    expect run.kernel.state(neighbor) == :running and not run.kernel.is_stopped(rig.id)
    run.until(now + 1, (task, edit machine) => {
      if task == 'S' { return set_rate(6, edit machine) }
      if task == 'M' { expect machine.load_int(:partition, 0) == 48_000 }
      :done
    })
  }

  expect run.chart() == "S0 S1 S2 S3 X4 S10 S11 X14 M20 X24 M30"
  expect run.reasons().all(reason => reason == :power_on) and run.incidents.is_empty()
}

test "restarting the partition sets it up again, and restarting a periodic task doesn't" {
  var run = Run.new(mixer_rig().plan)
  run.until(60, (task, edit machine) => {
    if task == 'S' { return set_rate(2, edit machine) }
    expect machine.load_int(:partition, 0) == 48_000
    if machine.now is 20 | 30 { fail :task_failed }
    :done
  })

  expect run.chart() == "S0 S1 M10 M20 M30 S31 S32 M40 M50"
  expect run.faults()
    == [(20, 'M', :task_failed, :restart_task), (30, 'M', :task_failed, :restart_partition)]
  expect run.reasons()
    == List.filled(4, StartReason.power_on)
      + [:task_restart]
      + List.filled(4, StartReason.partition_restart)
}

test "after a missed deadline it starts in the same tick, and passes over a waiting job" {
  var rig = Rig.new(first: 6, last: 9, ladder: [:restart_partition])
  rig.plan.add_startup_task(rig.id, 'S', limit: 10)
  rig.plan.add_task(rig.id, 'M', period: 10, offset: 6)
  rig.plan.add_task(rig.id, 'N', period: 10, offset: 7, priority: 1)
  var run = Run.new(rig.plan)
  run.until(40, (task, edit machine) => {
    if task == 'M' and machine.now < 26 { :busy } else { :done }
  })

  expect run.chart() == "S6 N7 M16 N17 M18 M19 S26 N27 M36 N37"
  expect run.faults() == [(26, 'M', :deadline_missed, :restart_partition)]
}

test "a start-up task that fails begins again alone, and then from the first one" {
  var rig = mixer_rig()
  rig.plan.add_startup_task(rig.id, 'T', limit: 10)
  var run = Run.new(rig.plan)
  run.until(21, (_, edit machine) => if machine.now is 1 | 2 { fail :task_failed } else { :done })
  expect run.chart() == "S0 T1 T2 S3 T10 M20"
  expect run.faults()
    == [(1, 'T', :task_failed, :restart_task), (2, 'T', :task_failed, :restart_partition)]
  expect run.reasons()
    == [StartReason.power_on, :power_on, :task_restart]
      + List.filled(3, StartReason.partition_restart)
}

test "finishing a start-up earns a periodic task no forgiveness" {
  var rig =
    Rig.new(first: 0, last: 3, ladder: [:restart_partition, :stop_partition], forget_after: 5)
  rig.plan.add_startup_task(rig.id, 'S', limit: 10)
  rig.plan.add_task(rig.id, 'M', period: 10)
  var run = Run.new(rig.plan)
  run.until(40, (task, edit _) => if task == 'M' { fail :task_failed } else { :done })
  expect run.chart() == "S0 M10 S11 M20"
  expect run.faults()
    == [(10, 'M', :task_failed, :restart_partition), (20, 'M', :task_failed, :stop_partition)]
}

test "while a partition starts again, its value goes stale and its message waits" {
  var rig = mixer_rig()
  neighbor = add_neighbor(edit rig)
  level = rig.plan.add_sampling_port(rig.id, [neighbor], max_size: 1, max_age: 10)
  cues = rig.plan.add_queuing_port(rig.id, neighbor, max_size: 1, capacity: 4)
  var run = Run.new(rig.plan), readings = List<Reading>(), received = List<(Tick, u8)>()
  for (end, setup_steps) in [(15, 1), (45, 6)] {
    if run.kernel.now() == 15 { run.kernel.restart(rig.id) }
    run.until(end, (task, edit machine) => {
      if task == 'S' { return done_after(setup_steps, machine) }
      var buffer = [u8(machine.now)]
      if task == 'M' {
        machine.write(level, buffer)
        expect machine.send(cues, buffer) == :sent
        return :done
      }

      readings.push(machine.read(level, edit buffer))
      if machine.now >= 24 and machine.receive(cues, edit buffer) is not none {
        received.push((machine.now, buffer[0]))
      }

      :done
    })
  }

  expect run.ticks_of('S') == [0, 20, 21, 22, 23, 30, 31] and run.ticks_of('M') == [10, 40]
  expect readings == [:empty, :fresh(1), :stale(1), :stale(1), :fresh(1)]
  expect received == [(24, 10), (44, 40)] and run.incidents.is_empty()
}

test "a restart in the middle of starting zeroes what it restarts, and no more" {
  var rig = mixer_rig()
  rig.plan.add_startup_task(rig.id, 'T', limit: 10, memory: 8)
  var run = Run.new(rig.plan), found = List<(Int, Int, Int)>()
  for end in [11, 20] {
    if run.kernel.now() == 11 { run.kernel.restart(rig.id) }
    run.until(end, (task, edit machine) => {
      (own, common) = (machine.load_int(:task, 0), machine.load_int(:partition, 0))
      found.push((machine.steps_taken, own, common))
      machine.store_int(:task, 0, own + 1)
      machine.store_int(:partition, 0, common + 1)
      if machine.now == 2 { fail :task_failed }
      if task == 'S' { :done } else { :busy }
    })
  }

  expect run.chart() == "S0 T1 T2 T3 T10 S11 T12 T13"
  expect found[..5] == [(0, 0, 0), (0, 0, 1), (1, 1, 2), (0, 0, 3), (1, 1, 4)]
  expect found[5..] == found[..3]
}

test "a partition without start-up tasks is never starting" {
  var rig = Rig.new(first: 0, last: 3)
  rig.plan.add_task(rig.id, 'M', period: 10)
  var run = Run.new(rig.plan)
  for now in 0..21 {
    expect run.kernel.state(rig.id) == :running
    run.until(now + 1, (_, edit _) => fail :task_failed)
  }

  expect run.kernel.state(rig.id) == :stopped
  run.kernel.restart(rig.id)
  expect run.kernel.state(rig.id) == :running
}

test "a start-up that's busy at its limit climbs the ladder, until the host restarts it" {
  rig = mixer_rig(limit: 3)
  var run = Run.new(rig.plan)
  run.until(25, (_, edit _) => :busy)
  expect run.chart() == "S0 S1 S2 S3 S10 S11 S12 S13 S20"
  expect run.kernel.state(rig.id) == :stopped and run.kernel.is_stopped(rig.id)

  run.kernel.restart(rig.id)
  expect run.kernel.state(rig.id) == :starting and not run.kernel.is_stopped(rig.id)
  run.until(41, (task, edit machine) => if task == 'S' { done_after(3, machine) } else { :done })
  expect run.chart() == "S0 S1 S2 S3 S10 S11 S12 S13 S20 S30 S31 S32 M40"
  expect run.reasons()[9..].all(reason => reason == :host_restart)
  expect run.faults() == [
    (2, 'S', :deadline_missed, :restart_task),
    (11, 'S', :deadline_missed, :restart_partition),
    (20, 'S', :deadline_missed, :stop_partition),
  ]
}

test "the host's restart begins from the first start-up task, before tick 0 or after a stop" {
  var rig = mixer_rig(ladder: [:stop_partition], limit: 5)
  rig.plan.add_startup_task(rig.id, 'T', limit: 5)
  var run = Run.new(rig.plan)
  run.kernel.restart(rig.id)
  run.until(12, (task, edit _) => if task == 'T' { fail :task_failed } else { :done })
  expect run.kernel.state(rig.id) == :stopped

  run.kernel.restart(rig.id)
  expect run.kernel.state(rig.id) == :starting
  run.until(14, (_, edit _) => :done)
  expect run.kernel.state(rig.id) == :running

  run.until(21, (_, edit _) => :done)
  expect run.chart() == "S0 T1 S12 T13 M20"
  expect run.faults() == [(1, 'T', :task_failed, :stop_partition)]
  expect run.reasons().all(reason => reason == :host_restart)
}

test "a late job and the start-up that it sets off can both miss a deadline in one tick" {
  var run = Run.new(mixer_rig(ladder: [:restart_partition], limit: 1).plan)
  run.until(31, (task, edit machine) => {
    if task == 'S' and machine.now != 20 { :done } else { :busy }
  })

  expect run.chart() == "S0 M10 M11 M12 M13 S20 S21 M30"
  expect run.faults() == [
    (20, 'M', :deadline_missed, :restart_partition),
    (20, 'S', :deadline_missed, :restart_partition),
  ]
}

test "a start-up task is forgiven after a quiet spell, but only if it has finished a job" {
  var rig = Rig.new(first: 0, last: 0, ladder: [:restart_task, :stop_partition], forget_after: 5)
  rig.plan.set_recovery(rig.id, :task_failed, Recovery { ladder: [:restart_partition] })
  rig.plan.add_startup_task(rig.id, 'S', limit: 1)
  rig.plan.add_task(rig.id, 'M', period: 10)
  var run = Run.new(rig.plan)
  run.until(60, (task, edit machine) => {
    if task == 'M' { fail :task_failed }
    if machine.now == 10 { :done } else { :busy }
  })

  expect run.faults() == [
    (0, 'S', :deadline_missed, :restart_task),
    (20, 'M', :task_failed, :restart_partition),
    (30, 'S', :deadline_missed, :restart_task),
    (40, 'S', :deadline_missed, :stop_partition),
  ]
}

test "a limit can be as large as any Int" {
  var run = Run.new(mixer_rig(limit: Int.max_value()).plan)
  run.until(1_000, (_, edit _) => :busy)
  expect run.ticks_of('S').size == 400 and run.ticks_of('M').is_empty()
  expect run.incidents.is_empty()
}
