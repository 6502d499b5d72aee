// Runs random systems, full of random faults, on both the kernel and the model.

import playout { Action, Area, Fault, Incident, PartitionId, Plan, Recovery, StartReason }
import random { Rng }
import ./model {
  Model, PartitionSpec, QueuingSpec, RowSpec, SamplingSpec, StartupSpec, System, TaskSpec,
  can_serve,
}
import ./run { Run }
import ./script { Call, PortNames, Script }

const partition_count = 3
const most_memory = 7

fn random_system(edit rng: Rng, startups: Size) -> System {
  var windows = List<(Size?, Size)>()
  for partition in 0..partition_count { windows.push((partition, 1 + rng.below(4))) }
  for _ in 0..rng.below(4) {
    owner: Size? = if rng.below(2) == 0 { none } else { rng.below(partition_count) }
    windows.push((owner, 1 + rng.below(3)))
  }

  rng.shuffle(edit windows)
  owners = windows.flat_map(((owner, length)) => List.filled(length, owner))
  frame = owners.size
  System {
    windows,
    partitions: List.filled_by(partition_count, _ => PartitionSpec {
      health: Fault.all.map(_ => random_row(edit rng)),
      memory: rng.below(most_memory + 1),
    }),
    tasks: List.filled_by(3 + rng.below(6), _ => random_task(edit rng, owners)),
    startups: List.filled_by(startups, _ => StartupSpec {
      partition: rng.below(partition_count),
      limit: 1 + rng.below(4),
      memory: rng.below(most_memory + 1),
    }),
    sampling: List.filled_by(3 + rng.below(4), _ => SamplingSpec {
      writer: rng.below(partition_count),
      // There may be no reader or several, in any order, and one may be named twice.
      readers: List.filled_by(rng.below(5), _ => Size(rng.below(partition_count))),
      max_size: rng.below(4),
      max_age: rng.below(3 * frame),
    }),
    queuing: List.filled_by(3 + rng.below(4), _ => QueuingSpec {
      sender: rng.below(partition_count),
      receiver: rng.below(partition_count),
      max_size: rng.below(4),
      capacity: 1 + rng.below(3),
    }),
  }
}

fn random_row(edit rng: Rng) -> RowSpec {
  likely: List<Action> = [
    :restart_task,
    :restart_task,
    :restart_task,
    :restart_partition,
    :restart_partition,
    :stop_partition,
  ]
  RowSpec {
    ladder: List.filled_by(1 + rng.below(4), _ => likely[rng.below(likely.size)]),
    forget_after: if rng.below(3) == 0 { none } else { 1 + rng.below(40) },
  }
}

// A plan with a task that can't be served is refused, which serving.tests checks.
fn random_task(edit rng: Rng, owners: [Size?]) -> TaskSpec {
  frame = owners.size
  loop {
    period = if rng.below(2) == 0 { 1 + rng.below(2 * frame) } else { frame }
    task = TaskSpec {
      partition: rng.below(partition_count),
      period,
      deadline: if rng.below(3) == 0 { 1 + rng.below(period) } else { none },
      offset: rng.below(2 * frame),
      priority: rng.below(3) - 1,
      memory: rng.below(most_memory + 1),
    }

    if can_serve(owners, task) { return task }
  }
}

// Most calls are ones that this partition may make, or few steps would get past their first.
fn random_call(edit rng: Rng, system: System, partition: Size) -> Call {
  any_end = rng.below(20) == 0
  any_size = rng.below(10) == 0
  room = if any_size { rng.below(4) } else { 3 }
  area = Area.all[rng.below(2)]
  address = if any_size { rng.below(most_memory + 3) - 1 } else { rng.below(2) }
  System { sampling, queuing, .. } = system
  match rng.below(8) {
    0 => {
      port = random_port(edit rng, sampling, it => any_end or it.writer == partition)
      :write(port, random_bytes(edit rng, if any_size { 4 } else { sampling[port].max_size }))
    }
    1 => :read(random_port(edit rng, sampling, it => any_end or it.readers.has(partition)), room)
    2 => {
      port = random_port(edit rng, queuing, it => any_end or it.sender == partition)
      :send(port, random_bytes(edit rng, if any_size { 4 } else { queuing[port].max_size }))
    }
    3 => :receive(random_port(edit rng, queuing, it => any_end or it.receiver == partition), room)
    4 => :store(area, address, random_bytes(edit rng, 3))
    5 => :load(area, address, rng.below(4))
    6 => :look(random_port(edit rng, queuing, it => any_end or it.receiver == partition), room)
    else => {
      source = random_port(edit rng, sampling, it => any_end or it.readers.has(partition))
      target = random_port(edit rng, sampling, it => {
        fits = it.max_size >= sampling[source].max_size
        (any_end or it.writer == partition) and (any_size or fits)
      })

      :pass_on(source, target)
    }
  }
}

// Picks a port that suits, or any port if none does.
fn random_port<Port>(edit rng: Rng, ports: [Port], suits: fn(Port) -> Bool) -> Size {
  suitable = List.filled_by(ports.size, i => Size(i)).filter(i => suits(ports[i]))
  rng.choice(suitable) else rng.below(ports.size)
}

fn random_bytes(edit rng: Rng, most: Size) -> List<u8> {
  List.filled_by(rng.below(most + 1), _ => u8(1 + rng.below(255)))
}

fn random_script(edit rng: Rng, system: System, now: Int) -> Script {
  owners = system.windows.flat_map(((owner, length)) => List.filled(length, owner))
  partition = owners[now % owners.size] else 0
  Script {
    calls: List.filled_by(rng.below(5), _ => random_call(edit rng, system, partition)),
    catches: rng.below(2) == 0,
    ending: match rng.below(12) {
      0 => none
      1..=3 => :busy
      else => :done
    },
  }
}

data Real {
  run: Run<Size>,
  partitions: List<PartitionId>,
  ports: PortNames,
  periodic_tasks: List<TaskSpec>,
}

fn Real.new(system: System, edit rng: Rng) -> Real {
  var plan = Plan<Size>.new(frame: system.windows.sum(((_, length)) => length))
  ids = system.partitions.map(it => plan.add_partition(recovery_of(it.health[0]), it.memory))
  for i, partition in system.partitions {
    for fault in Fault.all[1..] {
      plan.set_recovery(ids[i], fault, recovery_of(partition.health[Int(fault)]))
    }
  }

  // The windows are added in any order.
  var windows = List<(Size, Size, Size)>(), next = 0
  for (owner, length) in system.windows {
    if owner is some(i) { windows.push((i, next, length)) }
    next += length
  }

  rng.shuffle(edit windows)
  for (i, start, length) in windows { plan.add_window(ids[i], start, length) }

  for i, TaskSpec { partition, period, deadline, offset, priority, memory } in system.tasks {
    plan.add_task(ids[partition], i, period, offset, deadline, priority, memory)
  }

  for i, StartupSpec { partition, limit, memory } in system.startups {
    plan.add_startup_task(ids[partition], system.tasks.size + i, limit, memory)
  }

  ports = PortNames {
    sampling: system.sampling.map(
      p => plan.add_sampling_port(ids[p.writer], p.readers.map(i => ids[i]), p.max_size, p.max_age)
    ),
    queuing: system.queuing.map(
      p => plan.add_queuing_port(ids[p.sender], ids[p.receiver], p.max_size, p.capacity)
    ),
  }

  Real { run: Run.new(plan), partitions: ids, ports, periodic_tasks: system.tasks }
}

fn recovery_of(row: RowSpec) -> Recovery {
  Recovery { ladder: row.ladder, forget_after: row.forget_after }
}

fn Real.tick(edit self, script: Script) -> List<Text> {
  now = @run.kernel.now()
  earlier = @run.incidents.size
  var steps = List<Text>()
  @run.until(now + 1, (task, edit machine) => {
    steps.push("task {task} at {machine.now} after {machine.steps_taken} steps")
    steps.push("told {machine.start_reason.name}")
    script.play(edit machine, @ports, edit steps)
  })

  incidents = @run.incidents[earlier..]

  // The operator is never sent to a task that couldn't have taken the late one's tick.
  for incident in incidents {
    holder = incident.held_up_by else continue
    expect holder != incident.task
    expect @periodic_tasks[holder].partition == incident.partition.index
    expect @periodic_tasks[holder].priority >= @periodic_tasks[incident.task].priority
  }

  // Periodic tasks' missed deadlines are found before the step, and other faults end it.
  late =
    incidents.partition_point(it => it.fault == :deadline_missed and it.task < @periodic_tasks.size)
  var log = incidents[..late].map(describe) + steps + incidents[late..].map(describe)
  if @run.turns[now].partition is some(partition) { log.push("owner {partition.index}") }
  for id in @partitions {
    if @run.kernel.is_stopped(id) { log.push("{id.index} is stopped") }
  }

  for id in @partitions {
    log.push("{id.index}'s state is {@run.kernel.state(id).name}")
  }

  log
}

fn describe(incident: Incident<Size>) -> Text {
  Incident { at, partition, task, fault, action, held_up_by } = incident
  hint = if held_up_by is some(holder) { ", held up by {holder}" } else { "" }
  "{fault.name} in {partition.index}/{task} at {at}{hint}: {action.name}"
}

// Returns the log that the two agreed on.
fn compare(seed: u64, startups: Size) -> List<Text> {
  var rng = random.new(seed), log = List<Text>()
  system = random_system(edit rng, startups)
  var real = Real.new(system, edit rng), model = Model.new(system)
  for now in 0..300 {
    if rng.below(40) == 0 {
      partition = rng.below(partition_count)
      real.run.kernel.restart(real.partitions[partition])
      model.host_restarts(partition)
    }

    script = random_script(edit rng, system, now)
    lines = real.tick(script)
    expect lines == model.tick(script)
    log.append(lines)
  }

  log
}

test "the kernel does just what the model does" (seed: u64) { _ = compare(seed, startups: 0) }

type StartupCount = Int where 1 <= it <= 7

test "it does so with start-up tasks too" (seed: u64, startups: StartupCount) {
  _ = compare(seed, startups)
}

test "the random systems reach every answer, fault and action" {
  var log = List<Text>()
  for seed in 0..20 { log.append(compare(u64(seed), startups: 0)) }
  for word in [
    "empty", "fresh", "stale", "sent", "full", "nothing", "received", "loaded", "caught",
    "passed nothing", "passed 0 bytes", "passed 3 bytes", "saw nothing", "saw an age of 0 ",
    "saw an age of 20 ",
  ] {
    expect log.any(line => line.starts_with(word))
  }

  for reason in StartReason.all { expect log.has("told {reason.name}") }
  for action in Action.all {
    expect log.any(line => line.contains("held up by") and line.ends_with(action.name))
  }

  for fault in Fault.all {
    for action in Action.all {
      expect log.any(line => line.starts_with(fault.name) and line.ends_with(action.name))
    }
  }
}

test "their start-up tasks reach every reason, and every action for a failure and for a limit" {
  var seen = List<Text>()
  for seed in 0..20 {
    var rng = random.new(u64(seed))
    first = random_system(edit rng, startups: 5).tasks.size
    log = compare(u64(seed), startups: 5)
    for task in first..first + 5 {
      for i, line in log {
        if line.starts_with("task {task} at") { seen.push(log[i + 1]) }
        if line.contains("/{task} at") { seen.push(line) }
      }
    }
  }

  for reason in StartReason.all { expect seen.has("told {reason.name}") }
  for fault in [Fault.task_failed, Fault.deadline_missed] {
    for action in Action.all {
      expect seen.any(line => line.starts_with(fault.name) and line.ends_with(action.name))
    }
  }
}
