// Runs random systems, full of random faults, on both the kernel and the model.

import codec
import playout {
  Action, Area, Fault, Incident, Kernel, Machine, PartitionId, Plan, QueuingPort, Recovery,
  SamplingPort,
}
import random { Rng }
import ./model { Call, Model, PortSpec, RowSpec, Script, System, TaskSpec }

const partition_count = 3

fn random_system(edit rng: Rng) -> System {
  var windows = List<(Size?, Size)>()
  for partition in 0..partition_count { windows.push((partition, 1 + rng.below(4))) }
  for _ in 0..rng.below(4) {
    owner: Size? = if rng.below(2) == 0 { none } else { rng.below(partition_count) }
    windows.push((owner, 1 + rng.below(3)))
  }

  rng.shuffle(edit windows)
  frame = windows.sum(((_, length)) => length)
  System {
    windows,
    health: List.filled_by(partition_count, _ => Fault.all.map(_ => random_row(edit rng))),
    tasks: List.filled_by(3 + rng.below(6), _ => random_task(edit rng, frame)),
    ports: List.filled_by(partition_count, from => PortSpec {
      from,
      to: rng.below(partition_count),
      max_size: rng.below(4),
      max_age: rng.below(3 * frame),
      capacity: 1 + rng.below(3),
    }),
    memory: 4,
  }
}

fn random_row(edit rng: Rng) -> RowSpec {
  likely: List<Action> = [
    :restart_task,
    :restart_task,
    :restart_task,
    :restart_partition,
    :restart_partition,
    :stop_partition,
  ]
  RowSpec {
    ladder: List.filled_by(1 + rng.below(4), _ => likely[rng.below(likely.size)]),
    forget_after: if rng.below(3) == 0 { none } else { 1 + rng.below(40) },
  }
}

fn random_task(edit rng: Rng, frame: Int) -> TaskSpec {
  period = if rng.below(3) == 0 { 1 + rng.below(2 * frame) } else { frame }
  TaskSpec {
    partition: rng.below(partition_count),
    period,
    deadline: if rng.below(4) == 0 { 1 + rng.below(period) } else { period },
    offset: rng.below(2 * frame),
    priority: rng.below(3) - 1,
  }
}

// Most calls are ones that this partition may make, or few steps would get past their first.
fn random_call(edit rng: Rng, system: System, partition: Size) -> Call {
  is_wild = rng.below(15) == 0
  any_port = rng.below(system.ports.size)
  output = if is_wild { any_port } else { partition }
  input = if is_wild {
    any_port
  } else {
    system.ports.find_where(port => port.to == partition) else any_port
  }

  size = rng.below(if is_wild { 5 } else { system.ports[output].max_size + 1 })
  bytes = List.filled_by(size, _ => u8(1 + rng.below(255)))
  room = if is_wild { rng.below(4) } else { 3 }
  area = Area.all[rng.below(2)]
  address = if is_wild { rng.below(7) - 1 } else { rng.below(2) }
  match rng.below(6) {
    0 => :write(output, bytes)
    1 => :read(input, room)
    2 => :send(output, bytes)
    3 => :receive(input, room)
    4 => :store(area, address, bytes)
    else => :load(area, address, room)
  }
}

fn random_script(edit rng: Rng, system: System, now: Int) -> Script {
  owners = system.windows.flat_map(((owner, length)) => List.filled(length, owner))
  partition = owners[now % owners.size] else 0
  Script {
    calls: List.filled_by(rng.below(5), _ => random_call(edit rng, system, partition)),
    ending: match rng.below(12) {
      0 => none
      1..=3 => :busy
      else => :done
    },
  }
}

data Ports { sampling: List<SamplingPort>, queuing: List<QueuingPort> }
data Real { kernel: Kernel<Size>, partitions: List<PartitionId>, ports: Ports }

fn Real.new(system: System) -> Real {
  var plan = Plan<Size>.new(frame: system.windows.sum(((_, length)) => length))
  ids = system.health.map(rows => plan.add_partition(recovery_of(rows[0]), system.memory))
  for i, rows in system.health {
    for fault in Fault.all[1..] {
      plan.set_recovery(ids[i], fault, recovery_of(rows[Int(fault)]))
    }
  }

  var start = 0
  for (owner, length) in system.windows {
    if owner is some(i) { plan.add_window(ids[i], start, length) }
    start += length
  }

  for i, TaskSpec { partition, period, deadline, offset, priority } in system.tasks {
    plan.add_task(ids[partition], i, period, offset, deadline, priority, system.memory)
  }

  ports = Ports {
    sampling: system.ports.map(
      p => plan.add_sampling_port(ids[p.from], [ids[p.to]], p.max_size, p.max_age)
    ),
    queuing: system.ports.map(
      p => plan.add_queuing_port(ids[p.from], ids[p.to], p.max_size, p.capacity)
    ),
  }

  Real { kernel: Kernel.new(plan), partitions: ids, ports }
}

fn recovery_of(row: RowSpec) -> Recovery {
  Recovery { ladder: row.ladder, forget_after: row.forget_after }
}

fn Real.tick(edit self, script: Script) -> List<Text> {
  var steps = List<Text>(), incidents = List<Incident<Size>>(), stepped: Size? = none
  turn = @kernel.tick(
    (task, edit machine) => {
      stepped = task
      steps.push("task {task} at {machine.now} after {machine.steps_taken} steps")
      for call in script.calls { steps.push(make_call(edit machine, @ports, call)) }
      script.ending else fail Fault.task_failed
    },
    incident => incidents.push(incident),
  )

  expect turn.task == stepped and turn.at == @kernel.now() - 1

  // Missed deadlines are found before the step, and other faults end it.
  late = incidents.partition_point(incident => incident.fault == :deadline_missed)
  var log = incidents[..late].map(describe) + steps + incidents[late..].map(describe)
  if turn.partition is some(partition) { log.push("owner {partition.index}") }
  log
}

fn describe(incident: Incident<Size>) -> Text {
  Incident { at, partition, task, fault, action } = incident
  "{fault.name} in {partition.index}/{task} at {at}: {action.name}"
}

fn make_call(edit machine: Machine, ports: Ports, call: Call) -> Text fails Fault {
  var buffer = [u8(0); 4]
  match call {
    :write(port, bytes) => {
      machine.write(ports.sampling[port], bytes)
      "written"
    }
    :read(port, room) => match machine.read(ports.sampling[port], edit buffer[..room]) {
      :empty => "empty"
      :fresh(size) => "fresh {codec.hex(buffer[..size])}"
      :stale(size) => "stale {codec.hex(buffer[..size])}"
    }
    :send(port, bytes) => machine.send(ports.queuing[port], bytes).name
    :receive(port, room) => {
      size = machine.receive(ports.queuing[port], edit buffer[..room]) else return "nothing"
      "received {codec.hex(buffer[..size])}"
    }
    :store(area, at, bytes) => {
      machine.store(area, at, bytes)
      "stored"
    }
    :load(area, at, size) => {
      machine.load(area, at, edit buffer[..size])
      "loaded {codec.hex(buffer[..size])}"
    }
  }
}

// Returns the log that the two agreed on.
fn compare(seed: u64) -> List<Text> {
  var rng = random.new(seed), log = List<Text>()
  system = random_system(edit rng)
  var real = Real.new(system), model = Model.new(system)
  for now in 0..300 {
    if rng.below(40) == 0 {
      partition = rng.below(partition_count)
      real.kernel.restart(real.partitions[partition])
      model.host_restarts(partition)
    }

    script = random_script(edit rng, system, now)
    lines = real.tick(script)
    expect lines == model.tick(script)
    log.append(lines)
  }

  log
}

test "the kernel does just what the model does" (seed: u64) { _ = compare(seed) }

test "the random systems reach every answer, fault and action" {
  var log = List<Text>()
  for seed in 0..20 { log.append(compare(u64(seed))) }
  for word in ["empty", "fresh", "stale", "sent", "full", "nothing", "received", "loaded"] {
    expect log.any(line => line.starts_with(word))
  }

  for fault in Fault.all {
    for action in Action.all {
      expect log.any(line => line.starts_with(fault.name) and line.ends_with(action.name))
    }
  }
}
