// A slow and obvious kernel, written from the rules. It shares only the names of things with the
// real one, and keeps no cursor, cache or ring.

import codec
import playout { Action, Area, Fault, Progress }

pub data TaskSpec { partition: Size, period: Int, deadline: Int, offset: Size, priority: Int }
pub data RowSpec { ladder: List<Action>, forget_after: Int? }

// Each of these is both a sampling port and a queuing port.
pub data PortSpec { from: Size, to: Size, max_size: Size, max_age: Size, capacity: Size }

pub data System {
  windows: List<(Size?, Size)>,  // The owner and the length of each part of the frame.
  health: List<List<RowSpec>>,   // By partition, and then by fault.
  tasks: List<TaskSpec>,
  ports: List<PortSpec>,
  memory: Size,  // The size of every area.
}

// A call that a task makes. The last Size of a `read`, `receive` or `load` is its buffer's.
pub type Call =
  | write(Size, List<u8>)
  | read(Size, Size)
  | send(Size, List<u8>)
  | receive(Size, Size)
  | store(Area, Int, List<u8>)
  | load(Area, Int, Size)

// What to do in a tick, whichever task gets it. An ending of none is a fault.
pub data Script { calls: List<Call>, ending: Progress? }

data TaskState { release: Int, steps: Int = 0, memory: List<u8>, faults: List<(Fault, Int)> = [] }

pub type Model {
  system: System,
  tasks: List<TaskState>,
  memories: List<List<u8>>,
  stopped: Set<Size> = Set(),
  values: Map<Size, (List<u8>, Int)> = Map(),
  queues: List<List<List<u8>>>,
  now: Int = 0,
  log: List<Text> = [],
}

pub fn Model.new(system: System) -> Model {
  blank = List.filled(system.memory, u8(0))
  Model {
    system,
    tasks: system.tasks.map(task => TaskState { release: task.offset, memory: blank }),
    memories: system.health.map(_ => blank),
    queues: system.ports.map(_ => List<List<u8>>()),
  }
}

// Returns a line for everything that could be seen to happen.
pub fn Model.tick(edit self, script: Script) -> List<Text> {
  owners = @system.windows.flat_map(((owner, length)) => List.filled(length, owner))
  if owners[@now % owners.size] is some(partition) {
    @run(partition, script)
    @log.push("owner {partition}")
  }

  @now += 1
  replace(edit @log, [])
}

pub fn Model.host_restarts(edit self, partition: Size) {
  @restart_partition(partition, @now)
  for task in @tasks_of(partition) { @tasks[task].faults = [] }
  _ = @stopped.swap_remove(partition)
}

fn Model.tasks_of(self, partition: Size) -> List<Size> {
  List
    .filled_by(@tasks.size, i => Size(i))
    .filter(i => @system.tasks[i].partition == partition)
    .sorted_by(i => -@system.tasks[i].priority)
}

fn Model.run(edit self, partition: Size, script: Script) {
  members = @tasks_of(partition)
  for task in members {
    is_late = @now >= @tasks[task].release + @system.tasks[task].deadline
    if is_late and not @stopped.has(partition) { @recover(task, :deadline_missed, @now) }
  }

  if @stopped.has(partition) { return }
  task = members.first_where(each => @tasks[each].release <= @now) else return
  @log.push("task {task} at {@now} after {@tasks[task].steps} steps")
  for call in script.calls {
    answer = @call(task, call) catch fault {
      @recover(task, fault, @now + 1)
      return
    }

    @log.push(answer)
  }

  match script.ending {
    none => @recover(task, :task_failed, @now + 1)
    some(:busy) => @tasks[task].steps += 1
    some(:done) => {
      @tasks[task].steps = 0
      @tasks[task].release += @system.tasks[task].period
    }
  }
}

fn Model.call(edit self, task: Size, call: Call) -> Text fails Fault {
  partition = @system.tasks[task].partition
  match call {
    :write(port, bytes) | :send(port, bytes) => {
      if @system.ports[port].from != partition { fail :bad_port }
      if bytes.size > @system.ports[port].max_size { fail :bad_size }
    }
    :read(port, room) | :receive(port, room) => {
      if @system.ports[port].to != partition { fail :bad_port }
      if room < @system.ports[port].max_size { fail :bad_size }
    }
    :store(_, at, bytes) => if at < 0 or at + bytes.size > @system.memory { fail :bad_address }
    :load(_, at, size) => if at < 0 or at + size > @system.memory { fail :bad_address }
  }

  match call {
    :write(port, bytes) => {
      @values[port] = (bytes, @now)
      "written"
    }
    :read(port, _) => {
      (bytes, at) = @values.get(port) else return "empty"
      if @now - at > @system.ports[port].max_age {
        "stale {codec.hex(bytes)}"
      } else {
        "fresh {codec.hex(bytes)}"
      }
    }
    :send(port, bytes) => {
      if @queues[port].size == @system.ports[port].capacity { return "full" }
      @queues[port].push(bytes)
      "sent"
    }
    :receive(port, _) => if @queues[port].is_empty() {
      "nothing"
    } else {
      "received {codec.hex(@queues[port].remove(0))}"
    }
    :store(area, at, bytes) => {
      edit memory = if area == :task { @tasks[task].memory } else { @memories[partition] }
      for i, byte in bytes { memory[at + i] = byte }
      "stored"
    }
    :load(area, at, size) => {
      memory = if area == :task { @tasks[task].memory } else { @memories[partition] }
      "loaded {codec.hex(memory[at..at + size])}"
    }
  }
}

fn Model.recover(edit self, task: Size, fault: Fault, resume_at: Int) {
  partition = @system.tasks[task].partition
  row = @system.health[partition][Int(fault)]

  // Count back through the earlier faults of this kind, as far as the last quiet spell.
  var earlier = 0, later = @now
  for (kind, at) in reverse @tasks[task].faults {
    if kind != fault { continue }
    if row.forget_after is some(quiet) and later - at >= quiet { break }
    earlier += 1
    later = at
  }

  action = row.ladder[min(earlier, row.ladder.size - 1)]
  @tasks[task].faults.push((fault, @now))
  @log.push("{fault.name} in {partition}/{task} at {@now}: {action.name}")
  match action {
    :restart_task => @restart_task(task, resume_at)
    :restart_partition => @restart_partition(partition, resume_at)
    :stop_partition => _ = @stopped.add(partition)
  }
}

fn Model.restart_task(edit self, task: Size, resume_at: Int) {
  edit state = @tasks[task]
  state.memory = List.filled(@system.memory, u8(0))
  state.steps = 0
  while state.release < resume_at { state.release += @system.tasks[task].period }
}

fn Model.restart_partition(edit self, partition: Size, resume_at: Int) {
  @memories[partition] = List.filled(@system.memory, u8(0))
  for task in @tasks_of(partition) { @restart_task(task, resume_at) }
}
