// A slow and obvious kernel, written from the rules. It shares only the names of things with the
// real one, and keeps no cursor, cache or ring.

import codec
import playout { Action, Area, Fault, StartReason }
import ./script { Call, Script }

// A deadline of none is the whole period.
pub data TaskSpec {
  partition: Size,
  period: Int,
  deadline: Int?,
  offset: Size,
  priority: Int,
  memory: Size,
}

pub data StartupSpec { partition: Size, limit: Int, memory: Size }

pub data RowSpec { ladder: List<Action>, forget_after: Int? }

// The health table has a row for each fault.
pub data PartitionSpec { health: List<RowSpec>, memory: Size }

pub data SamplingSpec { writer: Size, readers: List<Size>, max_size: Size, max_age: Size }
pub data QueuingSpec { sender: Size, receiver: Size, max_size: Size, capacity: Size }

pub data System {
  windows: List<(Size?, Size)>,  // The owner and the length of each part of the frame.
  partitions: List<PartitionSpec>,
  tasks: List<TaskSpec>,
  startups: List<StartupSpec>,  // These are numbered after the periodic tasks.
  sampling: List<SamplingSpec>,
  queuing: List<QueuingSpec>,
}

// Whether every job has a tick. After as many jobs as the frame has ticks, their places repeat.
pub fn can_serve(owners: [Size?], task: TaskSpec) -> Bool {
  for job in 0..owners.size {
    release = task.offset + job * task.period
    var ticks = 0
    for tick in release..release + (task.deadline else task.period) {
      if owners[tick % owners.size] == task.partition { ticks += 1 }
    }

    if ticks == 0 { return false }
  }

  true
}

// A fault, and how many jobs its task had finished by then.
data PastFault { kind: Fault, at: Int, jobs_done: Int }

data TaskState {
  partition: Size,
  release: Int = 0,              // This is only for a periodic task.
  has_started_up: Bool = false,  // This is only for a start-up task.
  steps: Int = 0,
  jobs_done: Int = 0,
  reason: StartReason = :power_on,
  memory: List<u8>,
  faults: List<PastFault> = [],
}

pub type Model {
  system: System,
  tasks: List<TaskState>,
  memories: List<List<u8>>,
  stopped: Set<Size> = Set(),
  values: Map<Size, (List<u8>, Int)> = Map(),
  queues: List<List<(List<u8>, Int)>>,
  now: Int = 0,
  stepped: Map<Int, Size> = Map(),  // The task that took each tick's step.
  log: List<Text> = [],
}

pub fn Model.new(system: System) -> Model {
  Model {
    system,
    tasks: system.tasks.map(it => TaskState {
      partition: it.partition,
      release: it.offset,
      memory: blank(it.memory),
    }) + system.startups.map(it => TaskState { partition: it.partition, memory: blank(it.memory) }),
    memories: system.partitions.map(partition => blank(partition.memory)),
    queues: system.queuing.map(_ => List<(List<u8>, Int)>()),
  }
}

fn blank(size: Size) -> List<u8> { List.filled(size, u8(0)) }

// Returns a line for everything that could be seen to happen.
pub fn Model.tick(edit self, script: Script) -> List<Text> {
  if @owner(@now) is some(partition) {
    @run(partition, script)
    @log.push("owner {partition}")
  }

  for partition in @stopped.keys().sorted() { @log.push("{partition} is stopped") }
  for partition in 0..@system.partitions.size {
    @log.push("{partition}'s state is {@state(partition)}")
  }

  @now += 1
  replace(edit @log, [])
}

pub fn Model.host_restarts(edit self, partition: Size) {
  @restart_partition(partition, @now, :host_restart)
  for task in @tasks_of(partition) { @tasks[task].faults = [] }
  _ = @stopped.swap_remove(partition)
}

fn Model.state(self, partition: Size) -> Str {
  if @stopped.has(partition) { return "stopped" }
  if @next_startup(partition) is none { "running" } else { "starting" }
}

fn Model.owner(self, tick: Int) -> Size? {
  owners = @system.windows.flat_map(((owner, length)) => List.filled(length, owner))
  owners[tick % owners.size]
}

// This is -1 if the partition hasn't had a tick before.
fn Model.previous_tick(self, partition: Size) -> Int {
  var tick = @now - 1
  while tick >= 0 and @owner(tick) != partition { tick -= 1 }
  tick
}

fn Model.tasks_of(self, partition: Size) -> List<Size> {
  List.filled_by(@tasks.size, i => Size(i)).filter(i => @tasks[i].partition == partition)
}

fn Model.is_periodic(self, task: Size) -> Bool { task < @system.tasks.size }

fn Model.periodic_tasks_of(self, partition: Size) -> List<Size> {
  @tasks_of(partition).filter(i => @is_periodic(i)).sorted_by(i => -@system.tasks[i].priority)
}

fn Model.next_startup(self, partition: Size) -> Size? {
  @tasks_of(partition).first_where(i => not @is_periodic(i) and not @tasks[i].has_started_up)
}

fn Model.run(edit self, partition: Size, script: Script) {
  members = @periodic_tasks_of(partition)
  for task in members {
    deadline = @system.tasks[task].deadline else @system.tasks[task].period
    is_late = @now >= @tasks[task].release + deadline
    if is_late and @state(partition) == "running" {
      previous = @previous_tick(partition)
      holder = if @stepped.get(previous) == task { none } else { @stepped.get(previous) }
      @recover(task, :deadline_missed, resume_at: previous + 1, held_up_by: holder)
    }
  }

  if @stopped.has(partition) { return }
  waiting = members.first_where(each => @tasks[each].release <= @now)
  task = (@next_startup(partition) else waiting) else return
  @stepped[@now] = task
  @log.push("task {task} at {@now} after {@tasks[task].steps} steps")
  @log.push("told {@tasks[task].reason.name}")
  for call in script.calls {
    answer = @call(task, call) catch fault {
      if not script.catches {
        @recover(task, fault, @now + 1)
        return
      }

      "caught {fault.name}"
    }

    @log.push(answer)
  }

  match script.ending {
    none => @recover(task, :task_failed, @now + 1)
    some(:busy) => {
      @tasks[task].steps += 1
      if @is_periodic(task) { return }
      if @tasks[task].steps >= @system.startups[task - @system.tasks.size].limit {
        @recover(task, :deadline_missed, @now + 1)
      }
    }
    some(:done) => @finish_job(task)
  }
}

fn Model.finish_job(edit self, task: Size) {
  @tasks[task].steps = 0
  @tasks[task].jobs_done += 1
  if @is_periodic(task) {
    @tasks[task].release += @system.tasks[task].period
    return
  }

  @tasks[task].has_started_up = true
  partition = @tasks[task].partition
  if @state(partition) == "starting" { return }
  for each in @periodic_tasks_of(partition) {
    var release = Int(@system.tasks[each].offset)
    while release <= @now { release += @system.tasks[each].period }
    @tasks[each].release = release
  }
}

fn Model.size_of(self, task: Size, area: Area) -> Size {
  if area == :partition { return @system.partitions[@tasks[task].partition].memory }
  if @is_periodic(task) { return @system.tasks[task].memory }
  @system.startups[task - @system.tasks.size].memory
}

fn Model.check_call(self, task: Size, call: Call) fails Fault {
  partition = @tasks[task].partition
  match call {
    :write(port, bytes) => {
      if @system.sampling[port].writer != partition { fail :bad_port }
      if bytes.size > @system.sampling[port].max_size { fail :bad_size }
    }
    :read(port, room) => {
      if not @system.sampling[port].readers.has(partition) { fail :bad_port }
      if room < @system.sampling[port].max_size { fail :bad_size }
    }
    :pass_on(source, target) => {
      if not @system.sampling[source].readers.has(partition) { fail :bad_port }
      if @system.sampling[target].writer != partition { fail :bad_port }
      if @system.sampling[target].max_size < @system.sampling[source].max_size { fail :bad_size }
    }
    :send(port, bytes) => {
      if @system.queuing[port].sender != partition { fail :bad_port }
      if bytes.size > @system.queuing[port].max_size { fail :bad_size }
    }
    :look(port, room) | :receive(port, room) => {
      if @system.queuing[port].receiver != partition { fail :bad_port }
      if room < @system.queuing[port].max_size { fail :bad_size }
    }
    :store(area, at, bytes) => {
      if at < 0 or at + bytes.size > @size_of(task, area) { fail :bad_address }
    }
    :load(area, at, size) => if at < 0 or at + size > @size_of(task, area) { fail :bad_address }
  }
}

fn Model.call(edit self, task: Size, call: Call) -> Text fails Fault {
  @check_call(task, call)
  partition = @tasks[task].partition
  match call {
    :write(port, bytes) => {
      @values[port] = (bytes, @now)
      "written"
    }
    :read(port, _) => {
      (bytes, at) = @values.get(port) else return "empty"
      if @now - at > @system.sampling[port].max_age {
        "stale {codec.hex(bytes)}"
      } else {
        "fresh {codec.hex(bytes)}"
      }
    }
    :pass_on(source, target) => {
      if not @values.has(source) { return "passed nothing on" }
      @values[target] = @values[source]  // That's the bytes, and the tick of their write.
      "passed {@values[source].0.size} bytes on"
    }
    :send(port, bytes) => {
      if @queues[port].size == @system.queuing[port].capacity { return "full" }
      @queues[port].push((bytes, @now))
      "sent"
    }
    :look(port, _) => {
      (bytes, at) = @queues[port].first() else return "saw nothing"
      "saw an age of {@now - at} for {codec.hex(bytes)}"
    }
    :receive(port, _) => if @queues[port].is_empty() {
      "nothing"
    } else {
      "received {codec.hex(@queues[port].remove(0).0)}"
    }
    :store(area, at, bytes) => {
      edit memory = if area == :task { @tasks[task].memory } else { @memories[partition] }
      for i, byte in bytes { memory[at + i] = byte }
      "stored"
    }
    :load(area, at, size) => {
      memory = if area == :task { @tasks[task].memory } else { @memories[partition] }
      "loaded {codec.hex(memory[at..at + size])}"
    }
  }
}

fn Model.recover(edit self, task: Size, fault: Fault, resume_at: Int, held_up_by: Size? = none) {
  partition = @tasks[task].partition
  row = @system.partitions[partition].health[Int(fault)]

  // Count back through the earlier faults of this kind, as far as the last quiet spell in which the
  // task finished a job.
  present = PastFault { kind: fault, at: @now, jobs_done: @tasks[task].jobs_done }
  var earlier = 0, later = present
  for past in reverse @tasks[task].faults {
    if past.kind != fault { continue }
    quiet_ticks = later.at - past.at - 1
    has_worked = later.jobs_done > past.jobs_done
    if row.forget_after is some(quiet) and quiet_ticks >= quiet and has_worked { break }
    earlier += 1
    later = past
  }

  action = row.ladder[min(earlier, row.ladder.size - 1)]
  @tasks[task].faults.push(present)
  hint = if held_up_by is some(holder) { ", held up by {holder}" } else { "" }
  @log.push("{fault.name} in {partition}/{task} at {@now}{hint}: {action.name}")
  match action {
    :restart_task => @restart_task(task, resume_at, :task_restart)
    :restart_partition => @restart_partition(partition, resume_at, :partition_restart)
    :stop_partition => _ = @stopped.add(partition)
  }
}

fn Model.restart_task(edit self, task: Size, resume_at: Int, reason: StartReason) {
  @tasks[task].memory = blank(@size_of(task, :task))
  @tasks[task].steps = 0
  @tasks[task].reason = reason
  @tasks[task].has_started_up = false
  while @is_periodic(task) and @tasks[task].release < resume_at {
    @tasks[task].release += @system.tasks[task].period
  }
}

fn Model.restart_partition(edit self, partition: Size, resume_at: Int, reason: StartReason) {
  @memories[partition] = blank(@system.partitions[partition].memory)
  for task in @tasks_of(partition) { @restart_task(task, resume_at, reason) }
}
