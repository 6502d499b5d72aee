// A partition's tasks and memory, what it does with one of its ticks, and how it recovers.

import ./dispatch { Dispatcher, Job }
import ./health { Action, Fault, HealthTable, History }
import ./machine { Machine }
import ./units { Tick, last_tick }

// Partitions are numbered from 0, in the order they were added to their plan.
pub type PartitionId { pub readonly index: Size }

PartitionId is Equal

internal fn PartitionId.new(index: Size) -> PartitionId { PartitionId { index } }

// What a step says about its job.
pub type Progress = busy | done

// A fault, and what the kernel did about it.
pub data Incident<Task: Plain> {
  at: Tick,
  partition: PartitionId,
  task: Task,
  fault: Fault,
  action: Action,
}

internal data TaskPlan<Task: Plain> { task: Task, priority: Int, first_job: Job, memory: Size }

internal data PartitionPlan<Task: Plain> {
  health: HealthTable,
  memory: Size,
  tasks: List<TaskPlan<Task>> = [],
}

// The history outlasts restarts, or faults would never escalate.
type Member<Task: Plain> { task: Task, memory: List<u8>, history: History = History {} }

internal type Partition<Task: Plain> {
  id: PartitionId,
  health: HealthTable,
  memory: List<u8>,
  members: List<Member<Task>>,  // These are in the same order as the dispatcher's jobs.
  dispatcher: Dispatcher,
  pub readonly is_stopped: Bool = false,
}
  claim @members.size == @dispatcher.jobs.size

internal fn Partition.new(id: PartitionId, plan: PartitionPlan<Task>) -> Partition<Task> {
  var tasks = copy plan.tasks
  tasks.sort_with((a, b) => a.priority > b.priority)
  Partition {
    id,
    health: plan.health,
    memory: List.filled(plan.memory, u8(0)),
    members: tasks.map(each => Member { task: each.task, memory: List.filled(each.memory, u8(0)) }),
    dispatcher: Dispatcher.new(tasks.map(each => each.first_job)),
  }
}

// Spends one of the partition's own ticks, and returns the task that took a step in it.
internal fn Partition.run(
  edit self,
  edit machine: Machine,
  now: Tick,
  step: fn(Task, edit Machine) -> Progress fails Fault,
  report: fn(Incident<Task>),
) -> Task? {
  require now < last_tick

  if @is_stopped { return none }
  if @dispatcher.has_late_job(now) {
    for i in 0..@members.size {
      if not @dispatcher.is_late(i, now) { continue }
      report(@recover(i, :deadline_missed, now, resume_at: now))
      if @is_stopped { return none }
    }
  }

  i = try @dispatcher.pick(now)
  machine.enter(@id.index, now, @dispatcher.jobs[i].steps_taken)
  machine.swap_memory(edit @members[i].memory, edit @memory)
  progress = step(@members[i].task, edit machine) catch fault {
    machine.swap_memory(edit @members[i].memory, edit @memory)
    report(@recover(i, fault, now, resume_at: now + 1))
    return @members[i].task
  }

  machine.swap_memory(edit @members[i].memory, edit @memory)
  match progress {
    :busy => @dispatcher.count_step(i)
    :done => @dispatcher.finish_job(i)
  }

  @members[i].task
}

// Takes the action that the health table gives for this fault.
fn Partition.recover(
  edit self,
  i: Size,
  fault: Fault,
  now: Tick,
  resume_at: Tick,
) -> Incident<Task> {
  action = @members[i].history.escalate(@health, fault, now)
  match action {
    :restart_task => @restart_task(i, resume_at)
    :restart_partition => @restart(resume_at)
    :stop_partition => @is_stopped = true
  }

  Incident { at: now, partition: @id, task: @members[i].task, fault, action }
}

fn Partition.restart_task(edit self, i: Size, resume_at: Tick) {
  @members[i].memory.fill(0)
  @dispatcher.drop_job(i, resume_at)
}

fn Partition.restart(edit self, resume_at: Tick) {
  @memory.fill(0)
  for i in 0..@members.size { @restart_task(i, resume_at) }
}

// Restarts the partition at the host's request, even if it's stopped, and forgets its faults.
internal fn Partition.start_afresh(edit self, now: Tick) {
  @restart(resume_at: now)
  for edit member in @members { member.history = History {} }
  @is_stopped = false
}
