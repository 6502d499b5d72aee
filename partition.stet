// A partition's tasks and memory, and what it does with one of its ticks.

// What it does about a fault.
part partition/recovery

// The terms that its claims and proved.stet's laws are written in. None of these ever runs.
part partition/layout_rules, partition/memory_rules, partition/job_rules
part partition/fault_rules, partition/startup_rules

import ./dispatch { Dispatcher, Job }
import ./health { Action, Fault, HealthTable, History }
import ./machine { Ports, Machine, StartReason }
import ./schedule { Timetable }
import ./serving { has_tick, serves }
import ./startup { Startup }
import ./storage { zeros }
import ./units { Instant, StepLimit, Tick, last_tick }

// Partitions are numbered from 0, in the order they were added to their plan.
pub type PartitionId { pub readonly index: Size }

PartitionId is Equal

internal fn PartitionId.new(index: Size) -> PartitionId { PartitionId { index } }

// What a step says about its job.
pub type Progress = busy | done

pub type PartitionState = starting | running | stopped

// A fault, and what the kernel did about it.
pub data Incident<Task: Plain> {
  at: Tick,
  partition: PartitionId,
  task: Task,
  fault: Fault,
  action: Action,
  // For a periodic job that was found late, the task that took the step in the partition's previous
  // tick, unless that was the late task itself. It's only a hint, and the fault is still `task`'s.
  held_up_by: Task? = none,
}

internal data TaskPlan<Task: Plain> { task: Task, priority: Int, first_job: Job, memory: Size }
internal data StartupPlan<Task: Plain> { task: Task, limit: StepLimit, memory: Size }

internal data PartitionPlan<Task: Plain> {
  health: HealthTable,
  memory: Size,
  tasks: List<TaskPlan<Task>> = [],
  startup_tasks: List<StartupPlan<Task>> = [],
}

// The history outlasts restarts, or faults would never escalate.
type Member<Task: Plain> {
  task: Task,
  memory: List<u8>,
  start_reason: StartReason = :power_on,
  history: History = History {},
}

internal type Partition<Task: Plain> {
  pub readonly id: PartitionId,
  health: HealthTable,
  memory: List<u8>,
  // The periodic tasks come first, in the same order as the dispatcher's jobs. The start-up tasks
  // follow, in the order that they run. The dispatcher and the start-up both pick from this list.
  members: List<Member<Task>>,
  dispatcher: Dispatcher,
  pub readonly startup: Startup,
  pub readonly is_stopped: Bool = false,
  pub readonly away_since: Tick = 0,  // The tick after the last one that it had while not stopped.
  stepped_member: Size? = none,       // The member that took a step in that last one, if any did.
}
  claim @members.size == @dispatcher.jobs.size + @startup.limits.size
  claim @startup.first_member == @dispatcher.jobs.size
  claim if @stepped_member is some(i) { i < @members.size }

internal fn Partition.new(id: PartitionId, plan: PartitionPlan<Task>) -> Partition<Task> {
  claim result.id == id and result.is_new_from(plan)

  tasks = by_priority(plan.tasks)
  Partition {
    id,
    health: plan.health,
    memory: zeros(plan.memory, u8(0)),
    members: tasks.map(each => Member.new(each.task, each.memory))
      + plan.startup_tasks.map(each => Member.new(each.task, each.memory)),
    dispatcher: Dispatcher.new(tasks.map(each => each.first_job)),
    startup: Startup.new(
      first_member: tasks.size,
      limits: plan.startup_tasks.map(each => each.limit),
    ),
  }
}

fn Member.new(task: Task, memory: Size) -> Member<Task> {
  Member { task, memory: zeros(memory, u8(0)) }
}

fn by_priority<Task: Plain>(tasks: [TaskPlan<Task>]) -> List<TaskPlan<Task>> {
  claim is_permutation(result, tasks)
  claim every j in 0..result.size {
    every i in 0..j { result[i].priority >= result[j].priority }
  }

  var sorted = copy tasks
  sorted.sort_with((a, b) => a.priority > b.priority)
  sorted
}

internal fn Partition.state(self) -> PartitionState {
  claim (result == :stopped) == @is_stopped
  claim (result == :starting) == (not @is_stopped and not @has_started_up())

  if @is_stopped { :stopped } else if @startup.is_under_way() { :starting } else { :running }
}

// Spends one of the partition's own ticks, and returns the task that took a step in it. Its stages
// are `inline`, since a tick takes up to a tenth more instructions if they aren't.
internal fn Partition.run(
  edit self,
  edit ports: Ports,
  now: Tick,
  step: fn(Task, edit Machine) -> Progress fails Fault,
  report: fn(Incident<Task>),
) -> Task? {
  require now < last_tick
  proved require @is_stopped or @has_no_late_job_from(@away_since, now)

  // That the lent memory keeps its size is a law in proved.stet. Here it would have to hold for an
  // unknown `step`, and if it isn't proved for that, an importer can assume none of our claims.
  claim @id == old @id and @has_tasks_of(old self)
  claim old @is_stopped or @away_since == now + 1
  claim if old @is_stopped {
    result is none and identical(self, old self) and identical(ports, old ports)
  }

  claim if result is some(task) {
    any member in old @members { identical(member.task, task) }
  }

  claim @keeps_other_tasks_memory(old self, result, had_fault: true)
  claim Partition<Task>.recover called
    or @keeps_other_tasks_memory(old self, result, had_fault: false)

  // If no job is late, the next start-up task runs, or else the most urgent job. If any is late,
  // that's a fault in this very tick.
  claim if not old @is_stopped and (old self).is_on_time(now) {
    (old self).is_next_to_step(result, now)
  }

  claim old @is_stopped
    or (old self).is_on_time(now)
    or Partition<Task>.recover(fault: :deadline_missed) called
  claim @is_stopped or @is_on_time(now)

  if @is_stopped { return none }

  @begin_tick(now, report)
  match @state() {
    :stopped => none
    :starting => @run_startup_task(edit ports, now, step, report)
    :running => @run_periodic_task(edit ports, now, step, report)
  }
}

// Deals with the jobs that have become late, which may restart or stop the partition. Then puts
// this tick on record, as one with no step yet.
inline fn Partition.begin_tick(edit self, now: Tick, report: fn(Incident<Task>)) {
  // A job that was released while the partition was away has lost nothing, so it's no part of a
  // missed deadline. Nor can it be late already, in a plan that was accepted.
  if not @startup.is_under_way() and @dispatcher.has_late_job(now) {
    @recover_late_jobs(now, resume_at: @away_since, @stepped_member, report)
  }

  @away_since = now + 1
  @stepped_member = none
}

// Gives the tick to the waiting job with the highest priority, if any is waiting.
inline fn Partition.run_periodic_task(
  edit self,
  edit ports: Ports,
  now: Tick,
  step: fn(Task, edit Machine) -> Progress fails Fault,
  report: fn(Incident<Task>),
) -> Task? {
  i = try @dispatcher.pick(now)
  match @take_step(i, @dispatcher.jobs[i].steps_taken, edit ports, now, step) {
    :failed(fault) => report(@recover(i, fault, now, resume_at: now + 1))
    :busy => @dispatcher.count_step(i)
    :done => @dispatcher.finish_job(i)
  }

  @members[i].task
}

// Gives the tick to the first start-up task that hasn't finished.
inline fn Partition.run_startup_task(
  edit self,
  edit ports: Ports,
  now: Tick,
  step: fn(Task, edit Machine) -> Progress fails Fault,
  report: fn(Incident<Task>),
) -> Task {
  i = @startup.pick()
  match @take_step(i, @startup.steps_taken, edit ports, now, step) {
    :failed(fault) => report(@recover(i, fault, now, resume_at: now + 1))
    :busy if @startup.is_on_last_step() =>
      report(@recover(i, :deadline_missed, now, resume_at: now + 1))
    :busy => @startup.count_step()
    :done => @finish_startup_job(now)
  }

  @members[i].task
}

// How a step ended.
type Outcome = busy | done | failed(Fault)

// Lends member `i` the machine for one step, and notes that it has stepped, and if it has finished.
// A failure is left for the caller to recover from, after `give_back`. Until then the memory is in
// the machine, where a restart wouldn't zero it.
inline fn Partition.take_step(
  edit self,
  i: Size,
  steps_taken: Tick,
  edit ports: Ports,
  now: Tick,
  step: fn(Task, edit Machine) -> Progress fails Fault,
) -> Outcome {
  @stepped_member = i
  edit member = @members[i]
  var machine = Machine.lend(
    @id.index,
    now,
    steps_taken,
    member.start_reason,
    edit ports,
    edit member.memory,
    edit @memory,
  )

  outcome: Outcome = match step(member.task, edit machine) {
    :busy => :busy
    :done => :done
  } catch fault {
    :failed(fault)
  }

  machine.give_back(edit ports, edit member.memory, edit @memory)
  if outcome == :done { member.history.finished_at = now }
  outcome
}

// After the last start-up job, each periodic task resumes with a job that has lost no tick to it.
fn Partition.finish_startup_job(edit self, now: Tick) {
  proved require @startup.is_under_way() and now < last_tick

  claim @has_layout_of(old self) and @keeps_jobs_from(old self, now + 1)
  claim identical(@members, old @members) and @memory == old @memory
  claim @startup.finished == old @startup.finished + 1 and @startup.steps_taken == 0
  claim if @has_started_up() {
    @has_only_jobs_after(now)
  } else {
    @dispatcher.jobs == old @dispatcher.jobs
  }

  @startup.finish_job()
  if @startup.is_under_way() { return }
  for i in 0..@dispatcher.jobs.size { @dispatcher.drop_job(i, resume_at: now + 1) }
}
