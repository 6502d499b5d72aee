// A partition's tasks and memory, what it does with one of its ticks, and how it recovers.

import ./dispatch { Dispatcher, Job }
import ./health { Action, Fault, HealthTable, History }
import ./machine { Channels, Machine, StartReason }
import ./schedule { Timetable }
import ./serving { has_tick, serves }
import ./startup { Startup }
import ./storage { zeros }
import ./units { Instant, StepLimit, Tick, last_tick }

// Partitions are numbered from 0, in the order they were added to their plan.
pub type PartitionId { pub readonly index: Size }

PartitionId is Equal

internal fn PartitionId.new(index: Size) -> PartitionId { PartitionId { index } }

// What a step says about its job.
pub type Progress = busy | done

pub type PartitionState = starting | running | stopped

// A fault, and what the kernel did about it.
pub data Incident<Task: Plain> {
  at: Tick,
  partition: PartitionId,
  task: Task,
  fault: Fault,
  action: Action,
  // For a periodic job that was found late, the task that took the step in the partition's previous
  // tick, unless that was the late task itself. It's only a hint, and the fault is still `task`'s.
  held_up_by: Task? = none,
}

internal data TaskPlan<Task: Plain> { task: Task, priority: Int, first_job: Job, memory: Size }
internal data StartupPlan<Task: Plain> { task: Task, limit: StepLimit, memory: Size }

internal data PartitionPlan<Task: Plain> {
  health: HealthTable,
  memory: Size,
  tasks: List<TaskPlan<Task>> = [],
  startup_tasks: List<StartupPlan<Task>> = [],
}

// The history outlasts restarts, or faults would never escalate.
type Member<Task: Plain> {
  task: Task,
  memory: List<u8>,
  start_reason: StartReason = :power_on,
  history: History = History {},
}

internal type Partition<Task: Plain> {
  pub readonly id: PartitionId,
  health: HealthTable,
  memory: List<u8>,
  // The periodic tasks come first, in the same order as the dispatcher's jobs. The start-up tasks
  // follow, in the order that they run.
  members: List<Member<Task>>,
  dispatcher: Dispatcher,
  pub readonly startup: Startup,
  pub readonly is_stopped: Bool = false,
  pub readonly away_since: Tick = 0,  // The tick after the last one that it had while not stopped.
  stepped: Size? = none,              // The member that took a step in that last one, if any did.
}
  claim @members.size == @dispatcher.jobs.size + @startup.limits.size
  claim if @stepped is some(i) { i < @members.size }

internal fn Partition.new(id: PartitionId, plan: PartitionPlan<Task>) -> Partition<Task> {
  claim result.id == id and result.is_new_from(plan)

  tasks = by_priority(plan.tasks)
  Partition {
    id,
    health: plan.health,
    memory: zeros(plan.memory, u8(0)),
    members: tasks.map(each => Member.new(each.task, each.memory))
      + plan.startup_tasks.map(each => Member.new(each.task, each.memory)),
    dispatcher: Dispatcher.new(tasks.map(each => each.first_job)),
    startup: Startup.new(plan.startup_tasks.map(each => each.limit)),
  }
}

fn Member.new(task: Task, memory: Size) -> Member<Task> {
  Member { task, memory: zeros(memory, u8(0)) }
}

fn by_priority<Task: Plain>(tasks: [TaskPlan<Task>]) -> List<TaskPlan<Task>> {
  claim is_permutation(result, tasks)
  claim every j in 0..result.size {
    every i in 0..j { result[i].priority >= result[j].priority }
  }

  var sorted = copy tasks
  sorted.sort_with((a, b) => a.priority > b.priority)
  sorted
}

internal fn Partition.state(self) -> PartitionState {
  claim (result == :stopped) == @is_stopped
  claim (result == :starting) == (not @is_stopped and not @has_started_up())

  if @is_stopped { :stopped } else if @startup.is_under_way() { :starting } else { :running }
}

// Spends one of the partition's own ticks, and returns the task that took a step in it.
internal fn Partition.run(
  edit self,
  edit channels: Channels,
  now: Tick,
  step: fn(Task, edit Machine) -> Progress fails Fault,
  report: fn(Incident<Task>),
) -> Task? {
  require now < last_tick
  proved require @is_stopped or @can_resume(@away_since, now)

  claim @id == old @id and @has_layout_of(old self)
  claim old @is_stopped or @away_since == now + 1
  claim if old @is_stopped {
    result is none and identical(self, old self) and identical(channels, old channels)
  }

  claim if result is some(task) {
    any member in old @members { identical(member.task, task) }
  }

  claim @keeps_tasks_apart(old self, result, had_fault: true)
  claim Partition<Task>.recover called or @keeps_tasks_apart(old self, result, had_fault: false)

  // If no job is late, the next start-up task runs, or else the most urgent job. If any is late,
  // that's a fault in this very tick.
  claim if not old @is_stopped and (old self).is_on_time(now) { (old self).is_next(result, now) }
  claim old @is_stopped
    or (old self).is_on_time(now)
    or Partition<Task>.recover(fault: :deadline_missed) called
  claim @is_stopped or @is_on_time(now)

  if @is_stopped { return none }

  // A job that was released while the partition was away has lost nothing, so it's no part of a
  // missed deadline. Nor can it be late already, in a plan that was accepted.
  away_since = replace(edit @away_since, now + 1)
  stepped = @stepped.take()
  if not @startup.is_under_way() and @dispatcher.has_late_job(now) {
    @recover_late_jobs(now, resume_at: away_since, stepped, report)
    if @is_stopped { return none }
  }

  // A late job may just have restarted the partition, so this asks again.
  is_starting = @startup.is_under_way()
  i = if is_starting {
    @dispatcher.jobs.size + @startup.finished
  } else {
    try @dispatcher.pick(now)
  }

  @stepped = i
  var machine = Machine.lend(
    @id.index,
    now,
    if is_starting { @startup.steps_taken } else { @dispatcher.jobs[i].steps_taken },
    @members[i].start_reason,
    edit channels,
    edit @members[i].memory,
    edit @memory,
  )

  progress = step(@members[i].task, edit machine) catch fault {
    machine.give_back(edit channels, edit @members[i].memory, edit @memory)
    report(@recover(i, fault, now, resume_at: now + 1))
    return @members[i].task
  }

  machine.give_back(edit channels, edit @members[i].memory, edit @memory)
  match progress {
    :busy if is_starting and @startup.is_on_last_step() =>
      report(@recover(i, :deadline_missed, now, resume_at: now + 1))
    :busy => if is_starting { @startup.count_step() } else { @dispatcher.count_step(i) }
    :done => {
      if is_starting { @finish_startup_job(now) } else { @dispatcher.finish_job(i) }
      @members[i].history.finished_at = now
    }
  }

  @members[i].task
}

// After the last start-up job, each periodic task resumes with a job that has lost no tick to it.
fn Partition.finish_startup_job(edit self, now: Tick) {
  proved require @startup.is_under_way() and now < last_tick

  claim @has_layout_of(old self) and @keeps_jobs_from(old self, now + 1)
  claim identical(@members, old @members) and @memory == old @memory
  claim @startup.finished == old @startup.finished + 1 and @startup.steps_taken == 0
  claim if @has_started_up() {
    @has_only_jobs_after(now)
  } else {
    @dispatcher.jobs == old @dispatcher.jobs
  }

  @startup.finish_job()
  if @startup.is_under_way() { return }
  for i in 0..@dispatcher.jobs.size { @dispatcher.drop_job(i, resume_at: now + 1) }
}

// Treats each late job as a fault, unless an earlier one has restarted or stopped the partition.
// `stepped` is the member that took a step in the partition's previous tick.
fn Partition.recover_late_jobs(
  edit self,
  now: Tick,
  resume_at: Tick,
  stepped: Size?,
  report: fn(Incident<Task>),
) {
  proved require @can_resume(resume_at, now) and @has_started_up()
  proved require if stepped is some(i) { i < @members.size }

  claim @keeps_jobs_from(old self, resume_at) and @away_since == old @away_since
  claim @id == old @id and @has_layout_of(old self) and @has_only_restarted_since(old self)
  claim @is_stopped or @is_on_time(now)
  claim (old self).is_on_time(now) or Partition<Task>.recover(fault: :deadline_missed) called
  claim @has_only_counted_faults_since(old self) and @has_finished_nothing_since(old self)
  claim (old self).explains_reasons_in(self)
  claim @startup.finished == (old self).finished_unless_restarted()
  claim @has_started_up() or @startup.steps_taken == 0
  claim old @is_stopped
    or not @is_stopped
    or any Partition<Task>.recover returned incident { incident.action == :stop_partition }

  for i in 0..@dispatcher.jobs.size {
    invariant @has_only_counted_faults_since(old self) and @has_finished_nothing_since(old self)
    invariant (old self).explains_reasons_in(self) and not @was_stopped()
    invariant @has_started_up() and @startup.finished == (old self).finished_unless_restarted()
    invariant every j in 0..i { not @is_late(j, now) }
    invariant @keeps_jobs_from(old self, resume_at) and @can_resume(resume_at, now)
    invariant @has_layout_of(old self) and @has_only_restarted_since(old self)
    invariant @dispatcher.jobs == old @dispatcher.jobs
      or Partition<Task>.recover(fault: :deadline_missed) called

    if not @dispatcher.is_late(i, now) { continue }
    held_up_by = if stepped is some(other) and other != i {
      some(@members[other].task)
    } else {
      none
    }

    report(@recover(i, :deadline_missed, now, resume_at, held_up_by))
    if @state() != :running { return }
  }
}

// Takes the action that the health table gives for this fault.
fn Partition.recover(
  edit self,
  i: Size,
  fault: Fault,
  now: Tick,
  resume_at: Tick,
  held_up_by: Task? = none,
) -> Incident<Task> {
  proved require @is_periodic(i) or @is_starting_with(i)

  spec row = old @health.row(fault)
  spec earlier = old @members[i].history.remembered(row, fault, now)

  claim @has_layout_of(old self) and @has_finished_nothing_since(old self)
  claim @keeps_jobs_from(old self, resume_at)
  claim result.action == row.ladder[min(earlier, row.ladder.size - 1)]
  claim @is_stopped == (old @is_stopped or result.action == :stop_partition)
  claim if result.action == :restart_task {
    @is_task_reset(i, resume_at, :task_restart)
      and @memory == old @memory
      and every j in 0..@members.size {
        j == i
          or (identical(@members[j], old @members[j])
            and @steps_of(j) == (old self).steps_of(j)
            and (not @is_periodic(j) or @dispatcher.jobs[j] == old @dispatcher.jobs[j]))
      }
  }

  claim if result.action == :restart_partition { @is_reset(resume_at, :partition_restart) }
  claim result.action == :restart_partition or @startup.finished == old @startup.finished
  claim every j, was in old @members {
    @members[j].start_reason == match result.action {
      :restart_partition => :partition_restart
      :restart_task if j == i => :task_restart
      else => was.start_reason
    }
  }

  claim result.at == now and result.partition == @id and result.fault == fault
  claim identical(result.task, @members[i].task) and identical(result.held_up_by, held_up_by)

  // The fault is counted against this task alone, and no restart forgets it or any other.
  claim every j, was in old @members {
    every kind: Fault {
      streak = @members[j].history.streaks[Int(kind)]
      if j == i and kind == fault {
        streak.count == min(earlier + 1, row.ladder.size) and streak.latest == now
      } else {
        streak == was.history.streaks[Int(kind)]
      }
    }
  }

  claim never frees

  action = @members[i].history.escalate(@health, fault, now)
  match action {
    :restart_task => @restart_task(i, resume_at, :task_restart)
    :restart_partition => @restart(resume_at, :partition_restart)
    :stop_partition => @is_stopped = true
  }

  Incident { at: now, partition: @id, task: @members[i].task, fault, action, held_up_by }
}

fn Partition.restart_task(edit self, i: Size, resume_at: Tick, reason: StartReason) {
  @members[i].memory.fill(0)
  @members[i].start_reason = reason
  if i < @dispatcher.jobs.size { @dispatcher.drop_job(i, resume_at) } else { @startup.drop_job() }
}

fn Partition.restart(edit self, resume_at: Tick, reason: StartReason) {
  claim @is_reset(resume_at, reason)
  claim @has_layout_of(old self) and @keeps_jobs_from(old self, resume_at)
  claim every i, was in old @members { @members[i].history == was.history }

  @memory.fill(0)
  @startup.begin_again()
  for i in 0..@members.size { @restart_task(i, resume_at, reason) }
}

// Restarts the partition at the host's request, even if it's stopped, and forgets its faults.
internal fn Partition.start_afresh(edit self, now: Tick) {
  claim @is_reset(now, :host_restart) and not @is_stopped and @id == old @id
  claim @has_layout_of(old self) and @stepped == old @stepped
  claim every member in @members { member.history == History {} }

  @restart(resume_at: now, reason: :host_restart)
  for edit member in @members { member.history = History {} }
  @is_stopped = false
}

// Whether this is the planned partition before its first tick. Each area has just the planned size.
internal spec fn Partition.is_new_from(self, plan: PartitionPlan<Task>) -> Bool {
  not @is_stopped
    and @away_since == 0
    and @stepped is none
    and identical(@health, plan.health)
    and @memory.size == plan.memory
    and (every byte in @memory { byte == 0 })
    and @dispatcher.jobs.size == plan.tasks.size
    and @startup.limits.size == plan.startup_tasks.size
    and @startup.finished == 0
    and @startup.steps_taken == 0
    and (every i, planned in by_priority(plan.tasks) {
      @members[i].is_new(planned.task, planned.memory) and @dispatcher.jobs[i] == planned.first_job
    })
    and every i, planned in plan.startup_tasks {
      @members[plan.tasks.size + i].is_new(planned.task, planned.memory)
        and @startup.limits[i] == planned.limit
    }
}

spec fn Member.is_new(self, task: Task, memory: Int) -> Bool {
  identical(@task, task)
    and @memory.size == memory
    and (every byte in @memory { byte == 0 })
    and @start_reason == :power_on
    and @history == History {}
}

// Whether it has the same tasks, periods, deadlines, limits, sizes of memory and health table as
// `before`, and each task's jobs keep to the same ticks.
internal spec fn Partition.has_layout_of(self, before: Partition<Task>) -> Bool {
  identical(@health, before.health)
    and @memory.size == before.memory.size
    and @members.size == before.members.size
    and @dispatcher.jobs.size == before.dispatcher.jobs.size
    and @startup.limits == before.startup.limits
    and (every i, was in before.members {
      identical(@members[i].task, was.task) and @members[i].memory.size == was.memory.size
    })
    and every i, was in before.dispatcher.jobs { @dispatcher.jobs[i].follows(was) }
}

// Whether the machine holds what's this task's, or after a fault, what a restart makes of that.
internal spec fn Partition.has_lent(self, task: Task, machine: Machine, had_fault: Bool) -> Bool {
  is_kept(machine.partition_memory, @memory, or_zeroed: had_fault) and any i, member in @members {
    identical(member.task, task)
      and is_kept(machine.task_memory, member.memory, or_zeroed: had_fault)
      and (machine.steps_taken == @steps_of(i) or (had_fault and machine.steps_taken == 0))
      and @explains(i, machine.start_reason)
  }
}

// Whether the partition holds what this task's step left in the machine, and has counted the step.
internal spec fn Partition.has_kept(
  self,
  task: Task,
  machine: Machine,
  progress: Progress,
) -> Bool {
  @memory == machine.partition_memory and any i, member in @members {
    identical(member.task, task)
      and member.memory == machine.task_memory
      and @steps_of(i) == if progress == :busy { machine.steps_taken + 1 } else { 0 }
  }
}

// Whether its memory, its tasks' counts of faults and its jobs are all as they were in `before`.
internal spec fn Partition.is_as(self, before: Partition<Task>) -> Bool {
  @memory == before.memory
    and identical(@members, before.members)
    and @dispatcher.jobs == before.dispatcher.jobs
    and identical(@startup, before.startup)
}

// Whether the jobs are as they were in `before`, except that this task has taken a step. If that
// ended its job, the next is released just one period after that one was.
internal spec fn Partition.has_moved_on_from(
  self,
  before: Partition<Task>,
  task: Task,
  progress: Progress,
) -> Bool {
  any i, was in before.dispatcher.jobs {
    identical(before.members[i].task, task)
      and @dispatcher.jobs[i].release
        == was.release + if progress == :done { was.period } else { 0 }
      and every j, other in before.dispatcher.jobs { j == i or @dispatcher.jobs[j] == other }
  }
}

// Whether each count of faults is as it was in `before`, unless its task has had that fault since.
internal spec fn Partition.has_only_counted_faults_since(self, before: Partition<Task>) -> Bool {
  @members.size == before.members.size and every i, was in before.members {
    every kind: Fault {
      @members[i].history.streaks[Int(kind)] == was.history.streaks[Int(kind)]
        or Partition<Task>.recover(i: i, fault: kind) called
    }
  }
}

// Whether each task last finished a job at the same tick as in `before`.
internal spec fn Partition.has_finished_nothing_since(self, before: Partition<Task>) -> Bool {
  @members.size == before.members.size and every i, was in before.members {
    @members[i].history.finished_at == was.history.finished_at
  }
}

// Whether this task is on record as finishing a job at `now`, and the others' records are as they
// were in `before`.
internal spec fn Partition.has_only_credited(
  self,
  before: Partition<Task>,
  task: Task,
  now: Tick,
) -> Bool {
  @members.size == before.members.size and any i, member in @members {
    identical(member.task, task)
      and member.history.finished_at == some(now)
      and every j, was in before.members {
        j == i or @members[j].history.finished_at == was.history.finished_at
      }
  }
}

// Whether no job that's released at or after `resume_at` has been dropped since `before`.
internal spec fn Partition.keeps_jobs_from(self, before: Partition<Task>, resume_at: Int) -> Bool {
  @dispatcher.jobs.size == before.dispatcher.jobs.size
    and every i, was in before.dispatcher.jobs { @dispatcher.jobs[i].keeps_from(was, resume_at) }
}

// Whether no job that's released at or after `resume_at` is late yet.
internal spec fn Partition.can_resume(self, resume_at: Int, now: Int) -> Bool {
  every job in @dispatcher.jobs {
    every release: Instant {
      release.tick < resume_at
        or not job.comes_at(release.tick)
        or now < release.tick + job.deadline
    }
  }
}

// Whether every job has a tick in the timetable.
internal spec fn Partition.is_served_by(self, timetable: Timetable) -> Bool {
  every job in @dispatcher.jobs { serves(timetable, @id.index, job) }
}

// Whether `away_since` follows one of its ticks, and no later one has gone by while it had a job.
// Some may have while it was stopped, but the host's restart drops the jobs from that time.
internal spec fn Partition.has_had_its_ticks(self, timetable: Timetable, now: Int) -> Bool {
  @away_since <= now
    and (@away_since == 0 or timetable.gives(@away_since - 1, @id.index))
    and (@is_stopped or every job in @dispatcher.jobs {
      every tick in max(@away_since, job.release)..now { not timetable.gives(tick, @id.index) }
    })
}

// Whether each job that was released after the partition's last tick before `now` is still to be
// done, unless its task finished it at `now`.
internal spec fn Partition.has_kept_new_jobs(
  self,
  before: Partition<Task>,
  timetable: Timetable,
  now: Tick,
) -> Bool {
  @dispatcher.jobs.size == before.dispatcher.jobs.size and every i, was in before.dispatcher.jobs {
    job = @dispatcher.jobs[i]
    every release: Instant {
      not was.comes_at(release.tick)
        or has_tick(timetable, @id.index, release.tick, now - release.tick)
        or job.comes_at(release.tick)
        or (@members[i].history.finished_at == some(now)
          and job.release == release.tick + job.period)
    }
  }
}

// Whether each area and each job's count of steps is as it was in `before`, or has been zeroed.
spec fn Partition.has_only_restarted_since(self, before: Partition<Task>) -> Bool {
  is_kept(@memory, before.memory, or_zeroed: true)
    and @members.size == before.members.size
    and every i, was in before.members {
      is_kept(@members[i].memory, was.memory, or_zeroed: true)
        and (@steps_of(i) == before.steps_of(i) or @steps_of(i) == 0)
    }
}

spec fn is_kept(memory: [u8], before: [u8], or_zeroed: Bool) -> Bool {
  memory.size == before.size
    and (memory == before or (or_zeroed and every byte in memory { byte == 0 }))
}

// Whether each task but `stepped` has the memory that it had in `before`, or after a fault, zeros.
internal spec fn Partition.keeps_tasks_apart(
  self,
  before: Partition<Task>,
  stepped: Task?,
  had_fault: Bool,
) -> Bool {
  @members.size == before.members.size and every i, was in before.members {
    identical(some(was.task), stepped)
      or is_kept(@members[i].memory, was.memory, or_zeroed: had_fault)
  }
}

// No job is late while its partition is starting.
internal spec fn Partition.is_late(self, i: Int, now: Int) -> Bool {
  @has_started_up()
    and @is_periodic(i)
    and @dispatcher.jobs[i].release + @dispatcher.jobs[i].deadline <= now
}

internal spec fn Partition.is_on_time(self, now: Int) -> Bool {
  every i in 0..@dispatcher.jobs.size { not @is_late(i, now) }
}

// Whether this is the first start-up task that hasn't finished. If they all have, whether it's the
// task with the highest priority of those that have a job to do, or is none because none has one.
internal spec fn Partition.is_next(self, task: Task?, now: Int) -> Bool {
  jobs = @dispatcher.jobs
  if not @has_started_up() {
    identical(task, some(@members[jobs.size + @startup.finished].task))
  } else if task is some(chosen) {
    any i in 0..jobs.size {
      identical(@members[i].task, chosen)
        and jobs[i].release <= now
        and every j in 0..i { jobs[j].release > now }
    }
  } else {
    every job in jobs { job.release > now }
  }
}

// Whether all the partition's memory is zero, no start-up task has finished, and every task is
// waiting for a whole new job.
internal spec fn Partition.is_reset(self, resume_at: Int, reason: StartReason) -> Bool {
  (every byte in @memory { byte == 0 })
    and @startup.finished == 0
    and every i in 0..@members.size { @is_task_reset(i, resume_at, reason) }
}

spec fn Partition.is_task_reset(self, i: Int, resume_at: Int, reason: StartReason) -> Bool {
  @steps_of(i) == 0
    and (not @is_periodic(i) or @dispatcher.jobs[i].release >= resume_at)
    and @members[i].start_reason == reason
    and every byte in @members[i].memory { byte == 0 }
}

spec fn Partition.is_periodic(self, i: Int) -> Bool { 0 <= i < @dispatcher.jobs.size }

// Whether all its start-up tasks have finished since it was last restarted.
internal spec fn Partition.has_started_up(self) -> Bool {
  @startup.finished == @startup.limits.size
}

// Whether this is the first start-up task that hasn't finished.
spec fn Partition.is_starting_with(self, i: Int) -> Bool {
  not @has_started_up() and i == @dispatcher.jobs.size + @startup.finished
}

// The steps that this task's job has taken.
spec fn Partition.steps_of(self, i: Int) -> Int {
  if @is_periodic(i) { return @dispatcher.jobs[i].steps_taken }
  if @is_starting_with(i) { @startup.steps_taken } else { 0 }
}

// Whether this start-up task is taking the last step of its limit.
internal spec fn Partition.is_at_limit(self, i: Int) -> Bool {
  @is_starting_with(i) and @steps_of(i) + 1 == @startup.limits[@startup.finished]
}

// Whether every periodic task is waiting for a whole job that's released after `now`.
internal spec fn Partition.has_only_jobs_after(self, now: Int) -> Bool {
  every job in @dispatcher.jobs { job.release > now and job.steps_taken == 0 }
}

// Whether this is the task that it has on record for its latest tick, or there's none of either.
internal spec fn Partition.last_stepped(self, task: Task?) -> Bool {
  i = @stepped else return task is none
  i < @members.size and identical(task, some(@members[i].task))
}

// Whether this is the task that stepped in its latest tick, or is none if that was member `late`.
internal spec fn Partition.was_held_up_by(self, late: Size, holder: Task?) -> Bool {
  if @stepped == some(late) { holder is none } else { @last_stepped(holder) }
}

// The rest are asked of a partition as it was before a call, and look at that call's faults so far.

spec fn Partition.was_restarted(self) -> Bool {
  any Partition<Task>.recover returned incident { incident.action == :restart_partition }
}

spec fn Partition.was_stopped(self) -> Bool {
  any Partition<Task>.recover returned incident { incident.action == :stop_partition }
}

// How many of the start-up tasks that it had finished still count.
internal spec fn Partition.finished_unless_restarted(self) -> Int {
  if @was_restarted() { 0 } else { @startup.finished }
}

// Whether it has had start-up work to do, from the first or because of a restart.
internal spec fn Partition.had_to_start_up(self) -> Bool {
  @finished_unless_restarted() < @startup.limits.size
}

// Whether this task may take a step. The first start-up task that hasn't finished may, within its
// limit, and a periodic task only if there's none.
internal spec fn Partition.lets_step(self, task: Task, steps_taken: Int) -> Bool {
  next = @finished_unless_restarted()
  if next == @startup.limits.size {
    any i in 0..@dispatcher.jobs.size { identical(@members[i].task, task) }
  } else {
    identical(@members[@dispatcher.jobs.size + next].task, task)
      and steps_taken < @startup.limits[next]
  }
}

// Whether this is the reason of a restart that the task has had since, or else the one that it had.
spec fn Partition.explains(self, i: Int, reason: StartReason) -> Bool {
  had_fault = Partition<Task>.recover(i: i) called
  (reason == :task_restart and had_fault)
    or if @was_restarted() {
      reason == :partition_restart
    } else {
      reason == @members[i].start_reason and (not had_fault or @was_stopped())
    }
}

internal spec fn Partition.explains_reasons_in(self, later: Partition<Task>) -> Bool {
  later.members.size == @members.size
    and every i, member in later.members { @explains(i, member.start_reason) }
}
