// How far a start-up has got, who may step during one, and which reason for starting a task has.

part of partition

// Whether all its start-up tasks have finished since it was last restarted.
internal spec fn Partition.has_started_up(self) -> Bool {
  @startup.finished == @startup.limits.size
}

// Whether this is the first start-up task that hasn't finished.
spec fn Partition.is_starting_with(self, i: Int) -> Bool {
  not @has_started_up() and i == @dispatcher.jobs.size + @startup.finished
}

// Whether this start-up task is taking the last step of its limit.
internal spec fn Partition.is_at_limit(self, i: Int) -> Bool {
  @is_starting_with(i) and @steps_of(i) + 1 == @startup.limits[@startup.finished]
}

// Whether every periodic task is waiting for a whole job that's released after `now`.
internal spec fn Partition.has_only_jobs_after(self, now: Int) -> Bool {
  every job in @dispatcher.jobs { job.release > now and job.steps_taken == 0 }
}

// The rest are asked of a partition as it was before a call, and look at that call's faults so far.

// How many of the start-up tasks that it had finished still count.
internal spec fn Partition.finished_unless_restarted(self) -> Int {
  if recovery_took<Task>(:restart_partition) { 0 } else { @startup.finished }
}

// Whether it has had start-up work to do, from the first or because of a restart.
internal spec fn Partition.had_to_start_up(self) -> Bool {
  @finished_unless_restarted() < @startup.limits.size
}

// Whether this task may take a step. The first start-up task that hasn't finished may, within its
// limit, and a periodic task only if there's none.
internal spec fn Partition.startup_lets_step(self, task: Task, steps_taken: Int) -> Bool {
  next = @finished_unless_restarted()
  if next == @startup.limits.size {
    any i in 0..@dispatcher.jobs.size { identical(@members[i].task, task) }
  } else {
    identical(@members[@dispatcher.jobs.size + next].task, task)
      and steps_taken < @startup.limits[next]
  }
}

// Whether this is the reason of a restart that the task has had since, or else the one that it had.
spec fn Partition.allows_start_reason(self, i: Int, reason: StartReason) -> Bool {
  had_fault = Partition<Task>.recover(i: i) called
  (reason == :task_restart and had_fault)
    or if recovery_took<Task>(:restart_partition) {
      reason == :partition_restart
    } else {
      reason == @members[i].start_reason and (not had_fault or recovery_took<Task>(:stop_partition))
    }
}

// Whether that holds of each task's reason in `later`.
internal spec fn Partition.allows_start_reasons_in(self, later: Partition<Task>) -> Bool {
  later.members.size == @members.size
    and every i, member in later.members { @allows_start_reason(i, member.start_reason) }
}
