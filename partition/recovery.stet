// How a partition recovers from a fault, and how the host restarts it.

part of partition

// Treats each late job as a fault, unless an earlier one has restarted or stopped the partition.
// `stepped_member` took a step in the partition's previous tick.
fn Partition.recover_late_jobs(
  edit self,
  now: Tick,
  resume_at: Tick,
  stepped_member: Size?,
  report: fn(Incident<Task>),
) {
  proved require @has_no_late_job_from(resume_at, now) and @has_started_up()
  proved require if stepped_member is some(i) { i < @members.size }

  claim @keeps_jobs_from(old self, resume_at) and @away_since == old @away_since
  claim @id == old @id and @has_layout_of(old self) and @has_only_zeroed_since(old self)
  claim @is_stopped or @is_on_time(now)
  claim (old self).is_on_time(now) or Partition<Task>.recover(fault: :deadline_missed) called
  claim @has_only_counted_faults_since(old self) and @has_finished_nothing_since(old self)
  claim (old self).allows_start_reasons_in(self)
  claim @startup.finished == (old self).finished_unless_restarted()
  claim @has_started_up() or @startup.steps_taken == 0
  claim old @is_stopped or not @is_stopped or recovery_took<Task>(:stop_partition)

  for i in 0..@dispatcher.jobs.size {
    invariant @has_only_counted_faults_since(old self) and @has_finished_nothing_since(old self)
    invariant (old self).allows_start_reasons_in(self) and not recovery_took<Task>(:stop_partition)
    invariant @has_started_up() and @startup.finished == (old self).finished_unless_restarted()
    invariant every j in 0..i { not @is_late(j, now) }
    invariant @keeps_jobs_from(old self, resume_at) and @has_no_late_job_from(resume_at, now)
    invariant @has_layout_of(old self) and @has_only_zeroed_since(old self)
    invariant @dispatcher.jobs == old @dispatcher.jobs
      or Partition<Task>.recover(fault: :deadline_missed) called

    if not @dispatcher.is_late(i, now) { continue }
    held_up_by = if stepped_member is some(other) and other != i {
      some(@members[other].task)
    } else {
      none
    }

    report(@recover(i, :deadline_missed, now, resume_at, held_up_by))
    if @state() != :running { return }
  }
}

// Takes the action that the health table gives for this fault.
fn Partition.recover(
  edit self,
  i: Size,
  fault: Fault,
  now: Tick,
  resume_at: Tick,
  held_up_by: Task? = none,
) -> Incident<Task> {
  proved require @is_periodic(i) or @is_starting_with(i)

  spec row = old @health.row(fault)
  spec earlier = old @members[i].history.remembered(row, fault, now)

  claim @has_layout_of(old self) and @has_finished_nothing_since(old self)
  claim @keeps_jobs_from(old self, resume_at)
  claim result.action == row.ladder[min(earlier, row.ladder.size - 1)]
  claim @is_stopped == (old @is_stopped or result.action == :stop_partition)
  claim if result.action == :restart_task {
    @is_task_reset(i, resume_at, :task_restart)
      and @memory == old @memory
      and every j in 0..@members.size {
        j == i
          or (identical(@members[j], old @members[j])
            and @steps_of(j) == (old self).steps_of(j)
            and (not @is_periodic(j) or @dispatcher.jobs[j] == old @dispatcher.jobs[j]))
      }
  }

  claim if result.action == :restart_partition { @is_reset(resume_at, :partition_restart) }
  claim result.action == :restart_partition or @startup.finished == old @startup.finished
  claim every j, was in old @members {
    @members[j].start_reason == match result.action {
      :restart_partition => :partition_restart
      :restart_task if j == i => :task_restart
      else => was.start_reason
    }
  }

  claim result.at == now and result.partition == @id and result.fault == fault
  claim identical(result.task, @members[i].task) and identical(result.held_up_by, held_up_by)

  // The fault is counted against this task alone, and no restart forgets it or any other.
  claim every j, was in old @members {
    every kind: Fault {
      streak = @members[j].history.streaks[Int(kind)]
      if j == i and kind == fault {
        streak.count == min(earlier + 1, row.ladder.size) and streak.latest == now
      } else {
        streak == was.history.streaks[Int(kind)]
      }
    }
  }

  claim never frees

  action = @members[i].history.escalate(@health, fault, now)
  match action {
    :restart_task => @restart_task(i, resume_at, :task_restart)
    :restart_partition => @restart(resume_at, :partition_restart)
    :stop_partition => @is_stopped = true
  }

  Incident { at: now, partition: @id, task: @members[i].task, fault, action, held_up_by }
}

fn Partition.restart_task(edit self, i: Size, resume_at: Tick, reason: StartReason) {
  @members[i].memory.fill(0)
  @members[i].start_reason = reason
  if i < @dispatcher.jobs.size { @dispatcher.drop_job(i, resume_at) } else { @startup.drop_job() }
}

fn Partition.restart(edit self, resume_at: Tick, reason: StartReason) {
  claim @is_reset(resume_at, reason)
  claim @has_layout_of(old self) and @keeps_jobs_from(old self, resume_at)
  claim every i, was in old @members { @members[i].history == was.history }

  @memory.fill(0)
  @startup.begin_again()
  for i in 0..@members.size { @restart_task(i, resume_at, reason) }
}

// Restarts the partition at the host's request, even if it's stopped, and forgets its faults.
internal fn Partition.start_afresh(edit self, now: Tick) {
  claim @is_reset(now, :host_restart) and not @is_stopped and @id == old @id
  claim @has_layout_of(old self) and @stepped_member == old @stepped_member
  claim every member in @members { member.history == History {} }

  @restart(resume_at: now, reason: :host_restart)
  for edit member in @members { member.history = History {} }
  @is_stopped = false
}
