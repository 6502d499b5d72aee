// How faults are counted and forgiven, what a restart leaves, and which task held a job up.

part of partition

// Whether each count of faults is as it was in `before`, unless its task has had that fault since.
internal spec fn Partition.has_only_counted_faults_since(self, before: Partition<Task>) -> Bool {
  @members.size == before.members.size and every i, was in before.members {
    every kind: Fault {
      @members[i].history.streaks[Int(kind)] == was.history.streaks[Int(kind)]
        or Partition<Task>.recover(i: i, fault: kind) called
    }
  }
}

// Whether each task last finished a job at the same tick as in `before`.
internal spec fn Partition.has_finished_nothing_since(self, before: Partition<Task>) -> Bool {
  @members.size == before.members.size and every i, was in before.members {
    @members[i].history.finished_at == was.history.finished_at
  }
}

// Whether this task is on record as finishing a job at `now`, and the others' records are as they
// were in `before`.
internal spec fn Partition.has_one_job_finished_since(
  self,
  before: Partition<Task>,
  task: Task,
  now: Tick,
) -> Bool {
  @members.size == before.members.size and any i, member in @members {
    identical(member.task, task)
      and member.history.finished_at == some(now)
      and every j, was in before.members {
        j == i or @members[j].history.finished_at == was.history.finished_at
      }
  }
}

// Whether all the partition's memory is zero, no start-up task has finished, and every task is
// waiting for a whole new job.
internal spec fn Partition.is_reset(self, resume_at: Int, reason: StartReason) -> Bool {
  (every byte in @memory { byte == 0 })
    and @startup.finished == 0
    and every i in 0..@members.size { @is_task_reset(i, resume_at, reason) }
}

spec fn Partition.is_task_reset(self, i: Int, resume_at: Int, reason: StartReason) -> Bool {
  @steps_of(i) == 0
    and (not @is_periodic(i) or @dispatcher.jobs[i].release >= resume_at)
    and @members[i].start_reason == reason
    and every byte in @members[i].memory { byte == 0 }
}

// Whether this is the task that it has on record for its latest tick, or there's none of either.
internal spec fn Partition.remembers_step_of(self, task: Task?) -> Bool {
  i = @stepped_member else return task is none
  i < @members.size and identical(task, some(@members[i].task))
}

// Whether this is the task that stepped in its latest tick, or is none if that was member `late`.
internal spec fn Partition.was_held_up_by(self, late: Size, holder: Task?) -> Bool {
  if @stepped_member == some(late) { holder is none } else { @remembers_step_of(holder) }
}

// Whether any recovery has taken this action, so far in the call that a claim is about.
internal spec fn recovery_took<Task: Plain>(action: Action) -> Bool {
  any Partition<Task>.recover returned incident { incident.action == action }
}
