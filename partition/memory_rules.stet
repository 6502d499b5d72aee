// What a step is lent, what's kept of its work, and what nothing else may write to.

part of partition

// Whether the machine holds what's this task's, or after a fault, what a restart makes of that.
internal spec fn Partition.has_lent_own_state_to(
  self,
  task: Task,
  machine: Machine,
  had_fault: Bool,
) -> Bool {
  has_same_bytes(machine.partition_memory, @memory, or_zeroed: had_fault)
    and any i, member in @members {
      identical(member.task, task)
        and has_same_bytes(machine.task_memory, member.memory, or_zeroed: had_fault)
        and (machine.steps_taken == @steps_of(i) or (had_fault and machine.steps_taken == 0))
        and @allows_start_reason(i, machine.start_reason)
    }
}

// Whether the partition holds what this task's step left in the machine, and has counted the step.
internal spec fn Partition.holds_results_of_step(
  self,
  task: Task,
  machine: Machine,
  progress: Progress,
) -> Bool {
  @memory == machine.partition_memory and any i, member in @members {
    identical(member.task, task)
      and member.memory == machine.task_memory
      and @steps_of(i) == if progress == :busy { machine.steps_taken + 1 } else { 0 }
  }
}

// Whether its memory, its tasks' counts of faults and its jobs are all as they were in `before`.
internal spec fn Partition.has_same_memory_and_tasks_as(self, before: Partition<Task>) -> Bool {
  @memory == before.memory
    and identical(@members, before.members)
    and @dispatcher.jobs == before.dispatcher.jobs
    and identical(@startup, before.startup)
}

// Whether each other task has the memory that it had in `before`, or after a fault, zeros.
internal spec fn Partition.keeps_other_tasks_memory(
  self,
  before: Partition<Task>,
  stepping_task: Task?,
  had_fault: Bool,
) -> Bool {
  @members.size == before.members.size and every i, was in before.members {
    identical(some(was.task), stepping_task)
      or has_same_bytes(@members[i].memory, was.memory, or_zeroed: had_fault)
  }
}

// Whether each area and each job's count of steps is as it was in `before`, or has been zeroed.
spec fn Partition.has_only_zeroed_since(self, before: Partition<Task>) -> Bool {
  has_same_bytes(@memory, before.memory, or_zeroed: true)
    and @members.size == before.members.size
    and every i, was in before.members {
      has_same_bytes(@members[i].memory, was.memory, or_zeroed: true)
        and (@steps_of(i) == before.steps_of(i) or @steps_of(i) == 0)
    }
}

spec fn has_same_bytes(memory: [u8], before: [u8], or_zeroed: Bool) -> Bool {
  memory.size == before.size
    and (memory == before or (or_zeroed and every byte in memory { byte == 0 }))
}
