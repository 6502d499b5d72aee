// What a partition starts with, and what nothing changes.

part of partition

// Whether this is the planned partition before its first tick. Each area has just the planned size.
internal spec fn Partition.is_new_from(self, plan: PartitionPlan<Task>) -> Bool {
  not @is_stopped
    and @away_since == 0
    and @stepped_member is none
    and identical(@health, plan.health)
    and @memory.size == plan.memory
    and (every byte in @memory { byte == 0 })
    and @dispatcher.jobs.size == plan.tasks.size
    and @startup.limits.size == plan.startup_tasks.size
    and @startup.finished == 0
    and @startup.steps_taken == 0
    and (every i, planned in by_priority(plan.tasks) {
      @members[i].is_new(planned.task, planned.memory) and @dispatcher.jobs[i] == planned.first_job
    })
    and every i, planned in plan.startup_tasks {
      @members[plan.tasks.size + i].is_new(planned.task, planned.memory)
        and @startup.limits[i] == planned.limit
    }
}

spec fn Member.is_new(self, task: Task, memory: Int) -> Bool {
  identical(@task, task)
    and @memory.size == memory
    and (every byte in @memory { byte == 0 })
    and @start_reason == :power_on
    and @history == History {}
}

// Whether it has the same tasks and the same sizes of memory as `before`.
internal spec fn Partition.has_layout_of(self, before: Partition<Task>) -> Bool {
  @has_tasks_of(before)
    and @memory.size == before.memory.size
    and every i, was in before.members { @members[i].memory.size == was.memory.size }
}

// Whether it has the same tasks, periods, deadlines, limits and health table as `before`, and each
// task's jobs keep to the same ticks.
spec fn Partition.has_tasks_of(self, before: Partition<Task>) -> Bool {
  identical(@health, before.health)
    and @members.size == before.members.size
    and @dispatcher.jobs.size == before.dispatcher.jobs.size
    and @startup.limits == before.startup.limits
    and (every i, was in before.members { identical(@members[i].task, was.task) })
    and every i, was in before.dispatcher.jobs { @dispatcher.jobs[i].follows(was) }
}

spec fn Partition.is_periodic(self, i: Int) -> Bool { 0 <= i < @dispatcher.jobs.size }
