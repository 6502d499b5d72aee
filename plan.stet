// Everything that's decided before startup. A call that's refused leaves the plan as it was.

import ./bookings { Bookings }
import ./dispatch { Job }
import ./health { Fault, HealthTable, Recovery }
import ./latest { Latest }
import ./machine { Ports, QueuingPortState, QueuingPort, SamplingPortState, SamplingPort }
import ./partition { PartitionId, PartitionPlan, StartupPlan, TaskPlan }
import ./queue { Queue }
import ./schedule { Window }
import ./serving { Shares, serves }
import ./units { Span, StepLimit }

pub type PlanError =
  | unknown_partition
  | window_outside_frame
  | windows_overlap
  | deadline_after_period
  | no_window(PartitionId)
  | unserved_job(PartitionId, Size)  // Periodic tasks are numbered from 0, as they were added.

PlanError is Shown {
  fn text(self) -> Text {
    match self {
      :unknown_partition => "the partition isn't in this plan"
      :window_outside_frame => "the window doesn't end within the frame"
      :windows_overlap => "the window overlaps another"
      :deadline_after_period => "the task's deadline is longer than its period"
      :no_window(partition) => "partition {partition.index} has tasks but no window"
      :unserved_job(partition, task) =>
        "task {task} of partition {partition.index} has a job that no window can serve"
    }
  }
}

// How many messages a queuing port holds.
pub type Capacity = Size where it >= 1

// `Task` is your own name for a task, usually a variant. The kernel hands it back to say whose step
// it is.
pub type Plan<Task: Plain> {
  internal readonly bookings: Bookings,
  internal readonly partitions: List<PartitionPlan<Task>> = [],
  internal readonly ports: Ports = Ports {},
}
  claim every window in @bookings.windows() { window.partition < @partitions.size }

// Starts a plan whose windows repeat every `frame` ticks.
pub fn Plan.new(frame: Span) -> Plan<Task> {
  claim result.bookings.frame == frame and result.bookings.windows().is_empty()
  claim result.partitions.is_empty()
  claim result.ports.sampling.is_empty() and result.ports.queuing.is_empty()

  Plan { bookings: Bookings.new(frame) }
}

// Adds a partition whose tasks share `memory` bytes. `recovery` fills every row of its health
// table.
pub fn Plan.add_partition(edit self, recovery: Recovery, memory: Size = 0) -> PartitionId {
  claim result.index == old @partitions.size and @partitions.size == result.index + 1
  claim identical(@partitions[..result.index], old @partitions[..])
  claim @partitions[result.index].memory == memory and @partitions[result.index].tasks.is_empty()
  claim @partitions[result.index].startup_tasks.is_empty()
  claim every fault: Fault { @partitions[result.index].health.row(fault) == recovery }
  claim identical(@bookings, old @bookings) and identical(@ports, old @ports)

  @partitions.push(PartitionPlan { health: HealthTable.new(recovery), memory })
  PartitionId.new(@partitions.size - 1)
}

// Replaces one row of a partition's health table.
pub fn Plan.set_recovery(edit self, partition: PartitionId, fault: Fault, recovery: Recovery)
    fails PlanError {
  claim succeeds == (partition.index < old @partitions.size)
  claim @differs_only_in(old self, partition)
  claim if succeeds {
    was = old @partitions[partition.index]
    changed = @partitions[partition.index]
    identical(changed, PartitionPlan { ..was, health: changed.health }) and every kind: Fault {
      changed.health.row(kind) == if kind == fault { recovery } else { was.health.row(kind) }
    }
  } else {
    identical(self, old self)
  }

  @partitions[@index_of(partition)].health.set(fault, recovery)
}

// Gives a partition `length` ticks of every frame, beginning `start` ticks into it.
pub fn Plan.add_window(edit self, partition: PartitionId, start: Size, length: Span)
    fails PlanError {
  claim succeeds
    == (partition.index < @partitions.size
      and start + length <= @bookings.frame
      and every other in (old @bookings).windows() {
        other.end <= start or start + length <= other.start
      })

  claim @bookings.frame == old @bookings.frame
  claim identical(@partitions, old @partitions) and identical(@ports, old @ports)
  claim if succeeds {
    is_permutation(
      @bookings.windows(),
      (old @bookings).windows()
        + [Window { partition: partition.index, start, end: start + length }],
    )
  } else {
    @bookings.windows() == (old @bookings).windows()
  }

  index = @index_of(partition)
  if start + length > @bookings.frame { fail :window_outside_frame }
  window = Window { partition: index, start, end: start + length }
  if not @bookings.add(window) { fail :windows_overlap }
}

// Adds a task that has a job to do at the tick `offset`, and every `period` ticks after that. Each
// job has `deadline` ticks to finish, or else the whole period. The highest priority runs first,
// and a tie goes to the task that was added first. The task has `memory` bytes of its own.
pub fn Plan.add_task(
  edit self,
  partition: PartitionId,
  task: Task,
  period: Span,
  offset: Size = 0,
  deadline: Span? = none,
  priority: Int = 0,
  memory: Size = 0,
) fails PlanError {
  claim succeeds == (partition.index < old @partitions.size and (deadline else period) <= period)
  claim @differs_only_in(old self, partition)
  claim if succeeds {
    was = old @partitions[partition.index]
    job = Job { period, deadline: deadline else period, release: offset, steps_taken: 0 }
    changed = @partitions[partition.index]
    identical(changed, PartitionPlan { ..was, tasks: changed.tasks })
      and identical(
        changed.tasks,
        was.tasks + [TaskPlan { task, priority, first_job: job, memory }],
      )
  } else {
    identical(self, old self)
  }

  index = @index_of(partition)
  first_job = Job { period, deadline: deadline else period, release: offset }

  // A task has one job at a time, so a longer deadline would let its jobs fall ever further behind.
  if first_job.deadline > period { fail :deadline_after_period }
  @partitions[index].tasks.push(TaskPlan { task, priority, first_job, memory })
}

// Adds a task that has one job to do each time its partition starts, before any periodic task may
// run. Such jobs are done in the order that their tasks were added. The job may take up to `limit`
// steps, and the task has `memory` bytes of its own.
pub fn Plan.add_startup_task(
  edit self,
  partition: PartitionId,
  task: Task,
  limit: StepLimit,
  memory: Size = 0,
) fails PlanError {
  claim succeeds == (partition.index < old @partitions.size)
  claim @differs_only_in(old self, partition)
  claim if succeeds {
    was = old @partitions[partition.index]
    changed = @partitions[partition.index]
    identical(changed, PartitionPlan { ..was, startup_tasks: changed.startup_tasks })
      and identical(
        changed.startup_tasks,
        was.startup_tasks + [StartupPlan { task, limit, memory }],
      )
  } else {
    identical(self, old self)
  }

  @partitions[@index_of(partition)].startup_tasks.push(StartupPlan { task, limit, memory })
}

// Adds a port that holds the latest value, of up to `max_size` bytes. The value is stale once more
// than `max_age` ticks have passed since it was written.
pub fn Plan.add_sampling_port(
  edit self,
  writer: PartitionId,
  readers: [PartitionId],
  max_size: Size,
  max_age: Size,
) -> SamplingPort fails PlanError {
  spec before = old @ports.sampling

  claim succeeds
    == (writer.index < @partitions.size
      and every reader in readers { reader.index < @partitions.size })
  claim if succeeds {
    result.index == before.size
      and @ports.sampling.size == before.size + 1
      and identical(@ports.sampling[..before.size], before[..])
  } else {
    identical(self, old self)
  }

  // The port starts empty, and has just the ends and the limits that were asked for.
  claim if succeeds {
    added = @ports.sampling[result.index]
    added.writer == writer.index
      and added.readers == readers.map(reader => reader.index)
      and added.latest.max_size() == max_size
      and added.latest.max_age == max_age
      and added.latest.written_at is none
  }

  claim identical(@ports.queuing, old @ports.queuing)
  claim identical(@bookings, old @bookings) and identical(@partitions, old @partitions)

  @ports.sampling.push(SamplingPortState {
    writer: @index_of(writer),
    readers: readers.map(reader => @index_of(reader)),
    latest: Latest.new(max_size, max_age),
  })

  SamplingPort { index: @ports.sampling.size - 1 }
}

// Adds a port that queues up to `capacity` messages, each of up to `max_size` bytes.
pub fn Plan.add_queuing_port(
  edit self,
  sender: PartitionId,
  receiver: PartitionId,
  max_size: Size,
  capacity: Capacity,
) -> QueuingPort fails PlanError {
  spec before = old @ports.queuing

  claim succeeds == (sender.index < @partitions.size and receiver.index < @partitions.size)
  claim if succeeds {
    result.index == before.size
      and @ports.queuing.size == before.size + 1
      and identical(@ports.queuing[..before.size], before[..])
  } else {
    identical(self, old self)
  }

  claim if succeeds {
    added = @ports.queuing[result.index]
    added.sender == sender.index
      and added.receiver == receiver.index
      and added.queue.max_size == max_size
      and added.queue.capacity() == capacity
      and added.queue.count == 0
  }

  claim identical(@ports.sampling, old @ports.sampling)
  claim identical(@bookings, old @bookings) and identical(@partitions, old @partitions)

  @ports.queuing.push(QueuingPortState {
    sender: @index_of(sender),
    receiver: @index_of(receiver),
    queue: Queue.new(capacity, max_size),
  })

  QueuingPort { index: @ports.queuing.size - 1 }
}

// Refuses a partition that has tasks but no window, and then a job that no window serves. Deadlines
// are checked in a partition's own windows, so the first would never run and never report a fault
// either. The second would be a fault whatever its task did.
internal fn Plan.check_tasks_can_run(self) fails PlanError {
  claim succeeds == (@has_windows_for_tasks() and @serves_every_job())

  shares = Shares.new(@bookings.timetable())
  for index, partition in @partitions {
    if partition.tasks.is_empty() and partition.startup_tasks.is_empty() { continue }
    if not shares.has_window(index) { fail :no_window(PartitionId.new(index)) }
  }

  for index, partition in @partitions {
    if partition.tasks.is_empty() { continue }
    jobs = partition.tasks.map(task => task.first_job)
    if shares.first_unserved(index, jobs) is some(task) {
      fail :unserved_job(PartitionId.new(index), task)
    }
  }
}

fn Plan.index_of(self, partition: PartitionId) -> Size fails PlanError {
  if partition.index >= @partitions.size { fail :unknown_partition }
  partition.index
}

// Whether the windows, the ports and every other partition are as they were in `before`.
spec fn Plan.differs_only_in(self, before: Plan<Task>, partition: PartitionId) -> Bool {
  identical(@bookings, before.bookings)
    and identical(@ports, before.ports)
    and @partitions.size == before.partitions.size
    and every i in 0..@partitions.size {
      i == partition.index or identical(@partitions[i], before.partitions[i])
    }
}

// Whether every partition that has a task of either kind also has a window.
internal spec fn Plan.has_windows_for_tasks(self) -> Bool {
  every i, partition in @partitions {
    (partition.tasks.is_empty() and partition.startup_tasks.is_empty())
      or any window in @bookings.windows() { window.partition == i }
  }
}

// Whether every job of every periodic task has a tick of its partition's windows before it's late.
internal spec fn Plan.serves_every_job(self) -> Bool {
  every i, partition in @partitions {
    every task in partition.tasks { serves(@bookings.timetable(), i, task.first_job) }
  }
}
